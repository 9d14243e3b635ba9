"""Builds equations that are known to have certain solutions. Each is returned as P, Q and R."""
from fractions import Fraction

from algebra import add, derivative, left_side, minus, monomial, mul


def small_polynomial(rng, most_degree, stride=1, zeros=3):
    """Its constant is 1, and its powers are multiples of the stride.

    Each other coefficient is drawn from five numbers and this many zeros, so that a series may pause and go on.
    """
    values = [0] * zeros + [1, -1, 2, -3, Fraction(1, 2)]
    higher = (monomial(rng.choice(values), stride * k) for k in range(1, rng.randint(0, most_degree) + 1))
    return add(monomial(1), *higher)


def solved_by(g, p, q):
    """Returns the equation that g solves, in which Q/P is q/p."""
    return mul(p, g), mul(q, g), minus(left_side(p, q, {}, g))


def solved_by_both(u, v):
    """Returns the equation that u and v solve. Its P is 0 if one is a multiple of the other."""
    us, vs = ([each, derivative(each), derivative(derivative(each))] for each in (u, v))
    return [add(mul(us[i], vs[j]), minus(mul(us[j], vs[i]))) for i, j in [(0, 1), (2, 0), (1, 2)]]
