"""Exact algebra on sums of powers and logarithms, for the scripts to check reports with.

A function is a dict from (power, power of ln) to its coefficient.
"""
import math
from fractions import Fraction


def add(*functions):
    total = {}
    for function in functions:
        for key, value in function.items():
            total[key] = total.get(key, 0) + value
    return {key: value for key, value in total.items() if value}


def mul(left, right):
    return add(*({(p + q, k + l): a * b for (q, l), b in right.items()} for (p, k), a in left.items()))


def minus(function):
    return mul(monomial(-1), function)


def derivative(function):
    return add(*({(p - 1, k): p * a, (p - 1, k - 1): k * a} for (p, k), a in function.items()))


def monomial(coefficient, power=0, logs=0):
    return add({(Fraction(power), logs): Fraction(coefficient)})


def polynomial(coefficients):
    return add(*(monomial(c, power) for power, c in enumerate(coefficients)))


def as_lists(*functions):
    """Divides P, Q and R by the largest power of x that they share, and lists their coefficients."""
    lowest = min(power for function in functions for power, _ in function)
    return [
        [function.get((lowest + k, 0), 0) for k in range(int(max(function, default=(lowest,))[0] - lowest) + 1)]
        for function in functions
    ]


def lowest_power(coefficients):
    """It's infinite if every coefficient is 0."""
    return next((power for power, c in enumerate(coefficients) if c), math.inf)


def left_side(p, q, r, y):
    """Returns P y'' + Q y' + R y."""
    return add(mul(p, derivative(derivative(y))), mul(q, derivative(y)), mul(r, y))


def is_square(number):
    return number >= 0 and all(math.isqrt(n) ** 2 == n for n in number.as_integer_ratio())
