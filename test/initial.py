#!/usr/bin/env python3
"""Substitutes the y that --initial prints, and compares it and its ending with the plain model.

Most of the equations are built to have a solution that ends, and are given its value and slope.
"""
import collections
import random
import re
from fractions import Fraction

import working
from algebra import add, as_lists, left_side, monomial, mul, polynomial
from building import small_polynomial, solved_by, solved_by_both
from model import Model
from reading import read_formula, section
from running import run


def check(coefficients, point, order, steps, initial):
    """Returns what was said of y's ending."""
    value, slope = initial
    report = run(coefficients, point, order, steps=steps, initial=initial)
    title = f"The solution with y({point}) = {value} and y'({point}) = {slope}"
    added = section(report, title)
    assert report == f"{run(coefficients, point, order, steps=steps)}\n{title}\n{added}", report
    basis, constants, formula, *rest = (line.strip() for line in added.splitlines())
    assert basis == f"At x = {point}, y1 = 0 and y1' = 1, while y2 = 1 and y2' = 0.", report
    assert constants == f"So c1 = {slope} and c2 = {value}.", report

    model = Model(coefficients, Fraction(1), Fraction(0), 2 * order + 60)
    series, leading = model.fitted(value, slope), 0 if value else 1
    degree = model.last_index(series)
    last = None if degree is None else degree - leading
    y = read_formula(formula.removeprefix("y = "), None)
    assert y == polynomial(series[: leading + order + 1]), report
    assert y.get((0, 0), 0) == value and (y.get((1, 0), 0) == slope or leading + order == 0), report

    p, q, r = map(polynomial, coefficients)
    left = left_side(p, q, r, y)
    if last is not None and last <= order:
        assert not left and "O(" not in formula and rest[-1] == "Substituting y cancels every term.", report
        assert len(rest) == (2 if point else 1), report
        working.check_in_x(added, "y", y, 0, point)
        return "whole"

    variable, through = "t" if point else "x", leading + order + min(p)[0] - 2
    cancels, *said = rest
    assert read_formula(re.search(r" \+ O\((.*)\)$", formula)[1], None) == monomial(1, leading + order + 1), report
    assert re.sub("[()]", "", cancels) == f"Substituting y cancels every term through {variable}^{through}.", report
    assert all(power > through for power, _ in left), report

    limit = max(order, steps)
    if said and (undecided := re.fullmatch(r"Not decided: the series in y could end as late as n = (\d+)\.", said[0])):
        latest = int(undecided[1])
        assert latest > limit and (last is None or limit < last <= latest), report
        assert said[1:] == [f"Use --steps {latest} to decide."] and "Not decided" in section(report, "6."), report
        assert check(coefficients, point, order, latest, initial) != "undecided", report
        return "undecided"
    if last is None:
        assert not said, report
        return "endless"
    assert said == [
        f"The series in y ends at n = {last}, so it is a polynomial of degree {degree}.",
        f"Use --order {last} to see all of it.",
    ], report
    return "ends late"


def with_one_polynomial(rng, stride):
    """Returns P, Q and R, and a polynomial that solves their equation."""
    g, p = small_polynomial(rng, 5, stride, zeros=2), small_polynomial(rng, 1, stride, zeros=2)
    q = mul(monomial(rng.randint(-3, 3), stride - 1), small_polynomial(rng, 1, stride, zeros=2))
    return *solved_by(g, p, q), g


def with_two_polynomials(rng, stride):
    """Every solution ends. Often g ends sooner than y1 and y2 do."""
    g = small_polynomial(rng, 3, stride, zeros=2)
    h = mul(monomial(1, 1), small_polynomial(rng, 4, stride, zeros=2))
    return *solved_by_both(g, h), g


def with_one_link(rng, stride):
    """Like Legendre's equation, but y1 and y2 may each end or not."""
    one, other = rng.randint(-1, 8), rng.randint(-1, 8)
    if stride == 1:
        return polynomial([1, -1]), monomial(one), {}, monomial(1)
    p = add(monomial(1), monomial(-1, stride))
    return p, monomial(one + other - 1, stride - 1), monomial(-one * other, stride - 2), monomial(1)


def main():
    rng, seen = random.Random(1), collections.Counter()
    numbers = [0, 1, -1, 3, Fraction(-2, 5)]
    for _ in range(900):
        stride = rng.choice([1, 1, 2, 3])
        *equation, g = rng.choice([with_one_polynomial, with_two_polynomials, with_one_link])(rng, stride)
        shared = [0] * rng.choice([0, 0, 0, 1, 2])
        scale = rng.choice(numbers[1:])
        initial = rng.choice([(scale, scale * g.get((1, 0), 0)), (scale, rng.choice(numbers)), (0, scale)])
        point, order = rng.choice([0, 0, 1, Fraction(-2, 3)]), rng.choice([0, 1, 2, 3, 8])
        coefficients = [shared + each for each in as_lists(*equation)]
        said = check(coefficients, point, order, rng.choice([0, 1, 2, 4, 1000]), initial)
        seen[said, "multiple" if 0 in initial else "overlapping" if stride == 1 else "apart"] += 1

    # Each answer has to come up often for each kind of y, or the equations no longer test it.
    assert len(seen) == 12 and min(seen.values()) >= 10, seen

    # A large order, and a long polynomial that's a sum of two endless series.
    assert check([[1, 1], [0, 1], [-1, 1]], Fraction(1, 3), 200, 1000, (2, Fraction(-1, 3))) == "endless"
    hermite = [[1], [-2, -2], [400]]
    multiple, _ = Model(hermite, Fraction(1), Fraction(0), 440).combination()
    assert check(hermite, 1, 200, 1000, (3, 3 * multiple)) == "whole"


main()
