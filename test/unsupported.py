#!/usr/bin/env python3
"""Tries the built program at every kind of point, with every kind of exponent.

It has to solve just the equations that it supports, and give the true reason for the others.
"""
import collections
import itertools
import random
import re
from fractions import Fraction

from algebra import is_square, lowest_power
from reading import evaluate
from running import run

# Each formula in k that's drawn below is 0 at one of these, if it's ever 0.
VALUES = range(-1, 3)


def pole_order(numerator, denominator):
    return max(lowest_power(denominator) - lowest_power(numerator), 0)


def read_surds(report):
    """Returns the center of the printed roots, and the square of their distance from it."""
    center, times, i, under = re.search(
        r"Its roots are r = (?:(\S+) )?\+/- \(?([\d/]+)?\)?(i)? ?(?:sqrt\((\S+)\))?\.\n", report
    ).groups()
    return Fraction(center or 0), Fraction(times or 1) ** 2 * Fraction(under or 1) * (-1 if i else 1)


def expect_no_series(report, reason):
    titles = re.findall(r"^\S.*", report, re.M)
    assert titles[-1] == f"Unsupported: {reason}", report
    assert not re.search(r"y[12]|[ab]\([n\d]|O\(", report), report


def check(coefficients, point):
    """Returns what kind of point it was, or what was wrong with its exponents."""
    p, q, r = coefficients
    poles = pole_order(q, p), pole_order(r, p)
    if poles[0] > 1 or poles[1] > 2:
        kind = outcome = "irregular singular"
    else:
        kind = "ordinary" if poles == (0, 0) else "regular singular"
        lowest = lowest_power(p)
        q0, r0 = (
            Fraction(dict(enumerate(each)).get(lowest - shift, 0)) / p[lowest]
            for each, shift in [(q, 1), (r, 2)]
        )
        center = (1 - q0) / 2
        square = center**2 - r0
        outcome = kind if is_square(square) else "complex" if square < 0 else "irrational"

    is_supported = outcome in ("ordinary", "regular singular")
    report = run(coefficients, point, 2, exit_code=0 if is_supported else 1)
    q_pole, r_pole = (f"has a pole of order {order}" if order else "is finite" for order in poles)
    assert f" = 0, Q/P {q_pole} and R/P {r_pole}.\n" in report, report
    assert re.search(rf"So x = {point} is an? {kind} point\.", report), report
    if is_supported:
        r1, r2 = map(Fraction, re.search(r"r1 = (\S+) and r2 = (\S+)\.", report).groups())
        assert r1 >= r2 and r1 + r2 == 1 - q0 and r1 * r2 == r0, report
        assert "\nSolutions to order 2\n" in report and "Unsupported" not in report, report
    elif outcome == "irregular singular":
        expect_no_series(report, "the point is irregular")
    else:
        expect_no_series(report, f"the exponents are {outcome}")
        assert read_surds(report) == (center, square), report
    return outcome


def check_parameter(p, q, r, point):
    """Each coefficient of Q and R is a formula in k. Returns what was said, if the poles alone decide that."""
    def at(formulas, k):
        return [evaluate(each.replace("k", f"({k})")) for each in formulas]

    def pole(formulas):
        """Returns its order for most values, and whether its leading coefficient holds k."""
        order = max(pole_order(at(formulas, k), p) for k in VALUES)
        lowest = lowest_power(p)
        return order, order > 0 and len({at(formulas, k)[lowest - order] for k in VALUES}) > 1

    def holds_k(formulas, count):
        return len({tuple(at(formulas, k)[: max(count, 0)]) for k in VALUES}) > 1

    poles, lowest = [pole(q), pole(r)], lowest_power(p)
    is_irregular = any(order > most and not may_vanish for (order, may_vanish), most in zip(poles, [1, 2]))
    if not is_irregular and not holds_k(q, lowest) and not holds_k(r, lowest - 1):
        return None

    report = run([p, q, r], point, 2, exit_code=1, parameter="k")
    if not is_irregular:
        expect_no_series(report, "k is in the terms that settle the exponents")
        assert "1. Classify" not in report, report
        return "unsettled"

    expect_no_series(report, "the point is irregular")
    q_pole, r_pole = (
        f"has a pole of order {'at most ' * may_vanish}{order}" if order else "is finite" for order, may_vanish in poles
    )
    assert f" = 0, Q/P {q_pole} and R/P {r_pole}.\n" in report, report
    assert f"So x = {point} is an irregular singular point.\n" in report, report
    for k in VALUES:
        assert pole_order(at(q, k), p) > 1 or pole_order(at(r, k), p) > 2, report
    return poles[0][1], poles[1][1]


def main():
    rng = random.Random(1)

    def starting_at(power):
        if power is None:
            return [0]
        values = [1, -1, 2, -2, 3, 6, Fraction(1, 4), Fraction(-4, 9)]
        return [0] * power + [rng.choice(values) for _ in range(rng.randint(1, 3))]

    # Each order of zero for P, with each for Q and R, which may also be missing.
    outcomes = set()
    for powers in itertools.product(range(5), [None, *range(5)], [None, *range(5)]):
        for point in 0, 2, Fraction(-2, 3):
            outcomes.add(check([starting_at(power) for power in powers], point))
    assert len(outcomes) == 5, outcomes

    # A parameter anywhere in the poles, or after them.
    def formulas():
        return [rng.choice(["0", "0", "0", "0", "1", "-2", "k", "k-2", "k^2-1"]) for _ in range(5)] + ["k"]

    said = collections.Counter(
        check_parameter(starting_at(rng.randrange(6)), formulas(), formulas(), rng.choice([0, Fraction(-2, 3)]))
        for _ in range(600)
    )
    assert all(said[each] >= 15 for each in ["unsettled", (False, False), (True, False), (False, True)]), said

    # Exponents that are rational or just miss, where a float or a word couldn't tell them apart.
    for root in 3, 2**32, 2**64 - 1, 10**40 + 1, 7**200:
        for square, outcome in [
            (Fraction(root**2, 121), "regular singular"),
            (Fraction(121, root**2), "regular singular"),
            (Fraction(root**2 + 1, 121), "irrational"),
            (Fraction(121, root**2 - 1), "irrational"),
            (Fraction(-(root**2), 121), "complex"),
        ]:
            assert check([[0, 0, 1], [0, 1], [-square, 1]], 0) == outcome


main()
