#!/usr/bin/env python3
"""Reads the built program's report as a student would, and substitutes what it prints.

Nothing here derives a recurrence.
"""
import random
import re
from fractions import Fraction

import working
from algebra import add, derivative, left_side, minus, mul, polynomial
from reading import evaluate, read_formula
from running import run


def check_rules(report, found, r1, r2, order):
    """Puts the printed series' coefficients into the printed recurrences."""
    def coefficients(name, exponent):
        return lambda n: found[name].get((exponent + n, 0), 0)

    names = {
        "a": coefficients("y1", r1),
        "b": coefficients("y2", r2),
        "C": found["y2"].get((r1, 1), 0),
    }
    general, first, *second = re.findall(r"^     ((?!n =).*[ab]\(n\) = .*)$", report, re.M)
    for rule in general, first, second[-1]:
        left, right = rule.split(" = ")
        for n in range(order + 1):
            assert evaluate(f"{left} - ({right})", n=n, s=n + r1, **names) == 0, report

    working.check_steps(report, "4.", "a", r1, order, names)
    working.check_steps(report, "5.", "b", r2, order, names)


def check(coefficients, point, order):
    """Returns what kinds of solution the report had."""
    report = run(coefficients, point, order)
    p, q, r = map(polynomial, coefficients)
    lowest = min(p)[0]
    r1, r2 = map(Fraction, re.search(r"r1 = (\S+) and r2 = (\S+)\.", report).groups())
    found, kinds = {}, set()
    for name, text in re.findall(r"^   (y[12][^=\n]*) = (.*)$", report, re.M):
        y = found[name] = read_formula(text, found.get("y1"))
        exponent = r1 if name == "y1" else r2
        left = left_side(p, q, r, y)
        stated = re.search(rf"Substituting {re.escape(name)} cancels every term(?: through .\^(.*))?\.", report)
        if stated[1] is None:
            assert not left and "O(" not in text, report
            kinds.add("exact" if name in ("y1", "y2") else "exact sum")
        else:
            through = Fraction(stated[1].strip("()"))
            assert through == exponent + order + lowest - 2, report
            assert all(power > through for power, _ in left), report
        assert all(power <= exponent + order for power, logs in y if not logs), report
        if working.check_in_x(report, name, y, exponent, point):
            kinds.add("in x, with a leading power" if exponent else "in x")

    working.check_equation(report, coefficients, point)
    working.check_exponents(report, r1, r2)
    working.check_derivation(report, coefficients)
    check_rules(report, found, r1, r2, order)
    y1, y2 = found["y1"], found["y2"]
    assert add(mul(y1, derivative(y2)), minus(mul(derivative(y1), y2))), report
    has_logarithm = any(logs for _, logs in y2)
    assert has_logarithm == ("so a logarithm is needed" in report), report
    if has_logarithm:
        kinds.add("equal" if r1 == r2 else "log within the order" if r1 - r2 <= order else "log past it")
    else:
        kinds.add("no log, whole gap" if (r1 - r2).denominator == 1 else "no log")
    return kinds


def random_equation(rng):
    """Picks the exponents, and then any higher terms."""
    def tail():
        return [rng.choice([0, 0, 1, -1, 2, -3, Fraction(1, 2)]) for _ in range(rng.randrange(4))]

    scale = rng.choice([1, -2, Fraction(3, 5)])
    if rng.random() < 0.25:
        return [[scale] + tail(), [1] + tail(), [rng.randint(-6, 6)] + tail()]
    r2 = Fraction(rng.randint(-4, 4), rng.choice([1, 1, 2, 3]))
    r1 = r2 + Fraction(rng.randint(0, 6), rng.choice([1, 1, 2]))
    common = [0] * rng.randrange(2)
    lowest_terms = [[0, 0, scale], [0, scale * (1 - r1 - r2)], [scale * r1 * r2]]
    return [common + each + tail() for each in lowest_terms]


def main():
    rng = random.Random(1)
    kinds = set()
    for _ in range(600):
        kinds |= check(random_equation(rng), rng.choice([0, 0, 1, Fraction(-2, 3)]), rng.randrange(9))
    assert len(kinds) == 9, kinds

    # Large orders, a wide gap and a high degree.
    check([[0, 0, 1], [0, 1], [-1, 0, 1]], 0, 500)
    check([[0, 0, 1, 1], [0, 1, 0, 1], [-1, 1, 1]], Fraction(1, 3), 200)
    assert "log past it" in check([[0, 0, 1], [0, 1], [-500**2, 0, 1]], 0, 8)
    assert "exact sum" in check([[1], [-2, -2], [400]], 1, 200)


main()
