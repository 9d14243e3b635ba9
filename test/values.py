#!/usr/bin/env python3
"""Keeps a parameter, puts numbers for it into the printed report, and compares that with the model.

The model knows nothing of parameters. It's given the equation with the number in it.
"""
import itertools
import random
import re
from fractions import Fraction

import working
from algebra import add, is_square, left_side, polynomial
from model import Model
from reading import evaluate, read_formula, section
from running import run

# No equation here is built to treat this value specially.
TYPICAL = Fraction(1009, 17)


def put(text, value):
    return re.sub(r"K(?:\^(\d+))?", lambda found: f"({value ** int(found[1] or 1)})", text)


def expected_solutions(model, order):
    y1 = add({(model.r1 + n, 0): model.a[n] for n in range(order + 1)})
    logged = {(power, 1): model.constant * c for (power, _), c in y1.items()}
    return {"y1": y1, "y2": add(logged, {(model.r2 + n, 0): model.b[n] for n in range(order + 1)})}


def check_solutions(report, coefficients, model, order):
    expected = expected_solutions(model, order)
    for name in "y1", "y2":
        y = read_formula(re.search(rf"^   {name} = (.*)$", report, re.M)[1], expected["y1"])
        assert y == expected[name], report
        through = re.search(rf"Substituting {name} cancels every term(?: through .\^(.*))?\.", report)[1]
        left = left_side(*map(polynomial, coefficients), y)
        assert all(through and power > Fraction(through.strip("()")) for power, _ in left), report


def check_working(report, model, order):
    names = {"a": lambda n: model.a[int(n)] if n >= 0 else 0, "C": model.constant}
    names["b"] = lambda n: model.b[int(n)] if n >= 0 else 0
    for title, letter in ("4.", "a"), ("5.", "b"):
        text = section(report, title)
        rule = re.findall(r"^     ((?!n =).*) = (.*)$", text, re.M)[-1]
        for n in range(order + 1):
            assert evaluate(rule[0], n=n, **names) == evaluate(rule[1], n=n, **names), report
        steps = re.findall(r"^     n = (\d+):  (?:by choice,|(.*) = (.*), so) \S+ = (.*)$", text, re.M)
        assert [evaluate(value) for *_, value in steps] == [names[letter](n + 1) for n in range(order)], report
        assert all(evaluate(left, **names) == evaluate(right) for _, left, right, _ in steps if left), report
    if constant := re.search(r"now reads 0 = (.*), so C = (.*)\.", report):
        assert evaluate(constant[2]) == model.constant and evaluate(constant[1], **names) == 0, report


def read_lists(report):
    """Returns each series' stride, condition, bound and lines."""
    pattern = r"in (y.) ends at the first of n = 0, (\d+), \d+, \.\.\. where (.*) = 0(?:, if n < (\d+))?\.\n((?:     .*\n)*)"
    return {
        name: (int(stride), condition, bound, re.findall(r"n = (\d+):  (.*)", lines))
        for name, stride, condition, bound, lines in re.findall(pattern, report)
    }


def check_lists(lists, value, model, order):
    expected = expected_solutions(model, order)
    for name, (stride, condition, bound, lines) in lists.items():
        has_logarithm = name == "y2" and model.constant
        last = None if has_logarithm else model.last_index(model.a if name == "y1" else model.b)
        indexes = range(0, int(bound or model.count // 2), stride)
        assert next((n for n in indexes if evaluate(put(condition, value), n=n) == 0), None) == last

        named = [(int(n), text) for n, text in lines if text.startswith(f"K = {value},")]
        others = [(int(n), text) for n, text in lines if text == "every K not listed above"]
        assert [n for n, _ in named or others] == ([last] if last is not None and last <= order else [])
        for _, text in named:
            assert read_formula(text.split(f", and {name} = ")[1], None) == expected[name]


def check_surds(lists, order):
    """Returns true if there are any. Each is where its quadratic is first the condition."""
    found = False
    for stride, condition, bound, lines in lists.values():
        expected = {}
        for n in range(0, min(order + 1, int(bound or order + 1)), stride):
            low, c, high = (evaluate(put(condition, k), n=n) for k in (-1, 0, 1))
            if low == c == high == 0:
                break
            if (a := (low + high) / 2 - c) and not is_square(((high - low) / 2) ** 2 - 4 * a * c):
                expected.setdefault(evaluate(put(condition, TYPICAL), n=n) / a, n)
        suffix = " = 0, whose roots aren't rational"
        surds = [(evaluate(put(text.removesuffix(suffix), TYPICAL)), int(n)) for n, text in lines if suffix in text]
        assert surds == list(expected.items())
        found |= bool(surds)
    return found


def check(formulas, r1, r2, point, order):
    """Each of the coefficients is a formula in K. Returns what kinds of thing the report had."""
    def at(value):
        return [[evaluate(put(str(c), value)) for c in each] for each in formulas]

    report = run(formulas, point, order, parameter="K")
    lists, typical = read_lists(report), Model(at(TYPICAL), r1, r2, order + 40)
    listed = [Fraction(each) for each in re.findall(r":  K = (\S+),", report)]
    for value in {TYPICAL, Fraction(0), Fraction(1), Fraction(-2), *listed}:
        coefficients, filled = at(value), put(report, value)
        model = Model(coefficients, r1, r2, 2 * order + 80 if lists else order + 8)
        working.check_equation(filled, coefficients, point)
        working.check_exponents(filled, r1, r2)
        working.check_derivation(filled, coefficients)
        check_working(filled, model, order)
        check_solutions(filled, coefficients, model, order)
        check_lists(lists, value, model, order)

    for *_, lines in lists.values():
        values = [(int(n), Fraction(text.split()[2][:-1])) for n, text in lines if text.startswith("K = ")]
        assert all(one < other for one, other in itertools.pairwise(values)), report

    has_two_terms = len(typical.terms) == 2
    assert list(lists) == ["y1", "y2"][: 0 if not has_two_terms else 1 if r1 == r2 else 2], report
    assert ("more than two terms" in report) != has_two_terms, report
    assert ("Beside a logarithm" in report) == bool(has_two_terms and typical.constant), report
    assert ("so a logarithm is needed" in report) == bool(typical.constant), report
    assert ("unless that is 0" in report) == bool(re.search(r"so C = .*K", report)), report
    assert report.count("cancels every term.") == report.count("every K not listed"), report
    assert "In x" not in report and "Not decided" not in report, report

    words = ["more than two", "unless", "can't hold", "Take C", "which holds", "every K", "if n <", "ordinary one"]
    return {each for each in words if each in report} | {("surds", check_surds(lists, order))}


def random_equation(rng):
    """Picks the exponents, and then the terms of one link or two."""
    def linear():
        return f"({rng.randint(-4, 2)} + ({rng.choice([0, 0, 1, -1, 2])})K)"

    r2 = Fraction(rng.randint(-2, 1), rng.choice([1, 1, 1, 2]))
    r1 = r2 + Fraction(rng.randint(0, 4), rng.choice([1, 1, 2]))
    p, q, r = [0, 0, 1, 0, 0, 0], [0, 1 - r1 - r2, 0, 0, 0], [r1 * r2, 0, 0, 0]
    for lag in rng.sample([1, 2, 3], rng.choice([1, 1, 1, 2])):
        one, other = linear(), linear()
        p[lag + 2], q[lag + 1], r[lag] = rng.choice([
            (1, f"1 + {one} + {other}", one + other),
            (0, one, one + other),
            (0, rng.choice([0, -2, one]), f"{one}{other} + {rng.randrange(3)}"),
        ])
    return [p, q, r], r1, r2


def keeps_parameter(formulas):
    return any(len({evaluate(put(str(c), k)) for k in range(3)}) > 1 for each in formulas for c in each)


def main():
    rng = random.Random(1)
    kinds = set()
    for _ in range(300):
        formulas, r1, r2 = random_equation(rng)
        if keeps_parameter(formulas):
            kinds |= check(formulas, r1, r2, rng.choice([0, 0, Fraction(-2, 3)]), rng.randrange(7))
    assert len(kinds) == 10, kinds


main()
