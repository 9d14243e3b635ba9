#!/usr/bin/env python3
"""Reads the built program's report as a student would, and substitutes what it prints.

A function is a dict from (power, power of ln) to its coefficient. Nothing here derives a recurrence.
"""
import os
import random
import re
import subprocess
from fractions import Fraction


def add(*functions):
    total = {}
    for function in functions:
        for key, value in function.items():
            total[key] = total.get(key, 0) + value
    return {key: value for key, value in total.items() if value}


def mul(left, right):
    return add(*({(p + q, k + l): a * b for (q, l), b in right.items()} for (p, k), a in left.items()))


def derivative(function):
    return add(*({(p - 1, k): p * a, (p - 1, k - 1): k * a} for (p, k), a in function.items()))


def monomial(coefficient, power=0, logs=0):
    return add({(Fraction(power), logs): Fraction(coefficient)})


def polynomial(coefficients):
    return add(*(monomial(c, power) for power, c in enumerate(coefficients)))


def read_formula(text, y1):
    """Returns the function that a formula stands for, leaving out its O() term."""
    tokens = re.findall(r"O\([^)]*\)|ln\(.\)|y1|[xt](?:\^\d+|\^\([^)]*\))?|\d+(?:/\d+)?|\S", text)
    tokens = tokens[::-1]

    def read_sum():
        terms = [monomial(1)] if tokens[-1] != "-" else []
        while tokens and (token := tokens.pop()) != ")":
            if token in "+-":
                terms.append(monomial(token + "1"))
            else:
                terms[-1] = mul(terms[-1], read_factor(token))
        return add(*terms)

    def read_factor(token):
        if token == "(":
            return read_sum()
        if token[0] in "xt":
            return monomial(1, token[2:].strip("()") or 1)
        named = {"O": {}, "l": monomial(1, logs=1), "y": y1}
        return named[token[0]] if token[0] in named else monomial(token)

    return read_sum()


def run(coefficients, point, order):
    """The coefficients are in powers of x - point, and the program has to multiply them out."""
    typed = ["+".join(f"({c})(x-({point}))^{k}" for k, c in enumerate(each)) for each in coefficients]
    command = [os.environ["PROGRAM"], *typed, f"--at={point}", f"--order={order}"]
    return subprocess.run(command, capture_output=True, text=True, check=True).stdout


def check_rules(report, found, r1, r2, order):
    """Puts the printed series' coefficients into the printed recurrences."""
    def coefficients(name, exponent):
        return lambda n: found[name].get((exponent + n, 0), 0)

    names = {
        "F": Fraction,
        "a": coefficients("y1", r1),
        "b": coefficients("y2", r2),
        "C": found["y2"].get((r1, 1), 0),
    }
    general, first, *second = re.findall(r"^     ((?!n =).*[ab]\(n\) = .*)$", report, re.M)
    for rule in general, first, second[-1]:
        python = re.sub(r"([\d)nsC]) ?(?=[(nsabC])", r"\1*", rule)
        python = re.sub(r"\d+", r"F(\g<0>)", python).replace("^", "**").replace("=", "==")
        for n in range(order + 1):
            assert eval(python, names | {"n": n, "s": n + r1}), report


def check(coefficients, point, order):
    """Returns what kinds of solution the report had."""
    report = run(coefficients, point, order)
    p, q, r = map(polynomial, coefficients)
    lowest = min(p)[0]
    r1, r2 = map(Fraction, re.search(r"r1 = (\S+) and r2 = (\S+)\.", report).groups())
    found, kinds = {}, set()
    for name, text in re.findall(r"^   (y[12][^=\n]*) = (.*)$", report, re.M):
        y = found[name] = read_formula(text, found.get("y1"))
        exponent = r1 if name == "y1" else r2
        left = add(mul(p, derivative(derivative(y))), mul(q, derivative(y)), mul(r, y))
        stated = re.search(rf"Substituting {re.escape(name)} cancels every term(?: through .\^(.*))?\.", report)
        if stated[1] is None:
            assert not left and "O(" not in text, report
            kinds.add("exact" if name in ("y1", "y2") else "exact sum")
        else:
            through = Fraction(stated[1].strip("()"))
            assert through == exponent + order + lowest - 2, report
            assert all(power > through for power, _ in left), report
        assert all(power <= exponent + order for power, logs in y if not logs), report

    check_rules(report, found, r1, r2, order)
    y1, y2 = found["y1"], found["y2"]
    assert add(mul(y1, derivative(y2)), mul(monomial(-1), mul(derivative(y1), y2))), report
    has_logarithm = any(logs for _, logs in y2)
    assert has_logarithm == ("so a logarithm is needed" in report), report
    if has_logarithm:
        kinds.add("equal" if r1 == r2 else "log within the order" if r1 - r2 <= order else "log past it")
    else:
        kinds.add("no log, whole gap" if (r1 - r2).denominator == 1 else "no log")
    return kinds


def random_equation(rng):
    """Picks the exponents, and then any higher terms."""
    def tail():
        return [rng.choice([0, 0, 1, -1, 2, -3, Fraction(1, 2)]) for _ in range(rng.randrange(4))]

    scale = rng.choice([1, -2, Fraction(3, 5)])
    if rng.random() < 0.25:
        return [[scale] + tail(), [1] + tail(), [rng.randint(-6, 6)] + tail()]
    r2 = Fraction(rng.randint(-4, 4), rng.choice([1, 1, 2, 3]))
    r1 = r2 + Fraction(rng.randint(0, 6), rng.choice([1, 1, 2]))
    common = [0] * rng.randrange(2)
    lowest_terms = [[0, 0, scale], [0, scale * (1 - r1 - r2)], [scale * r1 * r2]]
    return [common + each + tail() for each in lowest_terms]


def main():
    rng = random.Random(1)
    kinds = set()
    for _ in range(600):
        kinds |= check(random_equation(rng), rng.choice([0, 0, 1, Fraction(-2, 3)]), rng.randrange(9))
    assert len(kinds) == 7, kinds

    # Large orders, a wide gap and a high degree.
    check([[0, 0, 1], [0, 1], [-1, 0, 1]], 0, 500)
    check([[0, 0, 1, 1], [0, 1, 0, 1], [-1, 1, 1]], Fraction(1, 3), 200)
    assert "log past it" in check([[0, 0, 1], [0, 1], [-500**2, 0, 1]], 0, 8)
    assert "exact sum" in check([[1], [-2, -2], [400]], 1, 200)


main()
