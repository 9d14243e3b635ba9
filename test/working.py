"""Checks each line of a report's working that a student might copy. test/substitute.py calls it."""
import re
from fractions import Fraction

from reading import evaluate, section

# Formulas are compared at these values, at which two different ones won't agree by luck.
T, S = Fraction(1009, 17), Fraction(10007, 13)


def at(coefficients, t):
    return sum(c * t**power for power, c in enumerate(coefficients))


def coefficients_of(left_side, **names):
    """Returns the values of P, Q and R in a printed P y'' + Q y' + R y."""
    return [evaluate(left_side, **names, **{y: int(y == one) for y in "ZYy"}) for one in "ZYy"]


def check_equation(report, coefficients, point):
    """The equation has to be the same one as it's repeated, moved to the point and taken apart."""
    names, expected = {"t": T, "x": T + point}, [at(each, T) for each in coefficients]
    given = re.match(rf"Solve (.*) = 0 around x = {point}\n", report)[1]
    assert coefficients_of(given, **names) == expected, report
    apart = re.search(r"The coefficients are P = (.*), Q = (.*) and R = (.*)\.", report).groups()
    assert [evaluate(each, **names) for each in apart] == expected, report
    if point:
        t, moved = re.search(r"Put t = (.*)\. The equation becomes\n +(.*) = 0\n", report).groups()
        assert evaluate(t, x=T + point) == T and coefficients_of(moved, t=T) == expected, report
        assert f"where t = {t}.\n" in report, report


def check_exponents(report, r1, r2):
    text = section(report, "2.")
    limits = re.search(r"Q/P -> (\S+) and .\^2 R/P -> (\S+)\.", text).groups()
    assert list(map(Fraction, limits)) == [1 - r1 - r2, r1 * r2], report
    indicial = re.findall(r"^     (.*) = 0$", text, re.M)
    assert [evaluate(each, r=S) for each in indicial] == [(S - r1) * (S - r2)] * 2, report
    gap = r1 - r2
    assert (
        "They're equal" if gap == 0
        else f"the whole number {gap}, so step n = {gap} decides" if gap.denominator == 1
        else f"They differ by {gap}, which isn't whole"
    ) in text, report


def check_derivation(report, coefficients):
    """Each line says what its term makes of a(n) t^s, and the rule has to be the sum of them."""
    text = section(report, "3.")
    collected = evaluate(re.search(r"the coefficient of .\^(.*):", text)[1], s=S)

    def a(n):
        return Fraction(101) ** int(n)

    sources, total = [], 0
    for source, given in re.findall(r"^ +(.*?) +gives +(.*)$", text, re.M):
        sources.append(source)

        # This is the n whose a(n) t^(S + n) the source takes to the collected power.
        derivatives = source.count("'")
        power = re.search(r"[xt](?:\^(\d+))?", source)
        n = collected - S + derivatives - (int(power[1] or 1) if power else 0)
        expected = a(n) * evaluate(source, x=1, t=1, y=1, Y=S + n, Z=(S + n) * (S + n - 1))
        assert evaluate(given, s=S, n=0, a=a) == expected, report
        total += expected

    expected = [at(each, T) for each in coefficients]
    assert coefficients_of("+".join(sources), x=T, t=T) == expected, report
    left, right = text.splitlines()[-1].split(" = ")
    assert evaluate(f"{left.strip()} - ({right})", s=S, n=0, a=a) == total, report


def check_steps(report, title, letter, exponent, order, names):
    """Each "n = k:" line has to be the printed rule at k, with the printed series put in."""
    text, series = section(report, title), names[letter]
    assert evaluate(re.search(r"With s = (.*?),", text)[1], n=S) == S + exponent, report
    assert f"Start from {letter}(0) = {series(0)}.\n" in text, report
    left, right = re.findall(r"^     ((?!n =).*) = (.*)$", text, re.M)[-1]
    lines = re.findall(r"^     n = (\d+):  (.*) (\S+) = (\S+)$", text, re.M)
    assert [int(n) for n, *_ in lines] == list(range(1, order + 1)), report
    for n, (_, reason, name, value) in enumerate(lines, 1):
        assert name == f"{letter}({n})" and value == str(series(n)), report
        unit = {letter: lambda index: int(index == n)}
        lead = evaluate(left, n=n, **unit)
        if lead == 0:
            assert reason == "by choice," and value == "0", report
        else:
            step_left, step_right = reason.removesuffix(", so").split(" = ")
            assert evaluate(step_left, **unit) == lead, report
            assert Fraction(step_right) == evaluate(right, n=n, **names), report


def check_in_x(report, name, solution, exponent, point):
    """Returns true if the solution is also written in x, as it has to be if it's given whole."""
    line = re.search(rf"In x, {re.escape(name)} = (.*)", report)
    is_whole = f"Substituting {name} cancels every term.\n" in report
    assert bool(line) == bool(point and is_whole and not any(logs for _, logs in solution)), report
    if not line:
        return False

    rest = line[1]
    if exponent:
        base, power, rest = re.fullmatch(r"(\(x . \S+?\))(?:\^(\S+))? ?(.*)", rest).groups()
        assert evaluate(base, x=T + point) == T and evaluate(power or "1") == exponent, report
    expected = sum(c * T ** (power - exponent) for (power, _), c in solution.items())
    assert evaluate(rest or "1", x=T + point) == expected, report
    return True
