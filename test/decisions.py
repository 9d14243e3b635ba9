#!/usr/bin/env python3
"""Compares what the built program decides about logarithms and endings with a plain model.

The order is mostly low, so that the program's own check by substitution can't see the decision.
A random equation hardly ever has a series that ends, so these are built to have one, or just to miss.
Each is solved again with a low --steps, which may only leave open what the model says it does.
"""
import collections
import random
import re
from fractions import Fraction

from algebra import add, as_lists, derivative, left_side, lowest_power, monomial, mul, polynomial
from building import small_polynomial, solved_by, solved_by_both
from model import Model
from reading import evaluate, read_formula, section
from running import run


def printed_endings(report):
    """Returns each solution's name, with the index at which it's said to end, or None."""
    lines = re.findall(r"The series (?:of b\(n\) )?in (.*?) (?:never ends|ends.* n = (\d+))", report)
    return {name: int(last) if last else None for name, last in lines}


def check_logarithm(report, model):
    y2 = read_formula(re.search(r"^   y2 = (.*)", report, re.M)[1], monomial(1))
    assert y2.get((0, 1), 0) == model.constant, report
    assert ("so a logarithm is needed" in report) == (model.constant != 0), report
    assert ("so no logarithm is needed" in report) == (model.constant == 0), report
    gap = model.gap
    if gap > 0 and gap.denominator == 1:
        assert f"At n = {gap} it reads 0 b({gap}) = {-model.left_at_gap}, " in report, report
        if model.constant:
            right, constant = re.search(rf"At n = {gap} it now reads 0 = (.*), so C = (.*)\.", report).groups()
            assert Fraction(constant) == model.constant and evaluate(right, C=model.constant) == 0, report
            assert evaluate(right, C=0) == -model.left_at_gap, report


def check_ending(report, name, last, exponent, has_logarithm, order):
    """Checks how an ending is worded, and that a series is given whole just if all of it is there."""
    is_cut = last is None or last > order
    assert ("O(" in re.search(rf"^   {re.escape(name)} = (.*)", report, re.M)[1]) == is_cut, report
    if last is None:
        return
    said, advice = re.search(rf" in {re.escape(name)} (ends.*)\n( +Use.*)?", section(report, "6.")).groups()
    assert (advice or "").strip() == (f"Use --order {last} to see all of it." if is_cut else ""), report
    if has_logarithm:
        assert said == f"ends: every b(n) past n = {last} is 0.", report
    elif exponent >= 0 and exponent.denominator == 1:
        assert said.endswith(f", so it is a polynomial of degree {exponent + last}."), report
    else:
        power, degree = re.search(r"so it is (?:just )?(\S+?)(?: times a polynomial of degree (\d+))?\.", said).groups()
        assert read_formula(power, None) == monomial(1, exponent) and int(degree or 0) == last, report


def check_domain(report, p, model):
    """By Fuchs's theorem, a series can diverge only if it's endless and P has a root besides the point."""
    is_endless = None in (model.last_index(model.a), model.last_index(model.b))
    may_diverge = is_endless and sum(c != 0 for c in p) > 1
    needs_positive = model.constant != 0 or model.r1.denominator > 1 or model.r2.denominator > 1
    domain = re.search(r"The general solution is c1 y1 \+ c2 y2(.*)\.\n", report)[1]
    assert ("where the series converge" in domain) == may_diverge, report
    assert (" > 0" in domain) == needs_positive, report


def check_limit(coefficients, point, order, steps, full, model):
    """Compares the report under a low limit with the full one, and returns what it left open."""
    limit = max(order, steps)
    if model.is_logarithm_open(limit):
        assert run(coefficients, point, order, exit_code=1, steps=steps) == full[: full.index("4. Work out")] + (
            "Not decided: whether y2 needs a logarithm\n"
            f"   That is settled at n = {model.gap}, past the limit of {limit}, so no series is printed.\n"
            f"   Use --steps {model.gap} to decide.\n"
        ), full
        return {"logarithm open"} | check_limit(coefficients, point, order, int(model.gap), full, model)

    report, left_open = run(coefficients, point, order, steps=steps), model.open_endings(limit)
    if not left_open:
        assert report == full, report
        return {"far gap settled"} if model.gap > limit and model.gap.denominator == 1 else set()

    expected = ""
    for name in "y1", "y2":
        if name in left_open:
            series = "series of b(n)" if name == "y2" and model.constant else "series"
            expected += f"   Not decided: the {series} in {name} could end as late as n = {left_open[name]}.\n"
            assert "O(" in re.search(rf"^   {name} = (.*)", report, re.M)[1], report
            assert f"Substituting {name} cancels every term through" in report, report
        else:
            expected += re.search(rf".* in {name} (?:never )?ends.*\n(?: +Use.*\n)?", section(full, "6."))[0]
    advised = max(left_open.values())
    assert section(report, "6.") == f"{expected}   Use --steps {advised} to decide.\n", report
    assert report.split("6. See")[0] == full.split("6. See")[0] and report.count("Substituting") == 2, report
    assert ("where the series converge" in report) == (sum(c != 0 for c in coefficients[0]) > 1), report
    assert run(coefficients, point, order, steps=advised) == full, report
    return {"logarithmic open" if name == "y2" and model.constant else f"{name} open" for name in left_open}


def check(coefficients, point, order, steps):
    """Returns the kinds of decision that the report had."""
    report = run(coefficients, point, order)
    r1, r2 = map(Fraction, re.search(r"r1 = (\S+) and r2 = (\S+)\.", report).groups())
    endings = printed_endings(report)

    # The model goes well past the gap, and past any end that's reported.
    reach = max(r1 - r2, *(last or 0 for last in endings.values())) + max(map(len, coefficients))
    model = Model(coefficients, r1, r2, 2 * int(reach) + 40)
    check_logarithm(report, model)
    check_domain(report, coefficients[0], model)

    expected = [("y1", model.a, r1), ("y2", model.b, r2)]
    if combination := model.combination():
        name = list(endings)[-1]
        assert read_formula(name.replace("y2", "1"), monomial(1, 1)) == polynomial([1, combination[0]]), report
        expected.append((name, combination[1], r2))
    assert endings == {name: model.last_index(series) for name, series, _ in expected}, report

    links = "one link" if len(model.terms) == 2 else "several links" if len(model.terms) > 2 else "no link"
    kinds = {(links, kind) for kind in check_limit(coefficients, point, order, steps, report, model)}
    if model.gap > order and model.gap.denominator == 1:
        kinds.add((links, "late logarithm" if model.constant else "late 0 = 0"))
    for name, _, exponent in expected:
        last, has_logarithm = endings[name], name == "y2" and model.constant != 0
        check_ending(report, name, last, exponent, has_logarithm, order)
        if last is None or last > order:
            subject = "logarithmic" if has_logarithm else name if len(name) == 2 else "sum"
            kinds.add((links, f"{subject} never ends" if last is None else f"{subject} ends late"))
        if has_logarithm and last is not None and endings["y1"] is None:
            kinds.add((links, "logarithmic ends without y1"))
    return kinds


def exponent(rng):
    return Fraction(rng.randint(-3, 3), rng.choice([1, 1, 1, 2, 3]))


def from_links(rng):
    """Picks the roots of each link, which are the indexes at which it passes nothing on."""
    r2, stride = exponent(rng), rng.choice([1, 1, 2, 3])
    lags = rng.choice([[1], [1], [1], [2], [1, 2], [2, 3], []])

    def index():
        return r2 + rng.choice([stride, stride, 1, Fraction(1, 2)]) * rng.randint(-1, 5)

    links = {0: [r2, r2 + abs(index() - r2)]}
    shared = index()
    for lag in lags:
        links[stride * lag] = [rng.choice([shared, index()]) for _ in range(rng.choice([0, 1, 2, 2, 2]))]

    # Substituting x^s gives p s(s - 1) + q s + r, which has to be a multiple of the product of s - root.
    p, q, r = {}, {}, {}
    for lag, roots in links.items():
        product = monomial(rng.choice([1, -1, 2]))
        for root in roots:
            product = mul(product, polynomial([-root, 1]))
        c0, c1, c2 = (product.get((power, 0), 0) for power in range(3))
        p, q, r = add(p, monomial(c2, lag + 2)), add(q, monomial(c1 + c2, lag + 1)), add(r, monomial(c0, lag))
    return as_lists(p, q, r)


def with_finite_solution(rng):
    """Picks a solution g that ends. It's y1, y2 or a sum, as the other exponent falls."""
    own = exponent(rng)
    other = own + rng.choice([1, 1, 1, Fraction(1, 2)]) * rng.randint(-3, 6)
    g = mul(monomial(1, own), small_polynomial(rng, 7))
    p = mul(monomial(1, 2), small_polynomial(rng, 2))
    q = mul(monomial(1, 1), add(small_polynomial(rng, 2), monomial(-own - other)))
    return as_lists(*solved_by(g, p, q))


def with_two_solutions(rng):
    """Picks y1 = top/bottom and y2 = C y1 ln x + g, where g ends, and finds their equation."""
    r2, gap = exponent(rng), rng.randint(0, 4)
    top, bottom = mul(monomial(1, r2 + gap), small_polynomial(rng, 2)), small_polynomial(rng, 2)
    g = {key: c for key, c in mul(monomial(1, r2), small_polynomial(rng, 6)).items() if key[0] != r2 + gap}

    # Multiplying both by `bottom` gives u and v, which have no denominator.
    u, v = top, add(mul(mul(top, monomial(rng.choice([0, 1, 1, -2]))), monomial(1, logs=1)), mul(bottom, g))
    p, q, r = solved_by_both(u, v)
    if not p:
        return with_two_solutions(rng)
    return as_lists(
        mul(p, bottom),
        add(mul(monomial(2), mul(p, derivative(bottom))), mul(q, bottom)),
        left_side(p, q, r, bottom),
    )


def near_miss(coefficients, rng):
    """Changes a term that has no say in the kind of point or its exponents."""
    p, q, r = coefficients
    power = lowest_power(p) + rng.randrange(len(p))
    r = r + [0] * (power + 1 - len(r))
    r[power] += 1
    return [p, q, r]


def main():
    rng, limits = random.Random(1), random.Random(2)
    seen = collections.Counter()
    for build, count in (from_links, 900), (with_finite_solution, 200), (with_two_solutions, 200):
        for _ in range(count):
            coefficients = build(rng)
            if rng.random() < 0.2:
                coefficients = near_miss(coefficients, rng)
            point, order = rng.choice([0, 0, Fraction(-2, 3)]), rng.choice([0, 0, 1, 2, 6])
            seen.update(check(coefficients, point, order, limits.randrange(6)))

    # Each way to decide has to come up often, or the equations above no longer test it.
    for links in "one link", "several links":
        for subject in "y1", "y2", "logarithmic":
            assert min(seen[links, f"{subject} ends late"], seen[links, f"{subject} never ends"]) >= 15, seen
        assert min(seen[links, "late logarithm"], seen[links, "late 0 = 0"]) >= 15, seen
        assert min(seen[links, "logarithm open"], seen[links, "far gap settled"]) >= 15, seen
    for kind in "sum ends late", "logarithmic ends without y1", "y1 open", "y2 open", "logarithmic open":
        assert seen["several links", kind] >= 15, seen


main()
