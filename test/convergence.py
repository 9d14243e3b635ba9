#!/usr/bin/env python3
"""Works out a radius from the line on convergence, as a student would, with the P in the heading.

P is built from its roots, so the radius has to be the distance from the point to the nearest other one.
"""
import random
import re
from fractions import Fraction

from reading import evaluate
from running import run_with


def check(roots, point):
    """A root (u, v) is u + iv, and comes with its conjugate. Distances are compared by their squares."""
    p = "".join(f"((x-({u}))^2+({v})^2)" if v else f"(x-({u}))" for u, v in roots)
    report = run_with(p, 0, "1/7", f"--at={point}", "--order=1")
    near, far, left_out = re.search(r"They do while \|(.*)\| < \|(.*)\| for each root .* other than (\S+),", report).groups()

    def is_promised(x):
        distance = evaluate(near, x=x, t=x - point) ** 2
        return all(distance < evaluate(far, z=u) ** 2 + v**2 for u, v in roots if (u, v) != (Fraction(left_out), 0))

    radius = min((u - point) ** 2 + v**2 for u, v in roots if (u, v) != (point, 0))
    for x in (Fraction(n, 12) for n in range(-120, 121)):
        assert is_promised(x) == ((x - point) ** 2 < radius), (x, report)


def main():
    rng = random.Random(1)
    places = [0, 1, -1, 3, Fraction(9, 10), Fraction(-2, 3), Fraction(5, 2)]
    for _ in range(150):
        # The point may be one of the roots, but isn't the only one.
        roots = [(u, rng.choice([0, 0, 1, Fraction(1, 2)])) for u in rng.sample(places, rng.randint(2, 4))]
        check(roots, rng.choice(places))


main()
