#!/usr/bin/env python3
"""Tries long polynomials around points other than 0, as solutions and in the equation.

What's written in x has to be what's written in t, and a report has to come about as fast as it can be
written out. That's measured in processor time, so that other work on the machine doesn't count.
"""
import os
import random
import re
import sys
from fractions import Fraction

from running import run_with

POINTS = [Fraction(each) for each in ("1", "-1", "2", "1/3", "-7/5", "0.123456", "-31.4159")]

# Formulas are compared modulo this prime, at a t where two different ones won't agree by luck.
PRIME, T = 2**127 - 1, 10**30 + 57


def timed_report(*arguments):
    before = os.times().children_user
    report = run_with(*arguments)
    seconds, megabytes = os.times().children_user - before, len(report) / 1e6

    # It takes at most about a quarter of this.
    assert seconds < 2 + megabytes / 2, f"{arguments} took {seconds:.0f} s for {megabytes:.0f} MB"
    return report


def residue(number):
    return number.numerator * pow(number.denominator, -1, PRIME)


def value(polynomial, at):
    """Returns the value of a printed sum of terms, such as "1 - (5/3)x^2"."""
    total = 0
    for term in polynomial.replace(" - ", " + -").split(" + "):
        sign, top, bottom, letter, power = re.fullmatch(r"(-?)\(?(\d*)/?(\d*)\)?([xt]?)\^?(\d*)", term).groups()
        coefficient = int(sign + (top or "1")) * pow(int(bottom or 1), -1, PRIME)
        total += coefficient * pow(at, int(power or len(letter)), PRIME)
    return total % PRIME


def check_solution(p, q, r, point, degree, *options):
    """The equation has a solution of this degree, which is y if there are initial values."""
    report = timed_report(p, q, r, f"--at={point}", f"--order={degree}", *options)
    name, in_x = re.findall(r"^   In x, (.*) = (.*)$", report, re.M)[-1]
    in_t = report.split(f"\n   {name} = ")[1].split("\n")[0]
    assert (name == "y") == bool(options) and in_x.endswith(f"x^{degree}"), (p, q, r, point)
    assert value(in_x, T + residue(point)) == value(in_t, T), (p, q, r, point)


def check_equation(place, root, point, degree):
    """One of P, Q and R is (x - root)^degree, and the others are 1."""
    typed = [f"(x-({root}))^{degree}" if each == place else 1 for each in range(3)]
    report = timed_report(*typed, f"--at={point}")
    moved = re.search(r"The coefficients are P = (.*), Q = (.*) and R = (.*)\.", report).groups()
    assert value(moved[place], T) == pow(T + residue(point - root), degree, PRIME), (typed, point)


def main():
    sys.set_int_max_str_digits(0)
    rng = random.Random(1)
    for point in POINTS:
        n = 2 * rng.randint(200, 250)
        legendre, hermite, laguerre = ("1-x^2", "-2x", n * (n + 1)), (1, "-2x", 2 * n), ("x", "1-x", n)
        check_solution(*rng.choice([legendre, hermite, laguerre]), point, n)
        check_solution(1, f"-2(x-({point}))", 2 * n, point, n, f"--initial={rng.choice(POINTS)},0")
        for place in range(3):
            check_equation(place, 0, point, rng.randint(400, 600))

    # A power that's long as it's typed.
    for root in POINTS[-2:]:
        check_equation(2, root, Fraction(1), 800)


main()
