"""Exact algebra on sums of powers and logarithms, for the scripts to check reports with.

A function is a dict from (power, power of ln) to its coefficient.
"""
from fractions import Fraction


def add(*functions):
    total = {}
    for function in functions:
        for key, value in function.items():
            total[key] = total.get(key, 0) + value
    return {key: value for key, value in total.items() if value}


def mul(left, right):
    return add(*({(p + q, k + l): a * b for (q, l), b in right.items()} for (p, k), a in left.items()))


def derivative(function):
    return add(*({(p - 1, k): p * a, (p - 1, k - 1): k * a} for (p, k), a in function.items()))


def monomial(coefficient, power=0, logs=0):
    return add({(Fraction(power), logs): Fraction(coefficient)})


def polynomial(coefficients):
    return add(*(monomial(c, power) for power, c in enumerate(coefficients)))
