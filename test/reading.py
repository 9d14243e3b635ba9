"""What the scripts share: running the built program, and reading the formulas that it prints.

A function is a dict from (power, power of ln) to its coefficient.
"""
import functools
import os
import re
import subprocess
from fractions import Fraction


def add(*functions):
    total = {}
    for function in functions:
        for key, value in function.items():
            total[key] = total.get(key, 0) + value
    return {key: value for key, value in total.items() if value}


def mul(left, right):
    return add(*({(p + q, k + l): a * b for (q, l), b in right.items()} for (p, k), a in left.items()))


def derivative(function):
    return add(*({(p - 1, k): p * a, (p - 1, k - 1): k * a} for (p, k), a in function.items()))


def monomial(coefficient, power=0, logs=0):
    return add({(Fraction(power), logs): Fraction(coefficient)})


def polynomial(coefficients):
    return add(*(monomial(c, power) for power, c in enumerate(coefficients)))


def read_formula(text, y1):
    """Returns the function that a formula stands for, leaving out its O() term."""
    tokens = re.findall(r"O\([^)]*\)|ln\(.\)|y1|[xt](?:\^\d+|\^\([^)]*\))?|\d+(?:/\d+)?|\S", text)
    tokens = tokens[::-1]

    def read_sum():
        terms = [monomial(1)] if tokens[-1] != "-" else []
        while tokens and (token := tokens.pop()) != ")":
            if token in "+-":
                terms.append(monomial(token + "1"))
            else:
                terms[-1] = mul(terms[-1], read_factor(token))
        return add(*terms)

    def read_factor(token):
        if token == "(":
            return read_sum()
        if token[0] in "xt":
            return monomial(1, token[2:].strip("()") or 1)
        named = {"O": {}, "l": monomial(1, logs=1), "y": y1}
        return named[token[0]] if token[0] in named else monomial(token)

    return read_sum()


def run(coefficients, point, order, exit_code=0, steps=None, parameter=None, initial=None):
    """The coefficients are in powers of x - point, and the program has to multiply them out."""
    typed = ["+".join(f"({c})(x-({point}))^{k}" for k, c in enumerate(each)) for each in coefficients]
    command = [os.environ["PROGRAM"], *typed, f"--at={point}", f"--order={order}"]
    if steps is not None:
        command.append(f"--steps={steps}")
    if parameter is not None:
        command.append(f"--parameter={parameter}")
    if initial is not None:
        command.append(f"--initial={initial[0]},{initial[1]}")
    done = subprocess.run(command, capture_output=True, text=True)
    assert done.returncode == exit_code, (command, done)
    return done.stdout


@functools.cache
def compiled(text):
    python = re.sub(r"y'*", lambda y: "yYZ"[len(y[0]) - 1], text)
    python = re.sub(r"([\d)nsrxtC]) ?(?=[(nsrxtabCyYZ])", r"\1*", python)
    return compile(re.sub(r"\d+", r"F(\g<0>)", python).replace("^", "**"), "report", "eval")


def evaluate(text, **names):
    """Returns the value of a printed expression, such as "-2(s - 3) a(n - 2)" or "x y' + 6y".

    The values of y, y' and y'' are named y, Y and Z.
    """
    return eval(compiled(text), {"F": Fraction} | names)


def section(report, title):
    """Returns the lines under the title that begins with this text."""
    return re.search(rf"^{re.escape(title)}.*\n((?: .*\n)+)", report, re.M)[1]
