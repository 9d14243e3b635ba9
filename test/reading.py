"""Reads the sections and formulas that the program prints."""
import functools
import re
from fractions import Fraction

from algebra import add, monomial, mul


def read_formula(text, y1):
    """Returns the function that a formula stands for, leaving out its O() term."""
    tokens = re.findall(r"O\([^)]*\)|ln\(.\)|y1|[xt](?:\^\d+|\^\([^)]*\))?|\d+(?:/\d+)?|\S", text)
    tokens = tokens[::-1]

    def read_sum():
        terms = [monomial(1)] if tokens[-1] != "-" else []
        while tokens and (token := tokens.pop()) != ")":
            if token in "+-":
                terms.append(monomial(token + "1"))
            else:
                terms[-1] = mul(terms[-1], read_factor(token))
        return add(*terms)

    def read_factor(token):
        if token == "(":
            return read_sum()
        if token[0] in "xt":
            return monomial(1, token[2:].strip("()") or 1)
        named = {"O": {}, "l": monomial(1, logs=1), "y": y1}
        return named[token[0]] if token[0] in named else monomial(token)

    return read_sum()


@functools.cache
def compiled(text):
    python = re.sub(r"y'*", lambda y: "yYZ"[len(y[0]) - 1], text)
    python = re.sub(r"([\d)nsrxtC]) ?(?=[(nsrxtabCyYZ])", r"\1*", python)
    return compile(re.sub(r"\d+", r"F(\g<0>)", python).replace("^", "**"), "report", "eval")


def evaluate(text, **names):
    """Returns the value of a printed expression, such as "-2(s - 3) a(n - 2)" or "x y' + 6y".

    The values of y, y' and y'' are named y, Y and Z.
    """
    return eval(compiled(text), {"F": Fraction} | names)


def section(report, title):
    """Returns the lines under the title that begins with this text."""
    return re.search(rf"^{re.escape(title)}.*\n((?: .*\n)+)", report, re.M)[1]
