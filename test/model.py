"""A slow, plain model of the Frobenius method, which takes no shortcut.

It works out many coefficients of each series, and sees for itself where they stop.
"""
from fractions import Fraction
from math import gcd


class Model:
    def __init__(self, coefficients, r1, r2, count):
        self.r1, self.r2, self.gap, self.count = r1, r2, r1 - r2, count
        p, q, r = coefficients
        lowest = next(power for power, c in enumerate(p) if c)

        # For each k, the terms of P, Q and R that take x^s to k powers past the lowest that it reaches.
        self.terms = {}
        for derivatives, each in enumerate([r, q, p]):
            for power, c in enumerate(each):
                if c:
                    self.terms.setdefault(power - derivatives - lowest + 2, [0, 0, 0])[derivatives] = c

        self.is_ordinary = not any(q[:lowest]) and not any(r[:lowest])
        self.constant, self.left_at_gap = Fraction(1 if self.gap == 0 else 0), 0
        self.a = self.solve_first()
        self.b = self.solve_second()

    def from_power(self, k, s):
        """What substituting x^s leaves, k powers past the lowest."""
        r, q, p = self.terms[k]
        return p * s * (s - 1) + q * s + r

    def from_logarithm(self, n):
        """What substituting y1 ln x leaves, in the power that decides b(n)."""
        total = 0
        for k, (_, q, p) in self.terms.items():
            if (index := int(n - k - self.gap)) >= 0:
                total += self.a[index] * (p * (2 * (self.r1 + index) - 1) + q)
        return total

    def from_earlier(self, series, exponent, n):
        """What substituting the terms before n leaves, in the power that decides the term at n."""
        return sum(series[n - k] * self.from_power(k, exponent + n - k) for k in self.terms if 0 < k <= n)

    def solve_first(self):
        a = [Fraction(1)]
        for n in range(1, self.count):
            a.append(-self.from_earlier(a, self.r1, n) / Fraction(self.from_power(0, self.r1 + n)))
        return a

    def solve_second(self):
        """If the exponents differ by a whole number, this also finds the logarithm's constant."""
        b = [Fraction(1 if self.gap else 0)]
        for n in range(1, self.count):
            left = self.from_earlier(b, self.r2, n)
            if n == self.gap:
                self.left_at_gap = left
                self.constant = -left / Fraction(self.from_logarithm(n))
                b.append(Fraction(0))
                continue
            if self.constant:
                left += self.constant * self.from_logarithm(n)
            b.append(-left / Fraction(self.from_power(0, self.r2 + n)))
        return b

    def last_index(self, series):
        """Returns where a series ends, or None if it has a term in the later half of those found."""
        last = max((n for n, c in enumerate(series) if c), default=0)
        return last if last < self.count // 2 else None

    def stops(self, exponent):
        """Returns each n at which the recurrence lets a series end.

        The series has to be able to reach n, and substituting its last term can't leave the highest power.
        """
        stride, oldest = gcd(*self.terms), max(self.terms)
        return [n for n in range(0, self.count, stride) if self.from_power(oldest, exponent + n) == 0]

    def is_logarithm_open(self, limit):
        """Returns true if it takes the recurrence past the limit to see whether y2 needs a logarithm."""
        if self.is_ordinary or self.gap <= limit or len(self.terms) == 1 or self.gap % gcd(*self.terms):
            return False
        if len(self.terms) == 2:
            return all(stop >= self.gap for stop in self.stops(self.r2))
        last = self.last_index(self.b)
        return self.constant != 0 or last is None or last > limit

    def open_endings(self, limit):
        """Returns each solution whose ending the limit leaves open, with how late that could be."""
        found = {}
        for name, series, exponent in ("y1", self.a, self.r1), ("y2", self.b, self.r2):
            last, has_logarithm = self.last_index(series), name == "y2" and self.constant != 0
            is_found = not has_logarithm and last is not None and last <= limit
            if len(self.terms) > 2 and not is_found and max(self.stops(exponent), default=0) > limit:
                found[name] = max(self.stops(exponent))
        return found

    def combination(self):
        """If y2 + c y1 ends, though neither does, returns c and that series."""
        if self.constant or self.gap.denominator > 1:
            return None
        if self.last_index(self.a) is not None or self.last_index(self.b) is not None:
            return None
        a = ([0] * int(self.gap) + self.a)[: self.count]
        far = max(n for n, c in enumerate(a) if c)
        multiple = -self.b[far] / a[far]
        series = [b + multiple * a for a, b in zip(a, self.b)]
        return None if self.last_index(series) is None else (multiple, series)

    def fitted(self, value, slope):
        """At an ordinary point, returns the coefficients of slope y1 + value y2, from x^0 up."""
        return [slope * a + value * b for a, b in zip([0] + self.a, self.b)]
