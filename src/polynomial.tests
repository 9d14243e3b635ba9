import ./helpers { SignedDigit }

type Coefficients = List<SignedDigit> where it.size <= 6
type Power = Int where 0 <= it <= 6

test "each operation agrees with the values at a point" (
  left: Coefficients,
  right: Coefficients,
  top: SignedDigit,
  offset: SignedDigit,
  power: Power,
) {
  p = Polynomial.of_ints(left)
  q = Polynomial.of_ints(right)
  x = Fraction.ratio(top, 7)
  expect p.add(q).at(x) == p.at(x).add(q.at(x))
  expect p.mul(q).at(x) == p.at(x).mul(q.at(x))
  expect p.scale(x).at(x) == p.at(x).mul(x)
  expect p.shift(Fraction.ratio(offset, 2)).at(x) == p.at(x.add(Fraction.ratio(offset, 2)))
  expect p.raise(power) == p.mul(Polynomial.of_ints(List.filled(power, 0) + [1]))
  expect p.add(p.neg()) == Polynomial.zero()
}

test "a polynomial with fractions is moved exactly, and moving it back restores it" (
  tops: Coefficients,
  top: SignedDigit,
  offset: SignedDigit,
) {
  p = Polynomial(List.filled_by(tops.size, power => Fraction.ratio(tops[power], power + 2)))
  (x, step) = (Fraction.ratio(top, 7), Fraction.ratio(offset, 6))
  expect p.shift(step).at(x) == p.at(x.add(step))
  expect p.shift(step).shift(step.neg()) == p
}

test "a value, a derivative and the powers that appear" {
  p = Polynomial.of_ints([0, 0, 3, -1, 0])
  expect p.at(Fraction(2)) == Fraction(4)
  expect p.derivative() == Polynomial.of_ints([0, 6, -3])
  expect p.degree() == 3 and p.lowest_power() == 2
  expect Polynomial.zero().derivative().lowest_power() is none
}
