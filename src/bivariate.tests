import ./helpers { SignedDigit }

type Coefficients = List<SignedDigit> where it.size <= 4
type Layers = List<Coefficients> where it.size <= 3
type Power = Int where 0 <= it <= 4

fn of_ints(layers: Layers) -> Bivariate { Bivariate(layers.map(each => Polynomial.of_ints(each))) }

test "each operation agrees with the values at a point" (
  left: Layers,
  right: Layers,
  top: SignedDigit,
  value: SignedDigit,
  power: Power,
) {
  (p, q) = (of_ints(left), of_ints(right))
  (x, k) = (Fraction.ratio(top, 7), Fraction.ratio(value, 5))
  (of_p, of_q) = (p.at(x).at(k), q.at(x).at(k))
  expect p.add(q).at(x).at(k) == of_p.add(of_q)
  expect p.mul(q).at(x).at(k) == of_p.mul(of_q)
  expect p.scale(q.at(x)).at(x).at(k) == of_p.mul(of_q)
  expect p.shift(k).at(x) == p.at(x.add(k))
  expect p.with_value(k).at(x) == Polynomial.constant(of_p)
  expect p.map_layers(each => each.derivative()).with_value(k).layer(0)
    == p.with_value(k).layer(0).derivative()

  var repeated = Fraction(1)
  for _ in 0..power { repeated = repeated.mul(of_p) }
  expect p.pow(power).at(x).at(k) == repeated
  expect p.raise(power) == p.mul(of_ints([[0, 1]]).pow(power))
  expect p.add(p.neg()) == Bivariate.zero()
  expect Bivariate.of_coefficients(List.filled_by(p.degree() + 1, n => p.coefficient(n))) == p
}

test "a power of fractions is their repeated product" (layers: Layers, power: Power) {
  p = of_ints(layers)
    .shift(Fraction.ratio(2, 3))
    .scale(Polynomial([Fraction.ratio(1, 4), Fraction(1)]))
  var repeated = of_ints([[1]])
  for _ in 0..power { repeated = repeated.mul(p) }
  expect p.pow(power) == repeated
}

test "the powers that appear" {
  // This is 3x^2 + K^2 (x - x^3).
  p = of_ints([[0, 0, 3], [], [0, 1, 0, -1]])
  expect p.degree() == 3 and p.lowest_power() == 1 and p.parameter_degree() == 2
  expect p.coefficient(3) == Polynomial.of_ints([0, 0, -1])
  expect p.has_parameter() and not p.with_value(Fraction(1)).has_parameter()
  expect Bivariate.zero().degree() == -1 and Bivariate.zero().lowest_power() is none
}
