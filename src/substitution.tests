import ./helpers { Family, Order, equation_of, formula, number, solved }

type Power = Int where 0 <= it <= 8

fn candidate(exponent: Str, plain: Str, logged: Str = "0") -> Candidate {
  Candidate { exponent: number(exponent), plain: formula(plain), logged: formula(logged) }
}

test "exact solutions are accepted, and near misses aren't" {
  legendre = equation_of("1 - x^2", "-2x", "6")
  expect solves(legendre, candidate("0", "1 - 3x^2"))
  expect not solves(legendre, candidate("0", "1 - 2x^2"))
  expect not solves(legendre, candidate("1", "1 - 3x^2"))

  euler = equation_of("4x^2", "0", "1")
  expect solves(euler, candidate("1/2", "0", "1"))
  expect not solves(euler, candidate("1/2", "0", "1 + x"))
}

test "a cut series cancels up to the term that its next one would have canceled" {
  harmonic = equation_of("1", "0", "1")
  sine = candidate("1", "1 - x^2/6")
  expect cancels_through(harmonic, sine, Fraction(2))
  expect not cancels_through(harmonic, sine, Fraction(3))
}

test "terms with and without a logarithm both have to cancel" {
  bessel = equation_of("x^2", "x", "x^2")
  expect cancels_through(bessel, candidate("0", "x^2/4", "1 - x^2/4"), Fraction(3))
  expect not cancels_through(bessel, candidate("0", "0", "1 - x^2/4"), Fraction(2))
  expect not cancels_through(bessel, candidate("0", "0", "1"), Fraction(2))
}

test "a wrong term of P, Q or R is seen from the first power that it reaches" (power: Power) {
  (high, y) = ("x^{power + 1}", candidate("1/2", "1"))
  for (equation, reached) in [
    (equation_of(high, "0", "0"), power - 1),
    (equation_of("x^20", high, "0"), power),
    (equation_of("x^20", "0", high), power + 1),
  ] {
    expect cancels_through(equation, y, y.exponent.add(Fraction(reached - 1)))
    expect not cancels_through(equation, y, y.exponent.add(Fraction(reached)))
  }
}

test "leaving out the equation's high terms changes no answer" (
  family: Family,
  order: Order,
  through: Power,
) {
  equation = family.equation()
  found = solved(equation, order)
  y = found.second.candidate(found.first)
  whole = residual(equation, y)
  expect cancels_through(equation, y, whole.exponent.add(Fraction(through)))
    == [whole.plain, whole.logged].all(each => each.up_to(through).is_zero())
}
