import ./helpers { Order, Small, Tail, equation_of, formula, solved }
import ./bivariate { Bivariate }
import ./parse

fn decided(equation: Equation, order: Size) -> Outcome {
  outcome.decide(equation, solved(equation, order), 1000)
}

fn initial_of(value: Int, slope: Int) -> Initial {
  Initial { value: Fraction(value), slope: Fraction(slope) }
}

test "the order counts from y's own leading power" {
  harmonic = equation_of("1", "0", "1")
  (value, order, expected) =
    each((2, 3, "2 + 3x - x^2 - x^3/2"), (0, 2, "3x - x^3/2"), (2, 0, "2"), (0, 0, "3x"))
  y = fit(harmonic, decided(harmonic, order), initial_of(value, 3))
  expect multiplied_out(y.solution) == parse.polynomial(expected)
}

// An equation for which 0 is an ordinary point, though P, Q and R may share a factor of x.
data Ordinary { p: Tail, q: Tail, r: Tail, shares_x: Bool }

fn Ordinary.equation(self) -> Equation {
  power = if @shares_x { 1 } else { 0 }
  Equation {
    p: Polynomial.of_ints([1] + @p).raise(power),
    q: Bivariate.of(Polynomial.of_ints(@q).raise(power)),
    r: Bivariate.of(Polynomial.of_ints(@r).raise(power)),
  }
}

test "y is the slope times y1 plus the value times y2" (
  sample: Ordinary,
  value: Small,
  slope: Small,
  order: Order,
) {
  if value == 0 and slope == 0 { return }

  found = decided(sample.equation(), order)
  y = fit(sample.equation(), found, initial_of(value, slope))
  sum = multiplied_out(found.first.solution)
    .scale(Fraction(slope))
    .add(multiplied_out(found.second.solution).scale(Fraction(value)))
  last = if value == 0 { order + 1 } else { order }
  expect multiplied_out(y.solution) == Polynomial(sum.coefficients.first_items(last + 1))
}

test "the check rejects another value or slope, and a series that's no solution" {
  harmonic = equation_of("1", "0", "1")
  found = decided(harmonic, 4)
  good = fit(harmonic, found, initial_of(2, 3))
  for initial in [initial_of(3, 2), initial_of(2, 0), initial_of(0, 3)] {
    expect not Fitted { ..good, initial }.pass_check(harmonic, found)
  }

  var bad = copy good
  bad.solution.series = good.solution.series.add(formula("x^4"))
  expect not bad.pass_check(harmonic, found)
  expect not good.pass_check(harmonic, Outcome {
    ..found,
    first: found.second,
    second: found.first,
  })
}
