import ./helpers { Order, Small, Tail, decided, equation_of, formula }
import ./bivariate { Bivariate }
import ./parse

fn initial_of(value: Int, slope: Int) -> Initial {
  Initial { value: Fraction(value), slope: Fraction(slope) }
}

test "the order counts from y's own leading power" {
  harmonic = equation_of("1", "0", "1")
  (value, order, expected) =
    each((2, 3, "2 + 3x - x^2 - x^3/2"), (0, 2, "3x - x^3/2"), (2, 0, "2"), (0, 0, "3x"))
  y = fit(harmonic, decided(harmonic, order), initial_of(value, 3), 1000)
  expect multiplied_out(y.decided.solution) == parse.polynomial(expected)
}

// An equation for which 0 is an ordinary point, though P, Q and R may share a factor of x.
data Ordinary { p: Tail, q: Tail, r: Tail, shares_x: Bool }

fn Ordinary.equation(self) -> Equation {
  power = if @shares_x { 1 } else { 0 }
  Equation {
    p: Polynomial.of_ints([1] + @p).raise(power),
    q: Bivariate.of(Polynomial.of_ints(@q).raise(power)),
    r: Bivariate.of(Polynomial.of_ints(@r).raise(power)),
  }
}

test "y is the slope times y1 plus the value times y2" (
  sample: Ordinary,
  value: Small,
  slope: Small,
  order: Order,
) {
  if value == 0 and slope == 0 { return }

  found = decided(sample.equation(), order)
  y = fit(sample.equation(), found, initial_of(value, slope), 1000)
  sum = multiplied_out(found.first.solution)
    .scale(Fraction(slope))
    .add(multiplied_out(found.second.solution).scale(Fraction(value)))
  last = if value == 0 { order + 1 } else { order }
  expect multiplied_out(y.decided.solution) == Polynomial(sum.coefficients.first_items(last + 1))
}

test "the check rejects another value or slope, and a series that's no solution" {
  harmonic = equation_of("1", "0", "1")
  found = decided(harmonic, 4)
  good = fit(harmonic, found, initial_of(2, 3), 1000)
  for initial in [initial_of(3, 2), initial_of(2, 0), initial_of(0, 3)] {
    expect not Fitted { ..good, initial }.pass_check(harmonic, found)
  }

  var bad = copy good
  bad.decided.solution.series = good.decided.solution.series.add(formula("x^4"))
  expect not bad.pass_check(harmonic, found)
  expect not good.pass_check(harmonic, Outcome {
    ..found,
    first: found.second,
    second: found.first,
  })
}

test "y is said to end exactly when its terms stop" (sample: Ordinary, value: Small, slope: Small) {
  if value == 0 and slope == 0 { return }

  // These small equations have no stop as far out as 20.
  y = fit(sample.equation(), decided(sample.equation(), 30), initial_of(value, slope), 1000)
  degree = y.decided.solution.series.degree()
  expect y.decided.ending == if degree < 20 { :at(Fraction(degree)) } else { :endless }
}

test "the check rejects a y that's wrongly said to end" {
  // At order 0, y = 2 would solve y'' = 0, but with the wrong slope.
  (equation, order) = each((equation_of("1", "0", "1"), 3), (equation_of("1", "0", "0"), 0))
  found = decided(equation, order)
  var bad = fit(equation, found, initial_of(2, 3), 1000)
  bad.decided.ending = :at(Fraction(order))
  expect not bad.pass_check(equation, found)
}
