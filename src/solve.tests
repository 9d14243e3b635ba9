import ./helpers {
  Family, Order, Sample, Small, equation_of, formula, number, solved, solved_within, text_of,
}
import ./notation

fn series_text(solution: Solution) -> Text {
  notation.sum(notation.Letters { variable: "x", parameter: "k" }.terms(solution.series))
}

test "sine and cosine" {
  found = solved(equation_of("1", "0", "1"), 4)
  expect found.first.exponent == Fraction(1) and found.second.exponent == Fraction(0)
  expect series_text(found.first) == "1 - (1/6)x^2 + (1/120)x^4"
  expect series_text(found.second) == "1 - (1/2)x^2 + (1/24)x^4"
  expect found.first.cancels_through == Fraction(3) and found.second.cancels_through == Fraction(2)
}

fn bessel_constant(index: Str, order: Size) -> Text {
  found = solved(equation_of("x^2", "x", "x^2 - ({index})^2"), order)
  text_of(found.second.log_constant, "k")
}

// For a whole index v > 0, the constant is -2 / (4^v v! (v - 1)!).
test bessel_constant {
  "0", 6           => "1"
  "1/3", 6         => "0"
  "1/2", 6         => "0"
  "1", 6           => "-1/2"
  "3/2", 6         => "0"
  "2", 6           => "-1/16"
  "5", 0           => "-1/1474560"
  "10^30 + 1/2", 6 => "0"
}

test "a series that stops before a huge gap needs no logarithm" {
  expect solved(equation_of("x^2", "x", "-10^60"), 3).meeting == :passed
  expect solved(equation_of("x", "-10^30 - x", "2"), 3).meeting == :passed
}

test "the check rejects wrong answers" {
  bessel = equation_of("x^2", "x", "x^2 - 1")
  good = solved(bessel, 4)
  expect not Solutions { ..good, second: good.first }.pass_check(bessel)
  for constant in ["0", "1/2"] {
    second = Solution { ..good.second, log_constant: Polynomial.constant(number(constant)) }
    expect not Solutions { ..good, second }.pass_check(bessel)
  }

  for series in [Bivariate.zero(), good.first.series.add(formula("x^4"))] {
    expect not Solutions { ..good, first: Solution { ..good.first, series } }.pass_check(bessel)
  }
}

// Looks for a plain series by substitution alone. What's left in each power is linear in the
// newest coefficient, so if any value cancels it, either 0 does or two trials find it.
fn has_plain_series(equation: Equation, exponent: Fraction, order: Size) -> Bool {
  var series = Polynomial.of_ints([1])
  for n in 1..=order {
    unit = Polynomial.of_ints([1]).raise(n)
    with_zero = left_over(equation, exponent, series, n)
    per_unit = left_over(equation, exponent, unit, n)
    if with_zero.is_zero() { continue }
    if per_unit.is_zero() { return false }
    series = series.add(unit.scale(with_zero.div(per_unit).neg()))
  }

  true
}

// The coefficient of x^(exponent + n) in P y'' + Q y' + R y.
fn left_over(equation: Equation, exponent: Fraction, series: Polynomial, n: Int) -> Fraction {
  var total = Fraction(0)
  for k, coefficient in series.coefficients {
    power = exponent.add(Fraction(k))
    from_p = equation.p.coefficient(n - k + 2).mul(power).mul(power.sub(Fraction(1)))
    from_q = equation.q.layer(0).coefficient(n - k + 1).mul(power)
    total =
      total.add(coefficient.mul(from_p.add(from_q).add(equation.r.layer(0).coefficient(n - k))))
  }

  total
}

test "there's a logarithm exactly when no second plain series exists" (
  sample: Sample,
  order: Order,
) {
  equation = sample.equation()
  found = solved(equation, order)
  has_two = sample.halves > 0 and has_plain_series(equation, found.second.exponent, 6)
  expect found.second.log_constant.is_zero() == has_two
  expect found.second.log_constant == solved(equation, 8).second.log_constant
}

type Limit = Int where 0 <= it <= 8

test "a limit changes no answer, and leaves one open only if y2 goes on toward a gap past it" (
  sample: Sample,
  limit: Limit,
) {
  full = solved(sample.equation(), 30)
  if solved_within(sample.equation(), 0, limit) is some(found) {
    expect found.meeting == full.meeting
  } else {
    expect full.gap().is_whole() and Fraction(limit).is_below(full.gap())
    expect full.meeting != :passed or full.second.series.degree() > limit
  }
}

test "the check rejects a rule that's wrong only past the order" {
  equation = equation_of("1 + x^9", "0", "1")
  good = solved(equation, 2)
  other = each(
    equation_of("1", "0", "1"),
    equation_of("1 + 2x^9", "0", "1"),
    equation_of("1 + x^9", "x^8", "1"),
    equation_of("1 + x^9", "0", "1 + x^20"),
  )
  expect not good.pass_check(other)
}

test "putting a number in the solutions gives those of the equation with that number" (
  family: Family,
  order: Order,
  halves: Small,
) {
  value = Fraction.ratio(halves, 2)
  general = solved(family.equation(), order)
  typed = solved(family.equation().with_value(value), order)
  for (kept, expected) in [(general.first, typed.first), (general.second, typed.second)] {
    expect kept.series.with_value(value) == expected.series
    expect Polynomial.constant(kept.log_constant.at(value)) == expected.log_constant
    expect kept.exponent == expected.exponent and kept.cancels_through == expected.cancels_through
  }
}

test "past the limit, a logarithm is settled only if that's so for every value" {
  // The first has a stop at 2 for every k, and the second only for k = 2.
  expect solved(equation_of("x - x^2", "-10^9 + (k + 1)x", "-2k"), 0).meeting == :passed
  expect solved_within(equation_of("x", "-10^9 - x", "k"), 0, 100) is none

  // With two links, y2 is 1 + kx/10^9 in the first.
  expect solved(equation_of("x + x^3", "-10^9 - kx", "k"), 0).meeting == :passed
  expect solved_within(equation_of("x + x^3", "-10^9 - x", "k"), 0, 100) is none
}

test "the check rejects an answer that's right for only some values" {
  hermite = equation_of("1", "-2x", "k")
  good = solved(hermite, 4)
  series = good.first.series.add(formula("k(k - 1)x^4"))
  expect not Solutions { ..good, first: Solution { ..good.first, series } }.pass_check(hermite)
  expect not good.pass_check(equation_of("1", "-2x", "k + k(k - 1)x^9"))
}
