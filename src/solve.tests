import ./helpers { equation_of, number }
import ./notation

fn solved(equation: Equation, order: Size) -> Solutions {
  if equation.classify() == :irregular_singular { panic("the test's point is irregular") }
  :rational(exponents) = quadratic.solve(equation.indicial()) else panic("they aren't rational")
  solve(equation, exponents, order)
}

fn series_text(solution: Solution) -> Text { notation.sum(notation.terms(solution.series, "x")) }

test "sine and cosine" {
  found = solved(equation_of("1", "0", "1"), 4)
  expect found.first.exponent == Fraction(1) and found.second.exponent == Fraction(0)
  expect series_text(found.first) == "1 - (1/6)x^2 + (1/120)x^4"
  expect series_text(found.second) == "1 - (1/2)x^2 + (1/24)x^4"
  expect found.first.cancels_through == Fraction(3) and found.second.cancels_through == Fraction(2)
}

fn bessel_constant(index: Str, order: Size) -> Text {
  "{solved(equation_of("x^2", "x", "x^2 - ({index})^2"), order).second.log_constant}"
}

// For a whole index v > 0, the constant is -2 / (4^v v! (v - 1)!).
test bessel_constant {
  "0", 6           => "1"
  "1/3", 6         => "0"
  "1/2", 6         => "0"
  "1", 6           => "-1/2"
  "3/2", 6         => "0"
  "2", 6           => "-1/16"
  "5", 0           => "-1/1474560"
  "10^30 + 1/2", 6 => "0"
}

test "a series that stops before a huge gap needs no logarithm" {
  expect solved(equation_of("x^2", "x", "-10^60"), 3).meeting == :passed
  expect solved(equation_of("x", "-10^30 - x", "2"), 3).meeting == :passed
}

test "a far stop that's double, or comes before the gap, is found without walking to it" {
  // These are the hypergeometric equation with a = b = -10^9, and Kummer's with a = -10^9.
  double = solved(equation_of("x(1 - x)", "1/2 + (2 * 10^9 - 1)x", "-10^18"), 3)
  expect double.second.last == Fraction(1_000_000_000)
  expect solved(equation_of("x", "-10^30 - x", "10^9"), 3).meeting == :passed
}

test "the check rejects wrong answers" {
  bessel = equation_of("x^2", "x", "x^2 - 1")
  good = solved(bessel, 4)
  expect not Solutions { ..good, second: good.first }.pass_check(bessel)
  for constant in ["0", "1/2"] {
    second = Solution { ..good.second, log_constant: number(constant) }
    expect not Solutions { ..good, second }.pass_check(bessel)
  }

  for series in [Polynomial.zero(), good.first.series.add(Polynomial.of_ints([1]).raise(4))] {
    expect not Solutions { ..good, first: Solution { ..good.first, series } }.pass_check(bessel)
  }
}

type Small = Int where -3 <= it <= 3
type Tail = List<Small> where it.size <= 3
type Order = Int where 0 <= it <= 8
type Halves = Int where 0 <= it <= 12

// The equation whose exponents are `thirds`/3 and that plus `halves`/2, with any higher terms.
data Sample { thirds: Small, halves: Halves, p: Tail, q: Tail, r: Tail }

fn Sample.equation(self) -> Equation {
  smaller = Fraction.ratio(@thirds, 3)
  larger = smaller.add(Fraction.ratio(@halves, 2))
  q_start = Polynomial.constant(Fraction(1).sub(smaller).sub(larger))
  Equation {
    p: Polynomial.of_ints([0, 0, 1] + @p),
    q: Polynomial.of_ints([0] + @q).add(q_start).raise(1),
    r: Polynomial.of_ints([0] + @r).add(Polynomial.constant(smaller.mul(larger))),
  }
}

// Looks for a plain series by substitution alone. What's left in each power is linear in the
// newest coefficient, so if any value cancels it, either 0 does or two trials find it.
fn has_plain_series(equation: Equation, exponent: Fraction, order: Size) -> Bool {
  var series = Polynomial.of_ints([1])
  for n in 1..=order {
    unit = Polynomial.of_ints([1]).raise(n)
    with_zero = left_over(equation, exponent, series, n)
    per_unit = left_over(equation, exponent, unit, n)
    if with_zero.is_zero() { continue }
    if per_unit.is_zero() { return false }
    series = series.add(unit.scale(with_zero.div(per_unit).neg()))
  }

  true
}

// The coefficient of x^(exponent + n) in P y'' + Q y' + R y.
fn left_over(equation: Equation, exponent: Fraction, series: Polynomial, n: Int) -> Fraction {
  var total = Fraction(0)
  for k, coefficient in series.coefficients {
    power = exponent.add(Fraction(k))
    from_p = equation.p.coefficient(n - k + 2).mul(power).mul(power.sub(Fraction(1)))
    from_q = equation.q.coefficient(n - k + 1).mul(power)
    total = total.add(coefficient.mul(from_p.add(from_q).add(equation.r.coefficient(n - k))))
  }

  total
}

test "there's a logarithm exactly when no second plain series exists" (
  sample: Sample,
  order: Order,
) {
  equation = sample.equation()
  found = solved(equation, order)
  has_two = sample.halves > 0 and has_plain_series(equation, found.second.exponent, 6)
  expect found.second.log_constant.is_zero() == has_two
  expect found.second.log_constant == solved(equation, 8).second.log_constant
}

test "a series is said to end exactly when its terms stop" (sample: Sample) {
  // These small equations have no stop as far out as 20.
  found = solved(sample.equation(), 30)
  for solution in [found.first, found.second] {
    degree = max(solution.series.degree(), 0)
    expect solution.last == if degree < 20 { Fraction(degree) } else { none }
  }
}

type Leaps = Int where 0 <= it <= 2

// A whole number that's near 0, or much too far to walk to.
data Spot { leaps: Leaps, offset: Small }

fn Spot.number(self) -> Fraction { Fraction(@leaps * 1_000_000_000_000 + @offset) }

fn first_natural(numbers: [Fraction]) -> Fraction? {
  numbers.filter(each => each.is_natural()).min_by(each => each.to_int() else panic("it fits"))
}

// The hypergeometric equation with a = -one, b = -other and c = 1 - gap has the exponents gap
// and 0. What a textbook says of it is known at once, except for the constant of a logarithm.
test "a rule with one link is walked far only to find a logarithm's constant" (
  one: Spot,
  other: Spot,
  whole_gap: Spot,
  has_half: Bool,
) {
  stops = [one.number(), each(one, other).number()]
  gap = whole_gap.number().abs().add(Fraction.ratio(if has_half { 1 } else { 0 }, 2))
  has_logarithm = gap.is_whole() and not stops.any(stop => stop.is_natural() and stop.is_below(gap))
  equation = equation_of(
    "x(1 - x)",
    "1 - {gap} + ({stops[0]} + {stops[1]} - 1)x",
    "-({stops[0]})({stops[1]})",
  )
  expect farthest_step(equation, Pair { larger: gap, smaller: Fraction(0) })
    == if has_logarithm { gap } else { Fraction(0) }
  if has_logarithm and whole_gap.leaps > 0 { return }

  found = solved(equation, 4)
  expect found.second.log_constant.is_zero() != has_logarithm
  expect found.first.last == first_natural(stops.map(stop => stop.sub(gap)))
  if not has_logarithm {
    expect found.second.last == first_natural(stops)
  } else if stops.all(stop => gap.is_below(stop)) {
    expect found.second.last == stops[0].max(stops[1])
  }
}

type Degree = Int where 0 <= it <= 12

test "Hermite's polynomial is found around any point" (
  degree: Degree,
  halves: Small,
  order: Order,
) {
  hermite = equation_of("1", "-2x", "{2 * degree}").around(Fraction.ratio(halves, 2))
  found = solved(hermite, order)
  var candidates: List<Solution> = [found.first, found.second]
  if found.combination is some(sum) { candidates.push(sum.solution) }
  degrees = candidates.filter_map(each => each.last.map(last => each.exponent.add(last)))
  expect degrees == [Fraction(degree)]
}

test "a stop alone doesn't make a sum end" {
  expect solved(equation_of("1", "x^2 + 1", "-2x + 5"), 4).combination is none
}

test "the check rejects a series that's wrongly said to end" {
  harmonic = equation_of("1", "0", "1")
  good = solved(harmonic, 4)
  cut = Solution { ..good.second, last: Fraction(4) }
  expect not Solutions { ..good, second: cut }.pass_check(harmonic)

  combination = Combination { multiple: Fraction(0), solution: cut }
  expect not Solutions { ..good, combination }.pass_check(harmonic)
}

test "the check rejects a wrong end within the order" {
  legendre = equation_of("1 - x^2", "-2x", "6")
  good = solved(legendre, 4)
  second = Solution { ..good.second, last: Fraction(each(0, 1, 3, 4)) }
  expect not Solutions { ..good, second }.pass_check(legendre)
}

test "the check rejects a rule that's wrong only past the order" {
  equation = equation_of("1 + x^9", "0", "1")
  good = solved(equation, 2)
  other = each(
    equation_of("1", "0", "1"),
    equation_of("1 + 2x^9", "0", "1"),
    equation_of("1 + x^9", "x^8", "1"),
    equation_of("1 + x^9", "0", "1 + x^20"),
  )
  expect not good.pass_check(other)
}
