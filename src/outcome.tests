import ./helpers {
  Order, Sample, Small, Spot, decided, equation_of, formula, solved, solved_within,
}

test "a far stop that's double, or comes before the gap, is found without walking to it" {
  // These are the hypergeometric equation with a = b = -10^9, and Kummer's with a = -10^9.
  double = decided(equation_of("x(1 - x)", "1/2 + (2 * 10^9 - 1)x", "-10^18"), 3)
  expect double.second.ending == :at(Fraction(1_000_000_000))
  expect solved(equation_of("x", "-10^30 - x", "10^9"), 3).meeting == :passed
}

test "a series is said to end exactly when its terms stop" (sample: Sample) {
  // These small equations have no stop as far out as 20.
  found = decided(sample.equation(), 30)
  for each in [found.first, found.second] {
    degree = max(each.solution.series.degree(), 0)
    expect each.ending == if degree < 20 { :at(Fraction(degree)) } else { :endless }
  }
}

fn at_first_natural(numbers: [Fraction]) -> Ending {
  naturals = numbers.filter(each => each.is_natural())
  :at(naturals.min_by(each => each.to_int() else panic("it fits")) else return :endless)
}

// The hypergeometric equation with a = -one, b = -other and c = 1 - gap has the exponents gap
// and 0. What a textbook says of it is known at once, except for the constant of a logarithm.
test "a rule with one link is walked only to find a logarithm's constant" (
  one: Spot,
  other: Spot,
  whole_gap: Spot,
  has_half: Bool,
) {
  stops = [one.number(), each(one, other).number()]
  gap = whole_gap.number().abs().add(Fraction.ratio(if has_half { 1 } else { 0 }, 2))
  has_logarithm = gap.is_whole() and not stops.any(stop => stop.is_natural() and stop.is_below(gap))
  equation = equation_of(
    "x(1 - x)",
    "1 - {gap} + ({stops[0]} + {stops[1]} - 1)x",
    "-({stops[0]})({stops[1]})",
  )
  is_open = has_logarithm and not gap.is_zero()
  expect (solved_within(equation, 0, 0) is none) == is_open
  if is_open and whole_gap.leaps > 0 { return }

  found = decided(equation, 4, limit: 4)
  expect found.second.solution.log_constant.is_zero() != has_logarithm
  expect found.first.ending == at_first_natural(stops.map(stop => stop.sub(gap)))
  if not has_logarithm {
    expect found.second.ending == at_first_natural(stops)
  } else if stops.all(stop => gap.is_below(stop)) {
    expect found.second.ending == :at(stops[0].max(stops[1]))
  }
}

type Degree = Int where 0 <= it <= 12

test "Hermite's polynomial is found around any point" (
  degree: Degree,
  halves: Small,
  order: Order,
) {
  hermite = equation_of("1", "-2x", "{2 * degree}").around(Fraction.ratio(halves, 2))
  found = decided(hermite, order)
  var candidates: List<Decided> = [found.first, found.second]
  if found.combination is some(sum) { candidates.push(sum.decided) }
  degrees = candidates.filter_map(each => if each.ending is :at(last) {
    each.solution.exponent.add(last)
  } else {
    none
  })

  expect degrees == [Fraction(degree)]
}

test "a stop alone doesn't make a sum end" {
  expect decided(equation_of("1", "x^2 + 1", "-2x + 5"), 4).combination is none
}

test "the check rejects a series that's wrongly said to end" {
  harmonic = equation_of("1", "0", "1")
  good = decided(harmonic, 4)
  cut = Decided { ..good.second, ending: :at(Fraction(4)) }
  expect not Outcome { ..good, second: cut }.pass_check(harmonic)

  combination = Combination { multiple: Fraction(0), decided: cut }
  expect not Outcome { ..good, combination }.pass_check(harmonic)
}

test "the check rejects a wrong end within the order" {
  legendre = equation_of("1 - x^2", "-2x", "6")
  good = decided(legendre, 4)
  second = Decided { ..good.second, ending: :at(Fraction(each(0, 1, 3, 4))) }
  expect not Outcome { ..good, second }.pass_check(legendre)
}

test "the check rejects a sum that's wrong, though it ends past the order" {
  hermite = equation_of("1", "-2x - 2", "12")
  good = decided(hermite, 3)
  sum = good.combination else panic("Hermite's polynomial is a sum around 1")
  series = sum.decided.solution.series.add(formula("x^2"))
  wrong = Decided { ..sum.decided, solution: Solution { ..sum.decided.solution, series } }
  expect not Outcome { ..good, combination: Combination { ..sum, decided: wrong } }.pass_check(
    hermite
  )
}

// The exponents are `halves`/2 and 0. The one link takes x^s on by (s + a + b k)(s + c + d k).
data TwoTerms { halves: HalfSteps, lag: Lag, a: Small, b: Small, c: Small, d: Small }
type HalfSteps = Int where 0 <= it <= 8
type Lag = Int where 1 <= it <= 2

fn TwoTerms.equation(self) -> Equation {
  (one, two) = ("({@a} + {@b}k)", "({@c} + {@d}k)")
  equation_of(
    "x^2 (1 - x^{@lag})",
    "(1 - {@halves}/2)x - (1 + {one} + {two})x^({@lag} + 1)",
    "-{one}{two}x^{@lag}",
  )
}

// The n at which the lists have this value.
fn listed_at(series: Decided, value: Fraction) -> List<Int> {
  listed = series.listed else return []
  named = listed.filter(each => each.entry.values == :one(value))
  others = listed.filter(each => each.entry.values == :all_others)
  (if named.is_empty() { others } else { named }).map(each => each.entry.n)
}

test "a list has a value at n just when the series then has no logarithm and ends at n" (
  sample: TwoTerms,
  order: Order,
) {
  if not sample.equation().has_parameter() { return }

  general = decided(sample.equation(), order)
  for halves in -8..=8 {
    value = Fraction.ratio(halves, 2)
    typed = decided(sample.equation().with_value(value), order)
    for (kept, expected) in [(general.first, typed.first), (general.second, typed.second)] {
      ends = typed.is_complete(expected) and expected.solution.log_constant.is_zero()
      last: List<Int> = if ends { [expected.solution.series.degree()] } else { [] }
      expect listed_at(kept, value) == last
      expect ends or not general.is_complete(kept)
    }
  }
}

test "the check rejects a value that doesn't end the series where it's listed" {
  hermite = equation_of("1", "-2x", "2k")
  good = decided(hermite, 4)
  var bad = copy good
  edit listed = bad.second.listed else panic("y2 has a list")
  listed[1].entry =
    each(Entry { n: 4, values: :one(Fraction(2)) }, Entry { n: 2, values: :one(Fraction(4)) })
  expect not bad.pass_check(hermite)
}
