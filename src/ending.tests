import ./helpers { rule_of }

fn ending_text(ending: Ending) -> Text {
  match ending {
    :at(last) => "{last}"
    :endless => "never"
    :undecided(latest) => "open until {latest}"
    :by_value => "by value"
  }
}

fn plain_end(p: Str, q: Str, r: Str, exponent: Str, limit: Size = 1000) -> Text {
  ending_text(of_plain(Recipe.plain(rule_of(p, q, r, exponent)), limit))
}

test "Hermite's equation has one polynomial, of the same parity as its degree" {
  expect plain_end("1", "-2x", "8", "0") == "4" and plain_end("1", "-2x", "8", "1") == "never"
  expect plain_end("1", "-2x", "6", "0") == "never" and plain_end("1", "-2x", "6", "1") == "2"
  expect plain_end("1", "-2x", "-4", "0") == "never" and plain_end("1", "-2x", "1", "0") == "never"
}

test "an Euler equation's series is a single term" {
  expect plain_end("x^2", "x", "-1/4", "-1/2") == "0"
}

test "a far end is found at once if the rule has one link" {
  expect plain_end("x", "1 - x", "10^20", "0") == "100000000000000000000"
}

test "with several links, a series may or may not end at a stop" {
  // This is Legendre's equation of degree 2, around 1/2 and then around 3.
  expect plain_end("1 - (x + 1/2)^2", "-2x - 1", "6", "0") == "never"
  expect plain_end("1 - (x + 3)^2", "-2x - 6", "6", "1") == "never"

  // The solution is 1 + x^2 + x^3, which passes the stop at 1.
  expect plain_end("6x^2 - 25x - 9", "52 - 18x", "18", "0") == "3"
}

test "an end within the limit is found, though the rule allows a later one" {
  // The solution is 1 + x, and the stops are 1 and 10^12.
  (p, q, r) = ("x + x^3", "1 + (1 - 10^12)x - 10^12 x^2", "-1 + 10^12 x")
  expect plain_end(p, q, r, "0", limit: 1) == "1"
  expect plain_end(p, q, r, "0", limit: 0) == "open until 1000000000000"
}

// For an equation whose exponents are both 0.
fn logarithmic_end(p: Str, q: Str, r: Str) -> Text {
  recipe = Recipe.logarithmic(rule_of(p, q, r, "0"))
  ending_text(of_logarithmic(recipe, 1000))
}

test logarithmic_end {
  "x", "1", "0"              => "0"      // ln x
  "x", "1 - 2x", "x - 1"     => "0"      // e^x ln x
  "x(x - 1)", "3x - 1", "1"  => "0"      // ln x / (1 - x)
  "x(1 - x)", "1 + 4x", "-6" => "3"      // The hypergeometric equation with a = -2 and b = -3.
  "x", "1", "x"              => "never"  // Bessel's
  "x", "1 - x", "10^20"      => "never"  // Laguerre's
}

test "the series beside a logarithm may go on after more than a span of zeros" {
  // With a span of 2, the first terms that aren't 0 are at n = 3 and at n = 4.
  expect logarithmic_end("x - 3x^2 - 4x^3", "1 - 5x - 9x^2", "-1 - 7x") == "never"
  expect logarithmic_end("x - 3x^2 + x^3", "1 - 5x + 9x^2", "-1 + 6x") == "never"

  // The exponents are 2 and 0, and no term comes between n = 2 and n = 6.
  late = rule_of("x - 2x^3", "-1 - 3x^2", "-2x", "0")
  expect of_logarithmic(Recipe.plain(late), 1000) == :endless
}

test "the series beside a logarithm ends at a double stop, unless that's the gap" {
  // The exponents are 4 and 0, and the lag is 2.
  past = rule_of("x + x^3", "-3 - 11x^2", "36x", "0")
  at_gap = rule_of("x + x^3", "-3 - 7x^2", "16x", "0")
  expect of_logarithmic(Recipe.plain(past), 4) == :at(Fraction(6))
  expect of_logarithmic(Recipe.plain(at_gap), 4) == :at(Fraction(2))
}

test "the only multiple of y1 that could end the sum" {
  // Around 1, Hermite's 2x^2 - 1 is 1 + 4t + 2t^2.
  expect only_multiple(rule_of("1", "-2x - 2", "4", "0")) == Fraction(4)
  expect only_multiple(rule_of("1", "-2x - 2", "3", "0")) is none
}

test "a rule with several links is decided just if its last stop is within the limit" {
  expect plain_end("1", "-2x - 2", "200", "0", limit: 99) == "open until 100"
  expect plain_end("1", "-2x - 2", "200", "0", limit: 100) == "never"
  expect plain_end("1", "-2x", "2 * 10^6", "0", limit: 0) == "1000000"
}

test "the series beside a late logarithm ends, though y1 doesn't" {
  // The solution is x^2/(1 + x) ln x + 1 - x - x^3 - x^4.
  rule = rule_of(
    "-3x^7 - 7x^6 - 5x^5 + x^3 - 2x^2 - 2x",
    "12x^6 + 30x^5 + 22x^4 + 3x^3 - 3x^2 - 2x + 2",
    "-12x^5 - 42x^4 - 34x^3 - 5x^2 + 4x + 2",
    "0",
  )
  expect of_logarithmic(Recipe.plain(rule), 1000) == :at(Fraction(4))
}
