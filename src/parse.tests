import ./helpers { text_of }
import ./notation

fn reread(text: Str) -> Text { text_of(polynomial(text), "x") }

test reread {
  "1 - x^2"               => "-x^2 + 1"
  "2x(1-x)"               => "-2x^2 + 2x"
  "(x + 1)**2 * -3"       => "-3x^2 - 6x - 3"
  "-x^2"                  => "-x^2"
  "-2^2"                  => "-4"
  "1 - -x - 2 - 3"        => "x - 4"
  "x^2 - 0.25"            => "x^2 - 1/4"
  ".1x + 2."              => "(1/10)x + 2"
  "1/2x"                  => "(1/2)x"
  "x^2/4/3"               => "(1/12)x^2"
  "x^(2) - 10^(3)"        => "x^2 - 1000"
  " x ^ 0 - 1 "           => "0"
  "100000000000000000001" => "100000000000000000001"
}

fn mistake_in(text: Str) -> (Mistake, Int)? {
  _ = polynomial(text) catch e { return (e.mistake, e.offset) }
  none
}

test mistake_in {
  ""                       => (:no_term, 0)
  "x + "                   => (:no_term, 4)
  "1 + sin(x)"             => (:no_term, 4)
  "."                      => (:no_term, 0)
  "x2"                     => (:no_operator, 1)
  "1 000"                  => (:no_operator, 2)
  "1e3"                    => (:no_operator, 1)
  "x^2^3"                  => (:no_operator, 3)
  "x²"                     => (:no_operator, 1)
  "(x + 1"                 => (:unclosed, 6)
  "x^-1"                   => (:bad_exponent, 2)
  "x^0.5"                  => (:bad_exponent, 2)
  "x^(-1)"                 => (:bad_exponent, 2)
  "x^(1/2)"                => (:bad_exponent, 2)
  "2^(x + 1)"              => (:bad_exponent, 2)
  "2^x"                    => (:bad_exponent, 2)
  "x^99999999999999999999" => (:huge_exponent, 2)
  "1/(x - x)"              => (:divides_by_zero, 2)
  "1 - 1/x^2"              => (:divides_by_x, 6)
}

test "only a power of a power multiplies, and a power of 0 hides nothing" {
  for allowed in ["x^1000 x^1000", "(x^20 x^20 + x^20)^50", "(x^(2^2))^250", "((x^1000)^0)^1000"] {
    expect mistake_in(allowed) is none
  }

  expect mistake_in("x^(2^9999999999)") == (:huge_exponent, 5)
  expect mistake_in("((x^0 + x^0)^1000)^1000") == (:huge_exponent, 19)
}

test "deep brackets are refused, and don't overflow the stack" {
  expect reread("(".repeat(100) + "x" + ")".repeat(100)) == "x"
  expect polynomial("(".repeat(100_000)) fails ParseError { mistake: :too_deep, .. }
  expect polynomial("1/1^(".repeat(100_000)) fails ParseError { mistake: :too_deep, .. }
}

test "what's written reads back the same" (ratios: List<(i8, u8)>) {
  written = Polynomial(ratios.map(((top, bottom)) => Fraction.ratio(top, Int(bottom) + 1)))
  expect polynomial(text_of(written, "x")) == written
}

type Digit = Int where 0 <= it <= 9
type Power = Int where 0 <= it <= 3

// A formula as a student means it. The Bool of a product or a power picks one of its two spellings.
type Formula =
  | digit(Digit)
  | tenths(Digit)
  | x
  | negated(Formula)
  | sum(Formula, Formula)
  | difference(Formula, Formula)
  | product(Formula, Formula, Bool)
  | third(Formula)
  | power(Formula, Power, Bool)

fn Formula.at(self, x: Fraction) -> Fraction {
  match self {
    :digit(n) => Fraction(n)
    :tenths(n) => Fraction.ratio(n, 10)
    :x => x
    :negated(inner) => inner.at(x).neg()
    :sum(left, right) => left.at(x).add(right.at(x))
    :difference(left, right) => left.at(x).sub(right.at(x))
    :product(left, right, _) => left.at(x).mul(right.at(x))
    :third(inner) => inner.at(x).div(Fraction(3))
    :power(base, count, _) => {
      factor = base.at(x)
      var total = Fraction(1)
      for _ in 0..count { total = total.mul(factor) }
      total
    }
  }
}

// How tightly the place that a formula is typed in binds it, from the loosest up.
type Place = anywhere | term | factor | base

// Types the brackets that the place needs, and spare ones where the next of `spare` is true.
fn Formula.typed(self, place: Place, edit spare: List<Bool>) -> Text {
  (text, fits): (Text, Place) = match self {
    :digit(n) => ("{n}", :base)
    :tenths(n) => ("0.{n}", :base)
    :x => ("x", :base)
    :negated(inner) => ("-" + inner.typed(:factor, edit spare), :factor)
    :sum(left, right) =>
      ("{left.typed(:anywhere, edit spare)} + {right.typed(:term, edit spare)}", :anywhere)
    :difference(left, right) =>
      ("{left.typed(:anywhere, edit spare)}-{right.typed(:term, edit spare)}", :anywhere)
    :product(left, right, has_star) => {
      after = right.typed(:factor, edit spare)
      can_join = not has_star and after[0] is 'x' | '('
      (left.typed(:term, edit spare) + (if can_join { "" } else { "*" }) + after, :term)
    }
    :third(inner) =>
      ("{inner.typed(:term, edit spare)}/{Formula.digit(3).typed(:factor, edit spare)}", :term)
    :power(base, count, has_stars) => {
      exponent = Formula.digit(count).typed(:base, edit spare)
      (base.typed(:base, edit spare) + (if has_stars { "**" } else { "^" }) + exponent, :factor)
    }
  }

  if spare.pop() == true or Int(fits) < Int(place) { "( {text} )" } else { text }
}

test "a formula is read as it's meant, whatever brackets it has to spare" (
  formula: Formula,
  spare: List<Bool>,
) {
  var choices = spare
  x = Fraction.ratio(1009, 17)
  expect polynomial(formula.typed(:anywhere, edit choices)).at(x) == formula.at(x)
}

const counts = [0, 1, 2, 3, 10, 20, 31, 32, 50, 51, 333, 334, 500, 501, 1000, 1001, 1_000_000_000]

type CountIndex = Int where 0 <= it < counts.size

// Ways to put a formula in a base. Each takes 1 or -1 to one of those, so no power of it is slow.
table Nest   | before: Str | after: Str {
  alone      | ""          | ""
  negated    | "-"         | ""
  first_term | ""          | " + 0"
  last_term  | "0 - "      | ""
  multiplied | ""          | "(1)"
  multiplier | "1 * "      | ""
  divided    | ""          | " / 1"
  divisor    | "1 / "      | ""
}

data Layer { nest: Nest, count: CountIndex }

test "a formula is refused just if a power, or a power of powers, is past 1000" (
  layers: List<Layer>,
) {
  var text = "1", products = List<Int>(), is_too_large = false
  for layer in layers.first_items(5) {
    count = counts[layer.count]
    text = "({layer.nest.before}{text}{layer.nest.after})^{count}"

    // These are the products of this power with each run of the powers just inside it.
    products = (products + [1]).map(product => product * count)
    is_too_large = products.any(product => product > 1000)
    if is_too_large { break }
  }

  expect mistake_in(text).map(((mistake, _)) => mistake)
    == if is_too_large { Mistake.huge_exponent } else { none }
}

const with_k = notation.Letters { variable: "x", parameter: "k" }

fn reread_with_k(text: Str) -> Text {
  parsed = with_parameter(text, 'k') catch e {
    return match e {
      ParseError(error) => "{error.mistake.name} at {error.offset}"
      HighPower(_) => "too high"
    }
  }

  with_k.expanded(parsed)
}

test reread_with_k {
  "k(k+1)"              => "k^2 + k"
  "2kx"                 => "2k x"
  "xk - kk/2"           => "k x - (1/2)k^2"
  "(x - k)**2 + x"      => "x^2 + (-2k + 1)x + k^2"
  "(k + 1)^3 - k^3"     => "3k^2 + 3k + 1"
  "x^(k - k)/(k^0 + 1)" => "1/2"
  "k^3"                 => "too high"
  "k^3 (x + 7)"         => "too high"
  "k^3 x/(x + 7)^0"     => "too high"
  "1/k"                 => "divides_by_parameter at 2"
  "k/(kx)"              => "divides_by_x at 2"
  "2^k"                 => "bad_exponent at 2"
  "k^(x)"               => "bad_exponent at 2"
  "x^(k)"               => "bad_exponent at 2"
  "(k^20)^51"           => "huge_exponent at 7"
  "k2"                  => "no_operator at 1"
  "K"                   => "no_term at 0"
}

test "a mistyped power of the parameter is refused without multiplying it out" {
  expect reread_with_k("(k + x + 1)^300") == "too high"
}

type Layers = List<List<i8>> where it.size <= 3

test "what's written with a parameter reads back the same" (layers: Layers) {
  written = Bivariate(layers.map(each => Polynomial(each.map(top => Fraction.ratio(top, 2)))))
  expect with_parameter(with_k.expanded(written), 'k') == written
}
