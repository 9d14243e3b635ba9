import ./notation

fn reread(text: Str) -> Text { notation.expanded(polynomial(text), "x") }

test reread {
  "1 - x^2"               => "-x^2 + 1"
  "2x(1-x)"               => "-2x^2 + 2x"
  "(x + 1)**2 * -3"       => "-3x^2 - 6x - 3"
  "-x^2"                  => "-x^2"
  "-2^2"                  => "-4"
  "1 - -x - 2 - 3"        => "x - 4"
  "x^2 - 0.25"            => "x^2 - 1/4"
  ".1x + 2."              => "(1/10)x + 2"
  "1/2x"                  => "(1/2)x"
  "x^2/4/3"               => "(1/12)x^2"
  "x^(2) - 10^(3)"        => "x^2 - 1000"
  " x ^ 0 - 1 "           => "0"
  "100000000000000000001" => "100000000000000000001"
}

fn mistake_in(text: Str) -> (Mistake, Int)? {
  _ = polynomial(text) catch e { return (e.mistake, e.offset) }
  none
}

test mistake_in {
  ""                       => (:no_term, 0)
  "x + "                   => (:no_term, 4)
  "1 + sin(x)"             => (:no_term, 4)
  "."                      => (:no_term, 0)
  "x2"                     => (:no_operator, 1)
  "1 000"                  => (:no_operator, 2)
  "1e3"                    => (:no_operator, 1)
  "x^2^3"                  => (:no_operator, 3)
  "x²"                     => (:no_operator, 1)
  "(x + 1"                 => (:unclosed, 6)
  "x^-1"                   => (:bad_exponent, 2)
  "x^0.5"                  => (:bad_exponent, 2)
  "x^99999999999999999999" => (:huge_exponent, 2)
  "1/(x - x)"              => (:divides_by_zero, 2)
  "1 - 1/x^2"              => (:divides_by_x, 6)
}

test "deep brackets are refused, and don't overflow the stack" {
  expect reread("(".repeat(100) + "x" + ")".repeat(100)) == "x"
  expect polynomial("(".repeat(100_000)) fails ParseError { mistake: :too_deep, .. }
}

test "what's written reads back the same" (ratios: List<(i8, u8)>) {
  written = Polynomial(ratios.map(((top, bottom)) => Fraction.ratio(top, Int(bottom) + 1)))
  expect polynomial(notation.expanded(written, "x")) == written
}
