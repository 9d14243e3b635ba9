import ./helpers { text_of }
import ./parse

test "signs, ones and zeros are written as people write them" {
  expect text_of(Polynomial.of_ints([-1, 0, 1, -12]), "x") == "-12x^3 + x^2 - 1"
  expect text_of(Polynomial.of_ints([1, -1]), "t") == "-t + 1"
  expect text_of(Polynomial.zero(), "x") == "0"
}

test "a fraction is bracketed wherever it could be misread" {
  half = Fraction.ratio(-1, 2)
  expect text_of(Polynomial([half, half]), "x") == "-(1/2)x - 1/2"
  expect power("x", half) == "x^(-1/2)" and power("x", Fraction(-2)) == "x^(-2)"
  expect offset("n", half) == "n - 1/2"
}

fn times_of(coefficients: [Int], symbol: Str) -> Text {
  Letters { variable: "x" }.times(Bivariate.of(Polynomial.of_ints(coefficients)), symbol)
}

test "a polynomial is bracketed in a product only if it has several terms" {
  expect times_of([-1, 0, 1], "y") == "(x^2 - 1) y"
  expect times_of([0, -2], "y'") == "-2x y'"
  expect times_of([1], "y''") == "y''"
  expect times_of([], "y") == ""
}

fn factored(coefficients: [Int]) -> Text {
  Letters { variable: "n" }.factored_times(Bivariate.of(Polynomial.of_ints(coefficients)), "a")
}

test factored {
  [0, 1, 2]  => "n(2n + 1) a"
  [0, -1, 1] => "n(n - 1) a"
  [2, 0, -8] => "-2(2n - 1)(2n + 1) a"
  [1, 6, 9]  => "(3n + 1)^2 a"
  [0, 0, 4]  => "4n^2 a"
  [-2, 0, 1] => "(n^2 - 2) a"
  [6, -2]    => "-2(n - 3) a"
  [-1]       => "-a"
}

fn with_parameter(formula: Str) -> Text {
  Letters { variable: "n", parameter: "k" }.factored_times(parse.with_parameter(formula, 'k'), "a")
}

test with_parameter {
  "-k"             => "-k a"
  "k - 1"          => "(k - 1) a"
  "-k^2 x/2"       => "-(1/2)k^2 n a"
  "(1 - k)x^2"     => "(-k + 1)n^2 a"
  "2k(x - 2)"      => "(2k n - 4k) a"
  "(x - k)(x + 1)" => "(n^2 + (-k + 1)n - k) a"
  "x - k(k + 1)"   => "(n - k^2 - k) a"
  "x(x - 1)"       => "n(n - 1) a"
}
