import ./helpers { equation_of, number, text_of }

fn kind_at(p: Str, q: Str, r: Str, point: Str) -> PointKind {
  equation_of(p, q, r).around(number(point)).classify()
}

test kind_at {
  "1", "0", "-x", "0"           => :ordinary
  "x^2", "x", "x^2 - 1", "0"    => :regular_singular
  "x^2", "x", "x^2 - 1", "3"    => :ordinary
  "1 - x^2", "-2x", "6", "-1"   => :regular_singular
  "(2x - 1)^2", "1", "0", "1/2" => :irregular_singular
  "x^3", "0", "1", "0"          => :irregular_singular
  "x^3", "0", "x", "0"          => :regular_singular
}

test "a factor that all three share doesn't make a point singular" {
  expect kind_at("x^2", "x^3", "x^2", "0") == :ordinary
  expect kind_at("x^5", "0", "0", "0") == :ordinary
}

fn indicial_at(p: Str, q: Str, r: Str, point: Str) -> Text {
  text_of(equation_of(p, q, r).around(number(point)).indicial(), "r")
}

test indicial_at {
  "1", "x", "1", "0"           => "r^2 - r"
  "x^2", "x", "x^2 - 1/9", "0" => "r^2 - 1/9"
  "1 - x^2", "-2x", "6", "1"   => "r^2"
  "2x^3", "3x^2", "-x", "0"    => "r^2 + (1/2)r - 1/2"
}

fn is_settled_by_parameter(p: Str, q: Str, r: Str, point: Str) -> Bool {
  equation_of(p, q, r).around(number(point)).parameter_settles_exponents()
}

test is_settled_by_parameter {
  "1", "k", "k", "0"                 => false
  "x^2", "x", "x^2 - k^2", "0"       => true
  "x^2", "x", "x^2 - k^2", "1"       => false
  "x", "k - x", "1", "0"             => true
  "x", "1 - kx", "k", "0"            => false
  "1 - x^2", "k(x - 1)", "k^2", "1"  => false
  "1 - x^2", "k(x - 1)", "k^2", "-1" => true
  "x^3", "0", "k", "0"               => true
  "x^3", "0", "1 + kx", "0"          => true
  "x^3", "1 + kx^3", "1 + kx^2", "0" => false
}
