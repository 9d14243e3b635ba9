import ./helpers { rule_of, text_of }

fn listed(p: Str, q: Str, r: Str, exponent: Str) -> Text {
  list(rule_of(p, q, r, exponent), 4)
    .map(entry => match entry.values {
      :one(value) => "{entry.n}: {value}"
      :roots_of(quadratic) => "{entry.n}: {text_of(quadratic, "k")}"
      :all_others => "{entry.n}: others"
    })
    .join(", ")
}

test listed {
  "1", "-2x", "2k", "1"             => "0: 1, 2: 3, 4: 5"                       // Hermite's
  "1 - x^2", "-2x", "k(k + 1)", "0" => "0: -1, 0: 0, 2: -3, 2: 2, 4: -5, 4: 4"  // Legendre's
  "1", "-2x", "k^2", "0"            => "0: 0, 2: -2, 2: 2, 4: k^2 - 8"
  "1", "x", "2k^2", "0"             => "0: 0, 2: k^2 + 1, 4: k^2 + 2"
  "1", "(k - 1)x", "2 - 2k", "1"    => "0: 1"
  "1", "kx", "1", "0"               => "2: -1/2, 4: -1/4"
}

test "what ended a series earlier isn't listed again" {
  expect listed("1", "0", "3k^2 - 6", "0") == "0: k^2 - 2"

  // The condition is (n - k)(n - 2 + k), so n = 1 has a double root, and n = 2 has those of n = 0.
  expect listed("x - x^2", "1/2 + x", "k^2 - 2k", "0")
    == "0: 0, 0: 2, 1: 1, 3: -1, 3: 3, 4: -2, 4: 4"
}

test "the list stops where every value ends the series" {
  // This is the hypergeometric equation with a = -2 and b = k.
  expect listed("x(1 - x)", "1/2 - (k - 1)x", "2k", "0") == "0: 0, 1: -1, 2: others"
  expect listed("1", "kx", "0", "0") == "0: others"
}

test "the list stops at a gap, where a logarithm starts" {
  expect listed("x", "-2 - x", "k", "0") == "0: 0, 1: 1, 2: 2"

  // Only the even terms are reached, so an odd gap is passed.
  expect listed("x", "-2 - x^2", "kx", "0") == "0: 0, 2: 2, 4: 4"
}
