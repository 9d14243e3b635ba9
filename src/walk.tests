import ./helpers { formula, rule_of, text_of }
import ./recurrence { Link }

fn plain_terms(recipe: Recipe, order: Size) -> Text {
  recipe.steps(order).map(step => text_of(step.term.plain, "k")).join(" ")
}

fn logged_terms(recipe: Recipe, order: Size) -> Text {
  recipe.steps(order).map(step => text_of(step.term.logged, "k")).join(" ")
}

test "Airy's equation skips two terms in three" {
  expect plain_terms(Recipe.plain(rule_of("1", "0", "-x", "0")), 6) == "0 0 1/6 0 0 1/180"
}

test "a free coefficient takes the chosen value" {
  exponential = Recipe { ..Recipe.plain(rule_of("1", "0", "-1", "0")), free: Fraction(1) }
  expect plain_terms(exponential, 4) == "1 1/2 1/6 1/24"
}

test "Bessel's equation of order 0 has a logarithm from the start" {
  recipe = Recipe.logarithmic(rule_of("x^2", "x", "x^2", "0"))
  expect logged_terms(recipe, 6) == "0 -1/4 0 1/64 0 -1/2304"
  expect plain_terms(recipe, 6) == "0 1/4 0 -3/128 0 11/13824"
}

test "Bessel's equation of order 1 starts a logarithm, and that of order 1/2 doesn't" {
  whole = Recipe.plain(rule_of("x^2", "x", "x^2 - 1", "-1"))
  expect logged_terms(whole, 4) == "0 -1/2 0 1/16"
  expect plain_terms(whole, 4) == "0 0 0 -3/64"

  half = Recipe.plain(rule_of("x^2", "x", "x^2 - 1/4", "-1/2"))
  expect logged_terms(half, 4) == "0 0 0 0"
  expect plain_terms(half, 4) == "0 -1/2 0 1/24"
}

test "a walk is spent only once the zeros span the rule" {
  var legendre = Walk(Recipe.plain(rule_of("1 - x^2", "-2x", "6", "0")))
  while not legendre.is_spent() { _ = legendre.advance() }
  expect legendre.n == 4 and legendre.last_nonzero == 2
}

test "with a parameter, each term and a logarithm's constant are polynomials in it" {
  // This is x y'' + k y = 0.
  rule = Rule {
    lead: Polynomial.of_ints([0, -1, 1]),
    earlier: [Link { lag: 1, factor: formula("k") }],
  }

  expect logged_terms(Recipe.plain(rule), 2) == "-k (1/2)k^2"
  expect plain_terms(Recipe.plain(rule), 2) == "0 -(3/4)k^2"
}
