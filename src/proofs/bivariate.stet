part of bivariate

// Lemmas about `layers_at` and `term_at`.

proof fn trailing_zeros(layers: [Polynomial], kept: Int, k: Rational, x: Rational) {
  require 0 <= kept <= layers.size
  require every j in kept..layers.size { layers[j].coefficients.is_empty() }
  decreases layers.size - kept
  claim layers_at(layers[..kept], k, x) == layers_at(layers, k, x)

  if kept < layers.size {
    trailing_zeros(layers, kept + 1, k, x)
    rationals.zero_and_one(k.power(kept))
    rationals.zero_and_one(layers_at(layers[..kept], k, x))
  }
}

proof fn layers_agree(
  left: [Polynomial],
  right: [Polynomial],
  k: Rational,
  x: Rational,
  y: Rational,
) {
  require left.size == right.size
  require every j in 0..left.size { left[j].value_at(x) == right[j].value_at(y) }
  decreases left.size
  claim layers_at(left, k, x) == layers_at(right, k, y)

  if left.size > 0 {
    layers_agree(left[..left.size - 1], right[..left.size - 1], k, x, y)
  }
}

proof fn layers_become_numbers(
  layers: [Polynomial],
  numbers: [Fraction],
  k: Rational,
  x: Rational,
) {
  require layers.size == numbers.size
  require every j in 0..layers.size { layers[j].value_at(x) == numbers[j].value() }
  decreases layers.size
  claim layers_at(layers, k, x) == polynomial.sum_at(numbers, k)

  last = layers.size - 1
  if last >= 0 { layers_become_numbers(layers[..last], numbers[..last], k, x) }
}

pub proof fn term_without_parameter(layers: [Polynomial], k: Rational, power: Int) {
  require layers.size > 0
  require every j in 1..layers.size { item(layers[j].coefficients, power).top == 0 }
  decreases layers.size
  claim term_at(layers, k, power) == item(layers[0].coefficients, power)

  last = layers.size - 1
  rationals.zero_and_one(item(layers[last].coefficients, power))
  rationals.zero_and_one(item(layers[0].coefficients, power))
  rationals.zero_and_one(k.power(last))
  if last > 0 { term_without_parameter(layers[..last], k, power) }
}

pub proof fn Bivariate.as_one_layer(self, k: Rational, x: Rational) {
  require @layers.size == 1
  claim @value_at(k, x) == @layers[0].value_at(x)

  rationals.zero_and_one(@layers[0].value_at(x))
}
