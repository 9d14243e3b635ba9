// Polynomials in a variable, such as x or n, whose coefficients are polynomials in the parameter K.
part proofs/bivariate

import ./fraction { Fraction }
import ./polynomial { Polynomial, item }
import ./rationals { Rational, whole }

// Layer j is the polynomial in the variable that K^j multiplies. So without a parameter there's
// just one, and working with it costs little more. The last isn't 0, so `==` compares values.
pub type Bivariate { pub readonly layers: List<Polynomial> }
  claim @layers.is_empty() or not @layers[@layers.size - 1].is_zero()

// The sum of each layer at x times its power of k.
pub spec fn layers_at(layers: [Polynomial], k: Rational, x: Rational) -> Rational {
  opaque

  last = layers.last() else return whole(0)
  degree = layers.size - 1
  layers_at(layers[..degree], k, x).add(last.value_at(x).mul(k.power(degree)))
}

pub spec fn Bivariate.value_at(self, k: Rational, x: Rational) -> Rational {
  layers_at(@layers, k, x)
}

// The coefficient of this power of the variable, with k for K.
pub spec fn term_at(layers: [Polynomial], k: Rational, power: Int) -> Rational {
  last = layers.last() else return whole(0)
  degree = layers.size - 1
  term_at(layers[..degree], k, power).add(item(last.coefficients, power).mul(k.power(degree)))
}

// The coefficients of the terms that don't hold K.
pub spec fn Bivariate.without_parameter(self) -> [Fraction] {
  if @layers.is_empty() { [] } else { @layers[0].coefficients }
}

pub fn Bivariate.new(take layers: List<Polynomial>) -> Bivariate {
  claim result.layers.is_prefix_of(old layers)
  claim every k: Rational, x: Rational { result.value_at(k, x) == layers_at(old layers, k, x) } by {
    trailing_zeros(old layers, result.layers.size, k, x)
  }

  last = layers.find_last_where(each => not each.is_zero()) else return Bivariate.zero()
  layers.truncate(last + 1)
  Bivariate { layers }
}

pub fn Bivariate.zero() -> Bivariate { Bivariate { layers: [] } }

// A polynomial in the variable alone.
pub fn Bivariate.of(take layer: Polynomial) -> Bivariate { Bivariate([layer]) }

// Each coefficient is a polynomial in K, and they start with the constant.
pub fn Bivariate.of_coefficients(coefficients: [Polynomial]) -> Bivariate {
  count = coefficients.map(each => each.coefficients.size).max() else 0
  Bivariate(List.filled_by(count, j => Polynomial(coefficients.map(each => each.coefficient(j)))))
}

pub fn Bivariate.is_zero(self) -> Bool { @layers.is_empty() }

pub fn Bivariate.has_parameter(self) -> Bool { @layers.size > 1 }

// Returns true if K multiplies a power of the variable that's lower than this one.
pub fn Bivariate.has_parameter_below(self, power: Int) -> Bool {
  claim result != every j in 1..@layers.size { @layers[j].is_zero_through(power - 1) }

  for j in 1..@layers.size {
    invariant every i in 1..j { @layers[i].is_zero_through(power - 1) }

    if @layers[j].lowest_power() is some(lowest) and lowest < power { return true }
  }

  false
}

// Returns none if it holds the variable or K.
pub fn Bivariate.to_number(self) -> Fraction? {
  if @has_parameter() or @degree() > 0 { none } else { @layer(0).coefficient(0) }
}

// The highest power of K. It's -1 if there's no term.
pub fn Bivariate.parameter_degree(self) -> Int { @layers.size - 1 }

// What K to this power multiplies. Any power may be asked for.
pub fn Bivariate.layer(self, power: Int) -> Polynomial {
  if 0 <= power < @layers.size { @layers[power] } else { Polynomial.zero() }
}

// The highest power of the variable. It's -1 if there's no term.
pub fn Bivariate.degree(self) -> Int { @layers.map(each => each.degree()).max() else -1 }

// The lowest power of the variable. It's none if there's no term.
pub fn Bivariate.lowest_power(self) -> Int? {
  claim every layer in @layers {
    every i, each in layer.coefficients {
      each.top() == 0 or (result is some(lowest) and lowest <= i)
    }
  }

  claim if result is some(lowest) {
    any layer in @layers {
      0 <= lowest < layer.coefficients.size and layer.coefficients[lowest].top() != 0
    }
  }

  @layers.filter_map(each => each.lowest_power()).min()
}

// The polynomial in K that this power of the variable multiplies. Any power may be asked for.
pub fn Bivariate.coefficient(self, power: Int) -> Polynomial {
  Polynomial(@layers.map(each => each.coefficient(power)))
}

// Puts in a number for the variable, which leaves a polynomial in K.
pub fn Bivariate.at(self, point: Fraction) -> Polynomial {
  claim result.coefficients.size <= @layers.size
  claim every k: Rational { result.value_at(k) == @value_at(k, point.value()) }

  numbers = @layers.map(each => each.at(point))
  prove every k: Rational { polynomial.sum_at(numbers, k) == @value_at(k, point.value()) } by {
    layers_become_numbers(@layers, numbers, k, point.value())
  }

  Polynomial(numbers)
}

// Puts in a number for K.
pub fn Bivariate.with_value(self, value: Fraction) -> Bivariate {
  Bivariate.of(Polynomial(List.filled_by(@degree() + 1, power => @coefficient(power).at(value))))
}

// Applies a change that's linear, and treats K as a constant.
pub fn Bivariate.map_layers(self, change: fn(Polynomial) -> Polynomial) -> Bivariate {
  Bivariate(@layers.map(change))
}

pub fn Bivariate.neg(self) -> Bivariate { @map_layers(each => each.neg()) }

// Multiplies by the variable to this power.
pub fn Bivariate.raise(self, power: Int) -> Bivariate {
  require power >= 0

  @map_layers(each => each.raise(power))
}

// Leaves out the terms past this power of the variable.
pub fn Bivariate.up_to(self, power: Size) -> Bivariate { @map_layers(each => each.up_to(power)) }

// For p(x), returns p(x + offset).
pub fn Bivariate.shift(self, offset: Fraction) -> Bivariate {
  claim every k: Rational, x: Rational {
    result.value_at(k, x) == @value_at(k, x.add(offset.value()))
  }

  shifted = @layers.map(each => each.shift(offset))
  prove every k: Rational, x: Rational {
    layers_at(shifted, k, x) == @value_at(k, x.add(offset.value()))
  } by {
    layers_agree(shifted, @layers, k, x, x.add(offset.value()))
  }

  Bivariate(shifted)
}

pub fn Bivariate.add(self, other: Bivariate) -> Bivariate {
  size = max(@layers.size, other.layers.size)
  Bivariate(List.filled_by(size, power => @layer(power).add(other.layer(power))))
}

pub fn Bivariate.mul(self, other: Bivariate) -> Bivariate {
  var product = List.filled(@layers.size + other.layers.size, Polynomial.zero())
  for i, left in @layers {
    for j, right in other.layers {
      added = left.mul(right)
      product[i + j] = if product[i + j].is_zero() { added } else { product[i + j].add(added) }
    }
  }

  Bivariate(product)
}

// Multiplies by a polynomial in K.
pub fn Bivariate.scale(self, factor: Polynomial) -> Bivariate {
  Bivariate.of_coefficients([factor]).mul(self)
}

// The denominators are cleared first, so that no step has to bring a long fraction to lowest terms.
pub fn Bivariate.pow(self, exponent: Int) -> Bivariate {
  require exponent >= 0

  common = fraction.common_denominator(@layers.flat_map(each => each.coefficients))
  divisor = Fraction.of_integer(common.numerator.pow(exponent))
  @map_layers(each => each.scale(common))
    .pow_by_squaring(exponent)
    .map_layers(each => each.div(divisor))
}

fn Bivariate.pow_by_squaring(self, exponent: Size) -> Bivariate {
  if exponent == 0 { return Bivariate.of(Polynomial.of_ints([1])) }

  half = @pow_by_squaring(exponent / 2)
  square = half.mul(half)
  if exponent % 2 == 0 { square } else { square.mul(self) }
}
