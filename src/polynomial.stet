// Polynomials in one variable, with exact coefficients.
part proofs/polynomial

import ./fraction { Fraction }
import ./rationals { Rational, whole }

// The coefficients start with the constant. The last isn't 0, so `==` compares values.
pub type Polynomial { pub readonly coefficients: List<Fraction> }
  claim @coefficients.is_empty() or not @coefficients[@coefficients.size - 1].is_zero()

// The sum of each coefficient times its power of x.
pub spec fn sum_at(coefficients: [Fraction], x: Rational) -> Rational {
  opaque

  claim if coefficients.is_empty() { result == whole(0) }

  last = coefficients.last() else return whole(0)
  degree = coefficients.size - 1
  sum_at(coefficients[..degree], x).add(last.value().mul(x.power(degree)))
}

// The value of a power's coefficient, which is 0 outside the list.
pub spec fn item(coefficients: [Fraction], power: Int) -> Rational {
  if 0 <= power < coefficients.size { coefficients[power].value() } else { whole(0) }
}

pub spec fn Polynomial.value_at(self, x: Rational) -> Rational { sum_at(@coefficients, x) }

pub proof fn Polynomial.as_quadratic(self, x: Rational) {
  require @coefficients.size <= 3
  claim @value_at(x)
    == item(@coefficients, 2).mul(x).add(item(@coefficients, 1)).mul(x).add(item(@coefficients, 0))

  short_sums(@coefficients, x)
}

// It has no term in this power or a lower one.
pub spec fn Polynomial.is_zero_through(self, power: Int) -> Bool {
  every i, each in @coefficients { i > power or each.top() == 0 }
}

// It doesn't depend on its variable.
pub spec fn Polynomial.is_number(self) -> Bool { @coefficients.size <= 1 }

pub proof fn Polynomial.as_number(self, x: Rational) {
  require @is_number()
  claim @value_at(x) == item(@coefficients, 0)
  claim @value_at(x).is_zero() == @coefficients.is_empty()

  short_sums(@coefficients, x)
}

pub fn Polynomial.new(take coefficients: List<Fraction>) -> Polynomial {
  claim result.coefficients.is_prefix_of(old coefficients)
  claim every power in 0..(old coefficients).size {
    item(result.coefficients, power) == item(old coefficients, power)
  }

  claim every x: Rational { result.value_at(x) == sum_at(old coefficients, x) } by {
    trailing_zeros(old coefficients, result.coefficients.size, x)
  }

  last = coefficients.find_last_where(each => not each.is_zero()) else return Polynomial.zero()
  coefficients.truncate(last + 1)
  Polynomial { coefficients }
}

pub fn Polynomial.zero() -> Polynomial { Polynomial { coefficients: [] } }

pub fn Polynomial.constant(value: Fraction) -> Polynomial {
  claim result.is_number()
  claim every x: Rational { result.value_at(x) == value.value() } by { short_sums([value], x) }

  Polynomial([value])
}

pub fn Polynomial.of_ints(coefficients: [Int]) -> Polynomial {
  Polynomial(coefficients.map(each => Fraction(each)))
}

pub fn Polynomial.is_zero(self) -> Bool { @coefficients.is_empty() }

// The zero polynomial's degree is -1.
pub fn Polynomial.degree(self) -> Int { @coefficients.size - 1 }

// Any power may be asked for. Those that the polynomial doesn't have are 0.
pub fn Polynomial.coefficient(self, power: Int) -> Fraction {
  claim result.value() == item(@coefficients, power)

  if 0 <= power < @coefficients.size { @coefficients[power] } else { Fraction(0) }
}

// The lowest power that appears, which is the order of its zero at 0. It's none if there's no term.
pub fn Polynomial.lowest_power(self) -> Int? {
  @coefficients.find_where(each => not each.is_zero())
}

pub fn Polynomial.add(self, other: Polynomial) -> Polynomial {
  claim if @is_number() and other.is_number() { result.is_number() }
  claim every x: Rational { result.value_at(x) == @value_at(x).add(other.value_at(x)) } by {
    terms_add(
      @coefficients,
      other.coefficients,
      result.coefficients,
      max(@coefficients.size, other.coefficients.size),
      x,
    )
  }

  size = max(@coefficients.size, other.coefficients.size)
  Polynomial(List.filled_by(size, power => @coefficient(power).add(other.coefficient(power))))
}

pub fn Polynomial.sub(self, other: Polynomial) -> Polynomial {
  claim if @is_number() and other.is_number() { result.is_number() }
  claim every x: Rational { result.value_at(x) == @value_at(x).sub(other.value_at(x)) }

  @add(other.neg())
}

pub fn Polynomial.scale(self, factor: Fraction) -> Polynomial {
  claim result.coefficients.size <= @coefficients.size
  claim every x: Rational { result.value_at(x) == @value_at(x).mul(factor.value()) }

  scaled = @coefficients.map(each => each.mul(factor))
  prove every x: Rational { sum_at(scaled, x) == @value_at(x).mul(factor.value()) } by {
    terms_scale(@coefficients, scaled, factor.value(), x)
  }

  Polynomial(scaled)
}

pub fn Polynomial.div(self, divisor: Fraction) -> Polynomial {
  require not divisor.is_zero()
  claim result.coefficients.size <= @coefficients.size
  claim every x: Rational { result.value_at(x) == @value_at(x).div(divisor.value()) } by {
    rationals.reciprocal(@value_at(x), divisor.value())
  }

  @scale(Fraction(1).div(divisor))
}

pub fn Polynomial.neg(self) -> Polynomial {
  claim result.coefficients.size <= @coefficients.size
  claim every x: Rational { result.value_at(x) == @value_at(x).neg() }

  negated = @coefficients.map(each => each.neg())
  prove every i in 0..negated.size {
    negated[i].value() == @coefficients[i].value().mul(whole(-1))
  } by {
    rationals.commute(whole(-1), @coefficients[i].value())
  }

  prove every x: Rational { sum_at(negated, x) == @value_at(x).neg() } by {
    terms_scale(@coefficients, negated, whole(-1), x)
  }

  Polynomial(negated)
}

pub fn Polynomial.mul(self, other: Polynomial) -> Polynomial {
  claim if @is_number() and other.is_number() { result.is_number() }
  claim every x: Rational { result.value_at(x) == @value_at(x).mul(other.value_at(x)) } by {
    rows(self, other, @coefficients.size, x)
  }

  var product = List.filled(max(@degree() + other.degree() + 1, 0), Fraction(0))
  proof product_starts(self, other, product)
  for i, left in @coefficients {
    // The product so far has the first i terms on the left, each times all of the right.
    invariant is_product_up_to(self, other, i, 0, product)

    proof row_ends(self, other, i)
    if left.is_zero() { continue }
    for j, right in other.coefficients {
      // It also has term i times the first j terms on the right.
      invariant is_product_up_to(self, other, i, j, product)

      spec before = product
      product[i + j] = product[i + j].add(left.mul(right))
      proof product_grows_by_term(self, other, i, j, before, product)
    }
  }

  Polynomial(product)
}

// Multiplies by the variable to this power.
pub fn Polynomial.raise(self, power: Int) -> Polynomial {
  require power >= 0

  Polynomial(List.filled(power, Fraction(0)) + @coefficients)
}

// Leaves out the terms past this power.
pub fn Polynomial.up_to(self, power: Size) -> Polynomial {
  Polynomial(@coefficients.first_items(power + 1))
}

// The derivative of c x^2 + b x + a is 2 c x + b.
pub spec fn Polynomial.quadratic_slope(self, x: Rational) -> Rational {
  item(@coefficients, 2).mul(whole(2)).mul(x).add(item(@coefficients, 1))
}

pub fn Polynomial.derivative(self) -> Polynomial {
  claim every x: Rational {
    if @coefficients.size <= 3 { result.value_at(x) == @quadratic_slope(x) }
  } by {
    short_sums(result.coefficients, x)
    rationals.zero_and_one(item(@coefficients, 1))
    rationals.zero_and_one(whole(2))
  }

  size = max(@degree(), 0)
  Polynomial(List.filled_by(size, power => @coefficients[power + 1].mul(Fraction(power + 1))))
}

pub fn Polynomial.at(self, point: Fraction) -> Fraction {
  claim result.value() == @value_at(point.value()) by {
    horner_is_right(@coefficients, 0, point.value())
  }

  var value = Fraction(0)
  for power, each in reverse @coefficients {
    invariant value.value() == horner(@coefficients, power, point.value())

    value = value.mul(point).add(each)
  }

  value
}

// For p(x), returns p(x + offset).
//
// The steps number about the degree squared, and bringing a long fraction to lowest terms at each
// would take minutes. So the variable and the values are scaled until each step only adds whole
// numbers: if q(u) = p(offset u), then p(x + offset) = q(x/offset + 1).
pub fn Polynomial.shift(self, offset: Fraction) -> Polynomial {
  claim every x: Rational { result.value_at(x) == @value_at(x.add(offset.value())) } by {
    rationals.zero_and_one(x)
    if not offset.value().is_zero() { steps_of_one(x, offset.value()) }
  }

  if offset.is_zero() { return self }

  stretched = @stretch(offset)
  common = fraction.common_denominator(stretched.coefficients)
  moved = stretched.scale(common).shift_by_one().div(common)
  prove every u: Rational { moved.value_at(u) == stretched.value_at(u.add(whole(1))) } by {
    rationals.undo_product(stretched.value_at(u.add(whole(1))), common.value())
  }

  moved.stretch(Fraction(1).div(offset))
}

// For p(x), returns p(factor x).
fn Polynomial.stretch(self, factor: Fraction) -> Polynomial {
  claim every x: Rational { result.value_at(x) == @value_at(factor.value().mul(x)) }

  var stretched = List<Fraction>(), multiplier = Fraction(1)
  for power, each in @coefficients {
    invariant stretched.size == power and multiplier.value() == factor.value().power(power)

    // Each coefficient so far has been multiplied by its own power of the factor.
    invariant every i in 0..power {
      stretched[i].value() == @coefficients[i].value().mul(factor.value().power(i))
    }

    stretched.push(each.mul(multiplier))
    multiplier = factor.mul(multiplier)
  }

  prove every x: Rational { sum_at(stretched, x) == @value_at(factor.value().mul(x)) } by {
    terms_stretch(@coefficients, stretched, factor.value(), x)
  }

  Polynomial(stretched)
}

// For p(x), returns p(x + 1). This is Horner's rule, worked in place.
fn Polynomial.shift_by_one(self) -> Polynomial {
  claim every x: Rational { result.value_at(x) == @value_at(x.add(whole(1))) }

  var shifted = copy @coefficients
  for low in reverse 0..@coefficients.size {
    invariant shifted.size == @coefficients.size and shifted[..low] == @coefficients[..low]
    invariant every x: Rational {
      horner(shifted, low, x) == horner(@coefficients, low, x.add(whole(1)))
    }

    spec before = shifted
    add_next(edit shifted, low)
    prove every x: Rational {
      horner(shifted, low, x) == horner(@coefficients, low, x.add(whole(1)))
    } by {
      next_is_added(before, shifted, low, x)
    }
  }

  prove every x: Rational { sum_at(shifted, x) == @value_at(x.add(whole(1))) } by {
    horner_is_right(shifted, 0, x)
    horner_is_right(@coefficients, 0, x.add(whole(1)))
  }

  Polynomial(shifted)
}

// Adds to each coefficient from `low` on the one that follows it.
fn add_next(edit coefficients: [Fraction], low: Size) {
  require low < coefficients.size
  claim coefficients[..low] == (old coefficients)[..low]
  claim has_next_added(old coefficients, coefficients, low, coefficients.size)

  for i in low..coefficients.size - 1 {
    invariant has_next_added(old coefficients, coefficients, low, i)

    coefficients[i] = coefficients[i].add(coefficients[i + 1])
  }

  proof rationals.zero_and_one(item(coefficients, coefficients.size - 1))
}
