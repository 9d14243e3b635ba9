// Polynomials in one variable, with exact coefficients.
import ./fraction { Fraction }

// The coefficients start with the constant. The last isn't 0, so `==` compares values.
pub type Polynomial { pub readonly coefficients: List<Fraction> }
  claim @coefficients.is_empty() or not @coefficients[@coefficients.size - 1].is_zero()

pub fn Polynomial.new(take coefficients: List<Fraction>) -> Polynomial {
  last = coefficients.find_last_where(each => not each.is_zero()) else return Polynomial.zero()
  coefficients.truncate(last + 1)
  Polynomial { coefficients }
}

pub fn Polynomial.zero() -> Polynomial { Polynomial { coefficients: [] } }
pub fn Polynomial.constant(value: Fraction) -> Polynomial { Polynomial([value]) }

pub fn Polynomial.of_ints(coefficients: [Int]) -> Polynomial {
  Polynomial(coefficients.map(each => Fraction(each)))
}

pub fn Polynomial.is_zero(self) -> Bool { @coefficients.is_empty() }

// The zero polynomial's degree is -1.
pub fn Polynomial.degree(self) -> Int { @coefficients.size - 1 }

// Any power may be asked for. Those that the polynomial doesn't have are 0.
pub fn Polynomial.coefficient(self, power: Int) -> Fraction {
  if 0 <= power < @coefficients.size { @coefficients[power] } else { Fraction(0) }
}

// The lowest power that appears, which is the order of its zero at 0. It's none if there's no term.
pub fn Polynomial.lowest_power(self) -> Int? {
  @coefficients.find_where(each => not each.is_zero())
}

pub fn Polynomial.add(self, other: Polynomial) -> Polynomial {
  size = max(@coefficients.size, other.coefficients.size)
  Polynomial(List.filled_by(size, power => @coefficient(power).add(other.coefficient(power))))
}

pub fn Polynomial.scale(self, factor: Fraction) -> Polynomial {
  Polynomial(@coefficients.map(each => each.mul(factor)))
}

pub fn Polynomial.neg(self) -> Polynomial { Polynomial(@coefficients.map(each => each.neg())) }

pub fn Polynomial.mul(self, other: Polynomial) -> Polynomial {
  var product = List.filled(@coefficients.size + other.coefficients.size, Fraction(0))
  for i, left in @coefficients {
    if left.is_zero() { continue }
    for j, right in other.coefficients { product[i + j] = product[i + j].add(left.mul(right)) }
  }

  Polynomial(product)
}

pub fn Polynomial.pow(self, exponent: Int) -> Polynomial {
  require exponent >= 0

  if exponent == 0 { return Polynomial.of_ints([1]) }

  half = @pow(exponent / 2)
  square = half.mul(half)
  if exponent % 2 == 0 { square } else { square.mul(self) }
}

// Multiplies by the variable to this power.
pub fn Polynomial.raise(self, power: Int) -> Polynomial {
  require power >= 0

  Polynomial(List.filled(power, Fraction(0)) + @coefficients)
}

pub fn Polynomial.derivative(self) -> Polynomial {
  size = max(@degree(), 0)
  Polynomial(List.filled_by(size, power => @coefficients[power + 1].mul(Fraction(power + 1))))
}

pub fn Polynomial.at(self, point: Fraction) -> Fraction {
  var value = Fraction(0)
  for each in reverse @coefficients { value = value.mul(point).add(each) }
  value
}

// For p(x), returns p(x + offset).
pub fn Polynomial.shift(self, offset: Fraction) -> Polynomial {
  if offset.is_zero() { return self }

  moved = Polynomial([offset, Fraction(1)])
  var shifted = Polynomial.zero()
  for each in reverse @coefficients { shifted = moved.mul(shifted).add(Polynomial.constant(each)) }
  shifted
}
