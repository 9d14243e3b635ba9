// The rational numbers and their laws, for claims to use. None of this is built.
import ./divisors { are_coprime }

// Each number has just one form, so `==` compares values.
pub spec data Rational { top: Int, bottom: Int } where bottom > 0 and are_coprime(top, bottom)

pub spec fn ratio(top: Int, bottom: Int) -> Rational {
  opaque

  require bottom != 0
  claim result.top * bottom == top * result.bottom

  sign = if bottom < 0 { -1 } else { 1 }
  parts = divisors.cofactors(sign * top, sign * bottom)
  proof divisors.cofactors_are_coprime(sign * top, sign * bottom, parts.first, parts.second)
  Rational { top: parts.first, bottom: parts.second }
}

pub spec fn whole(n: Int) -> Rational {
  proof divisors.coprime_to_one(n)

  Rational { top: n, bottom: 1 }
}

pub spec fn Rational.is_zero(self) -> Bool { self == whole(0) }

pub spec fn Rational.is_below(self, other: Rational) -> Bool {
  @top * other.bottom < other.top * @bottom
}

pub spec fn Rational.neg(self) -> Rational { whole(-1).mul(self) }
pub spec fn Rational.sub(self, other: Rational) -> Rational { @add(other.neg()) }

pub spec fn Rational.add(self, other: Rational) -> Rational {
  opaque
  ratio(@top * other.bottom + other.top * @bottom, @bottom * other.bottom)
}

pub spec fn Rational.mul(self, other: Rational) -> Rational {
  opaque
  ratio(@top * other.top, @bottom * other.bottom)
}

// A quotient by 0 is taken as 0.
pub spec fn Rational.div(self, divisor: Rational) -> Rational {
  opaque
  if divisor.top == 0 { whole(0) } else { ratio(@top * divisor.bottom, @bottom * divisor.top) }
}

pub proof fn Rational.equals_ratio(self, top: Int, bottom: Int) {
  require bottom != 0
  claim (self == ratio(top, bottom)) == (@top * bottom == top * @bottom)

  other = ratio(top, bottom)
  if @top * bottom == top * @bottom {
    divisors.lowest_terms_are_unique(@top, @bottom, other.top, other.bottom)
  }
}

proof fn equal_ratios(a: Int, b: Int, c: Int, d: Int) {
  require b != 0, d != 0, a * d == c * b
  claim ratio(a, b) == ratio(c, d)

  x = ratio(a, b)
  x.equals_ratio(c, d)
}

// The rules for a sum and a product also hold of a ratio that isn't in lowest terms.
proof fn with_ratio(a: Int, b: Int, y: Rational) {
  require b != 0
  claim ratio(a, b).add(y) == ratio(a * y.bottom + y.top * b, b * y.bottom)
  claim ratio(a, b).mul(y) == ratio(a * y.top, b * y.bottom)

  x = ratio(a, b)
  equal_ratios(
    x.top * y.bottom + y.top * x.bottom,
    x.bottom * y.bottom,
    a * y.bottom + y.top * b,
    b * y.bottom,
  )
  equal_ratios(x.top * y.top, x.bottom * y.bottom, a * y.top, b * y.bottom)
}

pub proof fn commute(a: Rational, b: Rational) {
  claim a.add(b) == b.add(a) and a.mul(b) == b.mul(a)
}

pub proof fn associate(a: Rational, b: Rational, c: Rational) {
  claim a.add(b).add(c) == a.add(b.add(c))
  claim a.mul(b).mul(c) == a.mul(b.mul(c))

  with_ratio(a.top * b.bottom + b.top * a.bottom, a.bottom * b.bottom, c)
  with_ratio(b.top * c.bottom + c.top * b.bottom, b.bottom * c.bottom, a)
  with_ratio(a.top * b.top, a.bottom * b.bottom, c)
  with_ratio(b.top * c.top, b.bottom * c.bottom, a)
}

pub proof fn distribute(a: Rational, b: Rational, c: Rational) {
  claim a.add(b).mul(c) == a.mul(c).add(b.mul(c))
  claim c.mul(a.add(b)) == c.mul(a).add(c.mul(b))

  commute(b, c)
  right = b.mul(c)
  with_ratio(a.top * b.bottom + b.top * a.bottom, a.bottom * b.bottom, c)
  with_ratio(a.top * c.top, a.bottom * c.bottom, right)
  equal_ratios(
    (a.top * b.bottom + b.top * a.bottom) * c.top,
    a.bottom * b.bottom * c.bottom,
    a.top * c.top * right.bottom + right.top * (a.bottom * c.bottom),
    a.bottom * c.bottom * right.bottom,
  )
}

pub proof fn zero_and_one(a: Rational) {
  claim a.is_zero() == (a.top == 0)
  claim a.add(whole(0)) == a and whole(0).add(a) == a
  claim a.mul(whole(1)) == a and whole(1).mul(a) == a
  claim a.mul(whole(0)).is_zero() and whole(0).mul(a).is_zero()

  a.equals_ratio(a.top, a.bottom)
  whole(0).equals_ratio(0, a.bottom)
}

pub proof fn wholes(m: Int, n: Int) {
  claim whole(m).add(whole(n)) == whole(m + n) and whole(m).mul(whole(n)) == whole(m * n)
}

pub proof fn subtract(a: Rational, b: Rational) {
  claim a.sub(b).add(b) == a and a.add(b).sub(b) == a
  claim a.sub(b).is_zero() == (a == b)

  wholes(-1, 1)
  distribute(whole(-1), whole(1), b)
  zero_and_one(a)
  zero_and_one(b)
  associate(a, b.neg(), b)
  associate(a, b, b.neg())
}

pub proof fn divide(a: Rational, b: Rational) {
  require not b.is_zero()
  claim a.div(b).mul(b) == a and b.mul(a.div(b)) == a
  claim a.div(b).is_zero() == a.is_zero()

  with_ratio(a.top * b.bottom, a.bottom * b.top, b)
  a.equals_ratio(a.top * b.bottom * b.top, a.bottom * b.top * b.bottom)
  zero_product(a.div(b), b)
}

pub proof fn reciprocal(a: Rational, b: Rational) {
  require not b.is_zero()
  claim a.mul(whole(1).div(b)) == a.div(b)

  divide(a, b)
  divide(whole(1), b)
  associate(a.div(b), b, whole(1).div(b))
  zero_and_one(a.div(b))
}

pub proof fn undo_product(a: Rational, b: Rational) {
  require not b.is_zero()
  claim a.mul(b).div(b) == a

  reciprocal(a.mul(b), b)
  divide(whole(1), b)
  associate(a, b, whole(1).div(b))
  zero_and_one(a)
}

pub proof fn zero_product(a: Rational, b: Rational) {
  claim a.mul(b).is_zero() == (a.is_zero() or b.is_zero())

  zero_and_one(a)
  zero_and_one(b)
}

pub proof fn regroup(a: Rational, b: Rational, c: Rational, d: Rational) {
  claim a.add(b).add(c.add(d)) == a.add(c).add(b.add(d))
  claim a.mul(b).mul(c.mul(d)) == a.mul(c).mul(b.mul(d))

  associate(a, b, c.add(d))
  associate(a, b, c.mul(d))
  associate(b, c, d)
  associate(c, b, d)
  associate(a, c, b.add(d))
  associate(a, c, b.mul(d))
}

pub spec fn Rational.power(self, n: Int) -> Rational {
  if n <= 0 { whole(1) } else { @mul(@power(n - 1)) }
}

pub proof fn powers_multiply(x: Rational, m: Int, n: Int) {
  require m >= 0, n >= 0
  claim x.power(m + n) == x.power(m).mul(x.power(n))

  if m > 0 {
    powers_multiply(x, m - 1, n)
    associate(x, x.power(m - 1), x.power(n))
  }
}

pub proof fn power_of_product(x: Rational, y: Rational, n: Int) {
  require n >= 0
  claim x.mul(y).power(n) == x.power(n).mul(y.power(n))

  if n > 0 {
    power_of_product(x, y, n - 1)
    regroup(x, y, x.power(n - 1), y.power(n - 1))
  }
}

pub proof fn Rational.squares_by_parts(self) {
  claim @mul(self).top == @top * @top and @mul(self).bottom == @bottom * @bottom

  divisors.coprime_products(@top, @top, @bottom, @bottom)
}

// Adding to both sides keeps their order.
pub proof fn order_is_kept(a: Rational, b: Rational, c: Rational) {
  claim c.add(a).is_below(c.add(b)) == a.is_below(b)

  (x, y) = (c.add(a), c.add(b))
  (u, v) = (y.top * x.bottom - x.top * y.bottom, b.top * a.bottom - a.top * b.bottom)
  prove u * (c.bottom * c.bottom * a.bottom * b.bottom)
    == v * (c.bottom * c.bottom * x.bottom * y.bottom)
  scaling_keeps_order(0, u, c.bottom * c.bottom * a.bottom * b.bottom)
  scaling_keeps_order(0, v, c.bottom * c.bottom * x.bottom * y.bottom)
}

pub proof fn negate(a: Rational, b: Rational) {
  claim a.neg().top == -a.top and a.neg().bottom == a.bottom
  claim a.neg().mul(b) == a.mul(b).neg() and a.mul(b.neg()) == a.mul(b).neg()
  claim a.add(b).neg() == a.neg().add(b.neg())

  divisors.signs_are_ignored(a.top, a.bottom)
  associate(whole(-1), a, b)
  associate(whole(-1), b, a)
  distribute(a, b, whole(-1))
}

pub proof fn takes_nothing(a: Rational) {
  claim a.sub(whole(0)) == a

  wholes(-1, 0)
  zero_and_one(a)
}
