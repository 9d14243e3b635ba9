// Exact fractions of any size.
import big { Integer }
import ./divisors { are_coprime }
import ./gcd
import ./rationals { Rational }

// It's kept in lowest terms, so `==` compares values.
pub type Fraction { pub readonly numerator: Integer, pub readonly denominator: Integer }
  claim @denominator.value() > 0
  claim are_coprime(@numerator.value(), @denominator.value())

pub Fraction is Shown {
  fn text(self) -> Text {
    if @is_whole() { "{@numerator}" } else { "{@numerator}/{@denominator}" }
  }
}

// Each operation is claimed of this value. It's also claimed in whole numbers, cross-multiplied,
// which would show up a mistake in how `rationals` defines it.
pub spec fn Fraction.value(self) -> Rational { Rational { top: @top(), bottom: @bottom() } }

pub spec fn Fraction.top(self) -> Int { @numerator.value() }
pub spec fn Fraction.bottom(self) -> Int { @denominator.value() }

pub spec fn Fraction.is_ratio(self, top: Int, bottom: Int) -> Bool {
  bottom != 0 and @top() * bottom == top * @bottom()
}

pub proof fn equal_values_are_equal(left: Fraction, right: Fraction) {
  claim (left == right) == left.is_ratio(right.top(), right.bottom())

  left.numerator.equals_by_value(right.numerator)
  left.denominator.equals_by_value(right.denominator)
  if left.is_ratio(right.top(), right.bottom()) {
    divisors.lowest_terms_are_unique(left.top(), left.bottom(), right.top(), right.bottom())
  }
}

pub fn Fraction.new(whole: Int) -> Fraction {
  claim result.top() == whole and result.bottom() == 1
  claim result.value() == rationals.whole(whole)

  Fraction.of_integer(Integer.from_int(whole))
}

pub fn Fraction.of_integer(take whole: Integer) -> Fraction {
  claim result.top() == (old whole).value() and result.bottom() == 1

  Fraction { numerator: whole, denominator: Integer.from_int(1) }
}

pub fn Fraction.ratio(top: Int, bottom: Int) -> Fraction {
  require bottom != 0
  claim result.value() == rationals.ratio(top, bottom)

  Fraction(top).div(Fraction(bottom))
}

pub fn Fraction.is_zero(self) -> Bool {
  claim result == @value().is_zero()

  @numerator.is_zero()
}

pub fn Fraction.is_negative(self) -> Bool {
  claim result == (@top() < 0)

  @numerator.sign() < 0
}

pub fn Fraction.is_whole(self) -> Bool {
  claim result == (@top() % @bottom() == 0)
  claim result == (@bottom() == 1)

  @denominator.to_int() == 1
}

// Returns true for 0, 1, 2 and so on.
pub fn Fraction.is_natural(self) -> Bool {
  claim result == (@bottom() == 1 and @top() >= 0)

  @is_whole() and not @is_negative()
}

// Returns none if it isn't whole, or is too large.
pub fn Fraction.to_int(self) -> Int? {
  if @is_whole() { @numerator.to_int() } else { none }
}

pub fn Fraction.is_below(self, other: Fraction) -> Bool {
  claim result == (@top() * other.bottom() < other.top() * @bottom())

  @numerator.mul(other.denominator).compare(other.numerator.mul(@denominator)) < 0
}

pub fn Fraction.max(self, other: Fraction) -> Fraction {
  if @is_below(other) { other } else { self }
}

pub fn Fraction.neg(self) -> Fraction {
  claim result.top() == -@top() and result.bottom() == @bottom()
  claim result.value() == @value().neg() by { result.value().equals_ratio(-@top(), @bottom()) }

  proof divisors.signs_are_ignored(@top(), @bottom())
  Fraction { numerator: @numerator.neg(), denominator: @denominator }
}

pub fn Fraction.abs(self) -> Fraction {
  if @is_negative() { @neg() } else { self }
}

// Only a factor that the denominators share can cancel in a sum, so that's all this looks for.
pub fn Fraction.add(self, other: Fraction) -> Fraction {
  claim result.is_ratio(
    @top() * other.bottom() + other.top() * @bottom(),
    @bottom() * other.bottom(),
  )
  claim result.value() == @value().add(other.value()) by {
    result.value()
      .equals_ratio(@top() * other.bottom() + other.top() * @bottom(), @bottom() * other.bottom())
  }

  if @is_zero() { return other }
  if other.is_zero() { return self }
  if @is_whole() and other.is_whole() {
    return Fraction.of_integer(@numerator.add(other.numerator))
  }

  bottoms = cancel(@denominator, other.denominator)
  sum = @numerator.mul(bottoms.right).add(other.numerator.mul(bottoms.left))
  reduced = cancel(sum, bottoms.common)
  proof divisors.sum_is_in_lowest_terms(
    @top(),
    other.top(),
    bottoms.left.value(),
    bottoms.right.value(),
    reduced.common.value(),
    reduced.left.value(),
    reduced.right.value(),
  )

  Fraction {
    numerator: reduced.left,
    denominator: bottoms.left.mul(bottoms.right).mul(reduced.right),
  }
}

pub fn Fraction.sub(self, other: Fraction) -> Fraction {
  claim result.is_ratio(
    @top() * other.bottom() - other.top() * @bottom(),
    @bottom() * other.bottom(),
  )
  claim result.value() == @value().sub(other.value())

  @add(other.neg())
}

// Canceling crosswise first is quick when one side is small, as a recurrence's factors are.
pub fn Fraction.mul(self, other: Fraction) -> Fraction {
  claim result.is_ratio(@top() * other.top(), @bottom() * other.bottom())
  claim result.value() == @value().mul(other.value()) by {
    result.value().equals_ratio(@top() * other.top(), @bottom() * other.bottom())
  }

  down = cancel(@numerator, other.denominator)
  up = cancel(other.numerator, @denominator)
  proof {
    down.keeps_coprime(up)
    up.keeps_coprime(down)
    divisors.coprime_products(
      down.left.value(),
      up.left.value(),
      down.right.value(),
      up.right.value(),
    )
  }

  Fraction { numerator: down.left.mul(up.left), denominator: down.right.mul(up.right) }
}

pub fn Fraction.div(self, divisor: Fraction) -> Fraction {
  require not divisor.is_zero()
  claim result.is_ratio(@top() * divisor.bottom(), @bottom() * divisor.top())
  claim result.value() == @value().div(divisor.value()) by {
    result.value().equals_ratio(@top() * divisor.bottom(), @bottom() * divisor.top())
  }

  proof {
    divisors.order_is_ignored(divisor.top(), divisor.bottom())
    divisors.signs_are_ignored(divisor.bottom(), divisor.top())
  }

  numerator = if divisor.is_negative() { divisor.denominator.neg() } else { divisor.denominator }
  @mul(Fraction { numerator, denominator: divisor.numerator.abs() })
}

// The least number that makes each of these whole, when it multiplies them.
pub fn common_denominator(values: [Fraction]) -> Fraction {
  claim result.top() > 0

  var common = Integer.from_int(1)
  for each in values { common = common.mul(cancel(common, each.denominator).right) }

  Fraction.of_integer(common)
}

// Returns none unless this is the square of a fraction.
pub fn Fraction.square_root(self) -> Fraction? {
  claim if result is some(root) {
    root.top() >= 0 and @is_ratio(root.top() * root.top(), root.bottom() * root.bottom())
  }

  claim if result is some(root) { root.value().mul(root.value()) == @value() } by {
    if result is some(root) { root.value().squares_by_parts() }
  }

  claim every x: Rational {
    if result is none { x.mul(x) != @value() }
  } by {
    prove rationals.whole(x.bottom).top == x.bottom
  }

  numerator = try whole_root(@numerator)
  denominator = try whole_root(@denominator)
  proof divisors.coprime_products(
    numerator.value(),
    numerator.value(),
    denominator.value(),
    denominator.value(),
  )
  Fraction { numerator, denominator }
}

fn whole_root(square: Integer) -> Integer? {
  claim if result is some(root) {
    root.value() >= 0 and root.value() * root.value() == square.value()
  }

  claim every x: Rational {
    if result is none { x.top * x.top != square.value() }
  }

  // The library's square root isn't proved, so this checks that it's the one just below.
  root = square.magnitude.sqrt().to_integer()
  next = root.add_int(1)
  if root.mul(root).compare(square.abs()) > 0 or next.mul(next).compare(square.abs()) <= 0 {
    panic("a square root is rounded down")
  }

  proof no_square_between(root.value())
  if root.mul(root).compare(square) == 0 { root } else { none }
}

proof fn no_square_between(n: Int) {
  require n >= 0
  claim every x: Rational {
    0 <= x.top * x.top <= n * n or x.top * x.top >= (n + 1) * (n + 1)
  }
}

// Two numbers, as their greatest common divisor and what's left of each.
data Canceled { common: Integer, left: Integer, right: Integer }

proof fn Canceled.keeps_coprime(self, other: Canceled) {
  require are_coprime(@left.value() * @common.value(), other.right.value() * other.common.value())
  claim are_coprime(@left.value(), other.right.value())

  divisors.coprime_products(
    @left.value(),
    @common.value(),
    other.right.value(),
    other.common.value(),
  )
}

fn cancel(left: Integer, right: Integer) -> Canceled {
  proved require right.value() > 0
  claim result.common.value() > 0 and result.right.value() > 0
  claim result.left.value() * result.common.value() == left.value()
  claim result.right.value() * result.common.value() == right.value()
  claim are_coprime(result.left.value(), result.right.value())

  common = gcd.of(left.magnitude, right.magnitude).to_integer()
  proof divisors.signs_are_ignored(left.value(), right.value())
  if common.to_int() == 1 {
    return Canceled { common, left: copy left, right: copy right }
  }

  spec parts = divisors.cofactors(left.value(), right.value())
  prove left.value() == parts.first * common.value()
    and right.value() == parts.second * common.value()
  rest = Canceled {
    common,
    left: divide_exactly(left, common),
    right: divide_exactly(right, common),
  }

  proof divisors.cofactors_are_coprime(
    left.value(),
    right.value(),
    rest.left.value(),
    rest.right.value(),
  )
  rest
}

fn divide_exactly(number: Integer, divisor: Integer) -> Integer {
  proved require divisor.value() > 0 and number.value() % divisor.value() == 0
  claim result.value() * divisor.value() == number.value()

  division = number.div_rem_truncated(divisor) else panic("a common divisor isn't 0")
  division.quotient
}
