// Exact fractions of any size.
import big { Integer }
import ./gcd

// It's kept in lowest terms, so `==` compares values.
pub type Fraction { pub readonly numerator: Integer, pub readonly denominator: Integer }
  claim @denominator.value() > 0

pub Fraction is Shown {
  fn text(self) -> Text {
    if @is_whole() { "{@numerator}" } else { "{@numerator}/{@denominator}" }
  }
}

// The claims below are cross-multiplied, since a claim has only whole numbers.
pub spec fn Fraction.top(self) -> Int { @numerator.value() }
pub spec fn Fraction.bottom(self) -> Int { @denominator.value() }

pub spec fn Fraction.is_ratio(self, top: Int, bottom: Int) -> Bool {
  bottom != 0 and @top() * bottom == top * @bottom()
}

pub fn Fraction.new(whole: Int) -> Fraction {
  claim result.top() == whole and result.bottom() == 1

  Fraction.of_integer(Integer.from_int(whole))
}

pub fn Fraction.of_integer(take whole: Integer) -> Fraction {
  claim result.top() == (old whole).value() and result.bottom() == 1

  Fraction { numerator: whole, denominator: Integer.from_int(1) }
}

pub fn Fraction.ratio(top: Int, bottom: Int) -> Fraction {
  require bottom != 0

  Fraction(top).div(Fraction(bottom))
}

pub fn Fraction.is_zero(self) -> Bool { @numerator.is_zero() }
pub fn Fraction.is_negative(self) -> Bool { @numerator.negative }
pub fn Fraction.is_whole(self) -> Bool { @denominator.to_int() == 1 }

// Returns true for 0, 1, 2 and so on.
pub fn Fraction.is_natural(self) -> Bool { @is_whole() and not @is_negative() }

// Returns none if it isn't whole, or is too large.
pub fn Fraction.to_int(self) -> Int? {
  if @is_whole() { @numerator.to_int() } else { none }
}

pub fn Fraction.is_below(self, other: Fraction) -> Bool {
  claim result == (@top() * other.bottom() < other.top() * @bottom())

  @numerator.mul(other.denominator).compare(other.numerator.mul(@denominator)) < 0
}

pub fn Fraction.max(self, other: Fraction) -> Fraction {
  if @is_below(other) { other } else { self }
}

pub fn Fraction.neg(self) -> Fraction {
  claim result.top() == -@top() and result.bottom() == @bottom()

  Fraction { numerator: @numerator.neg(), denominator: @denominator }
}

pub fn Fraction.abs(self) -> Fraction {
  if @is_negative() { @neg() } else { self }
}

// Only a factor that the denominators share can cancel in a sum, so that's all this looks for.
pub fn Fraction.add(self, other: Fraction) -> Fraction {
  claim result.is_ratio(
    @top() * other.bottom() + other.top() * @bottom(),
    @bottom() * other.bottom(),
  )

  if @is_zero() { return other }
  if other.is_zero() { return self }

  bottoms = cancel(@denominator, other.denominator)
  sum = @numerator.mul(bottoms.right).add(other.numerator.mul(bottoms.left))
  reduced = cancel(sum, bottoms.common)
  Fraction {
    numerator: reduced.left,
    denominator: bottoms.left.mul(bottoms.right).mul(reduced.right),
  }
}

pub fn Fraction.sub(self, other: Fraction) -> Fraction {
  claim result.is_ratio(
    @top() * other.bottom() - other.top() * @bottom(),
    @bottom() * other.bottom(),
  )

  @add(other.neg())
}

// Canceling crosswise first is quick when one side is small, as a recurrence's factors are.
pub fn Fraction.mul(self, other: Fraction) -> Fraction {
  claim result.is_ratio(@top() * other.top(), @bottom() * other.bottom())

  down = cancel(@numerator, other.denominator)
  up = cancel(other.numerator, @denominator)
  Fraction { numerator: down.left.mul(up.left), denominator: down.right.mul(up.right) }
}

pub fn Fraction.div(self, divisor: Fraction) -> Fraction {
  require not divisor.is_zero()
  claim result.is_ratio(@top() * divisor.bottom(), @bottom() * divisor.top())

  numerator = if divisor.is_negative() { divisor.denominator.neg() } else { divisor.denominator }
  @mul(Fraction { numerator, denominator: divisor.numerator.abs() })
}

// Returns none unless this is the square of a fraction.
pub fn Fraction.square_root(self) -> Fraction? {
  claim if result is some(root) {
    root.top() >= 0 and @is_ratio(root.top() * root.top(), root.bottom() * root.bottom())
  }

  Fraction { numerator: try whole_root(@numerator), denominator: try whole_root(@denominator) }
}

fn whole_root(square: Integer) -> Integer? {
  claim if result is some(root) {
    root.value() >= 0 and root.value() * root.value() == square.value()
  }

  root = square.magnitude.sqrt().to_integer()
  if root.mul(root).compare(square) == 0 { root } else { none }
}

// Two numbers, as their greatest common divisor and what's left of each.
data Canceled { common: Integer, left: Integer, right: Integer }

fn cancel(left: Integer, right: Integer) -> Canceled {
  proved require right.value() > 0
  claim result.common.value() > 0 and result.right.value() > 0
  claim result.left.value() * result.common.value() == left.value()
  claim result.right.value() * result.common.value() == right.value()

  common = gcd.of(left.magnitude, right.magnitude).to_integer()
  if common.to_int() == 1 {
    return Canceled { common, left: copy left, right: copy right }
  }

  Canceled { common, left: divide_exactly(left, common), right: divide_exactly(right, common) }
}

fn divide_exactly(number: Integer, divisor: Integer) -> Integer {
  claim divisor.value() != 0 and result.value() * divisor.value() == number.value()

  division = number.div_rem_truncated(divisor) else panic("a common divisor isn't 0")
  if not division.remainder.is_zero() { panic("a common divisor leaves no remainder") }

  division.quotient
}
