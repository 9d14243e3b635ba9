// The greatest common divisor of big numbers, by Lehmer's method.
//
// The library has one too, but it isn't proved, and lowest terms depend on this. Long series spend
// most of their time here, where Euclid's plain loop would be several times slower.
import big { Nat, limbs_value, place_value }
import ./divisors { greatest_divisor }

pub fn of(left: Nat, right: Nat) -> Nat {
  claim result.value() == greatest_divisor(left.value(), right.value())

  if left.to_u64() is some(a) and right.to_u64() is some(b) { return Nat.from_u64(of_words(a, b)) }

  var x = copy left, y = copy right
  while x.div_rem(y) is some(division) {
    invariant greatest_divisor(x.value(), y.value())
      == greatest_divisor(left.value(), right.value())

    if y.to_u64() is some(a) and division.remainder.to_u64() is some(b) {
      return Nat.from_u64(of_words(a, b))
    }

    (x, y) = shorten(y, division.remainder) else (y, division.remainder)
  }

  x
}

fn of_words(left: u64, right: u64) -> u64 {
  claim result == greatest_divisor(left, right)

  var x = left, y = right
  while y != 0 { (x, y) = (y, x % y) }

  x
}

// Several of Euclid's steps at once, which take x and y to a x - b y and d y - c x.
type Leap { a: u32, b: u32, c: u32, d: u32 }
  claim @a * @d - @b * @c == 1

// Takes Euclid's steps for as long as the leading bits are enough to find them. A wrong guess at
// the steps could only cost time, as this would then return none.
fn shorten(larger: Nat, smaller: Nat) -> (Nat, Nat)? {
  claim if result is some((x, y)) {
    greatest_divisor(x.value(), y.value()) == greatest_divisor(larger.value(), smaller.value())
  }

  if smaller.limbs.size < 2 or smaller.limbs.size != larger.limbs.size { return none }

  var x = copy larger.limbs, y = copy smaller.limbs
  while x.size > 1 {
    invariant x.size == y.size
    invariant greatest_divisor(limbs_value(x), limbs_value(y))
      == greatest_divisor(larger.value(), smaller.value())

    last = x.size - 1
    if x[last] == 0 and y[last] == 0 {
      proof {
        big.prefix_value_step(x, last)
        big.prefix_value_step(y, last)
      }

      x.truncate(last)
      y.truncate(last)
      continue
    }

    zeros = max(x[last], y[last]).leading_zeros()
    leap = leap_from(leading_bits(x, zeros), leading_bits(y, zeros))
    if leap.b == 0 and leap.c == 0 { break }

    proof divisors.same_divisor(limbs_value(x), limbs_value(y), leap.a, -leap.b, -leap.c, leap.d)
    if not leap.apply(edit x, edit y) { return none }
  }

  (Nat.from_limbs(x), Nat.from_limbs(y))
}

// The 64 bits that follow this many zeros at the top.
fn leading_bits(limbs: [u64], zeros: Int) -> u64 {
  high = limbs[limbs.size - 1] <<% u64(zeros)
  high | (limbs[limbs.size - 2] >> 1 >> (63 - zeros))
}

// While the remainders are this large, the leap's entries fit in 32 bits. So the bits that weren't
// read can't make a whole remainder negative.
const least_remainder = 1 << 32

// Takes Euclid's steps on the leading bits. It's `shorten` that makes sure of the result.
fn leap_from(left: u64, right: u64) -> Leap {
  var leap = Leap { a: 1, b: 0, c: 0, d: 1 }, x = left, y = right
  while y > 0 {
    down = x / y
    x -= down * y
    if x < least_remainder { break }
    leap = Leap { ..leap, a: u32(leap.a + down * leap.c), b: u32(leap.b + down * leap.d) }

    up = y / x
    y -= up * x
    if y < least_remainder { break }
    leap = Leap { ..leap, c: u32(leap.c + up * leap.a), d: u32(leap.d + up * leap.b) }
  }

  leap
}

// Returns false if a result is negative or doesn't fit.
fn Leap.apply(self, edit x: [u64], edit y: [u64]) -> Bool {
  require x.size == y.size
  claim if result {
    limbs_value(x) == @a * limbs_value(old x) - @b * limbs_value(old y)
  }

  claim if result {
    limbs_value(y) == @d * limbs_value(old y) - @c * limbs_value(old x)
  }

  var x_carry = 0, y_carry = 0
  for i in 0..x.size {
    invariant x[i..] == (old x)[i..] and y[i..] == (old y)[i..]
    invariant limbs_value(x[..i]) + place_value(2 * i) * x_carry
      == @a * limbs_value((old x)[..i]) - @b * limbs_value((old y)[..i])
    invariant limbs_value(y[..i]) + place_value(2 * i) * y_carry
      == @d * limbs_value((old y)[..i]) - @c * limbs_value((old x)[..i])

    spec x_before = x
    spec y_before = y
    x_total = i128(x[i]) * @a - i128(y[i]) * @b + x_carry
    y_total = i128(y[i]) * @d - i128(x[i]) * @c + y_carry
    x[i] = u64.wrap(x_total)
    y[i] = u64.wrap(y_total)
    x_carry = Int(x_total >> 64)
    y_carry = Int(y_total >> 64)
    proof {
      prove x[..i] == x_before[..i] and y[..i] == y_before[..i]
      big.prefix_value_step(x, i)
      big.prefix_value_step(y, i)
      big.prefix_value_step(old x, i)
      big.prefix_value_step(old y, i)
      big.limb_and_carry_value(i, x[i], x_carry, x_total)
      big.limb_and_carry_value(i, y[i], y_carry, y_total)
    }
  }

  x_carry == 0 and y_carry == 0
}
