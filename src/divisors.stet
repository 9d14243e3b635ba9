// What the proofs know about divisors. None of this is built.

// Euclid's definition. It's 0 only if both numbers are.
pub spec fn greatest_divisor(a: Int, b: Int) -> Int {
  opaque

  decreases max(b, -b)
  claim result >= 0 and (result == 0) == (a == 0 and b == 0)

  if b == 0 { max(a, -a) } else { greatest_divisor(b, a % b) }
}

pub spec data Two { first: Int, second: Int }

// Bézout's weights, which make the greatest common divisor out of the two numbers.
spec fn weights(a: Int, b: Int) -> Two {
  opaque

  decreases max(b, -b)
  claim result.first * a + result.second * b == greatest_divisor(a, b)

  if b == 0 {
    return Two { first: if a < 0 { -1 } else { 1 }, second: 0 }
  }

  inner = weights(b, a % b)
  Two { first: inner.second, second: inner.first - a / b * inner.second }
}

// What's left of each number once their greatest common divisor is taken out.
pub spec fn cofactors(a: Int, b: Int) -> Two {
  opaque

  decreases max(b, -b)
  claim result.first * greatest_divisor(a, b) == a and result.second * greatest_divisor(a, b) == b

  if b == 0 {
    return Two { first: if a < 0 { -1 } else { 1 }, second: 0 }
  }

  inner = cofactors(b, a % b)
  Two { first: a / b * inner.first + inner.second, second: inner.first }
}

// Every common divisor divides the greatest, so that's no greater than any positive combination.
proof fn at_most_combination(a: Int, b: Int, x: Int, y: Int) {
  require x * a + y * b > 0
  claim greatest_divisor(a, b) <= x * a + y * b

  parts = cofactors(a, b)
  prove x * a + y * b == (x * parts.first + y * parts.second) * greatest_divisor(a, b)
}

// A change of the two numbers that can be undone keeps their greatest common divisor.
pub proof fn same_divisor(x: Int, y: Int, a: Int, b: Int, c: Int, d: Int) {
  require a * d - b * c == 1 or a * d - b * c == -1
  claim greatest_divisor(a * x + b * y, c * x + d * y) == greatest_divisor(x, y)

  u = a * x + b * y
  v = c * x + d * y
  sign = a * d - b * c
  if x != 0 or y != 0 {
    w = weights(x, y)
    prove x == sign * (d * u - b * v) and y == sign * (a * v - c * u)
    at_most_combination(
      u,
      v,
      sign * (w.first * d - w.second * c),
      sign * (w.second * a - w.first * b),
    )
    z = weights(u, v)
    at_most_combination(x, y, z.first * a + z.second * c, z.first * b + z.second * d)
  }
}

// It divides both numbers, as `cofactors` shows, and no larger number does.
pub proof fn is_the_greatest(a: Int, b: Int, divisor: Int, left: Int, right: Int) {
  require b != 0, left * divisor == a, right * divisor == b
  claim divisor <= greatest_divisor(a, b)

  w = weights(a, b)
  prove greatest_divisor(a, b) == (w.first * left + w.second * right) * divisor
}
