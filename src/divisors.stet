// What the proofs know about divisors. None of this is built.

// Euclid's definition. It's 0 only if both numbers are.
pub spec fn greatest_divisor(a: Int, b: Int) -> Int {
  opaque

  decreases max(b, -b)
  claim result >= 0 and (result == 0) == (a == 0 and b == 0)

  if b == 0 { max(a, -a) } else { greatest_divisor(b, a % b) }
}

pub spec data Two { first: Int, second: Int }

// Bézout's weights, which make the greatest common divisor out of the two numbers.
spec fn weights(a: Int, b: Int) -> Two {
  opaque

  decreases max(b, -b)
  claim result.first * a + result.second * b == greatest_divisor(a, b)

  if b == 0 {
    return Two { first: if a < 0 { -1 } else { 1 }, second: 0 }
  }

  inner = weights(b, a % b)
  Two { first: inner.second, second: inner.first - a / b * inner.second }
}

// What's left of each number once their greatest common divisor is taken out.
pub spec fn cofactors(a: Int, b: Int) -> Two {
  opaque

  decreases max(b, -b)
  claim result.first * greatest_divisor(a, b) == a and result.second * greatest_divisor(a, b) == b

  if b == 0 {
    return Two { first: if a < 0 { -1 } else { 1 }, second: 0 }
  }

  inner = cofactors(b, a % b)
  Two { first: a / b * inner.first + inner.second, second: inner.first }
}

// Every common divisor divides the greatest, so that's no greater than any positive combination.
proof fn at_most_combination(a: Int, b: Int, x: Int, y: Int) {
  require x * a + y * b > 0
  claim greatest_divisor(a, b) <= x * a + y * b

  parts = cofactors(a, b)
  prove x * a + y * b == (x * parts.first + y * parts.second) * greatest_divisor(a, b)
}

// A change of the two numbers that can be undone keeps their greatest common divisor.
pub proof fn same_divisor(x: Int, y: Int, a: Int, b: Int, c: Int, d: Int) {
  require a * d - b * c == 1 or a * d - b * c == -1
  claim greatest_divisor(a * x + b * y, c * x + d * y) == greatest_divisor(x, y)

  u = a * x + b * y
  v = c * x + d * y
  sign = a * d - b * c
  if x != 0 or y != 0 {
    w = weights(x, y)
    at_most_combination(
      u,
      v,
      sign * (w.first * d - w.second * c),
      sign * (w.second * a - w.first * b),
    )
    z = weights(u, v)
    at_most_combination(x, y, z.first * a + z.second * c, z.first * b + z.second * d)
  }
}

// It divides both numbers, as `cofactors` shows, and no larger number does.
pub proof fn is_the_greatest(a: Int, b: Int, divisor: Int, left: Int, right: Int) {
  require b != 0, left * divisor == a, right * divisor == b
  claim divisor <= greatest_divisor(a, b)

  w = weights(a, b)
  prove greatest_divisor(a, b) == (w.first * left + w.second * right) * divisor
}

pub spec fn are_coprime(a: Int, b: Int) -> Bool { greatest_divisor(a, b) == 1 }

proof fn coprime_by(a: Int, b: Int, x: Int, y: Int) {
  require x * a + y * b == 1
  claim are_coprime(a, b)

  at_most_combination(a, b, x, y)
}

pub proof fn coprime_to_one(a: Int) { claim are_coprime(a, 1) }

pub proof fn order_is_ignored(a: Int, b: Int) {
  claim greatest_divisor(b, a) == greatest_divisor(a, b)
}

pub proof fn signs_are_ignored(a: Int, b: Int) {
  claim greatest_divisor(-a, b) == greatest_divisor(a, b)
  claim greatest_divisor(-a, -b) == greatest_divisor(a, b)

  same_divisor(a, b, -1, 0, 0, 1)
}

pub proof fn cofactors_are_coprime(a: Int, b: Int, left: Int, right: Int) {
  require b != 0, left * greatest_divisor(a, b) == a, right * greatest_divisor(a, b) == b
  claim are_coprime(left, right)

  w = weights(a, b)
  coprime_by(left, right, w.first, w.second)
}

pub proof fn coprime_to_product(a: Int, b: Int, c: Int) {
  claim are_coprime(a, b * c) == (are_coprime(a, b) and are_coprime(a, c))

  if are_coprime(a, b * c) {
    w = weights(a, b * c)
    coprime_by(a, b, w.first, w.second * c)
    coprime_by(a, c, w.first, w.second * b)
  }

  if are_coprime(a, b) and are_coprime(a, c) {
    u = weights(a, b)
    v = weights(a, c)
    coprime_by(a, b * c, u.first + u.second * b * v.first, u.second * v.second)
  }
}

pub proof fn coprime_products(a: Int, b: Int, c: Int, d: Int) {
  claim are_coprime(a * b, c * d)
    == (are_coprime(a, c) and are_coprime(a, d) and are_coprime(b, c) and are_coprime(b, d))

  order_is_ignored(a * b, c * d)
  coprime_to_product(c * d, a, b)
  order_is_ignored(a, c * d)
  order_is_ignored(b, c * d)
  coprime_to_product(a, c, d)
}

// In a/(b g) + c/(d g), where b and d are coprime, only a factor of g can cancel. Here g is
// `canceled` times `kept`, and `top` is what's left of a d + c b.
pub proof fn sum_is_in_lowest_terms(
  a: Int,
  c: Int,
  b: Int,
  d: Int,
  canceled: Int,
  top: Int,
  kept: Int,
) {
  require are_coprime(a, b * (kept * canceled)), are_coprime(c, d * (kept * canceled))
  require are_coprime(b, d), top * canceled == a * d + c * b, are_coprime(top, kept)
  claim are_coprime(top, b * d * kept)

  sum_is_coprime(a, b, c, d, kept * canceled)
  sum_is_coprime(c, d, a, b, kept * canceled)
  coprime_products(top, canceled, b, d)
  coprime_to_product(top * canceled, b, d)
  coprime_to_product(top, b, d)
  coprime_to_product(top, b * d, kept)
}

proof fn sum_is_coprime(a: Int, b: Int, c: Int, d: Int, g: Int) {
  require are_coprime(a, b * g), are_coprime(b, d) or are_coprime(d, b)
  claim are_coprime(a * d + c * b, b)

  order_is_ignored(b, d)
  order_is_ignored(a, b)
  coprime_to_product(a, b, g)
  coprime_to_product(b, a, d)
  same_divisor(a * d, b, 1, c, 0, 1)
}

pub proof fn lowest_terms_are_unique(a: Int, b: Int, c: Int, d: Int) {
  require b > 0, d > 0, are_coprime(a, b), are_coprime(c, d), a * d == c * b
  claim a == c and b == d

  u = weights(a, b)
  v = weights(c, d)
  prove d == b * (u.first * c + u.second * d)
  prove b == d * (v.first * a + v.second * b)
  prove b <= d
}
