// The answer is proved. These also show that the loops end, and that no guard fails.
type Limbs = List<u64> where it.size <= 8

test "it agrees with the library" (left: Limbs, right: Limbs, common: Limbs, shift: u8) {
  factor = Nat.from_limbs(common).add(Nat.from_u64(1))
  x = Nat.from_limbs(left).mul(factor)
  y = Nat.from_limbs(right).shl(shift).mul(factor)
  expect of(x, y) == x.gcd(y) and of(y, x) == x.gcd(y)
}

// Euclid's steps on these give the same quotient again and again, from 1 up to more than a word.
test "quotients at the edges of a leap's range" {
  bits = each(0, 1, 15, 16, 30, 31, 32, 33, 63, 64, 65)
  quotient = Nat.from_u64(1).shl(bits).add(Nat.from_u64(each(0, 1)))
  common = Nat.from_u64(each(1, 0xffff_ffff_ffff_ffff))
  var x = common, y = Nat.zero()
  for _ in 0..200 {
    (x, y) = (x.mul(quotient).add(y), x)
    expect of(x, y) == common
  }
}

// A wrong guess gives the right answer slowly, so nothing else would notice one.
test "leaps take two long numbers down to about a word" {
  (x, y) = shorten(Nat.from_u64(7).pow(300), Nat.from_u64(19).pow(198)) else panic("a bad guess")
  expect x.limbs.size <= 2 and y.limbs.size <= 2
}
