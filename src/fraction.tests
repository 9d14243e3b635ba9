type Top = Int where -1000 <= it <= 1000
type Bottom = Int where 1 <= it <= 1000

// Writes a ratio in lowest terms, using only Ints.
fn plain_text(top: Int, bottom: Int) -> Text {
  common = top.abs().gcd(bottom.abs()) * bottom.sign()
  if bottom == common { "{top / common}" } else { "{top / common}/{bottom / common}" }
}

test "results are in lowest terms" (a: Top, b: Bottom, c: Top, d: Bottom) {
  left = Fraction.ratio(a, b)
  right = Fraction.ratio(c, d)
  expect "{left.add(right)}" == plain_text(a * d + c * b, b * d)
  expect "{left.sub(right)}" == plain_text(a * d - c * b, b * d)
  expect "{left.sub(left)}" == "0"
  expect "{left.mul(right)}" == plain_text(a * c, b * d)
  if c != 0 { expect "{left.div(right)}" == plain_text(a * d, b * c) }
}

test "every square has its root, and twice a square has none" (a: Top, b: Bottom) {
  root = Fraction.ratio(a, b)
  square = root.mul(root)
  expect square.square_root() == root.abs()
  if a != 0 {
    expect square.mul(Fraction(2)).square_root() is none
    expect square.neg().square_root() is none
  }
}

test "a common denominator is the least that makes each whole" (
  a: Top,
  b: Bottom,
  c: Top,
  d: Bottom,
) {
  (left, right) = (b / a.abs().gcd(b), d / c.abs().gcd(d))
  expect common_denominator([Fraction.ratio(a, b), Fraction.ratio(c, d)])
    == Fraction(left * right / left.gcd(right))
  expect common_denominator([]) == Fraction(1)
}

test "numbers grow past 64 bits" {
  var product = Fraction(1)
  for n in 1..=25 { product = product.div(Fraction(-n)) }
  expect "{product}" == "-1/15511210043330985984000000"
  expect Fraction(1).div(product).is_whole()
  expect Fraction(1).div(product).to_int() is none
}

test "natural numbers are whole and not negative" {
  expect Fraction(0).is_natural() and Fraction.ratio(-6, -3).is_natural()
  expect not Fraction(-1).is_natural() and not Fraction.ratio(1, 2).is_natural()
  expect Fraction.ratio(6, 3).to_int() == 2 and Fraction.ratio(1, 2).to_int() is none
}
