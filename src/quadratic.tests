type Top = Int where -50 <= it <= 50
type Bottom = Int where 1 <= it <= 12

fn with_root(root: Fraction) -> Polynomial { Polynomial([root.neg(), Fraction(1)]) }

test "rational roots are always found, in order" (
  a: Top,
  b: Bottom,
  c: Top,
  d: Bottom,
  scale: Top,
) {
  first = Fraction.ratio(a, b)
  second = Fraction.ratio(c, d)
  factor = Fraction.ratio(2 * scale + 1, 3)
  in_order = if a * d <= c * b { [first, second] } else { [second, first] }
  expect rational_roots(with_root(first).mul(with_root(second)).scale(factor)) == in_order
  expect rational_roots(with_root(first).scale(factor)) == [first]
  expect rational_roots(Polynomial.constant(factor)).is_empty()
}

test "other roots are given as surds" {
  expect solve(Polynomial.of_ints([-1, -1, 1]))
    == :not_rational(Surds { center: Fraction.ratio(1, 2), square: Fraction.ratio(5, 4) })
  expect solve(Polynomial.of_ints([10, 4, 2]))
    == :not_rational(Surds { center: Fraction(-1), square: Fraction(-4) })
}
