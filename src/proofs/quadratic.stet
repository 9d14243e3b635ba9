part of quadratic

proof fn difference_of_squares(u: Rational, d: Rational) {
  claim u.mul(u).sub(d.mul(d)) == u.sub(d).mul(u.add(d))

  rationals.distribute(u, d.neg(), u.add(d))
  rationals.distribute(u, d, u)
  rationals.distribute(u, d, d)
  rationals.negate(d, u.add(d))
  rationals.negate(d.mul(u), d.mul(d))
  rationals.associate(u.mul(u).add(u.mul(d)), u.mul(d).neg(), d.mul(d).neg())
  rationals.subtract(u.mul(u), u.mul(d))
}

proof fn completes_the_square(quadratic: Polynomial, center: Rational, square: Rational) {
  spec a = item(quadratic.coefficients, 2)
  spec b = item(quadratic.coefficients, 1)
  spec c = item(quadratic.coefficients, 0)

  require quadratic.coefficients.size == 3, not a.is_zero()
  require center == b.div(a).mul(ratio(-1, 2)), square == center.mul(center).sub(c.div(a))

  claim is_completed(quadratic, center, square)

  (p, q) = (b.div(a), c.div(a))
  prove p == center.neg().add(center.neg()) by {
    half = ratio(-1, 2)
    rationals.negate(half, half)
    rationals.negate(p, half)
    whole(1).equals_ratio(-half.top * half.bottom * 2, half.bottom * half.bottom)
    prove half.neg().add(half.neg()) == whole(1)
    rationals.distribute(half.neg(), half.neg(), p)
    rationals.zero_and_one(p)
  }

  prove every x: Rational {
    quadratic.value_at(x) == a.mul(x.sub(center).mul(x.sub(center)).sub(square))
  } by {
    u = x.sub(center)

    // u^2 - square is (u - center)(u + center) + q, which is (x + p) x + q.
    rationals.negate(center.mul(center), q.neg())
    rationals.negate(q, q)
    rationals.negate(q.neg(), q)
    rationals.associate(u.mul(u), center.mul(center).neg(), q)
    difference_of_squares(u, center)
    rationals.subtract(x, center)
    rationals.associate(x, center.neg(), center.neg())
    prove u.mul(u).sub(square) == x.add(p).mul(x).add(q)

    quadratic.as_quadratic(x)
    rationals.divide(b, a)
    rationals.divide(c, a)
    rationals.distribute(x.add(p).mul(x), q, a)
    rationals.associate(a, x.add(p), x)
    rationals.distribute(x, p, a)
  }
}

proof fn has_no_roots(quadratic: Polynomial, center: Rational, square: Rational) {
  require is_completed(quadratic, center, square), not item(quadratic.coefficients, 2).is_zero()
  require every u: Rational { u.mul(u) != square }
  claim every x: Rational { not quadratic.value_at(x).is_zero() } by {
    u = x.sub(center)
    rationals.zero_product(item(quadratic.coefficients, 2), u.mul(u).sub(square))
    rationals.subtract(u.mul(u), square)
  }
}

proof fn has_two_roots(quadratic: Polynomial, center: Rational, distance: Rational) {
  require is_completed(quadratic, center, distance.mul(distance))
  require not item(quadratic.coefficients, 2).is_zero(), distance.top >= 0
  claim not center.add(distance).is_below(center.sub(distance)) by {
    rationals.order_is_kept(distance, distance.neg(), center)
    rationals.negate(distance, distance)
  }

  claim every x: Rational {
    quadratic.value_at(x).is_zero() == (x == center.add(distance) or x == center.sub(distance))
  } by {
    u = x.sub(center)
    difference_of_squares(u, distance)
    rationals.zero_product(item(quadratic.coefficients, 2), u.sub(distance).mul(u.add(distance)))
    rationals.zero_product(u.sub(distance), u.add(distance))
    rationals.negate(center, distance)
    rationals.negate(center, distance.neg())
    rationals.negate(distance.neg(), distance)
    rationals.associate(x, center.neg(), distance.neg())
    rationals.associate(x, center.neg(), distance)
    rationals.subtract(x, center.add(distance))
    rationals.subtract(x, center.sub(distance))
  }
}

proof fn low_degree(polynomial: Polynomial, x: Rational) {
  spec slope = item(polynomial.coefficients, 1)
  spec constant = item(polynomial.coefficients, 0)

  require polynomial.coefficients.size <= 2

  claim if slope.is_zero() {
    polynomial.value_at(x) == constant
  } else {
    polynomial.value_at(x).is_zero() == (x == constant.div(slope).neg())
  }

  polynomial.as_quadratic(x)
  rationals.zero_and_one(x)
  rationals.zero_and_one(slope)
  if not slope.is_zero() {
    q = constant.div(slope)
    rationals.divide(constant, slope)
    rationals.distribute(x, q, slope)
    rationals.zero_product(slope, x.add(q))
    rationals.negate(q, q)
    rationals.negate(q.neg(), q)
    rationals.subtract(x, q.neg())
  }
}
