part of equation

// No value of the parameter removes a pole that it doesn't lead.
pub proof fn fixed_pole_stays(k: Rational, power: Int, top: Bivariate, bottom: Polynomial) {
  claim if has_fixed_pole_spec(power, top, bottom) { has_pole_for(k, power, top, bottom) }

  if has_fixed_pole_spec(power, top, bottom) {
    lowest = top.without_parameter().find_where(each => each.top() != 0) else 0
    at = Index { n: lowest }
    bivariate.term_without_parameter(top.layers, k, at.n)
  }
}

pub proof fn Equation.ordinary_exponents(self) {
  require always_finite(0, @q, @p), always_finite(0, @r, @p)
  claim @is_exponent(whole(0)) and @is_exponent(whole(1))

  m = @p.coefficients.find_where(each => each.top() != 0) else 0
  rationals.zero_and_one(item(@q.without_parameter(), m - 1))
  rationals.zero_and_one(item(@r.without_parameter(), m - 2))
  prove item(@r.without_parameter(), m - 2).is_zero()
  rationals.subtract(whole(1), whole(1))
  rationals.zero_and_one(item(@p.coefficients, m))
  rationals.zero_and_one(item(@p.coefficients, m).mul(whole(0).sub(whole(1))))
}

proof fn divided_by_lowest(p: Rational, q: Rational, r: Rational, x: Rational) {
  spec slope = q.div(p).sub(whole(1))

  require not p.is_zero()

  claim whole(1).mul(x).add(slope).mul(x).add(r.div(p)).is_zero()
    == p.mul(x.sub(whole(1))).mul(x).add(q.mul(x)).add(r).is_zero()

  rationals.zero_and_one(x)
  rationals.divide(q, p)
  rationals.divide(r, p)
  rationals.zero_product(p, x.add(slope).mul(x).add(r.div(p)))
  rationals.distribute(x.add(slope).mul(x), r.div(p), p)
  rationals.associate(p, x.add(slope), x)
  rationals.commute(q.div(p), whole(1).neg())
  rationals.associate(x, whole(1).neg(), q.div(p))
  rationals.distribute(x.sub(whole(1)), q.div(p), p)
  rationals.distribute(p.mul(x.sub(whole(1))), q, x)
}
