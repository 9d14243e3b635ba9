// The equation P y'' + Q y' + R y = 0, and what kind of point 0 is for it.
part proofs/equation

import ./bivariate { Bivariate }
import ./fraction { Fraction }
import ./polynomial { Polynomial, item }
import ./rationals { Rational, whole }
import ./recurrence { Index }

// Q and R may hold a parameter. What's said of the point is then so for all but a few values of it.
pub data Equation { p: Polynomial, q: Bivariate, r: Bivariate } where not p.is_zero()

pub type PointKind = ordinary | regular_singular | irregular_singular

// The spec functions come first, and say what the textbook means, with no shortcut. One whose name
// ends in _spec is what the running function of the same name is claimed to return.

// True if x^power times top/bottom has a limit at 0. That is, each term of the product comes no
// earlier than some term of `bottom`.
pub spec fn stays_finite(power: Int, top: Polynomial, bottom: Polynomial) -> Bool {
  every i, above in top.coefficients {
    above.top() == 0 or any j, below in bottom.coefficients { below.top() != 0 and j <= i + power }
  }
}

// That's so whatever the parameter is.
pub spec fn always_finite(power: Int, top: Bivariate, bottom: Polynomial) -> Bool {
  every layer in top.layers { stays_finite(power, layer, bottom) }
}

// The parameter is in a pole of x Q/P or x^2 R/P, or in either limit. That is, what one of its
// powers multiplies wouldn't stay finite with one x fewer.
pub spec fn Equation.parameter_settles_exponents_spec(self) -> Bool {
  any j in 1..@q.layers.size { not stays_finite(0, @q.layers[j], @p) }
    or any j in 1..@r.layers.size { not stays_finite(1, @r.layers[j], @p) }
}

// x^power times top/bottom has a pole, and the parameter isn't in its leading coefficient. That is,
// some term comes too early, and the parameter is only in later ones.
pub spec fn has_fixed_pole_spec(power: Int, top: Bivariate, bottom: Polynomial) -> Bool {
  any i, above in top.without_parameter() {
    above.top() != 0
      and bottom.is_zero_through(i + power)
      and every j in 1..top.layers.size { top.layers[j].is_zero_through(i) }
  }
}

pub spec fn Equation.has_fixed_high_pole_spec(self) -> Bool {
  has_fixed_pole_spec(1, @q, @p) or has_fixed_pole_spec(2, @r, @p)
}

// With k for the parameter, x^power times top/bottom has a pole.
pub spec fn has_pole_for(k: Rational, power: Int, top: Bivariate, bottom: Polynomial) -> Bool {
  any at: Index {
    not bivariate.term_at(top.layers, k, at.n).is_zero() and bottom.is_zero_through(at.n + power)
  }
}

pub spec fn Equation.is_irregular_for(self, k: Rational) -> Bool {
  has_pole_for(k, 1, @q, @p) or has_pole_for(k, 2, @r, @p)
}

// True if a solution can begin with x^r. That is, where P begins with x^m, substituting x^r leaves
// no term in x^(r + m - 2). At a point that isn't irregular, it can't leave a lower one. This is
// for an equation whose exponents the parameter doesn't settle.
pub spec fn Equation.is_exponent(self, r: Rational) -> Bool {
  opaque

  m = @p.coefficients.find_where(each => each.top() != 0) else 0
  from_p = item(@p.coefficients, m).mul(r.sub(whole(1))).mul(r)
  from_q = item(@q.without_parameter(), m - 1).mul(r)
  from_p.add(from_q).add(item(@r.without_parameter(), m - 2)).is_zero()
}

pub spec fn Equation.has_exponents(self, larger: Rational, smaller: Rational) -> Bool {
  not larger.is_below(smaller)
    and every r: Rational { @is_exponent(r) == (r == larger or r == smaller) }
}

// The parameter doesn't settle the exponents, the point isn't irregular, and an exponent is
// rational. If one is, so is the other.
pub spec fn Equation.is_supported(self) -> Bool {
  not @parameter_settles_exponents_spec()
    and always_finite(1, @q, @p)
    and always_finite(2, @r, @p)
    and any r: Rational { @is_exponent(r) }
}

// The rest is the code that runs.

// The same equation in t = x - point. All the rest of the program works around 0.
pub fn Equation.around(self, point: Fraction) -> Equation {
  claim every k: Rational, t: Rational {
    x = t.add(point.value())
    result.p.value_at(t) == @p.value_at(x)
      and result.q.value_at(k, t) == @q.value_at(k, x)
      and result.r.value_at(k, t) == @r.value_at(k, x)
  }

  Equation { p: @p.shift(point), q: @q.shift(point), r: @r.shift(point) }
}

pub fn Equation.has_parameter(self) -> Bool { @q.has_parameter() or @r.has_parameter() }

// The equation that typing this number for the parameter would give.
pub fn Equation.with_value(self, value: Fraction) -> Equation {
  Equation { p: @p, q: @q.with_value(value), r: @r.with_value(value) }
}

// Leaves out the terms of P, Q and R past this power.
pub fn Equation.up_to(self, power: Int) -> Equation {
  require power >= @zero_order()

  Equation { p: @p.up_to(power), q: @q.up_to(power), r: @r.up_to(power) }
}

// The order of P's zero at 0, which is 0 if it has none.
pub fn Equation.zero_order(self) -> Int { @p.lowest_power() else panic("P isn't 0") }

// The order of the pole that numerator/P has at 0, which is 0 if it has none.
pub fn Equation.pole_order(self, numerator: Bivariate) -> Int {
  lowest = numerator.lowest_power() else return 0
  max(@zero_order() - lowest, 0)
}

// Returns true if the parameter is in the terms that settle the exponents.
pub fn Equation.parameter_settles_exponents(self) -> Bool {
  claim result == @parameter_settles_exponents_spec()

  m = @zero_order()
  @q.has_parameter_below(m) or @r.has_parameter_below(m - 1)
}

// Returns true if a pole is too high for a regular singular point, and the parameter isn't in its
// leading coefficient. A point can be irregular for every value without that, as when R/P is
// (k + x)/x^4.
pub fn Equation.has_fixed_high_pole(self) -> Bool {
  claim result == @has_fixed_high_pole_spec()

  @has_fixed_pole(1, @q) or @has_fixed_pole(2, @r)
}

fn Equation.has_fixed_pole(self, order: Size, numerator: Bivariate) -> Bool {
  claim result == has_fixed_pole_spec(order, numerator, @p)

  lowest = numerator.lowest_power() else return false
  is_too_high = @pole_order(numerator) > order
  is_fixed = not numerator.has_parameter_below(lowest + 1)
  prove is_too_high == @p.is_zero_through(lowest + order)

  is_too_high and is_fixed
}

pub fn Equation.classify(self) -> PointKind {
  claim (result == :ordinary) == (always_finite(0, @q, @p) and always_finite(0, @r, @p))
  claim (result != :irregular_singular) == (always_finite(1, @q, @p) and always_finite(2, @r, @p))

  kind_with_poles(@pole_order(@q), @pole_order(@r))
}

table kind_with_poles(of_q: Int, of_r: Int) -> PointKind {
  0     | 0     => :ordinary
  0..=1 | 0..=2 => :regular_singular
  _     | _     => :irregular_singular
}

// The limit at 0 of x^power times numerator/P, where that doesn't hold the parameter.
pub fn Equation.limit(self, power: Int, numerator: Bivariate) -> Fraction {
  require @pole_order(numerator) <= power

  numerator.layer(0).coefficient(@zero_order() - power).div(@p.coefficient(@zero_order()))
}

// The quadratic whose roots are the leading exponents: r(r - 1) + r lim x Q/P + lim x^2 R/P.
pub fn Equation.indicial(self) -> Polynomial {
  require @classify() != :irregular_singular
  claim result.degree() == 2
  claim every r: Rational { result.value_at(r).is_zero() == @is_exponent(r) } by {
    result.as_quadratic(r)
    m = @zero_order()
    prove @p.coefficients.find_where(each => each.top() != 0) == m
    divided_by_lowest(
      item(@p.coefficients, m),
      item(@q.without_parameter(), m - 1),
      item(@r.without_parameter(), m - 2),
      r,
    )
  }

  Polynomial([@limit(2, @r), @limit(1, @q).sub(Fraction(1)), Fraction(1)])
}
