// The equation P y'' + Q y' + R y = 0, and what kind of point 0 is for it.
import ./fraction { Fraction }
import ./polynomial { Polynomial }
import ./rationals { Rational }

pub data Equation { p: Polynomial, q: Polynomial, r: Polynomial } where not p.is_zero()

pub type PointKind = ordinary | regular_singular | irregular_singular

// The same equation in t = x - point. All the rest of the program works around 0.
pub fn Equation.around(self, point: Fraction) -> Equation {
  claim every t: Rational {
    x = t.add(point.value())
    result.p.value_at(t) == @p.value_at(x)
      and result.q.value_at(t) == @q.value_at(x)
      and result.r.value_at(t) == @r.value_at(x)
  }

  Equation { p: @p.shift(point), q: @q.shift(point), r: @r.shift(point) }
}

// The order of P's zero at 0, which is 0 if it has none.
pub fn Equation.zero_order(self) -> Int { @p.lowest_power() else panic("P isn't 0") }

// The order of the pole that numerator/P has at 0, which is 0 if it has none.
pub fn Equation.pole_order(self, numerator: Polynomial) -> Int {
  lowest = numerator.lowest_power() else return 0
  max(@zero_order() - lowest, 0)
}

// True if x^power times top/bottom has a limit at 0. That is, each term of the product comes no
// earlier than some term of `bottom`.
pub spec fn stays_finite(power: Int, top: Polynomial, bottom: Polynomial) -> Bool {
  every i, above in top.coefficients {
    above.top() == 0 or any j, below in bottom.coefficients { below.top() != 0 and j <= i + power }
  }
}

pub fn Equation.classify(self) -> PointKind {
  claim (result == :ordinary) == (stays_finite(0, @q, @p) and stays_finite(0, @r, @p))
  claim (result != :irregular_singular) == (stays_finite(1, @q, @p) and stays_finite(2, @r, @p))

  kind_with_poles(@pole_order(@q), @pole_order(@r))
}

table kind_with_poles(of_q: Int, of_r: Int) -> PointKind {
  0     | 0     => :ordinary
  0..=1 | 0..=2 => :regular_singular
  _     | _     => :irregular_singular
}

// The limit at 0 of x^power times numerator/P.
pub fn Equation.limit(self, power: Int, numerator: Polynomial) -> Fraction {
  require @pole_order(numerator) <= power

  numerator.coefficient(@zero_order() - power).div(@p.coefficient(@zero_order()))
}

// The quadratic whose roots are the leading exponents: r(r - 1) + r lim x Q/P + lim x^2 R/P.
pub fn Equation.indicial(self) -> Polynomial {
  require @classify() != :irregular_singular

  Polynomial([@limit(2, @r), @limit(1, @q).sub(Fraction(1)), Fraction(1)])
}
