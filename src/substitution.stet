// Substitutes a candidate solution into the equation, by differentiating and multiplying out.
// This checks the answers that come from the recurrence, so it mustn't use the recurrence.
import ./bivariate { Bivariate }
import ./equation { Equation }
import ./fraction { Fraction }
import ./polynomial { Polynomial }

// The function x^exponent (plain + logged ln x). A term cancels only if it does for every value of
// the parameter.
pub data Candidate { exponent: Fraction, plain: Bivariate, logged: Bivariate }

// Returns true if the candidate solves the equation exactly.
pub fn solves(equation: Equation, y: Candidate) -> Bool {
  left = residual(equation, y)
  left.plain.is_zero() and left.logged.is_zero()
}

// Returns true if substituting the candidate leaves no term in x^power or below.
pub fn cancels_through(equation: Equation, y: Candidate, power: Fraction) -> Bool {
  // A term of P, Q or R in x^j adds nothing below x^(j + exponent - 2). Those that are too high to
  // matter are left out, as there may be a thousand, each a long fraction.
  highest =
    power.sub(y.exponent).add(Fraction(2)).to_int() else panic("it's whole steps from the exponent")
  left = residual(equation.up_to(max(highest, equation.zero_order())), y)
  [left.plain.lowest_power(), left.logged.lowest_power()].all(lowest => match lowest {
    some(index) => power.is_below(left.exponent.add(Fraction(index)))
    none => true
  })
}

// Substituting x^exponent leaves x^(exponent - 2) times this.
pub fn left_by_power(equation: Equation, exponent: Fraction) -> Bivariate {
  y = Candidate { exponent, plain: Bivariate.of(Polynomial.of_ints([1])), logged: Bivariate.zero() }
  residual(equation, y).plain
}

// Works out P y'' + Q y' + R y.
fn residual(equation: Equation, y: Candidate) -> Candidate {
  slope = y.derivative()
  curvature = slope.derivative()

  // Each derivative lowers the exponent by 1, so these bring all three terms to the lowest.
  p = Bivariate.of(equation.p)
  q = equation.q.raise(1)
  r = equation.r.raise(2)
  Candidate {
    exponent: curvature.exponent,
    plain: p.mul(curvature.plain).add(q.mul(slope.plain)).add(r.mul(y.plain)),
    logged: p.mul(curvature.logged).add(q.mul(slope.logged)).add(r.mul(y.logged)),
  }
}

fn Candidate.derivative(self) -> Candidate {
  Candidate {
    exponent: @exponent.sub(Fraction(1)),
    plain: @plain.map_layers(each => power_rule(@exponent, each)).add(@logged),
    logged: @logged.map_layers(each => power_rule(@exponent, each)),
  }
}

// The derivative of x^exponent times the polynomial is x^(exponent - 1) times the result.
fn power_rule(exponent: Fraction, polynomial: Polynomial) -> Polynomial {
  Polynomial(
    List.filled_by(
      polynomial.coefficients.size,
      power => polynomial.coefficients[power].mul(exponent.add(Fraction(power))),
    )
  )
}
