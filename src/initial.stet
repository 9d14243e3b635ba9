// Finds the one solution that has a given value and slope at 0, which is an ordinary point.
import ./equation { Equation }
import ./fraction { Fraction }
import ./outcome { Outcome }
import ./polynomial { Polynomial }
import ./solve { Solution }
import ./walk { Recipe, Term }

// Only y = 0 fits two zeros, and it has no leading power.
pub data Initial { value: Fraction, slope: Fraction }
  where not (value.is_zero() and slope.is_zero())

// The solution slope y1 + value y2, as far as the order past its own leading power.
pub data Fitted { initial: Initial, solution: Solution }

pub fn fit(equation: Equation, found: Outcome, initial: Initial) -> Fitted {
  proved require equation.classify() == :ordinary
  claim result.initial == initial and result.pass_check(equation, found)

  // y2's rule leaves the coefficient of x free. With no value, y is just a multiple of y1.
  (basis, leading) = if initial.value.is_zero() {
    (found.first.solution, initial.slope)
  } else {
    (found.second.solution, initial.value)
  }

  start = Term { plain: Polynomial.constant(leading), logged: Polynomial.zero() }
  recipe = Recipe { rule: basis.recipe.rule, start, free: initial.slope }
  solution = solve.follow(equation, basis.exponent, recipe, Polynomial.zero(), found.order)
  fitted = Fitted { initial, solution }
  if not fitted.pass_check(equation, found) { panic("y failed its check, which is a bug") }

  fitted
}

// The terms of a solution at an ordinary point, with its leading power multiplied in.
pub fn multiplied_out(solution: Solution) -> Polynomial {
  solution.series.layer(0).raise(solution.exponent.to_int() else panic("an exponent is 0 or 1"))
}

// The report says how y1 and y2 start, and c1 and c2 rest on that, so it's checked as well.
pub fn Fitted.pass_check(self, equation: Equation, found: Outcome) -> Bool {
  @solution.holds(equation, found.first.solution)
    and starts_with(found, @solution, @initial.value, @initial.slope)
    and starts_with(found, found.first.solution, Fraction(0), Fraction(1))
    and starts_with(found, found.second.solution, Fraction(1), Fraction(0))
}

fn starts_with(found: Outcome, solution: Solution, value: Fraction, slope: Fraction) -> Bool {
  terms = multiplied_out(solution)
  is_slope_cut_off = found.order == 0 and solution.exponent.is_zero()
  terms.coefficient(0) == value and (is_slope_cut_off or terms.coefficient(1) == slope)
}
