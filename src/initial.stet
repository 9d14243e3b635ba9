// Finds the one solution that has a given value and slope at 0, which is an ordinary point.
import ./ending { Ending }
import ./equation { Equation }
import ./fraction { Fraction }
import ./outcome { Decided, Outcome }
import ./polynomial { Polynomial }
import ./solve { Solution }
import ./walk { Recipe, Term }

// Only y = 0 fits two zeros, and it has no leading power.
pub data Initial { value: Fraction, slope: Fraction }
  where not (value.is_zero() and slope.is_zero())

// The solution slope y1 + value y2, as far as the order past its own leading power.
pub data Fitted { initial: Initial, decided: Decided }

pub fn fit(equation: Equation, found: Outcome, initial: Initial, limit: Size) -> Fitted {
  proved require equation.classify() == :ordinary
  claim result.initial == initial and result.pass_check(equation, found)

  // y never shows another value or slope than those that were asked for.
  spec terms = multiplied_out(result.decided.solution)
  claim terms.coefficient(0) == initial.value
  claim if found.order > 0 or found.is_complete(result.decided) {
    terms.coefficient(1) == initial.slope
  }

  // y2's rule leaves the coefficient of x free. With no value, y is just a multiple of y1.
  (basis, leading) = if initial.value.is_zero() {
    (found.first, initial.slope)
  } else {
    (found.second, initial.value)
  }

  start = Term { plain: Polynomial.constant(leading), logged: Polynomial.zero() }
  recipe = Recipe { rule: basis.solution.recipe.rule, start, free: initial.slope }
  solution = solve.follow(equation, basis.solution.exponent, recipe, Polynomial.zero(), found.order)
  is_multiple = initial.value.is_zero() or initial.slope.is_zero()
  end = if is_multiple { basis.ending } else { ending_of_sum(found, recipe, limit) }
  fitted = Fitted { initial, decided: Decided { solution, ending: end } }
  if not fitted.pass_check(equation, found) { panic("y failed its check, which is a bug") }

  fitted
}

// Where y ends, if it has some of both y1 and y2.
fn ending_of_sum(found: Outcome, recipe: Recipe, limit: Size) -> Ending {
  match (one_later(found.first.ending), found.second.ending) {
    (:at(one), :at(other)) if one != other => :at(one.max(other))
    (:at(_), :endless) | (:endless, :at(_)) => :endless

    // If y2's rule can reach y1's powers, their terms may cancel, so y's own have to be followed.
    // That rule has several links, since with just a lag of 1, y2 is 1 and the arms above decide.
    _ if recipe.rule.can_reach(Fraction(1)) => ending.of_plain(recipe, limit)

    // Otherwise they share no power, and y goes on as long as either does.
    (:endless, _) | (_, :endless) => :endless
    (:at(one) | :undecided(one), :at(other) | :undecided(other)) => :undecided(one.max(other))
    (:by_value, _) | (_, :by_value) => panic("there's no parameter")
  }
}

// y1 begins with x, so an index of its series is one less than y's for the same power.
fn one_later(of_first: Ending) -> Ending {
  match of_first {
    :at(last) => :at(last.add(Fraction(1)))
    :undecided(latest) => :undecided(latest.add(Fraction(1)))
    else => of_first
  }
}

// The terms of a solution at an ordinary point, with its leading power multiplied in.
pub fn multiplied_out(solution: Solution) -> Polynomial {
  solution.series.layer(0).raise(solution.exponent.to_int() else panic("an exponent is 0 or 1"))
}

// The report says how y1 and y2 start, and c1 and c2 rest on that, so it's checked as well.
pub fn Fitted.pass_check(self, equation: Equation, found: Outcome) -> Bool {
  @decided.solution.holds(equation, found.first.solution)
    and found.ends_as_said(@decided, equation)
    and starts_with(found, @decided, @initial.value, @initial.slope)
    and starts_with(found, found.first, Fraction(0), Fraction(1))
    and starts_with(found, found.second, Fraction(1), Fraction(0))
}

fn starts_with(found: Outcome, decided: Decided, value: Fraction, slope: Fraction) -> Bool {
  terms = multiplied_out(decided.solution)
  is_slope_cut_off =
    found.order == 0 and decided.solution.exponent.is_zero() and not found.is_complete(decided)
  terms.coefficient(0) == value and (is_slope_cut_off or terms.coefficient(1) == slope)
}
