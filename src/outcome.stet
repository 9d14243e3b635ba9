// Decides where the two solutions end, and looks for a sum of them that does. This can take far
// longer than finding them, so it's a stage of its own.
import ./ending
import ./equation { Equation }
import ./fraction { Fraction }
import ./solve { Solution, Solutions }
import ./substitution
import ./walk { Recipe }

// A solution, and the index at which its whole series ends, which is none if it never does.
pub data Decided { solution: Solution, last: Fraction? }

// The solution y2 + multiple y1, where that ends though neither of them does.
pub data Combination { multiple: Fraction, decided: Decided }

pub data Outcome { order: Size, first: Decided, second: Decided, combination: Combination? }

// Returns true if the series ends within the order, so that none of it is cut off.
pub fn Outcome.is_complete(self, decided: Decided) -> Bool {
  decided.last is some(last) and not Fraction(@order).is_below(last)
}

// Returns true if nothing that's cut off is part of the solution, even through y1.
pub fn Outcome.is_exact(self, decided: Decided) -> Bool {
  @is_complete(decided) and (decided.solution.log_constant.is_zero() or @is_complete(@first))
}

pub fn decide(equation: Equation, found: Solutions) -> Outcome {
  proved require found.first.is_plain()
  proved require found.second.is_plain() or not found.second.log_constant.value().is_zero()
  claim result.pass_check(equation)
  claim result.first.solution == found.first and result.second.solution == found.second

  // A series with no logarithm is said to end where it does, or else to be endless.
  claim found.first.recipe.rule.has_ending(result.first.last)
  claim if found.second.log_constant.value().is_zero() {
    found.second.recipe.rule.has_ending(result.second.last)
  }

  first = with_ending(found.first)
  second = with_ending(found.second)
  may_combine = found.meeting == :passed and first.last is none and second.last is none
  combination = if may_combine { combine(equation, found.second, found.order) } else { none }
  outcome = Outcome { order: found.order, first, second, combination }
  if not outcome.pass_check(equation) { panic("an ending failed its check, which is a bug") }

  outcome
}

fn with_ending(solution: Solution) -> Decided {
  claim result.solution == solution
  claim if solution.is_plain() { solution.recipe.rule.has_ending(result.last) }

  last = if solution.log_constant.is_zero() {
    ending.of_plain(solution.recipe)
  } else {
    ending.of_logarithmic(solution.recipe)
  }

  Decided { solution, last }
}

fn combine(equation: Equation, second: Solution, order: Size) -> Combination? {
  multiple = try ending.only_multiple(second.recipe.rule)
  recipe = Recipe { ..second.recipe, free: multiple }
  decided = with_ending(solve.follow(equation, second.exponent, recipe, Fraction(0), order))
  if decided.last is none { none } else { Combination { multiple, decided } }
}

// `solve` has checked y1 and y2 as far as the order, which leaves the sum and the endings.
pub fn Outcome.pass_check(self, equation: Equation) -> Bool {
  if @combination is some(sum) {
    if not sum.decided.solution.holds(equation, @first.solution) { return false }
    if not @ends_as_said(sum.decided, equation) { return false }
  }

  @ends_as_said(@first, equation) and @ends_as_said(@second, equation)
}

fn Outcome.ends_as_said(self, decided: Decided, equation: Equation) -> Bool {
  if not @is_complete(decided) { return true }
  if decided.last != Fraction(max(decided.solution.series.degree(), 0)) { return false }

  not @is_exact(decided)
    or substitution.solves(equation, decided.solution.candidate(@first.solution))
}
