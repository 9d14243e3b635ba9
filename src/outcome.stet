// Decides where the two solutions end, and looks for a sum of them that does. This can take far
// longer than finding them, so it's a stage of its own.
import ./ending { Ending }
import ./equation { Equation }
import ./fraction { Fraction }
import ./polynomial { Polynomial }
import ./rationals { Rational }
import ./recurrence
import ./solve { Solution, Solutions }
import ./substitution
import ./values { Entry }
import ./walk { Recipe }

// A solution, and how much was decided about the end of its whole series.
pub data Decided {
  solution: Solution,
  ending: Ending,
  listed: List<Listed>? = none,  // This is empty if values were sought, and none was found.
}

// Values of the parameter that end a series. A single one comes with the whole solution for it.
pub data Listed { entry: Entry, solution: Solution? }

// Where values are to be listed, they're just those that end the series.
pub spec fn Decided.lists_its_values(self, order: Int) -> Bool {
  recipe = @solution.recipe
  if recipe.is_plain() and recipe.rule.earlier.size == 1 and not recipe.rule.has_no_parameter() {
    @listed is some(listed) and values.is_right(listed.map(each => each.entry), recipe.rule, order)
  } else {
    true
  }
}

// The solution y2 + multiple y1, where that ends though neither of them does.
pub data Combination { multiple: Fraction, decided: Decided }

pub data Outcome {
  order: Size,
  gap: Fraction,
  first: Decided,
  second: Decided,
  combination: Combination?,
}

// Returns true if the series ends within the order, so that none of it is cut off.
pub fn Outcome.is_complete(self, decided: Decided) -> Bool {
  decided.ending is :at(last) and not Fraction(@order).is_below(last)
}

// Returns true if nothing that's cut off is part of the solution, even through y1.
pub fn Outcome.is_exact(self, decided: Decided) -> Bool {
  @is_complete(decided) and (decided.solution.log_constant.is_zero() or @is_complete(@first))
}

pub fn decide(equation: Equation, found: Solutions, limit: Size) -> Outcome {
  proved require found.first.log_constant.is_zero()
    and every k: Rational { found.first.is_plain(k) }
  proved require every k: Rational {
    found.second.is_plain(k) or not found.second.log_constant.is_zero()
  }

  claim result.pass_check(equation)
  claim result.first.solution == found.first and result.second.solution == found.second

  // A series with no logarithm is said to end where it does, or to be endless if it is, unless the
  // answer lies past the limit.
  claim every k: Rational {
    if found.first.recipe.rule.has_no_parameter() {
      result.first.ending.is_true_of(found.first.recipe.rule, k, limit)
    }
  }

  claim every k: Rational {
    if found.second.recipe.rule.has_no_parameter() and found.second.log_constant.is_zero() {
      result.second.ending.is_true_of(found.second.recipe.rule, k, limit)
    }
  }

  claim result.first.lists_its_values(found.order) and result.second.lists_its_values(found.order)
  claim if result.second.ending is :undecided(latest) { latest.top() > limit }

  first = with_ending(equation, found.first, found.order, limit)
  second = with_ending(equation, found.second, found.order, limit)
  may_combine = found.meeting == :passed and first.ending == :endless and second.ending == :endless
  combination = if may_combine { combine(equation, found.second, found.order, limit) } else { none }
  outcome = Outcome { order: found.order, gap: found.gap(), first, second, combination }
  if not outcome.pass_check(equation) { panic("an ending failed its check, which is a bug") }

  outcome
}

fn with_ending(equation: Equation, solution: Solution, order: Size, limit: Size) -> Decided {
  claim result.solution == solution and result.lists_its_values(order)
  claim every k: Rational {
    if solution.log_constant.is_zero()
        and solution.is_plain(k)
        and solution.recipe.rule.has_no_parameter() {
      result.ending.is_true_of(solution.recipe.rule, k, limit)
    }
  }

  if solution.recipe.rule.has_parameter() { return by_value(equation, solution, order) }

  found = if solution.log_constant.is_zero() {
    ending.of_plain(solution.recipe, limit)
  } else {
    ending.of_logarithmic(solution.recipe, limit)
  }

  Decided { solution, ending: found }
}

// Nothing is listed for a rule with several links, or for a y2 that begins with its logarithm.
fn by_value(equation: Equation, solution: Solution, order: Size) -> Decided {
  claim result.solution == solution and result.lists_its_values(order)

  recipe = solution.recipe
  if recipe.rule.earlier.size != 1 or not recipe.start.logged.is_zero() {
    return Decided { solution, ending: :by_value }
  }

  entries = values.list(recipe.rule, order)
  always = entries.first_where(entry => entry.values == :all_others)
  listed = entries.map(entry => Listed {
    entry,
    solution: solution_for(entry, equation, solution.exponent),
  })

  Decided {
    solution,
    listed,
    ending: if always is some(entry) { :at(Fraction(entry.n)) } else { :by_value },
  }
}

// Solves the equation afresh with the value typed in, which is far quicker than putting it into
// each coefficient.
fn solution_for(entry: Entry, equation: Equation, exponent: Fraction) -> Solution? {
  :one(value) = entry.values else return none
  typed = equation.with_value(value)
  recipe = Recipe.plain(recurrence.derive(typed).for_exponent(exponent))
  solve.follow(typed, exponent, recipe, Polynomial.zero(), entry.n)
}

// y2 is known to be endless, so its stops are within the limit, and the sum is always decided.
fn combine(equation: Equation, second: Solution, order: Size, limit: Size) -> Combination? {
  multiple = try ending.only_multiple(second.recipe.rule)
  recipe = Recipe { ..second.recipe, free: multiple }
  sum = solve.follow(equation, second.exponent, recipe, Polynomial.zero(), order)
  decided = with_ending(equation, sum, order, limit)
  if decided.ending is :at(_) { Combination { multiple, decided } } else { none }
}

// `solve` has checked y1 and y2 as far as the order, which leaves the sum and the endings.
pub fn Outcome.pass_check(self, equation: Equation) -> Bool {
  if @combination is some(sum) {
    if not sum.decided.solution.holds(equation, @first.solution) { return false }
    if not @ends_as_said(sum.decided, equation) { return false }
  }

  @ends_as_said(@first, equation) and @ends_as_said(@second, equation)
}

pub fn Outcome.ends_as_said(self, decided: Decided, equation: Equation) -> Bool {
  if decided.listed is some(listed) and not listed.all(each => each.ends_as_said(equation)) {
    return false
  }

  if not @is_complete(decided) { return true }
  if decided.ending != :at(Fraction(max(decided.solution.series.degree(), 0))) { return false }

  not @is_exact(decided)
    or substitution.solves(equation, decided.solution.candidate(@first.solution))
}

fn Listed.ends_as_said(self, equation: Equation) -> Bool {
  :one(value) = @entry.values else return true
  solution = @solution else return false
  solution.series.degree() == @entry.n
    and substitution.solves(equation.with_value(value), solution.candidate(solution))
}
