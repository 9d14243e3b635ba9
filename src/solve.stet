// Finds two independent solutions around 0 as far as the order, and checks them by substitution.
part proofs/solve

import ./bivariate { Bivariate }
import ./ending
import ./equation { Equation }
import ./fraction { Fraction }
import ./polynomial { Polynomial }
import ./quadratic { Pair }
import ./rationals { Rational, whole }
import ./recurrence { Index, Rule }
import ./substitution { Candidate }
import ./walk { Recipe, Step, Walk }

// The solution log_constant y1 ln x + x^exponent series, as far as the order that was asked for.
pub data Solution {
  exponent: Fraction,
  series: Bivariate,
  log_constant: Polynomial,   // It's a polynomial in the parameter.
  cancels_through: Fraction,  // Substituting it leaves no term in this power of x or below.
  recipe: Recipe,
  steps: List<Step>,
}

// It has no logarithm, and is the series that its rule gives from a(0) = 1.
pub spec fn Solution.is_plain(self, k: Rational) -> Bool {
  @log_constant.value_at(k).is_zero() and @recipe.is_plain() and not @recipe.rule.is_blocked(k)
}

// What becomes of the smaller exponent's recurrence at n = r1 - r2, where its lead is 0.
pub type Meeting =
  | never_met      // The gap isn't whole.
  | at_start       // The exponents are equal, which needs a logarithm.
  | passed         // It reads 0 = 0.
  | blocked(Step)  // It can't hold without a logarithm, except where the step's constant is 0.

pub spec fn Meeting.is_true_of(self, rule: Rule, k: Rational, gap: Rational) -> Bool {
  match self {
    :never_met => gap.bottom != 1 and not rule.is_blocked(k)
    :at_start => gap.is_zero() and not rule.is_blocked(k)
    :passed => gap.bottom == 1 and gap.top > 0 and not rule.is_blocked(k)
    :blocked(step) => gap.bottom == 1
      and (rule.is_blocked(k) or not rule.has_no_parameter())
      and rule.is_blocked(k) == rule.is_blocked_at(k, gap.top)
      and step.is_at(rule, k, gap.top)
  }
}

pub data Solutions { order: Size, meeting: Meeting, first: Solution, second: Solution }

pub spec fn Solutions.gap_value(self) -> Rational {
  @first.exponent.value().sub(@second.exponent.value())
}

pub fn Solutions.gap(self) -> Fraction { @first.exponent.sub(@second.exponent) }

// Returns none if the point is singular, and whether y2 needs a logarithm is settled only past the
// limit.
pub fn solve(equation: Equation, exponents: Pair, order: Size, limit: Size) -> Solutions? {
  proved require equation.classify() != :irregular_singular
  proved require equation.has_exponents(exponents.larger.value(), exponents.smaller.value())
  claim if result is some(found) { found.pass_check(equation) }
  claim if result is some(found) {
    equation.has_exponents(found.first.exponent.value(), found.second.exponent.value())
      and every k: Rational {
        found.meeting.is_true_of(found.second.recipe.rule, k, found.gap_value())
      }
  }

  // There's a logarithm if the exponents are equal or y2's recurrence is blocked, and only then.
  claim every k: Rational {
    if result is some(found) {
      found.first.is_plain(k)
        and found.second.is_plain(k) == found.second.log_constant.value_at(k).is_zero()
        and found.second.log_constant.value_at(k).is_zero()
          != (found.gap_value().is_zero() or found.second.recipe.rule.is_blocked(k))
    }
  }

  // Only a y2 that begins with its logarithm starts otherwise than a plain series does.
  claim if result is some(found) {
    found.second.recipe.is_plain() != found.gap_value().is_zero()
  }

  claim if result is some(found) and found.meeting is :blocked(step) {
    found.second.log_constant == step.term.logged
  }

  claim if equation.classify() == :ordinary {
    result is some(found) and found.second.log_constant.is_zero()
  }

  // The logarithm is left open only if the gap is whole and past the limit, and y2 doesn't end
  // within it.
  spec exponent_gap = exponents.larger.value().sub(exponents.smaller.value())
  claim if result is none { exponent_gap.bottom == 1 and exponent_gap.top > limit }
  claim every k: Rational {
    of_second = recurrence.derive(equation).for_exponent(exponents.smaller)
    if result is none and of_second.has_no_parameter() { not of_second.ends_by(k, limit) }
  }

  // `derive` isn't proved, so what the claims need of its rule is checked.
  rule = recurrence.derive(equation)
  if quadratic.solve(rule.lead) != :rational(exponents) { panic("the lead is 0 at the exponents") }

  first_recipe = Recipe.plain(rule.for_exponent(exponents.larger))
  second_rule = rule.for_exponent(exponents.smaller)
  gap = exponents.gap()
  proof roots_move(
    rule,
    first_recipe.rule,
    second_rule,
    exponents.larger.value(),
    exponents.smaller.value(),
  )

  // An ordinary point's gap is 1, and that step is taken whatever the limit.
  is_ordinary = equation.classify() == :ordinary
  prove if is_ordinary { gap.value() == whole(1) } by {
    equation.ordinary_exponents()
    rationals.takes_nothing(whole(1))
  }

  meeting = try meet(second_rule, gap, if is_ordinary { max(limit, 1) } else { limit })
  (second_recipe, log_constant) = match meeting {
    :never_met | :passed => (Recipe.plain(second_rule), Polynomial.zero())
    :at_start => (Recipe.logarithmic(second_rule), Polynomial.constant(Fraction(1)))
    :blocked(step) => (Recipe.plain(second_rule), step.term.logged)
  }

  first = follow(equation, exponents.larger, first_recipe, Polynomial.zero(), order)
  second = follow(equation, exponents.smaller, second_recipe, log_constant, order)
  solutions = Solutions { order, meeting, first, second }
  if not solutions.pass_check(equation) { panic("a solution failed its check, which is a bug") }

  solutions
}

// This may follow the rule to a gap within the limit, however few terms were asked for.
fn meet(rule: Rule, gap: Fraction, limit: Size) -> Meeting? {
  proved require rule.has_lead_roots(whole(0), gap.value()) and gap.top() >= 0
  claim every k: Rational {
    if result is some(meeting) { meeting.is_true_of(rule, k, gap.value()) }
  }

  claim if result is none { gap.bottom() == 1 and gap.top() > limit }
  claim every k: Rational {
    if result is none and rule.has_no_parameter() { not rule.ends_by(k, limit) }
  }

  claim before Walk.advance(walker) { walker.n < limit + rule.span() }

  prove every k: Rational, at: Index {
    if rule.is_blocked_at(k, at.n) { at.n > 0 and gap.value() == whole(at.n) }
  }

  if gap.is_zero() { return :at_start }
  if not gap.is_whole() { return :never_met }
  if not ending.may_reach(rule, gap) { return :passed }

  if Fraction(limit).is_below(gap) {
    return if ending.end_within(Recipe.plain(rule), limit) is none { none } else { :passed }
  }

  var walk = Walk(Recipe.plain(rule))
  while not walk.is_spent() {
    invariant walk.rule == rule and walk.n < gap.top()
    invariant every k: Rational { walk.is_plain(k) }

    step = walk.advance()
    if step.row.lead.is_zero() {
      return if step.term.logged.is_zero() { :passed } else { :blocked(step) }
    }
  }

  :passed
}

pub fn follow(
  equation: Equation,
  exponent: Fraction,
  recipe: Recipe,
  log_constant: Polynomial,
  order: Size,
) -> Solution {
  claim result.exponent == exponent
    and result.log_constant == log_constant
    and result.recipe == recipe

  steps = recipe.steps(order)
  Solution {
    exponent,
    series: Bivariate.of_coefficients([recipe.start.plain] + steps.map(step => step.term.plain)),
    log_constant,
    cancels_through: exponent.add(Fraction(order + recurrence.power_offset(equation))),
    recipe,
    steps,
  }
}

pub fn Solutions.pass_check(self, equation: Equation) -> Bool {
  if equation.classify() == :ordinary and not @second.log_constant.is_zero() { return false }

  @are_independent() and @first.holds(equation, @first) and @second.holds(equation, @first)
}

// Nonzero solutions are independent if they begin with different powers, or just one has ln x.
fn Solutions.are_independent(self) -> Bool {
  if @first.series.lowest_power() != 0 or not @first.log_constant.is_zero() { return false }
  if not @second.log_constant.is_zero() { return @gap().is_natural() }

  @second.series.lowest_power() == 0 and not @gap().is_zero()
}

pub fn Solution.holds(self, equation: Equation, y1: Solution) -> Bool {
  is_rule_of(equation, @exponent, @recipe.rule)
    and substitution.cancels_through(equation, @candidate(y1), @cancels_through)
}

// The function that's printed, with y1's series put in.
pub fn Solution.candidate(self, y1: Solution) -> Candidate {
  var logged = Bivariate.zero()
  if not @log_constant.is_zero() {
    gap = y1.exponent.sub(@exponent).to_int() else panic("a walk counted up to the logarithm")
    logged = y1.series.scale(@log_constant).raise(gap)
  }

  Candidate { exponent: @exponent, plain: @series, logged }
}

// What's decided past the order rests on the whole rule, though the printed terms may use only a
// part of it. Each factor is at most a quadratic, so it's right if it's right for three powers.
fn is_rule_of(equation: Equation, exponent: Fraction, rule: Rule) -> Bool {
  links = rule.links()
  if links.any(link => link.factor.degree() > 2) { return false }

  for n in 0..3 {
    var added = List.filled(rule.span() + 1, Polynomial.zero())
    for link in links { added[link.lag] = link.factor.at(Fraction(n + link.lag)) }
    left = substitution.left_by_power(equation, exponent.add(Fraction(n)))
    if left != Bivariate.of_coefficients(added).raise(equation.zero_order()) { return false }
  }

  true
}
