// Decides whether a series ends, which may be far past the printed terms. A rule is followed only
// to find and confirm an end at an index up to a limit.
part proofs/ending

import ./fraction { Fraction }
import ./polynomial { Polynomial }
import ./quadratic
import ./rationals { Rational, whole }
import ./recurrence { Index, Rule }
import ./walk { Recipe, Walk }

pub type Ending =
  | at(Fraction)  // This is the index of its last term.
  | endless
  | undecided(Fraction)  // It could end as late as this index, which is past the limit.
  | by_value             // That's left to the parameter's value.

// It's true of the rule's plain series. That's left undecided only if the rule has several links
// and a stop past the limit, and the series doesn't end within the limit.
pub spec fn Ending.is_true_of(self, rule: Rule, k: Rational, limit: Int) -> Bool {
  match self {
    :at(last) => rule.has_ending(k, last)
    :endless => rule.has_ending(k, none)
    :undecided(latest) => rule.earlier.size > 1
      and latest.bottom() == 1
      and latest.top() > limit
      and is_stop(rule, k, latest.top())
      and every at: Index { not rule.ends_at(k, at.n) or limit < at.n <= latest.top() }
    :by_value => not rule.has_no_parameter()
  }
}

// The only indexes at which a series can end, in rising order, with a double root twice.
// If a(m) is the last term, the rule at n = m + span has nothing else left in it, so the factor of
// its oldest link has to be 0 there. With a parameter, these are where it's 0 for every value.
fn stops(rule: Rule) -> List<Fraction> {
  claim every stop in result { stop.bottom() == 1 and stop.top() >= 0 }
  claim result.size <= 2 and every stop in result {
    result[0].top() <= stop.top() <= result[result.size - 1].top()
  }

  claim every k: Rational, at: Index {
    if rule.has_no_parameter() and is_stop(rule, k, at.n) and not rule.term(k, at.n).is_zero() {
      any stop in result { stop.top() == at.n }
    }
  } by {
    if rule.earlier.is_empty() {
      rule.adds_nothing(k, at.n, 0, 0)
      rule.term_facts(k, at.n)
    }
  }

  claim every k: Rational {
    every stop in result { is_stop(rule, k, stop.top()) }
  }

  claim if rule.earlier.size == 1 {
    every stop in result { stop.top() % rule.span() == 0 }
  }

  claim every k: Rational, at: Index {
    if rule.earlier.size == 1 and rule.has_no_parameter() {
      (is_stop(rule, k, at.n) and at.n >= 0 and at.n % rule.span() == 0)
        == any stop in result { stop.top() == at.n }
    }
  }

  oldest = rule.earlier.last() else return [Fraction(0)]
  roots = quadratic.fixed_roots(oldest.factor)
  indexes = roots.map(root => root.sub(Fraction(oldest.lag)))
  prove every i, index in indexes { index.value() == roots[i].value().sub(whole(oldest.lag)) }
  proof roots_become_indexes(roots, indexes, oldest.lag)
  indexes.filter(index => rule.can_reach(index))
}

// With one link, each term is a multiple of a single earlier one, so the first stop ends a series
// and there's no need to walk to it.
fn stops_decide(rule: Rule) -> Bool { rule.earlier.size == 1 }

// Returns false if the plain series is sure to put nothing on the rule's right side at this index.
pub fn may_reach(rule: Rule, index: Fraction) -> Bool {
  claim every k: Rational {
    if not result and index.bottom() == 1 { rule.right_side(k, index.top()).is_zero() }
  }

  if not rule.can_reach(index) { return false }
  if stops_decide(rule) and stops(rule).first() is some(stop) and stop.is_below(index) {
    prove every k: Rational { rule.right_side(k, index.top()).is_zero() } by {
      nothing_passes(rule, k, stop.top(), index.top())
    }

    return false
  }

  true
}

// The index at which y1 starts, in the rule for either exponent.
fn gap_of(rule: Rule) -> Fraction {
  quadratic.rational_roots(rule.lead).last() else panic("an exponent's rule has a root at 0")
}

// For a solution with no logarithm and no parameter.
pub fn of_plain(recipe: Recipe, limit: Size) -> Ending {
  claim every k: Rational {
    if recipe.is_plain() and recipe.rule.has_no_parameter() and not recipe.rule.is_blocked(k) {
      result.is_true_of(recipe.rule, k, limit)
    }
  } by {
    ends_only_at_stops(recipe.rule, k)
  }

  // The index that's named doesn't depend on the limit, so a limit that large decides it.
  claim if result is :undecided(latest) {
    stops(recipe.rule).last() == latest and latest.top() > limit
  }

  candidates = stops(recipe.rule)
  if stops_decide(recipe.rule) {
    prove every k: Rational {
      if recipe.rule.has_no_parameter() and not recipe.rule.is_blocked(k) and candidates.size > 0 {
        recipe.rule.ends_at(k, candidates[0].top())
      }
    } by {
      if recipe.rule.has_no_parameter() and not recipe.rule.is_blocked(k) and candidates.size > 0 {
        first_stop_ends(recipe.rule, k, candidates[0].top())
      }
    }

    return if candidates.first() is some(stop) { :at(stop) } else { :endless }
  }

  if end_within(recipe, limit) is some(last) { return :at(last) }

  latest = candidates.last() else return :endless
  if Fraction(limit).is_below(latest) { :undecided(latest) } else { :endless }
}

// The recipe gives its rule's plain series, at least as far as the limit.
spec fn is_plain_within(recipe: Recipe, k: Rational, limit: Int) -> Bool {
  recipe.is_plain() and every at: Index { at.n > limit or not recipe.rule.is_blocked_at(k, at.n) }
}

// Returns the index of a series' last term, if it has no logarithm and ends within the limit. With
// a parameter, that has to be so for every value.
pub fn end_within(recipe: Recipe, limit: Size) -> Fraction? {
  spec rule = recipe.rule
  claim every k: Rational {
    if is_plain_within(recipe, k, limit) and result is some(last) {
      not rule.is_blocked(k) and if rule.has_no_parameter() { rule.has_ending(k, last) }
    }
  }

  claim every k: Rational {
    if is_plain_within(recipe, k, limit) and rule.has_no_parameter() and result is none {
      not rule.ends_by(k, limit)
    }
  } by {
    ends_only_at_stops(rule, k)
  }

  claim before Walk.advance(walker) { walker.n < limit + recipe.rule.span() }

  last_chance = try stops(recipe.rule).last_where(stop => not Fraction(limit).is_below(stop))

  // A logarithm that starts past the limit counts as a term, so it isn't taken for an end.
  var walk = Walk(recipe)
  while not walk.is_spent() {
    invariant walk.rule == rule and walk.last_nonzero <= limit
    invariant every k: Rational {
      if is_plain_within(recipe, k, limit) { walk.is_plain(k) }
    }

    invariant every k: Rational, at: Index {
      not is_plain_within(recipe, k, limit) or at.n > walk.n or not rule.is_blocked_at(k, at.n)
    }

    _ = walk.advance()
    if last_chance.is_below(Fraction(walk.last_nonzero)) { return none }
  }

  Fraction(walk.last_nonzero)
}

// For a solution C y1 ln x + x^r g, decides where g ends, which is at 0 if it has no term.
//
// g can end though y1 doesn't, as in e^x ln x. Then y1 keeps feeding the rule, so a span of zeros
// isn't enough, but four are. Let K be the larger of the gap and the last stop. The equation for g
// and its derivative are linear in y1 and y1', with a determinant D of degree at most 2 span.
// - If D is 0, y1 ln x is itself a solution, so g is 0.
// - Otherwise, if g ends, Cramer's rule makes y1 a rational function, and comparing the highest
//   powers shows that g ends by the last stop. And if g is 0 from there to K + 4 span, Cramer's
//   rule gives a rational function that meets both equations up to a polynomial of at most that
//   degree, all of whose terms are 0. So that function is y1, and g has ended.
pub fn of_logarithmic(recipe: Recipe, limit: Size) -> Ending {
  claim if result is :undecided(latest) {
    stops(recipe.rule).last() == latest and latest.top() > limit
  }

  rule = recipe.rule
  candidates = stops(rule)
  gap = gap_of(rule)

  // With one link, y1 ends at the first stop, and g goes on to the second. At a double stop past
  // the gap, g's term is C times y1's times a sum of negative numbers, so it isn't 0. At the gap
  // it's chosen as 0, so g ends with the term before.
  if stops_decide(rule) and not candidates.is_empty() {
    second_stop = candidates.get(1) else return :endless
    if gap.is_below(second_stop) { return :at(second_stop) }

    return :at(gap.sub(Fraction(rule.span())).max(Fraction(0)))
  }

  // Even an early end is only confirmed past the last stop.
  last_chance = candidates.last() else Fraction(0)
  if Fraction(limit).is_below(last_chance) { return :undecided(last_chance) }

  enough = last_chance.max(gap).add(Fraction(4 * rule.span()))
  var walk = Walk(recipe), last = Fraction(0)
  while Fraction(walk.n).is_below(enough) {
    if not walk.advance().term.plain.is_zero() { last = Fraction(walk.n) }
    if last_chance.is_below(last) { return :endless }
  }

  :at(last)
}

// When y1 and y2 are both endless and have no logarithm, y2 + c y1 may still end. Given y2's rule,
// this returns the only c for which it could. Taking c for the free coefficient gives that sum.
// The rule has no parameter.
pub fn only_multiple(rule: Rule) -> Fraction? {
  gap = gap_of(rule)
  last_chance = try stops(rule).last()
  if not rule.can_reach(gap) or last_chance.is_below(gap) { return none }

  var alone = Walk(Recipe.plain(rule))
  var with_first = Walk(Recipe { ..Recipe.plain(rule), free: Fraction(1) })

  // The first term of y1 past the last stop has to be canceled. There is one, as y1 is endless.
  loop {
    of_second = alone.advance().term.plain.coefficient(0)
    of_first = with_first.advance().term.plain.coefficient(0).sub(of_second)
    if last_chance.is_below(Fraction(alone.n)) and not of_first.is_zero() {
      return of_second.div(of_first).neg()
    }
  }
}
