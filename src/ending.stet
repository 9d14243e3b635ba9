// Decides whether a series ends, which may be far past the printed terms. A rule is followed only
// to find and confirm an end at an index up to a limit.
part proofs/ending

import ./fraction { Fraction }
import ./polynomial { Polynomial }
import ./quadratic
import ./rationals { Rational, whole }
import ./recurrence { Index, Rule }
import ./walk { Recipe, Walk }

pub type Ending =
  | at(Fraction)  // This is the index of its last term.
  | endless
  | undecided(Fraction)  // It could end as late as this index, which is past the limit.

// It's true of the rule's plain series. That's left undecided only if the rule has several links
// and a stop past the limit, and the series doesn't end within the limit.
pub spec fn Ending.is_true_of(self, rule: Rule, limit: Int) -> Bool {
  match self {
    :at(last) => rule.has_ending(last)
    :endless => rule.has_ending(none)
    :undecided(latest) => rule.earlier.size > 1
      and latest.bottom() == 1
      and latest.top() > limit
      and is_stop(rule, latest.top())
      and every at: Index { not rule.ends_at(at.n) or limit < at.n <= latest.top() }
  }
}

// The only indexes at which a series can end, in rising order, with a double root twice.
// If a(k) is the last term, the rule at n = k + span has nothing else left in it, so the factor of
// its oldest link has to be 0 there.
fn stops(rule: Rule) -> List<Fraction> {
  claim every stop in result { stop.bottom() == 1 and stop.top() >= 0 }
  claim result.size <= 2 and every stop in result {
    result[0].top() <= stop.top() <= result[result.size - 1].top()
  }

  claim every at: Index {
    if is_stop(rule, at.n) and not rule.term(at.n).is_zero() {
      any stop in result { stop.top() == at.n }
    }
  } by {
    if rule.earlier.is_empty() {
      rule.adds_nothing(at.n, 0, 0)
      rule.term_facts(at.n)
    }
  }

  claim if rule.earlier.size == 1 {
    every at: Index {
      (is_stop(rule, at.n) and at.n >= 0 and at.n % rule.span() == 0)
        == any stop in result { stop.top() == at.n }
    }
  }

  oldest = rule.earlier.last() else return [Fraction(0)]
  roots = quadratic.rational_roots(oldest.factor)
  indexes = roots.map(root => root.sub(Fraction(oldest.lag)))
  prove every i, index in indexes { index.value() == roots[i].value().sub(whole(oldest.lag)) }
  proof moved_back(oldest.factor, roots, indexes, oldest.lag)
  indexes.filter(index => rule.can_reach(index))
}

// With one link, each term is a multiple of a single earlier one, so the first stop ends a series
// and there's no need to walk to it.
fn stops_decide(rule: Rule) -> Bool { rule.earlier.size == 1 }

// Returns false if the plain series is sure to put nothing on the rule's right side at this index.
pub fn may_reach(rule: Rule, index: Fraction) -> Bool {
  claim if not result and index.bottom() == 1 { rule.right_side(index.top()).is_zero() }

  if not rule.can_reach(index) { return false }
  if stops_decide(rule) and stops(rule).first() is some(stop) and stop.is_below(index) {
    proof nothing_passes(rule, stop.top(), index.top())
    return false
  }

  true
}

// The index at which y1 starts, in the rule for either exponent.
fn gap_of(rule: Rule) -> Fraction {
  quadratic.rational_roots(rule.lead).last() else panic("an exponent's rule has a root at 0")
}

// For a solution with no logarithm.
pub fn of_plain(recipe: Recipe, limit: Size) -> Ending {
  spec is_plain = recipe.is_plain() and not recipe.rule.is_blocked()
  claim if is_plain { result.is_true_of(recipe.rule, limit) }

  // The index that's named doesn't depend on the limit, so a limit that large decides it.
  claim if result is :undecided(latest) {
    stops(recipe.rule).last() == latest and latest.top() > limit
  }

  candidates = stops(recipe.rule)
  proof ends_only_at_stops(recipe.rule)

  if stops_decide(recipe.rule) {
    proof if is_plain and candidates.size > 0 { first_stop_ends(recipe.rule, candidates[0].top()) }
    return if candidates.first() is some(stop) { :at(stop) } else { :endless }
  }

  if end_within(recipe, limit) is some(last) { return :at(last) }

  latest = candidates.last() else return :endless
  if Fraction(limit).is_below(latest) { :undecided(latest) } else { :endless }
}

// Returns the index of a series' last term, if it has no logarithm and ends within the limit.
pub fn end_within(recipe: Recipe, limit: Size) -> Fraction? {
  spec rule = recipe.rule
  spec is_plain = recipe.is_plain()
    and every at: Index { at.n > limit or not rule.is_blocked_at(at.n) }
  claim if is_plain and result is some(last) { rule.has_ending(last) and not rule.is_blocked() }
  claim if is_plain and result is none { not rule.ends_by(limit) }
  claim before Walk.advance(walker) { walker.n < limit + recipe.rule.span() }

  proof ends_only_at_stops(rule)
  last_chance = try stops(recipe.rule).last_where(stop => not Fraction(limit).is_below(stop))
  prove every at: Index {
    if not rule.is_blocked() and rule.ends_at(at.n) and at.n <= limit { at.n <= last_chance.top() }
  }

  // A logarithm that starts past the limit counts as a term, so it isn't taken for an end.
  var walk = Walk(recipe)
  while not walk.is_spent() {
    invariant walk.rule == rule and if is_plain { walk.is_plain() }
    invariant walk.last_nonzero <= limit
    invariant every at: Index {
      not is_plain or at.n > walk.n or not rule.is_blocked_at(at.n)
    }

    _ = walk.advance()
    prove if is_plain and not rule.is_blocked() {
      not rule.term(Index { n: walk.last_nonzero }.n).is_zero()
    }

    if last_chance.is_below(Fraction(walk.last_nonzero)) { return none }
  }

  Fraction(walk.last_nonzero)
}

// For a solution C y1 ln x + x^r g, decides where g ends, which is at 0 if it has no term.
//
// g can end though y1 doesn't, as in e^x ln x. Then y1 keeps feeding the rule, so a span of zeros
// isn't enough, but four are. Let K be the larger of the gap and the last stop. The equation for g
// and its derivative are linear in y1 and y1', with a determinant D of degree at most 2 span.
// - If D is 0, y1 ln x is itself a solution, so g is 0.
// - Otherwise, if g ends, Cramer's rule makes y1 a rational function, and comparing the highest
//   powers shows that g ends by the last stop. And if g is 0 from there to K + 4 span, Cramer's
//   rule gives a rational function that meets both equations up to a polynomial of at most that
//   degree, all of whose terms are 0. So that function is y1, and g has ended.
pub fn of_logarithmic(recipe: Recipe, limit: Size) -> Ending {
  claim if result is :undecided(latest) {
    stops(recipe.rule).last() == latest and latest.top() > limit
  }

  rule = recipe.rule
  candidates = stops(rule)
  gap = gap_of(rule)

  // With one link, y1 ends at the first stop, and g goes on to the second. At a double stop past
  // the gap, g's term is C times y1's times a sum of negative numbers, so it isn't 0. At the gap
  // it's chosen as 0, so g ends with the term before.
  if stops_decide(rule) and not candidates.is_empty() {
    second_stop = candidates.get(1) else return :endless
    if gap.is_below(second_stop) { return :at(second_stop) }

    return :at(gap.sub(Fraction(rule.span())).max(Fraction(0)))
  }

  // Even an early end is only confirmed past the last stop.
  last_chance = candidates.last() else Fraction(0)
  if Fraction(limit).is_below(last_chance) { return :undecided(last_chance) }

  enough = last_chance.max(gap).add(Fraction(4 * rule.span()))
  var walk = Walk(recipe), last = Fraction(0)
  while Fraction(walk.n).is_below(enough) {
    if not walk.advance().term.plain.is_zero() { last = Fraction(walk.n) }
    if last_chance.is_below(last) { return :endless }
  }

  :at(last)
}

// When y1 and y2 are both endless and have no logarithm, y2 + c y1 may still end. Given y2's rule,
// this returns the only c for which it could. Taking c for the free coefficient gives that sum.
pub fn only_multiple(rule: Rule) -> Fraction? {
  gap = gap_of(rule)
  last_chance = try stops(rule).last()
  if not rule.can_reach(gap) or last_chance.is_below(gap) { return none }

  var alone = Walk(Recipe.plain(rule))
  var with_first = Walk(Recipe { ..Recipe.plain(rule), free: Fraction(1) })

  // The first term of y1 past the last stop has to be canceled. There is one, as y1 is endless.
  loop {
    of_second = alone.advance().term.plain
    of_first = with_first.advance().term.plain.sub(of_second)
    if last_chance.is_below(Fraction(alone.n)) and not of_first.is_zero() {
      return of_second.div(of_first).neg()
    }
  }
}
