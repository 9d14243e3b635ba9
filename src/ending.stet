// Decides whether a series ends, however far past the printed terms that may be.
import ./fraction { Fraction }
import ./quadratic
import ./recurrence { Rule }
import ./walk { Recipe, Walk }

// The only indexes at which a series can end, in rising order, with a double root twice.
// If a(k) is the last term, the rule at n = k + span has nothing else left in it, so the factor of
// its oldest link has to be 0 there.
fn stops(rule: Rule) -> List<Fraction> {
  oldest = rule.earlier.last() else return [Fraction(0)]
  quadratic.rational_roots(oldest.factor)
    .map(root => root.sub(Fraction(oldest.lag)))
    .filter(index => rule.can_reach(index))
}

// For a solution with no logarithm, returns the index of its last term, or none if it never ends.
pub fn of_plain(recipe: Recipe) -> Fraction? {
  candidates = stops(recipe.rule)

  // With one link, each term is a multiple of a single earlier one, so the first stop ends it.
  if recipe.rule.earlier.size <= 1 { return candidates.first() }

  last_chance = try candidates.last()
  var walk = Walk(recipe)
  while not walk.is_spent() {
    _ = walk.advance()
    if last_chance.is_below(Fraction(walk.last_nonzero)) { return none }
  }

  Fraction(walk.last_nonzero)
}
