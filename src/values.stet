// Finds the values of the parameter at which a series ends, for a rule with one link. Each term is
// then a multiple of a single earlier one, so the series ends where that factor is first 0.
import ./bivariate { Bivariate }
import ./fraction { Fraction }
import ./polynomial { Polynomial }
import ./quadratic
import ./recurrence { Rule }

pub type Values =
  | one(Fraction)
  | roots_of(Polynomial)  // It's a quadratic with a leading 1, whose roots aren't rational.
  | all_others

// The values for which the last term is at n.
pub data Entry { n: Size, values: Values }

// The factor that takes a(n) to the next term, on the right of the rule.
pub fn condition(rule: Rule) -> Bivariate {
  require rule.earlier.size == 1

  rule.earlier[0].factor.shift(Fraction(rule.span())).neg()
}

// Lists the values for each n up to the order.
pub fn list(rule: Rule, order: Size) -> List<Entry> {
  require rule.earlier.size == 1

  factor = condition(rule)
  var entries = List<Entry>(), n = 0

  // A series that reaches an n where the lead is 0 needs a logarithm there.
  while n <= order and (n == 0 or not rule.lead.at(Fraction(n)).is_zero()) {
    for values in zeros(factor.at(Fraction(n))) {
      if not entries.any(each => each.values == values) { entries.push(Entry { n, values }) }
      if values == :all_others { return entries }
    }

    n += rule.span()
  }

  entries
}

// The values at which a polynomial in the parameter is 0, in rising order.
fn zeros(polynomial: Polynomial) -> List<Values> {
  if polynomial.is_zero() { return [:all_others] }

  roots = quadratic.rational_roots(polynomial)
  if roots.is_empty() and polynomial.degree() == 2 {
    return [:roots_of(polynomial.div(polynomial.coefficient(2)))]
  }

  roots.map(root => Values.one(root))
}
