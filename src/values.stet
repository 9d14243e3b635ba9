// Finds the values of the parameter at which a series ends, for a rule with one link. Each term is
// then a multiple of a single earlier one, so the series ends where that factor is first 0.
part proofs/values

import ./bivariate { Bivariate }
import ./ending
import ./fraction { Fraction }
import ./polynomial { Polynomial }
import ./quadratic
import ./rationals { Rational, whole }
import ./recurrence { Index, Rule }

pub type Values =
  | one(Fraction)
  | roots_of(Polynomial)  // It's a quadratic with a leading 1, whose roots aren't rational.
  | all_others

// The values for which the last term is at n.
pub data Entry { n: Size, values: Values }

pub spec fn Values.names(self, k: Rational) -> Bool { self is :one(value) and value.value() == k }

pub spec fn is_named(entries: [Entry], k: Rational) -> Bool {
  any entry in entries { entry.values.names(k) }
}

// The list has k at n, by name or among all the others.
pub spec fn is_listed(entries: [Entry], k: Rational, n: Int) -> Bool {
  any entry in entries {
    entry.n == n
      and (entry.values.names(k) or (entry.values is :all_others and not is_named(entries, k)))
  }
}

pub spec fn ends_plainly(rule: Rule, k: Rational, n: Int) -> Bool {
  not rule.is_blocked(k) and rule.ends_at(k, n)
}

// It has a rational value at n just when the series then has no logarithm and ends at n.
pub spec fn is_right(entries: [Entry], rule: Rule, order: Int) -> Bool {
  every k: Rational, at: Index {
    is_listed(entries, k, at.n) == (at.n <= order and ends_plainly(rule, k, at.n))
  }
}

// The factor that takes a(n) to the next term, on the right of the rule.
pub fn condition(rule: Rule) -> Bivariate {
  require rule.earlier.size == 1

  rule.earlier[0].factor.shift(Fraction(rule.span())).neg()
}

// Lists the values for each n up to the order.
pub fn list(rule: Rule, order: Size) -> List<Entry> {
  require rule.earlier.size == 1
  claim is_right(result, rule, order)

  var entries = List<Entry>(), n = 0

  // A series that reaches an n where the lead is 0 needs a logarithm there.
  while n <= order and (n == 0 or not rule.lead.at(Fraction(n)).is_zero()) {
    invariant is_listed_before(entries, rule, n)

    factor = rule.earlier[0].factor.at(Fraction(n + rule.span()))
    prove every k: Rational {
      is_named(entries, k)
        or if factor.value_at(k).is_zero() {
          ends_plainly(rule, k, n)
        } else {
          ending.reaches(rule, k, n + rule.span())
        }
    } by {
      if not is_named(entries, k) { ending.ends_or_goes_on(rule, k, n) }
    }

    if factor.is_zero() {
      // Every value that isn't named yet ends the series here, which completes the list.
      proof ends_with_others(entries, rule, n, order)
      return entries + [Entry { n, values: :all_others }]
    }

    add_new(edit entries, n, zeros(factor))
    n += rule.span()
  }

  proof ends_without_others(entries, rule, n, order)
  entries
}

// Leaves out what ended the series earlier, and the second of a double root.
fn add_new(edit entries: List<Entry>, n: Size, found: [Values]) {
  claim (old entries).is_prefix_of(entries)
  claim every k: Rational {
    is_named(entries, k) == (is_named(old entries, k) or any each in found { each.names(k) })
  }

  claim every entry in entries[(old entries).size..] {
    entry.n == n
      and found.has(entry.values)
      and every k: Rational { not (entry.values.names(k) and is_named(old entries, k)) }
  }

  for values in found {
    if not has(entries, values) { entries.push(Entry { n, values }) }
  }
}

fn has(entries: [Entry], values: Values) -> Bool {
  claim every k: Rational {
    if values.names(k) { result == is_named(entries, k) }
  }

  prove every entry in entries {
    if entry.values is :one(listed) and values is :one(value) {
      (listed == value) == (listed.value() == value.value())
    }
  } by {
    if entry.values is :one(listed) and values is :one(value) {
      fraction.equal_values_are_equal(listed, value)
    }
  }

  entries.any(each => each.values == values)
}

// The values at which a polynomial in the parameter is 0, in rising order.
fn zeros(polynomial: Polynomial) -> List<Values> {
  claim every k: Rational {
    polynomial.value_at(k).is_zero() == any each in result { each.names(k) }
  }

  claim every each in result { each is not :all_others }

  roots = quadratic.rational_roots(polynomial)
  if roots.is_empty() and polynomial.degree() == 2 {
    return [:roots_of(polynomial.div(polynomial.coefficient(2)))]
  }

  roots.map(root => Values.one(root))
}
