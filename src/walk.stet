// Follows a rule one coefficient at a time, and starts a logarithm if the rule forces one.
//
// A solution is the sum of (plain(n) + logged(n) ln x) x^(n + r). Since x^s ln x is the derivative
// of x^s in s, the terms with ln x follow the rule, and they add its derivative to the rest:
//
//   rule(logged) = 0
//   rule(plain) + rule'(logged) = 0
import ./fraction { Fraction }
import ./rationals
import ./recurrence { Rule }

pub data Term { plain: Fraction, logged: Fraction }

pub fn Term.is_zero(self) -> Bool { @plain.is_zero() and @logged.is_zero() }

// The two equations at one n, once the earlier coefficients have been put in:
//
//   lead logged(n) = logged_right
//   lead plain(n) + slope logged(n) = plain_right
pub data Row { lead: Fraction, slope: Fraction, plain_right: Fraction, logged_right: Fraction }

// Where the lead is 0, the row says nothing about plain(n), which is then `free`.
pub fn Row.solve(self, free: Fraction) -> Term {
  // After n = 0, the lead is 0 only at the larger of two different exponents.
  require not @lead.is_zero() or (not @slope.is_zero() and @logged_right.is_zero())

  // A logarithm starts if the row reads "0 times plain(n) = something else", and only then.
  claim if @logged_right.is_zero() {
    (not result.logged.is_zero()) == (@lead.is_zero() and not @plain_right.is_zero())
  } by {
    if @lead.is_zero() {
      rationals.divide(@plain_right.value(), @slope.value())
    } else {
      rationals.divide(@logged_right.value(), @lead.value())
    }
  }

  if @lead.is_zero() {
    return Term { plain: free, logged: @plain_right.div(@slope) }
  }

  logged = @logged_right.div(@lead)
  Term { plain: @plain_right.sub(@slope.mul(logged)).div(@lead), logged }
}

// A term, and the row that gave it.
pub data Step { row: Row, term: Term }

// All that's needed to produce a solution: its rule in n, its term for n = 0, and what to choose
// for a later coefficient that the rule leaves free.
pub data Recipe { rule: Rule, start: Term, free: Fraction }

pub fn Recipe.plain(rule: Rule) -> Recipe {
  Recipe { rule, start: Term { plain: Fraction(1), logged: Fraction(0) }, free: Fraction(0) }
}

// For the second solution when the exponents are equal, which begins with x^r ln x.
pub fn Recipe.logarithmic(rule: Rule) -> Recipe {
  Recipe { rule, start: Term { plain: Fraction(0), logged: Fraction(1) }, free: Fraction(0) }
}

// It keeps only the terms that the rule can still reach, since it may go far past what's printed.
pub type Walk {
  rule: Rule,
  derivative: Rule,
  free: Fraction,
  recent: Deque<Term>,   // The newest is first.
  pub readonly n: Size,  // The index of the newest term.
  pub readonly last_nonzero: Size,
}

pub fn Walk.new(recipe: Recipe) -> Walk {
  var recent = Deque<Term>()
  recent.push_front(recipe.start)
  rule = recipe.rule
  Walk { rule, derivative: rule.derivative(), free: recipe.free, recent, n: 0, last_nonzero: 0 }
}

pub fn Walk.advance(edit self) -> Step {
  row = @next_row()
  term = row.solve(@free)
  @n += 1
  if not term.is_zero() { @last_nonzero = @n }
  @recent.push_front(term)
  if @recent.size > @rule.span() { _ = @recent.pop_back() }
  Step { row, term }
}

// Returns true if the rule can reach only zeros, so that it will give nothing else.
pub fn Walk.is_spent(self) -> Bool { @n - @last_nonzero >= @rule.span() }

fn Walk.next_row(self) -> Row {
  n = Fraction(@n + 1)
  var plain_right = Fraction(0), logged_right = Fraction(0)
  for index, link in @rule.earlier {
    if link.lag > @n + 1 { break }

    term = @recent[link.lag - 1]
    factor = link.factor.at(n)
    slope = @derivative.earlier[index].factor.at(n)
    plain_right = plain_right.sub(factor.mul(term.plain)).sub(slope.mul(term.logged))
    logged_right = logged_right.sub(factor.mul(term.logged))
  }

  Row { lead: @rule.lead.at(n), slope: @derivative.lead.at(n), plain_right, logged_right }
}

// The steps from n = 1 to `order`.
pub fn Recipe.steps(self, order: Size) -> List<Step> {
  var walk = Walk(self), steps = List<Step>()
  while walk.n < order { steps.push(walk.advance()) }
  steps
}
