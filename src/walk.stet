// Follows a rule one coefficient at a time, and starts a logarithm if the rule forces one.
//
// A solution is the sum of (plain(n) + logged(n) ln x) x^(n + r). Since x^s ln x is the derivative
// of x^s in s, the terms with ln x follow the rule, and they add its derivative to the rest:
//
//   rule(logged) = 0
//   rule(plain) + rule'(logged) = 0
import ./fraction { Fraction }
import ./polynomial { Polynomial }
import ./rationals { Rational, whole }
import ./recurrence { Index, Rule }

// Each is a polynomial in the parameter, and so is just a number if there's none.
pub data Term { plain: Polynomial, logged: Polynomial }

pub fn Term.is_zero(self) -> Bool { @plain.is_zero() and @logged.is_zero() }

pub spec fn Term.has_numbers(self) -> Bool { @plain.is_number() and @logged.is_number() }

// The two equations at one n, once the earlier coefficients have been put in:
//
//   lead logged(n) = logged_right
//   lead plain(n) + slope logged(n) = plain_right
pub data Row { lead: Fraction, slope: Fraction, plain_right: Polynomial, logged_right: Polynomial }

// It's what the rule reads at n, where no logarithm has started sooner.
pub spec fn Row.is_at(self, rule: Rule, k: Rational, n: Int) -> Bool {
  @lead.value() == rule.lead.value_at(whole(n))
    and @plain_right.value_at(k) == rule.right_side(k, n)
    and @logged_right.value_at(k).is_zero()
    and (not rule.has_no_parameter() or (@plain_right.is_number() and @logged_right.is_number()))
    and (rule.lead.coefficients.size > 3 or @slope.value() == rule.lead.quadratic_slope(whole(n)))
}

// Where the lead is 0, the row says nothing about plain(n), which is then `free`.
pub fn Row.solve(self, free: Fraction) -> Term {
  // After n = 0, the lead is 0 only at the larger of two different exponents.
  require not @lead.is_zero() or (not @slope.is_zero() and @logged_right.is_zero())

  // A logarithm starts if the row reads "0 times plain(n) = something else", and only then.
  claim every k: Rational {
    if @logged_right.value_at(k).is_zero() {
      (not result.logged.value_at(k).is_zero())
        == (@lead.is_zero() and not @plain_right.value_at(k).is_zero())
    }
  } by {
    if @lead.is_zero() {
      rationals.divide(@plain_right.value_at(k), @slope.value())
    } else {
      rationals.divide(@logged_right.value_at(k), @lead.value())
    }
  }

  // Until then, the row is divided by its lead. Where one starts, it makes up the right side.
  claim every k: Rational {
    if @lead.is_zero() {
      result.plain.value_at(k) == free.value()
        and result.logged.value_at(k).mul(@slope.value()) == @plain_right.value_at(k)
    }
  }

  claim every k: Rational {
    if @logged_right.value_at(k).is_zero() and not @lead.is_zero() {
      result.plain.value_at(k) == @plain_right.value_at(k).div(@lead.value())
    }
  } by {
    rationals.zero_and_one(@slope.value())
    rationals.takes_nothing(@plain_right.value_at(k))
  }

  claim if @plain_right.is_number() and @logged_right.is_number() { result.has_numbers() }

  if @lead.is_zero() {
    return Term { plain: Polynomial.constant(free), logged: @plain_right.div(@slope) }
  }

  logged = @logged_right.div(@lead)
  Term { plain: @plain_right.sub(logged.scale(@slope)).div(@lead), logged }
}

// A term, and the row that gave it.
pub data Step { row: Row, term: Term }

// A logarithm starts just if the rule is blocked, and its constant then makes up the right side.
pub spec fn Step.is_at(self, rule: Rule, k: Rational, n: Int) -> Bool {
  @row.is_at(rule, k, n)
    and (not rule.has_no_parameter() or @term.has_numbers())
    and @term.logged.value_at(k).is_zero() != rule.is_blocked_at(k, n)
    and (not rule.is_blocked_at(k, n)
      or @term.logged.value_at(k).mul(@row.slope.value()) == rule.right_side(k, n))
}

// All that's needed to produce a solution: its rule in n, its term for n = 0, and what to choose
// for a later coefficient that the rule leaves free.
pub data Recipe { rule: Rule, start: Term, free: Fraction }

pub spec fn Recipe.is_plain(self) -> Bool {
  @start.plain.coefficients.size == 1
    and @start.plain.coefficients[0].value() == whole(1)
    and @start.logged.coefficients.is_empty()
    and @free.value().is_zero()
}

pub fn Recipe.plain(rule: Rule) -> Recipe {
  claim result.is_plain() and result.rule == rule

  Recipe {
    rule,
    start: Term { plain: Polynomial.constant(Fraction(1)), logged: Polynomial.zero() },
    free: Fraction(0),
  }
}

// For the second solution when the exponents are equal, which begins with x^r ln x.
pub fn Recipe.logarithmic(rule: Rule) -> Recipe {
  Recipe {
    rule,
    start: Term { plain: Polynomial.zero(), logged: Polynomial.constant(Fraction(1)) },
    free: Fraction(0),
  }
}

// It keeps only the terms that the rule can still reach, since it may go far past what's printed.
pub type Walk {
  pub readonly rule: Rule,
  derivative: Rule,
  free: Fraction,
  recent: Deque<Term>,   // The newest is first.
  pub readonly n: Size,  // The index of the newest term.
  pub readonly last_nonzero: Size,
}
  claim every n: Rational {
    if @rule.lead.coefficients.size <= 3 {
      @derivative.lead.value_at(n) == @rule.lead.quadratic_slope(n)
    }
  }
  claim if @rule.has_no_parameter() { @derivative.has_no_parameter() }

// So far this has given just the terms of the rule's plain series, with no logarithm.
pub spec fn Walk.is_plain(self, k: Rational) -> Bool {
  @free.value().is_zero()
    and every back, each in @recent.items() {
      each.plain.value_at(k) == @rule.term(k, @n - back)
        and each.logged.value_at(k).is_zero()
        and (not @rule.has_no_parameter() or each.has_numbers())
    }
    and @last_nonzero <= @n
    and (not @rule.has_no_parameter() or not @rule.term(k, @last_nonzero).is_zero())
    and every i in @last_nonzero + 1..=@n { @rule.term(k, i).is_zero() }
}

pub fn Walk.new(recipe: Recipe) -> Walk {
  claim result.rule == recipe.rule and result.n == 0 and result.last_nonzero == 0
  claim every k: Rational {
    if recipe.is_plain() { result.is_plain(k) }
  } by {
    recipe.rule.term_facts(k, 0)
  }

  var recent = Deque<Term>()
  recent.push_front(recipe.start)
  rule = recipe.rule
  Walk { rule, derivative: rule.derivative(), free: recipe.free, recent, n: 0, last_nonzero: 0 }
}

pub fn Walk.advance(edit self) -> Step {
  claim @n == old @n + 1 and @rule == old @rule
  claim every k: Rational {
    if (old self).is_plain(k) { result.is_at(@rule, k, @n) }
  }

  claim every k: Rational {
    if (old self).is_plain(k) and not @rule.is_blocked_at(k, @n) {
      @is_plain(k) and result.term.plain.value_at(k) == @rule.term(k, @n)
    }
  } by {
    @rule.term_facts(k, @n)
    if result.term.plain.is_number() { result.term.plain.as_number(k) }
    if result.term.logged.is_number() { result.term.logged.as_number(k) }
  }

  row = @next_row()
  term = row.solve(@free)

  @n += 1
  if not term.is_zero() { @last_nonzero = @n }
  @recent.push_front(term)
  if @recent.size > @rule.span() { _ = @recent.pop_back() }
  Step { row, term }
}

// Returns true if the rule can reach only zeros, so that it will give nothing else.
pub fn Walk.is_spent(self) -> Bool {
  claim every k: Rational, later: Index {
    if result and @is_plain(k) and later.n > @last_nonzero {
      @rule.term(k, later.n).is_zero() and (later.n <= @n or @rule.right_side(k, later.n).is_zero())
    }
  } by {
    @rule.stays_zero(k, @last_nonzero, later.n)
  }

  @n - @last_nonzero >= @rule.span()
}

fn Walk.next_row(self) -> Row {
  claim every k: Rational {
    if @is_plain(k) { result.is_at(@rule, k, @n + 1) }
  }

  n = Fraction(@n + 1)
  var plain_right = Polynomial.zero(), logged_right = Polynomial.zero()
  for index, link in @rule.earlier {
    invariant every k: Rational {
      if @is_plain(k) {
        plain_right.value_at(k) == @rule.moved_right(k, @n + 1, index)
          and logged_right.value_at(k).is_zero()
          and (not @rule.has_no_parameter()
            or (plain_right.is_number() and logged_right.is_number()))
      }
    }

    if link.lag > @n + 1 {
      prove every k: Rational {
        @rule.right_side(k, @n + 1) == @rule.moved_right(k, @n + 1, index)
      } by {
        @rule.reaches_before_start(k, @n + 1, index)
      }

      break
    }

    term = @recent[link.lag - 1]
    factor = link.factor.at(n)
    slope = @derivative.earlier[index].factor.at(n)
    prove every k: Rational {
      if @is_plain(k) {
        term.plain.value_at(k) == @rule.term(k, @n + 1 - link.lag)
          and term.logged.value_at(k).is_zero()
          and (not @rule.has_no_parameter() or term.has_numbers())
      }
    }

    spec plain_before = plain_right
    plain_right = plain_right.sub(factor.mul(term.plain)).sub(slope.mul(term.logged))
    logged_right = logged_right.sub(factor.mul(term.logged))
    prove every k: Rational {
      if @is_plain(k) { logged_right.value_at(k).is_zero() }
    } by {
      rationals.zero_and_one(factor.value_at(k))
      rationals.takes_nothing(whole(0))
    }

    prove every k: Rational {
      if @is_plain(k) {
        plain_right.value_at(k) == @rule.moved_right(k, @n + 1, index + 1)
      }
    } by {
      rationals.zero_and_one(slope.value_at(k))
      rationals.takes_nothing(
        plain_before.value_at(k).sub(factor.value_at(k).mul(term.plain.value_at(k)))
      )
    }
  }

  Row { lead: @rule.lead.at(n), slope: @derivative.lead.at(n), plain_right, logged_right }
}

// The steps from n = 1 to `order`.
pub fn Recipe.steps(self, order: Size) -> List<Step> {
  // Whatever number is put for the parameter, they're the terms of the series for that number.
  claim result.size == order
  claim every k: Rational {
    if @is_plain() and not @rule.is_blocked(k) {
      every i, step in result { step.term.plain.value_at(k) == @rule.term(k, i + 1) }
    }
  }

  var walk = Walk(self), steps = List<Step>()
  while walk.n < order {
    invariant walk.rule == @rule and steps.size == walk.n <= order
    invariant every k: Rational {
      if @is_plain() and not @rule.is_blocked(k) {
        walk.is_plain(k)
          and every i, step in steps { step.term.plain.value_at(k) == @rule.term(k, i + 1) }
      }
    }

    steps.push(walk.advance())
  }

  steps
}
