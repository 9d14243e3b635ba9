// Derives the rule that links each coefficient of y = sum of a(n) x^(n + r) to earlier ones.
part proofs/recurrence

import ./bivariate { Bivariate }
import ./equation { Equation }
import ./fraction { Fraction }
import ./polynomial { Polynomial }
import ./rationals { Rational, whole }

// One term of a rule: factor times a(n - lag).
pub data Link { lag: Size, factor: Bivariate }

// What the term `monomial` times y, y' or y'' adds to the rule.
pub data Contribution { monomial: Bivariate, derivatives: Size, link: Link }

// Says that lead times a(n), plus the earlier links, is 0. Those are in order of lag.
// As derived, the factors are polynomials in s = n + r. After `for_exponent`, they're in n.
// The lead settles the exponents, so it can't hold the parameter.
pub data Rule { lead: Polynomial, earlier: List<Link> }
  where every i, link in earlier {
    link.lag > if i == 0 { 0 } else { earlier[i - 1].lag }
  }

// What follows says what a rule in n means, by the textbook and with no shortcut, once the number k
// is put for the parameter. If there's no parameter, k makes no difference.

pub spec fn Rule.has_no_parameter(self) -> Bool {
  every link in @earlier { link.factor.layers.size <= 1 }
}

// An index of any size.
pub spec data Index { n: Int }

// The coefficient a(n) of the plain series that starts from a(0) = 1. It's 0 where the lead is 0.
pub spec fn Rule.term(self, k: Rational, n: Int) -> Rational {
  opaque

  decreases (max(n, 0), @earlier.size + 1)

  if n <= 0 {
    return whole(if n == 0 { 1 } else { 0 })
  }

  @moved_right(k, n, @earlier.size).div(@lead.value_at(whole(n)))
}

// What the first `count` links put on the right of "lead times a(n) =".
pub spec fn Rule.moved_right(self, k: Rational, n: Int, count: Int) -> Rational {
  opaque

  decreases (max(n, 0), max(count, 0))

  if n <= 0 or count <= 0 or count > @earlier.size { return whole(0) }
  link = @earlier[count - 1]
  @moved_right(k, n, count - 1).sub(link.factor.value_at(k, whole(n)).mul(@term(k, n - link.lag)))
}

pub spec fn Rule.right_side(self, k: Rational, n: Int) -> Rational {
  @moved_right(k, n, @earlier.size)
}

// At n, the rule reads "0 times a(n) = something that isn't 0".
pub spec fn Rule.is_blocked_at(self, k: Rational, n: Int) -> Bool {
  @lead.value_at(whole(n)).is_zero() and not @right_side(k, n).is_zero()
}

pub spec fn Rule.is_blocked(self, k: Rational) -> Bool {
  any at: Index { @is_blocked_at(k, at.n) }
}

// The plain series has a term at this index, and none after it.
pub spec fn Rule.ends_at(self, k: Rational, last: Int) -> Bool {
  not @term(k, last).is_zero()
    and every later: Index { later.n <= last or @term(k, later.n).is_zero() }
}

// The series needs no logarithm, and its last term is at this index or before.
pub spec fn Rule.ends_by(self, k: Rational, limit: Int) -> Bool {
  not @is_blocked(k) and any last: Index { last.n <= limit and @ends_at(k, last.n) }
}

// This is the index of the plain series' last term, or none if it has no last term.
pub spec fn Rule.has_ending(self, k: Rational, last: Fraction?) -> Bool {
  match last {
    some(index) => index.bottom() == 1 and @ends_at(k, index.top())
    none => every index: Index { not @ends_at(k, index.n) }
  }
}

pub spec fn Rule.has_lead_roots(self, one: Rational, other: Rational) -> Bool {
  every n: Rational { @lead.value_at(n).is_zero() == (n == one or n == other) }
}

// The rule collects the terms in x^(s + this), which is the lowest power that a(n) x^s reaches.
pub fn power_offset(equation: Equation) -> Int { equation.zero_order() - 2 }

pub fn contributions(equation: Equation) -> List<Contribution> {
  require equation.classify() != :irregular_singular

  var found = List<Contribution>()
  for (derivatives, polynomial) in [
    (2, Bivariate.of(equation.p)),
    (1, equation.q),
    (0, equation.r),
  ] {
    for power in 0..=polynomial.degree() {
      coefficient = polynomial.coefficient(power)
      if coefficient.is_zero() { continue }

      lag = power - derivatives - power_offset(equation)
      found.push(Contribution {
        monomial: Bivariate.of_coefficients([coefficient]).raise(power),
        derivatives,
        link: Link { lag, factor: Bivariate.of(brought_down(lag, derivatives)).scale(coefficient) },
      })
    }
  }

  found
}

// The factor that comes from differentiating x^(s - lag) this many times.
fn brought_down(lag: Int, derivatives: Int) -> Polynomial {
  var factor = Polynomial.of_ints([1])
  for done in 0..derivatives { factor = factor.mul(Polynomial.of_ints([-lag - done, 1])) }
  factor
}

// Contributions with the same lag have different degrees, so they never cancel.
pub fn derive(equation: Equation) -> Rule {
  require not equation.parameter_settles_exponents()

  var factors = Map<Size, Bivariate>()
  for each in contributions(equation) {
    edit factor = factors.get_or_insert(each.link.lag, Bivariate.zero())
    factor = factor.add(each.link.factor)
  }

  lead = factors.swap_remove(0) else panic("P's lowest term has no lag")
  earlier = factors.map((lag, factor) => Link { lag, factor })
  Rule { lead: lead.layer(0), earlier: earlier.sorted_by(link => link.lag) }
}

pub fn Rule.for_exponent(self, exponent: Fraction) -> Rule {
  claim every n: Rational {
    result.lead.value_at(n) == @lead.value_at(n.add(exponent.value()))
  }

  @map_factors(factor => factor.shift(exponent))
}

// Differentiates each factor. A link whose factor becomes 0 keeps its place.
pub fn Rule.derivative(self) -> Rule {
  claim if @has_no_parameter() { result.has_no_parameter() }
  claim every n: Rational {
    if @lead.coefficients.size <= 3 { result.lead.value_at(n) == @lead.quadratic_slope(n) }
  }

  @map_factors(factor => factor.derivative())
}

pub fn Rule.has_parameter(self) -> Bool {
  claim result != @has_no_parameter()

  @earlier.any(link => link.factor.has_parameter())
}

// All of the rule's terms, of which the lead is the first.
pub fn Rule.links(self) -> List<Link> { [Link { lag: 0, factor: Bivariate.of(@lead) }] + @earlier }

// How far back the rule reaches.
pub fn Rule.span(self) -> Size {
  if @earlier.last() is some(link) { link.lag } else { 0 }
}

// Returns false if a series that starts at n = 0 is sure to skip this index. For example, one whose
// lags are all even has only even indexes.
pub fn Rule.can_reach(self, index: Fraction) -> Bool {
  claim if result { index.bottom() == 1 and index.top() >= 0 }
  claim if @earlier.size == 1 {
    result == (index.bottom() == 1 and index.top() >= 0 and index.top() % @span() == 0)
  }

  claim every k: Rational {
    if not result and index.bottom() == 1 {
      @term(k, index.top()).is_zero() and @right_side(k, index.top()).is_zero()
    }
  }

  var stride = 0
  for at, link in @earlier {
    invariant stride >= 0 and (stride == 0) == (at == 0)
    invariant if at == 1 { stride == @earlier[0].lag }
    invariant every each in @earlier[..at] { each.lag % stride == 0 }

    stride = stride.gcd(link.lag)
  }

  prove every k: Rational {
    if index.top() < 0 or (if stride == 0 { index.top() != 0 } else { index.top() % stride != 0 }) {
      @term(k, index.top()).is_zero() and @right_side(k, index.top()).is_zero()
    }
  } by {
    skips(self, k, stride, index.top())
  }

  if stride == 0 { return index.is_zero() }

  strides = index.div(Fraction(stride))
  proof counts_strides(index.value(), stride)
  strides.is_natural()
}

fn Rule.map_factors(self, change: fn(Polynomial) -> Polynomial) -> Rule {
  Rule {
    lead: change(@lead),
    earlier: @earlier.map(link => Link { lag: link.lag, factor: link.factor.map_layers(change) }),
  }
}
