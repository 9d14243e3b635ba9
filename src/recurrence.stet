// Derives the rule that links each coefficient of y = sum of a(n) x^(n + r) to earlier ones.
import ./equation { Equation }
import ./fraction { Fraction }
import ./polynomial { Polynomial }

// One term of a rule: factor times a(n - lag).
pub data Link { lag: Size, factor: Polynomial }

// What the term `monomial` times y, y' or y'' adds to the rule.
pub data Contribution { monomial: Polynomial, derivatives: Size, link: Link }

// Says that lead times a(n), plus the earlier links, is 0. Those are in order of lag.
// As derived, the factors are polynomials in s = n + r. After `for_exponent`, they're in n.
pub data Rule { lead: Polynomial, earlier: List<Link> }
  where every i, link in earlier {
    link.lag > if i == 0 { 0 } else { earlier[i - 1].lag }
  }

// The rule collects the terms in x^(s + this), which is the lowest power that a(n) x^s reaches.
pub fn power_offset(equation: Equation) -> Int { equation.zero_order() - 2 }

pub fn contributions(equation: Equation) -> List<Contribution> {
  require equation.classify() != :irregular_singular

  var found = List<Contribution>()
  for (derivatives, polynomial) in [(2, equation.p), (1, equation.q), (0, equation.r)] {
    for power, coefficient in polynomial.coefficients {
      if coefficient.is_zero() { continue }

      lag = power - derivatives - power_offset(equation)
      found.push(Contribution {
        monomial: Polynomial.constant(coefficient).raise(power),
        derivatives,
        link: Link { lag, factor: brought_down(lag, derivatives).scale(coefficient) },
      })
    }
  }

  found
}

// The factor that comes from differentiating x^(s - lag) this many times.
fn brought_down(lag: Int, derivatives: Int) -> Polynomial {
  var factor = Polynomial.of_ints([1])
  for done in 0..derivatives { factor = factor.mul(Polynomial.of_ints([-lag - done, 1])) }
  factor
}

// Contributions with the same lag have different degrees, so they never cancel.
pub fn derive(equation: Equation) -> Rule {
  var factors = Map<Size, Polynomial>()
  for each in contributions(equation) {
    edit factor = factors.get_or_insert(each.link.lag, Polynomial.zero())
    factor = factor.add(each.link.factor)
  }

  lead = factors.swap_remove(0) else panic("P's lowest term has no lag")
  earlier = factors.map((lag, factor) => Link { lag, factor })
  Rule { lead, earlier: earlier.sorted_by(link => link.lag) }
}

pub fn Rule.for_exponent(self, exponent: Fraction) -> Rule {
  @map_factors(factor => factor.shift(exponent))
}

// Differentiates each factor. A link whose factor becomes 0 keeps its place.
pub fn Rule.derivative(self) -> Rule { @map_factors(factor => factor.derivative()) }

// How far back the rule reaches.
pub fn Rule.span(self) -> Size {
  if @earlier.last() is some(link) { link.lag } else { 0 }
}

// Returns false if a series that starts at n = 0 is sure to skip this index. For example, one whose
// lags are all even has only even indexes.
pub fn Rule.can_reach(self, index: Fraction) -> Bool {
  var stride = 0
  for link in @earlier { stride = stride.gcd(link.lag) }
  if stride == 0 { index.is_zero() } else { index.div(Fraction(stride)).is_natural() }
}

fn Rule.map_factors(self, change: fn(Polynomial) -> Polynomial) -> Rule {
  Rule {
    lead: change(@lead),
    earlier: @earlier.map(link => Link { lag: link.lag, factor: change(link.factor) }),
  }
}
