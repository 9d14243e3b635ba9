// Short ways for tests to write their inputs.
import ./bivariate { Bivariate }
import ./equation { Equation }
import ./fraction { Fraction }
import ./notation { Letters }
import ./outcome { Outcome }
import ./parse
import ./polynomial { Polynomial }
import ./quadratic
import ./recurrence { Rule }
import ./solve { Solutions }

pub fn number(text: Str) -> Fraction { parse.polynomial(text).coefficient(0) }

// The parameter is k.
pub fn formula(text: Str) -> Bivariate { parse.with_parameter(text, 'k') }

// Writes a polynomial in one letter, from its highest power down.
pub fn text_of(polynomial: Polynomial, variable: Str) -> Text {
  Letters { variable }.expanded(Bivariate.of(polynomial))
}

pub fn equation_of(p: Str, q: Str, r: Str) -> Equation {
  Equation { p: parse.polynomial(p), q: formula(q), r: formula(r) }
}

pub fn rule_of(p: Str, q: Str, r: Str, exponent: Str) -> Rule {
  recurrence.derive(equation_of(p, q, r)).for_exponent(number(exponent))
}

pub fn solved_within(equation: Equation, order: Size, limit: Size) -> Solutions? {
  if equation.classify() == :irregular_singular { panic("the test's point is irregular") }
  :rational(exponents) = quadratic.solve(equation.indicial()) else panic("they aren't rational")
  solve.solve(equation, exponents, order, limit)
}

pub fn solved(equation: Equation, order: Size) -> Solutions {
  solved_within(equation, order, 1000) else panic("the test's logarithm is past the limit")
}

pub fn decided(equation: Equation, order: Size, limit: Size = 1000) -> Outcome {
  outcome.decide(equation, solved(equation, order), limit)
}

pub type Small = Int where -3 <= it <= 3
pub type SignedDigit = Int where -9 <= it <= 9
pub type Tail = List<Small> where it.size <= 3
pub type Order = Int where 0 <= it <= 8
pub type Halves = Int where 0 <= it <= 12

// The equation whose exponents are `thirds`/3 and that plus `halves`/2, with any higher terms.
pub data Sample { thirds: Small, halves: Halves, p: Tail, q: Tail, r: Tail }

pub fn Sample.equation(self) -> Equation {
  smaller = Fraction.ratio(@thirds, 3)
  larger = smaller.add(Fraction.ratio(@halves, 2))
  q_start = Polynomial.constant(Fraction(1).sub(smaller).sub(larger))
  Equation {
    p: Polynomial.of_ints([0, 0, 1] + @p),
    q: Bivariate.of(Polynomial.of_ints([0] + @q).add(q_start).raise(1)),
    r: Bivariate.of(Polynomial.of_ints([0] + @r).add(Polynomial.constant(smaller.mul(larger)))),
  }
}

// A polynomial in the parameter.
pub fn in_parameter(coefficients: Tail) -> Bivariate {
  Bivariate.of_coefficients([Polynomial.of_ints(coefficients)])
}

pub type Tails = List<Tail> where it.size <= 2

// A sample whose higher terms in Q and R also have these polynomials in the parameter added.
pub data Family { sample: Sample, q: Tails, r: Tails }

pub fn Family.equation(self) -> Equation {
  var equation = @sample.equation()
  for index, each in @q {
    equation.q = equation.q.add(in_parameter(each).raise(index + 2))
  }

  for index, each in @r {
    equation.r = equation.r.add(in_parameter(each).raise(index + 1))
  }

  equation
}

pub type Leaps = Int where 0 <= it <= 2

// A whole number that's near 0, or much too far to walk to.
pub data Spot { leaps: Leaps, offset: Small }

pub fn Spot.number(self) -> Fraction { Fraction(@leaps * 1_000_000_000_000 + @offset) }
