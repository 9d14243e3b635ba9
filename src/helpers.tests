// Short ways for tests to write their inputs.
import ./equation { Equation }
import ./fraction { Fraction }
import ./parse
import ./recurrence { Rule }

pub fn number(text: Str) -> Fraction { parse.polynomial(text).coefficient(0) }

pub fn equation_of(p: Str, q: Str, r: Str) -> Equation {
  Equation { p: parse.polynomial(p), q: parse.polynomial(q), r: parse.polynomial(r) }
}

pub fn rule_of(p: Str, q: Str, r: Str, exponent: Str) -> Rule {
  recurrence.derive(equation_of(p, q, r)).for_exponent(number(exponent))
}
