// Short ways for tests to write their inputs.
import ./equation { Equation }
import ./fraction { Fraction }
import ./parse

pub fn number(text: Str) -> Fraction { parse.polynomial(text).coefficient(0) }

pub fn equation_of(p: Str, q: Str, r: Str) -> Equation {
  Equation { p: parse.polynomial(p), q: parse.polynomial(q), r: parse.polynomial(r) }
}
