// Words the working for the student, a numbered step at a time.
part report_solutions

import ./bivariate { Bivariate }
import ./equation { Equation, PointKind }
import ./fraction { Fraction }
import ./initial { Fitted, Initial }
import ./notation { Letters }
import ./outcome { Decided, Listed, Outcome }
import ./polynomial { Polynomial }
import ./quadratic { Pair, Roots, Surds }
import ./rationals { Rational }
import ./recurrence { Link, Rule }
import ./sizes { max_order, max_parameter_steps, max_steps }
import ./solve { Solution, Solutions }
import ./values

// The point that's expanded around, the equation in powers of the distance from it, and the letter
// of its parameter. The report goes by that letter to see whether there's a parameter.
pub data Setting { point: Fraction, equation: Equation, parameter: Text? }
  where (parameter is not none) == equation.has_parameter()

fn Setting.variable(self) -> Str {
  if @point.is_zero() { "x" } else { "t" }
}

// Writes "x - 1" for the letter x around the point 1, and just "x" around 0.
fn Setting.minus_point(self, letter: Str) -> Text { notation.offset(letter, @point.neg()) }

fn Setting.letters(self, variable: Str) -> Letters { Letters { variable, parameter: @parameter } }

// Takes a polynomial in t back to x. Each solution that's written in x comes from here.
fn Setting.moved_back(self, in_t: Polynomial) -> Polynomial {
  claim every t: Rational { result.value_at(t.add(@point.value())) == in_t.value_at(t) } by {
    rationals.subtract(t, @point.value())
  }

  in_t.shift(@point.neg())
}

// Writes a coefficient, which is a polynomial in the parameter.
fn Setting.value_text(self, value: Polynomial) -> Text { @letters(@variable()).value(value) }

fn section(title: Str, lines: [Text]) -> Text {
  "\n{title}\n" + lines.map(line => "   {line}\n").join("")
}

// Advises an option's size, unless the command would refuse it.
fn advice(option: Str, size: Fraction, largest: Int, purpose: Str) -> List<Text> {
  if Fraction(largest).is_below(size) { [] } else { ["Use {option} {size} to {purpose}."] }
}

fn equation_text(equation: Equation, letters: Letters) -> Text {
  left = notation.sum([
    letters.times(Bivariate.of(equation.p), "y''"),
    letters.times(equation.q, "y'"),
    letters.times(equation.r, "y"),
  ])
  "{left} = 0"
}

// Repeats the question, so that the student can see how it was read.
pub fn heading(equation: Equation, point: Fraction, parameter: Str?) -> Text {
  "Solve {equation_text(equation, Letters { variable: "x", parameter })} around x = {point}\n"
}

pub fn classification(setting: Setting, kind: PointKind) -> Text {
  equation = setting.equation
  variable = setting.variable()
  letters = setting.letters(variable)
  var lines = List<Text>()
  if not setting.point.is_zero() {
    lines.push("Put t = {setting.minus_point("x")}. The equation becomes")
    lines.push("  {equation_text(equation, letters)}")
  }

  p = letters.expanded(Bivariate.of(equation.p))
  q = letters.expanded(equation.q)
  r = letters.expanded(equation.r)
  lines.push("The coefficients are P = {p}, Q = {q} and R = {r}.")

  q_pole = pole_text(equation, equation.q)
  r_pole = pole_text(equation, equation.r)
  lines.push("At {variable} = 0, Q/P {q_pole} and R/P {r_pole}.")
  section("1. Classify the point", lines + verdict(setting, kind))
}

fn pole_text(equation: Equation, numerator: Bivariate) -> Text {
  order = equation.pole_order(numerator)
  if order == 0 { return "is finite" }

  may_vanish = pole_coefficient(equation, numerator).degree() > 0
  if may_vanish { "has a pole of order at most {order}" } else { "has a pole of order {order}" }
}

// The numerator's coefficient that leads its pole, where it has one.
fn pole_coefficient(equation: Equation, numerator: Bivariate) -> Polynomial {
  numerator.coefficient(equation.zero_order() - equation.pole_order(numerator))
}

fn verdict(setting: Setting, kind: PointKind) -> List<Text> {
  point = setting.point
  allowance = "A regular singular point allows poles of order up to 1 in Q/P and 2 in R/P."
  match kind {
    :ordinary => ["So x = {point} is an ordinary point."]
    :regular_singular => [
      allowance,
      "So x = {point} is a regular singular point{when_ordinary(setting)}.",
    ]
    :irregular_singular => [allowance, "So x = {point} is an irregular singular point."]
  }
}

// At a regular singular point, the only pole that the parameter can lead is one of order 1 in R/P.
fn when_ordinary(setting: Setting) -> Text {
  equation = setting.equation
  leading = pole_coefficient(equation, equation.r)
  if equation.pole_order(equation.q) > 0 or leading.degree() <= 0 { return "" }

  ", or an ordinary one if {setting.value_text(leading)} = 0"
}

pub fn exponents_unsettled(setting: Setting) -> Text {
  parameter = setting.parameter else panic("only a parameter leaves the exponents unsettled")
  section("Unsupported: {parameter} is in the terms that settle the exponents", [
    "No series is printed. Give {parameter} a value, or expand around another point with --at.",
  ])
}

pub fn irregular_point() -> Text {
  section("Unsupported: the point is irregular", [
    "The Frobenius method can't give two solutions here, and a series that it does give",
    "may diverge, so none is printed. You can expand around another point with --at.",
  ])
}

pub fn exponents(setting: Setting, roots: Roots) -> Text {
  equation = setting.equation
  variable = setting.variable()
  q_limit = equation.limit(1, equation.q)
  r_limit = equation.limit(2, equation.r)
  as_built = notation.sum(["r(r - 1)", notation.term(q_limit, "r"), notation.term(r_limit, "")])
  lines: List<Text> = [
    "As {variable} -> 0, {variable} Q/P -> {q_limit} and {variable}^2 R/P -> {r_limit}.",
    "So a solution that begins with {variable}^r has to meet the indicial equation",
    "  {as_built} = 0",
    "  {setting.letters("r").expanded(Bivariate.of(equation.indicial()))} = 0",
  ]
  answer: List<Text> = match roots {
    :rational(pair) => ["Its roots are r1 = {pair.larger} and r2 = {pair.smaller}.", gap_text(pair)]
    :not_rational(surds) => ["Its roots are r = {surds_text(surds)}."]
  }

  section("2. Find the exponents", lines + answer)
}

fn gap_text(pair: Pair) -> Text {
  gap = pair.gap()
  if gap.is_zero() { return "They're equal, so they give only one plain series." }
  if not gap.is_whole() {
    return "They differ by {gap}, which isn't whole, so each gives a series."
  }

  "They differ by the whole number {gap}, so step n = {gap} decides if r2 gives a plain series."
}

fn surds_text(surds: Surds) -> Text {
  size = surds.square.abs()
  unit = if surds.square.is_negative() { "i" } else { "" }
  distance = match size.square_root() {
    some(root) => notation.term(root, unit)
    none => notation.product(unit, "sqrt({size})")
  }

  notation.product(notation.term(surds.center, ""), "+/- {distance}")
}

pub fn exponents_not_rational(surds: Surds) -> Text {
  kind = if surds.square.is_negative() { "complex" } else { "irrational" }
  section("Unsupported: the exponents are {kind}", [
    "Series solutions exist, but they can't be written with exact fractions alone,",
    "so none is printed. You can expand around another point with --at.",
  ])
}

pub fn derivation(setting: Setting) -> Text {
  variable = setting.variable()
  collected = notation.offset("s", Fraction(recurrence.power_offset(setting.equation)))
  power = if collected == "s" { "{variable}^s" } else { "{variable}^({collected})" }
  var lines: List<Text> = [
    "Put y = sum of a(n) {variable}^s over n >= 0, where s = n + r.",
    "Each term of the equation adds to the coefficient of {power}:",
  ]

  rows = recurrence.contributions(setting.equation).map(
    each => (
      setting.letters(variable).times(each.monomial, "y" + "'".repeat(each.derivatives)),
      link_text(each.link, setting.letters("s"), "a"),
    )
  )
  var width = 0
  for (source, _) in rows { width = max(width, source.size) }
  for (source, added) in rows { lines.push("  {source.pad_end(width)}  gives  {added}") }

  lines.push("These have to add up to 0. With a(n) = 0 for n < 0, the rule is")
  lines.push("  {rule_text(recurrence.derive(setting.equation), setting.letters("s"), "a")}")
  section("3. Derive the recurrence", lines)
}

pub fn logarithm_undecided(setting: Setting, gap: Fraction, limit: Size) -> Text {
  largest = if setting.parameter is none { max_steps } else { max_parameter_steps }
  reason = "That is settled at n = {gap}, past the limit of {limit}, so no series is printed."
  section(
    "Not decided: whether y2 needs a logarithm",
    [reason] + advice("--steps", gap, largest, "decide"),
  )
}

// Writes a link such as "(n - 3) a(n - 2)", where `name` is the coefficients' letter.
fn link_text(link: Link, letters: Letters, name: Str) -> Text {
  index = notation.offset("n", Fraction(-link.lag))
  letters.factored_times(link.factor, "{name}({index})")
}

// Writes a rule with the newest coefficient on the left, and the earlier ones on the right.
fn rule_text(rule: Rule, letters: Letters, name: Str) -> Text {
  "{lead_text(rule, letters, name)} = {notation.sum(right_side_texts(rule, letters, name))}"
}

fn lead_text(rule: Rule, letters: Letters, name: Str) -> Text {
  letters.factored_times(Bivariate.of(rule.lead), "{name}(n)")
}

fn right_side_texts(rule: Rule, letters: Letters, name: Str) -> List<Text> {
  rule.earlier.map(link => link_text(Link { ..link, factor: link.factor.neg() }, letters, name))
}
