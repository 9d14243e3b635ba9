// Writes formulas as plain text, the way that a student would type them.
import ./bivariate { Bivariate }
import ./fraction { Fraction }
import ./polynomial { Polynomial }
import ./quadratic

// Joins terms, each of which may begin with a minus sign. Empty ones are left out.
pub fn sum(terms: [Text]) -> Text {
  var text = ""
  for each in terms {
    if each.is_empty() { continue }

    if text.is_empty() {
      text.add(each)
    } else if each.strip_prefix("-") is some(rest) {
      text.add(" - {rest}")
    } else {
      text.add(" + {each}")
    }
  }

  if text.is_empty() { "0" } else { text }
}

// Writes a number times a symbol, such as "-x" or "(3/8)x^2". It's empty if the number is 0.
pub fn term(coefficient: Fraction, symbol: Str) -> Text {
  if coefficient.is_zero() { return "" }
  if symbol.is_empty() { return "{coefficient}" }

  sign = if coefficient.is_negative() { "-" } else { "" }
  size = coefficient.abs()
  if size == Fraction(1) { return "{sign}{symbol}" }

  if size.is_whole() { "{sign}{size}{symbol}" } else { "{sign}({size}){symbol}" }
}

// Writes two symbols side by side. Either may be empty.
pub fn product(left: Str, right: Str) -> Text { "{left} {right}".trim() }

// Writes "x^0", "x^2" or "x^(-1/2)".
pub fn power(variable: Str, exponent: Fraction) -> Text {
  if exponent.is_natural() { "{variable}^{exponent}" } else { "{variable}^({exponent})" }
}

// Writes a power that's part of a product, where x^1 is "x" and x^0 is left out.
pub fn power_factor(variable: Str, exponent: Fraction) -> Text {
  if exponent.is_zero() { return "" }
  if exponent == Fraction(1) { variable } else { power(variable, exponent) }
}

// Writes "n", "n + 2" or "n - 1/2".
pub fn offset(symbol: Str, amount: Fraction) -> Text { sum([symbol, term(amount, "")]) }

// The letters that a formula is written in. It's multiplied out, and grouped by powers of the
// variable. The parameter's letter is only needed for a formula that holds it.
pub data Letters { variable: Str, parameter: Str? = none }

// A formula's nonzero groups, from the lowest power up.
pub fn Letters.terms(self, formula: Bivariate) -> List<Text> {
  var written = List<Text>()
  for exponent in 0..=formula.degree() {
    coefficient = formula.coefficient(exponent)
    if not coefficient.is_zero() {
      written.push(@group(coefficient, power_factor(@variable, Fraction(exponent))))
    }
  }

  written
}

// Writes a formula from its highest power down.
pub fn Letters.expanded(self, formula: Bivariate) -> Text { sum(@terms(formula).reversed()) }

// Writes a formula times a symbol, such as "(x^2 - 1) y". It's empty if the formula is 0.
pub fn Letters.times(self, formula: Bivariate, symbol: Str) -> Text {
  lowest = formula.lowest_power() else return ""
  coefficient = formula.coefficient(lowest)
  is_sum = lowest < formula.degree() or (lowest == 0 and not is_one_term(coefficient))
  if is_sum { return "({@expanded(formula)}) {symbol}" }

  @group(coefficient, product(power_factor(@variable, Fraction(lowest)), symbol))
}

// Like `times`, for a degree of at most 2, but factored as in "n(2n + 1) a(n)" if it has rational
// roots and no parameter.
pub fn Letters.factored_times(self, formula: Bivariate, symbol: Str) -> Text {
  if formula.is_zero() or formula.has_parameter() { return @times(formula, symbol) }

  polynomial = formula.layer(0)
  roots = quadratic.rational_roots(polynomial)
  if roots.is_empty() { return @times(formula, symbol) }

  var constant = polynomial.coefficient(polynomial.degree()), factors = List<Text>()
  for root in reverse roots {
    slope = Fraction.of_integer(root.denominator)
    constant = constant.div(slope)
    if root.is_zero() {
      factors.insert(0, @variable)
    } else {
      factors.push("({offset(term(slope, @variable), root.mul(slope).neg())})")
    }
  }

  is_square = roots.size == 2 and roots[0] == roots[1]
  term(constant, product(if is_square { "{factors[0]}^2" } else { factors.join("") }, symbol))
}

// Writes a number, or a polynomial in the parameter from its highest power down.
pub fn Letters.value(self, value: Polynomial) -> Text {
  var written = List<Text>()
  for exponent, number in reverse value.coefficients {
    written.push(term(number, @parameter_power(exponent)))
  }

  sum(written)
}

// Writes a value that isn't 0 times a power, such as "-2k x" or "(k + 1)x^2".
fn Letters.group(self, value: Polynomial, symbol: Str) -> Text {
  if is_one_term(value) {
    exponent = value.degree()
    return term(value.coefficients[exponent], product(@parameter_power(exponent), symbol))
  }

  if symbol.is_empty() { @value(value) } else { "({@value(value)}){symbol}" }
}

fn Letters.parameter_power(self, exponent: Int) -> Text {
  if exponent == 0 { return "" }

  power_factor(
    @parameter else panic("a formula holds the parameter only if there is one"),
    Fraction(exponent),
  )
}

fn is_one_term(value: Polynomial) -> Bool { value.lowest_power() == value.degree() }
