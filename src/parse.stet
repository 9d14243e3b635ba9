// Reads a polynomial in x as a student would type it, such as "2x(1 - x)" or "x^2 - 0.25".
//
//   sum     = product, then any number of: + product, or - product
//   product = signed, then any number of: * signed, / signed, or a power that begins with x or (
//   signed  = + signed, - signed, or power
//   power   = atom, then perhaps ^ or ** and an atom that comes to a whole number
//   atom    = number, x, or ( sum )
import big { Integer }
import scan { Scanner }
import system
import ./fraction { Fraction }
import ./polynomial { Polynomial }
import ./sizes { max_power }

pub table Mistake | message: Text {
  no_term         | "expected a number, x or ("
  no_operator     | "expected +, -, * or /"
  unclosed        | "expected )"
  bad_exponent    | "a power has to be a whole number, 0 or more"
  huge_exponent   | "a power, or a power of powers multiplied out, can be at most {max_power}"
  divides_by_zero | "can't divide by 0"
  divides_by_x    | "can't divide by x, so multiply the whole equation by this first"
  too_deep        | "the brackets are nested too deeply"
}

// All that comes before a mistake is ASCII, so the offset counts both bytes and characters.
pub data ParseError { mistake: Mistake, offset: Size }

// A part of the formula, and the highest power that a number or an x is raised to in it.
data Part { value: Polynomial, power: Int = 1 }

const digits = ascii_set("0123456789")

pub fn polynomial(text: Str) -> Polynomial {
  var input = scan.new(text)
  parsed = read_sum(edit input) catch TooDeep(_) { fail here(input, :too_deep) }
  if input.skip_to_token() is not none { fail here(input, :no_operator) }

  parsed.value
}

fn here(input: Scanner, mistake: Mistake) -> ParseError {
  ParseError { mistake, offset: input.offset() }
}

fn read_sum(edit input: Scanner) -> Part {
  max_depth 1000  // Deeper brackets could overflow the stack.

  var total = read_product(edit input)

  // The next term's sign is read as a part of it.
  while input.skip_to_token() is some('+' | '-') {
    term = read_product(edit input)
    total = Part { value: total.value.add(term.value), power: max(total.power, term.power) }
  }

  total
}

fn read_product(edit input: Scanner) -> Part {
  var product = read_signed(edit input)
  loop {
    factor = if input.eat_token("/") {
      read_reciprocal(edit input)
    } else if input.eat_token("*") or input.skip_to_token() is some('x' | '(') {
      read_signed(edit input)
    } else {
      return product
    }

    product = Part {
      value: product.value.mul(factor.value),
      power: max(product.power, factor.power),
    }
  }
}

fn read_reciprocal(edit input: Scanner) -> Part {
  _ = input.skip_to_token()
  offset = input.offset()
  divisor = read_signed(edit input)
  if divisor.value.is_zero() { fail ParseError { mistake: :divides_by_zero, offset } }
  if divisor.value.degree() > 0 { fail ParseError { mistake: :divides_by_x, offset } }

  Part { ..divisor, value: Polynomial.constant(Fraction(1).div(divisor.value.coefficient(0))) }
}

fn read_signed(edit input: Scanner) -> Part {
  var is_negative = false
  loop {
    if input.eat_token("-") {
      is_negative = not is_negative
    } else if not input.eat_token("+") {
      break
    }
  }

  unsigned = read_power(edit input)
  if is_negative { Part { ..unsigned, value: unsigned.value.neg() } } else { unsigned }
}

fn read_power(edit input: Scanner) -> Part {
  base = read_atom(edit input)
  if not (input.eat_token("^") or input.eat_token("**")) { return base }

  if input.skip_to_token() is not some('0'..='9' | '(') { fail here(input, :bad_exponent) }

  offset = input.offset()
  exponent = read_atom(edit input).value
  if exponent.degree() > 0 or not exponent.coefficient(0).is_natural() {
    fail ParseError { mistake: :bad_exponent, offset }
  }

  too_large = ParseError { mistake: :huge_exponent, offset }
  count = exponent.coefficient(0).to_int() else fail too_large
  if count > max_power / base.power { fail too_large }

  // A power of 0 counts as the number 1, or (x^0 + x^0) could be raised without limit.
  Part { value: base.value.pow(count), power: max(base.power * count, 1) }
}

fn read_atom(edit input: Scanner) -> Part {
  if input.eat_token("x") { return Part { value: Polynomial.of_ints([0, 1]) } }

  if input.eat_token("(") {
    inner = read_sum(edit input)
    if not input.eat_token(")") { fail here(input, :unclosed) }
    return inner
  }

  offset = input.offset()
  number = read_number(edit input) else fail ParseError { mistake: :no_term, offset }
  Part { value: Polynomial.constant(number) }
}

// A decimal is exact, so 0.1 is 1/10.
fn read_number(edit input: Scanner) -> Fraction? {
  whole = input.eat_while(digits)
  places = if input.eat(".") { input.eat_while(digits) } else { "" }
  scaled = try Integer.parse_decimal("{whole}{places}", system.no_limit)
  Fraction.of_integer(scaled).div(Fraction.of_integer(Integer.from_int(10).pow(places.size)))
}
