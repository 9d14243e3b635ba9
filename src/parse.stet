// Reads a polynomial in x as a student would type it, such as "2x(1 - x)" or "x^2 - 0.25".
//
//   sum     = product, then any number of: + product, or - product
//   product = signed, then any number of: * signed, / signed, or a power that begins with x or (
//   signed  = + signed, - signed, or power
//   power   = atom, then perhaps ^ or ** and an atom that comes to a whole number
//   atom    = number, x, or ( sum )
import big { Integer }
import scan { Scanner }
import system
import ./fraction { Fraction }
import ./polynomial { Polynomial }

pub table Mistake | message: Str {
  no_term         | "expected a number, x or ("
  no_operator     | "expected +, -, * or /"
  unclosed        | "expected )"
  bad_exponent    | "a power has to be a whole number, 0 or more"
  huge_exponent   | "this power is too large"
  divides_by_zero | "can't divide by 0"
  divides_by_x    | "can't divide by x, so multiply the whole equation by this first"
  too_deep        | "the brackets are nested too deeply"
}

// All that comes before a mistake is ASCII, so the offset counts both bytes and characters.
pub data ParseError { mistake: Mistake, offset: Size }

const digits = ascii_set("0123456789")

pub fn polynomial(text: Str) -> Polynomial {
  var input = scan.new(text)
  parsed = read_sum(edit input) catch TooDeep(_) { fail here(input, :too_deep) }
  if input.skip_to_token() is not none { fail here(input, :no_operator) }

  parsed
}

fn here(input: Scanner, mistake: Mistake) -> ParseError {
  ParseError { mistake, offset: input.offset() }
}

fn read_sum(edit input: Scanner) -> Polynomial {
  max_depth 1000  // Deeper brackets could overflow the stack.

  var total = read_product(edit input)

  // The next term's sign is read as a part of it.
  while input.skip_to_token() is some('+' | '-') { total = total.add(read_product(edit input)) }
  total
}

fn read_product(edit input: Scanner) -> Polynomial {
  var product = read_signed(edit input)
  loop {
    if input.eat_token("/") {
      product = product.scale(Fraction(1).div(read_divisor(edit input)))
    } else if input.eat_token("*") or input.skip_to_token() is some('x' | '(') {
      product = product.mul(read_signed(edit input))
    } else {
      return product
    }
  }
}

fn read_divisor(edit input: Scanner) -> Fraction {
  _ = input.skip_to_token()
  offset = input.offset()
  divisor = read_signed(edit input)
  if divisor.is_zero() { fail ParseError { mistake: :divides_by_zero, offset } }
  if divisor.degree() > 0 { fail ParseError { mistake: :divides_by_x, offset } }

  divisor.coefficient(0)
}

fn read_signed(edit input: Scanner) -> Polynomial {
  var is_negative = false
  loop {
    if input.eat_token("-") {
      is_negative = not is_negative
    } else if not input.eat_token("+") {
      break
    }
  }

  power = read_power(edit input)
  if is_negative { power.neg() } else { power }
}

fn read_power(edit input: Scanner) -> Polynomial {
  base = read_atom(edit input)
  if not (input.eat_token("^") or input.eat_token("**")) { return base }

  if input.skip_to_token() is not some('0'..='9' | '(') { fail here(input, :bad_exponent) }

  offset = input.offset()
  exponent = read_atom(edit input)
  if exponent.degree() > 0 or not exponent.coefficient(0).is_natural() {
    fail ParseError { mistake: :bad_exponent, offset }
  }

  // No memory could hold a power past this.
  count = exponent.coefficient(0).to_int() else fail ParseError { mistake: :huge_exponent, offset }
  base.pow(count)
}

fn read_atom(edit input: Scanner) -> Polynomial {
  if input.eat_token("x") { return Polynomial.of_ints([0, 1]) }

  if input.eat_token("(") {
    inner = read_sum(edit input)
    if not input.eat_token(")") { fail here(input, :unclosed) }
    return inner
  }

  offset = input.offset()
  Polynomial.constant(read_number(edit input) else fail ParseError { mistake: :no_term, offset })
}

// A decimal is exact, so 0.1 is 1/10.
fn read_number(edit input: Scanner) -> Fraction? {
  whole = input.eat_while(digits)
  places = if input.eat(".") { input.eat_while(digits) } else { "" }
  scaled = try Integer.parse_decimal("{whole}{places}", system.no_limit)
  Fraction.of_integer(scaled).div(Fraction.of_integer(Integer.from_int(10).pow(places.size)))
}
