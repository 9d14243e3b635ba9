// Reads a polynomial in x as a student would type it, such as "2x(1 - x)" or "x^2 - 0.25".
//
//   sum     = product, then any number of: + product, or - product
//   product = signed, then any number of: * signed, / signed, or a power that isn't of a number
//   signed  = + signed, - signed, or power
//   power   = atom, then perhaps ^ or ** and an atom that comes to a whole number
//   atom    = number, x, the parameter if there is one, or ( sum )
import big { Integer }
import scan { Scanner }
import system
import ./bivariate { Bivariate }
import ./fraction { Fraction }
import ./polynomial { Polynomial }
import ./sizes { max_parameter_power, max_power }

pub table Mistake      | message: Text {
  no_term              | "expected a number, x or ("
  no_operator          | "expected +, -, * or /"
  unclosed             | "expected )"
  bad_exponent         | "a power has to be a whole number, 0 or more"
  huge_exponent        | "a power, or a power of powers multiplied out, can be at most {max_power}"
  divides_by_zero      | "can't divide by 0"
  divides_by_x         | "can't divide by x, so multiply the whole equation by this first"
  divides_by_parameter | "can't divide by the parameter"
  too_deep             | "the brackets are nested too deeply"
}

// All that comes before a mistake is ASCII, so the offset counts both bytes and characters.
pub data ParseError { mistake: Mistake, offset: Size }

// Once it's multiplied out, the formula has too high a power of the parameter.
pub data HighPower {}

// A part of the formula, and the highest power that a number or a letter is raised to in it.
data Part { value: Bivariate, power: Int = 1 }

// The parameter's letter, and what x is read as.
data Alphabet { parameter: u8?, x: Polynomial = Polynomial.of_ints([0, 1]) }

const digits = ascii_set("0123456789")

pub fn polynomial(text: Str) -> Polynomial { read_all(text, Alphabet { parameter: none }).layer(0) }

// The parameter's letter may stand wherever x may.
pub fn with_parameter(text: Str, parameter: u8) -> Bivariate {
  // Multiplying out a mistyped (k + x + 1)^1000 would take hours. With a number for x it's quick,
  // and a power that's there then is sure to be there. Other mistakes are left to the real reading.
  trial = Alphabet { parameter, x: Polynomial.of_ints([-7]) }
  sampled = read_all(text, trial) catch ParseError(_) { Bivariate.zero() }
  if sampled.parameter_degree() > max_parameter_power { fail HighPower {} }

  parsed = read_all(text, Alphabet { parameter })
  if parsed.parameter_degree() > max_parameter_power { fail HighPower {} }

  parsed
}

fn read_all(text: Str, alphabet: Alphabet) -> Bivariate {
  var input = scan.new(text)
  parsed = read_sum(edit input, alphabet) catch TooDeep(_) { fail here(input, :too_deep) }
  if input.skip_to_token() is not none { fail here(input, :no_operator) }

  parsed.value
}

fn here(input: Scanner, mistake: Mistake) -> ParseError {
  ParseError { mistake, offset: input.offset() }
}

fn read_sum(edit input: Scanner, alphabet: Alphabet) -> Part {
  max_depth 1000  // Deeper brackets could overflow the stack.

  var total = read_product(edit input, alphabet)

  // The next term's sign is read as a part of it.
  while input.skip_to_token() is some('+' | '-') {
    term = read_product(edit input, alphabet)
    total = Part { value: total.value.add(term.value), power: max(total.power, term.power) }
  }

  total
}

fn read_product(edit input: Scanner, alphabet: Alphabet) -> Part {
  var product = read_signed(edit input, alphabet)
  loop {
    factor = if input.eat_token("/") {
      read_reciprocal(edit input, alphabet)
    } else if input.eat_token("*") or alphabet.begins_factor(input.skip_to_token()) {
      read_signed(edit input, alphabet)
    } else {
      return product
    }

    product = Part {
      value: product.value.mul(factor.value),
      power: max(product.power, factor.power),
    }
  }
}

// Returns true if a factor that begins this way needs no * before it.
fn Alphabet.begins_factor(self, next: u8?) -> Bool {
  next is some(byte) and (byte is 'x' | '(' or @parameter == byte)
}

fn read_reciprocal(edit input: Scanner, alphabet: Alphabet) -> Part {
  _ = input.skip_to_token()
  offset = input.offset()
  divisor = read_signed(edit input, alphabet)
  if divisor.value.is_zero() { fail ParseError { mistake: :divides_by_zero, offset } }
  if divisor.value.degree() > 0 { fail ParseError { mistake: :divides_by_x, offset } }

  number = divisor.value.to_number() else fail ParseError { mistake: :divides_by_parameter, offset }
  Part { ..divisor, value: Bivariate.of(Polynomial.constant(Fraction(1).div(number))) }
}

fn read_signed(edit input: Scanner, alphabet: Alphabet) -> Part {
  var is_negative = false
  loop {
    if input.eat_token("-") {
      is_negative = not is_negative
    } else if not input.eat_token("+") {
      break
    }
  }

  unsigned = read_power(edit input, alphabet)
  if is_negative { Part { ..unsigned, value: unsigned.value.neg() } } else { unsigned }
}

fn read_power(edit input: Scanner, alphabet: Alphabet) -> Part {
  base = read_atom(edit input, alphabet)
  if not (input.eat_token("^") or input.eat_token("**")) { return base }

  if input.skip_to_token() is not some('0'..='9' | '(') { fail here(input, :bad_exponent) }

  offset = input.offset()
  not_whole = ParseError { mistake: :bad_exponent, offset }
  exponent = read_atom(edit input, alphabet).value.to_number() else fail not_whole
  if not exponent.is_natural() { fail not_whole }

  too_large = ParseError { mistake: :huge_exponent, offset }
  count = exponent.to_int() else fail too_large
  if count > max_power / base.power { fail too_large }

  // A power of 0 counts as the number 1, or (x^0 + x^0) could be raised without limit.
  Part { value: base.value.pow(count), power: max(base.power * count, 1) }
}

fn read_atom(edit input: Scanner, alphabet: Alphabet) -> Part {
  if input.eat_token("x") { return Part { value: Bivariate.of(alphabet.x) } }

  if alphabet.parameter is some(letter) and input.eat_token("{Char(letter)}") {
    return Part { value: Bivariate([Polynomial.zero(), Polynomial.of_ints([1])]) }
  }

  if input.eat_token("(") {
    inner = read_sum(edit input, alphabet)
    if not input.eat_token(")") { fail here(input, :unclosed) }
    return inner
  }

  offset = input.offset()
  number = read_number(edit input) else fail ParseError { mistake: :no_term, offset }
  Part { value: Bivariate.of(Polynomial.constant(number)) }
}

// A decimal is exact, so 0.1 is 1/10.
fn read_number(edit input: Scanner) -> Fraction? {
  whole = input.eat_while(digits)
  places = if input.eat(".") { input.eat_while(digits) } else { "" }
  scaled = try Integer.parse_decimal("{whole}{places}", system.no_limit)
  Fraction.of_integer(scaled).div(Fraction.of_integer(Integer.from_int(10).pow(places.size)))
}
