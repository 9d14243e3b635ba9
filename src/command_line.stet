// Reads the command line, and refuses any input that can't be used.
import cli
import ./bivariate { Bivariate }
import ./equation { Equation }
import ./fraction { Fraction }
import ./initial { Initial }
import ./parse
import ./polynomial { Polynomial }
import ./report { Setting }
import ./sizes { max_order, max_parameter_power, max_parameter_steps, max_steps }

pub type Request = help(lines: List<LogLine>) | solve(Question)

pub data Question {
  typed: Equation,  // This is in x, and the setting has it moved to the point.
  setting: Setting,
  order: Size,
  limit: Size,  // This is how far to look for a logarithm or an ending.
  initial: Initial?,
}

pub data BadInput { message: Text }

// Solves P y'' + Q y' + R y = 0 as exact power series, and shows the working.
// Each coefficient is a polynomial in x, as in: series "x^2" "x" "x^2 - 1/4"
// Q and R may keep a letter, up to its square, as in: series 1-x^2 -2x "l(l+1)" --parameter l
// Then --order and --steps are at most 100, and --steps is 100 by default.
data Options {
  p: cli.AnyText,    // the coefficient of y''
  q: cli.AnyText,    // the coefficient of y'
  r: cli.AnyText,    // the coefficient of y
  at: Text = "0",    // the point to expand around, such as 1 or -1/2
  order: Order = 8,  // how many powers past the leading one to print
  // how far to look for a logarithm or an ending, if that's past the order (1000 by default)
  steps: Steps?,
  parameter: Text?,  // a letter to keep in Q and R, to find the values at which a series ends
  initial: Text?,    // y and y' at an ordinary point, such as -1,1/2, to get the solution that fits
}

Options is cli.Cli {
  p as "P",
  q as "Q",
  r as "R",
  at as "--at POINT",
  order as "--order N",
  steps as "--steps N",
  parameter as "--parameter K",
  initial as "--initial V,S"
}

type Order = Int where 0 <= it <= max_order
type Steps = Int where 0 <= it <= max_steps

const default_steps = 1000

// The report uses these letters for other things.
const reserved_letters = "a b c n r s t x y z C O P Q R"

// The help is returned and not printed, so that losing it is reported like losing any other output.
pub fn read_request(words: [Text]) -> Request {
  search = search_for_parameter(words)

  // `cli` takes a bare -h for --help. If the parameter is h, it's a coefficient, so it's spelled in
  // a way that isn't an option.
  spelled = words.map(word => if word == "-h" and search.name == "h" { "-(h)" } else { word[..] })
  options = cli.parse<Options>("series", spelled) catch e {
    if e.reason is :help { return :help(e.help) }
    if e.reason is :invalid { refuse_size(e.name.unquoted(), search.is_mentioned) }
    fail e
  }

  :solve(read_question(options))
}

// What has to be known of --parameter before there are Options, or when there won't be any.
data ParameterSearch {
  is_mentioned: Bool = false,  // The word is there, even if it's after -- or has no value.
  name: Text? = none,          // This is the last value that it's given as an option.
}

fn search_for_parameter(words: [Text]) -> ParameterSearch {
  options_end = words.find("--") else words.size
  var search = ParameterSearch {}
  for at, word in words {
    (option, joined) = word.cut('=')
    if option != "--parameter" { continue }

    search.is_mentioned = true
    if at < options_end and (joined else words.get(at + 1)) is some(name) { search.name = name }
  }

  search
}

// If `cli` has rejected the value of --order or --steps, this fails with that option's range.
// A message on the type's `where` wouldn't do, since `cli` doesn't use it for a number that's too
// long for an Int.
fn refuse_size(option: Str, has_parameter: Bool) {
  largest = largest_size(option) else return
  if has_parameter { fail too_large_with_parameter(option) }

  fail BadInput { message: "{option} has to be from 0 to {largest}" }
}

table largest_size(option: Str) -> Int? {
  "--order" => max_order
  "--steps" => max_steps
  else      => none
}

fn read_question(options: Options) -> Question {
  initial = read_initial(options)
  letter = read_parameter(options)
  typed = read_equation(options, letter)
  point = read_point(options.at)
  moved = typed.around(point)
  if initial is not none and moved.classify() != :ordinary {
    fail BadInput {
      message: "with --initial, the point has to be ordinary, but x = {point} is singular",
    }
  }

  steps = options.steps else if letter is none { default_steps } else { max_parameter_steps }
  Question {
    typed,
    setting: Setting { point, equation: moved, parameter: options.parameter },
    order: options.order,
    limit: max(steps, options.order),
    initial,
  }
}

// Returns the parameter's letter, once it's seen that the other options allow one.
fn read_parameter(options: Options) -> u8? {
  name = try options.parameter
  if name.size != 1 or not name[0].is_letter() {
    fail BadInput { message: "--parameter has to be one ASCII letter, such as k" }
  }

  if reserved_letters.contains(name) {
    fail BadInput {
      message: "--parameter can't be one of the report's own letters, which are {reserved_letters}",
    }
  }

  if options.order > max_parameter_steps { fail too_large_with_parameter("--order") }
  if options.steps is some(steps) and steps > max_parameter_steps {
    fail too_large_with_parameter("--steps")
  }

  for (place, text) in [("P", options.p.text()), ("--at", options.at)] {
    if text.contains(name) {
      fail BadInput { message: "the parameter {name} can't be in {place}, but only in Q and R" }
    }
  }

  name[0]
}

fn read_polynomial(name: Str, text: Str) -> Polynomial {
  parse.polynomial(text) catch e { fail unreadable(name, e) }
}

fn read_with_parameter(name: Str, text: Str, parameter: u8?) -> Bivariate {
  letter = parameter else return Bivariate.of(read_polynomial(name, text))
  parse.with_parameter(text, letter) catch e {
    fail match e {
      parse.ParseError(mistake) => unreadable(name, mistake)
      parse.HighPower(_) => BadInput {
        message: "{name} has a power of {Char(letter)} past {Char(letter)}^{max_parameter_power}, once it's multiplied out",
      }
    }
  }
}

fn read_equation(options: Options, parameter: u8?) -> Equation {
  p = read_polynomial("P", options.p.text())
  q = read_with_parameter("Q", options.q.text(), parameter)
  r = read_with_parameter("R", options.r.text(), parameter)
  if p.is_zero() {
    fail BadInput { message: "P is 0, so the equation isn't of second order" }
  }

  equation = Equation { p, q, r }
  if parameter is some(letter) and not equation.has_parameter() {
    fail BadInput {
      message: "neither Q nor R keeps the parameter {Char(letter)}, once they're multiplied out",
    }
  }

  equation
}

// Returns none if it isn't a rational number.
fn read_rational(name: Str, text: Str) -> Fraction? {
  number = parse.polynomial(text) catch e {
    if e.mistake == :huge_exponent { fail unreadable(name, e) }
    return none
  }

  if number.degree() > 0 { none } else { number.coefficient(0) }
}

fn read_point(text: Str) -> Fraction {
  not_a_number = BadInput { message: "--at has to be a rational number, such as 2, -1/3 or 0.5" }
  read_rational("--at", text) else fail not_a_number
}

fn read_initial(options: Options) -> Initial? {
  text = try options.initial
  if options.parameter is not none {
    fail BadInput { message: "--initial can't be used with --parameter" }
  }

  not_a_pair = BadInput {
    message: "--initial has to be two rational numbers with a comma between them, such as -1,1/2",
  }

  (before, some(after)) = text.cut(',') else fail not_a_pair
  value = read_rational("the value in --initial", before) else fail not_a_pair
  slope = read_rational("the slope in --initial", after) else fail not_a_pair
  if value.is_zero() and slope.is_zero() {
    fail BadInput { message: "--initial can't be 0,0, which only y = 0 fits" }
  }

  Initial { value, slope }
}

fn unreadable(name: Str, e: parse.ParseError) -> BadInput {
  BadInput { message: "can't read {name} at character {e.offset + 1}: {e.mistake.message}" }
}

fn too_large_with_parameter(option: Str) -> BadInput {
  BadInput { message: "with --parameter, {option} has to be from 0 to {max_parameter_steps}" }
}
