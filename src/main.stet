// series P Q R [--at POINT] [--order N] [--steps N] [--parameter K] [--initial V,S]
//
// Reads the command line, and prints the working as it goes.
import cli
import io
import ./bivariate { Bivariate }
import ./ending
import ./equation { Equation }
import ./fraction { Fraction }
import ./initial { Initial }
import ./outcome
import ./parse
import ./polynomial { Polynomial }
import ./quadratic
import ./rationals { Rational }
import ./report
import ./sizes { max_order, max_parameter_power, max_parameter_steps, max_steps }
import ./solve

// Solves P y'' + Q y' + R y = 0 as exact power series, and shows the working.
// Each coefficient is a polynomial in x, as in: series "x^2" "x" "x^2 - 1/4"
// Q and R may keep a letter, up to its square, as in: series 1-x^2 -2x "l(l+1)" --parameter l
// Then --order and --steps are at most 100, and --steps is 100 by default.
data Options {
  p: cli.AnyText,    // the coefficient of y''
  q: cli.AnyText,    // the coefficient of y'
  r: cli.AnyText,    // the coefficient of y
  at: Text = "0",    // the point to expand around, such as 1 or -1/2
  order: Order = 8,  // how many powers past the leading one to print
  // how far to look for a logarithm or an ending, if that's past the order (1000 by default)
  steps: Steps?,
  parameter: Text?,  // a letter to keep in Q and R, to find the values at which a series ends
  initial: Text?,    // y and y' at an ordinary point, such as -1,1/2, to get the solution that fits
}

type Order = Int where 0 <= it <= max_order
type Steps = Int where 0 <= it <= max_steps

const default_steps = 1000

// The report uses these letters for other things.
const reserved_letters = "a b c n r s t x y z C O P Q R"

// The message isn't on the `where`, which never sees a number that's too large for an Int.
table largest_for(option: Str) -> Int? {
  "--order" => max_order
  "--steps" => max_steps
  else      => none
}

Options is cli.Cli {
  p as "P",
  q as "Q",
  r as "R",
  at as "--at POINT",
  order as "--order N",
  steps as "--steps N",
  parameter as "--parameter K",
  initial as "--initial V,S"
}

type BadInput { message: Text }

table Exit    | code: u8 {
  done        | 0
  unsupported | 1
  undecided   | 1
  bad_input   | 2
  output_lost | 3
  pipe_closed | 141
}

fn unreadable(name: Str, e: parse.ParseError) -> BadInput {
  BadInput { message: "can't read {name} at character {e.offset + 1}: {e.mistake.message}" }
}

fn too_large_with_parameter(option: Str) -> BadInput {
  BadInput { message: "with --parameter, {option} has to be from 0 to {max_parameter_steps}" }
}

// This is for a command line that was refused, and so has no Options.
fn asks_for_parameter() -> Bool { Env.args().any(each => each.cut('=').0 == "--parameter") }

// What the last --parameter names. This is needed before there are Options.
fn named_parameter(words: [Text]) -> Str? {
  var name: Str? = none
  for at, word in words {
    if word == "--" { break }
    if word == "--parameter" and at + 1 < words.size { name = words[at + 1] }
    if word.strip_prefix("--parameter=") is some(joined) { name = joined }
  }

  name
}

// `cli` takes a bare -h for --help. If the parameter is h, it's a coefficient, so it's spelled in
// a way that isn't an option.
fn read_options() -> Options {
  var words = Env.args().map(each => "{each}")
  if named_parameter(words) == "h" {
    for edit word in words {
      if word == "-h" { word = "-(h)" }
    }
  }

  cli.parse<Options>("series", words.map(word => word[..]))
}

// Returns the parameter's letter, once it's seen that the other options allow one.
fn read_parameter(options: Options) -> u8? {
  name = try options.parameter
  if name.size != 1 or not name[0].is_letter() {
    fail BadInput { message: "--parameter has to be one ASCII letter, such as k" }
  }

  if reserved_letters.contains(name) {
    fail BadInput {
      message: "--parameter can't be one of the report's own letters, which are {reserved_letters}",
    }
  }

  if options.order > max_parameter_steps { fail too_large_with_parameter("--order") }
  if options.steps is some(steps) and steps > max_parameter_steps {
    fail too_large_with_parameter("--steps")
  }

  for (place, text) in [("P", options.p.text()), ("--at", options.at)] {
    if text.contains(name) {
      fail BadInput { message: "the parameter {name} can't be in {place}, but only in Q and R" }
    }
  }

  name[0]
}

fn read_polynomial(name: Str, text: Str) -> Polynomial {
  parse.polynomial(text) catch e { fail unreadable(name, e) }
}

fn read_with_parameter(name: Str, text: Str, parameter: u8?) -> Bivariate {
  letter = parameter else return Bivariate.of(read_polynomial(name, text))
  parse.with_parameter(text, letter) catch e {
    fail match e {
      parse.ParseError(mistake) => unreadable(name, mistake)
      parse.HighPower(_) => BadInput {
        message: "{name} has a power of {Char(letter)} past {Char(letter)}^{max_parameter_power}, once it's multiplied out",
      }
    }
  }
}

fn read_equation(options: Options, parameter: u8?) -> Equation {
  p = read_polynomial("P", options.p.text())
  q = read_with_parameter("Q", options.q.text(), parameter)
  r = read_with_parameter("R", options.r.text(), parameter)
  if p.is_zero() {
    fail BadInput { message: "P is 0, so the equation isn't of second order" }
  }

  equation = Equation { p, q, r }
  if parameter is some(letter) and not equation.has_parameter() {
    fail BadInput {
      message: "neither Q nor R keeps the parameter {Char(letter)}, once they're multiplied out",
    }
  }

  equation
}

// Returns none if it isn't a rational number.
fn read_number(name: Str, text: Str) -> Fraction? {
  number = parse.polynomial(text) catch e {
    if e.mistake == :huge_exponent { fail unreadable(name, e) }
    return none
  }

  if number.degree() > 0 { none } else { number.coefficient(0) }
}

fn read_point(text: Str) -> Fraction {
  not_a_number = BadInput { message: "--at has to be a rational number, such as 2, -1/3 or 0.5" }
  read_number("--at", text) else fail not_a_number
}

fn read_initial(options: Options) -> Initial? {
  text = try options.initial
  if options.parameter is not none {
    fail BadInput { message: "--initial can't be used with --parameter" }
  }

  not_a_pair = BadInput {
    message: "--initial has to be two rational numbers with a comma between them, such as -1,1/2",
  }

  (before, some(after)) = text.cut(',') else fail not_a_pair
  value = read_number("the value in --initial", before) else fail not_a_pair
  slope = read_number("the slope in --initial", after) else fail not_a_pair
  if value.is_zero() and slope.is_zero() {
    fail BadInput { message: "--initial can't be 0,0, which only y = 0 fits" }
  }

  Initial { value, slope }
}

// No series is worded until it has passed its check against the equation that it's printed for.
claim before report.working(setting, found) { found.pass_check(setting.equation) }
claim before report.conclusion(setting, found) { found.pass_check(setting.equation) }
claim before report.fitted(setting, found, y) { y.pass_check(setting.equation, found) }

fn run() -> Exit {
  // What's solved is the equation in the heading, moved to the point in the heading.
  claim before explain(solved, _, _, _) {
    any report.heading(asked, center, _) returned _ {
      solved.point == center and solved.equation == asked.around(center)
    }
  }

  // It's solved for the initial values that were read, and a singular point then gets no report.
  claim before explain(_, _, _, wanted) { read_initial returned wanted }
  claim before report.heading(asked, center, _) {
    any read_initial(_) returned wanted {
      wanted is none or asked.around(center).classify() == :ordinary
    }
  }

  // The help is written here, so that losing it is reported like losing any other output.
  options = read_options() catch e {
    if e.reason is :invalid and largest_for(e.name.unquoted()) is some(largest) {
      if asks_for_parameter() { fail too_large_with_parameter(e.name.unquoted()) }

      fail BadInput { message: "{e.name} has to be from 0 to {largest}" }
    }

    if e.reason is not :help { fail e }

    for line in e.help { io.write_stdout("{line}\n") }
    return :done
  }

  start = read_initial(options)
  letter = read_parameter(options)
  given = read_equation(options, letter)
  point = read_point(options.at)
  if start is not none and given.around(point).classify() != :ordinary {
    fail BadInput {
      message: "with --initial, the point has to be ordinary, but x = {point} is singular",
    }
  }

  parameter = options.parameter else ""
  io.write_stdout(report.heading(given, point, parameter))

  steps = options.steps else if letter is none { default_steps } else { max_parameter_steps }
  setting = report.Setting { point, equation: given.around(point), parameter }
  explain(setting, options.order, max(steps, options.order), start)
}

fn explain(setting: report.Setting, order: Order, limit: Steps, start: Initial?) -> Exit {
  spec is_supported = setting.equation.is_supported()

  proved require start is none or setting.equation.classify() == :ordinary

  // A series is worked out and written for every equation that's supported, and for no other,
  // unless the logarithm is said to be undecided.
  claim before report.working(_, _) { is_supported }
  claim before report.conclusion(_, _) { is_supported }
  claim if succeeds and is_supported {
    (result == :done and report.working called and report.conclusion called)
      or (result == :undecided
        and report.logarithm_undecided called
        and report.working never called)
  }

  // An ordinary point always gets its two series, and never a logarithm or a doubt about one.
  spec is_ordinary = setting.equation.classify() == :ordinary
  claim if succeeds and is_ordinary { result == :done and report.conclusion called }
  claim before report.logarithm_undecided(_, _, _) { not is_ordinary }
  claim before report.working(_, found) { not is_ordinary or found.second.log_constant.is_zero() }

  // A finished report has y just if initial values were given, and y is for those.
  claim if succeeds and result == :done and start is not none { report.fitted called }
  claim before report.fitted(_, _, y) { start is some(wanted) and y.initial == wanted }

  // That's said only of a whole gap past the limit, and the gap is what's advised.
  claim before report.logarithm_undecided(_, gap, said) {
    is_supported
      and said == limit
      and gap.bottom() == 1
      and gap.top() > limit
      and any report.exponents(_, roots) returned _ {
        roots is :rational(pair) and gap.value() == pair.larger.value().sub(pair.smaller.value())
      }
  }

  // An unsupported equation gets a reason, and no reason is given that isn't true.
  claim if succeeds and not is_supported {
    result == :unsupported
      and (report.exponents_unsettled called
        or report.irregular_point called
        or report.exponents_not_rational called)
  }

  claim before report.exponents_unsettled(_) { not setting.equation.starts_without_parameter() }

  claim before report.irregular_point() {
    not is_supported and setting.equation.classify() == :irregular_singular
  }

  // A point that's called irregular is so for every value of the parameter. It's called so if a
  // pole is too high and the parameter doesn't lead it, as giving a value would then be no use.
  claim before report.irregular_point() {
    every k: Rational { setting.equation.is_irregular_for(k) }
  }

  claim before report.exponents_unsettled(_) { not setting.equation.has_fixed_high_pole() }
  claim if succeeds and setting.equation.has_fixed_high_pole() {
    report.classification called and report.irregular_point called
  }

  claim before report.exponents_not_rational(_) {
    not is_supported
      and setting.equation.classify() != :irregular_singular
      and setting.equation.starts_without_parameter()
  }

  claim before report.classification(_, said) {
    said == setting.equation.classify()
      and (setting.equation.starts_without_parameter() or setting.equation.has_fixed_high_pole())
  }

  // Deciding on an ending can be slow, so the coefficients are written out first.
  claim before ending.of_plain(_, _) {
    any report.working(_, _) returned text { io.write_stdout(text.bytes) returned _ }
  }

  claim before ending.of_logarithmic(_, _) {
    any report.working(_, _) returned text { io.write_stdout(text.bytes) returned _ }
  }

  claim before ending.only_multiple(_) {
    any report.working(_, _) returned text { io.write_stdout(text.bytes) returned _ }
  }

  prove if is_ordinary { is_supported } by { setting.equation.ordinary_exponents() }
  if setting.equation.parameter_settles_exponents()
      and not setting.equation.is_plainly_irregular() {
    io.write_stdout(report.exponents_unsettled(setting.parameter))
    return :unsupported
  }

  kind = setting.equation.classify()
  io.write_stdout(report.classification(setting, kind))
  if kind == :irregular_singular {
    prove setting.equation.has_fixed_high_pole()
    prove every k: Rational { setting.equation.is_irregular_for(k) } by {
      equation.fixed_pole_stays(k, 1, setting.equation.q, setting.equation.p)
      equation.fixed_pole_stays(k, 2, setting.equation.r, setting.equation.p)
    }

    io.write_stdout(report.irregular_point())
    return :unsupported
  }

  roots = quadratic.solve(setting.equation.indicial())
  io.write_stdout(report.exponents(setting, roots))
  match roots {
    :rational(exponents) => {
      prove setting.equation.is_exponent(exponents.larger.value())
      io.write_stdout(report.derivation(setting))
      found = solve.solve(setting.equation, exponents, order, limit) else {
        io.write_stdout(report.logarithm_undecided(setting, exponents.gap(), limit))
        return :undecided
      }

      io.write_stdout(report.working(setting, found))
      decided = outcome.decide(setting.equation, found, limit)
      io.write_stdout(report.conclusion(setting, decided))
      if start is some(given) {
        y = initial.fit(setting.equation, decided, given, limit)
        io.write_stdout(report.fitted(setting, decided, y))
      }

      :done
    }
    :not_rational(surds) => {
      io.write_stdout(report.exponents_not_rational(surds))
      :unsupported
    }
  }
}

fn complain(exit: Exit, message: Str) -> u8 {
  io.print_error("series: {message}")
  exit.code
}

fn main() -> u8 {
  exit = run() catch e {
    return match e {
      cli.Error(mistake) => cli.report(mistake)
      BadInput(bad) => complain(:bad_input, bad.message)
      io.Error(problem) if problem.reason is :closed => Exit.pipe_closed.code
      io.Error(problem) => complain(:output_lost, "the output is incomplete: {problem}")
    }
  }

  exit.code
}
