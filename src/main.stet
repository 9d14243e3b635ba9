// series P Q R [--at POINT] [--order N] [--steps N] [--parameter K] [--initial V,S]
//
// Prints the working as it goes, and ends with an exit code.
part promises

import cli
import io
import ./command_line { BadInput }
import ./ending
import ./equation { Equation }
import ./fraction { Fraction }
import ./initial { Initial, fit }
import ./outcome
import ./quadratic { Pair }
import ./rationals { Rational }
import ./report { Setting }
import ./solve { Solutions }

table Exit    | code: u8 {
  done        | 0
  unsupported | 1
  undecided   | 1
  bad_input   | 2
  output_lost | 3
  pipe_closed | 141
}

// No series is worded until it has passed its check against the equation that it's printed for.
claim before report.working(setting, found) { found.pass_check(setting.equation) }
claim before report.conclusion(setting, found) { found.pass_check(setting.equation) }
claim before report.fitted(setting, found, y) { y.pass_check(setting.equation, found) }

fn run() -> Exit {
  // What's solved is the equation in the heading, moved to the point in the heading.
  claim before explain(solved, _, _, _) {
    any report.heading(asked, center, _) returned _ {
      solved.point == center and solved.equation == asked.around(center)
    }
  }

  // It's solved for the initial values that were read, and a singular point then gets no report.
  claim before explain(_, _, _, wanted) { command_line.read_initial returned wanted }
  claim before report.heading(asked, center, _) {
    any command_line.read_initial(_) returned wanted {
      wanted is none or asked.around(center).classify() == :ordinary
    }
  }

  match command_line.read_request(Env.args().map(each => "{each}")) {
    :help(lines) => {
      for line in lines { io.write_stdout("{line}\n") }
      :done
    }
    :solve(question) => {
      setting = question.setting
      io.write_stdout(report.heading(question.typed, setting.point, setting.parameter))
      explain(setting, question.order, question.limit, question.initial)
    }
  }
}

// Writes all of the report that follows its heading. src/promises.stet defines the claims' terms.
fn explain(setting: Setting, order: Size, limit: Size, initial: Initial?) -> Exit {
  spec moved = setting.equation

  proved require initial is none or moved.classify() == :ordinary
  claim if succeeds { has_given_what_is_due(moved, initial, result) }

  // Each section is written only where it's true.
  claim before report.exponents_unsettled(_) { needs_a_value(moved) }
  claim before report.classification(_, said) {
    said == moved.classify() and not needs_a_value(moved)
  }

  claim before report.irregular_point() { is_always_irregular(moved) }
  claim before report.exponents_not_rational(_) { lacks_only_rational_exponents(moved) }
  claim before report.logarithm_undecided(_, gap, said) {
    said == limit and is_far_gap(moved, gap, limit)
  }

  claim before report.working(_, found) { may_show(moved, found) }
  claim before report.conclusion(_, _) { moved.is_supported() }
  claim before report.fitted(_, _, y) { initial is some(wanted) and y.initial == wanted }

  // Deciding on an ending can be slow, so the coefficients are written out first.
  claim before ending.of_plain(_, _) { is_working_written() }
  claim before ending.of_logarithmic(_, _) { is_working_written() }
  claim before ending.only_multiple(_) { is_working_written() }

  prove if moved.classify() == :ordinary { moved.is_supported() } by { moved.ordinary_exponents() }
  exponents = explain_point(setting) else return :unsupported
  io.write_stdout(report.derivation(setting))
  found = solve.solve(setting.equation, exponents, order, limit) else {
    io.write_stdout(report.logarithm_undecided(setting, exponents.gap(), limit))
    return :undecided
  }

  io.write_stdout(report.working(setting, found))
  decided = outcome.decide(setting.equation, found, limit)
  io.write_stdout(report.conclusion(setting, decided))
  if initial is some(values) {
    y = fit(setting.equation, decided, values, limit)
    io.write_stdout(report.fitted(setting, decided, y))
  }

  :done
}

// Writes steps 1 and 2, and returns the exponents. If the equation is unsupported, it writes the
// reason and returns none.
fn explain_point(setting: Setting) -> Pair? {
  claim if succeeds { (result is not none) == setting.equation.is_supported() }
  claim if succeeds and result is some(pair) {
    setting.equation.has_exponents(pair.larger.value(), pair.smaller.value())
  }

  if setting.equation.parameter_settles_exponents() and not setting.equation.has_fixed_high_pole() {
    io.write_stdout(report.exponents_unsettled(setting))
    return none
  }

  kind = setting.equation.classify()
  io.write_stdout(report.classification(setting, kind))
  if kind == :irregular_singular {
    prove setting.equation.has_fixed_high_pole_spec()
    prove every k: Rational { setting.equation.is_irregular_for(k) } by {
      equation.fixed_pole_stays(k, 1, setting.equation.q, setting.equation.p)
      equation.fixed_pole_stays(k, 2, setting.equation.r, setting.equation.p)
    }

    io.write_stdout(report.irregular_point())
    return none
  }

  roots = quadratic.solve(setting.equation.indicial())
  io.write_stdout(report.exponents(setting, roots))
  match roots {
    :rational(exponents) => {
      prove setting.equation.is_exponent(exponents.larger.value())
      exponents
    }
    :not_rational(surds) => {
      io.write_stdout(report.exponents_not_rational(surds))
      none
    }
  }
}

fn complain(exit: Exit, message: Str) -> u8 {
  io.print_error("series: {message}")
  exit.code
}

fn main() -> u8 {
  exit = run() catch e {
    return match e {
      cli.Error(mistake) => cli.report(mistake)
      BadInput(bad) => complain(:bad_input, bad.message)
      io.Error(problem) if problem.reason is :closed => Exit.pipe_closed.code
      io.Error(problem) => complain(:output_lost, "the output is incomplete: {problem}")
    }
  }

  exit.code
}
