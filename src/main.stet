// series P Q R [--at POINT] [--order N] [--steps N] [--parameter K] [--initial V,S]
//
// Prints the working as it goes, and ends with an exit code.
import cli
import io
import ./command_line { BadInput }
import ./ending
import ./equation
import ./initial { Initial }
import ./outcome
import ./quadratic
import ./rationals { Rational }
import ./report
import ./solve

table Exit    | code: u8 {
  done        | 0
  unsupported | 1
  undecided   | 1
  bad_input   | 2
  output_lost | 3
  pipe_closed | 141
}

// No series is worded until it has passed its check against the equation that it's printed for.
claim before report.working(setting, found) { found.pass_check(setting.equation) }
claim before report.conclusion(setting, found) { found.pass_check(setting.equation) }
claim before report.fitted(setting, found, y) { y.pass_check(setting.equation, found) }

fn run() -> Exit {
  // What's solved is the equation in the heading, moved to the point in the heading.
  claim before explain(solved, _, _, _) {
    any report.heading(asked, center, _) returned _ {
      solved.point == center and solved.equation == asked.around(center)
    }
  }

  // It's solved for the initial values that were read, and a singular point then gets no report.
  claim before explain(_, _, _, wanted) { command_line.read_initial returned wanted }
  claim before report.heading(asked, center, _) {
    any command_line.read_initial(_) returned wanted {
      wanted is none or asked.around(center).classify() == :ordinary
    }
  }

  match command_line.read_request(Env.args().map(each => "{each}")) {
    :help(lines) => {
      for line in lines { io.write_stdout("{line}\n") }
      :done
    }
    :solve(question) => {
      setting = question.setting
      io.write_stdout(report.heading(question.typed, setting.point, setting.parameter))
      explain(setting, question.order, question.limit, question.initial)
    }
  }
}

fn explain(setting: report.Setting, order: Size, limit: Size, start: Initial?) -> Exit {
  spec is_supported = setting.equation.is_supported()

  proved require start is none or setting.equation.classify() == :ordinary

  // A series is worked out and written for every equation that's supported, and for no other,
  // unless the logarithm is said to be undecided.
  claim before report.working(_, _) { is_supported }
  claim before report.conclusion(_, _) { is_supported }
  claim if succeeds and is_supported {
    (result == :done and report.working called and report.conclusion called)
      or (result == :undecided
        and report.logarithm_undecided called
        and report.working never called)
  }

  // An ordinary point always gets its two series, and never a logarithm or a doubt about one.
  spec is_ordinary = setting.equation.classify() == :ordinary
  claim if succeeds and is_ordinary { result == :done and report.conclusion called }
  claim before report.logarithm_undecided(_, _, _) { not is_ordinary }
  claim before report.working(_, found) { not is_ordinary or found.second.log_constant.is_zero() }

  // A finished report has y just if initial values were given, and y is for those.
  claim if succeeds and result == :done and start is not none { report.fitted called }
  claim before report.fitted(_, _, y) { start is some(wanted) and y.initial == wanted }

  // That's said only of a whole gap past the limit, and the gap is what's advised.
  claim before report.logarithm_undecided(_, gap, said) {
    is_supported
      and said == limit
      and gap.bottom() == 1
      and gap.top() > limit
      and any report.exponents(_, roots) returned _ {
        roots is :rational(pair) and gap.value() == pair.larger.value().sub(pair.smaller.value())
      }
  }

  // An unsupported equation gets a reason, and no reason is given that isn't true.
  claim if succeeds and not is_supported {
    result == :unsupported
      and (report.exponents_unsettled called
        or report.irregular_point called
        or report.exponents_not_rational called)
  }

  claim before report.exponents_unsettled(_) { not setting.equation.starts_without_parameter() }

  claim before report.irregular_point() {
    not is_supported and setting.equation.classify() == :irregular_singular
  }

  // A point that's called irregular is so for every value of the parameter. It's called so if a
  // pole is too high and the parameter doesn't lead it, as giving a value would then be no use.
  claim before report.irregular_point() {
    every k: Rational { setting.equation.is_irregular_for(k) }
  }

  claim before report.exponents_unsettled(_) { not setting.equation.has_fixed_high_pole() }
  claim if succeeds and setting.equation.has_fixed_high_pole() {
    report.classification called and report.irregular_point called
  }

  claim before report.exponents_not_rational(_) {
    not is_supported
      and setting.equation.classify() != :irregular_singular
      and setting.equation.starts_without_parameter()
  }

  claim before report.classification(_, said) {
    said == setting.equation.classify()
      and (setting.equation.starts_without_parameter() or setting.equation.has_fixed_high_pole())
  }

  // Deciding on an ending can be slow, so the coefficients are written out first.
  claim before ending.of_plain(_, _) {
    any report.working(_, _) returned text { io.write_stdout(text.bytes) returned _ }
  }

  claim before ending.of_logarithmic(_, _) {
    any report.working(_, _) returned text { io.write_stdout(text.bytes) returned _ }
  }

  claim before ending.only_multiple(_) {
    any report.working(_, _) returned text { io.write_stdout(text.bytes) returned _ }
  }

  prove if is_ordinary { is_supported } by { setting.equation.ordinary_exponents() }
  if setting.equation.parameter_settles_exponents()
      and not setting.equation.is_plainly_irregular() {
    io.write_stdout(report.exponents_unsettled(setting.parameter))
    return :unsupported
  }

  kind = setting.equation.classify()
  io.write_stdout(report.classification(setting, kind))
  if kind == :irregular_singular {
    prove setting.equation.has_fixed_high_pole()
    prove every k: Rational { setting.equation.is_irregular_for(k) } by {
      equation.fixed_pole_stays(k, 1, setting.equation.q, setting.equation.p)
      equation.fixed_pole_stays(k, 2, setting.equation.r, setting.equation.p)
    }

    io.write_stdout(report.irregular_point())
    return :unsupported
  }

  roots = quadratic.solve(setting.equation.indicial())
  io.write_stdout(report.exponents(setting, roots))
  match roots {
    :rational(exponents) => {
      prove setting.equation.is_exponent(exponents.larger.value())
      io.write_stdout(report.derivation(setting))
      found = solve.solve(setting.equation, exponents, order, limit) else {
        io.write_stdout(report.logarithm_undecided(setting, exponents.gap(), limit))
        return :undecided
      }

      io.write_stdout(report.working(setting, found))
      decided = outcome.decide(setting.equation, found, limit)
      io.write_stdout(report.conclusion(setting, decided))
      if start is some(given) {
        y = initial.fit(setting.equation, decided, given, limit)
        io.write_stdout(report.fitted(setting, decided, y))
      }

      :done
    }
    :not_rational(surds) => {
      io.write_stdout(report.exponents_not_rational(surds))
      :unsupported
    }
  }
}

fn complain(exit: Exit, message: Str) -> u8 {
  io.print_error("series: {message}")
  exit.code
}

fn main() -> u8 {
  exit = run() catch e {
    return match e {
      cli.Error(mistake) => cli.report(mistake)
      BadInput(bad) => complain(:bad_input, bad.message)
      io.Error(problem) if problem.reason is :closed => Exit.pipe_closed.code
      io.Error(problem) => complain(:output_lost, "the output is incomplete: {problem}")
    }
  }

  exit.code
}
