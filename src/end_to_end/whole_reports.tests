// Every byte of some reports, which are kept in test/reports/ and test/parameter/.
import server/scenarios { CommandResult, run_command }
import /src/main { with_tool }

const reports = embed "../../test/reports/"

const parameter_reports = embed "../../test/parameter/"

// Expects that all of the output is the file NAME.out in this folder.
fn expect_report(arguments: Str, exit_code: Int, folder: [(Str, [u8])], name: Str) {
  (_, report) = folder.first_where(((file, _)) => file == "{name}.out") else panic("it's there")
  expect run_command(arguments) == CommandResult { exit_code, stdout: report.utf8_lossy() }
}

test "the whole report for Bessel's equation of order 1" with scenarios {
  with_tool(() => expect_report("x^2 x 'x^2 - 1' --order 4", 0, reports, "bessel"))
}

test "whole reports of other kinds" with scenarios {
  (name, arguments, exit_code) = each(
    ("equal_exponents", "1-x^2 -2x 6 --at 1 --order 2", 0),
    ("half_gap", "2x 1-2x 3 --order 2", 0),
    ("complex", "x^2 3x 3", 1),
    ("fitted_sum", "1-x^2 -2x 6 --at 1/2 --order 2 --initial -1/8,3/2", 0),
    ("fitted_undecided", "1 1+x/10 -1 --order 2 --steps 9 --initial 1,2", 0),
    ("every_value", "'(x-1)(2-x)' '3/2-k(x-1)' k --at 1 --parameter k --order 1", 0),
  )
  with_tool(() => expect_report(arguments, exit_code, reports, name))
}

test "whole reports with a parameter" with scenarios {
  (name, arguments, exit_code) = each(
    ("hermite", "1 -2x K-1 --parameter K --order 4", 0),
    ("legendre", "1-x^2 -2x 'l(l+1)' --parameter l --at 1 --order 2", 0),
    ("hydrogen", "x 2-2x p-2 --parameter p --order 2", 0),
    ("ordinary_if", "x 0 k --parameter k --order 2", 0),
    ("surds", "1 -2x k^2 --parameter k --order 2", 0),
    ("oscillator", "1 0 E-x^2 --parameter E --order 4", 0),
    ("bessel", "x^2 x x^2-v^2 --parameter v", 1),
    ("irregular", "x^4 0 'k x+1' --parameter k", 1),
    ("irregular_at_most", "x^3 k 1 --parameter k", 1),
    ("irregular_unseen", "x^4 0 k+x --parameter k", 1),
  )
  with_tool(() => expect_report(arguments, exit_code, parameter_reports, name))
}
