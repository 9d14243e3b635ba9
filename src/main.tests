// These tests run the real main on a simulated machine.
import server/scenarios { CommandResult, run_command }
import ./helpers { Small, Spot, Tail, text_of }
import ./polynomial { Polynomial }

fn with_tool(scene: fn()) { scenarios.run(main, autostart: false, scene) }

fn expect_lines(arguments: Str, exit_code: Int, lines: [Str]) {
  result = run_command(arguments)
  expect result.exit_code == exit_code and result.stderr == ""
  printed = result.stdout.lines().map(line => line.trim())
  for line in lines { expect printed.has(line) }
}

fn expect_refusal(arguments: Str, message: Str) {
  expect run_command(arguments) == CommandResult { exit_code: 2, stderr: "series: {message}\n" }
}

// The lines as they stand under a section's title.
fn indented(lines: [Str]) -> Text { lines.map(line => "   {line}\n").join("") }

// Expects that these lines, and no others, are step 6.
fn expect_endings(arguments: Str, lines: [Str]) {
  result = run_command(arguments)
  expect result.exit_code == 0
  expect result.stdout.contains("6. See if a series ends\n{indented(lines)}\nSolutions")
}

// Expects that the report closes with these lines.
fn expect_closing(arguments: Str, lines: [Str]) {
  result = run_command(arguments)
  expect result.exit_code == 0
  expect result.stdout.ends_with(indented(lines))
}

// Expects the report that's given without --initial, and then this section.
fn expect_fitted(arguments: Str, values: Str, title: Str, lines: [Str]) {
  section = "\n{title}\n{indented(lines)}"
  expect run_command("{arguments} --initial {values}")
    == CommandResult { stdout: run_command(arguments).stdout + section }
}

// Expects that all of the output is the file NAME.out in this folder.
fn expect_report(arguments: Str, exit_code: Int, folder: [(Str, [u8])], name: Str) {
  (_, report) = folder.first_where(((file, _)) => file == "{name}.out") else panic("it's there")
  expect run_command(arguments) == CommandResult { exit_code, stdout: report.utf8_lossy() }
}

// Expects a refusal that gives the limit in plain digits.
fn expect_too_large(arguments: Str, limit: Int) {
  result = run_command(arguments)
  expect result.exit_code == 2 and result.stdout == ""
  expect result.stderr.words().has("{limit}")
}

test "a point other than 0 is moved there, and a coefficient may begin with a minus"
    with scenarios {
  with_tool(() => {
    expect_lines("'1 - x^2' -2x 6 --at -1", 0, [
      "Solve (-x^2 + 1) y'' - 2x y' + 6y = 0 around x = -1",
      "Put t = x + 1. The equation becomes",
      "(-t^2 + 2t) y'' + (-2t + 2) y' + 6y = 0",
      "At t = 0, Q/P has a pole of order 1 and R/P has a pole of order 1.",
      "So x = -1 is a regular singular point.",
    ])
    expect_lines("1 0 -x", 0, ["So x = 0 is an ordinary point."])
  })
}

test "an irregular point is explained, and gets no series" with scenarios {
  expected = """
    Solve x^3 y'' + y = 0 around x = 0

    1. Classify the point
       The coefficients are P = x^3, Q = 0 and R = 1.
       At x = 0, Q/P is finite and R/P has a pole of order 3.
       A regular singular point allows poles of order up to 1 in Q/P and 2 in R/P.
       So x = 0 is an irregular singular point.

    Unsupported: the point is irregular
       The Frobenius method can't give two solutions here, and a series that it does give
       may diverge, so none is printed. You can expand around another point with --at.

    """
  with_tool(() => {
    expect run_command("x^3 0 1") == CommandResult { exit_code: 1, stdout: expected }
  })
}

test "the indicial equation is built and solved" with scenarios {
  with_tool(() => {
    expect_lines("2x^2 -x 1+x", 0, [
      "As x -> 0, x Q/P -> -1/2 and x^2 R/P -> 1/2.",
      "r(r - 1) - (1/2)r + 1/2 = 0",
      "r^2 - (3/2)r + 1/2 = 0",
      "Its roots are r1 = 1 and r2 = 1/2.",
      "They differ by 1/2, which isn't whole, so each gives a series.",
    ])
  })
}

test "the recurrence is derived term by term" with scenarios {
  with_tool(() => {
    expect_lines("1-x^2 -2x 6", 0, [
      "Each term of the equation adds to the coefficient of x^(s - 2):",
      "y''       gives  s(s - 1) a(n)",
      "-x^2 y''  gives  -(s - 3)(s - 2) a(n - 2)",
      "-2x y'    gives  -2(s - 2) a(n - 2)",
      "6y        gives  6a(n - 2)",
      "s(s - 1) a(n) = (s - 4)(s + 1) a(n - 2)",
    ])
  })
}

test "exponents that aren't rational are explained, and get no series" with scenarios {
  with_tool(() => {
    for (arguments, roots, kind) in [
      ("x^2 0 -1", "1/2 +/- sqrt(5/4)", "irrational"),
      ("x^2 x x^2+4", "+/- 2i", "complex"),
      ("x^2 3x 3", "-1 +/- i sqrt(2)", "complex"),
    ] {
      expect_lines(arguments, 1, [
        "Its roots are r = {roots}.",
        "Unsupported: the exponents are {kind}",
      ])
      expect run_command(arguments).stdout.ends_with("another point with --at.\n")
    }
  })
}

const reports = embed "../test/reports/"

test "the whole report for Bessel's equation of order 1" with scenarios {
  with_tool(() => expect_report("x^2 x 'x^2 - 1' --order 4", 0, reports, "bessel"))
}

test "whole reports of other kinds" with scenarios {
  (name, arguments, exit_code) = each(
    ("equal_exponents", "1-x^2 -2x 6 --at 1 --order 2", 0),
    ("half_gap", "2x 1-2x 3 --order 2", 0),
    ("complex", "x^2 3x 3", 1),
    ("fitted_sum", "1-x^2 -2x 6 --at 1/2 --order 2 --initial -1/8,3/2", 0),
    ("fitted_undecided", "1 1+x/10 -1 --order 2 --steps 9 --initial 1,2", 0),
    ("every_value", "'(x-1)(2-x)' '3/2-k(x-1)' k --at 1 --parameter k --order 1", 0),
  )
  with_tool(() => expect_report(arguments, exit_code, reports, name))
}

test "each way that the exponents can differ is explained" with scenarios {
  with_tool(() => {
    expect_lines("2x^2 -x 1+x --order 2", 0, [
      "The factor of b(n) isn't 0 for any n >= 1, so no logarithm is needed.",
      "y2 = x^(1/2) (1 - x + (1/6)x^2 + O(x^3))",
      "Substituting y2 cancels every term through x^(5/2).",
      "The general solution is c1 y1 + c2 y2, for x > 0.",
    ])
    expect_lines("1 0 -x --order 3", 0, [
      "At n = 1 it reads 0 b(1) = 0, which holds, so no logarithm is needed.",
      "y1 = x (1 + (1/12)x^3 + O(x^4))",
      "y2 = 1 + (1/6)x^3 + O(x^4)",
      "The general solution is c1 y1 + c2 y2.",
    ])
    expect_lines("1-x^2 -2x 6 --at 1 --order 1", 0, [
      "That only gives y1 again, so a logarithm is needed.",
      "-2n^2 b(n) = (n - 3)(n + 2) b(n - 1) - C (-4n a(n) - (2n - 1) a(n - 1))",
      "y2 = y1 ln(t) - (13/2)t + O(t^2)",
      "where t = x - 1.",
    ])
  })
}

test "a logarithm is found even if it starts past the order" with scenarios {
  with_tool(() => {
    expect_lines("x^2 x x^2-4 --order 0", 0, ["y2 = -(1/16)y1 ln(x) + x^(-2) (1 + O(x))"])
  })
}

test "a series that ends is printed whole, and in x" with scenarios {
  with_tool(() => {
    expect_lines("1-x^2 -2x 12 --order 2", 0, [
      "The series in y1 ends at n = 2, so it is a polynomial of degree 3.",
      "The series in y2 never ends.",
      "y1 = x (1 - (5/3)x^2)",
      "Substituting y1 cancels every term.",
    ])
    expect_lines("1-x^2 -2x 6 --at 1", 0, ["y1 = 1 + 3t + (3/2)t^2", "In x, y1 = -1/2 + (3/2)x^2"])
    expect_lines("2x 1-2x 3", 0, [
      "The series in y1 ends at n = 1, so it is x^(1/2) times a polynomial of degree 1.",
      "y1 = x^(1/2) (1 - (2/3)x)",
    ])
    expect_lines("'4(x-2)^2' 4x-8 -1 --at 2", 0, [
      "The series in y2 ends at n = 0, so it is just t^(-1/2).",
      "y2 = t^(-1/2)",
      "In x, y2 = (x - 2)^(-1/2)",
    ])
  })
}

test "a series that ends past the order is noticed, and isn't passed off as whole" with scenarios {
  with_tool(() => {
    expect_lines("1 -2x 40 --order 2", 0, [
      "The series in y2 ends at n = 20, so it is a polynomial of degree 20.",
      "Use --order 20 to see all of it.",
      "y2 = 1 - 20x^2 + O(x^3)",
    ])
  })
}

test "an order that would be refused isn't advised" with scenarios {
  with_tool(() => {
    expect_lines("x 1-x 10000", 0, ["Use --order 10000 to see all of it."])
    expect not run_command("x 1-x 10001").stdout.contains("Use")
  })
}

test "the series beside a logarithm can end too" with scenarios {
  with_tool(() => {
    expect_lines("x^2-x -x 1", 0, [
      "The series of b(n) in y2 ends: every b(n) past n = 0 is 0.",
      "y1 = x",
      "y2 = y1 ln(x) + 1",
      "Substituting y2 cancels every term.",
    ])
    expect_lines("x 1-2x x-1 --order 2", 0, [
      "y1 = 1 + x + (1/2)x^2 + O(x^3)",
      "y2 = y1 ln(x)",
      "Substituting y2 cancels every term through x^1.",
    ])
  })
}

test "a polynomial that's a sum of two endless series is found" with scenarios {
  with_tool(() => {
    expect_lines("1-x^2 -2x 6 --at 1/2 --order 2", 0, [
      "The series in y1 never ends.",
      "The series in y2 never ends.",
      "The series in y2 - 12y1 ends at n = 2, so it is a polynomial of degree 2.",
      "y2 - 12y1 = 1 - 12t - 12t^2",
      "In x, y2 - 12y1 = 4 - 12x^2",
    ])
  })
}

test "a series that diverges past another root of P isn't said to hold there" with scenarios {
  with_tool(() => {
    // y2 has ln(2 + t) in it, whose series diverges for t > 2.
    expect_lines("1-x^2 -2x 6 --at 1", 0, [
      "The general solution is c1 y1 + c2 y2, for t > 0, where the series converge.",
      "They do while |x - 1| < |z - 1| for each root x = z of P other than 1, real or complex.",
    ])

    // y1 is arctan x, whose series diverges for |x| > 1.
    expect_lines("1+x^2 2x 0", 0, [
      "The general solution is c1 y1 + c2 y2, where the series converge.",
    ])
  })
}

test "the line on convergence names a point other than 0" with scenarios {
  with_tool(() => {
    expect_closing("1-x^2 -2x 1 --at 0.9 --order 2", [
      "They do while |x - 9/10| < |z - 9/10| for each root x = z of P other than 9/10, real or complex.",
    ])
    expect_closing("1+x^2 x 2 --at -2/3 --order 2", [
      "They do while |x + 2/3| < |z + 2/3| for each root x = z of P other than -2/3, real or complex.",
    ])
    expect_closing("1+x^2 x 2 --order 2", [
      "They do while |x| < |z| for each root z of P other than 0, real or complex.",
    ])
  })
}

test "what the rule settles at once is settled past the limit" with scenarios {
  with_tool(() => {
    expect_lines("x 1-x 10^9", 0, [
      "The series in y1 ends at n = 1000000000, so it is a polynomial of degree 1000000000.",
    ])
    expect_endings("1-x^2 -2x 20000*20001 --order 0", [
      "The series in y1 never ends.",
      "The series in y2 ends at n = 20000, so it is a polynomial of degree 20000.",
    ])
    expect_lines("x -5000-x 2", 0, ["y2 = 1 + (1/2500)x + (1/24995000)x^2"])
  })
}

test "an ending past the limit isn't decided, and following the advice decides it" with scenarios {
  with_tool(() => {
    expect_endings("1 1+x/10 -1 --order 2 --steps 9", [
      "The series in y1 never ends.",
      "Not decided: the series in y2 could end as late as n = 10.",
      "Use --steps 10 to decide.",
    ])
    decided = [
      "The series in y1 never ends.",
      "The series in y2 never ends.",
      "The series in y2 + (194690/308639)y1 ends at n = 10, so it is a polynomial of degree 10.",
      "Use --order 10 to see all of it.",
    ]
    expect_endings("1 1+x/10 -1 --order 2 --steps 10", decided)
    expect_endings("1 1+x/10 -1 --order 10 --steps 0", decided[..3])
    expect_endings("x+x^2 1-x^2 20x --steps 19", [
      "Not decided: the series in y1 could end as late as n = 20.",
      "Not decided: the series of b(n) in y2 could end as late as n = 20.",
      "Use --steps 20 to decide.",
    ])
  })
}

test "a logarithm past the limit ends the report, and following the advice decides it"
    with scenarios {
  expected = """
         (s - 3)(s + 3) a(n) = -a(n - 2)

    Not decided: whether y2 needs a logarithm
       That is settled at n = 6, past the limit of 5, so no series is printed.
       Use --steps 6 to decide.

    """
  with_tool(() => {
    open = run_command("x^2 x x^2-9 --order 2 --steps 5")
    expect open.exit_code == 1 and open.stdout.ends_with(expected)
    expect run_command("x^2 x x^2-9 --order 5 --steps 2") == open
    expect run_command("x^2 x x^2-9 --order 2 --steps 6") == run_command("x^2 x x^2-9 --order 2")
    expect_lines("x^2 x x^2-9 --order 6 --steps 0", 0, ["Solutions to order 6"])
    expect_lines("x^2 x x^2-501^2", 1, [
      "That is settled at n = 1002, past the limit of 1000, so no series is printed.",
    ])
  })
}

test "a y2 that ends within the limit needs no logarithm, however far the gap" with scenarios {
  // The rule has two links, and y2 is 1 + x.
  equation = "'x + x^3' '(1 + x)(x - 10^12)' '10^12 - x'"
  with_tool(() => {
    expect_lines("{equation} --order 1 --steps 0", 0, ["y2 = 1 + x"])
    expect_lines("{equation} --order 0 --steps 0", 1, ["Not decided: whether y2 needs a logarithm"])
  })
}

test "a limit that would be refused isn't advised" with scenarios {
  with_tool(() => {
    expect_lines("1 1+x/1000000 -1", 0, ["Use --steps 1000000 to decide."])
    expect_endings("1 1+x/1000001 -1", [
      "Not decided: the series in y1 could end as late as n = 1000000.",
      "Not decided: the series in y2 could end as late as n = 1000001.",
    ])
    expect_lines("x^2 x x^2-500000^2", 1, ["Use --steps 1000000 to decide."])
    expect run_command("x^2 x x^2-10^40").stdout.ends_with("1000, so no series is printed.\n")
  })
}

test "bad input is refused with the reason" with scenarios {
  with_tool(() => {
    expect_refusal("1 'x +' 1", "can't read Q at character 4: expected a number, x or (")
    expect_refusal("x-x 1 1", "P is 0, so the equation isn't of second order")
    for point in ["x", "pi", "1/0"] {
      expect_refusal(
        "1 0 1 --at {point}",
        "--at has to be a rational number, such as 2, -1/3 or 0.5",
      )
    }

    expect_refusal("1 0 1 --order -1", "--order has to be from 0 to 10000")
    expect run_command("1 0").exit_code == 2
    expect run_command("--help").stdout.contains("usage")
    expect run_command("--help").stdout.contains("--steps N")
  })
}

test "a mistyped power is refused" with scenarios {
  with_tool(() => {
    for power in ["'(x^20)^51'", "'(1 + 2^20)^51'", "x^1000000000", "2^9999999999"] {
      expect_too_large("x 1 {power}", 1000)
    }

    expect_too_large("1 0 1 --at 2^9999999999", 1000)
    expect_lines("x 1 '(x^20)^50'", 0, ["Solve x y'' + y' + x^1000 y = 0 around x = 0"])
  })
}

test "a mistyped order is refused" with scenarios {
  with_tool(() => {
    for order in ["10001", "1000000000000", "99999999999999999999"] {
      expect_too_large("1 0 1 --order {order}", 10000)
    }
  })
}

// The point is irregular, so a size that's accepted takes no time.
fn expect_range(option: Str, limit: Int, size: i128) {
  arguments = "x^3 0 1 {option} {size}"
  if 0 <= size <= limit {
    expect_lines(arguments, 1, [])
  } else {
    expect_too_large(arguments, limit)
  }
}

test "an option's size is accepted just if it's from 0 to its limit" (near: i8, any_size: i128)
    with scenarios {
  with_tool(() => {
    for size in [i128(near), 10000 + i128(near), any_size] { expect_range("--order", 10000, size) }
    for size in [i128(near), 1000000 + i128(near), any_size] {
      expect_range("--steps", 1000000, size)
    }
  })
}

test "a far decision is given up openly" with scenarios {
  with_tool(() => {
    expect_lines("x^2 x x^2-10^40", 1, ["Not decided: whether y2 needs a logarithm"])
    expect_lines("1 1+0.0001x -1 --order 2", 0, [
      "Not decided: the series in y1 could end as late as n = 9999.",
      "Not decided: the series in y2 could end as late as n = 10000.",
      "Use --steps 10000 to decide.",
      "y1 = x (1 - (1/2)x + (19999/60000)x^2 + O(x^3))",
      "y2 = 1 + (1/2)x^2 + O(x^3)",
    ])
  })
}

// The exponents are the gap and 0. The link with a lag of 2 has the two stops, and the one with a
// lag of 1 is missing if `middle` is 0.
test "an answer comes wherever the gap and the stops are, and only a far one is left open" (
  gap: Spot,
  one: Spot,
  other: Spot,
  middle: Small,
) with scenarios {
  (a, b) = (one.number(), other.number())
  with_tool(() => {
    result =
      run_command("'x + x^3' '1 - {gap.number()} + (1 - {a} - {b})x^2' '{middle} + ({a})({b})x'")
    if result.stdout.contains("Not decided: whether y2 needs a logarithm") {
      expect result.exit_code == 1 and gap.leaps > 0
    } else {
      expect result.exit_code == 0 and result.stdout.contains("The general solution is")
      expect not result.stdout.contains("Not decided") or one.leaps + other.leaps > 0
    }

    expect result.stderr == ""
  })
}

const parameter_reports = embed "../test/parameter/"

test "whole reports with a parameter" with scenarios {
  (name, arguments, exit_code) = each(
    ("hermite", "1 -2x K-1 --parameter K --order 4", 0),
    ("legendre", "1-x^2 -2x 'l(l+1)' --parameter l --at 1 --order 2", 0),
    ("hydrogen", "x 2-2x p-2 --parameter p --order 2", 0),
    ("ordinary_if", "x 0 k --parameter k --order 2", 0),
    ("surds", "1 -2x k^2 --parameter k --order 2", 0),
    ("oscillator", "1 0 E-x^2 --parameter E --order 4", 0),
    ("bessel", "x^2 x x^2-v^2 --parameter v", 1),
    ("irregular", "x^4 0 'k x+1' --parameter k", 1),
    ("irregular_at_most", "x^3 k 1 --parameter k", 1),
    ("irregular_unseen", "x^4 0 k+x --parameter k", 1),
  )
  with_tool(() => expect_report(arguments, exit_code, parameter_reports, name))
}

test "a parameter that can't be kept is refused with the reason" with scenarios {
  with_tool(() => {
    expect_refusal(
      "1 k^2x 'k(k + x)^2' --parameter k",
      "R has a power of k past k^2, once it's multiplied out",
    )
    expect_refusal("1+k-k 0 k --parameter k", "the parameter k can't be in P, but only in Q and R")
    expect_refusal(
      "1 0 k --parameter k --at k",
      "the parameter k can't be in --at, but only in Q and R",
    )
    expect_refusal(
      "1 1/k k --parameter k",
      "can't read Q at character 3: can't divide by the parameter",
    )
    expect_refusal("1 0 k", "can't read R at character 1: expected a number, x or (")
    for equation in ["1 0 1", "1 0k k-k"] {
      expect_refusal(
        "{equation} --parameter k",
        "neither Q nor R keeps the parameter k, once they're multiplied out",
      )
    }

    for name in ["''", "kk", "1", "_", "λ"] {
      expect_refusal(
        "1 0 1 --parameter {name}",
        "--parameter has to be one ASCII letter, such as k",
      )
    }

    expect run_command("--help").stdout.contains("--parameter K")
  })
}

const allowed_letters = "defghijklmopquvwABDEFGHIJKLMNSTUVWXYZ"

test "every letter is allowed but those that the report uses" with scenarios {
  with_tool(() => {
    for letter in allowed_letters.chars {
      expect_lines("1 0 2{letter}x --parameter {letter}", 0, [
        "Solve y'' + 2{letter} x y = 0 around x = 0",
      ])
    }

    for letter in "abcnrstxyzCOPQR".chars {
      expect_refusal(
        "1 -2x 2{letter} --parameter {letter}",
        "--parameter can't be one of the report's own letters, which are a b c n r s t x y z C O P Q R",
      )
    }
  })
}

test "a bare -h is a coefficient if the parameter is h" with scenarios {
  with_tool(() => {
    expect_lines("1 0 -h --parameter h --order 2", 0, [
      "Solve y'' - h y = 0 around x = 0",
      "y1 = x (1 + (1/6)h x^2 + O(x^3))",
      "y2 = 1 + (1/2)h x^2 + O(x^3)",
    ])
    for arguments in ["1 0 -h --parameter=h", "--parameter k 1 0 -h --parameter h"] {
      expect run_command(arguments) == run_command("--parameter h -- 1 0 -h")
    }

    expect_refusal("-h 0 1 --parameter h", "the parameter h can't be in P, but only in Q and R")
    expect_refusal(
      "1 0 -h --parameter h --order 10001",
      "with --parameter, --order has to be from 0 to 100",
    )
  })
}

// After --, nothing can be taken for an option.
test "whatever the letter, a coefficient is read as it is after --, wherever the option stands"
    with scenarios {
  letter = each(allowed_letters.char_list())
  with_tool(() => {
    for coefficients in ["-K 1 1", "1 -K 1", "1 1 -K", "1 -K -K", "1 --K -Kx", "1 -K", "1 1 1 -K"] {
      words = coefficients.replace("K", "{letter}")
      expected = run_command("--order 0 --parameter {letter} -- {words}")
      for arguments in [
        "--parameter {letter} {words} --order 0",
        "{words} --order 0 --parameter={letter}",
        words.replace(" ", " --parameter {letter} ") + " --order=0",
      ] {
        expect run_command(arguments) == expected
      }
    }
  })
}

test "otherwise -h asks for the help, and --help always does" with scenarios {
  with_tool(() => {
    help = run_command("--help")
    expect help.exit_code == 0 and help.stdout.starts_with("usage: series")
    for arguments in [
      "-h",
      "1 0 -h",
      "h 0 -h",
      "1 k -h --parameter k",
      "1 0 -h --parameter=H",
      "1 0 -h --parameter hh",
      "1 0 -h --parameter h --parameter k",
      "-h -- --parameter h",
      "1 0 h --parameter h --help",
      "1 0 -h --help --parameter=h",
    ] {
      expect run_command(arguments) == help
    }
  })
}

test "with a parameter, the order and the steps are at most 100" with scenarios {
  with_tool(() => {
    for option in ["--order", "--steps"] {
      expect_lines("x^3 0 k --parameter k {option} 100", 1, [])
      for size in ["-1", "101", "1000001", "99999999999999999999"] {
        message = "with --parameter, {option} has to be from 0 to 100"
        expect_refusal("1 0 k --parameter k {option} {size}", message)
        expect_refusal("1 0 k {option} {size} --parameter=k", message)
      }
    }
  })
}

test "a size that's refused is given the parameter's range wherever --parameter is typed"
    with scenarios {
  with_tool(() => {
    for arguments in ["1 0 k --order 10001 --parameter=k", "--order 10001 -- 1 0 --parameter"] {
      expect_refusal(arguments, "with --parameter, --order has to be from 0 to 100")
    }
  })
}

test "with a parameter, a logarithm past the limit is open unless every value settles it"
    with scenarios {
  with_tool(() => {
    expect_lines("x -99 k --parameter k --steps 99", 1, ["Use --steps 100 to decide."])
    expect_lines("x -99 k --parameter k --order 0", 0, ["Solutions to order 0"])
    expect run_command("x -100 k --parameter k").stdout
      .ends_with("That is settled at n = 101, past the limit of 100, so no series is printed.\n")
    expect_lines("x -100 kx --parameter k", 0, [
      "At n = 101 it reads 0 b(101) = 0, which holds, so no logarithm is needed.",
    ])
  })
}

test "a point's kind is given for every value of the parameter" with scenarios {
  with_tool(() => {
    expect_lines("2x kx k^2-1 --parameter k", 0, [
      "So x = 0 is a regular singular point, or an ordinary one if k^2 - 1 = 0.",
    ])
    expect_lines("x^2 0 kx-2 --parameter k", 0, [
      "At x = 0, Q/P is finite and R/P has a pole of order 2.",
      "So x = 0 is a regular singular point.",
    ])
    expect_lines("x^2 1 kx --parameter k", 1, [
      "At x = 0, Q/P has a pole of order 2 and R/P has a pole of order at most 1.",
      "Unsupported: the point is irregular",
    ])
    expect_lines("x^2 x kx+1 --parameter k", 1, ["Unsupported: the exponents are complex"])
    expect_lines("x^3 0 k --parameter k", 1, [
      "Unsupported: k is in the terms that settle the exponents",
    ])
  })
}

test "a constant of several terms is bracketed, and one that's just a number is worded as ever"
    with scenarios {
  with_tool(() => {
    expect_lines("x 0 k-1 --parameter k --order 0", 0, ["y2 = (-k + 1) y1 ln(x) + 1 + O(x)"])
    expect_lines("x kx 1 --parameter k", 0, [
      "At n = 1 it reads 0 b(1) = -1, which can't hold, so a logarithm is needed.",
      "The series in y2 ends at the first of n = 0, 1, 2, ... where -k n - 1 = 0, if n < 1.",
    ])
  })
}

test "only a series that's listed as ending for every value is given whole" with scenarios {
  // This is the hypergeometric equation with a = -1 and b = k, around 1.
  equation = "'(x - 1)(2 - x)' '3/2 - k(x - 1)' k --at 1 --parameter k"
  with_tool(() => {
    expect_lines("{equation} --order 1", 0, [
      "n = 0:  k = 0, and y1 = 1",
      "n = 1:  every k not listed above",
      "y1 = 1 - (2/3)k t",
      "Substituting y1 cancels every term.",
    ])
    expect not run_command("{equation} --order 1").stdout.contains("In x")
    expect_lines("{equation} --order 0", 0, ["y1 = 1 + O(t)"])
    expect_lines("1 k+x 0 --parameter k --order 1", 0, ["y2 = 1 + O(x^2)"])
  })
}

test "initial values add a section with the solution that fits them" with scenarios {
  with_tool(() => {
    expect_fitted("1 0 1 --order 3", "2,3", "The solution with y(0) = 2 and y'(0) = 3", [
      "At x = 0, y1 = 0 and y1' = 1, while y2 = 1 and y2' = 0.",
      "So c1 = 3 and c2 = 2.",
      "y = 2 + 3x - x^2 - (1/2)x^3 + O(x^4)",
      "Substituting y cancels every term through x^1.",
    ])
    expect_fitted(
      "1 0 -x --at 1 --order 5",
      "-1,1/2",
      "The solution with y(1) = -1 and y'(1) = 1/2",
      [
        "At x = 1, y1 = 0 and y1' = 1, while y2 = 1 and y2' = 0.",
        "So c1 = 1/2 and c2 = -1.",
        "y = -1 + (1/2)t - (1/2)t^2 - (1/12)t^3 - (7/240)t^5 + O(t^6)",
        "Substituting y cancels every term through t^3.",
      ],
    )
    expect_fitted("1 x 1 --order 4", "0,-2", "The solution with y(0) = 0 and y'(0) = -2", [
      "At x = 0, y1 = 0 and y1' = 1, while y2 = 1 and y2' = 0.",
      "So c1 = -2 and c2 = 0.",
      "y = -2x + (2/3)x^3 - (2/15)x^5 + O(x^6)",
      "Substituting y cancels every term through x^3.",
    ])
    expect_fitted(
      "'1 + x^2' x 2 --order 6",
      "3/2,0",
      "The solution with y(0) = 3/2 and y'(0) = 0",
      [
        "At x = 0, y1 = 0 and y1' = 1, while y2 = 1 and y2' = 0.",
        "So c1 = 0 and c2 = 3/2.",
        "y = 3/2 - (3/2)x^2 + (3/4)x^4 - (9/20)x^6 + O(x^7)",
        "Substituting y cancels every term through x^4.",
      ],
    )
    expect run_command("--help").stdout.contains("--initial V,S")
  })
}

test "initial values are written as the point is, and a shared factor isn't singular"
    with scenarios {
  with_tool(() => {
    expect_lines("x 0 x --order 1 --initial '0.25, -(1 + 2^2)'", 0, ["y = 1/4 - 5x + O(x^2)"])
    expect_lines("1 0 1 --order 0 --initial=2,3", 0, ["y = 2 + O(x)"])
    expect_lines("1 0 1 --order 0 --initial=0,3", 0, ["y = 3x + O(x^2)"])
  })
}

test "an ordinary point gets its series with a limit of 0" with scenarios {
  with_tool(() => {
    for equation in ["1 1 1", "1 1 1 --initial 1,2", "x kx x --parameter k"] {
      arguments = "{equation} --order 0 --steps 0"
      expect_lines(arguments, 0, [
        "At n = 1 it reads 0 b(1) = 0, which holds, so no logarithm is needed.",
        "y1 = x (1 + O(x))",
        "y2 = 1 + O(x)",
      ])
      expect run_command(arguments) == run_command("{equation} --order 0 --steps 1")
    }

    expect_closing("1 1 1 --order 0 --steps 0 --initial 1,2", [
      "y = 1 + O(x)",
      "Substituting y cancels every term through x^(-2).",
    ])
  })
}

fn typed(coefficients: [Int]) -> Text { text_of(Polynomial.of_ints(coefficients), "x") }

test "every ordinary point gets two series and no logarithm, at the lowest limits too" (
  p: Tail,
  q: Tail,
  r: Tail,
  has_shared_factor: Bool,
  has_parameter: Bool,
  order: Bool,
  steps: Bool,
) with scenarios {
  factor = if has_shared_factor { "x^2" } else { "1" }
  (kept, option) = if has_parameter { ("+ k", "--parameter k") } else { ("", "") }
  equation = "'{factor}({typed([1] + p)})' '{factor}({typed(q)} {kept})' '{factor}({typed(r)})'"
  with_tool(() => {
    expect_lines("{equation} {option} --order {Int(order)} --steps {Int(steps)}", 0, [
      "So x = 0 is an ordinary point.",
      "At n = 1 it reads 0 b(1) = 0, which holds, so no logarithm is needed.",
      "Solutions to order {Int(order)}",
    ])
  })
}

test "a limit of 0 still holds for an ending, and at a singular point" with scenarios {
  with_tool(() => {
    expect_endings("1 1+x -1 --order 0 --steps 0", [
      "The series in y1 never ends.",
      "Not decided: the series in y2 could end as late as n = 1.",
      "Use --steps 1 to decide.",
    ])
    for equation in ["x 0 1", "x 0 k --parameter k"] {
      expect_lines("{equation} --order 0 --steps 0", 1, [
        "That is settled at n = 1, past the limit of 0, so no series is printed.",
      ])
    }
  })
}

test "initial values that can't be used are refused, with no report" with scenarios {
  with_tool(() => {
    for values in ["2", "''", ",", "1,", ",1", "1,2,3", "'1 2'", "x,1", "1,pi", "1/0,1"] {
      expect_refusal(
        "1 0 1 --initial {values}",
        "--initial has to be two rational numbers with a comma between them, such as -1,1/2",
      )
    }

    for values in ["0,0", "-0.0,1-1"] {
      expect_refusal("1 0 1 --initial {values}", "--initial can't be 0,0, which only y = 0 fits")
    }

    for equation in ["1 -2x k", "1 0 1"] {
      expect_refusal(
        "{equation} --parameter k --initial 1,0",
        "--initial can't be used with --parameter",
      )
    }

    for (equation, point) in [("x^2 x 'x^2 - 1'", 0), ("x^3 0 1", 0), ("1-x^2 -2x 6 --at 1", 1)] {
      expect_refusal(
        "{equation} --initial 1,0",
        "with --initial, the point has to be ordinary, but x = {point} is singular",
      )
    }

    for values in ["", "2^1001,1", "1,2^1001"] {
      result = run_command("1 0 1 --initial {values}")
      expect result.exit_code == 2 and result.stdout == "" and result.stderr.contains("--initial")
    }
  })
}

test "a y that ends within the order is given whole, and in x" with scenarios {
  whole = "Substituting y cancels every term."
  with_tool(() => {
    expect_closing("1-x^2 -2x 6 --initial 2,0", ["y = 2 - 6x^2", whole])
    expect_closing("1-x^2 -2x 12 --order 2 --initial 0,3", ["y = 3x - 5x^3", whole])
    expect_closing("1 0 0 --at 2 --initial 0,3", ["y = 3t", "In x, y = -6 + 3x", whole])

    // Neither y1 nor y2 ends.
    expect_closing("1-x^2 -2x 6 --at 1/2 --initial -1/8,3/2", [
      "y = -1/8 + (3/2)t + (3/2)t^2",
      "In x, y = -1/2 + (3/2)x^2",
      whole,
    ])

    // y1 = x + x^3 and y2 = 1 + x^3 both end past the order, but their last terms cancel.
    expect_closing("1+3x^2-2x^3 6x^2-6x -6x --order 1 --initial 1,1", [
      "Use --order 3 to see all of it.",
    ])
    expect_closing("1+3x^2-2x^3 6x^2-6x -6x --order 1 --initial 1,-1", ["y = 1 - x", whole])
  })
}

test "a y that's cut off says so if it ends, and only then" with scenarios {
  with_tool(() => {
    expect_closing("1 -2x 40 --order 2 --initial 3,0", [
      "y = 3 - 60x^2 + O(x^3)",
      "Substituting y cancels every term through x^0.",
      "The series in y ends at n = 20, so it is a polynomial of degree 20.",
      "Use --order 20 to see all of it.",
    ])
    expect_closing("1 0 0 --order 0 --initial 2,3", [
      "y = 2 + O(x)",
      "Substituting y cancels every term through x^(-2).",
      "The series in y ends at n = 1, so it is a polynomial of degree 1.",
      "Use --order 1 to see all of it.",
    ])

    // y2 ends, and y1 doesn't.
    expect_closing("1 -2x 4 --order 2 --initial 1,1", [
      "y = 1 + x - 2x^2 + O(x^3)",
      "Substituting y cancels every term through x^0.",
    ])
  })
}

test "y's ending past the limit isn't decided, and following the advice decides it" with scenarios {
  arguments = "1 1+x/10 -1 --order 2 --initial 308639,194690"
  with_tool(() => {
    expect_closing("{arguments} --steps 9", [
      "Not decided: the series in y could end as late as n = 10.",
      "Use --steps 10 to decide.",
    ])
    expect_closing("{arguments} --steps 10", [
      "The series in y ends at n = 10, so it is a polynomial of degree 10.",
      "Use --order 10 to see all of it.",
    ])
  })
}
