// The section that --initial adds, and the values that it refuses.
import server/scenarios { CommandResult, run_command }
import /src/main { expect_closing, expect_lines, expect_refusal, indented, with_tool }

// Expects the report that's given without --initial, and then this section.
fn expect_fitted(arguments: Str, values: Str, title: Str, lines: [Str]) {
  section = "\n{title}\n{indented(lines)}"
  expect run_command("{arguments} --initial {values}")
    == CommandResult { stdout: run_command(arguments).stdout + section }
}

test "initial values add a section with the solution that fits them" with scenarios {
  with_tool(() => {
    expect_fitted("1 0 1 --order 3", "2,3", "The solution with y(0) = 2 and y'(0) = 3", [
      "At x = 0, y1 = 0 and y1' = 1, while y2 = 1 and y2' = 0.",
      "So c1 = 3 and c2 = 2.",
      "y = 2 + 3x - x^2 - (1/2)x^3 + O(x^4)",
      "Substituting y cancels every term through x^1.",
    ])
    expect_fitted(
      "1 0 -x --at 1 --order 5",
      "-1,1/2",
      "The solution with y(1) = -1 and y'(1) = 1/2",
      [
        "At x = 1, y1 = 0 and y1' = 1, while y2 = 1 and y2' = 0.",
        "So c1 = 1/2 and c2 = -1.",
        "y = -1 + (1/2)t - (1/2)t^2 - (1/12)t^3 - (7/240)t^5 + O(t^6)",
        "Substituting y cancels every term through t^3.",
      ],
    )
    expect_fitted("1 x 1 --order 4", "0,-2", "The solution with y(0) = 0 and y'(0) = -2", [
      "At x = 0, y1 = 0 and y1' = 1, while y2 = 1 and y2' = 0.",
      "So c1 = -2 and c2 = 0.",
      "y = -2x + (2/3)x^3 - (2/15)x^5 + O(x^6)",
      "Substituting y cancels every term through x^3.",
    ])
    expect_fitted(
      "'1 + x^2' x 2 --order 6",
      "3/2,0",
      "The solution with y(0) = 3/2 and y'(0) = 0",
      [
        "At x = 0, y1 = 0 and y1' = 1, while y2 = 1 and y2' = 0.",
        "So c1 = 0 and c2 = 3/2.",
        "y = 3/2 - (3/2)x^2 + (3/4)x^4 - (9/20)x^6 + O(x^7)",
        "Substituting y cancels every term through x^4.",
      ],
    )
    expect run_command("--help").stdout.contains("--initial V,S")
  })
}

test "initial values are written as the point is, and a shared factor isn't singular"
    with scenarios {
  with_tool(() => {
    expect_lines("x 0 x --order 1 --initial '0.25, -(1 + 2^2)'", 0, ["y = 1/4 - 5x + O(x^2)"])
    expect_lines("1 0 1 --order 0 --initial=2,3", 0, ["y = 2 + O(x)"])
    expect_lines("1 0 1 --order 0 --initial=0,3", 0, ["y = 3x + O(x^2)"])
  })
}

test "initial values that can't be used are refused, with no report" with scenarios {
  with_tool(() => {
    for values in ["2", "''", ",", "1,", ",1", "1,2,3", "'1 2'", "x,1", "1,pi", "1/0,1"] {
      expect_refusal(
        "1 0 1 --initial {values}",
        "--initial has to be two rational numbers with a comma between them, such as -1,1/2",
      )
    }

    for values in ["0,0", "-0.0,1-1"] {
      expect_refusal("1 0 1 --initial {values}", "--initial can't be 0,0, which only y = 0 fits")
    }

    for equation in ["1 -2x k", "1 0 1"] {
      expect_refusal(
        "{equation} --parameter k --initial 1,0",
        "--initial can't be used with --parameter",
      )
    }

    for (equation, point) in [("x^2 x 'x^2 - 1'", 0), ("x^3 0 1", 0), ("1-x^2 -2x 6 --at 1", 1)] {
      expect_refusal(
        "{equation} --initial 1,0",
        "with --initial, the point has to be ordinary, but x = {point} is singular",
      )
    }

    for values in ["", "2^1001,1", "1,2^1001"] {
      result = run_command("1 0 1 --initial {values}")
      expect result.exit_code == 2 and result.stdout == "" and result.stderr.contains("--initial")
    }
  })
}

test "a y that ends within the order is given whole, and in x" with scenarios {
  whole = "Substituting y cancels every term."
  with_tool(() => {
    expect_closing("1-x^2 -2x 6 --initial 2,0", ["y = 2 - 6x^2", whole])
    expect_closing("1-x^2 -2x 12 --order 2 --initial 0,3", ["y = 3x - 5x^3", whole])
    expect_closing("1 0 0 --at 2 --initial 0,3", ["y = 3t", "In x, y = -6 + 3x", whole])

    // Neither y1 nor y2 ends.
    expect_closing("1-x^2 -2x 6 --at 1/2 --initial -1/8,3/2", [
      "y = -1/8 + (3/2)t + (3/2)t^2",
      "In x, y = -1/2 + (3/2)x^2",
      whole,
    ])

    // y1 = x + x^3 and y2 = 1 + x^3 both end past the order, but their last terms cancel.
    expect_closing("1+3x^2-2x^3 6x^2-6x -6x --order 1 --initial 1,1", [
      "Use --order 3 to see all of it.",
    ])
    expect_closing("1+3x^2-2x^3 6x^2-6x -6x --order 1 --initial 1,-1", ["y = 1 - x", whole])
  })
}

test "a y that's cut off says so if it ends, and only then" with scenarios {
  with_tool(() => {
    expect_closing("1 -2x 40 --order 2 --initial 3,0", [
      "y = 3 - 60x^2 + O(x^3)",
      "Substituting y cancels every term through x^0.",
      "The series in y ends at n = 20, so it is a polynomial of degree 20.",
      "Use --order 20 to see all of it.",
    ])
    expect_closing("1 0 0 --order 0 --initial 2,3", [
      "y = 2 + O(x)",
      "Substituting y cancels every term through x^(-2).",
      "The series in y ends at n = 1, so it is a polynomial of degree 1.",
      "Use --order 1 to see all of it.",
    ])

    // y2 ends, and y1 doesn't.
    expect_closing("1 -2x 4 --order 2 --initial 1,1", [
      "y = 1 + x - 2x^2 + O(x^3)",
      "Substituting y cancels every term through x^0.",
    ])
  })
}

test "y's ending past the limit isn't decided, and following the advice decides it" with scenarios {
  arguments = "1 1+x/10 -1 --order 2 --initial 308639,194690"
  with_tool(() => {
    expect_closing("{arguments} --steps 9", [
      "Not decided: the series in y could end as late as n = 10.",
      "Use --steps 10 to decide.",
    ])
    expect_closing("{arguments} --steps 10", [
      "The series in y ends at n = 10, so it is a polynomial of degree 10.",
      "Use --order 10 to see all of it.",
    ])
  })
}
