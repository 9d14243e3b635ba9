// Steps 1 to 3: the kind of point, the exponents and the recurrence.
import server/scenarios { CommandResult, run_command }
import /src/main { expect_lines, with_tool }

test "a point other than 0 is moved there, and a coefficient may begin with a minus"
    with scenarios {
  with_tool(() => {
    expect_lines("'1 - x^2' -2x 6 --at -1", 0, [
      "Solve (-x^2 + 1) y'' - 2x y' + 6y = 0 around x = -1",
      "Put t = x + 1. The equation becomes",
      "(-t^2 + 2t) y'' + (-2t + 2) y' + 6y = 0",
      "At t = 0, Q/P has a pole of order 1 and R/P has a pole of order 1.",
      "So x = -1 is a regular singular point.",
    ])
    expect_lines("1 0 -x", 0, ["So x = 0 is an ordinary point."])
  })
}

test "an irregular point is explained, and gets no series" with scenarios {
  expected = """
    Solve x^3 y'' + y = 0 around x = 0

    1. Classify the point
       The coefficients are P = x^3, Q = 0 and R = 1.
       At x = 0, Q/P is finite and R/P has a pole of order 3.
       A regular singular point allows poles of order up to 1 in Q/P and 2 in R/P.
       So x = 0 is an irregular singular point.

    Unsupported: the point is irregular
       The Frobenius method can't give two solutions here, and a series that it does give
       may diverge, so none is printed. You can expand around another point with --at.

    """
  with_tool(() => {
    expect run_command("x^3 0 1") == CommandResult { exit_code: 1, stdout: expected }
  })
}

test "a point's kind is given for every value of the parameter" with scenarios {
  with_tool(() => {
    expect_lines("2x kx k^2-1 --parameter k", 0, [
      "So x = 0 is a regular singular point, or an ordinary one if k^2 - 1 = 0.",
    ])
    expect_lines("x^2 0 kx-2 --parameter k", 0, [
      "At x = 0, Q/P is finite and R/P has a pole of order 2.",
      "So x = 0 is a regular singular point.",
    ])
    expect_lines("x^2 1 kx --parameter k", 1, [
      "At x = 0, Q/P has a pole of order 2 and R/P has a pole of order at most 1.",
      "Unsupported: the point is irregular",
    ])
    expect_lines("x^2 x kx+1 --parameter k", 1, ["Unsupported: the exponents are complex"])
    expect_lines("x^3 0 k --parameter k", 1, [
      "Unsupported: k is in the terms that settle the exponents",
    ])
  })
}

test "the indicial equation is built and solved" with scenarios {
  with_tool(() => {
    expect_lines("2x^2 -x 1+x", 0, [
      "As x -> 0, x Q/P -> -1/2 and x^2 R/P -> 1/2.",
      "r(r - 1) - (1/2)r + 1/2 = 0",
      "r^2 - (3/2)r + 1/2 = 0",
      "Its roots are r1 = 1 and r2 = 1/2.",
      "They differ by 1/2, which isn't whole, so each gives a series.",
    ])
  })
}

test "exponents that aren't rational are explained, and get no series" with scenarios {
  with_tool(() => {
    for (arguments, roots, kind) in [
      ("x^2 0 -1", "1/2 +/- sqrt(5/4)", "irrational"),
      ("x^2 x x^2+4", "+/- 2i", "complex"),
      ("x^2 3x 3", "-1 +/- i sqrt(2)", "complex"),
    ] {
      expect_lines(arguments, 1, [
        "Its roots are r = {roots}.",
        "Unsupported: the exponents are {kind}",
      ])
      expect run_command(arguments).stdout.ends_with("another point with --at.\n")
    }
  })
}

test "the recurrence is derived term by term" with scenarios {
  with_tool(() => {
    expect_lines("1-x^2 -2x 6", 0, [
      "Each term of the equation adds to the coefficient of x^(s - 2):",
      "y''       gives  s(s - 1) a(n)",
      "-x^2 y''  gives  -(s - 3)(s - 2) a(n - 2)",
      "-2x y'    gives  -2(s - 2) a(n - 2)",
      "6y        gives  6a(n - 2)",
      "s(s - 1) a(n) = (s - 4)(s + 1) a(n - 2)",
    ])
  })
}
