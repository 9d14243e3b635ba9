// Steps 4 and 5, and the answer: the two series, a logarithm, and where the solutions hold.
import server/scenarios
import /src/main { expect_closing, expect_lines, with_tool }

test "each way that the exponents can differ is explained" with scenarios {
  with_tool(() => {
    expect_lines("2x^2 -x 1+x --order 2", 0, [
      "The factor of b(n) isn't 0 for any n >= 1, so no logarithm is needed.",
      "y2 = x^(1/2) (1 - x + (1/6)x^2 + O(x^3))",
      "Substituting y2 cancels every term through x^(5/2).",
      "The general solution is c1 y1 + c2 y2, for x > 0.",
    ])
    expect_lines("1 0 -x --order 3", 0, [
      "At n = 1 it reads 0 b(1) = 0, which holds, so no logarithm is needed.",
      "y1 = x (1 + (1/12)x^3 + O(x^4))",
      "y2 = 1 + (1/6)x^3 + O(x^4)",
      "The general solution is c1 y1 + c2 y2.",
    ])
    expect_lines("1-x^2 -2x 6 --at 1 --order 1", 0, [
      "That only gives y1 again, so a logarithm is needed.",
      "-2n^2 b(n) = (n - 3)(n + 2) b(n - 1) - C (-4n a(n) - (2n - 1) a(n - 1))",
      "y2 = y1 ln(t) - (13/2)t + O(t^2)",
      "where t = x - 1.",
    ])
  })
}

test "a logarithm is found even if it starts past the order" with scenarios {
  with_tool(() => {
    expect_lines("x^2 x x^2-4 --order 0", 0, ["y2 = -(1/16)y1 ln(x) + x^(-2) (1 + O(x))"])
  })
}

test "a constant of several terms is bracketed, and one that's just a number is worded as ever"
    with scenarios {
  with_tool(() => {
    expect_lines("x 0 k-1 --parameter k --order 0", 0, ["y2 = (-k + 1) y1 ln(x) + 1 + O(x)"])
    expect_lines("x kx 1 --parameter k", 0, [
      "At n = 1 it reads 0 b(1) = -1, which can't hold, so a logarithm is needed.",
      "The series in y2 ends at the first of n = 0, 1, 2, ... where -k n - 1 = 0, if n < 1.",
    ])
  })
}

test "a series that diverges past another root of P isn't said to hold there" with scenarios {
  with_tool(() => {
    // y2 has ln(2 + t) in it, whose series diverges for t > 2.
    expect_lines("1-x^2 -2x 6 --at 1", 0, [
      "The general solution is c1 y1 + c2 y2, for t > 0, where the series converge.",
      "They do while |x - 1| < |z - 1| for each root x = z of P other than 1, real or complex.",
    ])

    // y1 is arctan x, whose series diverges for |x| > 1.
    expect_lines("1+x^2 2x 0", 0, [
      "The general solution is c1 y1 + c2 y2, where the series converge.",
    ])
  })
}

test "the line on convergence names a point other than 0" with scenarios {
  with_tool(() => {
    expect_closing("1-x^2 -2x 1 --at 0.9 --order 2", [
      "They do while |x - 9/10| < |z - 9/10| for each root x = z of P other than 9/10, real or complex.",
    ])
    expect_closing("1+x^2 x 2 --at -2/3 --order 2", [
      "They do while |x + 2/3| < |z + 2/3| for each root x = z of P other than -2/3, real or complex.",
    ])
    expect_closing("1+x^2 x 2 --order 2", [
      "They do while |x| < |z| for each root z of P other than 0, real or complex.",
    ])
  })
}
