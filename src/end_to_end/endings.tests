// Step 6: which series end, and how those are written.
import server/scenarios { run_command }
import /src/main { expect_lines, with_tool }

test "a series that ends is printed whole, and in x" with scenarios {
  with_tool(() => {
    expect_lines("1-x^2 -2x 12 --order 2", 0, [
      "The series in y1 ends at n = 2, so it is a polynomial of degree 3.",
      "The series in y2 never ends.",
      "y1 = x (1 - (5/3)x^2)",
      "Substituting y1 cancels every term.",
    ])
    expect_lines("1-x^2 -2x 6 --at 1", 0, ["y1 = 1 + 3t + (3/2)t^2", "In x, y1 = -1/2 + (3/2)x^2"])
    expect_lines("2x 1-2x 3", 0, [
      "The series in y1 ends at n = 1, so it is x^(1/2) times a polynomial of degree 1.",
      "y1 = x^(1/2) (1 - (2/3)x)",
    ])
    expect_lines("'4(x-2)^2' 4x-8 -1 --at 2", 0, [
      "The series in y2 ends at n = 0, so it is just t^(-1/2).",
      "y2 = t^(-1/2)",
      "In x, y2 = (x - 2)^(-1/2)",
    ])
  })
}

test "a series that ends past the order is noticed, and isn't passed off as whole" with scenarios {
  with_tool(() => {
    expect_lines("1 -2x 40 --order 2", 0, [
      "The series in y2 ends at n = 20, so it is a polynomial of degree 20.",
      "Use --order 20 to see all of it.",
      "y2 = 1 - 20x^2 + O(x^3)",
    ])
  })
}

test "an order that would be refused isn't advised" with scenarios {
  with_tool(() => {
    expect_lines("x 1-x 10000", 0, ["Use --order 10000 to see all of it."])
    expect not run_command("x 1-x 10001").stdout.contains("Use")
  })
}

test "the series beside a logarithm can end too" with scenarios {
  with_tool(() => {
    expect_lines("x^2-x -x 1", 0, [
      "The series of b(n) in y2 ends: every b(n) past n = 0 is 0.",
      "y1 = x",
      "y2 = y1 ln(x) + 1",
      "Substituting y2 cancels every term.",
    ])
    expect_lines("x 1-2x x-1 --order 2", 0, [
      "y1 = 1 + x + (1/2)x^2 + O(x^3)",
      "y2 = y1 ln(x)",
      "Substituting y2 cancels every term through x^1.",
    ])
  })
}

test "a polynomial that's a sum of two endless series is found" with scenarios {
  with_tool(() => {
    expect_lines("1-x^2 -2x 6 --at 1/2 --order 2", 0, [
      "The series in y1 never ends.",
      "The series in y2 never ends.",
      "The series in y2 - 12y1 ends at n = 2, so it is a polynomial of degree 2.",
      "y2 - 12y1 = 1 - 12t - 12t^2",
      "In x, y2 - 12y1 = 4 - 12x^2",
    ])
  })
}

test "only a series that's listed as ending for every value is given whole" with scenarios {
  // This is the hypergeometric equation with a = -1 and b = k, around 1.
  equation = "'(x - 1)(2 - x)' '3/2 - k(x - 1)' k --at 1 --parameter k"
  with_tool(() => {
    expect_lines("{equation} --order 1", 0, [
      "n = 0:  k = 0, and y1 = 1",
      "n = 1:  every k not listed above",
      "y1 = 1 - (2/3)k t",
      "Substituting y1 cancels every term.",
    ])
    expect not run_command("{equation} --order 1").stdout.contains("In x")
    expect_lines("{equation} --order 0", 0, ["y1 = 1 + O(t)"])
    expect_lines("1 k+x 0 --parameter k --order 1", 0, ["y2 = 1 + O(x^2)"])
  })
}
