// What's decided within the search limit and past it, and the advice on --steps.
import server/scenarios { run_command }
import /src/helpers { Small, Spot, Tail, text_of }
import /src/main { expect_closing, expect_endings, expect_lines, with_tool }
import /src/polynomial { Polynomial }

fn typed(coefficients: [Int]) -> Text { text_of(Polynomial.of_ints(coefficients), "x") }

test "what the rule settles at once is settled past the limit" with scenarios {
  with_tool(() => {
    expect_lines("x 1-x 10^9", 0, [
      "The series in y1 ends at n = 1000000000, so it is a polynomial of degree 1000000000.",
    ])
    expect_endings("1-x^2 -2x 20000*20001 --order 0", [
      "The series in y1 never ends.",
      "The series in y2 ends at n = 20000, so it is a polynomial of degree 20000.",
    ])
    expect_lines("x -5000-x 2", 0, ["y2 = 1 + (1/2500)x + (1/24995000)x^2"])
  })
}

test "an ending past the limit isn't decided, and following the advice decides it" with scenarios {
  with_tool(() => {
    expect_endings("1 1+x/10 -1 --order 2 --steps 9", [
      "The series in y1 never ends.",
      "Not decided: the series in y2 could end as late as n = 10.",
      "Use --steps 10 to decide.",
    ])
    decided = [
      "The series in y1 never ends.",
      "The series in y2 never ends.",
      "The series in y2 + (194690/308639)y1 ends at n = 10, so it is a polynomial of degree 10.",
      "Use --order 10 to see all of it.",
    ]
    expect_endings("1 1+x/10 -1 --order 2 --steps 10", decided)
    expect_endings("1 1+x/10 -1 --order 10 --steps 0", decided[..3])
    expect_endings("x+x^2 1-x^2 20x --steps 19", [
      "Not decided: the series in y1 could end as late as n = 20.",
      "Not decided: the series of b(n) in y2 could end as late as n = 20.",
      "Use --steps 20 to decide.",
    ])
  })
}

test "a logarithm past the limit ends the report, and following the advice decides it"
    with scenarios {
  expected = """
         (s - 3)(s + 3) a(n) = -a(n - 2)

    Not decided: whether y2 needs a logarithm
       That is settled at n = 6, past the limit of 5, so no series is printed.
       Use --steps 6 to decide.

    """
  with_tool(() => {
    open = run_command("x^2 x x^2-9 --order 2 --steps 5")
    expect open.exit_code == 1 and open.stdout.ends_with(expected)
    expect run_command("x^2 x x^2-9 --order 5 --steps 2") == open
    expect run_command("x^2 x x^2-9 --order 2 --steps 6") == run_command("x^2 x x^2-9 --order 2")
    expect_lines("x^2 x x^2-9 --order 6 --steps 0", 0, ["Solutions to order 6"])
    expect_lines("x^2 x x^2-501^2", 1, [
      "That is settled at n = 1002, past the limit of 1000, so no series is printed.",
    ])
  })
}

test "a y2 that ends within the limit needs no logarithm, however far the gap" with scenarios {
  // The rule has two links, and y2 is 1 + x.
  equation = "'x + x^3' '(1 + x)(x - 10^12)' '10^12 - x'"
  with_tool(() => {
    expect_lines("{equation} --order 1 --steps 0", 0, ["y2 = 1 + x"])
    expect_lines("{equation} --order 0 --steps 0", 1, ["Not decided: whether y2 needs a logarithm"])
  })
}

test "a limit that would be refused isn't advised" with scenarios {
  with_tool(() => {
    expect_lines("1 1+x/1000000 -1", 0, ["Use --steps 1000000 to decide."])
    expect_endings("1 1+x/1000001 -1", [
      "Not decided: the series in y1 could end as late as n = 1000000.",
      "Not decided: the series in y2 could end as late as n = 1000001.",
    ])
    expect_lines("x^2 x x^2-500000^2", 1, ["Use --steps 1000000 to decide."])
    expect run_command("x^2 x x^2-10^40").stdout.ends_with("1000, so no series is printed.\n")
  })
}

test "a far decision is given up openly" with scenarios {
  with_tool(() => {
    expect_lines("x^2 x x^2-10^40", 1, ["Not decided: whether y2 needs a logarithm"])
    expect_lines("1 1+0.0001x -1 --order 2", 0, [
      "Not decided: the series in y1 could end as late as n = 9999.",
      "Not decided: the series in y2 could end as late as n = 10000.",
      "Use --steps 10000 to decide.",
      "y1 = x (1 - (1/2)x + (19999/60000)x^2 + O(x^3))",
      "y2 = 1 + (1/2)x^2 + O(x^3)",
    ])
  })
}

// The exponents are the gap and 0. The link with a lag of 2 has the two stops, and the one with a
// lag of 1 is missing if `middle` is 0.
test "an answer comes wherever the gap and the stops are, and only a far one is left open" (
  gap: Spot,
  one: Spot,
  other: Spot,
  middle: Small,
) with scenarios {
  (a, b) = (one.number(), other.number())
  with_tool(() => {
    result =
      run_command("'x + x^3' '1 - {gap.number()} + (1 - {a} - {b})x^2' '{middle} + ({a})({b})x'")
    if result.stdout.contains("Not decided: whether y2 needs a logarithm") {
      expect result.exit_code == 1 and gap.leaps > 0
    } else {
      expect result.exit_code == 0 and result.stdout.contains("The general solution is")
      expect not result.stdout.contains("Not decided") or one.leaps + other.leaps > 0
    }

    expect result.stderr == ""
  })
}

test "with a parameter, a logarithm past the limit is open unless every value settles it"
    with scenarios {
  with_tool(() => {
    expect_lines("x -99 k --parameter k --steps 99", 1, ["Use --steps 100 to decide."])
    expect_lines("x -99 k --parameter k --order 0", 0, ["Solutions to order 0"])
    expect run_command("x -100 k --parameter k").stdout
      .ends_with("That is settled at n = 101, past the limit of 100, so no series is printed.\n")
    expect_lines("x -100 kx --parameter k", 0, [
      "At n = 101 it reads 0 b(101) = 0, which holds, so no logarithm is needed.",
    ])
  })
}

test "an ordinary point gets its series with a limit of 0" with scenarios {
  with_tool(() => {
    for equation in ["1 1 1", "1 1 1 --initial 1,2", "x kx x --parameter k"] {
      arguments = "{equation} --order 0 --steps 0"
      expect_lines(arguments, 0, [
        "At n = 1 it reads 0 b(1) = 0, which holds, so no logarithm is needed.",
        "y1 = x (1 + O(x))",
        "y2 = 1 + O(x)",
      ])
      expect run_command(arguments) == run_command("{equation} --order 0 --steps 1")
    }

    expect_closing("1 1 1 --order 0 --steps 0 --initial 1,2", [
      "y = 1 + O(x)",
      "Substituting y cancels every term through x^(-2).",
    ])
  })
}

test "every ordinary point gets two series and no logarithm, at the lowest limits too" (
  p: Tail,
  q: Tail,
  r: Tail,
  has_shared_factor: Bool,
  has_parameter: Bool,
  order: Bool,
  steps: Bool,
) with scenarios {
  factor = if has_shared_factor { "x^2" } else { "1" }
  (kept, option) = if has_parameter { ("+ k", "--parameter k") } else { ("", "") }
  equation = "'{factor}({typed([1] + p)})' '{factor}({typed(q)} {kept})' '{factor}({typed(r)})'"
  with_tool(() => {
    expect_lines("{equation} {option} --order {Int(order)} --steps {Int(steps)}", 0, [
      "So x = 0 is an ordinary point.",
      "At n = 1 it reads 0 b(1) = 0, which holds, so no logarithm is needed.",
      "Solutions to order {Int(order)}",
    ])
  })
}

test "a limit of 0 still holds for an ending, and at a singular point" with scenarios {
  with_tool(() => {
    expect_endings("1 1+x -1 --order 0 --steps 0", [
      "The series in y1 never ends.",
      "Not decided: the series in y2 could end as late as n = 1.",
      "Use --steps 1 to decide.",
    ])
    for equation in ["x 0 1", "x 0 k --parameter k"] {
      expect_lines("{equation} --order 0 --steps 0", 1, [
        "That is settled at n = 1, past the limit of 0, so no series is printed.",
      ])
    }
  })
}
