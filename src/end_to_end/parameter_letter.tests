// Which letters may be the parameter, where one may stand, and when -h is a coefficient.
import server/scenarios { run_command }
import /src/main { expect_lines, expect_refusal, with_tool }

const allowed_letters = "defghijklmopquvwABDEFGHIJKLMNSTUVWXYZ"

test "a parameter that can't be kept is refused with the reason" with scenarios {
  with_tool(() => {
    expect_refusal(
      "1 k^2x 'k(k + x)^2' --parameter k",
      "R has a power of k past k^2, once it's multiplied out",
    )
    expect_refusal("1+k-k 0 k --parameter k", "the parameter k can't be in P, but only in Q and R")
    expect_refusal(
      "1 0 k --parameter k --at k",
      "the parameter k can't be in --at, but only in Q and R",
    )
    expect_refusal(
      "1 1/k k --parameter k",
      "can't read Q at character 3: can't divide by the parameter",
    )
    expect_refusal("1 0 k", "can't read R at character 1: expected a number, x or (")
    for equation in ["1 0 1", "1 0k k-k"] {
      expect_refusal(
        "{equation} --parameter k",
        "neither Q nor R keeps the parameter k, once they're multiplied out",
      )
    }

    for name in ["''", "kk", "1", "_", "λ"] {
      expect_refusal(
        "1 0 1 --parameter {name}",
        "--parameter has to be one ASCII letter, such as k",
      )
    }

    expect run_command("--help").stdout.contains("--parameter K")
  })
}

test "every letter is allowed but those that the report uses" with scenarios {
  with_tool(() => {
    for letter in allowed_letters.chars {
      expect_lines("1 0 2{letter}x --parameter {letter}", 0, [
        "Solve y'' + 2{letter} x y = 0 around x = 0",
      ])
    }

    for letter in "abcnrstxyzCOPQR".chars {
      expect_refusal(
        "1 -2x 2{letter} --parameter {letter}",
        "--parameter can't be one of the report's own letters, which are a b c n r s t x y z C O P Q R",
      )
    }
  })
}

test "a bare -h is a coefficient if the parameter is h" with scenarios {
  with_tool(() => {
    expect_lines("1 0 -h --parameter h --order 2", 0, [
      "Solve y'' - h y = 0 around x = 0",
      "y1 = x (1 + (1/6)h x^2 + O(x^3))",
      "y2 = 1 + (1/2)h x^2 + O(x^3)",
    ])
    for arguments in ["1 0 -h --parameter=h", "--parameter k 1 0 -h --parameter h"] {
      expect run_command(arguments) == run_command("--parameter h -- 1 0 -h")
    }

    expect_refusal("-h 0 1 --parameter h", "the parameter h can't be in P, but only in Q and R")
    expect_refusal(
      "1 0 -h --parameter h --order 10001",
      "with --parameter, --order has to be from 0 to 100",
    )
  })
}

// After --, nothing can be taken for an option.
test "whatever the letter, a coefficient is read as it is after --, wherever the option stands"
    with scenarios {
  letter = each(allowed_letters.char_list())
  with_tool(() => {
    for coefficients in ["-K 1 1", "1 -K 1", "1 1 -K", "1 -K -K", "1 --K -Kx", "1 -K", "1 1 1 -K"] {
      words = coefficients.replace("K", "{letter}")
      expected = run_command("--order 0 --parameter {letter} -- {words}")
      for arguments in [
        "--parameter {letter} {words} --order 0",
        "{words} --order 0 --parameter={letter}",
        words.replace(" ", " --parameter {letter} ") + " --order=0",
      ] {
        expect run_command(arguments) == expected
      }
    }
  })
}

test "otherwise -h asks for the help, and --help always does" with scenarios {
  with_tool(() => {
    help = run_command("--help")
    expect help.exit_code == 0 and help.stdout.starts_with("usage: series")
    for arguments in [
      "-h",
      "1 0 -h",
      "h 0 -h",
      "1 k -h --parameter k",
      "1 0 -h --parameter=H",
      "1 0 -h --parameter hh",
      "1 0 -h --parameter h --parameter k",
      "-h -- --parameter h",
      "1 0 h --parameter h --help",
      "1 0 -h --help --parameter=h",
    ] {
      expect run_command(arguments) == help
    }
  })
}
