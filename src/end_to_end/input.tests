// What's refused on the command line, and the sizes that are allowed.
import server/scenarios { run_command }
import /src/main { expect_lines, expect_refusal, with_tool }

// Expects a refusal that gives the limit in plain digits.
fn expect_too_large(arguments: Str, limit: Int) {
  result = run_command(arguments)
  expect result.exit_code == 2 and result.stdout == ""
  expect result.stderr.words().has("{limit}")
}

// The point is irregular, so a size that's accepted takes no time.
fn expect_range(option: Str, limit: Int, size: i128) {
  arguments = "x^3 0 1 {option} {size}"
  if 0 <= size <= limit {
    expect_lines(arguments, 1, [])
  } else {
    expect_too_large(arguments, limit)
  }
}

test "bad input is refused with the reason" with scenarios {
  with_tool(() => {
    expect_refusal("1 'x +' 1", "can't read Q at character 4: expected a number, x or (")
    expect_refusal("x-x 1 1", "P is 0, so the equation isn't of second order")
    for point in ["x", "pi", "1/0"] {
      expect_refusal(
        "1 0 1 --at {point}",
        "--at has to be a rational number, such as 2, -1/3 or 0.5",
      )
    }

    expect_refusal("1 0 1 --order -1", "--order has to be from 0 to 10000")
    expect run_command("1 0").exit_code == 2
    expect run_command("--help").stdout.contains("usage")
    expect run_command("--help").stdout.contains("--steps N")
  })
}

test "a mistyped power is refused" with scenarios {
  with_tool(() => {
    for power in ["'(x^20)^51'", "'(1 + 2^20)^51'", "x^1000000000", "2^9999999999"] {
      expect_too_large("x 1 {power}", 1000)
    }

    expect_too_large("1 0 1 --at 2^9999999999", 1000)
    expect_lines("x 1 '(x^20)^50'", 0, ["Solve x y'' + y' + x^1000 y = 0 around x = 0"])
  })
}

test "a mistyped order is refused" with scenarios {
  with_tool(() => {
    for order in ["10001", "1000000000000", "99999999999999999999"] {
      expect_too_large("1 0 1 --order {order}", 10000)
    }
  })
}

test "an option's size is accepted just if it's from 0 to its limit" (near: i8, any_size: i128)
    with scenarios {
  with_tool(() => {
    for size in [i128(near), 10000 + i128(near), any_size] { expect_range("--order", 10000, size) }
    for size in [i128(near), 1000000 + i128(near), any_size] {
      expect_range("--steps", 1000000, size)
    }
  })
}

test "with a parameter, the order and the steps are at most 100" with scenarios {
  with_tool(() => {
    for option in ["--order", "--steps"] {
      expect_lines("x^3 0 k --parameter k {option} 100", 1, [])
      for size in ["-1", "101", "1000001", "99999999999999999999"] {
        message = "with --parameter, {option} has to be from 0 to 100"
        expect_refusal("1 0 k --parameter k {option} {size}", message)
        expect_refusal("1 0 k {option} {size} --parameter=k", message)
      }
    }
  })
}

test "a size that's refused is given the parameter's range wherever --parameter is typed"
    with scenarios {
  with_tool(() => {
    for arguments in ["1 0 k --order 10001 --parameter=k", "--order 10001 -- 1 0 --parameter"] {
      expect_refusal(arguments, "with --parameter, --order has to be from 0 to 100")
    }
  })
}
