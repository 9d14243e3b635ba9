// Runs the real main on a simulated machine, for the tests in src/end_to_end/. Those have a file
// for each subject.
import server/scenarios { CommandResult, run_command }

pub fn with_tool(scene: fn()) { scenarios.run(main, autostart: false, scene) }

pub fn expect_lines(arguments: Str, exit_code: Int, lines: [Str]) {
  result = run_command(arguments)
  expect result.exit_code == exit_code and result.stderr == ""
  printed = result.stdout.lines().map(line => line.trim())
  for line in lines { expect printed.has(line) }
}

pub fn expect_refusal(arguments: Str, message: Str) {
  expect run_command(arguments) == CommandResult { exit_code: 2, stderr: "series: {message}\n" }
}

// Expects that these lines, and no others, are step 6.
pub fn expect_endings(arguments: Str, lines: [Str]) {
  result = run_command(arguments)
  expect result.exit_code == 0
  expect result.stdout.contains("6. See if a series ends\n{indented(lines)}\nSolutions")
}

// Expects that the report closes with these lines.
pub fn expect_closing(arguments: Str, lines: [Str]) {
  result = run_command(arguments)
  expect result.exit_code == 0
  expect result.stdout.ends_with(indented(lines))
}

// The lines as they stand under a section's title.
pub fn indented(lines: [Str]) -> Text { lines.map(line => "   {line}\n").join("") }
