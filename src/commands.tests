// Runs the real main on a simulated machine, for the other tests to use.
import server/scenarios { CommandResult, run_command }
import ./main

pub fn with_tool(scene: fn()) { scenarios.run(main.main, autostart: false, scene) }

// The run succeeds, and prints just these lines.
pub fn expect_lines(arguments: Str, lines: Str) {
  with_tool(() => {
    expect run_command(arguments) == CommandResult { stdout: "{lines}\n" }
  })
}

// Both runs succeed, and they print the same.
pub fn expect_same(arguments: Str, other: Str) {
  with_tool(() => {
    outcome = run_command(arguments)
    expect outcome.exit_code == 0 and outcome == run_command(other)
  })
}

// The run is refused, by a message that has these words in it.
pub fn expect_refusal(arguments: Str, words: Str) {
  with_tool(() => {
    outcome = run_command(arguments)
    expect outcome.exit_code == 2 and outcome.stdout == "" and outcome.stderr.contains(words)
  })
}

pub fn expect_refusal_saying(arguments: Str, message: Str) {
  stderr = "triangles: {message} (see --help)\n"
  with_tool(() => {
    expect run_command(arguments) == CommandResult { exit_code: 2, stderr }
  })
}
