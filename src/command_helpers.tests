// These run the real main on a simulated machine. Its clock stands still while the program
// computes, so every timing is 0 there, and the scripts in test/ check real ones.
import server/scenarios { CommandResult, run_command }
import ./main

pub fn with_tool(scene: fn()) { scenarios.run(main.main, autostart: false, scene) }

// Expects the command to print just this, and to succeed.
pub fn expect_output(arguments: Str, stdout: Str, input: Str = "") {
  with_tool(() => {
    expect run_command(arguments, input: input) == CommandResult { stdout }
  })
}

// Expects the command to print just this error, and to exit with 2.
pub fn expect_error(arguments: Str, message: Str, input: Str = "") {
  with_tool(() => {
    expect run_command(arguments, input: input)
      == CommandResult { exit_code: 2, stderr: "slack-bench: {message}\n" }
  })
}
