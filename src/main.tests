// Runs the real main on a simulated machine, for the tests in commands/, which has a file for each
// subject.
import server/scenarios { CommandResult, run_command }

// Runs a command on a new machine, whose only file is named `flight`.
pub fn result_on(flight: Str, command: Str) -> CommandResult {
  var result = CommandResult {}
  scenarios.run(main, autostart: false, files: [("flight", flight.bytes)], () => {
    result = run_command(command)
  })

  result
}

// Returns what a command prints. It has to succeed, with nothing on standard error.
pub fn output_on(flight: Str, command: Str) -> Text {
  result = result_on(flight, command)
  expect result.exit_code == 0 and result.stderr == ""
  result.stdout
}
