// The command line. Only this module reads files or prints.
import cli
import io
import system
import ./scenario

// Simulates seasons of airline demand forecasting, to show which methods spiral down.
data Options { file: cli.File }

Options is cli.Cli { file as "SCENARIO" }

fn complain(exit_code: u8, message: Str) -> u8 {
  io.report(exit_code, "spiral: {system.unquoted_line(message)}")
}

fn main() -> u8 {
  options = cli.read<Options>("spiral") catch e { return cli.report(e) }
  source = io.read(options.file.path()) catch e { return complain(2, "{e}") }
  study = scenario.read(source) catch e { return complain(1, e.reason) }
  Console.print("{study.seats} seats, {study.fares.size} fares, {study.methods.size} methods")
  0
}
