// seal-trial report FOLDER
//
// FOLDER has the operator's plan.json.
import cli
import io
import settings
import ./plan { Plan }
import ./report

// Runs hand pump seals to failure, or to a target number of strokes.
data Options { command: Command }

type Command =
  | report(folder: cli.File)  // print the results so far

Options is cli.Cli { command as "COMMAND" }

const failed: u8 = 1
const bad_plan: u8 = 2

fn Options.folder(self) -> Path {
  match @command {
    :report(folder) => folder.path()
  }
}

fn read_plan() -> Plan {
  settings.load(() => settings.read_json<Plan>("{cli.given<Options>().folder()}/plan.json"))
}

fn print_report(wanted: Plan) -> u8 {
  io.write_stdout(report.text(wanted.new_trial(), wanted.is_past_deadline(Clock.now())))
  0
}

fn main() -> u8 {
  _ = cli.read<Options>("seal-trial") catch e { return cli.report(e) }
  wanted = read_plan() catch e { return io.report(bad_plan, "seal-trial: {e}") }
  print_report(wanted) catch e { io.report(failed, "seal-trial: {e}") }
}
