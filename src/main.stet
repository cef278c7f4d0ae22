// seal-trial run FOLDER
// seal-trial report FOLDER [--round N]
//
// FOLDER has the operator's plan.json, and the worker keeps the trial in FOLDER/saved.
import cli
import client
import error
import io
import settings
import sockets
import web
import ./plan { Plan }
import ./report
import ./rig { Rig }
import ./rounding
import ./store { Store }
import ./trial { Trial }
import ./worker { Worker }

// Runs hand pump seals to failure, or to a target number of strokes.
data Options { command: Command }

type Command =
  | run(folder: cli.File)                    // start or resume the trial in FOLDER/plan.json
  | report(folder: cli.File, ReportOptions)  // print the results so far, rounded with --round N

data ReportOptions {
  round_to: rounding.Multiple?,  // show counts of strokes as multiples of N
}

Options is cli.Cli { command as "COMMAND" }
ReportOptions is cli.Cli { round_to as "--round N" }

const failed: u8 = 1
const bad_plan: u8 = 2
const out_of_time: u8 = 3

// Every order that starts work goes through `Worker.poll`, which sends only what has been saved.
claim never uses Rig.send except [Worker.poll]
claim never uses web.Client.post except [Rig.send, Rig.stop]

// Results are written only in a folder that's held open, and never by a path.
claim never uses files except [files.read, Store.lock, io.Folder.save]
claim never uses io.Folder.save except [Store.save]

fn Options.folder(self) -> Path {
  match @command {
    :run(folder) | :report(folder, _) => folder.path()
  }
}

// Only `settings.load` may take the rigs' URLs from a file, and its function can't capture
// anything. So the folder can't be passed in, and is read from the command line again.
fn read_plan() -> Plan {
  settings.load(() => settings.read_json<Plan>("{cli.given<Options>().folder()}/plan.json"))
}

// The plan was read before the lock was taken, and the path may have led to another trial then.
fn lock_for(wanted: Plan, folder: Path) -> Store {
  disk = Store.lock(folder)
  if read_plan() != wanted {
    fail error.other("the plan changed as the run began, so run it again")
  }

  disk
}

fn print_report(results: Trial, wanted: Plan, round_to: rounding.Multiple?) {
  is_past_deadline = wanted.is_past_deadline(Clock.now())
  io.write_stdout(report.text(results, wanted.new_spares(results), is_past_deadline, round_to))
}

fn run_trial(runner: Worker) -> u8 {
  // A run's report is never rounded.
  claim before print_report(_, _, round_to) { round_to is none }

  (results, received) = sockets.until_signal([:int, :term, :hup], rig.call_timeout * 3, () => {
    // The worker logs a rig's trouble once, where the client would log it at every poll.
    with Http = client.new_pool(quiet: true) { runner.run() }
  })

  // This returns, and the signal takes the place of the exit code when main ends.
  if received is some(signal) { Signals.exit_with_signal(signal) }

  print_report(results, runner.wanted, round_to: none)
  if results.undecided_count() > 0 { out_of_time } else { 0 }
}

fn carry_out(options: Options, wanted: Plan) -> u8 {
  // A retired rig gets no client, so it can't be called.
  claim before Rig.new(planned) { not planned.is_retired }

  // Every other rig is handed to the worker.
  claim before run_trial(runner) {
    runner.rigs.map(each => each.name)
      == wanted.rigs.filter(each => not each.is_retired).map(each => each.name)
  }

  // A report saves nothing, rounded or not.
  claim if options.command is :report(_, _) { Store.lock never called and Store.save never called }

  // A run that's refused the lock leaves the rigs alone.
  claim before Worker.run(_) { Store.lock returned _ }

  // `report` calls no rig, but making their clients is what checks their URLs. So both commands
  // refuse a bad one, before they touch the saved trial.
  rigs = wanted.rigs.filter(each => not each.is_retired).map(each => Rig.new(each))
  match options.command {
    :run(_) => run_trial(Worker { wanted, rigs, disk: lock_for(wanted, options.folder()) })
    :report(_, shown) => {
      print_report(store.peek(options.folder(), wanted), wanted, shown.round_to)
      0
    }
  }
}

fn main() -> u8 {
  options = cli.read<Options>("seal-trial", reject_repeats: true) catch e { return cli.report(e) }
  wanted = read_plan() catch e { return io.report(bad_plan, "seal-trial: {e}") }
  carry_out(options, wanted) catch e {
    match e {
      plan.Mismatch(mismatch) => io.report(bad_plan, "seal-trial: {mismatch.message}")
      rig.BadUrl(bad) => io.report(bad_plan, "seal-trial: rig {bad.rig} needs an http or https URL")
      else => io.report(failed, "seal-trial: {e}")
    }
  }
}
