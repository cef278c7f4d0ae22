// These tests run the real main on a simulated machine. Each begins on 2027-03-01 at 09:00 UTC.
import file_details
import json
import sim
import server/scenarios {
  CommandResult, FakeResponse, PeerRequest, Peers, becomes_true, checkpoint, main_host, move_clock,
  peer_address, power_loss, read_file, run_command, set_disk_fault, set_peer, start_command, wait,
  write_file,
}
import ./fixtures/fake_rigs { FakeRigs, FitOrder }

with scenarios, Peers = FakeRigs.new()

fn usual_plan() -> Text {
  """
    \{
      "target_strokes": 300, "check_every_strokes": 200, "max_leak_ml_per_minute": 5,
      "deadline": "2027-03-01T10:00:00Z",
      "rigs": [
        \{"name": "north", "url": "{peer_address("north")}"},
        \{"name": "south", "url": "{peer_address("south")}"}
      ],
      "designs": [
        \{"name": "Leather", "survivors_needed": 2, "specimens": ["L1", "L2", "L3"]},
        \{"name": "Nitrile", "survivors_needed": 2, "specimens": ["N1", "N2", "N3"]}
      ]
    }
    """
}

// Leather has L1 alone, which is checked every 100 strokes.
fn one_seal_plan(rigs: [Str]) -> Text {
  entries = rigs.map(name => "\{\"name\": \"{name}\", \"url\": \"{peer_address(name)}\"}")
  """
    \{
      "target_strokes": 300, "check_every_strokes": 100, "max_leak_ml_per_minute": 5,
      "deadline": "2027-03-01T10:00:00Z",
      "rigs": [{entries.join(", ")}],
      "designs": [\{"name": "Leather", "survivors_needed": 1, "specimens": ["L1"]}]
    }
    """
}

// Plays the scene on a machine that has the program and these files.
pub fn with_files(files: [(Str, [u8])], scene: fn()) {
  scenarios.run(main, autostart: false, files: files, scene)
}

fn with_plan(scene: fn()) { with_files([("trial/plan.json", usual_plan())], scene) }

test "a second worker is refused, and a report isn't" {
  with_plan(() => {
    first = start_command("run trial")
    wait(25s)
    second = run_command("run trial")
    expect second.exit_code == 1 and second.stderr.contains("another worker")
    expect run_command("report trial").stdout.contains("running: ")
    expect first.wait_for_exit(10m) == 0
  })
}

fn saved_trial() -> Trial {
  json.decode_saved<Trial>(read_file("trial/saved/trial.json") else panic("nothing was saved"))
}

fn rename(from: Path, to: Path) { main_host().run_function(() => io.rename(from, to)) }

fn make_folder(path: Path) { main_host().run_function(() => io.make_folders(path)) }

// Does what `ln -sfn` does.
fn link(target: Path, at: Path) {
  main_host().run_function(() => {
    io.remove(at)
    file_details.make_symlink(target, at)
  })
}

fn plan_to_3000(rig: Str) -> Text {
  one_seal_plan([rig]).replace(`"target_strokes": 300`, `"target_strokes": 3000`)
}

// Leather has failed in b, on south. In a, which hasn't begun, it would pass on north. `current`
// is a link to a. Returns what b has saved.
fn set_up_a_and_b() -> Text {
  write_file("a/plan.json", plan_to_3000("north"))
  write_file("b/plan.json", plan_to_3000("south"))
  expect run_command("run b").stdout.contains("Leather: failed")
  Peers.set_life("L1", 9999)
  link("a", "current")
  read_file("b/saved/trial.json") else panic("b saved nothing")
}

test "a worker stops, and leaves another trial alone, when its link is pointed at that trial" {
  with_plan(() => {
    results_of_b = set_up_a_and_b()
    worker = start_command("run current")
    wait(25s)
    link("b", "current")
    _ = worker.wait_for_exit(1h)
    expect read_file("b/saved/trial.json") == results_of_b
    expect worker.exit_code() == 1 and worker.stdout() == "" and Peers.are_all_stopped()
    expect worker.stderr().contains("has been moved or replaced")
    expect run_command("run a").stdout.contains("L1  north  survived 3,000 strokes")
  })
}

test "a worker stops, and leaves another trial alone, when that trial is given its folder's name" {
  with_plan(() => {
    results_of_b = set_up_a_and_b()
    worker = start_command("run a")
    wait(25s)
    rename("a", "old")
    rename("b", "a")
    _ = worker.wait_for_exit(1h)
    expect read_file("a/saved/trial.json") == results_of_b
    expect worker.exit_code() == 1 and worker.stdout() == "" and Peers.are_all_stopped()
    expect worker.stderr().contains("has been moved or replaced")
    expect run_command("run old").stdout.contains("L1  north  survived 3,000 strokes")
  })
}

// L1 survives at its first check, so there are few saves.
fn plan_to_100(rig: Str) -> Text {
  one_seal_plan([rig]).replace(`"target_strokes": 300`, `"target_strokes": 100`)
}

const most_file_operations = 150

// Runs the command, and calls `meddle` just before its nth file operation, if it has that many.
fn run_and_meddle<T>(command: Str, nth: Int, meddle: concurrent fn() -> T) -> (CommandResult, T?) {
  (ended, meddled) = sim.pause_at_file_operation(nth, 1m, () => run_command(command), _ => meddle())
  if nth == most_file_operations { expect meddled is none }  // So no operation is left out.
  (ended, meddled)
}

type Move = repoint_link | swap_folders | swap_saved

test "wherever in a run its path comes to lead to another trial, that trial is left as it was" {
  set_time_limit(120s)
  move = each(Move.all)
  nth = each(1..=most_file_operations)
  with_plan(() => {
    // The two plans have the same terms, and b is unfinished, so a's plan could take it further.
    write_file("a/plan.json", plan_to_100("north"))
    write_file("b/plan.json", plan_to_100("south").replace("2027-", "2020-"))
    expect run_command("run b").exit_code == 3
    results_of_b = read_file("b/saved/trial.json")
    link("a", "current")

    since = checkpoint()
    _ = run_and_meddle("run current", nth, () => match move {
      :repoint_link => link("b", "current")
      :swap_folders => {
        rename("a", "old")
        rename("b", "a")
      }
      // Until a has saved, this would just give b's results to a's plan.
      :swap_saved => if read_file("a/saved/trial.json") is not none {
        rename("a/saved", "old")
        rename("b/saved", "a/saved")
      }
    })

    now_of_b = read_file("b/saved/trial.json") else read_file("a/saved/trial.json")
    expect now_of_b == results_of_b and Peers.are_all_stopped()
    expect since.outgoing_calls("POST /fit").all(call => call.peer == "north")
  })
}

fn delete_lock() {
  main_host().run_function(() => io.remove("trial/saved/lock"))
}

// Moves `saved` to old, and puts a copy in its place, as a restore would.
fn replace_saved_with_copy() {
  rename("trial/saved", "old")
  make_folder("trial/saved")
  for name in ["trial.json", "lock"] {
    if read_file("old/{name}") is some(contents) { write_file("trial/saved/{name}", contents) }
  }
}

fn start_to_3000() -> scenarios.HostProcess {
  write_file("trial/plan.json", plan_to_3000("north"))
  Peers.set_life("L1", 9999)
  worker = start_command("run trial")
  wait(25s)
  worker
}

test "a second worker is refused even if the lock has been deleted" {
  with_plan(() => {
    first = start_to_3000()
    delete_lock()
    second = run_command("run trial")
    expect second.exit_code == 1
      and second.stdout == ""
      and second.stderr.contains("another worker")
    expect first.wait_for_exit(1h) == 0 and first.stdout().contains("survived 3,000 strokes")
  })
}

test "a worker whose `saved` is replaced by a copy leaves the trial to the next, even with nothing to save" {
  is_rig_silent = each(false, true)
  with_plan(() => {
    first = start_to_3000()
    if is_rig_silent { set_peer("north", :down) }
    replace_saved_with_copy()
    main_host().run_function(() => io.remove_tree("old"))
    second = start_command("run trial")
    expect first.wait_for_exit(20s) == 1 and first.stdout() == ""
    expect first.stderr().contains("has been moved or replaced")

    set_peer("north", :ok)
    expect second.wait_for_exit(1h) == 0 and second.stdout().contains("survived 3,000 strokes")
  })
}

type LostLock = deleted | copied

test "wherever in a run its lock is lost, just one of two workers goes on, to the true result" {
  set_time_limit(120s)
  lost = each(LostLock.all)
  nth = each(1..=most_file_operations)
  with_plan(() => {
    write_file("trial/plan.json", plan_to_100("north"))
    (first, meddled) = run_and_meddle("run trial", nth, () => {
      is_begun = read_file("trial/saved/trial.json") is not none
      is_finished = is_begun and saved_trial().undecided_count() == 0
      match lost {
        :deleted => delete_lock()
        :copied => if main_host().edit_disk(disk => disk.is_folder("trial/saved")) {
          replace_saved_with_copy()
        }
      }

      (start_command("run trial"), is_finished)
    })

    (second, was_finished) = meddled else return
    exit_code = second.wait_for_exit(1h) else panic("the second worker never ended")
    both = [first, CommandResult { exit_code, stdout: second.stdout(), stderr: second.stderr() }]
    went_on = both.count(each => each.exit_code == 0)
    expect went_on == 1 or (went_on == 2 and was_finished)

    final_report = run_command("report trial").stdout
    expect final_report.contains("L1  north  survived 100 strokes")
    for ended in both {
      if ended.exit_code == 0 {
        expect ended.stdout == final_report
      } else {
        expect ended.exit_code == 1 and ended.stdout == "" and ended.stderr.contains("worker")
      }
    }
  })
}

// Leather has passed, and `saved` is a link to the drive usb. Returns the report.
fn pass_on_a_drive() -> Text {
  write_file("trial/plan.json", plan_to_100("north"))
  finished = run_command("run trial")
  make_folder("usb")
  rename("trial/saved", "usb/saved")
  link("../usb/saved", "trial/saved")
  expect run_command("report trial") == CommandResult { stdout: finished.stdout }
  finished.stdout
}

fn expect_no_results(ended: CommandResult, message: Str) {
  expect ended.exit_code == 1 and ended.stdout == "" and ended.stderr.contains(message)
}

test "a trial whose results are on a drive that's away isn't reported as never started" {
  command = each("report trial", "run trial")
  with_plan(() => {
    _ = pass_on_a_drive()
    rename("usb", "away")
    expect_no_results(run_command(command), "trial/saved")
    move_clock(2h)
    expect_no_results(run_command(command), "trial/saved")
  })
}

// What's at `saved`, and whether that shows that the trial hasn't begun.
table NoResults       | is_not_begun: Bool {
  nothing             | true
  empty_folder        | true
  only_a_lock         | true
  link_to_empty       | true
  link_to_nothing     | false
  link_to_lost_link   | false
  link_to_itself      | false
  link_through_a_file | false
  plain_file          | false
  forbidden_folder    | false
  file_is_lost_link   | false
  file_is_a_folder    | false
  file_is_empty       | false
}

fn NoResults.bring_about(self) {
  make_folder("drive")
  match self {
    :nothing => {}
    :empty_folder => make_folder("trial/saved")
    :only_a_lock => write_file("trial/saved/lock", "")
    :link_to_empty => link("../drive", "trial/saved")
    :link_to_nothing => link("../drive/saved", "trial/saved")
    :link_to_lost_link => {
      link("../away", "drive/saved")
      link("../drive/saved", "trial/saved")
    }
    :link_to_itself => link("saved", "trial/saved")
    :link_through_a_file => link("plan.json/saved", "trial/saved")
    :plain_file => write_file("trial/saved", "")
    :forbidden_folder => {
      make_folder("trial/saved")
      main_host().edit_disk(disk => disk.denied = ["trial/saved"])
    }
    :file_is_lost_link => {
      make_folder("trial/saved")
      link("gone.json", "trial/saved/trial.json")
    }
    :file_is_a_folder => make_folder("trial/saved/trial.json")
    :file_is_empty => write_file("trial/saved/trial.json", "")
  }
}

test "a trial is taken as not begun only if it can be seen that nothing is saved" {
  state = each(NoResults.all)
  command = each("report trial", "run trial")
  with_plan(() => {
    write_file("trial/plan.json", plan_to_100("north").replace("2027-", "2020-"))
    state.bring_about()
    ended = run_command(command)
    if state.is_not_begun {
      expect ended.stdout.contains("L1  -  not started by the deadline")
    } else {
      expect_no_results(ended, "trial/saved")
    }
  })
}

test "wherever in a report its drive goes away, it gives the true results or none" {
  nth = each(1..=most_file_operations)
  with_plan(() => {
    true_report = pass_on_a_drive()
    (ended, _) = run_and_meddle("report trial", nth, () => rename("usb", "away"))
    if ended != CommandResult { stdout: true_report } { expect_no_results(ended, "trial/saved") }
  })
}
