// Only one worker goes on with a trial, even if its lock is lost.
import io
import server/scenarios {
  CommandResult, HostProcess, Peers, main_host, read_file, run_command, set_peer, start_command,
  wait, write_file,
}
import ../fixtures/fake_rigs { FakeRigs }
import ../fixtures/machine { saved_file, saved_trial, with_plan }
import ../fixtures/meddling { make_folder, most_file_operations, rename, run_and_meddle }
import ../fixtures/plans { one_seal_plan, usual_plan }

with scenarios, Peers = FakeRigs.new()

test "a second worker is refused, and a report isn't" {
  with_plan(usual_plan(), () => {
    first = start_command("run trial")
    wait(25s)
    second = run_command("run trial")
    expect second.exit_code == 1 and second.stderr.contains("another worker")
    expect run_command("report trial").stdout.contains("running: ")
    expect first.wait_for_exit(10m) == 0
  })
}

fn delete_lock() {
  main_host().run_function(() => io.remove("trial/saved/lock"))
}

// Moves `saved` to old, and puts a copy in its place, as a restore would.
fn replace_saved_with_copy() {
  rename("trial/saved", "old")
  make_folder("trial/saved")
  for name in ["trial.json", "lock"] {
    if read_file("old/{name}") is some(contents) { write_file("trial/saved/{name}", contents) }
  }
}

fn start_on_a_good_seal() -> HostProcess {
  Peers.set_life("L1", 9999)
  worker = start_command("run trial")
  wait(25s)
  worker
}

test "a second worker is refused even if the lock has been deleted" {
  with_plan(one_seal_plan(["north"], target_strokes: 3000), () => {
    first = start_on_a_good_seal()
    delete_lock()
    second = run_command("run trial")
    expect second.exit_code == 1
      and second.stdout == ""
      and second.stderr.contains("another worker")
    expect first.wait_for_exit(1h) == 0 and first.stdout().contains("survived 3,000 strokes")
  })
}

test "a worker whose `saved` is replaced by a copy leaves the trial to the next, even with nothing to save" {
  is_rig_silent = each(false, true)
  with_plan(one_seal_plan(["north"], target_strokes: 3000), () => {
    first = start_on_a_good_seal()
    if is_rig_silent { set_peer("north", :down) }
    replace_saved_with_copy()
    main_host().run_function(() => io.remove_tree("old"))
    second = start_command("run trial")
    expect first.wait_for_exit(20s) == 1 and first.stdout() == ""
    expect first.stderr().contains("has been moved or replaced")

    set_peer("north", :ok)
    expect second.wait_for_exit(1h) == 0 and second.stdout().contains("survived 3,000 strokes")
  })
}

type LostLock = deleted | copied

test "wherever in a run its lock is lost, just one of two workers goes on, to the true result" {
  set_time_limit(120s)
  lost = each(LostLock.all)
  nth = each(1..=most_file_operations)
  with_plan(one_seal_plan(["north"], target_strokes: 100), () => {
    (first, meddled) = run_and_meddle("run trial", nth, () => {
      is_begun = read_file(saved_file) is not none
      is_finished = is_begun and saved_trial().undecided_count() == 0
      match lost {
        :deleted => delete_lock()
        :copied => if main_host().edit_disk(disk => disk.is_folder("trial/saved")) {
          replace_saved_with_copy()
        }
      }

      (start_command("run trial"), is_finished)
    })

    (second, was_finished) = meddled else return
    exit_code = second.wait_for_exit(1h) else panic("the second worker never ended")
    both = [first, CommandResult { exit_code, stdout: second.stdout(), stderr: second.stderr() }]
    went_on = both.count(each => each.exit_code == 0)
    expect went_on == 1 or (went_on == 2 and was_finished)

    final_report = run_command("report trial").stdout
    expect final_report.contains("L1  north  survived 100 strokes")
    for ended in both {
      if ended.exit_code == 0 {
        expect ended.stdout == final_report
      } else {
        expect ended.exit_code == 1 and ended.stdout == "" and ended.stderr.contains("worker")
      }
    }
  })
}
