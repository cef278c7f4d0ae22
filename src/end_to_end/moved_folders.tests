// A worker whose path comes to lead to another trial's folder.
import server/scenarios { Peers, checkpoint, read_file, run_command, start_command, wait }
import ../fixtures/fake_rigs { FakeRigs }
import ../fixtures/machine { write_plan }
import ../fixtures/meddling { link, most_file_operations, rename, run_and_meddle }
import ../fixtures/plans { long_past, one_seal_plan }
import ../main { with_files }

with scenarios, Peers = FakeRigs.new()

// Leather has failed in b, on south. In a, which hasn't begun, it would pass on north. `current`
// is a link to a. Returns what b has saved.
fn set_up_a_and_b() -> Text {
  write_plan(one_seal_plan(["north"], target_strokes: 3000), "a/plan.json")
  write_plan(one_seal_plan(["south"], target_strokes: 3000), "b/plan.json")
  expect run_command("run b").stdout.contains("Leather: failed")
  Peers.set_life("L1", 9999)
  link("a", "current")
  read_file("b/saved/trial.json") else panic("b saved nothing")
}

test "a worker stops, and leaves another trial alone, when its link is pointed at that trial" {
  with_files([], () => {
    results_of_b = set_up_a_and_b()
    worker = start_command("run current")
    wait(25s)
    link("b", "current")
    _ = worker.wait_for_exit(1h)
    expect read_file("b/saved/trial.json") == results_of_b
    expect worker.exit_code() == 1 and worker.stdout() == "" and Peers.are_all_stopped()
    expect worker.stderr().contains("has been moved or replaced")
    expect run_command("run a").stdout.contains("L1  north  survived 3,000 strokes")
  })
}

test "a worker stops, and leaves another trial alone, when that trial is given its folder's name" {
  with_files([], () => {
    results_of_b = set_up_a_and_b()
    worker = start_command("run a")
    wait(25s)
    rename("a", "old")
    rename("b", "a")
    _ = worker.wait_for_exit(1h)
    expect read_file("a/saved/trial.json") == results_of_b
    expect worker.exit_code() == 1 and worker.stdout() == "" and Peers.are_all_stopped()
    expect worker.stderr().contains("has been moved or replaced")
    expect run_command("run old").stdout.contains("L1  north  survived 3,000 strokes")
  })
}

type Move = repoint_link | swap_folders | swap_saved

test "wherever in a run its path comes to lead to another trial, that trial is left as it was" {
  set_time_limit(120s)
  move = each(Move.all)
  nth = each(1..=most_file_operations)
  with_files([], () => {
    // The two plans have the same terms, and b is unfinished, so a's plan could take it further.
    write_plan(one_seal_plan(["north"], target_strokes: 100), "a/plan.json")
    write_plan(one_seal_plan(["south"], target_strokes: 100, deadline: long_past), "b/plan.json")
    expect run_command("run b").exit_code == 3
    results_of_b = read_file("b/saved/trial.json")
    link("a", "current")

    since = checkpoint()
    _ = run_and_meddle("run current", nth, () => match move {
      :repoint_link => link("b", "current")
      :swap_folders => {
        rename("a", "old")
        rename("b", "a")
      }
      // Until a has saved, this would just give b's results to a's plan.
      :swap_saved => if read_file("a/saved/trial.json") is not none {
        rename("a/saved", "old")
        rename("b/saved", "a/saved")
      }
    })

    now_of_b = read_file("b/saved/trial.json") else read_file("a/saved/trial.json")
    expect now_of_b == results_of_b and Peers.are_all_stopped()
    expect since.outgoing_calls("POST /fit").all(call => call.peer == "north")
  })
}
