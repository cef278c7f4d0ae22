// A status that leaves out the rig's count of faults is no status.
import server/scenarios { Peers, checkpoint, run_command, start_command, wait }
import ../fixtures/fake_rigs { FakeRigs, without_fault_count }
import ../fixtures/machine { saved_trial, with_plan }
import ../fixtures/plans { one_seal_plan }
import ../fixtures/scripted_rig { have_read, north_at, reported_l1, start_with_l1_fitted }

with scenarios, Peers = FakeRigs.new()

fn lines_on_norths_count(log: Str) -> Size {
  log.lines().count(line => line.contains("north") and line.contains("fault_count"))
}

test "a rig that doesn't count its faults can't turn a breakdown into a failed seal" {
  with_plan(one_seal_plan(["north"]), () => {
    Peers.hide_fault_count("north")
    worker = start_command("run trial")
    wait(15s)
    Peers.break_down("north")
    Peers.repair("north")
    _ = worker.wait_for_exit(1h)
    expect worker.stdout() == """
      Target: 300 strokes

      Leather: inconclusive (0 of 1 survived, 1 needed)
        L1  -  not started by the deadline

      """
  })
}

test "a rig that doesn't count its faults gets no work, and the others carry on" {
  with_plan(one_seal_plan(["north", "south"]), () => {
    Peers.hide_fault_count("north")
    Peers.set_life("L1", 999)
    since = checkpoint()
    finished = run_command("run trial")
    expect finished.exit_code == 0 and finished.stdout.contains("L1  south  survived 300 strokes")

    expect since.outgoing_calls("GET /status").count(call => call.peer == "north") > 5
    for order in ["POST /fit", "POST /pump", "POST /check"] {
      expect since.outgoing_calls(order).all(call => call.peer == "south")
    }

    expect lines_on_norths_count(finished.stderr) == 1
  })
}

test "a missing count of faults is logged once, however the rest of the status changes" {
  with_plan(one_seal_plan(["north"]), () => {
    Peers.script("north", without_fault_count(north_at(0)))
    worker = start_command("run trial")
    for strokes in [7, 70, 700] {
      wait(10s)
      Peers.script("north", without_fault_count(north_at(u32(strokes))))
    }

    wait(15s)
    expect lines_on_norths_count(worker.stderr()) == 1
  })
}

test "strokes from a status with no count of faults wait for one that has it" {
  with_plan(one_seal_plan(["north"]), () => {
    _ = start_with_l1_fitted()
    have_read(north_at(50))
    Peers.script("north", without_fault_count(north_at(60)))
    wait(10s)
    expect reported_l1() == "running: 50 confirmed strokes, not checked"
    have_read(north_at(70))
    expect reported_l1() == "running: 70 confirmed strokes, not checked"
  })
}

test "whenever a rig leaves out its count of faults, nothing is counted or ordered until it's back" {
  delay = 5s + 10s * each(0..5)
  with_plan(one_seal_plan(["north"]), () => {
    worker = start_command("run trial")
    wait(delay)
    before = saved_trial()
    since = checkpoint()
    Peers.hide_fault_count("north")
    wait(1m)
    expect saved_trial() == before
    expect since.outgoing_calls("").size == since.outgoing_calls("GET /status").size

    Peers.show_fault_count("north")
    expect worker.wait_for_exit(2m) == 0
    expect worker.stdout().contains("L1  north  failed between 100 and 200 strokes")
  })
}
