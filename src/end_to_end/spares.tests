// A spare takes the place of a seal that a rig has lost.
import server/scenarios { Peers, power_loss, run_command, set_disk_fault, start_command, wait }
import ../fixtures/fake_rigs { FakeRigs }
import ../fixtures/machine { saved_trial, start_worker, wait_until_read, with_plan, write_plan }
import ../fixtures/plans { TestPlan, design, far_off, plan_for, two_seal_plan }
import ../fixtures/saves { waiting }

with scenarios, Peers = FakeRigs.new()

fn have_fault_cleared() {
  Peers.break_down("north")
  wait(10s)
  Peers.repair("north")
}

test "a spare replaces a seal that's lost to a rig fault, and may be replaced in turn" {
  with_plan(two_seal_plan(["S1", "S2", "S3"]), () => {
    Peers.set_life("L2", 999)
    Peers.set_life("S2", 70)
    worker = start_worker()
    wait_until_read("L1", 150)
    have_fault_cleared()
    wait_until_read("S1", 50)
    have_fault_cleared()
    expect worker.wait_for_exit(10m) == 0
    expect worker.stdout() == """
      Target: 300 strokes

      Leather: failed (1 of 2 survived, 2 needed)
        L1  north  stopped by a rig fault: 150 confirmed strokes, sound at 100
        L2  north  survived 300 strokes
        S1  north  stopped by a rig fault: 50 confirmed strokes, not checked (replaces L1)
        S2  north  failed between 0 and 100 strokes (replaces S1)
        S3  -      unused spare

      """

    log = worker.stderr()
    expect log.count("replaces") == 2 and not log.contains("S3")
    expect log.contains(" S1 replaces L1\n") and log.contains(" S2 replaces S1\n")
  })
}

test "a spare replaces a seal that's lost to a miscount" {
  with_plan(two_seal_plan(["S1"]), () => {
    _ = start_worker()
    wait_until_read("L1", 50)
    Peers.miscount("north")
    wait(10s)
    expect run_command("report trial").stdout.contains("S1  -      waiting for a rig (replaces L1)")
  })
}

test "one reading can lose a seal, replace it and ask for the spare to be fitted" {
  leather = design("Leather", 1, ["L1"], spares: ["S1"])
  with_plan(TestPlan { ..plan_for(["north"], [leather]), strokes_ahead: 50 }, () => {
    worker = start_worker()
    wait_until_read("L1", 50)
    Peers.break_down("north")
    Peers.repair("north")
    wait(10s)
    expect worker.stderr().lines().last_items(3).map(line => "{line.cut(' ').1 else line}") == [
      "L1: stopped by a rig fault: 50 confirmed strokes, not checked",
      "S1 replaces L1",
      "S1: fit it in rig north",
    ]
  })
}

fn one_needed_with(spares: List<Text>) -> TestPlan {
  var planned = two_seal_plan(spares)
  planned.designs[0].survivors_needed = 1
  planned
}

test "an empty place is filled by the first run that has a spare for it" {
  with_plan(one_needed_with([]), () => {
    _ = start_worker()
    wait_until_read("L1", 50)
    have_fault_cleared()
    power_loss()

    write_plan(one_needed_with(["S1"]))
    expect run_command("report trial").stdout
      .contains("S1  -      new spare, not ready until the next run")
    finished = run_command("run trial")
    expect finished.stderr.contains("S1 replaces L1")
    expect finished.stdout.contains("S1  north  survived 300 strokes (replaces L1)")
  })
}

test "two rigs that break down at once are each made good by a spare of their own" {
  leather = design("Leather", 2, ["L1", "L2"], spares: ["S1", "S2"])
  with_plan(plan_for(["north", "south"], [leather]), () => {
    worker = start_command("run trial")
    wait(25s)

    // This makes one rig's reading wait for the other's save.
    set_disk_fault(:slow(100ms))
    for name in ["north", "south"] {
      Peers.break_down(name)
      Peers.repair(name)
    }

    expect worker.wait_for_exit(10m) == 0 and worker.stdout().contains("passed (2 of 2 survived")
    for lost in ["L1", "L2"] {
      expect worker.stdout().count("survived 300 strokes (replaces {lost})") == 1
    }

    Peers.world.expect_truth_of(saved_trial())
  })
}

test "whatever fails in the worker or its disk, a design isn't dropped before its spare is used" {
  set_time_limit(120s)
  leather = design("Leather", 1, ["L1"], spares: ["S1", "S2"])
  with_plan(TestPlan { ..plan_for(["north"], [leather], far_off), target_strokes: 50 }, () => {
    _ = start_worker()
    wait_until_read("L1", 0)
    power_loss()
    have_fault_cleared()

    _ = simulate(() => run_command("run trial"))
    expect run_command("run trial").stdout == """
      Target: 50 strokes

      Leather: passed (1 of 1 survived, 1 needed)
        L1  north  stopped by a rig fault: 0 confirmed strokes, not checked
        S1  north  survived 50 strokes (replaces L1)
        S2  -      unused spare

      """
  })
}
