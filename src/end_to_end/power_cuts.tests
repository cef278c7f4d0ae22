// The results stay true to the seals through power cuts, kills, disk failures and lost calls.
import server/scenarios {
  Peers, checkpoint, power_loss, run_command, set_peer, start_command, wait,
}
import ../fixtures/fake_rigs { FakeRigs }
import ../fixtures/machine { saved_trial, with_plan }
import ../fixtures/plans { TestPlan, design, far_off, usual_plan }

with scenarios, Peers = FakeRigs.new()

// Runs the trial to its end. No rig has a fault, so no specimen may be blamed on one.
fn finish_truthfully() {
  expect run_command("run trial").exit_code == 0
  results = saved_trial()
  Peers.world.expect_truth_of(results)
  expect results.designs.all(tried => tried.specimens.all(each => each.state is not :rig_fault))
}

test "a power cut of the whole site counts no stroke twice, and none that wasn't read" {
  delay = each(5s, 15s, 25s, 35s, 45s, 55s)
  with_plan(usual_plan(), () => {
    _ = start_command("run trial")
    wait(delay)
    power_loss()
    Peers.lose_power(checkpoint().at)
    wait(5m)
    finish_truthfully()
  })
}

test "rigs that are slow to fit and check give true verdicts, whenever the power is cut" {
  delay = 5s + 10s * each(0..24)
  with_plan(usual_plan(), () => {
    Peers.slow_down()
    worker = start_command("run trial")
    wait(delay)
    expect worker.exit_code() is none
    if delay < 30s {
      expect run_command("report trial").stdout.count("to be fitted") == 2
    }

    power_loss()
    Peers.lose_power(checkpoint().at)
    finish_truthfully()
    expect run_command("report trial").stdout.contains("Nitrile: passed")
    expect saved_trial().designs[0].specimens.count(each => each.state is :leaked) == 2
  })
}

test "on a flaky network, the results are true and no stroke is lost" {
  with_plan(usual_plan(), () => {
    for name in ["north", "south"] { set_peer(name, :flaky(30)) }
    finish_truthfully()
    expect saved_trial().designs
      .all(tried => tried.specimens.all(each => each.wear.unconfirmed == 0))
  })
}

test "whatever fails in the worker, its disk or its calls, the results are true" {
  set_time_limit(120s)

  // One specimen on each rig keeps the story short. The deadline is beyond any jump of the date.
  short_plan = TestPlan {
    ..usual_plan(),
    deadline: far_off,
    designs: [design("Leather", 1, ["L1"]), design("Nitrile", 1, ["N2"])],
  }

  with_plan(short_plan, () => {
    _ = simulate(() => run_command("run trial"))
    finish_truthfully()

    // Whichever rig answers first gets L1.
    expect run_command("report trial").stdout.replace("north", "rig").replace("south", "rig") == """
      Target: 300 strokes

      Leather: failed (0 of 1 survived, 1 needed)
        L1  rig  failed between 0 and 200 strokes

      Nitrile: passed (1 of 1 survived, 1 needed)
        N2  rig  survived 300 strokes

      """
  })
}
