// A trial in which nothing goes wrong: its report, its log, and the pace of the worker's orders.
import server/scenarios {
  CommandResult, Peers, becomes_true, checkpoint, run_command, set_peer, start_command, wait,
}
import ../fixtures/fake_rigs { FakeRigs }
import ../fixtures/machine { saved_trial, with_plan }
import ../fixtures/plans { TestPlan, usual_plan }

with scenarios, Peers = FakeRigs.new()

test "before the trial starts, every specimen is waiting" {
  with_plan(usual_plan(), () => {
    printed = run_command("report trial")
    expect printed.exit_code == 0 and printed.stdout.count("waiting for a rig") == 6
  })
}

test "a whole trial gives each design its verdict" {
  with_plan(usual_plan(), () => {
    finished = run_command("run trial")
    expect finished.exit_code == 0
    expect finished.stdout == """
      Target: 300 strokes

      Leather: failed (0 of 3 survived, 2 needed)
        L1  north  failed between 0 and 200 strokes
        L2  south  failed between 200 and 300 strokes
        L3  north  no longer needed: 100 confirmed strokes, not checked

      Nitrile: passed (2 of 3 survived, 2 needed)
        N1  south  survived 300 strokes
        N2  north  survived 300 strokes
        N3  -      not needed

      """
    expect run_command("report trial") == CommandResult { stdout: finished.stdout }

    // The log gives a result before the reassignment that it caused.
    (_, later) = finished.stderr.cut_text("N1: survived")
    expect later is some(rest) and rest.contains("L2: fit it in rig south")
  })
}

test "the rigs are read as often as the plan says" {
  with_plan(TestPlan { ..usual_plan(), poll_seconds: 4 }, () => {
    since = checkpoint()
    _ = start_command("run trial")
    wait(18s)
    expect since.outgoing_calls("GET /status").count(call => call.peer == "north") == 5
  })
}

test "every count that's read is saved, and a rig pumps only as far beyond it as the plan says" {
  ahead = each(30, 100, 150)
  with_plan(TestPlan { ..usual_plan(), strokes_ahead: ahead }, () => {
    worker = start_command("run trial")
    var furthest = 0

    // It looks halfway between the polls.
    wait(5s)
    while worker.exit_code() is none {
      for tried in saved_trial().designs.filter(each => each.is_undecided()) {
        for seal in tried.specimens {
          rig = seal.rig else continue
          status = Peers.last_read[rig]
          if seal.state is not :on_rig or status.specimen != seal.label { continue }
          stop_at = Peers.world.rigs[rig].stop_at
          expect seal.wear.seen == status.strokes and stop_at == seal.wear.ordered
          furthest = max(furthest, stop_at - status.strokes)
        }
      }

      wait(10s)
    }

    expect worker.exit_code() == 0 and furthest == ahead
  })
}

test "a rig leaves a design as soon as it has its verdict, and doesn't wait for its next poll" {
  var planned = usual_plan()
  planned.designs[0].specimens = ["L1", "L3"]
  with_plan(planned, () => {
    worker = start_command("run trial")
    wait(35s)

    // North is held up until south has a Leather seal too. It's then slow, so their polls drift
    // apart.
    set_peer("north", :down)
    expect becomes_true(2m, () => Peers.world.rigs["south"].fitted == "L3")
    set_peer("north", :slow(2s))
    expect becomes_true(1m, () => worker.stderr().contains("Leather: failed"))
    wait(100ms)
    expect Peers.world.rigs["south"].fitted == "N3" and Peers.world.seals["L3"].strokes < 300
  })
}
