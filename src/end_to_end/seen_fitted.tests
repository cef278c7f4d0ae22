// What becomes of an unfinished specimen depends on whether it has ever been seen fitted.
import server/scenarios { Peers, run_command, set_peer }
import ../fixtures/fake_rigs { FakeRigs }
import ../fixtures/machine { expect_refusal, with_plan, write_plan }
import ../fixtures/plans { TestPlan, design, far_off, long_past, plan_for }
import ../fixtures/saves { SavedSeal, pumped, waiting, write_saved }

with scenarios, Peers = FakeRigs.new()

fn plan_on(rigs: [Str], deadline: Str) -> TestPlan {
  leather = design("Leather", 2, ["L1", "L2", "L3"])
  plan_for(rigs, [leather, design("Nitrile", 1, ["N1", "N2", "N3"])], deadline)
}

// L1 was seen fitted and has been taken out. L2 has a rig, but hasn't been seen fitted, and L3 has
// no rig. Nitrile passed while N2 was running.
fn with_each_stage(planned: TestPlan, scene: fn()) {
  with_plan(planned, () => {
    _ = write_saved(planned, [
      SavedSeal {
        ..pumped("L1", "on_rig", "north", 150, sound_at: 100, ordered: 200),
        is_taken_out: true,
      },
      SavedSeal { ..waiting("L2"), state: "on_rig", rig: "south" },
      waiting("L3"),
      pumped("N1", "survived", "east", 300, sound_at: 300, ordered: 300),
      pumped("N2", "on_rig", "north", 50, sound_at: 0, ordered: 100),
      waiting("N3"),
    ])

    scene()
  })
}

// Nitrile has its verdict, so nothing changes its section.
fn report_with(leather: Str) -> Text {
  """
    Target: 300 strokes

    {leather}

    Nitrile: passed (1 of 3 survived, 1 needed)
      N1  east   survived 300 strokes
      N2  north  no longer needed: 50 confirmed strokes, not checked
      N3  -      not needed

    """
}

test "a specimen is to be refitted if it was seen fitted, and otherwise to be fitted" {
  with_each_stage(plan_on(["north", "south", "east"], far_off), () => {
    printed = run_command("report trial")
    expect printed.exit_code == 0
      and printed.stdout == report_with("""
        Leather: undecided (0 of 3 survived, 2 needed)
          L1  north  to be refitted: 150 confirmed strokes, sound at 100
          L2  south  to be fitted
          L3  -      waiting for a rig
        """)
  })
}

test "a rig can't leave the plan, even if its specimen hasn't been seen fitted" {
  with_each_stage(plan_on(["north", "east"], far_off), () => {
    expect_refusal(run_command("report trial"), 2, "retired")
  })
}

test "at the deadline, a specimen that hasn't been seen fitted hasn't started" {
  // East may leave the plan, since it holds no specimen.
  with_each_stage(plan_on(["north", "south"], long_past), () => {
    printed = run_command("report trial")
    expect printed.exit_code == 0
      and printed.stdout == report_with("""
        Leather: inconclusive (0 of 3 survived, 2 needed)
          L1  north  stopped by the deadline: 150 confirmed strokes, sound at 100
          L2  south  not started by the deadline
          L3  -      not started by the deadline
        """)
  })
}

test "retiring a rig loses its specimen only if that was seen fitted" {
  var planned = plan_on(["north", "south", "east"], long_past).retiring("north").retiring("south")
  with_each_stage(copy planned, () => {
    set_peer("east", :down)  // The fake rigs are only north and south.
    stopped = run_command("run trial")
    expect stopped.exit_code == 3
      and stopped.stdout == report_with("""
        Leather: inconclusive (0 of 3 survived, 2 needed)
          L1  north  stopped by a rig fault: 150 confirmed strokes, sound at 100
          L2  -      not started by the deadline
          L3  -      not started by the deadline
        """)

    // One more loss drops Leather, so every design has its verdict.
    planned.designs[0].spoiled = ["L3"]
    planned.designs[1].spoiled = ["N2"]
    write_plan(planned)
    finished = run_command("run trial")
    expect finished.stderr.contains("Leather: inconclusive")
    expect finished.exit_code == 0
      and finished.stdout == report_with("""
        Leather: inconclusive (0 of 3 survived, 2 needed)
          L1  north  stopped by a rig fault: 150 confirmed strokes, sound at 100
          L2  -      not needed
          L3  -      spoiled
        """)
  })
}
