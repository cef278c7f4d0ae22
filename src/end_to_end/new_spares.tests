// Spares that are added to the plan once a trial has begun.
import server/scenarios { CommandResult, Peers, run_command }
import ../fixtures/fake_rigs { FakeRigs }
import ../fixtures/machine {
  expect_refusal, saved_trial, start_worker, wait_until_read, with_plan, write_plan,
}
import ../fixtures/plans {
  TestPlan, design, far_off, long_past, one_seal_plan, plan_for, two_seal_plan,
}
import ../fixtures/saves { pumped, unused_spare, waiting, write_saved }

with scenarios, Peers = FakeRigs.new()

test "spares can be added at the end, and a report shows them without saving them" {
  with_plan(two_seal_plan(["S1"], deadline: long_past), () => {
    expect run_command("run trial").exit_code == 3
    before = saved_trial()

    write_plan(two_seal_plan(["S1", "S2"]))
    expect run_command("report trial").stdout == """
      Target: 300 strokes

      Leather: undecided (0 of 2 survived, 2 needed)
        L1  -  waiting for a rig
        L2  -  waiting for a rig
        S1  -  unused spare
        S2  -  new spare, not ready until the next run

      """
    expect saved_trial() == before
  })
}

test "spares can't be removed, renamed or reordered once a run has had them" {
  edits: List<List<Text>> = [[], ["S1"], ["S2"], ["S1", "S3"], ["S2", "S1"], ["S0", "S1", "S2"]]
  with_plan(two_seal_plan(["S1"], deadline: long_past), () => {
    expect run_command("run trial").exit_code == 3
    write_plan(two_seal_plan(["S1", "S2"], deadline: long_past))
    expect run_command("run trial").exit_code == 3

    before = saved_trial()
    for spares in edits {
      write_plan(two_seal_plan(spares))
      for command in ["run trial", "report trial"] {
        expect_refusal(run_command(command), 2, "spares can't be removed")
        expect saved_trial() == before
      }
    }
  })
}

test "a spare that's added during a run is reported as not ready, before and after a rig fault" {
  planned = TestPlan { ..one_seal_plan(["north"]), strokes_ahead: 50 }
  with_plan(planned, () => {
    worker = start_worker()
    wait_until_read("L1", 50)
    write_plan(TestPlan { ..planned, designs: [design("Leather", 1, ["L1"], spares: ["S1"])] })
    expect run_command("report trial").stdout
      .ends_with("S1  -      new spare, not ready until the next run\n")

    Peers.break_down("north")
    expect worker.wait_for_exit(1m) == 0
    expect run_command("report trial").stdout == """
      Target: 300 strokes

      Leather: inconclusive (0 of 1 survived, 1 needed)
        L1  north  stopped by a rig fault: 50 confirmed strokes, not checked
        S1  -      new spare, not ready until the next run

      """
  })
}

test "new spares are marked in every design, until a run has saved them" {
  planned = plan_for(
    ["north", "south"],
    [
      design("Leather", 1, ["L1"], spares: ["S1", "S2"]),
      design("Nitrile", 1, ["N1", "N2"], spares: ["T1"]),
      design("Rubber", 1, ["R1"], spares: ["U1"]),
    ],
  )

  with_plan(planned, () => {
    _ = write_saved(planned, [
      pumped("L1", "on_rig", "north", 150, sound_at: 100, ordered: 200),
      unused_spare("S1"),
      pumped("N1", "rig_fault", "south", 50, sound_at: 0, ordered: 100),
      pumped("N2", "on_rig", "south", 20, sound_at: 0, ordered: 100),
      pumped("R1", "rig_fault", "north", 150, sound_at: 100, ordered: 200),
    ])

    printed = run_command("report trial")
    expect printed.exit_code == 0 and printed.stdout == """
      Target: 300 strokes

      Leather: undecided (0 of 1 survived, 1 needed)
        L1  north  running: 150 confirmed strokes, sound at 100
        S1  -      unused spare
        S2  -      new spare, not ready until the next run

      Nitrile: undecided (0 of 2 survived, 1 needed)
        N1  south  stopped by a rig fault: 50 confirmed strokes, not checked
        N2  south  running: 20 confirmed strokes, not checked
        T1  -      new spare, not ready until the next run

      Rubber: inconclusive (0 of 1 survived, 1 needed)
        R1  north  stopped by a rig fault: 150 confirmed strokes, sound at 100
        U1  -      new spare, not ready until the next run

      """

    write_plan(TestPlan { ..planned, deadline: long_past })
    stopped = run_command("run trial")
    expect stopped.exit_code == 3 and stopped.stdout == """
      Target: 300 strokes

      Leather: inconclusive (0 of 1 survived, 1 needed)
        L1  north  stopped by the deadline: 150 confirmed strokes, sound at 100
        S1  -      unused spare
        S2  -      unused spare

      Nitrile: inconclusive (0 of 2 survived, 1 needed)
        N1  south  stopped by a rig fault: 50 confirmed strokes, not checked
        N2  south  stopped by the deadline: 20 confirmed strokes, not checked
        T1  -      not started by the deadline (replaces N1)

      Rubber: inconclusive (0 of 1 survived, 1 needed)
        R1  north  stopped by a rig fault: 150 confirmed strokes, sound at 100
        U1  -      unused spare

      """
    expect run_command("report trial").stdout == stopped.stdout
  })
}

type Stage = never_run | waiting | passed | failed | all_spoiled

test "a new spare adds one line, which says that it isn't ready, to the report of any saved trial" {
  stage = each(Stage.all)
  (known, added) = (each(0..=2), each(1..=2))
  spares: List<Text> = List.filled_by(known + added, at => "S{at + 1}")
  deadline = each(long_past, far_off)
  command = each("report trial", "report trial --round 7")
  spoiled: List<Text> = if stage is :all_spoiled { ["L1", "L2"] } else { [] }
  first_deadline = if stage is :waiting { long_past } else { far_off }
  with_plan(two_seal_plan(spares[..known], spoiled, first_deadline), () => {
    for label in ["L1", "L2"] {
      Peers.set_life(label, if stage is :failed { 0 } else { 999 })
    }

    if stage is not :never_run { _ = run_command("run trial") }

    write_plan(two_seal_plan(spares[..known], spoiled, deadline))
    before = run_command(command).stdout

    // Naming it as spoiled waits for the next run too.
    write_plan(two_seal_plan(spares, spoiled + [spares[known]], deadline))
    wording = if stage is :never_run {
      "unused spare"
    } else {
      "new spare, not ready until the next run"
    }

    no_rig = if before.contains("north") { "-    " } else { "-" }
    lines = spares[known..].map(label => "  {label}  {no_rig}  {wording}\n")
    expect run_command(command) == CommandResult { stdout: before + lines.join("") }
  })
}
