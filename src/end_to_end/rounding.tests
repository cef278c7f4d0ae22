// `report --round N`.
import server/scenarios { CommandResult, Peers, read_file, run_command }
import ../fixtures/fake_rigs { FakeRigs }
import ../fixtures/machine { expect_refusal, replaced, saved_file, with_plan }
import ../fixtures/plans { TestPlan, design, long_past, one_seal_plan, plan_for, usual_plan }
import ../fixtures/saves { SavedSeal, pumped, unused_spare, waiting, wear_of, write_saved }

with scenarios, Peers = FakeRigs.new()

fn long_plan() -> TestPlan {
  leather = design("Leather", 2, ["L1", "L2", "L3"], spares: ["S1", "S2"])
  TestPlan {
    ..plan_for(["north", "south"], [leather]),
    target_strokes: 200_000,
    check_every_strokes: 20_000,
  }
}

// Returns what's saved.
fn write_long_trial() -> Text {
  write_saved(long_plan(), [
    SavedSeal {
      state: "leaked",
      wear: wear_of(140_000, 500, 70_000, 70_000),
      sound_at: 120_000,
      sound_at_most: 120_500,
    },
    SavedSeal {
      ..pumped("L2", "rig_fault", "south", 73_412, sound_at: 60_000, ordered: 73_512),
      has_place: false,
    },
    pumped("L3", "on_rig", "south", 66_500, sound_at: 60_000, ordered: 66_600),
    SavedSeal { ..pumped("S1", "on_rig", "north", 499, sound_at: 0, ordered: 599), replaces: "L2" },
    unused_spare("S2"),
  ])
}

test "a report rounds its counts only when it's asked to, and saves nothing" {
  with_plan(long_plan(), () => {
    saved = write_long_trial()
    rounded = run_command("report trial --round 1000")
    expect rounded.exit_code == 0 and rounded.stdout == """
      Target: 200,000 strokes (counts rounded to multiples of 1,000)

      Leather: undecided (0 of 3 survived, 2 needed)
        L1  north  failed between 120,000 and 141,000 strokes
        L2  south  stopped by a rig fault: 73,000 confirmed strokes, sound at 60,000
        L3  south  running: 67,000 confirmed strokes, sound at 60,000
        S1  north  running: 0 confirmed strokes, not checked (replaces L2)
        S2  -      unused spare

      """
    expect read_file(saved_file) == saved

    exact = run_command("report trial")
    expect exact.exit_code == 0 and exact.stdout == """
      Target: 200,000 strokes

      Leather: undecided (0 of 3 survived, 2 needed)
        L1  north  failed between 120,000 and 140,500 strokes
        L2  south  stopped by a rig fault: 73,412 confirmed strokes, sound at 60,000
        L3  south  running: 66,500 confirmed strokes, sound at 60,000
        S1  north  running: 499 confirmed strokes, not checked (replaces L2)
        S2  -      unused spare

      """

    noted = replaced(
      exact.stdout,
      "200,000 strokes",
      "200,000 strokes (counts rounded to multiples of 1)",
    )
    expect run_command("report trial --round 1") == CommandResult { stdout: noted }
  })
}

test "the coarsest rounding still leaves a failure within its range" {
  with_plan(long_plan(), () => {
    _ = write_long_trial()
    rounded = run_command("report trial --round 4294967295")
    expect rounded.exit_code == 0 and rounded.stdout == """
      Target: 200,000 strokes (counts rounded to multiples of 4,294,967,295)

      Leather: undecided (0 of 3 survived, 2 needed)
        L1  north  failed between 0 and 4,294,967,295 strokes
        L2  south  stopped by a rig fault: 0 confirmed strokes, sound at 0
        L3  south  running: 0 confirmed strokes, sound at 0
        S1  north  running: 0 confirmed strokes, not checked (replaces L2)
        S2  -      unused spare

      """
  })
}

test "rounding leaves the target, a survivor, names, verdicts and wording as they are" {
  nitrile = design("Nitrile 7250", 4, ["N1234", "N1235", "N1236", "N1237"])
  planned = TestPlan {
    ..plan_for(["r1250", "r1750"], [nitrile, design("Rubber", 1, ["R1"])]),
    target_strokes: 2500,
    check_every_strokes: 400,
  }

  with_plan(planned, () => {
    _ = write_saved(planned, [
      pumped("N1234", "survived", "r1250", 2500, sound_at: 2500, ordered: 2500),
      pumped("N1235", "leaked", "r1750", 2500, sound_at: 2400, ordered: 2500),
      pumped("N1236", "on_rig", "r1250", 450, sound_at: 400, ordered: 550),
      waiting("N1237"),
      SavedSeal {
        label: "R1",
        state: "leaked",
        rig: "r1750",
        wear: wear_of(2500, 60, 1250, 1250),
        sound_at: 2440,
        sound_at_most: 2500,
      },
    ])

    rounded = run_command("report trial --round 1000")
    expect rounded.exit_code == 0 and rounded.stdout == """
      Target: 2,500 strokes (counts rounded to multiples of 1,000)

      Nitrile 7250: failed (1 of 4 survived, 4 needed)
        N1234  r1250  survived 2,500 strokes
        N1235  r1750  failed between 2,000 and 3,000 strokes
        N1236  r1250  no longer needed: 0 confirmed strokes, sound at 0
        N1237  -      not needed

      Rubber: inconclusive (0 of 1 survived, 1 needed)
        R1  r1750  failed between 2,000 and 3,000 strokes, perhaps past the target

      """
  })
}

test "the counts of a spoiled seal, and of one that the deadline stopped, are rounded" {
  leather = design("Leather", 2, ["L1", "L2"], spares: ["S1"], spoiled: ["L1"])
  planned = TestPlan {
    ..plan_for(["north", "south"], [leather], long_past),
    target_strokes: 3000,
    check_every_strokes: 260,
  }

  with_plan(planned, () => {
    _ = write_saved(planned, [
      SavedSeal {
        ..pumped("L1", "spoiled", "north", 624, sound_at: 520, ordered: 724),
        has_place: false,
      },
      pumped("L2", "on_rig", "south", 1290, sound_at: 1040, ordered: 1300),
      SavedSeal { ..waiting("S1"), replaces: "L1" },
    ])

    rounded = run_command("report trial --round 250")
    expect rounded.exit_code == 0 and rounded.stdout == """
      Target: 3,000 strokes (counts rounded to multiples of 250)

      Leather: inconclusive (0 of 2 survived, 2 needed)
        L1  north  spoiled: 500 confirmed strokes, sound at 500
        L2  south  stopped by the deadline: 1,250 confirmed strokes, sound at 1,000
        S1  -      not started by the deadline (replaces L1)

      """
  })
}

test "--round is refused unless it's given to `report`, with a whole number in range" {
  command = each(
    "report trial --round 0",
    "report trial --round -1",
    "report trial --round 4294967296",
    "report trial --round 99999999999999999999",
    "report trial --round 2.5",
    "report trial --round ten",
    "report trial --round=",
    "report trial --round",
    "report trial --round 0 --round 5",
    "run trial --round 1000",
    "run trial --round=1",
  )
  with_plan(one_seal_plan(["north"], deadline: long_past), () => {
    expect_refusal(run_command(command), 2, "--round")
    expect read_file(saved_file) is none
  })
}

test "the help mentions --round" {
  with_plan(usual_plan(), () => {
    for command in ["--help", "report --help"] {
      expect run_command(command).stdout.contains("--round N")
    }
  })
}
