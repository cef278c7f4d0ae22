// Saved trials that are damaged, and ones that only look as if they might be.
import json
import server/scenarios { Peers, checkpoint, read_file, run_command, write_file }
import ../fixtures/fake_rigs { FakeRigs }
import ../fixtures/machine {
  expect_refusal, replaced, saved_file, saved_trial, start_worker, wait_until_read, with_plan,
}
import ../fixtures/plans {
  TestPlan, design, far_off, long_past, one_seal_plan, plan_for, today_at, usual_plan,
}
import ../fixtures/saves { SavedSeal, SavedWear, pumped, wear_of, write_saved }
import ../fixtures/scripted_rig { have_read, north_at, reported_l1, start_with_l1_fitted }
import ../protocol { Status }

with scenarios, Peers = FakeRigs.new()

test "a damaged trial is never replaced by a new one" {
  with_plan(usual_plan(), () => {
    write_file(saved_file, "[")
    refused = run_command("run trial")
    expect refused.exit_code == 1 and refused.stderr.contains("is damaged")
    expect read_file(saved_file) == "["
  })
}

test "a saved trial that breaks the rules is refused" {
  // The first gives one rig two specimens, and the second makes survivors with no check.
  (from, to) = each((`"south"`, `"north"`), (`"on_rig"`, `"survived"`))
  with_plan(TestPlan { ..usual_plan(), deadline: today_at("09:00:25") }, () => {
    expect run_command("run trial").exit_code == 3
    write_file(saved_file, replaced(json.encode(saved_trial()), from, to))
    refused = run_command("report trial")
    expect refused.exit_code == 1 and refused.stderr.contains("is damaged")
  })
}

// L1 is running on north, and passed its check at 100 strokes.
fn checked_once(wear: SavedWear) -> SavedSeal {
  SavedSeal { wear, sound_at: 100, sound_at_most: 100 }
}

test "a saved seal with impossible counts is refused, and nothing is overwritten" {
  (target_strokes, seal) = each(
    (300, checked_once(wear_of(920, 0, 120, 140))),
    (300, checked_once(wear_of(201, 0, 201, 201))),
    (250, pumped("L1", "survived", "north", 251, sound_at: 251, ordered: 251)),
    (300, SavedSeal { ..checked_once(wear_of(120, 30, 20, 100)), sound_at_most: 151 }),
    (300, SavedSeal { ..checked_once(wear_of(200, Int.max_value(), 200, 200)), state: "leaked" }),
  )
  command = each("run trial", "report trial")
  planned = one_seal_plan(["north"], target_strokes, each(long_past, far_off))
  with_plan(planned, () => {
    saved = write_saved(planned, [seal])
    expect_refusal(run_command(command), 1, "damaged")
    expect read_file(saved_file) == saved
  })
}

test "saved counts that are only just possible are accepted" {
  seals: List<SavedSeal> = [
    SavedSeal {
      state: "survived",
      wear: wear_of(250, 100, 150, 150),
      sound_at: 250,
      sound_at_most: 350,
    },
    SavedSeal {
      label: "L2",
      state: "leaked",
      rig: "south",
      wear: wear_of(250, 30, 130, 130),
      sound_at: 220,
      sound_at_most: 250,
    },
    pumped("L3", "on_rig", "south", 200, sound_at: 100, ordered: 200),
    SavedSeal { label: "L4", wear: wear_of(100, 30, 60, 160), sound_at: 100, sound_at_most: 130 },
  ]
  leather = design("Leather", 2, ["L1", "L2", "L3", "L4"])
  planned = TestPlan { ..plan_for(["north", "south"], [leather]), target_strokes: 250 }
  with_plan(planned, () => {
    _ = write_saved(planned, seals)
    printed = run_command("report trial")
    expect printed.exit_code == 0 and printed.stdout == """
      Target: 250 strokes

      Leather: undecided (1 of 4 survived, 2 needed)
        L1  north  survived 250 strokes
        L2  south  failed between 220 and 280 strokes, perhaps past the target
        L3  south  running: 200 confirmed strokes, sound at 100
        L4  north  running: 100 confirmed strokes, sound at 100

      """
  })
}

test "a trial still opens with more strokes in doubt than a counter can hold" {
  with_plan(one_seal_plan(["north"]), () => {
    _ = start_with_l1_fitted()
    for session in ["b", "c", "d"] { have_read(Status { ..north_at(u32.max_value()), session }) }
    expect saved_trial().designs[0].specimens[0].wear.unconfirmed > 3 * Int(u32.max_value())
    expect reported_l1() == "running: 0 confirmed strokes, not checked"
  })
}

// L1's saved counts when it's stopped at 120 strokes.
table SavedCount | real: Int {
  confirmed      | 120
  unconfirmed    | 0
  seen           | 120
  ordered        | 140
  sound_at       | 100
  sound_at_most  | 100
}

// Whether L1's counts fit together, with a target of 300 and checks every 100, once one is changed.
fn SavedCount.can_be(self, value: Int) -> Bool {
  match self {
    :confirmed => 100 <= value <= 200
    :unconfirmed => 0 <= value <= 1_000_000_000_000_000_000
    :seen => 0 <= value <= 140
    :ordered => 120 <= value <= 1_000_000_000_000_000_000
    :sound_at => 20 <= value <= 120
    :sound_at_most => 0 <= value <= 120
  }
}

const odd_counts: [Int] = [
  Int.min_value(),
  -1,
  0,
  19,
  20,
  99,
  100,
  120,
  121,
  140,
  141,
  200,
  201,
  300,
  301,
  920,
  1 << 32,
  1_000_000_000_000_000_000,
  1_000_000_000_000_000_001,
  Int.max_value() - 120,
  Int.max_value(),
]

test "whichever count is damaged, a trial is refused unless it fits, and what's then saved opens" {
  set_time_limit(120s)
  count = each(SavedCount.all)
  value = each(odd_counts)
  is_reset = each(false, true)
  with_plan(TestPlan { ..one_seal_plan(["north"]), strokes_ahead: 20 }, () => {
    Peers.set_life("L1", 250)
    worker = start_worker()
    wait_until_read("L1", 120)
    worker.signal(:int)
    expect worker.wait_for_exit(1s) == 130
    if is_reset { Peers.lose_power(checkpoint().at) }

    field = "\"{count.name}\":"
    damaged = replaced(json.encode(saved_trial()), "{field}{count.real}", "{field}{value}")
    write_file(saved_file, damaged)

    if not count.can_be(value) {
      for command in ["report trial", "run trial"] {
        expect_refusal(run_command(command), 1, "damaged")
      }

      expect read_file(saved_file) == damaged
      return
    }

    // The damage may show once more strokes are counted. The run then stops short of a verdict.
    expect run_command("report trial").exit_code == 0
    ended = run_command("run trial")
    printed = run_command("report trial")
    expect printed.exit_code == 0
    if ended.exit_code == 0 {
      expect ended.stdout == printed.stdout
    } else {
      expect_refusal(ended, 1, "damaged")
      expect printed.stdout.contains("undecided") and value != count.real
    }

    seal = saved_trial().designs[0].specimens[0]
    expect seal.wear.confirmed <= min(300, seal.sound_at + 100)
  })
}
