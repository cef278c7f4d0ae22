// These tests run the real main on a simulated machine. Each begins on 2027-03-01 at 09:00 UTC.
import server/scenarios { CommandResult, peer_address, run_command, write_file }

with scenarios

fn usual_plan() -> Text {
  """
    \{
      "target_strokes": 300, "check_every_strokes": 200, "max_leak_ml_per_minute": 5,
      "deadline": "2027-03-01T10:00:00Z",
      "rigs": [
        \{"name": "north", "url": "{peer_address("north")}"},
        \{"name": "south", "url": "{peer_address("south")}"}
      ],
      "designs": [
        \{"name": "Leather", "survivors_needed": 2, "specimens": ["L1", "L2", "L3"]},
        \{"name": "Nitrile", "survivors_needed": 2, "specimens": ["N1", "N2", "N3"]}
      ]
    }
    """
}

fn with_plan(scene: fn()) {
  scenarios.run(main, autostart: false, files: [("trial/plan.json", usual_plan())], scene)
}

fn edit_plan(from: Str, to: Str) {
  expect usual_plan().contains(from)
  write_file("trial/plan.json", usual_plan().replace(from, to))
}

test "before the trial starts, every specimen is waiting" {
  with_plan(() => {
    printed = run_command("report trial")
    expect printed.exit_code == 0 and printed.stdout.count("waiting for a rig") == 6
  })
}

table Mistake       | from: Str               | to: Str                     | message: Str {
  no_target         | `"target_strokes": 300` | `"target_strokes": 0`       | "target_strokes"
  misspelled        | `"deadline"`            | `"dedline"`                 | "deadline"
  too_few_specimens | `["L1", "L2", "L3"]`    | `["L1"]`                    | "more survivors than it has specimens"
  nothing_needed    | `"survivors_needed": 2` | `"survivors_needed": 0`     | "survivors_needed"
  same_label        | `"N2"`                  | `"L2"`                      | "two specimens have the same label"
  same_design       | `"Nitrile"`             | `"Leather"`                 | "two designs have the same name"
  same_rig          | `"name": "south"`       | `"name": "north"`           | "two rigs have the same name"
  blank_label       | `"N2"`                  | `" "`                       | "can't be blank"
  no_pause          | `"rigs"`                | `"poll_seconds": 0, "rigs"` | "has to be above 0"
}

test "a mistake in the plan is named" {
  mistake = each(Mistake.all)
  with_plan(() => {
    edit_plan(mistake.from, mistake.to)
    refused = run_command("report trial")
    expect refused.exit_code == 2 and refused.stderr.contains(mistake.message)
  })
}
