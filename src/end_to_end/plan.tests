// Plans that are refused, for a mistake or for an edit that comes too late.
import json
import server/scenarios { Peers, run_command, write_file }
import ../fixtures/fake_rigs { FakeRigs }
import ../fixtures/machine { expect_refusal, plan_file, replaced, with_plan, write_plan }
import ../fixtures/plans { TestPlan, design, long_past, plan_for, usual_plan }

with scenarios, Peers = FakeRigs.new()

table Mistake       | message: Str {
  no_target         | "target_strokes"
  too_few_specimens | "more survivors than it has specimens"
  nothing_needed    | "survivors_needed"
  same_label        | "two specimens have the same label"
  same_design       | "two designs have the same name"
  same_rig          | "two rigs have the same name"
  blank_label       | "can't be blank"
  bad_url           | "rig north needs an http or https URL"
  blank_spare       | "can't be blank"
  same_spare        | "two specimens or spares have the same label"
  shared_spare      | "two specimens or spares have the same label"
  spare_in_use      | "two specimens or spares have the same label"
  needs_spares      | "more survivors than it has specimens"
  stray_spoiled     | "spoiled can only name"
  no_pause          | "has to be above 0"
}

fn Mistake.in_usual_plan(self) -> TestPlan {
  var planned = usual_plan()
  match self {
    :no_target => planned.target_strokes = 0
    :too_few_specimens => planned.designs[0].specimens = ["L1"]
    :nothing_needed => planned.designs[0].survivors_needed = 0
    :same_label => planned.designs[1].specimens[1] = "L2"
    :same_design => planned.designs[1].name = "Leather"
    :same_rig => planned.rigs[1].name = "north"
    :blank_label => planned.designs[1].specimens[1] = " "
    :bad_url => for edit rig in planned.rigs { rig.url = "ftp://127.0.0.1/{rig.name}" }
    :blank_spare => planned.designs[0].spares = [" "]
    :same_spare => planned.designs[0].spares = ["S1", "S1"]
    :shared_spare => for edit each in planned.designs { each.spares = ["S1"] }
    :spare_in_use => planned.designs[0].spares = ["N1"]
    :needs_spares => planned.designs[0] = design("Leather", 2, ["L1"], spares: ["L2", "L3"])
    :stray_spoiled => planned.designs[0].spoiled = ["L1", "L4"]
    :no_pause => planned.poll_seconds = 0
  }

  planned
}

test "a mistake in the plan is named" {
  mistake = each(Mistake.all)
  with_plan(mistake.in_usual_plan(), () => {
    expect_refusal(run_command("report trial"), 2, mistake.message)
  })
}

test "a misspelled field is named" {
  with_plan(usual_plan(), () => {
    write_file(plan_file, replaced(json.encode(usual_plan()), `"deadline"`, `"dedline"`))
    expect_refusal(run_command("report trial"), 2, "deadline")
  })
}

test "a design can't spoil another's specimen" {
  leather = design("Leather", 1, ["L1"], spoiled: ["N1"])
  with_plan(plan_for(["north"], [leather, design("Nitrile", 1, ["N1"])], long_past), () => {
    expect_refusal(run_command("run trial"), 2, "spoiled")
  })
}

type Term = target | interval | leak_limit | design_name | label | survivors_needed

fn Term.changed_in_usual_plan(self) -> TestPlan {
  var planned = usual_plan()
  match self {
    :target => planned.target_strokes = 200
    :interval => planned.check_every_strokes = 100
    :leak_limit => planned.max_leak_ml_per_minute = 60
    :design_name => planned.designs[0].name = "Hide"
    :label => planned.designs[0].specimens[2] = "L4"
    :survivors_needed => planned.designs[0].survivors_needed = 1
  }

  planned
}

test "the terms of a trial can't change once it has begun" {
  with_plan(usual_plan(), () => {
    expect run_command("run trial").exit_code == 0
    for term in Term.all {
      write_plan(term.changed_in_usual_plan())
      expect_refusal(run_command("run trial"), 2, "can't change")
    }
  })
}

test "a spare can't be made a specimen, which would add a place" {
  var planned = usual_plan()
  planned.designs[0] = design("Leather", 2, ["L1", "L2"], spares: ["L3"])
  with_plan(planned, () => {
    expect run_command("run trial").exit_code == 0
    write_plan(usual_plan())
    expect_refusal(run_command("run trial"), 2, "specimens can't change")
  })
}
