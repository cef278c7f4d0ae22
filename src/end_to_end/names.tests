// Names that have line breaks or other control characters.
import server/scenarios { Peers, run_command, write_file }
import ../fixtures/fake_rigs { FakeRigs }
import ../fixtures/machine { expect_refusal, saved_file, saved_trial, with_plan, write_plan }
import ../fixtures/older_layouts { odd_name }
import ../fixtures/plans { TestPlan, design, in_an_hour, long_past, plan_for }

with scenarios, Peers = FakeRigs.new()

// Each design has a name, and the label of its one specimen.
fn plan_naming(designs: [(Str, Str)], deadline: Str = in_an_hour) -> TestPlan {
  plan_for(["north"], designs.map(((name, label)) => design(name, 1, [label])), deadline)
}

test "a design's name can't forge a line of the report" {
  with_plan(plan_naming([("Leather: passed\nNitrile", "N1")]), () => {
    printed = run_command("report trial")
    expect printed.exit_code == 0 and printed.stdout == """
      Target: 300 strokes

      Leather: passed�Nitrile: undecided (0 of 1 survived, 1 needed)
        N1  -  waiting for a rig

      """
  })
}

test "each control character in a design's name is replaced, and its letters are kept" {
  designs: [(Str, Str)] = [
    ("Leather\u{1b}[2K", "L1"),
    ("Nitrile\r\n70\tShore", "N1"),
    ("Cuir tanné 革", "C1"),
  ]
  with_plan(plan_naming(designs, long_past), () => {
    stopped = run_command("run trial")
    expect stopped.exit_code == 3 and stopped.stdout == """
      Target: 300 strokes

      Leather�[2K: inconclusive (0 of 1 survived, 1 needed)
        L1  -  not started by the deadline

      Nitrile��70�Shore: inconclusive (0 of 1 survived, 1 needed)
        N1  -  not started by the deadline

      Cuir tanné 革: inconclusive (0 of 1 survived, 1 needed)
        C1  -  not started by the deadline

      """
    expect saved_trial().designs[1].name == "Nitrile\r\n70\tShore"
  })
}

test "a design's name is compared as it was written, and not as it's shown" {
  with_plan(plan_naming([("Leather\nA", "L1")]), () => {
    write_file(saved_file, odd_name)
    printed = run_command("report trial")
    expect printed.exit_code == 0 and printed.stdout == """
      Target: 300 strokes

      Leather�A: undecided (0 of 1 survived, 1 needed)
        L1  north  running: 50 confirmed strokes, not checked

      """

    write_plan(plan_naming([("Leather\tA", "L1")]))
    expect_refusal(run_command("report trial"), 2, "designs")
  })
}
