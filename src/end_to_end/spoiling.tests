// Seals that the plan names as spoiled, and the order in which a run applies the plan's edits.
import json
import server/scenarios { Peers, checkpoint, run_command, write_file }
import ../fixtures/fake_rigs { FakeRigs, FitOrder }
import ../fixtures/machine {
  expect_refusal, saved_file, start_worker, wait_until_read, with_plan, write_plan,
}
import ../fixtures/older_layouts { three_designs, two_running }
import ../fixtures/plans { TestDesign, design, long_past, plan_for, two_seal_plan }

with scenarios, Peers = FakeRigs.new()

test "a spoiled seal frees its rig, and nothing more is read of it" {
  with_plan(two_seal_plan(["S1", "S2", "S3"]), () => {
    Peers.set_life("L2", 999)
    first = start_worker()
    wait_until_read("L1", 50)
    first.signal(:int)
    expect first.wait_for_exit(1s) == 130

    Peers.show_leak_at("north", 100)
    since = checkpoint()
    write_plan(two_seal_plan(["S1", "S2", "S3"], ["L1"]))
    second = start_worker()
    expect Peers.last_read["north"].specimen == "L1" and Peers.last_read["north"].leak() == 50
    expect since.outgoing_calls("").size == 2 and since.outgoing_calls("POST /fit").size == 1

    expect second.wait_for_exit(10m) == 0
    asked = since.outgoing_calls("POST /fit").map(call => json.decode<FitOrder>(call.body).specimen)
    expect asked == ["L2", "S1"]
    expect second.stdout() == """
      Target: 300 strokes

      Leather: passed (2 of 2 survived, 2 needed)
        L1  north  spoiled: 50 confirmed strokes, not checked
        L2  north  survived 300 strokes
        S1  north  survived 300 strokes (replaces L1)
        S2  -      unused spare
        S3  -      unused spare

      """
  })
}

test "a report doesn't apply what's newly spoiled" {
  with_plan(two_seal_plan(["S1", "S2", "S3"], ["S1", "L2"]), () => {
    printed = run_command("report trial")
    expect printed.exit_code == 0 and printed.stdout == """
      Target: 300 strokes

      Leather: undecided (0 of 2 survived, 2 needed)
        L1  -  waiting for a rig
        L2  -  waiting for a rig
        S1  -  unused spare
        S2  -  unused spare
        S3  -  unused spare

      """
  })
}

test "a run spoils seals for good, even past the deadline, and skips a spoiled spare" {
  with_plan(two_seal_plan(["S1", "S2", "S3"], ["S1", "L2"], long_past), () => {
    stopped = run_command("run trial")
    expect stopped.exit_code == 3 and stopped.stdout == """
      Target: 300 strokes

      Leather: inconclusive (0 of 2 survived, 2 needed)
        L1  -  not started by the deadline
        L2  -  spoiled
        S1  -  spoiled
        S2  -  not started by the deadline (replaces L2)
        S3  -  unused spare

      """
    for line in ["L2: spoiled", "S1: spoiled", "S2 replaces L2"] {
      expect stopped.stderr.count(line) == 1
    }

    write_plan(two_seal_plan(["S1", "S2", "S3"], ["S1", "S1"], long_past))
    again = run_command("run trial")
    expect again.stdout == stopped.stdout and again.stderr == ""
  })
}

test "spoiled seals are replaced before retired rigs give up theirs" {
  leather = design("Leather", 2, ["L1", "L2"], spares: ["S1", "S2"], spoiled: ["L2"])
  with_plan(plan_for(["north", "south"], [leather], long_past).retiring("north"), () => {
    write_file(saved_file, two_running)
    stopped = run_command("run trial")
    expect stopped.exit_code == 3 and stopped.stderr.contains("S2 replaces L1")
    expect stopped.stdout == """
      Target: 300 strokes

      Leather: inconclusive (0 of 2 survived, 2 needed)
        L1  north  stopped by a rig fault: 50 confirmed strokes, not checked
        L2  south  spoiled: 150 confirmed strokes, sound at 100
        S1  -      not started by the deadline (replaces L2)
        S2  -      not started by the deadline (replaces L1)

      """
  })
}

test "edits fill empty places in the report's order, and leave a leak and a verdict as they were" {
  designs: List<TestDesign> = [
    design("Leather", 1, ["L1", "L2", "L3"], spares: ["S1", "S2"], spoiled: ["L1"]),
    design("Nitrile", 2, ["N1", "N2"], spares: ["T1"], spoiled: ["N2"]),
    design("Rubber", 2, ["R1", "R2"], spares: ["U1"], spoiled: ["R2", "R1"]),
  ]
  planned = plan_for(["north", "south"], designs, long_past)
  with_plan(planned, () => {
    write_file(saved_file, three_designs)
    stopped = run_command("run trial")
    expect stopped.exit_code == 3 and stopped.stdout == """
      Target: 300 strokes

      Leather: inconclusive (0 of 3 survived, 1 needed)
        L1  north  failed between 100 and 200 strokes
        L2  south  stopped by a rig fault: 50 confirmed strokes, not checked
        L3  -      not started by the deadline
        S1  -      not started by the deadline (replaces L2)
        S2  -      unused spare

      Nitrile: inconclusive (0 of 2 survived, 2 needed)
        N1  south  stopped by a rig fault: 150 confirmed strokes, sound at 100
        N2  north  no longer needed: 50 confirmed strokes, not checked
        T1  -      unused spare

      Rubber: inconclusive (0 of 2 survived, 2 needed)
        R1  -  spoiled
        R2  -  spoiled
        U1  -  not needed (replaces R1)

      """

    // Leather is undecided, and Nitrile was dropped before it had a spare.
    fewer_spares: [(Size, List<Text>)] = [(0, ["S1"]), (1, [])]
    for (index, spares) in fewer_spares {
      var edited = copy planned
      edited.designs[index].spares = spares
      write_plan(edited)
      expect_refusal(run_command("report trial"), 2, "spares")
    }
  })
}
