// Rigs that break down, miscount, go silent or are retired.
import server/scenarios {
  Peers, checkpoint, peer_address, power_loss, run_command, set_peer, start_command, wait,
}
import ../fixtures/fake_rigs { FakeRigs }
import ../fixtures/machine { with_plan, write_plan }
import ../fixtures/plans { usual_plan }

with scenarios, Peers = FakeRigs.new()

test "a rig's fault stops its specimen, and the rig is used again once it's repaired" {
  with_plan(usual_plan(), () => {
    worker = start_command("run trial")
    wait(25s)
    Peers.break_down("south")
    wait(20s)
    Peers.repair("south")
    expect worker.wait_for_exit(10m) == 0
    expect worker.stdout().contains("N1  south  stopped by a rig fault: 100 confirmed strokes")
    expect worker.stdout().contains("Nitrile: passed")
    expect worker.stderr().count("rig south: fault: burst hose") == 1
    expect worker.stderr().contains("rig south: working again")
  })
}

test "a fault that's cleared while the worker is off still stops its specimen" {
  with_plan(usual_plan(), () => {
    _ = start_command("run trial")
    wait(25s)
    power_loss()
    Peers.break_down("north")
    Peers.repair("north")

    finished = run_command("run trial")
    expect finished.stdout.contains("L1  north  stopped by a rig fault: 100 confirmed strokes")
    expect finished.stdout.contains("Leather: inconclusive")
    expect finished.exit_code == 0 and finished.stdout.count("rig fault") == 1
  })
}

test "a rig that has miscounted gets no work, even after the worker is restarted" {
  with_plan(usual_plan(), () => {
    first = start_command("run trial")
    wait(25s)
    Peers.miscount("south")
    wait(10s)
    expect first.stderr().contains("rig south: fault: its counter can't be trusted")
    power_loss()

    finished = run_command("run trial")
    expect finished.exit_code == 0 and finished.stdout.count("south") == 1
    expect finished.stdout.contains("N1  south  stopped by a rig fault: 100 confirmed strokes")
  })
}

test "a rig that answers at another's address is given no work" {
  var planned = usual_plan()
  planned.rigs[1].url = peer_address("north")
  with_plan(planned, () => {
    finished = run_command("run trial")
    expect finished.exit_code == 0 and not finished.stdout.contains("south")
    expect finished.stderr.contains("answered by rig north")
  })
}

test "a silent rig holds up no other, and retiring it lets the trial end" {
  with_plan(usual_plan(), () => {
    first = start_command("run trial")
    wait(25s)
    set_peer("north", :stall)
    wait(5m)
    expect run_command("report trial").stdout.contains("Nitrile: passed")
    expect first.exit_code() is none and first.stderr().count("rig north: no status") == 1
    first.signal(:term)
    expect first.wait_for_exit(10s) == 143

    var renamed = usual_plan()
    renamed.rigs[0].name = "west"
    write_plan(renamed)
    refused = run_command("run trial")
    expect refused.exit_code == 2 and refused.stderr.contains("can be retired")

    write_plan(usual_plan().retiring("north"))
    finished = run_command("run trial")
    expect finished.exit_code == 0 and finished.stdout.contains("Leather: inconclusive")
    expect finished.stdout.contains("L1  north  stopped by a rig fault: 100 confirmed strokes")
  })
}

test "a retired rig is never called, even if it would answer" {
  with_plan(usual_plan().retiring("north"), () => {
    since = checkpoint()
    finished = run_command("run trial")
    expect finished.exit_code == 0 and not finished.stdout.contains("north")
    calls = since.outgoing_calls("")
    expect not calls.is_empty() and calls.all(call => call.peer == "south")
  })
}
