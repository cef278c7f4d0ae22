// Specimens that are waiting for a person to fit them, or that have been taken out.
import json
import server/scenarios {
  HostProcess, Peers, checkpoint, move_clock, power_loss, run_command, set_peer, start_command,
  wait,
}
import ../fixtures/fake_rigs { FakeRigs, FitOrder }
import ../fixtures/machine { with_plan, write_plan }
import ../fixtures/plans { one_seal_plan, usual_plan }
import ../fixtures/scripted_rig { have_read, north_at, reported_l1, start_with_l1_fitted }
import ../protocol { Status }

with scenarios, Peers = FakeRigs.new()

test "wherever a run starts, its log names each fitting that it asks for, once" {
  delay = 5s + 20s * each(0..12)
  with_plan(usual_plan(), () => {
    Peers.slow_down()
    _ = start_command("run trial")
    wait(delay)
    power_loss()

    since = checkpoint()
    log = run_command("run trial").stderr
    asked = Set.of(since.outgoing_calls("POST /fit").map(call => {
      "{json.decode<FitOrder>(call.body).specimen}: fit it in rig {call.peer}"
    }))

    expect asked.all(line => log.contains(line)) and log.count("fit it in") == asked.size
  })
}

fn waiting_fittings() -> Size {
  Peers.world.rigs.count((_, each) => each.job is some(:fit(_)))
}

test "Ctrl-C calls off the fittings that are waiting, and the next run asks for them again" {
  with_plan(usual_plan(), () => {
    Peers.slow_down()
    first = start_command("run trial")
    wait(5s)
    expect waiting_fittings() == 2
    first.signal(:int)
    expect first.wait_for_exit(1s) == 130 and waiting_fittings() == 0

    _ = start_command("run trial")
    wait(5s)
    expect waiting_fittings() == 2
  })
}

test "a specimen stays with a rig that went silent before its fitting, until that's retired" {
  with_plan(one_seal_plan(["north", "south"]), () => {
    Peers.slow_down()
    set_peer("south", :down)
    first = start_command("run trial")
    wait(5s)
    set_peer("north", :down)
    set_peer("south", :ok)
    wait(10m)
    expect reported_l1() == "to be fitted" and Peers.world.rigs["south"].fitted is none
    first.signal(:term)
    expect first.wait_for_exit(10s) == 143

    write_plan(one_seal_plan(["north", "south"]).retiring("north"))
    expect run_command("run trial").stdout.contains("L1  south  failed between 100 and 200 strokes")
  })
}

test "the log asks for a specimen that has been taken out to be fitted again" {
  with_plan(usual_plan(), () => {
    worker = start_command("run trial")
    wait(15s)
    Peers.slow_down()
    Peers.take_out("north")
    wait(1m)
    expect worker.stderr().count("L1: fit it in rig north") == 2
  })
}

test "a specimen that has been taken out isn't reported as running" {
  with_plan(one_seal_plan(["north"]), () => {
    _ = start_with_l1_fitted()
    have_read(north_at(50))
    have_read(Status { ..north_at(50), specimen: each(none, "N1") })
    expect reported_l1() == "to be refitted: 50 confirmed strokes, not checked"
  })
}

// L1 passes its check at 100, is read at 150, and is then taken out.
fn start_and_take_out_l1() -> HostProcess {
  worker = start_with_l1_fitted()
  have_read(north_at(100, leak: 0))
  have_read(north_at(150))
  have_read(Status { ..north_at(150), specimen: none })
  expect reported_l1() == "to be refitted: 150 confirmed strokes, sound at 100"
  worker
}

test "a specimen is still to be refitted while the worker is off, and until it's read fitted" {
  with_plan(one_seal_plan(["north"]), () => {
    worker = start_and_take_out_l1()
    worker.signal(:int)
    expect worker.wait_for_exit(1s) == 130
    expect run_command("report trial").stdout == worker.stdout()
    expect reported_l1() == "to be refitted: 150 confirmed strokes, sound at 100"

    set_peer("north", :down)
    _ = start_command("run trial")
    wait(15s)
    expect reported_l1() == "to be refitted: 150 confirmed strokes, sound at 100"

    set_peer("north", :ok)
    have_read(Status { ..north_at(0), session: "b" })
    expect reported_l1() == "running: 150 confirmed strokes, sound at 100"
  })
}

test "the deadline stops a specimen that was to be refitted" {
  with_plan(one_seal_plan(["north"]), () => {
    worker = start_and_take_out_l1()
    move_clock(1h)
    expect worker.wait_for_exit(2s) == 3 and run_command("report trial").stdout == worker.stdout()
    expect reported_l1() == "stopped by the deadline: 150 confirmed strokes, sound at 100"
  })
}
