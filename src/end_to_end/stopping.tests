// A run that ends early, at the deadline, at a signal or when a save fails.
import server/scenarios {
  CommandResult, Peers, checkpoint, move_clock, power_loss, run_command, set_disk_fault, set_peer,
  start_command, wait,
}
import ../fixtures/fake_rigs { FakeRigs }
import ../fixtures/machine { with_plan, write_plan }
import ../fixtures/plans { TestPlan, today_at, usual_plan }

with scenarios, Peers = FakeRigs.new()

test "the deadline stops the rigs without failing a seal, and a later one resumes the trial" {
  with_plan(TestPlan { ..usual_plan(), deadline: today_at("09:00:25") }, () => {
    stopped = run_command("run trial")
    expect stopped.exit_code == 3 and Peers.are_all_stopped()
    expect stopped.stdout.count("inconclusive") == 2 and not stopped.stdout.contains("failed")
    expect stopped.stdout.count("stopped by the deadline: 100 confirmed strokes") == 2
    expect run_command("report trial").stdout == stopped.stdout

    since = checkpoint()
    expect run_command("run trial").stdout == stopped.stdout
    expect since.outgoing_calls("").size == since.outgoing_calls("POST /stop").size

    write_plan(usual_plan())
    expect run_command("run trial").stdout.contains("Nitrile: passed")
  })
}

test "the deadline is kept when the clock is put forward" {
  with_plan(usual_plan(), () => {
    worker = start_command("run trial")
    wait(15s)
    move_clock(1h)
    expect worker.wait_for_exit(2s) == 3 and Peers.are_all_stopped()
  })
}

test "a save that's under way at the deadline is finished, and is in the last report" {
  seconds = each(11..50)
  with_plan(TestPlan { ..usual_plan(), deadline: today_at("09:00:{seconds}") }, () => {
    worker = start_command("run trial")
    wait(5s)
    set_disk_fault(:slow(1s))
    expect worker.wait_for_exit(2m) == 3 and Peers.are_all_stopped()
    set_disk_fault(:ok)
    expect run_command("report trial").stdout == worker.stdout()
  })
}

test "a signal stops the rigs, and the next run loses no strokes" {
  with_plan(usual_plan(), () => {
    first = start_command("run trial")
    wait(15s)
    expect not Peers.are_all_stopped()
    first.signal(:term)
    expect first.wait_for_exit(1s) == 143 and Peers.are_all_stopped()

    expect run_command("run trial").stdout.contains("N1  south  survived 300 strokes")
    expect Peers.world.seals["N1"].strokes == 300
  })
}

test "a signal isn't reported as the deadline" {
  with_plan(usual_plan(), () => {
    worker = start_command("run trial")
    wait(25s)
    worker.signal(:int)
    expect worker.wait_for_exit(1s) == 130
    expect worker.stdout().count("undecided") == 2 and not worker.stdout().contains("deadline")
    expect run_command("report trial").stdout == worker.stdout()
  })
}

test "however a run ends, it prints what `report` then prints" {
  deadline = today_at(each("08:00:00", "09:00:30", "10:00:00"))
  delay = each(5s, 25s, 32s, 75s, 10m)
  with_plan(TestPlan { ..usual_plan(), deadline }, () => {
    // This makes stopping slow, so that a signal can come between the deadline and the exit.
    set_peer("south", :slow(4s))
    worker = start_command("run trial")
    wait(delay)
    if worker.exit_code() is none { worker.signal(each(:int, :term, :hup)) }
    _ = worker.wait_for_exit(10s)
    expect run_command("report trial") == CommandResult { stdout: worker.stdout() }
  })
}

test "when a save fails, the rigs are stopped and get no order that wasn't saved" {
  with_plan(usual_plan(), () => {
    first = start_command("run trial")
    wait(15s)
    since = checkpoint()
    set_disk_fault(:full)
    expect first.wait_for_exit(1m) == 1 and Peers.are_all_stopped()
    expect since.outgoing_calls("POST /pump").is_empty()
  })
}

test "a worker that can't save as it starts stops the rigs that the last one left pumping" {
  with_plan(usual_plan(), () => {
    _ = start_command("run trial")
    wait(15s)
    power_loss()
    expect not Peers.are_all_stopped()
    set_disk_fault(:full)
    expect run_command("run trial").exit_code == 1 and Peers.are_all_stopped()
  })
}
