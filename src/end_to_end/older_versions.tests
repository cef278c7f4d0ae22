// Trials that earlier versions saved. The tests of names and of spoiling start from others.
import server/scenarios { Peers, run_command, start_command, wait, write_file }
import ../fixtures/fake_rigs { FakeRigs }
import ../fixtures/machine { saved_file, with_plan }
import ../fixtures/older_layouts { first_version }
import ../fixtures/plans { usual_plan }

with scenarios, Peers = FakeRigs.new()

test "a trial that the first version saved is resumed" {
  with_plan(usual_plan(), () => {
    write_file(saved_file, first_version)
    finished = run_command("run trial")
    expect finished.exit_code == 0 and not finished.stdout.contains("rig fault")
    expect finished.stderr.contains("N1: the counter was reset, so up to 100 strokes")
    expect finished.stdout.contains("N1  south  survived 300 strokes")
  })
}

test "a trial that was saved with no word of what's taken out reads as it did until it's next run" {
  with_plan(usual_plan(), () => {
    write_file(saved_file, first_version)
    expect run_command("report trial").stdout.count("running: 100 confirmed strokes") == 2

    // Both rigs are empty.
    _ = start_command("run trial")
    wait(5s)
    expect run_command("report trial").stdout.count("to be refitted: 100 confirmed strokes") == 2
  })
}
