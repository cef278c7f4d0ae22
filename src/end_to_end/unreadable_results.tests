// Results that can't be read are never taken for a trial that hasn't begun.
import server/scenarios { CommandResult, Peers, main_host, move_clock, run_command, write_file }
import ../fixtures/fake_rigs { FakeRigs }
import ../fixtures/machine { expect_refusal, saved_file, with_plan }
import ../fixtures/meddling { link, make_folder, most_file_operations, rename, run_and_meddle }
import ../fixtures/plans { long_past, one_seal_plan }

with scenarios, Peers = FakeRigs.new()

// Leather has passed, and `saved` is a link to the drive usb. Returns the report.
fn pass_on_a_drive() -> Text {
  finished = run_command("run trial")
  make_folder("usb")
  rename("trial/saved", "usb/saved")
  link("../usb/saved", "trial/saved")
  expect run_command("report trial") == CommandResult { stdout: finished.stdout }
  finished.stdout
}

test "a trial whose results are on a drive that's away isn't reported as never started" {
  command = each("report trial", "run trial")
  with_plan(one_seal_plan(["north"], target_strokes: 100), () => {
    _ = pass_on_a_drive()
    rename("usb", "away")
    expect_refusal(run_command(command), 1, "trial/saved")
    move_clock(2h)
    expect_refusal(run_command(command), 1, "trial/saved")
  })
}

test "wherever in a report its drive goes away, it gives the true results or none" {
  nth = each(1..=most_file_operations)
  with_plan(one_seal_plan(["north"], target_strokes: 100), () => {
    true_report = pass_on_a_drive()
    (ended, _) = run_and_meddle("report trial", nth, () => rename("usb", "away"))
    if ended != CommandResult { stdout: true_report } { expect_refusal(ended, 1, "trial/saved") }
  })
}

// What's at `saved`, and whether that shows that the trial hasn't begun.
table NoResults       | is_not_begun: Bool {
  nothing             | true
  empty_folder        | true
  only_a_lock         | true
  link_to_empty       | true
  link_to_nothing     | false
  link_to_lost_link   | false
  link_to_itself      | false
  link_through_a_file | false
  plain_file          | false
  forbidden_folder    | false
  file_is_lost_link   | false
  file_is_a_folder    | false
  file_is_empty       | false
}

fn NoResults.bring_about(self) {
  make_folder("drive")
  match self {
    :nothing => {}
    :empty_folder => make_folder("trial/saved")
    :only_a_lock => write_file("trial/saved/lock", "")
    :link_to_empty => link("../drive", "trial/saved")
    :link_to_nothing => link("../drive/saved", "trial/saved")
    :link_to_lost_link => {
      link("../away", "drive/saved")
      link("../drive/saved", "trial/saved")
    }
    :link_to_itself => link("saved", "trial/saved")
    :link_through_a_file => link("plan.json/saved", "trial/saved")
    :plain_file => write_file("trial/saved", "")
    :forbidden_folder => {
      make_folder("trial/saved")
      main_host().edit_disk(disk => disk.denied = ["trial/saved"])
    }
    :file_is_lost_link => {
      make_folder("trial/saved")
      link("gone.json", saved_file)
    }
    :file_is_a_folder => make_folder(saved_file)
    :file_is_empty => write_file(saved_file, "")
  }
}

test "a trial is taken as not begun only if it can be seen that nothing is saved" {
  state = each(NoResults.all)
  command = each("report trial", "run trial")
  with_plan(one_seal_plan(["north"], target_strokes: 100, deadline: long_past), () => {
    state.bring_about()
    ended = run_command(command)
    if state.is_not_begun {
      expect ended.stdout.contains("L1  -  not started by the deadline")
    } else {
      expect_refusal(ended, 1, "trial/saved")
    }
  })
}
