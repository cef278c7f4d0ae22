// Keeps the trial in one file, which a power cut leaves either as it was or wholly replaced.
import error
import io
import json
import ./damage
import ./plan { Plan }
import ./trial { Trial }

const file_name = "trial.json"

// A trial's `saved` folder, locked for one worker. It's read and written through the open folder,
// since its path may come to lead to another trial's.
pub type Store { path: Path, folder: io.Folder, _folder_lock: io.Lock, _lock_file: io.File }

fn saved_in(trial_folder: Path) -> Path { "{trial_folder}/saved" }

// Keeps out other workers until the result is dropped. The folder is locked, since the lock file
// may be deleted. So is that file, since on a network disk a folder's lock may not reach another
// machine.
pub fn Store.lock(trial_folder: Path) -> Store {
  path = saved_in(trial_folder)
  folder = io.Folder.open_or_create(path)
  {
    folder_lock = folder.lock(0s)
    lock_file = folder.open_to_write("lock", mode: 0o600, durable: false)
    lock_file.lock(0s)
    Store { path, folder, _folder_lock: folder_lock, _lock_file: lock_file }
  } catch io.Error { reason: :busy, .. } {
    fail error.other("another worker is running this trial")
  }
}

// Fails unless the path still leads to the folder that was locked. If it leads to a copy, another
// worker may have taken the trial over there.
pub fn Store.check_in_place(self) {
  if io.stat(@path) is some(there) and @folder.stat() is some(held) and there.is_same_file(held) {
    return
  }

  fail error.other("{@path.display()} has been moved or replaced, so this worker has stopped")
}

// Returns the saved trial with any new spares, or a new one if none has been saved.
pub fn Store.load(self, wanted: Plan) -> Trial {
  claim if succeeds {
    wanted.describes(result) and wanted.has_no_new_spares(result)
  }

  var results = load_from(@folder, wanted)
  wanted.add_new_spares(edit results)
  results
}

pub fn Store.save(self, results: Trial) {
  // A damaged count that fitted the others when it was loaded may not once more strokes are added.
  claim before io.Folder.save(_, _, _, _, _) { damage.is_absent_from(results) }

  check_counts(results, @folder)
  @check_in_place()
  @folder.save(file_name, json.encode(results))
}

// Returns the trial just as it was saved, or a new one if none has been. It needs no lock.
pub fn peek(trial_folder: Path, wanted: Plan) -> Trial {
  claim if succeeds { wanted.describes(result) and damage.is_absent_from(result) }

  // A link exists even if it leads nowhere, as when its drive is away, and then it can't be opened.
  path = saved_in(trial_folder)
  if io.exists(path) { load_from(io.Folder.open_to_read(path), wanted) } else { wanted.new_trial() }
}

fn load_from(folder: io.Folder, wanted: Plan) -> Trial {
  claim if succeeds { wanted.describes(result) and damage.is_absent_from(result) }

  contents = folder.read(file_name) catch io.Error { reason: :missing, .. } {
    return wanted.new_trial()
  }

  saved = json.decode_saved<Trial>(contents) catch e {
    fail error.other("{folder.name_of(file_name)} is damaged: {e}")
  }

  check_counts(saved, folder)
  wanted.check_against(saved)
  saved
}

fn check_counts(results: Trial, folder: io.Folder) {
  if damage.find(results) is some((label, found)) {
    fail error.other("{folder.name_of(file_name)} is damaged: it gives {label} {found.message}")
  }
}
