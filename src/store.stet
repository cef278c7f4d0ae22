// Keeps the trial in one file, which a power cut leaves either as it was or wholly replaced.
import error
import io
import json
import ./plan { Plan }
import ./trial { Trial }

pub type Store { folder: Path }

pub fn Store.new(trial_folder: Path) -> Store { Store { folder: "{trial_folder}/saved" } }

fn Store.file(self) -> Path { "{@folder}/trial.json" }

// Returns the saved trial with any new spares, or a new one if none has been saved.
pub fn Store.load(self, wanted: Plan) -> Trial {
  claim if succeeds {
    wanted.describes(result) and wanted.has_no_new_spares(result)
  }

  contents = io.read(@file()) catch io.Error { reason: :missing, .. } { return wanted.new_trial() }
  var saved = json.decode_saved<Trial>(contents) catch e {
    fail error.other("{@file().display()} is damaged: {e}")
  }

  wanted.check_against(saved)
  wanted.add_new_spares(edit saved)
  saved
}

pub fn Store.save(self, results: Trial) { io.save(@file(), json.encode(results)) }

// Keeps out other workers until the result is dropped. A report needs no lock.
pub fn Store.lock(self) -> io.Lock {
  io.make_folders(@folder)
  io.lock("{@folder}/lock", 0s) catch io.Error { reason: :busy, .. } {
    fail error.other("another worker is running this trial")
  }
}
