// The tests of the whole command are in end_to_end/, with a file for each subject. They run the
// real main on a simulated machine, and their fake rigs, plans and saved trials are in fixtures/.
import server/scenarios

// Plays the scene on a machine that has the program and these files. It's here because `main` is
// private.
pub fn with_files(files: [(Str, [u8])], scene: fn()) {
  scenarios.run(main, autostart: false, files: files, scene)
}
