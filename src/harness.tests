// Runs the real main on a simulated machine, where the mirror's folder is m.
import io
import server/scenarios { becomes_true, main_host, no_other_programs, read_file, start_command }
import ./main
import ./upstream { public_version }

// After a fault, `simulate` lets minutes pass before it returns, so this has to be longer than
// that.
pub const grace = 1h

// Files take two seconds to settle with the first, and one with the second.
pub const usual_options = "--grace {grace}"
pub const quick_options = "--grace {grace} --settle 1s"

// The program is installed and hasn't been started. incoming/ has one file, which nothing names.
pub fn on_machine(other_programs: concurrent fn(Str) -> u8 = no_other_programs, scene: fn()) {
  files: [(Str, [u8])] = [("m/incoming/unlisted", "")]
  scenarios.run(main.main, autostart: false, files: files, other_programs: other_programs, scene)
}

pub fn with_watcher(
  options: Str = usual_options,
  other_programs: concurrent fn(Str) -> u8 = no_other_programs,
  scene: fn(),
) {
  on_machine(other_programs, () => {
    start_watcher(options)
    scene()
  })
}

pub fn start_watcher(options: Str = usual_options) { _ = start_command("m {options}") }

pub fn restart(options: Str = usual_options) {
  main_host().kill()
  start_watcher(options)
}

pub fn restart_after_power_loss(options: Str = usual_options) {
  main_host().power_loss()
  start_watcher(options)
}

// Moves a section's folder out of public/, to the name "withdrawn".
pub fn withdraw(section: Str) {
  main_host().run_function(() => io.rename("m/public/dists/{section}", "withdrawn"))
}

// Enough for a file to settle, and for the watcher to act on it. A test that needs longer, as for a
// retry, gives its own deadline.
pub const soon = 5s

pub fn is_soon_public(section: Str, version: Int) -> Bool {
  becomes_true(soon, () => public_version(section) == version)
}

// Returns the status page, or nothing if there's none yet.
pub fn page() -> Text { read_file("m/public/status.html") else "" }

pub fn page_says(phrase: Str) -> Bool { page().contains(phrase) }

pub fn page_soon_says(phrase: Str, deadline: Duration = soon) -> Bool {
  becomes_true(deadline, () => page_says(phrase))
}
