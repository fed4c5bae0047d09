// Runs the real main on a simulated machine, where the mirror's folder is m.
import server/scenarios { becomes_true, main_host, no_other_programs, start_command }
import ./main
import ./upstream { public_version }

// After a fault, `simulate` lets minutes pass before it returns, so this has to be longer than
// that.
pub const grace = 1h

// Files take two seconds to settle with the first, and one with the second.
pub const usual_options = "--grace {grace}"
pub const quick_options = "--grace {grace} --settle 1s"

// The program is installed and hasn't been started. incoming/ has one file, which nothing names.
pub fn on_machine(other_programs: concurrent fn(Str) -> u8 = no_other_programs, scene: fn()) {
  files: [(Str, [u8])] = [("m/incoming/unlisted", "")]
  scenarios.run(main.main, autostart: false, files: files, other_programs: other_programs, scene)
}

pub fn with_watcher(
  options: Str = usual_options,
  other_programs: concurrent fn(Str) -> u8 = no_other_programs,
  scene: fn(),
) {
  on_machine(other_programs, () => {
    start_watcher(options)
    scene()
  })
}

pub fn start_watcher(options: Str = usual_options) { _ = start_command("m {options}") }

pub fn restart(options: Str = usual_options) {
  main_host().kill()
  start_watcher(options)
}

pub fn restart_after_power_loss(options: Str = usual_options) {
  main_host().power_loss()
  start_watcher(options)
}

// Whether that version's Release is public within five seconds.
pub fn is_soon_public(section: Str, version: Int) -> Bool {
  becomes_true(5s, () => public_version(section) == version)
}
