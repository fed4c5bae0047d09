// Calls the program's functions directly, on a simulated disk. harness.tests runs the whole
// program.
import server/scenarios { main_host }
import ./ledger { IndexId }
import ./lists { Listing }
import ./mirror { Mirror }
import ./stand_ins

pub fn with_disk(steps: fn()) {
  scenarios.run(() => 0, autostart: false, () => main_host().run_function(steps))
}

// The mirror's folder is m, and its files need no time to settle.
pub fn with_mirror(grace: Duration = 1h, steps: fn(Mirror)) {
  with_disk(() => steps(Mirror.new("m", grace, settle_time: 0s)))
}

// Takes and saves a hold as an attempt does, where no extra has the name of one of its files.
pub fn acquire(mirror: Mirror, id: IndexId, files: Listing) -> Bool {
  stand_ins.take_hold(mirror, id, files, checked: Map())
}
