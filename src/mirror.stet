// What all the sections share.
import semaphore
import ./architectures { Choice }
import ./layout { Layout }
import ./ledger { Ledger }

pub shared port Holds = Ledger {
  may_remove,
  is_shown,
  note_shown,
  is_leftover,
  rival,
  not_kept_by,
  hold,
  retire,
  abandon,
  forget,
  summaries,
  hold_of,
}

// Held for one step at a time, by a section that takes a hold or changes a name in public/.
pub shared port PublicLock = semaphore.Semaphore

pub type Mirror {
  pub readonly layout: Layout,
  pub readonly grace: Duration,
  pub readonly settle_time: Duration,
  pub readonly choice: Choice,
  pub readonly extras: Set<Text>,
  // Those and the extras of earlier runs, whose copies may still be in public/.
  pub readonly known_extras: Set<Text>,
  started: Moment,
  started_steady: MonotonicTime,
}

pub fn Mirror.new(
  top: Path,
  grace: Duration,
  settle_time: Duration,
  choice: Choice = :everything,
  extras: Set<Text> = Set(),
) -> Mirror {
  Mirror {
    layout: Layout.new(top),
    grace,
    settle_time,
    choice,
    extras,
    known_extras: extras,
    started: Clock.now(),
    started_steady: Clock.monotonic(),
  }
}

pub fn Mirror.add_known_extras(edit self, paths: Set<Text>) { @known_extras.add_all(paths) }

// The ledger's time. Setting the clock doesn't move it, and so can't cut a grace period short.
pub fn Mirror.steady_now(self) -> Moment { @started + (Clock.monotonic() - @started_steady) }
