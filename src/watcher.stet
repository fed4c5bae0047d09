// Gives each section a task of its own, and wakes them when incoming/ changes. A change is only a
// reason to look again, so nothing is lost if Linux misses one.
import file_watch
import io
import tasks
import ./mirror { Holds, Mirror }
import ./section { Section }

// How often to look when nothing has been reported, and to try again after a failure.
const poll_interval = 30s

// The shortest pause between two looks, so that a burst of changes is dealt with together.
const rest = 1s

const changed = tasks.Notify.new()

shared port Roster = RosterState { note_change, change_count, enlist, discharge }

type RosterState { changes: Int = 0, running: Set<Text> = Set() }

fn RosterState.note_change(edit self) {
  @changes += 1
  changed.wake_all()
}

fn RosterState.change_count(self) -> Int { @changes }
fn RosterState.enlist(edit self, name: Str) -> Bool { @running.add(name) }
fn RosterState.discharge(edit self, name: Str) { @running.swap_remove(name) }

pub fn run(mirror: Mirror) {
  with Roster = RosterState {} {
    _ = tasks.all(
      () => watch_incoming(mirror),
      () => tasks.workers(
        max_tasks: tasks.unlimited,
        () => next_section(mirror),
        name => keep_following(mirror, name),
      ),
    )
  }
}

fn watch_incoming(mirror: Mirror) {
  loop {
    relay_changes(mirror.layout.incoming) catch e {
      Log.line("can't watch incoming/, so looking every {poll_interval} instead: {e}")
    }

    if tasks.sleep(poll_interval) is not :woke { return }
  }
}

fn relay_changes(folder: Path) {
  var watch = file_watch.watch_tree(folder, [])
  Roster.note_change()  // Something may have arrived before the watch began.
  while watch.next() is not none { Roster.note_change() }
}

// Returns when incoming/ has changed since `seen`, or after `timeout`.
fn wait_for_change(seen: Int, timeout: Duration) {
  _ = tasks.sleep(rest)
  _ = changed.wait_until(max(timeout - rest, 0s), () => Roster.change_count() != seen)
}

// Waits for a section that has no task yet.
fn next_section(mirror: Mirror) -> tasks.Next<Text> {
  while not tasks.is_canceled() {
    seen = Roster.change_count()
    names = (mirror.layout.working_sections() + mirror.layout.incoming_sections()) catch e {
      Log.line("can't list the sections: {e}")
      []
    }

    for name in names {
      if Roster.enlist(name) { return :ok(name) }
    }

    wait_for_change(seen, poll_interval)
  }

  :done
}

// Even a panic only holds up its own section.
fn keep_following(mirror: Mirror, name: Str) {
  loop {
    tasks.isolated(() => follow(mirror, name)) catch e {
      Log.line("{name}: {e}")
      if tasks.sleep(poll_interval) is not :woke { return }
      continue
    }

    return Roster.discharge(name)
  }
}

// Returns once nothing is left of the section.
fn follow(mirror: Mirror, name: Str) {
  var followed = Section.open(mirror, name)
  while not tasks.is_canceled() {
    seen = Roster.change_count()
    followed.pass(mirror)
    if Holds.summaries(name).is_empty() and not mirror.layout.has_incoming_section(name) {
      return io.remove_tree(mirror.layout.work_of(name))
    }

    for trouble in followed.troubles { Log.line("{name}: {trouble}") }
    if not followed.troubles.is_empty() {
      _ = tasks.sleep(poll_interval)
    } else if followed.is_settling() {
      wait_for_change(seen, min(mirror.settle_time, poll_interval))
    } else {
      wait_for_change(seen, poll_interval)
    }
  }
}
