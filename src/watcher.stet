// Gives each section and each extra a task of its own, and wakes them when incoming/ changes. A
// change is only a reason to look again, so nothing is lost if Linux misses one.
import exec
import file_details
import file_watch
import io
import semaphore
import system
import tasks
import ./board { Alert, Board }
import ./extras { CopySlots, Delay, Extra }
import ./ledger { Summary }
import ./mirror { Holds, Mirror }
import ./publishing
import ./report
import ./section { Section }
import ./status
import ./holds

// How often to look when nothing has been reported, and to try again after a failure.
const poll_interval = 30s

// The shortest pause between two looks, so that a burst of changes is dealt with together.
const rest = 1s

const changed = tasks.Notify.new()

shared port Roster = RosterState { note_change, change_count, enlist, discharge }

type RosterState { changes: Int = 0, running: Set<Text> = Set() }

fn RosterState.note_change(edit self) {
  @changes += 1
  changed.wake_all()
}

fn RosterState.change_count(self) -> Int { @changes }
fn RosterState.enlist(edit self, name: Str) -> Bool { @running.add(name) }

// The section may have come back while its task was ending.
fn RosterState.discharge(edit self, name: Str) {
  @running.swap_remove(name)
  @note_change()
}

pub fn run(mirror: Mirror, section_limits: tasks.Limits) {
  with Roster = RosterState {} {
    _ = tasks.all(
      () => watch_incoming(mirror),
      () => status.keep_up_to_date(mirror.layout),
      () => follow_extras(mirror),
      () => tasks.workers(
        max_tasks: tasks.unlimited,
        () => next_section(mirror),
        name => keep_following(mirror, name, section_limits),
      ),
    )
  }
}

fn watch_incoming(mirror: Mirror) {
  loop {
    relay_changes(mirror.layout.incoming) catch e {
      alert(
        :watching,
        "New files are only noticed every {poll_interval}, since the watch failed: {e}",
      )
    }

    if tasks.sleep(poll_interval) is not :woke { return }
  }
}

fn relay_changes(folder: Path) {
  var watch = file_watch.watch_tree(folder, [])
  alert(:watching, none)
  Roster.note_change()  // Something may have arrived before the watch began.
  while watch.next() is not none { Roster.note_change() }
}

fn alert(kind: Alert, problem: Text?) {
  if Board.set_alert(kind, problem) and problem is some(text) {
    Log.line(system.unquoted_line(text))
  }
}

// Returns when incoming/ has changed since `seen`, or after `timeout`.
fn wait_for_change(seen: Int, timeout: Duration) {
  _ = tasks.sleep(rest)
  _ = changed.wait_until(max(timeout - rest, 0s), () => Roster.change_count() != seen)
}

// Waits for a section that has no task yet.
fn next_section(mirror: Mirror) -> tasks.Next<Text> {
  while not tasks.is_canceled() {
    seen = Roster.change_count()
    for name in list_sections(mirror) {
      if Roster.enlist(name) { return :ok(name) }
    }

    wait_for_change(seen, poll_interval)
  }

  :done
}

fn list_sections(mirror: Mirror) -> List<Text> {
  names = (mirror.layout.working_sections() + mirror.layout.incoming_sections()) catch e {
    alert(:listing, "New sections can't be found: {e}")
    return []
  }

  alert(:listing, none)
  names
}

// Even a panic, or a small list that unpacks to a vast one, only holds up its own section.
fn keep_following(mirror: Mirror, name: Str, limits: tasks.Limits) {
  loop {
    tasks.isolated(limits, f: () => follow(mirror, name)) catch e {
      Log.line("{name}: {e}")
      Board.post(name, report.of_failure(mirror.layout, "The section's task stopped: {e}"))

      // It may have abandoned an attempt, which other sections were waiting for.
      for held in Holds.summaries(name) { holds.save_if_retired(mirror, held.id) }
      Roster.note_change()
      if tasks.sleep(poll_interval) is not :woke { return }
      continue
    }

    Board.take_down(name)
    return Roster.discharge(name)
  }
}

// Returns once nothing is left of the section.
fn follow(mirror: Mirror, name: Str) {
  claim never uses files except [
    // These can't lose or alter a file. The limits only let it run programs that unpack to a pipe.
    files.read,
    io.sync,
    io.sync_all,
    io.sync_tree,
    io.make_folders,
    io.remove_folder_if_empty,
    exec.run_streaming,
    // These are kept to work/. The only file that it opens for writing is one that it has created.
    io.create_new,
    io.File.add,
    io.File.close,
    io.save,
    io.remove_tree,
    file_details.copy_with_times,
    file_details.chmod,
    file_details.make_hard_link,
    // These three change what visitors see.
    io.remove,
    io.rename,
    publishing.expose,
  ]

  claim before io.create_new(path, _) { mirror.layout.is_in_work(path) }
  claim before io.save(path, _, _) { mirror.layout.is_in_work(path) }
  claim before io.remove_tree(path, _) { mirror.layout.is_in_work(path) }
  claim before file_details.copy_with_times(_, path, _) { mirror.layout.is_in_work(path) }
  claim before file_details.chmod(path, _) { mirror.layout.is_in_work(path) }
  claim before file_details.make_hard_link(_, path) { mirror.layout.is_in_work(path) }

  // Outside work/, it only removes a file that the ledger has just let go.
  claim before io.remove(path, _) {
    mirror.layout.is_in_work(path)
      or (last Holds.may_remove(file, _) returned true and path == mirror.layout.in_public(file))
  }

  // It only moves a file out of work/ to a name that's vacant.
  claim before io.rename(from, to, _) {
    mirror.layout.is_in_work(from)
      and (mirror.layout.is_in_work(to) or publishing.is_vacant(mirror, to))
  }

  var followed = Section.open(mirror, name)
  while not tasks.is_canceled() {
    seen = Roster.change_count()
    (held_before, lists_before) = (Holds.summaries(name), followed.gathered_lists())
    followed.pass(mirror)
    held = Holds.summaries(name)

    // A new hold or list may change what other indexes lack, or why.
    if held != held_before or followed.gathered_lists() != lists_before { Roster.note_change() }
    if forget_if_gone(mirror, name) { return }

    Board.post(name, report.of_section(mirror, followed, held))
    for trouble in followed.troubles { Log.line("{name}: {system.unquoted_line(trouble)}") }
    if followed.troubles.is_empty() {
      wait_for_change(seen, time_to_next_look(mirror, followed, held))
    } else {
      _ = tasks.sleep(poll_interval)
    }
  }
}

fn forget_if_gone(mirror: Mirror, name: Str) -> Bool {
  // A section's records, with its saved holds, only go once the ledger holds nothing for it.
  claim before io.remove_tree(path, _) {
    path == mirror.layout.work_of(name)
      and last Holds.summaries(name) returned held
      and held.is_empty()
  }

  claim before io.remove_tree(path, _) { mirror.layout.is_in_work(path) }

  if not Holds.summaries(name).is_empty() or mirror.layout.has_incoming_section(name) {
    return false
  }

  io.remove_tree(mirror.layout.work_of(name))
  true
}

fn time_to_next_look(mirror: Mirror, followed: Section, held: [Summary]) -> Duration {
  var time = if followed.is_settling() {
    min(mirror.settle_time, poll_interval)
  } else {
    poll_interval
  }

  for summary in held {
    if summary.expires is some(expires) { time = min(time, expires - mirror.steady_now()) }
  }

  time
}

fn follow_extras(mirror: Mirror) {
  extras.discard_drafts(mirror.layout)
  with CopySlots = semaphore.Semaphore.new(extras.copies_at_once) {
    _ = tasks.map(mirror.extras.keys(), name => follow_extra(mirror, name))
  }
}

fn follow_extra(mirror: Mirror, name: Str) {
  var extra = Extra.new(name), earlier: Delay? = none
  while not tasks.is_canceled() {
    seen = Roster.change_count()
    delay = extra.pass(mirror)
    Board.set_delay(name, delay)
    is_new = delay != earlier
    if is_new and delay is some(:failed(reason)) {
      Log.line("{name}: {system.unquoted_line(reason)}")
    }

    wait_for_change(seen, match delay {
      some(:lacking(lack)) if lack.passes_with_time() => min(mirror.settle_time, poll_interval)
      // Another extra may have been in its way, and about to be removed.
      some(:failed(_)) if is_new => rest
      else => poll_interval
    })

    earlier = delay
  }
}
