// Removes the files of indexes whose grace period is over, and leftovers that are in the way.
import io
import semaphore
import ./board
import ./disk
import ./holds
import ./layout { Layout }
import ./mirror { Holds, Mirror, PublicLock }

// If a file can't be removed, it goes on with the rest, and then fails.
pub fn sweep(mirror: Mirror, section: Str) {
  claim before remove_if_unneeded(_, path) {
    last Holds.hold_of returned some(hold) and (hold.files.has(path) or hold.leftovers.has(path))
  }

  // A saved hold is only dropped once its grace period is over.
  claim before holds.forget(_, id) {
    last Holds.summaries(section) returned own and any held in own {
      held.id == id
        and held.expires is some(expires)
        and any Mirror.steady_now(_) returned now { now >= expires }
    }
  }

  var failure: io.Error? = none
  for held in Holds.summaries(section) {
    expires = held.expires else continue
    if mirror.steady_now() < expires { continue }

    board.announce(section, "Removing the files of a retired index")
    var is_done = true
    hold = Holds.hold_of(held.id) else panic("only its own section forgets an index")
    for path in hold.files.keys() + hold.leftovers.keys() {
      disk.yield_or_fail(mirror.layout.public)
      if mirror.extras.has(path) { continue }  // Its own task takes it over.
      remove_in_turn(mirror, path) catch io.Error(e) { (failure, is_done) = (e, false) }
    }

    discard_scratch(mirror.layout, section)

    // This comes last, so that a sweep that's interrupted is done again.
    if is_done { holds.forget(mirror, held.id) }
  }

  if failure is some(e) { fail e }
}

// Returns any leftover that has the name of one of the folders on the way to `path`.
pub fn leftovers_above(mirror: Mirror, path: Str) -> List<Text> {
  var found = List<Text>()
  for folder in disk.folders_above(path) {
    if Holds.is_leftover(folder, mirror.steady_now()) { found.push(folder) }
  }

  found
}

// Frees a package's name of leftovers and empty folders. Fails if anything else is in its way.
pub fn clear_way(mirror: Mirror, path: Str) {
  for leftover in leftovers_above(mirror, path) { remove_in_turn(mirror, leftover) }

  target = mirror.layout.in_public(path)
  if io.stat_no_follow(target)?.kind == :folder and not clear_folder(mirror, path) {
    fail io.error(target, :is_folder)
  }
}

// Removes a folder, unless it comes to a file in it that isn't a leftover. A sweep or a power cut
// can leave empty ones.
fn clear_folder(mirror: Mirror, name: Str) -> Bool {
  claim before io.remove(path, _) {
    last Holds.may_remove(file, _) returned true and path == mirror.layout.in_public(file)
  }

  folder = mirror.layout.in_public(name)
  for entry in io.list(folder) {
    disk.yield_or_fail(folder)
    inner = "{name}/{entry.name}"
    if entry.stat.kind is :folder {
      if not clear_folder(mirror, inner) { return false }
    } else {
      if not Holds.is_leftover(inner, mirror.steady_now()) { return false }
      remove_in_turn(mirror, inner)
    }
  }

  _ = semaphore.with_permit(PublicLock, () => io.remove_folder_if_empty(folder, durable: false))
  not io.exists(folder)
}

pub fn remove_in_turn(mirror: Mirror, path: Text) {
  semaphore.with_permit(PublicLock, () => remove_if_unneeded(mirror, path))
}

pub fn remove_if_unneeded(mirror: Mirror, path: Text) {
  // A file is only removed if the ledger has just said that no index of any section needs it.
  claim before remove_public(_, removed) {
    last Holds.may_remove(asked, time) returned true
      and asked == removed
      and last Mirror.steady_now returned now
      and time == now
  }

  if Holds.may_remove(path, mirror.steady_now()) { remove_public(mirror.layout, path) }
}

// Also removes the folders that this leaves empty, apart from those at the top.
fn remove_public(layout: Layout, path: Text) {
  claim before io.remove(removed, _) { removed == layout.in_public(path) }

  // A later index may have made a file of one of its folders' names, or a folder of its own. And an
  // index that was never published may have had a path that no file can have.
  file = layout.in_public(path)
  found = io.stat_no_follow(file) catch io.Error { reason: :not_folder | :invalid, .. } { return }

  // A missing file is removed again, since a run may have been killed before that was durable.
  if found?.kind != :folder { io.remove(file) }

  for folder in disk.folders_above(path) {
    if folder.has('/') {
      _ = io.remove_folder_if_empty(layout.in_public(folder), durable: false)
    }
  }
}

// Removes a section's unfinished work, and its previous folder. That's left after an exchange,
// since a visitor may be halfway through looking up a name in it.
pub fn discard_scratch(layout: Layout, section: Str) {
  io.remove_tree(layout.in_work(section, "scratch"), durable: false)
}
