// Knows which indexes need which public files, and until when. It touches no files and reads no
// clock, so its rules can be proved.
import bytes { Bytes }
import ./lists { Listing, Packages }

must only panic explicitly

// An index has a hold of its own for each set of architectures that it's published with. `omitted`
// is a digest of the names of those that it leaves out, if there are any.
pub data IndexId { section: Text, digest: Text, omitted: Text? = none }

// The files that are kept for one index. It's in use from just before it's published until it's
// retired. `leftovers` may have been placed by an attempt that no visitor saw. They have no
// protection, so they give way to any file that needs their names. Otherwise a retry holds them
// again, or they're swept with the rest.
pub data Hold { files: Listing, retired_at: Moment? = none, leftovers: Listing = Map() }

pub Hold is Bytes { is_saved = true }

pub type Ledger {
  pub readonly grace: Duration,
  pub readonly holds: Map<IndexId, Hold>,
  // An index counts as shown if visitors may have seen it. These are being published, and haven't
  // been found in public/ yet. They aren't saved, since any may be shown by the time of a crash.
  pub readonly unshown: Set<IndexId> = Set(),
}

// Whether some index that's in use, or was less than a grace period before `time`, has the file.
spec fn protects(ledger: Ledger, path: Text, time: Moment) -> Bool {
  any _, hold in ledger.holds { hold.files.has(path) and lasts(hold, ledger.grace, time) }
}

// Whether such an index has been shown, and so may have led visitors to the file.
spec fn shows(ledger: Ledger, path: Text, time: Moment) -> Bool {
  any id, hold in ledger.holds {
    hold.files.has(path) and lasts(hold, ledger.grace, time) and not ledger.unshown.has(id)
  }
}

// Whether such an index has the file at another size.
spec fn disputes(ledger: Ledger, path: Text, size: Int, time: Moment) -> Bool {
  any _, hold in ledger.holds {
    hold.files.get(path) is some(held) and held != size and lasts(hold, ledger.grace, time)
  }
}

spec fn lasts(hold: Hold, grace: Duration, time: Moment) -> Bool {
  if hold.retired_at is some(retired) { time - retired < grace } else { true }
}

pub fn Ledger.new(grace: Duration, take holds: Map<IndexId, Hold>) -> Ledger {
  Ledger { grace, holds }
}

fn Hold.has_expired(self, grace: Duration, now: Moment) -> Bool {
  @retired_at is some(retired) and now - retired >= grace
}

pub fn Ledger.may_remove(self, path: Text, now: Moment) -> Bool {
  claim result == not protects(self, path, now)

  // Whatever the clock and the grace period are, an index that's in use never loses a file.
  claim every _, hold in @holds {
    if hold.retired_at is none and hold.files.has(path) { not result }
  }

  not @is_needed(path, now)
}

fn Ledger.is_needed(self, path: Text, now: Moment) -> Bool {
  @holds.any((_, hold) => not hold.has_expired(@grace, now) and hold.files.has(path))
}

// Whether the file is needed by an index that has been shown.
pub fn Ledger.is_shown(self, path: Text, now: Moment) -> Bool {
  claim result == shows(self, path, now)

  @holds.any((id, hold) => {
    not hold.has_expired(@grace, now) and hold.files.has(path) and not @unshown.has(id)
  })
}

pub fn Ledger.note_shown(edit self, id: IndexId) { @unshown.swap_remove(id) }

// Whether the file is only there because of an attempt that failed.
pub fn Ledger.is_leftover(self, path: Text, now: Moment) -> Bool {
  @holds.any((_, hold) => hold.leftovers.has(path)) and not @is_needed(path, now)
}

// Returns an index that still needs `path` to have another size.
pub fn Ledger.rival(self, path: Text, size: Size, now: Moment) -> IndexId? {
  claim (result is not none) == disputes(self, path, size, now)

  for id, hold in @holds {
    if hold.files.get(path) is some(held) and held != size and not hold.has_expired(@grace, now) {
      return id
    }
  }

  none
}

// Returns the packages that no index in use in this section has at that size.
pub fn Ledger.not_kept_by(self, section: Str, packages: Packages) -> List<Text> {
  claim every path, package in packages {
    result.has(path) or any id, hold in @holds {
      id.section == section and hold.retired_at is none and hold.files.get(path) == package.size
    }
  }

  var rest = packages.keys()
  for id, hold in @holds {
    if id.section == section and hold.retired_at is none {
      rest.retain(path => hold.files.get(path) != packages.get(path)?.size)
    }
  }

  rest
}

// Puts an index in use with these files, unless another needs one of them to have another size.
pub fn Ledger.hold(edit self, id: IndexId, files: Listing, now: Moment) -> Bool {
  claim result == every path, size in files { not disputes(old self, path, size, now) }
  claim if not result { identical(self, old self) }
  claim if result {
    @holds.get(id) is some(hold)
      and hold.retired_at is none
      and every path, size in files { hold.files.get(path) == size }
  }

  // No file loses its protection.
  claim every path: Text, time: Moment {
    if protects(old self, path, time) { protects(self, path, time) }
  }

  // An index that has no files kept for it yet doesn't vouch for any by being put in use.
  claim every path: Text {
    if (old @holds).get(id)?.files.is_empty() != false and shows(self, path, now) {
      shows(old self, path, now)
    }
  }

  // It never takes a name from an index that's in use.
  claim every _, other in old @holds {
    every path, size in files {
      if result and other.retired_at is none and other.files.has(path) { other.files[path] == size }
    }
  }

  if not @agrees_with(files, now) { return false }
  var all = copy files, was_shown = false
  if @holds.get(id) is some(earlier) {
    add_missing(edit all, earlier.files)
    add_missing(edit all, earlier.leftovers)
    was_shown = not earlier.files.is_empty() and not earlier.has_expired(@grace, now)
  }

  if not was_shown { @unshown.add(id) }
  @holds[id] = Hold { files: all }
  true
}

fn add_missing(edit files: Listing, others: Listing) {
  claim every path, size in old files { files.get(path) == size }
  claim every path, _ in others { files.has(path) }

  for path, size in others { _ = files.get_or_insert(path, size) }
}

fn Ledger.agrees_with(self, files: Listing, now: Moment) -> Bool {
  @holds.all((_, hold) => {
    hold.has_expired(@grace, now)
      or hold.files.all((path, size) => (files.get(path) else size) == size)
  })
}

// Starts an index's grace period. The files that its successor holds are left to that one, which
// will be retired later, so a retired index only takes memory for what has changed.
pub fn Ledger.retire(edit self, id: IndexId, successor: IndexId?, now: Moment) {
  // No file loses its protection until a whole grace period from now.
  claim every path: Text, time: Moment {
    if protects(old self, path, time) and time - now < @grace { protects(self, path, time) }
  }

  claim every other: IndexId {
    other == id or identical(@holds.get(other), (old @holds).get(other))
  }

  claim if (old @holds).has(id) { @holds.get(id)?.retired_at == now }

  var files = copy (@holds.get(id) else return).files
  if successor is some(next) and next != id and @holds.get(next) is some(kept) {
    if kept.retired_at is none { files.retain((path, size) => kept.files.get(path) != size) }
  }

  @unshown.swap_remove(id)
  @holds[id] = Hold { files, retired_at: now }
}

// Takes back what an index has been given since its hold was `earlier`, for an attempt that no
// visitor saw. Its files become leftovers, which a retry needn't copy again. One that isn't in
// use has nothing to take back.
pub fn Ledger.abandon(edit self, id: IndexId, earlier: Hold?, now: Moment) {
  claim every other: IndexId {
    (other == id and is_in_use(old self, id))
      or identical(@holds.get(other), (old @holds).get(other))
  }

  // It keeps just the files and sizes that it did before the attempt, for just as long.
  claim if is_in_use(old self, id) {
    every path: Text, time: Moment {
      size_kept(@holds.get(id), @grace, path, time) == size_kept(earlier, @grace, path, time)
    }
  }

  attempt = @holds.get(id) else return
  if attempt.retired_at is not none { return }

  // As in `retire`, those of the section's public index are left to that one.
  var leftovers = copy attempt.files
  for other, hold in @holds {
    if other != id and other.section == id.section and hold.retired_at is none {
      leftovers.retain((path, _) => not hold.files.has(path))
    }
  }

  @unshown.swap_remove(id)
  @holds[id] = if earlier is some(hold) and not hold.files.is_empty() {
    Hold { ..hold, leftovers }
  } else {
    Hold { files: Map(), retired_at: now, leftovers }
  }
}

spec fn is_in_use(ledger: Ledger, id: IndexId) -> Bool {
  ledger.holds.get(id) is some(hold) and hold.retired_at is none
}

spec fn size_kept(held: Hold?, grace: Duration, path: Text, time: Moment) -> Size? {
  if held is some(hold) and lasts(hold, grace, time) { hold.files.get(path) } else { none }
}

// Drops an index whose grace period is over, once its files have been dealt with.
pub fn Ledger.forget(edit self, id: IndexId, now: Moment) {
  claim every path: Text, time: Moment {
    if time >= now { protects(self, path, time) == protects(old self, path, time) }
  }

  if @holds.get(id) is some(hold) and hold.has_expired(@grace, now) { @holds.swap_remove(id) }
}

// What's known of one index, without its files.
pub data Summary { id: IndexId, file_count: Size, expires: Moment? }

pub fn Ledger.summaries(self, section: Str) -> List<Summary> {
  claim every summary in result {
    summary.id.section == section
      and @holds.get(summary.id) is some(hold)
      and summary.expires == hold.retired_at.map(at => at + @grace)
  }

  claim every id, _ in @holds {
    id.section != section or any summary in result { summary.id == id }
  }

  @holds.filter_map((id, hold) => {
    if id.section != section { return none }
    Summary { id, file_count: hold.files.size, expires: hold.retired_at.map(at => at + @grace) }
  })
}

pub fn Ledger.hold_of(self, id: IndexId) -> Hold? {
  claim identical(result, @holds.get(id))

  copy @holds.get(id)
}
