// Decides whether a file that's already in public/ may stand for a package, and removes any that
// may not. An index asks as it waits (`is_in_place`), as its attempt begins (`make_way` and
// `take_hold`), and as it places each package (`may_stand_for`).
//
// A file that visitors may be using only needs the package's size, since it couldn't be replaced.
// Any other also has to match the package's SHA-256. It was either placed by an attempt, or is the
// copy of an extra, and those differ in two ways:
// - An attempt placed its file as that package, so it's enough for an index that gives no digest.
//   An extra's copy may be any version, so the index waits for the file in incoming/, and the copy
//   only stays if a digest vouches for it.
// - An extra's task may replace its copy until a hold stops it, and afterward nothing could tell
//   the new copy from a placed package. So the copy that was read has to be found again under the
//   lock that takes the hold.
import io
import semaphore
import ./arrivals { Lack }
import ./digests { DigestCache }
import ./disk
import ./hitches { Hitch }
import ./holds
import ./ledger { IndexId }
import ./lists { Listing, Package, Packages }
import ./mirror { Holds, Mirror, PublicLock }
import ./sweeping

// Whether an index needn't wait for this package to arrive.
pub fn is_in_place(mirror: Mirror, path: Text, package: Package, edit cache: DigestCache) -> Bool {
  is_present(mirror, path, package.size)
    and not may_be_extra(mirror, path)
    and may_stand_for(mirror, path, package, edit cache)
}

// Whether public/ has a package at its size. It fails if a file other than a leftover has the name
// of one of its folders.
pub fn is_present(mirror: Mirror, path: Str, size: Size) -> Bool {
  disk.has_size(mirror.layout.in_public(path), size) catch e {
    if e.reason is :not_folder and not sweeping.leftovers_above(mirror, path).is_empty() {
      return false
    }

    fail e
  }
}

// Whether the file of the package's size in public/ may be taken for it.
pub fn may_stand_for(
  mirror: Mirror,
  path: Text,
  package: Package,
  edit cache: DigestCache,
) -> Bool {
  claim if succeeds and result and package.digest is some(stated) {
    Holds.is_shown(path, _) returned true
      or (last DigestCache.digest_of(_, side, name, _) returned found
        and side == :public
        and name == path
        and found == stated)
  }

  stated = package.digest else return true
  if Holds.is_shown(path, mirror.steady_now()) { return true }
  found = {
    file = arrivals.find_settled(mirror.layout.public, path, package.size, settle_time: 0s)
    cache.digest_of(:public, path, file)
  } catch Lack(_) {
    return false
  }

  found == stated
}

// Whether a file at this path may be an extra's copy, which no index has taken as a package.
fn may_be_extra(mirror: Mirror, path: Text) -> Bool {
  mirror.known_extras.has(path) and Holds.may_remove(path, mirror.steady_now())
}

// For each package that has an extra's path, the public file that may stay, if there is one.
pub type CheckedCopies = Map<Text, io.Stat?>

// Reads the files that have these packages' names, and removes those that don't match. It comes
// before the hold, which would keep them, and outside the lock, since reading can be slow. Fails if
// another index is being published with one.
pub fn make_way(
  mirror: Mirror,
  section: Str,
  packages: Packages,
  edit cache: DigestCache,
) -> CheckedCopies {
  for path in Holds.not_kept_by(section, packages) {
    disk.yield_or_fail(mirror.layout.public)
    remove_if_misfit(mirror, path, packages[path], edit cache)
  }

  var checked: CheckedCopies = Map()
  for path in mirror.known_extras {
    checked[path] = check_copy(mirror, path, packages.get(path) else continue)
  }

  checked
}

fn remove_if_misfit(mirror: Mirror, path: Text, package: Package, edit cache: DigestCache) {
  if package.digest is none or not is_present(mirror, path, package.size) { return }
  if may_stand_for(mirror, path, package, edit cache) { return }

  sweeping.remove_in_turn(mirror, path)
  if is_present(mirror, path, package.size) { fail Hitch.contested(path) }
}

// Returns an extra's copy if it may stay. It's read afresh, since it may have been replaced at any
// time up to the look that's returned.
fn check_copy(mirror: Mirror, path: Text, package: Package) -> io.Stat? {
  // A copy of the package's size only stays if it has been read, and has the package's digest.
  claim if succeeds and result?.size == package.size {
    last digests.of_file(mirror.layout.in_public(path)) returned digest and digest == package.digest
  }

  if not may_be_extra(mirror, path) { return none }
  file = mirror.layout.in_public(path)
  found = try disk.find_file(file)

  // One of another size won't be taken for the package, so it can stay until that replaces it.
  if found.size == package.size and digests.of_file(file) != package.digest { return none }

  // A power cut mustn't bring back an earlier version.
  disk.sync_name(mirror.layout.public, path)
  found
}

// Removes any extra's copy that isn't the one that was checked, and then holds the files for the
// index. Returns false if another index needs one of them to have another size.
pub fn take_hold(mirror: Mirror, id: IndexId, files: Listing, checked: CheckedCopies) -> Bool {
  // The ledger has accepted these very files, and their hold has then been saved as in use.
  claim before holds.save(_, _, _) {
    last Holds.hold(held, held_files, _) returned true
      and held == id
      and identical(held_files, files)
  }

  claim if succeeds and result {
    last holds.save(_, id, retired_at) returned _ and retired_at is none
  }

  // With the lock, no removal that was allowed before this can take effect after it, and no extra
  // is replaced between the last look at its copy and the hold.
  is_held = semaphore.with_permit(PublicLock, () => {
    remove_unchecked(mirror, checked)
    Holds.hold(id, files, mirror.steady_now())
  })

  if is_held { holds.save(mirror.layout, id, retired_at: none) }
  is_held
}

fn remove_unchecked(mirror: Mirror, checked: CheckedCopies) {
  for path, allowed in checked {
    if disk.find_file(mirror.layout.in_public(path)) is some(found) and found != allowed {
      sweeping.remove_if_unneeded(mirror, path)
    }
  }
}
