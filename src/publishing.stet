// Runs one attempt to make a complete index public. Its files are held and its packages are placed.
// Then the section's whole folder is exchanged for a new one in a single step.
import io
import ./arrivals
import ./candidate { Candidate }
import ./digests { DigestCache }
import ./disk
import ./hitches { Hitch }
import ./holds { Attempt }
import ./layout { Layout }
import ./lists { Listing }
import ./mirror { Holds, Mirror }
import ./placing
import ./shelf
import ./staging
import ./stand_ins
import ./sweeping

pub fn publish(mirror: Mirror, ready: Candidate, edit cache: DigestCache) {
  // From before its first package is placed, all of this index's files are held for it.
  claim before placing.place_package(_, _, path, package) {
    is_held(ready) and ready.packages.get(path) == package
  }

  // That hold is the one for the architectures that it carries.
  claim before stand_ins.take_hold(_, id, _, _) {
    holds.is_id_of(id, ready.section, ready.release.digest, ready.left_out())
  }

  claim before io.rename(from, to, _) { mirror.layout.is_in_work(from) and is_vacant(mirror, to) }
  claim before is_whole(_, _) { is_held(ready) }

  // What's exposed is the folder that was built for it, once a last look has found all its files.
  claim before expose(_, section, next, is_gain) {
    section == ready.section
      and is_gain == ready.is_gain
      and is_held(ready)
      and last staging.build_section(_, built) returned folder
      and identical(built, ready)
      and folder == next
      and last is_whole(_, checked) returned true
      and identical(checked, ready)
  }

  // A new unsigned index is only exposed if the section has since been found not to be signed.
  claim before expose(_, _, _, _) {
    ready.is_gain
      or ready.arrival.kind.file_name == "InRelease"
      or after is_whole(_, _) returned _ { is_found_unsigned(mirror.layout, ready.section) }
  }

  claim before expose(_, _, _, _) {
    last placing.place_packages(_, placed, _) returned _ and identical(placed, ready)
  }

  claim if succeeds { expose returned _ }

  // An attempt is abandoned exactly if it's known to have failed short of the exchange.
  claim stand_ins.take_hold never called or expose called or holds.abandon called
  claim not expose failed _ or is_known_unmoved returned false or holds.abandon called
  claim before expose(_, _, _, _) { holds.abandon never called }
  claim if succeeds { holds.abandon never called }
  claim if fails {
    holds.abandon never called or expose never called or is_known_unmoved returned true
  }

  // It goes back to the hold that the index had before the attempt.
  claim before stand_ins.take_hold(_, _, _, _) {
    last Holds.hold_of(ready.id()) returned found
      and any Attempt.new(_, id, earlier) returned _ {
        id == ready.id() and identical(earlier, found)
      }
  }

  claim if fails {
    after Attempt.new(_, begun, found) returned _ {
      every holds.abandon(_, id, earlier) returned _ { id == begun and identical(earlier, found) }
    }
  }

  io.make_folders(mirror.layout.in_public("dists"))
  checked = stand_ins.make_way(mirror, ready.section, ready.packages, edit cache)
  (id, needed) = (ready.id(), public_files(ready))
  earlier = Holds.hold_of(id)
  attempt = Attempt.new(mirror, id, earlier)
  if not stand_ins.take_hold(mirror, id, needed, checked) { fail Hitch.changed }

  sweeping.discard_scratch(mirror.layout, ready.section)
  io.make_folders(mirror.layout.in_work(ready.section, "scratch"))
  placing.place_packages(mirror, ready, edit cache) catch arrivals.Lack(_) { fail Hitch.changed }

  next = staging.build_section(mirror.layout, ready)
  if not is_whole(mirror.layout, ready) { fail Hitch.changed }
  if ready.needs_signature(mirror.layout) { fail Hitch.unsigned }

  built = io.stat_no_follow(next) else fail Hitch.changed
  attempt.commit()
  expose(mirror.layout, ready.section, next, ready.is_gain) catch e {
    // An exchange can fail after it has taken effect.
    if is_known_unmoved(next, built) { holds.abandon(mirror, id, earlier) }
    fail e
  }
}

fn is_known_unmoved(folder: Path, built: io.Stat) -> Bool {
  found = io.stat_no_follow(folder) catch _ { return false }
  found is some(stat) and stat.is_same_file(built)
}

// The ledger has accepted this name at some size, so no index needs it to have another, and it has
// just been seen to have no file of that size.
pub spec fn is_vacant(mirror: Mirror, path: Path) -> Bool {
  last stand_ins.take_hold(_, _, held, _) returned true
    and last disk.has_size(path, size) returned false
    and any name, held_size in held { path == mirror.layout.in_public(name) and held_size == size }
}

spec fn is_found_unsigned(layout: Layout, section: Str) -> Bool {
  io.exists(layout.in_incoming("dists/{section}/InRelease")) returned false
    and io.exists(layout.in_incoming("dists/{section}/Release.gpg")) returned false
    and io.exists(layout.in_public("dists/{section}/InRelease")) returned false
}

spec fn is_held(ready: Candidate) -> Bool {
  last stand_ins.take_hold(_, id, files, _) returned true
    and id.section == ready.section
    and id.digest == ready.release.digest
    and has_every_file(files, ready)
}

spec fn has_every_file(files: Listing, ready: Candidate) -> Bool {
  (every path, package in ready.packages { files.get(path) == package.size })
    and (every _, list in ready.lists { files.has(shelf.by_hash_path(ready.section, list)) })
    and every name, digest in ready.release.sha512_digests {
      not ready.lists.has(name) or files.has(shelf.by_sha512_path(ready.section, name, digest))
    }
}

// Returns the files that have to outlast the index, for visitors who have already read it.
fn public_files(ready: Candidate) -> Listing {
  claim has_every_file(result, ready)

  // It has nothing else, so no sweep can come to an index or to a list's usual name.
  claim every path, _ in result {
    ready.packages.has(path)
      or (any _, list in ready.lists { path == shelf.by_hash_path(ready.section, list) })
      or any name, digest in ready.release.sha512_digests {
        ready.lists.has(name) and path == shelf.by_sha512_path(ready.section, name, digest)
      }
  }

  var files = Map<Text, Size>()
  for path, package in ready.packages { files[path] = package.size }
  for _, list in ready.lists { files[shelf.by_hash_path(ready.section, list)] = list.size }
  for name, digest in ready.release.sha512_digests {
    list = ready.lists.get(name) else continue
    files[shelf.by_sha512_path(ready.section, name, digest)] = list.size
  }

  files
}

fn is_whole(layout: Layout, ready: Candidate) -> Bool {
  // It only passes if it found every package, every list by both its names, and the index itself.
  claim if succeeds and result {
    every path, package in ready.packages { was_found(layout.in_public(path), package.size) }
  }

  claim if succeeds and result {
    every name, list in ready.lists {
      was_found(staging.in_next(layout, ready.section, name), list.size)
        and was_found(staging.in_next(layout, ready.section, shelf.by_hash_name(list)), list.size)
    }
  }

  claim if succeeds and result {
    was_found(
      staging.in_next(layout, ready.section, ready.arrival.kind.file_name),
      ready.arrival.contents.size,
    )
  }

  claim if succeeds and not result { disk.has_size returned false }

  for path, package in ready.packages {
    disk.yield_or_fail(layout.public)
    if not disk.has_size(layout.in_public(path), package.size) { return false }
  }

  section = ready.section
  for name, list in ready.lists {
    if not disk.has_size(staging.in_next(layout, section, name), list.size) { return false }
    by_hash = staging.in_next(layout, section, shelf.by_hash_name(list))
    if not disk.has_size(by_hash, list.size) { return false }
  }

  disk.has_size(
    staging.in_next(layout, section, ready.arrival.kind.file_name),
    ready.arrival.contents.size,
  )
}

spec fn was_found(path: Path, size: Size) -> Bool { disk.has_size(path, size) returned true }

fn expose(layout: Layout, section: Str, next: Path, is_gain: Bool) {
  // It changes that section's folder in one step, and nothing else.
  claim never uses files except [files.read, io.rename_new, io.swap]
  claim before io.rename_new(from, to, durable) {
    from == next and to == layout.public_folder_of(section) and durable
  }

  claim before io.swap(from, to, durable) {
    from == next and to == layout.public_folder_of(section) and durable
  }

  // A section that isn't public only appears if it's in incoming/, so a withdrawn one stays away.
  // It doesn't come back by a gain, which may have architectures that are no longer chosen.
  claim before io.rename_new(_, _, _) {
    not is_gain and last Layout.has_incoming_section(layout, section) returned true
  }

  current = layout.public_folder_of(section)
  if not io.exists(current) {
    if is_gain or not layout.has_incoming_section(section) { fail Hitch.withdrawn }
    return io.rename_new(next, current)
  }

  if not io.swap(next, current) { fail io.error(current, :unsupported) }
}
