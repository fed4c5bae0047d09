// Copies a complete index's packages into public/, where nobody looks for them until it's exposed.
import io
import semaphore
import ./arrivals
import ./board
import ./candidate { Candidate }
import ./digests { DigestCache }
import ./disk
import ./hitches { Hitch }
import ./lists { Package, Packages }
import ./mirror { Mirror, PublicLock }
import ./stand_ins
import ./sweeping

pub fn place_packages(mirror: Mirror, ready: Candidate, edit cache: DigestCache) {
  // Each package is either copied in, or is a file that has been found fit to stand for it.
  claim if succeeds {
    every path, package in ready.packages {
      place_package(path: path, package: package) returned true
        or stand_ins.may_stand_for(path: path, package: package) returned true
    }
  }

  total = ready.packages.size.with_commas()
  var placed = 0
  for path, package in ready.packages {
    board.announce(
      ready.section,
      "Publishing: {placed.with_commas()} of {total} packages are in place",
    )

    // Another attempt may have placed it since it was checked.
    is_copied = place_package(mirror, ready.section, path, package)
    if not is_copied and not stand_ins.may_stand_for(mirror, path, package, edit cache) {
      fail Hitch.contested(path)
    }

    placed += 1
  }

  // This includes packages that another section or an earlier run placed, and hasn't synced.
  board.announce(ready.section, "Publishing: waiting for the disk, and checking every file again")
  folders = folders_of(ready.packages).map(folder => mirror.layout.in_public(folder))
  io.sync_all(folders + [mirror.layout.public])
}

// Returns false if public/ turns out to have a file of its size already.
fn place_package(mirror: Mirror, section: Str, path: Str, package: Package) -> Bool {
  claim if succeeds and result { io.rename returned _ }

  // The copy is synced first, and only takes a name that's since been seen to lack such a file.
  claim before io.rename(from, to, _) {
    to == mirror.layout.in_public(path)
      and mirror.layout.is_in_work(from)
      and io.sync(from) returned _
      and last disk.has_size(to, package.size) returned false
      and after io.sync(_) returned _ { disk.has_size(to, package.size) returned false }
  }

  // It's the copy itself that has been found to have the package's digest, if it's given one.
  claim before io.rename(from, _, _) {
    package.digest is none
      or (last digests.of_file(from) returned found and found == package.digest)
  }

  claim before digests.of_file(copied) { arrivals.Settled.copy_to(_, copied) returned _ }
  claim arrivals.Settled.copy_to.calls.size <= 1

  (target, size) = (mirror.layout.in_public(path), package.size)
  disk.yield_or_fail(target)
  if stand_ins.is_present(mirror, path, size) { return false }
  sweeping.clear_way(mirror, path)

  draft = mirror.layout.in_work(section, "scratch/package")
  arrivals.find_settled(mirror.layout.incoming, path, size, mirror.settle_time).copy_to(draft)
  if package.digest is some(stated) and digests.of_file(draft) != stated {
    fail Hitch.bad_copy(path)
  }

  // A file of the right size may be taken unread, so its contents have to be durable before its
  // name.
  io.sync(draft)
  semaphore.with_permit(PublicLock, () => {
    // Another section may have published it during the copy.
    if disk.has_size(target, size) { return false }
    disk.make_folder_for(mirror.layout.public, path)
    io.rename(draft, target, durable: false)
    true
  })
}

// Returns every folder on the way to any of the files.
fn folders_of(files: Packages) -> List<Text> {
  var folders = Set<Text>()
  for path, _ in files {
    for folder in disk.folders_above(path) {
      if not folders.add(folder) { break }  // Those above it are there too.
    }
  }

  folders.keys()
}

expect folders_of(Map.of(["a/b/c", "a/d/e", "f"], path => (path, Package { size: 1 })))
  == ["a/b", "a", "a/d"]
