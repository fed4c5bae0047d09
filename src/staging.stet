// Puts a section's next folder together in work/, ready to be exchanged for its public one.
import file_details
import io
import ./candidate { Candidate }
import ./disk
import ./layout { Layout }
import ./lists
import ./names
import ./shelf { Shelf }

fn next_folder(layout: Layout, section: Str) -> Path { layout.in_work(section, "scratch/next") }

pub fn in_next(layout: Layout, section: Str, name: Str) -> Path {
  layout.in_work(section, "scratch/next/{name}")
}

// Returns the folder, whose lists are hard links.
pub fn build_section(layout: Layout, ready: Candidate) -> Path {
  // It has this index, and is synced once it's finished.
  claim if succeeds {
    result == layout.in_work(ready.section, "scratch/next")
      and io.save(
        in_next(layout, ready.section, ready.arrival.kind.file_name),
        ready.arrival.contents,
      ) returned _
      and io.sync_tree(result) returned _
  }

  claim before link_into_next(_, _, _, _) { io.sync_tree never called }
  claim if succeeds { carry_over_lists(layout, ready) returned _ }

  // A list that's left out is never given its usual name, even with an earlier index's contents.
  claim before link_into_next(_, _, _, name) {
    ready.lists.has(name) or not ready.release.lists.has(name)
  }

  section = ready.section
  next = next_folder(layout, section)
  io.make_folders(next, durable: false)
  io.save(
    in_next(layout, section, ready.arrival.kind.file_name),
    ready.arrival.contents,
    durable: false,
  )

  store = Shelf.new(layout, section)
  for _, list in ready.lists {
    link_into_next(layout, section, store.path_of(list), list.name)
    link_into_next(layout, section, store.path_of(list), shelf.by_hash_name(list))
  }

  carry_over_lists(layout, ready)

  // These aren't checked, so they come last, and a wrong one can't take an earlier list's name.
  for name, digest in ready.release.sha512_digests {
    file = store.path_of(ready.lists.get(name) else continue)
    link_into_next(layout, section, file, shelf.by_sha512_name(name, digest))
  }

  io.sync_tree(next)
  next
}

// Earlier indexes' lists stay until their grace period is over.
fn carry_over_lists(layout: Layout, ready: Candidate) {
  // If the section has a public folder, every by-hash list that's found there is carried over.
  claim if succeeds {
    io.exists(layout.public_folder_of(ready.section)) returned false
      or any io.walk(folder, _, _) returned found {
        folder == layout.public_folder_of(ready.section)
          and are_carried_over(layout, ready.section, found)
      }
  }

  section = ready.section
  current = layout.public_folder_of(section)
  if not io.exists(current) { return }
  entries = io.walk(current, _ => true)
  for at, entry in entries {
    invariant are_carried_over(layout, section, entries[..at])

    if entry.stat.kind is :file and names.is_by_hash(entry.name) {
      link_into_next(layout, section, entry.path, entry.name)
    }
  }

  carry_over_usual_names(layout, ready, entries)
}

// A list that the new index spares keeps its usual name if it's still under by-hash/. The two names
// are links to one file, which is how they're matched.
fn carry_over_usual_names(layout: Layout, ready: Candidate, entries: [io.WalkEntry]) {
  section = ready.section
  files = entries.filter(entry => entry.stat.kind is :file)
  var by_hash_names = Map<(Text, Int), Text>()
  for file in files {
    folder = lists.folder_prefix(file.name).strip_suffix("by-hash/SHA256/") else continue
    if names.is_by_hash(file.name) { by_hash_names[(folder, file.stat.inode)] = file.name }
  }

  for file in files {
    by_hash = by_hash_names.get((lists.folder_prefix(file.name), file.stat.inode)) else continue
    if not ready.spares(file.name) { continue }

    // The new folder may have its own copy, and the two names have to stay one file.
    link_into_next(layout, section, in_next(layout, section, by_hash), file.name)
  }
}

spec fn are_carried_over(layout: Layout, section: Str, entries: [io.WalkEntry]) -> Bool {
  every entry in entries {
    entry.stat.kind is not :file
      or not names.goes_through_by_hash(entry.name)
      or link_into_next(layout, section, entry.path, entry.name) returned _
  }
}

fn link_into_next(layout: Layout, section: Str, file: Path, name: Str) {
  claim if succeeds {
    io.exists(in_next(layout, section, name)) returned true
      or file_details.make_hard_link(file, in_next(layout, section, name)) returned _
  }

  target = in_next(layout, section, name)
  if io.exists(target) { return }
  disk.make_folder_for(next_folder(layout, section), name)
  file_details.make_hard_link(file, target)
}
