// An index that has arrived and isn't public yet, and what it still lacks.
import io
import tasks
import ./arrivals { Lack, Version }
import ./ledger { IndexId }
import ./lists { Kind, Listing }
import ./mirror { Holds, Mirror }
import ./packing { Packing }
import ./release { ListFile, Malformed, Release }
import ./shelf { Shelf }

// An index as it arrived. `name` is InRelease or Release.
pub data Arrival { name: Text, contents: List<u8>, at: Moment }

pub type Candidate {
  pub readonly section: Text,
  pub readonly arrival: Arrival,
  pub readonly release: Release,
  // The files that it names. These grow as its lists arrive.
  pub readonly lists: Map<Text, ListFile>,
  pub readonly packages: Listing = Map(),
  // Lists are named from the section's folder, and packages from the top of the mirror.
  pub readonly lacking_lists: Map<Text, Lack>,
  pub readonly lacking_packages: Map<Text, Lack> = Map(),
  // Why it can never be published.
  pub readonly flaw: Text? = none,
  // Incoming lists that had the wrong digest, so that they aren't read again until they change.
  rejected: Map<Text, Version> = Map(),
}
  // Whatever an index and its lists say, every path that's taken from them is safe.
  claim release.are_safe(@lists) and lists.are_safe(@packages)

pub fn Candidate.new(section: Str, take arrival: Arrival) -> Candidate {
  parsed = release.parse(arrival.contents)
  Candidate {
    section,
    arrival,
    lists: parsed.lists,
    lacking_lists: Map.of(parsed.lists.keys(), name => (name, Lack.absent)),
    release: parsed,
  }
}

pub fn Candidate.id(self) -> IndexId { IndexId { section: @section, digest: @release.digest } }

pub fn Candidate.is_complete(self) -> Bool {
  @flaw is none and @lacking_lists.is_empty() and @lacking_packages.is_empty()
}

pub fn Candidate.has_lack(self, matches: fn(Lack) -> Bool) -> Bool {
  @lacking_lists.any((_, lack) => matches(lack))
    or @lacking_packages.any((_, lack) => matches(lack))
}

// Looks for everything that it lacks.
pub fn Candidate.refresh(edit self, mirror: Mirror) {
  if @flaw is not none { return }
  @gather_lists(mirror) catch Malformed(e) {
    @flaw = e.reason
    return
  }

  // A package that was seen on an earlier look may have gone since, unless the section's public
  // index keeps it. That's most of them, so they're left until nothing else is lacking.
  var unsure = Set.of(@lacking_packages.keys())
  unsure.extend(Holds.not_kept_by(@section, @packages))
  @check_packages(mirror, unsure.keys())
  if @is_complete() {
    @check_packages(mirror, @packages.keys().filter(path => not unsure.has(path)))
  }
}

fn Candidate.gather_lists(edit self, mirror: Mirror) {
  // Compressed lists go first, since the others may be made from them.
  var names = @lacking_lists.keys().sorted_by(name => packing.packing_of(name) is not none)
  while names.pop() is some(name) {
    list = copy @lists[name]
    @shelve(mirror, list) catch Lack(lack) {
      @lacking_lists[name] = lack
      continue
    }

    names.append(@read_list(mirror, list))
    @lacking_lists.swap_remove(name)
  }
}

// Fails with a Lack if the list can't be had yet.
fn Candidate.shelve(edit self, mirror: Mirror, list: ListFile) {
  store = Shelf.new(mirror.layout, @section)
  if store.has(list) or store.reuse_public(list) { return }

  packed_forms = @packed_forms(list.name)
  @copy_in(mirror, store, list) catch Lack(lack) {
    for (packed, how) in packed_forms {
      if store.has(packed) { return store.add_unpacked(list, packed, how) }
    }

    fail if lack is :absent and not packed_forms.is_empty() { Lack.still_packed } else { lack }
  }
}

fn Candidate.copy_in(edit self, mirror: Mirror, store: Shelf, list: ListFile) {
  path = mirror.layout.in_incoming("dists/{@section}/{list.name}")
  arrived = arrivals.find_settled(path, list.size, mirror.settle_time)
  if @rejected.get(list.name) == arrived.version() { fail Lack.wrong_contents }
  store.add(list, arrived) catch Lack.wrong_contents {
    @rejected[list.name] = arrived.version()
    fail Lack.wrong_contents
  }
}

fn Candidate.packed_forms(self, name: Str) -> List<(ListFile, Packing)> {
  Packing.all.filter_map(how => (copy try @lists.get("{name}{how.suffix}"), how))
}

// Returns how to read a list, or none if it names no files or is read in another form.
fn Candidate.kind_to_read(self, name: Str) -> Kind? {
  kind = try lists.kind_of(name)
  plain = lists.plain_name(name)
  if name == plain { return kind }
  if @lists.has(plain) { return none }

  readable = @packed_forms(plain)
  (first, _) = readable.first() else fail Malformed { reason: "\"{name}\" can't be unpacked" }
  if first.name == name { kind } else { none }
}

// Adds the files that a shelved list names. Returns the names of any that are lists in turn.
fn Candidate.read_list(edit self, mirror: Mirror, list: ListFile) -> List<Text> {
  var reader = lists.Reader.new(@kind_to_read(list.name) else return [])
  file = Shelf.new(mirror.layout, @section).path_of(list)
  named = {
    packing.read_pieces(file, packing.packing_of(list.name), piece => reader.add(piece))
    reader.finish()
  } catch Malformed(e) {
    fail Malformed { reason: "in {list.name}, {e.reason}" }
  }

  for path, size in named.packages {
    lists.add_package(edit @packages, path, size)
    @lacking_packages[path] = :absent
  }

  var added = List<Text>()
  for patch in named.patches {
    name = "{lists.folder_prefix(list.name)}{patch.name}"
    if not @lists.has(name) {
      @lacking_lists[name] = :absent
      added.push(name)
    }

    release.add_list(edit @lists, ListFile { ..patch, name })
  }

  added
}

fn Candidate.check_packages(edit self, mirror: Mirror, paths: [Text]) {
  for path in paths {
    if not tasks.yield_now() { fail io.error(mirror.layout.incoming, :canceled) }
    check_package(mirror, path, @packages[path]) catch Lack(lack) {
      @lacking_packages[path] = lack
      continue
    }

    @lacking_packages.swap_remove(path)
  }
}

// Fails with a Lack unless the package is public already, or could be made so.
fn check_package(mirror: Mirror, path: Text, size: Size) {
  if Holds.rival(path, size, mirror.steady_now()) is some(rival) { fail Lack.disputed(rival) }
  if shelf.has_size(mirror.layout.in_public(path), size) { return }
  _ = arrivals.find_settled(mirror.layout.in_incoming(path), size, mirror.settle_time)
}
