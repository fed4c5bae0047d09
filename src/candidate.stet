// An index that's waiting to be published, and what it still lacks.
import ./architectures { Choice }
import ./arrivals { Lack, Version }
import ./digests { DigestCache }
import ./disk
import ./hitches { Hitch }
import ./holds
import ./indexes
import ./layout { Layout }
import ./ledger { IndexId }
import ./lists { Kind, Package, Packages }
import ./mirror { Holds, Mirror }
import ./packing { Packing }
import ./release { IndexKind, ListFile, Malformed, Release }
import ./shelf { Shelf }
import ./stand_ins

// An index as it arrived.
pub data Arrival { kind: IndexKind, contents: List<u8>, at: Moment }

// Why an index can't be published, whatever else arrives.
pub type Flaw = malformed(reason: Text) | none_chosen

pub type Candidate {
  pub readonly section: Text,
  pub readonly arrival: Arrival,
  pub readonly release: Release,
  pub readonly choice: Choice,
  // Whether it's the public index, which is to be published again with more architectures.
  pub readonly is_gain: Bool,
  // The files that it carries. These grow as its lists arrive.
  pub readonly lists: Map<Text, ListFile>,
  pub readonly packages: Packages = Map(),
  // Lists are named from the section's folder, and packages from the top of the mirror.
  pub readonly lacking_lists: Map<Text, Lack>,
  pub readonly lacking_packages: Map<Text, Lack> = Map(),
  pub readonly flaw: Flaw? = none,
  // Whether it was last found to be a new unsigned index of a section that's signed.
  pub readonly lacks_signature: Bool = false,
  // Incoming lists that had the wrong digest, so that they aren't read again until they change.
  rejected: Map<Text, Version> = Map(),
  // Compressed lists that don't unpack to their plain form, so that they aren't tried again.
  out_of_step: Set<Text> = Set(),
}
  // Whatever an index and its lists say, every path that's taken from them is safe.
  claim release.are_safe(@lists) and lists.are_safe(@packages)
  // Its date and its lists are those of the bytes that will be published.
  claim identical(@release, release.parse(@arrival.contents))
  // It only goes without a list if that's of an architecture that wasn't chosen.
  claim every name, list in @release.lists {
    @lists.get(name) == list or not (@lists.has(name) or @choice.carries(name))
  }
  claim every method {
    @section == old @section
      and identical(@release, old @release)
      and identical(@choice, old @choice)
      and @is_gain == old @is_gain
  }
  // It's never complete under a mistaken choice.
  claim if @choice.is_mistaken_for(architectures.of_index(@release)) { @flaw is not none }
  // A file that has been named is never dropped, or given another size or digest.
  claim every method {
    (every name, list in old @lists { @lists.get(name) == list })
      and every path, package in old @packages { lists.has_package(@packages, path, package) }
  }

pub fn Candidate.new(
  section: Str,
  take arrival: Arrival,
  choice: Choice,
  is_gain: Bool = false,
) -> Candidate {
  claim if succeeds {
    every name, _ in result.lists { result.lacking_lists.has(name) and choice.carries(name) }
  }

  parsed = release.parse(arrival.contents)
  var carried = copy parsed.lists
  carried.retain((name, _) => choice.carries(name))
  Candidate {
    section,
    arrival,
    choice,
    is_gain,
    lacking_lists: Map.of(carried.keys(), name => (name, Lack.unchecked)),
    lists: carried,
    flaw: first_flaw(parsed, choice),
    release: parsed,
  }
}

fn first_flaw(index: Release, choice: Choice) -> Flaw? {
  if index.lists.is_empty() { return :malformed(release.names_no_files) }
  if choice.is_mistaken_for(architectures.of_index(index)) { :none_chosen } else { none }
}

// Once it's complete, this is the id that its public folder will show.
pub fn Candidate.id(self) -> IndexId {
  claim holds.is_id_of(result, @section, @release.digest, @left_out())

  holds.id_of(@section, @release.digest, @left_out())
}

// Returns the architectures of which it doesn't carry every list, in order.
pub fn Candidate.left_out(self) -> List<Text> {
  claim every architecture: Text {
    result.has(architecture) == any name, _ in @release.lists {
      architectures.of_list(name) == architecture and not @lists.has(name)
    }
  }

  var found = Set<Text>()
  for name, _ in @release.lists {
    invariant every architecture in found {
      any other, _ in @release.lists {
        architectures.of_list(other) == architecture and not @lists.has(other)
      }
    }

    invariant every other, _ in @release.lists {
      if not _rest.has(other)
          and not @lists.has(other)
          and architectures.of_list(other) is some(architecture) {
        found.has(architecture)
      }
    }

    if not @lists.has(name) { found.add(architectures.of_list(name) else continue) }
  }

  found.keys().sorted()
}

// Whether an earlier index's list may keep its usual name in this one's folder. A list that it
// names is either replaced or left out, and a patch goes with the list that named it, however it's
// spelled.
pub fn Candidate.spares(self, name: Str) -> Bool {
  not @release.lists.has(name) and (@is_gain or @choice.carries(name.cut_text(".diff/").0))
}

pub fn Candidate.is_complete(self) -> Bool {
  @flaw is none
    and not @lacks_signature
    and @lacking_lists.is_empty()
    and @lacking_packages.is_empty()
}

// A signature can arrive at any time, so this has to be asked again at the last moment.
pub fn Candidate.needs_signature(self, layout: Layout) -> Bool {
  not @is_gain and @arrival.kind is :unsigned and indexes.is_section_signed(layout, @section)
}

pub fn Candidate.has_lack(self, matches: fn(Lack) -> Bool) -> Bool {
  @lacking_lists.any((_, lack) => matches(lack))
    or @lacking_packages.any((_, lack) => matches(lack))
}

// Drops what earlier looks found, since the next may fail before it comes to every file.
pub fn Candidate.forget_reasons(edit self) {
  for _, edit lack in @lacking_lists { lack = :unchecked }
  for _, edit lack in @lacking_packages { lack = :unchecked }
}

// Looks for everything that it lacks.
pub fn Candidate.refresh(edit self, mirror: Mirror, edit cache: DigestCache) {
  claim has_read_new_lists(old self, self)

  // A package is counted as lacking unless this very look found it, or the section keeps it.
  claim if succeeds and @flaw is none {
    last Holds.not_kept_by(section, files) returned others
      and section == @section
      and identical(files, @packages)
      and every path in others { is_lacking_or_found(self, path) }
  }

  if @flaw is not none { return }
  @lacks_signature = @needs_signature(mirror.layout)
  @gather_lists(mirror) catch Malformed(e) {
    @flaw = :malformed(e.reason)
    return
  }

  // A package that was seen on an earlier look may have gone since, unless the section's public
  // index keeps it. That's most of them, so they're left until nothing else is lacking.
  var unsure = Set.of(@lacking_packages.keys())
  unsure.extend(Holds.not_kept_by(@section, @packages))
  @check_packages(mirror, unsure.keys(), edit cache)
  if @is_complete() {
    @check_packages(mirror, @packages.keys().filter(path => not unsure.has(path)), edit cache)
  }
}

// Takes in what a failed turn has shown. Returns true if it seemed complete and now lacks
// something, since it then only has to wait, and can go on as soon as that changes.
pub fn Candidate.note_failure(
  edit self,
  mirror: Mirror,
  hitch: Hitch?,
  edit cache: DigestCache,
) -> Bool {
  if not @is_complete() { return false }
  match hitch {
    some(:unsigned) => @lacks_signature = true
    some(:contested(path)) => if @packages.has(path) { @lacking_packages[path] = :contested }
    // A write through a mapping, or a failing disk, changes a file without a sign.
    some(:bad_copy(path)) => cache.forget(:incoming, path)
    some(:changed | :withdrawn) | none => {}
  }

  // The ledger doesn't say which sizes it has refused. And whatever the failure was, the attempt
  // keeps none now, so another index may have taken some since they were checked.
  now = mirror.steady_now()
  for path, package in @packages {
    if Holds.rival(path, package.size, now) is some(rival) {
      @lacking_packages[path] = :disputed(rival)
    }
  }

  not @is_complete()
}

spec fn has_gathered(candidate: Candidate, name: Text) -> Bool {
  candidate.lists.has(name) and not candidate.lacking_lists.has(name)
}

spec fn has_read_new_lists(earlier: Candidate, later: Candidate) -> Bool {
  every name: Text {
    if has_gathered(later, name) and not has_gathered(earlier, name) {
      any Candidate.read_list(_, _, list) returned _ { list.name == name }
    }
  }
}

fn Candidate.gather_lists(edit self, mirror: Mirror) {
  // A list is lacking until it has been read, so a complete index has no unknown files.
  claim has_read_new_lists(old self, self)

  // Compressed lists go first, since the others may be made from them.
  var names = @lacking_lists.keys().sorted_by(name => packing.packing_of(name) is not none)
  while names.pop() is some(name) {
    list = copy @lists[name]
    @shelve(mirror, list) catch Lack(lack) {
      @lacking_lists[name] = lack
      continue
    }

    names.append(@read_list(mirror, list))
    @lacking_lists.swap_remove(name)
  }
}

// Fails with a Lack if the list can't be had yet.
fn Candidate.shelve(edit self, mirror: Mirror, list: ListFile) {
  claim identical(@lists, old @lists) and identical(@lacking_lists, old @lacking_lists)

  store = Shelf.new(mirror.layout, @section)
  if store.has(list) or store.reuse_public(list) { return }

  packed_forms = @packed_forms(list.name)
  @copy_in(mirror, store, list) catch Lack(lack) {
    for (packed, how) in packed_forms {
      if @out_of_step.has(packed.name) or not store.has(packed) { continue }
      store.add_unpacked(list, packed, how) catch e {
        // It may have filled the disk, and the section's other indexes need the room.
        store.discard_draft()
        if e is not Lack(:another_version) { fail e }
        @out_of_step.add(packed.name)
        continue
      }

      return
    }

    if lack is not :absent or packed_forms.is_empty() { fail lack }
    awaited = packed_forms.filter(((packed, _)) => not @out_of_step.has(packed.name))
    if awaited.is_empty() { fail Lack.packed_differently }
    are_absent = awaited.all(((packed, _)) => @lacking_lists.get(packed.name) == :absent)
    fail if are_absent { Lack.still_packed } else { Lack.packed_but_unusable }
  }
}

fn Candidate.copy_in(edit self, mirror: Mirror, store: Shelf, list: ListFile) {
  path = "dists/{@section}/{list.name}"
  arrived = arrivals.find_settled(mirror.layout.incoming, path, list.size, mirror.settle_time)
  if @rejected.get(list.name) == arrived.version() { fail Lack.another_version }
  store.add(list, arrived) catch Lack.another_version {
    @rejected[list.name] = arrived.version()
    fail Lack.another_version
  }
}

fn Candidate.packed_forms(self, name: Str) -> List<(ListFile, Packing)> {
  Packing.all.filter_map(how => (copy try @lists.get("{name}{how.suffix}"), how))
}

// Returns how to read a list, or none if it names no files or can only be read in another form.
// Visitors may take any form, and nothing says that they agree, so each is read.
fn Candidate.kind_to_read(self, list: ListFile) -> Kind? {
  kind = try lists.kind_of(list.name)
  plain = lists.plain_name(list.name)
  packed_forms = @packed_forms(plain)
  if list.name == plain or packed_forms.any(((packed, _)) => packed.name == list.name) {
    return if list.size == 0 { none } else { kind }  // gzip refuses an empty file.
  }

  if @lists.has(plain) or not packed_forms.is_empty() { return none }
  fail Malformed { reason: "\"{list.name}\" can't be unpacked" }
}

// Adds the files that a shelved list names. Returns the names of any that are lists in turn.
fn Candidate.read_list(edit self, mirror: Mirror, list: ListFile) -> List<Text> {
  // Nothing that was found in the list is left out.
  claim if succeeds {
    every find_named(_, _, _) returned found {
      has_packages(self, found.packages) and has_patches(self, list, found.patches)
    }
  }

  claim every name: Text { has_gathered(self, name) == has_gathered(old self, name) }

  kind = @kind_to_read(list) else return []
  named = find_named(Shelf.new(mirror.layout, @section), list, kind)
  @add_packages(named.packages)
  @add_patches(list, named.patches)
}

spec fn has_packages(candidate: Candidate, packages: Packages) -> Bool {
  every path, package in packages { lists.has_package(candidate.packages, path, package) }
}

spec fn has_patches(candidate: Candidate, list: ListFile, patches: [ListFile]) -> Bool {
  every patch in patches {
    candidate.lists.get(patch_name(list, patch))?.size == patch.size
  }
}

fn find_named(store: Shelf, list: ListFile, kind: Kind) -> lists.Named {
  var reader = lists.Reader.new(kind)
  file = store.path_of(list)
  {
    packing.read_pieces(file, packing.packing_of(list.name), piece => reader.add(piece))
    reader.finish()
  } catch Malformed(e) {
    fail Malformed { reason: "in {list.name}, {e.reason}" }
  }
}

fn Candidate.add_packages(edit self, packages: Packages) {
  claim if succeeds { has_packages(self, packages) }

  for path, package in packages {
    lists.add_package(edit @packages, path, package)
    @lacking_packages[path] = :unchecked
  }
}

// Returns the names of those that are new.
fn Candidate.add_patches(edit self, list: ListFile, patches: [ListFile]) -> List<Text> {
  claim if succeeds { has_patches(self, list, patches) }
  claim every name: Text { has_gathered(self, name) == has_gathered(old self, name) }

  var added = List<Text>()
  for patch in patches {
    name = patch_name(list, patch)
    if not @lists.has(name) {
      @lacking_lists[name] = :unchecked
      added.push(name)

      // The index may name it too, as if for an architecture that's left out. The two have to
      // agree.
      if @release.lists.get(name) is some(row) { release.add_list(edit @lists, row) }
    }

    release.add_list(edit @lists, ListFile { ..patch, name })
  }

  added
}

fn patch_name(list: ListFile, patch: ListFile) -> Text {
  "{lists.folder_prefix(list.name)}{patch.name}"
}

spec fn is_lacking_or_found(candidate: Candidate, path: Text) -> Bool {
  candidate.lacking_packages.has(path) or check_package(path: path) returned _
}

fn Candidate.check_packages(edit self, mirror: Mirror, paths: [Text], edit cache: DigestCache) {
  claim if succeeds {
    every path in paths { is_lacking_or_found(self, path) }
  }

  claim every path, _ in old @lacking_packages { is_lacking_or_found(self, path) }

  for path in paths {
    disk.yield_or_fail(mirror.layout.incoming)
    check_package(mirror, path, @packages[path], edit cache) catch Lack(lack) {
      @lacking_packages[path] = lack
      continue
    }

    @lacking_packages.swap_remove(path)
  }
}

// Fails with a Lack unless the package is public already, or could be made so.
fn check_package(mirror: Mirror, path: Text, package: Package, edit cache: DigestCache) {
  size = package.size
  if Holds.rival(path, size, mirror.steady_now()) is some(rival) { fail Lack.disputed(rival) }
  if stand_ins.is_in_place(mirror, path, package, edit cache) { return }

  arrived = arrivals.find_settled(mirror.layout.incoming, path, size, mirror.settle_time)
  if package.digest is some(stated) and cache.digest_of(:incoming, path, arrived) != stated {
    fail Lack.wrong_contents
  }
}
