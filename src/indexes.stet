// Finds a section's index in incoming/ and in public/, and keeps those that are waiting in between.
import bytes { Bytes }
import io
import ./architectures
import ./arrivals { Lack }
import ./candidate { Arrival }
import ./disk
import ./layout { Layout, names_in }
import ./mirror { Mirror }
import ./release { IndexKind, Malformed, Release }

// APT refuses a larger one.
const max_index_bytes = 10_000_000

// Why the index in incoming/ isn't being waited for.
pub type Refusal =
  | lacking(kind: IndexKind, lack: Lack)
  // InRelease is absent, and what's there instead isn't published.
  | signed_apart
  | only_deeper(path: Text)
  | malformed(kind: IndexKind, reason: Text)
  | older_than_public(date: Moment)
  | older_than_withdrawn(date: Moment)
  | dated_ahead(date: Moment)

pub data Public { kind: IndexKind, contents: List<u8>, release: Release }

pub fn Public.as_arrival(self) -> Arrival {
  Arrival { kind: @kind, contents: @contents, at: Clock.now() }
}

pub fn read_public(layout: Layout, section: Str) -> Public? {
  for kind in IndexKind.all {
    path = layout.in_public("dists/{section}/{kind.file_name}")
    contents = io.read(path) catch io.Error { reason: :missing, .. } { continue }
    return Public { kind, release: release.parse(contents), contents }
  }

  none
}

// Returns the architectures that the public index leaves out. Its folder is its only record of
// that, since the two change in one step.
pub fn find_left_out(layout: Layout, section: Str, public: Release) -> List<Text> {
  architectures.left_out(public, list => {
    path = layout.in_public("dists/{section}/{list.name}")
    disk.yield_or_fail(path)

    // A list that was left out may have a name that no file can have.
    disk.has_size(path, list.size) catch io.Error { reason: :not_folder | :invalid, .. } { false }
  })
}

// Fails with a Refusal unless incoming/ has an index that could follow the public one.
pub fn read_incoming(mirror: Mirror, section: Str, public: Public?) -> (Arrival, Release) {
  kind = kind_to_read(mirror.layout, section)
  (contents, parsed) = read_settled(mirror, "dists/{section}/{kind.file_name}") catch e {
    match e {
      Lack(:absent) if kind is :signed => fail explain_absence(mirror.layout, section)
      Lack(lack) => fail Refusal.lacking(kind, lack)
      io.Error(error) => fail Refusal.lacking(kind, :unreadable("{error.reason}"))
      Malformed(flaw) => fail Refusal.malformed(kind, flaw.reason)
    }
  }

  // Visitors would refuse an index from the future, and it would make every later one look old.
  if parsed.date > Clock.now() { fail Refusal.dated_ahead(parsed.date) }
  if public is some(current) and parsed.date < current.release.date {
    fail Refusal.older_than_public(parsed.date)
  }

  (Arrival { kind, contents, at: Clock.now() }, parsed)
}

// Release and Release.gpg arrive separately, and only a key could tell whether they belong
// together. So a section that shows any sign of being signed is published by its InRelease alone.
pub fn is_section_signed(layout: Layout, section: Str) -> Bool {
  io.exists(layout.in_public("dists/{section}/InRelease"))
    or io.exists(layout.in_incoming("dists/{section}/InRelease"))
    or io.exists(layout.in_incoming("dists/{section}/Release.gpg"))
}

fn kind_to_read(layout: Layout, section: Str) -> IndexKind {
  names = names_in(layout.in_incoming("dists/{section}"))
  if names.has("Release") and not is_section_signed(layout, section) { :unsigned } else { :signed }
}

fn explain_absence(layout: Layout, section: Str) -> Refusal {
  found = names_in(layout.in_incoming("dists/{section}"))
  if found.has("Release") {
    if found.has("Release.gpg") { return :signed_apart }
  } else if find_deeper(layout, section) is some(path) {
    return :only_deeper(path)
  }

  :lacking(:signed, :absent)
}

// Returns an index that's in a folder below the section's, or behind a link there.
fn find_deeper(layout: Layout, section: Str) -> Text? {
  top = layout.in_incoming("dists/{section}")
  entries = io.walk(
    top,
    may_have_index,
    on_failure: (_, _) => {},
  ) catch io.Error { reason: :missing, .. } {
    return none
  }

  for entry in entries {
    if entry.stat.kind is not :folder | :link or not may_have_index(entry.name) { continue }
    for kind in IndexKind.all {
      path = "dists/{section}/{entry.name}/{kind.file_name}"

      // One that can't be read yet may be anything.
      contents = read_index(layout, path, settle_time: 0s) catch _ { continue }
      if release.has_digest_field(contents) { return path }
    }
  }

  none
}

// Copying tools hide their unfinished work behind a dot.
fn may_have_index(folder: Str) -> Bool {
  folder.split('/').all(part => part != "by-hash" and not part.starts_with("."))
}

fn read_index(layout: Layout, path: Str, settle_time: Duration) -> List<u8> {
  arrived = arrivals.find_settled(layout.incoming, path, none, settle_time)
  if arrived.version().size > max_index_bytes { fail Malformed { reason: "it's over 10 MB" } }
  arrived.read()
}

fn read_settled(mirror: Mirror, path: Str) -> (List<u8>, Release) {
  contents = read_index(mirror.layout, path, mirror.settle_time)
  parsed = release.parse(contents)
  if parsed.lists.is_empty() { fail Malformed { reason: release.names_no_files } }
  if parsed.stray is some(name) {
    fail Malformed { reason: "it names \"{name}\" without a matching row in its SHA256 field" }
  }

  (contents, parsed)
}

// An Arrival as work/ has it, where its kind is given by its file's name.
pub data SavedArrival { name: Text, contents: List<u8>, at: Moment }

pub fn SavedArrival.of(arrival: Arrival) -> SavedArrival {
  SavedArrival { name: arrival.kind.file_name, contents: arrival.contents, at: arrival.at }
}

pub fn SavedArrival.as_arrival(self) -> Arrival {
  kind: IndexKind = if @name == IndexKind.signed.file_name { :signed } else { :unsigned }
  Arrival { kind, contents: @contents, at: @at }
}

// `newest_public` is the latest date of any index that the section has had in public/.
pub data Waiting { arrivals: List<SavedArrival> = [], newest_public: Moment? = none }

Waiting is Bytes { is_saved = true }

pub fn save_waiting(layout: Layout, section: Str, waiting: Waiting) {
  io.make_folders(layout.work_of(section))
  io.save(layout.in_work(section, "waiting"), bytes.encode(waiting))
}

pub fn load_waiting(layout: Layout, section: Str) -> Waiting {
  path = layout.in_work(section, "waiting")
  saved = io.read(path) catch io.Error { reason: :missing, .. } { return Waiting {} }
  waiting = bytes.try_decode<Waiting>(saved) else {
    // The newest is still in incoming/, and public/ has the date unless the section is withdrawn.
    Log.line("{path.display()} is damaged, so the unfinished indexes in it are skipped")
    return Waiting {}
  }

  waiting
}
