// Finds a section's index in incoming/ and in public/, and keeps those that are waiting in between.
import bytes { Bytes }
import io
import ./arrivals { Lack }
import ./candidate { Arrival }
import ./layout { Layout, names_in }
import ./mirror { Mirror }
import ./release { Malformed, Release }

// APT refuses a larger one.
const max_index_bytes = 10_000_000

// Why the index in incoming/ isn't being waited for.
pub type Refusal =
  | lacking(name: Text, lack: Lack)
  | malformed(name: Text, reason: Text)
  | older_than_public(date: Moment)
  | older_than_withdrawn(date: Moment)
  | dated_ahead(date: Moment)

pub data Public { is_signed: Bool, release: Release }

pub fn read_public(layout: Layout, section: Str) -> Public? {
  for name in ["InRelease", "Release"] {
    path = layout.in_public("dists/{section}/{name}")
    contents = io.read(path) catch io.Error { reason: :missing, .. } { continue }
    return Public { is_signed: name == "InRelease", release: release.parse(contents) }
  }

  none
}

// Fails with a Refusal unless incoming/ has an index that could follow the public one.
pub fn read_incoming(mirror: Mirror, section: Str, public: Public?) -> (Arrival, Release) {
  name = index_name(mirror.layout, section, public)
  (contents, parsed) = read_settled(mirror, "dists/{section}/{name}") catch e {
    match e {
      Lack(lack) => fail Refusal.lacking(name, lack)
      io.Error(error) => fail Refusal.lacking(name, :unreadable("{error.reason}"))
      Malformed(flaw) => fail Refusal.malformed(name, flaw.reason)
    }
  }

  // Visitors would refuse an index from the future, and it would make every later one look old.
  if parsed.date > Clock.now() { fail Refusal.dated_ahead(parsed.date) }
  if public is some(current) and parsed.date < current.release.date {
    fail Refusal.older_than_public(parsed.date)
  }

  (Arrival { name, contents, at: Clock.now() }, parsed)
}

// Release and Release.gpg arrive separately, and only a key could tell whether they belong
// together. So a section that shows any sign of being signed is published by its InRelease alone.
fn index_name(layout: Layout, section: Str, public: Public?) -> Text {
  names = names_in(layout.in_incoming("dists/{section}"))
  is_signed = public?.is_signed == true or names.has("InRelease") or names.has("Release.gpg")
  if names.has("Release") and not is_signed { "Release" } else { "InRelease" }
}

fn read_settled(mirror: Mirror, path: Str) -> (List<u8>, Release) {
  arrived = arrivals.find_settled(mirror.layout.incoming, path, none, mirror.settle_time)
  if arrived.version().size > max_index_bytes { fail Malformed { reason: "it's over 10 MB" } }
  contents = arrived.read()
  parsed = release.parse(contents)
  if parsed.lists.is_empty() { fail Malformed { reason: release.names_no_files } }
  if parsed.stray is some(name) {
    fail Malformed { reason: "it names \"{name}\" without a matching row in its SHA256 field" }
  }

  (contents, parsed)
}

// `newest_public` is the latest date of any index that the section has had in public/.
pub data Waiting { arrivals: List<Arrival> = [], newest_public: Moment? = none }

Waiting is Bytes { is_saved = true }

pub fn save_waiting(layout: Layout, section: Str, waiting: Waiting) {
  io.make_folders(layout.work_of(section))
  io.save(layout.in_work(section, "waiting"), bytes.encode(waiting))
}

pub fn load_waiting(layout: Layout, section: Str) -> Waiting {
  path = layout.in_work(section, "waiting")
  saved = io.read(path) catch io.Error { reason: :missing, .. } { return Waiting {} }
  waiting = bytes.try_decode<Waiting>(saved) else {
    // The newest is still in incoming/, and public/ has the date unless the section is withdrawn.
    Log.line("{path.display()} is damaged, so the unfinished indexes in it are skipped")
    return Waiting {}
  }

  waiting
}
