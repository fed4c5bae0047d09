// Where things are, below the mirror's top folder:
//
//     incoming/              filled by the copying tool, and only read here
//     public/                what visitors see
//     work/SECTION/waiting   the indexes that have arrived and aren't public yet
//     work/SECTION/lists/    checked copies of their lists, named by digest
//     work/SECTION/holds/    the section's part of the ledger, with a file for each hold
//     work/SECTION/scratch/  files and folders that are being put together
//     work/.extras/paths     every path that has been listed as an extra
//     work/.extras/scratch/  copies of extras that aren't public yet
import io
import system
import ./names

pub type Layout { pub readonly incoming: Path, pub readonly public: Path, pub readonly work: Path }

pub fn Layout.new(top: Path) -> Layout {
  Layout { incoming: "{top}/incoming", public: "{top}/public", work: "{top}/work" }
}

pub fn Layout.in_incoming(self, name: Str) -> Path { below(@incoming, name) }

pub fn Layout.in_public(self, name: Str) -> Path {
  claim system.is_joined_inside(result.bytes, @public.bytes, name)

  below(@public, name)
}

pub fn Layout.public_folder_of(self, section: Str) -> Path { @in_public("dists/{section}") }

pub fn Layout.work_of(self, section: Str) -> Path {
  claim @is_in_work(result)

  below(@work, section)
}

pub fn Layout.in_work(self, section: Str, name: Str) -> Path {
  claim @is_in_work(result)

  below(@work, "{section}/{name}")
}

// Every call fails on the invalid path, so that does no harm either.
pub spec fn Layout.is_in_work(self, path: Path) -> Bool {
  opaque
  (top, steps) = (system.components_of(@work.bytes), system.components_of(path.bytes))
  path.bytes == "\0"
    or (top.is_prefix_of(steps) and every step in steps[top.size..] { step != ".." })
}

// Rewrites a failure's paths to begin below the mirror's folder, so that visitors can be shown it.
pub fn Layout.shorten_paths(self, failure: Str) -> Text {
  top = copy @work.display().trim_suffix("work")

  // An io.Error quotes its path. An unpacker repeats its argument, which is a file in work/.
  quoted = copy "{quoted_line(top)}".trim_suffix("\"")
  argument = if top.starts_with("/") or top.starts_with("./") { top } else { "./{top}" }
  failure.replace(quoted, "\"").replace(" {argument}work/", " work/")
}

// No link on the way can lead out of `folder`.
pub fn below(folder: Path, name: Str) -> Path {
  folder.inside(name) else panic("names are checked as they're read")
}

pub fn Layout.has_incoming_section(self, section: Str) -> Bool { @incoming_sections().has(section) }

pub fn Layout.incoming_sections(self) -> List<Text> { sections_in(@in_incoming("dists")) }
pub fn Layout.public_sections(self) -> List<Text> { sections_in(@in_public("dists")) }
pub fn Layout.working_sections(self) -> List<Text> { sections_in(@work) }

// A section may be a link to another, as Debian's dists/stable is. Copying tools hide their
// unfinished work behind a dot.
fn sections_in(folder: Path) -> List<Text> {
  entries = io.list(folder) catch io.Error { reason: :missing, .. } { return [] }
  entries
    .filter(entry => entry.stat.kind is :folder | :link)
    .map(entry => entry.name)
    .filter(name => not name.starts_with(".") and names.is_plain(name))
}

// Lists a folder that may not have been made yet.
pub fn names_in(folder: Path) -> List<Text> {
  io.list_names(folder) catch io.Error { reason: :missing, .. } { [] }
}
