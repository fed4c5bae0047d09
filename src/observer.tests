// Watches a mirror from outside, and works out from NOTES.md what it should show. It knows the
// editions that were sent, and uses none of the program's code.
import io
import time
import server/scenarios { Checkpoint, main_host, read_file }
import ./editions { Edition, File, Suite }
import ./upstream { date_of, download }

pub const grace = 1h

// One stay in public of one edition.
type Spell { edition: Edition, ended: Moment? = none }

// What a section should have in hand. Its lists are known by their contents.
type Backlog { waiting: List<Edition> = [], lists: Set<Text> = Set(), newest_version: Int = 0 }

pub type Observer {
  sent: Map<(Suite, Text), Edition> = Map(),
  // Those that are public or within their grace period.
  spells: List<Spell> = [],
  backlogs: Map<Suite, Backlog>,
  // The files that visitors may still ask for, with their contents.
  promised: Map<Text, Text> = Map(),
  // The files that a failed attempt may have left in public/, and when it failed.
  leftovers: Map<(Text, Text), Moment> = Map(),
  // The list that has each usual name, which may be from an earlier edition.
  lists: Map<Text, File> = Map(),
}

pub fn Observer.new() -> Observer {
  Observer { backlogs: Map.of(Suite.all, suite => (suite, Backlog {})) }
}

// Editions with one index have the same files, and count as one.
pub fn Observer.note_sent(edit self, edition: Edition) {
  _ = @sent.get_or_insert((edition.suite, edition.index()), edition)
}

// Whoever withdraws a section takes its lists away too.
pub fn Observer.note_withdrawn(edit self, suite: Suite) {
  @promised.retain((path, _) => not path.starts_with("dists/{suite.name}/"))
  @lists.retain((path, _) => not path.starts_with("dists/{suite.name}/"))
  @glance()
}

// An edition that relied on a retired package may find it swept at the last moment. Any of its
// files that are in public/ may then stay for a grace period, but nothing waits for them.
pub fn Observer.note_abandoned(edit self, since: Checkpoint) {
  for edition in Suite.all.flat_map(suite => @backlogs[suite].waiting) {
    notice =
      "\"{edition.suite.name}\": The index of {show_date(edition)} UTC couldn't be published: "
        + "one of its files changed at the last moment"
    if not since.was_logged(notice) { continue }

    for file in edition.files() {
      for path in file.lasting_paths() { @leftovers[(path, file.contents)] = Clock.now() }
    }
  }
}

// A power cut can bring back checked lists that had been thrown away, and those are still good.
pub fn Observer.note_power_loss(edit self) {
  for suite in Suite.all {
    kept = main_host().run_function(() => {
      folder: Path = "m/work/{suite.name}/lists"
      if not io.exists(folder) { return List<Text>() }
      io.list_names(folder)
        .filter(name => name != "draft")
        .map(name => io.read_text("{folder}/{name}"))
    })

    @backlogs[suite].lists.extend(kept)
  }
}

fn show_date(edition: Edition) -> Text {
  time.format(date_of(edition.version)).first_bytes(19).replace("T", " ")
}

fn Observer.edition_in(self, folder: Str, suite: Suite) -> Edition? {
  index = try read_file("m/{folder}/{suite.index_path()}")
  copy (@sent.get((suite, index)) else panic("{folder} has an index that wasn't sent"))
}

fn Observer.public(self, suite: Suite) -> Edition? {
  copy (try @spells.first_where(
    spell => spell.edition.suite == suite and spell.ended is none
  )).edition
}

// Notes which editions are public. It has to be called often enough to see each one.
pub fn Observer.glance(edit self) {
  for suite in Suite.all {
    found = @edition_in("public", suite)
    if found == @public(suite) { continue }
    for edit spell in @spells {
      if spell.edition.suite == suite and spell.ended is none { spell.ended = Clock.now() }
    }

    edition = found else continue
    expect edition.version >= @backlogs[suite].newest_version  // Rule 4.
    @backlogs[suite].newest_version = edition.version
    @end_grace_periods()

    // Rule 2. A list only loses its usual name to another, or at a publication once it's not
    // needed.
    var kept = copy @lists
    kept.retain((path, list) => not path.starts_with("dists/{suite.name}/") or @has_public(list))
    @lists = kept
    @spells.push(Spell { edition })
    for file in edition.files() {
      if file.is_list() { @lists[file.path] = file }
      expect download(file.path) == file.contents  // Rule 1.

      // Rule 5.
      for path in file.lasting_paths() {
        expect @promised.get_or_insert(path, file.contents) == file.contents
      }
    }
  }
}

fn Observer.end_grace_periods(edit self) {
  now = Clock.now()
  @spells.retain(spell => now - (spell.ended else now) < grace)
  files = @spells.flat_map(spell => spell.edition.files())
  listed = Set.of(files.flat_map(file => file.lasting_paths()))
  @promised.retain((path, _) => listed.has(path))
  @leftovers.retain((_, failed) => now - failed < grace)
}

fn Observer.is_left_over(self, path: Text, contents: Text) -> Bool {
  @leftovers.has((path, contents)) and download(path) == contents
}

// Whether public/ has the file where an index would look for it.
fn Observer.has_public(self, file: File) -> Bool {
  path = file.lasting_path()
  @promised.get(path) == file.contents or @is_left_over(path, file.contents)
}

// Checks everything, once the watcher has had time to do all that it can.
pub fn Observer.check(edit self) {
  @glance()
  @end_grace_periods()

  // Rules 1, 2 and 5, and that nothing stays for longer than it has to.
  var expected = copy @promised
  for (path, contents), _ in @leftovers {
    if @is_left_over(path, contents) { _ = expected.get_or_insert(path, contents) }
  }

  for path, list in @lists { expected[path] = list.contents }
  for edition in Suite.all.filter_map(suite => @public(suite)) {
    expected[edition.suite.index_path()] = edition.index()
    for file in edition.files() { expected[file.path] = file.contents }
  }

  expect public_files() == expected

  var delays = List<Text>()
  for suite in Suite.all {
    @update_backlog(suite)
    for edition in @backlogs[suite].waiting { delays.append(@explain_delay(edition)) }
  }

  expect @read_delays().sorted() == delays.sorted()  // Rule 6.
}

fn public_files() -> Map<Text, Text> {
  main_host().run_function(() => {
    entries = io.walk("m/public", _ => true)
    files = entries.filter(entry => entry.stat.kind is not :folder and entry.name != "status.html")
    Map.of(files, file => (file.name, io.read_text(file.path)))
  })
}

fn Observer.update_backlog(edit self, suite: Suite) {
  (incoming, public) = (@edition_in("incoming", suite), @public(suite))
  has_spells = @spells.any(spell => spell.edition.suite == suite)
  var backlog = if incoming is none and not has_spells { Backlog {} } else { @backlogs[suite] }
  if incoming is none and public is none { backlog.waiting.clear() }
  if incoming is some(arrived) {
    backlog.waiting.retain(edition => edition.version != arrived.version)
    backlog.waiting.push(arrived)
  }

  backlog.waiting.retain(edition => edition.version >= backlog.newest_version and edition != public)
  var needed = Set<Text>()
  for list in backlog.waiting.flat_map(edition => edition.files()) {
    if not list.is_list() or not backlog.knows_of(list) { continue }
    is_in_reach = read_file("m/incoming/{list.path}") == list.contents
      or @has_public(list)
      or (list.packed is some(packed) and backlog.lists.has(packed))
    if is_in_reach { backlog.lists.add(list.contents) }
    needed.add(list.contents)
  }

  backlog.lists = backlog.lists.intersection(needed)
  @backlogs[suite] = backlog
}

fn Backlog.knows_of(self, file: File) -> Bool { @lists.has(file.named_by else return true) }

// Returns what the status page should say of a waiting edition, in the form of `read_delays`.
fn Observer.explain_delay(self, edition: Edition) -> List<Text> {
  backlog = @backlogs[edition.suite]
  known = edition.files().filter(file => backlog.knows_of(file))
  lacks = known.filter_map(file => (copy file.path, try @lack_of(file, backlog)))
  expect not lacks.is_empty()  // Rule 3: it would be public by now, whatever else is waiting.

  heading = "{edition.suite.name}, {show_date(edition)}, {lacks.size} of its {known.size}"
  lacks.map(((path, reason)) => "{heading}: {path} is {reason}")
}

fn Observer.lack_of(self, file: File, backlog: Backlog) -> Text? {
  held = @spells.flat_map(spell => spell.edition.files()).filter(other => not other.is_list())
  if held.any(other => other.path == file.path and other.contents != file.contents) {
    return "needed at another size"
  }

  if backlog.lists.has(file.contents) or (not file.is_list() and @has_public(file)) { return none }

  arrived = read_file("m/incoming/{file.path}") else {
    return if file.packed is none { "not here yet" } else { "to be unpacked" }
  }

  if arrived.size != file.contents.size { return "not at the stated size" }
  if arrived == file.contents { return none }
  if file.is_list() { "here in another version" } else { "here with the wrong contents" }
}

const reasons: List<Text> = [
  "needed at another size",
  "not here yet",
  "to be unpacked",
  "not at the stated size",
  "here in another version",
  "here with the wrong contents",
]

fn between(text: Str, start: Str, end: Str) -> Str {
  (text.cut_text(start).1 else "").cut_text(end).0
}

// Returns each part of the page that begins with this tag.
fn parts_from(html: Str, tag: Str) -> List<Text> {
  html.split_text(tag).list()[1..].map(part => "{tag}{part}")
}

// Returns a line for each file that the status page says is lacking.
fn Observer.read_delays(self) -> List<Text> {
  page = download("status.html") else panic("there's no status page")
  expect not page.contains("It will be tried again")

  var delays = List<Text>()
  for section in parts_from(page, "<h2>") {
    for index in parts_from(section, "<h3>") {
      (name, date) = (between(section, "<h2>", "<"), between(index, "Index of ", " UTC"))
      heading = "{name}, {date}, {between(index, "It lacks ", " files")}"
      for group in parts_from(index, "<h4>") {
        delays.append(@read_group(group).map(lack => "{heading}: {lack}"))
      }
    }
  }

  delays
}

// Reads the files that are lacking for one reason.
fn Observer.read_group(self, group: Str) -> List<Text> {
  title = between(group, "<h4>", "<")
  paths = parts_from(group, "<code>").map(item => copy between(item, "<code>", "<"))
  expect title.starts_with("{paths.size} file")

  if title.cut_text("retired index of ").1 is some(rival) {
    spells = @spells.filter(spell => spell.edition.suite.name == rival)
    held = spells.flat_map(spell => spell.edition.files())
    expect paths.all(path => held.any(file => file.path == path))
  }

  reason = reasons.first_where(words => title.contains(words)) else panic("an odd reason: {title}")
  paths.map(path => "{path} is {reason}")
}
