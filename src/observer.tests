// Watches a mirror from outside, and works out from NOTES.md what it should show. It knows the
// editions that were sent, and uses none of the program's code.
import io
import time
import server/scenarios { Checkpoint, main_host, read_file }
import ./editions { Architecture, Edition, File, Suite }
import ./harness { grace }
import ./upstream { date_of, download }

// An edition, with the architectures that it carries or is to carry.
type Selection { edition: Edition, carried: Set<Architecture> }

fn Selection.files(self) -> List<File> {
  @edition.files().filter(file => @carried.has(file.architecture))
}

// One stay in public of one edition, with one set of architectures.
type Spell { shown: Selection, ended: Moment? = none }

// What a section should have in hand. Its lists are known by their contents.
type Backlog { waiting: List<Edition> = [], lists: Set<Text> = Set(), newest_version: Int = 0 }

pub type Observer {
  chosen: Set<Architecture> = Set.of(Architecture.all),
  // Whether the choice also names an architecture that no edition has.
  has_typo: Bool = false,
  sent: Map<(Suite, Text), Edition> = Map(),
  // Those that are public or within their grace period.
  spells: List<Spell> = [],
  backlogs: Map<Suite, Backlog>,
  // The files that visitors may still ask for, with their contents.
  promised: Map<Text, Text> = Map(),
  // The files that a failed attempt may have left in public/, and when it failed.
  leftovers: Map<(Text, Text), Moment> = Map(),
  // The list that has each usual name, which may be from an earlier edition.
  lists: Map<Text, File> = Map(),
}

pub fn Observer.new() -> Observer {
  Observer { backlogs: Map.of(Suite.all, suite => (suite, Backlog {})) }
}

// Editions with one index have the same files, and count as one.
pub fn Observer.note_sent(edit self, edition: Edition) {
  _ = @sent.get_or_insert((edition.suite, edition.index()), edition)
}

pub fn Observer.note_choice(edit self, chosen: [Architecture], has_typo: Bool) {
  (@chosen, @has_typo) = (Set.of(chosen), has_typo)
}

fn Observer.is_mistaken(self, selection: Selection) -> Bool {
  @has_typo and selection.carried.all(architecture => architecture is :source)
}

// Whoever withdraws a section takes its lists away too.
pub fn Observer.note_withdrawn(edit self, suite: Suite) {
  @promised.retain((path, _) => not path.starts_with("dists/{suite.name}/"))
  @lists.retain((path, _) => not path.starts_with("dists/{suite.name}/"))
  @glance()
}

// An edition that relied on a retired package may find it swept at the last moment. Any of its
// files that are in public/ may then stay for a grace period, but nothing waits for them.
pub fn Observer.note_abandoned(edit self, since: Checkpoint) {
  for wanted in Suite.all.flat_map(suite => @wanted(suite)) {
    edition = wanted.edition
    how = if edition == @public(edition.suite)?.edition { " with more architectures" } else { "" }
    notice =
      "\"{edition.suite.name}\": The index of {show_date(edition)} UTC couldn't be published{how}: "
        + "one of its files changed at the last moment"
    if not since.was_logged(notice) { continue }

    for file in wanted.files() {
      for path in file.lasting_paths() { @leftovers[(path, file.contents)] = Clock.now() }
    }
  }
}

// A power cut can bring back checked lists that had been thrown away, and those are still good.
pub fn Observer.note_power_loss(edit self) {
  for suite in Suite.all {
    kept = main_host().run_function(() => {
      folder: Path = "m/work/{suite.name}/lists"
      if not io.exists(folder) { return List<Text>() }
      io.list_names(folder)
        .filter(name => name != "draft")
        .map(name => io.read_text("{folder}/{name}"))
    })

    @backlogs[suite].lists.extend(kept)
  }
}

fn show_date(edition: Edition) -> Text {
  time.format(date_of(edition.version)).first_bytes(19).replace("T", " ")
}

fn Observer.edition_in(self, folder: Str, suite: Suite) -> Edition? {
  index = try read_file("m/{folder}/{suite.index_path()}")
  copy (@sent.get((suite, index)) else panic("{folder} has an index that wasn't sent"))
}

fn Observer.public(self, suite: Suite) -> Selection? {
  copy (try @spells.first_where(
    spell => spell.shown.edition.suite == suite and spell.ended is none
  )).shown
}

// An architecture counts as carried if any of its lists has its usual name.
fn Observer.look_at_public(self, suite: Suite) -> Selection? {
  edition = try @edition_in("public", suite)
  lists = edition.files().filter(file => file.is_list() and download(file.path) is not none)
  Selection { edition, carried: Set.of(lists.map(list => list.architecture)) }
}

// Returns what a section should be waiting to publish, including any gain.
fn Observer.wanted(self, suite: Suite) -> List<Selection> {
  var wanted = @backlogs[suite].waiting.map(edition => Selection { edition, carried: @chosen })
  if @public(suite) is some(public) and not public.carried.has_all(@chosen) {
    wanted.push(Selection { ..public, carried: public.carried.union(@chosen) })
  }

  wanted
}

// Notes which editions are public. It has to be called often enough to see each one.
pub fn Observer.glance(edit self) {
  for suite in Suite.all {
    (earlier, found) = (@public(suite), @look_at_public(suite))
    if found == earlier { continue }
    for edit spell in @spells {
      if spell.shown.edition.suite == suite and spell.ended is none { spell.ended = Clock.now() }
    }

    shown = found else continue
    edition = shown.edition

    // Rule 10, that added architectures appear together, and that a mistaken choice shows nothing.
    had = if earlier is some(last) and last.edition == edition { last.carried } else { Set() }
    expect shown.carried == had.union(@chosen) and not @is_mistaken(shown)
    expect edition.version >= @backlogs[suite].newest_version  // Rule 4.
    @backlogs[suite].newest_version = edition.version
    @end_grace_periods()

    // Rule 2. A list only loses its usual name to another, with its architecture, or at a
    // publication once it's not needed.
    var kept = copy @lists
    kept.retain(
      (path, list) => not path.starts_with("dists/{suite.name}/")
        or (@has_public(list) and shown.carried.has(list.architecture))
    )
    @lists = kept
    @spells.push(Spell { shown })
    for file in shown.files() {
      if file.is_list() { @lists[file.path] = file }
      expect download(file.path) == file.contents  // Rules 1 and 9.

      // Rule 5.
      for path in file.lasting_paths() {
        expect @promised.get_or_insert(path, file.contents) == file.contents
      }
    }
  }
}

fn Observer.end_grace_periods(edit self) {
  now = Clock.now()
  @spells.retain(spell => now - (spell.ended else now) < grace)
  files = @spells.flat_map(spell => spell.shown.files())
  listed = Set.of(files.flat_map(file => file.lasting_paths()))
  @promised.retain((path, _) => listed.has(path))
  @leftovers.retain((_, failed) => now - failed < grace)
}

fn Observer.is_left_over(self, path: Text, contents: Text) -> Bool {
  @leftovers.has((path, contents)) and download(path) == contents
}

// Whether public/ has the file where an index would look for it.
fn Observer.has_public(self, file: File) -> Bool {
  path = file.lasting_path()
  @promised.get(path) == file.contents or @is_left_over(path, file.contents)
}

// Checks everything, once the watcher has had time to do all that it can.
pub fn Observer.check(edit self) {
  @glance()
  @end_grace_periods()

  // Rules 1, 2 and 5, and that nothing stays for longer than it has to.
  var expected = copy @promised
  for (path, contents), _ in @leftovers {
    if @is_left_over(path, contents) { _ = expected.get_or_insert(path, contents) }
  }

  for path, list in @lists { expected[path] = list.contents }
  for shown in Suite.all.filter_map(suite => @public(suite)) {
    expected[shown.edition.suite.index_path()] = shown.edition.index()
    for file in shown.files() { expected[file.path] = file.contents }
  }

  expect public_files() == expected

  var delays = List<Text>()
  for suite in Suite.all {
    @update_backlog(suite)
    @check_architectures(suite)
    for wanted in @wanted(suite) {
      if not @is_mistaken(wanted) { delays.append(@explain_delay(wanted)) }
    }
  }

  expect @read_delays().sorted() == delays.sorted()  // Rule 6.
}

// Checks what the status page says of a section's architectures.
fn Observer.check_architectures(self, suite: Suite) {
  page = download("status.html") else panic("there's no status page")
  text = between(page, "<h2>{suite.name}</h2>", "<h2>")
  held_up = @wanted(suite).count(wanted => @is_mistaken(wanted))
  expect text.count("none of its architectures was chosen. It has amd64, arm64 and source.")
    == held_up

  carried = @public(suite)?.carried else Set()
  left_out = if carried.is_empty() { Set() } else { Set.of(Architecture.all).difference(carried) }
  expect named_in(between(text, "index carries ", ".").cut_text("leaves out").0) == carried
  expect named_in(between(text, "leaves out ", ".")) == left_out
  expect named_in(between(text, "it carries, ", " will go")) == carried.difference(@chosen)
  expect named_in(between(text, "waiting to gain ", "<")) == left_out.intersection(@chosen)
  if left_out.has_any(@chosen) {
    expect not between(page, "<td>{suite.name}</td>", "</tr>").contains("Up to date")
  }
}

fn named_in(phrase: Str) -> Set<Architecture> {
  Set.of(Architecture.all.filter(architecture => phrase.contains(architecture.name)))
}

fn public_files() -> Map<Text, Text> {
  main_host().run_function(() => {
    entries = io.walk("m/public", _ => true)
    files = entries.filter(entry => entry.stat.kind is not :folder and entry.name != "status.html")
    Map.of(files, file => (file.name, io.read_text(file.path)))
  })
}

fn Observer.update_backlog(edit self, suite: Suite) {
  (incoming, public) = (@edition_in("incoming", suite), @public(suite)?.edition)
  has_spells = @spells.any(spell => spell.shown.edition.suite == suite)
  var backlog = if incoming is none and not has_spells { Backlog {} } else { @backlogs[suite] }
  if incoming is none and public is none { backlog.waiting.clear() }
  if incoming is some(arrived) {
    backlog.waiting.retain(edition => edition.version != arrived.version)
    backlog.waiting.push(arrived)
  }

  backlog.waiting.retain(edition => edition.version >= backlog.newest_version and edition != public)
  @backlogs[suite] = backlog

  // A list that was gathered under an earlier choice is kept, if a waiting index names it.
  wanted = @wanted(suite)
  rows =
    wanted.flat_map(selection => selection.edition.files()).filter(file => file.named_by is none)
  var needed = Set.of(rows.map(list => list.contents))
  usable = wanted.filter(selection => not @is_mistaken(selection))
  for list in usable.flat_map(selection => selection.files()) {
    if not list.is_list() or not backlog.knows_of(list) { continue }
    is_in_reach = read_file("m/incoming/{list.path}") == list.contents
      or @has_public(list)
      or (list.packed is some(packed) and backlog.lists.has(packed))
    if is_in_reach { backlog.lists.add(list.contents) }
    needed.add(list.contents)
  }

  backlog.lists = backlog.lists.intersection(needed)
  @backlogs[suite] = backlog
}

fn Backlog.knows_of(self, file: File) -> Bool { @lists.has(file.named_by else return true) }

// Returns what the status page should say of a waiting edition, in the form of `read_delays`.
fn Observer.explain_delay(self, wanted: Selection) -> List<Text> {
  edition = wanted.edition
  backlog = @backlogs[edition.suite]
  known = wanted.files().filter(file => backlog.knows_of(file))
  lacks = known.filter_map(file => (copy file.path, try @lack_of(file, backlog)))
  expect not lacks.is_empty()  // Rule 3: it would be public by now, whatever else is waiting.

  heading = "{edition.suite.name}, {show_date(edition)}, {lacks.size} of its {known.size}"
  lacks.map(((path, reason)) => "{heading}: {path} is {reason}")
}

fn Observer.lack_of(self, file: File, backlog: Backlog) -> Text? {
  held = @spells.flat_map(spell => spell.shown.files()).filter(other => not other.is_list())
  if held.any(other => other.path == file.path and other.contents != file.contents) {
    return "needed at another size"
  }

  if backlog.lists.has(file.contents) or (not file.is_list() and @has_public(file)) { return none }

  arrived = read_file("m/incoming/{file.path}") else {
    return if file.packed is none { "not here yet" } else { "to be unpacked" }
  }

  if arrived.size != file.contents.size { return "not at the stated size" }
  if arrived == file.contents { return none }
  if file.is_list() { "here in another version" } else { "here with the wrong contents" }
}

const reasons: List<Text> = [
  "needed at another size",
  "not here yet",
  "to be unpacked",
  "not at the stated size",
  "here in another version",
  "here with the wrong contents",
]

fn between(text: Str, start: Str, end: Str) -> Str {
  (text.cut_text(start).1 else "").cut_text(end).0
}

// Returns each part of the page that begins with this tag.
fn parts_from(html: Str, tag: Str) -> List<Text> {
  html.split_text(tag).list()[1..].map(part => "{tag}{part}")
}

// Returns a line for each file that the status page says is lacking.
fn Observer.read_delays(self) -> List<Text> {
  page = download("status.html") else panic("there's no status page")
  expect not page.contains("It will be tried again")

  var delays = List<Text>()
  for section in parts_from(page, "<h2>") {
    for index in parts_from(section, "<h3>") {
      (name, date) = (between(section, "<h2>", "<"), between(index, "Index of ", " UTC"))
      heading = "{name}, {date}, {between(index, "It lacks ", " file")}"
      for group in parts_from(index, "<h4>") {
        delays.append(@read_group(group).map(lack => "{heading}: {lack}"))
      }
    }
  }

  delays
}

// Reads the files that are lacking for one reason.
fn Observer.read_group(self, group: Str) -> List<Text> {
  title = between(group, "<h4>", "<")
  paths = parts_from(group, "<code>").map(item => copy between(item, "<code>", "<"))
  expect title.starts_with("{paths.size} file")

  if title.cut_text("retired index of ").1 is some(rival) {
    spells = @spells.filter(spell => spell.shown.edition.suite.name == rival)
    held = spells.flat_map(spell => spell.shown.files())
    expect paths.all(path => held.any(file => file.path == path))
  }

  reason = reasons.first_where(words => title.contains(words)) else panic("an odd reason: {title}")
  paths.map(path => "{path} is {reason}")
}
