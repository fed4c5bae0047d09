// Explains in words what a section or an extra is waiting for.
import markup
import time
import ./architectures { Choice }
import ./arrivals { Lack }
import ./candidate { Candidate, Flaw }
import ./extras { Delay }
import ./indexes { Refusal }
import ./layout { Layout }
import ./ledger { Summary }
import ./mirror { Mirror }
import ./section { Section }
import ./shortfalls { Shortfall, explain_lack }

pub table Standing | label: Str {
  current          | "Up to date"
  working          | "Working"
  waiting          | "Waiting"
  stuck            | "Needs attention"
}

pub data Report { standing: Standing, public_date: Moment? = none, details: List<Detail> = [] }

pub type Detail =
  | remark(Html)
  | absence(Html)  // it says that the incoming index isn't here
  | unfinished(heading: Html, Shortfall)

// Returns the details for while the next pass is under way. That may have found any file, so these
// call none absent.
pub fn Report.details_while_working(self) -> List<Detail> {
  @details.filter_map(detail => match detail {
    :remark(_) => copy detail
    :absence(_) => none
    :unfinished(heading, shortfall) => Detail.unfinished(heading, shortfall.without_absences())
  })
}

pub fn show_details(details: [Detail]) -> Html {
  Html.join(details.map(detail => match detail {
    :remark(paragraph) | :absence(paragraph) => copy paragraph
    :unfinished(heading, shortfall) => "{heading}\n{shortfall.show()}"
  }))
}

pub fn show_time(moment: Moment) -> Text {
  "{time.format(moment).first_bytes(19).replace("T", " ")} UTC"
}

pub fn of_failure(layout: Layout, trouble: Str) -> Report {
  Report { standing: :stuck, details: [:remark(show_trouble(layout, trouble))] }
}

pub fn of_section(mirror: Mirror, section: Section, holds: [Summary]) -> Report {
  Report {
    standing: standing_of(section),
    public_date: section.public?.release.date,
    details: details_of(mirror, section, holds),
  }
}

fn details_of(mirror: Mirror, section: Section, holds: [Summary]) -> List<Detail> {
  var details = section.troubles.map(trouble => Detail.remark(show_trouble(mirror.layout, trouble)))
  if show_architectures(section, mirror.choice) is some(text) { details.push(:remark(text)) }
  if section.refusal is some(refusal) {
    text: Html = "<p>{explain_refusal(refusal)}</p>"
    details.push(if calls_index_absent(refusal) { :absence(text) } else { :remark(text) })
  }

  for _, waiting in reverse section.waiting {
    state: Html = "<span class='quiet'>arrived {show_time(waiting.arrival.at)}</span>"
    details.push(describe_candidate(waiting, state))
  }

  if section.gain is some(gain) {
    added = section.left_out.filter(name => gain.choice.has(name))
    details.push(describe_candidate(gain, "is public, and waiting to gain {in_words(added)}"))
  }

  for held in holds {
    if held.expires is some(expires) and held.file_count > 0 {
      details.push(:remark("""
        <p class="quiet">Keeping {held.file_count.with_noun("file", "files")} of a retired index until {show_time(expires)}.</p>
        """))
    }
  }

  details
}

fn describe_candidate(waiting: Candidate, state: Html) -> Detail {
  heading: Html = "<h3>Index of {show_time(waiting.release.date)} {state}</h3>"
  if waiting.flaw is some(flaw) {
    return :remark("{heading}<p class='stuck'>{explain_flaw(waiting, flaw)}</p>")
  }

  unsigned: Html = if waiting.lacks_signature {
    "<p>It's unsigned, and a section that's signed is only published by an InRelease.</p>"
  } else {
    ""
  }

  :unfinished("{heading}{unsigned}", Shortfall.of(waiting))
}

fn calls_index_absent(refusal: Refusal) -> Bool {
  refusal is :lacking(_, :absent) | :signed_apart | :only_deeper(_)
}

// A section is stuck if more copying is unlikely to help.
fn standing_of(section: Section) -> Standing {
  if not section.troubles.is_empty() or section.refusal is some(:malformed(_, _)) { return :stuck }
  candidates = section.candidates()
  newest = candidates.last() else {
    return if section.refusal is none and section.public is not none { :current } else { :waiting }
  }

  if newest.flaw is not none or newest.has_lack(needs_attention) { :stuck } else { :waiting }
}

fn needs_attention(lack: Lack) -> Bool {
  lack is :not_a_file | :packed_differently | :disputed(_) | :unreadable(_)
}

fn show_trouble(layout: Layout, trouble: Str) -> Html {
  "<p class='stuck'>{layout.shorten_paths(trouble)}. It will be tried again.</p>"
}

// Returns none unless there's a public index, with lists for some architecture.
fn show_architectures(section: Section, choice: Choice) -> Html? {
  carried = section.carried()
  if carried.is_empty() and section.left_out.is_empty() { return none }

  var text = "The public index carries {in_words(carried)}"
  if not section.left_out.is_empty() { text.add(", and leaves out {in_words(section.left_out)}") }
  dropped = carried.filter(name => not choice.has(name))
  if not dropped.is_empty() {
    text.add(". Of those it carries, {in_words(dropped)} will go with the next index")
  }

  "<p>{text}.</p>"
}

fn explain_refusal(refusal: Refusal) -> Text {
  match refusal {
    :lacking(kind, lack) => "The incoming {kind.file_name} file is {explain_lack(lack)}."
    :signed_apart => "{explain_refusal(:lacking(:signed, :absent))} "
      + "A section that's signed by Release.gpg alone isn't published."
    :only_deeper(path) => "{explain_refusal(:lacking(:signed, :absent))} "
      + "An index in a deeper folder isn't published, and {path} is one."
    :malformed(kind, reason) => "The incoming {kind.file_name} file can't be used: {reason}."
    :older_than_public(date) =>
      "The incoming index, of {show_time(date)}, is older than the public one, so it's skipped."
    :older_than_withdrawn(date) => "The incoming index, of {show_time(date)}, is older than one that was withdrawn, so it's skipped."
    :dated_ahead(date) =>
      "The incoming index is dated {show_time(date)}, so it waits until then. Is the clock right?"
  }
}

fn explain_flaw(waiting: Candidate, flaw: Flaw) -> Html {
  match flaw {
    :malformed(reason) if waiting.is_gain =>
      "That can't be done: {reason}. A newer index has to mend that."
    :malformed(reason) => "It can't be published: {reason}. A newer index has to mend that."
    :none_chosen => explain_mistaken_choice(waiting)
  }
}

fn explain_mistaken_choice(waiting: Candidate) -> Html {
  present = architectures.of_index(waiting.release)
  is_any_named = waiting.choice is :only(names) and present.any(name => names.has(name))
  verdict: Html = if waiting.is_gain { "That can't be done" } else { "It can't be published" }
  caveat = if is_any_named { " with this choice: apart from all and source," } else { ":" }
  "{verdict}{caveat} none of its architectures was chosen. It has {in_words(present)}."
}

// Returns a phrase such as "amd64, arm64 and source".
fn in_words(names: [Text]) -> Text {
  if names.size < 2 { return names.first() else "no architecture" }
  "{names[..names.size - 1].join(", ")} and {names[names.size - 1]}"
}

pub fn show_extras(layout: Layout, delays: Map<Text, Delay>) -> Html {
  if delays.is_empty() { return "" }

  var items = List<Html>()
  for name in delays.keys().sorted() {
    items.push("<li><code>{name}</code> {explain_delay(layout, delays[name])}.</li>\n")
  }

  "<h2>Extra files</h2>\n<ul>\n{items}</ul>\n"
}

fn explain_delay(layout: Layout, delay: Delay) -> Text {
  match delay {
    :lacking(lack) => "is {explain_lack(lack)}"
    :held_as_package =>
      "is left as it is while a public or recently retired index needs it as a package"
    :copying => "is being copied"
    :failed(reason) => "couldn't be updated: {layout.shorten_paths(reason)}. It will be tried again"
  }
}
