// Counts the files that a waiting index lacks by their reasons, and shows that on the status page.
import markup
import ./arrivals { Lack }
import ./candidate { Candidate }

// A first import lacks hundreds of thousands of files. They're all counted, by reason.
const names_for_each_reason = 25

pub type Shortfall {
  total: Int,
  lacks_lists: Bool,
  lacking: Int = 0,
  // By their reasons in words, since lacks that read the same share a heading.
  groups: Map<Text, Group> = Map(),
}

// The files that are lacking for one reason. `lack` is that of the first.
type Group { lack: Lack, count: Int = 0, examples: List<Example> = [] }

// `position` is the file's place among all those that are lacking.
type Example { position: Int, item: Html }

pub fn Shortfall.of(waiting: Candidate) -> Shortfall {
  var shortfall = Shortfall {
    total: waiting.lists.size + waiting.packages.size,
    lacks_lists: not waiting.lacking_lists.is_empty(),
  }

  for name, lack in waiting.lacking_lists {
    shortfall.add("dists/{waiting.section}/{name}", waiting.lists[name].size, lack)
  }

  for path, lack in waiting.lacking_packages {
    shortfall.add(path, waiting.packages[path].size, lack)
  }

  shortfall
}

fn Shortfall.add(edit self, path: Str, size: Size, lack: Lack) {
  @lacking += 1
  edit group = @groups.get_or_insert_by(explain_lack(lack), () => Group { lack })
  group.count += 1
  if group.examples.size == names_for_each_reason { return }

  found = if lack is :wrong_size(bytes) { "{bytes.with_commas()} of " } else { "" }
  item: Html =
    "<li><code>{path}</code> <span class='quiet'>{found}{size.with_commas()} bytes</span></li>"
  group.examples.push(Example { position: @lacking, item })
}

// Counts as unchecked each file whose reason says that something isn't here.
pub fn Shortfall.without_absences(self) -> Shortfall {
  var groups = Map<Text, Group>()
  for _, group in @groups {
    is_absence = group.lack is :absent | :still_packed | :packed_differently
    lack = if is_absence { Lack.unchecked } else { group.lack }
    groups.get_or_insert(explain_lack(lack), Group { lack }).absorb(group)
  }

  Shortfall { ..self, groups }
}

fn Group.absorb(edit self, other: Group) {
  @count += other.count
  @examples.extend(other.examples)
  @examples.sort_by(example => example.position)
  @examples.truncate(names_for_each_reason)
}

pub fn Shortfall.show(self) -> Html {
  is_unsure = @groups.any((_, group) => group.lack is :unchecked)
  (lacks, missing) = if is_unsure { ("may lack", "unread") } else { ("lacks", "missing") }
  caveat = if @lacks_lists { " The {missing} lists may name more." } else { "" }

  """
    <p><progress value="{@total - @lacking}" max="{@total}"></progress> It {lacks} {@lacking.with_commas()} of its {@total.with_noun("file", "files")}.{caveat}</p>
    {@groups.map((reason, group) => show_group(reason, group))}
    """
}

fn show_group(reason: Str, group: Group) -> Html {
  items = group.examples.map(example => example.item)
  unnamed = group.count - items.size
  more: Html = if unnamed > 0 {
    "<li class='quiet'>and {unnamed.with_commas()} more</li>"
  } else {
    ""
  }

  "<h4>{group.count.with_noun("file is", "files are")} {reason}</h4><ul>{items}{more}</ul>\n"
}

pub fn explain_lack(lack: Lack) -> Text {
  match lack {
    :unchecked => "unchecked"
    :absent => "not here yet"
    :not_a_file => "here as a folder or a special file"
    :wrong_size(_) => "not at the stated size"
    :being_written => "still being written"
    :settling => "just in, and settling"
    :another_version => "here in another version than the index names"
    :wrong_contents => "here with the wrong contents"
    :still_packed => "to be unpacked from a compressed form that isn't here yet"
    :packed_but_unusable => "to be unpacked from a compressed form that can't be used yet"
    :packed_differently => "not here, and not what the compressed forms unpack to"
    :disputed(rival) =>
      "needed at another size by a public or recently retired index of {rival.section}"
    :contested => "needed with other contents by an index that's being published"
    :unreadable(reason) => "unreadable ({reason})"
  }
}
