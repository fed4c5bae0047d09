// Decides which architecture a list belongs to, and whether the mirror carries it.
import ./release { ListFile, Release }

// The architectures to carry. `all` is carried whether or not it's named.
pub type Choice = everything | only(names: Set<Text>)

// Reads a list such as "amd64,arm64,source".
pub fn parse_choice(text: Str) -> Choice? {
  names = text.split(',').list()
  if not names.all(is_name) { return none }
  :only(Set.of(names.map(name => copy name)))
}

fn is_name(text: Str) -> Bool {
  not text.is_empty() and text.bytes.all(c => c is 'a'..='z' | '0'..='9' | '-')
}

// A prefix comes before any shorter one that it begins with.
const prefixes: List<Text> = [
  "binary-",
  "installer-",
  "Contents-udeb-",
  "Contents-",
  "Components-",
  "CID-Index-",
  "Commands-",
]

// Returns none for a list that belongs to no architecture, such as a translation.
pub fn of_list(name: Str) -> Str? {
  var found: Str? = none
  for step in name.split('/') { found = of_step(step.cut('.').0) else found }
  found
}

fn of_step(step: Str) -> Str? {
  if step == "source" { return step }
  for prefix in prefixes {
    if step.strip_prefix(prefix) is some(name) and is_name(name) { return name }
  }

  none
}

// Returns those that an index has lists for, in order.
pub fn of_index(index: Release) -> List<Text> { left_out(index, _ => false) }

// Returns those of which some list isn't there, in order.
pub fn left_out<E>(index: Release, is_there: fn(ListFile) -> Bool fails E) -> List<Text> {
  var found = Set<Text>()
  for name, list in index.lists {
    architecture = of_list(name) else continue
    if not found.has(architecture) and not is_there(list) { found.add(architecture) }
  }

  found.keys().sorted()
}

pub fn Choice.has(self, architecture: Str) -> Bool {
  match self {
    :everything => true
    :only(names) => architecture == "all" or names.has(architecture)
  }
}

pub fn Choice.plus(self, others: [Text]) -> Choice {
  claim every name: Text { result.has(name) == (@has(name) or others.has(name)) }

  :only(names) = self else return :everything
  :only(Set.of(others).union(names))
}

// Whether a list that an index names is carried.
pub fn Choice.carries(self, list_name: Str) -> Bool { @has(of_list(list_name) else return true) }

// Whether an index with these architectures would lose all that visitors come to it for.
pub fn Choice.is_mistaken_for(self, present: [Text]) -> Bool {
  // A choice that passes never leaves such an index with nothing that it asked for.
  claim if not result and any name in present { name != "all" and name != "source" } {
    any name in present {
      if self is :only(names) { names.has(name) } else { true }
    }
  }

  // Nor does it cost the index every machine's packages, unless it asked for no machine's.
  claim if not result and self is :only(names) and has_machine(names.keys()) {
    not has_machine(present) or has_machine(present.filter(name => names.has(name)))
  }

  // No other choice is refused.
  claim if result {
    self is :only(names) and has_machine(present) and every name in present {
      not names.has(name) or (has_machine(names.keys()) and not has_machine([name]))
    }
  }

  :only(names) = self else return false
  machines = present.filter(is_machine)
  needed = if names.any(is_machine) { machines } else { present }
  not machines.is_empty() and not needed.any(name => names.has(name))
}

fn is_machine(architecture: Text) -> Bool { architecture is not "all" | "source" }

spec fn has_machine(names: [Text]) -> Bool {
  any name in names { name != "all" and name != "source" }
}
