fn at(hours: Int) -> Moment { Moment.epoch() + 1h * hours }
fn index(section: Str, digest: Str) -> IndexId { IndexId { section, digest } }

test "a file is kept until the last index that listed it has been retired for the grace period" {
  var ledger = Ledger.new(10h, Map())
  (first, second, other) = (index("a", "1"), index("a", "2"), index("b", "1"))
  expect ledger.hold(first, Map.of_pairs([("old", 1), ("shared", 2), ("kept", 3)]), at(0))
  expect ledger.hold(other, Map.of_pairs([("shared", 2)]), at(0))
  expect ledger.hold(second, Map.of_pairs([("kept", 3)]), at(1))
  ledger.retire(first, second, at(1))
  ledger.retire(other, none, at(5))

  expect ledger.holds[first].files.keys() == ["old", "shared"]
  expect not ledger.may_remove("old", at(11) - 1ms) and ledger.may_remove("old", at(11))
  expect not ledger.may_remove("shared", at(14)) and ledger.may_remove("shared", at(15))
  expect not ledger.may_remove("kept", at(100_000))
}

test "a name can't change its size until the grace period is over" {
  var ledger = Ledger.new(10h, Map())
  (first, second) = (index("a", "1"), index("b", "1"))
  expect ledger.hold(first, Map.of_pairs([("x", 1)]), at(0))
  ledger.retire(first, none, at(0))
  expect ledger.rival("x", 2, at(9)) == first and ledger.rival("x", 1, at(9)) is none
  expect not ledger.hold(second, Map.of_pairs([("x", 2)]), at(9))
  expect ledger.hold(second, Map.of_pairs([("x", 2)]), at(10))
}

test "a clock that's set back frees nothing" {
  var ledger = Ledger.new(10h, Map())
  expect ledger.hold(index("a", "1"), Map.of_pairs([("x", 1)]), at(100))
  ledger.retire(index("a", "1"), none, at(100))
  expect not ledger.may_remove("x", at(0))
}

type Choice = Int where 0 <= it <= 7
type Step = publish(is_testing: Bool, files: Choice) | withdraw(is_testing: Bool) | wait(Choice)

// One spell in public of one index, in a history that never forgets anything.
type Spell { section: Text, paths: List<Text>, ended: Int? = none }

const paths: List<Text> = ["x", "y", "z"]

test "the ledger agrees with the whole history of what was public" (steps: List<Step>) {
  var ledger = Ledger.new(5h, Map()), history = List<Spell>(), hour = 0
  for step in steps {
    var section = "", successor: IndexId? = none, listed = List<Text>()
    match step {
      :wait(hours) => hour += hours
      :withdraw(is_testing) => section = "{is_testing}"
      :publish(is_testing, files) => {
        section = "{is_testing}"
        for bit, path in paths {
          if ((files >> bit) & 1) == 1 { listed.push(path) }
        }

        id = index(section, "{files}")
        expect ledger.hold(id, Map.of(listed, path => (path, 1)), at(hour))
        successor = id
      }
    }

    for edit spell in history {
      if spell.section == section and spell.ended is none { spell.ended = hour }
    }

    history.push(Spell { section, paths: listed })
    for held in ledger.summaries(section) {
      if held.expires is none and held.id != successor {
        ledger.retire(held.id, successor, at(hour))
      }
    }

    for id in ledger.holds.keys() { ledger.forget(id, at(hour)) }
    for path in paths {
      is_needed = history.any(spell => spell.paths.has(path) and hour < (spell.ended else hour) + 5)
      expect ledger.may_remove(path, at(hour)) == not is_needed
    }
  }
}
