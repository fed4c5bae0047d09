import io
import semaphore
import tasks
import server/scenarios { main_host, move_clock, read_file, write_file }
import ./bench { with_mirror }
import ./ledger { Ledger }
import ./mirror { PublicLock }
import ./upstream {
  date_of, digest, index_of, packages_list, public_version, send_index, send_lists, send_packages,
}

with scenarios, Holds = Ledger.new(1h, Map()), PublicLock = semaphore.Semaphore.new(1)

type Trial { mirror: Mirror, section: Section }

fn with_section(steps: fn(edit Trial)) {
  with_mirror(mirror => {
    var trial = Trial { mirror, section: Section.open(mirror, "stable") }
    steps(edit trial)
  })
}

// These return the version that's public afterward.
fn Trial.pass(edit self) -> Int? {
  @section.pass(@mirror)
  expect @section.troubles.is_empty()
  public_version("stable")
}

fn Trial.index(edit self, version: Int, packages: [Str]) -> Int? {
  send_index("stable", version, packages)
  @pass()
}

fn Trial.packages(edit self, names: [Str]) -> Int? {
  send_packages(names)
  @pass()
}

test "a newer index that's complete first overtakes an older one" {
  with_section(trial => {
    expect trial.index(1, ["ant"]) is none and trial.index(2, ["bee"]) is none
    expect trial.packages(["bee"]) == 2 and trial.section.waiting.is_empty()
    expect trial.packages(["ant"]) == 2 and read_file("m/public/pool/ant") is none
    expect io.list_names("m/work/stable/lists").is_empty()
  })
}

test "an older index that's complete first is published, even after a restart" {
  with_section(trial => {
    expect trial.index(1, ["ant"]) is none and trial.index(2, ["bee"]) is none
    if each(false, true) { trial.section = Section.open(trial.mirror, "stable") }
    expect trial.packages(["ant"]) == 1 and trial.packages(["bee"]) == 2
  })
}

test "indexes go by their dates, whichever arrives first" {
  with_section(trial => {
    expect trial.index(3, ["cat"]) is none and trial.index(2, ["bee"]) is none
    expect trial.packages(["bee", "cat"]) == 3
    expect trial.index(1, []) == 3 and trial.section.refusal is some(:older_than_public(_))
  })
}

test "of two indexes with one date, the later arrival wins" {
  with_section(trial => {
    expect trial.index(1, []) == 1 and trial.index(1, ["ant"]) == 1 and trial.index(1, ["bee"]) == 1
    expect trial.packages(["bee"]) == 1 and trial.packages(["ant"]) == 1
    expect io.read_text("m/public/dists/stable/Packages").contains("pool/bee")
  })
}

test "the public index wins a tie too, if it arrives again" {
  with_section(trial => {
    expect trial.index(1, []) == 1 and trial.index(1, ["ant"]) == 1 and trial.index(1, []) == 1
    expect trial.section.waiting.is_empty()
    expect trial.packages(["ant"]) == 1 and io.read_text("m/public/dists/stable/Packages") == ""
  })
}

test "an unfinished index is dropped a day after a newer one arrives" {
  with_section(trial => {
    expect trial.index(1, ["ant"]) is none and trial.index(2, ["bee"]) is none
    move_clock(23h)
    expect trial.pass() is none and trial.section.waiting.size == 2
    move_clock(1h)
    expect trial.packages(["ant"]) is none and trial.packages(["bee"]) == 2
  })
}

test "an archive that takes back a stalled index is followed, however long that has waited" {
  with_section(trial => {
    expect trial.index(1, []) == 1 and trial.index(3, ["never"]) == 1
    move_clock(25h)
    expect trial.index(2, []) == 2
  })
}

type Version = Int where 1 <= it <= 4
type Step = index(Version, is_complete: Bool) | half_a_day

test "the index in incoming/ is public or waited for, unless a newer one is public" (
  steps: [Step; 16],
) {
  with_section(trial => {
    var incoming = 0, can_be_published = false
    for step in steps {
      match step {
        :index(version, is_complete) => {
          send_index("stable", version, if is_complete { [] } else { ["never"] })
          (incoming, can_be_published) = (version, is_complete)
        }
        :half_a_day => move_clock(13h)
      }

      if (trial.pass() else 0) >= incoming { continue }
      expect not can_be_published
      expect trial.section.waiting.any(waiting => waiting.release.date == date_of(incoming))
    }
  })
}

test "a public index that came from somewhere else is left alone" {
  with_section(trial => {
    write_file("m/public/dists/stable/Release", each("nonsense", index_of(1, [("Packages", "")])))
    before = read_file("m/public/dists/stable/Release")
    send_index("stable", 2, [])
    trial.section.pass(trial.mirror)
    expect trial.section.troubles is [trouble] and trouble.contains("wasn't published by this")
    expect read_file("m/public/dists/stable/Release") == before
  })
}

fn is_size_kept(mirror: Mirror) -> Bool {
  Holds.rival("pool/ant", 99, mirror.steady_now()) is not none
}

test "whichever call of the disk fails, an index keeps a size exactly if it's public" {
  set_time_limit(120s)
  with_section(trial => {
    if each(false, true) { expect trial.index(1, []) == 1 }
    _ = trial.index(2, ["ant"])
    send_packages(["ant"])

    passing = each(0..500)
    main_host().edit_disk(disk => disk.failing_calls = [passing])
    trial.section.pass(trial.mirror)
    expect is_size_kept(trial.mirror) == (public_version("stable") == 2)

    // The calls that were tried reach past the end of the publication.
    if passing == 499 { expect trial.section.troubles.is_empty() }
  })
}

test "an index that loses a size to another's attempt at the last moment just waits for that" {
  with_section(trial => {
    rival = IndexId { section: "testing", digest: "1" }
    (mirror, files) = (trial.mirror, Map.of_pairs<Text, Size>([("pool/ant", 99)]))
    send_packages(["ant"])
    _ = tasks.all(
      () => {
        _ = tasks.sleep(1ms)
        expect trial.index(1, ["ant"]) is none
      },
      () => semaphore.with_permit(PublicLock, () => {
        _ = tasks.sleep(1s)
        expect Holds.hold(rival, files, mirror.steady_now())
      }),
    )

    expect trial.section.waiting[0].lacking_packages.get("pool/ant") == :disputed(rival)
    Holds.abandon(rival, none, mirror.steady_now())
    expect trial.pass() == 1
  })
}

test "an index that has lost a size just waits for it, whatever else has failed" {
  with_section(trial => {
    send_index("stable", 1, ["ant", "bee"])
    send_packages(["ant", "bee"])
    main_host().edit_disk(disk => disk.denied = ["m/work/stable/holds"])
    trial.section.pass(trial.mirror)
    expect trial.section.troubles.size == 1 and trial.section.waiting[0].is_complete()

    // The next look fails before it comes to the package that has been taken.
    rival = IndexId { section: "testing", digest: "1" }
    expect Holds.hold(rival, Map.of_pairs([("pool/bee", 99)]), trial.mirror.steady_now())
    write_file("m/public/pool/ant", "?")
    main_host().edit_disk(disk => disk.denied = ["m/public/pool"])
    expect trial.pass() is none
    expect trial.section.waiting[0].lacking_packages.get("pool/bee") == :disputed(rival)
  })
}

test "whichever call of the disk fails, an older index never follows a newer one" {
  set_time_limit(120s)
  with_section(trial => {
    expect trial.index(1, []) == 1 and trial.index(2, ["ant"]) == 1 and trial.index(3, ["bee"]) == 1
    send_packages(["ant", "bee"])

    passing = each(0..500)
    main_host().edit_disk(disk => disk.failing_calls = [passing])
    trial.section.pass(trial.mirror)
    main_host().edit_disk(disk => disk.failing_calls = [])

    // Each index leaves its list for its visitors, so that shows whether it has been public.
    list: Path = "m/public/dists/stable/by-hash/SHA256/{digest(packages_list(["bee"]))}"
    expect io.exists(list) == (public_version("stable") == 3)
    if passing == 499 { expect trial.section.troubles.is_empty() }
    expect trial.pass() == 3
  })
}

// Sends a whole index whose one package, pool/ant, has a digest.
fn send_with_digest() {
  list = "{packages_list(["ant"])}SHA256: {digest("ant")}\n"
  send_lists("stable", 1, [("Packages", list)])
  send_packages(["ant"])
}

// Plays another section's attempt, as far as placing pool/ant.
fn place_for_attempt(mirror: Mirror, contents: Str) -> IndexId {
  id = IndexId { section: "testing", digest: digest("1") }
  expect Holds.hold(id, Map.of_pairs([("pool/ant", 3)]), mirror.steady_now())
  write_file("m/public/pool/ant", contents)
  id
}

test "a package that differs is neither replaced nor trusted while it's being published" {
  with_section(trial => {
    contents = each("ant", "ANT")
    other = place_for_attempt(trial.mirror, contents)
    send_with_digest()
    expect (trial.pass() == 1) == (contents == "ant") and read_file("m/public/pool/ant") == contents

    is_abandoned = each(true, false)
    if is_abandoned {
      Holds.abandon(other, none, trial.mirror.steady_now())
    } else {
      holds.retire_all_but(trial.mirror, "testing", each(other, none))
    }

    expect trial.pass() == 1
    expect read_file("m/public/pool/ant") == if is_abandoned { "ant" } else { contents }
  })
}

test "an index that waits for another's attempt says why, and follows once that's public" {
  with_section(trial => {
    other = place_for_attempt(trial.mirror, "ANT")
    send_with_digest()
    expect trial.pass() is none
    text = report.show_details(report.of_section(trial.mirror, trial.section, []).details).text()
    reason = "1 file is needed with other contents by an index that&#39;s being published"
    expect text.contains("{reason}</h4><ul><li><code>pool/ant<")

    holds.keep_in_use(trial.mirror, other)
    expect trial.pass() == 1 and read_file("m/public/pool/ant") == "ANT"
  })
}

test "an index doesn't take a package that a failing attempt placed during its own copy" {
  with_section(trial => {
    mirror = trial.mirror
    send_with_digest()
    _ = tasks.all(
      () => { expect trial.pass() is none },
      () => {
        while not io.exists("m/work/stable/scratch") { _ = tasks.yield_now() }
        semaphore.with_permit(PublicLock, () => {
          _ = tasks.sleep(1s)
          Holds.abandon(place_for_attempt(mirror, "ANT"), none, mirror.steady_now())
        })
      },
    )

    expect trial.pass() == 1 and read_file("m/public/pool/ant") == "ant"
  })
}
