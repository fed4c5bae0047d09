// Sends editions of every kind to the real main, and checks the rules in NOTES.md.
import io
import server/scenarios { becomes_true, checkpoint, main_host, remove_file, wait }
import ./editions { Architecture, Build, Edition, Forms, Package, Suffix, Suite, unpack }
import ./harness { is_soon_public, quick_options, restart, start_watcher, with_watcher }
import ./observer { Observer }
import ./upstream { download, index_of, packages_list, public_version, send, send_packages }

with scenarios

fn is_public(edition: Edition) -> Bool { download(edition.suite.index_path()) == edition.index() }

fn expect_whole(edition: Edition) {
  expect is_public(edition)
  for file in edition.files() {
    for path in [file.path] + file.lasting_paths() { expect download(path) == file.contents }
  }
}

test "an edition is published whole, in whatever forms its lists come" {
  with_watcher(quick_options, unpack, () => {
    edition = Edition {
      suite: each(Suite.all),
      version: 1,
      builds: [:first, none, :rebuilt],
      forms: each(Forms.all),
      suffix: each(Suffix.all),
    }

    edition.send(_ => true)
    expect becomes_true(5s, () => is_public(edition))
    expect_whole(edition)
  })
}

test "wherever a crash cuts into unpacking and publishing, visitors of both editions are served" {
  set_time_limit(120s)
  with_watcher(quick_options, unpack, () => {
    first = Edition { suite: :testing, version: 1, builds: [:first, none, :first] }
    second = Edition { ..first, version: 2, builds: [:first, :first, none] }
    first.send(_ => true)
    wait(3s)
    expect is_public(first)

    second.send(_ => true)
    simulate(only: [:crash, :power_loss], () => wait(3s))
    main_host().kill()
    expect_whole(if is_public(second) { second } else { first })

    start_watcher(quick_options)
    expect becomes_true(5s, () => is_public(second))
    wait(1s)
    main_host().power_loss()
    expect_whole(second)
    for file in first.files() {
      for path in file.lasting_paths() { expect download(path) == file.contents }
    }
  })
}

test "lists with one digest are published under all their names, once any of them has arrived" {
  with_watcher(quick_options, unpack, () => {
    lists: [(Str, Str)] = [("contrib/Packages", ""), ("main/Packages", ""), ("main/Sources", "")]
    send("dists/stable/Release", index_of(1, lists))
    send("dists/stable/{lists[each(0..3)].0}", "")
    expect is_soon_public("stable", 1)
    for (name, _) in lists { expect download("dists/stable/{name}") == "" }
  })
}

test "a compressed list that's out of step with the plain one has its packages published too" {
  with_watcher(quick_options, unpack, () => {
    (plain, packed) = (packages_list(["ant"]), "gz:{packages_list(["bee"])}")
    send_packages(["ant", "bee"])
    send("dists/stable/Release", index_of(1, [("Packages", plain), ("Packages.gz", packed)]))
    send("dists/stable/Packages.gz", packed)
    if each(false, true) { wait(10s) }
    send("dists/stable/Packages", plain)
    expect is_soon_public("stable", 1)
    expect download("pool/ant") == "ant" and download("pool/bee") == "bee"
  })
}

// One form of a list, which names one package. It's plain if it has no suffix.
data Form { suffix: Suffix?, package: Package }

test "each package in any form of a list is published, whatever their order" (forms: [Form; 4]) {
  set_time_limit(120s)
  with_watcher(quick_options, unpack, () => {
    var lists = Map<Text, Text>(), named = Set<Package>()
    for form in forms {
      list = packages_list([form.package.name])
      (name, contents) = match form.suffix {
        some(suffix) => ("Packages.{suffix.name}", "{suffix.name}:{list}")
        none => ("Packages", list)
      }

      if lists.get_or_insert(name, contents) == contents { named.add(form.package) }
    }

    send_packages(Package.all.map(package => package.name))
    send(
      "dists/stable/Release",
      index_of(1, lists.map((name, contents) => (name[..], contents[..]))),
    )
    for name, contents in lists {
      send("dists/stable/{name}", contents)
      wait(4s)
    }

    expect public_version("stable") == 1
    expect Set.of(Package.all.filter(package => download("pool/{package.name}") == package.name))
      == named
  })
}

// Which of an edition's files come with its index. The others come late, or never.
type Share = everything | lists | only(bits: u16)

type Step =
  | edition(Edition, Share)
  | late_files(Suite)
  | package(Package, Build)
  | part_of(Package)
  | zeros_for(Package, Build)
  | delete(Package)
  | withdraw(Suite, leaves_incoming: Bool)
  | pause
  | kill
  | power_loss

// One of these is well short of the grace period, and two are well past it.
const pause = 40m

type Trial {
  observer: Observer = Observer.new(),
  latest: Map<Suite, Edition> = Map(),
  options: Text = quick_options,
}

fn Trial.perform(edit self, step: Step) {
  start = checkpoint()
  match step {
    :edition(edition, share) => @send(edition, share)
    :late_files(suite) => if @latest.get(suite) is some(edition) { edition.send(_ => true) }
    :package(package, build) => send(package.path, package.contents(build))
    :part_of(package) => send(package.path, "?")
    :zeros_for(package, build) => if package.has_digest() {
      send(package.path, "\0".repeat(package.contents(build).size))
    }
    :delete(package) => remove_file("m/incoming/{package.path}")
    :withdraw(suite, leaves_incoming) => @withdraw(suite, leaves_incoming)
    :pause => wait(pause, jumps: 1)
    :kill => restart(@options)
    :power_loss => {
      main_host().power_loss()
      @observer.note_power_loss()
      start_watcher(@options)
    }
  }

  // What arrives is dealt with at once, but the watcher only looks for other changes every 30 s.
  seconds = if step is :withdraw(_, _) | :pause { 65 } else { 5 }
  for _ in 0..seconds {
    wait(1s)
    @observer.glance()
  }

  if step is :pause { @observer.note_abandoned(start) }
  @observer.check()
}

// Restarts with these architectures, and one that no edition has if there's a typo or no other.
// With all three, it gives no option.
fn Trial.choose(edit self, is_chosen: [Bool; 3], has_typo: Bool = true) {
  chosen = Architecture.all.filter(architecture => is_chosen[Int(architecture)])
  var names = chosen.map(architecture => "{architecture.name}")
  if has_typo or chosen.is_empty() { names.push("i386") }
  choice = if chosen.size == 3 { "" } else { "--architectures {names.join(",")}" }
  @options = "{quick_options} {choice}"
  @observer.note_choice(chosen, names.has("i386"))
  @perform(:kill)
}

fn Trial.send(edit self, edition: Edition, share: Share) {
  @observer.note_sent(edition)
  @latest[edition.suite] = edition
  files = edition.files()
  edition.send(file => match share {
    :everything => true
    :lists => file.is_list()
    :only(bits) => files.find(file) is some(at) and ((Int(bits) >> at) & 1) == 1
  })
}

fn Trial.withdraw(edit self, suite: Suite, leaves_incoming: Bool) {
  main_host().run_function(() => {
    if leaves_incoming { io.remove_tree("m/incoming/dists/{suite.name}") }
    io.remove_tree("withdrawn")
    folder: Path = "m/public/dists/{suite.name}"
    if io.exists(folder) { io.rename(folder, "withdrawn") }
  })

  @observer.note_withdrawn(suite)
}

fn play(steps: [Step]) {
  with_watcher(quick_options, unpack, () => {
    var trial = Trial {}
    for step in steps { trial.perform(step) }
  })
}

test "public/ and the status page are just as the rules say, after every step" (steps: [Step; 20]) {
  set_time_limit(120s)
  play(steps)
}

// One choice of architectures, and what happens under it.
data Round { is_chosen: [Bool; 3], has_typo: Bool, steps: [Step; 3] }

test "the same holds however the choice of architectures changes" (
  first: Edition,
  rounds: [Round; 5],
) {
  set_time_limit(120s)
  with_watcher(quick_options, unpack, () => {
    var trial = Trial {}
    for at, round in rounds {
      trial.choose(round.is_chosen, round.has_typo)
      if at == 0 { trial.perform(:edition(first, :everything)) }
      for step in round.steps { trial.perform(step) }
    }
  })
}

test "an index may come down to one file" {
  with_watcher(quick_options, unpack, () => {
    var trial = Trial {}
    trial.choose([false, true, false])
    trial.perform(
      :edition(
        Edition { suite: :stable, version: 1, builds: [none, none, none], forms: :packed },
        :only(0),
      )
    )
  })
}

test "a section that wants another size is told so at once, and goes on when the name is free" {
  first = Edition { suite: :stable, version: 1, builds: [:first, none, none] }
  play([
    :edition(Edition { ..first, suite: :testing, builds: [:rebuilt, none, none] }, :lists),
    :edition(first, :everything),
    :edition(Edition { ..first, version: 2, builds: [none, none, none] }, :everything),
    :package(:ant, :rebuilt),
    :pause,
    :power_loss,
    :pause,
  ])
}

test "a list that an older index unpacks counts at once for a newer one" {
  newer = Edition { suite: :stable, version: 2, builds: [none, none, none] }
  play([
    :edition(newer, :only(0)),
    :edition(Edition { ..newer, version: 1, builds: [none, :first, none], suffix: :gz }, :lists),
  ])
}

test "an index that relies on a package as its grace period ends is never public without it" {
  retired = Edition {
    suite: :testing,
    version: 1,
    builds: [none, :rebuilt, :first],
    forms: :both,
    has_patch: false,
  }

  empty = Edition { ..retired, suite: :stable, builds: [none, none, none], forms: :plain }
  play([
    :edition(retired, :everything),
    :withdraw(:testing, true),
    :edition(empty, :everything),
    :pause,
    :edition(
      Edition { ..retired, suite: :stable, builds: [none, :rebuilt, :rebuilt] },
      :everything,
    ),
    :package(:ape, :first),
    :pause,
    :pause,
    :pause,
  ])
}

test "a package that's damaged while its index waits for another isn't published" {
  (damaged, late) = each((Package.ant, Package.bee), (Package.bee, Package.ant))
  play([
    :edition(Edition { suite: :stable, version: 1, builds: [:first, none, :first] }, :lists),
    :package(damaged, :first),
    :zeros_for(damaged, :first),
    :package(late, :first),
    :kill,
    :package(damaged, :first),
  ])
}

test "an index that's sent again isn't another publication" {
  packed = Edition { suite: :testing, version: 1, builds: [none, none, none] }
  plain = Edition { ..packed, forms: :plain }
  play([
    :edition(packed, :everything),
    :edition(plain, :everything),
    :pause,
    :pause,
    :edition(Edition { ..plain, suffix: :gz }, :everything),
  ])
}
