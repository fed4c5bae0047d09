// Tries the rules in NOTES.md on the real main, with crashes, bad disks and deliveries in any
// order. The visitor here reads the public files for itself, and uses none of the program's code.
import io
import server/scenarios { becomes_true, main_host, remove_file, wait }
import ./harness {
  grace, quick_options, restart, restart_after_power_loss, start_watcher, with_watcher,
}
import ./upstream { digest, download, public_version, send, send_index, send_packages }

with scenarios

// Returns the files that a section's public index leads to, with the contents that they should
// have.
fn visit(section: Str) -> List<(Text, Text)> {
  index = download("dists/{section}/Release") else return []
  [hash, _, "Packages"] = (index.lines().last() else "").words().list() else panic("a torn index")
  by_hash = "dists/{section}/by-hash/SHA256/{hash}"
  list = download(by_hash) else panic("{by_hash} is missing")
  expect digest(list) == hash

  // Under its usual name, the list may already be that of the next index.
  usual = download("dists/{section}/Packages")
  expect usual == list or download("dists/{section}/Release") != index

  var files: List<(Text, Text)> = [(by_hash, list)]
  for line in list.lines() {
    if line.strip_prefix("Filename: pool/") is some(name) { files.push(("pool/{name}", name)) }
  }

  files
}

fn expect_all_there(files: [(Text, Text)]) {
  for (path, contents) in files { expect download(path) == contents }
}

fn expect_whole() { expect_all_there(visit("stable") + visit("testing")) }

// Once every grace period is over, nothing is public that isn't listed.
fn expect_no_leftovers() {
  wait(grace + 5m, jumps: 4)
  wait(35s)
  entries = main_host().run_function(() => io.walk("m/public", _ => true))
  found = entries.filter(entry => entry.stat.kind is :file).map(entry => entry.name)
  kept = found.filter(name => name.starts_with("pool/") or name.contains("by-hash"))
  expect Set.of(kept) == Set.of((visit("stable") + visit("testing")).map(file => file.0))
}

fn send_all(section: Str, version: Int, packages: [Str]) {
  send_index(section, version, packages)
  send_packages(packages)
}

fn expect_soon_public(stable: Int, testing: Int) {
  expect becomes_true(10s, () => {
    public_version("stable") == stable and public_version("testing") == testing
  })
}

test "whatever fails while two sections publish the same package, both stay whole" {
  set_time_limit(120s)
  with_watcher(quick_options, () => {
    send_all("stable", 1, ["a/ant", "b/bee"])
    expect becomes_true(10s, () => public_version("stable") == 1)
    first_visit = visit("stable")

    send_all("stable", 2, ["b/bee", "c/cat"])
    send_all("testing", 1, ["c/cat"])
    simulate(() => wait(3s))
    expect public_version("stable") is some(1 | 2)
    expect_whole()

    restart(quick_options)
    expect_soon_public(stable: 2, testing: 1)
    main_host().power_loss()
    expect_whole()
    expect_all_there(first_visit)

    start_watcher(quick_options)
    expect_no_leftovers()
  })
}

test "whatever fails while one section removes a package that another lists, both stay whole" {
  set_time_limit(120s)
  with_watcher(quick_options, () => {
    send_all("stable", 1, ["a/ant", "a/ape", "b/bee"])
    expect becomes_true(10s, () => public_version("stable") == 1)
    send_all("stable", 2, ["b/bee"])
    expect becomes_true(10s, () => public_version("stable") == 2)
    wait(2s)
    main_host().kill()

    // The next run begins both jobs at once.
    send_all("testing", 1, ["a/ape", "a/asp"])
    wait(grace, jumps: 1)
    simulate(() => {
      start_watcher(quick_options)
      wait(3s)
    })

    expect_whole()
    restart(quick_options)
    expect_soon_public(stable: 2, testing: 1)
    main_host().power_loss()
    expect_whole()

    start_watcher(quick_options)
    expect_no_leftovers()
  })
}

table Package | file: Str {
  ant         | "a/ant"
  ape         | "a/ape"
  bee         | "b/bee"
}

type Suite = stable | testing
type Version = Int where 1 <= it <= 6

type Step =
  | index(Suite, Version, has_ant: Bool, has_ape: Bool, has_bee: Bool)
  | package(Package)
  | all_packages
  | part_of(Package)
  | delete(Package)
  | pause
  | kill
  | power_loss

type Steps = List<Step> where it.size <= 16

// Remembers each file that it was led to, and when it last was.
type Visitor { seen: Map<Text, (Text, Moment)> = Map(), versions: Map<Text, Int> = Map() }

fn Visitor.look(edit self) {
  for section in ["stable", "testing"] {
    now = Clock.now()
    for (path, contents) in visit(section) { @seen[path] = (contents, now) }
    version = public_version(section) else 0
    expect version >= (@versions.get(section) else 0)
    @versions[section] = version
  }

  for path, (contents, at) in @seen {
    expect download(path) == contents or Clock.now() - at >= grace
  }
}

fn perform(step: Step) {
  match step {
    :index(suite, version, has_ant, has_ape, has_bee) => {
      chosen = Package.all.filter(package => [has_ant, has_ape, has_bee][Int(package)])
      send_index(suite.name, version, chosen.map(package => package.file))
    }
    :package(package) => send_packages([package.file])
    :all_packages => send_packages(Package.all.map(package => package.file))
    :part_of(package) => send("pool/{package.file}", "?")
    :delete(package) => remove_file("m/incoming/pool/{package.file}")
    :pause => wait(25m, jumps: 1)
    :kill => restart(quick_options)
    :power_loss => restart_after_power_loss(quick_options)
  }
}

test "a visitor never misses a file or sees a section go back, whatever arrives" (steps: Steps) {
  set_time_limit(120s)
  with_watcher(quick_options, () => {
    var visitor = Visitor {}
    for step in steps {
      perform(step)
      wait(2500ms)
      visitor.look()
    }

    send_all("stable", 7, ["a/ant"])
    send_all("testing", 7, [])
    expect_soon_public(stable: 7, testing: 7)
    visitor.look()
    expect_no_leftovers()
  })
}

// What happens to a section before the watcher is restarted.
type Fate = kept | updated | withdrawn | back_while_running | back_while_stopped

test "after a restart, every index in public/ is whole, however it came to be there" {
  set_time_limit(120s)
  with_watcher(quick_options, () => {
    // The shared package is listed first, so that a sweep comes to it at once.
    send_all("stable", 1, ["b/bee", "a/ant"])
    send_all("testing", 1, ["b/bee", "a/ape"])
    expect_soon_public(stable: 1, testing: 1)
    main_host().run_function(() => io.remove_tree("m/incoming/dists"))

    fates = Map.of_pairs([("stable", each(Fate.all)), ("testing", each(Fate.all))])
    for section, fate in fates {
      match fate {
        :kept => {}
        :updated => send_all(section, 2, [])
        :withdrawn | :back_while_running | :back_while_stopped => move_out_or_in(section)
      }
    }

    wait(35s)
    for section, fate in fates {
      if fate is :back_while_running { move_out_or_in(section) }
    }

    wait(35s)
    main_host().kill()
    for section, fate in fates {
      if fate is :back_while_stopped { move_out_or_in(section) }
    }

    wait(each(1m, grace * 2), jumps: 1)
    start_watcher(quick_options)
    expect_no_leftovers()
    expect_whole()
  })
}

fn move_out_or_in(section: Str) {
  inside: Path = "m/public/dists/{section}"
  outside: Path = "./{section}"
  main_host().run_function(() => {
    if io.exists(inside) { io.rename(inside, outside) } else { io.rename(outside, inside) }
  })
}
