// Tries mirrors that carry only some architectures, on the real main.
import exec { Script }
import io
import server/scenarios { becomes_true, main_host, remove_file, run_command, wait }
import ./harness {
  grace, is_soon_public, on_machine, page, page_says, page_soon_says, quick_options, restart,
  restart_after_power_loss, start_watcher, with_watcher, withdraw,
}
import ./upstream {
  digest, download, index_of, list_with_digests, long_digest, public_version, send,
}

with scenarios

// Returns the options for a choice of architectures. With none, that option isn't given.
fn choosing(choice: Str?) -> Text {
  "{quick_options} {choice.map(names => "--architectures {names}") else ""}"
}

const translation = "main/i18n/Translation-pt_BR"
const amd64_list = "main/binary-amd64/Packages"
const arm64_list = "main/binary-arm64/Packages"
const source_list = "main/source/Sources"

// The contents of a section's lists, by their names.
type Lists = Map<Text, Text>

fn usual_lists() -> Lists {
  Map.of_pairs([
    (translation, "Olá"),
    (amd64_list, list_with_digests(["a_amd64.deb", "doc_all.deb"])),
    (arm64_list, list_with_digests(["a_arm64.deb", "doc_all.deb"])),
    (source_list, "Directory: pool\nFiles:\n 00 5 a.dsc\n"),
  ])
}

fn index_for(version: Int, lists: Lists) -> Text {
  rows = lists.map((name, contents) => " {long_digest(contents)} {contents.size} {name}\n")
  index = index_of(version, lists.map((name, contents) => (name[..], contents[..])))
  "{index}SHA512:\n{rows.join("")}"
}

// Sends an index, and its lists apart from those that are withheld.
fn send_section(section: Str, version: Int, lists: Lists, withheld: [Str] = []) {
  send("dists/{section}/Release", index_for(version, lists))
  for name, contents in lists {
    if not withheld.has(name) { send("dists/{section}/{name}", contents) }
  }
}

fn send_usual_packages() {
  upstream.send_packages(["a_amd64.deb", "a_arm64.deb", "doc_all.deb", "a.dsc"])
}

fn deliver_lists(version: Int, lists: Lists) {
  send_section("s", version, lists)
  send_usual_packages()
  expect is_soon_public("s", version)
}

// Leaves out the status page, and any draft of it that a crash has left.
fn public_paths() -> Set<Text> {
  entries = main_host().run_function(() => io.walk("m/public", _ => true))
  files = entries.filter(
    entry => entry.stat.kind is not :folder and not entry.name.contains("status.html")
  )
  Set.of(files.map(entry => entry.name))
}

fn by_hash_paths(name: Str, contents: Str) -> List<Text> {
  folder = "dists/s/{name.cut_last('/').0}/by-hash"
  ["{folder}/SHA256/{digest(contents)}", "{folder}/SHA512/{long_digest(contents)}"]
}

// Returns what public/ has if s's usual index carries these architectures, and nothing is retired.
fn usual_files(carried: [Str]) -> Set<Text> {
  var files = Set.of<Text>(["dists/s/Release"]), names: List<Text> = [translation]
  for architecture in carried {
    if architecture == "source" {
      names.push(source_list)
      files.add("pool/a.dsc")
    } else {
      names.push("main/binary-{architecture}/Packages")
      files.extend(["pool/a_{architecture}.deb", "pool/doc_all.deb"])
    }
  }

  for name in names {
    files.add("dists/s/{name}")
    files.extend(by_hash_paths(name, usual_lists()[name]))
  }

  files
}

fn named_as_lacking() -> List<Text> {
  page().split_text("<code>").list()[1..].map(item => copy item.cut('<').0).sorted()
}

test "an index only waits for the architectures that were chosen" {
  choice: Str? = each("amd64", none)
  with_watcher(choosing(choice), () => {
    send_section("s", 1, usual_lists(), withheld: [arm64_list, source_list])
    upstream.send_packages(["a_amd64.deb"])
    wait(5s)
    if choice is not none {
      expect page_says("It lacks 1 of its 4 files.") and named_as_lacking() == ["pool/doc_all.deb"]
    }

    expect public_version("s") is none
    upstream.send_packages(["doc_all.deb"])
    wait(5s)
    if choice is none {
      expect public_version("s") is none and page_says("It lacks 2 of its 6 files.")
    } else {
      expect download("dists/s/Release") == index_for(1, usual_lists())
      expect public_paths() == usual_files(["amd64"]) and page_says("Up to date")
      expect page_says("carries amd64, and leaves out arm64 and source.</p>")
    }
  })
}

test "what's left out isn't read or published, even if it arrives" {
  choice: Str? = each("amd64", none)
  with_watcher(choosing(choice), () => {
    var lists = usual_lists()
    lists[arm64_list] += "\nFilename: ../x\nSize: 1\n"
    send_section("s", 1, lists)
    send_usual_packages()
    wait(5s)
    if choice is none {
      expect public_paths().is_empty() and page_says("allowed as a package")
    } else {
      expect public_paths() == usual_files(["amd64"])
    }
  })
}

test "the page names just the lists that are carried as lacking" {
  carried: List<Text> = [
    "main/binary-i386/Packages",
    "main/debian-installer/binary-i386/Packages",
    "main/Contents-udeb-i386.gz",
    "main/binary-all/Packages",
    "main/dep11/icons-64x64.tar.gz",
    "source/binary-i386/Packages",
  ]

  left_out: List<Text> = [
    "main/binary-hurd-i386/Packages",
    "main/binary-arm64/Packages.diff/Index",
    "main/Contents-udeb-arm64.gz",
    "main/Contents-source.gz",
    "main/dep11/Components-arm64.yml.gz",
    "main/cnf/Commands-arm64.xz",
    "main/installer-arm64/current/images/SHA256SUMS",
    "main/source/Release",
  ]

  with_watcher(choosing("i386"), () => {
    send("dists/s/Release", index_for(1, Map.of(carried + left_out, name => (name, name))))
    expect page_soon_says("It lacks 6 of its 6 files.")
    expect named_as_lacking() == carried.map(name => "dists/s/{name}").sorted()
  })
}

test "the rows of an architecture that's left out are judged like any others" {
  with_watcher(choosing("amd64"), () => {
    (row, reason) = each(
      (" {digest("")} 0 ../binary-arm64/Packages\n", "allowed as a name"),
      (" {digest("")} 0 {arm64_list}\n", "in two ways"),
      ("MD5Sum:\n 00 0 main/Contents-arm64\n", "without a matching row"),
    )

    send_section("s", 1, usual_lists())
    send("dists/s/Release", index_for(1, usual_lists()).replace("SHA512:", "{row}SHA512:"))
    send_usual_packages()
    expect page_soon_says(reason) and public_version("s") is none
  })
}

fn patch_list(name: Str, contents: Str) -> Text {
  "SHA256-Download:\n {digest(contents)} {contents.size} {name}\n"
}

test "whatever a carried list names is carried, and has to agree with any row of the index" {
  with_watcher(choosing("amd64"), () => {
    patch = "{amd64_list}.diff/Contents-arm64.gz"
    var lists = usual_lists()
    lists[amd64_list] = list_with_digests(["source/binary-arm64.deb"])
    lists["{amd64_list}.diff/Index"] = patch_list("Contents-arm64.gz", "patch")
    row: Text? = each(none, "patch", "other")
    if row is some(contents) { lists[patch] = contents }
    send_section("s", 1, lists, withheld: [patch])
    upstream.send_packages(["source/binary-arm64.deb"])
    expect page_soon_says(if row == "other" { "in two ways" } else { "<code>dists/s/{patch}" })

    send("dists/s/{patch}", "patch")
    expect is_soon_public("s", 1) == (row != "other")
    for path in ["dists/s/{patch}", "pool/source/binary-arm64.deb"] {
      expect public_paths().has(path) == (row != "other")
    }
  })
}

test "a choice with an empty or odd name ends the program before it changes anything" {
  on_machine(() => {
    result = run_command("m --architectures {each("amd64,", "AMD64", "../x", "''")}")
    expect result.exit_code == 2 and result.stderr.contains("lower-case letters")
    expect main_host().run_function(() => io.list_names("m")) == ["incoming"]
  })
}

test "a dropped architecture goes with the next index, and its files after the grace period" {
  with_watcher(choosing(none), () => {
    deliver_lists(1, usual_lists())
    expect page_soon_says("carries amd64, arm64 and source.</p>")
    restart(choosing("amd64"))
    wait(grace * 2)
    expect page_says("carries amd64, arm64 and source.") and page_says("Up to date")
    expect page_says("it carries, arm64 and source will go with the next index.")
    everything = usual_files(["amd64", "arm64", "source"])
    expect public_paths() == everything

    var lists = usual_lists()
    if each(true, false) {
      lists[arm64_list] = list_with_digests(["b_arm64.deb"])
    } else {
      lists.swap_remove(arm64_list)
    }

    send_section("s", 2, lists, withheld: [arm64_list])
    expect is_soon_public("s", 2)
    kept = everything.difference(Set.of(["dists/s/{arm64_list}", "dists/s/{source_list}"]))
    expect public_paths() == kept
    expect page_soon_says("carries amd64, and leaves out") and not page_says("will go")
    wait(grace - 5s, jumps: 5)
    expect public_paths() == kept
    wait(10s)
    expect public_paths() == usual_files(["amd64"])
  })
}

test "an old patch keeps its usual name just if its list's architecture is still carried" {
  with_watcher(choosing(none), () => {
    var lists = usual_lists()
    for (list, patch) in [(amd64_list, "Contents-arm64.gz"), (arm64_list, "Contents-amd64.gz")] {
      lists["{list}.diff/Index"] = patch_list(patch, "patch")
      send("dists/s/{list}.diff/{patch}", "patch")
    }

    deliver_lists(1, lists)
    restart(choosing("amd64"))
    deliver_lists(2, usual_lists())
    expect public_paths().has("dists/s/{amd64_list}.diff/Contents-arm64.gz")
    expect public_paths().has("dists/s/{amd64_list}.diff/Index")
    expect public_paths().all(path => not path.contains("binary-arm64") or path.contains("by-hash"))
  })
}

test "an index that's already waiting goes by the new choice" {
  with_watcher(choosing("amd64,source"), () => {
    send_section("s", 1, usual_lists())
    upstream.send_packages(["a_amd64.deb", "doc_all.deb"])
    expect page_soon_says("<code>pool/a.dsc")
    restart(choosing("amd64,arm64"))
    expect page_soon_says("<code>pool/a_arm64.deb") and named_as_lacking().size == 1
    restart(choosing("amd64"))
    expect is_soon_public("s", 1) and public_paths() == usual_files(["amd64"])
  })
}

test "a mistaken choice doesn't empty the mirror" {
  with_watcher(choosing("amd64"), () => {
    deliver_lists(1, usual_lists())
    restart(choosing("amd46"))
    var lists = usual_lists()
    lists["main/binary-all/Packages"] = ""
    send_section("s", 2, lists)
    expect page_soon_says(
      "none of its architectures was chosen. It has all, amd64, arm64 and source."
    )
    wait(grace * 2)
    expect public_version("s") == 1 and public_paths() == usual_files(["amd64"])
    expect page_says("Needs attention")

    send_section("t", 1, Map.of_pairs([("main/binary-all/Packages", "")]))
    expect is_soon_public("t", 1) and download("dists/t/main/binary-all/Packages") == ""
    restart(choosing("amd64"))
    expect is_soon_public("s", 2)
  })
}

test "a mistaken choice holds up an index that was waiting, which keeps the lists that it had" {
  with_watcher(choosing("amd64"), () => {
    send_section("s", 1, usual_lists())
    expect page_soon_says("<code>pool/a_amd64.deb")
    restart(choosing("amd46"))
    send("dists/s/{amd64_list}", "the next index's")
    send_usual_packages()
    expect page_soon_says("none of its architectures was chosen") and not is_soon_public("s", 1)
    restart(choosing("amd64"))
    expect is_soon_public("s", 1)
  })
}

fn lists_for_all_amd64_and_source() -> Lists {
  var lists = usual_lists()
  lists.swap_remove(arm64_list)
  lists["main/binary-all/Packages"] = list_with_digests(["doc_all.deb"])
  lists
}

test "a typo is a mistaken choice even beside all or source" {
  with_watcher(choosing(none), () => {
    deliver_lists(1, lists_for_all_amd64_and_source())
    before = public_paths()
    restart(choosing("amd46,source"))
    send_section("s", 2, lists_for_all_amd64_and_source())
    reason = "apart from all and source, none of its architectures was chosen."
    expect page_soon_says("{reason} It has all, amd64 and source.")
    wait(grace * 2)
    expect public_version("s") == 1 and public_paths() == before

    send_section("t", 1, Map.of_pairs([(source_list, usual_lists()[source_list])]))
    expect is_soon_public("t", 1)
    restart(choosing("amd46,all"))
    expect not is_soon_public("s", 2) and page_says(reason)
    restart(choosing("amd46,amd64,source"))
    expect is_soon_public("s", 2) and page_soon_says("carries all, amd64 and source.</p>")
  })
}

test "a choice of just source is no mistake" {
  with_watcher(choosing("source"), () => {
    deliver_lists(1, lists_for_all_amd64_and_source())
    expect page_soon_says("carries all and source, and leaves out amd64.</p>")
    expect public_paths().has_all(Set.of(["pool/doc_all.deb", "pool/a.dsc"]))
    expect public_paths().all(path => not path.contains("amd64"))
  })
}

test "a typo holds up the gain of an index that carries no machine's architecture" {
  with_watcher(choosing("all"), () => {
    deliver_lists(1, lists_for_all_amd64_and_source())
    before = public_paths()
    restart(choosing("amd46,source"))
    expect page_soon_says("That can't be done with this choice") and public_paths() == before
    restart(choosing("amd64,source"))
    expect page_soon_says("carries all, amd64 and source.</p>")
  })
}

// Sends a section whose only list is for amd64, and gives a package of arm64's another size.
fn send_rival() {
  send_section("t", 1, Map.of_pairs([(amd64_list, "Filename: pool/a_arm64.deb\nSize: 10\n")]))
  send("pool/a_arm64.deb", "1234567890")
}

test "a withdrawn index that's published again goes by the new choice, and lets the rest go" {
  with_watcher(choosing(none), () => {
    deliver_lists(1, usual_lists())
    restart(choosing("amd64"))
    withdraw("s")
    expect is_soon_public("s", 1) and download("dists/s/{arm64_list}") is none
    if each(false, true) { restart(choosing("amd64")) }
    send_rival()
    wait(grace - 1m, jumps: 5)
    expect download("pool/a_arm64.deb") == "a_arm64.deb" and download("pool/a.dsc") == "a.dsc"
    wait(2m)
    expect public_version("t") == 1 and download("pool/a.dsc") is none
    expect public_paths().has_all(usual_files(["amd64"]))
  })
}

test "a list that's left out may have a name that no file can have" {
  with_watcher(choosing("amd64"), () => {
    var lists = usual_lists()
    name = each(
      "{translation}/binary-i386",
      "binary-i386/{"x".repeat(300)}",
      "{"x/".repeat(2100)}binary-i386",
    )
    lists[name] = "odd"
    send_section("s", 1, lists, withheld: [name])
    send_usual_packages()
    expect is_soon_public("s", 1)
    restart(choosing("amd64"))
    deliver_lists(2, usual_lists())
  })
}

test "an index whose only architecture is source is published without it" {
  with_watcher(choosing("amd64"), () => {
    deliver_lists(1, Map.of_pairs([(source_list, "")]))
    restart(choosing("amd64"))
    wait(grace * 2)
    expect page_says("carries no architecture, and leaves out source.")
    expect public_paths().keys() == ["dists/s/Release"] and page_says("Up to date")
  })
}

test "a public index gains an architecture once that's whole, and keeps one that was dropped" {
  with_watcher(choosing("amd64,source"), () => {
    send_section("s", 1, usual_lists(), withheld: [arm64_list])
    upstream.send_packages(["a_amd64.deb", "doc_all.deb", "a.dsc"])
    expect is_soon_public("s", 1)
    for path in ["dists/s/{source_list}", "pool/a.dsc"] { remove_file("m/incoming/{path}") }
    if each(false, true) {
      main_host().run_function(() => io.remove_tree("m/incoming/dists/s"))
    }

    restart(choosing("amd64,arm64"))
    expect page_soon_says("waiting to gain arm64<")
      and named_as_lacking() == ["dists/s/{arm64_list}"]

    send("dists/s/{arm64_list}", usual_lists()[arm64_list])
    send("pool/a_arm64.deb", "\0".repeat(11))
    expect page_soon_says("wrong contents") and named_as_lacking() == ["pool/a_arm64.deb"]
    expect page_says("waiting to gain arm64<") and page_says(">Waiting<")
    expect public_paths() == usual_files(["amd64", "source"])

    upstream.send_packages(["a_arm64.deb"])
    everything = usual_files(["amd64", "arm64", "source"])
    expect becomes_true(5s, () => public_paths() == everything)
    expect page_soon_says("carries amd64, arm64 and source. Of those it carries, source will go")
    expect not page_says("waiting to gain") and not page_says("retired")
    for _ in 0..2 {
      wait(grace * 2)
      expect public_paths() == everything
        and download("dists/s/Release") == index_for(1, usual_lists())
      restart(choosing("amd64,arm64"))
    }
  })
}

test "added architectures appear together" {
  with_watcher(choosing("amd64"), () => {
    deliver_lists(1, usual_lists())
    late = each("a_arm64.deb", "a.dsc")
    remove_file("m/incoming/pool/{late}")
    restart(choosing(each("amd64,arm64,source", none)))
    expect page_soon_says("waiting to gain arm64 and source<")
      and public_paths() == usual_files(["amd64"])
    upstream.send_packages([late])
    expect page_soon_says("Up to date")
      and public_paths() == usual_files(["amd64", "arm64", "source"])
  })
}

test "what's left out keeps no size from another section, and a gain then waits for that" {
  with_watcher(choosing("amd64"), () => {
    var lists = usual_lists()
    lists[arm64_list] = "Filename: pool/a_arm64.deb\nSize: 9\n"
    deliver_lists(1, lists)
    send_rival()
    expect is_soon_public("t", 1)
    restart(choosing("amd64,arm64"))
    expect page_soon_says("another size by a public or recently retired index of t")
    expect named_as_lacking() == ["pool/a_arm64.deb"] and page_says("Needs attention")
    expect public_version("s") == 1 and download("dists/s/{arm64_list}") is none
    expect download("pool/a_arm64.deb") == "1234567890"
  })
}

test "a newer index overtakes a gain" {
  with_watcher(choosing("amd64"), () => {
    deliver_lists(1, usual_lists())
    remove_file("m/incoming/pool/a_arm64.deb")
    restart(choosing("amd64,arm64"))
    expect page_soon_says("<code>pool/a_arm64.deb")

    var lists = usual_lists()
    lists[arm64_list] = list_with_digests(["b_arm64.deb", "doc_all.deb"])
    send_section("s", 2, lists)
    expect page_soon_says("<code>pool/b_arm64.deb") and public_version("s") == 1
    upstream.send_packages(["b_arm64.deb"])
    expect is_soon_public("s", 2) and download("dists/s/{arm64_list}") == lists[arm64_list]
    expect page_soon_says("Up to date") and page_says("carries amd64 and arm64,")

    upstream.send_packages(["a_arm64.deb"])
    wait(1m)
    expect download("pool/a_arm64.deb") is none and public_version("s") == 2
  })
}

test "a gain outlasts a newer index that's stalled, and doesn't hold that up" {
  with_watcher(choosing("amd64"), () => {
    deliver_lists(1, usual_lists())
    remove_file("m/incoming/pool/a_arm64.deb")
    restart(choosing("amd64,arm64"))
    expect page_soon_says("<code>pool/a_arm64.deb")
    var lists = usual_lists()
    lists[arm64_list] = list_with_digests(["b_arm64.deb"])
    send_section("s", each(1, 2), lists)
    wait(5s)
    wait(25h, jumps: 1)

    upstream.send_packages(["a_arm64.deb"])
    expect becomes_true(5s, () => public_paths() == usual_files(["amd64", "arm64"]))
    upstream.send_packages(["b_arm64.deb"])
    expect becomes_true(5s, () => download("dists/s/{arm64_list}") == lists[arm64_list])
  })
}

test "a gain whose list can't be used leaves the section as it is" {
  with_watcher(choosing("amd64"), () => {
    var lists = usual_lists()
    lists[arm64_list] = each("Filename: ../x\nSize: 1\n", "Filename: pool/doc_all.deb\nSize: 1\n")
    deliver_lists(1, lists)
    restart(choosing("amd64,arm64"))
    expect page_soon_says("A newer index has to mend that") and page_says("waiting to gain arm64")
    expect page_says("Needs attention") and public_paths() == usual_files(["amd64"])
  })
}

// Leaves s public with amd64 and source, the watcher stopped, and only arm64's files in incoming/.
fn prepare_for_gain() {
  deliver_lists(1, usual_lists())
  wait(2s)
  main_host().kill()
  for path in ["dists/s/{source_list}", "pool/a.dsc", "pool/a_amd64.deb"] {
    remove_file("m/incoming/{path}")
  }
}

// Returns whether arm64 is whole. Otherwise it has to be absent.
fn has_arm64() -> Bool {
  files = public_paths()
  expect files.has_all(usual_files(["amd64", "source"]))
  if not files.has("dists/s/{arm64_list}") { return false }
  expect files == usual_files(["amd64", "arm64", "source"])
  expect download("dists/s/{arm64_list}") == usual_lists()[arm64_list]
  expect download("pool/a_arm64.deb") == "a_arm64.deb"
  true
}

test "whatever fails during a gain, the architecture is whole or absent, and nothing is lost" {
  set_time_limit(120s)
  with_watcher(choosing("amd64,source"), () => {
    prepare_for_gain()
    simulate(() => {
      start_watcher(choosing("amd64,arm64"))
      wait(3s)
    })

    main_host().kill()
    was_gained = has_arm64()

    // Going back on the choice keeps what was gained, and otherwise leaves nothing of it.
    start_watcher(choosing("amd64"))
    wait(5s)
    restart_after_power_loss(choosing("amd64"))
    wait(grace + 5m, jumps: 4)
    wait(35s)
    expect has_arm64() == was_gained
    if not was_gained { expect public_paths() == usual_files(["amd64", "source"]) }

    restart(choosing("arm64"))
    expect becomes_true(5s, has_arm64)
  })
}

test "wherever a crash cuts into dropping an architecture, it's whole or absent" {
  set_time_limit(120s)
  with_watcher(choosing(none), () => {
    deliver_lists(1, usual_lists())
    restart(choosing("amd64"))
    wait(2s)
    send_section("s", 2, usual_lists())
    simulate(only: [:crash, :power_loss], () => wait(3s))
    main_host().kill()

    everything = usual_files(["amd64", "arm64", "source"])
    gone: List<Text> = if public_version("s") == 1 { [] } else { [arm64_list, source_list] }
    expect public_paths() == everything.difference(Set.of(gone.map(name => "dists/s/{name}")))
    start_watcher(choosing("amd64"))
    expect is_soon_public("s", 2)
    wait(grace + 5m, jumps: 4)
    expect public_paths() == usual_files(["amd64"])
  })
}

test "a gain that fails keeps no size from another section, even after a restart" {
  with_watcher(choosing("amd64,source"), () => {
    prepare_for_gain()
    main_host().edit_disk(disk => disk.supports_swaps = false)
    start_watcher(choosing("amd64,arm64"))
    expect page_soon_says("be published with more architectures")
    expect download("pool/a_arm64.deb") == "a_arm64.deb" and not has_arm64()
    if each(false, true) {
      restart_after_power_loss(choosing(each("amd64", "amd64,arm64")))
      wait(5s)
    }

    send_rival()
    expect is_soon_public("t", 1)
    wait(grace * 2)
    expect download("pool/a_arm64.deb") == "1234567890" and not has_arm64()
  })
}

test "a section that's withdrawn during a gain only comes back with what's chosen" {
  with_watcher(choosing("amd64,source"), () => {
    var lists = usual_lists()
    lists["{arm64_list}.xz"] = "packed"
    deliver_lists(1, lists)
    Exec.register("xz", Script { steps: [:sleep(20s)] })
    restart(choosing("amd64,arm64"))
    expect page_soon_says("Checking the index")
    withdraw("s")
    expect becomes_true(90s, () => public_version("s") == 1)
    expect download("dists/s/{source_list}") is none
      and download("dists/s/{arm64_list}") is not none
  })
}

test "a section that has gained an architecture can be withdrawn and put back" {
  with_watcher(choosing("amd64,source"), () => {
    prepare_for_gain()
    start_watcher(choosing("arm64"))
    expect becomes_true(5s, has_arm64)
    main_host().run_function(() => io.remove_tree("m/incoming/dists/s"))
    withdraw("s")
    wait(1m)
    if each(false, true) { main_host().kill() }
    main_host().run_function(() => io.rename("withdrawn", "m/public/dists/s"))
    restart(choosing("amd64"))
    wait(grace * 2)
    expect has_arm64()
  })
}

test "someone who removes a gained list from public/ by hand doesn't lose the other architectures" {
  with_watcher(choosing("amd64,source"), () => {
    prepare_for_gain()
    start_watcher(choosing("arm64"))
    expect page_soon_says("carries amd64, arm64 and source")
    main_host().kill()
    remove_file("m/public/dists/s/{arm64_list}")
    start_watcher(choosing("amd64"))
    wait(grace * 2)
    expect public_paths().has_all(usual_files(["amd64", "source"]))
  })
}

test "a gain spares the usual name of a list that's no longer named" {
  with_watcher(choosing("amd64,i386"), () => {
    var lists = usual_lists()
    lists["main/Contents-i386"] = "contents"
    deliver_lists(1, lists)
    deliver_lists(2, usual_lists())
    restart(choosing("amd64,arm64"))
    expect page_soon_says("carries amd64 and arm64")
      and public_paths().has("dists/s/main/Contents-i386")
  })
}

test "an unsigned index that's already public still gains, once its section is signed" {
  with_watcher(choosing("amd64,source"), () => {
    prepare_for_gain()
    send("dists/s/Release.gpg", "signature")
    start_watcher(choosing("amd64,arm64"))
    expect becomes_true(5s, has_arm64)
  })
}
