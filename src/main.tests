// These tests run the real main on a simulated machine.
import exec { Script }
import file_details
import sim
import server/scenarios {
  becomes_true, checkpoint, consistently, main_host, read_file, remove_file, run_command,
  start_command, wait, write_file,
}
import ./harness {
  is_soon_public, on_machine, page, page_says, page_soon_says, restart, restart_after_power_loss,
  start_watcher, with_watcher, withdraw,
}
import ./upstream {
  digest, download, index_of, list_with_digests, long_digest, packages_list, public_version, send,
  send_index, send_lists, send_packages,
}

with scenarios

test "an index is published soon after its last file, whatever order they come in" {
  with_watcher(() => {
    list = packages_list(["ant", "bee"])
    var files: List<(Text, Text)> = [
      ("dists/stable/Release", index_of(1, [("Packages", list)])),
      ("dists/stable/Packages", list),
      ("pool/ant", "ant"),
      ("pool/bee", "bee"),
    ]

    while not files.is_empty() {
      expect consistently(6s, () => public_version("stable") is none)
      (path, contents) = files.remove(each(0..files.size))
      send(path, contents)
    }

    expect is_soon_public("stable", 1)
  })
}

test "a section that's stalled in any way doesn't delay another" {
  with_watcher(() => {
    send_index("lacking", 1, ["never"])
    send("dists/garbled/Release", "nonsense")
    Exec.register("xz", Script { steps: [:sleep(24h)] })
    send_lists("hung", 1, [("Packages.xz", "packed")])

    // This one wants a package of the healthy section at another size.
    greedy = "Filename: pool/ant\nSize: 4\n\nFilename: pool/never\nSize: 5\n"
    send_lists("greedy", 1, [("Packages", greedy)])
    send("pool/ant", "ant!")
    wait(10s)

    send_index("healthy", 1, ["ant"])
    send_packages(["ant"])
    expect is_soon_public("healthy", 1)
    expect Exec.calls.size == 1
    expect public_version(each("lacking", "garbled", "hung", "greedy")) is none
  })
}

test "a list that unpacks to more than there's memory for only stops its own section" {
  sim.allow_panics(10)
  with_watcher("--memory 4", () => {
    rows = List.filled_by(100, number => " 0 1 {number}\n").join("")
    unpacked = each(
      "Description: {"a".repeat(16 << 20)}",
      "Files:\n{" 0 1 a\n".repeat(500_000)}",
      "Directory: {"a".repeat(200_000)}\nFiles:\n{rows}",
    )

    Exec.register("xz", Script { steps: [:stdout(unpacked)] })
    send_lists("huge", 1, [("Sources.xz", "packed")])
    expect page_soon_says("memory")
    deliver("healthy", 1, ["ant"])

    send_index("huge", 2, ["ant"])
    expect becomes_true(40s, () => public_version("huge") == 2)
  })
}

fn deliver(section: Str, version: Int, packages: [Str]) {
  send_index(section, version, packages)
  send_packages(packages)
  expect is_soon_public(section, version)
}

fn exists(path: Str) -> Bool {
  top: Path = "m"
  main_host().run_function(() => io.exists(top.inside(path) else panic("it's a plain path")))
}

test "a package and a list that are no longer listed stay for the grace period, and then go" {
  with_watcher(() => {
    deliver("stable", 1, ["a/ant", "bee"])
    wait(2h)
    deliver("stable", 2, ["bee"])
    remove_file("m/incoming/pool/a/ant")
    old_list = "public/dists/stable/by-hash/SHA256/{digest(packages_list(["a/ant", "bee"]))}"

    wait(30m, jumps: 5)
    if each(false, true) { restart_after_power_loss() }

    wait(29m + 55s, jumps: 5)
    expect exists("public/pool/a/ant") and exists(old_list)
    wait(10s)
    expect not exists("public/pool/a") and not exists(old_list) and exists("public/pool/bee")
  })
}

test "a list that later indexes don't name keeps its usual name for the grace period" {
  with_watcher(() => {
    send("dists/stable/Packages", "")
    send("dists/stable/Packages.diff/T-1.gz", "patch")
    send("dists/stable/Release", index_of(1, [("Packages", ""), ("Packages.diff/T-1.gz", "patch")]))
    expect is_soon_public("stable", 1)

    for version in 2..=3 {
      deliver("stable", version, [])
      wait(29m, jumps: 5)
      expect download("dists/stable/Packages.diff/T-1.gz") == "patch"
    }

    wait(5m)
    deliver("stable", 4, [])
    expect not exists("public/dists/stable/Packages.diff")
  })
}

test "a list keeps its usual name when a later index brings its contents under other names" {
  with_watcher(() => {
    others: [Text] = each(["a/new", "b/new"], ["b/new", "a/new"])
    for at, names in [["a/old"], copy others, ["c/last"]] {
      for name in names { send("dists/stable/{name}", "same") }
      send("dists/stable/Release", index_of(at + 1, names.map(name => (name[..], "same"))))
      expect is_soon_public("stable", at + 1) and download("dists/stable/a/old") == "same"
    }
  })
}

test "a wrong SHA-512 digest can't replace an earlier list, or choose a path" {
  with_watcher(() => {
    for version, contents in ["old", "new"] {
      hash = if version == 0 { long_digest("old") } else { each(long_digest("old"), "../../../a") }
      index = index_of(version, [("Contents", contents)])
      send("dists/stable/Contents", contents)
      send("dists/stable/Release", "{index}SHA512:\n {hash} 3 Contents\n")
      expect is_soon_public("stable", version)
      expect download("dists/stable/by-hash/SHA512/{long_digest("old")}") == "old"
    }
  })
}

test "a package stays while another section lists it, or if it's listed again in time" {
  with_watcher(() => {
    deliver("stable", 1, ["ant"])
    deliver("testing", 1, ["ant", "bee", "cat"])
    deliver("testing", 2, [])
    wait(30m, jumps: 5)
    deliver("testing", 3, ["bee"])
    wait(2h)
    expect exists("public/pool/ant") and exists("public/pool/bee") and not exists("public/pool/cat")
  })
}

test "a section stays public when it leaves incoming/, until it's withdrawn" {
  with_watcher(() => {
    deliver("stable", 1, ["ant"])
    main_host().run_function(() => io.remove_tree("m/incoming/dists"))
    wait(2h)
    expect public_version("stable") == 1

    withdraw("stable")
    wait(59m)
    expect exists("public/pool/ant")
    wait(5m)
    expect not exists("public/pool/ant") and not exists("work/stable")
    deliver("stable", 2, ["bee"])
  })
}

test "a withdrawn section isn't brought back by an index that was waiting, or being worked on" {
  with_watcher(() => {
    deliver("stable", 1, ["ant"])
    (time_to_unpack, notice) = each((0s, "pool/bee"), (20s, "Checking the index"))
    Exec.register("xz", Script { steps: [:sleep(time_to_unpack), :stdout(packages_list(["bee"]))] })
    send_lists("stable", 2, [("Packages.xz", "packed")])
    expect page_soon_says(notice, deadline: 10s)

    main_host().run_function(() => io.remove_tree("m/incoming/dists/stable"))
    withdraw("stable")
    send_packages(["bee"])
    wait(2h)
    expect public_version("stable") is none and not exists("work/stable")
  })
}

test "a section doesn't go back to an older index by being withdrawn" {
  with_watcher(() => {
    deliver("stable", 2, ["ant"])
    send_index("stable", 1, ["ant"])
    wait(5s)
    withdraw("stable")
    if each(false, true) { restart() }

    wait(2h)
    expect public_version("stable") is none and page_says("older than one that was withdrawn")
    deliver("stable", 2, ["ant"])
  })
}

test "a section that's put back while the watcher is stopped keeps the packages that it shares" {
  with_watcher(() => {
    for section in ["stable", "testing"] { deliver(section, 1, ["ant"]) }
    main_host().run_function(() => {
      io.remove_tree("m/incoming/dists")
      for section in ["stable", "testing"] { io.rename("m/public/dists/{section}", "./{section}") }
    })

    wait(1m)
    main_host().kill()
    restored = each("stable", "testing")
    main_host().run_function(() => io.rename("./{restored}", "m/public/dists/{restored}"))
    wait(2h)
    start_watcher()
    wait(1m)
    expect public_version(restored) == 1 and exists("public/pool/ant")
  })
}

test "a restart applies its grace period to an index that's already retired" {
  with_watcher(() => {
    deliver("s", 1, ["a.deb"])
    deliver("s", 2, ["b.deb"])
    wait(10s)
    expect exists("public/pool/a.deb")
    restart("--grace 5s")
    expect becomes_true(3s, () => not exists("public/pool/a.deb")) and exists("public/pool/b.deb")
  })
}

test "a damaged record of waiting indexes only loses those that have left incoming/" {
  with_watcher(() => {
    for version, package in ["a.deb", "b.deb"] {
      send_lists("s", version + 1, [("Packages", list_with_digests([package]))])
      wait(5s)
    }

    main_host().kill()
    write_file("m/work/s/waiting", "junk")
    since = checkpoint()
    start_watcher()
    wait(5s)
    expect since.was_logged("is damaged, so the unfinished indexes in it are skipped")

    send_packages(["a.deb"])
    expect not is_soon_public("s", 1)
    send_packages(["b.deb"])
    expect is_soon_public("s", 2) and not exists("public/pool/a.deb")
  })
}

test "a package that's removed from public/ only returns with the next index" {
  with_watcher(() => {
    lists: [(Str, Str)] = [("Packages", list_with_digests(["a.deb"]))]
    send_lists("s", 1, lists)
    send_packages(["a.deb"])
    expect is_soon_public("s", 1)
    remove_file("m/public/pool/a.deb")
    restart()
    wait(35s)
    expect not exists("public/pool/a.deb") and page_says("Up to date")

    send_lists("s", 2, lists)
    expect is_soon_public("s", 2) and download("pool/a.deb") == "a.deb"
  })
}

test "if all of public/ is taken away, it's filled again" {
  with_watcher(() => {
    deliver("stable", 1, ["ant"])
    main_host().run_function(() => io.rename("m/public", "gone"))
    expect becomes_true(40s, () => public_version("stable") == 1) and exists("public/pool/ant")
  })
}

test "a package only changes its size after the old one's grace period" {
  with_watcher(() => {
    deliver("stable", 1, ["ant"])
    rebuilt = "Filename: pool/ant\nSize: 7\n"
    send_lists("stable", 2, [("Packages", rebuilt)])
    send("pool/ant", "rebuilt")
    wait(2h)
    expect public_version("stable") == 1

    withdraw("stable")
    wait(59m)
    expect public_version("stable") is none and read_file("m/public/pool/ant") == "ant"
    wait(5m)
    expect public_version("stable") == 2 and read_file("m/public/pool/ant") == "rebuilt"
  })
}

test "a file and a folder only trade a name after the old one's grace period" {
  with_watcher(() => {
    (earlier, later) = each(("ant", "ant/egg"), ("ant/egg", "ant"))
    deliver("stable", 1, [earlier])
    main_host().run_function(() => io.remove_tree("m/incoming/pool"))
    send_index("testing", 1, [later])
    send_packages([later])
    expect page_soon_says("a folder") and page_says("pool/{later}")

    deliver("stable", 2, [])
    wait(59m)
    expect public_version("testing") is none and read_file("m/public/pool/{earlier}") == earlier
    wait(5m)
    expect public_version("testing") == 1 and read_file("m/public/pool/{later}") == later
  })
}

test "a folder at the top gives up its name too, once its files have gone" {
  with_watcher(() => {
    deliver("stable", 1, ["ant"])
    deliver("stable", 2, [])
    main_host().run_function(() => io.remove_tree("m/incoming/pool"))
    list = "Filename: pool\nSize: 3\n"
    send_lists("stable", 3, [("Packages", list)])
    send("pool", "new")
    wait(65m)
    expect public_version("stable") == 3 and read_file("m/public/pool") == "new"
  })
}

test "a package that arrives as a link is published as a file of its own" {
  with_watcher(() => {
    send("pool/target", "ant")
    main_host().run_function(() => file_details.make_symlink("target", "m/incoming/pool/ant"))
    send_index("stable", 1, ["ant"])
    expect is_soon_public("stable", 1)
    send("pool/target", "changed")
    expect main_host().run_function(() => io.stat_no_follow("m/public/pool/ant"))?.kind == :file
    expect read_file("m/public/pool/ant") == "ant"
  })
}

test "a package that arrives as a link isn't taken while its target is open for writing" {
  with_watcher(() => main_host().run_function(() => {
    send("pool/target", "???")
    file = io.open_to_write("m/incoming/pool/target")
    file_details.make_symlink("target", "m/incoming/pool/ant")
    send_index("stable", 1, ["ant"])
    expect page_soon_says("still being written") and public_version("stable") is none

    file.write_at(0, "ant")
    file.close()
    expect is_soon_public("stable", 1) and read_file("m/public/pool/ant") == "ant"
  }))
}

test "an index that's cut off partway through its SHA256 field doesn't replace a whole one" {
  with_watcher(() => {
    deliver("stable", 1, ["ant"])
    lists: [(Str, Str)] = [("contrib/Packages", ""), ("Packages", packages_list(["ant"]))]
    send("dists/stable/contrib/Packages", "")
    md5_field = "MD5Sum:\n{lists.map(((name, list)) => " 00 {list.size} {name}\n").join("")}"
    send("dists/stable/Release", index_of(2, lists[..1]).replace("SHA256:", "{md5_field}SHA256:"))
    wait(1m)
    expect public_version("stable") == 1 and page_says("SHA256 field")

    send("dists/stable/Release", index_of(2, lists).replace("SHA256:", "{md5_field}SHA256:"))
    expect is_soon_public("stable", 2)
  })
}

test "an index that names itself is published as it came, unless it names nothing else" {
  with_watcher(() => {
    index = "{index_of(1, [("Packages", ""), ("Release", "8 bytes\n")])}"
      + "MD5Sum:\n 00 0 Packages\n 00 8 Release\n"
    send("dists/stable/Packages", "")
    send("dists/stable/Release", index)
    send("dists/bare/Release", index_of(1, [("Release", "8 bytes\n")]))
    expect is_soon_public("stable", 1) and download("dists/stable/Release") == index
    expect page_soon_says("it names no files") and public_version("bare") is none
  })
}

test "a list can't take the index's place, which would keep the watcher from starting" {
  with_watcher(() => {
    // The second list needn't arrive, since it has the first one's digest.
    send("dists/odd/Packages", "")
    send("dists/odd/Release", index_of(1, [("Packages", ""), ("InRelease/a", "")]))
    wait(1m)
    restart()
    deliver("stable", 1, ["ant"])
    expect public_version("odd") is none
  })
}

test "an index that had a path too long for Linux doesn't stop old files from being removed" {
  with_watcher(() => {
    deliver("stable", 1, ["ant"])

    // The first list needn't arrive, since it has the second one's digest.
    send("dists/stable/Packages", "")
    send("dists/stable/Release", index_of(2, [
      ("{"x/".repeat(2100)}Packages", ""),
      ("Packages", ""),
    ]))
    expect page_soon_says("Needs attention")
    send_index("stable", 3, ["bee"])
    send_packages(["bee"])
    wait(1m)
    deliver("stable", 4, [])
    wait(2h)
    expect not exists("public/pool/ant") and not exists("public/pool/bee")
    expect page_says("Up to date")
  })
}

test "a package can't have the name of a draft of the status page, which a save would remove" {
  with_watcher(() => {
    draft = ".status.html.499724ea92854afe.saving~"
    list = "Filename: {draft}\nSize: 3\n"
    send_lists("odd", 1, [("Packages", list)])
    send(draft, "odd")
    wait(2m)
    expect public_version("odd") is none and page_says("allowed as a package")
  })
}

test "the status page follows a section from its arrival to its publication" {
  with_watcher(() => {
    expect page_soon_says("No section has arrived")
    send_index("stable", 1, ["ant"])
    expect page_soon_says("pool/ant") and page_soon_says(">Waiting</td><td>none<")
    send_packages(["ant"])
    expect page_soon_says(">Up to date</td><td>2027-01-15 09:00:00 UTC<")
    expect not page_says("pool/ant")

    wait(10m)
    expect page_soon_says("As of 2027-03-01 09:10")
  })
}

test "the status page counts a package that arrives and then goes, while another is lacking" {
  with_watcher(() => {
    send_index("stable", 1, ["ant", "bee"])
    send_packages(["ant"])
    expect page_soon_says("It lacks 1 of its 3 files")

    if each(true, false) { remove_file("m/incoming/pool/ant") } else { send("pool/ant", "a") }
    wait(4s)
    expect page_says("It lacks 2 of its 3 files") and page_says("pool/ant")
  })
}

test "the status page counts a package that was public until its grace period ended" {
  with_watcher(() => {
    deliver("stable", 1, ["ant"])
    deliver("stable", 2, [])
    remove_file("m/incoming/pool/ant")
    send_index(each("stable", "testing"), 3, ["ant", "bee"])
    expect page_soon_says("It lacks 1 of its 3 files")
    wait(1h)
    expect page_soon_says("It lacks 2 of its 3 files") and page_says("pool/ant")
  })
}

// Returns the part of the status page that's about one section.
fn status_of(section: Str) -> Text {
  (page().cut_text("<h2>{section}</h2>").1 else "").cut_text("<h2>").0
}

test "the status page says that a Release.gpg alone, or a deeper index, isn't published" {
  with_watcher(() => {
    send("dists/s/Release.gpg", "signature")
    for folder in ["s", "n/updates"] { send_index(folder, 1, ["ant"]) }
    send_packages(["ant"])
    wait(1m)
    expect not exists("public/dists/s") and not exists("public/dists/n")
    expect status_of("s").contains("Release.gpg alone") and not status_of("s").contains("deeper")
    expect status_of("n").contains("deeper folder") and not status_of("n").contains("Release.gpg")

    index = index_of(1, [("Packages", packages_list(["ant"]))])
    send("dists/s/InRelease", index)
    expect becomes_true(5s, () => download("dists/s/InRelease") == index)
  })
}

test "the status page explains slow work, and work that failed" {
  with_watcher(() => {
    Exec.register("xz", Script { code: 1, steps: [:sleep(10s), :stderr("out of memory")] })
    send_lists("stable", 1, [("Packages.xz", "packed")])
    expect page_soon_says("Checking the index of 2027-01-15 09:00:00 UTC", deadline: 10s)
    expect page_soon_says("xz failed: out of memory", deadline: 15s)
      and page_soon_says("Needs attention")

    Exec.register("xz", Script {})
    expect page_soon_says("Up to date", deadline: 40s)
  })
}

test "the status page says that the disk is full, and the work goes on once it isn't" {
  with_watcher(() => {
    deliver("stable", 1, ["ant"])
    expect page_soon_says("Up to date")
    send_index("stable", 2, ["bee"])
    send_packages(["bee"])
    main_host().edit_disk(disk => disk.free_bytes = 0)
    expect page_soon_says("the disk is full") and public_version("stable") == 1

    main_host().edit_disk(disk => disk.free_bytes = 1_000_000)
    expect page_soon_says("Up to date", deadline: 40s) and public_version("stable") == 2
  })
}

test "if Linux has no watches left, it says so and still finds what arrives" {
  with_watcher(() => {
    main_host().edit_disk(disk => disk.max_watches = 1)
    send_index("stable", 1, ["ant"])
    expect page_soon_says("the watch failed") and page_soon_says("pool/ant")
    send_packages(["ant"])
    expect page_soon_says("Up to date", deadline: 40s)
  })
}

test "a second copy refuses to start" {
  with_watcher(() => {
    second = run_command("m")
    expect second.exit_code == 1 and second.stderr.contains("another copy")
  })
}

test "it refuses to start unless it knows what every public index needs" {
  on_machine(() => {
    (path, contents, message) = each(
      ("public/dists/a/Release", index_of(1, [("Packages", "")]), "wasn't published by this"),
      ("work/a/holds/{digest("")}", "nonsense", "is damaged"),
    )

    write_file("m/{path}", contents)
    result = run_command("m")
    expect result.exit_code == 1 and result.stderr.contains(message)
  })
}

test "a wrong command line is explained" {
  scenarios.run(main, autostart: false, () => {
    expect run_command("typo").stderr.contains("isn't a folder")
    expect run_command(each("", "m --grace=-1h", "m --settle soon")).exit_code == 2
  })
}

test "a limit of no memory ends the program before it changes anything" {
  on_machine(() => {
    result = run_command("m --memory 0")
    expect result.exit_code == 2 and result.stderr.contains("has to be at least 1")
    expect not exists("public") and not exists("work")
  })
}

test "an option that's given twice ends the program before it changes anything" {
  on_machine(() => {
    (option, first, other) = each(
      ("--architectures", "amd64", "source"),
      ("--extras", "a", "b"),
      ("--grace", "1h", "2h"),
      ("--settle", "1s", "2s"),
      ("--memory", "9", "10"),
    )

    words = "{option}{each(" ", "=")}{first} m {option}{each(" ", "=")}{each(first, other)}"
    watcher = start_command(words)
    wait(5s)
    expect watcher.exit_code() == 2 and watcher.stderr().contains(option)
    expect main_host().run_function(() => io.list_names("m")) == ["incoming"]
  })
}

test "a name that's repeated within one list counts once" {
  on_machine(() => {
    send("a", "extra")
    start_watcher("--architectures amd64,amd64 --extras a,a")
    send("dists/s/binary-amd64/Packages", "")
    send("dists/s/Release", index_of(1, [
      ("binary-amd64/Packages", ""),
      ("binary-i386/Packages", "\n"),
    ]))

    expect page_soon_says("carries amd64, and leaves out i386.") and download("a") == "extra"
  })
}
