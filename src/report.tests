import exec { Script }
import io
import semaphore
import server/scenarios { main_host }
import ./bench { with_mirror }
import ./ledger { Ledger }
import ./mirror { Holds, Mirror, PublicLock }
import ./upstream { index_of, packages_list, send, send_index, send_lists, send_packages }

with scenarios, Holds = Ledger.new(1h, Map()), PublicLock = semaphore.Semaphore.new(1)

// Makes a pass over the section, and expects its report to say all of these.
fn expect_report(mirror: Mirror, standing: Standing, phrases: [Str]) {
  var stable = Section.open(mirror, "stable")
  stable.pass(mirror)
  report = of_section(mirror, stable, Holds.summaries("stable"))
  expect report.standing == standing
  for phrase in phrases { expect show_details(report.details).text().contains(phrase) }
}

test "each lacking file is counted under its reason, and the first few are named" {
  with_mirror(mirror => {
    many = List.filled_by(30, number => "absent-{number}")
    send_index("stable", 1, many.map(name => name[..]) + ["<short>", "here"])
    send("pool/<short>", "12")
    send_packages(["here"])
    expect_report(mirror, :waiting, [
      "It lacks 31 of its 33 files.",
      "30 files are not here yet",
      "pool/absent-24",
      "and 5 more",
      "1 file is not at the stated size",
      "pool/&lt;short&gt;",
      "2 of 7 bytes",
    ])
  })
}

test "while a section is working, its absent files join the unchecked ones, in their order" {
  with_mirror(mirror => {
    // The lists alternate between two reasons for being absent, and one has another reason.
    names = List.filled_by(20, number => "list-{number.zero_pad(2)}")
    rows = names.flat_map(name => [copy name, "{name}.xz"]) + ["short"]
    send("dists/stable/Release", index_of(1, rows.map(name => (name[..], name[..]))))
    send("dists/stable/short", "?")
    var stable = Section.open(mirror, "stable")
    stable.pass(mirror)
    report = of_section(mirror, stable, [])
    expect show_details(report.details).text().contains("20 files are not here yet")

    text = show_details(report.details_while_working()).text()
    expect text.contains("It may lack 41 of its 41 files. The unread lists may name more.")
    expect text.contains("40 files are unchecked") and text.contains("and 15 more")
    expect text.contains("1 file is not at the stated size") and not text.contains("here yet")
    named = text.split_text("<code>dists/stable/").list()[1..].map(item => copy item.cut('<').0)
    expect named == rows[..25] + ["short"]
  })
}

test "a report says why an index was refused, and what's being kept" {
  with_mirror(mirror => {
    expect_report(mirror, :waiting, ["InRelease file is not here yet"])
    send("dists/stable/Release", "nonsense\n")
    expect_report(mirror, :stuck, ["it has no valid Date field"])
    send_index("stable", 2, [])
    expect_report(mirror, :current, [])
    send_index("stable", 1, [])
    expect_report(mirror, :waiting, ["is older than the public one"])
    send_index("stable", 1_000_000, [])
    expect_report(mirror, :waiting, ["is dated 2141-"])
    send_index("stable", 3, ["ant"])
    send_packages(["ant"])
    expect_report(mirror, :current, ["Keeping 1 file of a retired index until 2027-03-01 10:00:"])
  })
}

test "a report says what more copying won't mend" {
  with_mirror(mirror => {
    send_index("stable", 1, ["ant"])
    send_packages(["ant"])
    expect_report(mirror, :current, [])
    (list, phrase) = each(
      ("Filename: pool/ant\nSize: 4\n", "needed at another size by a public or recently retired"),
      ("Filename: pool\nSize: 4\n", "here as a folder"),
      ("Filename: ../../etc/passwd\nSize: 4\n", "allowed as a package"),
    )

    send_lists("stable", 2, [("Packages", list)])
    expect_report(mirror, :stuck, [phrase])
  })
}

test "a report adds why a layout isn't published, exactly when that's so" {
  with_mirror(mirror => {
    index = index_of(1, [("Packages", "")])
    top: [Text] = each([], ["Release.gpg"], ["Release", "Release.gpg"], ["Release"], ["InRelease"])
    for name in top { send("dists/stable/{name}", index) }

    // The last two are an ordinary list, and the unfinished work of a copying tool.
    (below, contents, is_index) = each(
      ("updates/Release", index[..], true),
      ("a/b/InRelease", index[..], true),
      ("updates/Release", "MD5Sum:\n 00 0 Packages\n", true),
      ("main/binary-all/Release", "Archive: stable\nComponent: main\n", false),
      (".~tmp~/InRelease", index[..], false),
    )

    send("dists/stable/{below}", contents)
    var stable = Section.open(mirror, "stable")
    stable.pass(mirror)
    text = show_details(of_section(mirror, stable, []).details).text()

    has_own_index = top.has("Release") or top.has("InRelease")
    expect text.contains("signed by Release.gpg alone") == (top.size == 2)
    expect text.contains("in a deeper folder") == (is_index and not has_own_index)
    expect text.contains("InRelease file is not here yet") == (top.size == 2 or not has_own_index)
  })
}

fn says_absent(mirror: Mirror, section: Section) -> Bool {
  show_details(of_section(mirror, section, []).details).text().contains("here yet")
}

test "whichever call of the disk fails, no file that has arrived is called absent" {
  set_time_limit(120s)
  with_mirror(mirror => {
    list = packages_list(["ant", "bee"])
    Exec.register("xz", Script { steps: [:stdout(list)] })
    files: List<(Text, Text)> = [
      ("dists/stable/InRelease", index_of(1, [("Packages", list), ("Packages.xz", "packed")])),
      ("dists/stable/Packages.xz", "packed"),
      ("pool/ant", "ant"),
      ("pool/bee", "bee"),
    ]

    // An earlier pass finds some of them, and rightly calls the next one absent.
    var stable = Section.open(mirror, "stable")
    early = each(0..3)
    for (path, contents) in files[..early] { send(path, contents) }
    stable.pass(mirror)
    expect says_absent(mirror, stable)

    for (path, contents) in files[early..] { send(path, contents) }
    passing = each(0..350)
    main_host().edit_disk(disk => disk.failing_calls = [passing])
    stable.pass(mirror)
    expect not says_absent(mirror, stable)

    // The calls that were tried reach past the last look for a file.
    if passing == 349 { expect io.exists("m/public/pool/ant") }
  })
}

test "a compressed form is only called absent if it is" {
  with_mirror(mirror => {
    send("dists/stable/Release", index_of(1, [("Packages", "\n"), ("Packages.xz", "packed")]))
    found: Text? = each(none, "pack", "PACKED")
    if found is some(contents) { send("dists/stable/Packages.xz", contents) }
    var stable = Section.open(mirror, "stable")
    stable.pass(mirror)
    expect says_absent(mirror, stable) == (found is none)
  })
}
