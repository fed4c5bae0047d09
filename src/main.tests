// These tests run the real main on a simulated machine.
import exec { Script }
import server/scenarios { becomes_true, consistently, run_command, start_command, wait, write_file }
import ./upstream {
  digest, index_of, packages_list, public_version, send, send_index, send_packages,
}

with scenarios

fn start_watcher() { _ = start_command("m --grace 1h") }

fn with_watcher(scene: fn()) {
  scenarios.run(main, autostart: false, files: [("m/incoming/README", "")], () => {
    start_watcher()
    scene()
  })
}

fn is_soon_public(section: Str, version: Int) -> Bool {
  becomes_true(5s, () => public_version(section) == version)
}

test "an index is published soon after its last file, whatever order they come in" {
  with_watcher(() => {
    list = packages_list(["ant", "bee"])
    var files: List<(Text, Text)> = [
      ("dists/stable/Release", index_of(1, [("Packages", list)])),
      ("dists/stable/Packages", list),
      ("pool/ant", "ant"),
      ("pool/bee", "bee"),
    ]

    while not files.is_empty() {
      expect consistently(6s, () => public_version("stable") is none)
      (path, contents) = files.remove(each(0..files.size))
      send(path, contents)
    }

    expect is_soon_public("stable", 1)
  })
}

test "a section that's stalled in any way doesn't delay another" {
  with_watcher(() => {
    send_index("lacking", 1, ["never"])
    send("dists/garbled/Release", "nonsense")
    Exec.register("xz", Script { steps: [:sleep(24h)] })
    send("dists/hung/Packages.xz", "packed")
    send("dists/hung/Release", index_of(1, [("Packages.xz", "packed")]))

    // This one wants a package of the healthy section at another size.
    greedy = "Filename: pool/ant\nSize: 4\n\nFilename: pool/never\nSize: 5\n"
    send("dists/greedy/Packages", greedy)
    send("dists/greedy/Release", index_of(1, [("Packages", greedy)]))
    send("pool/ant", "ant!")
    wait(10s)

    send_index("healthy", 1, ["ant"])
    send_packages(["ant"])
    expect is_soon_public("healthy", 1)
    expect Exec.calls.size == 1
    expect public_version(each("lacking", "garbled", "hung", "greedy")) is none
  })
}

test "a second copy refuses to start" {
  with_watcher(() => {
    second = run_command("m")
    expect second.exit_code == 1 and second.stderr.contains("another copy")
  })
}

test "it refuses to start unless it knows what every public index needs" {
  scenarios.run(main, autostart: false, files: [("m/incoming/README", "")], () => {
    (path, contents, message) = each(
      ("public/dists/a/Release", index_of(1, [("Packages", "")]), "wasn't published by this"),
      ("work/a/holds/{digest("")}", "nonsense", "is damaged"),
    )

    write_file("m/{path}", contents)
    result = run_command("m")
    expect result.exit_code == 1 and result.stderr.contains(message)
  })
}

test "a wrong command line is explained" {
  scenarios.run(main, autostart: false, () => {
    expect run_command("typo").stderr.contains("isn't a folder")
    expect run_command(each("", "m --grace=-1h", "m --settle soon")).exit_code == 2
  })
}
