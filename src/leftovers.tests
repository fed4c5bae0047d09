// Tries indexes that disagree on a package's contents with an attempt that fails, on the real main.
import server/scenarios { becomes_true, main_host, start_command, wait }
import ./main
import ./upstream { digest, download, index_of, public_version, send }

with scenarios

const package = "pool/a.deb"

fn start_watcher() { _ = start_command("m --grace 1h") }

fn with_watcher(scene: fn()) {
  scenarios.run(main.main, autostart: false, files: [("m/incoming/README", "")], () => {
    start_watcher()
    scene()
  })
}

fn restart() {
  main_host().kill()
  start_watcher()
}

fn status_says(phrase: Str) -> Bool { download("status.html")?.contains(phrase) == true }

// Sends an index that gives the package three bytes, and the digest of any contents. One that's
// doomed fails after it has placed the package, since it has lists named both x and x/y.
fn send_index(section: Str, version: Int, contents: Str?, is_doomed: Bool = false) {
  field = contents.map(given => "SHA256: {digest(given)}\n") else ""
  list = "Filename: {package}\nSize: 3\n{field}"
  var lists: List<(Str, Str)> = [("Packages", list), ("x", "same")]
  for (name, text) in lists { send("dists/{section}/{name}", text) }
  if is_doomed { lists.push(("x/y", "same")) }
  send("dists/{section}/Release", index_of(version, lists))
}

fn fail_with_one(section: Str) {
  send(package, "one")
  send_index(section, 1, "one", is_doomed: true)
  expect becomes_true(10s, () => status_says("be published")) and download(package) == "one"
}

fn is_soon_public(section: Str, version: Int) -> Bool {
  becomes_true(5s, () => public_version(section) == version)
}

test "a package that only a failed attempt placed gives way to the one that an index means" {
  with_watcher(() => {
    fail_with_one("t")
    if each(false, true) { restart() }
    section = each("u", "t")
    send_index(section, 2, "two")
    wait(1m)
    expect public_version(section) is none and download(package) == "one"
    expect status_says("the wrong contents</h4><ul><li><code>{package}<")

    // A section that has a failing index only looks again when that's retried.
    send(package, "two")
    expect becomes_true(if section == "u" { 5s } else { 35s }, () => public_version(section) == 2)
    expect download(package) == "two"
    wait(1m)
    expect download(package) == "two"
  })
}

test "a package that a public index needs stays, though a failed attempt has it too" {
  with_watcher(() => {
    send(package, "one")
    send_index("s", 1, "one")
    expect is_soon_public("s", 1)
    fail_with_one("t")
    send_index("u", 1, "two")
    send(package, "two")
    expect is_soon_public("u", 1) and download(package) == "one"
  })
}
