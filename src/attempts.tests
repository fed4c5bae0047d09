// Tries publications that fail, and what they do to other sections, on the real main.
import io
import server/scenarios { becomes_true, consistently, main_host, read_file, start_command, wait }
import ./main
import ./upstream { download, index_of, public_version, send }

with scenarios

fn start_watcher() { _ = start_command("m --grace 1h") }

fn with_watcher(scene: fn()) {
  scenarios.run(main.main, autostart: false, files: [("m/incoming/README", "")], () => {
    start_watcher()
    scene()
  })
}

fn status_says(phrase: Str) -> Bool { read_file("m/public/status.html")?.contains(phrase) == true }
fn status_soon_says(phrase: Str) -> Bool { becomes_true(10s, () => status_says(phrase)) }

fn clear_incoming(name: Str) {
  top: Path = "m/incoming"
  main_host().run_function(() => io.remove_tree(top.inside(name) else panic("it's a plain path")))
}

// Sends an index and its packages, in place of all those in incoming/. Its other lists aren't sent.
fn send_section(section: Str, version: Int, packages: [(Str, Str)], others: [(Str, Str)] = []) {
  clear_incoming("pool")
  for (path, contents) in packages { send(path, contents) }
  list = packages.map(((path, contents)) => "Filename: {path}\nSize: {contents.size}\n").join("\n")
  send("dists/{section}/Packages", list)
  send("dists/{section}/Release", index_of(version, [("Packages", list[..])] + others))
}

fn is_soon_public(section: Str, version: Int) -> Bool {
  becomes_true(5s, () => public_version(section) == version)
}

// Makes t's index complete, though its lists x and x/y can't both be published.
fn send_clashing_lists(packages: [(Str, Str)]) {
  send_section("t", 2, packages, [("x", "file"), ("x/y", "below")])
  send("dists/t/x", "file")
  wait(5s)
  clear_incoming("dists/t/x")
  send("dists/t/x/y", "below")
}

test "a section that was never public doesn't keep a size from another" {
  with_watcher(() => {
    send_clashing_lists([("pool/a.deb", "123456789")])
    expect status_soon_says("be published")

    send_section("u", 1, [("pool/a.deb", "1234567890")])
    expect is_soon_public("u", 1) and download("pool/a.deb") == "1234567890"
    wait(1m)
    expect public_version("t") is none
    expect not status_says("retired index of t") and not status_says("of a retired index")
  })
}
