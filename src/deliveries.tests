// Sends editions of every kind to the real main, and checks all six rules in NOTES.md.
import server/scenarios { becomes_true, start_command }
import ./editions { Edition, Forms, Suffix, Suite }
import ./main
import ./upstream { download, index_of, public_version, send }

with scenarios

const grace = 1h

fn start_watcher() { _ = start_command("m --grace {grace} --settle 1s") }

fn with_watcher(scene: fn()) {
  files: [(Str, [u8])] = [("m/incoming/README", "")]
  scenarios.run(main.main, autostart: false, files: files, other_programs: editions.unpack, () => {
    start_watcher()
    scene()
  })
}

fn is_public(edition: Edition) -> Bool { download(edition.suite.index_path()) == edition.index() }

test "an edition is published whole, in whatever forms its lists come" {
  with_watcher(() => {
    edition = Edition {
      suite: each(Suite.all),
      version: 1,
      builds: [:first, none, :rebuilt],
      forms: each(Forms.all),
      suffix: each(Suffix.all),
    }

    edition.send(_ => true)
    expect becomes_true(5s, () => is_public(edition))
    for file in edition.files() {
      expect download(file.path) == file.contents
      expect download(file.lasting_path()) == file.contents
    }
  })
}

test "lists with one digest are published under all their names, once any of them has arrived" {
  with_watcher(() => {
    lists: [(Str, Str)] = [("contrib/Packages", ""), ("main/Packages", ""), ("main/Sources", "")]
    send("dists/stable/Release", index_of(1, lists))
    send("dists/stable/{lists[each(0..3)].0}", "")
    expect becomes_true(35s, () => public_version("stable") == 1)
    for (name, _) in lists { expect download("dists/stable/{name}") == "" }
  })
}
