// Plays the archive that's being mirrored, and the tool that copies it.
import codec
import io
import sha256
import time
import server/scenarios { main_host, read_file, write_file }

pub fn digest(contents: Str) -> Text { codec.hex(sha256.sha256(contents)) }

// Stands in for SHA-512, which the watcher doesn't check. test/apt.sh uses the real thing.
pub fn long_digest(contents: Str) -> Text { digest(contents).repeat(2) }

// Returns a Packages list. A package's contents are its name, so that gives its size.
pub fn packages_list(names: [Str]) -> Text {
  names.map(name => "Package: {name}\nFilename: pool/{name}\nSize: {name.size}\n").join("\n")
}

// The same, but it gives each package its SHA-256.
pub fn list_with_digests(names: [Str]) -> Text {
  names.map(name => "Filename: pool/{name}\nSize: {name.size}\nSHA256: {digest(name)}\n").join("\n")
}

// Later versions have later dates, and all those below 1,000 are before a scene begins.
pub fn date_of(version: Int) -> Moment { Moment.from_seconds(1_800_000_000 + version * 3600) }

// Returns an index for lists with these names and contents.
pub fn index_of(version: Int, lists: [(Str, Str)]) -> Text {
  date = time.format_http(date_of(version))
  rows = lists.map(((name, contents)) => " {digest(contents)} {contents.size} {name}\n")
  "Version: {version}\nDate: {date}\nSHA256:\n{rows.join("")}"
}

pub fn send(path: Str, contents: Str) { write_file("m/incoming/{path}", contents) }

pub fn send_packages(names: [Str]) {
  for name in names { send("pool/{name}", name) }
}

// Removes a file or a folder from incoming/, if it's there.
pub fn clear_incoming(name: Str) {
  top: Path = "m/incoming"
  main_host().run_function(() => io.remove_tree(top.inside(name) else panic("it's a plain path")))
}

// Sends these lists, and then an index that names them and any that are `unsent`.
pub fn send_lists(section: Str, version: Int, lists: [(Str, Str)], unsent: [(Str, Str)] = []) {
  for (name, contents) in lists { send("dists/{section}/{name}", contents) }
  send("dists/{section}/Release", index_of(version, lists + unsent))
}

// Sends an index and its one list, without the packages.
pub fn send_index(section: Str, version: Int, packages: [Str]) {
  send_lists(section, version, [("Packages", packages_list(packages))])
}

pub fn public_version(section: Str) -> Int? {
  index = try read_file("m/public/dists/{section}/Release")
  index.cut('\n').0.trim_prefix("Version: ").to_int()
}

// Unlike `read_file`, this finds a file by any of its hard links.
pub fn download(name: Str) -> Text? {
  public: Path = "m/public"
  path = public.inside(name) else panic("the tests use plain names")
  main_host()
    .run_function(() => io.read_text(path) catch io.Error { reason: :missing, .. } { none })
}
