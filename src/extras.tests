// Tries --extras on the real main.
import file_details
import shlex
import unix
import server/scenarios {
  becomes_true, consistently, main_host, remove_file, run_command, start_command, wait, write_file,
}
import ./harness {
  is_soon_public, on_machine, page, page_says, page_soon_says, restart, restart_after_power_loss,
  start_watcher, with_watcher,
}
import ./upstream { digest, download, public_version, send, send_index, send_lists, send_packages }

with scenarios

const key = "archive-key.asc"
const trace_file = "project/trace/master"
const usual = "README,archive-key.asc,project/trace/master"

// Returns the options for a list of extras, with the default grace period of two days. With no
// list, that option isn't given.
fn listing(list: Str?) -> Text {
  "--settle 1s {list.map(paths => "--extras {paths}") else ""}"
}

fn soon_reads(name: Str, contents: Str?) -> Bool {
  becomes_true(5s, () => public_contents().get(name) == contents)
}

fn deliver_extra(name: Str, contents: Str) {
  send(name, contents)
  expect soon_reads(name, contents)
}

// Leaves out the sections' folders, the status page, and any draft of that.
fn public_contents() -> Map<Text, Text> {
  entries = main_host().run_function(() => {
    if io.exists("m/public") { io.walk("m/public", folder => folder != "dists") } else { [] }
  })

  Map.of_pairs(entries.filter_map(entry => {
    if entry.stat.kind is :folder or entry.name.contains("status.html") { return none }
    (copy entry.name, try download(entry.name))
  }))
}

// Returns how the page begins to explain an extra's delay.
fn about(name: Str, phrase: Str) -> Text { "<code>{name}</code> {phrase}" }

fn metadata_of(name: Str) -> unix.Metadata {
  path = Layout.new("m").in_public(name)
  main_host().run_function(() => file_details.metadata(path, follow: false))
    else panic("{name} isn't public")
}

test "just the listed extras are published, even before any section has arrived" {
  list: Str? = each(usual, "README,README", none)
  with_watcher(listing(list), () => {
    for name in ["README", trace_file, "project/trace/other"] { send(name, "Olá\r\n\0{name}") }
    wait(5s)
    listed = ["README", trace_file].filter(name => list?.contains(name) == true)
    expect public_contents() == Map.of(listed, name => (copy name, "Olá\r\n\0{name}"))
    expect page_says(about(key, "is not here yet")) == (list == usual)
    expect page_says("Extra") == (list == usual) and not page_says("README")
  })
}

test "an extra that's overwritten in place is replaced once it's closed, while a section waits" {
  with_watcher(listing(usual), () => {
    send_index("s", 1, ["a.deb"])
    deliver_extra("README", "one")
    main_host().run_function(() => {
      (visitor, writer) = (io.open("m/public/README"), io.open_to_write("m/incoming/README"))
      writer.write_at(0, "two")
      wait(10s)
      expect io.read_text("m/public/README") == "one"
      expect io.read_text("m/public/status.html").contains("README</code> is still being written")

      writer.close()
      wait(3s)
      expect io.read_text("m/public/README") == "two" and visitor.read_all() == "one".bytes
    })

    expect public_version("s") is none and page_says(">Waiting<")
    expect not page_says("README")
  })
}

test "an extra leaves without a grace period, and a restart catches up" {
  with_watcher(listing(usual), () => {
    for name in usual.split(',') { deliver_extra(name, "one") }
    remove_file("m/incoming/README")
    expect soon_reads("README", none)

    main_host().kill()
    remove_file("m/incoming/{key}")
    send(trace_file, "two")
    start_watcher(listing(usual))
    expect soon_reads(key, none) and soon_reads(trace_file, "two")
  })
}

test "extras that can't be published hold up no section and no other extra" {
  with_watcher(listing(usual), () => {
    write_file("secret", "secret")
    send("project/trace/other", "one")
    main_host().run_function(() => {
      io.make_folders("m/incoming/README")
      file_details.make_symlink(each("../../secret", "/here/secret"), "m/incoming/{key}")
      file_details.make_symlink("other", "m/incoming/project/trace/master")
    })

    send_index("s", 1, ["a.deb"])
    send_packages(["a.deb"])
    wait(5s)
    expect public_version("s") == 1 and public_contents().keys() == ["pool/a.deb", trace_file]
    expect download(trace_file) == "one" and metadata_of(trace_file).kind is :file
    expect page_says("Up to date") and page_says(about("README", "is here as a folder"))
    expect page_says(about(key, "is unreadable ("))
    expect ["/here", "secret", "m/"].all(path => not page_says(path))

    send("project/trace/other", "two")
    expect soon_reads(trace_file, "two")
  })
}

test "an extra that's dropped from the list stays as it is" {
  with_watcher(listing(usual), () => {
    deliver_extra("README", "one")
    restart(listing(each(key, none)))
    send("README", "two")
    expect consistently(5s, () => download("README") == "one")
    remove_file("m/incoming/README")
    expect consistently(35s, () => download("README") == "one")
  })
}

test "a list with an empty or odd path ends the program before it changes anything" {
  on_machine(() => {
    list =
      each("README,", "../x", "/etc/passwd", "a//b", ".hidden", "status.html", "dists/README", "''")
    result = run_command("m --extras {list}")
    expect result.exit_code == 2 and result.stderr.contains("--extras takes")
    expect main_host().run_function(() => io.list_names("m")) == ["incoming"]
  })
}

test "an extra can be read by everyone, and is only copied again if either copy changes" {
  with_watcher(listing(usual), () => {
    main_host().run_function(() => io.save_private("m/incoming/README", "one"))
    expect soon_reads("README", "one")
    first = metadata_of("README")
    deliver_extra(key, "key")
    wait(1m)
    expect first.mode == 0o644 and metadata_of("README").changed == first.changed

    remove_file("m/public/README")
    expect becomes_true(35s, () => download("README") == "one")
  })
}

test "an extra's copy stays while the file can't be read" {
  with_watcher(listing(usual), () => {
    deliver_extra("README", "one")
    main_host().edit_disk(disk => disk.denied = ["m/incoming/README"])
    expect consistently(35s, () => download("README") == "one")
    expect page_says(about("README", "is unreadable ("))
  })
}

test "the page names every absent extra, whatever it's called" {
  listed = List.filled_by(30, n => "<{n}>") + ["x".repeat(300), "{"x/".repeat(2100)}x"]
  with_watcher(listing(listed.join(",")), () => {
    expect page_soon_says(about("&lt;29&gt;", "is not here yet"))
      and page().count("<li>") == listed.size
  })
}

test "an extra that a dropped one is in the way of waits, and the page gives no path of the server" {
  (dropped, added) = each(("project", trace_file), (trace_file, "project"))
  with_watcher(listing(dropped), () => {
    deliver_extra(dropped, "one")
    main_host().kill()
    main_host().run_function(() => io.remove_tree("m/incoming/project"))
    send(added, "two")
    _ = start_command("/here/m --extras {added}")
    expect page_soon_says(about(added, "couldn&#39;t be updated: &quot;public/project"))
    expect not page_says("/here") and download(dropped) == "one"

    remove_file("m/public/{dropped}")
    wait(30s)
    expect soon_reads(added, "two")
  })
}

test "a file and a folder can take each other's place" {
  list = each("project,{trace_file}", "{trace_file},project")
  with_watcher(listing(list), () => {
    is_stopped = each(false, true)
    for name in ["project", trace_file, "project"] {
      if is_stopped { main_host().kill() }
      main_host().run_function(() => io.remove_tree("m/incoming/project"))
      send(name, name)
      wait(2s)
      if is_stopped { start_watcher(listing(list)) }
      wait(3s)
      expect public_contents() == Map.of_pairs<Text, Text>([(name, name)])
    }
  })
}

// Sends an index whose only package is README, with these contents.
fn send_index_of_readme(section: Str, contents: Str) {
  list = "Filename: README\nSize: {contents.size}\nSHA256: {digest(contents)}\n"
  send_lists(section, 1, [("Packages", list)])
}

test "an extra that's also a package only changes or goes after its grace period" {
  with_watcher(listing(usual), () => {
    deliver_extra("README", "one")
    first = metadata_of("README")
    send_index_of_readme("s", "one")
    expect is_soon_public("s", 1) and metadata_of("README").changed == first.changed

    next: Str? = each("two", "three", none)
    if next is some(contents) { send("README", contents) } else { remove_file("m/incoming/README") }
    if each(false, true) { restart(listing(usual)) }
    expect page_soon_says(about("README", "is left as it is")) and download("README") == "one"

    send_index("s", 2, [])
    expect is_soon_public("s", 2)
    wait(47h, jumps: 1)
    expect consistently(5s, () => download("README") == "one")
    wait(1h, jumps: 1)
    expect soon_reads("README", next)
  })
}

test "a sweep leaves an extra to its own task" {
  with_watcher(listing(usual), () => {
    deliver_extra("README", "one")
    first = metadata_of("README")
    send_index_of_readme("s", "one")
    expect is_soon_public("s", 1)
    send_index("s", 2, [])
    expect is_soon_public("s", 2)
    wait(49h, jumps: 2)
    wait(35s)
    expect metadata_of("README").changed == first.changed and not page_says("retired")
  })
}

test "an extra's old copy is never taken for a package, by sections that name it at once" {
  with_watcher(listing(usual), () => {
    deliver_extra("README", "one")
    main_host().kill()
    contents = each("two", "three")
    for section in ["s", "t"] { send_index_of_readme(section, contents) }
    is_late = each(false, true)
    if not is_late { send("README", contents) }
    wait(2s)

    start_watcher(listing(each(usual, none)))
    if is_late {
      expect not is_soon_public("s", 1) and download("README") == "one"
      send("README", contents)
    }

    expect is_soon_public("s", 1) and is_soon_public("t", 1) and download("README") == contents
  })
}

test "an extra that's too large for the disk takes none of its room" {
  with_watcher(listing(usual), () => {
    deliver_extra("README", "one")
    send("README", "x".repeat(200_000))
    main_host().edit_disk(disk => disk.free_bytes = 100_000)
    send(key, "key")
    send_index("s", 1, [])
    expect is_soon_public("s", 1) and soon_reads(key, "key")
    expect page_soon_says(about("README", "couldn&#39;t be updated: &quot;public/README"))
    expect download("README") == "one"

    main_host().edit_disk(disk => disk.free_bytes = 300_000)
    expect becomes_true(35s, () => download("README")?.size == 200_000)
  })
}

test "an extra whose copy fails leaves no draft, and is tried again later or when it changes" {
  with_watcher(listing(usual), () => {
    deliver_extra(trace_file, "one")
    main_host().run_function(() => file_details.chmod("m/public/project/trace", 0o555))
    send(trace_file, "two")
    expect page_soon_says(about(trace_file, "couldn&#39;t be updated"))
    expect main_host().run_function(() => io.list_names("m/work/.extras/scratch")).is_empty()

    main_host().run_function(() => file_details.chmod("m/public/project/trace", 0o755))
    deliver_extra(key, "key")
    expect download(trace_file) == "one"
    if each(false, true) { wait(60s) } else { send(trace_file, "two") }
    expect soon_reads(trace_file, "two")
  })
}

test "whatever fails, visitors only find whole versions, and a restart catches up" {
  set_time_limit(120s)
  (first, second) = ("1".repeat(5000), "2".repeat(5000))
  with_watcher(listing(usual), () => {
    send(key, first)
    deliver_extra("README", first)
    wait(1s)

    for name in ["README", trace_file] { send(name, second) }
    remove_file("m/incoming/{key}")
    main_host().run_function(() => io.sync_tree("m/incoming"))
    simulate(() => wait(3s))
    main_host().power_loss()
    expect download("README") == first or download("README") == second
    expect (download(key) else first) == first and (download(trace_file) else second) == second

    start_watcher(listing(usual))
    wait(3s)
    main_host().power_loss()
    expect public_contents() == Map.of_pairs<Text, Text>([("README", second), (trace_file, second)])
  })
}

test "whatever fails as an index takes an extra's path, the package has its digest" {
  set_time_limit(120s)
  with_watcher(listing("README"), () => {
    deliver_extra("README", "one")
    send("README", "two")
    send_index_of_readme("s", "two")
    simulate(() => wait(3s))
    main_host().power_loss()
    expect public_version("s") is none or download("README") == "two"

    start_watcher(listing(none))
    expect is_soon_public("s", 1) and download("README") == "two"
  })
}

test "any path is refused or followed, and stops no other extra" (path: Text) {
  listed = parse_list("README,{path}") else return
  with_watcher(listing(shlex.join([listed.keys().join(",")])), () => deliver_extra("README", "one"))
}

test "an extra's name may be an equals sign" {
  with_watcher(listing("README,="), () => deliver_extra("=", "one"))
}

table Name | path: Str {
  readme   | "README"
  project  | "project"
  master   | "project/trace/master"
}

type Contents = one | two | three

type Step =
  | write(Name, Contents)
  | delete(Name)
  | make_folder(Name)
  | restart(is_listed: [Bool; 3], is_power_lost: Bool)

// Clears incoming/ of what's in a file's way, as a copying tool does.
fn make_way_for(name: Name) {
  top = Layout.new("m").in_incoming(name.path.cut('/').0)
  main_host().run_function(() => {
    if name is not :readme or io.stat(top)?.kind == :folder { io.remove_tree(top) }
  })
}

fn collide(a: Name, b: Name) -> Bool { a != b and a is not :readme and b is not :readme }

test "public/ and the page follow a plain model of extras" (steps: [Step; 12]) {
  set_time_limit(120s)
  with_watcher(listing("README,project,{trace_file}"), () => {
    var listed = Set.of(Name.all), incoming = Map<Name, Contents>(), public = Map<Name, Contents>()
    for step in steps {
      if step is :write(name, _) | :delete(name) | :make_folder(name) {
        make_way_for(name)
        incoming.retain((other, _) => other != name and not collide(other, name))
      }

      match step {
        :write(name, contents) => {
          send(name.path, contents.name)
          incoming[name] = contents
        }
        :delete(name) | :make_folder(name) => {
          remove_file("m/incoming/{name.path}")
          if step is :make_folder(_) { send("{name.path}/inner", "") }
        }
        :restart(is_listed, is_power_lost) => {
          listed = Set.of(Name.all.filter(name => is_listed[Int(name)]))
          paths = listed.map(name => name.path).join(",")
          options = listing(if listed.is_empty() { none } else { paths })
          if is_power_lost { restart_after_power_loss(options) } else { restart(options) }
        }
      }

      public.retain((name, _) => not listed.has(name))
      for name, contents in incoming {
        if listed.has(name) and not public.any((other, _) => collide(other, name)) {
          public[name] = contents
        }
      }

      wait(5s)
      expect public_contents()
        == Map.of_pairs(public.map((name, contents) => (copy name.path, copy contents.name)))
      for name in Name.all {
        expect page_says(about(name.path, "")) == (listed.has(name) and not public.has(name))
      }
    }
  })
}
