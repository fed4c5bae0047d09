// Tries what an index that keeps failing does to the rest of its section, on the real main.
import exec { Script }
import file_details
import io
import server/scenarios { becomes_true, main_host, wait }
import ./harness { page_says, page_soon_says, restart, start_watcher, with_watcher }
import ./upstream {
  clear_incoming, download, index_of, list_with_digests, public_version, send, send_lists,
  send_packages,
}

with scenarios

// Sends an index of section s with these packages for amd64, and lets the watcher take it in. Every
// index has the same list for i386.
fn send_for_amd64(version: Int, packages: [Str], unsent: [(Str, Str)] = []) {
  (amd64, i386) = (list_with_digests(packages), list_with_digests(["i386.deb"]))
  lists: [(Str, Str)] = [("binary-amd64/Packages", amd64), ("binary-i386/Packages", i386)]
  send_lists("s", version, lists, unsent)
  wait(5s)
}

fn publish_first(packages: [Str]) {
  send_packages(packages + ["i386.deb"])
  send_for_amd64(1, packages)
  expect public_version("s") == 1
}

// Sends a whole index that has a file where the first one has a folder.
fn send_file_for_folder(version: Int) {
  clear_incoming("pool/x")
  send_packages(["x"])
  send_for_amd64(version, ["x"])
}

test "an older index is published while a newer one fails, and clears the way for it" {
  options = "--grace 2s --architectures amd64"
  with_watcher(options, () => {
    publish_first(["x/a.deb"])
    send_for_amd64(2, ["b.deb"])
    send_file_for_folder(3)
    expect page_says("be published")
    if each(false, true) { restart(options) }

    send_packages(["b.deb"])
    expect becomes_true(1m, () => public_version("s") == 2)
    expect download("pool/x/a.deb") == "x/a.deb"
    expect becomes_true(1m, () => public_version("s") == 3) and download("pool/x") == "x"
  })
}

test "a public index gains an architecture while a newer one fails" {
  with_watcher("--architectures amd64", () => {
    publish_first(["x/a.deb"])
    send_file_for_folder(2)
    restart("--architectures amd64,i386")
    expect page_soon_says("carries amd64 and i386", deadline: 1m)
    expect public_version("s") == 1 and download("pool/i386.deb") == "i386.deb"
    expect page_says("be published: &quot;public/pool/x") and not page_says("not here yet")
  })
}

// From the first look at an index's lists to the last step before its exchange.
type Failure =
  | no_unpacker
  | failing_unpacker
  | list_fills_disk
  | file_in_the_way
  | folder_in_the_way
  | no_permission
  | package_fills_disk
  | clashing_lists
  | overlong_list

// Sends a whole index that fails each time it's tried. The public one has pool/x/a.deb and pool/y.
fn send_failing(version: Int, failure: Failure) {
  large = "\n".repeat(300_000)
  match failure {
    :no_unpacker | :failing_unpacker => {
      Exec.register("xz", Script { code: 1, runnable: failure is :failing_unpacker })
      send("dists/s/Sources.xz", "packed")
      send_for_amd64(version, [], [("Sources.xz", "packed")])
    }
    :list_fills_disk => {
      Exec.register("gzip", Script { steps: [:stdout(large)] })
      send("dists/s/Contents.gz", "packed")
      main_host().edit_disk(disk => disk.free_bytes = 200_000)
      send_for_amd64(version, [], [("Contents", large), ("Contents.gz", "packed")])
    }
    :file_in_the_way => {
      clear_incoming("pool/y")
      send_packages(["y/c.deb", "d.deb"])
      send_for_amd64(version, ["y/c.deb", "d.deb"])
    }
    :folder_in_the_way => send_file_for_folder(version)
    :no_permission => {
      main_host().run_function(() => {
        io.make_folders("m/public/pool/closed")
        file_details.chmod("m/public/pool/closed", 0o555)
      })

      send_packages(["closed/c.deb"])
      send_for_amd64(version, ["closed/c.deb"])
    }
    :package_fills_disk => {
      list = "Filename: pool/large\nSize: {large.size}\n"
      send("pool/large", large)
      send("dists/s/Packages", list)
      main_host().edit_disk(disk => disk.free_bytes = 200_000)
      send_for_amd64(version, [], [("Packages", list)])
    }
    // Lists with one digest stand in for each other, so only the first of each pair has to arrive.
    :clashing_lists | :overlong_list => {
      send("dists/s/a", "same")
      other = if failure is :clashing_lists { "a/b" } else { "x".repeat(300) }
      send_for_amd64(version, [], [("a", "same"), (other, "same")])
    }
  }

  expect page_soon_says(failure_of(version), deadline: 65s)
}

fn failure_of(version: Int) -> Text {
  "{(8 + version).zero_pad(2)}:00:00 UTC couldn&#39;t be published"
}

test "whatever makes newer indexes fail, a gain and an older index get their turns" (
  second: Failure?,
) {
  set_time_limit(120s)
  with_watcher("--architectures amd64", () => {
    publish_first(["x/a.deb", "y"])
    send_for_amd64(2, ["b.deb"])
    send_failing(4, each(Failure.all))
    if second is some(failure) { send_failing(3, failure) }

    restart("--architectures amd64,i386")
    expect page_soon_says("carries amd64 and i386", deadline: 1m)
    send_packages(["b.deb"])
    expect becomes_true(1m, () => public_version("s") == 2)
    wait(35s)
    expect page_says(failure_of(4)) and page_says(failure_of(3)) == (second is not none)
  })
}

test "after a failure, the page doesn't call a whole index's files absent" {
  with_watcher("--architectures amd64", () => {
    publish_first(["x"])
    clear_incoming("pool/x")
    phrase = if each(true, false) {
      send_packages(["x/a.deb", "b.deb", "c.deb"])
      send_for_amd64(2, ["x/a.deb", "b.deb", "c.deb"])
      "public/pool/x/a.deb"
    } else {
      Exec.register("xz", Script { runnable: false })
      lists: [(Str, Str)] = [("Packages.xz", "packed"), ("Translation-en", "text")]
      for (name, contents) in lists { send("dists/s/{name}", contents) }
      send_for_amd64(2, [], lists)
      "xz couldn&#39;t be run"
    }

    for _ in 0..2 {
      expect page_says(phrase) and page_says("unchecked") and not page_says("here yet")
      wait(1m)
    }
  })
}

test "lists that are lacking are only called unchecked once a failure keeps them from being read" {
  with_watcher(() => {
    packed = "more than ten bytes"
    send("dists/s/Release", index_of(1, [("Packages", "\n"), ("Packages.xz", packed)]))
    send("dists/s/Packages.xz", packed[..10])
    expect page_soon_says("It lacks 2 of its 2 files. The missing lists may name more.")
    expect page_soon_says("not at the stated size</h4><ul><li><code>dists/s/Packages.xz<")
    reason = "to be unpacked from a compressed form that can&#39;t be used yet"
    expect page_says("{reason}</h4><ul><li><code>dists/s/Packages<")

    main_host().kill()
    send("dists/s/Packages.xz", packed)
    Exec.register("xz", Script { runnable: false })
    start_watcher()
    expect page_soon_says("xz couldn&#39;t be run") and page_says("2 files are unchecked")
    expect page_says("It may lack 2 of its 2 files. The unread lists may name more.")
  })
}

test "during slow work, the page doesn't go on calling the files that it has found absent" {
  with_watcher("", () => {
    Exec.register("xz", Script { steps: [:sleep(20s)] })
    index = index_of(1, [("Packages", ""), ("Packages.xz", "packed")])
    if each(false, true) { send("dists/s/InRelease", index) } else { send("dists/s/other", "") }
    wait(5s)
    expect page_says("not here yet")

    send("dists/s/Packages.xz", "packed")
    send("dists/s/InRelease", index)
    wait(10s)
    expect page_says("Checking the index") and not page_says("here yet")
  })
}
