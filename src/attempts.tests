// Tries publications that fail, and what they do to other sections, on the real main.
import file_details
import io
import sim
import server/scenarios { consistently, main_host, wait, write_file }
import ./harness {
  is_soon_public, page_says, page_soon_says, restart_after_power_loss, start_watcher, with_watcher,
  withdraw,
}
import ./upstream { clear_incoming, download, public_version, send, send_lists }

with scenarios

// Sends an index and its packages, in place of all those in incoming/.
fn send_with_packages(
  section: Str,
  version: Int,
  packages: [(Str, Str)],
  unsent: [(Str, Str)] = [],
) {
  clear_incoming("pool")
  for (path, contents) in packages { send(path, contents) }
  list = packages.map(((path, contents)) => "Filename: {path}\nSize: {contents.size}\n").join("\n")
  send_lists(section, version, [("Packages", list)], unsent)
}

// Makes t's index complete, though its lists x and x/y can't both be published.
fn send_clashing_lists(packages: [(Str, Str)]) {
  send_with_packages("t", 2, packages, [("x", "file"), ("x/y", "below")])
  send("dists/t/x", "file")
  wait(5s)
  clear_incoming("dists/t/x")
  send("dists/t/x/y", "below")
}

test "a section that was never public doesn't keep a size from another" {
  with_watcher(() => {
    send_clashing_lists([("pool/a.deb", "123456789")])
    expect page_soon_says("be published")

    send_with_packages("u", 1, [("pool/a.deb", "1234567890")])
    expect is_soon_public("u", 1) and download("pool/a.deb") == "1234567890"
    wait(1m)
    expect public_version("t") is none
    expect not page_says("retired index of t") and not page_says("of a retired index")
  })
}

fn make_read_only(folder: Path) {
  main_host().run_function(() => {
    io.make_folders(folder)
    file_details.chmod(folder, 0o555)
    io.sync(folder)
  })
}

type Failure = clashing_lists | overlong_list | folder_in_the_way | no_exchange | no_permission

// Has t's version 2 fail, once it has got as far as placing `package`.
fn fail_to_publish(failure: Failure, package: (Str, Str)) {
  match failure {
    :clashing_lists => send_clashing_lists([package])
    :overlong_list => {
      send_with_packages("t", 2, [package], [("a", "same"), ("{"x".repeat(300)}", "same")])
      send("dists/t/a", "same")
    }
    :folder_in_the_way => {
      send_with_packages("s", 1, [("pool/taken/inside", "s")])
      expect is_soon_public("s", 1)
      send_with_packages("t", 2, [package, ("pool/taken", "t")])
    }
    :no_exchange => {
      send_with_packages("t", 1, [])
      expect is_soon_public("t", 1)
      main_host().edit_disk(disk => disk.supports_swaps = false)
      send_with_packages("t", 2, [package])
    }
    :no_permission => {
      make_read_only("m/public/closed")
      send_with_packages("t", 2, [package, ("closed/b", "t")])
    }
  }

  expect page_soon_says("be published") and download(package.0) == package.1
}

test "however an attempt failed, it keeps no name from another section, even after a restart" {
  set_time_limit(120s)
  with_watcher(() => {
    fail_to_publish(each(Failure.all), ("pool/a/b", "t"))
    if each(false, true) {
      restart_after_power_loss()
      wait(5s)
    }

    wanted = each("pool/a/b", "pool/a", "pool/a/b/c")
    send_with_packages("u", 1, [(wanted, "uu")])
    expect is_soon_public("u", 1)
    expect consistently(35s, () => download(wanted) == "uu" and public_version("t") != 2)
    expect not page_says("of a retired index")
  })
}

test "an attempt that's stopped for lack of memory keeps no size, even after a restart" {
  set_time_limit(120s)
  sim.allow_panics(10)
  with_watcher(() => {
    send_with_packages("t", 1, [])
    expect is_soon_public("t", 1)
    main_host().kill()

    // It runs out as it goes through the old folder, once the package is in place.
    folder = "m/public/dists/t/{"{"x".repeat(200)}/".repeat(15)}"
    for number in 0..500 { write_file("{folder}{number}", "") }
    send_with_packages("t", 2, [("pool/a", "t")])
    start_watcher("--grace 1h --memory 1")
    expect page_soon_says("memory") and download("pool/a") == "t"
    if each(false, true) {
      restart_after_power_loss("--grace 1h --memory 1")
      wait(5s)
    }

    send_with_packages("u", 1, [("pool/a", "uu")])
    expect is_soon_public("u", 1) and public_version("t") == 1
  })
}

test "what a failed attempt placed serves its retries, and goes once it's given up" {
  with_watcher(() => {
    fail_to_publish(:clashing_lists, ("pool/a", "t"))
    clear_incoming("pool")
    wait(2h)
    expect download("pool/a") == "t"

    send_with_packages("t", 3, [])
    wait(65m)
    expect public_version("t") == 3 and download("pool/a") is none
  })
}

test "a failed attempt doesn't free a name that a public index needs" {
  with_watcher(() => {
    send_with_packages("s", 1, [("pool/a/b", "t")])
    expect is_soon_public("s", 1)
    fail_to_publish(:clashing_lists, ("pool/a/b", "t"))
    send_with_packages("u", 1, [(each("pool/a/b", "pool/a", "pool/a/b/c"), "uu")])
    wait(2h)
    expect public_version("u") is none and download("pool/a/b") == "t"
  })
}

// Leaves t's index in doubt, by a kill while it's being published. Its retries fail.
fn kill_during_attempt() {
  send_clashing_lists([("pool/a", "t")])
  expect page_soon_says("be published")
  main_host().edit_disk(disk => _ = disk.stall("m/work/t/scratch"))
  wait(35s)
  main_host().kill()
  main_host().edit_disk(disk => _ = disk.stall(none))
  start_watcher()
}

// Has t's index be public, and then withdrawn. Its retries fail.
fn withdraw_after_publishing() {
  send_with_packages("t", 2, [("pool/a", "t")])
  expect is_soon_public("t", 2)
  withdraw("t")
  make_read_only("m/public/dists")
  wait(35s)
}

test "an index that may have been seen keeps its grace period, and failed retries add nothing" {
  set_time_limit(120s)
  with_watcher(() => {
    send_with_packages("u", 1, [])
    expect is_soon_public("u", 1)
    if each(false, true) { kill_during_attempt() } else { withdraw_after_publishing() }
    wait(30m, jumps: 5)
    expect page_says("be published")
    if each(false, true) { restart_after_power_loss() }

    send_with_packages("u", 2, [("pool/a", "uu")])
    wait(29m, jumps: 5)
    expect download("pool/a") == "t" and page_says("retired index of t")
    wait(2m, jumps: 5)
    expect download("pool/a") == "uu" and public_version("t") is none
  })
}
