// Tries sections whose index and signature arrive in any order, on the real main.
import server/scenarios { main_host, read_file, remove_file, wait, write_file }
import ./harness { is_soon_public, page_says, page_soon_says, restart, with_watcher }
import ./upstream { download, index_of, packages_list, send, send_packages }

with scenarios

// Sends an index under this name, with its list but not its package.
fn send_as(name: Str, version: Int, package: Str) {
  list = packages_list([package])
  send("dists/s/Packages", list)
  send("dists/s/{name}", index_of(version, [("Packages", list)]))
  wait(5s)
}

fn send_package_and_wait(package: Str) {
  send_packages([package])
  wait(5s)
}

// Returns the name and the version of each index that's public.
fn public_indexes() -> List<(Text, Int)> {
  ["InRelease", "Release"].filter_map(name => {
    index = try download("dists/s/{name}")
    (copy name, try index.cut('\n').0.trim_prefix("Version: ").to_int())
  })
}

test "a Release that was waiting when Release.gpg arrived isn't published, and its InRelease is" {
  with_watcher(() => {
    send_as("Release", 1, "a.deb")
    send("dists/s/Release.gpg", "signature")
    wait(5s)
    send_package_and_wait("a.deb")
    for _ in 0..2 {
      expect public_indexes().is_empty() and page_says("Release.gpg alone isn&#39;t published")
      restart()
      wait(1m)
    }

    send_as("InRelease", 1, "a.deb")
    expect public_indexes() == [("InRelease", 1)] and download("dists/s/Release.gpg") is none
    expect page_says("Up to date")
  })
}

test "a Release that was held up by Release.gpg is published once that's removed" {
  with_watcher(() => {
    send_as("Release", 1, "a.deb")
    send("dists/s/Release.gpg", "signature")
    wait(5s)
    send_package_and_wait("a.deb")
    expect public_indexes().is_empty() and page_says("It's unsigned")

    remove_file("m/incoming/dists/s/Release.gpg")
    expect is_soon_public("s", 1) and page_soon_says("Up to date")
  })
}

test "a Release that was waiting when a newer InRelease arrived isn't published" {
  with_watcher(() => {
    send_as("Release", 1, "a.deb")
    send_as("InRelease", 2, "b.deb")
    send_package_and_wait("a.deb")
    expect public_indexes().is_empty()
    send_package_and_wait("b.deb")
    expect public_indexes() == [("InRelease", 2)]
  })
}

test "a Release that was waiting doesn't replace an older InRelease, and the page says why" {
  with_watcher(() => {
    send_as("Release", 2, "c.deb")
    send_packages(["a.deb"])
    send_as("InRelease", 1, "a.deb")
    expect public_indexes() == [("InRelease", 1)]
    if each(false, true) { remove_file("m/incoming/dists/s/InRelease") }
    send_package_and_wait("c.deb")
    expect public_indexes() == [("InRelease", 1)] and page_says("It's unsigned")
  })
}

test "a signature that arrives while a Release is being published stops it" {
  with_watcher(() => {
    send_as("Release", 1, "a.deb")
    write_file("m/work/s/scratch/package", "")
    main_host().edit_disk(disk => _ = disk.stall("m/work/s/scratch"))
    send_package_and_wait("a.deb")
    expect public_indexes().is_empty()
    send("dists/s/Release.gpg", "signature")
    main_host().edit_disk(disk => _ = disk.stall(none))
    wait(5s)
    expect public_indexes().is_empty() and page_says("It's unsigned")

    send_as("InRelease", 1, "a.deb")
    expect public_indexes() == [("InRelease", 1)]
  })
}

type Version = Int where 1 <= it <= 3
type Name = release | in_release | signature

table file_name(name: Name) -> Str {
  :release    => "Release"
  :in_release => "InRelease"
  :signature  => "Release.gpg"
}

type Step = arrive(Name, Version) | leave(Name) | package(Version) | restart

// Each index has a package of its own, and as in a real archive, an InRelease differs from its
// Release.
fn perform(step: Step) {
  match step {
    :arrive(:signature, version) => send("dists/s/Release.gpg", "signature {version}")
    :arrive(name, version) => {
      list = packages_list(["{version}.deb"])
      send("dists/s/Packages", list)
      send("dists/s/{file_name(name)}", "{index_of(version, [("Packages", list)])}As: {name}\n")
    }
    :leave(name) => remove_file("m/incoming/dists/s/{file_name(name)}")
    :package(version) => send_packages(["{version}.deb"])
    :restart => restart()
  }

  wait(5s)
}

fn incoming(name: Name) -> Text? { read_file("m/incoming/dists/s/{file_name(name)}") }

test "a signed section never gets a new unsigned index, in any order" (drawn: [Step; 8]) {
  set_time_limit(120s)

  // Most orders only matter if an index is waiting, and its package comes in the end.
  var steps: List<Step> = [:arrive(:release, 2)]
  steps.extend(drawn)
  for version in 1..=3 { steps.push(:package(version)) }
  with_watcher(() => {
    for step in steps {
      (signed, unsigned) = (download("dists/s/InRelease"), download("dists/s/Release"))
      perform(step)
      is_signed = (signed else incoming(:in_release) else incoming(:signature)) is not none
      if is_signed and download("dists/s/Release") is some(index) { expect index == unsigned }
      expect public_indexes().size <= 1 and download("dists/s/Release.gpg") is none
    }

    // Whatever is still waiting, the next index is published if it's of the right kind.
    for other in Name.all { perform(:leave(other)) }
    name: Name = if download("dists/s/InRelease") is none { :release } else { :in_release }
    send_packages(["last.deb"])
    send_as(file_name(name), 4, "last.deb")
    expect public_indexes() == [(file_name(name), 4)]
  })
}
