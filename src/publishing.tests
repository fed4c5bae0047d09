import semaphore
import tasks
import server/scenarios { read_file, remove_file, write_file }
import ./bench { with_mirror }
import ./candidate { Arrival }
import ./ledger { Ledger }
import ./mirror { Holds, PublicLock }
import ./upstream { digest, index_of, packages_list, public_version, send, send_packages }

with scenarios, Holds = Ledger.new(1h, Map()), PublicLock = semaphore.Semaphore.new(1)

fn complete_candidate(mirror: Mirror, version: Int, packages: [Str]) -> Candidate {
  send_packages(packages)
  candidate_with(mirror, version, packages_list(packages))
}

fn candidate_with(mirror: Mirror, version: Int, list: Str) -> Candidate {
  send("dists/stable/main/Packages", list)
  contents = index_of(version, [("main/Packages", list)]).into_bytes()
  var found =
    Candidate.new("stable", Arrival { kind: :unsigned, contents, at: Clock.now() }, :everything)
  var cache = DigestCache.new()
  found.refresh(mirror, edit cache)
  expect found.is_complete()
  found
}

fn publish_afresh(mirror: Mirror, ready: Candidate) {
  var cache = DigestCache.new()
  publish(mirror, ready, edit cache)
}

test "a new index replaces the old one, whose list and packages stay for its visitors" {
  with_mirror(mirror => {
    publish_afresh(mirror, complete_candidate(mirror, 1, ["a/ant", "b/bee"]))
    publish_afresh(mirror, complete_candidate(mirror, 2, ["b/bee", "c/cat"]))

    (old_list, new_list) = (packages_list(["a/ant", "b/bee"]), packages_list(["b/bee", "c/cat"]))
    expect public_version("stable") == 2
    expect io.read_text("m/public/dists/stable/main/Packages") == new_list
    for list in [old_list, new_list] {
      expect io.read_text("m/public/dists/stable/main/by-hash/SHA256/{digest(list)}") == list
    }

    for name in ["a/ant", "b/bee", "c/cat"] { expect read_file("m/public/pool/{name}") == name }
  })
}

test "an index isn't published if a package goes or changes at the last moment" {
  with_mirror(mirror => {
    publish_afresh(mirror, complete_candidate(mirror, 1, ["ant"]))
    second = complete_candidate(mirror, 2, ["bee"])
    if each(true, false) { remove_file("m/incoming/pool/bee") } else { send("pool/bee", "b") }
    expect publish_afresh(mirror, second) fails Hitch.changed
    expect public_version("stable") == 1
  })
}

test "a package that's damaged after its check isn't placed" {
  with_mirror(mirror => {
    send_packages(["ant"])
    ready = candidate_with(mirror, 1, "{packages_list(["ant"])}SHA256: {digest("ant")}\n")
    send("pool/ant", "???")
    expect publish_afresh(mirror, ready) fails Hitch.bad_copy("pool/ant")
    expect public_version("stable") is none and read_file("m/public/pool/ant") is none
  })
}

test "a package takes a folder's name exactly when there's no file anywhere in that folder" {
  with_mirror(mirror => {
    io.make_folders("m/public/pool/ant")
    if each(false, true) { io.make_folders("m/public/pool/ant/a/b") }
    if each(false, true) { io.make_folders("m/public/pool/ant/c") }
    other: Text? = each(none, "m/public/pool/ant/d", "m/public/pool/ant/a/b/d")
    if other is some(path) { write_file(path, "other") }

    ready = complete_candidate(mirror, 1, ["ant"])
    if other is some(path) {
      expect publish_afresh(mirror, ready) fails io.Error { reason: :is_folder, .. }
      expect read_file(path) == "other"
    } else {
      publish_afresh(mirror, ready)
      expect read_file("m/public/pool/ant") == "ant"
    }
  })
}

test "writing over an incoming package doesn't change the public one" {
  with_mirror(mirror => {
    publish_afresh(mirror, complete_candidate(mirror, 1, ["ant"]))
    io.open_to_write("m/incoming/pool/ant").resize(0)
    expect read_file("m/public/pool/ant") == "ant"
  })
}

test "a package that another section places first isn't replaced under its visitors" {
  with_mirror(mirror => {
    ready = complete_candidate(mirror, 1, ["ant", "bee"])

    // The other section copied a rebuilt package of the same size, while this one's copy waited.
    _ = tasks.all(
      () => {
        while not io.exists("m/work/stable/scratch") { _ = tasks.yield_now() }
        semaphore.with_permit(PublicLock, () => {
          _ = tasks.sleep(1s)
          expect io.exists("m/work/stable/scratch/package")
          io.make_folders("m/public/pool")
          io.save("m/public/pool/ant", "ANT")
        })
      },
      () => publish_afresh(mirror, ready),
    )

    expect public_version("stable") == 1
    expect read_file("m/public/pool/ant") == "ANT" and read_file("m/public/pool/bee") == "bee"
  })
}
