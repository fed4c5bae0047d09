import server/scenarios { main_host, read_file, write_file }
import ./bench { acquire, with_mirror }
import ./ledger { IndexId, Ledger }
import ./upstream { digest }

with scenarios, Holds = Ledger.new(0s, Map()), PublicLock = semaphore.Semaphore.new(1)

test "a sweep finishes, and removes nothing, where a later index has made a file or a folder" {
  with_mirror(grace: 0s, mirror => {
    id = IndexId { section: "stable", digest: digest("1") }
    io.make_folders("m/public/dists")
    expect acquire(mirror, id, Map.of_pairs([("pool/a/b/c", 1)]))
    holds.retire_all_but(mirror, "stable", none)

    later = each("m/public/pool/a", "m/public/pool/a/b", "m/public/pool/a/b/c/d")
    write_file(later, "later")
    sweep(mirror, "stable")
    expect Holds.summaries("stable").is_empty() and read_file(later) == "later"
  })
}

test "a file that can't be removed keeps no other, and is tried again" {
  with_mirror(grace: 0s, mirror => {
    io.make_folders("m/public/dists")
    paths: [Text] = ["pool/a", "pool/b", "pool/c", "pool/d"]
    for files in paths.chunks(2) {
      id = IndexId { section: "stable", digest: digest(files[0]) }
      expect acquire(mirror, id, Map.of(files, path => (path, 1)))
      for path in files { write_file("m/public/{path}", "?") }
    }

    holds.retire_all_but(mirror, "stable", none)
    stuck = paths[each(0..4)]
    main_host().edit_disk(disk => disk.denied = ["m/public/{stuck}"])
    expect sweep(mirror, "stable") fails io.Error { reason: :denied, .. }
    expect paths.filter(path => read_file("m/public/{path}") is not none) == [stuck]

    main_host().edit_disk(disk => disk.denied = [])
    sweep(mirror, "stable")
    expect Holds.summaries("stable").is_empty() and read_file("m/public/{stuck}") is none
  })
}
