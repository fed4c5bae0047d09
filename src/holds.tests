import server/scenarios { move_clock, wait, write_file }
import ./bench { acquire, with_mirror }
import ./ledger { Ledger }
import ./lists { Listing }
import ./upstream { digest }

with scenarios, Holds = Ledger.new(1h, Map()), PublicLock = semaphore.Semaphore.new(1)

// Retiring an index syncs public/dists, so that has to be there.
fn with_dists(steps: fn(Mirror)) {
  with_mirror(mirror => {
    io.make_folders("m/public/dists")
    steps(mirror)
  })
}

fn index(version: Str) -> IndexId { IndexId { section: "stable", digest: digest(version) } }
fn files(names: [Str]) -> Listing { Map.of(names, name => (name, 1)) }

test "the next run knows what's in use, and when the rest was retired" {
  with_dists(mirror => {
    expect acquire(mirror, index("1"), files(["old", "kept"]))
    expect acquire(mirror, index("2"), files(["kept", "new"]))
    retire_all_but(mirror, "stable", index("2"))

    restarted = Ledger.new(1h, load_all(mirror.layout))
    expect not restarted.may_remove("old", Clock.now() + 59m)
    expect restarted.may_remove("old", Clock.now() + 1h)
    expect not restarted.may_remove(each("kept", "new"), Clock.now() + 1000h)
  })
}

test "setting the clock forward doesn't end a grace period, now or after a restart" {
  with_dists(mirror => {
    expect acquire(mirror, index("1"), files(["a"]))
    move_clock(100h)
    retire_all_but(mirror, "stable", none)
    expect not Ledger.new(1h, load_all(mirror.layout)).may_remove("a", Clock.now())
    move_clock(100h)
    expect not Holds.may_remove("a", mirror.steady_now())
    wait(1h)
    expect Holds.may_remove("a", mirror.steady_now())
  })
}

test "an index that's public again is no longer retired" {
  with_dists(mirror => {
    expect acquire(mirror, index("1"), files(["a"]))
    retire_all_but(mirror, "stable", none)
    retire_all_but(mirror, "stable", index("1"))
    expect not Holds.may_remove("a", mirror.steady_now() + 1000h)
    expect load_all(mirror.layout)[index("1")] == Hold { files: files(["a"]) }
  })
}

test "a public index's other hold is only retired if it's known which is for its folder" {
  with_dists(mirror => {
    (partial, is_exact) = (id_of("stable", digest("1"), ["arm64"]), each(false, true))
    expect acquire(mirror, partial, files(["amd64"]))
    expect acquire(mirror, index("1"), files(["amd64", "arm64"]))
    expect acquire(mirror, index("0"), files(["old"]))
    retire_all_but(mirror, "stable", partial, is_exact)

    (restarted, later) = (Ledger.new(1h, load_all(mirror.layout)), Clock.now() + 1h)
    expect restarted.may_remove("old", later) and not restarted.may_remove("amd64", later)
    expect restarted.may_remove("arm64", later) == is_exact
  })
}

test "a damaged hold isn't taken for an empty one" {
  with_dists(mirror => {
    write_file("m/work/stable/holds/{digest("1")}", each("", "damaged"))
    expect load_all(mirror.layout) fails Damaged { .. }
  })
}

test "a failed retry leaves a grace period as it was, even if the clock is set before a restart" {
  with_dists(mirror => {
    expect acquire(mirror, index("1"), files(["a"]))
    retire_all_but(mirror, "stable", none)
    wait(20m)
    move_clock(each(0h, 100h, -100h))
    attempt = Attempt.new(mirror, index("1"), Holds.hold_of(index("1")))
    expect acquire(mirror, index("1"), files(["a", "b"]))
    _ = take attempt
    save_if_retired(mirror, index("1"))

    restarted = Ledger.new(1h, load_all(mirror.layout))
    expect not restarted.may_remove("a", Clock.now() + 39m)
    expect restarted.may_remove("a", Clock.now() + 40m) and restarted.may_remove("b", Clock.now())
  })
}
