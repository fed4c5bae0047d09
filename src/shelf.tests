import codec
import exec { Script }
import server/scenarios { write_file }
import ./bench { with_disk }
import ./packing { CannotUnpack }

with scenarios

fn with_shelf(steps: fn(Shelf)) { with_disk(() => steps(Shelf.new(Layout.new("."), "stable"))) }

fn list_of(name: Str, contents: Str) -> ListFile {
  ListFile { name, size: contents.size, digest: codec.hex(sha256.sha256(contents)) }
}

fn arrived(contents: Str) -> Settled {
  write_file("arrived", contents)
  arrivals.find_settled(".", "arrived", none, 0s)
}

test "an older list of the same size isn't mistaken for the new one" {
  with_shelf(shelf => {
    list = list_of("Packages", "version 2")
    expect shelf.add(list, arrived("version 1")) fails Lack.another_version
    expect not shelf.has(list)
    shelf.add(list, arrived("version 2"))
    expect io.read_text(shelf.path_of(list)) == "version 2"
    shelf.keep_only(Set())
    expect not shelf.has(list)
  })
}

test "a list that's already public needn't arrive again" {
  with_shelf(shelf => {
    list = list_of("main/Packages", "same")
    expect not shelf.reuse_public(list)
    write_file("public/dists/stable/main/by-hash/SHA256/{list.digest}", "same")
    expect shelf.reuse_public(list) and shelf.has(list)
  })
}

test "a list is made from its compressed form only if that gives what the index states" {
  with_shelf(shelf => {
    (plain, packed) = (list_of("Packages", "unpacked"), list_of("Packages.xz", "packed"))
    shelf.add(packed, arrived("packed"))

    Exec.register("xz", Script { steps: [:stdout(each("unpack", "UNPACKED", "unpacked too"))] })
    expect shelf.add_unpacked(plain, packed, :xz) fails Lack.another_version
    Exec.register("xz", Script { code: 1, steps: [:stderr("corrupt\n")] })
    expect shelf.add_unpacked(plain, packed, :xz) fails CannotUnpack {
      reason: "xz failed: corrupt",
    }

    Exec.register("xz", Script { runnable: false })
    expect shelf.add_unpacked(plain, packed, :xz) fails CannotUnpack { .. }
    expect not shelf.has(plain)

    Exec.register("xz", Script { steps: [:stdout("unp"), :stdout("acked")] })
    shelf.add_unpacked(plain, packed, :xz)
    expect io.read_text(shelf.path_of(plain)) == "unpacked"
  })
}
