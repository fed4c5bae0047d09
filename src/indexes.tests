import server/scenarios { write_file }
import ./bench { with_mirror }
import ./upstream { index_of, send }

with scenarios

fn version(number: Int) -> Text { index_of(number, [("Packages", "")]) }

fn incoming_name(mirror: Mirror) -> Text {
  read_incoming(mirror, "stable", read_public(mirror.layout, "stable")).0.kind.file_name
}

test "a signed section waits for its InRelease" {
  with_mirror(mirror => {
    send("dists/stable/Release", version(2))
    expect incoming_name(mirror) == "Release"

    (sign, refusal) = each(
      ("incoming/dists/stable/Release.gpg", Refusal.signed_apart),
      ("public/dists/stable/InRelease", Refusal.lacking(:signed, :absent)),
    )

    write_file("m/{sign}", version(1))
    expect (incoming_name(mirror) catch Refusal(e) { "{e}" }) == "{refusal}"
    send("dists/stable/InRelease", version(2))
    expect incoming_name(mirror) == "InRelease"
  })
}

test "an index is refused if it's older than the public one, from the future or unreadable" {
  with_mirror(mirror => {
    write_file("m/public/dists/stable/Release", version(2))
    send("dists/stable/Release", version(1))
    expect incoming_name(mirror) fails Refusal.older_than_public(_)
    send("dists/stable/Release", version(1_000_000))
    expect incoming_name(mirror) fails Refusal.dated_ahead(_)
    send("dists/stable/Release", "")
    expect incoming_name(mirror) fails Refusal.malformed(:unsigned, "it's cut off")
    send("dists/stable/Release", version(2).cut_text("SHA256:").0)
    expect incoming_name(mirror) fails Refusal.malformed(
      :unsigned,
      "it names no files in a SHA256 field",
    )
    io.open_to_write("m/incoming/dists/stable/Release").resize(max_index_bytes + 1)
    expect incoming_name(mirror) fails Refusal.malformed(:unsigned, "it's over 10 MB")
  })
}

test "an index is only taken if each file that it names, in any way, will be waited for" {
  with_mirror(mirror => {
    field = each("MD5Sum", "SHA1", "SHA256", "sha512")
    (name, size) = (each("Packages", "Sources"), each(0, 1))
    row = "{each("\n ", "\n\t", " ")}{"a".repeat(64)} {size} {name}"
    contents = "{field}:{row}\n{version(1)}"
    send("dists/stable/Release", contents)

    (_, taken) = read_incoming(mirror, "stable", none) catch Refusal.malformed(_, _) {
      expect name != "Packages" or size != 0 or field == "SHA256"
      return
    }

    expect taken.lists.get(name)?.size == size
  })
}

test "a row for the index or its signature makes no difference, however and wherever it's given" {
  with_mirror(mirror => {
    field = each("MD5Sum", "SHA1", "SHA256", "sha512")
    name = each("Release", "InRelease", "Release.gpg")
    row = "{each("\n ", " ")}{each("a".repeat(64), "a".repeat(128), "?")} 8 {name}"
    others: [(Str, Str)] = each([], [("main/binary-amd64/Release", "")])
    send("dists/stable/Release", "{field}:{row}\n{index_of(1, others)}")

    if others.is_empty() {
      expect incoming_name(mirror) fails Refusal.malformed(
        :unsigned,
        "it names no files in a SHA256 field",
      )
    } else {
      taken = read_incoming(mirror, "stable", none).1
      expect taken.lists.keys() == ["main/binary-amd64/Release"] and taken.sha512_digests.is_empty()
    }
  })
}

test "an index that an earlier build published stays readable, if it only names Release.gpg" {
  with_mirror(mirror => {
    write_file("m/public/dists/stable/InRelease", index_of(1, [("Release.gpg", "")]))
    expect read_public(mirror.layout, "stable") is not none
  })
}

test "waiting indexes are kept for the next run" {
  with_mirror(mirror => {
    expect load_waiting(mirror.layout, "stable") == Waiting {}
    (kind, name) = each((IndexKind.unsigned, "Release"), (IndexKind.signed, "InRelease"))
    arrival = Arrival { kind, contents: version(1).into_bytes(), at: Clock.now() }
    saved = SavedArrival.of(arrival)
    expect saved.name == name and saved.as_arrival() == arrival

    waiting = Waiting { arrivals: [saved], newest_public: Clock.now() }
    save_waiting(mirror.layout, "stable", waiting)
    expect load_waiting(mirror.layout, "stable") == waiting
  })
}
