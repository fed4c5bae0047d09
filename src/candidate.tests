import exec { Script }
import server/scenarios { remove_file, write_file }
import ./bench { with_mirror }
import ./ledger { Ledger }
import ./upstream { digest, index_of, packages_list, send, send_packages }

with scenarios, Holds = Ledger.new(1h, Map())

fn candidate_for(lists: [(Str, Str)]) -> Candidate {
  contents = index_of(1, lists).into_bytes()
  Candidate.new("stable", Arrival { kind: :unsigned, contents, at: Clock.now() }, :everything)
}

fn Candidate.look(edit self, mirror: Mirror) {
  var cache = DigestCache.new()
  @refresh(mirror, edit cache)
}

fn Candidate.lacks(edit self, mirror: Mirror) -> Text {
  @look(mirror)
  found = @lacking_lists.entry_list() + @lacking_packages.entry_list()
  found.map(entry => "{entry.key} {entry.value}").sorted().join(", ")
}

test "an index lacks its lists, and then the packages that they name" {
  with_mirror(mirror => {
    list = packages_list(["ant", "bee", "cat"])
    var candidate = candidate_for([("Packages", list)])
    write_file("m/public/pool/cat", "cat")
    expect candidate.lacks(mirror) == "Packages absent"
    send("dists/stable/Packages", packages_list(["ant", "bee", "cow"]))
    expect candidate.lacks(mirror) == "Packages another_version"
    send("dists/stable/Packages", list)
    send("pool/bee", "b")
    expect candidate.lacks(mirror) == "pool/ant absent, pool/bee wrong_size(1)"
    send_packages(["ant"])
    expect candidate.lacks(mirror) == "pool/bee wrong_size(1)"

    remove_file("m/incoming/pool/ant")
    send_packages(["bee"])
    expect candidate.lacks(mirror) == "pool/ant absent" and not candidate.is_complete()
    send_packages(["ant"])
    expect candidate.lacks(mirror) == "" and candidate.is_complete()
  })
}

test "a list that only comes compressed is read, whether or not the index names its plain form" {
  with_mirror(mirror => {
    list = packages_list(["ant"])
    Exec.register("xz", Script { steps: [:stdout(list)] })
    var both = candidate_for([("Packages", list), ("Packages.xz", "packed")])
    var packed_only = candidate_for([("Packages.xz", "packed")])
    expect both.lacks(mirror) == "Packages still_packed, Packages.xz absent"
    send("dists/stable/Packages.xz", "packed")
    expect both.lacks(mirror) == "pool/ant absent"
    expect packed_only.lacks(mirror) == "pool/ant absent"
  })
}

test "a list that can't be made from its compressed form is waited for, and isn't tried again" {
  with_mirror(mirror => {
    Exec.register("xz", Script { steps: [:stdout(packages_list(["bee"]))] })
    var candidate = candidate_for([("Packages", packages_list(["ant"])), ("Packages.xz", "packed")])
    send("dists/stable/Packages.xz", "packed")
    for _ in 0..2 {
      expect candidate.lacks(mirror) == "Packages packed_differently, pool/bee absent"
      expect Exec.calls.size == 2
    }
  })
}

test "a form that's empty, or in an unknown compression, doesn't hold up one that can be read" {
  with_mirror(mirror => {
    lists: [(Str, Str)] = [("Packages", ""), ("Packages.gz", ""), ("Packages.lz4", "packed")]
    for (name, contents) in lists { send("dists/stable/{name}", contents) }
    var candidate = candidate_for(lists)
    expect candidate.lacks(mirror) == "" and candidate.is_complete()
  })
}

test "an index lacks the patches that its lists name" {
  with_mirror(mirror => {
    list = "SHA256-Download:\n {digest("patch")} 5 T-1.gz\n"
    var candidate = candidate_for([("Packages.diff/Index", list)])
    send("dists/stable/Packages.diff/Index", list)
    expect candidate.lacks(mirror) == "Packages.diff/T-1.gz absent"
    send("dists/stable/Packages.diff/T-1.gz", "patch")
    expect candidate.lacks(mirror) == ""
  })
}

test "an index whose packages can't be known is never complete" {
  with_mirror(mirror => {
    (name, contents) = each(("Packages.lz4", "packed"), ("Packages", "nonsense"))
    var candidate = candidate_for([(name, contents)])
    send("dists/stable/{name}", contents)
    candidate.look(mirror)
    expect candidate.flaw is some(:malformed(reason)) and reason.contains(name)
    expect not candidate.is_complete()
  })
}

test "an index that an earlier build took in is never complete, if it only names Release.gpg" {
  with_mirror(mirror => {
    var candidate = candidate_for([("Release.gpg", "")])
    candidate.look(mirror)
    expect candidate.flaw is not none and not candidate.is_complete()
  })
}

test "a package is lacking while another index needs it to have another size" {
  with_mirror(mirror => {
    rival = IndexId { section: "testing", digest: "1" }
    expect Holds.hold(rival, Map.of_pairs([("pool/ant", 99)]), mirror.steady_now())
    var candidate = candidate_for([("Packages", packages_list(["ant"]))])
    send("dists/stable/Packages", packages_list(["ant"]))
    send_packages(["ant"])
    candidate.look(mirror)
    expect candidate.lacking_packages.get("pool/ant") == :disputed(rival)
  })
}
