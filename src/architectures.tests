test "a list belongs to the architecture of its last step that has one" {
  (name, architecture) = each(
    ("main/binary-i386/Packages", "i386"),
    ("main/debian-installer/binary-i386/Packages", "i386"),
    ("main/binary-hurd-i386/Packages", "hurd-i386"),
    ("main/binary-all/Packages", "all"),
    ("main/binary-arm64/Packages.diff/Index", "arm64"),
    ("main/Contents-arm64.diff/Index", "arm64"),
    ("main/Contents-udeb-arm64.gz", "arm64"),
    ("main/Contents-source.gz", "source"),
    ("main/dep11/Components-arm64.yml.gz", "arm64"),
    ("main/dep11/CID-Index-arm64.json.gz", "arm64"),
    ("main/cnf/Commands-arm64.xz", "arm64"),
    ("main/installer-arm64/current/images/SHA256SUMS", "arm64"),
    ("main/source/Release", "source"),
    ("source/binary-i386/Packages", "i386"),
    ("binary-i386/source.old/Sources", "source"),
    ("binary-i386/binary-AMD64/Packages", "i386"),
  )

  expect of_list(name) == architecture
}

test "a list with no such step is always carried" {
  name = each(
    "Packages",
    "Sources.gz",
    "Contents.gz",
    "main/i18n/Translation-pt_BR",
    "main/dep11/icons-64x64.tar.gz",
    "main/debian-installer/Release",
    "main/binary-/Packages",
    "main/binary-x86_64/Packages",
    "main/old.binary-arm64/Packages",
    "sources/not-binary-arm64",
  )

  expect of_list(name) is none and parse_choice("i386")?.carries(name) == true
}

test "a choice has the architectures that it names, and all" {
  choice = parse_choice("hurd-i386,source,source") else panic("it's a valid choice")
  expect choice.has(each("hurd-i386", "source", "all")) and not choice.has(each("i386", "hurd"))
  expect Choice.everything.has("i386")
}

test "an empty or odd name spoils a choice" {
  expect parse_choice(each("", ",", "amd64,", ",amd64", "AMD64", "../x", "a, b", "a_b", "é"))
    is none
}

test "a choice is mistaken if an index has a machine's architecture, and none that's named" {
  cases: [(Str, List<Text>, Bool)] = [
    ("amd46", ["amd64"], true),
    ("amd46", ["all", "amd64", "source"], true),
    ("source", ["amd64"], true),
    ("all", ["amd64", "source"], true),
    ("amd46,source", ["all", "amd64", "source"], true),
    ("amd46,all", ["all", "amd64", "source"], true),
    ("amd46,amd64,source", ["all", "amd64", "source"], false),
    ("amd46,source", ["source"], false),
    ("all,source", ["amd64", "source"], false),
    ("amd46,arm64", ["amd64", "arm64"], false),
    ("source", ["amd64", "source"], false),
    ("all", ["all", "amd64"], false),
    ("amd46", ["all", "source"], false),
    ("amd46", [], false),
  ]

  for (names, present, is_mistaken) in cases {
    expect parse_choice(names)?.is_mistaken_for(present) == is_mistaken
    expect not Choice.everything.is_mistaken_for(present)
  }
}
