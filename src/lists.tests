fn read_all(kind: Kind, text: [u8], piece_size: Int = 1000) -> Named {
  var reader = Reader.new(kind)
  for piece in text.chunks(piece_size) { reader.add(piece) }
  reader.finish()
}

const two_packages = """
  Package: cachaca
  Description: a drink
   Filename: pool/part-of-the-description.deb
   .
  Installed-Size: 99
  Filename: pool/c/cachaca_1.deb
  Size: 10

  Package: mate
  size:20
  sha256: ABABABABABABABABABABABABABABABABabababababababababababababababab
  FILENAME: ./pool/m/mate_2.deb
  """

test "a list of packages is read the same in pieces of any size" {
  expect read_all(:packages, two_packages, each(1, 2, 7, 1000)).packages == Map.of_pairs([
    ("pool/c/cachaca_1.deb", Package { size: 10 }),
    ("pool/m/mate_2.deb", Package { size: 20, digest: "ab".repeat(32) }),
  ])
}

test "a source names each of its files once, even if its Directory comes last" {
  digest = "2".repeat(64)
  text = "Files:\n 00 5 a.dsc\n 11 700 a.tar.xz\nChecksums-Sha256:\n {digest} 5 a.dsc\n"
    + "Checksums-Sha512:\n 33 5 a.dsc\nPackage-List:\n a deb misc\nDirectory: pool/a\n"
  expect read_all(:sources, text).packages == Map.of_pairs([
    ("pool/a/a.dsc", Package { size: 5, digest }),
    ("pool/a/a.tar.xz", Package { size: 700 }),
  ])
}

test "a digest may be repeated, or be on the line after its field's name" {
  digest = "a".repeat(64)
  fields = each("SHA256:\n {digest}\n", "SHA256: {digest}\r\nSHA256: {digest.upper_ascii()}\n")
  expect read_all(:packages, "{fields}Filename: a\nSize: 1\n").packages["a"].digest == digest
}

test "a digest that's malformed, or isn't a package's only one, is refused by the package's name" {
  (first, second) = ("a".repeat(64), "b".repeat(64))
  entry = "Filename: pool/a\nSize: 1\nSHA256:"
  source = "Directory: pool\nChecksums-Sha256:\n"
  (kind, text) = each(
    (Kind.packages, "{entry}\n"),
    (Kind.packages, "{entry} {"g".repeat(64)}\n"),
    (Kind.packages, "{entry} {first}\n {first}\n"),
    (Kind.packages, "{entry} {first}\nSHA256: {second}\n"),
    (Kind.packages, "{entry} {first}\n\n{entry} {second}\n"),
    (Kind.sources, "{source} {first}0 1 a\n"),
    (Kind.sources, "{source} {first} 1 a\n {second} 1 a\n"),
  )

  _ = read_all(kind, text) catch Malformed(e) {
    expect e.reason.contains("\"pool/a\"") and e.reason.contains("digest")
    return
  }

  panic("the list was taken")
}

test "a list of patches names those that can be downloaded" {
  digest = "b".repeat(64)
  text = "SHA256-Patches:\n {digest} 90 T-1\nSHA256-Download:\n {digest} 40 T-1.gz\n"
  expect read_all(:patches, text).patches == [ListFile { name: "T-1.gz", size: 40, digest }]
}

test "a package can't be outside the mirror, among the sections or at the status page" {
  path = each(
    "../a",
    "/etc/passwd",
    "a/../../b",
    "a//b",
    "",
    "./dists/a/Release",
    "status.html",
    ".hidden",
  )
  expect read_all(:packages, "Filename: {path}\nSize: 1\n") fails Malformed { .. }
  expect read_all(:sources, "Directory: .\nFiles:\n 00 1 {path}\n") fails Malformed { .. }
}

test "a list that doesn't say which files it needs is refused" {
  text = each(
    "Package: a\nSize: 1\n",
    "Filename: a\n",
    "Filename: a\nSize: large\n",
    "Filename: a\nSize: 1\n\nFilename: a\nSize: 2\n",
    "<html>Not found</html>\n",
  )
  expect read_all(:packages, text) fails Malformed { .. }
}

test "a damaged list never causes a panic or gives an unsafe path" (position: u16, byte: u8) {
  var damaged = copy two_packages.bytes
  damaged[Int(position) % damaged.size] = byte
  named = read_all(:packages, damaged) catch _ { return }
  folder: Path = "public"
  expect named.packages.all((path, _) => folder.inside(path) is not none)
}

expect read_all(:packages, "").packages.is_empty()
expect kind_of("main/binary-amd64/Packages.xz") == :packages and kind_of("Sources") == :sources
expect kind_of("main/source/Sources.diff/Index") == :patches
expect kind_of("main/source/Sources.diff/T-1.gz") is none and kind_of("main/Contents-all") is none
expect folder_prefix("a/b/c") == "a/b/" and folder_prefix("c") == ""
