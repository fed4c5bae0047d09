import time

const date_line = "Date: Sat, 11 Jul 2026 10:16:37 UTC\n"

fn with_rows(rows: Str) -> Text { "{date_line}SHA256:\n{rows}" }
fn row(name: Str, size: Str = "12") -> Text { " {"a".repeat(64)} {size} {name}\n" }

fn signed(message: Str) -> Text {
  "-----BEGIN PGP SIGNED MESSAGE-----\nHash: SHA256\n\n{message}"
    + "-----BEGIN PGP SIGNATURE-----\n\nc2lnbmVk\n-----END PGP SIGNATURE-----\n"
}

test "an index gives its date and the files in its SHA256 field" {
  message = "Suite: stable\n{date_line}MD5Sum:\n 00 1 other\nSHA256:\n{row("main/Packages")}"
    + "SHA512:\n 00 1 another\n"
  release = parse(each(message, signed(message)))
  expect release.date == time.parse("2026-07-11T10:16:37Z")
  expect release.lists.values()
    == [ListFile { name: "main/Packages", size: 12, digest: "a".repeat(64) }]
}

test "a signed index that's cut off anywhere is refused" {
  whole = signed(with_rows(row("a") + row("b")))
  for size in 0..whole.size - 1 { expect parse(whole[..size]) fails Malformed { .. } }
}

test "a name can't leave the section, or take a place that's reserved" {
  name = each(
    "../a",
    "/a",
    "a/../../b",
    "a//b",
    "a/",
    ".",
    "./Release",
    "InRelease/a",
    "Release/a",
    "a/by-hash/b",
  )
  expect parse(with_rows(row(name))) fails Malformed { .. }
}

test "a size has to be a number that a file could have" {
  size = each("-1", "+1", "1.5", "99999999999999999999", "9223372036854775807")
  expect parse(with_rows(row("a", size))) fails Malformed { .. }
}

test "a name may be repeated, but only with the same description" {
  expect parse(with_rows(row("a") + row("a"))).lists.size == 1
  expect parse(with_rows(row("a") + row("a", "13"))) fails Malformed { .. }
}

expect parse("SHA256:\n{row("a")}") fails Malformed { reason: "it has no valid Date field" }
expect parse_date("Thu,  7 Jan 2027  9:05:00 +0000") == time.parse("2027-01-07T09:05:00Z")
expect parse_date("Thu, 07 Jan 2027 09:05:00 -0300") is none
expect parse_date("Tue, 30 Feb 2027 09:05:00 UTC") is none

test "a damaged index never causes a panic or gives an unsafe name" (position: u16, byte: u8) {
  var damaged = signed(with_rows(row("main/a"))).into_bytes()
  damaged[Int(position) % damaged.size] = byte
  release = parse(damaged) catch _ { return }
  folder: Path = "dists"
  expect release.lists.all((_, list) => folder.inside(list.name) is not none)
}
