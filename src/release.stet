// Reads a section's index, which is an InRelease or Release file.
import codec
import sha256
import system
import time
import ./names

// A SHA-256 digest, in lower-case hex.
pub type Digest = Text where it.size == 64 and it.bytes.all(c => c is '0'..='9' | 'a'..='f')

// A SHA-512 digest, likewise.
pub type LongDigest = Text where it.size == 128 and it.bytes.all(c => c is '0'..='9' | 'a'..='f')

pub fn digest_of(hash: sha256.Sha256) -> Digest { codec.hex(hash.digest()) }

// Where a folder has both, the signed one comes first.
pub table IndexKind | file_name: Str {
  signed            | "InRelease"
  unsigned          | "Release"
}

// A file in a section's own folder, such as main/binary-amd64/Packages.xz.
pub data ListFile { name: Text, size: Size, digest: Digest }

pub type Release {
  pub readonly digest: Digest,
  pub readonly date: Moment,
  // An index is refused if it has no lists or has a stray. Neither makes `parse` fail, since one
  // that an earlier build took in has to stay readable.
  pub readonly lists: Map<Text, ListFile>,
  // A file that it names, though not at that size in `lists`.
  pub readonly stray: Text?,
  // By the names of lists. APT asks for a list by its SHA-512 digest, if it's given one.
  pub readonly sha512_digests: Map<Text, LongDigest>,
}
  claim are_safe(@lists)
  claim every name, _ in @sha512_digests { @lists.has(name) }

// Why an index or one of its lists can't be used.
pub data Malformed { reason: Text }

pub Malformed is Shown {
  fn text(self) -> Text { @reason }
}

pub const names_no_files = "it names no files in a SHA256 field"

// Reads a line such as " 9f86…0a08  1484 main/Contents-all.gz" as its hash, size and name.
pub fn parse_row(line: Str) -> (Str, Size, Str) {
  [hash, digits, name] = line.words().list()
    else fail Malformed { reason: "expected a hash, a size and a name in \"{line.trim()}\"" }

  (hash, parse_size(digits), name)
}

pub fn parse_size(digits: Str) -> Size {
  if digits.parse_digits(10) is some(number) and Size.of(number) is some(size) { return size }
  fail Malformed { reason: "\"{digits}\" isn't a size" }
}

// Reads the digest that's given to the file `name`.
pub fn parse_digest(hash: Str, name: Str) -> Digest {
  Digest.of(hash.lower_ascii())
    else fail Malformed { reason: "\"{hash}\" isn't a SHA-256 digest for \"{name}\"" }
}

pub fn parse_list_file(line: Str) -> ListFile {
  (hash, size, name) = parse_row(line)
  ListFile { name, size, digest: parse_digest(hash, name) }
}

// Each list is under its own name, which is a safe one.
pub spec fn are_safe(lists: Map<Text, ListFile>) -> Bool {
  every name, list in lists { name == list.name and names.is_safe_for_list(name) }
}

pub fn add_list(edit lists: Map<Text, ListFile>, list: ListFile) {
  claim if are_safe(old lists) { are_safe(lists) }
  claim if succeeds { lists.get(list.name) == list }
  claim every name, earlier in old lists { lists.get(name) == earlier }

  if not names.allows_list(list.name) {
    fail Malformed { reason: "\"{list.name}\" isn't allowed as a name" }
  }

  if lists.get_or_insert(list.name, list) != list {
    fail Malformed { reason: "it describes \"{list.name}\" in two ways" }
  }
}

pub fn parse(contents: [u8]) -> Release {
  var field = "", date: Moment? = none, lists = Map<Text, ListFile>()
  text = contents.utf8_lossy()
  var other_rows = List<Str>(), sha512_digests = Map<Text, LongDigest>()
  for line in signed_lines(text) {
    if line.starts_with(" ") or line.starts_with("\t") {
      if names_the_index(line) { continue }
      if field == "sha256" {
        add_list(edit lists, parse_list_file(line))
      } else if names_files(field) {
        other_rows.push(line)
        if field == "sha512" and line.words().list() is [hash, _, name] {
          if LongDigest.of(hash.lower_ascii()) is some(digest) { sha512_digests[name] = digest }
        }
      }
    } else if line.cut(':') is (name, some(value)) {
      field = name.lower_ascii()
      if field == "date" { date = parse_date(value) }
      if names_files(field) and not names_the_index(value) { other_rows.push(value) }
    }
  }

  dated = date else fail Malformed { reason: "it has no valid Date field" }
  stray = copy other_rows.filter_map(row => stray_in(row, lists)).first()
  sha512_digests.retain((name, _) => lists.has(name))
  Release { digest: codec.hex(sha256.sha256(contents)), date: dated, lists, stray, sha512_digests }
}

fn names_files(field: Str) -> Bool { field is "md5sum" | "sha1" | "sha256" | "sha512" }

// Tells an index from a list such as main/binary-amd64/Release, which only describes its folder.
pub fn has_digest_field(contents: [u8]) -> Bool {
  contents.utf8_lossy().lines().any(line => names_files(line.cut(':').0.lower_ascii()))
}

// Some tools give the index and its signature rows of their own, which can't be right.
fn names_the_index(row: Str) -> Bool {
  row.words().list() is [_, _, "Release" | "InRelease" | "Release.gpg"]
}

// Returns the file that a row names, unless `lists` has it at that size.
fn stray_in(row: Str, lists: Map<Text, ListFile>) -> Text? {
  [_, digits, name] = row.words().list() else return none
  if lists.get(name) is some(list) and list.size == digits.parse_digits(10) { none } else { name }
}

// Returns the lines of the message, without any signature around it. Visitors check that.
fn signed_lines(text: Str) -> List<Str> {
  lines = text.lines()
  if lines.first() != "-----BEGIN PGP SIGNED MESSAGE-----" {
    if not text.ends_with("\n") { fail Malformed { reason: "it's cut off" } }
    return lines
  }

  if lines.find("") is some(blank)
      and lines.find("-----BEGIN PGP SIGNATURE-----") is some(signature)
      and blank < signature
      and lines.has("-----END PGP SIGNATURE-----") {
    return copy lines[blank + 1..signature]
  }

  fail Malformed { reason: "it's cut off" }
}

// Reads a date such as "Sat, 11 Jul 2026 10:16:37 UTC". As in APT, it has to be in UTC.
fn parse_date(text: Str) -> Moment? {
  [_, day, month, year, clock, "UTC" | "GMT" | "Z" | "+0000" | "-0000"] =
    text.words().list() else return none

  month_index = try time.month_names.find_where(name => name.first_bytes(3) == month)
  date = try time.Date.of(try year.to_int(), month_index + 1, try day.to_int())
  date.at(try time.TimeOfDay.parse(clock.pad_start(8, '0')))
}
