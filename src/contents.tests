// Tries packages whose contents are or aren't what their lists say, on the real main.
import file_details
import io
import server/scenarios { becomes_true, main_host, wait }
import ./harness { is_soon_public, page_says, page_soon_says, with_watcher }
import ./upstream { digest, download, long_digest, public_version, send, send_lists }

with scenarios

const good = "ola\n"
const zeros = "\0\0\0\0"
const good_digest = "ae5e34f70239c2d2634ec7780f38d526a797a2b0095b1128cb4a066b0be110c1"

fn packages_entry(hash: Str?) -> Text {
  "Filename: pool/ola.deb\nSize: 4\n{hash.map(given => "SHA256: {given}\n") else ""}"
}

fn sources_entry(hash: Str?) -> Text {
  field = hash.map(given => "Checksums-Sha256:\n {given} 4 ola.deb\n") else ""
  "Directory: pool\nFiles:\n 00 4 ola.deb\n{field}"
}

fn is_named_as_wrong() -> Bool {
  page_says("the wrong contents</h4><ul><li><code>pool/ola.deb<")
}

fn expect_published_with(version: Int, contents: Str) {
  expect is_soon_public("s", version)
  expect download("pool/ola.deb") == contents
}

// Leaves the file with the inode, the size and the modification time that it had.
fn write_in_place(contents: Str) {
  path: Path = "m/incoming/pool/ola.deb"
  main_host().run_function(() => {
    before = io.stat(path) else panic("it has been sent")
    io.open_to_write(path).write_at(0, contents)
    file_details.set_times(path, before.modified, before.modified)
    expect io.stat(path) == before
  })
}

test "a package with the wrong contents is waited for, until the good one is written over it" {
  with_watcher(() => {
    (given, capitals) = (packages_entry(good_digest), sources_entry(good_digest.upper_ascii()))
    send_lists("s", 1, match each(0..3) {
      0 => [("Packages", given)]
      1 => [("Sources", capitals)]
      else => [("a/Packages", given), ("b/Packages", packages_entry(none))]
    })

    send("pool/ola.deb", zeros)
    wait(1m)
    expect public_version("s") is none and download("pool/ola.deb") is none
    expect is_named_as_wrong()

    write_in_place(good)
    expect_published_with(1, good)
  })
}

test "a package that's given no digest only needs its size" {
  with_watcher(() => {
    send_lists("s", 1, [("Packages", packages_entry(none))])
    send("pool/ola.deb", zeros)
    expect_published_with(1, zeros)
  })
}

test "a package that's only given a SHA-512 digest only needs its size too" {
  with_watcher(() => {
    list = "Filename: pool/a.deb\nSize: 3\nSHA512: {long_digest("one")}\n"
    send_lists("s", 1, [("Packages", list)])
    send("pool/a.deb", "two")
    expect is_soon_public("s", 1) and download("pool/a.deb") == "two"
  })
}

test "an index that gives a package two digests is refused" {
  with_watcher(() => {
    other = packages_entry("0".repeat(64))
    send_lists("s", 1, [("a/Packages", packages_entry(good_digest)), ("b/Packages", other)])
    send("pool/ola.deb", good)
    wait(1m)
    expect public_version("s") is none
    expect page_says("Needs attention") and page_says("pool/ola.deb")
  })
}

test "a package that's public at its stated size isn't replaced, whatever its new digest" {
  with_watcher(() => {
    for version, contents in [good, "oi!\n"] {
      send_lists("s", version, [("Packages", packages_entry(digest(contents)))])
      send("pool/ola.deb", contents)
      expect_published_with(version, good)
    }
  })
}

type Contents = good | zeros | rebuilt

table bytes_of(contents: Contents) -> Str {
  :good    => good
  :zeros   => zeros
  :rebuilt => "oi!\n"
}

// What one list says of the package's digest.
type Given = nothing | digest_of(Contents, in_capitals: Bool) | malformed
data Mention { is_source: Bool, given: Given }
type Mentions = List<Mention> where 1 <= it.size <= 3

fn list_for(at: Int, mention: Mention) -> (Text, Text) {
  hash: Text? = match mention.given {
    :nothing => none
    :digest_of(contents, false) => digest(bytes_of(contents))
    :digest_of(contents, true) => digest(bytes_of(contents)).upper_ascii()
    :malformed => good_digest[1..]
  }

  if mention.is_source { return ("{at}/Sources", sources_entry(hash)) }
  ("{at}/Packages", packages_entry(hash))
}

test "what's published is the first file to match every digest that the index gives" (
  mentions: Mentions,
  arrivals: [Contents; 3],
) {
  set_time_limit(120s)
  with_watcher(() => {
    var lists = List<(Text, Text)>(), wanted = Set<Contents>()
    for at, mention in mentions {
      lists.push(list_for(at, mention))
      if mention.given is :digest_of(contents, _) { wanted.add(contents) }
    }

    is_refused = wanted.size > 1 or mentions.any(mention => mention.given is :malformed)
    send_lists("s", 1, lists.map(((name, list)) => (name[..], list[..])))
    var public: Text? = none
    for contents in arrivals {
      send("pool/ola.deb", bytes_of(contents))
      wait(6s)
      if public is none and not is_refused and wanted.all(given => given == contents) {
        public = bytes_of(contents)
      }

      expect download("pool/ola.deb") == public
      expect (public_version("s") is none) == (public is none)
      expect is_named_as_wrong() == (public is none and not is_refused)
      expect (page_says("Needs attention") and page_says("pool/ola.deb")) == is_refused
    }
  })
}

test "a package that can't be read is named as that, and is checked once it can be" {
  with_watcher(() => {
    path: Path = "m/incoming/pool/ola.deb"
    send("pool/ola.deb", good)
    main_host().run_function(() => file_details.chmod(path, 0))
    send_lists("s", 1, [("Packages", packages_entry(good_digest))])
    wait(1m)
    expect page_says("unreadable") and page_says("pool/ola.deb")

    main_host().run_function(() => file_details.chmod(path, 0o644))
    expect_published_with(1, good)
  })
}

test "a package that goes bad without a sign after its check isn't published, and is named" {
  with_watcher(() => {
    send_lists("s", 1, [
      ("Packages", "{packages_entry(good_digest)}\nFilename: pool/late\nSize: 0\n"),
    ])
    send("pool/ola.deb", good)
    wait(10s)
    main_host().edit_disk(disk => disk.files["m/incoming/pool/ola.deb"] = copy zeros.bytes)
    send("pool/late", "")
    expect page_soon_says("the copy of pool/ola.deb had the wrong contents", deadline: 10s)
    expect becomes_true(40s, is_named_as_wrong) and download("pool/ola.deb") is none
  })
}
