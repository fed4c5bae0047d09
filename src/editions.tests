// Makes whole editions of a section, with every kind of file that an index can lead to.
import io
import system
import ./upstream { digest, index_of, long_digest, send }

pub table Suite | index_name: Str {
  stable        | "Release"
  testing       | "InRelease"
}

// Every edition has lists for all three.
pub type Architecture = amd64 | arm64 | source

pub table Package | path: Str        | list_name: Str                  | architecture: Architecture {
  ant             | "pool/a/ant.deb" | "main/binary-amd64/Packages"    | :amd64
  ape             | "pool/a/ape.deb" | "contrib/binary-arm64/Packages" | :arm64
  bee             | "pool/b/bee.dsc" | "main/source/Sources"           | :source
}

// A rebuilt package has the same name and another size.
pub type Build = first | rebuilt

pub fn Package.contents(self, build: Build) -> Text { "{@name}, {build.name}" }

pub fn Package.has_digest(self) -> Bool { self is not :ape }

// Which forms of each list the index names, and which are sent. Debian's way is `plain_unsent`.
pub type Forms = plain | packed | both | plain_unsent
pub type Suffix = gz | xz | zst | bz2
pub type Version = Int where 1 <= it <= 6

pub data Edition {
  suite: Suite,
  version: Version,
  builds: [Build?; 3],  // of each Package, if it's listed
  forms: Forms = :plain_unsent,
  suffix: Suffix = :xz,
  has_patch: Bool = true,
  has_sha512: Bool = true,
}

pub data File {
  path: Text,
  contents: Text,
  architecture: Architecture = :amd64,
  // The contents of the list that has to be read to learn of this file.
  named_by: Text? = none,
  // The contents of a compressed form that the index also names.
  packed: Text? = none,
  is_sent: Bool = true,
  has_sha512: Bool = false,
}

pub fn File.is_list(self) -> Bool { @path.starts_with("dists/") }

// Where visitors look for it, even after its index is replaced.
pub fn File.lasting_path(self) -> Text {
  if @is_list() { "{@path.cut_last('/').0}/by-hash/SHA256/{digest(@contents)}" } else { @path }
}

// APT goes by the strongest digest that it's given.
pub fn File.lasting_paths(self) -> List<Text> {
  if not @has_sha512 { return [@lasting_path()] }
  [@lasting_path(), "{@path.cut_last('/').0}/by-hash/SHA512/{long_digest(@contents)}"]
}

fn list_of(package: Package, build: Build?) -> Text {
  // Lists with one digest stand in for each other, which a plain test covers. These all differ.
  contents = package.contents(build else return "\n".repeat(Int(package)))
  (size, hash) = (contents.size, digest(contents))
  match package {
    :ant => "Package: ant\nFilename: {package.path}\nSize: {size}\nSHA256: {hash}\n"
    :ape => "Package: ape\nFilename: {package.path}\nSize: {size}\n"
    :bee => "Package: bee\nFiles:\n 00 {size} bee.dsc\nDirectory: pool/b\n"
      + "Checksums-Sha256:\n {hash} {size} bee.dsc\n"
  }
}

// Each file comes after those that it's named by or unpacked from.
pub fn Edition.files(self) -> List<File> {
  var files = List<File>()
  for package in Package.all {
    (build, first) = (@builds[Int(package)], files.size)
    (path, plain) = ("dists/{@suite.name}/{package.list_name}", list_of(package, build))
    packed: Text? = if @forms is :plain { none } else { "{@suffix.name}:{plain}" }
    if packed is some(contents) { files.push(File { path: "{path}.{@suffix.name}", contents }) }
    if @forms is not :packed {
      files.push(File { path, contents: plain, packed, is_sent: @forms is not :plain_unsent })
    }

    if build is some(listed) {
      named_by = copy files[files.size - 1].contents
      files.push(File { path: package.path, contents: package.contents(listed), named_by })
    }

    for edit file in files[first..] { file.architecture = package.architecture }
  }

  if @has_patch {
    (folder, patch) = ("dists/{@suite.name}/main/binary-amd64/Packages.diff", "patch {@version}")
    list = "SHA256-Download:\n {digest(patch)} {patch.size} T-{@version}.gz\n"
    files.push(File { path: "{folder}/Index", contents: list })
    files.push(File { path: "{folder}/T-{@version}.gz", contents: patch, named_by: list })
  }

  for edit file in files { file.has_sha512 = @has_sha512 and file.named_by is none }
  files
}

pub fn Suite.index_path(self) -> Text { "dists/{@name}/{@index_name}" }

pub fn Edition.index(self) -> Text {
  lists = @files().filter(file => file.named_by is none)
  folder = "dists/{@suite.name}/"
  var message = index_of(@version, lists.map(list => (list.path[folder.size..], list.contents[..])))
  if @has_sha512 {
    message.add("SHA512:\n")
    for list in lists {
      message.add(" {long_digest(list.contents)} {list.contents.size} {list.path[folder.size..]}\n")
    }
  }

  if @suite.index_name == "Release" { return message }
  "-----BEGIN PGP SIGNED MESSAGE-----\nHash: SHA256\n\n{message}"
    + "-----BEGIN PGP SIGNATURE-----\n\nc2lnbmVk\n-----END PGP SIGNATURE-----\n"
}

// Sends the index, and those of its files that are chosen.
pub fn Edition.send(self, is_chosen: fn(File) -> Bool) {
  send(@suite.index_path(), @index())
  for file in @files() {
    if file.is_sent and is_chosen(file) { send(file.path, file.contents) }
  }
}

// Plays gzip, xz, zstd and bzip2. Each only takes a file that was packed for it.
pub fn unpack(program: Str) -> u8 {
  suffix = match program {
    "gzip" => "gz"
    "zstd" => "zst"
    "bzip2" => "bz2"
    else => program
  }

  arguments = Env.args()
  packed = io.read_text(system.any_path(arguments[arguments.size - 1])) catch _ { return 1 }
  io.write_stdout(packed.strip_prefix("{suffix}:") else return 1) catch _ { return 1 }
  0
}
