// Reads the lists that an index names, to find the further files that they name.
import ./names
import ./release { Digest, ListFile, Malformed }

// The size of each file, by its path from the top of the mirror.
pub type Listing = Map<Text, Size>

// What an index says of one package. It needn't give a digest.
pub data Package { size: Size, digest: Digest? = none }

// By their paths from the top of the mirror.
pub type Packages = Map<Text, Package>

pub type Kind = packages | sources | patches

// Tells a list's kind from its name, whatever its compression. Other lists name no files.
pub fn kind_of(name: Str) -> Kind? {
  if name.ends_with(".diff/Index") { return :patches }
  match file_name(name).cut('.').0 {
    "Packages" => :packages
    "Sources" => :sources
    else => none
  }
}

fn file_name(path: Str) -> Str { path.cut_last('/').1 else path }

// Returns what comes before the file's name, with its slash.
pub fn folder_prefix(path: Str) -> Str {
  claim result.is_empty() or result.ends_with("/")

  path.trim_suffix(file_name(path))
}

// Returns a list's name without the suffix of any compression.
pub fn plain_name(path: Str) -> Text { "{folder_prefix(path)}{file_name(path).cut('.').0}" }

// What a list names. Patches are in the folder of their list, and have digests as lists do.
pub data Named { packages: Packages = Map(), patches: List<ListFile> = [] }

pub spec fn are_safe(packages: Packages) -> Bool {
  every path, _ in packages { names.is_safe_for_package(path) }
}

// Whether `packages` has this one at its size, and with its digest if it has one.
pub spec fn has_package(packages: Packages, path: Text, package: Package) -> Bool {
  packages.get(path) is some(known)
    and known.size == package.size
    and (package.digest is none or known.digest == package.digest)
}

// Adds a package, unless its path isn't allowed or it's known by another size or digest.
pub fn add_package(edit packages: Packages, path: Text, package: Package) {
  claim if are_safe(old packages) { are_safe(packages) }
  claim if succeeds { has_package(packages, path, package) }
  claim every other, earlier in old packages { has_package(packages, other, earlier) }

  if not names.allows_package(path) {
    fail Malformed { reason: "\"{path}\" isn't allowed as a package's path" }
  }

  edit known = packages.get_or_insert(path, package)
  if known.size != package.size { fail Malformed { reason: "it gives \"{path}\" two sizes" } }
  if known.digest is none {
    known.digest = package.digest
  } else if package.digest is not none and package.digest != known.digest {
    fail Malformed { reason: "it gives \"{path}\" two digests" }
  }
}

// Reads a list in pieces, since one can be hundreds of megabytes.
pub type Reader {
  kind: Kind,
  named: Named = Named {},
  unfinished_line: List<u8> = [],
  field: Field = :other,
  stanza: Stanza = Stanza {},
}

type Field = filename | size | sha256 | directory | files | sha256_files | patches | other

// The fields that matter in the paragraph that's being read, which describes one package.
type Stanza {
  has_fields: Bool = false,
  filename: Text? = none,
  size: Size? = none,
  // The text of each SHA256 field.
  hashes: List<Text> = [],
  directory: Text? = none,
  // A name, a size and, if the row has one, the text of a SHA-256 digest.
  files: List<(Text, Size, Text?)> = [],
}

pub fn Reader.new(kind: Kind) -> Reader { Reader { kind } }

pub fn Reader.add(edit self, piece: [u8]) {
  var rest = piece
  while rest.cut('\n') is (line, some(after)) {
    if @unfinished_line.is_empty() {
      @add_line(line)
    } else {
      @add_line(replace(edit @unfinished_line, []) + line)
    }

    rest = after
  }

  @unfinished_line.extend(rest)
}

pub fn Reader.finish(take self) -> Named {
  @add("\n\n")
  @named
}

fn Reader.add_line(edit self, line: [u8]) {
  if line.trim().is_empty() { return @end_stanza() }
  if line[0] is ' ' | '\t' { return @add_row(line) }

  (name, some(value)) = line.cut(':')
    else fail Malformed { reason: "\"{line.utf8_lossy().first_bytes(80)}\" isn't a field" }

  @stanza.has_fields = true
  @field = field_named(@kind, name)
  match @field {
    :filename => @stanza.filename = as_text(value)
    :size => @stanza.size = release.parse_size(as_text(value))
    :sha256 => @stanza.hashes.push(value.utf8_lossy())
    :directory => @stanza.directory = as_text(value)
    :files | :sha256_files | :patches => if not value.trim().is_empty() { @add_row(value) }
    :other => {}
  }
}

fn field_named(kind: Kind, name: [u8]) -> Field {
  match kind {
    :packages if name.equals_no_case_ascii("Filename") => :filename
    :packages if name.equals_no_case_ascii("Size") => :size
    :packages if name.equals_no_case_ascii("SHA256") => :sha256
    :sources if name.equals_no_case_ascii("Directory") => :directory
    :sources if name.equals_no_case_ascii("Files") => :files
    :sources if name.equals_no_case_ascii("Checksums-Sha256") => :sha256_files
    :sources if name.first_items(10).equals_no_case_ascii("Checksums-") => :files
    :patches if name.equals_no_case_ascii("SHA256-Download") => :patches
    else => :other
  }
}

fn as_text(value: [u8]) -> Str {
  value.trim().utf8() else fail Malformed { reason: "\"{value.trim().utf8_lossy()}\" isn't UTF-8" }
}

fn Reader.add_row(edit self, row: [u8]) {
  if @field is :files | :sha256_files {
    (hash, size, name) = release.parse_row(as_text(row))
    @stanza.files.push((name, size, if @field is :sha256_files { hash } else { none }))
  } else if @field is :sha256 {
    @stanza.hashes[@stanza.hashes.size - 1].add(row.utf8_lossy())
  } else if @field is :patches {
    @named.patches.push(release.parse_list_file(as_text(row)))
  }
}

fn Reader.end_stanza(edit self) {
  stanza = replace(edit @stanza, Stanza {})
  @field = :other
  if not stanza.has_fields { return }
  match @kind {
    :packages => {
      filename = stanza.filename else fail Malformed { reason: "a package has no Filename" }
      size = stanza.size else fail Malformed { reason: "\"{filename}\" has no Size" }
      if stanza.hashes.is_empty() { @add_file(filename, size, none) }
      for hash in stanza.hashes { @add_file(filename, size, hash.trim()) }
    }
    :sources => {
      directory = stanza.directory else fail Malformed { reason: "a source has no Directory" }
      for (name, size, hash) in stanza.files { @add_file("{directory}/{name}", size, hash) }
    }
    :patches => {}
  }
}

fn Reader.add_file(edit self, written: Str, size: Size, hash: Str?) {
  path = package_path(written)
  digest = hash.map(given => release.parse_digest(given, path))
  add_package(edit @named.packages, path, Package { size, digest })
}

// Gives a path one spelling, so that two indexes can't mean one file by different names.
fn package_path(written: Str) -> Text { written.split('/').filter(part => part != ".").join("/") }
