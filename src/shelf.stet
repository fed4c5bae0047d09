// A section's checked copies of lists. The copying tool overwrites a list when the next index
// comes, so an index can only wait for its packages if its lists are kept here.
import file_details
import io
import sha256
import ./arrivals { Lack, Settled }
import ./digests
import ./disk
import ./layout { Layout }
import ./lists
import ./names
import ./packing { Packing }
import ./release { ListFile }

pub type Shelf { pub readonly layout: Layout, section: Text }

pub fn Shelf.new(layout: Layout, section: Str) -> Shelf {
  claim identical(result.layout, layout)

  Shelf { layout, section }
}

// Where a list is public for as long as any index needs it, whatever has taken its usual name.
pub fn by_hash_name(list: ListFile) -> Text {
  claim names.goes_through_by_hash(result) by {
    names.by_hash_follows_a_folder(
      lists.folder_prefix(list.name),
      "SHA256/".bytes + list.digest.bytes,
      result,
    )
  }

  "{lists.folder_prefix(list.name)}by-hash/SHA256/{list.digest}"
}

pub fn by_hash_path(section: Str, list: ListFile) -> Text {
  claim not names.is_safe_for_package(result)

  "dists/{section}/{by_hash_name(list)}"
}

// A list has this name too, for just as long, if its index gives SHA-512 digests.
pub fn by_sha512_name(name: Str, digest: Str) -> Text {
  claim names.goes_through_by_hash(result) by {
    names.by_hash_follows_a_folder(
      lists.folder_prefix(name),
      "SHA512/".bytes + digest.bytes,
      result,
    )
  }

  "{lists.folder_prefix(name)}by-hash/SHA512/{digest}"
}

pub fn by_sha512_path(section: Str, name: Str, digest: Str) -> Text {
  claim not names.is_safe_for_package(result)

  "dists/{section}/{by_sha512_name(name, digest)}"
}

pub fn Shelf.path_of(self, list: ListFile) -> Path {
  claim @layout.is_in_work(result)

  @layout.in_work(@section, "lists/{list.digest}")
}

pub fn Shelf.has(self, list: ListFile) -> Bool { disk.has_size(@path_of(list), list.size) }

// Shelves a list that an earlier index made public, if there is one.
pub fn Shelf.reuse_public(self, list: ListFile) -> Bool {
  public = @layout.in_public(by_hash_path(@section, list))
  if not disk.has_size(public, list.size) { return false }
  draft = @new_draft()
  file_details.make_hard_link(public, draft)
  io.rename(draft, @path_of(list))
  true
}

// Shelves a file from incoming/, or fails with a Lack if it isn't the list that the index means.
pub fn Shelf.add(self, list: ListFile, arrived: Settled) {
  claim before io.remove(path, _) { @layout.is_in_work(path) }
  claim before io.rename(from, to, _) { @layout.is_in_work(from) and @layout.is_in_work(to) }

  draft = @new_draft()
  arrived.copy_to(draft)
  if digests.of_file(draft) != list.digest { fail Lack.another_version }
  io.rename(draft, @path_of(list))
}

// Makes a list from its compressed form, which is on the shelf. Debian's indexes name both, and its
// servers only carry the second. Fails with a Lack if that gives anything else.
pub fn Shelf.add_unpacked(self, list: ListFile, packed: ListFile, how: Packing) {
  claim before io.rename(from, to, _) { @layout.is_in_work(from) and @layout.is_in_work(to) }

  draft = @new_draft()
  file = io.create_new(draft, replacing: none)
  var hash = sha256.Sha256.new()
  packing.read_pieces(@path_of(packed), how, piece => {
    if piece.size > list.size - hash.size() { fail Lack.another_version }
    hash.add(piece)
    file.add(piece)
  })

  file.close()
  if hash.size() != list.size or release.digest_of(hash) != list.digest {
    fail Lack.another_version
  }

  file_details.chmod(draft, 0o644)
  io.rename(draft, @path_of(list))
}

pub fn Shelf.keep_only(self, needed: Set<Text>) {
  for name in layout.names_in(@layout.in_work(@section, "lists")) {
    if not needed.has(name) {
      io.remove(@layout.in_work(@section, "lists/{name}"), durable: false)
    }
  }
}

fn Shelf.new_draft(self) -> Path {
  claim if succeeds { @layout.is_in_work(result) }

  io.make_folders(@layout.in_work(@section, "lists"))
  @discard_draft()
  @draft()
}

pub fn Shelf.discard_draft(self) { io.remove(@draft(), durable: false) }

fn Shelf.draft(self) -> Path { @layout.in_work(@section, "lists/draft") }
