// Works out the SHA-256 digests of files.
import io
import sha256
import ./arrivals { Lack, Settled, Version }
import ./packing
import ./release { Digest }

// Reads it in pieces, and lets other sections work in between.
pub fn of_file(path: Path) -> Digest {
  var hash = sha256.Sha256.new()
  packing.read_pieces(path, none, piece => hash.add(piece))
  release.digest_of(hash)
}

// Which of the mirror's folders a package was read in.
pub type Side = incoming | public

// The packages that a section has read, so that none is read again until it changes.
pub type DigestCache { known: Map<(Side, Text), (Version, Digest)> }

pub fn DigestCache.new() -> DigestCache { DigestCache { known: Map() } }

// Fails with a Lack if the file can't be read, or changes meanwhile.
pub fn DigestCache.digest_of(edit self, side: Side, name: Text, arrived: Settled) -> Digest {
  key = (side, copy name)
  if @known.get(key) is some((version, digest)) and version == arrived.version() { return digest }

  found = of_file(arrived.path) catch io.Error(e) {
    arrived.check_unchanged()
    fail Lack.unreadable("{e.reason}")
  }

  arrived.check_unchanged()
  @known[key] = (arrived.version(), found)
  found
}

pub fn DigestCache.forget(edit self, side: Side, name: Text) { @known.swap_remove((side, name)) }

pub fn DigestCache.keep_only(edit self, is_needed: fn(Text) -> Bool) {
  @known.retain(((_, name), _) => is_needed(name))
}
