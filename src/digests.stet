// Works out the SHA-256 digests of files.
import io
import sha256
import ./arrivals { Lack, Settled, Version }
import ./packing
import ./release { Digest }

// Reads it in pieces, and lets other sections work in between.
pub fn of_file(path: Path) -> Digest {
  var hash = sha256.Sha256.new()
  packing.read_pieces(path, none, piece => hash.add(piece))
  release.digest_of(hash)
}

// The incoming packages that a section has read, so that none is read again until it changes.
pub type DigestCache { known: Map<Text, (Version, Digest)> }

pub fn DigestCache.new() -> DigestCache { DigestCache { known: Map() } }

// Fails with a Lack if the file can't be read, or changes meanwhile.
pub fn DigestCache.digest_of(edit self, name: Text, arrived: Settled) -> Digest {
  if @known.get(name) is some((version, digest)) and version == arrived.version() { return digest }

  found = of_file(arrived.path) catch io.Error(e) {
    arrived.check_unchanged()
    fail Lack.unreadable("{e.reason}")
  }

  arrived.check_unchanged()
  @known[name] = (arrived.version(), found)
  found
}

pub fn DigestCache.forget(edit self, name: Str) { @known.swap_remove(name) }

pub fn DigestCache.keep_only(edit self, is_needed: fn(Text) -> Bool) {
  @known.retain((name, _) => is_needed(name))
}
