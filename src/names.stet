// Decides which names an index may give to its files.

// Each step of the path goes down, so it stays in its folder and is the only way to spell its file.
pub spec fn only_goes_down(path: [u8]) -> Bool {
  every part in path.parts('/') { part != "" and part != "." and part != ".." }
}

// The path is `top`, or is inside it.
spec fn is_within(path: [u8], top: [u8]) -> Bool { path == top or path.starts_with(top + "/") }

// It's in the mirror, and clear of the sections, the status page and that page's hidden drafts.
pub spec fn is_safe_for_package(path: [u8]) -> Bool {
  only_goes_down(path)
    and not is_within(path, "dists")
    and not is_within(path, "status.html")
    and not path.starts_with(".")
}

// It's in its section's folder, and clear of the index and of earlier indexes' lists.
pub spec fn is_safe_for_list(name: [u8]) -> Bool {
  only_goes_down(name)
    and not is_within(name, "InRelease")
    and not is_within(name, "Release")
    and not goes_through_by_hash(name)
}

pub spec fn goes_through_by_hash(name: [u8]) -> Bool {
  any part in name.parts('/') { part == "by-hash" }
}

pub fn is_plain(name: Str) -> Bool {
  claim result == (only_goes_down(name) and not name.has_controls())

  not name.has_controls() and name.split('/').all(part => part is not "" | "." | "..")
}

pub fn allows_package(path: Str) -> Bool {
  claim result == (is_safe_for_package(path) and not path.has_controls())

  is_plain(path) and path.cut('/').0 is not "dists" | "status.html" and not path.starts_with(".")
}

pub fn allows_list(name: Str) -> Bool {
  claim result == (is_safe_for_list(name) and not name.has_controls())

  is_plain(name) and name.cut('/').0 is not "InRelease" | "Release" and not is_by_hash(name)
}

pub fn is_by_hash(name: Str) -> Bool {
  claim result == goes_through_by_hash(name)

  name.split('/').has("by-hash")
}

pub proof fn by_hash_follows_a_folder(prefix: [u8], rest: [u8], name: [u8]) {
  require prefix.is_empty() or prefix.ends_with("/")
  require name == prefix + "by-hash/" + rest
  claim goes_through_by_hash(name)

  // Written as joins at slashes, the name splits into the parts of each piece.
  tail = "by-hash".bytes + ['/'] + rest
  if not prefix.is_empty() { prove name == prefix[..prefix.size - 1] + ['/'] + tail }
}
