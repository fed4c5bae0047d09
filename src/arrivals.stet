// Decides whether a file has finished arriving, and takes a copy of one that has.
import file_details
import io
import system
import unix { Metadata }
import ./layout
import ./ledger { IndexId }

// Why a file can't be used yet.
pub type Lack =
  | unchecked  // it hasn't been looked for on this pass
  | absent
  | not_a_file
  | wrong_size(found: Int)
  | being_written
  | settling
  | another_version  // a list that's another index's, as far as anyone can tell
  | wrong_contents   // a package that doesn't match its digest
  | still_packed
  | packed_but_unusable
  | packed_differently
  | disputed(rival: IndexId)
  | contested  // a package that's in public/ with other contents, and can't be replaced yet
  | unreadable(reason: Text)

pub fn Lack.passes_with_time(self) -> Bool { self is :being_written | :settling }

// A file that was found to be complete, as it was then.
pub type Settled { pub readonly path: Path, metadata: Metadata }

// Fails with a Lack unless the file of that name in `folder` has `size`, if that's given, and has
// been left alone for `settle_time`.
pub fn find_settled(folder: Path, name: Str, size: Size?, settle_time: Duration) -> Settled {
  path = layout.below(folder, name)
  (metadata, is_open) = look_at(folder, name) catch e { fail Lack.unreadable("{e.reason}") }
  found = metadata else fail Lack.absent
  if found.kind is not :file { fail Lack.not_a_file }
  if size is some(stated) and found.size != stated { fail Lack.wrong_size(found.size) }
  if is_open { fail Lack.being_written }

  // Copying tools backdate the modification time, but can't set the time of the last change. That's
  // only far in the future if the clock has been set back since.
  age = Clock.now() - found.changed.moment()
  if -settle_time < age < settle_time { fail Lack.settling }
  Settled { path, metadata: found }
}

// Also returns whether the file is known to be open for writing. Linux only tells its owner.
fn look_at(folder: Path, name: Str) -> (Metadata?, Bool) {
  var path = layout.below(folder, name)
  var metadata = file_details.metadata(path, follow: false)
  if metadata?.kind == :link {
    // Only the file itself can be asked whether it's open.
    metadata = file_details.metadata(path, follow: true)
    if metadata?.kind == :file { path = file_details.resolve_inside(folder, name, :follow) }
  }

  (metadata, metadata?.kind == :file and io.is_open_for_writing(path) == true)
}

// Changes whenever the file does.
pub data Version { inode: Int, size: Int, changed: system.FileTime }

fn version_of(metadata: Metadata) -> Version {
  Version { inode: metadata.inode, size: metadata.size, changed: metadata.changed }
}

pub fn Settled.version(self) -> Version { version_of(@metadata) }

// Makes a copy that anyone may read. A hard link would save space, but a tool that writes in place
// would then change the file under its visitors. Fails with a Lack if the original has changed.
pub fn Settled.copy_to(self, target: Path) {
  claim if succeeds { file_details.copy_with_times(@path, target) returned _ }
  claim if succeeds {
    after file_details.copy_with_times(_, _, _) returned _ { Settled.check_unchanged returned _ }
  }

  file_details.copy_with_times(@path, target, durable: false) catch e {
    @check_unchanged()
    fail e
  }

  @check_unchanged()
  file_details.chmod(target, 0o644)
}

pub fn Settled.read(self) -> List<u8> {
  contents = io.read(@path)
  @check_unchanged()
  contents
}

// Fails with a Lack if it has changed or gone.
pub fn Settled.check_unchanged(self) {
  latest = file_details.metadata(@path, follow: true) else fail Lack.absent
  if version_of(latest) != @version() { fail Lack.settling }
}
