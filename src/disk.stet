// Small steps on files and folders, which several modules take.
import io
import tasks
import ./layout { below }

// Whether there's an ordinary file of that size.
pub fn has_size(path: Path, size: Size) -> Bool {
  claim if succeeds {
    last io.stat_no_follow(asked) returned found
      and asked == path
      and result == (found?.kind == :file and found?.size == size)
  }

  io.stat_no_follow(path) is some(stat) and stat.kind is :file and stat.size == size
}

// Returns none unless there's an ordinary file, even if the path is one that no file could have.
pub fn find_file(path: Path) -> io.Stat? {
  found = io.stat_no_follow(path) catch io.Error { reason: :not_folder | :invalid, .. } {
    return none
  }

  if found?.kind == :file { found } else { none }
}

// Lets other tasks run during long work on `path`, and fails if this one has been canceled.
pub fn yield_or_fail(path: Path) {
  if not tasks.yield_now() { fail io.error(path, :canceled) }
}

pub type FoldersAbove { rest: Str }

pub FoldersAbove is Iterator {
  fn next(edit self) -> Str? {
    (folder, some(_)) = @rest.cut_last('/') else return none
    @rest = folder
    folder
  }
}

// Gives the folders on the way to a file, nearest first. For a/b/c, those are a/b and a.
pub fn folders_above(name: Str) -> FoldersAbove { FoldersAbove { rest: name } }

expect folders_above("a/b/c").list() == ["a/b", "a"] and folders_above("a").count() == 0

// Makes the folders in `top` that a file of this name needs. They aren't synced.
pub fn make_folder_for(top: Path, name: Str) {
  io.make_folders(below(top, folders_above(name).first() else return), durable: false)
}

// Makes a file's name in `top` durable, with those of the folders on the way to it.
pub fn sync_name(top: Path, name: Str) {
  for folder in folders_above(name) { io.sync(below(top, folder)) }
  io.sync(top)
}
