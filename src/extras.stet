// Keeps the public copy of each file that --extras names in step with incoming/.
import codec
import file_details
import io
import semaphore
import sha256
import ./arrivals { Lack, Settled, Version }
import ./board { Board }
import ./disk
import ./layout { Layout }
import ./mirror { Holds, Mirror, PublicLock }
import ./names
import ./sweeping

// It's hidden, so no section has this name.
const work_folder = ".extras"

// Copying can be costly, so a version that fails isn't tried again whenever incoming/ changes.
const retry_interval = 30s

// Each copy has files open, and a long list mustn't leave the sections unable to open theirs.
pub shared port CopySlots = semaphore.Semaphore

pub const copies_at_once = 32

// Reads a list such as "README,project/trace/master".
pub fn parse_list(text: Str) -> Set<Text>? {
  // No extra is outside the mirror, in a section's folder or at the status page.
  claim if result is some(listed) {
    every path in listed { names.is_safe_for_package(path) }
  }

  var paths = Set<Text>()
  for path in text.split(',') {
    if not names.allows_package(path) { return none }
    paths.add(path)
  }

  paths
}

// Why public/ doesn't have an extra as it is in incoming/.
pub type Delay = lacking(Lack) | held_as_package | copying | failed(reason: Text)

// A version from incoming/, and the file that was published for it.
data Publication { original: Version, public: io.Stat }

// A version from incoming/ that couldn't be copied.
data Setback { original: Version, error: io.Error, at: MonotonicTime }

pub type Extra { name: Text, latest: Publication? = none, setback: Setback? = none }

pub fn Extra.new(name: Str) -> Extra { Extra { name } }

// Does all that can be done for now. It's safe to stop this anywhere, and start again.
pub fn Extra.pass(edit self, mirror: Mirror) -> Delay? {
  claim never uses files except [
    // These can't lose or alter a file.
    files.read,
    io.sync,
    io.make_folders,
    io.remove_folder_if_empty,
    // These are kept to work/.
    file_details.copy_with_times,
    file_details.chmod,
    // These change what visitors see, in one step.
    io.remove,
    io.rename,
  ]

  claim before file_details.copy_with_times(_, path, _) { mirror.layout.is_in_work(path) }
  claim before file_details.chmod(path, _) { mirror.layout.is_in_work(path) }

  // It never removes or replaces a file that an index needs.
  claim before io.remove(path, _) {
    mirror.layout.is_in_work(path)
      or (last Holds.may_remove(file, _) returned true and path == mirror.layout.in_public(file))
  }

  claim never uses io.rename except [place]

  // What's published is this extra, as it was found to have settled.
  claim before place(_, name, arrived) {
    name == old @name
      and last arrivals.find_settled(
        mirror.layout.incoming, name, _, mirror.settle_time,
      ) returned found
      and identical(found, arrived)
  }

  // Its copy is only removed if incoming/ was found to have no such file.
  claim before remove_copy(_, name) {
    name == old @name and any arrivals.find_settled(folder, asked, _, _) failed lack {
      folder == mirror.layout.incoming and asked == name and lack is :absent | :not_a_file
    }
  }

  @update(mirror) catch e {
    return match e {
      Delay(delay) => delay
      Lack(lack) => :lacking(lack)
      else => :failed("{e}")
    }
  }

  none
}

fn Extra.update(edit self, mirror: Mirror) {
  layout = mirror.layout
  arrived = arrivals.find_settled(layout.incoming, @name, none, mirror.settle_time) catch lack {
    if lack is :absent | :not_a_file { remove_copy(mirror, @name) }
    fail lack
  }

  original = arrived.version()
  target = layout.in_public(@name)
  if @latest?.original == original and @latest?.public == disk.find_file(target) { return }

  check_not_held(mirror, @name)
  sweeping.clear_way(mirror, @name)
  check_room(layout, @name, original.size)
  if @setback is some(last) and last.original == original {
    if Clock.monotonic() - last.at < retry_interval { fail last.error }
  }

  Board.set_delay(@name, :copying)
  public = semaphore.with_permit(CopySlots, () => place(mirror, @name, arrived)) catch e {
    if e is io.Error(error) {
      @setback = Setback { original, error, at: Clock.monotonic() }
    }

    io.remove(draft_of(layout, @name), durable: false)
    fail e
  }

  @latest = Publication { original, public }
}

// A copy that ran out of room would leave none for the sections meanwhile.
fn check_room(layout: Layout, name: Str, size: Int) {
  :ok(space) = FileInfo.disk_space(layout.work) else return
  is_known = space.total > 0
  if is_known and size > space.available { fail io.error(layout.in_public(name), :full) }
}

// An index may have a package at an extra's path, and its visitors rely on that file.
fn check_not_held(mirror: Mirror, name: Text) {
  if not Holds.may_remove(name, mirror.steady_now()) { fail Delay.held_as_package }
}

fn remove_copy(mirror: Mirror, name: Text) {
  if disk.find_file(mirror.layout.in_public(name)) is none { return }
  check_not_held(mirror, name)
  sweeping.remove_in_turn(mirror, name)
}

// Replaces the public copy in one step, and returns the new one.
fn place(mirror: Mirror, name: Text, arrived: Settled) -> io.Stat {
  // It only takes the extra's own name, once the ledger has said that no index needs that now.
  claim before io.rename(_, to, _) {
    to == mirror.layout.in_public(name)
      and last Holds.may_remove(asked, time) returned true
      and asked == name
      and last Mirror.steady_now returned now
      and time == now
  }

  // What takes it is a finished copy, which has been synced since.
  claim arrivals.Settled.copy_to.calls.size <= 1
  claim before io.rename(from, _, _) {
    last arrivals.Settled.copy_to(original, from) returned _
      and identical(original, arrived)
      and after arrivals.Settled.copy_to(_, _) returned _ { io.sync(from) returned _ }
  }

  layout = mirror.layout
  draft = draft_of(layout, name)
  io.make_folders(layout.in_work(work_folder, "scratch"), durable: false)
  arrived.copy_to(draft)
  copied = io.stat_no_follow(draft) else fail io.error(draft, :missing)
  io.sync(draft)

  semaphore.with_permit(PublicLock, () => {
    // An index may have taken the name during the copy.
    check_not_held(mirror, name)
    disk.make_folder_for(layout.public, name)
    io.rename(draft, layout.in_public(name), durable: false)
  })

  disk.sync_name(layout.public, name)
  copied
}

fn draft_of(layout: Layout, name: Str) -> Path {
  layout.in_work(work_folder, "scratch/{codec.hex(sha256.sha256(name))}")
}

// Removes the copies that an earlier run didn't finish.
pub fn discard_drafts(layout: Layout) {
  claim never uses files except [io.remove_tree]
  claim before io.remove_tree(path, _) { layout.is_in_work(path) }

  sweeping.discard_scratch(layout, work_folder) catch e {
    Log.line("can't remove unfinished copies of extras: {e}")
  }
}

// Adds these to the paths that have ever been listed, and returns them all.
pub fn record_paths(layout: Layout, listed: Set<Text>) -> Set<Text> {
  claim never uses files except [files.read, io.make_folders, io.save]
  claim before io.save(path, _, _) { layout.is_in_work(path) }

  file = layout.in_work(work_folder, "paths")
  saved = io.read_text(file) catch io.Error { reason: :missing, .. } { "" }
  var known = Set.of(saved.lines().map(line => copy line))
  if not known.has_all(listed) {
    known.add_all(listed)
    io.make_folders(layout.work_of(work_folder))
    io.save(file, known.keys().join("\n"))
  }

  known
}
