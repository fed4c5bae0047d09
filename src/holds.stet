// Keeps the ledger on disk in step with the one in memory.
//
// A hold is saved before its index becomes public, and its retirement is saved after the index has
// stopped being public. So a crash can only make files stay longer.
import bytes
import codec
import file_changes
import io
import semaphore
import sha256
import ./layout { Layout }
import ./ledger { Hold, IndexId, Summary }
import ./mirror { Holds, Mirror, PublicLock }
import ./release { Digest }

// Without this hold, there's no telling which files may be removed.
pub data Damaged { path: Text }

pub Damaged is Shown {
  fn text(self) -> LogLine { "{@path} is damaged" }
}

// Whether `id` is that of the index's hold for when it leaves out just these architectures.
pub spec fn is_id_of(id: IndexId, section: Str, digest: Str, left_out: [Text]) -> Bool {
  id.section == section and id.digest == digest and match id.omitted {
    none => left_out.is_empty()
    some(omitted) =>
      not left_out.is_empty() and omitted == codec.hex(sha256.sha256(left_out.join(",")))
  }
}

pub fn id_of(section: Str, digest: Str, left_out: [Text]) -> IndexId {
  claim every id: IndexId { (id == result) == is_id_of(id, section, digest, left_out) }

  if left_out.is_empty() { return IndexId { section, digest } }
  IndexId { section, digest, omitted: codec.hex(sha256.sha256(left_out.join(","))) }
}

// Chooses which of one index's holds is for its public folder, whose lists imply the id `expected`.
// The two only differ if someone has removed lists, and that mustn't revive a hold that has no
// files left.
pub fn closest(own: [Summary], expected: IndexId) -> IndexId? {
  claim (result is none) == own.is_empty()
  claim if result is some(id) {
    any held in own { held.id == id }
  }

  claim if own.any(held => held.id == expected and (held.expires is none or held.file_count > 0)) {
    result == expected
  }

  copy (try own.max_by(held => {
    is_in_use = held.expires is none
    (is_in_use or held.file_count > 0, held.id == expected, is_in_use)
  })).id
}

fn path_of(layout: Layout, id: IndexId) -> Path {
  claim result == layout.in_work(id.section, file_name(id))

  layout.in_work(id.section, file_name(id))
}

fn file_name(id: IndexId) -> Text {
  suffix = id.omitted.map(omitted => "-{omitted}") else ""
  "holds/{id.digest}{suffix}"
}

// So saving one of an index's holds as retired doesn't retire another for the next run.
pub proof fn holds_are_saved_apart(a: IndexId, b: IndexId) {
  require a.digest == b.digest and a.omitted != b.omitted
  claim file_name(a) != file_name(b)
}

pub fn load_all(layout: Layout) -> Map<IndexId, Hold> {
  claim never uses files except [files.read, io.sync, file_changes.remove_temps]
  claim before file_changes.remove_temps(path) { layout.is_in_work(path) }

  var loaded = Map<IndexId, Hold>()
  for section in layout.working_sections() {
    folder = layout.in_work(section, "holds")
    if not io.exists(folder) { continue }
    _ = file_changes.remove_temps(folder)

    // An earlier run may have been killed between saving a hold and syncing it.
    io.sync(folder)
    for name in io.list_names(folder) {
      (digest, omitted) = name.cut('-')
      if Digest.of(digest) is none or Digest.of(omitted else digest) is none { continue }
      id = IndexId { section, digest, omitted }
      path = path_of(layout, id)
      loaded[id] = bytes.try_decode<Hold>(io.read(path)) else fail Damaged { path: path.display() }
    }
  }

  loaded
}

// A publication that hasn't come to its exchange. It's abandoned when this is dropped, even by a
// panic or a limit. `earlier` is the index's hold from before it began.
pub unique type Attempt { mirror: Mirror, id: IndexId, earlier: Hold? }
  cleanup abandon(mirror, id, earlier)

pub fn Attempt.new(mirror: Mirror, id: IndexId, earlier: Hold?) -> Attempt {
  Attempt { mirror, id, earlier }
}

// From here on, visitors may see the index.
pub fn Attempt.commit(take self) { @cancel_cleanup() }

// Gives an index back the hold that it had before an attempt that no visitor saw. The saved hold is
// still in use, which is safe, until `save_if_retired`.
pub fn abandon(mirror: Mirror, id: IndexId, earlier: Hold?) {
  claim Holds.abandon(id, earlier) called

  Holds.abandon(id, earlier, mirror.steady_now())
}

// Keeps a restart from doubting an attempt that has been abandoned.
pub fn save_if_retired(mirror: Mirror, id: IndexId) {
  claim never uses files except [files.read, io.make_folders, io.save]
  claim before io.save(path, _, _) { mirror.layout.is_in_work(path) }

  // An index that's in use is never saved as retired.
  claim before save(_, saved, _) {
    saved == id and last Holds.hold_of(id) returned some(hold) and hold.retired_at is not none
  }

  retired_at = Holds.hold_of(id)?.retired_at else return

  // The next run's steady time begins at the clock's.
  save(mirror.layout, id, retired_at: Clock.now() - (mirror.steady_now() - retired_at)) catch e {
    Log.line("{id.section}: a restart may keep a failed attempt's sizes, since {e}")
  }
}

// A public index may have been retired, if someone has put a withdrawn section back.
pub fn keep_in_use(mirror: Mirror, public: IndexId) {
  claim never uses files except [files.read, io.make_folders, io.save]
  claim before io.save(path, _, _) { mirror.layout.is_in_work(path) }

  if Holds.summaries(public.section).any(held => held.id == public and held.expires is not none) {
    revive(mirror, public)
  }

  Holds.note_shown(public)
}

// Puts a retired index back in use, with the files that are still kept for it.
fn revive(mirror: Mirror, id: IndexId) {
  // It's saved as in use exactly if the ledger has accepted it.
  claim before save(_, _, _) { last Holds.hold(held, _, _) returned true and held == id }
  claim if succeeds {
    Holds.hold returned false or (last save(_, id, retired_at) returned _ and retired_at is none)
  }

  // With the lock, no removal that was allowed before this can take effect after it.
  is_held = semaphore.with_permit(PublicLock, () => Holds.hold(id, Map(), mirror.steady_now()))
  if is_held { save(mirror.layout, id, retired_at: none) }
}

// Makes `public` the section's only index in use. That covers one that has been replaced or
// withdrawn, and one whose publication was cut short, if there's no telling whether it was seen.
// The index's other holds are spared unless `public` is known to be the one for its folder.
pub fn retire_all_but(mirror: Mirror, section: Str, public: IndexId?, is_exact: Bool = false) {
  // It only retires this section's other indexes, and never as of an earlier time.
  claim before Holds.retire(id, successor, time) {
    id != public
      and (is_exact or id.digest != public?.digest)
      and successor == public
      and last Holds.summaries(section) returned own
      and own.any(held => held.id == id)
      and last Mirror.steady_now returned now
      and time == now
  }

  claim before save(_, id, retired_at) {
    retired_at is none or (id != public and last Clock.now returned now and retired_at == now)
  }

  claim before save(_, id, retired_at) { retired_at is none or Holds.retire(id) called }
  claim if succeeds and public is some(id) { keep_in_use(_, id) returned _ }

  if public is some(id) { keep_in_use(mirror, id) }
  for held in Holds.summaries(section) {
    if held.id.digest == public?.digest and not is_exact { continue }
    if held.id != public and held.expires is none {
      // A power cut mustn't bring back an index that's been retired.
      io.sync(mirror.layout.in_public("dists"))
      Holds.retire(held.id, public, mirror.steady_now())

      // The next run's steady time begins at the clock's, so that's the one to save.
      save(mirror.layout, held.id, retired_at: Clock.now())
    }
  }
}

pub fn forget(mirror: Mirror, id: IndexId) {
  io.remove(path_of(mirror.layout, id))
  Holds.forget(id, mirror.steady_now())
}

pub fn save(layout: Layout, id: IndexId, retired_at: Moment?) {
  // What's saved is durable, and reads back as the files that the ledger has for this index.
  claim before io.save(path, contents, durable) {
    path == path_of(layout, id)
      and layout.is_in_work(path)
      and durable
      and last Holds.hold_of(id) returned some(hold)
      and bytes.spells(contents, Hold { ..hold, retired_at })
  }

  claim if succeeds { io.save returned _ }

  io.make_folders(layout.in_work(id.section, "holds"))
  held = Holds.hold_of(id) else panic("only an index in the ledger is saved")
  io.save(path_of(layout, id), bytes.encode(Hold { ..held, retired_at }))
}
