// Takes one section's indexes from their arrival to their publication.
import ./architectures
import ./board
import ./candidate { Candidate }
import ./digests { DigestCache }
import ./hitches { Hitch }
import ./holds
import ./indexes { Public, Refusal, SavedArrival, Waiting }
import ./ledger { IndexId }
import ./mirror { Holds, Mirror }
import ./publishing
import ./release { Digest, Malformed }
import ./report { show_time }
import ./shelf { Shelf }
import ./sweeping

// An index isn't dropped as soon as a newer one arrives, or a mirror whose packages always lag
// would never publish anything. It has this long to finish first.
const patience = 24h

pub type Section {
  pub readonly name: Text,
  pub readonly public: Public? = none,
  // The architectures that the public index leaves out.
  pub readonly left_out: List<Text> = [],
  // The latest date of any index that has been found in public/, even one that's been withdrawn.
  newest_public: Moment?,
  // Oldest first. No two have the same date.
  pub readonly waiting: List<Candidate>,
  // The public index, if it leaves out an architecture that has since been chosen.
  pub readonly gain: Candidate? = none,
  cache: DigestCache = DigestCache.new(),
  // The index that the last pass found in incoming/, or else why it didn't take one.
  incoming: Digest? = none,
  pub readonly refusal: Refusal? = none,
  // What went wrong on the last pass.
  pub readonly troubles: List<Text> = [],
}
  claim every waiting in @waiting { waiting.section == @name }
  claim if @gain is some(gain) { gain.section == @name and gain.is_gain }
  claim if @public is some(public) { @newest_public is some(date) and date >= public.release.date }
  claim every method {
    if old @newest_public is some(earlier) { @newest_public is some(date) and date >= earlier }
  }

// public/ has an index that isn't in the ledger, so there's no telling which files it needs.
pub data Unmanaged { section: Text }

pub Unmanaged is Shown {
  fn text(self) -> Text {
    "the index in public/dists/{@section} wasn't published by this program"
  }
}

pub fn Section.open(mirror: Mirror, name: Str) -> Section {
  saved = indexes.load_waiting(mirror.layout, name)
  waiting = saved.arrivals.map(index => Candidate.new(name, index.as_arrival(), mirror.choice))
  Section { name, newest_public: saved.newest_public, waiting }
}

// Does all that can be done for now. It's safe to stop this anywhere, and start again.
pub fn Section.pass(edit self, mirror: Mirror) {
  // A failure mustn't leave an earlier pass's findings to be reported as this one's.
  @troubles.clear()
  @refusal = none
  for edit waiting in @waiting { waiting.forget_reasons() }
  if edit @gain is some(gain) { gain.forget_reasons() }

  @advance(mirror) catch e { @troubles.push("The section couldn't be updated: {e}") }
}

fn Section.advance(edit self, mirror: Mirror) {
  // Someone may have withdrawn the section or put it back, which decides what may be swept.
  @observe_public(mirror)

  // This comes before any copying, which may need the space.
  sweeping.sweep(mirror, @name) catch e { @troubles.push("Old files couldn't be removed: {e}") }

  @admit(mirror) catch e {
    @troubles.push("The incoming index couldn't be taken in: {e}")
  }

  @drop_all_if_withdrawn(mirror)
  @update_candidates(mirror)
  @publish_newest_complete(mirror)

  // A publication retires the index before it, and overtakes the older ones that were waiting.
  @observe_public(mirror)
  @update_candidates(mirror)
  @discard_unneeded(mirror)
}

// Brings what's waiting into line with the index that was last found in public/.
fn Section.update_candidates(edit self, mirror: Mirror) {
  @drop_overtaken(mirror)
  @plan_gain(mirror)
}

// Drops the shelved lists and the packages' digests that no waiting index has a use for.
fn Section.discard_unneeded(edit self, mirror: Mirror) {
  var needed = Set<Text>()
  for waiting in @candidates() {
    for _, list in waiting.lists { needed.add(list.digest) }

    // One that was gathered under an earlier choice may be the only copy, if that's restored.
    for _, list in waiting.release.lists { needed.add(list.digest) }
  }

  Shelf.new(mirror.layout, @name).keep_only(needed)
  @cache.keep_only(path => {
    @gain?.packages.has(path) == true or @waiting.any(waiting => waiting.packages.has(path))
  })
}

// Returns all that's waiting to be published, oldest first.
pub fn Section.candidates(self) -> List<read Candidate> {
  var all = List<read Candidate>()
  if @gain is some(gain) { all.push(gain) }
  for waiting in @waiting { all.push(waiting) }
  all
}

spec fn may_follow(waiting: Candidate, date: Moment?) -> Bool {
  if date is some(earlier) { waiting.release.date >= earlier } else { true }
}

// Returns the architectures that the public index carries.
pub fn Section.carried(self) -> List<Text> {
  left_out = Set.of(@left_out)
  architectures.of_index((@public else return []).release).filter(name => not left_out.has(name))
}

// Whether time alone may be enough for a file to count as arrived.
pub fn Section.is_settling(self) -> Bool {
  if @refusal is some(:lacking(_, lack)) and lack.passes_with_time() { return true }
  @candidates().any(waiting => waiting.has_lack(lack => lack.passes_with_time()))
}

// Returns the digests of the lists that its waiting indexes have found.
pub fn Section.gathered_lists(self) -> Set<Text> {
  var digests = Set<Text>()
  for waiting in @candidates() {
    for name, list in waiting.lists {
      if not waiting.lacking_lists.has(name) { digests.add(list.digest) }
    }
  }

  digests
}

// Which index is public is always read from the disk, so that neither a crash nor an exchange that
// may have failed needs handling of its own.
fn Section.observe_public(edit self, mirror: Mirror) {
  // The index that has just been read from public/ is never the one that's retired. One of its
  // holds only is if another, which stays in use, takes its place.
  claim before Holds.retire(id, successor, _) {
    last indexes.read_public(_, name) returned found
      and name == old @name
      and id != successor
      and successor?.digest == found?.release.digest
      and successor?.section == found.map(_ => name)
  }

  // The one that takes its place is for just the architectures that the index was found to carry.
  // So that hold is never retired, and the files of those never begin their grace period.
  claim before Holds.retire(id, successor, _) {
    last indexes.read_public(_, name) returned found and match (found, successor) {
      (some(public), some(kept)) if id.digest == public.release.digest =>
        id != kept and is_hold_for_folder(kept, mirror, name, public)
      else => true
    }
  }

  claim before holds.retire_all_but(_, name, kept, _) {
    name == old @name and last read_managed_public(_, name) returned managed and kept == managed?.id
  }

  managed = read_managed_public(mirror, @name)
  (@public, @left_out) = (managed?.index, managed?.left_out else [])
  if @public?.release.date is some(date) { @newest_public = max(date, @newest_public else date) }
  holds.retire_all_but(mirror, @name, managed?.id, is_exact: managed?.is_exact == true)
}

spec fn is_hold_for_folder(id: IndexId, mirror: Mirror, section: Str, public: Public) -> Bool {
  last indexes.find_left_out(mirror.layout, section, index) returned left_out
    and identical(index, public.release)
    and holds.is_id_of(id, section, public.release.digest, left_out)
}

// A public index, with the id of its hold and the architectures that it leaves out. `is_exact` says
// that its folder has been looked at, and has just the architectures that this hold is for.
pub data Managed { index: Public, id: IndexId, left_out: List<Text>, is_exact: Bool }

pub fn read_managed_public(mirror: Mirror, section: Str) -> Managed? {
  claim if succeeds {
    last indexes.read_public(_, section) returned found
      and identical(result?.index, found)
      and if result is some(managed) {
        managed.id.section == section and managed.id.digest == managed.index.release.digest
      } else {
        true
      }
  }

  claim if succeeds and result is some(managed) and managed.is_exact {
    is_hold_for_folder(managed.id, mirror, section, managed.index)
  }

  // It's only taken to leave nothing out, without a look, if it has no hold that does.
  claim if succeeds and result is some(managed) {
    last Holds.summaries(section) returned all
      and ((last indexes.find_left_out(mirror.layout, section, index) returned left_out
          and identical(index, managed.index.release)
          and managed.left_out == left_out)
        or (managed.left_out.is_empty() and every held in all {
          held.id.section != section
            or held.id.digest != managed.id.digest
            or held.id.omitted is none
        }))
  }

  // The hold for those architectures is the one that's chosen, unless it's retired and has no
  // files.
  claim if succeeds and result is some(managed) {
    last Holds.summaries(section) returned all and every held in all {
      if holds.is_id_of(held.id, section, managed.id.digest, managed.left_out) {
        held.id == managed.id or (held.expires is not none and held.file_count == 0)
      }
    }
  }

  found = indexes.read_public(mirror.layout, section) catch Malformed(_) {
    fail Unmanaged { section }
  }

  index = try found
  own = Holds.summaries(section)
    .filter(held => held.id.section == section and held.id.digest == index.release.digest)

  // This saves a full mirror from looking for each list on each pass.
  is_partial = own.any(held => held.id.omitted is not none)
  left_out = if is_partial {
    indexes.find_left_out(mirror.layout, section, index.release)
  } else {
    []
  }

  expected = holds.id_of(section, index.release.digest, left_out)
  id = holds.closest(own, expected) else fail Unmanaged { section }
  Managed { index, left_out, is_exact: is_partial and id == expected, id }
}

fn Section.admit(edit self, mirror: Mirror) {
  @incoming = none
  (arrival, parsed) = indexes.read_incoming(mirror, @name, @public) catch Refusal(refusal) {
    @refusal = refusal
    return
  }

  if @would_go_back(parsed) {
    @refusal = :older_than_withdrawn(parsed.date)
    return
  }

  @incoming = parsed.digest
  is_known = @waiting.any(waiting => {
    waiting.release.digest == parsed.digest and waiting.arrival.kind == arrival.kind
  })

  has_rival = @waiting.any(waiting => waiting.release.date == parsed.date)
  if is_known or (@is_overtaken(parsed) and not has_rival) { return }

  // Of two indexes with one date, the later arrival is the correction, even if it's already public.
  var next = @waiting.filter(waiting => waiting.release.date != parsed.date)
  next.push(Candidate.new(@name, arrival, mirror.choice))
  next.sort_by(waiting => waiting.release.date)
  @save(mirror, next)
  @waiting = next
  Log.line("{@name}: the index of {parsed.date} has arrived")
}

fn Section.save(self, mirror: Mirror, candidates: [Candidate]) {
  arrivals = candidates.map(waiting => SavedArrival.of(waiting.arrival))
  indexes.save_waiting(mirror.layout, @name, Waiting { arrivals, newest_public: @newest_public })
}

fn Section.would_go_back(self, index: release.Release) -> Bool {
  @newest_public is some(date) and index.date < date
}

fn Section.is_overtaken(self, index: release.Release) -> Bool {
  claim if not result and @newest_public is some(date) { index.date >= date }

  if index.digest == @public?.release.digest or @would_go_back(index) { return true }

  // The archive has gone back to this one, so the newer ones may never be finished.
  if index.digest == @incoming { return false }

  now = Clock.now()
  @waiting.any(other => other.release.date > index.date and now - other.arrival.at >= patience)
}

fn Section.drop_overtaken(edit self, mirror: Mirror) {
  claim every waiting in @waiting { may_follow(waiting, @newest_public) }
  claim every waiting in @waiting { waiting.section == @name }

  if not @waiting.any(waiting => @is_overtaken(waiting.release)) { return }
  var kept = List<Candidate>()
  for waiting in @waiting {
    // The prover only finds this by itself some of the time.
    invariant every other in kept { other.section == @name and may_follow(other, @newest_public) }

    index = waiting.release
    if not @is_overtaken(index) {
      kept.push(waiting)
    } else if index.digest != @public?.release.digest {
      Log.line("{@name}: skipped the index of {index.date}, since a newer one has overtaken it")
    }
  }

  @waiting = kept
  @save(mirror, @waiting)
}

fn Section.drop_all_if_withdrawn(edit self, mirror: Mirror) {
  if @waiting.is_empty() or @public is not none or mirror.layout.has_incoming_section(@name) {
    return
  }

  @save(mirror, [])
  @waiting.clear()
}

// A gain follows from the public index and the choice, so it needn't be saved.
fn Section.plan_gain(edit self, mirror: Mirror) {
  claim if succeeds and @gain is some(gain) { may_follow(gain, @newest_public) }

  // It asks for every architecture that the public index carries, and every one that's chosen.
  claim if succeeds and @gain is some(gain) {
    last Section.carried returned carried and every name: Text {
      gain.choice.has(name) == (carried.has(name) or mirror.choice.has(name))
    }
  }

  earlier = @gain.take()
  public = @public else return
  if not @left_out.any(name => mirror.choice.has(name)) { return }

  choice = mirror.choice.plus(@carried())
  is_same = earlier?.release.digest == public.release.digest and earlier?.choice == choice
  gain = match take earlier {
    some(unfinished) if is_same => unfinished
    else => Candidate.new(@name, public.as_arrival(), choice, is_gain: true)
  }

  if not @would_go_back(gain.release) { @gain = gain }
}

// One that fails gives way to the older ones and to the gain, as an unfinished one does.
fn Section.publish_newest_complete(edit self, mirror: Mirror) {
  // An index is only published if it's complete, and isn't older than any that was found in
  // public/. A publication that fails may have taken effect, so public/ is read again after it.
  claim before publishing.publish(_, ready, _) {
    ready.flaw is none
      and ready.lacking_lists.is_empty()
      and ready.lacking_packages.is_empty()
      and not publishing.publish returned _
      and is_read_since_failures()
      and last indexes.read_public(_, name) returned found
      and name == ready.section
      and may_follow(ready, found?.release.date)
      and may_follow(ready, old @newest_public)
  }

  if @waiting.is_empty() and @gain is none { return }

  // The sweep can take minutes, and public/ may have changed since the pass began.
  @observe_public(mirror)
  for position in reverse 0..@waiting.size {
    invariant not publishing.publish returned _ and is_read_since_failures()
    invariant last indexes.read_public(_, name) returned found
      and name == @name
      and identical(found, @public)
    invariant if old @newest_public is some(earlier) {
      @newest_public is some(date) and date >= earlier
    }

    if @would_go_back(@waiting[position].release) { break }
    match take_turn(mirror, edit @waiting[position], edit @cache, edit @troubles) {
      :published => return
      :unfinished => {}
      // Its exchange may have happened, and then the older ones mustn't follow it.
      :held_up | :failed => @observe_public(mirror)
    }
  }

  // The gain has to be for the index that has just been found in public/.
  @plan_gain(mirror)
  if edit @gain is some(gain) {
    _ = take_turn(mirror, edit gain, edit @cache, edit @troubles)
  }
}

spec fn is_read_since_failures() -> Bool {
  after publishing.publish(_, _, _) failed _ { indexes.read_public returned _ }
}

type Outcome =
  | published
  | unfinished  // it lacks something, so there was no attempt
  | held_up     // it turned out to lack something at the last moment, and is just waiting again
  | failed      // it's among the section's troubles, and is tried again after a pause

fn take_turn(
  mirror: Mirror,
  edit waiting: Candidate,
  edit cache: DigestCache,
  edit troubles: List<Text>,
) -> Outcome {
  date = waiting.release.date
  is_published = publish_if_complete(mirror, edit waiting, edit cache) catch e {
    hitch: Hitch? = if e is Hitch(found) { found } else { none }
    if waiting.note_failure(mirror, hitch, edit cache) { return :held_up }

    how = if waiting.is_gain { " with more architectures" } else { "" }
    troubles.push("The index of {show_time(date)} couldn't be published{how}: {e}")
    return :failed
  }

  if not is_published { return :unfinished }
  if waiting.is_gain {
    Log.line("{waiting.section}: added architectures to the index of {date}")
  } else {
    Log.line("{waiting.section}: published the index of {date}")
  }

  :published
}

fn publish_if_complete(mirror: Mirror, edit waiting: Candidate, edit cache: DigestCache) -> Bool {
  board.announce(waiting.section, "Checking the index of {show_time(waiting.release.date)}")
  waiting.refresh(mirror, edit cache)
  if not waiting.is_complete() { return false }
  publishing.publish(mirror, waiting, edit cache) catch e {
    holds.save_if_retired(mirror, waiting.id())
    fail e
  }

  true
}
