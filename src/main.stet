// whole-mirror FOLDER [--grace DURATION] [--settle DURATION] [--memory MEGABYTES]
//                     [--architectures LIST] [--extras LIST]
//
// Watches FOLDER/incoming, and publishes each section in FOLDER/public once it's complete. It has
// nothing to finish when it's stopped, so signals just end it.
import cli
import io
import semaphore
import tasks
import ./architectures { Choice }
import ./extras
import ./holds
import ./ledger { Ledger }
import ./mirror { Holds, Mirror, PublicLock }
import ./publishing
import ./section
import ./stand_ins
import ./status
import ./sweeping
import ./watcher

// No other code gets around the checks in these functions.
claim never uses Holds.retire except [section.Section.observe_public]
claim never uses Holds.hold except [stand_ins.take_hold, holds.revive]
claim never uses Holds.abandon except [publishing.publish]
claim never uses holds.forget except [sweeping.sweep]
claim never uses io.remove_tree except [sweeping.discard_scratch, watcher.forget_if_gone]

claim never uses holds.save except [
  stand_ins.take_hold,
  holds.revive,
  holds.save_if_retired,
  holds.retire_all_but,
]

claim never uses publishing.publish except [section.Section.publish_newest_complete]
claim never uses publishing.expose except [publishing.publish]

claim never uses sweeping.remove_if_unneeded except [
  sweeping.sweep,
  sweeping.clear_way,
  stand_ins.remove_if_misfit,
  stand_ins.remove_unchecked,
  extras.remove_copy,
]

claim never uses sweeping.remove_public except [sweeping.remove_if_unneeded]

// Both are done under the lock, so no hold is taken between the ledger's answer and a removal.
claim before Ledger.hold(_, _, _, _) inside semaphore.with_permit { true }
claim before sweeping.remove_if_unneeded(_, _) inside semaphore.with_permit { true }

// Only the last eight can remove or change a file, and each has claims about which.
claim never uses files except [
  files.read,
  io.make_folders,
  io.lock,
  holds.load_all,
  holds.keep_in_use,
  holds.save_if_retired,
  watcher.follow,
  extras.record_paths,
  extras.discard_drafts,
  extras.Extra.pass,
  status.keep_up_to_date,
]

// Publishes each section of an APT mirror once every file that it lists has arrived.
data Options {
  folder: cli.File,          // has incoming/, and is given public/ and work/
  grace: Period = 48h,       // how long to keep files that are no longer listed
  settle: Period = 2s,       // how long a file has to be left alone to count as arrived
  memory: Megabytes = 4096,  // how much memory one section may use
  architectures: Text?,      // which to carry, as in amd64,arm64,source (default: every one)
  extras: Text?,             // other files to publish, as in README,project/trace/master
}

Options is cli.Cli {
  folder as "FOLDER",
  grace as "--grace DURATION",
  settle as "--settle DURATION",
  memory as "--memory MEGABYTES",
  architectures as "--architectures LIST",
  extras as "--extras LIST"
}

type Period = Duration where it >= 0s, "can't be negative"
type Megabytes = u32 where it > 0, "has to be at least 1"

fn choice_in(options: Options) -> Choice {
  architectures.parse_choice(options.architectures else return :everything) else fail cli.invalid(
    "whole-mirror",
    "--architectures takes names of lower-case letters, digits and hyphens, with commas between",
  )
}

fn extras_in(options: Options) -> Set<Text> {
  extras.parse_list(options.extras else return Set()) else fail cli.invalid(
    "whole-mirror",
    "--extras takes plain paths inside incoming/, with commas between. None can begin with dists/, status.html or a hidden name",
  )
}

fn serve(take mirror: Mirror, section_limits: tasks.Limits) -> u8 {
  layout = mirror.layout
  if io.stat(layout.incoming)?.kind != :folder {
    return io.report(1, "whole-mirror: {layout.incoming.display()} isn't a folder")
  }

  io.make_folders(layout.public)
  io.make_folders(layout.work)
  _lock = io.lock("{layout.work}/", 0s) catch io.Error { reason: :busy, .. } {
    return io.report(1, "whole-mirror: another copy is using {layout.work.display()}")
  }

  mirror.add_known_extras(extras.record_paths(layout, mirror.extras))
  with Holds = Ledger.new(mirror.grace, holds.load_all(layout)),
      PublicLock = semaphore.Semaphore.new(1) {
    // Sections share packages, so none is safe to touch until every public index is in use.
    for name in layout.public_sections() {
      public = section.read_managed_public(mirror, name) else continue
      holds.keep_in_use(mirror, public.id)
    }

    watcher.run(mirror, section_limits)
  }

  0
}

fn main() -> u8 {
  options = cli.read<Options>("whole-mirror", reject_repeats: true) catch e { return cli.report(e) }
  choice = choice_in(options) catch e { return cli.report(e) }
  listed = extras_in(options) catch e { return cli.report(e) }
  mirror = Mirror.new(options.folder.path(), options.grace, options.settle, choice, listed)
  serve(mirror, tasks.Limits { memory: Int(options.memory) << 20 }) catch e {
    io.report(1, "whole-mirror: {e}")
  }
}
