// The folders that the watch has to leave out. It would give up on all of slots/ for one that it
// couldn't list, and wouldn't say which. So each is tried here first.
import file_trees
import io
import logging
import system
import unix
import ./markers
import ./slots { Slot }

// A folder may go bad between being tried and being watched, which the next try finds. This many
// failures in a row are something else.
const max_failed_tries = 10

// A change's id is that of the folder that was watched for it. A gap has none, and Linux too uses
// -1 for that.
const no_watch_id = -1

pub type WatchGaps {
  path: Path,
  top: io.Folder,
  // Each of the slots' folders that couldn't be listed, by its path below `top`.
  problems: Map<Text, io.Error> = Map(),
  // The gaps that the watch has come upon since it last reported.
  met: Set<List<u8>> = Set(),
  // The first setup comes upon every gap, though none has changed, so those don't count as met.
  is_set_up: Bool = false,
  // How often in a row the watch has failed.
  failed_tries: Int = 0,
}
  // A folder only becomes a gap when the filter tries it.
  claim every method except [leaves_out] {
    every path, _ in @problems { (old @problems).has(path) }
  }

// `path` is the slots folder.
pub fn WatchGaps.new(path: Path) -> WatchGaps {
  claim if succeeds { result.problems.is_empty() }

  WatchGaps { path, top: io.Folder.open_to_read(path) }
}

// Only a folder may be left out, and only one that's in no slot or couldn't be listed.
pub spec fn WatchGaps.may_leave_out(self, name: [u8], is_folder: Bool) -> Bool {
  path = system.decode_file_name(name)
  is_folder and (Slot.of(path.cut('/').0) is none or @problems.has(path))
}

// The watch's filter, for a path below slots/. It records any new gap.
pub fn WatchGaps.leaves_out(edit self, name: [u8], is_folder: Bool) -> Bool {
  claim result == @may_leave_out(name, is_folder)
  claim every path, _ in @problems {
    (old @problems).has(path) or try_listing(_, path) returned some(_)
  }

  if not is_folder { return false }
  path = system.decode_file_name(name)
  if slot_of(path) is none { return true }
  if not @problems.has(path) {
    problem = try_listing(@top, path) else return false
    logging.error("a folder can't be read", [("reason", "{problem}")])
    @problems[path] = problem
  }

  // The watch won't report a change to what it leaves out, and so would go on waiting.
  if @is_set_up and @met.add(name) { markers.wake_watch(@path) }
  true
}

// Passes on a failure of the watch, unless it's worth another try. Only an I/O error is, which is
// `:other`. The watch puts up with a folder that's denied or gone, and nothing that's left out
// would mend the rest, such as a lack of watches.
pub fn WatchGaps.allow_retry(edit self, failure: io.Error) {
  @failed_tries += 1
  if failure.reason is not :other or @failed_tries >= max_failed_tries { fail failure }
}

// Call this once the watch has started.
pub fn WatchGaps.finish_setup(edit self) {
  @failed_tries = 0
  @is_set_up = true
}

// Call this with what each read of the watch returns. It adds each gap that has changed.
pub fn WatchGaps.finish_read(edit self, take reported: List<unix.Change>?) -> List<unix.Change>? {
  @failed_tries = 0
  changes = try reported

  // The watch comes upon a gap when that has changed, and when it starts afresh after a loss.
  met = replace(edit @met, Set())
  if changes.any(change => change.kind is :events_lost) { return changes }
  changes
    + met.map(name => unix.Change { id: no_watch_id, kind: :unreadable, is_folder: true, name })
}

// Fails if a folder of the slot was left out.
pub fn WatchGaps.require_none_in(self, slot: Slot) {
  claim if succeeds {
    every path, _ in @problems { path.cut('/').0 != slot }
  }

  for path, problem in @problems {
    if slot_of(path) == slot { fail problem }
  }
}

// Forgets each folder that reads again or is gone. Returns true if there was one.
pub fn WatchGaps.forget_mended(edit self) -> Bool {
  mended = @problems.keys().filter(path => try_listing(@top, path) is none)
  for path in mended { @problems.swap_remove(path) }
  not mended.is_empty()
}

fn slot_of(path: Str) -> Slot? { Slot.of(path.cut('/').0) }

// Returns why the folder can't be listed, if it's still there.
fn try_listing(top: io.Folder, path: Str) -> io.Error? {
  claim if result is not none {
    io.Folder.subfolder(top, path) failed _ or file_trees.walk_in failed _
  }

  file_trees.walk_in(top.subfolder(path), _ => :stop) catch e {
    if e.reason is not :missing | :not_folder | :link | :canceled {
      return top.error(path, e.reason)
    }
  }

  none
}
