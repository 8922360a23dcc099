// The folders that the watch has to leave out. It would give up on all of slots/ for one that it
// couldn't list, and wouldn't say which. So each is tried here first.
import file_trees
import io
import logging
import system
import ./slots { Slot }

// `problems` has each of the slots' folders that couldn't be listed, by its path below `top`.
pub type WatchGaps { top: io.Folder, problems: Map<Text, io.Error> = Map() }

// `path` is the slots folder.
pub fn WatchGaps.new(path: Path) -> WatchGaps { WatchGaps { top: io.Folder.open_to_read(path) } }

pub type Coverage = watched | in_no_slot | gap

// Says whether the watch can cover a path below slots/, and records a gap if not.
pub fn WatchGaps.coverage(edit self, name: [u8], is_folder: Bool) -> Coverage {
  // No file is left out, and no slot's folder without a record of it.
  claim is_folder or result == :watched
  claim result != :in_no_slot or Slot.of(system.decode_file_name(name).cut('/').0) is none
  claim result != :gap or @problems.has(system.decode_file_name(name))

  if not is_folder { return :watched }
  path = system.decode_file_name(name)
  if slot_of(path) is none { return :in_no_slot }
  if @problems.has(path) { return :gap }

  problem = try_listing(@top, path) else return :watched
  logging.error("a folder can't be read", [("reason", "{problem}")])
  @problems[path] = problem
  :gap
}

// Fails if a folder of the slot was left out.
pub fn WatchGaps.require_none_in(self, slot: Slot) {
  claim if succeeds {
    every path, _ in @problems { path.cut('/').0 != slot }
  }

  for path, problem in @problems {
    if slot_of(path) == slot { fail problem }
  }
}

// Forgets each folder that reads again or is gone. Returns true if there was one.
pub fn WatchGaps.forget_mended(edit self) -> Bool {
  mended = @problems.keys().filter(path => try_listing(@top, path) is none)
  for path in mended { @problems.swap_remove(path) }
  not mended.is_empty()
}

fn slot_of(path: Str) -> Slot? { Slot.of(path.cut('/').0) }

// Returns why the folder can't be listed, if it's still there.
fn try_listing(top: io.Folder, path: Str) -> io.Error? {
  file_trees.walk_in(top.subfolder(path), _ => :stop) catch e {
    if e.reason is not :missing | :not_folder | :link | :canceled {
      return top.error(path, e.reason)
    }
  }

  none
}
