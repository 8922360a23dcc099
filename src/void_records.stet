// What goes with a void seal: its copy on the disk, and the paths that were reported as changed.
// Whether a seal is void is kept in `Seals`.
import ./boot_folder { BootFolder }
import ./keeper_log as log

// Staging into a slot that was sealed changes all of it, which mustn't flood the log or the memory.
const max_reported_paths = 1000

pub type VoidRecords {
  // For each void seal, the paths that this run has reported as changed.
  pub readonly changed: Map<Text, Set<Text>> = Map(),
  // The slots with no good seal that may still have one on the disk, for a restart to bring back.
  pub readonly unsaved: Set<Text> = Set(),
  // The slots whose seal's file couldn't be read. A later start may read it, so a touch voids it.
  pub readonly unread_files: Set<Text>,
}

pub fn VoidRecords.new(take unread_files: Set<Text>) -> VoidRecords { VoidRecords { unread_files } }

// Call this once the slot has a new seal, or none, on the disk too.
pub fn VoidRecords.forget(edit self, slot: Str) {
  @changed.swap_remove(slot)
  @unsaved.swap_remove(slot)
  @unread_files.swap_remove(slot)
}

// Logs and saves a new void. It's already void in memory, so a failing disk stops nothing here.
pub fn VoidRecords.record(edit self, folder: BootFolder, slot: Str) {
  log.voided(slot)
  folder.void_seal(slot) catch e { @note_failed_save(slot, "{e}") }

  current = folder.read_entry() catch e {
    log.entry_unreadable("{e}")
    return
  }

  if current?.next == slot or current?.fallback == slot { log.entry_names_void(slot) }
}

// Voids the seal's file of each of these slots, if it's one that couldn't be read.
pub fn VoidRecords.void_unread_files(edit self, folder: BootFolder, names: [Text]) {
  claim every slot in names {
    not (old @unread_files).has(slot) or BootFolder.void_seal(_, slot) called
  }

  for at, slot in names {
    invariant every other in names[..at] { not @unread_files.has(other) }
    invariant every other: Text {
      @unread_files.has(other)
        or not (old @unread_files).has(other)
        or BootFolder.void_seal(_, other) called
    }

    if @unread_files.swap_remove(slot) { @record(folder, slot) }
  }
}

pub fn VoidRecords.note_failed_save(edit self, slot: Str, reason: LogLine) {
  log.void_unsaved(slot, reason)
  @save_later(slot)
}

pub fn VoidRecords.save_later(edit self, slot: Str) { @unsaved.add(slot) }

// This runs at every event, so it doesn't log a failure again.
pub fn VoidRecords.retry_saves(edit self, folder: BootFolder) {
  // A void is only crossed off once it has been saved.
  claim every slot: Text {
    @unsaved.has(slot) or not (old @unsaved).has(slot) or BootFolder.void_seal(_, slot) returned _
  }

  for slot in @unsaved.keys() {
    folder.void_seal(slot) catch _ { continue }
    @unsaved.swap_remove(slot)
  }
}

pub fn VoidRecords.report_changed(edit self, slot: Str, paths: [Text]) {
  edit reported = @changed.get_or_insert(slot, Set())
  for path in paths {
    if reported.size == max_reported_paths { return }
    if not reported.add(path) { continue }
    log.changed(slot, path)
    if reported.size == max_reported_paths { log.no_more_changes(slot) }
  }
}

pub fn VoidRecords.changed_paths(self, slot: Str) -> List<Text> {
  @changed.get(slot)?.keys().sorted() else []
}
