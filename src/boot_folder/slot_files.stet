// Syncing and emptying a slot's folder.
part of boot_folder

// A removal raises up to three events, and Linux's queue holds 16,384 by default.
const removals_per_batch = 1000

// Beyond this many paths, it's usually quicker to sync their whole disk.
const max_single_syncs = 32

// Makes a slot's files and its own name durable. A failed sync may lose bytes that still read back,
// and a later one won't say so.
pub fn BootFolder.sync_slot(self, slot: Slot) {
  claim if succeeds {
    last slots.paths_by_disk(@slots, slot) returned disks
      and (every paths in disks { BootFolder.sync_paths(_, paths) returned _ })
      and has_synced(@top, "slots")
  }

  {
    for paths in slots.paths_by_disk(@slots, slot) { @sync_paths(paths) }
    @top.sync("slots")
  } catch e {
    fail error.other("slot {slot} couldn't be synced, so stage the files again: {e}")
  }
}

// `sync_tree` would leave out what its owner may not read, unless it can sync the whole disk.
fn BootFolder.sync_paths(self, paths: DiskPaths) {
  claim if succeeds {
    FileControl.sync_filesystem returned :done
      or ((every path in paths.files { has_synced(@top, "slots/{path}") })
        and every path in paths.folders { BootFolder.sync_folder(_, path) returned _ })
  }

  is_crowded = paths.folders.size + paths.files.size > max_single_syncs
  if is_crowded and paths.folders.first() is some(top) {
    match FileControl.sync_filesystem(@slots.subfolder(top).handle) {
      :done => return
      :failed(:invalid) => {}  // It can't be relied on, with this Linux or this kind of disk.
      :failed(reason) => fail @slots.error(top, reason)
      :timed_out | :canceled | :malformed => fail @slots.error(top, :canceled)
    }
  }

  for path in paths.files { @top.sync("slots/{path}") }
  for path in paths.folders { @sync_folder(path) }
}

// Unlike `io.Folder.sync`, this fails on a disk that can't sync folders.
fn BootFolder.sync_folder(self, path: Str) {
  claim if succeeds {
    Disk.sync(whole: true) returned :done
      or io.Folder.subfolder failed io.Error { reason: :missing, .. }
  }

  folder = @slots.subfolder(path) catch io.Error { reason: :missing, .. } { return }
  if Disk.sync(folder.handle, whole: true) is :failed(reason) { fail @slots.error(path, reason) }
}

// Makes it durable which folder each slot has, if any.
pub fn BootFolder.sync_slot_names(self) {
  claim if succeeds { has_synced(@top, "slots") }

  @top.sync("slots")
}

// Removes all that's in the slot's folder, for good, and returns the number of paths. It stops at
// the first that can't be removed. `read_events` is called after each batch of removals.
//
// A folder is only entered if it's on the slot's disk, and its removal has failed for not being
// empty. That keeps out of a bind mount too, since Linux refuses any mount point as busy.
pub fn BootFolder.empty_slot<E>(self, slot: Slot, read_events: fn() fails E | io.Error) -> Int {
  // Nothing is removed but paths below the slot's folder.
  claim before io.Folder.remove(folder, path) {
    folder == @top and path.starts_with("slots/{slot}/")
  } except [read_events]

  // Success means that the folder was found empty, and then synced.
  claim before io.Folder.sync(_, _) {
    last io.Folder.list_names(@top, "slots/{slot}") returned names and names.is_empty()
  } except [read_events]

  claim if succeeds { has_synced(@top, "slots/{slot}") }

  top = "slots/{slot}"
  device = @top.stat(top)?.device
  var left = @leftovers_in(top), count = 0
  while left.pop() is some(next) {
    invariant every leftover in left { leftover.path.starts_with("slots/{slot}/") }

    @top.remove(next.path, durable: false) catch e {
      if e.reason is not :not_empty or next.was_entered { fail e }
      if @top.stat(next.path)?.device != device { fail @top.error(next.path, :busy) }
      left.push(Leftover { ..next, was_entered: true })
      left.append(@leftovers_in(next.path))
      continue
    }

    count += 1
    if count % removals_per_batch == 0 { read_events() }
  }

  // Something may have been added or renamed meanwhile.
  if not @top.list_names(top).is_empty() { fail @top.error(top, :not_empty) }
  @top.sync(top)
  count
}

data Leftover { path: Text, was_entered: Bool = false }

fn BootFolder.leftovers_in(self, folder: Str) -> List<Leftover> {
  claim if succeeds {
    every leftover in result { leftover.path.starts_with("{folder}/") }
  }

  @top.list_names(folder).map(name => Leftover { path: "{folder}/{name}" })
}
