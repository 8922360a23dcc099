// Loading, saving, voiding and removing the seals' files.
part of boot_folder

// A seal's file only moves down this list. `state` is what a seal that's loaded from there begins
// as.
table SealFolder | path: Str      | state: State {
  seals          | "seals"        | :unchecked
  voided         | "voided"       | :void
  out_of_tries   | "out-of-tries" | :void
}

fn SealFolder.file_of(self, slot: Str) -> Text { "{@path}/{slot}" }

// The one for slots that are out of tries is made when it's first needed.
fn make_seal_folders(top: io.Folder) {
  for folder in [SealFolder.seals, :voided] { top.make_folders(folder.path) }
}

// `unread` has the slots whose file in seals/ couldn't be read, and may be at a later start.
pub data LoadedSeals { by_slot: Map<Text, Seal> = Map(), unread: Set<Text> = Set() }

// A seal that's damaged or can't be read is left out.
pub fn BootFolder.load_seals(self) -> LoadedSeals {
  var loaded = LoadedSeals {}

  // If a crash left a slot in several folders, the file that has moved least is the newest.
  for folder in reverse SealFolder.all {
    is_out_of_tries = folder is :out_of_tries
    for slot in @slots_to_load(folder) {
      saved = @top.read(folder.file_of(slot)) catch e {
        if e.reason is :missing { continue }
        logging.error("ignoring a seal that can't be read", [("slot", "{slot}"), ("reason", "{e}")])
        if folder is :seals and e.reason is not :is_folder { loaded.unread.add(slot) }
        continue
      }

      manifest = json.decode_saved<Manifest>(saved) catch e {
        logging.error("ignoring a damaged seal", [("slot", "{slot}"), ("reason", "{e}")])
        continue
      }

      loaded.by_slot[slot] = Seal { manifest, state: folder.state, is_out_of_tries }
    }
  }

  loaded
}

// If a folder of seals can't be listed, its files may still be found by the slots' names.
fn BootFolder.slots_to_load(self, folder: SealFolder) -> List<Slot> {
  names = @top.list_names(folder.path) catch e {
    if e.reason is :missing { return [] }
    logging.error("the seals can't be listed", [("reason", "{e}")])
    return slots.list(@slots)
  }

  names.filter_map(name => Slot.of(name))
}

pub fn BootFolder.save_seal(self, slot: Slot, manifest: Manifest) {
  claim if succeeds { io.Folder.save returned _ }
  claim before io.Folder.save(folder, path, text, _, durable) {
    folder == @top and path == "seals/{slot}" and json.spells(text, manifest) and durable
  }

  @top.save(SealFolder.seals.file_of(slot), json.encode(manifest))
}

pub fn BootFolder.remove_void_seal(self, slot: Slot) {
  @remove_copy(:out_of_tries, slot)
  @top.remove(SealFolder.voided.file_of(slot))
}

// The folder may not have been made yet, or may have been tidied away.
fn BootFolder.remove_copy(self, folder: SealFolder, slot: Slot) {
  if @top.exists(folder.path) { @top.remove(folder.file_of(slot)) }
}

// Unlike `load_seals`, this counts a damaged one.
pub fn BootFolder.has_seal(self, slot: Slot) -> Bool {
  SealFolder.all.any(folder => @top.exists(folder.path) and @top.list_names(folder.path).has(slot))
}

// Removes the slot's seal for good, with any older one that a crash left behind.
pub fn BootFolder.remove_seal(self, slot: Slot) {
  claim before io.Folder.remove(folder, path, durable) {
    folder == @top
      and durable
      and (path == "seals/{slot}" or path == "voided/{slot}" or path == "out-of-tries/{slot}")
  }

  claim if succeeds {
    has_removed(@top, "seals", slot)
      and has_removed(@top, "voided", slot)
      and has_removed(@top, "out-of-tries", slot)
  }

  for folder in SealFolder.all { @remove_copy(folder, slot) }
}

spec fn has_removed(top: io.Folder, folder: Str, slot: Slot) -> Bool {
  io.Folder.remove(top, "{folder}/{slot}") returned _
    or io.Folder.exists(top, folder) returned false
}

// This is a rename so that it still works when staging has filled the disk. After a failure at any
// point, calling it again finishes the job.
pub fn BootFolder.void_seal(self, slot: Str) {
  claim if succeeds {
    (io.Folder.rename returned _ or io.Folder.exists(@top, "seals/{slot}") returned false)
      and has_synced(@top, "voided")
      and has_synced(@top, "seals")
  }

  claim before io.Folder.rename(folder, from, to, _, into) {
    folder == @top and from == "seals/{slot}" and to == "voided/{slot}" and into is none
  }

  claim before io.Folder.rename(_, _, _) { io.Folder.sync never called }

  @top.make_folders(SealFolder.voided.path, durable: false)
  @move_copy(slot, :seals, :voided)
  io.sync(@path)
  @top.sync(SealFolder.voided.path)
  @top.sync(SealFolder.seals.path)
}

// Voids the seal, and saves why. This too can be called again after a failure.
pub fn BootFolder.void_out_of_tries(self, slot: Slot) {
  claim if succeeds {
    BootFolder.void_seal(_, slot) returned _ and has_synced(@top, "out-of-tries")
  }

  claim before io.Folder.rename(folder, from, to, _, into) {
    folder == @top
      and into is none
      and ((from == "seals/{slot}" and to == "voided/{slot}")
        or (from == "voided/{slot}" and to == "out-of-tries/{slot}"))
  }

  @void_seal(slot)
  @top.make_folders(SealFolder.out_of_tries.path, durable: false)
  io.sync(@path)
  @move_copy(slot, :voided, :out_of_tries)
  @top.sync(SealFolder.out_of_tries.path)
  @top.sync(SealFolder.voided.path)
}

// Does nothing if the file has moved already, and syncs nothing.
fn BootFolder.move_copy(self, slot: Str, from: SealFolder, to: SealFolder) {
  file = from.file_of(slot)
  if @top.exists(file) { @top.rename(file, to.file_of(slot), durable: false) }
}
