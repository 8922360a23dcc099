// Loading, saving, voiding and removing the seals' files.
part of boot_folder

const seal_folders: [Str] = ["seals", "voided", "out-of-tries"]

// `unread` has the slots whose file in seals/ couldn't be read, and may be at a later start.
pub data LoadedSeals { by_slot: Map<Text, Seal> = Map(), unread: Set<Text> = Set() }

// A seal that's damaged or can't be read is left out.
pub fn BootFolder.load_seals(self) -> LoadedSeals {
  var loaded = LoadedSeals {}

  // A file only moves from seals/ to voided/ to out-of-tries/. So if a crash left a slot in several
  // folders, the one that has moved least is the newest.
  for folder in ["out-of-tries", "voided", "seals"] {
    is_out_of_tries = folder == "out-of-tries"
    state = if folder == "seals" { State.unchecked } else { State.void }
    for slot in @slots_to_load(folder) {
      saved = @top.read("{folder}/{slot}") catch e {
        if e.reason is :missing { continue }
        logging.error("ignoring a seal that can't be read", [("slot", "{slot}"), ("reason", "{e}")])
        if folder == "seals" and e.reason is not :is_folder { loaded.unread.add(slot) }
        continue
      }

      manifest = json.decode_saved<Manifest>(saved) catch e {
        logging.error("ignoring a damaged seal", [("slot", "{slot}"), ("reason", "{e}")])
        continue
      }

      loaded.by_slot[slot] = Seal { manifest, state, is_out_of_tries }
    }
  }

  loaded
}

// If a folder of seals can't be listed, its files may still be found by the slots' names.
fn BootFolder.slots_to_load(self, folder: Str) -> List<Slot> {
  names = @top.list_names(folder) catch e {
    if e.reason is :missing { return [] }  // out-of-tries/ is made when it's first needed.
    logging.error("the seals can't be listed", [("reason", "{e}")])
    return slots.list(@slots)
  }

  names.filter_map(name => Slot.of(name))
}

pub fn BootFolder.save_seal(self, slot: Slot, manifest: Manifest) {
  claim if succeeds { io.Folder.save returned _ }
  claim before io.Folder.save(folder, path, text, _, durable) {
    folder == @top and path == "seals/{slot}" and json.spells(text, manifest) and durable
  }

  @top.save("seals/{slot}", json.encode(manifest))
}

pub fn BootFolder.remove_void_seal(self, slot: Slot) {
  if @top.exists("out-of-tries") { @top.remove("out-of-tries/{slot}") }
  @top.remove("voided/{slot}")
}

// Unlike `load_seals`, this counts a damaged one.
pub fn BootFolder.has_seal(self, slot: Slot) -> Bool {
  seal_folders.any(folder => @top.exists(folder) and @top.list_names(folder).has(slot))
}

// Removes the slot's seal for good, with any older one that a crash left behind.
pub fn BootFolder.remove_seal(self, slot: Slot) {
  claim before io.Folder.remove(folder, path, durable) {
    folder == @top
      and durable
      and (path == "seals/{slot}" or path == "voided/{slot}" or path == "out-of-tries/{slot}")
  }

  claim if succeeds {
    has_removed(@top, "seals", slot)
      and has_removed(@top, "voided", slot)
      and has_removed(@top, "out-of-tries", slot)
  }

  for folder in seal_folders {
    if @top.exists(folder) { @top.remove("{folder}/{slot}") }
  }
}

spec fn has_removed(top: io.Folder, folder: Str, slot: Slot) -> Bool {
  io.Folder.remove(top, "{folder}/{slot}") returned _
    or io.Folder.exists(top, folder) returned false
}

// This is a rename so that it still works when staging has filled the disk. After a failure at any
// point, calling it again finishes the job.
pub fn BootFolder.void_seal(self, slot: Str) {
  claim if succeeds {
    (io.Folder.rename returned _ or io.Folder.exists(@top, "seals/{slot}") returned false)
      and has_synced(@top, "voided")
      and has_synced(@top, "seals")
  }

  claim before io.Folder.rename(folder, from, to, _, into) {
    folder == @top and from == "seals/{slot}" and to == "voided/{slot}" and into is none
  }

  claim before io.Folder.rename(_, _, _) { io.Folder.sync never called }

  @top.make_folders("voided", durable: false)
  if @top.exists("seals/{slot}") { @top.rename("seals/{slot}", "voided/{slot}", durable: false) }
  io.sync(@path)
  @top.sync("voided")
  @top.sync("seals")
}

// Voids the seal, and saves why. This too can be called again after a failure.
pub fn BootFolder.void_out_of_tries(self, slot: Slot) {
  claim if succeeds {
    BootFolder.void_seal(_, slot) returned _ and has_synced(@top, "out-of-tries")
  }

  claim before io.Folder.rename(folder, from, to, _, into) {
    folder == @top
      and into is none
      and ((from == "seals/{slot}" and to == "voided/{slot}")
        or (from == "voided/{slot}" and to == "out-of-tries/{slot}"))
  }

  @void_seal(slot)
  @top.make_folders("out-of-tries", durable: false)
  io.sync(@path)
  if @top.exists("voided/{slot}") {
    @top.rename("voided/{slot}", "out-of-tries/{slot}", durable: false)
  }

  @top.sync("out-of-tries")
  @top.sync("voided")
}
