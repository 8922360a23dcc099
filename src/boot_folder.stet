// The files that the watcher keeps in the boot folder.
//
//   entry               the boot entry
//   slots/NAME/         a slot's files
//   seals/NAME          its manifest, while it's sealed
//   voided/NAME         the same file, once the seal is void
//   out-of-tries/NAME   the same again, once the slot has also run out of tries
part boot_folder/slot_files

import error
import io
import json { Json }
import logging
import unix { FileControl }
import ./entry { Entry }
import ./manifest { Manifest }
import ./seals { Seal, State }
import ./slots { DiskPaths, Slot }

const entry_name = "entry"
const draft_name = "entry.new"
const seal_folders: [Str] = ["seals", "voided", "out-of-tries"]

// Once a sync has failed, so do all later ones on that handle. So the two open folders are synced
// by name.
pub type BootFolder {
  pub readonly path: Path,
  top: io.Folder,
  pub readonly slots: io.Folder,
  lock: io.Lock,
}

// The result has the folder to itself until it's dropped.
pub fn BootFolder.open(path: Path) -> BootFolder {
  top = io.Folder.open_to_edit(path)
  lock = top.lock(0s) catch io.Error { reason: :busy, .. } {
    fail error.other("another watcher is using {top.name}")
  }

  for name in ["slots", "seals", "voided"] { top.make_folders(name) }
  slots_folder = top.subfolder("slots")
  BootFolder { path, top, slots: slots_folder, lock }
}

// Tells one folder from another, whichever path leads to it.
pub data FolderId { device: Int, inode: Int }

pub FolderId is Json

// Returns none if nothing is there.
pub fn id_at(path: Path) -> FolderId? {
  found = try io.stat(path)
  FolderId { device: found.device, inode: found.inode }
}

pub fn BootFolder.has_id(self, id: FolderId) -> Bool {
  @top.stat() is some(own) and own.device == id.device and own.inode == id.inode
}

// `unread` has the slots whose file in seals/ couldn't be read, and may be at a later start.
pub data LoadedSeals { by_slot: Map<Text, Seal> = Map(), unread: Set<Text> = Set() }

// A seal that's damaged or can't be read is left out.
pub fn BootFolder.load_seals(self) -> LoadedSeals {
  var loaded = LoadedSeals {}

  // A file only moves from seals/ to voided/ to out-of-tries/. So if a crash left a slot in several
  // folders, the one that has moved least is the newest.
  for folder in ["out-of-tries", "voided", "seals"] {
    is_out_of_tries = folder == "out-of-tries"
    state = if folder == "seals" { State.unchecked } else { State.void }
    for slot in @slots_to_load(folder) {
      saved = @top.read("{folder}/{slot}") catch e {
        if e.reason is :missing { continue }
        logging.error("ignoring a seal that can't be read", [("slot", "{slot}"), ("reason", "{e}")])
        if folder == "seals" and e.reason is not :is_folder { loaded.unread.add(slot) }
        continue
      }

      manifest = json.decode_saved<Manifest>(saved) catch e {
        logging.error("ignoring a damaged seal", [("slot", "{slot}"), ("reason", "{e}")])
        continue
      }

      loaded.by_slot[slot] = Seal { manifest, state, is_out_of_tries }
    }
  }

  loaded
}

// If a folder of seals can't be listed, its files may still be found by the slots' names.
fn BootFolder.slots_to_load(self, folder: Str) -> List<Slot> {
  names = @top.list_names(folder) catch e {
    if e.reason is :missing { return [] }  // out-of-tries/ is made when it's first needed.
    logging.error("the seals can't be listed", [("reason", "{e}")])
    return slots.list(@slots)
  }

  names.filter_map(name => Slot.of(name))
}

pub fn BootFolder.save_seal(self, slot: Slot, manifest: Manifest) {
  claim if succeeds { io.Folder.save returned _ }
  claim before io.Folder.save(folder, path, text, _, durable) {
    folder == @top and path == "seals/{slot}" and json.spells(text, manifest) and durable
  }

  @top.save("seals/{slot}", json.encode(manifest))
}

pub fn BootFolder.remove_void_seal(self, slot: Slot) {
  if @top.exists("out-of-tries") { @top.remove("out-of-tries/{slot}") }
  @top.remove("voided/{slot}")
}

// Unlike `load_seals`, this counts a damaged one.
pub fn BootFolder.has_seal(self, slot: Slot) -> Bool {
  seal_folders.any(folder => @top.exists(folder) and @top.list_names(folder).has(slot))
}

// Removes the slot's seal for good, with any older one that a crash left behind.
pub fn BootFolder.remove_seal(self, slot: Slot) {
  claim before io.Folder.remove(folder, path, durable) {
    folder == @top
      and durable
      and (path == "seals/{slot}" or path == "voided/{slot}" or path == "out-of-tries/{slot}")
  }

  claim if succeeds {
    has_removed(@top, "seals", slot)
      and has_removed(@top, "voided", slot)
      and has_removed(@top, "out-of-tries", slot)
  }

  for folder in seal_folders {
    if @top.exists(folder) { @top.remove("{folder}/{slot}") }
  }
}

spec fn has_removed(top: io.Folder, folder: Str, slot: Slot) -> Bool {
  io.Folder.remove(top, "{folder}/{slot}") returned _
    or io.Folder.exists(top, folder) returned false
}

// This is a rename so that it still works when staging has filled the disk. After a failure at any
// point, calling it again finishes the job.
pub fn BootFolder.void_seal(self, slot: Str) {
  claim if succeeds {
    (io.Folder.rename returned _ or io.Folder.exists(@top, "seals/{slot}") returned false)
      and has_synced(@top, "voided")
      and has_synced(@top, "seals")
  }

  claim before io.Folder.rename(folder, from, to, _, into) {
    folder == @top and from == "seals/{slot}" and to == "voided/{slot}" and into is none
  }

  claim before io.Folder.rename(_, _, _) { io.Folder.sync never called }

  @top.make_folders("voided", durable: false)
  if @top.exists("seals/{slot}") { @top.rename("seals/{slot}", "voided/{slot}", durable: false) }
  io.sync(@path)
  @top.sync("voided")
  @top.sync("seals")
}

// Voids the seal, and saves why. This too can be called again after a failure.
pub fn BootFolder.void_out_of_tries(self, slot: Slot) {
  claim if succeeds {
    BootFolder.void_seal(_, slot) returned _ and has_synced(@top, "out-of-tries")
  }

  claim before io.Folder.rename(folder, from, to, _, into) {
    folder == @top
      and into is none
      and ((from == "seals/{slot}" and to == "voided/{slot}")
        or (from == "voided/{slot}" and to == "out-of-tries/{slot}"))
  }

  @void_seal(slot)
  @top.make_folders("out-of-tries", durable: false)
  io.sync(@path)
  if @top.exists("voided/{slot}") {
    @top.rename("voided/{slot}", "out-of-tries/{slot}", durable: false)
  }

  @top.sync("out-of-tries")
  @top.sync("voided")
}

spec fn has_synced(top: io.Folder, name: Str) -> Bool {
  any io.Folder.sync(folder, path) returned _ { folder == top and path == name }
}

// Returns none before the first switch.
pub fn BootFolder.read_entry(self) -> Entry? {
  claim before io.Folder.read_text(folder, path) { folder == @top and path == entry_name }
  claim if succeeds {
    if result is some(found) {
      last io.Folder.read_text returned text and text == entry.spelling(found)
    } else {
      io.Folder.read_text failed io.Error { reason: :missing, .. }
    }
  }

  text = @top.read_text(entry_name) catch io.Error { reason: :missing, .. } { return none }
  entry.parse(text) else fail error.other("{@top.name_of(entry_name)} isn't a valid boot entry")
}

// A new copy of the entry that's complete and on the disk.
pub unique type Draft { pub readonly entry: Entry }

pub fn BootFolder.draft_entry(self, wanted: Entry) -> Draft {
  claim if succeeds { result.entry == wanted and io.File.sync returned _ }
  claim before io.File.sync(file) {
    any io.File.add(written, _) returned _ { written == file }
  }

  // The draft is a new file, and all that's ever written to it is the entry's text.
  claim before io.File.add(file, text) {
    text == entry.spelling(wanted) and any io.Folder.create_new(folder, path) returned created {
      folder == @top and path == draft_name and created == file
    }
  }

  claim io.File.add.calls.size <= 1
  claim before BootFolder.discard_draft(_) { io.Folder.create_new never called }
  claim never uses files except [
    BootFolder.discard_draft,
    io.Folder.create_new,
    io.File.add,
    io.File.sync,
  ]

  @discard_draft()
  file = @top.create_new(draft_name, replacing: entry_name)
  file.add(wanted.file_text())
  file.sync()
  Draft { entry: wanted }
}

pub fn BootFolder.discard_draft(self) { @top.remove(draft_name, durable: false) }

// Switches the entry. It syncs nothing, so that as little time as possible passes between the
// caller's last look at the slot and the rename. Call `sync_entry` next.
pub fn BootFolder.publish(self, take _draft: Draft) {
  claim if succeeds { io.Folder.rename returned _ }
  claim before io.Folder.rename(folder, from, to, _, into) {
    folder == @top and from == draft_name and to == entry_name and into is none
  }

  claim never uses files except [io.Folder.rename]

  @top.rename(draft_name, entry_name, durable: false)
}

// Makes the entry durable as it was found, whoever wrote it.
pub fn BootFolder.sync_found_entry(self) {
  claim if succeeds { has_synced(@top, entry_name) and io.sync(@path) returned _ }

  @top.sync(entry_name)
  @sync_entry()
}

pub fn BootFolder.sync_entry(self) {
  claim if succeeds { io.sync(@path) returned _ }

  io.sync(@path)
}
