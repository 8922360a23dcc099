// The files that the watcher keeps in the boot folder.
//
//   entry               the boot entry
//   slots/NAME/         a slot's files
//   seals/NAME          its manifest, while it's sealed
//   voided/NAME         the same file, once the seal is void
//   out-of-tries/NAME   the same again, once the slot has also run out of tries
part boot_folder/slot_files, boot_folder/seal_files

import error
import io
import json { Json }
import logging
import unix { FileControl }
import ./entry { Entry }
import ./manifest { Manifest }
import ./seals { Seal, State }
import ./slots { DiskPaths, Slot }

const entry_name = "entry"
const draft_name = "entry.new"

// Once a sync has failed, so do all later ones on that handle. So the two open folders are synced
// by name.
pub type BootFolder {
  pub readonly path: Path,
  top: io.Folder,
  pub readonly slots: io.Folder,
  lock: io.Lock,
}

// The result has the folder to itself until it's dropped.
pub fn BootFolder.open(path: Path) -> BootFolder {
  top = io.Folder.open_to_edit(path)
  lock = top.lock(0s) catch io.Error { reason: :busy, .. } {
    fail error.other("another watcher is using {top.name}")
  }

  for name in ["slots", "seals", "voided"] { top.make_folders(name) }
  slots_folder = top.subfolder("slots")
  BootFolder { path, top, slots: slots_folder, lock }
}

// Tells one folder from another, whichever path leads to it.
pub data FolderId { device: Int, inode: Int }

pub FolderId is Json

// Returns none if nothing is there.
pub fn id_at(path: Path) -> FolderId? {
  found = try io.stat(path)
  FolderId { device: found.device, inode: found.inode }
}

pub fn BootFolder.has_id(self, id: FolderId) -> Bool {
  @top.stat() is some(own) and own.device == id.device and own.inode == id.inode
}

spec fn has_synced(top: io.Folder, name: Str) -> Bool {
  any io.Folder.sync(folder, path) returned _ { folder == top and path == name }
}

// Returns none before the first switch.
pub fn BootFolder.read_entry(self) -> Entry? {
  claim before io.Folder.read_text(folder, path) { folder == @top and path == entry_name }
  claim if succeeds {
    if result is some(found) {
      last io.Folder.read_text returned text and text == entry.spelling(found)
    } else {
      io.Folder.read_text failed io.Error { reason: :missing, .. }
    }
  }

  text = @top.read_text(entry_name) catch io.Error { reason: :missing, .. } { return none }
  entry.parse(text) else fail error.other("{@top.name_of(entry_name)} isn't a valid boot entry")
}

// A new copy of the entry that's complete and on the disk.
pub unique type Draft { pub readonly entry: Entry }

pub fn BootFolder.draft_entry(self, wanted: Entry) -> Draft {
  claim if succeeds { result.entry == wanted and io.File.sync returned _ }
  claim before io.File.sync(file) {
    any io.File.add(written, _) returned _ { written == file }
  }

  // The draft is a new file, and all that's ever written to it is the entry's text.
  claim before io.File.add(file, text) {
    text == entry.spelling(wanted) and any io.Folder.create_new(folder, path) returned created {
      folder == @top and path == draft_name and created == file
    }
  }

  claim io.File.add.calls.size <= 1
  claim before BootFolder.discard_draft(_) { io.Folder.create_new never called }
  claim never uses files except [
    BootFolder.discard_draft,
    io.Folder.create_new,
    io.File.add,
    io.File.sync,
  ]

  @discard_draft()
  file = @top.create_new(draft_name, replacing: entry_name)
  file.add(wanted.file_text())
  file.sync()
  Draft { entry: wanted }
}

pub fn BootFolder.discard_draft(self) { @top.remove(draft_name, durable: false) }

// Switches the entry. It syncs nothing, so that as little time as possible passes between the
// caller's last look at the slot and the rename. Call `sync_entry` next.
pub fn BootFolder.publish(self, take _draft: Draft) {
  claim if succeeds { io.Folder.rename returned _ }
  claim before io.Folder.rename(folder, from, to, _, into) {
    folder == @top and from == draft_name and to == entry_name and into is none
  }

  claim never uses files except [io.Folder.rename]

  @top.rename(draft_name, entry_name, durable: false)
}

// Makes the entry durable as it was found, whoever wrote it.
pub fn BootFolder.sync_found_entry(self) {
  claim if succeeds { has_synced(@top, entry_name) and io.sync(@path) returned _ }

  @top.sync(entry_name)
  @sync_entry()
}

pub fn BootFolder.sync_entry(self) {
  claim if succeeds { io.sync(@path) returned _ }

  io.sync(@path)
}
