// The files that the watcher keeps in the boot folder.
//
//   entry               the boot entry
//   slots/NAME/         a slot's files
//   seals/NAME          its manifest, while it's sealed
//   voided/NAME         the same file, once the seal is void
//   out-of-tries/NAME   the same again, once the slot has also run out of tries
part boot_folder/slot_files, boot_folder/seal_files, boot_folder/entry_file

import error
import io
import json { Json }
import logging
import unix { FileControl }
import ./entry { Entry }
import ./manifest { Manifest }
import ./seals { Seal, State }
import ./slots { DiskPaths, Slot }

// Once a sync has failed, so do all later ones on that handle. So the two open folders are synced
// by name.
pub type BootFolder {
  pub readonly path: Path,
  top: io.Folder,
  pub readonly slots: io.Folder,
  lock: io.Lock,
}

// The result has the folder to itself until it's dropped.
pub fn BootFolder.open(path: Path) -> BootFolder {
  top = io.Folder.open_to_edit(path)
  lock = top.lock(0s) catch io.Error { reason: :busy, .. } {
    fail error.other("another watcher is using {top.name}")
  }

  top.make_folders("slots")
  make_seal_folders(top)
  slots_folder = top.subfolder("slots")
  BootFolder { path, top, slots: slots_folder, lock }
}

// Tells one folder from another, whichever path leads to it.
pub data FolderId { device: Int, inode: Int }

pub FolderId is Json

// Returns none if nothing is there.
pub fn id_at(path: Path) -> FolderId? {
  found = try io.stat(path)
  FolderId { device: found.device, inode: found.inode }
}

pub fn BootFolder.has_id(self, id: FolderId) -> Bool {
  @top.stat() is some(own) and own.device == id.device and own.inode == id.inode
}

spec fn has_synced(top: io.Folder, name: Str) -> Bool {
  any io.Folder.sync(folder, path) returned _ { folder == top and path == name }
}
