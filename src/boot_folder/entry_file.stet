// Reading and replacing the entry's file.
part of boot_folder

const entry_name = "entry"
const draft_name = "entry.new"

// Returns none before the first switch.
pub fn BootFolder.read_entry(self) -> Entry? {
  claim before io.Folder.read_text(folder, path) { folder == @top and path == entry_name }
  claim if succeeds {
    if result is some(found) {
      last io.Folder.read_text returned text and text == entry.spelling(found)
    } else {
      io.Folder.read_text failed io.Error { reason: :missing, .. }
    }
  }

  text = @top.read_text(entry_name) catch io.Error { reason: :missing, .. } { return none }
  entry.parse(text) else fail error.other("{@top.name_of(entry_name)} isn't a valid boot entry")
}

// A new copy of the entry that's complete and on the disk.
pub unique type Draft { pub readonly entry: Entry }

pub fn BootFolder.draft_entry(self, wanted: Entry) -> Draft {
  claim if succeeds { result.entry == wanted and io.File.sync returned _ }
  claim before io.File.sync(file) {
    any io.File.add(written, _) returned _ { written == file }
  }

  // The draft is a new file, and all that's ever written to it is the entry's text.
  claim before io.File.add(file, text) {
    text == entry.spelling(wanted) and any io.Folder.create_new(folder, path) returned created {
      folder == @top and path == draft_name and created == file
    }
  }

  claim io.File.add.calls.size <= 1
  claim before BootFolder.discard_draft(_) { io.Folder.create_new never called }
  claim never uses files except [
    BootFolder.discard_draft,
    io.Folder.create_new,
    io.File.add,
    io.File.sync,
  ]

  @discard_draft()
  file = @top.create_new(draft_name, replacing: entry_name)
  file.add(wanted.file_text())
  file.sync()
  Draft { entry: wanted }
}

pub fn BootFolder.discard_draft(self) { @top.remove(draft_name, durable: false) }

// Switches the entry. It syncs nothing, so that as little time as possible passes between the
// caller's last look at the slot and the rename. Call `sync_entry_name` next.
pub fn BootFolder.publish(self, take _draft: Draft) {
  claim if succeeds { io.Folder.rename returned _ }
  claim before io.Folder.rename(folder, from, to, _, into) {
    folder == @top and from == draft_name and to == entry_name and into is none
  }

  claim never uses files except [io.Folder.rename]

  @top.rename(draft_name, entry_name, durable: false)
}

// Makes it durable which file is the entry, by syncing the boot folder. It doesn't sync that file.
pub fn BootFolder.sync_entry_name(self) {
  claim if succeeds { io.sync(@path) returned _ }

  io.sync(@path)
}

// Makes the entry durable as it was found, whoever wrote it.
pub fn BootFolder.sync_found_entry(self) {
  claim if succeeds { has_synced(@top, entry_name) and io.sync(@path) returned _ }

  @top.sync(entry_name)
  @sync_entry_name()
}
