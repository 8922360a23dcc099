// The empty files that the watcher briefly creates in slots/, to raise an event of its own.
import io

// No slot's name starts with a dot, so a marker is never taken for one.
pub const prefix = ".marker-"

// A catch-up numbers its markers from 1, so it never takes this one for its own.
const wake_marker = "{prefix}0"

// One that a crash left behind would be in the way of this run's.
pub fn remove_leftovers(folder: io.Folder) {
  for name in folder.list_names() {
    if name.starts_with(prefix) { folder.remove(name, durable: false) }
  }
}

pub fn raise_event(folder: io.Folder, marker: Str) {
  proved require marker.starts_with(prefix)
  claim before io.Folder.create_new(_, path) { path == marker }

  folder.create_new(marker, replacing: none).close()
  folder.remove(marker, durable: false)
}

// Ends the watch's wait on the slots folder at `path`. If it can't, the next event or command will.
pub fn wake_watch(path: Path) {
  raise_event(io.Folder.open_to_edit(path), wake_marker) catch _ {}
}
