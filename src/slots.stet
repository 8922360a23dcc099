// Reads what's in a slot's folder. No link is followed.
import codec
import file_trees
import io
import sha256
import system
import unix
import ./manifest { Access, Contents, Item, Manifest }

// A slot's name goes into the boot entry unquoted, so it can't hold a space or a line break.
pub type Slot = Text
  where is_slot_name(it),
    "must be up to 255 letters, digits, '.', '_' or '-', and start with a letter or digit"

fn is_slot_name(name: Str) -> Bool {
  first = name.get(0) else return false
  name.size <= 255  // as for any folder on Linux
    and (first.is_letter() or first.is_digit())
    and name.bytes.all(c => c.is_letter() or c.is_digit() or c is '.' | '_' | '-')
}

// Returns the slots that have a folder, sorted. A name that can't be looked up counts as a slot
// that can't be read.
pub fn list(slots: io.Folder) -> List<Slot> {
  slots.list_names()
    .filter_map(name => Slot.of(name))
    .filter(slot => (slots.stat(slot)?.kind == :folder) catch _ { true })
}

// Returns each of the slot's folders, its own too, that's on another disk than the folder above.
// The paths start with the slot's name.
pub fn mount_points(slots: io.Folder, slot: Slot) -> List<Text> {
  top = slots.stat(slot) else return []
  var devices = Map<Text, Int>(), found = List<Text>()
  devices[slot] = top.device
  if slots.stat()?.device != top.device { found.push(slot) }
  each_path(slots, slot, (path, _, metadata) => {
    if metadata.kind is not :folder { return }
    folder = "{slot}/{path}"
    (parent, _) = folder.cut_last('/')
    if devices.get(parent) != metadata.device { found.push(folder) }
    devices[folder] = metadata.device
  })

  found
}

// Links, pipes and devices aren't listed, since a sync of their folder is all that they can have.
pub data DiskPaths { folders: List<Text> = [], files: List<Text> = [] }

// Returns the slot's folders and files, for each disk that it has any on. The paths start with the
// slot's name.
pub fn paths_by_disk(slots: io.Folder, slot: Slot) -> List<DiskPaths> {
  top = slots.stat(slot) else return []
  var disks = Map<Int, DiskPaths>()
  if top.kind is :folder { disks[top.device] = DiskPaths { folders: [slot] } }
  each_path(slots, slot, (path, _, metadata) => {
    edit disk = disks.get_or_insert(metadata.device, DiskPaths {})
    if metadata.kind is :folder { disk.folders.push("{slot}/{path}") }
    if metadata.kind is :file { disk.files.push("{slot}/{path}") }
  })

  disks.values()
}

pub type Scan { pub readonly manifest: Manifest, stamps: Map<Text, Stamp> }

// Enough metadata to tell that a path has changed without reading it again.
data Stamp { size: Int, modified: system.FileTime, changed: system.FileTime }

fn Stamp.of(metadata: unix.Metadata) -> Stamp {
  Stamp { size: metadata.size, modified: metadata.modified, changed: metadata.changed }
}

// Reads every file of the slot in full. A slot that has no folder is empty.
pub fn scan(slots: io.Folder, slot: Slot) -> Scan {
  var manifest = Manifest.empty(), stamps = Map<Text, Stamp>()
  each_path(slots, slot, (path, entry, metadata) => {
    manifest.items[path] = read_item(entry, metadata)
    manifest.access[path] = Access {
      mode: metadata.mode,
      user: metadata.user,
      group: metadata.group,
    }

    stamps[path] = Stamp.of(metadata)
  })

  Scan { manifest, stamps }
}

// Returns a path that has changed since the scan read it, or that's open for writing. A scan takes
// a while, and the watch can't see a write through a mapping or through a hard link elsewhere.
pub fn Scan.find_unsettled(self, slots: io.Folder, slot: Slot) -> Text? {
  var unseen = copy @stamps, unsettled: Text? = none
  each_path(slots, slot, (path, _, metadata) => {
    is_being_written = metadata.kind is :file and slots.is_open_for_writing("{slot}/{path}") == true
    if unseen.swap_remove(path) != Stamp.of(metadata) or is_being_written { unsettled = path }
  })

  unsettled else unseen.keys().first()
}

fn each_path(
  slots: io.Folder,
  slot: Slot,
  visit: fn(Str, file_trees.WalkEntry, unix.Metadata) fails io.Error,
) {
  if slots.stat(slot)?.kind != :folder { return }
  file_trees.walk_in(slots.subfolder(slot), entry => {
    if entry.event is :failed(reason) { fail file_trees.error_at(entry, reason) }
    if entry.event is :found(_) and file_trees.metadata_of(entry) is some(metadata) {
      visit(system.decode_file_name(entry.relative_path), entry, metadata)
    }

    :enter
  })
}

fn read_item(entry: file_trees.WalkEntry, metadata: unix.Metadata) -> Item {
  match metadata.kind {
    :file => :file(read_contents(entry))
    :folder => :folder
    :link => :link(system.decode_file_name(file_trees.link_target_of(entry)))
    :char_device | :block_device =>
      :special("{metadata.kind.name} {metadata.major}:{metadata.minor}")
    :pipe | :socket | :unknown => :special(metadata.kind.name)
  }
}

fn read_contents(entry: file_trees.WalkEntry) -> Contents {
  file = file_trees.open_entry(entry) else fail file_trees.error_at(entry, :changed)
  hash_file(file)
}

fn hash_file(file: io.File) -> Contents {
  // If nothing changes the file meanwhile, the result covers every byte of it.
  claim never uses files except [files.read]
  claim every contents: List<u8> {
    if succeeds and io.holds(file.name, contents) {
      result.size == contents.size and result.sha256 == codec.hex_of(sha256.sha256_of(contents))
    }
  }

  var input = file.reader(), hash = sha256.Sha256.new()
  while input.fill(1) > 0 {
    invariant input.name == file.name and input.end == system.no_limit
    invariant every contents: List<u8> {
      if io.holds(file.name, contents) {
        input.position() <= contents.size and hash.has_input(contents[..input.position()])
      }
    }

    hash.add(input.buffered())
    input.skip(input.buffered().size)
  }

  Contents { size: input.position(), sha256: codec.hex(hash.digest()) }
}
