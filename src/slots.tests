import file_details
import system { FakeDisk }
import tasks

with Fs, Disk, FileInfo, FileControl = FakeDisk.new()

fn staged() -> io.Folder {
  io.make_folders("slots/a/lib")
  io.save("slots/a/kernel", "abc")
  io.save("slots/a/lib/empty", "")
  io.Folder.open_to_read("slots")
}

test "a slot's name is one plain word" {
  expect Slot.of(each("a", "B", "2027.01_rc-1")) is not none
  expect Slot.of("x".repeat(255)) is not none and Slot.of("x".repeat(256)) is none
  expect Slot.of(each("", ".", "..", ".a", "-a", "a/b", "a b", "a\nnext=b", "é")) is none
}

test "a slot's name has only the listed characters" {
  first = "ABCDEFGHIJKLMNOPQRSTUVWXYZabcdefghijklmnopqrstuvwxyz0123456789"
  for code in 0..256 {
    c = "{Char(u8(code))}"
    expect (Slot.of(c) is not none) == first.contains(c)
    expect (Slot.of("a{c}") is not none) == "{first}._-".contains(c)
  }
}

test "only folders with a slot's name are slots" {
  slots = staged()
  io.make_folders("slots/lost+found")
  io.save("slots/file", "")
  file_details.make_symlink("a", "slots/link")
  expect list(slots) == ["a"]
}

test "a scan records each path's kind, size and contents, and follows no link" {
  slots = staged()
  file_details.make_symlink("lib", "slots/a/link")
  file_details.make_pipe("slots/a/pipe", 0o600)
  abc = "ba7816bf8f01cfea414140de5dae2223b00361a396177a9cb410ff61f20015ad"
  empty = "e3b0c44298fc1c149afbf4c8996fb92427ae41e4649b934ca495991b7852b855"
  expect scan(slots, "a").manifest.items == Map.of_pairs([
    ("kernel", Item.file(Contents { size: 3, sha256: abc })),
    ("lib", :folder),
    ("lib/empty", :file(Contents { size: 0, sha256: empty })),
    ("link", :link("lib")),
    ("pipe", :special("pipe")),
  ])
}

test "each bit of a mode, the owner and the group alter that path alone, whatever its kind" {
  Fs.ignores_modes = true
  slots = staged()
  file_details.make_symlink("kernel", "slots/a/link")
  file_details.make_pipe("slots/a/pipe", 0o600)
  sealed = scan(slots, "a").manifest

  path: Text = each("kernel", "lib", "link", "pipe")
  mode = file_details.metadata_in(slots, "a/{path}")?.mode else panic("it was staged")
  first = if path == "link" { 12 } else { 0 }  // A link's mode can't be changed.
  match each(first..14) {
    12 => file_details.chown("slots/a/{path}", 1234, none)
    13 => file_details.chown("slots/a/{path}", none, 1234)
    bit => file_details.chmod("slots/a/{path}", mode ^ (1 << bit))
  }

  expect manifest.compare(sealed, scan(slots, "a").manifest)
    == Map.of_pairs([(path, manifest.Difference.altered)])
}

test "a scan records the whole of a file that takes many reads" {
  slots = staged()
  var image = List.filled(5_000_000, u8(0))
  image.push('x')
  io.save("slots/a/image", image)

  // This is from sha256sum.
  sha256 = "91c41c1a820dab702948c558551f95f9193f5b152ce4c4f72d1b138236806fbc"
  expect scan(slots, "a").manifest.items["image"] == :file(Contents { size: 5_000_001, sha256 })
}

// An update may use any of these, and the last two aren't UTF-8.
const odd_names: List<List<u8>> = [
  copy ".hidden".bytes,
  copy "..data".bytes,
  copy ".marker-1".bytes,
  copy "lost+found".bytes,
  copy "kernel.tmp~".bytes,
  copy " -\n\"é".bytes,
  copy "x".repeat(255).bytes,
  [0xfe],
  [0xff],
]

test "no name keeps a path out of a scan, or out of the look that follows it" {
  slots = staged()
  name = system.decode_file_name(each(odd_names))
  io.make_folders("slots/a/{name}")
  io.save("slots/a/{name}/{name}", "abc")
  scanned = scan(slots, "a")
  expect Set.of(scanned.manifest.items.keys())
    == Set.of(["kernel", "lib", "lib/empty", name, "{name}/{name}"])

  io.open_to_write("slots/a/{name}/{name}").add("d")
  expect scanned.find_unsettled(slots, "a") == "{name}/{name}"
}

test "names and link targets that aren't UTF-8 are told apart" {
  slots = staged()
  editable = io.Folder.open_to_edit("slots")
  (first, second) = (system.decode_file_name([0xfe]), system.decode_file_name([0xff]))
  for name in [first, second] { file_details.make_symlink_below(editable, "a/{name}", name) }
  items = scan(slots, "a").manifest.items
  expect items[first] == :link(first) and items[second] == :link(second)
}

test "a scan reaches the bottom of a deep tree, and enters a mount" {
  slots = staged()
  Fs.mount("slots/a/lib")
  path = "lib/".repeat(100) + "module"
  Fs.write_file("slots/a/{path}", "abc")
  expect scan(slots, "a").manifest.items.has(path)
}

// A fake disk has no devices, so this describes the staged kernel as one.
fn device_item(kind: system.FileKind, major: Int, minor: Int) -> Item? {
  var item: Item? = none
  each_path(staged(), "a", (path, entry, metadata) => {
    if path == "kernel" {
      item = read_item(entry, unix.Metadata { ..metadata, kind, major, minor })
    }
  })

  item
}

// Saved seals hold this text, so rewording it would void them.
test device_item {
  :char_device, 1, 23  => :special("char_device 1:23")
  :char_device, 12, 3  => :special("char_device 12:3")
  :block_device, 1, 23 => :special("block_device 1:23")
  :socket, 0, 0        => :special("socket")
}

test "a slot that's missing, or is a link, is empty" {
  slots = staged()
  file_details.make_symlink("a", "slots/link")
  expect scan(slots, each("missing", "link")).manifest == Manifest.empty()
}

test "a file or a folder that can't be read fails the scan" {
  slots = staged()
  file_details.chmod("slots/a/{each("kernel", "lib")}", 0)
  expect scan(slots, "a") fails io.Error { reason: :denied, .. }
}

test "a path that changes after the scan is unsettled" {
  slots = staged()
  scanned = scan(slots, "a")
  expect scanned.find_unsettled(slots, "a") is none

  _ = tasks.sleep(1s)
  path = each("kernel", "new")
  io.save("slots/a/{path}", "xyz")
  expect scanned.find_unsettled(slots, "a") == path
}

test "a write that puts the size and the modified time back is unsettled" {
  slots = staged()
  scanned = scan(slots, "a")
  before = file_details.metadata_in(slots, "a/kernel") else panic("it was staged")

  _ = tasks.sleep(1s)
  io.open_to_write("slots/a/kernel").write_at(0, "xyz")
  file_details.set_times("slots/a/kernel", before.modified, before.accessed)
  expect slots.stat("a/kernel")?.modified == before.modified
  expect scanned.find_unsettled(slots, "a") == "kernel"
}

// On a disk whose clock is coarse, or that has no change time, the others have to show a write.
test "the size, the modified time and the change time each alter a stamp" {
  before = file_details.metadata_in(staged(), "a/kernel") else panic("it was staged")
  later = system.FileTime.from_seconds(before.changed.seconds, 999_999_999)
  altered = each(
    unix.Metadata { ..before, size: 4 },
    unix.Metadata { ..before, modified: later },
    unix.Metadata { ..before, changed: later },
  )
  expect Stamp.of(altered) != Stamp.of(before)
  expect Stamp.of(unix.Metadata { ..before, accessed: later }) == Stamp.of(before)
}

test "a file that's gone, or is open for writing, is unsettled" {
  slots = staged()
  scanned = scan(slots, "a")
  path = each("kernel", "lib/empty")
  writer = io.Folder.open_to_edit("slots/a").open_to_write(path)
  expect scanned.find_unsettled(slots, "a") == path

  writer.close()
  io.remove("slots/a/kernel")
  expect scanned.find_unsettled(slots, "a") == "kernel"
}

test "a file that's removed as the scan reaches it isn't taken for an empty one" {
  expect each_path(staged(), "a", (path, entry, metadata) => {
    if path == "kernel" { io.remove("slots/a/kernel") }
    _ = read_item(entry, metadata)
  }) fails io.Error { reason: :changed, .. }
}
