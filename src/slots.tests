import file_details
import system { FakeDisk }
import tasks

with Fs, Disk, FileInfo, FileControl = FakeDisk.new()

fn staged() -> io.Folder {
  io.make_folders("slots/a/lib")
  io.save("slots/a/kernel", "abc")
  io.save("slots/a/lib/empty", "")
  io.Folder.open_to_read("slots")
}

test "a slot's name is one plain word" {
  expect Slot.of(each("a", "B", "2027.01_rc-1")) is not none
  expect Slot.of(each("", ".", "..", ".a", "-a", "a/b", "a b", "a\nnext=b", "é")) is none
}

test "only folders with a slot's name are slots" {
  slots = staged()
  io.make_folders("slots/lost+found")
  io.save("slots/file", "")
  file_details.make_symlink("a", "slots/link")
  expect list(slots) == ["a"]
}

test "a scan records each path's kind, size and contents, and follows no link" {
  slots = staged()
  file_details.make_symlink("lib", "slots/a/link")
  file_details.make_pipe("slots/a/pipe", 0o600)
  abc = "ba7816bf8f01cfea414140de5dae2223b00361a396177a9cb410ff61f20015ad"
  empty = "e3b0c44298fc1c149afbf4c8996fb92427ae41e4649b934ca495991b7852b855"
  expect scan(slots, "a").manifest.items == Map.of_pairs([
    ("kernel", Item.file(Contents { size: 3, sha256: abc })),
    ("lib", :folder),
    ("lib/empty", :file(Contents { size: 0, sha256: empty })),
    ("link", :link("lib")),
    ("pipe", :special("pipe")),
  ])
}

test "a slot that's missing, or is a link, is empty" {
  slots = staged()
  file_details.make_symlink("a", "slots/link")
  expect scan(slots, each("missing", "link")).manifest == Manifest.empty()
}

test "a file or a folder that can't be read fails the scan" {
  slots = staged()
  file_details.chmod("slots/a/{each("kernel", "lib")}", 0)
  expect scan(slots, "a") fails io.Error { reason: :denied, .. }
}

test "a path that changes after the scan is unsettled" {
  slots = staged()
  scanned = scan(slots, "a")
  expect scanned.find_unsettled(slots, "a") is none

  _ = tasks.sleep(1s)
  path = each("kernel", "new")
  io.save("slots/a/{path}", "xyz")
  expect scanned.find_unsettled(slots, "a") == path
}

test "a file that's gone, or is open for writing, is unsettled" {
  slots = staged()
  scanned = scan(slots, "a")
  writer = io.open_to_write("slots/a/kernel")
  expect scanned.find_unsettled(slots, "a") == "kernel"

  writer.close()
  io.remove("slots/a/kernel")
  expect scanned.find_unsettled(slots, "a") == "kernel"
}
