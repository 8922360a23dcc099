import file_details
import system { Disks, FakeDisk, FakeLog }
import unix { FakeWatch }

with Fs, Disk, Disks, FileInfo, FileControl = FakeDisk.new(),
  Watch = FakeWatch.new(),
  Log = FakeLog.new()

// What may be sealed

test "staging that came before a seal doesn't void it" {
  var keeper = two_sealed()
  expect keeper.check("a") == Comparison { differences: Map(), is_void: false }
  expect Log.lines == ["info: sealed slot=\"a\" paths=2", "info: sealed slot=\"b\" paths=2"]
}

test "a missing or empty slot can't be sealed, nor one that's open for writing" {
  var keeper = two_sealed()
  expect keeper.seal("c") fails Refusal.no_folder("c")
  io.make_folders("boot/slots/c")
  expect keeper.seal("c") fails Refusal.empty("c")
  _writer = io.open_to_write("boot/slots/c/kernel")
  expect keeper.seal("c") fails Refusal.still_changing("c", "kernel")
  expect keeper.check("c") fails Refusal.not_sealed("c")
}

// A sealed slot is on the disk

// Linux's number for each kind of disk. Only the first can be synced as a whole.
table DiskKind | number: Int {
  ext4         | 0xef53
  ubifs        | 0x24051905
  fuse         | 0x65735546
  overlay      | 0x794c7630
}

test "a slot's files survive a power cut once it's sealed" {
  var keeper = running_a()
  io.make_folders("boot/slots/c", durable: false)
  io.save("boot/slots/c/kernel", "kernel c", durable: false)
  _ = keeper.seal("c")
  Disk.restart(each(0..10))
  expect io.read_text("boot/slots/c/kernel") == "kernel c"
}

test "a file that only root may read survives a power cut once it's sealed" {
  (Fs.ignores_modes, Fs.file_system) = (true, DiskKind.ubifs.number)
  var keeper = running_a()
  io.save("boot/slots/b/shadow", "secret", durable: false)
  file_details.chmod("boot/slots/b/shadow", 0)
  _ = keeper.seal("b")
  Disk.restart(0)
  expect io.read_text("boot/slots/b/shadow") == "secret"
}

test "hidden files and folders survive a power cut once they're sealed, each by its own sync" {
  Fs.file_system = DiskKind.ubifs.number
  var keeper = running_a()
  io.remove("boot/slots/b/lib")
  io.make_folders("boot/slots/b/.config", durable: false)
  hidden: List<Path> = ["boot/slots/b/.env", "boot/slots/b/.config/x"]
  for path in hidden { io.open_to_write(path, durable: false).add("hidden") }
  expect keeper.seal("b") == 4
  Disk.restart(0)
  for path in hidden { expect io.read_text(path) == "hidden" }
}

data StagedFolder { mode: Mode, file_mode: Mode, is_mount: Bool, is_crowded: Bool }

// Stages slot b as that many nested folders, and syncs none of it.
fn stage_nested(folders: [StagedFolder]) {
  var path: Path = "boot/slots/b"
  for folder in folders {
    io.make_folders(path, durable: false)
    if folder.is_mount { Fs.mount(path.display()) }
    for i in 0..if folder.is_crowded { 40 } else { 1 } {
      io.open_to_write("{path}/{i}", durable: false).add("file {i}")
      file_details.chmod("{path}/{i}", folder.file_mode)
    }

    file_details.make_symlink("nowhere", "{path}/link")
    file_details.make_pipe("{path}/pipe", 0o600)
    file_details.chmod(path, folder.mode)
    path = "{path}/lib"
  }
}

test "whatever the modes and the disks, all of a slot survives a power cut after a command" (
  folders: [StagedFolder; 3],
  disk: DiskKind,
  is_switch: Bool,
) {
  set_time_limit(120s)
  (Fs.ignores_modes, Fs.file_system) = (true, disk.number)
  var keeper = running_a()
  io.remove_tree("boot/slots/b")
  stage_nested(folders)
  staged = slots.scan(keeper.folder.slots, "b").manifest
  if is_switch {
    // So the seal is there, though nothing has been synced for it.
    _ = keeper.catch_up()
    keeper.folder.save_seal("b", staged)
    keeper = keeper.restart()
    _ = keeper.move_entry(:switch("b"))
  } else {
    _ = keeper.seal("b")
  }

  keeper = keeper.power_cut(0)
  expect slots.scan(keeper.folder.slots, "b").manifest == staged
}

test "a slot isn't sealed or switched to on a disk that can't sync its folders" {
  var keeper = running_a()
  (Fs.can_sync_folders, Fs.file_system) = (false, DiskKind.fuse.number)
  expect keeper.seal("b") fails _
  expect keeper.move_entry(:switch("b")) fails _
  expect entry_text() == on_a
}

// Mounts

test "sealing a slot that was mounted later sets the watch up afresh" {
  var keeper = two_sealed()
  Fs.mount("boot/slots/b")
  watches_before = Watch.add.calls.size
  expect keeper.seal("b") == 2
  expect Watch.add.calls.size > watches_before

  overwrite("boot/slots/b/kernel", "x")
  keeper.notice()
  expect keeper.seals.state("a") == :intact and keeper.seals.state("b") == :void
}

test "sealing a slot that has a later mount inside it sets the watch up afresh" {
  var keeper = two_sealed()
  Fs.mount("boot/slots/b/lib")
  watches_before = Watch.add.calls.size
  _ = keeper.seal("b")
  expect Watch.add.calls.size > watches_before
}

test "a disk that's mounted inside a slot is synced by a seal" {
  var keeper = two_sealed()
  Fs.mount("boot/slots/b/lib")

  // With more than 32 files, a tree is synced by syncing the one disk that its top is on.
  for i in 0..40 { io.save("boot/slots/b/{i}", "x", durable: false) }
  io.save("boot/slots/b/lib/module", "module b", durable: false)
  _ = keeper.seal("b")
  Disk.restart(0)
  expect io.read_text("boot/slots/b/lib/module") == "module b"
}

test "wherever disks are mounted in a slot, it's watched, and matches its seal after a power cut" {
  var keeper = running_a(), has_mount = false
  folders: List<Path> = ["boot/slots/b", "boot/slots/b/lib", "boot/slots/b/lib/x", "boot/slots/b/y"]
  for folder in folders {
    io.make_folders(folder)
    if each(false, true) {
      Fs.mount(folder.display())
      has_mount = true
    }
  }

  for folder in folders {
    for i in 0..40 { io.save("{folder}/{i}", "x", durable: false) }
  }

  _ = keeper.catch_up()
  watches_before = Watch.add.calls.size
  _ = keeper.seal("b")
  expect (Watch.add.calls.size > watches_before) == has_mount

  keeper = keeper.power_cut(0)
  expect not keeper.check("b").is_void
}
