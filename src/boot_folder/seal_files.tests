import system { FakeDisk, FakeLog }
import unix

with Fs, Disk, FileInfo, FileControl = FakeDisk.new(), Log = FakeLog.new()

test "a seal is kept, can be voided on a full disk, and can be made again" {
  folder = new_folder()
  folder.save_seal("a", holding("old"))
  expect folder.load_seals().by_slot["a"] == Seal { manifest: holding("old"), state: :unchecked }

  Fs.free_bytes = 0
  folder.void_seal("a")
  expect folder.load_seals().by_slot["a"] == Seal { manifest: holding("old"), state: :void }

  Fs.free_bytes = 1_000_000
  folder.save_seal("a", holding("new"))
  expect folder.load_seals().by_slot["a"] == Seal { manifest: holding("new"), state: :unchecked }
}

test "a seal reads back as it was saved" (saved: Manifest, raw_name: List<u8>) {
  var items = saved.items
  items[system.decode_file_name(raw_name)] = :link(system.decode_file_name(raw_name))
  slot = Slot.of(each("a", "entry", "x".repeat(255))) else panic("it's a slot's name")
  folder = new_folder()
  manifest = Manifest { ..saved, items }
  folder.save_seal(slot, manifest)
  expect folder.load_seals().by_slot
    == Map.of_pairs([("{slot}", Seal { manifest, state: :unchecked })])
}

test "a seal and its void each survive a power cut" {
  folder = new_folder()
  folder.save_seal("a", holding("x"))
  state = each(State.unchecked, State.void)
  if state is :void { folder.void_seal("a") }
  _ = take folder

  Disk.restart(each(0..10))
  expect BootFolder.open("boot").load_seals().by_slot["a"] == Seal { manifest: holding("x"), state }
}

test "a damaged seal is logged and ignored" {
  folder = new_folder()
  io.save("boot/seals/a", each("", "\{}", `{"items":{"x":"fol`))
  expect folder.load_seals().by_slot.is_empty()
  expect Log.lines.any(line => line.starts_with("error: ignoring a damaged seal"))
}

test "a slot that ran out of tries is loaded as that, until a newer seal or void is saved" {
  folder = new_folder()
  slot = Slot.of(each("a", "x".repeat(255))) else panic("it's a slot's name")
  for path in ["old", "new"] {
    // The earlier round's file is left in place, as by a crash.
    manifest = holding(path)
    folder.save_seal(slot, manifest)
    expect folder.load_seals().by_slot[slot] == Seal { manifest, state: :unchecked }
    folder.void_seal(slot)
    expect folder.load_seals().by_slot[slot] == Seal { manifest, state: :void }

    for _ in 0..2 {
      folder.void_out_of_tries(slot)
      folder.void_seal(slot)
      expect folder.load_seals().by_slot[slot]
        == Seal { manifest, state: :void, is_out_of_tries: true }
    }
  }

  folder.remove_void_seal(slot)
  expect folder.load_seals().by_slot.is_empty()
}

test "a seal is removed for good, wherever its copies are, and even if they're damaged" {
  folder = new_folder()
  folder.save_seal("a", holding("x"))
  copies = ["seals", "voided", "out-of-tries"].filter(_ => each(true, false))
  for name in copies {
    io.make_folders("boot/{name}")
    io.save("boot/{name}/b", each(json.encode(holding("x")), "junk"))
  }

  expect folder.has_seal("b") == not copies.is_empty()
  folder.remove_seal("b")
  Disk.restart(each(0..3))
  expect Fs.files.keys() == ["boot/seals/a"]
}

test "a seal is removed even if the empty voided/ was tidied away" {
  folder = new_folder()
  folder.save_seal("b", holding("x"))
  io.remove("boot/voided")
  folder.remove_seal("b")
  expect not folder.has_seal("b")
}
