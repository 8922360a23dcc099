import file_details
import system { FakeDisk, FakeLog }
import unix

with Fs, Disk, FileInfo, FileControl = FakeDisk.new(), Log = FakeLog.new()

test "the new entry is written and synced before it's renamed into place" {
  folder = new_folder()
  folder.write_entry(first_entry)
  expect folder.read_entry() == first_entry
  expect Fs.rename.calls.size == 1
  expect before Fs.rename(_, _) {
    Disk.write_at called
      and after Disk.write_at(_, _, _) returned _ { Disk.sync_yielding returned :done }
  }
}

test "whenever the power fails, the entry is the old one or the new one" {
  folder = new_folder()
  folder.write_entry(first_entry)
  changes = each(0..=8)
  Disk.power_loss_after = changes
  was_saved = {
    folder.write_entry(second_entry)
    true
  } catch _ {
    false
  }

  if changes == 8 { expect was_saved }  // So no point was left out.

  Disk.restart(each(0..10))
  text = io.read_text("boot/entry")
  expect text == "next=b\nfallback=a\n" or (not was_saved and text == "next=a\n")
}

test "a draft that an earlier run left is replaced" {
  folder = new_folder()
  io.save("boot/entry.new", "something much longer than an entry")
  folder.write_entry(first_entry)
  expect io.read_text("boot/entry") == "next=a\n"
}

test "a new entry keeps the old one's permissions" {
  folder = new_folder()
  folder.write_entry(first_entry)
  file_details.chmod("boot/entry", 0o640)
  folder.write_entry(second_entry)
  expect file_details.metadata("boot/entry", follow: false)?.mode == 0o640
}

test "a damaged entry isn't taken for a missing one" {
  folder = new_folder()
  expect folder.read_entry() is none
  io.save("boot/entry", "next")
  expect folder.read_entry() fails _
}
