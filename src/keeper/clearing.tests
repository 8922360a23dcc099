import file_details
import system { Disks, FakeDisk, FakeLog }
import unix { FakeWatch }

with Fs, Disk, Disks, FileInfo, FileControl = FakeDisk.new(),
  Watch = FakeWatch.new(),
  Log = FakeLog.new()

fn Keeper.has_nothing_of_b(self) -> Bool {
  @seals.state("b") is none
    and not Fs.files.keys().any(path => path.ends_with("/b"))
    and (not io.exists("boot/slots/b") or io.list_names("boot/slots/b").is_empty())
}

type Beginning = sealed | out_of_tries | emptied_by_hand | removed_by_hand | replaced_by_hand

// Nothing that's done by hand is synced.
fn begin_with(beginning: Beginning) -> Keeper {
  var keeper = running_a()
  match beginning {
    :sealed => {}
    :out_of_tries => {
      _ = keeper.move_entry(:switch_with_limit("b", 1))
      for _ in 0..2 { _ = keeper.attempt() }
    }
    :emptied_by_hand => io.remove("boot/slots/b/kernel", durable: false)
    :removed_by_hand | :replaced_by_hand => io.remove_tree("boot/slots/b", durable: false)
  }

  if beginning is :replaced_by_hand { io.make_folders("boot/slots/b", durable: false) }
  keeper
}

test "wherever the power or the disk fails, a clear can be finished, and then nothing comes back" {
  set_time_limit(120s)
  var keeper = begin_with(each(Beginning.all))
  (is_power_cut, changes, seed) = (each(true, false), each(0..=24), each(0..3))
  if is_power_cut { Disk.power_loss_after = changes } else { Fs.failing_changes = [changes] }
  is_done = (keeper.clear("b") >= 0) catch _ { false }
  if changes == 24 { expect is_done }  // So no point was left out.
  Fs.failing_changes = []
  Disk.power_loss_after = -1

  if is_power_cut { keeper = keeper.power_cut(seed) }
  if not is_done and keeper.status().slots.any(slot => slot.name == "b") { _ = keeper.clear("b") }
  keeper = keeper.power_cut(seed)
  expect keeper.has_nothing_of_b()
  expect keeper.seals.state("a") == :intact and entry_text() == on_a
}

test "a power cut doesn't bring back an entry that names a cleared slot" {
  var keeper = running_a()
  _ = keeper.move_entry(:switch("b"))

  // The entry goes back, but isn't synced, as by hand or by a watcher that was killed just then.
  if each(true, false) {
    keeper.folder.publish(keeper.folder.draft_entry(Entry { next: "a" }))
  } else {
    file = io.open_to_write("boot/entry")
    file.resize(0)
    file.add(on_a)
  }

  expect keeper.clear("b") == 2
  _ = keeper.power_cut(each(0..5))
  expect entry_text() == on_a
}

test "a seal whose file can't be removed is void, and its slot can be cleared again" {
  var keeper = running_a()
  file_details.chmod("boot/seals", 0o555)
  expect keeper.clear("b") fails _
  expect keeper.move_entry(:switch("b")) fails Refusal.void("b", _)

  file_details.chmod("boot/seals", 0o755)
  expect keeper.clear("b") == 0
  expect keeper.power_cut(0).has_nothing_of_b()
}

test "a slot is cleared on a full disk" {
  var keeper = running_a()
  Fs.free_bytes = 0
  expect keeper.clear("b") == 2 and keeper.has_nothing_of_b()
}

test "a long clear reads the watch, and another slot's touch is all that's reported" {
  var keeper = running_a()
  for i in 0..1500 { io.save("boot/slots/b/{i}", "", durable: false) }
  _ = keeper.seal("b")
  overwrite("boot/slots/a/kernel", "kernel a")
  expect keeper.clear("b") == 1502 and keeper.watch.pending.touched.has("a")
  _ = keeper.catch_up()
  expect keeper.seals.state("a") == :void and keeper.voids.changed.keys() == ["a"]
}
