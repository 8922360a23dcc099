import file_details
import system { Disks, FakeDisk }
import unix { FakeWatch }

with Fs, Disk, Disks, FileInfo, FileControl = FakeDisk.new(), Watch = FakeWatch.new()

// Returns what the watch reports of `work`.
fn activity_of(work: fn() fails io.Error) -> Activity {
  io.make_folders("slots/a/lib")
  io.save("slots/a/kernel", "abc")
  io.save("slots/{markers.prefix}1", "")
  folder = io.Folder.open_to_edit("slots")
  var watch = SlotWatch.start("slots", folder)
  work()
  _ = watch.catch_up(folder)
  expect not folder.list_names().any(name => name.starts_with(markers.prefix))
  watch.take_activity()
}

fn in_a(paths: [Text]) -> Activity { Activity { touched: Map.of_pairs([("a", Set.of(paths))]) } }

test "a write, a rename, a removal and a change of mode are all touches" {
  expect match each(0..5) {
    0 => activity_of(() => io.open_to_write("slots/a/kernel").add("d")) == in_a(["kernel"])
    1 => activity_of(() => io.rename("slots/a/kernel", "slots/a/lib/k"))
      == in_a(["kernel", "lib/k"])
    2 => activity_of(() => io.remove("slots/a/kernel")) == in_a(["kernel"])
    3 => activity_of(() => file_details.chmod("slots/a/kernel", 0o600)) == in_a(["kernel"])
    else => activity_of(() => io.rename("slots/a", "elsewhere")) == in_a(["."])
  }
}

test "reading a slot doesn't touch it" {
  expect activity_of(() => { _ = io.read("slots/a/kernel") }) == Activity {}
}

test "a slot that's made later is watched too" {
  activity = activity_of(() => io.make_folders("slots/b/lib"))
  expect activity.touched == Map.of_pairs([("b", Set.of([".", "lib"]))])
}

test "a hidden path, or one that isn't UTF-8, is a touch too" {
  name = each(".git", ".marker-1", system.decode_file_name([0xff]))
  expect activity_of(() => io.make_folders("slots/a/{name}")) == in_a([name])
}

test "a write in a hidden folder is a touch, whether or not the folder was there at the start" {
  is_there_at_start = each(true, false)
  io.make_folders("slots/a")
  if is_there_at_start { io.make_folders("slots/a/.config/.deep") }
  folder = io.Folder.open_to_edit("slots")
  var watch = SlotWatch.start("slots", folder)
  io.make_folders("slots/a/.config/.deep")
  _ = watch.catch_up(folder)
  _ = watch.take_activity()

  io.create_new("slots/a/.config/.deep/x", replacing: none).close()
  _ = watch.catch_up(folder)
  expect watch.take_activity() == in_a([".config/.deep/x"])
}

test "lost events are reported" {
  expect activity_of(() => Watch.emit(-1, :events_lost, false, 0, [])).events_lost
}

test "catching up fails if the slots folder has moved" {
  expect activity_of(() => io.rename("slots", "elsewhere")) fails _
}

test "catching up fails if the watch is deaf" {
  io.make_folders("slots")
  io.make_folders("other")
  folder = io.Folder.open_to_edit("slots")
  var watch = SlotWatch.start("slots", folder)
  watch.tree = file_watch.watch_tree_filtered("other", [], (_, _) => false)
  expect watch.catch_up(folder) fails _
}

test "catching up is slow after a change to a folder, or a great many to files" {
  io.make_folders("slots/a")
  folder = io.Folder.open_to_edit("slots")
  var watch = SlotWatch.start("slots", folder)
  io.save("slots/a/kernel", "abc")
  expect watch.catch_up(folder) == :quick

  if each(true, false) {
    io.make_folders("slots/a/lib")
  } else {
    for i in 0..=max_quick_changes { io.create_new("slots/a/{i}", replacing: none).close() }
  }

  expect watch.catch_up(folder) == :slow
  expect watch.catch_up(folder) == :quick
}

test "a touch is still collected when a folder above has moved" {
  io.make_folders("boot/slots/a")
  folder = io.Folder.open_to_edit("boot/slots")
  var watch = SlotWatch.start("boot/slots", folder)
  io.create_new("boot/slots/a/kernel", replacing: none).close()
  io.rename("boot", "old")
  expect watch.catch_up(folder) fails _
  expect watch.take_activity() == in_a(["kernel"])
}
