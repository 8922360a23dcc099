import system { Disks, FakeDisk, FakeLog, FsError }
import unix { FakeWatch }

with Fs, Disk, Disks, FileInfo, FileControl = FakeDisk.new(),
  Watch = FakeWatch.new(),
  Log = FakeLog.new()

// Rescans after lost events

test "a rescan finds what changed while events were lost, or while nobody watched" {
  var keeper = two_sealed()
  change_unseen("b")
  if each(true, false) {
    lose_events()
    keeper.notice()
  } else {
    keeper = keeper.restart()
  }

  expect keeper.seals.state("a") == :intact and keeper.seals.state("b") == :void
  expect Log.lines.has(`warn: changed after sealing slot="b" path="kernel"`)
}

test "a slot that can't be read doesn't keep the others from being rescanned" {
  var keeper = two_sealed()
  Fs.denied = ["boot/slots/a/kernel"]
  change_unseen("b")
  lose_events()
  keeper.notice()
  expect keeper.seals.state("a") == :unchecked and keeper.seals.state("b") == :void
}

test "a slot that can't be read isn't scanned again at every event" {
  var keeper = two_sealed()
  Fs.denied = ["boot/slots/a/kernel"]
  lose_events()
  keeper.notice()
  keeper.tend()
  expect Log.lines.count(line => line.starts_with("error: the rescan is incomplete")) == 1
}

test "after lost events, a switch waits until even the other slots have been rescanned" {
  var keeper = running_a()
  Fs.denied = ["boot/slots/a/kernel"]
  lose_events()
  expect keeper.move_entry(:switch("b")) fails _
  expect entry_text() == on_a

  Fs.denied = []
  _ = keeper.move_entry(:switch("b"))
  expect Log.lines.last_items(2) == [
    `info: rescan complete slots="a"`,
    `info: entry switched next="b" fallback="a" previous="a"`,
  ]
}

// Folders that can't be listed

// Fails each listing of these folders below slots/, once it has let `spared` of them through.
shared type BadFolders { paths: Set<Text> = Set(), reason: FsError = :other, spared: Int = 0 }

fn BadFolders.fails_at(edit self, real_path: FileInfo.real_path_of) -> Bool {
  :ok(path) = real_path else return false
  if not @paths.has(path.trim_prefix("/here/boot/slots/")) { return false }
  @spared -= 1
  @spared < 0
}

BadFolders is FileInfo {
  fn read_folder(edit self, folder: system.OpenFile) -> FileInfo.read_folder {
    if @fails_at(FileInfo.real_path_of(folder)) { return :failed(@reason) }
    FileInfo.read_folder(folder)
  }

  fn read_names(edit self, folder: system.OpenFile, start: Bool) -> FileInfo.read_names {
    if @fails_at(FileInfo.real_path_of(folder)) { return :failed(@reason) }
    FileInfo.read_names(folder, start)
  }

  forward stat,
    stat_of,
    id_of,
    open_parent,
    read_link_in,
    disk_space,
    get_attribute,
    read_attributes,
    check_access,
    has_writer_in,
    real_path_of,
    take_cause,
    forget_causes,
    are_new_files_private
}

table Place | path: Str    | slot: Slot? {
  b         | "b"          | "b"
  b_lib     | "b/lib"      | "b"
  b_deep    | "b/lib/deep" | "b"
  c_lib     | "c/lib"      | "c"
  no_slot   | "lost+found" | none
}

type FolderStep =
  | go_bad(Place)
  | recover(Place)
  | write(Place)
  | remove(Place)
  | seal(is_c: Bool)
  | switch
  | attempt
  | lose_events
  | restart

type FolderSteps = List<FolderStep> where it.size <= 12

fn folder_at(place: Place) -> Path {
  slots_folder: Path = "boot/slots"
  slots_folder.inside(place.path) else panic("it's below slots/")
}

fn write_in(place: Place) {
  io.make_folders(folder_at(place))
  overwrite("{folder_at(place)}/m", "module")
}

fn is_unreadable(slot: Slot, bad: Set<Text>) -> Bool {
  Place.all.any(place => place.slot == slot and bad.has(place.path) and io.exists(folder_at(place)))
}

test "whichever folders can't be read, a good slot is named, and every trusted slot is watched" (
  steps: FolderSteps,
  is_denied: Bool,
) with FileInfo = BadFolders {} {
  set_time_limit(120s)
  var keeper = running_a()
  io.make_folders("boot/slots/c")
  io.save("boot/slots/c/kernel", "kernel c")
  if is_denied { FileInfo.reason = :denied }
  for step in steps + [FolderStep.attempt] {
    match step {
      :go_bad(place) => FileInfo.paths.add(place.path)
      :recover(place) => FileInfo.paths.swap_remove(place.path)
      :write(place) => {
        was_trusted = place.slot is some(slot) and keeper.seals.state(slot) == :intact
        write_in(place)
        _ = keeper.catch_up()
        if was_trusted and place.slot is some(slot) { expect keeper.seals.state(slot) == :void }
      }
      :remove(place) => if place is not :b and FileInfo.paths.is_empty() {
        io.remove_tree(folder_at(place))
      }
      :seal(is_c) => {
        slot: Slot = if is_c { "c" } else { "b" }
        is_sealed = (keeper.seal(slot) > 0) catch _ { false }
        expect is_sealed == not is_unreadable(slot, FileInfo.paths)
      }
      :switch => {
        _ = keeper.move_entry(:switch("b")) catch _ {}
      }
      :attempt => {
        _ = keeper.catch_up()
        is_b_good = keeper.seals.state("b") != :void
          and not is_unreadable("b", FileInfo.paths)
          and manifest.compare(
            keeper.seals.by_slot["b"].manifest,
            slots.scan(keeper.folder.slots, "b").manifest,
          ).is_empty()
        expected = if entry_text() == trying_b and is_b_good { "b" } else { "a" }
        expect keeper.attempt().slot == expected
      }
      :lose_events => lose_events()
      :restart => keeper = keeper.restart()
    }

    _ = keeper.catch_up()
    keeper.tend()
    expect keeper.seals.state("a") == :intact
  }

  // Whatever came before, a slot that's trusted is watched in every folder.
  for place in Place.all {
    slot = place.slot else continue
    if keeper.seals.state(slot) == :intact and io.exists(folder_at(place)) {
      write_in(place)
      _ = keeper.catch_up()
      expect keeper.seals.state(slot) == :void
    }
  }
}

test "an unreadable folder that appears is logged, and costs no other slot an event"
    with FileInfo = BadFolders {} {
  var keeper = running_a()
  FileInfo.paths.add("c/lib")
  write_in(:c_lib)
  overwrite("boot/slots/b/kernel", "kernel b")
  expect not keeper.catch_up().events_lost and keeper.seals.state("b") == :void
  expect Log.lines.any(line => line.starts_with("error: ") and line.contains("c/lib"))
}

test "an unreadable folder that's put in a sealed slot voids it without being asked"
    with FileInfo = BadFolders {} {
  var keeper = running_a()
  FileInfo.paths.add("b/new")
  io.make_folders("boot/slots/b/new")
  keeper.notice()
  expect keeper.seals.state("b") == :void and keeper.voids.changed_paths("b") == ["new"]
}

test "a folder that goes bad at any listing stops nothing, and its slot is trusted again later"
    with FileInfo = BadFolders {} {
  var keeper = running_a()
  FileInfo.paths.add(each("b", "b/lib"))
  FileInfo.spared = each(0..6)
  keeper = keeper.restart()
  for _ in 0..2 {
    lose_events()
    _ = keeper.catch_up()
    keeper.tend()
  }

  expect keeper.seals.state("a") == :intact and keeper.seals.state("b") == :unchecked
  FileInfo.paths.clear()
  expect keeper.move_entry(:switch("b")).entry.next == "b"
  write_in(:b_lib)
  _ = keeper.catch_up()
  expect keeper.seals.state("b") == :void
}

test "a folder in slots/ that can't even be looked up holds up no other slot" {
  var keeper = running_a()
  for name in ["c", "lost+found"] { io.make_folders("boot/slots/{name}") }
  Fs.denied = [each("boot/slots/c", "boot/slots/lost+found")]
  keeper = keeper.restart()
  expect keeper.attempt().slot == "a" and keeper.seal("b") == 2
  expect keeper.status().slots.map(slot => slot.name) == ["a", "b", "c"]
}
