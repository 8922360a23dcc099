import file_details
import io
import system { Disks, FakeDisk, FakeLog }
import unix { FakeWatch }

with Fs, Disk, Disks, FileInfo, FileControl = FakeDisk.new(),
  Watch = FakeWatch.new(),
  Log = FakeLog.new()

// Returns a keeper whose slots a and b are sealed.
fn two_sealed() -> Keeper {
  io.make_folders("boot")
  var keeper = Keeper.start("boot")
  names: List<Slot> = ["a", "b"]
  for slot in names {
    io.make_folders("boot/slots/{slot}/lib")
    io.save("boot/slots/{slot}/kernel", "kernel {slot}")
    expect keeper.seal(slot) == 2
  }

  keeper.tend()
  keeper
}

fn Keeper.restart(take self) -> Keeper {
  _ = take self
  var keeper = Keeper.start("boot")
  keeper.tend()
  keeper
}

fn Keeper.notice(edit self) {
  @wait()
  @tend()
}

fn overwrite(path: Path, text: Str) { io.open_to_write(path).write_at(0, text) }

// The watch doesn't report this.
fn change_unseen(slot: Str) {
  Fs.files["boot/slots/{slot}/kernel"] = copy "KERNEL {slot}".bytes
}

fn lose_events() { Watch.emit(-1, :events_lost, false, 0, []) }

test "staging that came before a seal doesn't void it" {
  var keeper = two_sealed()
  expect keeper.check("a") == Comparison { differences: Map(), is_void: false }
  expect Log.lines == ["info: sealed slot=\"a\" paths=2", "info: sealed slot=\"b\" paths=2"]
}

test "a missing or empty slot can't be sealed, nor one that's open for writing" {
  var keeper = two_sealed()
  expect keeper.seal("c") fails Refusal.no_folder("c")
  io.make_folders("boot/slots/c")
  expect keeper.seal("c") fails Refusal.empty("c")
  _writer = io.open_to_write("boot/slots/c/kernel")
  expect keeper.seal("c") fails Refusal.still_changing("c", "kernel")
  expect keeper.check("c") fails Refusal.not_sealed("c")
}

test "a touch voids that seal alone, and each changed path is logged once" {
  var keeper = two_sealed()
  Log.lines.clear()
  overwrite("boot/slots/b/kernel", "x")
  keeper.notice()
  overwrite("boot/slots/b/kernel", "y")
  io.remove("boot/slots/b/lib")
  keeper.notice()

  expect Log.lines == [
    `warn: seal voided slot="b"`,
    `warn: changed after sealing slot="b" path="kernel"`,
    `warn: changed after sealing slot="b" path="lib"`,
  ]
  expect keeper.check("b").differences
    == Map.of_pairs([("kernel", Difference.altered), ("lib", :removed)])
  expect not keeper.check("a").is_void
}

test "a seal stays void when the files are put back and the watcher restarts" {
  var keeper = two_sealed()
  overwrite("boot/slots/b/kernel", "kernel b")
  keeper.notice()
  keeper = keeper.restart()
  expect keeper.check("b") == Comparison { differences: Map(), is_void: true }

  _ = keeper.seal("b")
  keeper = keeper.restart()
  expect not keeper.check("b").is_void and io.list_names("boot/voided").is_empty()
}

test "a seal is void even if that can't be saved" {
  var keeper = two_sealed()
  overwrite("boot/slots/b/kernel", "kernel b")
  Fs.rename.answer_next(:failed(:other))
  keeper.notice()
  expect keeper.check("b").is_void
  expect Log.lines.any(line => line.starts_with("error: the void couldn't be saved"))
}

test "a rescan finds what changed while events were lost, or while nobody watched" {
  var keeper = two_sealed()
  change_unseen("b")
  if each(true, false) {
    lose_events()
    keeper.notice()
  } else {
    keeper = keeper.restart()
  }

  expect keeper.seals.state("a") == :intact and keeper.seals.state("b") == :void
  expect Log.lines.has(`warn: changed after sealing slot="b" path="kernel"`)
}

test "a slot that can't be read doesn't keep the others from being rescanned" {
  var keeper = two_sealed()
  Fs.denied = ["boot/slots/a/kernel"]
  change_unseen("b")
  lose_events()
  keeper.notice()
  expect keeper.seals.state("a") == :unchecked and keeper.seals.state("b") == :void
}

test "only so many changed paths are logged, and a check has them all" {
  var keeper = two_sealed()
  for i in 0..1001 { Fs.files["boot/slots/b/{i}"] = [] }
  expect keeper.check("b").differences.size == 1001
  expect Log.lines.count(line => line.contains("changed after sealing")) == 1000
}
