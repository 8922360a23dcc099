import system { Disks, FakeDisk, FakeLog }
import unix { FakeWatch }

with Fs, Disk, Disks, FileInfo, FileControl = FakeDisk.new(),
  Watch = FakeWatch.new(),
  Log = FakeLog.new()

// A touch voids the seal

test "a touch voids that seal alone, and each changed path is logged once" {
  var keeper = two_sealed()
  Log.lines.clear()
  overwrite("boot/slots/b/kernel", "x")
  keeper.notice()
  overwrite("boot/slots/b/kernel", "y")
  io.remove("boot/slots/b/lib")
  keeper.notice()

  expect Log.lines == [
    `warn: seal voided slot="b"`,
    `warn: changed after sealing slot="b" path="kernel"`,
    `warn: changed after sealing slot="b" path="lib"`,
  ]
  expect keeper.check("b").differences
    == Map.of_pairs([("kernel", Difference.altered), ("lib", :removed)])
  expect not keeper.check("a").is_void
}

test "a seal stays void when the files are put back and the watcher restarts" {
  var keeper = two_sealed()
  overwrite("boot/slots/b/kernel", "kernel b")
  keeper.notice()
  keeper = keeper.restart()
  expect keeper.check("b") == Comparison { differences: Map(), is_void: true }

  _ = keeper.seal("b")
  keeper = keeper.restart()
  expect not keeper.check("b").is_void and io.list_names("boot/voided").is_empty()
}

test "a void seal reports only the paths that changed since it was made" {
  var keeper = two_sealed()
  overwrite("boot/slots/b/kernel", "x")
  _ = keeper.seal("b")
  io.remove("boot/slots/b/lib")
  expect keeper.move_entry(:switch("b")) fails Refusal.void("b", ["lib"])
}

test "only so many changed paths are logged, and a check has them all" {
  var keeper = two_sealed()
  for i in 0..1001 { Fs.files["boot/slots/b/{i}"] = [] }
  expect keeper.check("b").differences.size == 1001
  expect Log.lines.count(line => line.contains("changed after sealing")) == 1000
}

// Saving a void

test "a seal is void even if that can't be saved" {
  var keeper = two_sealed()
  overwrite("boot/slots/b/kernel", "kernel b")
  Fs.rename.answer_next(:failed(:other))
  keeper.notice()
  expect keeper.check("b").is_void
  expect Log.lines.any(line => line.starts_with("error: the void couldn't be saved"))
}

test "a void that couldn't be saved is saved once the disk recovers" {
  var keeper = two_sealed()
  overwrite("boot/slots/b/kernel", "kernel b")
  Fs.failing_changes = [each(0..4)]
  keeper.notice()
  Fs.failing_changes = [0]
  keeper.tend()
  Fs.failing_changes = []
  keeper.tend()
  expect keeper.voids.unsaved.is_empty()

  keeper = keeper.restart()
  expect keeper.check("b").is_void
}

test "a void that couldn't be saved doesn't outlive a new seal" {
  var keeper = two_sealed()
  overwrite("boot/slots/b/kernel", "kernel b")
  Fs.rename.answer_next(:failed(:other))
  _ = keeper.seal("b")
  expect Log.lines.any(line => line.starts_with("error: the void couldn't be saved"))
  keeper.tend()

  keeper = keeper.restart()
  expect not keeper.check("b").is_void
}

test "a void is saved even if the empty voided/ was tidied away" {
  var keeper = two_sealed()
  io.remove("boot/voided")
  overwrite("boot/slots/b/kernel", "kernel b")
  keeper.notice()
  keeper.tend()
  keeper = keeper.restart()
  expect keeper.check("b").is_void
}

test "a void whose sync failed survives a power cut once the disk has recovered" {
  var keeper = two_sealed()
  overwrite("boot/slots/b/kernel", "kernel b")
  Fs.failing_changes = [each(0..6)]
  keeper.notice()
  Fs.failing_changes = []
  keeper.tend()
  keeper = keeper.power_cut(0)
  expect keeper.check("b").is_void
}

test "a seal that failed doesn't come to life at a restart, though its slot was touched since" {
  var keeper = two_sealed()
  overwrite("boot/slots/b/kernel", "kernel b")
  keeper.notice()
  Fs.failing_changes = [each(0..20)]
  _ = keeper.seal("b") catch _ {}
  Fs.failing_changes = []
  overwrite("boot/slots/b/kernel", "kernel b")
  keeper.notice()
  keeper = keeper.restart()
  expect keeper.check("b").is_void
}

type Action = touch | seal | tend | remove_voided

type ChangeCount = Int where 0 <= it <= 16

// `fault` is how many changes the disk makes before it fails one.
data FaultyStep { action: Action, is_on_c: Bool, fault: ChangeCount? }

type FaultySteps = List<FaultyStep> where it.size <= 8

fn Keeper.trusted_slots(self) -> List<Text> {
  @seals.by_slot.keys().filter(slot => @seals.state(slot) == :intact).sorted()
}

test "once the disk has recovered, a power cut changes nothing of which seals are trusted" (
  steps: FaultySteps,
  seed: u8,
) {
  set_time_limit(120s)
  var keeper = two_sealed()
  io.make_folders("boot/slots/c")
  io.save("boot/slots/c/kernel", "kernel c")
  for step in steps {
    slot: Slot = if step.is_on_c { "c" } else { "b" }
    if step.action is :touch { overwrite("boot/slots/{slot}/kernel", "kernel {slot}") }
    if step.action is :remove_voided {
      // Otherwise a fake disk undoes an unsynced move into it, whatever is synced afterwards.
      io.sync("boot/voided")
      io.remove_tree("boot/voided")
    }

    if step.fault is some(count) { Fs.failing_changes = [count] }
    if step.action is :touch { keeper.wait() }
    if step.action is :seal {
      _ = keeper.seal(slot) catch _ {}
    }

    keeper.tend()
    Fs.failing_changes = []
  }

  _ = keeper.catch_up()
  keeper.tend()
  trusted = keeper.trusted_slots()
  keeper = keeper.power_cut(seed)
  expect keeper.trusted_slots() == trusted
}

// Seals that can't be read

// Returns a keeper that couldn't read those paths of the boot folder at its start.
fn Keeper.restart_without(take self, paths: [Str]) -> Keeper {
  Fs.denied = paths.map(path => "boot/{path}")
  keeper = @restart()
  Fs.denied = []
  keeper
}

type Meanwhile = nothing | touch | touch_and_seal | seal_and_touch | clear | failed_clear

test "whichever seals can't be read, a good slot is named, and a later start misses no touch" {
  set_time_limit(120s)
  var keeper = running_a()

  // A crash may leave older copies of a seal.
  for folder in ["voided", "out-of-tries"] {
    if each(false, true) { Fs.write_file("boot/{folder}/b", io.read("boot/seals/b")) }
  }

  unreadable = ["seals/b", "voided/b", "out-of-tries/b", "out-of-tries"]
  keeper = keeper.restart_without(unreadable.filter(_ => each(false, true)))
  expect keeper.attempt().slot == "a"

  meanwhile = each(Meanwhile.all)
  if meanwhile is :seal_and_touch { _ = keeper.seal("b") }
  if meanwhile is :touch | :touch_and_seal | :seal_and_touch {
    overwrite("boot/slots/b/kernel", "kernel b")
    keeper.notice()
  }

  if meanwhile is :touch_and_seal { _ = keeper.seal("b") }
  if meanwhile is :clear { _ = keeper.clear("b") }
  if meanwhile is :failed_clear {
    Fs.denied = ["boot/slots/b/kernel", "boot/slots/b/lib"]
    expect keeper.clear("b") fails _
    Fs.denied = []
  }

  keeper.tend()
  expect keeper.power_cut(0).seals.state("b") == match meanwhile {
    :nothing | :touch_and_seal => some(State.intact)
    :touch | :seal_and_touch | :failed_clear => some(State.void)
    :clear => none
  }
}

test "a folder of seals that can't be listed hides no seal that can be read" {
  var keeper = running_a()
  overwrite("boot/slots/b/kernel", "kernel b")
  keeper.notice()
  _ = take keeper

  folder = BootFolder.open("boot")
  Fs.list.answer_next(:ok([]))  // The watch looks for old markers first.
  if each(true, false) { Fs.list.answer_next(:ok(["b"])) }
  Fs.list.answer_next(:failed(:other))
  keeper = Keeper.start(folder)
  expect keeper.attempt().slot == "a" and keeper.seals.state("b") == :void
}

test "a stray folder among the seals doesn't keep its slot's later voids from being saved" {
  var keeper = running_a()
  io.make_folders("boot/seals/c")
  keeper = keeper.restart()
  Fs.write_file("boot/slots/c/kernel", "kernel c")
  io.make_folders("boot/slots/c/lib")
  _ = keeper.catch_up()
  expect io.list_names("boot/voided").is_empty()
}
