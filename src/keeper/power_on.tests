import system { Disks, FakeDisk, FakeLog }
import unix { FakeWatch }

with Fs, Disk, Disks, FileInfo, FileControl = FakeDisk.new(),
  Watch = FakeWatch.new(),
  Log = FakeLog.new()

// Starts a keeper as at a power-on, and returns the slot that it names, if any.
fn power_on() -> Slot? {
  {
    var keeper = start_keeper()
    keeper.tend()
    some(keeper.attempt().slot)
  } catch _ {
    none
  }
}

test "wherever the power or the disk fails, a slot is named within its limit, and then left" {
  set_time_limit(120s)
  var keeper = running_a()
  _ = keeper.move_entry(:switch_with_limit("b", 1))
  _ = take keeper

  // The first round uses the try, and the second goes back.
  (faulty_round, is_power_cut, changes) = (each(0, 1), each(true, false), each(0..=50))
  seed = each(0..3)
  var named = List<Slot>()
  for round in 0..4 {
    if round == faulty_round {
      if is_power_cut { Disk.power_loss_after = changes } else { Fs.failing_changes = [changes] }
    }

    if power_on() is some(slot) {
      named.push(slot)
    } else {
      expect round == faulty_round and changes < 50
    }

    Fs.failing_changes = []
    Disk.power_loss_after = -1
    Disk.restart(seed)
    if entry_text() == on_a {
      expect BootFolder.open("boot").load_seals().by_slot["b"].is_out_of_tries
    }
  }

  expect named.count(slot => slot == "b") <= 1 and named.last() == "a" and entry_text() == on_a
}

type PowerOns = List<Blockage?> where it.size <= 8

test "whatever can't be written, each power-on names a good slot, and a new one within its limit" (
  limit: SmallLimit,
  damaged: SlotName?,
  rounds: PowerOns,
) {
  set_time_limit(120s)
  var keeper = running_a(), named = List<Slot>()
  _ = keeper.move_entry(:switch_with_limit("b", limit))
  _ = take keeper
  if damaged is some(name) { change_unseen(name.slot) }

  for blockage in rounds {
    if blockage is some(kind) { set_blocked(kind, true) }
    slot = power_on()
    expect slot is not none and slot != damaged?.slot
    if slot is some(name) { named.push(name) }
    if blockage is some(kind) { set_blocked(kind, false) }
    Disk.restart(0)
  }

  if damaged != :a { expect named.count(slot => slot == "b") <= limit }
}
