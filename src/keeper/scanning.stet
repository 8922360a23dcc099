// Comparing a slot with its seal: for `check`, for the other commands, and after lost events.
part of keeper

pub data Comparison { differences: Map<Text, Difference>, is_void: Bool }

// Compares the slot with its seal, even a void one.
pub fn Keeper.check(edit self, slot: Slot) -> Comparison {
  @watch.retry_gaps()
  _ = @catch_up()
  (_, differences) = @recheck(slot)
  Comparison { differences, is_void: @seals.state(slot) == :void }
}

fn Keeper.try_rescan(edit self) {
  claim adds_no_seal(old @seals, @seals) and SlotWatch.take_activity never called

  @rescan() catch e { log.rescan_incomplete("{e}") }
}

// Scans each slot whose changes may have been missed. One that can't be read stays unchecked, and
// fails the call once the others are done.
fn Keeper.rescan(edit self) {
  @should_try_rescan = false
  due = @seals.unchecked_slots()
  if due.is_empty() { return }

  var problem: error.Error? = none
  for name in due {
    slot = Slot.of(name) else panic("only slots are sealed")
    _ = @recheck(slot) catch e { problem = error.other("slot {slot} can't be rescanned: {e}") }
  }

  if problem is some(e) { fail e }
  log.rescan_complete(due)
}

spec fn adds_no_seal(was: Seals, now: Seals) -> Bool {
  every slot: Text { was.state(slot) is not none or now.state(slot) is none }
}

type Occasion = switch | power_on

// Returns none unless the slot can be read, and matches a seal that isn't void.
fn Keeper.scan_if_good(edit self, slot: Slot, occasion: Occasion) -> Scan? {
  claim if result is some(scan) { has_scanned(slot, scan.manifest) }
  claim if occasion is :switch { Keeper.recheck(_, slot) called }
  claim every other: Text {
    other == slot or @seals.state(other) == (old @seals).state(other)
  }

  claim if result is some(scan) {
    @seals.vouches_for(slot, scan.manifest)
      and (old @seals).state(slot) is some(:intact | :unchecked)
  } else {
    (old @seals).state(slot) is none | some(:void)
      or SlotWatch.require_watched(_, slot) failed _
      or slots.scan(_, slot) failed _
      or (last slots.scan(_, slot) returned scan
        and not manifest.matches(@seals.by_slot[slot].manifest, scan.manifest))
  }

  // A switch scans even a void fallback, which reports how that differs. A power-on doesn't wait.
  if occasion is :power_on and @seals.state(slot) is none | some(:void) { return none }
  (scan, _) = @recheck(slot) catch e {
    match occasion {
      :switch => log.fallback_unchecked(slot, "{e}")
      :power_on => log.slot_unchecked(slot, "{e}")
    }

    return none
  }

  if @seals.state(slot) == :void { none } else { scan }
}

// No events may be applied between the scan and its use, or a loss during the scan would be
// forgotten.
fn Keeper.recheck(edit self, slot: Slot) -> (Scan, Map<Text, Difference>) {
  claim SlotWatch.take_activity never called
  claim saves_new_voids(old @seals, @seals)
  claim before Seals.recheck(_, checked, fresh) {
    checked == slot and last slots.scan(_, slot) returned scan and fresh == scan.manifest
  }

  claim before slots.scan(_, _) { SlotWatch.require_watched(_, slot) returned _ }

  was = @seals.state(slot) else fail Refusal.not_sealed(slot)
  @watch.require_watched(slot)
  scan = slots.scan(@folder.slots, slot)
  differences = @seals.recheck(slot, scan.manifest)
  if not differences.is_empty() {
    if was is not :void { @voids.record(@folder, slot) }
    @voids.report_changed(slot, differences.keys())
  }

  (scan, differences)
}

spec fn has_scanned(slot: Slot, found: Manifest) -> Bool {
  any slots.scan(_, name) returned scan { name == slot and identical(scan.manifest, found) }
}
