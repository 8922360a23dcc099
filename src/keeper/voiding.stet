// The ways that a seal comes to be void.
part of keeper

// Voids the slot's seal, if it has one. A void that can't be saved is tried again by `tend`.
fn Keeper.void_seal(edit self, slot: Str) {
  claim every other: Text {
    was = (old @seals).state(other)
    @seals.state(other) == if other == slot and was is not none { State.void } else { was }
  }

  claim saves_new_voids(old @seals, @seals)

  if @seals.touch(slot) { @voids.record(@folder, slot) }
}

// Applies what the watch has collected so far, and returns it.
fn Keeper.apply_activity(edit self) -> Activity {
  claim SlotWatch.take_activity.calls.size == 1
  claim last SlotWatch.take_activity returned taken and identical(taken, result)
  claim identical(result, old @watch.pending)

  // Each touch voids its slot's seal, a loss leaves none intact, and nothing else changes.
  claim every slot: Text {
    @seals.state(slot) == match (old @seals).state(slot) {
      some(_) if result.touched.has(slot) => State.void
      some(:intact) if result.events_lost => State.unchecked
      was => was
    }
  }

  claim saves_new_voids(old @seals, @seals)

  // It also voids a seal that couldn't be read.
  claim every slot: Text {
    not result.touched.has(slot)
      or not (old @voids.unread_files).has(slot)
      or BootFolder.void_seal(_, slot) called
  }

  activity = @watch.take_activity()
  if activity.events_lost {
    @seals.lose_events()
    @should_try_rescan = true
    log.events_lost()
  }

  for slot, paths in activity.touched {
    if @seals.state(slot) is none { continue }
    @void_seal(slot)
    @voids.report_changed(slot, paths.keys())
  }

  @voids.void_unread_files(@folder, activity.touched.keys())
  activity
}

// The seals that have to be voided before an attempt can name its slot.
data DueVoids { unreadable: List<Text> = [], out_of_tries: Slot? = none }

// A void can't be taken back, and may leave nothing to start. So this first fails if the chosen
// slot wouldn't be named anyway.
fn Keeper.look_then_void(edit self, chosen: Slot, scan: Scan, due: DueVoids) {
  claim if succeeds and due.out_of_tries is some(slot) {
    Keeper.void_out_of_tries(_, slot) returned _
  }

  claim if succeeds and (old @seals).state(chosen) is not none {
    every SlotWatch.take_activity returned taken { not taken.touched.has(chosen) }
  }

  if due == DueVoids {} { return }

  unsettled = scan.find_unsettled(@folder.slots, chosen)
  meanwhile = @catch_up()
  if unsettled is not none { _ = @recheck(chosen) }
  if @seals.state(chosen) == :void { fail @refusal(chosen, :void) }
  if unsettled is some(path) { fail Refusal.still_changing(chosen, path) }
  if meanwhile.events_lost { fail Refusal.events_lost }

  if due.out_of_tries is some(slot) { @void_out_of_tries(slot) }
  @give_up_on_slots(due.unreadable)
}

// Unlike other voids, this one has to be on the disk before the caller goes on. The entry is about
// to leave the slot, so there's no error for still naming it.
fn Keeper.void_out_of_tries(edit self, slot: Slot) {
  claim if succeeds and (old @seals).state(slot) is not none {
    @seals.state(slot) == :void and BootFolder.void_out_of_tries(_, slot) returned _
  }

  if @seals.state(slot) is none { return }
  if @seals.touch(slot) { log.voided(slot) }
  @folder.void_out_of_tries(slot) catch e {
    @voids.note_failed_save(slot, "{e}")
    fail Unwritten { cause: e }
  }

  @seals.mark_out_of_tries(slot)
}

// Voids the seals of slots that couldn't be rescanned, so that they hold up no other slot.
fn Keeper.give_up_on_slots(edit self, names: [Text]) {
  // No seal is voided but those, and none whose slot has been rescanned.
  claim every slot: Text {
    @seals.state(slot) == (old @seals).state(slot)
      or (names.has(slot)
        and (old @seals).state(slot) == :unchecked
        and @seals.state(slot) == :void)
  }

  for slot in names {
    if @seals.state(slot) != :unchecked { continue }
    log.giving_up_on(slot)
    @void_seal(slot)
  }
}

spec fn saves_new_voids(was: Seals, now: Seals) -> Bool {
  every slot: Text {
    now.state(slot) != :void or was.state(slot) == :void or BootFolder.void_seal(_, slot) called
  }
}
