// The `clear` command.
part of keeper

// Empties the slot's folder, and drops its seal. Returns the number of paths. Call `tend` next.
pub fn Keeper.clear(edit self, slot: Slot) -> Int {
  // Only this slot is emptied or loses its seal, and only if the entry on the disk doesn't need it.
  claim before BootFolder.empty_slot(_, name) { name == slot and is_spare(slot) }
  claim before BootFolder.remove_seal(_, name) { name == slot and is_spare(slot) }
  claim every other, earlier in old @seals.by_slot {
    other == slot
      or (@seals.by_slot.get(other) is some(later)
        and identical(later.manifest, earlier.manifest)
        and (earlier.state != :void or later.state == :void))
  }

  // Whatever happens once the emptying has begun, the slot has no good seal.
  claim if BootFolder.empty_slot called or BootFolder.remove_seal called {
    @seals.state(slot) is none | some(:void)
  }

  // Success means that its folder, if it had one, was emptied, and that its seal is gone.
  claim if succeeds {
    last slots.list returned found
      and (not found.has(slot) or BootFolder.empty_slot(_, slot) returned _)
      and BootFolder.sync_slot_names returned _
      and BootFolder.remove_seal(_, slot) returned _
      and @seals.state(slot) is none
  }

  claim if fails { seals.keeps_records(old @seals, @seals) }

  // This ends the watch if the folder was moved. Otherwise it's skipped, as the disk may be full.
  if not @watch.is_in_place(@folder.slots) { _ = @catch_up() }

  current = @folder.read_entry()
  if current?.next == slot { fail Refusal.is_next(slot) }
  if current?.fallback == slot { fail Refusal.is_fallback(slot) }
  has_folder = slots.list(@folder.slots).has(slot)
  if not has_folder and @seals.state(slot) is none and not @folder.has_seal(slot) {
    fail Refusal.no_slot(slot)
  }

  // Otherwise a power cut could bring back an older entry, which names this slot.
  @folder.sync_found_entry()

  // The seal is void until the last step, so that after a failure the slot isn't trusted, and can
  // be cleared again even if it has no folder.
  @void_seal(slot)
  @voids.void_unread_files(@folder, [slot])

  var count = 0
  {
    if has_folder {
      // Left unread, the removals' own events would crowd out those of the other slots.
      count = @folder.empty_slot(slot, () => { _ = @watch.catch_up(@folder.slots) })
    }

    @folder.sync_slot_names()  // The folder may have been removed or replaced by hand.
    @folder.remove_seal(slot)
  } catch e {
    log.not_cleared(slot, "{e}")
    fail error.other("slot {slot} couldn't be cleared: {e}")
  }

  @seals.remove(slot)
  @voids.forget(slot)
  log.cleared(slot, count)
  count
}

// The entry was read and then synced, and has the slot neither as next nor as the fallback.
spec fn is_spare(slot: Slot) -> Bool {
  any BootFolder.read_entry(_) returned current {
    current?.next != slot and current?.fallback != slot and BootFolder.sync_found_entry returned _
  }
}
