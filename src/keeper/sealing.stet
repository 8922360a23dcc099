// The `seal` command.
part of keeper

// Records what the slot holds now, in place of any earlier seal. Returns the number of paths.
pub fn Keeper.seal(edit self, slot: Slot) -> Size {
  // What's saved is this call's scan of the slot, which had settled and was on the disk.
  claim slots.scan.calls.size <= 1
  claim before BootFolder.save_seal(_, name, saved) {
    name == slot
      and last slots.scan(_, slot) returned scan
      and identical(saved, scan.manifest)
      and last Scan.find_unsettled(_, _, slot) returned none
      and after slots.scan(_, _) returned _ { BootFolder.sync_slot(_, slot) returned _ }
  }

  claim before Scan.find_unsettled(_, _, _) { BootFolder.sync_slot returned _ }
  claim before slots.scan(_, _) { SlotWatch.require_watched(_, slot) returned _ }

  // The watch caught up after the scan, with no touch of the slot and no loss.
  claim before BootFolder.save_seal(_, _, _) {
    after slots.scan(_, _) returned _ {
      Keeper.catch_up returned _
        and every SlotWatch.take_activity returned taken {
          not taken.events_lost and every path: Text { not taken.has_touch(slot, path) }
        }
    }
  }

  // The table gets the same manifest, once it has been saved.
  claim before Seals.seal(_, name, recorded) {
    name == slot
      and last BootFolder.save_seal(_, slot, saved) returned _
      and identical(saved, recorded)
  }

  claim if succeeds {
    last slots.scan(_, slot) returned scan
      and @seals.by_slot.get(slot) == Seal { manifest: scan.manifest, state: :intact }
      and result == scan.manifest.items.size
  }

  claim if fails { seals.keeps_records(old @seals, @seals) }

  if not slots.list(@folder.slots).has(slot) { fail Refusal.no_folder(slot) }
  @watch.follow_mounts(@folder.slots, slot)
  @watch.retry_gaps()

  // The staging's own events have to be out of the way, or they'd void the new seal.
  _ = @catch_up()
  @watch.require_watched(slot)
  scan = slots.scan(@folder.slots, slot)
  size = scan.manifest.items.size
  if size == 0 { fail Refusal.empty(slot) }
  @folder.sync_slot(slot)

  unsettled = scan.find_unsettled(@folder.slots, slot)
  meanwhile = @catch_up()
  if (unsettled else meanwhile.touched.get(slot)?.keys().first()) is some(path) {
    fail Refusal.still_changing(slot, path)
  }

  if meanwhile.events_lost { fail Refusal.events_lost }

  @folder.save_seal(slot, scan.manifest) catch e {
    // The file may be in place even so, and no touch would void it.
    if @seals.state(slot) is none | some(:void) { @voids.save_later(slot) }
    fail e
  }

  @seals.seal(slot, scan.manifest)
  @voids.forget(slot)
  log.sealed(slot, size)
  @folder.remove_void_seal(slot) catch e { log.old_void_remains("{e}") }

  size
}
