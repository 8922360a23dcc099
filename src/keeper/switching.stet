// The `switch`, `booted` and `rollback` commands.
part of keeper

// `untrusted_fallback` is the new entry's fallback, if it's void, isn't sealed or can't be read.
pub data Moved { entry: Entry, untrusted_fallback: Slot? }

// Carries out a switch, a `booted` or a rollback. Call `tend` next.
pub fn Keeper.move_entry(edit self, move: Move) -> Moved {
  // The entry only changes as its rules say, from what the file held.
  claim before BootFolder.publish(_, draft) {
    any BootFolder.read_entry(_) returned current {
      last entry.after(current, move) returned wanted and draft.entry == wanted
    }
  }

  // The seals had no objection to the slot that it names, given this call's latest scan of it.
  claim before BootFolder.publish(_, draft) {
    last slots.scan(_, draft.entry.next) returned scan
      and last Seals.objection(_, draft.entry.next, fresh) returned none
      and fresh == scan.manifest
  }

  // The fallback was scanned too, or that was tried.
  claim before BootFolder.publish(_, draft) {
    every slot: Slot {
      draft.entry.fallback != slot or Keeper.recheck(_, slot) called
    }
  }

  claim before BootFolder.publish(_, draft) { is_untouched(draft.entry.next) }

  // Success means that the entry was replaced, and its folder synced.
  claim if succeeds { BootFolder.publish returned _ }
  claim if succeeds {
    after BootFolder.publish(_, _) returned _ { BootFolder.sync_entry_name returned _ }
  }

  // It also means that the slot matched its seal at the rename. Nothing that's done beforehand can
  // show that. So afterwards a new scan matched, and another look found nothing unsettled.
  claim if succeeds {
    after BootFolder.publish(_, draft) returned _ {
      last slots.scan(_, draft.entry.next) returned scan
        and @seals.vouches_for(draft.entry.next, scan.manifest)
        and last Scan.find_unsettled(_, _, draft.entry.next) returned none
    }
  }

  // The watch had caught up with the rename too, with no touch of the slot and no loss.
  claim if succeeds {
    after BootFolder.publish(_, draft) returned _ {
      last Keeper.catch_up returned since
        and not since.events_lost
        and not since.touched.has(draft.entry.next)
    }
  }

  current = @folder.read_entry()
  wanted = entry.after(current, move)
  slot = wanted.next
  @watch.retry_gaps()
  _ = @catch_up()
  @rescan()

  // Whatever this finds, the switch goes on, or the appliance would be trapped on a damaged slot.
  is_fallback_good = wanted.fallback is some(kept) and @scan_if_good(kept, :switch) is not none
  (scan, _) = @recheck(slot)
  if @seals.state(slot) == :void { fail @refusal(slot, :void) }

  // Any touch so far would have voided the seal.
  prove every SlotWatch.take_activity returned taken { not taken.touched.has(slot) }

  @replace_entry(wanted, scan)

  // The entry has changed even if the sync fails, so the log comes first.
  log.moved(move, current, wanted)
  @log_weak_fallback(wanted)
  @secure_entry(slot, scan) catch e { fail @rewritten("{e}", wanted, is_fallback_good) }
  Moved { entry: wanted, untrusted_fallback: @untrusted_fallback(wanted, is_fallback_good) }
}
