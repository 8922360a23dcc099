// The `attempt` command, which chooses the slot to start at a power-on.
part of keeper

// `left` is the slot that the entry went back from, if it did. `is_unwritten` means that the entry
// should have changed, and couldn't.
pub data Chosen { slot: Slot, left: Left?, untrusted_fallback: Slot?, is_unwritten: Bool = false }

pub data Left { slot: Slot, is_out_of_tries: Bool }

// Chooses the slot to start at a power-on, and counts its try or goes back. Call `tend` next.
pub fn Keeper.attempt(edit self) -> Chosen {
  // The rule is asked once, about what the file held.
  claim entry.after_attempt.calls.size <= 1
  claim before entry.after_attempt(current) {
    any BootFolder.read_entry(_) returned held { held == current }
  }

  // The entry is only replaced by the rule's answer, and only if that's a change.
  claim before BootFolder.publish(_, draft) {
    last entry.after_attempt(current) returned wanted
      and draft.entry == wanted
      and wanted != current
  }

  // As in `move_entry`, its slot was scanned, the seals had no objection, and it wasn't touched.
  claim before BootFolder.publish(_, draft) {
    last Seals.objection(_, draft.entry.next, fresh) returned none
      and has_scanned(draft.entry.next, fresh)
  }

  claim before BootFolder.publish(_, draft) { is_untouched(draft.entry.next) }

  // A slot that's out of tries is voided before the entry goes back from it.
  claim before BootFolder.publish(_, draft) {
    last entry.after_attempt(current) returned _
      and (draft.entry.next == current.next
        or not current.is_out_of_tries()
        or Keeper.void_out_of_tries(_, current.next) returned _)
  }

  // The slot that's named is the rule's, and a try or a going back is on the disk by then.
  claim if succeeds and not result.is_unwritten {
    last entry.after_attempt(current) returned wanted
      and result.slot == wanted.next
      and (wanted == current or BootFolder.publish returned _)
      and after BootFolder.publish(_, _) returned _ { BootFolder.sync_entry returned _ }
  }

  // Or else a write failed, the entry is as it was, and a good fallback is preferred.
  claim if succeeds and result.is_unwritten {
    (BootFolder.draft_entry failed _
        or BootFolder.void_out_of_tries failed _
        or BootFolder.publish failed _)
      and BootFolder.publish never returned _
      and last entry.after_attempt(current, _, is_fallback_good) returned _
      and if is_fallback_good {
        result.slot == current.fallback
      } else {
        result.slot == current.next
      }
  }

  // While there's a way back, a slot with a limit is never named without paying a try for it.
  claim if succeeds {
    last entry.after_attempt(current, _, is_fallback_good) returned _
      and (not is_fallback_good
        or current.tries is none
        or result.slot != current.next
        or any BootFolder.publish(_, draft) returned _ {
          draft.entry.tries is some(now) and current.tries is some(was) and now.used > was.used
        })
  }

  // Its seal is intact and matches a scan that this call made, and no seal awaits a rescan.
  claim if succeeds {
    last Seals.objection(_, result.slot, fresh) returned none
      and has_scanned(result.slot, fresh)
      and @seals.vouches_for(result.slot, fresh)
  }

  // After all the scans, a look found it settled.
  claim if succeeds {
    after slots.scan(_, _) returned _ { last Scan.find_unsettled(_, _, result.slot) returned none }
  }

  // Last of all, the watch caught up, and no touch of it or loss is waiting to be applied.
  claim if succeeds {
    (after Scan.find_unsettled(_, _, _) returned _ { SlotWatch.catch_up_closely returned _ })
      and not @watch.pending.concerns(result.slot)
  }

  current = @folder.read_entry() else fail Refusal.no_entry
  Plan { wanted, scan, is_fallback_good, standby_scan } = @plan_attempt(current)
  slot = wanted.next
  goes_back = slot != current.next
  is_out_of_tries = current.is_out_of_tries()

  // No loss has been applied since the rescan, so a slot that's still unchecked couldn't be read.
  due = DueVoids {
    unreadable: @seals.unchecked_slots(),
    out_of_tries: if goes_back and is_out_of_tries { current.next } else { none },
  }

  if wanted == current {
    @check_in_place(slot, scan, due.unreadable)
    log.attempted(current, wanted)
    @log_weak_fallback(wanted)
  } else {
    @replace_entry(wanted, scan, due) catch Unwritten(e) {
      log.entry_unwritten("{e}")

      // No try was counted, so the next slot is only started if there's no other.
      if current.fallback is some(fallback) and standby_scan is some(fallback_scan) {
        return @choose_unwritten(fallback, fallback_scan, due.unreadable)
      }

      return @choose_unwritten(slot, scan, due.unreadable)
    }

    log.attempted(current, wanted)
    @log_weak_fallback(wanted)
    {
      @secure_entry(slot, scan)

      // The slot has to match when it's named, which is a whole scan later than the rename.
      @take_last_look(slot, scan)
    } catch e {
      fail @rewritten("{e}", wanted, is_fallback_good)
    }
  }

  Chosen {
    slot,
    left: if goes_back { Left { slot: current.next, is_out_of_tries } } else { none },
    untrusted_fallback: @untrusted_fallback(wanted, is_fallback_good),
  }
}

fn Keeper.choose_unwritten(edit self, slot: Slot, scan: Scan, unreadable: [Text]) -> Chosen {
  claim if succeeds {
    result.slot == slot and result.is_unwritten and passed_look(self, slot, scan)
  }

  @check_in_place(slot, scan, unreadable)
  log.chosen_without_entry(slot)
  Chosen { slot, left: none, untrusted_fallback: none, is_unwritten: true }
}

// Fails unless the slot can be named without a change to the entry.
fn Keeper.check_in_place(edit self, slot: Slot, scan: Scan, unreadable: [Text]) {
  claim if succeeds { passed_look(self, slot, scan) }

  @folder.sync_slot(slot)
  @look_then_void(slot, scan, DueVoids { unreadable })
  @take_last_look(slot, scan)
}

// `scan` is of the slot that `wanted` names. `standby_scan` is of the fallback, if that's good and
// isn't named.
data Plan { wanted: Entry, scan: Scan, is_fallback_good: Bool, standby_scan: Scan? }

fn Keeper.plan_attempt(edit self, current: Entry) -> Plan {
  // The rule is told what was just found of each slot.
  claim before entry.after_attempt(asked, is_next_good, is_fallback_good) {
    asked == current
      and is_next_good == (last Keeper.scan_if_good(_, current.next) returned some(_))
      and every slot: Slot {
        current.fallback != slot
          or (last Keeper.scan_if_good(_, slot) returned found
            and is_fallback_good == (found is not none))
      }
  }

  claim if succeeds { has_scanned(result.wanted.next, result.scan.manifest) }
  claim if succeeds and result.standby_scan is some(scan) {
    current.fallback is some(slot) and has_scanned(slot, scan.manifest)
  }

  // The plan is the rule's one answer.
  claim entry.after_attempt.calls.size <= 1
  claim if succeeds {
    last entry.after_attempt(asked, _, is_fallback_good) returned wanted
      and asked == current
      and result.wanted == wanted
      and result.is_fallback_good == is_fallback_good
  }

  // A good fallback is either gone back to, or stands by while any limit costs a try.
  claim if succeeds {
    if result.wanted.next != current.next {
      result.is_fallback_good
        and result.wanted.next == current.fallback
        and result.standby_scan is none
    } else {
      result.is_fallback_good == (result.standby_scan is not none)
    }
  }

  claim if succeeds and result.standby_scan is not none and current.tries is some(was) {
    result.wanted.tries is some(now) and now.used > was.used
  }

  claim if succeeds {
    @seals.state(result.wanted.next) == :intact
      and every SlotWatch.take_activity returned taken { not taken.touched.has(result.wanted.next) }
  }

  @watch.retry_gaps()
  _ = @catch_up()
  @try_rescan()
  prove every SlotWatch.take_activity returned taken {
    every slot: Text {
      not taken.touched.has(slot) or @seals.state(slot) is none | some(:void)
    }
  }

  fallback_scan = if current.fallback is some(fallback) {
    @scan_if_good(fallback, :power_on)
  } else {
    none
  }

  next_scan = @scan_if_good(current.next, :power_on)
  is_fallback_good = fallback_scan is not none
  wanted = entry.after_attempt(current, next_scan is not none, is_fallback_good)
  is_staying = wanted.next == current.next
  (scan, standby_scan): (Scan?, Scan?) = if is_staying {
    (next_scan, fallback_scan)
  } else {
    (fallback_scan, none)
  }

  Plan {
    wanted,
    scan: scan else panic("only a good slot is chosen"),
    is_fallback_good,
    standby_scan,
  }
}
