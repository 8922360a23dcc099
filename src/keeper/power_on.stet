// The `attempt` command, which chooses the slot to start at a power-on.
part of keeper

pub data Chosen { slot: Slot, outcome: Outcome }

pub type Outcome =
  | stayed(untrusted_fallback: Slot?)  // The slot is the entry's next, as it was before.
  | went_back(from: Slot, is_out_of_tries: Bool)
  | entry_unwritten  // The entry should have changed, and couldn't.

// Chooses the slot to start at a power-on, and counts its try or goes back. Call `tend` next.
pub fn Keeper.attempt(edit self) -> Chosen {
  // The rule is asked once, about what the file held.
  claim entry.after_attempt.calls.size <= 1
  claim before entry.after_attempt(current) {
    any BootFolder.read_entry(_) returned held { held == current }
  }

  // It's told what was just found of each slot.
  claim before entry.after_attempt(current, is_next_good, is_fallback_good) {
    was_found(current, is_next_good, is_fallback_good)
  }

  // The entry is only replaced by the rule's answer, and only if that's a change.
  claim before BootFolder.publish(_, draft) {
    last entry.after_attempt(current) returned wanted
      and draft.entry == wanted
      and wanted != current
  }

  // As in `move_entry`, its slot was scanned, the seals had no objection, and it wasn't touched.
  claim before BootFolder.publish(_, draft) {
    last Seals.objection(_, draft.entry.next, fresh) returned none
      and has_scanned(draft.entry.next, fresh)
  }

  claim before BootFolder.publish(_, draft) { is_untouched(draft.entry.next) }

  // A slot that's out of tries is voided before the entry goes back from it.
  claim before BootFolder.publish(_, draft) {
    last entry.after_attempt(current) returned _
      and (draft.entry.next == current.next
        or not current.is_out_of_tries()
        or Keeper.void_out_of_tries(_, current.next) returned _)
  }

  // The slot that's named is the rule's, and a try or a going back is on the disk by then.
  claim if succeeds and result.outcome is not :entry_unwritten {
    last entry.after_attempt(current) returned wanted
      and result.slot == wanted.next
      and (wanted == current or BootFolder.publish returned _)
      and after BootFolder.publish(_, _) returned _ { BootFolder.sync_entry_name returned _ }
  }

  // Or else a write failed, the entry is as it was, and a good fallback is preferred.
  claim if succeeds and result.outcome is :entry_unwritten {
    (BootFolder.draft_entry failed _
        or BootFolder.void_out_of_tries failed _
        or BootFolder.publish failed _)
      and BootFolder.publish never returned _
      and last entry.after_attempt(current, _, is_fallback_good) returned _
      and if is_fallback_good {
        result.slot == current.fallback
      } else {
        result.slot == current.next
      }
  }

  // While there's a way back, a slot with a limit is never named without paying a try for it.
  claim if succeeds {
    last entry.after_attempt(current, _, is_fallback_good) returned _
      and (not is_fallback_good
        or current.tries is none
        or result.slot != current.next
        or any BootFolder.publish(_, draft) returned _ {
          draft.entry.tries is some(now) and current.tries is some(was) and now.used > was.used
        })
  }

  // Its seal is intact and matches a scan that this call made, and no seal awaits a rescan.
  claim if succeeds {
    last Seals.objection(_, result.slot, fresh) returned none
      and has_scanned(result.slot, fresh)
      and @seals.vouches_for(result.slot, fresh)
  }

  // After all the scans, a look found it settled.
  claim if succeeds {
    after slots.scan(_, _) returned _ { last Scan.find_unsettled(_, _, result.slot) returned none }
  }

  // Last of all, the watch caught up, and no touch of it or loss is waiting to be applied.
  claim if succeeds {
    (after Scan.find_unsettled(_, _, _) returned _ { SlotWatch.catch_up_closely returned _ })
      and not @watch.pending.concerns(result.slot)
  }

  current = @folder.read_entry() else fail Refusal.no_entry
  survey = @survey(current)
  is_fallback_good = survey.fallback_scan is not none
  wanted = entry.after_attempt(current, survey.next_scan is not none, is_fallback_good)

  match @write_choice(wanted, survey) {
    :not_needed => {
      @check_in_place(wanted.next, survey.scan_of(wanted.next), survey.unreadable)
      @log_choice(current, wanted)
    }
    :done => {
      @log_choice(current, wanted)
      @check_rewritten(wanted.next, survey.scan_of(wanted.next)) catch e {
        fail @rewritten("{e}", wanted, is_fallback_good)
      }
    }
    :failed => {
      slot = entry.slot_if_unwritten(current, is_fallback_good)
      @check_in_place(slot, survey.scan_of(slot), survey.unreadable)
      log.chosen_without_entry(slot)
      return Chosen { slot, outcome: :entry_unwritten }
    }
  }

  outcome: Outcome = if wanted.next == current.next {
    :stayed(@untrusted_fallback(wanted, is_fallback_good))
  } else {
    :went_back(current.next, current.is_out_of_tries())
  }

  Chosen { slot: wanted.next, outcome }
}

// What a power-on finds. Each slot of the entry has a scan if it's good, and `unreadable` has the
// sealed slots that couldn't be rescanned.
data Survey { entry: Entry, next_scan: Scan?, fallback_scan: Scan?, unreadable: List<Text> }

fn Survey.scan_of(self, slot: Slot) -> read Scan {
  if slot == @entry.next and @next_scan is some(scan) { return scan }
  if slot == @entry.fallback and @fallback_scan is some(scan) { return scan }
  panic("only a good slot is chosen")
}

fn Keeper.survey(edit self, current: Entry) -> Survey {
  claim if succeeds {
    result.entry == current
      and was_found(current, result.next_scan is not none, result.fallback_scan is not none)
  }

  claim if succeeds and result.next_scan is some(scan) { is_fresh(self, current.next, scan) }
  claim if succeeds and result.fallback_scan is some(scan) {
    current.fallback is some(slot) and is_fresh(self, slot, scan)
  }

  @watch.retry_gaps()
  _ = @catch_up()
  @try_rescan()
  prove every SlotWatch.take_activity returned taken {
    every slot: Text {
      not taken.touched.has(slot) or @seals.state(slot) is none | some(:void)
    }
  }

  fallback_scan = if current.fallback is some(kept) { @scan_if_good(kept, :power_on) } else { none }
  next_scan = @scan_if_good(current.next, :power_on)

  // No loss has been applied since the rescan, so a slot that's still unchecked couldn't be read.
  Survey { entry: current, next_scan, fallback_scan, unreadable: @seals.unchecked_slots() }
}

spec fn was_found(current: Entry, is_next_good: Bool, is_fallback_good: Bool) -> Bool {
  is_next_good == (last Keeper.scan_if_good(_, current.next) returned some(_))
    and every slot: Slot {
      current.fallback != slot
        or (last Keeper.scan_if_good(_, slot) returned found
          and is_fallback_good == (found is not none))
    }
}

// The scan was just made, the seal is intact, and no touch of the slot was handed over.
spec fn is_fresh(keeper: Keeper, slot: Slot, scan: Scan) -> Bool {
  has_scanned(slot, scan.manifest)
    and keeper.seals.state(slot) == :intact
    and every SlotWatch.take_activity returned taken { not taken.touched.has(slot) }
}

// After `:failed`, the entry is as it was.
type EntryWrite = not_needed | done | failed

// Fails if the chosen slot doesn't pass its checks, but not if the disk refuses the entry.
fn Keeper.write_choice(edit self, wanted: Entry, survey: Survey) -> EntryWrite {
  current = survey.entry
  if wanted == current { return :not_needed }

  runs_out = wanted.next != current.next and current.is_out_of_tries()
  due = DueVoids {
    unreadable: survey.unreadable,
    out_of_tries: if runs_out { current.next } else { none },
  }

  @replace_entry(wanted, survey.scan_of(wanted.next), due) catch Unwritten(e) {
    log.entry_unwritten("{e}")
    return :failed
  }

  :done
}

// Fails unless the slot can be named without a change to the entry.
fn Keeper.check_in_place(edit self, slot: Slot, scan: Scan, unreadable: [Text]) {
  claim if succeeds { passed_look(self, slot, scan) }

  @folder.sync_slot(slot)
  @look_then_void(slot, scan, DueVoids { unreadable })
  @take_last_look(slot, scan)
}

// Fails unless the slot can be named now that the entry has been replaced.
fn Keeper.check_rewritten(edit self, slot: Slot, scan: Scan) {
  @secure_entry(slot, scan)

  // The slot has to match when it's named, which is a whole scan later than the rename.
  @take_last_look(slot, scan)
}

fn Keeper.log_choice(self, was: Entry, now: Entry) {
  log.attempted(was, now)
  @log_weak_fallback(now)
}
