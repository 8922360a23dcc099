// The checks around a change to the entry, which a switch and an attempt share.
part of keeper

// The new entry couldn't be written, or a void that had to come before it.
pub data Unwritten { cause: io.Error }

Unwritten is Shown {
  fn text(self) -> LogLine { "{@cause}" }
}

// Every change to the entry goes through here. `scan` is of the slot that it's to name. Call
// `secure_entry` next.
fn Keeper.replace_entry(edit self, wanted: Entry, scan: Scan, due: DueVoids = DueVoids {}) {
  // The seals were asked after all that was handed over had been applied.
  claim before BootFolder.publish(_, _) {
    after Keeper.apply_activity returned _ { Seals.objection returned none }
  }

  // The watch caught up closely after any scan, and after the last look.
  claim before BootFolder.publish(_, _) {
    (after slots.scan(_, _) returned _ { SlotWatch.catch_up_closely returned _ })
      and after Scan.find_unsettled(_, _, _) returned _ { SlotWatch.catch_up_closely returned _ }
  }

  // Nothing more was read from the watch between that and the rename.
  claim before SlotWatch.read_changes(_) {
    SlotWatch.catch_up_closely never returned _ or BootFolder.publish returned _
  }

  // Nothing was still being written in the slot, and the new copy of the entry was on the disk.
  claim before BootFolder.publish(_, draft) {
    last Scan.find_unsettled(_, _, draft.entry.next) returned none
      and last BootFolder.draft_entry(_, draft.entry) returned _
  }

  // That look came after the slow work, since it's all that finds a write that raises no event.
  claim before Scan.find_unsettled(_, _, _) {
    BootFolder.sync_slot returned _ and BootFolder.draft_entry returned _
  }

  claim BootFolder.draft_entry.calls.size <= 1

  // Saving a void or logging may block, so the watch was asked again after any of that.
  claim before BootFolder.publish(_, _) {
    (after Keeper.apply_activity returned _ { SlotWatch.catch_up_closely returned _ })
      and after Keeper.recheck returned _ { SlotWatch.catch_up_closely returned _ }
  }

  // The slot's files were on the disk too, as the latest scan found them.
  claim before BootFolder.publish(_, draft) {
    BootFolder.sync_slot(_, draft.entry.next) returned _
      and after slots.scan(_, _) returned _ { BootFolder.sync_slot(_, draft.entry.next) returned _ }
  }

  // All the slow work comes before the last look, so that the rename follows that at once.
  @folder.sync_slot(wanted.next)
  {
    draft = @folder.draft_entry(wanted) catch cause { fail Unwritten { cause } }
    @look_then_void(wanted.next, scan, due)
    @take_last_look(wanted.next, scan)
    @folder.publish(draft) catch cause { fail Unwritten { cause } }
  } catch e {
    @folder.discard_draft() catch _ {}  // If it stays, the next draft replaces it.
    fail e
  }
}

// No touch of the slot was handed over at any point, and no touch or loss was waiting to be.
spec fn is_untouched(slot: Slot) -> Bool {
  (every SlotWatch.take_activity returned taken { not taken.touched.has(slot) })
    and every SlotWatch.catch_up_closely(watch, _) returned _ {
      not watch.pending.events_lost and not watch.pending.touched.has(slot)
    }
}

// Fails unless the slot is still as `scan` found it, and the seals have no objection to it.
fn Keeper.take_last_look(edit self, slot: Slot, scan: Scan) {
  claim if succeeds { passed_look(self, slot, scan) }
  claim if succeeds {
    identical(@seals, old @seals) and SlotWatch.take_activity never called
  }

  claim if succeeds {
    every SlotWatch.catch_up_closely(watch, _) returned _ { not watch.pending.concerns(slot) }
  }

  unsettled = scan.find_unsettled(@folder.slots, slot)
  @watch.catch_up_closely(@folder.slots)

  // Voiding another slot's seal takes a sync, so that's left for `tend`.
  if @watch.pending.concerns(slot) { _ = @apply_activity() }
  if unsettled is not none { _ = @recheck(slot) }  // This voids the seal if the slot differs.
  if @seals.objection(slot, scan.manifest) is some(objection) { fail @refusal(slot, objection) }
  if unsettled is some(path) { fail Refusal.still_changing(slot, path) }
}

// There was no new scan, a look found the slot settled, and the watch then caught up with nothing
// against it.
spec fn passed_look(keeper: Keeper, slot: Slot, scan: Scan) -> Bool {
  slots.scan never called
    and last Scan.find_unsettled(_, _, slot) returned none
    and (after Scan.find_unsettled(_, _, _) returned _ { SlotWatch.catch_up_closely returned _ })
    and not keeper.watch.pending.concerns(slot)
    and keeper.seals.vouches_for(slot, scan.manifest)
    and last Seals.objection(_, slot, fresh) returned none
    and identical(fresh, scan.manifest)
}

// Syncs an entry that was just replaced, and checks its slot again.
fn Keeper.secure_entry(edit self, slot: Slot, scan: Scan) {
  @folder.sync_entry_name() catch e { fail error.other("may not survive a power cut: {e}") }
  @confirm(slot, scan) catch io.Error(e) { fail error.other("slot {slot} can't be checked: {e}") }
}

// Fails unless the slot has matched its seal ever since `scan`. The change times show a write that
// was put back, and a new scan shows one that left them as they were.
fn Keeper.confirm(edit self, slot: Slot, scan: Scan) {
  claim if succeeds {
    last Keeper.catch_up returned since and not since.concerns(slot)
  }

  since = @catch_up()
  unsettled = scan.find_unsettled(@folder.slots, slot)
  _ = @recheck(slot)
  if @seals.state(slot) == :void { fail @refusal(slot, :void) }
  if unsettled is some(path) { fail Refusal.still_changing(slot, path) }
  if since.events_lost {
    fail error.other("change events were lost meanwhile, so check slot {slot}")
  }
}

// A move of the entry that failed after its rename. The new entry stays.
pub data Rewritten { problem: LogLine, changed: List<Text>, untrusted_fallback: Slot? }

Rewritten is Shown {
  fn text(self) -> LogLine { "the entry was rewritten, but {@problem}" }
}

fn Keeper.rewritten(self, problem: LogLine, now: Entry, is_fallback_good: Bool) -> Rewritten {
  untrusted_fallback = @untrusted_fallback(now, is_fallback_good)
  Rewritten { problem, changed: @voids.changed_paths(now.next), untrusted_fallback }
}

// `is_fallback_good` is what its scan found, and it may have been touched since.
fn Keeper.untrusted_fallback(self, now: Entry, is_fallback_good: Bool) -> Slot? {
  fallback = try now.fallback
  is_void = @seals.state(fallback) == :void or @watch.pending.touched.has(fallback)
  if is_fallback_good and not is_void { none } else { fallback }
}

fn Keeper.log_weak_fallback(self, now: Entry) {
  if now.fallback is some(fallback) and @seals.state(fallback) != :intact {
    log.fallback_not_intact(fallback)
  }
}

fn Keeper.refusal(self, slot: Slot, objection: Objection) -> Refusal {
  match objection {
    :not_sealed => :not_sealed(slot)
    :void | :differs => :void(slot, @voids.changed_paths(slot))
    :rescan_due => :events_lost
  }
}
