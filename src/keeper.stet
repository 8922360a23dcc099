// The one owner of a boot folder. It applies what the watch reports to the seals, and carries out
// the operator's requests, one at a time. Each part holds a command, or a job that commands share.
part keeper/sealing
part keeper/voiding
part keeper/scanning
part keeper/switching
part keeper/power_on
part keeper/replacing
part keeper/clearing

import error
import io
import ./boot_folder { BootFolder, FolderId }
import ./entry { Entry, Move }
import ./keeper_log as log
import ./manifest { Difference, Manifest }
import ./seals { Objection, Seal, Seals, State }
import ./slot_watch { Activity, SlotWatch }
import ./slots { Scan, Slot }
import ./void_records { VoidRecords }

pub unique type Keeper {
  folder: BootFolder,
  watch: SlotWatch,
  seals: Seals,
  voids: VoidRecords,
  // This is cleared by each try, so that an unreadable slot isn't scanned again at every event.
  should_try_rescan: Bool = true,
}
  // Only sealing a slot again changes what its seal recorded, or brings a void one back, and only
  // clearing it drops its seal.
  claim every method except [seal, clear] { seals.keeps_records(old @seals, @seals) }

pub type Refusal =
  | no_entry
  | no_folder(Slot)
  | no_slot(Slot)
  | is_next(Slot)
  | is_fallback(Slot)
  | empty(Slot)
  | not_sealed(Slot)
  | void(slot: Slot, changed: List<Text>)
  | still_changing(slot: Slot, path: Text)
  | events_lost
  | other_folder

Refusal is Shown {
  fn text(self) -> LogLine {
    match self {
      :no_entry => "there's no entry yet"
      :no_folder(slot) => "slot {slot} has no folder"
      :no_slot(slot) => "slot {slot} has neither a folder nor a seal"
      :is_next(slot) => "slot {slot} is the next boot"
      :is_fallback(slot) => "slot {slot} is the fallback until the new slot has booted"
      :empty(slot) => "slot {slot} is empty"
      :not_sealed(slot) => "slot {slot} isn't sealed"
      :void(slot, _) => "the seal of slot {slot} is void"
      :still_changing(slot, path) => "slot {slot} is still being changed, at {path}"
      :events_lost => "change events were lost meanwhile, so try again"
      :other_folder => "this socket's watcher has another boot folder, so nothing was done"
    }
  }
}

pub fn Keeper.start(take folder: BootFolder) -> Keeper {
  claim if succeeds {
    every _, seal in result.seals.by_slot { seal.state != :intact }
  }

  watch = SlotWatch.start("{folder.path}/slots", folder.slots)
  saved = folder.load_seals()
  Keeper {
    folder,
    watch,
    seals: Seals.restored(saved.by_slot),
    voids: VoidRecords.new(saved.unread),
  }
}

// Waits for a change, and loses none if it's canceled. Call `tend` next.
pub fn Keeper.wait(edit self) { @watch.wait() }

// Voids the seals of the slots that were touched, and rescans them all if events were lost.
pub fn Keeper.tend(edit self) {
  claim Keeper.apply_activity called

  @voids.retry_saves(@folder)
  _ = @apply_activity()
  if @should_try_rescan { @try_rescan() }
}

// Fails unless a command has named this keeper's folder. Call `tend` next.
pub fn Keeper.require_folder(edit self, named: FolderId?) {
  claim if succeeds { named is some(id) and BootFolder.has_id(_, id) returned true }

  if named is some(id) and @folder.has_id(id) { return }

  // The command may be right, and this folder moved or replaced. Catching up then ends the watch.
  if not @watch.is_in_place(@folder.slots) { _ = @catch_up() }
  fail Refusal.other_folder
}

pub data Status { entry: Entry?, slots: List<SlotStatus> }

// `state` is none for a slot that isn't sealed.
pub data SlotStatus { name: Text, state: State?, is_out_of_tries: Bool, changed: List<Text> }

// Lists each slot that has a folder or a seal, as of the last events that were applied.
pub fn Keeper.status(self) -> Status {
  var names = Set.of(@seals.by_slot.keys())
  for slot in slots.list(@folder.slots) { names.add(slot) }
  Status {
    entry: @folder.read_entry(),
    slots: names.keys().sorted().map(name => SlotStatus {
      name,
      state: @seals.state(name),
      is_out_of_tries: @seals.by_slot.get(name)?.is_out_of_tries == true,
      changed: @voids.changed_paths(name),
    }),
  }
}

// Applies every change that was made before this call, and returns those that were new.
pub fn Keeper.catch_up(edit self) -> Activity {
  claim before Keeper.apply_activity(_) { SlotWatch.catch_up returned _ }
  claim if succeeds {
    last Keeper.apply_activity returned applied and identical(applied, result)
  }

  claim if succeeds {
    every SlotWatch.take_activity returned taken { identical(taken, result) }
  }

  // Each touch that was handed over has voided its slot's seal.
  claim every SlotWatch.take_activity returned taken {
    every slot: Text {
      not taken.touched.has(slot) or (old @seals).state(slot) is none or @seals.state(slot) == :void
    }
  }

  _ = @watch.catch_up(@folder.slots)
  @apply_activity()
}
