// Which slots are sealed, how far each seal can be trusted, and whether a switch may go ahead.
import ./manifest { Difference, Manifest, differs_at, matches }

pub type State =
  | intact     // The slot matched, and has been watched ever since.
  | unchecked  // Changes may have been missed, so the slot has to be scanned again.
  | void

// `is_out_of_tries` says why a seal is void.
pub data Seal { manifest: Manifest, state: State, is_out_of_tries: Bool = false }

pub type Seals { pub readonly by_slot: Map<Text, Seal> }
  // Only sealing a slot again changes what its seal recorded, or brings a void one back, and only
  // `remove` drops one.
  claim every method except [seal, remove] { keeps_records(old self, self) }
  // Short of sealing, only a scan makes a seal intact.
  claim every method except [seal, recheck] {
    every slot: Text {
      if @state(slot) == :intact { (old self).state(slot) == :intact }
    }
  }

pub spec fn keeps_records(was: Seals, now: Seals) -> Bool {
  every slot, earlier in was.by_slot {
    now.by_slot.get(slot) is some(later)
      and identical(later.manifest, earlier.manifest)
      and (earlier.state != :void or later.state == :void)
  }
}

// Nobody was watching before the program started, so no saved seal begins as intact.
pub fn Seals.restored(take saved: Map<Text, Seal>) -> Seals {
  claim every _, seal in result.by_slot { seal.state != :intact }
  claim keeps_records(Seals { by_slot: old saved }, result)
  claim every slot, _ in result.by_slot { (old saved).has(slot) }

  var seals = Seals { by_slot: saved }
  seals.lose_events()
  seals
}

// Returns none if the slot has no seal.
pub fn Seals.state(self, slot: Str) -> State? { @by_slot.get(slot)?.state }

pub fn Seals.unchecked_slots(self) -> List<Text> {
  @by_slot.filter_map((slot, seal) => if seal.state is :unchecked { slot } else { none })
}

pub fn Seals.seal(edit self, slot: Str, take manifest: Manifest) {
  claim @by_slot.get(slot) == Seal { manifest: old manifest, state: :intact }
  claim others_are_alone(old self, self, slot)

  @by_slot[slot] = Seal { manifest, state: :intact }
}

pub fn Seals.remove(edit self, slot: Str) {
  claim @state(slot) is none
  claim others_are_alone(old self, self, slot)

  @by_slot.swap_remove(slot)
}

// Voids the slot's seal. Returns true if it had one that wasn't void yet.
pub fn Seals.touch(edit self, slot: Str) -> Bool {
  claim result == ((old self).state(slot) is some(:intact | :unchecked))
  claim @state(slot) == if (old @by_slot).has(slot) { State.void } else { none }
  claim others_are_alone(old self, self, slot)

  edit seal = @by_slot.get(slot) else return false
  replace(edit seal.state, :void) is not :void
}

pub fn Seals.mark_out_of_tries(edit self, slot: Str) {
  claim every other: Text { @state(other) == (old self).state(other) }

  edit seal = @by_slot.get(slot) else return
  seal.is_out_of_tries = true
}

pub fn Seals.lose_events(edit self) {
  claim every slot: Text {
    @state(slot)
      == if (old self).state(slot) == :intact { State.unchecked } else { (old self).state(slot) }
  }

  for _, edit seal in @by_slot {
    if seal.state is :intact { seal.state = :unchecked }
  }
}

// Compares a slot's seal with a fresh scan, and voids it if they differ.
pub fn Seals.recheck(edit self, slot: Str, fresh: Manifest) -> Map<Text, Difference> {
  require @by_slot.has(slot)
  spec before = old @by_slot[slot]
  claim @state(slot)
    == if before.state != :void and matches(before.manifest, fresh) {
      State.intact
    } else {
      State.void
    }

  claim every path: Text { result.has(path) == differs_at(before.manifest, fresh, path) }

  claim others_are_alone(old self, self, slot)

  edit seal = @by_slot[slot]
  differences = manifest.compare(seal.manifest, fresh)
  seal.state = if seal.state is not :void and differences.is_empty() { :intact } else { :void }
  differences
}

spec fn others_are_alone(was: Seals, now: Seals, slot: Str) -> Bool {
  every other: Text {
    other == slot or identical(now.by_slot.get(other), was.by_slot.get(other))
  }
}

pub spec fn Seals.vouches_for(self, slot: Str, fresh: Manifest) -> Bool {
  @by_slot.get(slot) is some(seal) and seal.state == :intact and matches(seal.manifest, fresh)
}

pub type Objection = not_sealed | void | differs | rescan_due

// Returns why the entry can't be pointed at this slot, given a fresh scan of it.
pub fn Seals.objection(self, slot: Str, fresh: Manifest) -> Objection? {
  claim (result is none)
    == (@vouches_for(slot, fresh) and every _, seal in @by_slot { seal.state != :unchecked })

  target = @by_slot.get(slot) else return :not_sealed
  if target.state is :void { return :void }
  if not manifest.compare(target.manifest, fresh).is_empty() { return :differs }
  if @by_slot.any((_, seal) => seal.state is :unchecked) { return :rescan_due }
  none
}
