// The boot entry: its text, and the ways that it may change.
import ./slots { Slot }

pub type Limit = Int where 1 <= it <= 99

// How often the next slot has been started, and how often it may be.
pub data Tries { used: Int, limit: Limit } where 0 <= used <= limit

// There's a fallback from a switch until the new slot has booted.
pub data Entry { next: Slot, fallback: Slot? = none, tries: Tries? = none }
  where fallback != next and (tries is none or fallback is not none)

// What the boot loader reads, as README.md gives it.
pub spec fn spelling(entry: Entry) -> [u8] {
  first_line = "next=".bytes + entry.next + ['\n']
  fallback = entry.fallback else return first_line
  two_lines = first_line + "fallback=" + fallback + ['\n']
  tries = entry.tries else return two_lines
  two_lines + "tries=" + "{tries.used}" + ['/'] + "{tries.limit}" + ['\n']
}

pub fn Entry.file_text(self) -> Text {
  claim result == spelling(self)

  var text = "next={@next}\n"
  if @fallback is some(fallback) { text.add("fallback={fallback}\n") }
  if @tries is some(tries) { text.add("tries={tries.used}/{tries.limit}\n") }
  text
}

// Accepts only what `file_text` writes, so that a rewrite can't drop part of someone else's file.
pub fn parse(text: Str) -> Entry? {
  claim if result is some(found) { text == spelling(found) }
  claim every entry: Entry {
    if text == spelling(entry) { result == entry }
  }

  (first, rest) = (try text.strip_suffix("\n")).cut('\n')
  next = try Slot.of(try first.strip_prefix("next="))
  (second, last) = (rest else return Entry { next }).cut('\n')
  fallback = try Slot.of(try second.strip_prefix("fallback="))
  if fallback == next { return none }
  third = last else return Entry { next, fallback }
  Entry { next, fallback, tries: try parse_tries(try third.strip_prefix("tries=")) }
}

fn parse_tries(text: Str) -> Tries? {
  (first, second) = text.cut('/')
  used = try first.to_int()
  limit = try Limit.of(try (try second).to_int())

  // This rules out a sign or a leading zero.
  if 0 <= used <= limit and text == "{used}/{limit}" { Tries { used, limit } } else { none }
}

pub proof fn reads_back(entry: Entry) { claim parse(entry.file_text()) == entry }

pub type Move = switch(Slot) | switch_with_limit(Slot, Limit) | booted(Slot) | rollback

pub type Refusal =
  | not_booted_yet(Slot)
  | other_limit(Slot)
  | not_next(Slot)
  | not_tried(Slot)
  | no_fallback
  | no_good_slot

Refusal is Shown {
  fn text(self) -> LogLine {
    match self {
      :not_booted_yet(slot) => "slot {slot} hasn't booted yet, so boot it or roll back first"
      :other_limit(slot) => "slot {slot} wasn't switched to with that limit, so roll back first"
      :not_next(slot) => "the entry doesn't name slot {slot} as the next boot"
      :not_tried(slot) => "slot {slot} hasn't used a try, so it can't have booted"
      :no_fallback => "there's no fallback to roll back to"
      :no_good_slot => "no slot that the entry names can be trusted, so there's none to start"
    }
  }
}

// Returns what the entry becomes. `current` is none before the first switch.
pub fn after(current: Entry?, move: Move) -> Entry {
  claim succeeds == match move {
    :switch(slot) => current?.fallback is none or current?.next == slot
    :switch_with_limit(slot, limit) =>
      current?.fallback is none or (current?.next == slot and current?.tries?.limit == limit)
    :booted(slot) => current?.next == slot and current?.tries?.used != 0
    :rollback => current?.fallback is not none
  }

  claim if succeeds {
    match move {
      :switch(slot) | :switch_with_limit(slot, _) => result.next == slot
        and result.fallback == if current?.next == slot { current?.fallback } else { current?.next }
      :booted(slot) => result == Entry { next: slot }
      :rollback => result.next == current?.fallback and result.fallback is none
    }
  }

  // The entry never forgets the slot that's known to work, until told that another has booted.
  claim if succeeds and current is some(was) and move != :booted(was.next) {
    (result.fallback else result.next) == (was.fallback else was.next)
  }

  // A new fallback comes with the limit that was asked for, and no try used.
  claim if succeeds and current?.fallback is none and result.fallback is not none {
    if move is :switch_with_limit(_, limit) {
      result.tries == Tries { used: 0, limit }
    } else {
      result.tries is none
    }
  }

  // While a slot is waiting to boot, none of these gives it a try back or changes its limit.
  claim if succeeds and current?.fallback is not none and result.fallback is not none {
    current == result
  }

  match move {
    :switch(slot) => after_switch(current, slot, none)
    :switch_with_limit(slot, limit) => after_switch(current, slot, limit)
    :booted(slot) => {
      if current?.next != slot { fail Refusal.not_next(slot) }
      if current?.tries?.used == 0 { fail Refusal.not_tried(slot) }
      Entry { next: slot }
    }
    :rollback => Entry { next: current?.fallback else fail Refusal.no_fallback }
  }
}

fn after_switch(current: Entry?, slot: Slot, limit: Limit?) -> Entry {
  was = current else return Entry { next: slot }
  if was.fallback is not none {
    if was.next != slot { fail Refusal.not_booted_yet(was.next) }
    if limit is not none and limit != was.tries?.limit { fail Refusal.other_limit(slot) }
  }

  if was.next == slot { return was }
  Entry { next: slot, fallback: was.next, tries: limit.map(n => Tries { used: 0, limit: n }) }
}

pub fn Entry.is_out_of_tries(self) -> Bool { @tries is some(tries) and tries.used == tries.limit }

// Returns what the entry becomes at a power-on. Its `next` is the slot to start.
pub fn after_attempt(current: Entry, is_next_good: Bool, is_fallback_good: Bool) -> Entry {
  spec can_go_back = is_fallback_good and current.fallback is not none
  claim succeeds == (is_next_good or can_go_back)
  claim if succeeds {
    match current.tries {
      none if is_next_good => result == current
      some(was) if is_next_good and was.used < was.limit => result
        == Entry { ..current, tries: Tries { ..was, used: was.used + 1 } }
      _ if can_go_back => result.next == current.fallback and result.fallback is none
      else => result == current
    }
  }

  // Only a good slot is started.
  claim if succeeds {
    (is_next_good and result.next == current.next)
      or (can_go_back and result.next == current.fallback)
  }

  // While there's a way back, each start of the new slot costs it one of its tries.
  claim if succeeds and can_go_back and result.next == current.next and current.tries is some(was) {
    result.tries is some(now) and now.limit == was.limit and was.used < now.used <= was.limit
  }

  // The slot that's known to work is never forgotten.
  claim if succeeds {
    (result.fallback else result.next) == (current.fallback else current.next)
  }

  if is_next_good and not current.is_out_of_tries() {
    tries = current.tries else return current
    return Entry { ..current, tries: Tries { ..tries, used: tries.used + 1 } }
  }

  if is_fallback_good and current.fallback is some(fallback) { return Entry { next: fallback } }
  if not is_next_good { fail Refusal.no_good_slot }
  current
}

// Returns the slot to start if the entry that `after_attempt` wants can't be written. No try can be
// counted then, so the next slot is only started if there's no other.
pub fn slot_if_unwritten(current: Entry, is_fallback_good: Bool) -> Slot {
  if is_fallback_good and current.fallback is some(fallback) { fallback } else { current.next }
}
