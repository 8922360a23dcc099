// The boot entry: its text, and the ways that it may change.
import ./slots { Slot }

// There's a fallback from a switch until the new slot has booted.
pub data Entry { next: Slot, fallback: Slot? = none } where fallback != next

// What the boot loader reads, as README.md gives it.
pub spec fn spelling(entry: Entry) -> [u8] {
  first_line = "next=".bytes + entry.next + ['\n']
  fallback = entry.fallback else return first_line
  first_line + "fallback=" + fallback + ['\n']
}

pub fn Entry.file_text(self) -> Text {
  claim result == spelling(self)

  if @fallback is some(fallback) { "next={@next}\nfallback={fallback}\n" } else { "next={@next}\n" }
}

// Accepts only what `file_text` writes, so that a rewrite can't drop part of someone else's file.
pub fn parse(text: Str) -> Entry? {
  claim if result is some(found) { text == spelling(found) }
  claim every entry: Entry {
    if text == spelling(entry) { result == entry }
  }

  (first, rest) = (try text.strip_suffix("\n")).cut('\n')
  next = try Slot.of(try first.strip_prefix("next="))
  second = rest else return Entry { next }
  fallback = try Slot.of(try second.strip_prefix("fallback="))
  if fallback == next { none } else { Entry { next, fallback } }
}

pub proof fn reads_back(entry: Entry) { claim parse(entry.file_text()) == entry }

pub type Move = switch(Slot) | booted(Slot) | rollback

pub type Refusal = not_booted_yet(Slot) | not_next(Slot) | no_fallback

Refusal is Shown {
  fn text(self) -> LogLine {
    match self {
      :not_booted_yet(slot) => "slot {slot} hasn't booted yet, so boot it or roll back first"
      :not_next(slot) => "the entry doesn't name slot {slot} as the next boot"
      :no_fallback => "there's no fallback to roll back to"
    }
  }
}

// Returns what the entry becomes. `current` is none before the first switch.
pub fn after(current: Entry?, move: Move) -> Entry {
  claim succeeds == match move {
    :switch(slot) => current?.fallback is none or current?.next == slot
    :booted(slot) => current?.next == slot
    :rollback => current?.fallback is not none
  }

  claim if succeeds {
    match move {
      :switch(slot) => result.next == slot
        and result.fallback == if current?.next == slot { current?.fallback } else { current?.next }
      :booted(slot) => result == Entry { next: slot }
      :rollback => result.next == current?.fallback and result.fallback is none
    }
  }

  // The entry never forgets the slot that's known to work, until told that another has booted.
  claim if succeeds and current is some(was) and move != :booted(was.next) {
    (result.fallback else result.next) == (was.fallback else was.next)
  }

  match move {
    :switch(slot) => {
      was = current else return Entry { next: slot }
      if was.next == slot { return was }
      if was.fallback is not none { fail Refusal.not_booted_yet(was.next) }
      Entry { next: slot, fallback: was.next }
    }
    :booted(slot) => {
      if current?.next != slot { fail Refusal.not_next(slot) }
      Entry { next: slot }
    }
    :rollback => Entry { next: current?.fallback else fail Refusal.no_fallback }
  }
}
