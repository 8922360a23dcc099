// The words and levels of all that the keeper logs.
import logging
import ./entry { Entry, Move }

// Seals

pub fn sealed(slot: Str, paths: Int) {
  logging.info("sealed", [("slot", "{slot}"), ("paths", "{paths}")])
}

pub fn old_void_remains(reason: LogLine) {
  logging.warn("the old void seal is still there", [("reason", reason)])
}

pub fn cleared(slot: Str, paths: Int) {
  logging.info("cleared", [("slot", "{slot}"), ("paths", "{paths}")])
}

pub fn not_cleared(slot: Str, reason: LogLine) {
  logging.error("the slot couldn't be cleared", [("slot", "{slot}"), ("reason", reason)])
}

// Voids

pub fn voided(slot: Str) { logging.warn("seal voided", [("slot", "{slot}")]) }

pub fn void_unsaved(slot: Str, reason: LogLine) {
  logging.error("the void couldn't be saved", [("slot", "{slot}"), ("reason", reason)])
}

pub fn changed(slot: Str, path: Str) {
  logging.warn("changed after sealing", [("slot", "{slot}"), ("path", "{path}")])
}

pub fn no_more_changes(slot: Str) {
  logging.warn("only `check` will list any further changes", [("slot", "{slot}")])
}

pub fn giving_up_on(slot: Str) {
  logging.warn("giving up on a slot that can't be read", [("slot", "{slot}")])
}

// Rescans

pub fn events_lost() {
  logging.warn("change events were lost, so switches wait for a rescan")
}

pub fn rescan_complete(slots: [Text]) {
  logging.info("rescan complete", [("slots", "{slots.join(",")}")])
}

pub fn rescan_incomplete(reason: LogLine) {
  logging.error("the rescan is incomplete", [("reason", reason)])
}

pub fn slot_unchecked(slot: Str, reason: LogLine) {
  logging.warn("the slot can't be checked", [("slot", "{slot}"), ("reason", reason)])
}

pub fn fallback_unchecked(slot: Str, reason: LogLine) {
  logging.warn("the fallback can't be checked", [("slot", "{slot}"), ("reason", reason)])
}

// The entry

pub fn moved(move: Move, was: Entry?, now: Entry) {
  message: LogLine = match move {
    _ if was == now => "entry unchanged"
    :switch(_) | :switch_with_limit(_, _) => "entry switched"
    :rollback => "entry rolled back"
    :booted(_) => "boot confirmed"
  }

  logging.info(message, entry_fields(was, now))
}

pub fn attempted(was: Entry, now: Entry) {
  message = describe_attempt(was == now, was.next != now.next, was.is_out_of_tries())
  logging.info(message, entry_fields(was, now))
}

table describe_attempt(is_same_entry: Bool, goes_back: Bool, is_out_of_tries: Bool) -> LogLine {
  true  | _     | _     => "slot chosen"
  false | false | _     => "try used"
  false | true  | true  => "went back from a slot that's out of tries"
  false | true  | false => "went back from a slot that can't be trusted"
}

fn entry_fields(was: Entry?, now: Entry) -> List<(LogLine, LogLine)> {
  var fields: List<(LogLine, LogLine)> = [("next", "{now.next}")]
  if now.fallback is some(fallback) { fields.push(("fallback", "{fallback}")) }
  if now.tries is some(tries) { fields.push(("tries", "{tries.used}/{tries.limit}")) }
  if was?.next is some(previous) and previous != now.next {
    fields.push(("previous", "{previous}"))
  }

  fields
}

pub fn fallback_not_intact(slot: Str) {
  logging.warn("the fallback has no intact seal", [("slot", "{slot}")])
}

pub fn entry_unwritten(reason: LogLine) {
  logging.error("the entry can't be written", [("reason", reason)])
}

pub fn chosen_without_entry(slot: Str) {
  logging.info("slot chosen, with the entry as it was", [("slot", "{slot}")])
}

pub fn entry_unreadable(reason: LogLine) {
  logging.error("the entry can't be read", [("reason", reason)])
}

pub fn entry_names_void(slot: Str) {
  logging.error("the entry still names a slot whose seal is void", [("slot", "{slot}")])
}
