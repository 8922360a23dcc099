// What the operator can ask of the watcher, and the words of its replies.
import json { Json }
import printf
import ./entry { Entry, Move }
import ./keeper { Keeper, SlotStatus }
import ./slots { Slot }

pub type Request = status | seal(Slot) | check(Slot) | move_entry(Move) | attempt | clear(Slot)

// `output` is for standard output, and `warning` for standard error. With a `problem`, the command
// has failed.
pub data Reply { output: Text = "", warning: Text? = none, problem: Text? = none }

pub Request is Json
pub Reply is Json

pub fn answer(edit boot: Keeper, request: Request) -> Reply {
  match request {
    :status => status(edit boot)
    :seal(slot) => count_reply("sealed", slot, boot.seal(slot))
    :clear(slot) => count_reply("cleared", slot, boot.clear(slot))
    :check(slot) => check(edit boot, slot)
    :attempt => attempt(edit boot)
    :move_entry(move) => {
      moved = boot.move_entry(move)
      Reply { output: entry_lines(moved.entry), warning: warning_of(moved.untrusted_fallback) }
    }
  } catch e {
    match e {
      keeper.Refusal(:void(_, paths)) => Reply { output: changed_lines(paths), problem: "{e}" }
      keeper.Rewritten(rewritten) => Reply {
        output: changed_lines(rewritten.changed),
        warning: warning_of(rewritten.untrusted_fallback),
        problem: "{e}",
      }
      else => Reply { problem: "{e}" }
    }
  }
}

fn count_reply(word: Str, slot: Slot, count: Int) -> Reply {
  Reply { output: "{word} {slot}: {count.with_noun("path", "paths")}\n" }
}

fn status(edit boot: Keeper) -> Reply {
  // Catching up needs a write, and the status is still of use on a disk that refuses those.
  var problem: Text? = none
  _ = boot.catch_up() catch e { problem = "this may be out of date: {e}" }

  now = boot.status()
  var output = if now.entry is some(current) { entry_lines(current) } else { "no entry yet\n" }
  for slot in now.slots { output.add(slot_lines(slot)) }
  Reply { output, problem }
}

fn check(edit boot: Keeper, slot: Slot) -> Reply {
  found = boot.check(slot)
  if not found.is_void { return Reply { output: "{slot} matches its seal\n" } }

  lines =
    found.differences.keys().sorted().map(path => path_line(found.differences[path].name, path))
  Reply { output: lines.join(""), problem: "the seal of slot {slot} is void" }
}

// Whatever this prints is taken for the slot to start, so a failure doesn't list the changed paths.
fn attempt(edit boot: Keeper) -> Reply {
  chosen = boot.attempt() catch e {
    untrusted = if e is keeper.Rewritten(rewritten) { rewritten.untrusted_fallback } else { none }
    return Reply { warning: warning_of(untrusted), problem: "{e}" }
  }

  warning: Text? = match chosen.outcome {
    :stayed(untrusted_fallback) => warning_of(untrusted_fallback)
    :went_back(from, is_out_of_tries) => {
      reason = if is_out_of_tries { "is out of tries" } else { "can't be trusted" }
      "slot {from} {reason}, so going back to {chosen.slot}"
    }
    :entry_unwritten => "the entry can't be written, so starting {chosen.slot}"
  }

  Reply { output: "{chosen.slot}\n", warning }
}

fn entry_lines(current: Entry) -> Text {
  lines = "next: {current.next}\nfallback: {current.fallback else "(none)"}\n"
  tries = current.tries else return lines
  "{lines}tries: {tries.used} of {tries.limit} used\n"
}

fn warning_of(untrusted_fallback: Slot?) -> Text? {
  untrusted_fallback.map(slot => "fallback {slot} can't be trusted")
}

fn changed_lines(paths: [Text]) -> Text { paths.map(path => path_line("changed", path)).join("") }

fn slot_lines(slot: SlotStatus) -> Text {
  state = match slot.state {
    none => "not sealed"
    some(:intact) => "sealed"
    some(:unchecked) => "sealed, awaiting a rescan"
    some(:void) if slot.is_out_of_tries => "void, out of tries"
    some(:void) => "void"
  }

  "slot {slot.name}: {state}\n" + slot.changed.map(path => path_line("  changed", path)).join("")
}

// An update chooses its files' names, so one mustn't be able to add a line or steer the terminal.
fn path_line(word: Str, path: Str) -> Text { "{word} {printf.replace_control_chars(path)}\n" }
