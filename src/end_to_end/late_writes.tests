// A slot that changes while a command is at work on it.
import file_details
import io
import sim
import tasks
import server/scenarios { CommandResult, HostProcess, becomes_true, read_file, write_file }
import ../main {
  b_is_out_of_tries, finish, lose_events, naming, naming_unwritten, on_a, refusal, run, run_all,
  running_a, set_denied, set_kernel_unseen, start_held_switch, start_switch_held_late, status_of,
  switched_to_b, tried_b, trying_b,
}

with scenarios

// A write that the watch reports

type Phase = working | last_look | switched

fn current_phase() -> Phase {
  if read_file("boot/entry") == trying_b { return :switched }
  names = scenarios.main_host().edit_disk(disk => disk.files.keys())
  has_marker = names.any(name => name.starts_with("boot/slots/.marker-"))
  if names.has("boot/entry.new") and has_marker { :last_look } else { :working }
}

fn tamper_with_b(loses_events: Bool) {
  if not loses_events { return write_file("boot/slots/b/kernel", "tampered") }
  set_kernel_unseen("b", "tampered")
  lose_events()
}

// Runs the command, and writes to slot b just before the watcher's nth file operation. Returns the
// result and how far a switch had come by then, or none if there are fewer operations.
fn interrupt(command: Str, n: Int, loses_events: Bool) -> (CommandResult, Phase)? {
  (result, phase) = sim.pause_at_file_operation(
    n,
    1s,
    () => run(command),
    _ => {
      tamper_with_b(loses_events)
      current_phase()
    },
  )
  (result, try phase)
}

test "a write at any point of a seal is either in the seal, or refuses or voids it" {
  set_time_limit(120s)
  loses_events = each(false, true)
  running_a(_ => {
    var n = 0
    loop {
      n += 1
      write_file("boot/slots/b/kernel", "kernel b")
      _ = interrupt("seal b", n, loses_events) else break
      if status_of("b") == "sealed" { expect run("check b").exit_code == 0 }
    }

    expect n > 20
  })
}

// No program can stop a write that comes between its last look and its rename. So this tests that
// every earlier one refuses the switch, that the gap has no slow work, and that a write in it still
// fails the command and voids the seal.
test "a write at any point of a switch refuses it, up to the last look" {
  set_time_limit(120s)
  loses_events = each(false, true)
  running_a(_ => {
    var n = 0, has_looked = false, gap = 0
    loop {
      n += 1
      (result, phase) = interrupt("switch b", n, loses_events) else break
      if phase is :last_look { has_looked = true }
      if has_looked and phase is not :switched { gap += 1 }
      if phase is not :switched { expect result.exit_code == 1 }
      has_switched = result.exit_code == 0 or result.stderr.contains("the entry was rewritten")
      if not has_looked { expect not has_switched }
      expect read_file("boot/entry") == if has_switched { trying_b } else { on_a }
      expect status_of("b") == "void"

      if has_switched { expect run("rollback").exit_code == 0 }
      write_file("boot/slots/b/kernel", "kernel b")
      run_all(["seal b"])
    }

    expect 1 <= gap <= 7
  })
}

// As with a switch's rename, no program can stop a write in the few steps after its last look.
test "a write at any point of an attempt keeps its slot from being named, up to the last look" {
  set_time_limit(120s)
  (slot, before, is_blocked) = each(
    ("b", trying_b, false),
    ("b", tried_b("0/3"), false),
    ("a", tried_b("3/3"), false),
    ("a", tried_b("0/3"), true),
  )

  running_a(_ => {
    if is_blocked { write_file("boot/entry.new/file", "in the way") }
    var n = 0, gap = 0
    loop {
      n += 1
      write_file("boot/entry", before)
      run_all(["seal a", "seal b"])
      (result, wrote) = sim.pause_at_file_operation(
        n,
        1s,
        () => run("attempt"),
        _ => { write_file("boot/slots/{slot}/kernel", n.zero_pad(8)) },
      )

      if wrote is none { break }
      is_named = if is_blocked {
        result == naming_unwritten(slot)
      } else {
        result == naming(slot) or result == naming(slot, b_is_out_of_tries)
      }

      if is_named {
        gap += 1
      } else {
        expect gap == 0 and result.stdout != "{slot}\n"
        expect (result.exit_code == 0) == (result.stdout != "")
      }

      expect status_of(slot) == "void"
    }

    expect n > 20 and gap <= 7
  })
}

// A write that it doesn't report

// A fake disk reports a write under the file's first name, so that's the one that is put outside.
fn link_kernel(slot: Str) {
  io.rename("boot/slots/{slot}/kernel", "link")
  file_details.make_hard_link("link", "boot/slots/{slot}/kernel")
  run_all(["seal {slot}"])
}

// The watch doesn't report this.
fn write_through_link(text: Str) { io.open_to_write("link", durable: false).write_at(0, text) }

// Returns the command's result, and whether `write` ran, which it does before the nth file
// operation unless the entry has been replaced by then.
fn write_before_rename(
  command: Str,
  n: Int,
  write: concurrent fn() fails io.Error,
) -> (CommandResult, Bool) {
  before = read_file("boot/entry")
  (result, has_written) = sim.pause_at_file_operation(
    n,
    1s,
    () => run(command),
    _ => {
      if read_file("boot/entry") != before { return false }
      write() catch e { panic("the write failed: {e}") }
      true
    },
  )
  (result, has_written == true)
}

test "a write through a hard link after the scan refuses the switch, and voids the seal" {
  running_a(_ => {
    link_kernel("b")
    client = start_switch_held_late(() => write_through_link("tampered"))
    expect finish(client) == refusal("the seal of slot b is void", "changed kernel\n")
    expect status_of("b") == "void"
    expect read_file("boot/entry") == on_a
  })
}

test "a write through a hard link behind the last look fails the switch, and the entry stays" {
  running_a(_ => {
    link_kernel("b")
    client = start_switch_held_late(() => {})
    write_through_link("tampered")
    expect finish(client)
      == refusal("the entry was rewritten, but the seal of slot b is void", "changed kernel\n")
    expect status_of("b") == "void"

    scenarios.power_loss()
    expect read_file("boot/entry") == trying_b
  })
}

test "an unreported write at any point before the rename fails the command, and voids the seal" {
  set_time_limit(120s)
  (command, slot, before, after) = each(
    ("switch b", "b", on_a, trying_b),
    ("booted b", "b", trying_b, "next=b\n"),
    ("rollback", "a", trying_b, on_a),
  )

  // A write within one tick of the disk's clock leaves the file's times as they were.
  moves_times = each(true, false)
  running_a(_ => {
    if moves_times { link_kernel(slot) }
    var n = 0
    loop {
      n += 1
      write_file("boot/entry", before)
      run_all(["seal {slot}"])
      text = n.zero_pad(8)  // This is as long as the kernel.
      (result, has_written) = write_before_rename(command, n, () => {
        if moves_times { write_through_link(text) } else { set_kernel_unseen(slot, text) }
      })

      if not has_written {
        expect result.exit_code == 0 and read_file("boot/entry") == after
        break
      }

      is_rewritten = read_file("boot/entry") != before
      preface = if is_rewritten { "the entry was rewritten, but " } else { "" }
      expect result == refusal("{preface}the seal of slot {slot} is void", "changed kernel\n")
      expect read_file("boot/entry") == if is_rewritten { after } else { before }
      expect status_of(slot) == "void"
    }

    expect n > 20
  })
}

// Just after the rename

// Holds a switch that was held late again, while it syncs the entry that it has replaced.
fn hold_after_rename() {
  scenarios.set_disk_fault(:slow(2s))
  expect becomes_true(1m, () => read_file("boot/entry") == trying_b)
}

test "a write that's put back just after the rename fails the switch, and keeps the seal" {
  running_a(_ => {
    link_kernel("b")
    client = start_switch_held_late(() => {})
    write_through_link("tampered")
    hold_after_rename()
    write_through_link("kernel b")
    expect finish(client)
      == refusal("the entry was rewritten, but slot b is still being changed, at kernel")
    expect status_of("b") == "sealed"
    expect run("switch b").exit_code == 0
  })
}

test "a switch fails if events are lost around its rename" {
  running_a(_ => {
    client = start_switch_held_late(() => {})
    hold_after_rename()
    lose_events()
    expect finish(client)
      == refusal("the entry was rewritten, but change events were lost meanwhile, so check slot b")
    expect run("check b") == CommandResult { stdout: "b matches its seal\n" }
  })
}

test "a switch fails if its slot can't be read after the rename" {
  running_a(_ => {
    client = start_switch_held_late(() => {})
    hold_after_rename()
    set_denied(["boot/slots/b/kernel"])
    expect finish(client)
      == refusal(`the entry was rewritten, but slot b can't be checked: "kernel": access is denied`)
  })
}

// While another slot is being staged

test "a write while the watcher is busy with another slot refuses the switch" {
  running_a(_ => {
    run_all(["seal c"])
    client = start_held_switch()
    write_file("boot/slots/c/new/module", "module c")

    // The watcher is slow to save c's void, or to walk its new folder.
    scenarios.set_disk_fault(:stalled(each("boot/voided", "boot/slots/c/new")))
    _ = tasks.sleep(1s)
    had_switched = read_file("boot/entry") == trying_b
    write_file("boot/slots/b/kernel", "tampered")

    preface = if had_switched { "the entry was rewritten, but " } else { "" }
    expect finish(client) == refusal("{preface}the seal of slot b is void", "changed kernel\n")
    expect read_file("boot/entry") == if had_switched { trying_b } else { on_a }
  })
}

// Starts a switch to b, and keeps the watcher at a new folder in c for that long.
fn start_switch_with_c_busy(busy: Duration) -> HostProcess {
  client = start_held_switch()
  io.make_folders("boot/slots/c/new", durable: false)
  scenarios.set_disk_fault(:stalled("boot/slots/c/new"))
  _ = tasks.sleep(busy)
  client
}

test "a switch waits for a lull in the other slots that comes within 10 seconds" {
  running_a(_ => {
    expect finish(start_switch_with_c_busy(each(2s, 9s))) == switched_to_b
    expect read_file("boot/entry") == trying_b
  })
}

test "a switch that finds no lull in the other slots is refused, and can be run again" {
  running_a(_ => {
    client = start_switch_with_c_busy(12s)
    scenarios.set_disk_fault(:ok)
    expect client.wait_for_exit(1m) == 1 and read_file("boot/entry") == on_a
    expect client.stderr() == "bootslots: the slots are too busy, so try again\n"
    expect run("switch b").exit_code == 0
  })
}

type Staging = write | new_folder | moved_folder | many_writes

fn stage_c(staging: Staging) {
  match staging {
    :write => write_file("boot/slots/c/kernel", "restaged")
    :new_folder => write_file("boot/slots/c/new/lib/module", "module c")
    :moved_folder => io.rename("boot/slots/c", "boot/slots/d", durable: false)
    :many_writes => for i in 0..20 { write_file("boot/slots/c/{i}", "module c") }
  }
}

// Returns true if the entry was replaced, though b was written to before the rename.
fn misses_write(staging: Staging, n: Int) -> Bool? {
  var missed: Bool? = none
  running_a(_ => {
    run_all(["seal c"])
    client = start_held_switch()
    stage_c(staging)
    (exit_code, phase) = sim.pause_at_file_operation(
      n,
      1s,
      () => {
        scenarios.set_disk_fault(:ok)
        client.wait_for_exit(1m)
      },
      _ => {
        write_file("boot/slots/b/kernel", "tampered")
        current_phase()
      },
    )
    if phase is some(:working | :last_look) {
      expect exit_code == 1
      missed = read_file("boot/entry") == trying_b
    }
  })

  missed
}

test "whatever is staged in another slot, the gap before the rename is as short" {
  set_time_limit(120s)
  staging = each(Staging.all)
  var n = 1, gap = 0
  while misses_write(staging, n) is some(missed) {
    if missed { gap += 1 }
    n += 1
  }

  expect n > 20
  expect gap <= 7
}
