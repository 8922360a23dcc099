// What an attempt does when something can't be read or written, or changes meanwhile.
import io
import server/scenarios { CommandResult, becomes_true, read_file, start_command, write_file }
import ../main {
  awaiting, b_is_out_of_tries, b_is_untrusted, finish, lose_events, naming, naming_unwritten,
  no_good_slot, on_a, refusal, run, run_all, running_a, set_denied, set_kernel_unseen, start_held,
  start_watcher, status_of, switched_to_b, tried_b, trying_b, warning_of_a, while_stopped,
}

with scenarios

// Failures part way through

fn attempt_losing_events() -> CommandResult {
  client = start_held("attempt")
  lose_events()
  finish(client)
}

test "an attempt fails if events are lost meanwhile, and can be run again" {
  before = each(trying_b, tried_b("0/3"), tried_b("3/3"))
  running_a(_ => {
    write_file("boot/entry", before)
    expect attempt_losing_events() == refusal("change events were lost meanwhile, so try again")
    expect read_file("boot/entry") == before and status_of("b") == "sealed"
    expect run("attempt").exit_code == 0
  })
}

test "an attempt that fails after counting a try prints nothing, warns, and keeps it counted" {
  running_a(_ => {
    run_all(["switch b --tries 3"])
    io.remove_tree("boot/slots/a")
    scenarios.set_disk_fault(:slow(2s))
    client = start_command("--boot boot attempt")
    expect becomes_true(5m, () => read_file("boot/entry") == tried_b("1/3"))
    set_kernel_unseen("b", "tampered")
    failed = refusal("the entry was rewritten, but the seal of slot b is void")
    expect finish(client) == CommandResult { ..failed, stderr: warning_of_a + failed.stderr }
    expect read_file("boot/entry") == tried_b("1/3")
  })
}

test "whatever fails during an attempt, a try that was named is on the disk" {
  set_time_limit(120s)
  running_a(watcher => {
    run_all(["switch b --tries 1"])
    result = simulate(() => run("attempt"))
    watcher.signal(:kill)
    scenarios.power_loss()
    text = read_file("boot/entry")
    if result.stdout == "b\n" { expect text == tried_b("1/1") }
    if result.stdout == "a\n" {
      // The warning says which it is, unless a fault has lost that too.
      expect (text == on_a and b_is_untrusted.starts_with(result.stderr))
        or (text == tried_b("0/1") and naming_unwritten("a").stderr.starts_with(result.stderr))
    }

    if result.exit_code != 0 { expect result.stdout == "" }
    expect text == tried_b("0/1") or text == tried_b("1/1") or text == on_a
  })
}

// Slots and seals that can't be read

fn set_unreadable(names: [Str]) { set_denied(names.map(slot => "boot/slots/{slot}/kernel")) }

// Runs a scene in which c is sealed too, and those slots couldn't be read since a restart.
fn with_unreadable(names: [Str], commands: [Str], scene: fn()) {
  running_a(watcher => {
    run_all(["seal c"])
    run_all(commands)
    _ = while_stopped(watcher, () => set_unreadable(names))
    scene()
  })
}

test "an attempt voids a next slot that can't be read, and goes back, where a rollback is refused" {
  has_tries_left = each(true, false)
  with_unreadable(
    ["b"],
    ["switch b --tries {if has_tries_left { 3 } else { 1 }}", "attempt"],
    () => {
      expect run("rollback").exit_code == 1 and status_of("b") == awaiting
      expect run("attempt")
        == naming("a", if has_tries_left { b_is_untrusted } else { b_is_out_of_tries })
      expect read_file("boot/entry") == on_a
      expect status_of("b") == if has_tries_left { "void" } else { "void, out of tries" }
    },
  )
}

test "an attempt voids any other slot that can't be read, for good, and goes on" {
  (slot, warning) = each(("c", ""), ("a", warning_of_a))
  (command, text) = each(("switch b --tries 3", tried_b("1/3")), ("switch b", trying_b))
  with_unreadable([slot], [command], () => {
    expect run("attempt") == naming("b", warning) and read_file("boot/entry") == text
    scenarios.power_loss()
    set_unreadable([])
    _ = start_watcher()
    for name in ["a", "b", "c"] {
      expect status_of(name) == if name == slot { "void" } else { "sealed" }
    }
  })
}

test "an attempt with no slot to name voids none" {
  with_unreadable(["a", "b", "c"], ["switch b --tries 3"], () => {
    expect run("attempt") == refusal(no_good_slot) and read_file("boot/entry") == tried_b("0/3")
    for slot in ["a", "b", "c"] { expect status_of(slot) == awaiting }
  })
}

type Obstacle = damaged_entry | open_file | lost_events

test "an attempt that something else holds up doesn't void a slot that can't be read" {
  obstacle = each(Obstacle.all)
  with_unreadable(["c"], ["switch b --tries 3"], () => {
    expect status_of("c") == awaiting
    if obstacle is :damaged_entry { write_file("boot/entry", "next=b") }
    _writer = io.open_to_write(if obstacle is :open_file { "boot/slots/b/kernel" } else { "other" })
    before = read_file("boot/entry")

    result = if obstacle is :lost_events { attempt_losing_events() } else { run("attempt") }
    expect result.exit_code == 1 and result.stdout == "" and read_file("boot/entry") == before

    write_file("boot/entry", on_a)  // There's no status with a damaged one.
    expect ["a", "b", "c"].map(slot => status_of(slot) else "") == ["sealed", "sealed", awaiting]
  })
}

test "an attempt goes back from a slot that has become unreadable, and leaves its seal" {
  running_a(_ => {
    run_all(["switch b --tries 3"])
    set_unreadable(["b"])
    expect run("attempt") == naming("a", b_is_untrusted) and status_of("b") == "sealed"
  })
}

test "going back from a slot that's out of tries doesn't void a seal that couldn't be read" {
  running_a(first => {
    run_all(["switch b --tries 1", "attempt"])
    second = while_stopped(first, () => set_denied(["boot/seals/b"]))
    expect run("attempt") == naming("a", b_is_out_of_tries) and read_file("boot/entry") == on_a

    _ = while_stopped(second, () => set_denied([]))
    expect status_of("b") == "sealed"
    expect run("switch b") == switched_to_b
  })
}

// An entry or a void that can't be written

fn set_disk_full(is_full: Bool) {
  scenarios.main_host().edit_disk(disk => {
    disk.free_bytes = if is_full { 0 } else { 1_000_000 }
  })
}

test "on a full disk an attempt names the fallback, and a later one uses a try" {
  running_a(_ => {
    run_all(["switch b --tries 2"])
    set_disk_full(true)
    for _ in 0..3 { expect run("attempt") == naming_unwritten("a") }
    expect read_file("boot/entry") == tried_b("0/2") and status_of("b") == "sealed"
    expect run("rollback") == refusal(`"boot/entry.new": the disk is full`)

    set_disk_full(false)
    expect run("attempt") == naming("b") and read_file("boot/entry") == tried_b("1/2")
  })
}

test "on a full disk an attempt names the next slot if only that's good, and otherwise none" {
  is_b_good = each(true, false)
  running_a(_ => {
    run_all(["switch b --tries 2"])
    write_file("boot/slots/a/kernel", "tampered")
    if not is_b_good { write_file("boot/slots/b/kernel", "tampered") }
    set_disk_full(true)
    for _ in 0..3 {
      expect run("attempt") == if is_b_good { naming_unwritten("b") } else { refusal(no_good_slot) }
    }

    expect read_file("boot/entry") == tried_b("0/2")
  })
}

test "an attempt that can't go back for a full disk names the fallback, and a later one goes back" {
  is_out_of_tries = each(true, false)
  running_a(_ => {
    run_all([if is_out_of_tries { "switch b --tries 1" } else { "switch b" }, "attempt"])
    if not is_out_of_tries { write_file("boot/slots/b/kernel", "tampered") }
    set_disk_full(true)
    expect run("attempt") == naming_unwritten("a")
    expect read_file("boot/entry") == if is_out_of_tries { tried_b("1/1") } else { trying_b }

    set_disk_full(false)
    expect run("attempt")
      == naming("a", if is_out_of_tries { b_is_out_of_tries } else { b_is_untrusted })
    expect read_file("boot/entry") == on_a
  })
}

test "the entry doesn't go back until the void is saved" {
  running_a(watcher => {
    run_all(["switch b --tries 1", "attempt"])
    write_file("boot/out-of-tries", "in the way")
    expect run("attempt") == naming_unwritten("a")
    expect watcher.stderr().contains(`error: the void couldn't be saved slot="b"`)
    expect read_file("boot/entry") == tried_b("1/1")

    io.remove("boot/out-of-tries")
    expect run("attempt") == naming("a", b_is_out_of_tries)
    expect status_of("b") == "void, out of tries"
  })
}

test "an attempt that can't write its entry still voids a slot that can't be read, and goes on" {
  with_unreadable(["c"], ["switch b --tries 3"], () => {
    write_file("boot/entry.new/file", "in the way")
    expect run("attempt") == naming_unwritten("a") and read_file("boot/entry") == tried_b("0/3")
    expect ["a", "b", "c"].map(slot => status_of(slot) else "") == ["sealed", "sealed", "void"]
  })
}
