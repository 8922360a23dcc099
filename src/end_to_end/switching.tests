// Switching the entry, and warning of a bad fallback.
import io
import tasks
import server/scenarios { CommandResult, read_file, write_file }
import ../main {
  Damage, finish, on_a, refusal, run, run_all, running_a, set_denied, set_kernel_unseen,
  start_switch_held_late, start_watcher, switched_to_b, trying_b, warning_of_a, with_files,
}

with scenarios

// Switching

test "an update is switched to, and confirmed after a reboot" {
  running_a(_ => {
    expect run("switch b") == switched_to_b
    expect run("seal c") == CommandResult { stdout: "sealed c: 1 path\n" }
    expect run("switch c") == refusal(`slot b hasn't booted yet, so boot it or roll back first`)

    scenarios.power_loss()
    expect read_file("boot/entry") == trying_b
    _ = start_watcher()
    expect run("booted a") == refusal("the entry doesn't name slot a as the next boot")
    expect run("booted b") == CommandResult { stdout: "next: b\nfallback: (none)\n" }
    expect run("rollback") == refusal("there's no fallback to roll back to")
    expect read_file("boot/entry") == "next=b\n"
  })
}

test "a slot with the longest name can be sealed and switched to" {
  running_a(_ => {
    name = "x".repeat(255)
    write_file("boot/slots/{name}/kernel", "kernel x")
    for command in ["seal", "switch"] { expect run("{command} {name}").exit_code == 0 }
    expect read_file("boot/entry") == "next={name}\nfallback=a\n"
  })
}

test "whatever fails during a switch, the entry is whole and a retry finishes it" {
  set_time_limit(120s)
  running_a(watcher => {
    result = simulate(() => run("switch b"))
    watcher.signal(:kill)
    scenarios.power_loss()
    text = read_file("boot/entry")
    expect text == trying_b or (text == on_a and result.exit_code != 0)

    _ = start_watcher()
    expect run("switch b").exit_code == 0
    expect read_file("boot/entry") == trying_b
  })
}

test "of two switches at once, one wins and the fallback is kept" {
  running_a(_ => {
    run_all(["seal c"])
    (b, c) = simulate(only: [], () => tasks.all(() => run("switch b"), () => run("switch c")))
    expect (b.exit_code, c.exit_code) is (0, 1) | (1, 0)
    expect read_file("boot/entry")
      == if b.exit_code == 0 { trying_b } else { "next=c\nfallback=a\n" }
  })
}

// The fallback

test "a switch warns that its fallback is gone, and still goes ahead" {
  running_a(_ => {
    io.remove_tree("boot/slots/a")
    for _ in 0..2 {
      expect run("switch b") == CommandResult { ..switched_to_b, stderr: warning_of_a }
    }

    expect run("booted b") == CommandResult { stdout: "next: b\nfallback: (none)\n" }
  })
}

test "a switch from a slot that was never sealed warns the operator and the log" {
  files: [(Str, [u8])] = [
    ("boot/entry", on_a),
    ("boot/slots/a/kernel", "kernel a"),
    ("boot/slots/b/kernel", "kernel b"),
  ]
  with_files(files, () => {
    watcher = start_watcher()
    run_all(["seal b"])
    expect run("switch b") == CommandResult { ..switched_to_b, stderr: warning_of_a }
    expect watcher.stderr().lines().has(`warn: the fallback has no intact seal slot="a"`)
  })
}

test "a switch warns of its fallback exactly when a rollback would be refused" {
  (damage, is_repeat) = (each(Damage.all), each(false, true))
  running_a(_ => {
    // The name is printed as it is, whichever characters it has.
    slot = "2027.01_rc-1"
    write_file("boot/slots/{slot}/kernel", "kernel x")
    if damage is not :never_sealed { run_all(["seal {slot}"]) }
    write_file("boot/entry", if is_repeat { "next=b\nfallback={slot}\n" } else { "next={slot}\n" })
    match damage {
      :nothing | :never_sealed => {}
      :touched => write_file("boot/slots/{slot}/kernel", "kernel x")
      :changed_unseen => set_kernel_unseen(slot, "tampered")
      :removed => io.remove_tree("boot/slots/{slot}")
      :unreadable => set_denied(["boot/slots/{slot}/kernel"])
    }

    warning = "bootslots: warning: fallback {slot} can't be trusted\n"
    expect run("switch b") == CommandResult {
      stdout: "next: b\nfallback: {slot}\n",
      stderr: if damage is :nothing { "" } else { warning },
    }

    expect run("rollback").exit_code == if damage is :nothing { 0 } else { 1 }
  })
}

test "a switch warns of a fallback that's touched after it was scanned" {
  running_a(_ => {
    client = start_switch_held_late(() => {})
    io.open_to_write("boot/slots/a/kernel", durable: false).write_at(0, "tampered")
    expect finish(client) == CommandResult { ..switched_to_b, stderr: warning_of_a }
  })
}

test "a switch that fails warns of its fallback only if it has rewritten the entry" {
  running_a(_ => {
    io.remove_tree("boot/slots/a")
    expect run("switch c") == refusal("slot c isn't sealed")

    client = start_switch_held_late(() => {})
    set_kernel_unseen("b", "tampered")
    failed = refusal("the entry was rewritten, but the seal of slot b is void", "changed kernel\n")
    expect finish(client) == CommandResult { ..failed, stderr: warning_of_a + failed.stderr }
  })
}
