// What a seal records, and what voids it.
import file_details
import io
import system
import server/scenarios { CommandResult, becomes_true, read_file, write_file }
import ../main {
  awaiting, b_and_c_unsealed, naming, on_a, on_a_status, refusal, restart, run, run_all, running_a,
  set_denied, start_watcher, status_of, while_stopped,
}

with scenarios

// Touches

test "a touch is reported without being asked for, and the entry stays" {
  running_a(watcher => {
    write_file("boot/slots/b/lib/module", "changed")
    expect becomes_true(1s, () => watcher.stderr().ends_with("""
      warn: seal voided slot="b"
      warn: changed after sealing slot="b" path="lib/module"

      """))
    expect run("switch b") == refusal("the seal of slot b is void", "changed lib/module\n")
    expect run("check b") == refusal("the seal of slot b is void", "altered lib/module\n")
    expect read_file("boot/entry") == on_a
  })
}

test "a touch just before the watch ends still voids the seal" {
  running_a(watcher => {
    watcher.signal(:stop)
    io.open_to_write("boot/slots/b/kernel").write_at(0, "kernel b")
    io.rename("boot/slots", "boot/elsewhere")
    watcher.signal(:cont)
    expect watcher.wait_for_exit(1m) == 1

    io.rename("boot/elsewhere", "boot/slots")
    _ = start_watcher()
    expect run("switch b") == refusal("the seal of slot b is void")
  })
}

test "a hidden folder is watched, whether it was there at the start or was made later" {
  is_there_at_start = each(true, false)
  running_a(watcher => {
    write_file("boot/slots/b/.config/x", "x")
    run_all(["seal b"])
    if is_there_at_start { _ = restart(watcher) }
    write_file("boot/slots/b/.config/x", "x")
    expect run("status").stdout.contains("slot b: void\n  changed .config/x\n")
  })
}

// Changes while the watcher was down

fn add_shell_and_link_to_b() {
  write_file("boot/slots/b/bin/sh", "shell")
  file_details.make_symlink("kernel", "boot/slots/b/l")
  run_all(["seal b"])
}

test "a mode, an owner or a group that changed while the watcher was down is an alteration" {
  running_a(watcher => {
    add_shell_and_link_to_b()
    _ = while_stopped(watcher, () => {
      file_details.chmod("boot/slots/b/kernel", 0o4777)
      file_details.chmod("boot/slots/b/bin", 0o700)
      file_details.chown("boot/slots/b/bin/sh", 1234, none)
      file_details.chown("boot/slots/b/l", none, 1234)
    })

    altered = "altered bin\naltered bin/sh\naltered kernel\naltered l\n"
    expect run("check b") == refusal("the seal of slot b is void", altered)
    expect run("switch b")
      == refusal("the seal of slot b is void", altered.replace("altered", "changed"))
    expect read_file("boot/entry") == on_a
  })
}

test "a time that changed while the watcher was down isn't an alteration" {
  running_a(watcher => {
    add_shell_and_link_to_b()
    long_ago = system.FileTime.from_seconds(1, 0)
    _ = while_stopped(watcher, () => {
      for path in ["kernel", "bin"] {
        file_details.set_times("boot/slots/b/{path}", long_ago, long_ago)
      }
    })

    expect run("check b") == CommandResult { stdout: "b matches its seal\n" }
  })
}

// The program saved this of b before seals had modes and owners.
const older_seal = `{"items":{"kernel":{"file":{"size":8,"sha256":`
  + `"a2afa7113d7674bf812fc1f8296ab3d18ce624c784bfb5b80574372dcad97bc3"}},"lib":"folder",`
  + `"lib/module":{"file":{"size":8,"sha256":`
  + `"44d9032ff40ad789b264a6ee0de404f5cd3fd627231d7324ac14c48e5957a0e4"}}}}`

test "an older seal is compared as before, until its slot is sealed again" {
  running_a(first => {
    second = while_stopped(first, () => {
      write_file("boot/seals/b", older_seal)
      file_details.chmod("boot/slots/b/kernel", 0o4777)
    })

    expect run("check b") == CommandResult { stdout: "b matches its seal\n" }
    run_all(["switch b", "booted b", "seal b"])
    expect second.stderr().lines().all(line => line.starts_with("info: "))

    _ = while_stopped(second, () => file_details.chmod("boot/slots/b/kernel", 0o600))
    expect run("check b") == refusal("the seal of slot b is void", "altered kernel\n")
  })
}

test "an older seal still finds other contents" {
  running_a(watcher => {
    _ = while_stopped(watcher, () => {
      write_file("boot/seals/b", older_seal)
      write_file("boot/slots/b/kernel", "tampered")
    })

    expect run("check b") == refusal("the seal of slot b is void", "altered kernel\n")
  })
}

// Failing disks

test "whatever fails during a seal, the slot ends up sealed as it is or not at all" {
  set_time_limit(120s)
  running_a(watcher => {
    write_file("boot/slots/b/kernel", "restaged")
    result = simulate(() => run("seal b"))
    watcher.signal(:kill)
    scenarios.power_loss()

    _ = start_watcher()
    checked = run("check b")
    expect checked == CommandResult { stdout: "b matches its seal\n" }
      or (result.exit_code != 0 and checked.stderr.contains("is void"))
    expect read_file("boot/entry") == on_a
  })
}

test "a seal that can't be read is ignored, and counts again later unless its slot was touched" {
  is_touched = each(false, true)
  running_a(first => {
    second = while_stopped(first, () => {
      set_denied(["boot/seals/b"])
      io.make_folders("boot/seals/old")
    })

    expect second.stderr().contains(`error: ignoring a seal that can't be read slot="b"`)
    expect run("attempt") == naming("a")
    long_ago = system.FileTime.from_seconds(1, 0)
    if is_touched {
      file_details.set_times("boot/slots/b/kernel", long_ago, long_ago)
    }

    set_denied([])
    expect run("status") == CommandResult { stdout: on_a_status + b_and_c_unsealed }
    _ = restart(second)
    expect status_of("b") == if is_touched { "void" } else { "sealed" }
    expect run("switch b").exit_code == if is_touched { 1 } else { 0 }
  })
}

test "a check fails while a folder can't be listed, and passes as soon as it can" {
  running_a(watcher => {
    _ = while_stopped(watcher, () => set_denied(["boot/slots/b/lib"]))
    expect run("check b") == refusal(`"boot/slots/b/lib": access is denied`)
    expect status_of("b") == awaiting

    set_denied([])
    expect run("check b") == CommandResult { stdout: "b matches its seal\n" }
    expect status_of("b") == "sealed"
  })
}
