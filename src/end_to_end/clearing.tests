// Clearing a slot.
import file_details
import io
import tasks
import unix { FileControl }
import server/scenarios { CommandResult, HostProcess, read_file, write_file }
import ../main {
  Damage, all_files, awaiting, b_and_c_unsealed, on_a, on_a_status, refusal, restart, run, run_all,
  running_a, start_watcher, status_of, switched_to_b, trying_b, while_stopped,
}

with scenarios

fn cleared(line: Str) -> CommandResult { CommandResult { stdout: "cleared {line}\n" } }

// Expects those lines below slot a's in the status, and the same after a restart.
fn expect_lasting_status(watcher: HostProcess, lines: Str) {
  expect run("status") == CommandResult { stdout: on_a_status + lines }
  _ = restart(watcher)
  expect run("status") == CommandResult { stdout: on_a_status + lines }
}

// What's cleared

test "a cleared slot is empty and not sealed, and can be staged and sealed as a new one" {
  running_a(watcher => {
    io.rename("boot/slots/b/lib/module", "boot/slots/b/lib/.mod")
    run_all(["seal b"])
    inode = io.stat("boot/entry")?.inode
    expect run("clear b") == cleared("b: 3 paths")
    expect io.list_names("boot/slots/b").is_empty()
    expect read_file("boot/entry") == on_a and io.stat("boot/entry")?.inode == inode
    expect_lasting_status(watcher, b_and_c_unsealed)
    expect watcher.stderr().ends_with("info: cleared slot=\"b\" paths=3\n")

    expect run("switch b") == refusal("slot b isn't sealed")
    expect run("clear b") == cleared("b: 0 paths")
    write_file("boot/slots/b/kernel", "new kernel")
    expect run("seal b") == CommandResult { stdout: "sealed b: 1 path\n" }
    expect run("switch b") == switched_to_b
  })
}

test "a slot that ran out of tries is cleared" {
  running_a(watcher => {
    run_all(["switch b --tries 1", "attempt", "attempt"])
    expect status_of("b") == "void, out of tries"
    expect run("clear b") == cleared("b: 3 paths")
    expect_lasting_status(watcher, b_and_c_unsealed)
  })
}

test "a slot whose folder is gone loses its seal, and a link in its place isn't followed" {
  has_link = each(false, true)
  running_a(watcher => {
    io.remove_tree("boot/slots/b")
    if has_link { file_details.make_symlink("a", "boot/slots/b") }
    expect status_of("b") == "void"
    expect run("clear b") == cleared("b: 0 paths")
    expect io.list_names("boot/slots").has("b") == has_link
    expect_lasting_status(watcher, "slot c: not sealed\n")
    expect run("clear b") == refusal("slot b has neither a folder nor a seal")
  })
}

test "a damaged seal is cleared, even with no folder" {
  running_a(first => {
    _ = while_stopped(first, () => write_file("boot/seals/z", "junk"))
    expect run("clear z") == cleared("z: 0 paths") and read_file("boot/seals/z") is none
  })
}

test "clearing a slot that can't be read lets a switch go ahead" {
  running_a(watcher => {
    run_all(["seal c"])
    _ = while_stopped(watcher, () => file_details.chmod("boot/slots/c/kernel", 0))
    expect run("switch b").exit_code == 1 and status_of("c") == awaiting
    expect run("clear c") == cleared("c: 1 path")
    expect run("switch b") == switched_to_b
  })
}

// What's left alone

test "the next boot and an unknown slot aren't cleared, nor any while the entry is damaged" {
  running_a(_ => {
    before = all_files()
    expect run("clear a") == refusal("slot a is the next boot") and status_of("a") == "sealed"
    expect run("clear z") == refusal("slot z has neither a folder nor a seal")
    expect not io.exists("boot/slots/z")
    expect run("clear ../a").exit_code == 2

    write_file("boot/entry", "junk")
    expect run("clear b") == refusal(`"boot/entry" isn't a valid boot entry`)
    write_file("boot/entry", on_a)
    expect all_files() == before and status_of("b") == "sealed"

    io.remove("boot/entry")
    expect run("clear b") == cleared("b: 3 paths") and read_file("boot/entry") is none
  })
}

test "the fallback isn't cleared until the new slot has booted, whatever its seal" {
  damage = each(Damage.nothing, :touched, :removed)
  running_a(_ => {
    run_all(["switch b"])
    if damage is :touched { write_file("boot/slots/a/kernel", "tampered") }
    if damage is :removed { io.remove_tree("boot/slots/a") }
    expect status_of("a") == if damage is :nothing { "sealed" } else { "void" }
    before = all_files()
    expect run("clear a") == refusal("slot a is the fallback until the new slot has booted")
    expect all_files() == before

    run_all(["booted b"])
    expect run("clear a") == cleared(if damage is :removed { "a: 0 paths" } else { "a: 1 path" })
  })
}

test "clearing a slot leaves alone what its links lead to" {
  running_a(_ => {
    write_file("outside/file", "keep")
    io.remove("boot/slots/c/kernel")
    file_details.make_hard_link("boot/slots/a/kernel", "boot/slots/c/hard")
    file_details.make_symlink("../a", "boot/slots/c/to-a")
    file_details.make_symlink("../../../outside", "boot/slots/c/to-outside")
    expect io.exists("boot/slots/c/to-outside/file") and io.exists("boot/slots/c/to-a/kernel")
    expect run("clear c") == cleared("c: 3 paths")
    expect read_file("outside/file") == "keep"
    expect run("check a") == CommandResult { stdout: "a matches its seal\n" }
  })
}

test "of a clear and a switch at once, one wins, and the entry never names an emptied slot" {
  running_a(_ => {
    (clear, switch) =
      simulate(only: [], () => tasks.all(() => run("clear b"), () => run("switch b")))
    expect (clear, switch) == (cleared("b: 3 paths"), refusal("slot b isn't sealed"))
      or (clear, switch) == (refusal("slot b is the next boot"), switched_to_b)
    expect (read_file("boot/entry"), read_file("boot/slots/b/kernel"))
      == if clear.exit_code == 0 { (on_a, none) } else { (trying_b, some("kernel b")) }
  })
}

// Failures

test "a path that can't be removed is named, the seal is void, and a second run finishes" {
  running_a(watcher => {
    io.remove("boot/slots/b/kernel")  // So nothing at all is removed at first.
    file_details.chmod("boot/slots/b/lib", 0o555)
    run_all(["seal b"])
    expect run("clear b")
      == refusal(`slot b couldn't be cleared: "boot/slots/b/lib/module": access is denied`)
    expect watcher.stderr().contains(`error: the slot couldn't be cleared slot="b"`)
    expect run("switch b") == refusal("the seal of slot b is void")
    expect_lasting_status(watcher, "slot b: void\nslot c: not sealed\n")

    file_details.chmod("boot/slots/b/lib", 0o755)
    expect run("clear b") == cleared("b: 2 paths")
    expect io.list_names("boot/slots/b").is_empty() and status_of("b") == "not sealed"
  })
}

test "a folder whose removal is refused as busy isn't entered, even on the slot's own disk" {
  running_a(_ => {
    io.remove("boot/slots/b/kernel")
    run_all(["seal b"])
    FileControl.remove_in.answer_next(:failed(:busy))  // Linux says this of a bind mount.
    expect run("clear b") == refusal(`slot b couldn't be cleared: "boot/slots/b/lib": it's busy`)
    expect read_file("boot/slots/b/lib/module") == "module b" and status_of("b") == "void"
  })
}

test "whatever fails during a clear, it changes no other file, and a retry finishes it" {
  set_time_limit(120s)
  running_a(watcher => {
    var others = all_files()
    others.retain((path, _) => not path.starts_with("boot/slots/b/") and path != "boot/seals/b")
    result = simulate(() => run("clear b"))
    watcher.signal(:kill)
    scenarios.power_loss()

    _ = start_watcher()
    if result.exit_code != 0 { run_all(["clear b"]) }
    expect all_files() == others and io.list_names("boot/slots/b").is_empty()
    expect run("status").stdout == on_a_status + b_and_c_unsealed
  })
}
