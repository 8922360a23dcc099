// These tests run the real main on a simulated machine, as a watcher and as its clients.
import server/scenarios {
  CommandResult, HostProcess, becomes_true, read_file, run_command, start_command, write_file,
}

with scenarios

const on_a = "next=a\n"
const trying_b = "next=b\nfallback=a\n"

fn run(command: Str) -> CommandResult { run_command("--boot boot {command}") }

fn start_watcher() -> HostProcess {
  watcher = start_command("--boot boot watch")
  expect becomes_true(1m, () => watcher.stderr().contains("info: watching"))
  watcher
}

// Runs a scene in which a and b are sealed, c isn't, and the entry names a.
fn running_a(scene: fn(HostProcess)) {
  files: [(Str, [u8])] = [
    ("boot/slots/a/kernel", "kernel a"),
    ("boot/slots/b/kernel", "kernel b"),
    ("boot/slots/b/lib/module", "module b"),
    ("boot/slots/c/kernel", "kernel c"),
  ]
  scenarios.run(main, autostart: false, files: files, () => {
    watcher = start_watcher()
    for command in ["seal a", "seal b", "switch a"] { expect run(command).exit_code == 0 }
    scene(watcher)
  })
}

fn refusal(message: Str, stdout: Str = "") -> CommandResult {
  CommandResult { exit_code: 1, stdout, stderr: "bootslots: {message}\n" }
}

test "an update is switched to, and confirmed after a reboot" {
  running_a(_ => {
    expect run("switch b") == CommandResult { stdout: "next: b\nfallback: a\n" }
    expect run("seal c") == CommandResult { stdout: "sealed c: 1 path\n" }
    expect run("switch c") == refusal(`slot b hasn't booted yet, so boot it or roll back first`)

    scenarios.power_loss()
    expect read_file("boot/entry") == trying_b
    _ = start_watcher()
    expect run("booted a") == refusal("the entry doesn't name slot a as the next boot")
    expect run("booted b") == CommandResult { stdout: "next: b\nfallback: (none)\n" }
    expect run("rollback") == refusal("there's no fallback to roll back to")
    expect read_file("boot/entry") == "next=b\n"
  })
}

test "a touch is reported without being asked for, and the entry stays" {
  running_a(watcher => {
    write_file("boot/slots/b/lib/module", "changed")
    expect becomes_true(1s, () => watcher.stderr().ends_with("""
      warn: seal voided slot="b"
      warn: changed after sealing slot="b" path="lib/module"

      """))
    expect run("switch b") == refusal("the seal of slot b is void", "changed lib/module\n")
    expect run("check b") == refusal("the seal of slot b is void", "altered lib/module\n")
    expect read_file("boot/entry") == on_a
  })
}

test "a second watcher is refused, and leaves the first at work" {
  running_a(_ => {
    expect run("watch") == refusal("another watcher is using boot")
    expect run("status").exit_code == 0
  })
}

test "a bad command line, or no watcher, exits with 2" {
  running_a(watcher => {
    expect run("seal ../a").exit_code == 2
    watcher.signal(:term)
    expect watcher.wait_for_exit(1s) == 143
    result = run("status")
    expect result.exit_code == 2 and result.stderr.contains("can't reach the watcher")
  })
}
