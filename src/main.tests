// What the tests in end_to_end/ share. They run the real main on a simulated machine, as a watcher
// and as its clients.
import io
import tasks
import server/scenarios {
  CommandResult, HostProcess, becomes_true, read_file, run_command, start_command,
}

with scenarios

// Running the watcher and its commands

// Runs a scene on a machine that has just those files, and no watcher yet.
pub fn with_files(files: [(Str, [u8])], scene: fn()) {
  scenarios.run(main, autostart: false, files: files, () => scene())
}

// Runs a scene in which a and b are sealed, c isn't, and the entry names a.
pub fn running_a(scene: fn(HostProcess)) {
  files: [(Str, [u8])] = [
    ("boot/slots/a/kernel", "kernel a"),
    ("boot/slots/b/kernel", "kernel b"),
    ("boot/slots/b/lib/module", "module b"),
    ("boot/slots/c/kernel", "kernel c"),
  ]
  with_files(files, () => {
    watcher = start_watcher()
    run_all(["seal a", "seal b", "switch a"])
    scene(watcher)
  })
}

pub fn run(command: Str) -> CommandResult { run_command("--boot boot {command}") }

pub fn run_all(commands: [Str]) {
  for command in commands { expect run(command).exit_code == 0 }
}

pub fn start_watcher() -> HostProcess {
  watcher = start_command("--boot boot watch")
  expect becomes_true(1m, () => watcher.stderr().contains("info: watching"))
  watcher
}

pub fn kill(watcher: HostProcess) {
  watcher.signal(:kill)
  expect watcher.wait_for_exit(1m) is not none
}

pub fn restart(watcher: HostProcess) -> HostProcess {
  kill(watcher)
  start_watcher()
}

// Stops the watcher for as long as `work` takes, and returns the next one.
pub fn while_stopped(watcher: HostProcess, work: fn() fails io.Error) -> HostProcess {
  watcher.signal(:term)
  expect watcher.wait_for_exit(1m) == 143
  work()
  start_watcher()
}

pub const every_command: [Str] = [
  "status", "check b", "seal c", "switch b", "booted b", "rollback", "attempt", "clear c",
]

// The entry, and what commands answer

pub const on_a = "next=a\n"
pub const trying_b = "next=b\nfallback=a\n"

pub fn tried_b(tries: Str) -> Text { "{trying_b}tries={tries}\n" }

pub fn refusal(message: Str, stdout: Str = "") -> CommandResult {
  CommandResult { exit_code: 1, stdout, stderr: "bootslots: {message}\n" }
}

pub const switched_to_b = CommandResult { stdout: "next: b\nfallback: a\n" }
pub const warning_of_a = "bootslots: warning: fallback a can't be trusted\n"

pub fn naming(slot: Str, stderr: Str = "") -> CommandResult {
  CommandResult { stdout: "{slot}\n", stderr }
}

pub fn naming_unwritten(slot: Str) -> CommandResult {
  naming(slot, "bootslots: warning: the entry can't be written, so starting {slot}\n")
}

pub const b_is_out_of_tries = "bootslots: warning: slot b is out of tries, so going back to a\n"
pub const b_is_untrusted = "bootslots: warning: slot b can't be trusted, so going back to a\n"
pub const no_good_slot = "no slot that the entry names can be trusted, so there's none to start"

pub fn status_of(slot: Str) -> Text? {
  run("status").stdout.lines().filter_map(line => line.strip_prefix("slot {slot}: ")).first()
}

pub const awaiting = "sealed, awaiting a rescan"
pub const on_a_status = "next: a\nfallback: (none)\nslot a: sealed\n"
pub const b_and_c_unsealed = "slot b: not sealed\nslot c: not sealed\n"

// The disk

pub fn all_files() -> Map<Text, List<u8>> {
  scenarios.main_host().edit_disk(disk => copy disk.files)
}

pub fn set_denied(paths: [Text]) {
  scenarios.main_host().edit_disk(disk => { disk.denied = copy paths })
}

// A file that's set in this way has no event of its own, and keeps its times.
pub fn set_kernel_unseen(slot: Str, text: Str) {
  path = "boot/slots/{slot}/kernel"
  scenarios.main_host().edit_disk(disk => { disk.files[path] = copy text.bytes })
}

pub type Damage = nothing | touched | changed_unseen | removed | unreadable | never_sealed

pub fn lose_events() { Watch.emit(-1, :events_lost, false, 0, []) }

// Holding a command part way through

// Starts a command, and holds it in its scan of b until the disk's fault is changed.
pub fn start_held(command: Str) -> HostProcess {
  scenarios.set_disk_fault(:stalled("boot/slots/b/lib"))
  client = start_command("--boot boot {command}")
  _ = tasks.sleep(1s)
  client
}

pub fn start_held_switch() -> HostProcess { start_held("switch b") }

// Starts a switch to b, and holds it in its last look before the rename, which has passed the
// kernel. `after_scan` runs before that look begins.
pub fn start_switch_held_late(after_scan: fn() fails io.Error) -> HostProcess {
  scenarios.set_disk_fault(:slow(2s))
  client = start_command("--boot boot switch b")
  expect becomes_true(1m, () => read_file("boot/entry.new") == trying_b)
  after_scan()
  scenarios.set_disk_fault(:stalled("boot/slots/b/lib"))
  _ = tasks.sleep(3s)
  expect read_file("boot/entry") == on_a
  client
}

// Lets the held command go on.
pub fn finish(client: HostProcess) -> CommandResult {
  scenarios.set_disk_fault(:ok)
  exit_code = client.wait_for_exit(1m) else panic("the command is still running")
  CommandResult { exit_code, stdout: client.stdout(), stderr: client.stderr() }
}
