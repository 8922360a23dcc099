// These tests run the real main on a simulated machine, as a watcher and as its clients.
import file_details
import io
import net
import sim
import sockets { Credentials, Sockets }
import tasks
import unix { FileControl, FileInfo, Process }
import server/scenarios {
  CommandResult, HostProcess, becomes_true, read_file, run_command, start_command, write_file,
}

with scenarios

// Running the watcher and its commands

// Runs a scene on a machine that has just those files, and no watcher yet.
pub fn with_files(files: [(Str, [u8])], scene: fn()) {
  scenarios.run(main, autostart: false, files: files, () => scene())
}

// Runs a scene in which a and b are sealed, c isn't, and the entry names a.
pub fn running_a(scene: fn(HostProcess)) {
  files: [(Str, [u8])] = [
    ("boot/slots/a/kernel", "kernel a"),
    ("boot/slots/b/kernel", "kernel b"),
    ("boot/slots/b/lib/module", "module b"),
    ("boot/slots/c/kernel", "kernel c"),
  ]
  with_files(files, () => {
    watcher = start_watcher()
    run_all(["seal a", "seal b", "switch a"])
    scene(watcher)
  })
}

pub fn run(command: Str) -> CommandResult { run_command("--boot boot {command}") }

pub fn run_all(commands: [Str]) {
  for command in commands { expect run(command).exit_code == 0 }
}

pub fn start_watcher() -> HostProcess {
  watcher = start_command("--boot boot watch")
  expect becomes_true(1m, () => watcher.stderr().contains("info: watching"))
  watcher
}

pub fn kill(watcher: HostProcess) {
  watcher.signal(:kill)
  expect watcher.wait_for_exit(1m) is not none
}

pub fn restart(watcher: HostProcess) -> HostProcess {
  kill(watcher)
  start_watcher()
}

// Stops the watcher for as long as `work` takes, and returns the next one.
pub fn while_stopped(watcher: HostProcess, work: fn() fails io.Error) -> HostProcess {
  watcher.signal(:term)
  expect watcher.wait_for_exit(1m) == 143
  work()
  start_watcher()
}

pub const every_command: [Str] = [
  "status", "check b", "seal c", "switch b", "booted b", "rollback", "attempt", "clear c",
]

// The entry, and what commands answer

pub const on_a = "next=a\n"
pub const trying_b = "next=b\nfallback=a\n"

pub fn tried_b(tries: Str) -> Text { "{trying_b}tries={tries}\n" }

pub fn refusal(message: Str, stdout: Str = "") -> CommandResult {
  CommandResult { exit_code: 1, stdout, stderr: "bootslots: {message}\n" }
}

pub const switched_to_b = CommandResult { stdout: "next: b\nfallback: a\n" }
pub const warning_of_a = "bootslots: warning: fallback a can't be trusted\n"

pub fn naming(slot: Str, stderr: Str = "") -> CommandResult {
  CommandResult { stdout: "{slot}\n", stderr }
}

pub fn naming_unwritten(slot: Str) -> CommandResult {
  naming(slot, "bootslots: warning: the entry can't be written, so starting {slot}\n")
}

pub const b_is_out_of_tries = "bootslots: warning: slot b is out of tries, so going back to a\n"
pub const b_is_untrusted = "bootslots: warning: slot b can't be trusted, so going back to a\n"
pub const no_good_slot = "no slot that the entry names can be trusted, so there's none to start"

pub fn status_of(slot: Str) -> Text? {
  run("status").stdout.lines().filter_map(line => line.strip_prefix("slot {slot}: ")).first()
}

pub const awaiting = "sealed, awaiting a rescan"
pub const on_a_status = "next: a\nfallback: (none)\nslot a: sealed\n"
pub const b_and_c_unsealed = "slot b: not sealed\nslot c: not sealed\n"

// The disk

pub fn all_files() -> Map<Text, List<u8>> {
  scenarios.main_host().edit_disk(disk => copy disk.files)
}

pub fn set_denied(paths: [Text]) {
  scenarios.main_host().edit_disk(disk => { disk.denied = copy paths })
}

// A file that's set in this way has no event of its own, and keeps its times.
pub fn set_kernel_unseen(slot: Str, text: Str) {
  path = "boot/slots/{slot}/kernel"
  scenarios.main_host().edit_disk(disk => { disk.files[path] = copy text.bytes })
}

pub type Damage = nothing | touched | changed_unseen | removed | unreadable | never_sealed

pub fn lose_events() { Watch.emit(-1, :events_lost, false, 0, []) }

// Holding a command part way through

// Starts a command, and holds it in its scan of b until the disk's fault is changed.
pub fn start_held(command: Str) -> HostProcess {
  scenarios.set_disk_fault(:stalled("boot/slots/b/lib"))
  client = start_command("--boot boot {command}")
  _ = tasks.sleep(1s)
  client
}

pub fn start_held_switch() -> HostProcess { start_held("switch b") }

// Starts a switch to b, and holds it in its last look before the rename, which has passed the
// kernel. `after_scan` runs before that look begins.
pub fn start_switch_held_late(after_scan: fn() fails io.Error) -> HostProcess {
  scenarios.set_disk_fault(:slow(2s))
  client = start_command("--boot boot switch b")
  expect becomes_true(1m, () => read_file("boot/entry.new") == trying_b)
  after_scan()
  scenarios.set_disk_fault(:stalled("boot/slots/b/lib"))
  _ = tasks.sleep(3s)
  expect read_file("boot/entry") == on_a
  client
}

// Lets the held command go on.
pub fn finish(client: HostProcess) -> CommandResult {
  scenarios.set_disk_fault(:ok)
  exit_code = client.wait_for_exit(1m) else panic("the command is still running")
  CommandResult { exit_code, stdout: client.stdout(), stderr: client.stderr() }
}

test "a second watcher is refused, and leaves the first at work" {
  running_a(_ => {
    expect run("watch") == refusal("another watcher is using boot")
    expect run("status").exit_code == 0
  })
}

// Runs a command that's sent to the watcher of boot/, whatever `folder` is.
fn run_naming(folder: Str, command: Str) -> CommandResult {
  run_command("--boot {folder} --socket boot/control.sock {command}")
}

const other_folder = "this socket's watcher has another boot folder, so nothing was done"

test "a switch that names another folder doesn't switch the watcher's" {
  running_a(_ => {
    write_file("other/slots/b/kernel", "another b")
    expect run_naming("other", "switch b") == refusal(other_folder)
    expect read_file("boot/entry") == on_a and read_file("other/entry") is none
  })
}

test "no command does anything unless --boot is the watcher's folder" {
  folder = each("other", "missing", "missing/boot", "boot/slots", "boot/entry", ".", "astray")
  running_a(_ => {
    write_file("other/slots/b/kernel", "another b")
    file_details.make_symlink("other", "astray")
    expect run("switch b").exit_code == 0
    before = all_files()
    for command in every_command { expect run_naming(folder, command) == refusal(other_folder) }
    expect all_files() == before
    expect run("status").exit_code == 0
  })
}

test "every command accepts the watcher's folder by another path" {
  folder = each("boot/", "./boot/.", "boot/slots/..", "/here/boot", "alias")
  running_a(_ => {
    file_details.make_symlink("boot", "alias")
    for command in every_command {
      write_file("boot/entry", trying_b)
      expect run_naming(folder, command).exit_code == 0
    }
  })
}

test "a bad command line, or no watcher, exits with 2" {
  running_a(watcher => {
    expect run("seal ../a").exit_code == 2
    watcher.signal(:term)
    expect watcher.wait_for_exit(1s) == 143
    result = run("status")
    expect result.exit_code == 2 and result.stderr.contains("can't reach the watcher")
  })
}

fn replace_boot_folder() {
  io.rename("boot", "old")
  write_file("boot/slots/b/kernel", "another b")
  write_file("boot/entry", on_a)
}

test "a switch doesn't succeed in a boot folder that was replaced during its scan" {
  running_a(watcher => {
    client = start_held_switch()
    replace_boot_folder()
    scenarios.set_disk_fault(:ok)
    expect client.wait_for_exit(1m) == 1 and watcher.wait_for_exit(1m) == 1
    expect read_file("old/entry") == on_a
  })
}

test "the next command ends a watcher whose boot folder was replaced, though it names the new one" {
  running_a(watcher => {
    replace_boot_folder()
    expect run_command("--boot boot --socket old/control.sock switch b").exit_code == 1
    expect watcher.wait_for_exit(1m) == 1
    expect read_file("old/entry") == on_a and read_file("boot/entry") == on_a
  })
}

test "a client that stalls or talks nonsense doesn't stop the watcher" {
  running_a(watcher => {
    client = net.connect_at("boot/control.sock")
    bad_slot = `{"folder":null,"request":{"seal":"../a"}}` + "\n"
    client.add(each("", "nonsense\n", bad_slot, "x".repeat(2000)))
    expect run("switch b").exit_code == 0
    expect watcher.stderr().contains("warn: dropped a client")
  })
}

test "another user can't switch" {
  running_a(_ => {
    stranger = Credentials { process: 1, user: 1234, group: 1234 }
    Sockets.peer_credentials.answer_next(each(:known(stranger), :unknown))
    expect run("switch b").exit_code == 2
    expect read_file("boot/entry") == on_a
  })
}

test "a watcher that isn't root's obeys root and its own user, and nobody for their group" {
  running_a(_ => {
    (user, exit_code) = each((0, 0), (1000, 0), (1234, 2))
    Process.user.answer_next(1000)
    Sockets.peer_credentials.answer_next(:known(Credentials { process: 1, user, group: 0 }))
    expect run("switch b").exit_code == exit_code
    expect read_file("boot/entry") == if exit_code == 0 { trying_b } else { on_a }
  })
}

test "an attempt waits for a watcher that's started after it" {
  has_old_socket = each(true, false)
  running_a(watcher => {
    run_all(["switch b --tries 3"])
    kill(watcher)
    if not has_old_socket { io.remove("boot/control.sock") }
    client = start_command("--boot boot attempt")
    _ = tasks.sleep(2s)
    _ = start_watcher()
    expect finish(client) == naming("b") and read_file("boot/entry") == tried_b("1/3")
  })
}

test "however late within 30 seconds the watcher starts, and however slowly, one try is used" {
  delay = each(0s, 1s, 29900ms)
  slow_path = each("boot/slots/b/lib", "boot/seals/a", "boot/entry")
  running_a(watcher => {
    run_all(["switch b --tries 3"])
    kill(watcher)
    scenarios.set_disk_fault(:stalled(slow_path))
    client = start_command("--boot boot attempt")
    _ = tasks.sleep(delay)
    _ = start_command("--boot boot watch")
    _ = tasks.sleep(2m)
    expect finish(client) == naming("b") and read_file("boot/entry") == tried_b("1/3")
  })
}

test "with no watcher, an attempt exits with 2 after 30 seconds, and other commands at once" {
  running_a(watcher => {
    kill(watcher)
    for command in every_command {
      started = Clock.monotonic()
      result = run(command)
      expect result.exit_code == 2 and result.stderr.contains("can't reach the watcher")
      expect (Clock.monotonic() - started).seconds() == if command == "attempt" { 30 } else { 0 }
    }
  })
}

test "an attempt whose watcher dies doesn't ask the next one" {
  running_a(watcher => {
    run_all(["switch b --tries 3"])
    client = start_held("attempt")
    kill(watcher)
    scenarios.set_disk_fault(:ok)
    _ = start_watcher()
    result = finish(client)
    expect result.exit_code == 2 and result.stderr.contains("the watcher didn't answer")
    expect read_file("boot/entry") == tried_b("0/3")
  })
}

test "a folder on another disk isn't the watcher's, though it has the same inode number" {
  running_a(_ => {
    own = file_details.metadata("boot", follow: true) else panic("the folder is there")
    FileInfo.stat.answer_next(:ok(unix.Metadata { ..own, device: own.device + 1 }))
    expect run("switch b") == refusal(other_folder)
    expect read_file("boot/entry") == on_a
  })
}
