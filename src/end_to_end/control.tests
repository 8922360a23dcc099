// How a command reaches the watcher, and which commands it obeys.
import file_details
import io
import net
import sockets { Credentials, Sockets }
import tasks
import unix { FileInfo, Process }
import server/scenarios { CommandResult, read_file, run_command, start_command, write_file }
import ../main {
  all_files, every_command, finish, kill, naming, on_a, refusal, run, run_all, running_a,
  start_held, start_held_switch, start_watcher, tried_b, trying_b,
}

with scenarios

// Finding the watcher

test "a bad command line, or no watcher, exits with 2" {
  running_a(watcher => {
    expect run("seal ../a").exit_code == 2
    watcher.signal(:term)
    expect watcher.wait_for_exit(1s) == 143
    result = run("status")
    expect result.exit_code == 2 and result.stderr.contains("can't reach the watcher")
  })
}

test "a second watcher is refused, and leaves the first at work" {
  running_a(_ => {
    expect run("watch") == refusal("another watcher is using boot")
    expect run("status").exit_code == 0
  })
}

test "an attempt waits for a watcher that's started after it" {
  has_old_socket = each(true, false)
  running_a(watcher => {
    run_all(["switch b --tries 3"])
    kill(watcher)
    if not has_old_socket { io.remove("boot/control.sock") }
    client = start_command("--boot boot attempt")
    _ = tasks.sleep(2s)
    _ = start_watcher()
    expect finish(client) == naming("b") and read_file("boot/entry") == tried_b("1/3")
  })
}

test "however late within 30 seconds the watcher starts, and however slowly, one try is used" {
  delay = each(0s, 1s, 29900ms)
  slow_path = each("boot/slots/b/lib", "boot/seals/a", "boot/entry")
  running_a(watcher => {
    run_all(["switch b --tries 3"])
    kill(watcher)
    scenarios.set_disk_fault(:stalled(slow_path))
    client = start_command("--boot boot attempt")
    _ = tasks.sleep(delay)
    _ = start_command("--boot boot watch")
    _ = tasks.sleep(2m)
    expect finish(client) == naming("b") and read_file("boot/entry") == tried_b("1/3")
  })
}

test "with no watcher, an attempt exits with 2 after 30 seconds, and other commands at once" {
  running_a(watcher => {
    kill(watcher)
    for command in every_command {
      started = Clock.monotonic()
      result = run(command)
      expect result.exit_code == 2 and result.stderr.contains("can't reach the watcher")
      expect (Clock.monotonic() - started).seconds() == if command == "attempt" { 30 } else { 0 }
    }
  })
}

test "an attempt whose watcher dies doesn't ask the next one" {
  running_a(watcher => {
    run_all(["switch b --tries 3"])
    client = start_held("attempt")
    kill(watcher)
    scenarios.set_disk_fault(:ok)
    _ = start_watcher()
    result = finish(client)
    expect result.exit_code == 2 and result.stderr.contains("the watcher didn't answer")
    expect read_file("boot/entry") == tried_b("0/3")
  })
}

// The folder that a command names

const other_folder = "this socket's watcher has another boot folder, so nothing was done"

// Runs a command that's sent to the watcher of boot/, whatever `folder` is.
fn run_naming(folder: Str, command: Str) -> CommandResult {
  run_command("--boot {folder} --socket boot/control.sock {command}")
}

test "a switch that names another folder doesn't switch the watcher's" {
  running_a(_ => {
    write_file("other/slots/b/kernel", "another b")
    expect run_naming("other", "switch b") == refusal(other_folder)
    expect read_file("boot/entry") == on_a and read_file("other/entry") is none
  })
}

test "no command does anything unless --boot is the watcher's folder" {
  folder = each("other", "missing", "missing/boot", "boot/slots", "boot/entry", ".", "astray")
  running_a(_ => {
    write_file("other/slots/b/kernel", "another b")
    file_details.make_symlink("other", "astray")
    expect run("switch b").exit_code == 0
    before = all_files()
    for command in every_command { expect run_naming(folder, command) == refusal(other_folder) }
    expect all_files() == before
    expect run("status").exit_code == 0
  })
}

test "a folder on another disk isn't the watcher's, though it has the same inode number" {
  running_a(_ => {
    own = file_details.metadata("boot", follow: true) else panic("the folder is there")
    FileInfo.stat.answer_next(:ok(unix.Metadata { ..own, device: own.device + 1 }))
    expect run("switch b") == refusal(other_folder)
    expect read_file("boot/entry") == on_a
  })
}

test "every command accepts the watcher's folder by another path" {
  folder = each("boot/", "./boot/.", "boot/slots/..", "/here/boot", "alias")
  running_a(_ => {
    file_details.make_symlink("boot", "alias")
    for command in every_command {
      write_file("boot/entry", trying_b)
      expect run_naming(folder, command).exit_code == 0
    }
  })
}

fn replace_boot_folder() {
  io.rename("boot", "old")
  write_file("boot/slots/b/kernel", "another b")
  write_file("boot/entry", on_a)
}

test "a switch doesn't succeed in a boot folder that was replaced during its scan" {
  running_a(watcher => {
    client = start_held_switch()
    replace_boot_folder()
    scenarios.set_disk_fault(:ok)
    expect client.wait_for_exit(1m) == 1 and watcher.wait_for_exit(1m) == 1
    expect read_file("old/entry") == on_a
  })
}

test "the next command ends a watcher whose boot folder was replaced, though it names the new one" {
  running_a(watcher => {
    replace_boot_folder()
    expect run_command("--boot boot --socket old/control.sock switch b").exit_code == 1
    expect watcher.wait_for_exit(1m) == 1
    expect read_file("old/entry") == on_a and read_file("boot/entry") == on_a
  })
}

// Who may send one

test "a client that stalls or talks nonsense doesn't stop the watcher" {
  running_a(watcher => {
    client = net.connect_at("boot/control.sock")
    bad_slot = `{"folder":null,"request":{"seal":"../a"}}` + "\n"
    client.add(each("", "nonsense\n", bad_slot, "x".repeat(2000)))
    expect run("switch b").exit_code == 0
    expect watcher.stderr().contains("warn: dropped a client")
  })
}

test "another user can't switch" {
  running_a(_ => {
    stranger = Credentials { process: 1, user: 1234, group: 1234 }
    Sockets.peer_credentials.answer_next(each(:known(stranger), :unknown))
    expect run("switch b").exit_code == 2
    expect read_file("boot/entry") == on_a
  })
}

test "a watcher that isn't root's obeys root and its own user, and nobody for their group" {
  running_a(_ => {
    (user, exit_code) = each((0, 0), (1000, 0), (1234, 2))
    Process.user.answer_next(1000)
    Sockets.peer_credentials.answer_next(:known(Credentials { process: 1, user, group: 0 }))
    expect run("switch b").exit_code == exit_code
    expect read_file("boot/entry") == if exit_code == 0 { trying_b } else { on_a }
  })
}
