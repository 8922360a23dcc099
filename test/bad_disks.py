#!/usr/bin/env python3
"""Tries the built $PROGRAM on bad disks, which strace fakes. It runs in an empty folder."""
import os
import re
import shutil
import signal
import subprocess
import time
from pathlib import Path

COMMAND = [os.environ["PROGRAM"], "--boot", "boot"]
OLD_LINUX = ["setarch", os.uname().machine, "--uname-2.6"]
ON_A = "next=a\n"
entry = Path("boot/entry")
log = Path("log")
trace = Path("trace")
watcher = None


def run(command, code=0):
    done = subprocess.run(COMMAND + command.split(), capture_output=True, text=True, timeout=120)
    assert done.returncode == code, (command, done, log.read_text())
    return done.stdout, done.stderr


def wait_until(is_done):
    deadline = time.monotonic() + 60
    while not is_done():
        assert time.monotonic() < deadline, log.read_text()
        time.sleep(0.01)


def stop_watcher():
    if watcher:
        watcher.kill()
        watcher.wait()


def restart_watcher(prefix=[]):
    global watcher
    stop_watcher()
    with log.open("w") as file:
        watcher = subprocess.Popen(prefix + COMMAND + ["watch"], stderr=file)
    wait_until(lambda: "watching" in log.read_text() or watcher.poll() is not None)
    assert watcher.poll() is None, log.read_text()


def strace(*options):
    """With -D, the watcher stays this script's child, and strace ends with it."""
    return ["strace", "-D", "-f", "-y", "-o", str(trace), *options]


def failing(calls, error, *paths):
    only = [word for path in paths for word in ("-P", os.path.abspath(f"boot/{path}"))]
    return strace("-e", f"inject={calls}:error={error}", *only)


def end_faults():
    def tracer():
        status = Path(f"/proc/{watcher.pid}/status").read_text()
        return int(re.search(r"TracerPid:\s*(\d+)", status)[1])

    assert tracer() > 0
    os.kill(tracer(), signal.SIGKILL)
    wait_until(lambda: tracer() == 0)


def write(path, text):
    path = Path("boot/slots", path)
    path.parent.mkdir(parents=True, exist_ok=True)
    path.write_text(text)


def begin():
    """Slots a and b each hold a kernel and are sealed, c is empty, and the entry names a."""
    stop_watcher()
    shutil.rmtree("boot", ignore_errors=True)
    os.makedirs("boot/slots/c")
    for slot in "ab":
        write(f"{slot}/kernel", f"kernel {slot}")
    restart_watcher()
    for command in ["seal a", "seal b", "switch a"]:
        run(command)


def every_mode_is_synced_on_an_old_linux():
    for name in ["shadow", "init", "priv/f"]:
        write(f"b/{name}", name)
    modes = {"shadow": 0o000, "init": 0o4111, "priv": 0o311}
    for name, mode in modes.items():
        os.chmod(f"boot/slots/b/{name}", mode)

    restart_watcher(OLD_LINUX + strace("-e", "trace=fsync,fdatasync,rename,renameat,renameat2"))
    for command in ["seal b", "switch b"]:
        since = len(trace.read_text())
        run(command)
        before_entry = re.split(r'rename.*"entry"', trace.read_text()[since:])[0]
        synced = set(re.findall(r"sync\(\d+<.*/boot/slots/(.*)>", before_entry))
        assert synced == {"b", "b/kernel", "b/shadow", "b/init", "b/priv", "b/priv/f"}, synced
    assert {name: os.stat(f"boot/slots/b/{name}").st_mode & 0o7777 for name in modes} == modes
    run("rollback")

    restart_watcher(OLD_LINUX + failing("fsync,fdatasync", "EIO", "slots/b/init"))
    assert "stage the files again" in run("switch b", 1)[1] and entry.read_text() == ON_A


def an_unreadable_seal_is_ignored_until_it_reads_again():
    os.mkdir("boot/seals/old")
    os.mkfifo("boot/seals/pipe")
    for is_touched in [False, True]:
        restart_watcher(failing("read,pread64,preadv2", "EIO", "seals/b"))
        assert re.search('^error: .*slot="b"', log.read_text(), re.MULTILINE), log.read_text()
        assert run("attempt") == ("a\n", "")
        if is_touched:
            os.utime("boot/slots/b/kernel")
        assert run("status")[0].endswith("a: sealed\nslot b: not sealed\nslot c: not sealed\n")
        restart_watcher()
        assert f"slot b: {'void' if is_touched else 'sealed'}\n" in run("status")[0]
    run("switch b", 1)


def the_fallback_is_named_while_the_entry_cannot_be_written():
    run("switch b --tries 2")
    warning = "bootslots: warning: the entry can't be written, so starting a\n"
    for fault in [
        failing("write,pwrite64", "ENOSPC", "entry.new"),
        failing("fsync,fdatasync", "ENOSPC", "entry.new"),
        strace("-e", "inject=rename,renameat,renameat2:error=ENOSPC"),
    ]:
        restart_watcher(fault)
        assert run("attempt") == ("a\n", warning), fault
        assert entry.read_text().endswith("tries=0/2\n") and not os.path.exists("boot/entry.new")
        run("rollback", 1)
    restart_watcher()
    assert run("attempt") == ("b\n", "") and entry.read_text().endswith("tries=1/2\n")


def a_slot_with_an_unreadable_folder_is_left():
    write("b/lib/m", "module b")
    run("seal b")
    for commands, warning in [
        ([], ""),
        (["seal b", "switch b --tries 2"], "slot b can't be trusted, so going back to a"),
    ]:
        restart_watcher()
        for command in commands:
            run(command)
        restart_watcher(failing("getdents64", "EIO", "slots/b/lib"))
        assert run("attempt") == ("a\n", warning and f"bootslots: warning: {warning}\n")
        assert entry.read_text() == ON_A and "slot b: void\n" in run("status")[0]
        assert "b/lib" in log.read_text()


def unreadable_folders_elsewhere_do_no_harm():
    def add_folders():
        os.mkdir("boot/slots/lost+found")
        write("c/lib/m", "module c")

    for is_running in [False, True]:
        begin()
        if not is_running:
            add_folders()
        restart_watcher(failing("getdents64", "EIO", "slots/lost+found", "slots/c/lib"))
        if is_running:
            add_folders()
        assert run("attempt") == ("a\n", "")
        run("seal c", 1)
        run("switch b")
        write("b/kernel", "tampered")
        assert "slot b: void\n  changed kernel\n" in run("status")[0]
        assert "c/lib" in log.read_text() and "lost+found" not in log.read_text()

        end_faults()
        run("seal c")
        write("c/lib/m", "tampered")
        assert run("status")[0].endswith("slot c: void\n  changed lib/m\n")


if os.geteuid() != 0 or subprocess.run("setarch --uname-2.6 strace true", shell=True,
                                       capture_output=True).returncode != 0:
    Path(os.environ["SKIP_FILE"]).write_text("it needs root, setarch and strace")
    raise SystemExit

try:
    for case in [
        every_mode_is_synced_on_an_old_linux,
        an_unreadable_seal_is_ignored_until_it_reads_again,
        the_fallback_is_named_while_the_entry_cannot_be_written,
        a_slot_with_an_unreadable_folder_is_left,
        unreadable_folders_elsewhere_do_no_harm,
    ]:
        begin()
        case()
finally:
    stop_watcher()
