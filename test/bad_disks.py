#!/usr/bin/env python3
"""Tries the built $PROGRAM on bad disks, which strace fakes. It runs in an empty folder."""
import os
import re
import shutil
import signal
import subprocess
from pathlib import Path

from harness import ON_A, Program, entry, log, wait_until, write

OLD_LINUX = ["setarch", os.uname().machine, "--uname-2.6"]
program = Program()
trace = Path("trace")


def strace(*options):
    """With -D, the watcher stays this script's child, and strace ends with it."""
    return ["strace", "-D", "-f", "-y", "-o", str(trace), *options]


def failing(calls, error, *paths):
    only = [word for path in paths for word in ("-P", os.path.abspath(f"boot/{path}"))]
    return strace("-e", f"inject={calls}:error={error}", *only)


def end_faults():
    def tracer():
        status = Path(f"/proc/{program.watcher.pid}/status").read_text()
        return int(re.search(r"TracerPid:\s*(\d+)", status)[1])

    assert tracer() > 0
    os.kill(tracer(), signal.SIGKILL)
    wait_until(lambda: tracer() == 0)


def begin():
    """Slots a and b each hold a kernel and are sealed, c is empty, and the entry names a."""
    program.stop_watcher()
    shutil.rmtree("boot", ignore_errors=True)
    program.begin_on_a()
    write("b/kernel", "kernel b")
    program.run("seal b")


def every_mode_is_synced_on_an_old_linux():
    for name in ["shadow", "init", "priv/f"]:
        write(f"b/{name}", name)
    modes = {"shadow": 0o000, "init": 0o4111, "priv": 0o311}
    for name, mode in modes.items():
        os.chmod(f"boot/slots/b/{name}", mode)

    calls = "fsync,fdatasync,rename,renameat,renameat2"
    program.restart_watcher(OLD_LINUX + strace("-e", f"trace={calls}"))
    for command in ["seal b", "switch b"]:
        since = len(trace.read_text())
        program.run(command)
        before_entry = re.split(r'rename.*"entry"', trace.read_text()[since:])[0]
        synced = set(re.findall(r"sync\(\d+<.*/boot/slots/(.*)>", before_entry))
        assert synced == {"b", "b/kernel", "b/shadow", "b/init", "b/priv", "b/priv/f"}, synced
    assert {name: os.stat(f"boot/slots/b/{name}").st_mode & 0o7777 for name in modes} == modes
    program.run("rollback")

    program.restart_watcher(OLD_LINUX + failing("fsync,fdatasync", "EIO", "slots/b/init"))
    assert "stage the files again" in program.run("switch b", 1)[1] and entry.read_text() == ON_A


def an_unreadable_seal_is_ignored_until_it_reads_again():
    os.mkdir("boot/seals/old")
    os.mkfifo("boot/seals/pipe")
    for is_touched in [False, True]:
        program.restart_watcher(failing("read,pread64,preadv2", "EIO", "seals/b"))
        assert re.search('^error: .*slot="b"', log.read_text(), re.MULTILINE), log.read_text()
        assert program.run("attempt") == ("a\n", "")
        if is_touched:
            os.utime("boot/slots/b/kernel")
        status, _ = program.run("status")
        assert status.endswith("a: sealed\nslot b: not sealed\nslot c: not sealed\n")
        program.restart_watcher()
        assert f"slot b: {'void' if is_touched else 'sealed'}\n" in program.run("status")[0]
    program.run("switch b", 1)


def the_fallback_is_named_while_the_entry_cannot_be_written():
    program.run("switch b --tries 2")
    warning = "bootslots: warning: the entry can't be written, so starting a\n"
    for fault in [
        failing("write,pwrite64", "ENOSPC", "entry.new"),
        failing("fsync,fdatasync", "ENOSPC", "entry.new"),
        strace("-e", "inject=rename,renameat,renameat2:error=ENOSPC"),
    ]:
        program.restart_watcher(fault)
        assert program.run("attempt") == ("a\n", warning), fault
        assert entry.read_text().endswith("tries=0/2\n") and not os.path.exists("boot/entry.new")
        program.run("rollback", 1)
    program.restart_watcher()
    assert program.run("attempt") == ("b\n", "") and entry.read_text().endswith("tries=1/2\n")


def a_slot_with_an_unreadable_folder_is_left():
    write("b/lib/m", "module b")
    program.run("seal b")
    for commands, warning in [
        ([], ""),
        (["seal b", "switch b --tries 2"], "slot b can't be trusted, so going back to a"),
    ]:
        program.restart_watcher()
        for command in commands:
            program.run(command)
        program.restart_watcher(failing("getdents64", "EIO", "slots/b/lib"))
        assert program.run("attempt") == ("a\n", warning and f"bootslots: warning: {warning}\n")
        assert entry.read_text() == ON_A and "slot b: void\n" in program.run("status")[0]
        assert "b/lib" in log.read_text()


def unreadable_folders_elsewhere_do_no_harm():
    def add_folders():
        os.mkdir("boot/slots/lost+found")
        write("c/lib/m", "module c")

    for is_running in [False, True]:
        begin()
        if not is_running:
            add_folders()
        program.restart_watcher(failing("getdents64", "EIO", "slots/lost+found", "slots/c/lib"))
        if is_running:
            add_folders()
        assert program.run("attempt") == ("a\n", "")
        program.run("seal c", 1)
        program.run("switch b")
        write("b/kernel", "tampered")
        assert "slot b: void\n  changed kernel\n" in program.run("status")[0]
        assert "c/lib" in log.read_text() and "lost+found" not in log.read_text()

        end_faults()
        program.run("seal c")
        write("c/lib/m", "tampered")
        assert program.run("status")[0].endswith("slot c: void\n  changed lib/m\n")


if os.geteuid() != 0 or subprocess.run("setarch --uname-2.6 strace true", shell=True,
                                       capture_output=True).returncode != 0:
    Path(os.environ["SKIP_FILE"]).write_text("it needs root, setarch and strace")
    raise SystemExit

with program:
    for case in [
        every_mode_is_synced_on_an_old_linux,
        an_unreadable_seal_is_ignored_until_it_reads_again,
        the_fallback_is_named_while_the_entry_cannot_be_written,
        a_slot_with_an_unreadable_folder_is_left,
        unreadable_folders_elsewhere_do_no_harm,
    ]:
        begin()
        case()
