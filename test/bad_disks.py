#!/usr/bin/env python3
"""Tries the built $PROGRAM on bad disks, which strace fakes. It runs in an empty folder."""
import os
import re
import shutil
import signal
import subprocess
from pathlib import Path

from harness import ON_A, Program, entry, log, wait_until, write

OLD_LINUX = ["setarch", os.uname().machine, "--uname-2.6"]
SYNCS_AND_RENAMES = "fsync,fdatasync,rename,renameat,renameat2"
program = Program()
trace = Path("trace")


def strace(*options):
    """With -D, the watcher stays this script's child, and strace ends with it."""
    return ["strace", "-D", "-f", "-y", "-o", str(trace), *options]


def failing(calls, error, *paths):
    only = [word for path in paths for word in ("-P", os.path.abspath(f"boot/{path}"))]
    return strace("-e", f"inject={calls}:error={error}", *only)


def tracer():
    status = Path(f"/proc/{program.watcher.pid}/status").read_text()
    return int(re.search(r"TracerPid:\s*(\d+)", status)[1])


def begin_faults(faults):
    """Attaches strace to the running watcher, for faults that would have stopped its start."""
    report = Path("attached")
    with report.open("w") as file:
        subprocess.Popen([word for word in faults if word != "-D"] + [f"-p{program.watcher.pid}"],
                         stderr=file)
    wait_until(lambda: "attached" in report.read_text())


def end_faults():
    assert tracer() > 0
    os.kill(tracer(), signal.SIGKILL)
    wait_until(lambda: tracer() == 0)


def run_and_list_syncs(command):
    """Returns the output, and the paths below slots/ that were synced before any new entry."""
    since = len(trace.read_text())
    output, _ = program.run(command)
    before_entry = re.split(r'rename.*"entry"', trace.read_text()[since:])[0]
    return output, set(re.findall(r"sync\(\d+<.*/boot/slots/(.*)>", before_entry))


def begin():
    """Slots a and b each hold a kernel and are sealed, c is empty, and the entry names a."""
    program.stop_watcher()
    shutil.rmtree("boot", ignore_errors=True)
    program.begin_on_a()
    write("b/kernel", "kernel b")
    program.run("seal b")


def every_mode_is_synced_on_an_old_linux():
    for name in ["shadow", "init", "priv/f"]:
        write(f"b/{name}", name)
    modes = {"shadow": 0o000, "init": 0o4111, "priv": 0o311}
    for name, mode in modes.items():
        os.chmod(f"boot/slots/b/{name}", mode)

    program.restart_watcher(OLD_LINUX + strace("-e", f"trace={SYNCS_AND_RENAMES}"))
    for command in ["seal b", "switch b"]:
        _, synced = run_and_list_syncs(command)
        assert synced == {"b", "b/kernel", "b/shadow", "b/init", "b/priv", "b/priv/f"}, synced
    assert {name: os.stat(f"boot/slots/b/{name}").st_mode & 0o7777 for name in modes} == modes
    program.run("rollback")

    program.restart_watcher(OLD_LINUX + failing("fsync,fdatasync", "EIO", "slots/b/init"))
    assert "stage the files again" in program.run("switch b", 1)[1] and entry.read_text() == ON_A


def hidden_paths_are_synced_on_an_old_linux():
    for name in [".env", ".config/x"]:
        write(f"b/{name}", name)
    program.restart_watcher(OLD_LINUX + strace("-e", f"trace={SYNCS_AND_RENAMES}"))
    output, synced = run_and_list_syncs("seal b")
    assert output == "sealed b: 4 paths\n"
    assert synced == {"b", "b/kernel", "b/.env", "b/.config", "b/.config/x"}, synced


def a_failed_sync_after_the_rename_fails_the_command():
    begin_faults(failing("fsync,fdatasync", "EIO", "."))
    for command, tries in [("switch b --tries 2", "0/2"), ("attempt", "1/2")]:
        output, problem = program.run(command, 1)
        assert "the entry was rewritten, but may not survive a power cut" in problem
        assert output == "" and entry.read_text().endswith(f"tries={tries}\n")


def an_unreadable_seal_is_ignored_until_it_reads_again():
    os.mkdir("boot/seals/old")
    os.mkfifo("boot/seals/pipe")
    for is_touched in [False, True]:
        program.restart_watcher(failing("read,pread64,preadv2", "EIO", "seals/b"))
        assert re.search('^error: .*slot="b"', log.read_text(), re.MULTILINE), log.read_text()
        assert program.run("attempt") == ("a\n", "")
        if is_touched:
            os.utime("boot/slots/b/kernel")
        status, _ = program.run("status")
        assert status.endswith("a: sealed\nslot b: not sealed\nslot c: not sealed\n")
        program.restart_watcher()
        assert f"slot b: {'void' if is_touched else 'sealed'}\n" in program.run("status")[0]
    program.run("switch b", 1)


def the_fallback_is_named_while_the_entry_cannot_be_written():
    program.run("switch b --tries 2")
    warning = "bootslots: warning: the entry can't be written, so starting a\n"
    for fault in [
        failing("write,pwrite64", "ENOSPC", "entry.new"),
        failing("fsync,fdatasync", "ENOSPC", "entry.new"),
        strace("-e", "inject=rename,renameat,renameat2:error=ENOSPC"),
    ]:
        program.restart_watcher(fault)
        assert program.run("attempt") == ("a\n", warning), fault
        assert entry.read_text().endswith("tries=0/2\n") and not os.path.exists("boot/entry.new")
        program.run("rollback", 1)
    program.restart_watcher()
    assert program.run("attempt") == ("b\n", "") and entry.read_text().endswith("tries=1/2\n")


def a_slot_with_an_unreadable_folder_is_left():
    write("b/lib/m", "module b")
    program.run("seal b")
    for commands, warning in [
        ([], ""),
        (["seal b", "switch b --tries 2"], "slot b can't be trusted, so going back to a"),
    ]:
        program.restart_watcher()
        for command in commands:
            program.run(command)
        program.restart_watcher(failing("getdents64", "EIO", "slots/b/lib"))
        assert program.run("attempt") == ("a\n", warning and f"bootslots: warning: {warning}\n")
        assert entry.read_text() == ON_A and "slot b: void\n" in program.run("status")[0]
        assert "b/lib" in log.read_text()


def a_check_takes_up_a_folder_that_reads_again():
    write("b/lib/m", "module b")
    program.run("seal b")
    program.restart_watcher(failing("getdents64", "EIO", "slots/b/lib"))
    assert "b/lib" in program.run("check b", 1)[1]
    assert "slot b: sealed, awaiting a rescan\n" in program.output("status")
    end_faults()
    assert program.output("check b") == "b matches its seal\n"
    assert "slot b: sealed\n" in program.output("status")


def unreadable_folders_elsewhere_do_no_harm():
    def add_folders():
        os.mkdir("boot/slots/lost+found")
        write("c/lib/m", "module c")

    for is_running in [False, True]:
        begin()
        if not is_running:
            add_folders()
        program.restart_watcher(failing("getdents64", "EIO", "slots/lost+found", "slots/c/lib"))
        if is_running:
            add_folders()
        assert program.run("attempt") == ("a\n", "")
        program.run("seal c", 1)
        program.run("switch b")
        write("b/kernel", "tampered")
        assert "slot b: void\n  changed kernel\n" in program.run("status")[0]
        assert "c/lib" in log.read_text() and "lost+found" not in log.read_text()

        end_faults()
        program.run("seal c")
        write("c/lib/m", "tampered")
        assert program.run("status")[0].endswith("slot c: void\n  changed lib/m\n")


if os.geteuid() != 0 or subprocess.run("setarch --uname-2.6 strace true", shell=True,
                                       capture_output=True).returncode != 0:
    Path(os.environ["SKIP_FILE"]).write_text("it needs root, setarch and strace")
    raise SystemExit

with program:
    for case in [
        every_mode_is_synced_on_an_old_linux,
        hidden_paths_are_synced_on_an_old_linux,
        a_failed_sync_after_the_rename_fails_the_command,
        an_unreadable_seal_is_ignored_until_it_reads_again,
        the_fallback_is_named_while_the_entry_cannot_be_written,
        a_slot_with_an_unreadable_folder_is_left,
        a_check_takes_up_a_folder_that_reads_again,
        unreadable_folders_elsewhere_do_no_harm,
    ]:
        begin()
        case()
