#!/usr/bin/env python3
"""Tries the built program, $PROGRAM, on what a fake disk can't show. It runs in an empty folder."""
import hashlib
import json
import mmap
import os
import random
import shutil
import subprocess
import threading
import time
from pathlib import Path

from harness import (
    COMMAND_SECONDS, ON_A, TRYING_B, WAIT_SECONDS, Program, entry, finish, log, stage_large_slot,
    wait_until,
)

program = Program("--socket", "socket")
kernel = Path("boot/slots/b/kernel")


def wait_for_log(text, since):
    wait_until(lambda: text in log.read_text()[since:])


def log_size():
    return len(log.read_text())


def reseal_b():
    kernel.write_text("kernel b")
    program.output("seal b")


def a_write_is_reported_at_once():
    reseal_b()
    since = log_size()
    kernel.write_text("kernel b")
    wait_for_log('changed after sealing slot="b" path="kernel"', since)
    assert program.output("switch b", 1) == "changed kernel\n"


def a_write_through_a_hard_link_is_found():
    os.link(kernel, "link")
    reseal_b()
    before = kernel.stat()
    Path("link").write_text("KERNEL b")
    os.utime("link", ns=(before.st_atime_ns, before.st_mtime_ns))
    assert program.output("switch b", 1) == "changed kernel\n"
    os.remove("link")


def a_write_through_a_mapping_is_found():
    reseal_b()
    with kernel.open("r+b") as file, mmap.mmap(file.fileno(), 0) as mapping:
        mapping[0:1] = b"K"
        assert program.output("switch b", 1) == "changed kernel\n"


def a_write_in_an_overflowed_queue_is_found():
    reseal_b()
    since = log_size()
    with program.watcher_paused():
        with open("boot/slots/c/x", "wb", 0) as x, open("boot/slots/c/y", "wb", 0) as y:
            # Linux would merge a run of writes to one file into one event.
            for _ in range(int(Path("/proc/sys/fs/inotify/max_queued_events").read_text())):
                x.write(b".")
                y.write(b".")
        kernel.write_text("KERNEL b")
    assert program.output("switch b", 1) == "changed kernel\n"
    wait_for_log("change events were lost", since)
    wait_for_log('rescan complete slots="a,b"', since)


def a_change_while_the_watcher_is_down_is_found():
    image, hidden = Path("boot/slots/b/image"), Path("boot/slots/b/.hidden")
    image.write_bytes(bytes(5_000_000))
    reseal_b()
    program.stop_watcher()
    image.write_bytes(bytes(4_999_999) + b"x")
    hidden.touch()
    kernel.chmod(0o4777)
    program.restart_watcher()
    assert program.output("switch b", 1) == "changed .hidden\nchanged image\nchanged kernel\n"
    kernel.chmod(0o644)
    image.unlink()
    hidden.unlink()


def only_the_named_folder_is_switched():
    def switch(folder, cwd="."):
        command = [program.path, "--boot", folder, "--socket", os.path.relpath("socket", cwd)]
        return subprocess.run(command + ["switch", "b"], cwd=cwd, capture_output=True,
                              timeout=COMMAND_SECONDS)

    reseal_b()
    shutil.copytree("boot", "other")
    os.symlink("loop", "loop")
    for folder in ["other", "missing", "loop"]:
        done = switch(folder)
        assert (done.returncode, done.stdout) == (1, b""), done
        assert b"nothing was done" in done.stderr, done
        assert entry.read_text() == Path("other/entry").read_text() == ON_A

    os.symlink("boot", "alias")
    for folder, cwd in [("alias", "."), (".", "boot"), (os.path.abspath("boot"), "other")]:
        assert switch(folder, cwd).returncode == 0, folder
        assert entry.read_text() == TRYING_B
        program.output("rollback")


def item_at(path):
    if path.is_symlink():
        return {"link": os.readlink(path)}
    if path.is_dir():
        return "folder"
    if path.is_fifo():
        return {"special": "pipe"}
    contents = path.read_bytes()
    return {"file": {"size": len(contents), "sha256": hashlib.sha256(contents).hexdigest()}}


def access_at(path):
    found = path.lstat()
    return {"mode": found.st_mode & 0o7777, "user": found.st_uid, "group": found.st_gid}


def a_seal_has_what_python_finds():
    top = Path("boot/slots/d")
    (top / ".config/empty").mkdir(parents=True)
    for size in [0] + [(1 << bits) + extra for bits in range(12, 23) for extra in (-1, 0, 1)]:
        (top / f".config/.{size}").write_bytes(random.Random(size).randbytes(size))
    (top / ' -\n"é').symlink_to("../a")
    (top / "dangling").symlink_to("nowhere")
    os.mkfifo(top / "pipe")
    os.chmod(top / ".config/.0", 0o4750)
    os.chmod(top / ".config/empty", 0o3775)
    if os.geteuid() == 0:
        os.lchown(top / "dangling", 1234, 4_000_000_000)
    program.output("seal d")
    found = [Path(at, name) for at, folders, files in os.walk(top) for name in folders + files]
    items = {str(path.relative_to(top)): item_at(path) for path in found}
    access = {str(path.relative_to(top)): access_at(path) for path in found}
    assert json.loads(Path("boot/seals/d").read_bytes()) == {"items": items, "access": access}
    shutil.rmtree(top)


def a_reader_only_sees_whole_entries():
    reseal_b()
    seen, done = set(), threading.Event()

    def read():
        while not done.is_set():
            seen.add(entry.read_text() if entry.exists() else "missing")

    reader = threading.Thread(target=read)
    reader.start()
    try:
        for _ in range(25):
            program.output("switch b")
            program.output("rollback")
    finally:
        done.set()
        reader.join()
    assert seen == {ON_A, TRYING_B}, seen


def a_large_slot_is_staged_sealed_and_switched_to():
    stage_large_slot("b")
    with open("boot/slots/b/image", "wb") as image:
        image.truncate(1 << 28)
    assert program.output("seal b") == "sealed b: 50,502 paths\n"
    program.output("switch b")
    program.output("rollback")
    os.rename("boot/slots/b/7/7", "boot/slots/b/7/seven")
    assert program.output("check b", 1) == "removed 7/7\nadded 7/seven\n"


def start_switch_and_wait_for_draft():
    """The last look at the slot begins once the new copy of the entry has been written."""
    client = program.start("switch b")
    while not os.path.exists("boot/entry.new") and client.poll() is None:
        time.sleep(0.001)
    return client


def a_new_folder_in_another_slot_does_not_stop_the_switch():
    reseal_b()
    client = start_switch_and_wait_for_draft()
    os.mkdir("boot/slots/c/new")
    assert finish(client)[0] == 0 and entry.read_text() == TRYING_B
    program.output("rollback")


def a_late_write_through_a_hard_link_fails_the_switch():
    os.link("boot/slots/b/0/0", "link")
    reseal_b()
    program.output("switch b")
    program.output("rollback")
    for delay in [0, 0.05, 0.2]:
        reseal_b()
        client = start_switch_and_wait_for_draft()
        time.sleep(delay)
        with program.watcher_paused():
            is_in_time = entry.read_text() == ON_A
            if is_in_time:
                Path("link").write_text(f"written after {delay}")
        result = finish(client)
        expected = (1, "changed 0/0\n") if is_in_time else (0, "next: b\nfallback: a\n")
        assert result == expected, (delay, result)
        assert ("slot b: void" in program.output("status")) == is_in_time, delay
        if entry.read_text() == TRYING_B:
            program.output("rollback")
    os.remove("link")


with program:
    program.begin_on_a()
    for case in [
        a_write_is_reported_at_once,
        a_write_through_a_hard_link_is_found,
        a_write_through_a_mapping_is_found,
        a_write_in_an_overflowed_queue_is_found,
        a_change_while_the_watcher_is_down_is_found,
        only_the_named_folder_is_switched,
        a_seal_has_what_python_finds,
        a_reader_only_sees_whole_entries,
        a_large_slot_is_staged_sealed_and_switched_to,
        a_new_folder_in_another_slot_does_not_stop_the_switch,
        a_late_write_through_a_hard_link_fails_the_switch,
    ]:
        case()
        assert entry.read_text() == ON_A, case.__name__

    os.rename("boot/slots", "elsewhere")
    assert program.watcher.wait(WAIT_SECONDS) == 1, "the watcher has to stop once it can't watch"
