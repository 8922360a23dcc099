#!/usr/bin/env python3
"""Has the built $PROGRAM clear slots on a real disk. It runs in an empty folder."""
import os
import subprocess
import time
from pathlib import Path

COMMAND = [os.environ["PROGRAM"], "--boot", "boot"]
log = Path("log")


def run(command):
    done = subprocess.run(COMMAND + command.split(), capture_output=True, text=True, timeout=120)
    assert (done.returncode, done.stderr) == (0, ""), (command, done)
    return done.stdout


def links_are_removed_and_not_followed():
    os.mkdir("outside")
    Path("outside/file").write_text("keep")
    os.link("boot/slots/a/kernel", "boot/slots/c/hard")
    os.symlink("../a", "boot/slots/c/to-a")
    os.symlink(os.path.abspath("outside"), "boot/slots/c/to-outside")
    assert run("clear c") == "cleared c: 3 paths\n" and os.listdir("boot/slots/c") == []
    assert Path("outside/file").read_text() == "keep"
    assert run("check a") == "a matches its seal\n"


def odd_names_and_a_path_of_over_4096_bytes_are_removed():
    os.mkfifo(b"boot/slots/c/.\xff\n")
    folder = os.open("boot/slots/c", os.O_RDONLY)
    for _ in range(200):
        os.mkdir("x" * 255, dir_fd=folder)
        folder, parent = os.open("x" * 255, os.O_RDONLY, dir_fd=folder), folder
        os.close(parent)
    os.close(folder)
    assert run("clear c") == "cleared c: 201 paths\n" and os.listdir("boot/slots/c") == []


def a_large_slot_is_cleared_and_used_again_at_once():
    for folder in range(500):
        os.mkdir(f"boot/slots/b/{folder}")
        for name in range(100):
            Path(f"boot/slots/b/{folder}/{name}").write_text(f"{folder} {name}")
    assert run("seal b") == "sealed b: 50,500 paths\n"
    since = len(log.read_text())
    assert run("clear b") == "cleared b: 50,500 paths\n"
    Path("boot/slots/b/kernel").write_text("kernel b")
    assert run("seal b") == "sealed b: 1 path\n"
    assert run("switch b") == "next: b\nfallback: a\n"

    # The removals are more than the kernel's queue holds, and mustn't crowd out a's events.
    assert "events were lost" not in log.read_text()[since:]


for slot in "abc":
    os.makedirs(f"boot/slots/{slot}")
Path("boot/slots/a/kernel").write_text("kernel a")
with log.open("w") as file:
    watcher = subprocess.Popen(COMMAND + ["watch"], stderr=file)
try:
    deadline = time.monotonic() + 60
    while "watching" not in log.read_text():
        assert time.monotonic() < deadline, "the watcher didn't start"
        time.sleep(0.01)
    run("seal a")
    run("switch a")
    links_are_removed_and_not_followed()
    odd_names_and_a_path_of_over_4096_bytes_are_removed()
    a_large_slot_is_cleared_and_used_again_at_once()
finally:
    watcher.kill()
    watcher.wait()
