#!/usr/bin/env python3
"""Has the built $PROGRAM clear slots on a real disk. It runs in an empty folder."""
import os
from pathlib import Path

from harness import Program, log, stage_large_slot, write

program = Program()


def links_are_removed_and_not_followed():
    os.mkdir("outside")
    Path("outside/file").write_text("keep")
    os.link("boot/slots/a/kernel", "boot/slots/c/hard")
    os.symlink("../a", "boot/slots/c/to-a")
    os.symlink(os.path.abspath("outside"), "boot/slots/c/to-outside")
    assert program.output("clear c") == "cleared c: 3 paths\n"
    assert os.listdir("boot/slots/c") == []
    assert Path("outside/file").read_text() == "keep"
    assert program.output("check a") == "a matches its seal\n"


def odd_names_and_a_path_of_over_4096_bytes_are_removed():
    os.mkfifo(b"boot/slots/c/.\xff\n")
    folder = os.open("boot/slots/c", os.O_RDONLY)
    for _ in range(200):
        os.mkdir("x" * 255, dir_fd=folder)
        folder, parent = os.open("x" * 255, os.O_RDONLY, dir_fd=folder), folder
        os.close(parent)
    os.close(folder)
    assert program.output("clear c") == "cleared c: 201 paths\n"
    assert os.listdir("boot/slots/c") == []


def a_large_slot_is_cleared_and_used_again_at_once():
    stage_large_slot("b")
    assert program.output("seal b") == "sealed b: 50,500 paths\n"
    since = len(log.read_text())
    assert program.output("clear b") == "cleared b: 50,500 paths\n"
    write("b/kernel", "kernel b")
    assert program.output("seal b") == "sealed b: 1 path\n"
    assert program.output("switch b") == "next: b\nfallback: a\n"

    # The removals are more than the kernel's queue holds, and mustn't crowd out a's events.
    assert "events were lost" not in log.read_text()[since:]


with program:
    program.begin_on_a()
    links_are_removed_and_not_followed()
    odd_names_and_a_path_of_over_4096_bytes_are_removed()
    a_large_slot_is_cleared_and_used_again_at_once()
