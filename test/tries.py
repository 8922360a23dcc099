#!/usr/bin/env python3
"""Takes the built $PROGRAM through updates that never boot. It runs in an empty folder."""
import os
import time

from harness import ON_A, TRYING_B, Program, entry, finish, stage_large_slot, write

GOING_BACK = "bootslots: warning: slot b is out of tries, so going back to a\n"
program = Program()


def an_update_that_never_boots_goes_back():
    program.run("seal b")
    assert program.run("switch b --tries 2") == ("next: b\nfallback: a\ntries: 0 of 2 used\n", "")
    for printed, text in [
        (("b\n", ""), TRYING_B + "tries=1/2\n"),
        (("b\n", ""), TRYING_B + "tries=2/2\n"),
        (("a\n", GOING_BACK), ON_A),
        (("a\n", ""), ON_A),
    ]:
        program.restart_watcher()
        assert program.run("attempt") == printed and entry.read_text() == text, (printed, text)
    program.restart_watcher()
    assert "slot b: void, out of tries\n" in program.run("status")[0]
    program.run("switch b", 1)


def the_first_stage_needs_no_pause():
    for count in range(20):
        program.stop_watcher()
        if count % 2:
            os.remove("boot/control.sock")
        program.launch_watcher()
        assert program.run("attempt") == ("a\n", "")


def a_try_stays_used_if_its_output_is_lost():
    program.run("seal b")
    program.run("switch b --tries 2")
    with open("/dev/full", "w") as full:
        _, problem = program.run("attempt", 3, stdout=full)
    assert "output was lost" in problem and entry.read_text() == TRYING_B + "tries=1/2\n"
    program.run("rollback")


def a_write_after_a_try_is_counted_keeps_a_large_slot_from_being_named():
    stage_large_slot("b")
    program.run("seal b")
    program.run("switch b --tries 2")
    assert program.run("attempt") == ("b\n", "")

    client = program.start("attempt")
    while entry.read_text().endswith("1/2\n") and client.poll() is None:
        time.sleep(0.001)
    with program.watcher_paused():
        time.sleep(1)  # A client that has already been answered ends by itself.
        is_in_time = client.poll() is None
        write("b/kernel", "KERNEL b")
    result = finish(client)
    assert result == ((1, "") if is_in_time else (0, "b\n")), result
    assert entry.read_text() == TRYING_B + "tries=2/2\n"
    assert program.run("attempt") == ("a\n", GOING_BACK) and entry.read_text() == ON_A


with program:
    program.begin_on_a()
    write("b/kernel", "kernel b")
    an_update_that_never_boots_goes_back()
    the_first_stage_needs_no_pause()
    a_try_stays_used_if_its_output_is_lost()
    a_write_after_a_try_is_counted_keeps_a_large_slot_from_being_named()
