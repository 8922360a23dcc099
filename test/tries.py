#!/usr/bin/env python3
"""Takes the built $PROGRAM through updates that never boot. It runs in an empty folder."""
import os
import signal
import subprocess
import time
from pathlib import Path

COMMAND = [os.environ["PROGRAM"], "--boot", "boot"]
ON_A = "next=a\n"
TRYING_B = "next=b\nfallback=a\n"
GOING_BACK = "bootslots: warning: slot b is out of tries, so going back to a\n"
entry = Path("boot/entry")
log = Path("log")
watcher = None


def run(command, code=0):
    done = subprocess.run(COMMAND + command.split(), capture_output=True, text=True, timeout=120)
    assert done.returncode == code, (command, done)
    return done.stdout, done.stderr


def stop_watcher():
    if watcher:
        watcher.kill()
        watcher.wait()


def restart_watcher():
    global watcher
    stop_watcher()
    with log.open("w") as file:
        watcher = subprocess.Popen(COMMAND + ["watch"], stderr=file)
    deadline = time.monotonic() + 60
    while "watching" not in log.read_text():
        assert time.monotonic() < deadline, "the watcher didn't start"
        time.sleep(0.01)


def an_update_that_never_boots_goes_back():
    run("seal b")
    assert run("switch b --tries 2") == ("next: b\nfallback: a\ntries: 0 of 2 used\n", "")
    for printed, text in [
        (("b\n", ""), TRYING_B + "tries=1/2\n"),
        (("b\n", ""), TRYING_B + "tries=2/2\n"),
        (("a\n", GOING_BACK), ON_A),
        (("a\n", ""), ON_A),
    ]:
        restart_watcher()
        assert run("attempt") == printed and entry.read_text() == text, (printed, text)
    restart_watcher()
    assert "slot b: void, out of tries\n" in run("status")[0]
    run("switch b", 1)


def the_first_stage_needs_no_pause():
    global watcher
    for count in range(20):
        stop_watcher()
        if count % 2:
            os.remove("boot/control.sock")
        watcher = subprocess.Popen(COMMAND + ["watch"], stderr=subprocess.DEVNULL)
        assert run("attempt") == ("a\n", "")


def a_write_after_a_try_is_counted_keeps_a_large_slot_from_being_named():
    for folder in range(500):
        os.mkdir(f"boot/slots/b/{folder}")
        for name in range(100):
            Path(f"boot/slots/b/{folder}/{name}").write_text(f"{folder} {name}")
    run("seal b")
    run("switch b --tries 2")
    assert run("attempt") == ("b\n", "")

    client = subprocess.Popen(COMMAND + ["attempt"], stdout=subprocess.PIPE, text=True)
    while entry.read_text().endswith("1/2\n") and client.poll() is None:
        time.sleep(0.001)
    watcher.send_signal(signal.SIGSTOP)
    os.waitpid(watcher.pid, os.WUNTRACED)
    time.sleep(1)  # A client that has already been answered ends by itself.
    is_in_time = client.poll() is None
    Path("boot/slots/b/kernel").write_text("KERNEL b")
    watcher.send_signal(signal.SIGCONT)
    output, _ = client.communicate(timeout=120)
    assert (client.returncode, output) == ((1, "") if is_in_time else (0, "b\n")), output
    assert entry.read_text() == TRYING_B + "tries=2/2\n"
    assert run("attempt") == ("a\n", GOING_BACK) and entry.read_text() == ON_A


for slot in "ab":
    os.makedirs(f"boot/slots/{slot}")
    Path(f"boot/slots/{slot}/kernel").write_text(f"kernel {slot}")
try:
    restart_watcher()
    run("seal a")
    run("switch a")
    an_update_that_never_boots_goes_back()
    the_first_stage_needs_no_pause()
    a_write_after_a_try_is_counted_keeps_a_large_slot_from_being_named()
finally:
    stop_watcher()
