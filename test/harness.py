"""What the scripts share: running the built $PROGRAM, its watcher, and staging files."""
import contextlib
import os
import signal
import subprocess
import time
from pathlib import Path

ON_A = "next=a\n"
TRYING_B = "next=b\nfallback=a\n"
COMMAND_SECONDS = 120
WAIT_SECONDS = 60
entry = Path("boot/entry")
log = Path("log")


class Program:
    """Runs commands on boot/, all with the same options. Leaving its `with` stops the watcher."""

    def __init__(self, *options):
        self.path = os.environ["PROGRAM"]
        self.words = [self.path, "--boot", "boot", *options]
        self.watcher = None

    def __enter__(self):
        return self

    def __exit__(self, *_):
        self.stop_watcher()

    def run(self, command, code=0, stdout=subprocess.PIPE):
        """Expects that exit code, and returns the standard output and the standard error."""
        done = subprocess.run(self.words + command.split(), stdout=stdout, stderr=subprocess.PIPE,
                              text=True, timeout=COMMAND_SECONDS)
        assert done.returncode == code, (command, done, log.read_text())
        return done.stdout, done.stderr

    def output(self, command, code=0):
        """Returns the standard output. A command that succeeds mustn't have warned."""
        stdout, stderr = self.run(command, code)
        assert code != 0 or stderr == "", (command, stderr)
        return stdout

    def start(self, command):
        """Starts a command, for `finish` to wait for."""
        return subprocess.Popen(self.words + command.split(), stdout=subprocess.PIPE, text=True)

    def launch_watcher(self, prefix=()):
        """Replaces the watcher and its log, and doesn't wait. `prefix` is a program to run it."""
        self.stop_watcher()
        with log.open("w") as file:
            self.watcher = subprocess.Popen([*prefix, *self.words, "watch"], stderr=file)

    def restart_watcher(self, prefix=()):
        self.launch_watcher(prefix)
        wait_until(lambda: "watching" in log.read_text() or self.watcher.poll() is not None)
        assert self.watcher.poll() is None, log.read_text()

    def stop_watcher(self):
        if self.watcher:
            self.watcher.kill()
            self.watcher.wait()

    @contextlib.contextmanager
    def watcher_paused(self):
        self.watcher.send_signal(signal.SIGSTOP)
        os.waitpid(self.watcher.pid, os.WUNTRACED)
        yield
        self.watcher.send_signal(signal.SIGCONT)

    def begin_on_a(self):
        """Makes slots a, b and c. Only a holds a kernel. It's sealed, and the entry names it."""
        for slot in "abc":
            os.makedirs(f"boot/slots/{slot}")
        write("a/kernel", "kernel a")
        self.restart_watcher()
        self.output("seal a")
        self.output("switch a")


def finish(client):
    """Returns the exit code and the standard output of a command that was started."""
    output, _ = client.communicate(timeout=COMMAND_SECONDS)
    return client.returncode, output


def wait_until(is_done):
    deadline = time.monotonic() + WAIT_SECONDS
    while not is_done():
        assert time.monotonic() < deadline, log.read_text()
        time.sleep(0.01)


def write(path, text):
    """Writes a file below slots/, and makes its folders."""
    path = Path("boot/slots", path)
    path.parent.mkdir(parents=True, exist_ok=True)
    path.write_text(text)


def stage_large_slot(slot):
    """Adds 500 folders of 100 files each, which is 50,500 paths."""
    for folder in range(500):
        os.mkdir(f"boot/slots/{slot}/{folder}")
        for name in range(100):
            Path(f"boot/slots/{slot}/{folder}/{name}").write_text(f"{folder} {name}")
