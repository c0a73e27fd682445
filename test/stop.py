#!/usr/bin/env python3
"""Stops the built program in every way and at every stage, and looks at what it leaves.

slow/stop.sh gives it larger targets, and the stages as so many bytes written.
"""
import itertools
import os
import pty
import shutil
import signal
import subprocess
import sys
import time
from pathlib import Path

SIGNALS = [signal.SIGINT, signal.SIGTERM, signal.SIGHUP]


def duplicates(count):
    Path(f"{count}.json").write_text(f'{{"cohorts": {{"2027-01-04": {{"installs": 1000}}}}, "duplicates": {count}}}')
    return f"{count}.json"


def start(targets, ignored=()):
    """Runs the program on a terminal of its own."""
    def prepare():
        os.close(os.open(os.ttyname(0), os.O_RDWR))  # This makes it the controlling terminal.
        for each in SIGNALS:
            signal.signal(each, signal.SIG_IGN if each in ignored else signal.SIG_DFL)

    terminal, inside = pty.openpty()
    run = subprocess.Popen(
        [os.environ["PROGRAM"], "generate", targets, "--out", "disk/cc"],
        stdin=inside, stdout=inside, stderr=inside, start_new_session=True, preexec_fn=prepare,
    )
    os.close(inside)
    return run, open(terminal, "wb", buffering=0)


def wait_until_written(run, size):
    time.sleep(0.1)
    while sum(path.stat().st_size for path in Path("disk").rglob("*.*") if path.is_file()) < size:
        assert run.poll() is None, "it ended before it was stopped"
        time.sleep(0.005)


def press_ctrl_c(run, terminal):
    terminal.write(b"\x03")
    return signal.SIGINT


def keep_interrupting(run, terminal):
    while run.poll() is None:
        run.send_signal(signal.SIGINT)
        time.sleep(0.05)
    return signal.SIGINT


def terminate(run, terminal):
    run.terminate()
    return signal.SIGTERM


def close_terminal(run, terminal):
    terminal.close()
    return signal.SIGHUP


def check_stop(targets, size, stop, folder):
    os.makedirs(folder)
    before = list(Path("disk").rglob("*"))
    run, terminal = start(targets)
    wait_until_written(run, size)

    asked = time.monotonic()
    sent = stop(run, terminal)
    code = run.wait()
    seconds = time.monotonic() - asked
    left = list(Path("disk").rglob("*"))
    assert code == -sent and seconds < 5 and left == before, (size, stop.__name__, code, seconds, left[:1])
    shutil.rmtree("disk")


def check_ignored(ignored):
    """A run that's started by nohup, or by a script's &, carries on as any program does."""
    os.mkdir("disk")
    run, _terminal = start(duplicates(300_000), [ignored])
    wait_until_written(run, 1)
    run.send_signal(ignored)
    assert run.wait() == 0 and os.listdir("disk") == ["cc"], ignored
    shutil.rmtree("disk")


targets, *sizes = sys.argv[1:] or [duplicates(4_000_000), 0, 1, 30_000_000]
folders = itertools.cycle(["disk", "disk/cc", "disk"])
for size, stop in itertools.product(sizes, [press_ctrl_c, keep_interrupting, terminate, close_terminal]):
    check_stop(targets, int(size), stop, next(folders))

check_ignored(signal.SIGINT)
check_ignored(signal.SIGHUP)
