#!/usr/bin/env python3
"""Stops the built program as it writes, and looks at what it leaves."""
import os
import signal
import subprocess
import time
from pathlib import Path

Path("targets.json").write_text('{"cohorts": {"2027-01-04": {"installs": 1000}}, "duplicates": 4000000}')

run = subprocess.Popen(
    [os.environ["PROGRAM"], "generate", "targets.json", "--out", "cc"],
    preexec_fn=lambda: signal.signal(signal.SIGINT, signal.SIG_DFL),
)
while run.poll() is None and not any(Path().rglob("*.jsonl")):
    time.sleep(0.005)

run.send_signal(signal.SIGINT)
assert run.wait() == -signal.SIGINT
assert os.listdir() == ["targets.json"], os.listdir()
