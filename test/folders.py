#!/usr/bin/env python3
"""Names the output folder in many ways, and looks at the result as the caller's shell would."""
import itertools
import os
import subprocess
from pathlib import Path

TOP = Path.cwd()
TARGETS = TOP / "targets.json"
TARGETS.write_text('{"cohorts": {"2027-01-04": {"installs": 3}}}')

# Each of these names disk/out.
NAMES = ["disk/out", "./disk/./out", "disk/../disk/out", "to_disk/out", "to_out", "to_link", "to_dot"]
LINKS = {"to_disk": "disk", "to_out": "disk/out", "to_link": "to_out", "to_dot": "to_out/."}

# Up to three of these may follow a name, and it still names the same folder.
ENDINGS = ["".join(parts) for count in range(4) for parts in itertools.product(["/", "/."], repeat=count)]


def contents(root):
    return {path: (path.lstat().st_ino, path.is_file() and path.read_bytes()) for path in root.rglob("*")}


def attempt(root, state, is_inside, name, is_absolute, ending):
    out = root / "disk/out"
    out.parent.mkdir(parents=True)
    for link, target in LINKS.items():
        (root / link).symlink_to(target)
    if state != "new":
        out.mkdir()
    if state == "full":
        (out / ".mine").write_text("precious")

    os.chdir(out if is_inside else root)
    start = f"{root}/" if is_absolute else "../../" if is_inside else ""
    named = start + name + ending
    before = contents(root)
    run = subprocess.run([os.environ["PROGRAM"], "generate", TARGETS, "--out", named], capture_output=True)

    if state == "full" or is_inside:
        reason = b"can't be the current folder" if is_inside else b"already exists"
        return run.returncode == 3 and reason in run.stderr and contents(root) == before
    return (
        run.returncode == 0
        and sorted(os.listdir(named)) == sorted(os.listdir(out)) == ["events", "expected", "targets.json"]
        and os.listdir(out.parent) == ["out"]
        and all(os.readlink(root / link) == target for link, target in LINKS.items())
    )


places = [("new", False), ("empty", False), ("empty", True), ("full", False), ("full", True)]
cases = [(*place, *rest) for place, *rest in itertools.product(places, NAMES, [False, True], ENDINGS)]
wrong = [case for i, case in enumerate(cases) if not attempt(TOP / f"case{i}", *case)]
assert not wrong, f"{len(wrong)} of {len(cases)} went wrong, such as {wrong[0]}"
