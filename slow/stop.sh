#!/bin/sh
# Stops a month's launch of 513,750 players while it invents, writes and waits for the disk.
# Run it in an empty folder, with the built program's path in PROGRAM.
set -eu

python3 > launch.json <<'PYTHON'
import json

cohorts = {}
for day in range(30):
    installs = 20750 - 250 * day
    cohorts[f"2027-01-{day + 1:02}"] = {
        "installs": installs,
        "returning": {f"D{age}": int(0.42 * installs / age**0.5) for age in range(1, 31)},
        "tutorial": {"move": installs * 95 // 100, "finish": installs * 60 // 100},
        "spending": {f"D{age}": {"payers": installs // 100, "cents": 7 * installs} for age in [0, 1, 3, 7]},
    }
print(json.dumps({"tutorial_steps": ["move", "finish"], "cohorts": cohorts, "duplicates": 600000}))
PYTHON

"$PROGRAM" generate launch.json --out whole
bytes=$(cat whole/targets.json whole/*/* | wc -c)
rm -r whole
"$(dirname "$0")/../test/stop.py" launch.json 0 1 $((bytes / 2)) "$bytes"
