#!/usr/bin/env python3
"""Plays a dashboard that makes mistakes, and checks each report of the built program's `compare`.

It works every report out from the event files in the plainest way, and doesn't trust their labels.
"""
import csv
import json
import os
import random
import subprocess
import sys
from collections import Counter
from datetime import date
from decimal import Decimal
from pathlib import Path

sys.dont_write_bytecode = True
from recount import COLUMNS, LAUNCH, after, day, grouped, only, percent, players, priced_targets, random_targets

TABLES = ["daily", "retention", "funnel", "spending", "cohorts"]
KEYS = ["date", "install_date", "day", "step"]
DUPLICATES, DROPPED, ARRIVAL = SINGLES = ["duplicates counted", "late events dropped", "dated by arrival"]
PAIRS = [f"{DUPLICATES} and {DROPPED}", f"{DUPLICATES} and {ARRIVAL}"]
RIGHT = "right"


def cents(lines):
    return sum(line["cents"] for line in only("purchase", lines))


class Dashboard:
    """One table, counted in one way. A key is a date, with any day or step's position."""

    def __init__(self, lines, table, steps, way):
        if DUPLICATES not in way:
            lines = [copies[0] for copies in grouped(lines, lambda line: line["event_id"]).values()]
        if DROPPED in way:
            lines = [line for line in lines if day(line["received_at"]) == day(line["occurred_at"])]
        lines = [{**line, "on": day(line["received_at" if ARRIVAL in way else "occurred_at"])} for line in lines]
        installs = grouped(only("install", lines), lambda line: line["player_id"])
        installed = {player: min(line["on"] for line in own) for player, own in installs.items()}
        self.table = table
        self.cohorts = grouped(lines, lambda line: installed.get(line["player_id"]))
        self.cohorts.pop(None, None)

        def key(line):
            cohort = installed.get(line["player_id"])
            if table == "daily":
                return (line["on"],)
            if cohort is None:
                return None
            if table == "cohorts":
                return (cohort,)
            if table == "funnel":
                return (cohort, steps.index(line["step"])) if "step" in line else None
            return cohort, (date.fromisoformat(line["on"]) - date.fromisoformat(cohort)).days

        self.rows = grouped(lines, key)
        self.rows.pop(None, None)

    def figure(self, key, column):
        own, cohort = self.rows.get(key, []), self.cohorts.get(key[0], [])
        installs = len(only("install", own if self.table == "daily" else cohort))
        purchases = only("purchase", own)
        return str({
            "installs": lambda: installs,
            "players": lambda: players(own),
            "sessions": lambda: len(only("session_start", own)),
            "payers": lambda: players(purchases),
            "purchases": lambda: len(purchases),
            "cents": lambda: cents(own),
            "cumulative_cents": lambda: cents([line for line in cohort if line["on"] <= after(*key)]),
            "percent": lambda: percent(players(own), installs),
            "percent_of_installs": lambda: percent(players(own), installs),
            "percent_of_previous": lambda: percent(
                players(own), players(self.rows.get((key[0], key[1] - 1), [])) if key[1] else installs
            ),
            "percent_paying": lambda: percent(players(purchases), installs),
        }[column]())

    def may_leave_out(self, key):
        needed = {"retention": "players", "spending": "payers"}.get(self.table)
        return needed and self.figure(key, needed) == "0"

    def differences(self, export, column, universe):
        for key in universe:
            if key in export or not self.may_leave_out(key):
                expected, got = self.figure(key, column), export.get(key, {}).get(column, "")
                if Decimal(expected or 0) != Decimal(got.replace(",", "").rstrip("%") or 0):
                    yield key, column, expected, got


def report(boards, export, columns, universe, row_name):
    wrong = {column: list(boards[RIGHT].differences(export, column, universe)) for column in columns}
    listed = sorted(sum(wrong.values(), []), key=lambda found: (found[0], columns.index(found[1])))
    lines = [f"{row_name(key)} {name}: expected {a or 'nothing'}, got {b or 'nothing'}" for key, name, a, b in listed]

    def fitting(ways, column):
        return [way for way in ways if not any(boards[way].differences(export, column, universe))]

    for column in columns:
        cause = " or ".join(fitting(SINGLES, column) or fitting(PAIRS, column)) or "no known mistake"
        lines.append(f"{column}: {len(wrong[column])} wrong, fits {cause}" if wrong[column] else f"{column}: matches")
        SEEN[cause if wrong[column] else "matches"] += 1
    hidden = [way for way in SINGLES if all(fitting([way], column) for column in columns)]
    if hidden and not listed:
        lines.append("Not ruled out: " + ", ".join(hidden))
    return 5 if listed else 0, "".join(line + "\n" for line in lines)


def attempt(*arguments):
    return subprocess.run([os.environ["PROGRAM"], *arguments], capture_output=True, encoding="utf-8")


def run(*arguments):
    done = attempt(*arguments)
    assert done.stderr == "", (arguments, done.stderr)
    return done.returncode, done.stdout


def spelled(rng, figure, column):
    if figure and rng.random() < 0.3:
        return figure + "%" if "percent" in column else rng.choice([f"{int(figure):,}", figure + ".0"])
    return "" if figure == "0" and rng.random() < 0.3 else figure


def check_export(rng, name, lines, table, steps, way):
    """Exports a table that's counted in one way, perhaps with a slip of its own, and compares it."""
    dates = sorted({day(line["received_at"]) for line in lines} | {"2027-01-01"})
    options = ["--as-of", rng.choice(dates)] if rng.random() < 0.4 else []
    loaded = [line for line in lines if not options or day(line["received_at"]) <= options[1]]
    boards = {each: Dashboard(loaded, table, steps, each) for each in [RIGHT, *SINGLES, *PAIRS]}

    keys = [column for column in COLUMNS[table] if column in KEYS]
    figures = COLUMNS[table][len(keys) :]
    columns = [column for column in figures if rng.random() < 0.7] or figures
    parts = [()] if len(keys) == 1 else [(n,) for n in (range(len(steps)) if table == "funnel" else range(-2, 5))]
    universe = {(when, *part) for when in dates for part in parts}.union(*(board.rows for board in boards.values()))

    shown = boards[way]
    export = {
        key: {column: spelled(rng, shown.figure(key, column), column) for column in columns}
        for key in sorted(universe)
        if (key in shown.rows and not shown.may_leave_out(key)) or rng.random() < 0.2
    }
    if export and rng.random() < 0.15:
        del export[rng.choice(list(export))]
    if export and rng.random() < 0.15:
        export[rng.choice(list(export))][rng.choice(columns)] = rng.choice(["", "1", "-1", "2.5"])

    def key_cells(key):
        return [key[0], *(steps[part] if table == "funnel" else f"D{part}" for part in key[1:])]

    rows = [{**dict(zip(keys, key_cells(key))), **row} for key, row in export.items()]
    rng.shuffle(rows)
    with open("mine.csv", "w", newline="", encoding="utf-8") as file:
        writer = csv.DictWriter(file, rng.sample(keys + columns, len(keys + columns)))
        writer.writeheader()
        writer.writerows(rows)

    if lines and not loaded:
        done = attempt("compare", f"{name}.json", table, "mine.csv", *options)
        assert (done.returncode, done.stdout) == (2, ""), (name, table, options, done)
        assert "--as-of" in done.stderr and min(day(line["received_at"]) for line in lines) in done.stderr, done
        SEEN["too early"] += 1
        return

    expected = report(boards, export, columns, universe, lambda key: " ".join(key_cells(key)))
    got = run("compare", f"{name}.json", table, "mine.csv", *options)
    assert got == expected, (name, table, way, options, got, expected)


def check(name, targets, ways):
    rng = random.Random(name)
    Path(f"{name}.json").write_text(json.dumps(targets))
    assert run("generate", f"{name}.json", "--out", name)[0] == 0
    files = sorted(Path(name, "events").iterdir())
    lines = [json.loads(line) for file in files for line in file.read_bytes().splitlines()]
    for table in TABLES:
        code, printed = run("compare", f"{name}.json", table, f"{name}/expected/{table}.csv")
        matches = "".join(f"{column}: matches\n" for column in COLUMNS[table] if column not in KEYS)
        assert code == 0 and printed.partition("Not ruled out: ")[0] == matches, (name, table, printed)
        for way in rng.sample([RIGHT, *SINGLES, *PAIRS], ways):
            check_export(rng, name, lines, table, targets["tutorial_steps"], way)


SEEN = Counter()
check("launch", LAUNCH, 1)
for case in range(60):
    check(f"case{case}", random_targets(case), 2)
for case in range(8):
    check(f"priced{case}", priced_targets(case), 1)
assert all(SEEN[verdict] for verdict in ["matches", "no known mistake", "too early", *SINGLES, *PAIRS]), SEEN
