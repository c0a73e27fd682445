#!/usr/bin/env python3
"""Plays the analyst: runs the built program, and recounts its files in the plainest way.

It shares no code with the program, and removes duplicates by id without trusting their labels.
"""
import csv
import json
import os
import random
import subprocess
from collections import defaultdict
from datetime import date, datetime, timedelta
from pathlib import Path

# Each table's columns, in the order in which this script works out their figures.
ACTIVITY = ["installs", "players", "sessions", "payers", "purchases", "cents"]
COLUMNS = {
    "daily": ["date", *ACTIVITY],
    "daily_as_of": ["as_of", "date", *ACTIVITY],
    "retention": ["install_date", "day", "installs", "players", "percent"],
    "funnel": ["install_date", "step", "players", "percent_of_installs", "percent_of_previous"],
    "spending": ["install_date", "day", "payers", "purchases", "cents", "cumulative_cents"],
    "cohorts": ["install_date", "installs", "payers", "percent_paying", "cents"],
    "files": ["date", "lines", "on_time", "late", "duplicate", "late_uploads"],
}

# The kinds of event, in the order in which they get their first duplicates.
KINDS = ["purchase", "install", "tutorial_step", "session_start", "session_end"]


def day(timestamp):
    return timestamp[:10]


def after(start, days):
    return str(date.fromisoformat(start) + timedelta(days))


def grouped(events, key):
    groups = defaultdict(list)
    for event in events:
        groups[key(event)].append(event)
    return groups


def only(kind, events):
    return [event for event in events if event["event"] == kind]


def on(when, events):
    return [event for event in events if day(event["occurred_at"]) == when]


def players(events):
    return len({event["player_id"] for event in events})


def spending(events):
    purchases = only("purchase", events)
    return [players(purchases), len(purchases), sum(event["cents"] for event in purchases)]


def activity(events):
    sessions = len({event["session_id"] for event in only("session_start", events)})
    return [len(only("install", events)), players(events), sessions, *spending(events)]


def percent(part, whole):
    return "%d.%02d" % divmod((20000 * part + whole) // (2 * whole), 100) if whole else ""


def late_uploads(lines):
    return len({(x["player_id"], day(x["occurred_at"])) for x in lines if x["label"] == "late"})


def without_duplicates(lines, targets):
    first = {}
    for line in lines:
        happened, arrived = line["occurred_at"], line["received_at"]
        assert happened <= arrived and day(arrived) <= after(day(happened), targets["max_days_late"])
        original = first.setdefault(line["event_id"], line)
        if original is line:
            assert line["label"] == ("late" if day(arrived) > day(happened) else "on_time")
        else:
            assert line == {**original, "received_at": arrived, "label": "duplicate"}
            assert arrived > original["received_at"]
    assert len(lines) - len(first) == targets["duplicates"]
    assert late_uploads(lines) == targets["late_uploads"]
    return sorted(first.values(), key=lambda event: event["occurred_at"])


def check_noise(lines):
    """Checks that what's on time is prompt, and that even a little noise has every kind of event."""
    labeled = grouped(lines, lambda line: line["label"])
    for line in labeled["on_time"]:
        happened, arrived = (datetime.fromisoformat(line[key][:-1]) for key in ["occurred_at", "received_at"])
        assert arrived - happened <= timedelta(seconds=2)

    kinds = [kind for kind in KINDS if only(kind, lines)]
    assert all(only(kind, labeled["duplicate"]) for kind in kinds[: len(labeled["duplicate"])])
    featured = [kind for kind in kinds if kind in ["purchase", "install"]]
    assert all(only(kind, labeled["late"]) for kind in featured[: late_uploads(lines)])


def check_histories(events, step_names):
    for life in grouped(events, lambda event: event["player_id"]).values():
        assert only("install", life) == life[:1]
        assert len({event["occurred_at"] for event in life}) == len(life)
        steps = [event["step"] for event in only("tutorial_step", life)]
        assert steps == step_names[: len(steps)]
        for session in grouped(life[1:], lambda event: event["session_id"]).values():
            assert only("session_start", session) == session[:1]
            assert only("session_end", session) == session[-1:]
            assert on(day(session[0]["occurred_at"]), session) == session
            assert len(only("purchase", session)) <= 1
        for today in grouped(life, lambda event: day(event["occurred_at"])).values():
            assert 1 <= len(only("session_start", today)) <= 3


def add_cohort_rows(tables, installed, stated, step_names, events):
    """Checks a cohort's events against its targets, and works out its rows."""
    members = {event["player_id"] for event in on(installed, only("install", events))}
    own = [event for event in events if event["player_id"] in members]
    installs = previous = len(members)
    returning = {"D0": stated["installs"], **stated["returning"]}
    total = counted = 0
    for age in sorted(int(name[1:]) for name in returning):
        today = on(after(installed, age), own)
        active = players(today)
        payers, purchases, cents = spending(today)
        spent = stated["spending"].get(f"D{age}", {"payers": 0, "cents": 0})
        assert (active, payers, cents) == (returning[f"D{age}"], spent["payers"], spent["cents"])
        total += cents
        counted += len(today)
        tables["retention"].append([installed, age, installs, active, percent(active, installs)])
        tables["spending"].append([installed, age, payers, purchases, cents, total])
    assert counted == len(own) and installs == stated["installs"]

    for name in step_names:
        reached = players([event for event in own if event.get("step") == name])
        assert reached == stated["tutorial"][name]
        shares = [percent(reached, installs), percent(reached, previous)]
        tables["funnel"].append([installed, name, reached, *shares])
        previous = reached

    payers, _, cents = spending(own)
    daily = [0, *(spent["payers"] for spent in stated["spending"].values())]
    assert payers == stated.get("payers", (max(daily) + min(sum(daily), installs)) // 2)
    tables["cohorts"].append([installed, installs, payers, percent(payers, installs), cents])


def add_calendar_rows(tables, lines, events):
    stated_dates = [after(row[0], row[1]) for row in tables["retention"]]
    when = min(stated_dates)
    while when <= max(stated_dates):
        tables["daily"].append([when, *activity(on(when, events))])
        when = after(when, 1)

    shown = {}
    for as_of, file in grouped(lines, lambda line: day(line["received_at"])).items():
        labels = [line["label"] for line in file]
        counts = [labels.count(label) for label in ["on_time", "late", "duplicate"]]
        tables["files"].append([as_of, len(file), *counts, late_uploads(file)])
        loaded = [event for event in events if day(event["received_at"]) <= as_of]
        for when, today in grouped(loaded, lambda event: day(event["occurred_at"])).items():
            if shown.get(when) != activity(today):
                shown[when] = activity(today)
                tables["daily_as_of"].append([as_of, when, *shown[when]])


def size_of(targets):
    size = targets["duplicates"]
    for stated in targets["cohorts"].values():
        size += stated["installs"] + sum(stated["tutorial"].values())
        size += 2 * sum({"D0": stated["installs"], **stated["returning"]}.values())
        size += sum(spent["payers"] for spent in stated["spending"].values())
    return size


def generate(name, max_size):
    arguments = ["generate", f"{name}.json", "--out", name, "--max-size", str(max_size)]
    return subprocess.run([os.environ["PROGRAM"], *arguments], capture_output=True)


def check(name, targets):
    Path(f"{name}.json").write_text(json.dumps(targets))
    size = size_of(targets)
    if size > 1:
        assert generate(name, size - 1).returncode == 4 and not Path(name).exists(), name
    run = generate(name, max(size, 1))
    assert run.returncode == 0, (name, run.stderr)

    lines = []
    for file in sorted(Path(name, "events").iterdir()):
        arrivals = [json.loads(line) for line in file.read_bytes().splitlines()]
        assert {day(line["received_at"]) for line in arrivals} == {file.stem}
        lines += arrivals
    assert lines == sorted(lines, key=lambda line: line["received_at"])
    assert size <= len(lines) <= 3 * size

    assert all(line["cents"] >= targets.get("min_purchase_cents", 1) for line in only("purchase", lines))

    events = without_duplicates(lines, targets)
    check_noise(lines)
    check_histories(events, targets["tutorial_steps"])
    assert set(os.listdir(f"{name}/expected")) == {f"{table}.csv" for table in COLUMNS}
    tables = {table: [] for table in COLUMNS}
    for installed, stated in sorted(targets["cohorts"].items()):
        add_cohort_rows(tables, installed, stated, targets["tutorial_steps"], events)
    add_calendar_rows(tables, lines, events)
    for table, rows in tables.items():
        with open(f"{name}/expected/{table}.csv", newline="", encoding="utf-8") as file:
            header, *written = csv.reader(file)
        assert header == COLUMNS[table], (name, table, header)
        assert written == [[str(cell) for cell in row] for row in rows], (name, table)
    return events


def random_targets(seed):
    """Makes targets that can be met, many of whose figures only just fit."""
    rng = random.Random(seed)

    def between(low, high):
        return rng.choice([low, high, rng.randint(low, high), rng.randint(low, high)])

    step_names = ["move", 'say "hi", twice', "終わり"][: between(0, 3)]
    start = rng.choice(["2027-01-04", "2028-02-26", "1969-12-28"])
    cohorts, days_played = {}, 0
    for offset in rng.sample(range(6), between(1, 4)):
        installs = reached = between(0, 30)
        returning = {f"D{age}": between(0, installs) for age in rng.sample(range(1, 12), between(0, 5))}
        spent = {}
        for name, active in {"D0": installs, **returning}.items():
            payers = between(0, active)
            spent[name] = {"payers": payers, "cents": between(payers, payers * 10 ** between(1, 15))}
            days_played += active
        tutorial = {name: (reached := between(0, reached)) for name in step_names}
        cohort = {"installs": installs, "returning": returning, "tutorial": tutorial, "spending": spent}
        if rng.random() < 0.7:
            daily = [each["payers"] for each in spent.values()]
            cohort["payers"] = between(max(daily), min(sum(daily), installs))
        cohorts[after(start, offset)] = cohort

    return {
        "seed": between(-(2**63), 2**63 - 1),
        "tutorial_steps": step_names,
        "cohorts": cohorts,
        "duplicates": between(0, 5 * days_played),
        "late_uploads": between(0, days_played),
        "max_days_late": between(1, 9),
    }


def priced_targets(seed):
    """Adds a lowest price to random targets, with as many cents to spare as they had before."""
    targets = random_targets(seed)
    price = targets["min_purchase_cents"] = [2, 99, 499, 10**15][seed % 4]
    for cohort in targets["cohorts"].values():
        for spent in cohort["spending"].values():
            spent["cents"] += spent["payers"] * (price - 1)
    return targets


def check_money_to_spare(events):
    """Checks that some payers buy more than once in a day, and a fifth of them spend half the money."""
    purchases = only("purchase", events)
    days = grouped(purchases, lambda event: (event["player_id"], day(event["occurred_at"])))
    assert any(len(bought) > 1 for bought in days.values())
    spent = sorted(spending(own)[2] for own in grouped(purchases, lambda event: event["player_id"]).values())
    assert 2 * sum(spent[-(len(spent) // 5) :]) > sum(spent)


LAUNCH = json.loads((Path(__file__).parent / "../examples/launch.json").read_text())

if __name__ == "__main__":
    check("launch", LAUNCH)
    for case in range(100):
        check(f"case{case}", random_targets(case))

    check_money_to_spare(check("priced", {**LAUNCH, "min_purchase_cents": 99}))
    for case in range(40):
        check(f"priced{case}", priced_targets(case))

    # With this little noise, chance alone would leave some kind of event out.
    for seed in range(10):
        check(f"quiet{seed}", {**LAUNCH, "seed": seed, "duplicates": 5, "late_uploads": 2})
