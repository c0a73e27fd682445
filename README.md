# invent-players

`invent-players` lets you test a game's analytics dashboard against data whose answers you already
know. You state your targets: how many players install each day, how many return, how many reach each
tutorial step and what they spend. The program invents players whose events add up to those figures,
adds labeled duplicates and late uploads, and writes the tables that a correct dashboard should show.
Once your dashboard has loaded the events, the program can tell you where its figures differ, and
which common mistake would explain that.

## An example

Run these commands from the top of this repository. First, build the program.

```console
$ stet build -o tmp/invent-players
```

The targets in `examples/launch.json` describe two cohorts, each of which is the players who install
on one date. D0 is the day of install, and D7 is seven days later. The duplicates and late uploads are
the noise, which a dashboard has to cope with.

```json
{
  "seed": 7,
  "tutorial_steps": ["move", "first_battle", "finish"],
  "cohorts": {
    "2027-01-04": {
      "installs": 1000,
      "returning": {"D1": 410, "D2": 300, "D7": 150},
      "tutorial": {"move": 950, "first_battle": 800, "finish": 620},
      "spending": {"D0": {"payers": 18, "cents": 8982}, "D7": {"payers": 9, "cents": 12491}},
      "payers": 22
    },
    "2027-01-05": {
      "installs": 800,
      "returning": {"D1": 300, "D7": 96},
      "tutorial": {"move": 770, "first_battle": 600, "finish": 480},
      "spending": {"D1": {"payers": 12, "cents": 5988}}
    }
  },
  "duplicates": 120,
  "late_uploads": 60,
  "max_days_late": 3
}
```

`generate` writes the events to `tmp/launch/events/`, and the correct tables to `tmp/launch/expected/`.

```console
$ tmp/invent-players generate examples/launch.json --out tmp/launch
Wrote 1,800 players and 27,461 cents, in 16,429 lines of events.
```

Next you would load the events into your dashboard, and export one of its tables as CSV.
`examples/spending.csv` is such an export, from a dashboard that gets two figures wrong.

```csv
install_date,day,payers,cents,arpu
2027-01-04,D0,18,8982,8.98
2027-01-04,D7,9,12790,12.79
2027-01-05,D1,11,5988,7.49
```

`compare` lists each difference, and then sums up each column.

```console
$ tmp/invent-players compare examples/launch.json spending examples/spending.csv
2027-01-04 D7 cents: expected 12491, got 12790
2027-01-05 D1 payers: expected 12, got 11
payers: 1 wrong, fits no known mistake
cents: 1 wrong, fits duplicates counted
Not compared: arpu
```

So this dashboard's cents are what you'd get by counting the duplicates, and something else is wrong
with its payers. The command exits with 5, because the export differs.

## What's proved, and what's only tested

The proofs begin with the targets once they've been read, and end with the events and the counts
that are handed over to be written. No command can save any others. Reading and writing the files,
and the wording of what's printed, are only tested.

### Proved of the targets and the events
These hold for every run that finishes.
- **Totals.** Keep the first arrival of each event id, and count players by their ids. You get
  exactly each cohort's stated installs, players at each step, players, payers and cents on each
  day, and different payers. There are no other players, and nobody plays on any other day.
- **Lowest price.** No purchase is for less than `min_purchase_cents`, even on a late line or a
  duplicate.
- **Order.** Each player installs once, before doing anything else, and reaches the steps in order,
  with none skipped or repeated. No two of a player's events happen in the same millisecond.
- **Ids.** No two players share an id, even across cohorts, and no two events do. Two different
  players' ids, or events' ids, are never spelled the same.
- **Noise.** There are exactly the stated numbers of duplicates and of late uploads, and each late
  upload is the rest of one player's day. No event is lost or changed, and every label is true.
  Nothing arrives before it occurs, or more than `max_days_late` days after its own date.
- **The figures behind the tables** are the ones that a dashboard gets from those events: for each
  cohort, for each of its steps and days, what each file adds to each date, and each file's labels
  and late uploads.
- **Contradictions.** Each one that the targets have is found, once, and gets a message. None is
  found unless its figures do disagree, and nothing is written if there is one. A cohort's figures
  are only called contradictory if no choice of who reaches each step, plays and pays at least the
  lowest price could meet them. Noise is contradictory exactly when there are duplicates but no
  installs, or more late uploads than all the installs plus all the returning players from D1 on,
  whatever is stated for D0.
- **Size.** No event is invented for targets over the [size limit](#size). Targets are only refused
  for their size if they're over the limit and aren't contradictory. A run has at least as many lines
  of events as its size, and at most three times as many.

### Proved of `compare`
- **Counts.** Given the lines of events, it rightly adds up each row's installs, players, sessions,
  payers, purchases and cents, with any [mistake](#mistakes) or none, and as of any date that it
  accepts. With no mistake and every file, these are the counts behind `generate`'s tables.
- **Verdicts.** Given the figures to expect, it finds every row in which a column differs, once, and
  no other, even a row that the export lacks. So a column matches exactly when none of its figures
  differs. A mistake fits exactly when nothing in the column differs from that mistake's figures.
- **Something is loaded.** If the targets have any events, nothing is compared until at least one is
  loaded. The check of `--as-of` refuses a date only if there are events and none has arrived by then.
- **It writes no file.**

The steps before, between and after the counts and the verdicts are only tested, so a whole report
isn't proved.

### Checked
The compiler checks that reading the targets and inventing the events use no clock, and no chance
but the seed. The proofs rely on the program having sorted your cohorts and days, with none repeated,
and that's checked on every run.

### Only tested
Tests cover the following, and no proof does.
- Reading the targets, the wording, names and figures in each message, and the exit codes.
- That the limit is `--max-size` or else 20,000,000, and that `check` and `compare` refuse the
  targets that `generate` does.
- That targets which pass the check do finish, without a panic, and that memory goes by the number
  of events. Running out of it isn't tested.
- Writing the events as JSON, and dividing them into a file for each date.
- Laying the figures out as tables: the column names, the rows, the percentages, and the sums in
  `daily.csv`, `daily_as_of.csv`, `cumulative_cents`, a cohort's `cents` and a file's `lines`.
- How many different players pay if `payers` is left out, which kinds of event get the first noise,
  and that an event that's on time arrives within two seconds.
- That a few payers spend much of any money to spare, and that some buy more than once in a day.
- That two fixed sets of targets give the events and tables whose digests are in `test/run.sh`,
  whether `min_purchase_cents` is left out or is 1.
- That sessions are well formed, and that a cohort's players do the same whatever the noise and the
  other cohorts are.
- That a seed gives the same files again, and that the folder appears whole or not at all and
  replaces nothing, even with a crash, a failing disk, a second run or no standard output.
- That a run that's stopped leaves nothing else behind, and how soon it stops.
- For `compare`:
  - Reading the export and `--as-of`, and which of their problems is reported first.
  - That it counts the same events as `generate` writes, as of your date, and with each mistake in turn.
  - Turning the counts into the figures to expect, including the percentages and `cumulative_cents`.
  - Printing the report, including the figures after `expected` and `got`, the mistakes' names, the
    columns that aren't compared, and that no name or figure splits a line.
  - That the five tables, as they're written, match their own targets.

`test/recount.py` shares no code with the program. It recounts the built program's files against the
targets, and against every table and its header, for the example and 140 random sets of targets, 40 of
them with a lowest price. `test/compare.py` plays a dashboard that makes each mistake, and checks
whole reports in the same way.

## Reference

### Commands

| Command | What it does |
|-|-|
| `check TARGETS` | Says whether the targets can be met, and writes nothing |
| `generate TARGETS --out FOLDER` | Writes the event files and the expected tables |
| `compare TARGETS TABLE EXPORT` | Says where a dashboard's export of one table differs, and why |

### Targets

The targets are a JSON file with these fields. Their figures are counts, and never percentages.

| Field | Meaning | If it's left out |
|-|-|-|
| `cohorts` | The players who install on each date, in UTC | It's required |
| … `installs` | How many install. They all play on D0 | It's required |
| … `returning` | How many play on exactly that day since install | Nobody plays on a day that isn't listed |
| … `tutorial` | How many ever reach each step | It's required for every step |
| … `spending` | How many pay on that day, and what they spend in all | Nobody pays |
| … `payers` | How many different players ever pay | Halfway between the fewest and the most possible |
| `tutorial_steps` | The steps' names, in order | No tutorial |
| `min_purchase_cents` | The least that any purchase is for. A day's cents have to cover it for each payer | 1 |
| `duplicates` | How many extra copies of events arrive | 0 |
| `late_uploads` | How many times the rest of one player's day arrives on a later date | 0 |
| `max_days_late` | How many days after its own date a late event or a copy may arrive | 3 |
| `seed` | The same targets and seed give the same files | 1 |

Targets are never adjusted. Every contradiction is named, and nothing is written. If you change
`"finish": 620` to 960 in the example, each command prints:

    cohorts.2027-01-04: tutorial.finish (960) is more than the step before it, tutorial.first_battle (800)
    invent-players: the targets have 1 contradiction

A figure is compared only with its nearest limit, such as the step before it, so mending one
contradiction can reveal another.

### Size

The size of the targets is the fewest lines of events that could meet them:
- one for each install;
- two for each player on each day of play, counting D0 once, stated or not;
- one for each player at each tutorial step;
- one for each payer on each day;
- one for each duplicate. Late uploads add nothing.

Each command refuses a size over 20,000,000, and names the cohort or the duplicates that add most.
`--max-size N` sets another limit, and never changes the files. Targets that are malformed or
contradictory are reported as such, whatever their size.

A run writes between one and three times its size in lines, and usually about one and a half. The
events are held in memory, and no command asks how much the machine has. A month's launch takes about
this much:

| Size | Memory | Disk | Time |
|-|-|-|-|
| 7.2 million | 1.3 GB | 2.3 GB | 10 s |
| 20 million | 3.8 GB | 6.8 GB | 30 s |

Each stated day also takes about 20 ms for a million installs, however few of them return.

### Output

The output folder has to be new or empty, and its parent has to exist. It can be a link, but it can't
be the current folder. An empty folder is replaced whole, so it may lose its group and permissions.
To write into a shared folder, name a new one inside it, as in `--out shared/launch`.

In the folder, `targets.json` is a copy of your targets. `events/DATE.jsonl` holds what the server
received on that date, in order of arrival, with a JSON object on each line:

| Field | Value |
|-|-|
| `event_id`, `player_id`, `session_id` | Text. A duplicate has its original's `event_id` |
| `event` | `install`, `session_start`, `tutorial_step` (with `step`), `purchase` (with `cents`) or `session_end` |
| `occurred_at`, `received_at` | UTC times, to the millisecond |
| `label` | `on_time`, `late` or `duplicate`. It's the answer key, so don't let the dashboard use it |

The tables in `expected/` count each event once, on the date when it occurred.

| Table | A row for each | Figures |
|-|-|-|
| `daily.csv` | date | installs, players, sessions started, payers, purchases, cents |
| `daily_as_of.csv` | event file, and date whose figures it changes | the same, with the files up to `as_of` loaded |
| `retention.csv` | cohort and stated day | players, and their percentage of installs |
| `funnel.csv` | cohort and step | players, and their percentage of installs and of the previous step |
| `spending.csv` | cohort and stated day | payers, purchases, cents, cumulative cents |
| `cohorts.csv` | cohort | installs, different payers and their percentage, cents |
| `files.csv` | event file | lines, lines with each label, late uploads |

### Comparing a dashboard

`compare` checks your dashboard's CSV export of `daily`, `retention`, `funnel`, `spending` or
`cohorts`. It invents the events again, so it needs no output folder, and about as much memory as
`generate`, plus 0.5 to 2 GB for each million rows of the export. With `--as-of DATE`, only the event
files up to and including that date count.

Each difference, and each line that sums up, takes exactly one line of the report. A line break or
another control character in a name or a figure is shown as in an error message, such as
`avg\x0aspend`, and a tab is left as it is.

- The export needs the table's keys (`date`, `install_date`, `day`, `step`) and at least one of its
  figures. Columns come in any order and letter case, and rows in any order. A day is `7` or `D7`, and
  may be negative. Quotes, Windows line ends and a byte order mark are fine.
- Any other column is listed under `Not compared`. One whose name is empty or only spaces is listed as
  `column N`, counting from 1, and is never a repeat.
- `1410`, `1410.0` and `"1,410"` are equal, and a blank equals 0. A percentage may end with `%`, and
  is rounded to two places, halves up. Nothing else is rounded.
- A row that the table lacks is judged by the events too. A missing row counts as blanks, except that
  retention rows without players and spending rows without payers may be left out.
- A repeated row or column, a missing column that's needed, an unknown step or anything unreadable
  exits with 2, and the message names the line.
- An `--as-of` before the date of the first event file exits with 2 as well, and the message gives
  that date. Late uploads can put it after the first cohort's. Targets with no events take any date.

### Mistakes

When a column differs, `compare` tries these mistakes to explain it.

| Mistake | What the dashboard does |
|-|-|
| `duplicates counted` | Every line counts, though players and payers still count once each |
| `late events dropped` | Lines received after their own date are left out |
| `dated by arrival` | Each line that counts takes the date when it was received |

A cohort is the players whose first counted install is on its date, so a player with no counted
install is only in `daily`. A mistake fits a column if nothing there would differ, were the mistake's
figures the right ones. Every mistake that fits is named. If none does, `duplicates counted` is tried
together with each of the others.

Export `daily` through the date of the last event file, which may be after the last row of
`expected/daily.csv`. Otherwise `dated by arrival` may go unnamed, since it can put players on those
later dates, and a row that's left out counts as blanks for a mistake too.

If nothing differs, a last line such as `Not ruled out: late events dropped` lists the mistakes that
would have given the same figures. Try more noise, or more columns.

### Exit codes

| Code | Meaning |
|-|-|
| 0 | The command succeeded. For `compare`, the export matches |
| 1 | The targets contradict each other |
| 2 | The command line or a file can't be read or understood, or `--as-of` is too early |
| 3 | The output can't be written |
| 4 | The targets are over the size limit |
| 5 | The export differs |
| 101 | Standard output is full or closed. The folder from `generate` is whole even so |
| 141 | The reader of a pipe has gone, as after `\| head`. The command ends quietly by SIGPIPE, which a shell shows as 141 |

An export that differs exits with 5 even if standard output is full or closed, unless 64 MB of its
report is lost.

### Stopping a run

Ctrl-C, a request to terminate or a closed terminal stops a run. It removes what it has half written,
and ends by that signal, with the output as it was before or else whole. That's prompt, except at the
very end, when it first waits for the disk to take what's been written: about 1.5 seconds for 2.3 GB
on a fast disk, and longer on a slow one. Without that wait, a power cut could leave part of the
output.

A run that's killed outright, as by `kill -9`, may leave the hidden folder `.partial-tree-of-NAME`
beside the output. The next run to that output removes it.

### The code

| Where | What's there |
|-|-|
| `src/` | The command line, reading and checking the targets, and inventing the events |
| `src/generate/` | Recounting the events for the expected tables, and writing the folder |
| `src/compare/` | Reading an export, counting each of its rows with and without mistakes, and the report |
| any `specs/` | The definitions that only claims use. In `src/specs/`, `promises.stet` has the promises about the events, `dashboard.stet` how a dashboard counts them, and `row_lines.stet` which lines count toward a row of `compare` |
| any `proofs/` in `src/` | The lemmas that help to prove the claims |
| `src/commands/` | Each command's tests, on a simulated machine |
| `test/`, `slow/` | Scripts that try the built program |

`stet prove --thorough` proves the claims, and `stet test --thorough --scripts` runs the tests. That
leaves out the scripts in `slow/`, which take minutes and gigabytes. Run each of those in an empty
folder, with the built program's path in `PROGRAM`.
