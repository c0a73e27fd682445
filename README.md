# invent-players

Invents game event histories that add up to the retention, funnel and spending figures that you
state, adds labeled duplicates and late uploads, and writes the tables that a correct dashboard
should show. Load the events, and `compare` says where your dashboard differs, and why.

    stet build -o tmp/invent-players
    tmp/invent-players check examples/launch.json
    tmp/invent-players generate examples/launch.json --out tmp/launch
    tmp/invent-players compare examples/launch.json spending examples/spending.csv

The output folder has to be new or empty, and its parent has to exist. It can be a link, but it can't
be the current folder. An empty folder is replaced whole, so it may lose its group and permissions.
To write into a shared folder, name a new one inside it, as in `--out shared/launch`.

The exit code is 1 for contradictory targets, 2 for a command or a file that can't be understood, 3
if the output can't be written, 4 for targets that are too big, and 5 if an export differs.
It's 101 if standard output is full or closed, and the folder from `generate` is whole even so. An
export that differs still gives 5 then, unless 64 MB of its report is lost. A pipe whose reader has
gone, as after `| head`, ends a command quietly by SIGPIPE, which a shell shows as 141.

Ctrl-C, a request to terminate or a closed terminal stops a run. It removes what it has half
written, and ends by that signal, with the output as it was before or else whole. That's prompt,
except at the very end, when it first waits for the disk to take what's been written: about 1.5
seconds for 2.3 GB on a fast disk, and longer on a slow one. A run that's killed outright, as by
`kill -9`, may leave the hidden folder `.partial-tree-of-NAME` beside the output. The next run to
that output removes it.

## Targets

```json
{
  "tutorial_steps": ["move", "finish"],
  "cohorts": {
    "2027-01-04": {
      "installs": 1000,
      "returning": {"D1": 410, "D7": 150},
      "tutorial": {"move": 950, "finish": 620},
      "spending": {"D0": {"payers": 18, "cents": 8982}, "D7": {"payers": 9, "cents": 12491}},
      "payers": 22
    }
  },
  "min_purchase_cents": 99,
  "duplicates": 120,
  "late_uploads": 60
}
```

| Field | Meaning | If it's left out |
|-|-|-|
| `cohorts` | The players who install on each date, in UTC | It's required |
| … `installs` | How many install. They all play on D0 | It's required |
| … `returning` | How many play on exactly that day since install | Nobody plays on a day that isn't listed |
| … `tutorial` | How many ever reach each step | It's required for every step |
| … `spending` | How many pay on that day, and what they spend in all | Nobody pays |
| … `payers` | How many different players ever pay | Halfway between the fewest and the most possible |
| `tutorial_steps` | The steps' names, in order | No tutorial |
| `min_purchase_cents` | The least that any purchase is for. A day's cents have to cover it for each payer | 1 |
| `duplicates` | How many extra copies of events arrive | 0 |
| `late_uploads` | How many times the rest of one player's day arrives on a later date | 0 |
| `max_days_late` | How many days after its own date a late event or a copy may arrive | 3 |
| `seed` | The same targets and seed give the same files | 1 |

Targets are never adjusted. Every contradiction is named, and nothing is written. With
`"finish": 960` above, you get:

    cohorts.2027-01-04: tutorial.finish (960) is more than the step before it, tutorial.move (950)
    invent-players: the targets have 1 contradiction

## Size

The size of the targets is the fewest lines of events that could meet them:
- one for each install;
- two for each player on each day of play, counting D0 once, stated or not;
- one for each player at each tutorial step;
- one for each payer on each day;
- one for each duplicate. Late uploads add nothing.

Each command refuses a size over 20,000,000, and names the cohort or the duplicates that add most.
`--max-size N` sets another limit, and never changes the files. Targets that are malformed or
contradictory are reported as such, whatever their size.

A run writes between one and three times its size in lines, and usually about one and a half. The
events are held in memory, and no command asks how much the machine has. For a month's launch:

| Size | Memory | Disk | Time |
|-|-|-|-|
| 7.2 million | 1.3 GB | 2.3 GB | 10 s |
| 20 million | 3.8 GB | 6.8 GB | 30 s |

Each stated day also takes about 20 ms for a million installs, however few of them return.

## Output

`targets.json` is a copy of your targets. `events/DATE.jsonl` holds what the server received on that
date, in order of arrival, with a JSON object on each line:

| Field | Value |
|-|-|
| `event_id`, `player_id`, `session_id` | Text. A duplicate has its original's `event_id` |
| `event` | `install`, `session_start`, `tutorial_step` (with `step`), `purchase` (with `cents`) or `session_end` |
| `occurred_at`, `received_at` | UTC times, to the millisecond |
| `label` | `on_time`, `late` or `duplicate`. It's the answer key, so don't let the dashboard use it |

The tables in `expected/` count each event once, on the date when it occurred.

| Table | A row for each | Figures |
|-|-|-|
| `daily.csv` | date | installs, players, sessions started, payers, purchases, cents |
| `daily_as_of.csv` | event file, and date whose figures it changes | the same, with the files up to `as_of` loaded |
| `retention.csv` | cohort and stated day | players, and their percentage of installs |
| `funnel.csv` | cohort and step | players, and their percentage of installs and of the previous step |
| `spending.csv` | cohort and stated day | payers, purchases, cents, cumulative cents |
| `cohorts.csv` | cohort | installs, different payers and their percentage, cents |
| `files.csv` | event file | lines, lines with each label, late uploads |

## Comparing a dashboard

`compare TARGETS TABLE EXPORT` checks your dashboard's CSV export of `daily`, `retention`, `funnel`,
`spending` or `cohorts`. It invents the events again, so it needs no output folder, and about as much
memory as `generate`, plus 0.5 to 2 GB for each million rows of the export. With `--as-of DATE`, only
the event files up to and including that date count. For `examples/spending.csv`, which is

    install_date,day,payers,cents,arpu
    2027-01-04,D0,18,8982,8.98
    2027-01-04,D7,9,12790,12.79
    2027-01-05,D1,11,5988,7.49

the command at the top of this page lists each difference, and then sums up each column:

    2027-01-04 D7 cents: expected 12491, got 12790
    2027-01-05 D1 payers: expected 12, got 11
    payers: 1 wrong, fits no known mistake
    cents: 1 wrong, fits duplicates counted
    Not compared: arpu

Each of those takes exactly one line. A line break or another control character in a name or a figure
is shown as in an error message, such as `avg\x0aspend`, and a tab is left as it is.

- The export needs the table's keys (`date`, `install_date`, `day`, `step`) and at least one of its
  figures. Columns come in any order and letter case, and rows in any order. A day is `7` or `D7`, and
  may be negative. Quotes, Windows line ends and a byte order mark are fine.
- Any other column is listed under `Not compared`. One whose name is empty or only spaces is listed as
  `column N`, counting from 1, and is never a repeat.
- `1410`, `1410.0` and `"1,410"` are equal, and a blank equals 0. A percentage may end with `%`, and
  is rounded to two places, halves up. Nothing else is rounded.
- A row that the table lacks is judged by the events too. A missing row counts as blanks, except that
  retention rows without players and spending rows without payers may be left out.
- A repeated row or column, a missing column that's needed, an unknown step or anything unreadable
  exits with 2, and the message names the line.
- An `--as-of` before the date of the first event file exits with 2 as well, and the message gives
  that date. Late uploads can put it after the first cohort's. Targets with no events take any date.

| Mistake | What the dashboard does |
|-|-|
| `duplicates counted` | Every line counts, though players and payers still count once each |
| `late events dropped` | Lines received after their own date are left out |
| `dated by arrival` | Each line that counts takes the date when it was received |

A cohort is the players whose first counted install is on its date, so a player with no counted
install is only in `daily`. A mistake fits a column if nothing there would differ, were the mistake's
figures the right ones. Every mistake that fits is named. If none does, `duplicates counted` is tried
together with each of the others.

Export `daily` through the date of the last event file, which may be after the last row of
`expected/daily.csv`. Otherwise `dated by arrival` may go unnamed, since it can put players on those
later dates, and a row that's left out counts as blanks for a mistake too.

If nothing differs, a last line such as `Not ruled out: late events dropped` lists the mistakes that
would have given the same figures. Try more noise, or more columns.

## What's proved, and what's only tested

The proofs begin with the targets once they've been read, and end with the events and the recount
that are handed over to be written. No command can save any others. `src/specs/promises.stet` states the
promises about the events, and `src/specs/dashboard.stet` how a dashboard counts them.

Proved, for every run that finishes:
- **Totals.** Keep the first arrival of each event id, and count players by their ids. You get
  exactly each cohort's stated installs, players at each step, players, payers and cents on each
  day, and different payers. There are no other players, and nobody plays on any other day.
- **Lowest price.** No purchase is for less than `min_purchase_cents`, even on a late line or a
  duplicate.
- **Order.** Each player installs once, before doing anything else, and reaches the steps in order,
  with none skipped or repeated. No two of a player's events happen in the same millisecond.
- **Ids.** No two players share an id, even across cohorts, and no two events do. Different ids are
  never spelled the same.
- **Noise.** There are exactly the stated numbers of duplicates and of late uploads, and each late
  upload is the rest of one player's day. No event is lost or changed, and every label is true.
  Nothing arrives before it occurs, or more than `max_days_late` days after its own date.
- **The figures behind the tables** are the ones that a dashboard gets from those events: for each
  cohort, for each of its steps and days, what each file adds to each date, and each file's labels
  and late uploads.
- **Contradictions.** Each one that the targets have is found, once, and gets a message. None is
  found unless its figures do disagree, and nothing is written if there is one. A cohort's figures
  are only called contradictory if no choice of who reaches each step, plays and pays at least the
  lowest price could meet them. A figure is compared only with its nearest limit, such as the step
  before it, so mending one contradiction can reveal another. Noise is contradictory exactly when
  there are duplicates but no installs, or more late uploads than all the installs plus all the
  returning players from D1 on, whatever is stated for D0.
- **Size.** No event is invented for targets over the limit. Targets are only refused for their size
  if they're over the limit and aren't contradictory. A run has at least as many lines of events as
  its size, and at most three times as many.

Proved of `compare`:
- **Counts.** Given the lines of events, it rightly adds up each row's installs, players, sessions,
  payers, purchases and cents, with any mistake or none, and as of any date. `src/specs/row_lines.stet` says
  which lines count. With no mistake and every file, these are the counts behind `generate`'s tables.
- **Verdicts.** Given the figures to expect, it finds every row in which a column differs, once, and
  no other, even a row that the export lacks. So a column matches exactly when none of its figures
  differs. A mistake fits exactly when nothing in the column differs from that mistake's figures.
- **Something is loaded.** If the targets have any events, nothing is compared until at least one is
  loaded. The check of `--as-of` refuses a date only if there are events and none has arrived by then.
- **It writes no file.**

The steps before, between and after the counts and the verdicts are only tested, so a whole report
isn't proved. The last item below lists them.

The compiler checks that reading the targets and inventing the events use no clock, and no chance
but the seed. The proofs rely on the program having sorted your cohorts and days, with none repeated,
and that's checked on every run.

Only tested:
- Reading the targets, the wording, names and figures in each message, and the exit codes.
- That the limit is `--max-size` or else 20,000,000, and that `check` and `compare` refuse the
  targets that `generate` does.
- That targets which pass the check do finish, without a panic, and that memory goes by the number
  of events. Running out of it isn't tested.
- Writing the events as JSON, and dividing them into a file for each date.
- Laying the figures out as tables: the column names, the rows, the percentages, and the sums in
  `daily.csv`, `daily_as_of.csv`, `cumulative_cents`, a cohort's `cents` and a file's `lines`.
- How many different players pay if `payers` is left out, which kinds of event get the first noise,
  and that an event that's on time arrives within two seconds.
- That a few payers spend much of any money to spare, and that some buy more than once in a day.
- That targets with no `min_purchase_cents`, or with 1, give the same events and tables as before
  there was such a field.
- That sessions are well formed, and that a cohort's players do the same whatever the noise and the
  other cohorts are.
- That a seed gives the same files again, and that the folder appears whole or not at all and
  replaces nothing, even with a crash, a failing disk, a second run or no standard output.
- That a run that's stopped leaves nothing else behind, and how soon it stops.
- For `compare`:
  - Reading the export and `--as-of`, and which of their problems is reported first.
  - That it counts the same events as `generate` writes, as of your date, and with each mistake in turn.
  - Turning the counts into the figures to expect, including the percentages and `cumulative_cents`.
  - Printing the report, including the figures after `expected` and `got`, the mistakes' names, the
    columns that aren't compared, and that no name or figure splits a line.
  - That the five tables, as they're written, match their own targets.

`test/recount.py` shares no code with the program. It recounts the built program's files against the
targets, and against every table and its header, for the example and 140 random sets of targets, 40 of
them with a lowest price. `test/compare.py` plays a dashboard that makes each mistake, and checks
whole reports in the same way. The scripts in `slow/` take minutes and gigabytes, so the gate doesn't
run them. Run each in an empty folder, with the built program's path in `PROGRAM`.
