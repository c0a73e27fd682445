# Reviews

## 2027-01-09, at 3920eee
**One small bug, in a message.** No wrong event, table or verdict was found.

### Bug: a low `returning.D0` gets `late_uploads` falsely called contradictory
The input, from an analyst who has typed retention as percentages:

    {"cohorts": {"2027-01-04": {"installs": 1000, "returning": {"D0": 100, "D1": 41}}},
     "late_uploads": 200}

The right answer is one contradiction, that `returning.D0` differs from `installs`. The 200 late
uploads are fewer than the 1,000 installs alone, and README.md says that they're contradictory only if
there are "more late uploads than installs plus returning players". It lists that as proved, along
with "None is found unless its figures do disagree". But `check` prints:

    cohorts.2027-01-04: returning.D0 (100) differs from installs (1000), but installing counts as playing
    late_uploads (200) is more than all installs and returning players (141), but each takes one player's day
    invent-players: the targets have 2 contradictions

The second line is false, and so are its 141 and the count of 2. The exit code, 1, is right, and the
line goes away once D0 is left out or set to 1000. So the harm is that an analyst who mends every
line lowers a target that was fine.

### What was tried
This review looked where the last one didn't, all on the built program:
- 6,000 small random targets, 5,004 of them contradictory, against a new model of which contradictions
  there are, and of the names and figures in a cohort's messages. It differed only on `late_uploads`,
  and only where a D0 differs from `installs`. The rest were tried at the size limit and one over it.
- 400 targets with their fields shuffled, their noise removed and a cohort added. A dashboard in
  SQLite agreed with `daily_as_of.csv` and with `compare --as-of` after each of their 2,471 event files.
- Targets with a byte order mark, nulls, exponents, names repeated by an escape, a million brackets,
  the extreme seeds, leap days and the year 0.
- Exports with other separators and line ends, a totals row, unnamed columns, control characters,
  figures past 128 bits, and the extreme days. Each was read rightly, or refused with its line.
- Pipes that stall for 200 s, on the way in and out, runs suspended for 200 s while writing, and
  `compare` piped into itself.
- Output names of 255 bytes or not in UTF-8, a user's own file, folder or link called
  `.partial-tree-of-NAME`, umasks, few file handles, another time zone and one core. A full or closed
  standard output exits with 101, which README.md doesn't list, and the folder is still whole.
- 100,000 cohorts, 1,000 cohorts with 1,000 steps each, 1.15 million late uploads over a year, and
  exports with 500,000 columns or a million wrong rows. None took more than 5 s.

## 2027-01-08, at 6e82a88
**No bug found.** All of this was tried on the built program:
- 1,000 random targets, recounted by a new model, which also predicted 5,000 whole `compare` reports.
  They had lowest prices up to 10^16, days with no cent to spare, every player's day late, odd step
  names, dates in the years 1, 1969 and 9999, each mistake, missing and extra rows, and `--as-of`.
- The edges of `min_purchase_cents`, and repeated, misplaced and mistyped fields. With money to spare
  at 99 cents, a tenth of the payers spent about 40% of it, and a quarter bought more than once.
- Exports that were cut short, doubled, badly quoted, in UTF-16, of another table or piped in, and the
  edges of rounding and of days.
- Output through links, inside another run's folder, and with a write that fails. Four runs at once,
  the folder filled or the targets replaced during a run, each signal twice, and a rerun after `kill -9`.
- Size 20 million as 5 million payers (18 s, 3.6 GB) and as one player's duplicates (9 s), two years of
  cohorts with 366 days each, 100,000 steps, and 27,000 event files.

### For the owner to decide
- **Should `compare` say when it had nothing to compare?** Take examples/launch.json, a `daily` export
  that's just the header `date,cents`, and `--as-of 2026-01-12`, which has the wrong year. It prints
  `cents: matches` and exits with 0. That follows the rules, and `Not ruled out` lists all three
  mistakes. But a script that gave the dashboard the same wrong date would pass, having tested nothing.
  *The owner has since settled this: such a date is refused.*

The gap that README.md names for `daily` is as described, and you've already chosen to keep it. For the
example, sessions dated by arrival fit no known mistake if the export ends on January 12, and fit
`dated by arrival` if it runs through January 14.
