# Reviews

## 2027-01-08, at 6e82a88
**No bug found.** All of this was tried on the built program:
- 1,000 random targets, recounted by a new model, which also predicted 5,000 whole `compare` reports.
  They had lowest prices up to 10^16, days with no cent to spare, every player's day late, odd step
  names, dates in the years 1, 1969 and 9999, each mistake, missing and extra rows, and `--as-of`.
- The edges of `min_purchase_cents`, and repeated, misplaced and mistyped fields. With money to spare
  at 99 cents, a tenth of the payers spent about 40% of it, and a quarter bought more than once.
- Exports that were cut short, doubled, badly quoted, in UTF-16, of another table or piped in, and the
  edges of rounding and of days.
- Output through links, inside another run's folder, and with a write that fails. Four runs at once,
  the folder filled or the targets replaced during a run, each signal twice, and a rerun after `kill -9`.
- Size 20 million as 5 million payers (18 s, 3.6 GB) and as one player's duplicates (9 s), two years of
  cohorts with 366 days each, 100,000 steps, and 27,000 event files.

### For the owner to decide
- **Should `compare` say when it had nothing to compare?** Take examples/launch.json, a `daily` export
  that's just the header `date,cents`, and `--as-of 2026-01-12`, which has the wrong year. It prints
  `cents: matches` and exits with 0. That follows the rules, and `Not ruled out` lists all three
  mistakes. But a script that gave the dashboard the same wrong date would pass, having tested nothing.

The gap that README.md names for `daily` is as described, and you've already chosen to keep it. For the
example, sessions dated by arrival fit no known mistake if the export ends on January 12, and fit
`dated by arrival` if it runs through January 14.
