# Notes

## Rules that must always hold
1. Once I remove the duplicates, recounting the events gives exactly the players and cents that I
   stated, and exactly the expected tables.
2. Nobody plays before installing, or reaches a tutorial step before the one preceding it.
3. No purchase in the event files is for less than `min_purchase_cents`.
4. If my targets contradict each other, I'm told which ones, by name, and nothing is written. If
   they don't, they're never called contradictory. So `late_uploads` is named exactly when it's more
   than the installs plus the returning players from D1 on. A stated D0 never changes that sum, which
   the message gives.
5. I get as many duplicates and late uploads as I asked for, each truly labeled, and none of them
   changes what a player did.
6. The same targets and seed give me the same files.
7. I get the whole output folder or none of it, and none of my files is overwritten. If I stop a run
   by Ctrl-C, a request to terminate or closing the terminal, it leaves nothing half written, and
   ends by that signal.
8. Targets over the size limit are refused before any event is invented, and no others are refused
   for their size.
9. A run writes at least as many lines as its size, and at most three times as many.
10. `compare` says that a column matches exactly when none of its figures differs, and names no
    mistake unless it fits the whole column. If the targets have any events, it never says that a
    column matches with no event file loaded.
11. The daily, retention, funnel, spending and cohorts tables, as `generate` writes them, always
    match their own targets.
12. `compare` writes no file.
13. Each difference, and each line that sums up, takes exactly one line of the report.

## Other rules that a user would notice
- Days since install are UTC calendar days, and not 24-hour windows.
- Spending is in one currency, with no refunds. A purchase is any number of cents from
  `min_purchase_cents` up, so there's no price list.
- Retention may rise from one day to the next, since a player can skip days.
- `returning.D0` may be stated, but has to equal `installs`.
- A payer plays on the day of the purchase.
- The message about a day with too few cents names `min_purchase_cents` only if that's above 1.
- Each payer gets `min_purchase_cents`, and the rest of the day's cents are shared unevenly. A payer
  buys more than once in a day only if their share covers that many purchases.
- One event may be duplicated several times.
- A misspelled or repeated name in the targets is refused. Only the first such mistake is reported.
- A count is at most 4,294,967,295, all the cents together fit in a signed 64-bit number, a tutorial
  has at most 86 million steps, and nothing can arrive after the year 9999.
- If several parts of targets that are too big add the same, the earliest cohort is named, and the
  duplicates only if they add more than any cohort.
- `--max-size` is written in digits alone, as many as you like.
- A player has one to three sessions on a day of play, with at most one purchase in each. No session
  crosses midnight: one that would is hurried to end by 23:59:59.999.
- An install carries the id of the first session, which starts just after it.
- Some players finish the tutorial on a later day. Those who finish, return and pay tend to be the
  same people.
- Events that are on time can arrive out of order, but always arrive on their own date.
- Where there are such events, the first five duplicates are a purchase, an install, a step, a
  session's start and a session's end, and the first two late uploads hold a purchase and an install.
- A duplicate differs from its original only in its label and a later `received_at`, which may be in
  a later file.
- A date on which nothing arrives has no event file. `daily.csv` has a row for every date from the
  first that's stated to the last.
- A run that's stopped prints nothing, and a second Ctrl-C doesn't cut its cleanup short. A signal
  that it was started to ignore, as by nohup or a script's `&`, is still ignored.
- `--out run/` and `--out run/.` both mean `--out run`.
- A percentage in a table has two places and rounds halves up. A percentage of nobody is blank.
- `compare` refuses the targets first, then an export that it can't read, and then an `--as-of` that's
  too early. It reports only the export's first problem. The line that it names is the file's own,
  counting blank lines, and for a row it's the line on which that starts.
- An export is UTF-8, and each row has as many cells as the header. Blank lines are skipped.
- Spaces around a column's name, a date, a day or a figure are ignored. A step is spelled exactly as
  in the targets.
- Two columns with the same name in any letter case are a repeat, even if they aren't compared.
- A column has no name if its header shows nothing, as with only tabs, line breaks or no-break spaces.
- The report escapes just what the error messages do. Besides control characters, that's Unicode's line
  and paragraph separators, its marks of text direction, and the private U+10FE80 to U+10FEFF. A
  backslash is left as it is.
- A figure may have a sign and any number of digits. Commas have to mark thousands, so `44,44` is
  unreadable, as are `1e3`, `$5` and a `%` on a figure that isn't a percentage. A negative percentage
  is rounded as if it had no sign.
- A day fits in a signed 64-bit number, and a negative one is `-1` or `D-1`.
- With `duplicates counted`, a cohort's `installs` counts lines too, and its percentages are of that.
- Whether a retention or spending row may be left out goes by the figures that it's compared with. So
  a mistake can fit an export that leaves out the rows which that mistake empties.
