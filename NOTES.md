# Notes

## Open questions about the spec
- **What does "return on a later day" count?** Taken as playing on exactly that UTC calendar day
  after the install date. Rolling retention, 24-hour windows and local time zones aren't offered.
- **What happens on a day that isn't stated?** Nobody plays. Filling in a curve between D1 and D7
  would put figures on the dashboard that nobody asked for.
- **How is spending stated?** As payers and cents for each install date and day since install, in
  one currency, with no refunds. The spec has no price list, so a purchase is any number of cents.
- **What is one late upload?** Taken as one batch: the rest of one player's day, which arrives on a
  later date. So there are more late events than late uploads.
- **May figures be percentages?** No. A percentage would have to be rounded to whole players, which
  is a quiet adjustment.

## Rules that must always hold
1. Once I remove the duplicates, recounting the events gives exactly the players and cents that I
   stated, and exactly the expected tables.
2. Nobody plays before installing.
3. Nobody reaches a tutorial step before the one preceding it.
4. If my targets contradict each other, I'm told which ones, by name, and nothing is written. If
   they don't, they're never called contradictory.
5. I get as many duplicates and late uploads as I asked for, each truly labeled, and none of them
   changes what a player did.
6. The same targets and seed give me the same files.
7. I get the whole output folder or none of it, and none of my files is overwritten.
