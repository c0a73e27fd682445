#!/bin/sh
# Recounts a cohort of 200,000 players, whose last day is near the end of the calendar.
set -eu

cat > targets.json <<'JSON'
{
  "tutorial_steps": ["move"],
  "cohorts": {
    "2027-01-04": {
      "installs": 200000,
      "returning": {"D1": 80000, "D2900000": 5},
      "tutorial": {"move": 150000},
      "spending": {"D1": {"payers": 40000, "cents": 123456789}}
    }
  },
  "duplicates": 100000,
  "late_uploads": 280005
}
JSON
"$PROGRAM" generate targets.json --out big

# JSON's punctuation separates the words of a line, so a field's value is the word after its name.
counted=$(cat big/events/*.jsonl | awk -F'[{}":,]+' '
  function field(name,  i) { for (i = 1; i < NF; i++) if ($i == name) return $(i + 1) }
  seen[field("event_id")]++ { duplicates++; next }
  { event = field("event"); count[event]++ }
  event == "purchase" { cents += field("cents") }
  END { printf "%d %d %d %d", count["install"], count["tutorial_step"], cents, duplicates }')
test "$counted" = '200000 150000 123456789 100000' || { echo "counted $counted"; exit 1; }

# Each table matches its own targets, though daily.csv has 2.9 million rows.
for table in daily retention funnel spending cohorts; do
  "$PROGRAM" compare targets.json $table big/expected/$table.csv > report
done
