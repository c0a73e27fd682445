#!/bin/sh
# Recounts a cohort of 200,000 players, whose last day is near the end of the calendar.
set -eu

cat > targets.json <<'JSON'
{
  "tutorial_steps": ["move"],
  "cohorts": {
    "2027-01-04": {
      "installs": 200000,
      "returning": {"D1": 80000, "D2900000": 5},
      "tutorial": {"move": 150000},
      "spending": {"D1": {"payers": 40000, "cents": 123456789}}
    }
  },
  "duplicates": 100000,
  "late_uploads": 280005
}
JSON
"$PROGRAM" generate targets.json --out big

counted=$(cat big/events/*.jsonl | awk -F'"' '
  seen[$4]++ { duplicates++; next }
  { count[$16]++ }
  $16 == "purchase" { cents += substr($19, 2) }
  END { printf "%d %d %d %d", count["install"], count["tutorial_step"], cents, duplicates }')
test "$counted" = '200000 150000 123456789 100000' || { echo "counted $counted"; exit 1; }

# Each table matches its own targets, though daily.csv has 2.9 million rows.
for table in daily retention funnel spending cohorts; do
  "$PROGRAM" compare targets.json $table big/expected/$table.csv > report
done
