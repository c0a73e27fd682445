#!/bin/sh
# Generates and compares targets whose size is exactly the default limit, which takes 4 GB of memory
# and 7 of disk. Run it in an empty folder, with the built program's path in PROGRAM.
set -eu

echo '{"cohorts": {"2027-01-04": {"installs": 6666666}}, "duplicates": 2}' > targets.json
"$PROGRAM" generate targets.json --out big

counted=$(cat big/events/*.jsonl | awk '
  /"event":"install"/ && !/"label":"duplicate"/ { installs++ }
  END { printf "%d %d", installs, (20000000 <= NR && NR <= 60000000) }')
"$PROGRAM" compare targets.json retention big/expected/retention.csv > report
rm -r big
test "$counted" = '6666666 1' || { echo "counted $counted"; exit 1; }
