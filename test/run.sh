#!/bin/sh
# Tests the output and exit codes of the built program, $PROGRAM. It runs in an empty folder.
set -eu

# Runs a command, saves what it prints in the files out and err, and checks its exit code.
expect_exit() {
  expected_code=$1
  shift
  code=0
  "$@" > out 2> err || code=$?
  if [ "$code" != "$expected_code" ]; then
    echo "$*: expected exit code $expected_code, but got $code: $(cat err)"
    exit 1
  fi
}

expect_text() {
  grep -qF -- "$2" "$1" || { echo "expected '$2' in $1, but got: $(cat "$1")"; exit 1; }
}

echo '{"cohorts": {"2027-01-04": {"installs": 3}}}' > targets.json
expect_exit 0 "$PROGRAM" check targets.json
expect_text out '3 players'

expect_exit 2 "$PROGRAM" check missing
expect_text err 'no such file or folder'

expect_exit 0 "$PROGRAM" --help
expect_text out usage

# The copy of the targets in one run's folder makes the same files again, even in an empty folder.
expect_exit 0 "$PROGRAM" generate "$(dirname "$0")/../examples/launch.json" --out first
mkdir second
expect_exit 0 "$PROGRAM" generate first/targets.json -o second/
diff -r first second

expect_exit 3 "$PROGRAM" generate targets.json --out first
expect_text err 'already exists'
diff -r first second

echo '{"cohorts": {}, "duplicates": 1}' > contradictory.json
expect_exit 1 "$PROGRAM" generate contradictory.json --out third
test ! -e third

# A link to an empty folder, as on a bigger disk, is an empty folder.
mkdir elsewhere
ln -s elsewhere link
expect_exit 0 "$PROGRAM" generate first/targets.json --out link
diff -r first elsewhere

# Replacing the current folder would leave this shell in one that's gone.
mkdir current
for name in . "$PWD/current"; do
  expect_exit 3 sh -c 'cd current && "$PROGRAM" generate ../targets.json --out "$0"' "$name"
  expect_text err "can't be the current folder"
done

# This is README.md's example.
examples="$(dirname "$0")/../examples"
expect_exit 0 "$PROGRAM" generate "$examples/launch.json" --out launch
echo 'Wrote 1,800 players and 27,461 cents, in 16,429 lines of events.' | diff out -
expect_exit 5 "$PROGRAM" compare "$examples/launch.json" spending "$examples/spending.csv"
diff out - <<'TEXT'
2027-01-04 D7 cents: expected 12491, got 12790
2027-01-05 D1 payers: expected 12, got 11
payers: 1 wrong, fits no known mistake
cents: 1 wrong, fits duplicates counted
Not compared: arpu
TEXT

# With standard output full or closed, each command exits with 101, and the folder is whole even so.
for redirection in '> /dev/full' '>&-'; do
  unprinted='"$PROGRAM" "$@" '$redirection
  expect_exit 101 sh -c "$unprinted" - check first/targets.json
  expect_exit 101 sh -c "$unprinted" - compare first/targets.json daily first/expected/daily.csv
  expect_exit 101 sh -c "$unprinted" - generate first/targets.json --out unprinted
  diff -r first unprinted
  rm -r unprinted

  # An export that differs keeps its own code.
  expect_exit 5 sh -c "$unprinted" - compare first/targets.json spending "$examples/spending.csv"
  expect_text err "couldn't write its standard output"
done

# Checks the SHA-256 of the events and tables that some targets give.
expect_digest() {
  expect_exit 0 "$PROGRAM" generate "$1" --out pinned
  cat pinned/events/* pinned/expected/* | sha256sum > digest
  expect_text digest "$2"
  rm -r pinned
}

# These digests are from before there was a lowest price. Few of tight.json's payers can buy twice.
launch_digest=b72bb9426f469487acae4703e455e1599601320c985dd365cae5da32fae940bf
tight_digest=c7bb384e1aeaa00b3a155ff079146ed4e6aa4c9022fb9775ae21d29b4bd2ed3b
cat > tight.json <<'JSON'
{"cohorts": {"2027-01-04": {"installs": 200, "returning": {"D1": 90, "D2": 50},
  "spending": {"D0": {"payers": 150, "cents": 330}, "D1": {"payers": 40, "cents": 40}}}}}
JSON
expect_digest "$examples/launch.json" $launch_digest
expect_digest tight.json $tight_digest

sed '1s/{/{"min_purchase_cents": 1, /' "$examples/launch.json" > launch_at_1.json
sed '1s/{/{"min_purchase_cents": 1, /' tight.json > tight_at_1.json
expect_digest launch_at_1.json $launch_digest
expect_digest tight_at_1.json $tight_digest
