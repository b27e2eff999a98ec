#!/bin/sh
# Tests the output and exit codes of the built program, $PROGRAM. It runs in an empty folder.
set -eu

# Runs a command, saves what it prints in the files out and err, and checks its exit code.
expect_exit() {
  expected_code=$1
  shift
  code=0
  "$@" > out 2> err || code=$?
  if [ "$code" != "$expected_code" ]; then
    echo "$*: expected exit code $expected_code, but got $code: $(cat err)"
    exit 1
  fi
}

expect_text() {
  grep -qF -- "$2" "$1" || { echo "expected '$2' in $1, but got: $(cat "$1")"; exit 1; }
}

cp "$(dirname "$0")"/../example/* .
expect_exit 0 "$PROGRAM" benefits.rules indices.csv
diff report.txt out

# README.md shows the schedule that its budget gives.
expect_exit 0 "$PROGRAM" benefits.rules indices.csv --to 2025 --save 2025.json
expect_exit 0 "$PROGRAM" budget.rules indices.csv --from 2025.json --to 2026
sed -n '/^    Schedule for 2026/,/^$/p' "$(dirname "$0")"/../README.md | sed 's/^    //' > shown
sed '/^$/q' out | diff shown -

# Saving over the report's own file would lose the report.
expect_exit 2 "$PROGRAM" benefits.rules indices.csv --save out
expect_text err '--save would replace out, which the report is being sent to'
[ ! -s out ]

expect_exit 2 "$PROGRAM" missing indices.csv
expect_text err 'no such file or folder'

expect_exit 0 "$PROGRAM" --help
expect_text out usage
