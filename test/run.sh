#!/bin/sh
# Tests the output and exit codes of the built program, $PROGRAM. It runs in an empty folder.
set -eu

# Runs a command, saves what it prints in the files out and err, and checks its exit code.
expect_exit() {
  expected_code=$1
  shift
  code=0
  "$@" > out 2> err || code=$?
  if [ "$code" != "$expected_code" ]; then
    echo "$*: expected exit code $expected_code, but got $code: $(cat err)"
    exit 1
  fi
}

expect_text() {
  grep -qF -- "$2" "$1" || { echo "expected '$2' in $1, but got: $(cat "$1")"; exit 1; }
}

cp "$(dirname "$0")"/../example/* .
expect_exit 0 "$PROGRAM" benefits.rules indices.csv
diff report.txt out

# Expects README.md to show just this text, as one indented block.
expect_in_readme() {
  block=$(printf '%s\n' "$1" | sed 's/^./    &/' | tr '\n' '~')
  tr '\n' '~' < "$(dirname "$0")"/../README.md | grep -qF -- "~~$block~" ||
    { echo "README.md doesn't show: $1"; exit 1; }
}

expect_exit 0 "$PROGRAM" small.rules small.csv --to 2025
for file in small.rules small.csv out; do expect_in_readme "$(cat "$file")"; done

expect_exit 0 "$PROGRAM" benefits.rules indices.csv --to 2025 --save 2025.json
expect_exit 0 "$PROGRAM" budget.rules indices.csv --from 2025.json --to 2026
expect_in_readme "$(sed '/^$/q' out)"

# Saving over the report's own file would lose the report, whatever that file is called.
mkdir folder
ln out hard_link
ln -s out symbolic_link
for path in out ./out "$PWD/out" folder/../out hard_link symbolic_link /dev/stdout /dev/fd/1; do
  expect_exit 2 "$PROGRAM" benefits.rules indices.csv --save "$path"
  expect_text err "--save would replace $path, which the report is being sent to"
  [ ! -s out ]
  [ ! -s hard_link ]
done

# That's said first, though the shell has emptied an input.
expect_exit 2 "$PROGRAM" benefits.rules indices.csv --from out --save out

# Reports that were being added to are kept.
cp report.txt reports
expect_exit 2 sh -c '"$PROGRAM" benefits.rules indices.csv --save reports >> reports'
cmp report.txt reports

# Any other file is saved, wherever the report goes.
"$PROGRAM" benefits.rules indices.csv --to 2025 --save piped.json | cat > /dev/null
cmp 2025.json piped.json

expect_exit 2 "$PROGRAM" missing indices.csv
expect_text err 'no such file or folder'

expect_exit 0 "$PROGRAM" --help
expect_text out usage
