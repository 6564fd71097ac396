#!/bin/sh
# Tests the output and exit codes of the built program, $PROGRAM. It runs in an empty folder.
set -eu

# Runs a command, saves what it prints in the files out and err, and checks its exit code.
expect_exit() {
  expected_code=$1
  shift
  code=0
  "$@" > out 2> err || code=$?
  if [ "$code" != "$expected_code" ]; then
    echo "$*: expected exit code $expected_code, but got $code: $(cat err)"
    exit 1
  fi
}

expect_text() {
  grep -qF -- "$2" "$1" || { echo "expected '$2' in $1, but got: $(cat "$1")"; exit 1; }
}

printf 'AB\nCD\n' > grid
expect_exit 0 "$PROGRAM" grid
expect_text out '3  CD (2)'

expect_exit 2 "$PROGRAM" missing
expect_text err 'no such file or folder'

expect_exit 0 "$PROGRAM" --help
expect_text out 'each black one'
for style in american british barred; do expect_text out "$style: "; done
expect_text out 'With --draft, ? is a white square'

printf 'A|B\nCD\n' > faulty
expect_exit 1 "$PROGRAM" - < faulty
expect_text out 'the bar right of row 1, column 1 has no partner right of row 2, column 1'

# A report that's lost mustn't look like a pass.
if [ -w /dev/full ]; then
  expect_exit 3 sh -c '"$PROGRAM" grid > /dev/full'
  expect_text err 'the report is incomplete'
fi
