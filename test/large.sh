#!/bin/sh
# Runs grids far larger than any real one through the built program, $PROGRAM.
set -eu

# Any arguments after the verdict are options.
expect_verdict() {
  expected=$1
  shift
  code=0
  "$PROGRAM" "$@" grid > out || code=$?
  verdict=$(tail -n 1 out)
  if [ "$code" != 1 ] || [ "$verdict" != "$expected" ]; then
    echo "expected exit code 1 and '$expected', but got $code and '$verdict'"
    exit 1
  fi
}

expect_line() { grep -qF -- "$1" out || { echo "expected '$1' in the report"; exit 1; }; }

# Prints the first argument as many times as the second says, on one line.
repeat() { yes "$1" | head -n "$2" | tr -d '\n'; }

# One area of a million squares, in which all the entries have the same answer.
yes "$(repeat A 1000)" | head -n 1000 > grid
expect_verdict '1 fault found.'

# A chessboard, whose 125,000 letters are all unchecked, and all but one cut off.
yes "$(repeat 'A#' 250; echo; repeat '#A' 250)" | head -n 500 > grid
expect_verdict '249,999 faults found.'

# One long answer among many short ones mustn't widen every line of the report.
{ repeat 'AB#' 20000; repeat C 100000; repeat '#AB' 20000; } > grid
expect_verdict '220,001 faults found.'
[ "$(wc -c < out)" -lt 30000000 ]

# With a style, only the counts have commas. In this lattice each direction repeats one answer, and
# all 1,001 entries have every other letter unchecked.
yes "$(repeat A 1001; echo; repeat 'A#' 500; echo A)" | head -n 999 > grid
expect_verdict '2 faults found.' --style british
expect_line 'Style british: 1,001 entries, 249,500 black squares, 750,499 letters, 499,999 unchecked'
expect_verdict '1,003 faults found.' --style barred
expect_verdict '500,001 faults found.' --style american

# One entry of a million letters, all unchecked.
repeat A 1000000 > grid
expect_verdict '1 fault found.' --style british
expect_line ' 999999, 1000000: too many (500000 allowed); three in a row; two at an end'

# A draft of a million squares. Its entries all look alike, but its one fault is the black square.
{ printf '#'; repeat '?' 999; echo; yes "$(repeat '?' 1000)" | head -n 999; } > grid
expect_verdict '1 fault found.' --draft
expect_line 'Draft: 999,999 unfilled squares'
expect_verdict '1 fault found.' --draft --style barred
expect_line 'Style barred: 2,000 entries, 1 black square, 999,999 letters, 0 unchecked'
