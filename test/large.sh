#!/bin/sh
# Runs grids far larger than any real one through the built program, $PROGRAM.
set -eu

expect_verdict() {
  code=0
  "$PROGRAM" grid > out || code=$?
  verdict=$(tail -n 1 out)
  if [ "$code" != 1 ] || [ "$verdict" != "$1" ]; then
    echo "expected exit code 1 and '$1', but got $code and '$verdict'"
    exit 1
  fi
}

# Prints the first argument as many times as the second says, on one line.
repeat() { yes "$1" | head -n "$2" | tr -d '\n'; }

# One area of a million squares, in which all the entries have the same answer.
yes "$(repeat A 1000)" | head -n 1000 > grid
expect_verdict '1 fault found.'

# A chessboard, whose 125,000 letters are all unchecked, and all but one cut off.
yes "$(repeat 'A#' 250; echo; repeat '#A' 250)" | head -n 500 > grid
expect_verdict '249,999 faults found.'

# One long answer among many short ones mustn't widen every line of the report.
{ repeat 'AB#' 20000; repeat C 100000; repeat '#AB' 20000; } > grid
expect_verdict '220,001 faults found.'
[ "$(wc -c < out)" -lt 30000000 ]
