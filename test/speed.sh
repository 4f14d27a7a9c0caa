#!/bin/bash
# Times $PROGRAM on long scripts, each against a like one that has nothing to make it slow.
set -eu
TIMEFORMAT='%U %S'

# The script `story` has to print what `plain` does, in three times its processor time, rounded up.
compare() {
  { time "$PROGRAM" run plain --brief > expected; } 2> took
  limit=$(awk '{ print int(3 * ($1 + $2)) + 1 }' took)
  (ulimit -t "$limit"; "$PROGRAM" run story --brief > out) ||
    { echo "$1: failed, or took over $limit s"; exit 1; }
  diff expected out || { echo "$1: the totals differ"; exit 1; }
}

take_turns() {
  awk -v second="$1" 'BEGIN {
    print "laptop ann\n" second
    for (n = 0; n < 50000; n++)
      print "set ann volume", n "\nsync ann bob\nset bob zoom", n "\nsync ann bob"
  }'
}

take_turns "laptop bob" > plain
take_turns "clone ann bob" > story
compare "a laptop and its clone take turns"
