#!/bin/bash
# Times $PROGRAM on long scripts, each against a like one that has nothing to make it slow.
set -eu
TIMEFORMAT='%U %S'
replacements=${REPLACEMENTS:-2000}  # slow/speed.sh makes more.

# The script `story` has to print what `plain` does, in three times its processor time, rounded up.
compare() {
  { time "$PROGRAM" run plain --brief > expected; } 2> took
  limit=$(awk '{ print int(3 * ($1 + $2)) + 1 }' took)
  (ulimit -t "$limit"; "$PROGRAM" run story --brief > out) ||
    { echo "$1: failed, or took over $limit s"; exit 1; }
  diff expected out || { echo "$1: the totals differ"; exit 1; }
}

take_turns() {
  awk -v second="$1" 'BEGIN {
    print "laptop ann\n" second
    for (n = 0; n < 50000; n++)
      print "set ann volume", n "\nsync ann bob\nset bob zoom", n "\nsync ann bob"
  }'
}

take_turns "laptop bob" > plain
take_turns "clone ann bob" > story
compare "a laptop and its clone take turns"

# In these, the setting's name is a format for the round's number.
replace_laptops() {
  awk -v key="$1" -v rounds="$replacements" 'BEGIN {
    print "laptop 0"
    for (n = 0; n < rounds; n++)
      print "set", n, sprintf(key, n), "v" n "\nlaptop", n + 1 "\nsync", n, n + 1 "\nretire", n
  }'
}

restore_blank() {
  awk -v key="$1" 'BEGIN {
    print "laptop ann\nlaptop bob\nbackup ann blank"
    for (n = 0; n < 2000; n++)
      print "restore ann blank\nsync ann bob\nset ann", sprintf(key, n), n "\nsync ann bob"
  }'
}

restore_blank "zoom%d" > plain
restore_blank "zoom" > story
compare "a blank backup is restored 2,000 times"

replace_laptops "theme%d" > plain
replace_laptops "theme" > story
compare "a laptop is replaced $replacements times"
