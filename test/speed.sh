#!/bin/bash
# All the checks of $PROGRAM's speed. The first have a fixed time limit. The rest time a long script
# against a like one that has nothing to make it slow.
set -eu
. "$(dirname "$0")/helpers.sh"
TIMEFORMAT='%U %S'
replacements=${REPLACEMENTS:-2000}  # slow/speed.sh makes more.

# A long story with removals and the worst clocks.
timeout 30 "$PROGRAM" random $big --restores 100 --clones 8 --unsets 2000 --skew 4294967295 > out
expect_line '^Edits: 12000 made'
expect_line ' finds a conflict: .* unset\) hides '

# A message's conflicts must be found without visiting every setting.
awk 'BEGIN {
  print "laptop ann\nlaptop bob"
  for (key = 0; key < 50000; key++) print "set ann", key, "on\nunset bob", key, "\nsync ann bob"
}' > story
timeout 30 "$PROGRAM" run story --brief > out
expect_line '^Conflicts: 50000 open'

# Retiring a laptop mustn't visit all the others.
awk 'BEGIN {
  print "laptop 0\nset 0 theme dark"
  for (pc = 1; pc <= 120000; pc++) print "clone 0", pc
  for (pc = 0; pc < 120000; pc++) print "retire", pc
}' > story
timeout 30 "$PROGRAM" run story > out
expect_line '^    120000 is 0$'
expect_line '^Edits: 1 made, 1 kept'

# Each takes a few seconds at most, and would take minutes if its time grew with the count's square.
for count in laptops edits unsets syncs restores clones crashes cuts; do
  timeout 30 "$PROGRAM" random --brief --edits 1 "--$count" 120000 > out ||
    { echo "--$count 120000 failed, or took too long"; exit 1; }
done

# The script `story` has to print what `plain` does, in three times its processor time, rounded up.
compare() {
  { time "$PROGRAM" run plain --brief > expected; } 2> took
  limit=$(awk '{ print int(3 * ($1 + $2)) + 1 }' took)
  { time (ulimit -t "$limit"; "$PROGRAM" run story --brief > out 2>&3); } 3>&2 2>> took ||
    { echo "$1: failed, or took over $limit s"; exit 1; }
  diff expected out || { echo "$1: the totals differ"; exit 1; }
  awk -v name="$1" 'NR == 1 { plain = $1 + $2 }
    END { printf "%s: %.1f s, against %.1f s\n", name, $1 + $2, plain }' took
}

take_turns() {
  awk -v second="$1" 'BEGIN {
    print "laptop ann\n" second
    for (n = 0; n < 50000; n++)
      print "set ann volume", n "\nsync ann bob\nset bob zoom", n "\nsync ann bob"
  }'
}

take_turns "laptop bob" > plain
take_turns "clone ann bob" > story
compare "a laptop and its clone take turns"

# In these, the setting's name is a format for the round's number.
replace_laptops() {
  awk -v key="$1" -v rounds="$replacements" 'BEGIN {
    print "laptop 0"
    for (n = 0; n < rounds; n++)
      print "set", n, sprintf(key, n), "v" n "\nlaptop", n + 1 "\nsync", n, n + 1 "\nretire", n
  }'
}

restore_blank() {
  awk -v key="$1" 'BEGIN {
    print "laptop ann\nlaptop bob\nbackup ann blank"
    for (n = 0; n < 2000; n++)
      print "restore ann blank\nsync ann bob\nset ann", sprintf(key, n), n "\nsync ann bob"
  }'
}

restore_blank "zoom%d" > plain
restore_blank "zoom" > story
compare "a blank backup is restored 2,000 times"

replace_laptops "theme%d" > plain
replace_laptops "theme" > story
compare "a laptop is replaced $replacements times"
