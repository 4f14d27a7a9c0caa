#!/bin/sh
# Runs the built program, $PROGRAM, on long stories. It exits with 1 if its audit fails.
set -eu

expect_line() {
  grep -qE -- "$1" out || { echo "expected '$1', but got: $(tail -n 5 out)"; exit 1; }
}

big="--laptops 8 --edits 10000 --syncs 10000 --crashes 300 --cuts 50 --loss 30 --repeat 30 --delay 40"

"$PROGRAM" script $big --restores 100 --clones 8 > story
"$PROGRAM" run story > out
expect_line '^Edits: 10000 made'
expect_line '^Forks: [1-9]'
expect_line '^Rescued edits: [1-9]'

"$PROGRAM" random --brief $big --restores 0 --clones 0 > out
expect_line '^Edits: 10000 made, 10000 kept, 0 wiped'
expect_line '^Forks: 0 found'

timeout 30 "$PROGRAM" random $big --restores 100 --clones 8 --unsets 2000 --skew 4294967295 > out
expect_line '^Edits: 12000 made'
expect_line ' finds a conflict: .* unset\) hides '

# A message's conflicts must be found without visiting every setting.
awk 'BEGIN {
  print "laptop ann\nlaptop bob"
  for (key = 0; key < 50000; key++) print "set ann", key, "on\nunset bob", key, "\nsync ann bob"
}' > story
timeout 30 "$PROGRAM" run story --brief > out
expect_line '^Conflicts: 50000 open'

# Retiring a laptop mustn't visit all the others.
awk 'BEGIN {
  print "laptop 0\nset 0 theme dark"
  for (pc = 1; pc <= 120000; pc++) print "clone 0", pc
  for (pc = 0; pc < 120000; pc++) print "retire", pc
}' > story
timeout 30 "$PROGRAM" run story > out
expect_line '^    120000 is 0$'
expect_line '^Edits: 1 made, 1 kept'

# Each takes a few seconds at most, and would take minutes if its time grew with the count's square.
for count in laptops edits unsets syncs restores clones crashes cuts; do
  timeout 30 "$PROGRAM" random --brief --edits 1 "--$count" 120000 > out ||
    { echo "--$count 120000 failed, or took too long"; exit 1; }
done

# The worst links that the options allow.
"$PROGRAM" random --brief --loss 100 > out
expect_line '^Edits: 30 made'
"$PROGRAM" random --brief --loss 0 --repeat 100 --delay 4294967295 > out
expect_line '^Edits: 30 made'

if [ -c /dev/full ]; then
  code=0
  "$PROGRAM" random > /dev/full 2> out || code=$?
  [ "$code" -eq 3 ] || { echo "expected exit code 3 for lost output, but got $code"; exit 1; }
  expect_line '^lapsync: output was lost'
fi

seed=0
while [ "$seed" -lt 300 ]; do
  "$PROGRAM" random --brief --seed "$seed" --restores 10 --clones 3 --delay 10 > out
  seed=$((seed + 1))
done
