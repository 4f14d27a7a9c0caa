#!/bin/sh
# Runs the built program, $PROGRAM, on long stories, the worst links and many seeds, where it exits
# with 1 if its audit fails. It also has to report output that's lost. speed.sh has all that's timed.
set -eu
. "$(dirname "$0")/helpers.sh"

"$PROGRAM" script $big --restores 100 --clones 8 > story
"$PROGRAM" run story > out
expect_line '^Edits: 10000 made'
expect_line '^Forks: [1-9]'
expect_line '^Rescued edits: [1-9]'

"$PROGRAM" random --brief $big --restores 0 --clones 0 > out
expect_line '^Edits: 10000 made, 10000 kept, 0 wiped'
expect_line '^Forks: 0 found'

# The worst links that the options allow.
"$PROGRAM" random --brief --loss 100 > out
expect_line '^Edits: 30 made'
"$PROGRAM" random --brief --loss 0 --repeat 100 --delay 4294967295 > out
expect_line '^Edits: 30 made'

# Output that can't be written.
if [ -c /dev/full ]; then
  code=0
  "$PROGRAM" random > /dev/full 2> out || code=$?
  [ "$code" -eq 3 ] || { echo "expected exit code 3 for lost output, but got $code"; exit 1; }
  expect_line '^lapsync: output was lost'
fi

# Many short stories with frequent restores.
seed=0
while [ "$seed" -lt 300 ]; do
  "$PROGRAM" random --brief --seed "$seed" --restores 10 --clones 3 --delay 10 > out
  seed=$((seed + 1))
done
