# What run.sh and speed.sh share. Each of them reads this file, which is not a test itself.

# The file `out` has to have a line that matches this pattern.
expect_line() {
  grep -qE -- "$1" out || { echo "expected '$1', but got: $(tail -n 5 out)"; exit 1; }
}

# The mix of a long story over bad links.
big="--laptops 8 --edits 10000 --syncs 10000 --crashes 300 --cuts 50 --loss 30 --repeat 30 --delay 40"
