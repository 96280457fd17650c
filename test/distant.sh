#!/bin/sh
# Runs the built program, $PROGRAM, on background tasks with distant deadlines.
set -eu
. "$(dirname "$0")/helpers.sh"

# Each run needs a few seconds of the processor, and is stopped after 30, however busy the machine
# is.
run_briefly() {
  (ulimit -t 30; exec "$PROGRAM" "$@" --tolerance 1e-4 --runs 100 --summary)
}

# The task's bound has to be under 1e-12, and not 0.
expect_tiny_bound() {
  grep -q "^$1  *[0-9]*  *[0-9]*  *[0-9.]*e-1[3-8] " out || { cat out; exit 1; }
}

plates_with_deadline 1000000000 > far

# One run in which the disk stalled.
for stall in 200000 1000000; do
  { cat far; echo "$stall 1"; } > stalled
  expect_exit 0 run_briefly stalled --span 10000000
  expect_tiny_bound archive
done

# Slower computers, on which the tasks above have mean loads of 89.7% and 98.7%.
for speed in 55 50; do
  expect_exit 1 run_briefly far --span 1000000 --speed $speed
  expect_tiny_bound archive
done

# Four tasks that each take just a quarter of the processor at worst, in a cycle of over 1e15.
cat > full <<EOF
task a period 10004
  1000 99
  2501 1
task b period 16668
  2000 99
  4167 1
task c period 33332
  4000 99
  8333 1
task d period 41668
  5000 99
  10417 1
task log period 1000000 deadline 1000000000000
  100 1
EOF
expect_exit 0 run_briefly full --span 100000000
expect_tiny_bound log
