#!/bin/sh
# Runs the built program, $PROGRAM, on background tasks with distant deadlines.
set -eu

# Runs it with these arguments, and checks its exit code. The report goes in out. Each run needs a
# few seconds of the processor, and is stopped after 30, however busy the machine is.
expect_exit() {
  expected_code=$1
  shift
  code=0
  (ulimit -t 30; exec "$PROGRAM" "$@" --tolerance 1e-4 --runs 100 --summary) > out || code=$?
  test "$code" = "$expected_code" || { echo "$*: exit code $code"; cat out; exit 1; }
}

# The task's bound has to be under 1e-12, and not 0.
expect_tiny_bound() {
  grep -q "^$1  *[0-9]*  *[0-9]*  *[0-9.]*e-1[3-8] " out || { cat out; exit 1; }
}

sed 's/deadline 60000/deadline 1000000000/' "$(dirname "$0")/../examples/plates.txt" > far

# One run in which the disk stalled.
for stall in 200000 1000000; do
  { cat far; echo "$stall 1"; } > stalled
  expect_exit 0 stalled --span 10000000
  expect_tiny_bound archive
done

# Slower computers, on which the tasks above have mean loads of 89.7% and 98.7%.
for speed in 55 50; do
  expect_exit 1 far --span 1000000 --speed $speed
  expect_tiny_bound archive
done

# Four tasks that each take just a quarter of the processor at worst, in a cycle of over 1e15.
cat > full <<EOF
task a period 10004
  1000 99
  2501 1
task b period 16668
  2000 99
  4167 1
task c period 33332
  4000 99
  8333 1
task d period 41668
  5000 99
  10417 1
task log period 1000000 deadline 1000000000000
  100 1
EOF
expect_exit 0 full --span 100000000
expect_tiny_bound log
