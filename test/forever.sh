#!/bin/sh
# Runs the built program, $PROGRAM, with --forever on large inputs.
set -eu
. "$(dirname "$0")/helpers.sh"

run_forever() {
  "$PROGRAM" "$@" --forever --summary
}

# It takes some 17,000 cycles to settle, and then over a quarter of its jobs are late.
printf 'task a period 10 deadline 100\n1 1\n18 1\n' > slow
expect_exit 1 run_forever slow --tolerance 0
grep -q '^a  *2  *1  *0  *0  *0\.2711  *over tolerance$' out
expect_settled

# With too few points its bound is 1, and only the merging can tell why.
expect_exit 1 run_forever slow --tolerance 0.3 --points 100
grep -q '^The bound of a comes from merged points' out

# Six tasks at a mean load of 88%, with 300 bins each and 300 jobs in a cycle. If every job were
# followed by itself, merging would take the lowest task's bound to 1.
awk 'BEGIN {
  split("1 4 8 10 50 200", periods)
  for (task = 1; task <= 6; task++) {
    period = periods[task] * 1000000
    printf "task t%d period %d deadline %d\n", task, period, 2 * period
    for (bin = 1; bin <= 300; bin++) printf "%d 1\n", period * 0.88 / 6 * bin / 150.5 + bin * bin % 47
  }
}' > six
expect_exit 0 run_forever six --tolerance 0.03 --runs 1000
grep -q '^Load: 88.0%' out
expect_settled

# The most jobs that a full span may have.
crowded_tasks > crowded
expect_exit 0 run_forever crowded --tolerance 0 --runs 0
grep -q '^a  *1999998 ' out

# A histogram of 100,000 bins, whose work carries over.
wide_task 70000 > wide
expect_exit 0 run_forever wide --tolerance 0.19
expect_settled

# 300 tasks, a third of which don't fit at worst.
many_tasks > many
expect_exit 0 run_forever many --tolerance 1e-12 --runs 100
expect_settled
