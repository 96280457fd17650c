#!/bin/sh
# Runs the built program, $PROGRAM, with --speed on large inputs. At a speed of 9999, a unit of time
# has as many ticks. Exit code 0 also says that the simulation contradicted no bound.
set -eu
. "$(dirname "$0")/helpers.sh"

# A histogram of 100,000 bins up to 1e18, whose ticks don't fit in 64 bits. At this speed, a tenth of
# them are past the deadline.
awk 'BEGIN {
  print "task a period 20000000000000000 deadline 9000901000000000"
  for (i = 0; i < 100000; i++) printf "%d9999999999999 1\n", i
}' > huge
"$PROGRAM" huge --forever --tolerance 0.102 --speed 9999 --summary > out
grep -q '^a  *2  *[12]  *0\.10' out
grep -q '^Load: 25.0% on average, and 50.0% if' out

# As many bins, whose work carries over. On the measured computer, their forever bound is 0.1882.
wide_task 70000 > wide
"$PROGRAM" wide --forever --tolerance 0.175 --speed 101 --summary > out
expect_settled

# The most jobs that a full span may have.
crowded_tasks > crowded
"$PROGRAM" crowded --forever --tolerance 0 --runs 0 --speed 9999 --summary > out
grep -q '^a  *1999998 ' out
