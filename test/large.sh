#!/bin/sh
# Runs the built program, $PROGRAM, on large inputs. Exit code 0 also says that the simulation
# contradicted no bound.
set -eu
. "$(dirname "$0")/helpers.sh"

# Ten tasks at a mean load of 77%, with 40 uneven bins each, in nanoseconds.
awk 'BEGIN {
  split("1 2 4 5 10 10 20 25 50 100", periods)
  for (task = 1; task <= 10; task++) {
    period = periods[task] * 1000000
    printf "task t%d period %d\n", task, period
    for (bin = 0; bin < 40; bin++) {
      printf "%d %d\n", period * (0.045 + 0.008 * bin) + bin * bin * 37 % 1000, 1e6 * exp(-bin / 4.5)
    }
  }
}' > busy
"$PROGRAM" busy --span 300000000 --tolerance 0.005 --runs 30000 > out
grep -q '^t10  *3  *200000000  *300000000 ' out
grep -q '10 of 10 tasks' out

# The residue of rounding mustn't make the bounds creep up over a long span.
"$PROGRAM" busy --span 4000000000 --tolerance 0.012 --points 1000 --runs 100 --summary > out

# A line for each of 200,000 jobs. The ninth is the first that eight slow jobs in a row can make
# late, which puts its exact chance just over 0.01.
printf 'task a period 10\n3 99\n11 1\n' > long
"$PROGRAM" long --span 2000000 --tolerance 0.011 --runs 100 > out
test "$(awk '$1 == "a" && $2 <= 8 && $5 == "0.01"' out | wc -l)" = 8
test "$(awk '$1 == "a" && $2 > 8 && $5 == "0.01001"' out | wc -l)" = 199992

# A histogram of 100,000 bins, a tenth of which are past the deadline.
wide_task 200000 > wide
"$PROGRAM" wide --span 1000000 --tolerance 0.102 --summary > out
grep -q '^a  *5  *[1-5]  *0\.10' out

# 300 tasks.
many_tasks > many
"$PROGRAM" many --span 2000 --tolerance 1e-12 --summary > out
grep -q '300 of 300 tasks' out

# A minute of the example, in which the lowest task has no real deadline.
plates_with_deadline 1000000000000 > background
"$PROGRAM" background --span 60000000 --tolerance 1e-4 --runs 100 --summary > out
grep -q '^archive  *1500  *1  *1e-18 ' out

# 2,000 tasks whose cycle has thousands of digits. Each takes just under a thousandth of the
# processor, so the first 1,000 fit.
awk 'BEGIN { for (i = 1; i <= 2000; i++) printf "task t%d period 100000000000%04d\n1000000000000 1\n", i, i }' > crowd
expect_exit 1 "$PROGRAM" crowd --span 1 --tolerance 1 --runs 10 --summary
test "$(grep -c ' overloaded$' out)" = 1000
grep -q '^t1000 .* acceptable$' out
grep -q 'may have worse odds\.$' out
