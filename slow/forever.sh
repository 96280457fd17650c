#!/bin/sh
# Runs the built program, $PROGRAM, up to the limits of --forever. Run it in an empty folder.
set -eu
. "$(dirname "$0")/../test/helpers.sh"

# At a mean load of 99.4% it follows all the cycles that it may, and still has a figure under 1.
printf 'task a period 10 deadline 100\n1 100\n18 111\n' > full
"$PROGRAM" full --forever --tolerance 0.9 --summary > out
grep -q '^The forever bound of a did not settle' out

# A cycle of nearly a million jobs, whose work carries over, still settles.
printf 'task a period 499979\n100000 9\n400000 1\ntask b period 500009\n100000 9\n300000 1\n' > huge
"$PROGRAM" huge --forever --span 1 --tolerance 0.102 --summary > out
expect_settled
