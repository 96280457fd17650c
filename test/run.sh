#!/bin/sh
# Tests the output and exit codes of the built program, $PROGRAM. It runs in an empty folder.
set -eu
. "$(dirname "$0")/helpers.sh"

expect_exit 0 "$PROGRAM" "$plates" --span 80000 --tolerance 1e-4
expect_text out 'inspect    4    62000   80000  1.001e-5'
expect_text out 'consistent with every bound'
expect_text out 'Try --span 82000.'

# Its forever bounds, on the measured computer and on slower ones.
expect_exit 0 "$PROGRAM" "$plates" --forever --tolerance 1e-4
expect_text out 'archive     3          3  1.885e-7  0          1.885e-7  acceptable'
expect_exit 0 "$PROGRAM" "$plates" --forever --tolerance 1e-4 --speed 90 --summary
expect_text out 'archive     3          3  5.441e-5  0          5.441e-5  acceptable'
expect_text out 'Speed: 90% of the measured computer.'
expect_exit 1 "$PROGRAM" "$plates" --forever --tolerance 1e-4 --speed 80 --summary

# Its full span gets no warning about its length.
expect_exit 0 "$PROGRAM" "$plates" --span 82000 --tolerance 1e-4
test "$(grep -c 'two cycles' out)" = 0

expect_exit 1 "$PROGRAM" - --span 80000 --tolerance 1e-6 < "$plates"
expect_text out '3 of 4 tasks'

# A long job under short ones is refused for want of points, and is told so.
{ cat "$plates"; printf 'task report period 10000000\n500000 9990\n4000000 10\n'; } > long-job
expect_exit 1 "$PROGRAM" long-job --span 10000000 --tolerance 1e-4 --runs 100 --summary
expect_text out 'The bound of report comes from merged points, so it may be loose. Try more --points.'
expect_exit 0 "$PROGRAM" long-job --span 10000000 --tolerance 1e-4 --runs 100 --summary --points 8000

# The report is the same on any number of cores.
for cores in 1 3; do
  expect_exit 0 env STET_CORES=$cores "$PROGRAM" "$plates" --span 80000 --tolerance 1e-4 --runs 500000 --seed 7
  mv out "on-$cores"
done
grep -q '([0-9]*)' on-1
cmp on-1 on-3

# A report that's lost isn't a success.
if [ -w /dev/full ]; then
  expect_exit 2 sh -c '"$0" "$1" --span 80000 --tolerance 1 > /dev/full' "$PROGRAM" "$plates"
  expect_text err 'the output is incomplete'
fi

# Nor is one whose reader stops early. That ends the command as it would a C program.
printf 'task a period 1\n1 1\n' > long
{ "$PROGRAM" long --span 50000 --tolerance 1 --runs 0 || echo $? > code; } | head -n 1 > out
expect_text code 141

expect_exit 2 "$PROGRAM" missing --span 1 --tolerance 0
expect_text err 'no such file or folder'

expect_exit 0 "$PROGRAM" --help
expect_text out usage
