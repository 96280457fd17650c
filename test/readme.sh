#!/bin/sh
# Runs each of README.md's examples with the built program, $PROGRAM, and compares its whole output.
set -eu
. "$(dirname "$0")/helpers.sh"

# An example is an indented command, the line "It prints:", and then the indented output.
awk '
  /^    tmp\/odds examples\/plates.txt / { n++; $1 = $2 = ""; print > ("options-" n) }
  /^[^ ]/ { is_output = ($0 == "It prints:"); next }
  is_output { print substr($0, 5) > ("output-" n) }
' "$(dirname "$0")/../README.md"

for example in 1 2 3; do
  expect_exit 0 "$PROGRAM" "$plates" $(cat "options-$example")
  { echo; cat out; echo; } | diff - "output-$example"
done
test ! -e options-4
