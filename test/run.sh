#!/bin/sh
# Tests the output and exit codes of the built program, $PROGRAM. It runs in an empty folder.
set -eu

plates="$(dirname "$0")/../examples/plates.txt"

# Runs a command, saves what it prints in the files out and err, and checks its exit code.
expect_exit() {
  expected_code=$1
  shift
  code=0
  "$@" > out 2> err || code=$?
  if [ "$code" != "$expected_code" ]; then
    echo "$*: expected exit code $expected_code, but got $code: $(cat err)"
    exit 1
  fi
}

expect_text() {
  grep -qF -- "$2" "$1" || { echo "expected '$2' in $1, but got: $(cat "$1")"; exit 1; }
}

expect_exit 0 "$PROGRAM" "$plates" --span 80000 --tolerance 1e-4
expect_text out 'inspect    4    62000   80000  1.001e-5'
expect_text out 'consistent with every bound'

expect_exit 1 "$PROGRAM" - --span 80000 --tolerance 1e-6 < "$plates"
expect_text out '3 of 4 tasks'

expect_exit 2 "$PROGRAM" missing --span 1 --tolerance 0
expect_text err 'no such file or folder'

expect_exit 0 "$PROGRAM" --help
expect_text out usage
