# What the scripts in test/ and slow/ share. Each runs in an empty folder, and reads this with `.`.

plates="$(dirname "$0")/../examples/plates.txt"

# Runs a command, saves what it prints in the files out and err, and checks its exit code.
expect_exit() {
  expected_code=$1
  shift
  code=0
  "$@" > out 2> err || code=$?
  if [ "$code" != "$expected_code" ]; then
    echo "$*: expected exit code $expected_code, but got $code"
    cat out err
    exit 1
  fi
}

expect_text() {
  grep -qF -- "$2" "$1" || { echo "expected '$2' in $1, but got: $(cat "$1")"; exit 1; }
}

expect_settled() {
  test "$(grep -c 'did not settle' out)" = 0
}

# The rest each print a list of tasks.

# The example, with this deadline for its lowest task.
plates_with_deadline() {
  sed "s/deadline 60000/deadline $1/" "$plates"
}

# A task of this period with 100,000 bins, a tenth of which are past its deadline.
wide_task() {
  echo "task a period $1 deadline 90000"
  awk 'BEGIN { for (i = 1; i <= 100000; i++) print i, 1 }'
}

# Two tasks whose full span has the most jobs that --forever allows.
crowded_tasks() {
  printf 'task a period 1\n0 1\ntask b period 999999\n5 1\n9 1\n'
}

# 300 tasks, a third of which don't fit at worst.
many_tasks() {
  awk 'BEGIN { for (i = 1; i <= 300; i++) print "task t" i " period 1000\n1 9\n5 1" }'
}
