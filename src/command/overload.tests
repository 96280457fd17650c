// Tasks whose work piles up.
import server/scenarios
import ./harness { expect_report }

test "a task that falls further behind with every job is overloaded" with scenarios {
  expected = """
    task  jobs  worst job  bound  simulated  verdict
    a       10          1  0      0          overloaded

    Load: 110.0% on average, and 110.0% if every job takes its worst.
    Work piles up at this load, so a longer span would show worse odds.
    Simulation: 10,000 runs, consistent with every bound.
    Acceptable at a tolerance of 0: 0 of 1 task.

    """
  input = "task a period 10 deadline 100\n11 1\n"
  expect_report(input, "--span 100 --tolerance 0 --summary", 1, expected)
}

test "the tasks above the first overloaded one are judged by their bounds" with scenarios {
  input = """
    task a period 10
      1 1
      3 1
    task b period 10 deadline 5
      2 1
      4 1
    task c period 20 deadline 200
      10 1
    task d period 20 deadline 1
      1 1
    """
  expected = """
    task  job  release  due  bound  simulated
    a       1        0   10  0      -
    a       2       10   20  0      -
    a       3       20   30  0      -
    a       4       30   40  0      -
    b       1        0    5  0.25   -
    b       2       10   15  0.25   -
    b       3       20   25  0.25   -
    b       4       30   35  0.25   -
    c       1        0  200  0      -
    c       2       20  220  0      -
    d       1        0    1  1      -
    d       2       20   21  1      -

    task  jobs  worst job  bound  simulated  verdict
    a        4          1  0      -          acceptable
    b        4          1  0.25   -          over tolerance
    c        2          1  0      -          overloaded
    d        2          1  1      -          overloaded

    Load: 105.0% on average, and 125.0% if every job takes its worst.
    Work piles up at this load, so a longer span would show worse odds.
    Acceptable at a tolerance of 0.1: 1 of 4 tasks.

    """
  expect_report(input, "--span 40 --tolerance 0.1 --runs 0", 1, expected)
}

test "a mean load of just 100% is an overload if the times vary, at any tolerance" with scenarios {
  expected = """
    task  jobs  worst job  bound  simulated  verdict
    a        2          1  0.5    -          overloaded

    Load: 100.0% on average, and 150.0% if every job takes its worst.
    Work piles up at this load, so a longer span would show worse odds.
    Acceptable at a tolerance of 1: 0 of 1 task.

    """
  input = "task a period 10\n5 1\n15 1\n"
  expect_report(input, "--span 20 --tolerance 1 --runs 0 --summary", 1, expected)
}

test "an overload over a short span gets both warnings, and no advice on points" with scenarios {
  expected = """
    task  jobs  worst job  bound  simulated  verdict
    a        1          1  1      0          overloaded

    Load: 1000.0% on average, and 990000000010.0% if every job takes its worst.
    Work piles up at this load, so a longer span would show worse odds.
    The span is under two cycles, so later jobs may have worse odds. Try --span 20.
    Simulation: 10,000 runs, consistent with every bound.
    Acceptable at a tolerance of 0.5: 0 of 1 task.

    """
  input = "task a period 10\n1 999999999\n99000000001 1\n"
  expect_report(input, "--span 10 --tolerance 0.5 --points 1 --summary", 1, expected)
}
