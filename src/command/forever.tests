// The --forever option.
import server/scenarios { run_command }
import ../helpers { walking_task }
import ./harness { drifting_tasks, expect_report, refusal, with_tool }

test "--forever finds the late job that a short span hides" with scenarios {
  expected = """
    task  jobs  worst job  bound  simulated  forever  verdict
    a      100          1  0      0          0        acceptable
    b      100          1  0      0          1        over tolerance

    Load: 90.0% on average, and 90.0% if every job takes its worst.
    Simulation: 10,000 runs, consistent with every bound.
    Acceptable forever at a tolerance of 0: 1 of 2 tasks.

    """
  expect_report(drifting_tasks, "--forever --span 100000 --tolerance 0 --summary", 1, expected)
}

test "--forever bounds the odds that a backlog builds up to" with scenarios {
  expected = """
    task  job  release  due  bound  simulated
    a       1        0   20  0      0
    a       2       10   30  0      0

    task  jobs  worst job  bound  simulated  forever  verdict
    a        2          1  0      0          0.03704  over tolerance

    Load: 75.0% on average, and 150.0% if every job takes its worst.
    Simulation: 10,000 runs, consistent with every bound.
    Acceptable forever at a tolerance of 0.01: 0 of 1 task.

    """
  expect_report(walking_task(deadline: 20), "--forever --tolerance 0.01", 1, expected)
}

test "a forever bound that equals the tolerance is within it" with scenarios {
  expected = """
    task  jobs  worst job  bound  simulated  forever   verdict
    a        1          1  0      0          1.882e-6  acceptable

    Load: 75.0% on average, and 150.0% if every job takes its worst.
    Simulation: 10,000 runs, consistent with every bound.
    Acceptable forever at a tolerance of 1.882e-6: 1 of 1 task.

    """
  expect_report(
    walking_task(deadline: 65),
    "--forever --span 1 --tolerance 1.882e-6 --summary",
    0,
    expected,
  )
}

test "an overloaded task's forever bound is 1, and those above it get their own" with scenarios {
  input = """
    task grab period 10000
      3000 9
      5000 1
    task inspect period 20000 deadline 40000
      8000 60
      14000 30
      24000 10
    task log period 20000 deadline 1000000
      3000 1
    """
  expected = """
    task     jobs  worst job  bound     simulated  forever  verdict
    grab        4          1  0         -          0        acceptable
    inspect     2          2  0.01118   -          0.08361  over tolerance
    log         2          2  4.306e-4  -          1        overloaded

    Load: 104.0% on average, and 185.0% if every job takes its worst.
    Work piles up at this load, so a longer span would show worse odds.
    Acceptable forever at a tolerance of 0.05: 1 of 3 tasks.

    """
  expect_report(input, "--forever --tolerance 0.05 --runs 0 --summary", 1, expected)
}

test "a task whose worst case fits keeps its bound, above one whose work carries over"
    with scenarios {
  input = """
    task a period 10
      1 1
      3 1
    task b period 10 deadline 5
      2 1
      4 1
    task c period 20 deadline 30 offset 7
      4 9
      20 1
    """
  expected = """
    task  job  release  due  bound    simulated
    a       1        0   10  0        -
    a       2       10   20  0        -
    a       3       20   30  0        -
    a       4       30   40  0        -
    a       5       40   50  0        -
    b       1        0    5  0.25     -
    b       2       10   15  0.25     -
    b       3       20   25  0.25     -
    b       4       30   35  0.25     -
    b       5       40   45  0.25     -
    c       1        7   37  0.09844  -
    c       2       27   57  0.1326   -

    task  jobs  worst job  bound   simulated  forever  verdict
    a        5          1  0       -          0        acceptable
    b        5          1  0.25    -          0.25     acceptable
    c        2          2  0.1326  -          0.1617   acceptable

    Load: 78.0% on average, and 170.0% if every job takes its worst.
    Acceptable forever at a tolerance of 0.25: 3 of 3 tasks.

    """
  expect_report(input, "--forever --tolerance 0.25 --runs 0", 0, expected)
}

test "a forever bound counts a task that starts late, beyond a short span" with scenarios {
  input = """
    task a period 4 offset 3
      1 9
      4 1
    task b period 6 deadline 9
      2 4
      5 1
    """
  expected = """
    task  job  release  due  bound  simulated
    a       1        3    7  0      -
    b       1        0    9  0.02   -

    task  jobs  worst job  bound  simulated  forever  verdict
    a        1          1  0      -          0        acceptable
    b        1          1  0.02   -          0.07041  over tolerance

    Load: 75.8% on average, and 183.3% if every job takes its worst.
    Acceptable forever at a tolerance of 0.05: 1 of 2 tasks.

    """
  expect_report(input, "--forever --span 4 --tolerance 0.05 --runs 0", 1, expected)
}

test "a load that's too near 100% gets a safe figure, and says so" with scenarios {
  expected = """
    task  jobs  worst job  bound  simulated  forever  verdict
    a        2          1  0      -          1        over tolerance

    Load: 100.0% on average, and 150.0% if every job takes its worst.
    The forever bound of a did not settle, so it may be loose.
    Acceptable forever at a tolerance of 0.5: 0 of 1 task.

    """
  input = "task a period 10 deadline 20\n5 1000001\n15 1000000"
  expect_report(input, "--forever --tolerance 0.5 --runs 0 --summary", 1, expected)
}

test "a bound that's printed as 1 in the span is 1 forever, and has settled" with scenarios {
  expected = """
    task  jobs  worst job  bound  simulated  forever  verdict
    a        2          1  1      -          1        over tolerance

    Load: 99.6% on average, and 180.0% if every job takes its worst.
    Acceptable forever at a tolerance of 0.5: 0 of 1 task.

    """
  input = "task a period 10 deadline 1\n1 1\n2 100000\n18 99000\n"
  expect_report(input, "--forever --tolerance 0.5 --runs 0 --summary", 1, expected)
}

test "--span can be left out just with --forever, and is then the full span" with scenarios {
  with_tool(() => {
    options = "--forever --tolerance 0.25 --runs 10"
    result = run_command("in {options}")
    expect result.exit_code == 0 and result == run_command("in {options} --span 72")
    expect run_command("in --tolerance 0.25") == refusal("--span is needed (see --help)")
  })
}

test "--forever still refuses a given span that ends before a task starts" with scenarios {
  with_tool(() => {
    input = "task a period 10\n1 1\ntask archive period 10 offset 5\n1 1\n"
    expect run_command("- --forever --span 5 --tolerance 0.1 --speed 300", input: input)
      == refusal("the span ends before the first job of archive")
  })
}

test "--forever refuses a cycle that's too long, whatever the span" with scenarios {
  reason = "the cycle is too long for --forever: the latest offset plus two cycles"
  with_tool(() => {
    for span in ["", " --span 1", " --span 1000", " --span 1000000000000000000"] {
      command = "- --forever --tolerance 0{span}"
      expect run_command(command, input: "task a period 1000003\n10 1\ntask b period 999983\n10 1")
        == refusal("{reason} has over 2,000,000 jobs")
      expect run_command(command, input: "task a period 500000000000000000 offset 1\n1 1")
        == refusal("{reason} ends after time 1e18")
    }
  })
}
