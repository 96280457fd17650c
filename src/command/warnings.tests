// The warnings that a job after the span may have worse odds.
import server/scenarios { run_command }
import ../helpers { walking_task }
import ./harness { drifting_tasks, expect_report, job_bounds, with_tool }

test "a span that's one short gets a warning, and a full processor is no overload" with scenarios {
  expected = """
    task  jobs  worst job  bound  simulated  verdict
    a        6          1  0      0          acceptable
    b        4          1  0      0          acceptable

    Load: 100.0% on average, and 100.0% if every job takes its worst.
    The span is under two cycles, so later jobs may have worse odds. Try --span 25.
    Simulation: 10,000 runs, consistent with every bound.
    Acceptable at a tolerance of 0: 2 of 2 tasks.

    """
  input = "task a period 4\n2 1\ntask b period 6 deadline 12 offset 1\n3 1\n"
  expect_report(input, "--span 24 --tolerance 0 --summary", 0, expected)
}

test "a span that hides a late job gets a warning, which changes no verdict" with scenarios {
  expected = """
    task  jobs  worst job  bound  simulated  verdict
    a      100          1  0      0          acceptable
    b      100          1  0      0          acceptable

    Load: 90.0% on average, and 90.0% if every job takes its worst.
    The span is under two cycles, so later jobs may have worse odds. Try --span 2002400.
    Simulation: 10,000 runs, consistent with every bound.
    Acceptable at a tolerance of 0: 2 of 2 tasks.

    """
  expect_report(drifting_tasks, "--span 100000 --tolerance 0 --summary", 0, expected)
}

test "the suggested span shows that late job, and gets no warning" with scenarios {
  expected = """
    task  jobs  worst job  bound  simulated  verdict
    a     2003          1  0      -          acceptable
    b     2000        102  1      -          over tolerance

    Load: 90.0% on average, and 90.0% if every job takes its worst.
    Acceptable at a tolerance of 0: 1 of 2 tasks.

    """
  expect_report(drifting_tasks, "--span 2002400 --tolerance 0 --runs 0 --summary", 1, expected)
}

test "a span of over 1e18 isn't suggested" with scenarios {
  expected = """
    task  jobs  worst job  bound  simulated  verdict
    a        2          1  0      -          acceptable
    b        3          1  0      -          acceptable

    Load: 0.0% on average, and 0.0% if every job takes its worst.
    The span is under two cycles, so later jobs may have worse odds.
    Acceptable at a tolerance of 0: 2 of 2 tasks.

    """
  input = "task a period 1000000007\n1000 1\ntask b period 999999937\n1000 1\n"
  expect_report(input, "--span 2000000000 --tolerance 0 --runs 0 --summary", 0, expected)
}

test "one cycle isn't enough, even if the worst case fits" with scenarios {
  // Task a starts too late to delay the first job of b fully, so only the second holds up c.
  input = """
    task a period 2 offset 2
      1 1
    task b period 12
      3 1
    task c period 12 deadline 2 offset 5
      1 1
    """
  with_tool(() => {
    one = run_command("- --span 17 --tolerance 0 --runs 0", input: input)
    expect one.exit_code == 0 and one.stdout.contains("Try --span 29.\n")
    two = run_command("- --span 29 --tolerance 0 --runs 0", input: input)
    expect two.exit_code == 1 and not two.stdout.contains("two cycles")
  })
}

test "work that can carry over gets a warning, which changes no verdict" with scenarios {
  expected = """
    task  jobs  worst job  bound  simulated  verdict
    a        2          1  0      0          acceptable

    Load: 75.0% on average, and 150.0% if every job takes its worst.
    The span is under two cycles, so later jobs may have worse odds. Try --span 20.
    Work can carry over between cycles, so later jobs may have worse odds. Try --forever.
    Simulation: 10,000 runs, consistent with every bound.
    Acceptable at a tolerance of 0.01: 1 of 1 task.

    """
  expect_report(walking_task(deadline: 20), "--span 15 --tolerance 0.01 --summary", 0, expected)
}

test "if the worst case doesn't fit, the odds can go on rising after two cycles" with scenarios {
  with_tool(() => {
    input = "task a period 10\n9 9\n15 1"
    two = run_command("- --span 20 --tolerance 0.2 --runs 0", input: input)
    expect two.exit_code == 0 and not two.stdout.contains("two cycles")
    expect two.stdout.contains("Work can carry over")
    three = run_command("- --span 30 --tolerance 0.2 --runs 0", input: input)
    expect three.exit_code == 1 and job_bounds(three.stdout) == ["0.1", "0.19", "0.271"]
  })
}
