// The report's tables, and the figures in them.
import server/scenarios { CommandResult, run_command }
import ./harness { expect_report, job_bounds, two_tasks, with_tool }

test "the whole report" with scenarios {
  expected = """
    task  job  release  due  bound  simulated
    a       1        0    4  0      0
    a       2        4    8  0      0
    b       1        0    5  0.25   0.27 (27)

    task  jobs  worst job  bound  simulated  verdict
    a        2          1  0      0          acceptable
    b        1          1  0.25   0.27 (27)  over tolerance

    Load: 75.0% on average, and 83.3% if every job takes its worst.
    The span is under two cycles, so later jobs may have worse odds. Try --span 72.
    Simulation: 100 runs, consistent with every bound.
    Acceptable at a tolerance of 0.2: 1 of 2 tasks.

    """
  with_tool(() => {
    expect run_command("in --span 5 --tolerance 0.2 --runs 100")
      == CommandResult { exit_code: 1, stdout: expected }
  })
}

test "a summary with no simulation, from standard input" with scenarios {
  expected = """
    task  jobs  worst job  bound  simulated  verdict
    a        2          1  0      -          acceptable
    b        1          1  0.25   -          acceptable

    Load: 75.0% on average, and 83.3% if every job takes its worst.
    The span is under two cycles, so later jobs may have worse odds. Try --span 72.
    Acceptable at a tolerance of 0.25: 2 of 2 tasks.

    """
  with_tool(() => {
    expect run_command("- --span 5 --tolerance 0.25 --runs 0 --summary", input: two_tasks)
      == CommandResult { stdout: expected }
  })
}

test "a task's line shows its worst job, when that isn't the first" with scenarios {
  // The first job is late if it takes 6, and the second if either does.
  expected = """
    task  job  release  due  bound  simulated
    a       1        0    5  0.1    0.098 (98)
    a       2        5   10  0.19   0.187 (187)

    task  jobs  worst job  bound  simulated    verdict
    a        2          2  0.19   0.187 (187)  overloaded

    Load: 102.0% on average, and 120.0% if every job takes its worst.
    Work piles up at this load, so a longer span would show worse odds.
    Simulation: 1,000 runs, consistent with every bound.
    Acceptable at a tolerance of 0.15: 0 of 1 task.

    """
  with_tool(() => {
    expect run_command(
      "- --span 10 --tolerance 0.15 --runs 1000",
      input: "task a period 5\n5 9\n6 1",
    ) == CommandResult { exit_code: 1, stdout: expected }
  })
}

test "a job may finish at its deadline, and one that takes no time still waits" with scenarios {
  expected = """
    task  job  release  due  bound  simulated
    a       1        0    4  0      0
    a       2        4    8  0      0
    a       3        8   12  0      0
    a       4       12   16  0      0
    b       1        0    4  0      0
    b       2        8   12  0      0
    c       1        0    3  1      1 (50)
    c       2        8   11  1      1 (50)

    task  jobs  worst job  bound  simulated  verdict
    a        4          1  0      0          acceptable
    b        2          1  0      0          acceptable
    c        2          1  1      1 (50)     over tolerance

    Load: 75.0% on average, and 75.0% if every job takes its worst.
    Simulation: 50 runs, consistent with every bound.
    Acceptable at a tolerance of 0: 2 of 3 tasks.

    """
  input = "task a period 4\n2 1\ntask b period 8 deadline 4\n2 1\ntask c period 8 deadline 3\n0 1\n"
  expect_report(input, "--span 16 --tolerance 0 --runs 50", 1, expected)
}

test "the verdict goes by the printed bound, even if the exact chance is within" with scenarios {
  expected = """
    task  jobs  worst job  bound   simulated  verdict
    a        2          1  0.1235  -          over tolerance

    Load: 16.2% on average, and 60.0% if every job takes its worst.
    Acceptable at a tolerance of 0.12345: 0 of 1 task.

    """
  input = "task a period 10 deadline 5\n1 87655\n6 12345\n"
  expect_report(input, "--span 20 --tolerance 0.12345 --runs 0 --summary", 1, expected)
}

test "a job that has time to spare, but could starve, gets a bound of 1e-18" with scenarios {
  expected = """
    task  jobs  worst job  bound  simulated  verdict
    a        1          1  0.01   -          over tolerance
    log      1          1  1e-18  -          over tolerance

    Load: 12.0% on average, and 111.0% if every job takes its worst.
    The span is under two cycles, so later jobs may have worse odds. Try --span 200000.
    Work can carry over between cycles, so later jobs may have worse odds. Try --forever.
    Acceptable at a tolerance of 0: 0 of 2 tasks.

    """
  input = "task a period 10\n1 99\n11 1\ntask log period 100000 deadline 1000000000\n1000 1\n"
  expect_report(input, "--span 10 --tolerance 0 --runs 0 --summary", 1, expected)
}

test "a distant deadline is still missed by a job that's too long for it" with scenarios {
  expected = """
    task  jobs  worst job  bound   simulated  verdict
    a        1          1  0.5     -          acceptable
    log      1          1  0.3334  -          acceptable

    Load: 66.7% on average, and 130.0% if every job takes its worst.
    The span is under two cycles, so later jobs may have worse odds. Try --span 20000000000.
    Work can carry over between cycles, so later jobs may have worse odds. Try --forever.
    Acceptable at a tolerance of 0.5: 2 of 2 tasks.

    """
  input = """
    task a period 10
      1 1
      11 1
    task log period 10000000000 deadline 1000000000
      5 2
      2000000000 1
    """
  expect_report(input, "--span 10 --tolerance 0.5 --runs 0 --summary", 0, expected)
}

test "the seed decides the simulation, is 1 unless it's given, and changes no bound"
    with scenarios {
  with_tool(() => {
    command = "in --span 100 --tolerance 0.2 --runs 100"
    first = run_command("{command} --seed 1")
    expect run_command(command) == first
    for seed in [0, 2, -1, Int.max_value(), Int.min_value()] {
      other = run_command("{command} --seed {seed}")
      expect other.stdout != first.stdout
      expect other == run_command("{command} --seed {seed}")
      expect other.exit_code == 1 and job_bounds(other.stdout) == job_bounds(first.stdout)
    }
  })
}

test "a task's name can't send an escape to the terminal, and rewrite a verdict" with scenarios {
  with_tool(() => {
    input = "task a\u{1b}[2K period 5\n1 9\n6 1"
    output = run_command("- --span 5 --tolerance 0.5 --points 1", input: input).stdout
    expect output.count("a\u{fffd}[2K") == 3 and not output.contains("\u{1b}")
  })
}
