// The report's tables, and the figures in them.
import server/scenarios { CommandResult, run_command }
import ./harness { expect_report, job_bounds, two_tasks, with_tool }

test "the whole report" with scenarios {
  expected = """
    task  job  release  due  bound  simulated
    a       1        0    4  0      0
    a       2        4    8  0      0
    b       1        0    5  0.25   0.27 (27)

    task  jobs  worst job  bound  simulated  verdict
    a        2          1  0      0          acceptable
    b        1          1  0.25   0.27 (27)  over tolerance

    Load: 75.0% on average, and 83.3% if every job takes its worst.
    The span is under two cycles, so later jobs may have worse odds. Try --span 72.
    Simulation: 100 runs, consistent with every bound.
    Acceptable at a tolerance of 0.2: 1 of 2 tasks.

    """
  with_tool(() => {
    expect run_command("in --span 5 --tolerance 0.2 --runs 100")
      == CommandResult { exit_code: 1, stdout: expected }
  })
}

test "a summary with no simulation, from standard input" with scenarios {
  expected = """
    task  jobs  worst job  bound  simulated  verdict
    a        2          1  0      -          acceptable
    b        1          1  0.25   -          acceptable

    Load: 75.0% on average, and 83.3% if every job takes its worst.
    The span is under two cycles, so later jobs may have worse odds. Try --span 72.
    Acceptable at a tolerance of 0.25: 2 of 2 tasks.

    """
  with_tool(() => {
    expect run_command("- --span 5 --tolerance 0.25 --runs 0 --summary", input: two_tasks)
      == CommandResult { stdout: expected }
  })
}

test "a task's line shows its worst job, when that isn't the first" with scenarios {
  // The first job is late if it takes 6, and the second if either does.
  expected = """
    task  job  release  due  bound  simulated
    a       1        0    5  0.1    0.098 (98)
    a       2        5   10  0.19   0.187 (187)

    task  jobs  worst job  bound  simulated    verdict
    a        2          2  0.19   0.187 (187)  overloaded

    Load: 102.0% on average, and 120.0% if every job takes its worst.
    Work piles up at this load, so a longer span would show worse odds.
    Simulation: 1,000 runs, consistent with every bound.
    Acceptable at a tolerance of 0.15: 0 of 1 task.

    """
  with_tool(() => {
    expect run_command(
      "- --span 10 --tolerance 0.15 --runs 1000",
      input: "task a period 5\n5 9\n6 1",
    ) == CommandResult { exit_code: 1, stdout: expected }
  })
}

test "a distant deadline is still missed by a job that's too long for it" with scenarios {
  expected = """
    task  jobs  worst job  bound   simulated  verdict
    a        1          1  0.5     -          acceptable
    log      1          1  0.3334  -          acceptable

    Load: 66.7% on average, and 130.0% if every job takes its worst.
    The span is under two cycles, so later jobs may have worse odds. Try --span 20000000000.
    Work can carry over between cycles, so later jobs may have worse odds. Try --forever.
    Acceptable at a tolerance of 0.5: 2 of 2 tasks.

    """
  input = """
    task a period 10
      1 1
      11 1
    task log period 10000000000 deadline 1000000000
      5 2
      2000000000 1
    """
  expect_report(input, "--span 10 --tolerance 0.5 --runs 0 --summary", 0, expected)
}

test "the seed decides the simulation, is 1 unless it's given, and changes no bound"
    with scenarios {
  with_tool(() => {
    command = "in --span 100 --tolerance 0.2 --runs 100"
    first = run_command("{command} --seed 1")
    expect run_command(command) == first
    for seed in [0, 2, -1, Int.max_value(), Int.min_value()] {
      other = run_command("{command} --seed {seed}")
      expect other.stdout != first.stdout
      expect other == run_command("{command} --seed {seed}")
      expect other.exit_code == 1 and job_bounds(other.stdout) == job_bounds(first.stdout)
    }
  })
}

test "a task's name can't send an escape to the terminal, and rewrite a verdict" with scenarios {
  with_tool(() => {
    input = "task a\u{1b}[2K period 5\n1 9\n6 1"
    output = run_command("- --span 5 --tolerance 0.5 --points 1", input: input).stdout
    expect output.count("a\u{fffd}[2K") == 3 and not output.contains("\u{1b}")
  })
}
