// The --speed option.
import server/scenarios { run_command }
import ../chance { whole }
import ./harness { expect_report, job_bounds, late_runs_in, refusal, rows_of, with_tool }

test "a faster computer takes less time over each job" with scenarios {
  expected = """
    task     job  release  due  bound  simulated
    grab       1        0   10  0      0
    grab       2       20   30  0      0
    grab       3       40   50  0      0
    grab       4       60   70  0      0
    grab       5       80   90  0      0
    inspect    1        2   32  0      0
    inspect    2       42   72  0      0

    task     jobs  worst job  bound  simulated  verdict
    grab        5          1  0      0          acceptable
    inspect     2          1  0      0          acceptable

    Speed: 200% of the measured computer.
    Load: 42.5% on average, and 55.0% if every job takes its worst.
    Simulation: 10,000 runs, consistent with every bound.
    Acceptable at a tolerance of 0: 2 of 2 tasks.

    """
  input = "task grab period 20 deadline 10\n8 1\n12 1\ntask inspect period 40 deadline 30 offset 2\n12 3\n20 1\n"
  expect_report(input, "--span 82 --tolerance 0 --speed 200", 0, expected)
}

test "a slower computer takes longer over each job" with scenarios {
  expected = """
    task     job  release  due  bound   simulated
    grab       1        0   10  0       -
    grab       2       20   30  0       -
    grab       3       40   50  0       -
    inspect    1        2   32  0.1094  -

    task     jobs  worst job  bound   simulated  verdict
    grab        3          1  0       -          acceptable
    inspect     1          1  0.1094  -          over tolerance

    Speed: 80% of the measured computer.
    Load: 62.5% on average, and 100.0% if every job takes its worst.
    The span is under two cycles, so later jobs may have worse odds. Try --span 82.
    Acceptable at a tolerance of 0.01: 1 of 2 tasks.

    """
  input = "task grab period 20 deadline 10\n4 3\n8 1\ntask inspect period 40 deadline 30 offset 2\n8 3\n16 1\n"
  expect_report(input, "--span 42 --tolerance 0.01 --speed 80 --runs 0", 1, expected)
}

test "a computer that's too slow is overloaded" with scenarios {
  expected = """
    task  jobs  worst job  bound  simulated  verdict
    a        2          1  0      0          acceptable
    b        2          1  0      0          overloaded

    Speed: 50% of the measured computer.
    Load: 120.0% on average, and 120.0% if every job takes its worst.
    Work piles up at this load, so a longer span would show worse odds.
    Simulation: 10,000 runs, consistent with every bound.
    Acceptable at a tolerance of 0: 1 of 2 tasks.

    """
  input = "task a period 10\n3 1\ntask b period 10 deadline 100\n3 1\n"
  expect_report(input, "--span 20 --tolerance 0 --speed 50 --summary", 1, expected)
}

test "a forever bound is about the computer that's being tried" with scenarios {
  expected = """
    task  jobs  worst job  bound  simulated  forever  verdict
    a        2          1  0.25   -          0.3334   over tolerance

    Speed: 125% of the measured computer.
    Load: 70.0% on average, and 160.0% if every job takes its worst.
    Acceptable forever at a tolerance of 0.3: 0 of 1 task.

    """
  input = "task a period 10 deadline 12\n5 3\n20 1\n"
  expect_report(input, "--forever --tolerance 0.3 --speed 125 --runs 0 --summary", 1, expected)
}

test "a speed of 100 is the measured computer, and gets no line" with scenarios {
  expected = """
    task     jobs  worst job  bound  simulated  verdict
    grab        5          1  0.5    -          acceptable
    inspect     2          2  0.461  -          acceptable

    Load: 85.0% on average, and 110.0% if every job takes its worst.
    Work can carry over between cycles, so later jobs may have worse odds. Try --forever.
    Acceptable at a tolerance of 0.5: 2 of 2 tasks.

    """
  input = "task grab period 20 deadline 10\n8 1\n12 1\ntask inspect period 40 deadline 30 offset 2\n12 3\n20 1\n"
  expect_report(input, "--span 82 --tolerance 0.5 --speed 100 --runs 0 --summary", 0, expected)
}

test "a speed has to be a whole number from 1 to 10000" with scenarios {
  with_tool(() => {
    for bad in ["0", "10001", "-5", "1.5", "125%", "1e2", "fast", "99999999999999999999", ""] {
      result =
        run_command("- --span 20 --tolerance 0 --speed {bad}", input: "task a period 10\n1 1\n")
      expect result.exit_code == 2 and result.stdout == "" and result.stderr.contains("--speed")
    }
  })
}

test "a faster computer doesn't let the file have larger numbers" with scenarios {
  with_tool(() => {
    input = "task a period 10\n1000000000000000001 1"
    result = run_command("- --span 10 --tolerance 1 --speed 10000", input: input)
    expect result.exit_code == 2 and result.stderr.contains("line 2: a running time must be")
  })
}

test "a schedule that only fits before 1e18 on a faster computer is accepted there" with scenarios {
  expected = """
    task  jobs  worst job  bound  simulated  verdict
    a        2          1  0      0          acceptable

    Speed: 10000% of the measured computer.
    Load: 10.0% on average, and 10.0% if every job takes its worst.
    Simulation: 10,000 runs, consistent with every bound.
    Acceptable at a tolerance of 0: 1 of 1 task.

    """
  input = "task a period 100000000000000000\n1000000000000000000 1\n"
  expect_report(
    input,
    "--span 200000000000000000 --tolerance 0 --speed 10000 --summary",
    0,
    expected,
  )
}

test "a schedule that could run past 1e18 on a slower computer is refused" with scenarios {
  with_tool(() => {
    input = "task a period 10\n20000000000000000 1\n"
    for mode in ["--span 10", "--forever", "--forever --span 1"] {
      expect run_command("- {mode} --tolerance 1", input: input).exit_code == 1
      expect run_command("- {mode} --tolerance 1 --speed 1", input: input)
        == refusal("the schedule could run past time 1e18, so use a larger unit of time")
    }
  })
}

test "the full span, and the limit on it, are the same at any speed" with scenarios {
  with_tool(() => {
    options = "--span 1 --tolerance 1 --runs 0 --speed {each(3, 300, 9999)}"
    expect run_command("- {options}", input: "task a period {whole / 2}\n1 1").stdout
      .contains("Try --span {whole}.\n")
    expect run_command("- {options}", input: "task a period {whole / 2 + 1}\n1 1").stdout
      .contains("may have worse odds.\n")
    expect run_command(
      "- {options} --forever",
      input: "task a period 1000003\n10 1\ntask b period 999983\n10 1",
    ).stderr.contains("has over 2,000,000 jobs")
  })
}

// At a speed of 300, a and b each take a third of the period, and c takes that or a hair more.
fn thirds(period: Int, longest: Int) -> Text {
  "task a period {period}\n{period} 1\ntask b period {period}\n{period} 1\n"
    + "task c period {period}\n{period} 3\n{longest} 1"
}

test "fractions of a unit that just fill the processor are on time, at any size" with scenarios {
  expected = """
    task  jobs  worst job  bound  simulated  forever  verdict
    a        2          1  0      0          0        acceptable
    b        2          1  0      0          0        acceptable
    c        2          1  0      0          0        acceptable

    Speed: 300% of the measured computer.
    Load: 100.0% on average, and 100.0% if every job takes its worst.
    Simulation: 10,000 runs, consistent with every bound.
    Acceptable forever at a tolerance of 0: 3 of 3 tasks.

    """
  period = each(1, 10, whole / 10)
  expect_report(
    thirds(period, period),
    "--forever --tolerance 0 --speed 300 --summary",
    0,
    expected,
  )
}

test "fractions of a unit add up exactly, and the times are printed in whole units" with scenarios {
  expected = """
    task  job  release  due  bound  simulated
    a       1        0   10  0      -
    a       2       10   20  0      -
    a       3       20   30  0      -
    b       1        0   10  0      -
    b       2       10   20  0      -
    b       3       20   30  0      -
    c       1        1   10  0.2    -

    task  jobs  worst job  bound  simulated  verdict
    a        3          1  0      -          acceptable
    b        3          1  0      -          acceptable
    c        1          1  0.2    -          over tolerance

    Speed: 300% of the measured computer.
    Load: 83.7% on average, and 85.0% if every job takes its worst.
    The span is under two cycles, so later jobs may have worse odds. Try --span 41.
    Acceptable at a tolerance of 0.1: 2 of 3 tasks.

    """
  input = "task a period 10\n10 1\ntask b period 10\n10 1\ntask c period 20 deadline 9 offset 1\n10 4\n11 1\n"
  expect_report(input, "--span 21 --tolerance 0.1 --speed 300 --runs 0", 1, expected)
}

test "a third of a unit too much is late, and piles up, at any size" with scenarios {
  period = each(10, whole / 10)
  with_tool(() => {
    options = "--span {2 * period} --tolerance 1 --speed 300 --runs 0"
    result = run_command("- {options}", input: thirds(period, period + 1))
    expect result.exit_code == 1 and result.stdout.contains("Work piles up")
    expect job_bounds(result.stdout)[..5] == ["0", "0", "0", "0", "0.25"]
  })
}

test "a far deadline doesn't blur short jobs, though its ticks don't fit in an Int" with scenarios {
  // The two jobs of 9998 and 1 take just 100 together.
  expected = """
    task  job  release                 due  bound  simulated
    a       1        0                 100  0      0
    b       1        0                 100  0.25   0.27 (27)
    c       1        0  900000000000000000  0      0

    """
  input = """
    task a period 1000 deadline 100
      9998 1
    task b period 1000 deadline 100
      1 3
      2 1
    task c period 1000 deadline 900000000000000000
      1 1
    """
  with_tool(() => {
    result = run_command("- --span 1 --tolerance 0.25 --speed 9999 --runs 100", input: input)
    expect result.exit_code == 0 and result.stdout.starts_with(expected)
  })
}

test "a hundredth of a unit decides a job, even 1e20 ticks into the schedule" with scenarios {
  // At a speed of 9999, the period has room for just 999,900,000,000,000,000 of measured work.
  input = """
    task a period 10000000000000000
      499900000000000001 1
    task b period 10000000000000000
      1 2
      499999999999999999 1
      500000000000000000 1
    """
  with_tool(() => {
    result = run_command("- --span 1 --tolerance 0.25 --speed 9999 --runs 2000", input: input)
    expect result.exit_code == 0 and job_bounds(result.stdout) == ["0", "0.25"]
    expect result.stdout.contains("Work can carry over")

    // The range is four standard deviations each way.
    expect 422 <= late_runs_in(rows_of(result.stdout.cut_text("\n\n").0)[1]) <= 578
  })
}
