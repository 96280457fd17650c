// These tests run the real main on a simulated machine.
import server/scenarios { CommandResult, run_command }
import ./chance { whole }
import ./helpers { read_chance, unmerged, walking_task }
import ./model { Computer, Tiny }
import ./command/harness {
  drifting_tasks, expect_report, job_bounds, late_runs_in, refusal, rows_of, two_tasks, with_tool,
}

test "the whole report" with scenarios {
  expected = """
    task  job  release  due  bound  simulated
    a       1        0    4  0      0
    a       2        4    8  0      0
    b       1        0    5  0.25   0.27 (27)

    task  jobs  worst job  bound  simulated  verdict
    a        2          1  0      0          acceptable
    b        1          1  0.25   0.27 (27)  over tolerance

    Load: 75.0% on average, and 83.3% if every job takes its worst.
    The span is under two cycles, so later jobs may have worse odds. Try --span 72.
    Simulation: 100 runs, consistent with every bound.
    Acceptable at a tolerance of 0.2: 1 of 2 tasks.

    """
  with_tool(() => {
    expect run_command("in --span 5 --tolerance 0.2 --runs 100")
      == CommandResult { exit_code: 1, stdout: expected }
  })
}

test "a summary with no simulation, from standard input" with scenarios {
  expected = """
    task  jobs  worst job  bound  simulated  verdict
    a        2          1  0      -          acceptable
    b        1          1  0.25   -          acceptable

    Load: 75.0% on average, and 83.3% if every job takes its worst.
    The span is under two cycles, so later jobs may have worse odds. Try --span 72.
    Acceptable at a tolerance of 0.25: 2 of 2 tasks.

    """
  with_tool(() => {
    expect run_command("- --span 5 --tolerance 0.25 --runs 0 --summary", input: two_tasks)
      == CommandResult { stdout: expected }
  })
}

test "a task's line shows its worst job, when that isn't the first" with scenarios {
  // The first job is late if it takes 6, and the second if either does.
  expected = """
    task  job  release  due  bound  simulated
    a       1        0    5  0.1    0.098 (98)
    a       2        5   10  0.19   0.187 (187)

    task  jobs  worst job  bound  simulated    verdict
    a        2          2  0.19   0.187 (187)  overloaded

    Load: 102.0% on average, and 120.0% if every job takes its worst.
    Work piles up at this load, so a longer span would show worse odds.
    Simulation: 1,000 runs, consistent with every bound.
    Acceptable at a tolerance of 0.15: 0 of 1 task.

    """
  with_tool(() => {
    expect run_command(
      "- --span 10 --tolerance 0.15 --runs 1000",
      input: "task a period 5\n5 9\n6 1",
    ) == CommandResult { exit_code: 1, stdout: expected }
  })
}

test "--forever finds the late job that a short span hides" with scenarios {
  expected = """
    task  jobs  worst job  bound  simulated  forever  verdict
    a      100          1  0      0          0        acceptable
    b      100          1  0      0          1        over tolerance

    Load: 90.0% on average, and 90.0% if every job takes its worst.
    Simulation: 10,000 runs, consistent with every bound.
    Acceptable forever at a tolerance of 0: 1 of 2 tasks.

    """
  expect_report(drifting_tasks, "--forever --span 100000 --tolerance 0 --summary", 1, expected)
}

test "--forever bounds the odds that a backlog builds up to" with scenarios {
  expected = """
    task  job  release  due  bound  simulated
    a       1        0   20  0      0
    a       2       10   30  0      0

    task  jobs  worst job  bound  simulated  forever  verdict
    a        2          1  0      0          0.03704  over tolerance

    Load: 75.0% on average, and 150.0% if every job takes its worst.
    Simulation: 10,000 runs, consistent with every bound.
    Acceptable forever at a tolerance of 0.01: 0 of 1 task.

    """
  expect_report(walking_task(deadline: 20), "--forever --tolerance 0.01", 1, expected)
}

test "a forever bound that equals the tolerance is within it" with scenarios {
  expected = """
    task  jobs  worst job  bound  simulated  forever   verdict
    a        1          1  0      0          1.882e-6  acceptable

    Load: 75.0% on average, and 150.0% if every job takes its worst.
    Simulation: 10,000 runs, consistent with every bound.
    Acceptable forever at a tolerance of 1.882e-6: 1 of 1 task.

    """
  expect_report(
    walking_task(deadline: 65),
    "--forever --span 1 --tolerance 1.882e-6 --summary",
    0,
    expected,
  )
}

test "an overloaded task's forever bound is 1, and those above it get their own" with scenarios {
  input = """
    task grab period 10000
      3000 9
      5000 1
    task inspect period 20000 deadline 40000
      8000 60
      14000 30
      24000 10
    task log period 20000 deadline 1000000
      3000 1
    """
  expected = """
    task     jobs  worst job  bound     simulated  forever  verdict
    grab        4          1  0         -          0        acceptable
    inspect     2          2  0.01118   -          0.08361  over tolerance
    log         2          2  4.306e-4  -          1        overloaded

    Load: 104.0% on average, and 185.0% if every job takes its worst.
    Work piles up at this load, so a longer span would show worse odds.
    Acceptable forever at a tolerance of 0.05: 1 of 3 tasks.

    """
  expect_report(input, "--forever --tolerance 0.05 --runs 0 --summary", 1, expected)
}

test "a task whose worst case fits keeps its bound, above one whose work carries over"
    with scenarios {
  input = """
    task a period 10
      1 1
      3 1
    task b period 10 deadline 5
      2 1
      4 1
    task c period 20 deadline 30 offset 7
      4 9
      20 1
    """
  expected = """
    task  job  release  due  bound    simulated
    a       1        0   10  0        -
    a       2       10   20  0        -
    a       3       20   30  0        -
    a       4       30   40  0        -
    a       5       40   50  0        -
    b       1        0    5  0.25     -
    b       2       10   15  0.25     -
    b       3       20   25  0.25     -
    b       4       30   35  0.25     -
    b       5       40   45  0.25     -
    c       1        7   37  0.09844  -
    c       2       27   57  0.1326   -

    task  jobs  worst job  bound   simulated  forever  verdict
    a        5          1  0       -          0        acceptable
    b        5          1  0.25    -          0.25     acceptable
    c        2          2  0.1326  -          0.1617   acceptable

    Load: 78.0% on average, and 170.0% if every job takes its worst.
    Acceptable forever at a tolerance of 0.25: 3 of 3 tasks.

    """
  expect_report(input, "--forever --tolerance 0.25 --runs 0", 0, expected)
}

test "a forever bound counts a task that starts late, beyond a short span" with scenarios {
  input = """
    task a period 4 offset 3
      1 9
      4 1
    task b period 6 deadline 9
      2 4
      5 1
    """
  expected = """
    task  job  release  due  bound  simulated
    a       1        3    7  0      -
    b       1        0    9  0.02   -

    task  jobs  worst job  bound  simulated  forever  verdict
    a        1          1  0      -          0        acceptable
    b        1          1  0.02   -          0.07041  over tolerance

    Load: 75.8% on average, and 183.3% if every job takes its worst.
    Acceptable forever at a tolerance of 0.05: 1 of 2 tasks.

    """
  expect_report(input, "--forever --span 4 --tolerance 0.05 --runs 0", 1, expected)
}

test "a load that's too near 100% gets a safe figure, and says so" with scenarios {
  expected = """
    task  jobs  worst job  bound  simulated  forever  verdict
    a        2          1  0      -          1        over tolerance

    Load: 100.0% on average, and 150.0% if every job takes its worst.
    The forever bound of a did not settle, so it may be loose.
    Acceptable forever at a tolerance of 0.5: 0 of 1 task.

    """
  input = "task a period 10 deadline 20\n5 1000001\n15 1000000"
  expect_report(input, "--forever --tolerance 0.5 --runs 0 --summary", 1, expected)
}

test "a bound that's printed as 1 in the span is 1 forever, and has settled" with scenarios {
  expected = """
    task  jobs  worst job  bound  simulated  forever  verdict
    a        2          1  1      -          1        over tolerance

    Load: 99.6% on average, and 180.0% if every job takes its worst.
    Acceptable forever at a tolerance of 0.5: 0 of 1 task.

    """
  input = "task a period 10 deadline 1\n1 1\n2 100000\n18 99000\n"
  expect_report(input, "--forever --tolerance 0.5 --runs 0 --summary", 1, expected)
}

test "--span can be left out just with --forever, and is then the full span" with scenarios {
  with_tool(() => {
    options = "--forever --tolerance 0.25 --runs 10"
    result = run_command("in {options}")
    expect result.exit_code == 0 and result == run_command("in {options} --span 72")
    expect run_command("in --tolerance 0.25") == refusal("--span is needed (see --help)")
  })
}

test "--forever refuses a cycle that's too long, whatever the span" with scenarios {
  reason = "the cycle is too long for --forever: the latest offset plus two cycles"
  with_tool(() => {
    for span in ["", " --span 1", " --span 1000", " --span 1000000000000000000"] {
      command = "- --forever --tolerance 0{span}"
      expect run_command(command, input: "task a period 1000003\n10 1\ntask b period 999983\n10 1")
        == refusal("{reason} has over 2,000,000 jobs")
      expect run_command(command, input: "task a period 500000000000000000 offset 1\n1 1")
        == refusal("{reason} ends after time 1e18")
    }
  })
}

test "a faster computer takes less time over each job" with scenarios {
  expected = """
    task     job  release  due  bound  simulated
    grab       1        0   10  0      0
    grab       2       20   30  0      0
    grab       3       40   50  0      0
    grab       4       60   70  0      0
    grab       5       80   90  0      0
    inspect    1        2   32  0      0
    inspect    2       42   72  0      0

    task     jobs  worst job  bound  simulated  verdict
    grab        5          1  0      0          acceptable
    inspect     2          1  0      0          acceptable

    Speed: 200% of the measured computer.
    Load: 42.5% on average, and 55.0% if every job takes its worst.
    Simulation: 10,000 runs, consistent with every bound.
    Acceptable at a tolerance of 0: 2 of 2 tasks.

    """
  input = "task grab period 20 deadline 10\n8 1\n12 1\ntask inspect period 40 deadline 30 offset 2\n12 3\n20 1\n"
  expect_report(input, "--span 82 --tolerance 0 --speed 200", 0, expected)
}

test "a slower computer takes longer over each job" with scenarios {
  expected = """
    task     job  release  due  bound   simulated
    grab       1        0   10  0       -
    grab       2       20   30  0       -
    grab       3       40   50  0       -
    inspect    1        2   32  0.1094  -

    task     jobs  worst job  bound   simulated  verdict
    grab        3          1  0       -          acceptable
    inspect     1          1  0.1094  -          over tolerance

    Speed: 80% of the measured computer.
    Load: 62.5% on average, and 100.0% if every job takes its worst.
    The span is under two cycles, so later jobs may have worse odds. Try --span 82.
    Acceptable at a tolerance of 0.01: 1 of 2 tasks.

    """
  input = "task grab period 20 deadline 10\n4 3\n8 1\ntask inspect period 40 deadline 30 offset 2\n8 3\n16 1\n"
  expect_report(input, "--span 42 --tolerance 0.01 --speed 80 --runs 0", 1, expected)
}

test "a computer that's too slow is overloaded" with scenarios {
  expected = """
    task  jobs  worst job  bound  simulated  verdict
    a        2          1  0      0          acceptable
    b        2          1  0      0          overloaded

    Speed: 50% of the measured computer.
    Load: 120.0% on average, and 120.0% if every job takes its worst.
    Work piles up at this load, so a longer span would show worse odds.
    Simulation: 10,000 runs, consistent with every bound.
    Acceptable at a tolerance of 0: 1 of 2 tasks.

    """
  input = "task a period 10\n3 1\ntask b period 10 deadline 100\n3 1\n"
  expect_report(input, "--span 20 --tolerance 0 --speed 50 --summary", 1, expected)
}

test "a forever bound is about the computer that's being tried" with scenarios {
  expected = """
    task  jobs  worst job  bound  simulated  forever  verdict
    a        2          1  0.25   -          0.3334   over tolerance

    Speed: 125% of the measured computer.
    Load: 70.0% on average, and 160.0% if every job takes its worst.
    Acceptable forever at a tolerance of 0.3: 0 of 1 task.

    """
  input = "task a period 10 deadline 12\n5 3\n20 1\n"
  expect_report(input, "--forever --tolerance 0.3 --speed 125 --runs 0 --summary", 1, expected)
}

test "a speed of 100 is the measured computer, and gets no line" with scenarios {
  expected = """
    task     jobs  worst job  bound  simulated  verdict
    grab        5          1  0.5    -          acceptable
    inspect     2          2  0.461  -          acceptable

    Load: 85.0% on average, and 110.0% if every job takes its worst.
    Work can carry over between cycles, so later jobs may have worse odds. Try --forever.
    Acceptable at a tolerance of 0.5: 2 of 2 tasks.

    """
  input = "task grab period 20 deadline 10\n8 1\n12 1\ntask inspect period 40 deadline 30 offset 2\n12 3\n20 1\n"
  expect_report(input, "--span 82 --tolerance 0.5 --speed 100 --runs 0 --summary", 0, expected)
}

test "a schedule that only fits before 1e18 on a faster computer is accepted there" with scenarios {
  expected = """
    task  jobs  worst job  bound  simulated  verdict
    a        2          1  0      0          acceptable

    Speed: 10000% of the measured computer.
    Load: 10.0% on average, and 10.0% if every job takes its worst.
    Simulation: 10,000 runs, consistent with every bound.
    Acceptable at a tolerance of 0: 1 of 1 task.

    """
  input = "task a period 100000000000000000\n1000000000000000000 1\n"
  expect_report(
    input,
    "--span 200000000000000000 --tolerance 0 --speed 10000 --summary",
    0,
    expected,
  )
}

test "a schedule that could run past 1e18 on a slower computer is refused" with scenarios {
  with_tool(() => {
    input = "task a period 10\n20000000000000000 1\n"
    for mode in ["--span 10", "--forever", "--forever --span 1"] {
      expect run_command("- {mode} --tolerance 1", input: input).exit_code == 1
      expect run_command("- {mode} --tolerance 1 --speed 1", input: input)
        == refusal("the schedule could run past time 1e18, so use a larger unit of time")
    }
  })
}

test "a speed has to be a whole number from 1 to 10000" with scenarios {
  with_tool(() => {
    for bad in ["0", "10001", "-5", "1.5", "125%", "1e2", "fast", "99999999999999999999", ""] {
      result =
        run_command("- --span 20 --tolerance 0 --speed {bad}", input: "task a period 10\n1 1\n")
      expect result.exit_code == 2 and result.stdout == "" and result.stderr.contains("--speed")
    }
  })
}

test "a faster computer doesn't let the file have larger numbers" with scenarios {
  with_tool(() => {
    input = "task a period 10\n1000000000000000001 1"
    result = run_command("- --span 10 --tolerance 1 --speed 10000", input: input)
    expect result.exit_code == 2 and result.stderr.contains("line 2: a running time must be")
  })
}

// At a speed of 300, a and b each take a third of the period, and c takes that or a hair more.
fn thirds(period: Int, longest: Int) -> Text {
  "task a period {period}\n{period} 1\ntask b period {period}\n{period} 1\n"
    + "task c period {period}\n{period} 3\n{longest} 1"
}

test "fractions of a unit that just fill the processor are on time, at any size" with scenarios {
  expected = """
    task  jobs  worst job  bound  simulated  forever  verdict
    a        2          1  0      0          0        acceptable
    b        2          1  0      0          0        acceptable
    c        2          1  0      0          0        acceptable

    Speed: 300% of the measured computer.
    Load: 100.0% on average, and 100.0% if every job takes its worst.
    Simulation: 10,000 runs, consistent with every bound.
    Acceptable forever at a tolerance of 0: 3 of 3 tasks.

    """
  period = each(1, 10, whole / 10)
  expect_report(
    thirds(period, period),
    "--forever --tolerance 0 --speed 300 --summary",
    0,
    expected,
  )
}

test "a third of a unit too much is late, and piles up, at any size" with scenarios {
  period = each(10, whole / 10)
  with_tool(() => {
    options = "--span {2 * period} --tolerance 1 --speed 300 --runs 0"
    result = run_command("- {options}", input: thirds(period, period + 1))
    expect result.exit_code == 1 and result.stdout.contains("Work piles up")
    expect job_bounds(result.stdout)[..5] == ["0", "0", "0", "0", "0.25"]
  })
}

test "a far deadline doesn't blur short jobs, though its ticks don't fit in an Int" with scenarios {
  // The two jobs of 9998 and 1 take just 100 together.
  expected = """
    task  job  release                 due  bound  simulated
    a       1        0                 100  0      0
    b       1        0                 100  0.25   0.27 (27)
    c       1        0  900000000000000000  0      0

    """
  input = """
    task a period 1000 deadline 100
      9998 1
    task b period 1000 deadline 100
      1 3
      2 1
    task c period 1000 deadline 900000000000000000
      1 1
    """
  with_tool(() => {
    result = run_command("- --span 1 --tolerance 0.25 --speed 9999 --runs 100", input: input)
    expect result.exit_code == 0 and result.stdout.starts_with(expected)
  })
}

test "a hundredth of a unit decides a job, even 1e20 ticks into the schedule" with scenarios {
  // At a speed of 9999, the period has room for just 999,900,000,000,000,000 of measured work.
  input = """
    task a period 10000000000000000
      499900000000000001 1
    task b period 10000000000000000
      1 2
      499999999999999999 1
      500000000000000000 1
    """
  with_tool(() => {
    result = run_command("- --span 1 --tolerance 0.25 --speed 9999 --runs 2000", input: input)
    expect result.exit_code == 0 and job_bounds(result.stdout) == ["0", "0.25"]
    expect result.stdout.contains("Work can carry over")

    // The range is four standard deviations each way.
    expect 422 <= late_runs_in(rows_of(result.stdout.cut_text("\n\n").0)[1]) <= 578
  })
}

test "the full span, and the limit on it, are the same at any speed" with scenarios {
  with_tool(() => {
    options = "--span 1 --tolerance 1 --runs 0 --speed {each(3, 300, 9999)}"
    expect run_command("- {options}", input: "task a period {whole / 2}\n1 1").stdout
      .contains("Try --span {whole}.\n")
    expect run_command("- {options}", input: "task a period {whole / 2 + 1}\n1 1").stdout
      .contains("may have worse odds.\n")
    expect run_command(
      "- {options} --forever",
      input: "task a period 1000003\n10 1\ntask b period 999983\n10 1",
    ).stderr.contains("has over 2,000,000 jobs")
  })
}

test "the seed decides the simulation, is 1 unless it's given, and changes no bound"
    with scenarios {
  with_tool(() => {
    command = "in --span 100 --tolerance 0.2 --runs 100"
    first = run_command("{command} --seed 1")
    expect run_command(command) == first
    for seed in [0, 2, -1, Int.max_value(), Int.min_value()] {
      other = run_command("{command} --seed {seed}")
      expect other.stdout != first.stdout
      expect other == run_command("{command} --seed {seed}")
      expect other.exit_code == 1 and job_bounds(other.stdout) == job_bounds(first.stdout)
    }
  })
}

test "bad input is refused with a reason" with scenarios {
  with_tool(() => {
    options = "--span 5 --tolerance 0.1"
    expect run_command("x {options}") == refusal("\"x\": no such file or folder")
    expect run_command("- {options}", input: "# nothing") == refusal("there are no tasks")
    expect run_command("- {options}", input: "task a") == refusal("line 1: a has no period")
    expect run_command("- {options}", input: "task a period 9 offset 5\n1 1")
      == refusal("the span ends before the first job of a")
    expect run_command("in --span 1000000000000000000 --tolerance 0")
      == refusal("the schedule could run past time 1e18, so use a larger unit of time")
    scenarios.write_file("binary", [u8(0xff)])
    expect run_command("binary {options}") == refusal("the input isn't UTF-8")
    for bad in ["--span 5", "--tolerance 1", "--span 5 --tolerance 2", "{options} --points 0"] {
      expect run_command("in {bad}").exit_code == 2
    }
  })
}

test "a comment doesn't hide the lines after it, if they end in a carriage return" with scenarios {
  with_tool(() => {
    input = "task a period 5\n# measured today\n1 1  # typical\r6 1\r"
    result = run_command("- --span 5 --tolerance 0.1 --runs 0", input: input)
    expect job_bounds(result.stdout) == ["0.5"] and result.exit_code == 1
  })
}

test "a simulation that contradicts a bound is reported, and outranks the verdicts" {
  workload = Workload.new(task_file.parse("task a period 5\n1 1"), 10)
  never_late = Chance { weight: 0 }
  verdicts = [
    Verdict.of(unmerged([never_late, never_late]), never_late, is_overloaded: each(false, true)),
  ]
  report = Report { workload, tolerance: never_late, verdicts, runs: 9, late_runs: [[0, 1]] }
  expect report.conclusion().contains("CONTRADICTING the bound of job 2 of a")
  expect exit_for(report).code == 3
}

test "a refusal that's due to too few points says so" with scenarios {
  with_tool(() => {
    advice = "The bound of b is far above its simulation. Try more --points.\n"
    expect run_command("in --span 5 --tolerance 0.3 --runs 400 --points 1").stdout.contains(advice)
    expect not run_command("in --span 5 --tolerance 0.2 --runs 400").stdout.contains(advice)
  })
}

test "a distant deadline is still missed by a job that's too long for it" with scenarios {
  expected = """
    task  jobs  worst job  bound   simulated  verdict
    a        1          1  0.5     -          acceptable
    log      1          1  0.3334  -          acceptable

    Load: 66.7% on average, and 130.0% if every job takes its worst.
    The span is under two cycles, so later jobs may have worse odds. Try --span 20000000000.
    Work can carry over between cycles, so later jobs may have worse odds. Try --forever.
    Acceptable at a tolerance of 0.5: 2 of 2 tasks.

    """
  input = """
    task a period 10
      1 1
      11 1
    task log period 10000000000 deadline 1000000000
      5 2
      2000000000 1
    """
  expect_report(input, "--span 10 --tolerance 0.5 --runs 0 --summary", 0, expected)
}

test "a refusal that comes from merged points says so, with no simulation" with scenarios {
  expected = """
    task  job  release  due  bound  simulated
    a       1        0    5  1      -
    a       2       10   15  1      -

    task  jobs  worst job  bound  simulated  verdict
    a        2          1  1      -          over tolerance

    Load: 10.5% on average, and 60.0% if every job takes its worst.
    The bound of a comes from merged points, so it may be loose. Try more --points.
    Acceptable at a tolerance of 0.05: 0 of 1 task.

    """
  input = "task a period 10 deadline 5\n1 99\n6 1\n"
  expect_report(input, "--span 20 --tolerance 0.05 --points 1 --runs 0", 1, expected)
}

test "a refusal for which nothing was merged gets no advice" with scenarios {
  expected = """
    task  jobs  worst job  bound  simulated  verdict
    a        2          1  0.01   -          over tolerance

    Load: 10.5% on average, and 60.0% if every job takes its worst.
    Acceptable at a tolerance of 0.005: 0 of 1 task.

    """
  input = "task a period 10 deadline 5\n1 99\n6 1\n"
  expect_report(input, "--span 20 --tolerance 0.005 --runs 0 --summary", 1, expected)
}

test "the merged points of a task above count, but only for one that's over tolerance"
    with scenarios {
  input = """
    task a period 10
      1 999999999999
      6 1
    task b period 10 deadline 7
      2 1
    task c period 10 deadline 8
      1 1
    task d period 10
      7 1
    """
  expected = """
    task  jobs  worst job  bound  simulated  verdict
    a        2          1  0      -          acceptable
    b        2          1  1      -          over tolerance
    c        2          1  1      -          over tolerance
    d        2          1  1      -          overloaded

    Load: 110.0% on average, and 160.0% if every job takes its worst.
    Work piles up at this load, so a longer span would show worse odds.
    The bound of b comes from merged points, so it may be loose. Try more --points.
    The bound of c comes from merged points, so it may be loose. Try more --points.
    Acceptable at a tolerance of 0.01: 1 of 4 tasks.

    """
  expect_report(input, "--span 20 --tolerance 0.01 --points 1 --runs 0 --summary", 1, expected)
}

test "each task gets at most one kind of advice, in the order of the tasks" with scenarios {
  input = """
    task a period 20 deadline 1
      2 1
    task b period 20 deadline 2
      1 999999999999
      6 1
    task c period 20 deadline 9
      2 1
    """
  expected = """
    task  jobs  worst job  bound  simulated  verdict
    a        2          1  1      1 (10000)  over tolerance
    b        2          1  1      1 (10000)  over tolerance
    c        2          1  1      0          over tolerance

    Load: 25.0% on average, and 50.0% if every job takes its worst.
    Simulation: 10,000 runs, consistent with every bound.
    The bound of b comes from merged points, so it may be loose. Try more --points.
    The bound of c is far above its simulation. Try more --points.
    Acceptable at a tolerance of 0.01: 0 of 3 tasks.

    """
  expect_report(input, "--span 40 --tolerance 0.01 --points 1 --summary", 1, expected)
}

test "a forever bound that comes from merged points says so" with scenarios {
  expected = """
    task  jobs  worst job  bound  simulated  forever  verdict
    a        2          1  0      0          1        over tolerance

    Load: 75.0% on average, and 150.0% if every job takes its worst.
    Simulation: 10,000 runs, consistent with every bound.
    The bound of a comes from merged points, so it may be loose. Try more --points.
    Acceptable forever at a tolerance of 0.05: 0 of 1 task.

    """
  expect_report(
    walking_task(deadline: 20),
    "--forever --tolerance 0.05 --points 1 --summary",
    1,
    expected,
  )
}

// Its rare costs spread the work over enough times for each kind of merge to happen first. Up to
// three of these never overload the processor.
data SpreadTask { period_tens: Tens, deadline: SpreadTime, offset: FewTicks, rare: [SpreadTime; 2] }
type Tens = Int where 1 <= it <= 3
type SpreadTime = Int where 1 <= it <= 30
type FewTicks = Int where 0 <= it <= 3
type SpreadTasks = List<SpreadTask> where 1 <= it.size <= 3
type FewPoints = Int where 1 <= it <= 40

test "a refusal that more points would lift gets advice, and enough points get none" (
  tasks: SpreadTasks,
  points: FewPoints,
  is_forever: Bool,
) with scenarios {
  set_time_limit(120s)
  var input = ""
  for level, task in tasks {
    input.add("task t{level} period {10 * task.period_tens} deadline {task.deadline}")
    input.add(" offset {task.offset}\n1 98\n{task.rare[0]} 1\n{task.rare[1]} 1\n")
  }

  command = "- --span 60 --runs 0 --summary{if is_forever { " --forever" } else { "" }}"
  with_tool(() => {
    enough = run_command("{command} --tolerance 0 --points 100000", input: input).stdout
    expect not enough.contains("--points")
    for level, row in rows_of(enough.cut_text("\n\n").0) {
      // This is the least tolerance at which the task is acceptable with enough points.
      tolerance = row[if is_forever { 5 } else { 3 }]
      few = run_command("{command} --tolerance {tolerance} --points {points}", input: input).stdout
      is_refused = rows_of(few.cut_text("\n\n").0)[level].last() != "acceptable"
      expect few.contains("The bound of t{level} comes from merged points") == is_refused
    }
  })
}

test "a task's name can't send an escape to the terminal, and rewrite a verdict" with scenarios {
  with_tool(() => {
    input = "task a\u{1b}[2K period 5\n1 9\n6 1"
    output = run_command("- --span 5 --tolerance 0.5 --points 1", input: input).stdout
    expect output.count("a\u{fffd}[2K") == 3 and not output.contains("\u{1b}")
  })
}

fn weight_in(cell: Str) -> Int { read_chance(cell).weight }

type Percent = Int where 0 <= it <= 100

test "from the file to the exit code, the command agrees with a tick-by-tick scheduler" (
  tiny: Tiny,
  percent: Percent,
  seed: Int,
) with scenarios {
  expect_same_as_ticks(tiny, :measured, percent, seed)
}

test "its bounds, simulation, loads and verdicts all agree with it on another computer" (
  tiny: Tiny,
  computer: Computer,
  percent: Percent,
  seed: Int,
) with scenarios {
  set_time_limit(120s)
  expect_same_as_ticks(tiny, computer, percent, seed)
}

fn expect_same_as_ticks(tiny: Tiny, computer: Computer, percent: Percent, seed: Int) {
  speed = if computer is :measured { "" } else { " --speed {computer.percent()}" }
  with_tool(() => {
    options = "--span {tiny.span} --tolerance {percent}e-2 --runs 2000 --seed {seed}{speed}"
    result = run_command("- {options}", input: tiny.file())
    [job_table, task_table, conclusion] =
      result.stdout.split_text("\n\n").list() else panic("expected three parts")
    var job_rows = rows_of(job_table), task_lines = List<Text>(), acceptable = 0
    for level, ratios in tiny.exact_chances(computer) {
      task = tiny.tasks[level]
      rows = copy job_rows[..ratios.size]
      job_rows.remove_range(0, ratios.size)
      var worst = 0
      for job, row in rows {
        release = task.offset + job * task.period
        expect row[..4].join(" ") == "t{level} {job + 1} {release} {release + task.deadline}"
        expect ratios[job].explains(late_runs_in(row[5..]))

        // Four digits add at most a thousandth, and the analysis adds a few units before that.
        least = ratios[job].least_weight()
        expect least <= weight_in(row[4]) <= least + least / 999
        if weight_in(row[4]) > weight_in(rows[worst][4]) { worst = job }
      }

      is_within = weight_in(rows[worst][4]) <= percent * (whole / 100)
      var verdict = if is_within { "acceptable" } else { "over tolerance" }
      if tiny.is_overloaded(level, computer) { verdict = "overloaded" }
      if verdict == "acceptable" { acceptable += 1 }
      figures = rows[worst][4..].join(" ")
      task_lines.push("t{level} {rows.size} {worst + 1} {figures} {verdict}")
    }

    expect job_rows.is_empty()
    expect rows_of(task_table).map(row => row.join(" ")) == task_lines
    expect conclusion.contains(": {acceptable} of {tiny.tasks.size} task")
    (mean, most) = tiny.loads(computer)
    speed_line = "Speed: {computer.percent()}% of the measured computer.\n"
    expect conclusion.starts_with(
      "{if computer is :measured { "" } else { speed_line }}Load: {mean.to_fixed(1)}% on average, "
        + "and {most.to_fixed(1)}% if"
    )

    lowest = tiny.tasks.size - 1
    expect conclusion.contains("Work piles up") == tiny.is_overloaded(lowest, computer)
    expect conclusion.contains("Work can carry over")
      == (not tiny.fits_at_worst(lowest, computer) and not tiny.is_overloaded(lowest, computer))
    expect result.exit_code == if acceptable == tiny.tasks.size { 0 } else { 1 }
  })
}
