// These tests run the real main on a simulated machine.
import server/scenarios { CommandResult, run_command }
import ./chance { whole }
import ./helpers { read_chance, unmerged, walking_task }
import ./model { Computer, Tiny }
import ./command/harness {
  expect_report, job_bounds, late_runs_in, refusal, rows_of, two_tasks, with_tool,
}

test "the whole report" with scenarios {
  expected = """
    task  job  release  due  bound  simulated
    a       1        0    4  0      0
    a       2        4    8  0      0
    b       1        0    5  0.25   0.27 (27)

    task  jobs  worst job  bound  simulated  verdict
    a        2          1  0      0          acceptable
    b        1          1  0.25   0.27 (27)  over tolerance

    Load: 75.0% on average, and 83.3% if every job takes its worst.
    The span is under two cycles, so later jobs may have worse odds. Try --span 72.
    Simulation: 100 runs, consistent with every bound.
    Acceptable at a tolerance of 0.2: 1 of 2 tasks.

    """
  with_tool(() => {
    expect run_command("in --span 5 --tolerance 0.2 --runs 100")
      == CommandResult { exit_code: 1, stdout: expected }
  })
}

test "a summary with no simulation, from standard input" with scenarios {
  expected = """
    task  jobs  worst job  bound  simulated  verdict
    a        2          1  0      -          acceptable
    b        1          1  0.25   -          acceptable

    Load: 75.0% on average, and 83.3% if every job takes its worst.
    The span is under two cycles, so later jobs may have worse odds. Try --span 72.
    Acceptable at a tolerance of 0.25: 2 of 2 tasks.

    """
  with_tool(() => {
    expect run_command("- --span 5 --tolerance 0.25 --runs 0 --summary", input: two_tasks)
      == CommandResult { stdout: expected }
  })
}

test "a task's line shows its worst job, when that isn't the first" with scenarios {
  // The first job is late if it takes 6, and the second if either does.
  expected = """
    task  job  release  due  bound  simulated
    a       1        0    5  0.1    0.098 (98)
    a       2        5   10  0.19   0.187 (187)

    task  jobs  worst job  bound  simulated    verdict
    a        2          2  0.19   0.187 (187)  overloaded

    Load: 102.0% on average, and 120.0% if every job takes its worst.
    Work piles up at this load, so a longer span would show worse odds.
    Simulation: 1,000 runs, consistent with every bound.
    Acceptable at a tolerance of 0.15: 0 of 1 task.

    """
  with_tool(() => {
    expect run_command(
      "- --span 10 --tolerance 0.15 --runs 1000",
      input: "task a period 5\n5 9\n6 1",
    ) == CommandResult { exit_code: 1, stdout: expected }
  })
}

test "the seed decides the simulation, is 1 unless it's given, and changes no bound"
    with scenarios {
  with_tool(() => {
    command = "in --span 100 --tolerance 0.2 --runs 100"
    first = run_command("{command} --seed 1")
    expect run_command(command) == first
    for seed in [0, 2, -1, Int.max_value(), Int.min_value()] {
      other = run_command("{command} --seed {seed}")
      expect other.stdout != first.stdout
      expect other == run_command("{command} --seed {seed}")
      expect other.exit_code == 1 and job_bounds(other.stdout) == job_bounds(first.stdout)
    }
  })
}

test "bad input is refused with a reason" with scenarios {
  with_tool(() => {
    options = "--span 5 --tolerance 0.1"
    expect run_command("x {options}") == refusal("\"x\": no such file or folder")
    expect run_command("- {options}", input: "# nothing") == refusal("there are no tasks")
    expect run_command("- {options}", input: "task a") == refusal("line 1: a has no period")
    expect run_command("- {options}", input: "task a period 9 offset 5\n1 1")
      == refusal("the span ends before the first job of a")
    expect run_command("in --span 1000000000000000000 --tolerance 0")
      == refusal("the schedule could run past time 1e18, so use a larger unit of time")
    scenarios.write_file("binary", [u8(0xff)])
    expect run_command("binary {options}") == refusal("the input isn't UTF-8")
    for bad in ["--span 5", "--tolerance 1", "--span 5 --tolerance 2", "{options} --points 0"] {
      expect run_command("in {bad}").exit_code == 2
    }
  })
}

test "a comment doesn't hide the lines after it, if they end in a carriage return" with scenarios {
  with_tool(() => {
    input = "task a period 5\n# measured today\n1 1  # typical\r6 1\r"
    result = run_command("- --span 5 --tolerance 0.1 --runs 0", input: input)
    expect job_bounds(result.stdout) == ["0.5"] and result.exit_code == 1
  })
}

test "a simulation that contradicts a bound is reported, and outranks the verdicts" {
  workload = Workload.new(task_file.parse("task a period 5\n1 1"), 10)
  never_late = Chance { weight: 0 }
  verdicts = [
    Verdict.of(unmerged([never_late, never_late]), never_late, is_overloaded: each(false, true)),
  ]
  report = Report { workload, tolerance: never_late, verdicts, runs: 9, late_runs: [[0, 1]] }
  expect report.conclusion().contains("CONTRADICTING the bound of job 2 of a")
  expect exit_for(report).code == 3
}

test "a refusal that's due to too few points says so" with scenarios {
  with_tool(() => {
    advice = "The bound of b is far above its simulation. Try more --points.\n"
    expect run_command("in --span 5 --tolerance 0.3 --runs 400 --points 1").stdout.contains(advice)
    expect not run_command("in --span 5 --tolerance 0.2 --runs 400").stdout.contains(advice)
  })
}

test "a distant deadline is still missed by a job that's too long for it" with scenarios {
  expected = """
    task  jobs  worst job  bound   simulated  verdict
    a        1          1  0.5     -          acceptable
    log      1          1  0.3334  -          acceptable

    Load: 66.7% on average, and 130.0% if every job takes its worst.
    The span is under two cycles, so later jobs may have worse odds. Try --span 20000000000.
    Work can carry over between cycles, so later jobs may have worse odds. Try --forever.
    Acceptable at a tolerance of 0.5: 2 of 2 tasks.

    """
  input = """
    task a period 10
      1 1
      11 1
    task log period 10000000000 deadline 1000000000
      5 2
      2000000000 1
    """
  expect_report(input, "--span 10 --tolerance 0.5 --runs 0 --summary", 0, expected)
}

test "a refusal that comes from merged points says so, with no simulation" with scenarios {
  expected = """
    task  job  release  due  bound  simulated
    a       1        0    5  1      -
    a       2       10   15  1      -

    task  jobs  worst job  bound  simulated  verdict
    a        2          1  1      -          over tolerance

    Load: 10.5% on average, and 60.0% if every job takes its worst.
    The bound of a comes from merged points, so it may be loose. Try more --points.
    Acceptable at a tolerance of 0.05: 0 of 1 task.

    """
  input = "task a period 10 deadline 5\n1 99\n6 1\n"
  expect_report(input, "--span 20 --tolerance 0.05 --points 1 --runs 0", 1, expected)
}

test "a refusal for which nothing was merged gets no advice" with scenarios {
  expected = """
    task  jobs  worst job  bound  simulated  verdict
    a        2          1  0.01   -          over tolerance

    Load: 10.5% on average, and 60.0% if every job takes its worst.
    Acceptable at a tolerance of 0.005: 0 of 1 task.

    """
  input = "task a period 10 deadline 5\n1 99\n6 1\n"
  expect_report(input, "--span 20 --tolerance 0.005 --runs 0 --summary", 1, expected)
}

test "the merged points of a task above count, but only for one that's over tolerance"
    with scenarios {
  input = """
    task a period 10
      1 999999999999
      6 1
    task b period 10 deadline 7
      2 1
    task c period 10 deadline 8
      1 1
    task d period 10
      7 1
    """
  expected = """
    task  jobs  worst job  bound  simulated  verdict
    a        2          1  0      -          acceptable
    b        2          1  1      -          over tolerance
    c        2          1  1      -          over tolerance
    d        2          1  1      -          overloaded

    Load: 110.0% on average, and 160.0% if every job takes its worst.
    Work piles up at this load, so a longer span would show worse odds.
    The bound of b comes from merged points, so it may be loose. Try more --points.
    The bound of c comes from merged points, so it may be loose. Try more --points.
    Acceptable at a tolerance of 0.01: 1 of 4 tasks.

    """
  expect_report(input, "--span 20 --tolerance 0.01 --points 1 --runs 0 --summary", 1, expected)
}

test "each task gets at most one kind of advice, in the order of the tasks" with scenarios {
  input = """
    task a period 20 deadline 1
      2 1
    task b period 20 deadline 2
      1 999999999999
      6 1
    task c period 20 deadline 9
      2 1
    """
  expected = """
    task  jobs  worst job  bound  simulated  verdict
    a        2          1  1      1 (10000)  over tolerance
    b        2          1  1      1 (10000)  over tolerance
    c        2          1  1      0          over tolerance

    Load: 25.0% on average, and 50.0% if every job takes its worst.
    Simulation: 10,000 runs, consistent with every bound.
    The bound of b comes from merged points, so it may be loose. Try more --points.
    The bound of c is far above its simulation. Try more --points.
    Acceptable at a tolerance of 0.01: 0 of 3 tasks.

    """
  expect_report(input, "--span 40 --tolerance 0.01 --points 1 --summary", 1, expected)
}

test "a forever bound that comes from merged points says so" with scenarios {
  expected = """
    task  jobs  worst job  bound  simulated  forever  verdict
    a        2          1  0      0          1        over tolerance

    Load: 75.0% on average, and 150.0% if every job takes its worst.
    Simulation: 10,000 runs, consistent with every bound.
    The bound of a comes from merged points, so it may be loose. Try more --points.
    Acceptable forever at a tolerance of 0.05: 0 of 1 task.

    """
  expect_report(
    walking_task(deadline: 20),
    "--forever --tolerance 0.05 --points 1 --summary",
    1,
    expected,
  )
}

// Its rare costs spread the work over enough times for each kind of merge to happen first. Up to
// three of these never overload the processor.
data SpreadTask { period_tens: Tens, deadline: SpreadTime, offset: FewTicks, rare: [SpreadTime; 2] }
type Tens = Int where 1 <= it <= 3
type SpreadTime = Int where 1 <= it <= 30
type FewTicks = Int where 0 <= it <= 3
type SpreadTasks = List<SpreadTask> where 1 <= it.size <= 3
type FewPoints = Int where 1 <= it <= 40

test "a refusal that more points would lift gets advice, and enough points get none" (
  tasks: SpreadTasks,
  points: FewPoints,
  is_forever: Bool,
) with scenarios {
  set_time_limit(120s)
  var input = ""
  for level, task in tasks {
    input.add("task t{level} period {10 * task.period_tens} deadline {task.deadline}")
    input.add(" offset {task.offset}\n1 98\n{task.rare[0]} 1\n{task.rare[1]} 1\n")
  }

  command = "- --span 60 --runs 0 --summary{if is_forever { " --forever" } else { "" }}"
  with_tool(() => {
    enough = run_command("{command} --tolerance 0 --points 100000", input: input).stdout
    expect not enough.contains("--points")
    for level, row in rows_of(enough.cut_text("\n\n").0) {
      // This is the least tolerance at which the task is acceptable with enough points.
      tolerance = row[if is_forever { 5 } else { 3 }]
      few = run_command("{command} --tolerance {tolerance} --points {points}", input: input).stdout
      is_refused = rows_of(few.cut_text("\n\n").0)[level].last() != "acceptable"
      expect few.contains("The bound of t{level} comes from merged points") == is_refused
    }
  })
}

test "a task's name can't send an escape to the terminal, and rewrite a verdict" with scenarios {
  with_tool(() => {
    input = "task a\u{1b}[2K period 5\n1 9\n6 1"
    output = run_command("- --span 5 --tolerance 0.5 --points 1", input: input).stdout
    expect output.count("a\u{fffd}[2K") == 3 and not output.contains("\u{1b}")
  })
}

fn weight_in(cell: Str) -> Int { read_chance(cell).weight }

type Percent = Int where 0 <= it <= 100

test "from the file to the exit code, the command agrees with a tick-by-tick scheduler" (
  tiny: Tiny,
  percent: Percent,
  seed: Int,
) with scenarios {
  expect_same_as_ticks(tiny, :measured, percent, seed)
}

test "its bounds, simulation, loads and verdicts all agree with it on another computer" (
  tiny: Tiny,
  computer: Computer,
  percent: Percent,
  seed: Int,
) with scenarios {
  set_time_limit(120s)
  expect_same_as_ticks(tiny, computer, percent, seed)
}

fn expect_same_as_ticks(tiny: Tiny, computer: Computer, percent: Percent, seed: Int) {
  speed = if computer is :measured { "" } else { " --speed {computer.percent()}" }
  with_tool(() => {
    options = "--span {tiny.span} --tolerance {percent}e-2 --runs 2000 --seed {seed}{speed}"
    result = run_command("- {options}", input: tiny.file())
    [job_table, task_table, conclusion] =
      result.stdout.split_text("\n\n").list() else panic("expected three parts")
    var job_rows = rows_of(job_table), task_lines = List<Text>(), acceptable = 0
    for level, ratios in tiny.exact_chances(computer) {
      task = tiny.tasks[level]
      rows = copy job_rows[..ratios.size]
      job_rows.remove_range(0, ratios.size)
      var worst = 0
      for job, row in rows {
        release = task.offset + job * task.period
        expect row[..4].join(" ") == "t{level} {job + 1} {release} {release + task.deadline}"
        expect ratios[job].explains(late_runs_in(row[5..]))

        // Four digits add at most a thousandth, and the analysis adds a few units before that.
        least = ratios[job].least_weight()
        expect least <= weight_in(row[4]) <= least + least / 999
        if weight_in(row[4]) > weight_in(rows[worst][4]) { worst = job }
      }

      is_within = weight_in(rows[worst][4]) <= percent * (whole / 100)
      var verdict = if is_within { "acceptable" } else { "over tolerance" }
      if tiny.is_overloaded(level, computer) { verdict = "overloaded" }
      if verdict == "acceptable" { acceptable += 1 }
      figures = rows[worst][4..].join(" ")
      task_lines.push("t{level} {rows.size} {worst + 1} {figures} {verdict}")
    }

    expect job_rows.is_empty()
    expect rows_of(task_table).map(row => row.join(" ")) == task_lines
    expect conclusion.contains(": {acceptable} of {tiny.tasks.size} task")
    (mean, most) = tiny.loads(computer)
    speed_line = "Speed: {computer.percent()}% of the measured computer.\n"
    expect conclusion.starts_with(
      "{if computer is :measured { "" } else { speed_line }}Load: {mean.to_fixed(1)}% on average, "
        + "and {most.to_fixed(1)}% if"
    )

    lowest = tiny.tasks.size - 1
    expect conclusion.contains("Work piles up") == tiny.is_overloaded(lowest, computer)
    expect conclusion.contains("Work can carry over")
      == (not tiny.fits_at_worst(lowest, computer) and not tiny.is_overloaded(lowest, computer))
    expect result.exit_code == if acceptable == tiny.tasks.size { 0 } else { 1 }
  })
}
