// The advice to try more --points.
import server/scenarios { run_command }
import ../helpers { walking_task }
import ./harness { expect_report, rows_of, with_tool }

test "a refusal that's due to too few points says so" with scenarios {
  with_tool(() => {
    advice = "The bound of b is far above its simulation. Try more --points.\n"
    expect run_command("in --span 5 --tolerance 0.3 --runs 400 --points 1").stdout.contains(advice)
    expect not run_command("in --span 5 --tolerance 0.2 --runs 400").stdout.contains(advice)
  })
}

test "a refusal that comes from merged points says so, with no simulation" with scenarios {
  expected = """
    task  job  release  due  bound  simulated
    a       1        0    5  1      -
    a       2       10   15  1      -

    task  jobs  worst job  bound  simulated  verdict
    a        2          1  1      -          over tolerance

    Load: 10.5% on average, and 60.0% if every job takes its worst.
    The bound of a comes from merged points, so it may be loose. Try more --points.
    Acceptable at a tolerance of 0.05: 0 of 1 task.

    """
  input = "task a period 10 deadline 5\n1 99\n6 1\n"
  expect_report(input, "--span 20 --tolerance 0.05 --points 1 --runs 0", 1, expected)
}

test "a refusal for which nothing was merged gets no advice" with scenarios {
  expected = """
    task  jobs  worst job  bound  simulated  verdict
    a        2          1  0.01   -          over tolerance

    Load: 10.5% on average, and 60.0% if every job takes its worst.
    Acceptable at a tolerance of 0.005: 0 of 1 task.

    """
  input = "task a period 10 deadline 5\n1 99\n6 1\n"
  expect_report(input, "--span 20 --tolerance 0.005 --runs 0 --summary", 1, expected)
}

test "the merged points of a task above count, but only for one that's over tolerance"
    with scenarios {
  input = """
    task a period 10
      1 999999999999
      6 1
    task b period 10 deadline 7
      2 1
    task c period 10 deadline 8
      1 1
    task d period 10
      7 1
    """
  expected = """
    task  jobs  worst job  bound  simulated  verdict
    a        2          1  0      -          acceptable
    b        2          1  1      -          over tolerance
    c        2          1  1      -          over tolerance
    d        2          1  1      -          overloaded

    Load: 110.0% on average, and 160.0% if every job takes its worst.
    Work piles up at this load, so a longer span would show worse odds.
    The bound of b comes from merged points, so it may be loose. Try more --points.
    The bound of c comes from merged points, so it may be loose. Try more --points.
    Acceptable at a tolerance of 0.01: 1 of 4 tasks.

    """
  expect_report(input, "--span 20 --tolerance 0.01 --points 1 --runs 0 --summary", 1, expected)
}

test "each task gets at most one kind of advice, in the order of the tasks" with scenarios {
  input = """
    task a period 20 deadline 1
      2 1
    task b period 20 deadline 2
      1 999999999999
      6 1
    task c period 20 deadline 9
      2 1
    """
  expected = """
    task  jobs  worst job  bound  simulated  verdict
    a        2          1  1      1 (10000)  over tolerance
    b        2          1  1      1 (10000)  over tolerance
    c        2          1  1      0          over tolerance

    Load: 25.0% on average, and 50.0% if every job takes its worst.
    Simulation: 10,000 runs, consistent with every bound.
    The bound of b comes from merged points, so it may be loose. Try more --points.
    The bound of c is far above its simulation. Try more --points.
    Acceptable at a tolerance of 0.01: 0 of 3 tasks.

    """
  expect_report(input, "--span 40 --tolerance 0.01 --points 1 --summary", 1, expected)
}

test "a forever bound that comes from merged points says so" with scenarios {
  expected = """
    task  jobs  worst job  bound  simulated  forever  verdict
    a        2          1  0      0          1        over tolerance

    Load: 75.0% on average, and 150.0% if every job takes its worst.
    Simulation: 10,000 runs, consistent with every bound.
    The bound of a comes from merged points, so it may be loose. Try more --points.
    Acceptable forever at a tolerance of 0.05: 0 of 1 task.

    """
  expect_report(
    walking_task(deadline: 20),
    "--forever --tolerance 0.05 --points 1 --summary",
    1,
    expected,
  )
}

// Its rare costs spread the work over enough times for each kind of merge to happen first. Up to
// three of these never overload the processor.
data SpreadTask { period_tens: Tens, deadline: SpreadTime, offset: FewTicks, rare: [SpreadTime; 2] }
type Tens = Int where 1 <= it <= 3
type SpreadTime = Int where 1 <= it <= 30
type FewTicks = Int where 0 <= it <= 3
type SpreadTasks = List<SpreadTask> where 1 <= it.size <= 3
type FewPoints = Int where 1 <= it <= 40

test "a refusal that more points would lift gets advice, and enough points get none" (
  tasks: SpreadTasks,
  points: FewPoints,
  is_forever: Bool,
) with scenarios {
  set_time_limit(120s)
  var input = ""
  for level, task in tasks {
    input.add("task t{level} period {10 * task.period_tens} deadline {task.deadline}")
    input.add(" offset {task.offset}\n1 98\n{task.rare[0]} 1\n{task.rare[1]} 1\n")
  }

  command = "- --span 60 --runs 0 --summary{if is_forever { " --forever" } else { "" }}"
  with_tool(() => {
    enough = run_command("{command} --tolerance 0 --points 100000", input: input).stdout
    expect not enough.contains("--points")
    for level, row in rows_of(enough.cut_text("\n\n").0) {
      // This is the least tolerance at which the task is acceptable with enough points.
      tolerance = row[if is_forever { 5 } else { 3 }]
      few = run_command("{command} --tolerance {tolerance} --points {points}", input: input).stdout
      is_refused = rows_of(few.cut_text("\n\n").0)[level].last() != "acceptable"
      expect few.contains("The bound of t{level} comes from merged points") == is_refused
    }
  })
}
