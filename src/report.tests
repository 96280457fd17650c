import ./chance { Bound }
import ./forever { ForeverBound }
import ./helpers { read_chance, unmerged, workload_of }
import ./task_file

// No two jobs have the same figures, but for a tie in c. The worst jobs are a middle one, a last
// one and the first of that tie, and none of them is its task's latest in the simulation.
fn uneven_report() -> Report {
  text = """
    task a period 10 deadline 7
      1 1
    task b period 20 offset 3
      1 1
    task c period 9 deadline 12 offset 5
      1 1
    """
  bounds: List<List<Str>> = [["0.1", "0.3", "0.29"], ["0.02", "0.025"], ["0.001", "0.5", "0.5"]]
  tolerance = read_chance("0.25")
  Report {
    workload: workload_of(text, 30),
    tolerance,
    verdicts: bounds.map(
      jobs => Verdict.of(
        unmerged(jobs.map(bound => read_chance(bound))),
        tolerance,
        is_overloaded: false,
      )
    ),
    runs: 1000,
    late_runs: [[98, 288, 291], [23, 21], [0, 490, 505]],
  }
}

test "each job's line has that job's own figures" {
  expect uneven_report().job_table() == """
    task  job  release  due  bound  simulated
    a       1        0    7  0.1    0.098 (98)
    a       2       10   17  0.3    0.288 (288)
    a       3       20   27  0.29   0.291 (291)
    b       1        3   23  0.02   0.023 (23)
    b       2       23   43  0.025  0.021 (21)
    c       1        5   17  0.001  0
    c       2       14   26  0.5    0.49 (490)
    c       3       23   35  0.5    0.505 (505)

    """
}

test "each task's line has the figures of its first job with the highest bound" {
  expect uneven_report().task_table() == """
    task  jobs  worst job  bound  simulated    verdict
    a        3          2  0.3    0.288 (288)  over tolerance
    b        2          2  0.025  0.021 (21)   acceptable
    c        3          2  0.5    0.49 (490)   over tolerance

    """
}

test share_of_runs {
  0, 0                      => "-"
  0, 9                      => "0"
  9, 9                      => "1 (9)"
  1, 3                      => "0.3334 (1)"
  1, 30_000                 => "3.334e-5 (1)"
  1, 30_000_000_000_000_000 => "3.4e-17 (1)"
}

test "any one job can contradict its bound, and the report names that job" {
  var report = uneven_report()
  expect report.conclusion().contains("Simulation: 1,000 runs, consistent with every bound.\n")
  level = each(0..3)
  job = each(0..report.late_runs[level].size)
  report.late_runs[level][job] = 700
  expect report.contradiction() == (level, job)
  name = ["a", "b", "c"][level]
  expect report.conclusion().contains("runs, CONTRADICTING the bound of job {job + 1} of {name}.\n")
}

test "a job is held to its own bound, and not to its task's worst" {
  var report = uneven_report()
  report.late_runs[2][0] = 400
  expect report.contradiction() == (2, 0)
}

test "the allowance for luck is shared among the jobs of all the tasks" {
  // By Chernoff's bound, 169 is too many in a report of three jobs, and 170 in one of eight.
  var report = uneven_report()
  report.late_runs[0][0] = 169
  expect report.contradiction() is none
  report.late_runs[0][0] = 170
  expect report.contradiction() == (0, 0)
}

test "the advice to try more points goes by each refused task's worst job" {
  var report = uneven_report()
  expect not report.conclusion().contains("--points")

  // Only c's is the worst job of a refused task.
  report.late_runs = [[0, 288, 0], [0, 0], [0, 200, 505]]
  expect report.conclusion().lines().filter(line => line.contains("--points"))
    == ["The bound of c is far above its simulation. Try more --points."]
}

test "there's no such advice for an acceptable task, or on too few runs to tell" {
  // Task b's bound of 0.025 is far above these, but it's within the tolerance.
  var report = uneven_report()
  report.runs = 10_000
  report.late_runs = [[0, 2900, 0], [0, 0], [0, 4900, 0]]
  expect not report.conclusion().contains("--points")

  report.runs = 10
  report.late_runs = [[0, 0, 0], [0, 0], [0, 0, 0]]
  expect not report.conclusion().contains("--points")
}

test "an overloaded task gets no such advice, though a task above it still does" {
  var report = uneven_report()
  report.late_runs = [[0, 0, 0], [0, 0], [0, 0, 0]]
  report.verdicts[2] = Verdict.of(report.verdicts[2].bounds, report.tolerance, is_overloaded: true)
  expect report.conclusion().lines().filter(line => line.contains("--points"))
    == ["The bound of a is far above its simulation. Try more --points."]
}

test "the bounds that didn't settle are named in order, after the advice on points" {
  report = uneven_report()
  verdicts = List.filled_by(3, level => {
    bound = Bound { chance: read_chance("1"), is_merged: false }
    found = ForeverBound { bound, has_settled: level == 1 }
    Verdict.of(
      report.verdicts[level].bounds,
      report.tolerance,
      is_overloaded: false,
      forever: found,
    )
  })

  // Only c's bound in the span is far above these, though every forever bound is.
  late_runs: List<List<Int>> = [[0, 288, 0], [0, 21], [0, 200, 0]]
  expect Report { ..report, is_forever: true, verdicts, late_runs }.conclusion().lines()[1..] == [
    "Simulation: 1,000 runs, consistent with every bound.",
    "The bound of c is far above its simulation. Try more --points.",
    "The forever bound of a did not settle, so it may be loose.",
    "The forever bound of c did not settle, so it may be loose.",
    "Acceptable forever at a tolerance of 0.25: 0 of 3 tasks.",
  ]
}

test "a report about another computer says so, and keeps its times in the user's unit" {
  tasks = task_file.parse("task a period 10 deadline 7 offset 3\n1 1")
  never_late = read_chance("0")
  report = Report {
    workload: Workload.new(tasks, 14, 300),
    tolerance: never_late,
    verdicts: [Verdict.of(unmerged([never_late, never_late]), never_late, is_overloaded: false)],
    runs: 0,
    late_runs: [[0, 0]],
  }

  expect report.job_table().lines()[2] == "a       2       13   20  0      -"
  expect report.conclusion().lines()[..3] == [
    "Speed: 300% of the measured computer.",
    "Load: 3.3% on average, and 3.3% if every job takes its worst.",
    "The span is under two cycles, so later jobs may have worse odds. Try --span 23.",
  ]
}

fn warns(tasks: Int, period: Int, bins: Str) -> Bool {
  text = List.filled_by(tasks, i => "task t{i} period {period}\n{bins}").join("\n")
  tolerance = read_chance("1")
  report = Report {
    workload: workload_of(text, 1),
    tolerance,
    verdicts: List.filled(
      tasks,
      Verdict.of(unmerged([tolerance]), tolerance, is_overloaded: false),
    ),
    runs: 0,
    late_runs: List.filled(tasks, [0]),
  }

  report.conclusion().contains("Work piles up")
}

test "a load of exactly 100% piles up just if the times vary, however many tasks share it" {
  // In floats, ten tenths are under 1 and nine ninths are over it.
  tasks = each(1..=12)
  expect warns(tasks, 10 * tasks, "5 1\n15 1")
  expect not warns(tasks, 10 * tasks, "10 1")
}

test "the least load on either side of 100% decides the warning" {
  many = 999_999_999_999_999_998
  expect warns(1, 10, "10 {many}\n11 1")
  expect not warns(1, 10, "8 1\n10 {many}\n11 1")
}
