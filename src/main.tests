// The tests that run the whole command are in src/command/, by subject.
import ./helpers { unmerged }

test "a simulation that contradicts a bound is reported, and outranks the verdicts" {
  workload = Workload.new(task_file.parse("task a period 5\n1 1"), 10)
  never_late = Chance { weight: 0 }
  verdicts = [
    Verdict.of(unmerged([never_late, never_late]), never_late, is_overloaded: each(false, true)),
  ]
  report = Report { workload, tolerance: never_late, verdicts, runs: 9, late_runs: [[0, 1]] }
  expect report.conclusion().contains("CONTRADICTING the bound of job 2 of a")
  expect exit_for(report).code == 3
}
