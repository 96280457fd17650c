import random
import ./helpers { workload_of }
import ./model { Tiny, jobs_of, lateness }

// Lists each job that meets its deadline, as (level, job), in the order that they finish.
fn jobs_on_time(workload: Workload, costs: [List<Int>]) -> List<(Int, Int)> {
  var jobs = List<(Int, Int)>()
  run(workload, (level, job) => costs[level][job], (level, job) => jobs.push((level, job)))
  jobs
}

test "a job is preempted, and resumes" {
  workload = workload_of("task a period 4\n1 1\ntask b period 20 deadline 7\n1 1", 5)
  expect jobs_on_time(workload, [[1, 1], [5]]) == [(0, 0), (0, 1), (1, 0)]
  expect jobs_on_time(workload, [[1, 1], [6]]) == [(0, 0), (0, 1)]
  expect jobs_on_time(workload, [[1, 1], [3]]) == [(0, 0), (1, 0), (0, 1)]
}

test "a run ends even if a job never gets the processor" {
  workload = workload_of("task a period 2\n2 1\ntask b period 5\n1 1", 1)
  expect jobs_on_time(workload, [[2, 2, 2], [1]]) == [(0, 0)]
}

// Draws each job's cost, and runs both the kernel and the scheduler that moves a tick at a time.
fn expect_same_as_ticks(workload: Workload, edit rng: random.Rng) {
  jobs = jobs_of(workload)
  costs = jobs.map(_ => rng.below(4))
  var costs_by_level = workload.tasks.map(_ => List<Int>()), expected = List<(Int, Int)>()
  for i, is_late in lateness(jobs, costs) {
    level = jobs[i].level
    if jobs[i].release < workload.span and not is_late {
      expected.push((level, costs_by_level[level].size))
    }

    costs_by_level[level].push(costs[i])
  }

  expect jobs_on_time(workload, costs_by_level).sorted() == expected
}

test "the kernel agrees with a scheduler that moves a tick at a time" (tiny: Tiny, seed: Int) {
  var rng = random.new(seed)
  expect_same_as_ticks(tiny.workload(), edit rng)
}

test "it agrees with that scheduler on many tasks, long spans and long deadlines" (seed: Int) {
  var rng = random.new(seed), text = ""
  task_count = 4 + rng.below(5)
  for level in 0..task_count {
    (period, deadline, offset) = (4 + rng.below(27), 1 + rng.below(40), rng.below(30))
    text.add("task t{level} period {period} deadline {deadline} offset {offset}\n1 1\n")
  }

  expect_same_as_ticks(workload_of(text, 30 + rng.below(60)), edit rng)
}
