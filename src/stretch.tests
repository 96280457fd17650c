import ./analysis { costs_of }
import ./chance { whole }
import ./helpers { tasks_of }
import ./histogram { Bin, Histogram }
import ./model { Tiny }

// Follows a cycle from time 3, both by stretches and job by job.
fn both_ways(
  busy_until: Distribution,
  tasks: [Task],
  cycle: Length,
  limit: PointLimit,
) -> (Distribution, Distribution) {
  costs = costs_of(tasks, 2000)
  var by_stretch = Queue { busy_until }, by_job = Queue { busy_until }
  for stretch in stretches_of(3, cycle, tasks, costs, limit) {
    stretch.add_to(edit by_stretch, tasks, costs, limit)
  }

  by_job.add_interval(3, 3 + cycle, tasks, costs, 2000, proof_only(outcomes_of(busy_until.points)))
  (by_stretch.busy_until, by_job.busy_until)
}

test "stretches give the backlog that single jobs do, or a later one with too few points" (
  tiny: Tiny,
  times: [u8; 3],
) {
  bins = times.map(time => Bin { time, count: 1 })
  busy_until = Distribution.of(Histogram.of(bins) else panic("it has bins"))
  for limit in [1, 5, 4000] {
    (by_stretch, by_job) = both_ways(busy_until, tiny.workload().tasks, 180, limit)

    // Each of up to 180 jobs can add 1e-17 of rounding.
    for time in 183..900 {
      excess = by_stretch.chance_after(time).weight - by_job.chance_after(time).weight
      expect excess >= -2000 and (excess <= 2000 or limit < 4000)
    }
  }
}

test "the merges of many small jobs move a long backlog far less" {
  // The backlog is spread evenly over four cycles, each of which has 360,000 of work on average.
  // A cost of only two bins would let the merged points fall into step with it, and hide the harm.
  tasks = tasks_of("task a period 1000\n1 1\n233 1\n761 1\n1013 1\n1523 1\n1869 1")
  bins = List.filled_by(4000, i => Bin { time: 400_003 + 401 * i, count: 1 })
  busy_until = Distribution.of(Histogram.of(bins) else panic("it has bins"))
  (by_stretch, by_job) = both_ways(busy_until, tasks, 400_000, 2000)

  median = busy_until.start_of_tail(whole / 2) + 360_000
  expect by_stretch.start_of_tail(whole / 2) - median
    < (by_job.start_of_tail(whole / 2) - median) / 5
}
