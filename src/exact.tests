// The proofs take exact.stet's word for a job's chance of being late. These tests run its own
// definitions, which only a `claim` can do, against the scheduler that moves a tick at a time.
import ./helpers { workload_of }
import ./model { Tiny }

test "a bound on a job is whatever isn't below a real scheduler's chance" (tiny: Tiny) {
  tasks = tiny.workload().tasks
  for level, ratios in tiny.exact_chances() {
    for job, ratio in ratios {
      release = tasks[level].offset + job * tasks[level].period
      least = ratio.least_weight()
      claim bounds_lateness(least, tasks, level, release)
      claim not bounds_lateness(least - 1, tasks, level, release)
    }
  }
}

test "a task's bounds can't leave out a job, add one or be low for any" (tiny: Tiny) {
  tasks = tiny.workload().tasks
  for level, ratios in tiny.exact_chances() {
    chances = ratios.map(ratio => Chance { weight: ratio.least_weight() })
    claim bounds_every_job(chances, tasks, level, tiny.span)
    claim not bounds_every_job(chances[..chances.size - 1], tasks, level, tiny.span)
    claim not bounds_every_job(chances + [Chance { weight: whole }], tasks, level, tiny.span)
    for job, chance in chances {
      if chance.weight == 0 { continue }
      lower = Chance { weight: chance.weight - 1 }
      claim not bounds_every_job(chances.with_item_at(job, lower), tasks, level, tiny.span)
    }
  }
}

test "a case worked by hand, with more tasks and bins than the generated ones have" {
  text = """
    task a period 4
      1 1
    task b period 20 offset 1
      0 1
      1 1
    task c period 20 offset 2
      1 1
    task d period 20 deadline 7
      1 5
      3 3
      4 2
    """
  tasks = workload_of(text, 3).tasks

  // Tasks a and c leave 4 of d's 7 ticks. So it's late if it takes 4 and b takes 1.
  claim bounds_lateness(whole / 10, tasks, 3, 0)
  claim not bounds_lateness(whole / 10 - 1, tasks, 3, 0)
}
