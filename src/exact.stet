// What the bounds are bounds of: the list of every combination of running times, with nothing
// rounded or merged. It's far too long to build for a real workload, and is only for claims.

part proofs/exact

import ./chance { Chance, whole }
import ./histogram { Bin, Histogram }
import ./workload { Task }

// One combination: when the work finishes, and the product of the counts of the bins it chose.
pub spec data Outcome { finish: Int, ways: Int }

pub spec fn all_ways(outcomes: [Outcome]) -> Int { outcomes.sum(outcome => outcome.ways) }

pub spec fn ways_after(outcomes: [Outcome], t: Int) -> Int {
  outcomes.sum(outcome => if outcome.finish > t { outcome.ways } else { 0 })
}

// Says that weight / whole is at least the exact chance of finishing after t.
pub spec fn is_bound(weight: Int, outcomes: [Outcome], t: Int) -> Bool {
  weight * all_ways(outcomes) >= whole * ways_after(outcomes, t)
}

// A job that's released up to the moment of the one being judged runs before it, or is that job.
// One that's released later, by a higher task, preempts it unless it has finished.
pub type Arrival = queues | preempts

pub spec fn finish_after(finish: Int, arrival: Arrival, now: Int, cost: Int) -> Int {
  match arrival {
    :queues => max(finish, now) + cost
    :preempts => if finish > now { finish + cost } else { finish }
  }
}

// Combines each outcome with each running time of one more job.
pub spec fn after_job(outcomes: [Outcome], arrival: Arrival, now: Int, bins: [Bin]) -> [Outcome] {
  outcomes.flat_map(outcome => branches(outcome, arrival, now, bins))
}

pub spec fn branches(outcome: Outcome, arrival: Arrival, now: Int, bins: [Bin]) -> [Outcome] {
  bins.map(bin => Outcome {
    finish: finish_after(outcome.finish, arrival, now, bin.time),
    ways: outcome.ways * bin.count,
  })
}

pub spec fn releases_at(task: Task, time: Int) -> Bool {
  time >= task.offset and (time - task.offset) % task.period == 0
}

// Adds every job that the tasks release at `now`.
pub spec fn after_instant(
  outcomes: [Outcome],
  arrival: Arrival,
  now: Int,
  tasks: [Task],
) -> [Outcome] {
  last = tasks.last() else return outcomes
  before = after_instant(outcomes, arrival, now, tasks[..tasks.size - 1])
  if releases_at(last, now) { after_job(before, arrival, now, last.histogram.bins) } else { before }
}

// Adds every job that the tasks release in from..until.
pub spec fn after_interval(
  outcomes: [Outcome],
  arrival: Arrival,
  from: Int,
  until: Int,
  tasks: [Task],
) -> [Outcome] {
  decreases until - from

  if until <= from { return outcomes }
  after_instant(
    after_interval(outcomes, arrival, from, until - 1, tasks),
    arrival,
    until - 1,
    tasks,
  )
}

// When the processor, idle at time 0, finishes all the work that's released before `until`.
pub spec fn backlog(tasks: [Task], until: Int) -> [Outcome] {
  after_interval([Outcome { finish: 0, ways: 1 }], :queues, 0, until, tasks)
}

// Says that weight / whole is at least the chance that the job which tasks[level] releases at
// `release` is late.
pub spec fn bounds_lateness(weight: Int, tasks: [Task], level: Int, release: Int) -> Bool {
  opaque
  if not (0 <= level < tasks.size) { return false }
  due = release + tasks[level].deadline
  unpreempted = backlog(tasks[..level + 1], release + 1)
  is_bound(weight, after_interval(unpreempted, :preempts, release + 1, due, tasks[..level]), due)
}

// Says that there's a chance for each job that tasks[level] releases before `end`, and for no
// other, and that each is a bound on its job's lateness.
pub spec fn bounds_every_job(chances: [Chance], tasks: [Task], level: Int, end: Int) -> Bool {
  if not (0 <= level < tasks.size) { return false }
  task = tasks[level]
  first_left_out = task.offset + chances.size * task.period
  first_left_out >= end
    and (chances.size == 0 or first_left_out - task.period < end)
    and every job, chance in chances {
      bounds_lateness(chance.weight, tasks, level, task.offset + job * task.period)
    }
}

// Says that weight / whole is a bound on the lateness of every job of tasks[level], in any span.
pub spec fn bounds_for_ever(weight: Int, tasks: [Task], level: Int) -> Bool {
  if not (0 <= level < tasks.size) { return false }
  task = tasks[level]
  every job: Int {
    if job >= 0 {
      bounds_lateness(weight, tasks, level, task.offset + job * task.period)
    }
  }
}
