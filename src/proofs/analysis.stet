// Lemmas that carry a bound on the exact outcomes through each step of the analysis.
part of analysis

// Says that the points bound the outcomes' chance of finishing after any time.
pub spec fn covers(points: [Point], outcomes: [Outcome]) -> Bool {
  (every outcome in outcomes { outcome.ways > 0 })
    and every t: i128 { is_bound(tail(points, t), outcomes, t) }
}

// The points as outcomes, so that the exact schedule can go on from them.
pub spec fn outcomes_of(points: [Point]) -> [Outcome] {
  points.map(point => Outcome { finish: point.time, ways: point.weight })
}

// Says that weight / whole is at least the chance that the job which tasks[level] releases at
// `release` is late, if these are its outcomes when nothing preempts it.
pub spec fn bounds_job(
  weight: Int,
  unpreempted: [Outcome],
  tasks: [Task],
  level: Int,
  release: Int,
) -> Bool {
  if not (0 <= level < tasks.size) { return false }
  due = release + tasks[level].deadline
  is_bound(weight, after_interval(unpreempted, :preempts, release + 1, due, tasks[..level]), due)
}

// Says the same of each job that it releases in from..until, if `start` is the backlog before them.
pub spec fn bounds_jobs_from(
  weight: Int,
  start: [Outcome],
  from: Int,
  until: Int,
  tasks: [Task],
  level: Int,
) -> Bool {
  if not (0 <= level < tasks.size) { return false }
  every release in from..until {
    if releases_at(tasks[level], release) {
      bounds_job(
        weight,
        after_interval(start, :queues, from, release + 1, tasks[..level + 1]),
        tasks,
        level,
        release,
      )
    }
  }
}

// The number of the first job that the task releases at `time` or later.
spec fn first_job_from(task: Task, time: Int) -> Int {
  if time <= task.offset { 0 } else { (time - task.offset - 1) / task.period + 1 }
}

// Says that there's a chance for each of those jobs, in order, and that each bounds its own job.
spec fn bounds_each_job(
  chances: [Chance],
  start: [Outcome],
  from: Int,
  until: Int,
  tasks: [Task],
  level: Int,
) -> Bool {
  if not (0 <= level < tasks.size) { return false }
  (task, first) = (tasks[level], first_job_from(tasks[level], from))
  chances.size == first_job_from(task, until) - first and every i, chance in chances {
    release = task.offset + (first + i) * task.period
    unpreempted = after_interval(start, :queues, from, release + 1, tasks[..level + 1])
    bounds_job(chance.weight, unpreempted, tasks, level, release)
  }
}

// Says that a cost bounds the histogram that it came from, in the way that `covers` does.
spec fn covers_cost(cost: Distribution, histogram: Histogram) -> Bool {
  every t: i128 {
    histogram.total * tail(cost.points, t) >= whole * runs_over(histogram.bins, t)
  }
}

pub spec fn covers_costs(costs: [Distribution], tasks: [Task]) -> Bool {
  tasks.size <= costs.size
    and every i in 0..tasks.size { covers_cost(costs[i], tasks[i].histogram) }
}

spec fn weight_past(finish: Int, arrival: Arrival, now: Int, costs: [Point], t: Int) -> Int {
  costs.sum(cost => if finish_after(finish, arrival, now, cost.time) > t { cost.weight } else { 0 })
}

// A cost that covers its histogram is at least as likely to take any one outcome past t.
proof fn cost_goes_further(
  finish: Int,
  arrival: Arrival,
  now: Int,
  cost: Distribution,
  histogram: Histogram,
  t: Int,
) {
  require covers_cost(cost, histogram)
  claim histogram.total * weight_past(finish, arrival, now, cost.points, t)
    >= whole * runs_past(finish, arrival, now, histogram.bins, t)

  // The most that the job can take without passing t.
  room = if arrival is :preempts and finish <= now {
    if finish > t { -1 } else { max_ticks }
  } else {
    min(max(t - max(finish, now), -1), max_ticks)
  }

  prove weight_past(finish, arrival, now, cost.points, t) == tail(cost.points, room)
}

// The outcomes that a job of this cost takes past t.
spec fn ways_taken_past(outcomes: [Outcome], arrival: Arrival, now: Int, cost: Int, t: Int) -> Int {
  outcomes.sum(outcome => if finish_after(outcome.finish, arrival, now, cost) > t {
    outcome.ways
  } else {
    0
  })
}

// The first time that a job's cost is added to.
spec fn first_delayed(arrival: Arrival, now: Int) -> Int {
  if arrival is :queues { now } else { now + 1 }
}

// Says that the points are ready for a job that's released at `now`.
spec fn is_ready(points: [Point], outcomes: [Outcome], now: Int) -> Bool {
  covers(points, outcomes) and every t: i128 {
    if t < now { tail(points, t) >= whole }
  }
}

proof fn one_cost(
  points: [Point],
  outcomes: [Outcome],
  arrival: Arrival,
  now: Time,
  cost: Time,
  t: Int,
) {
  require is_ready(points, outcomes, now), first_delayed(arrival, now) <= t <= i128.max_value()
  claim tail(points, max(t - cost, first_delayed(arrival, now) - 1)) * all_ways(outcomes)
    >= whole * ways_taken_past(outcomes, arrival, now, cost, t)
}

proof fn each_cost(
  points: [Point],
  outcomes: [Outcome],
  arrival: Arrival,
  now: Time,
  costs: [Point],
  t: Int,
) {
  require is_ready(points, outcomes, now), first_delayed(arrival, now) <= t <= i128.max_value()
  claim costs.sum(
    cost => cost.weight * tail(points, max(t - cost.time, first_delayed(arrival, now) - 1))
  ) * all_ways(outcomes)
    >= whole
      * costs.sum(cost => cost.weight * ways_taken_past(outcomes, arrival, now, cost.time, t))

  if costs.last() is some(last) {
    each_cost(points, outcomes, arrival, now, costs[..costs.size - 1], t)
    one_cost(points, outcomes, arrival, now, last.time, t)
  }
}

proof fn scale(factor: Int, more: Int, less: Int) {
  require factor >= 0, more >= less
  claim factor * more >= factor * less
}

spec fn cell(outcome: Outcome, arrival: Arrival, now: Int, cost: Point, t: Int) -> Int {
  if finish_after(outcome.finish, arrival, now, cost.time) > t {
    outcome.ways * cost.weight
  } else {
    0
  }
}

proof fn swap_sums(outcomes: [Outcome], arrival: Arrival, now: Int, costs: [Point], t: Int) {
  claim costs.sum(cost => cost.weight * ways_taken_past(outcomes, arrival, now, cost.time, t))
    == outcomes.sum(outcome => outcome.ways * weight_past(outcome.finish, arrival, now, costs, t))

  prove every cost in costs {
    cost.weight * ways_taken_past(outcomes, arrival, now, cost.time, t)
      == outcomes.sum(outcome => cell(outcome, arrival, now, cost, t))
  } by {
    sum_scaled(
      outcomes,
      cost.weight,
      outcome => if finish_after(outcome.finish, arrival, now, cost.time) > t {
        outcome.ways
      } else {
        0
      },
      outcome => cell(outcome, arrival, now, cost, t),
    )
  }

  prove every outcome in outcomes {
    outcome.ways * weight_past(outcome.finish, arrival, now, costs, t)
      == costs.sum(cost => cell(outcome, arrival, now, cost, t))
  } by {
    sum_scaled(
      costs,
      outcome.ways,
      cost => if finish_after(outcome.finish, arrival, now, cost.time) > t {
        cost.weight
      } else {
        0
      },
      cost => cell(outcome, arrival, now, cost, t),
    )
  }

  sum_by_rows_or_columns(
    costs,
    outcomes,
    (cost, outcome) => cell(outcome, arrival, now, cost, t),
    cost => cost.weight * ways_taken_past(outcomes, arrival, now, cost.time, t),
    outcome => outcome.ways * weight_past(outcome.finish, arrival, now, costs, t),
  )
}

proof fn each_outcome(
  outcomes: [Outcome],
  arrival: Arrival,
  now: Int,
  cost: Distribution,
  histogram: Histogram,
  t: Int,
) {
  require covers_cost(cost, histogram), every outcome in outcomes { outcome.ways > 0 }
  claim histogram.total * outcomes.sum(
    outcome => outcome.ways * weight_past(outcome.finish, arrival, now, cost.points, t)
  )
    >= whole * outcomes.sum(
      outcome => outcome.ways * runs_past(outcome.finish, arrival, now, histogram.bins, t)
    )

  if outcomes.last() is some(last) {
    each_outcome(outcomes[..outcomes.size - 1], arrival, now, cost, histogram, t)
    cost_goes_further(last.finish, arrival, now, cost, histogram, t)
  }
}

// A preemption doesn't change the chance of having finished by then.
proof fn finished_stay_finished(outcomes: [Outcome], now: Int, histogram: Histogram, t: Int) {
  require t <= now
  claim ways_after(after_job(outcomes, :preempts, now, histogram.bins), t)
    == ways_after(outcomes, t) * histogram.total

  job_ways(outcomes, :preempts, now, histogram, t)

  sum_scaled(
    outcomes,
    histogram.total,
    outcome => if outcome.finish > t { outcome.ways } else { 0 },
    outcome => outcome.ways * runs_past(outcome.finish, :preempts, now, histogram.bins, t),
  )
}

// The main step: `delayed` keeps a bound on the exact outcomes.
proof fn delay_keeps_bound(
  before: [Point],
  after: [Point],
  outcomes: [Outcome],
  arrival: Arrival,
  now: Time,
  cost: Distribution,
  histogram: Histogram,
  t: Int,
) {
  require is_ready(before, outcomes, now), covers_cost(cost, histogram)
  require i128.min_value() <= t <= i128.max_value()
  require keeps_tail(before, first_delayed(arrival, now), cost.points, after, t)
  claim is_bound(tail(after, t), after_job(outcomes, arrival, now, histogram.bins), t)

  next = after_job(outcomes, arrival, now, histogram.bins)
  job_ways(outcomes, arrival, now, histogram, t)
  job_keeps_ways_positive(outcomes, arrival, now, histogram.bins)
  if t < now {
    scale(all_ways(next), tail(after, t), whole)
  } else if t < first_delayed(arrival, now) {
    finished_stay_finished(outcomes, now, histogram, t)
    scale(all_ways(outcomes), tail(after, t), tail(before, t))
  } else {
    each_cost(before, outcomes, arrival, now, cost.points, t)
    swap_sums(outcomes, arrival, now, cost.points, t)
    each_outcome(outcomes, arrival, now, cost, histogram, t)
    exact_pairs = cost.points.sum(
      cost_point => cost_point.weight
        * tail(before, max(t - cost_point.time, first_delayed(arrival, now) - 1))
    )
    past = outcomes.sum(
      outcome => outcome.ways * weight_past(outcome.finish, arrival, now, cost.points, t)
    )
    scale(all_ways(outcomes), whole * tail(after, t), exact_pairs)
    scale(histogram.total, tail(after, t) * all_ways(outcomes), past)
  }
}

// The three steps of a release: moving times up to it, merging, and adding the cost.
proof fn job_is_covered(
  before: [Point],
  ready: [Point],
  after: [Point],
  outcomes: [Outcome],
  arrival: Arrival,
  now: Time,
  cost: Distribution,
  histogram: Histogram,
) {
  require covers(before, outcomes), covers_cost(cost, histogram), total(before) == whole
  require every t: i128 {
    tail(ready, t) >= if t < now { whole } else { tail(before, t) }
  }

  require every t: i128 {
    keeps_tail(ready, first_delayed(arrival, now), cost.points, after, t)
  }

  claim covers(after, after_job(outcomes, arrival, now, histogram.bins))

  job_keeps_ways_positive(outcomes, arrival, now, histogram.bins)
  prove every t: i128 {
    is_bound(tail(after, t), after_job(outcomes, arrival, now, histogram.bins), t)
  } by {
    delay_keeps_bound(ready, after, outcomes, arrival, now, cost, histogram, t)
  }
}

// Skipping to the next release misses nothing.
proof fn quiet_interval(
  outcomes: [Outcome],
  arrival: Arrival,
  from: Int,
  now: Int,
  next: Int,
  tasks: [Task],
) {
  require from <= now <= next
  require every time in now..next {
    every task in tasks { not releases_at(task, time) }
  }

  claim after_interval(outcomes, arrival, from, next, tasks)
    == after_interval(outcomes, arrival, from, now, tasks)
  decreases next - now

  if now < next {
    quiet_interval(outcomes, arrival, from, now, next - 1, tasks)
  }
}

proof fn intervals_join(outcomes: [Outcome], from: Int, now: Int, until: Int, tasks: [Task]) {
  require from <= now <= until

  spec so_far = after_interval(outcomes, :queues, from, now, tasks)
  claim after_interval(so_far, :queues, now, until, tasks)
    == after_interval(outcomes, :queues, from, until, tasks)

  decreases until - now

  if now < until { intervals_join(outcomes, from, now, until - 1, tasks) }
}

proof fn highest_bounds_all(
  chances: [Chance],
  highest: Int,
  start: [Outcome],
  from: Int,
  until: Int,
  tasks: [Task],
  level: Int,
) {
  require all_ways(start) > 0, bounds_each_job(chances, start, from, until, tasks, level)
  require every chance in chances { chance.weight <= highest }
  claim bounds_jobs_from(highest, start, from, until, tasks, level)

  (task, rivals) = (tasks[level], tasks[..level + 1])
  prove every release in from..until {
    if releases_at(task, release) {
      bounds_job(
        highest,
        after_interval(start, :queues, from, release + 1, rivals),
        tasks,
        level,
        release,
      )
    }
  } by {
    if releases_at(task, release) {
      unpreempted = after_interval(start, :queues, from, release + 1, rivals)
      job = first_job_from(task, release)
      prove bounds_job(
        chances[job - first_job_from(task, from)].weight,
        unpreempted,
        tasks,
        level,
        release,
      )
      interval_has_ways(start, :queues, from, release + 1, rivals)
    }
  }
}

pub proof fn points_as_outcomes(points: [Point], t: Int) {
  claim all_ways(outcomes_of(points)) == total(points)
  claim ways_after(outcomes_of(points), t) == tail(points, t)
}

// `covers` speaks only of the times that fit in an i128.
pub proof fn covers_any_time(distribution: Distribution, outcomes: [Outcome], t: Int) {
  require covers(distribution.points, outcomes)
  claim is_bound(tail(distribution.points, t), outcomes, t)

  if t > max_ticks {
    prove tail(distribution.points, max_ticks) == 0 and tail(distribution.points, t) == 0
  }
}

// Points that are later than some that cover the outcomes cover them too.
pub proof fn later_points_cover(points: [Point], later: [Point], outcomes: [Outcome]) {
  require covers(points, outcomes), every t: i128 { tail(later, t) >= tail(points, t) }
  claim covers(later, outcomes)
}
