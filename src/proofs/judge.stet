// Why a job needn't be followed to its deadline.
part of analysis

spec fn stays_bound(weight: Int, outcomes: [Outcome], t: Int) -> Bool {
  is_bound(weight, outcomes, t) and every outcome in outcomes { outcome.ways > 0 }
}

proof fn instant_keeps_finished(weight: Int, outcomes: [Outcome], now: Int, tasks: [Task], t: Int) {
  require t <= now, stays_bound(weight, outcomes, t)
  claim stays_bound(weight, after_instant(outcomes, :preempts, now, tasks), t)

  if tasks.last() is some(last) {
    instant_keeps_finished(weight, outcomes, now, tasks[..tasks.size - 1], t)
    before = after_instant(outcomes, :preempts, now, tasks[..tasks.size - 1])
    job_ways(before, :preempts, now, last.histogram, t)
    finished_stay_finished(before, now, last.histogram, t)
    job_keeps_ways_positive(before, :preempts, now, last.histogram.bins)
  }
}

proof fn interval_keeps_finished(
  weight: Int,
  outcomes: [Outcome],
  from: Int,
  now: Int,
  until: Int,
  tasks: [Task],
) {
  require from <= now <= until,
    stays_bound(weight, after_interval(outcomes, :preempts, from, now, tasks), now)
  claim stays_bound(weight, after_interval(outcomes, :preempts, from, until, tasks), now)
  decreases until - now

  if now < until {
    interval_keeps_finished(weight, outcomes, from, now, until - 1, tasks)
    instant_keeps_finished(
      weight,
      after_interval(outcomes, :preempts, from, until - 1, tasks),
      until - 1,
      tasks,
      now,
    )
  }
}

// A job can only be late if it's unfinished now, whatever is released from now on.
proof fn stopping_early(job: Job, above: [Task]) {
  require job.is_covered(above)

  spec weight = tail(job.finish.points, job.now)
  claim job.has_bound(weight, above)

  interval_keeps_finished(weight, job.unpreempted, job.release + 1, job.now, job.due, above)
}

// Nor, but for one unit of weight, can it be late if it has the headroom.
proof fn stopping_with_headroom(job: Job, headroom: Headroom, safe: Time, above: [Task]) {
  require job.is_covered(above),
    headroom.is_for(above),
    headroom.is_safe(above, job.now, safe, job.due)

  spec weight = tail(job.finish.points, safe)
  claim job.has_bound(weight + 1, above)

  from = job.release + 1
  if job.outcomes_at(job.now, above).size > 0 {
    headroom_bounds_job(headroom, weight, job.unpreempted, from, job.now, safe, job.due, above)
  } else {
    interval_keeps_finished(weight + 1, job.unpreempted, from, job.now, job.due, above)
  }
}

// Says that no job of tasks[i] takes longer than times[i].
spec fn are_worst(times: [Time], tasks: [Task]) -> Bool {
  tasks.size <= times.size and every i in 0..tasks.size {
    every bin in tasks[i].histogram.bins { bin.time <= times[i] }
  }
}

proof fn nothing_after_latest(distribution: Distribution) {
  claim tail(distribution.points, distribution.latest()) == 0
}

proof fn latest_is_worst(tasks: [Task], costs: [Distribution], level: Int, times: [Time]) {
  require 0 <= level <= tasks.size, covers_costs(costs, tasks), times.size == level
  require every i in 0..level { times[i] == costs[i].latest() }
  claim are_worst(times, tasks[..level])

  prove every i in 0..level {
    every bin in tasks[i].histogram.bins { bin.time <= times[i] }
  } by {
    nothing_after_latest(costs[i])
  }
}

// In these lemmas, `stays_bound(0, outcomes, t)` says that every outcome has finished by t.
proof fn job_adds_at_most(
  outcomes: [Outcome],
  now: Int,
  histogram: Histogram,
  worst: Time,
  t: Int,
) {
  require stays_bound(0, outcomes, t), every bin in histogram.bins { bin.time <= worst }
  claim stays_bound(0, after_job(outcomes, :preempts, now, histogram.bins), t + worst)

  job_ways(outcomes, :preempts, now, histogram, t + worst)
  job_keeps_ways_positive(outcomes, :preempts, now, histogram.bins)
  prove every outcome in outcomes {
    runs_past(outcome.finish, :preempts, now, histogram.bins, t + worst) == 0
  }
}

proof fn instant_adds_at_most(outcomes: [Outcome], now: Int, tasks: [Task], times: [Time], t: Int) {
  require stays_bound(0, outcomes, t), are_worst(times, tasks)
  claim stays_bound(
    0,
    after_instant(outcomes, :preempts, now, tasks),
    t + work_at(now, tasks, times),
  )

  if tasks.last() is some(last) {
    rest = tasks[..tasks.size - 1]
    instant_adds_at_most(outcomes, now, rest, times, t)
    before = after_instant(outcomes, :preempts, now, rest)
    job_adds_at_most(before, now, last.histogram, times[rest.size], t + work_at(now, rest, times))
  }
}

proof fn interval_adds_at_most(
  outcomes: [Outcome],
  from: Int,
  now: Int,
  until: Int,
  tasks: [Task],
  times: [Time],
  t: Int,
) {
  require from <= now <= until, are_worst(times, tasks)
  require stays_bound(0, after_interval(outcomes, :preempts, from, now, tasks), t)
  claim stays_bound(
    0,
    after_interval(outcomes, :preempts, from, until, tasks),
    t + work_between(now, until, tasks, times),
  )
  decreases until - now

  if now < until {
    interval_adds_at_most(outcomes, from, now, until - 1, tasks, times, t)
    before = after_interval(outcomes, :preempts, from, until - 1, tasks)
    instant_adds_at_most(
      before,
      until - 1,
      tasks,
      times,
      t + work_between(now, until - 1, tasks, times),
    )
  }
}

// If the latest outcome and the worst of all that's released before `end` fit by then, every
// outcome has finished by then, and none is late.
proof fn worst_case_on_time(job: Job, end: Time, above: [Task], times: [Time]) {
  require job.is_covered(above), job.now <= end <= job.due, are_worst(times, above)
  require job.finish.latest() + work_between(job.now, end, above, times) <= end
  claim job.has_bound(0, above)

  from = job.release + 1
  interval_adds_at_most(job.unpreempted, from, job.now, end, above, times, job.finish.latest())
  interval_keeps_finished(0, job.unpreempted, from, end, job.due, above)
}
