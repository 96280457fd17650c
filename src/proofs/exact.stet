// Lemmas about the exact outcomes alone.
part of exact

// How many of a histogram's runs would take an outcome past t.
pub spec fn runs_past(finish: Int, arrival: Arrival, now: Int, bins: [Bin], t: Int) -> Int {
  bins.sum(bin => if finish_after(finish, arrival, now, bin.time) > t { bin.count } else { 0 })
}

proof fn branch_ways(outcome: Outcome, arrival: Arrival, now: Int, bins: [Bin], t: Int) {
  claim all_ways(branches(outcome, arrival, now, bins)) == outcome.ways * bins.sum(bin => bin.count)
  claim ways_after(branches(outcome, arrival, now, bins), t)
    == outcome.ways * runs_past(outcome.finish, arrival, now, bins, t)

  if bins.size > 0 { branch_ways(outcome, arrival, now, bins[..bins.size - 1], t) }
}

pub proof fn job_ways(
  outcomes: [Outcome],
  arrival: Arrival,
  now: Int,
  histogram: Histogram,
  t: Int,
) {
  claim all_ways(after_job(outcomes, arrival, now, histogram.bins))
    == all_ways(outcomes) * histogram.total
  claim ways_after(after_job(outcomes, arrival, now, histogram.bins), t) == outcomes.sum(
    outcome => outcome.ways * runs_past(outcome.finish, arrival, now, histogram.bins, t)
  )

  if outcomes.last() is some(last) {
    rest = outcomes[..outcomes.size - 1]
    job_ways(rest, arrival, now, histogram, t)
    branch_ways(last, arrival, now, histogram.bins, t)
  }
}

// Bounds that are rounded up are still bounds.
pub proof fn raising_bounds(
  chances: [Chance],
  raised: [Chance],
  tasks: [Task],
  level: Int,
  end: Int,
) {
  require bounds_every_job(chances, tasks, level, end), raised.size == chances.size
  require every job in 0..chances.size { raised[job].weight >= chances[job].weight }
  claim bounds_every_job(raised, tasks, level, end)

  task = tasks[level]
  prove every job, chance in raised {
    bounds_lateness(chance.weight, tasks, level, task.offset + job * task.period)
  } by {
    raising_bound(chances[job].weight, chance.weight, tasks, level, task.offset + job * task.period)
  }
}

pub proof fn certainty_is_a_bound(tasks: [Task], level: Int) {
  require 0 <= level < tasks.size
  claim bounds_for_ever(whole, tasks, level)

  task = tasks[level]
  prove every job: Int {
    bounds_lateness(whole, tasks, level, task.offset + job * task.period)
  } by {
    certainty_bounds_job(tasks, level, task.offset + job * task.period)
  }
}

proof fn certainty_bounds_job(tasks: [Task], level: Int, release: Int) {
  require 0 <= level < tasks.size
  claim bounds_lateness(whole, tasks, level, release)

  rivals = tasks[..level + 1]
  interval_keeps_ways_positive([Outcome { finish: 0, ways: 1 }], :queues, 0, release + 1, rivals)
}

pub proof fn lower_tasks_change_nothing(weight: Int, tasks: [Task], level: Int) {
  require 0 <= level < tasks.size, bounds_for_ever(weight, tasks[..level + 1], level)
  claim bounds_for_ever(weight, tasks, level)
}

proof fn raising_bound(weight: Int, raised: Int, tasks: [Task], level: Int, release: Int) {
  require 0 <= level < tasks.size, bounds_lateness(weight, tasks, level, release), raised >= weight
  claim bounds_lateness(raised, tasks, level, release)

  due = release + tasks[level].deadline
  unpreempted = backlog(tasks[..level + 1], release + 1)

  // There are some ways, so a larger weight has a larger product with them.
  interval_has_ways([Outcome { finish: 0, ways: 1 }], :queues, 0, release + 1, tasks[..level + 1])

  // The preemptions keep that so.
  interval_has_ways(unpreempted, :preempts, release + 1, due, tasks[..level])
}

// The outcomes never run out, so `is_bound` can't hold just because there are none.
pub proof fn interval_has_ways(
  outcomes: [Outcome],
  arrival: Arrival,
  from: Int,
  until: Int,
  tasks: [Task],
) {
  require all_ways(outcomes) > 0
  claim all_ways(after_interval(outcomes, arrival, from, until, tasks)) > 0
  decreases until - from

  if from < until {
    interval_has_ways(outcomes, arrival, from, until - 1, tasks)
    instant_has_ways(
      after_interval(outcomes, arrival, from, until - 1, tasks),
      arrival,
      until - 1,
      tasks,
    )
  }
}

pub proof fn instant_has_ways(outcomes: [Outcome], arrival: Arrival, now: Int, tasks: [Task]) {
  require all_ways(outcomes) > 0
  claim all_ways(after_instant(outcomes, arrival, now, tasks)) > 0

  if tasks.last() is some(last) {
    instant_has_ways(outcomes, arrival, now, tasks[..tasks.size - 1])
    job_ways(
      after_instant(outcomes, arrival, now, tasks[..tasks.size - 1]),
      arrival,
      now,
      last.histogram,
      0,
    )
  }
}

pub proof fn job_keeps_ways_positive(outcomes: [Outcome], arrival: Arrival, now: Int, bins: [Bin]) {
  require every outcome in outcomes { outcome.ways > 0 }
  claim every outcome in after_job(outcomes, arrival, now, bins) { outcome.ways > 0 }

  if outcomes.last() is some(last) {
    rest = outcomes[..outcomes.size - 1]
    job_keeps_ways_positive(rest, arrival, now, bins)
  }
}

pub proof fn instant_keeps_ways_positive(
  outcomes: [Outcome],
  arrival: Arrival,
  now: Int,
  tasks: [Task],
) {
  require every outcome in outcomes { outcome.ways > 0 }
  claim every outcome in after_instant(outcomes, arrival, now, tasks) { outcome.ways > 0 }

  if tasks.last() is some(last) {
    rest = tasks[..tasks.size - 1]
    instant_keeps_ways_positive(outcomes, arrival, now, rest)
  }
}

pub proof fn interval_keeps_ways_positive(
  outcomes: [Outcome],
  arrival: Arrival,
  from: Int,
  until: Int,
  tasks: [Task],
) {
  require every outcome in outcomes { outcome.ways > 0 }
  claim every outcome in after_interval(outcomes, arrival, from, until, tasks) { outcome.ways > 0 }
  decreases until - from

  if from < until {
    interval_keeps_ways_positive(outcomes, arrival, from, until - 1, tasks)
    instant_keeps_ways_positive(
      after_interval(outcomes, arrival, from, until - 1, tasks),
      arrival,
      until - 1,
      tasks,
    )
  }
}

// The ways that one more job of this cost takes past t, which isn't before `now`.
pub spec fn ways_past(outcomes: [Outcome], arrival: Arrival, now: Int, cost: Int, t: Int) -> Int {
  if arrival is :queues and now + cost > t { return all_ways(outcomes) }
  ways_after(outcomes, max(t - cost, now))
}

pub spec fn job_past(outcomes: [Outcome], arrival: Arrival, now: Int, bins: [Bin], t: Int) -> Int {
  outcomes.sum(outcome => outcome.ways * runs_past(outcome.finish, arrival, now, bins, t))
}

pub proof fn one_more_bin(outcomes: [Outcome], arrival: Arrival, now: Int, bins: [Bin], t: Int) {
  require now <= t, bins.size > 0

  spec last = bins[bins.size - 1]
  claim job_past(outcomes, arrival, now, bins, t)
    == job_past(outcomes, arrival, now, bins[..bins.size - 1], t)
      + last.count * ways_past(outcomes, arrival, now, last.time, t)

  if outcomes.size > 0 {
    one_more_bin(outcomes[..outcomes.size - 1], arrival, now, bins, t)
  }
}

// The ways past t after one more job, added up bin by bin.
pub proof fn job_by_bins(outcomes: [Outcome], arrival: Arrival, now: Int, bins: [Bin], t: Int) {
  require now <= t
  claim job_past(outcomes, arrival, now, bins, t)
    == bins.sum(bin => bin.count * ways_past(outcomes, arrival, now, bin.time, t))

  if bins.size > 0 {
    job_by_bins(outcomes, arrival, now, bins[..bins.size - 1], t)
    one_more_bin(outcomes, arrival, now, bins, t)
  }
}
