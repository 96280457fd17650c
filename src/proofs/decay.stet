// Why the backlog is seldom much later than the tasks' allowances would make it.
//
// The `front` is when the work would finish, in grains, if each job took just its allowance. In any
// run, the chance of finishing after t shrinks by a step for each `step` grains that t is past the
// front.
part of decay

spec fn is_rare(part: Int, all: Int, lateness: Int, step: Int) -> Bool {
  step > 0 and stays_under(part, all, lateness.floor_div(step))
}

spec fn overrun_growth(bin: Bin, allowance: Int, step: Int) -> Int {
  if step <= 0 { return 0 }
  rounded_growth(-(allowance - Int(bin.time) * grains).floor_div(step))
}

spec fn total_growth(bins: [Bin], allowance: Int, step: Int) -> Int {
  bins.sum(bin => overrun_growth(bin, allowance, step) * bin.count)
}

pub spec fn is_enough_for(allowance: Int, histogram: Histogram, step: Int) -> Bool {
  step > 0 and total_growth(histogram.bins, allowance, step) <= one * histogram.total
}

pub spec fn Decay.share(self, i: Int) -> Int {
  claim result >= 0

  if 0 <= i < @shares.size { @shares[i] } else { 0 }
}

pub spec fn Decay.allows(self, tasks: [Task]) -> Bool {
  tasks.size <= @shares.size and every i, task in tasks {
    is_enough_for(@share(i) * task.period, task.histogram, @step)
  }
}

pub spec fn Decay.one_job_each(self, tasks: [Task]) -> Int {
  last = tasks.last() else return 0
  @one_job_each(tasks[..tasks.size - 1]) + @share(tasks.size - 1) * last.period
}

proof fn rare_weakens(part: Int, all: Int, lateness: Int, step: Int, smaller: Int, sooner: Int) {
  require is_rare(part, all, lateness, step), smaller <= part, all >= 0, sooner <= lateness
  claim is_rare(smaller, all, sooner, step)

  growth_weakens(part, all, lateness.floor_div(step), smaller, all, sooner.floor_div(step))
}

proof fn one_bin(bin: Bin, part: Int, all: Int, lateness: Int, allowance: Int, step: Int) {
  require all > 0, is_rare(part, all, lateness + allowance - bin.time * grains, step)
  claim stays_under(
    part * one * bin.count,
    overrun_growth(bin, allowance, step) * all * bin.count,
    lateness.floor_div(step),
  )

  unused = allowance - Int(bin.time) * grains
  (steps, saved) = (lateness.floor_div(step), unused.floor_div(step))
  growth = rounded_growth(-saved)
  growth_weakens(part, all, (lateness + unused).floor_div(step), part, all, steps + saved)
  growth_is_enough(-saved)
  growth_chains(part * one, all * one, growth * all, steps + saved, -saved)
  growth_scales(part * one, growth * all, steps, bin.count)
}

proof fn each_bin(
  bins: [Bin],
  part: fn(Bin) -> Int,
  all: Int,
  lateness: Int,
  allowance: Int,
  step: Int,
) {
  require all > 0, step > 0
  require every bin in bins {
    is_rare(part(bin), all, lateness + allowance - bin.time * grains, step)
  }

  claim stays_under(
    bins.sum(bin => bin.count * part(bin)) * one,
    total_growth(bins, allowance, step) * all,
    lateness.floor_div(step),
  )

  if bins.last() is some(last) {
    rest = bins[..bins.size - 1]
    each_bin(rest, part, all, lateness, allowance, step)
    one_bin(last, part(last), all, lateness, allowance, step)
    growth_adds(
      rest.sum(bin => bin.count * part(bin)) * one,
      total_growth(rest, allowance, step) * all,
      part(last) * one * last.count,
      overrun_growth(last, allowance, step) * all * last.count,
      lateness.floor_div(step),
    )
  }
}

// Chernoff's step: on average, a job does no more harm than moving the front by its allowance.
proof fn job_is_allowed(
  histogram: Histogram,
  part: fn(Bin) -> Int,
  all: Int,
  lateness: Int,
  allowance: Int,
  step: Int,
) {
  require all > 0, is_enough_for(allowance, histogram, step)
  require every bin in histogram.bins {
    is_rare(part(bin), all, lateness + allowance - bin.time * grains, step)
  }

  spec parts = histogram.bins.sum(bin => bin.count * part(bin))
  claim is_rare(parts, all * histogram.total, lateness, step)

  (growth, steps) = (total_growth(histogram.bins, allowance, step), lateness.floor_div(step))
  each_bin(histogram.bins, part, all, lateness, allowance, step)
  growth_weakens(parts * one, growth * all, steps, parts * one, all * histogram.total * one, steps)
}

// The first time from `now` on at which the task would release a job, if it had always been
// running.
spec fn next_turn(task: Task, now: Int) -> Int {
  claim now <= result < now + task.period

  now + (Int(task.offset) - now).floor_mod(Int(task.period))
}

pub proof fn turns_rise(task: Task, now: Int) {
  claim next_turn(task, now + 1)
    >= next_turn(task, now) + if releases_at(task, now) { task.period } else { 0 }
}

// The tasks' allowances up to their next turns, which is the front's own part of the time.
pub spec fn Decay.allowed(self, tasks: [Task], now: Int) -> Int {
  last = tasks.last() else return 0
  @allowed(tasks[..tasks.size - 1], now) + @share(tasks.size - 1) * next_turn(last, now)
}

pub proof fn allowed_is_in_step(decay: Decay, tasks: [Task], now: Int) {
  require tasks.size <= decay.shares.size

  spec steady = decay.shares[..tasks.size].sum() * now
  claim steady <= decay.allowed(tasks, now) <= steady + decay.one_job_each(tasks)

  if tasks.last() is some(last) { allowed_is_in_step(decay, tasks[..tasks.size - 1], now) }
}

pub spec fn are_possible(outcomes: [Outcome]) -> Bool {
  all_ways(outcomes) > 0 and every outcome in outcomes { outcome.ways > 0 }
}

// Says that the outcomes seldom finish long after the front, at least up to `due`.
spec fn is_light(outcomes: [Outcome], now: Int, front: Int, due: Int, step: Int) -> Bool {
  every t in max(now, 0)..=due {
    is_rare(ways_after(outcomes, t), all_ways(outcomes), t * grains - front, step)
  }
}

proof fn light_weakens(
  outcomes: [Outcome],
  now: Int,
  front: Int,
  due: Int,
  step: Int,
  later_now: Int,
  later_front: Int,
) {
  require are_possible(outcomes),
    is_light(outcomes, now, front, due, step),
    now <= later_now,
    front <= later_front
  claim is_light(outcomes, later_now, later_front, due, step)

  prove every t in max(later_now, 0)..=due {
    is_rare(ways_after(outcomes, t), all_ways(outcomes), t * grains - later_front, step)
  } by {
    rare_weakens(
      ways_after(outcomes, t),
      all_ways(outcomes),
      t * grains - front,
      step,
      ways_after(outcomes, t),
      t * grains - later_front,
    )
  }
}

proof fn job_stays_light(
  outcomes: [Outcome],
  now: Int,
  front: Int,
  due: Int,
  step: Int,
  histogram: Histogram,
  allowance: Int,
) {
  require are_possible(outcomes),
    is_light(outcomes, now, front, due, step),
    is_enough_for(allowance, histogram, step)
  require now >= 0, front >= now * grains

  spec next = after_job(outcomes, :queues, now, histogram.bins)
  claim is_light(next, now, front + allowance, due, step)

  all = all_ways(outcomes)
  prove every t in now..=due {
    is_rare(ways_after(next, t), all_ways(next), t * grains - front - allowance, step)
  } by {
    prove every bin in histogram.bins {
      is_rare(
        ways_past(outcomes, :queues, now, bin.time, t),
        all,
        (t - bin.time) * grains - front,
        step,
      )
    } by {
      if now + bin.time > t {
        plainly_under(all, all, ((t - Int(bin.time)) * grains - front).floor_div(step))
      }
    }

    job_is_allowed(
      histogram,
      bin => ways_past(outcomes, :queues, now, bin.time, t),
      all,
      t * grains - front - allowance,
      allowance,
      step,
    )
    job_ways(outcomes, :queues, now, histogram, t)
    job_by_bins(outcomes, :queues, now, histogram.bins, t)
  }
}

proof fn instant_stays_light(
  outcomes: [Outcome],
  now: Int,
  front: Int,
  due: Int,
  decay: Decay,
  tasks: [Task],
) {
  require are_possible(outcomes),
    is_light(outcomes, now, front, due, decay.step),
    decay.allows(tasks)
  require now >= 0, front >= now * grains

  spec next = after_instant(outcomes, :queues, now, tasks)
  spec moved = front + decay.allowed(tasks, now + 1) - decay.allowed(tasks, now)
  claim moved >= front and are_possible(next) and is_light(next, now, moved, due, decay.step)

  instant_has_ways(outcomes, :queues, now, tasks)
  if tasks.last() is some(last) {
    (rest, share) = (tasks[..tasks.size - 1], decay.share(tasks.size - 1))
    instant_stays_light(outcomes, now, front, due, decay, rest)
    before = after_instant(outcomes, :queues, now, rest)
    reached = front + decay.allowed(rest, now + 1) - decay.allowed(rest, now)
    added = if releases_at(last, now) { last.period } else { 0 }
    turns_rise(last, now)
    if releases_at(last, now) {
      job_stays_light(before, now, reached, due, decay.step, last.histogram, share * last.period)
    }

    light_weakens(next, now, reached + share * added, due, decay.step, now, moved)
  }
}

// Where the front is at `now`, if the processor's spare time has counted only since `since`.
pub spec fn Decay.front(self, tasks: [Task], now: Int, since: Int) -> Int {
  @allowed(tasks, now) + (grains - @shares.sum()) * since
}

// Kingman's bound: however long the line has run, its backlog is light.
pub proof fn backlog_is_light(decay: Decay, tasks: [Task], now: Int, due: Int) {
  require decay.allows(tasks), decay.shares.size == tasks.size, decay.shares.sum() <= grains
  claim is_light(backlog(tasks, now), now, decay.front(tasks, now, now), due, decay.step)
  decreases now

  front = decay.front(tasks, now, now)
  if now > 0 {
    (before, last_front) = (backlog(tasks, now - 1), decay.front(tasks, now - 1, now - 1))
    backlog_is_light(decay, tasks, now - 1, due)
    backlog_is_possible(tasks, now - 1)
    allowed_is_in_step(decay, tasks, now - 1)
    instant_stays_light(before, now - 1, last_front, due, decay, tasks)
    light_weakens(
      backlog(tasks, now),
      now - 1,
      decay.front(tasks, now, now - 1),
      due,
      decay.step,
      now,
      front,
    )
  }
}

pub proof fn backlog_is_possible(tasks: [Task], now: Int) {
  claim are_possible(backlog(tasks, now))

  interval_has_ways([Outcome { finish: 0, ways: 1 }], :queues, 0, now, tasks)
  interval_keeps_ways_positive([Outcome { finish: 0, ways: 1 }], :queues, 0, now, tasks)
}
