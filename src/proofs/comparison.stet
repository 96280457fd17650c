// Why the real line stays near a model of it, as both are given the same jobs.
//
// The bound of proofs/decay.stet also holds for how much likelier the real line is to finish after
// t than the model. But between those two, idle time no longer holds the front back, so it falls
// further and further behind the clock. The real line may be before its start, or lack a job whose
// task hasn't started, which only helps.
part of decay

// The real line's clock is `shift` ahead of the model's, and they're compared up to its time `due`.
// The model has cut off a weight of `cut`, which counts as finishing after any time.
pub spec data Gap { shift: Int, cut: Int, due: Int, step: Int }

// The model's ways to finish after t, with what was cut off, times `whole`.
pub spec fn late_ways(model: [Outcome], cut: Int, t: Int) -> Int {
  whole * ways_after(model, t) + cut * all_ways(model)
}

// Says that the real chance, past / all, is at most a rare chance above the model's.
spec fn is_close(
  late: Int,
  model_ways: Int,
  past: Int,
  all: Int,
  lateness: Int,
  step: Int,
) -> Bool {
  is_rare(whole * past * model_ways - late * all, whole * model_ways * all, lateness, step)
}

pub spec fn is_near_at(model: [Outcome], real: [Outcome], t: Int, front: Int, gap: Gap) -> Bool {
  is_close(
    late_ways(model, gap.cut, t - gap.shift),
    all_ways(model),
    ways_after(real, t),
    all_ways(real),
    t * grains - front,
    gap.step,
  )
}

pub spec fn is_near(model: [Outcome], real: [Outcome], now: Int, front: Int, gap: Gap) -> Bool {
  are_possible(model)
    and are_possible(real)
    and gap.cut >= 0
    and every t in max(now, 0)..=gap.due { is_near_at(model, real, t, front, gap) }
}

proof fn close_weakens(
  late: Int,
  model_ways: Int,
  past: Int,
  all: Int,
  lateness: Int,
  step: Int,
  later: Int,
  later_ways: Int,
  sooner: Int,
) {
  require is_close(late, model_ways, past, all, lateness, step),
    model_ways > 0,
    later_ways > 0,
    all > 0
  require later * model_ways >= late * later_ways, sooner <= lateness
  claim is_close(later, later_ways, past, all, sooner, step)

  (excess, next_excess) =
    (whole * past * model_ways - late * all, whole * past * later_ways - later * all)
  rare_weakens(
    excess * later_ways,
    whole * model_ways * all * later_ways,
    lateness,
    step,
    next_excess * model_ways,
    sooner,
  )
}

pub proof fn close_is_bounded(
  late: Int,
  model_ways: Int,
  past: Int,
  all: Int,
  lateness: Int,
  step: Int,
  weight: Int,
  remainder: Int,
  steps: Int,
) {
  require is_close(late, model_ways, past, all, lateness, step), model_ways > 0, all > 0
  require late <= weight * model_ways,
    steps <= lateness.floor_div(step),
    stays_under(whole, remainder, -steps)
  claim whole * past <= (weight + remainder) * all

  (excess, both) = (whole * past * model_ways - late * all, model_ways * all)
  growth_weakens(excess, whole * both, lateness.floor_div(step), excess, whole * both, steps)
  growth_chains(excess, whole * both, remainder * both, steps, -steps)
  no_growth(excess, remainder * both)
}

// A later model, a later front or a later start to the comparison keeps the real line near.
pub proof fn near_weakens(
  model: [Outcome],
  real: [Outcome],
  now: Int,
  front: Int,
  gap: Gap,
  later: [Outcome],
  later_now: Int,
  later_front: Int,
  later_gap: Gap,
) {
  require is_near(model, real, now, front, gap),
    are_possible(later),
    now <= later_now,
    front <= later_front
  require later_gap.cut >= 0, later_gap.due == gap.due, later_gap.step == gap.step
  require every t in max(later_now, 0)..=gap.due {
    late_ways(later, later_gap.cut, t - later_gap.shift) * all_ways(model)
      >= late_ways(model, gap.cut, t - gap.shift) * all_ways(later)
  }

  claim is_near(later, real, later_now, later_front, later_gap)

  prove every t in max(later_now, 0)..=gap.due {
    is_near_at(later, real, t, later_front, later_gap)
  } by {
    close_weakens(
      late_ways(model, gap.cut, t - gap.shift),
      all_ways(model),
      ways_after(real, t),
      all_ways(real),
      t * grains - front,
      gap.step,
      late_ways(later, later_gap.cut, t - later_gap.shift),
      all_ways(later),
      t * grains - later_front,
    )
  }
}

pub proof fn light_is_near(model: [Outcome], real: [Outcome], now: Int, front: Int, gap: Gap) {
  require are_possible(model),
    are_possible(real),
    gap.cut == 0,
    is_light(real, now, front, gap.due, gap.step)
  claim is_near(model, real, now, front, gap)

  prove every t in max(now, 0)..=gap.due { is_near_at(model, real, t, front, gap) } by {
    (past, all, lateness) = (ways_after(real, t), all_ways(real), t * grains - front)
    close_weakens(
      0,
      1,
      past,
      all,
      lateness,
      gap.step,
      late_ways(model, 0, t - gap.shift),
      all_ways(model),
      lateness,
    )
  }
}

proof fn turns_are_releases(task: Task, now: Int, shift: Int) {
  require shift % task.period == 0, task.offset <= now - shift
  claim next_turn(task, now + 1)
    == next_turn(task, now) + if releases_at(task, now - shift) { task.period } else { 0 }
  claim if releases_at(task, now) { releases_at(task, now - shift) }
}

// The excess in `is_close`, if both take this cost for one more job.
spec fn excess_with(
  model: [Outcome],
  real: [Outcome],
  arrival: Arrival,
  now: Int,
  cost: Int,
  t: Int,
  gap: Gap,
) -> Int {
  late = whole * ways_past(model, arrival, now - gap.shift, cost, t - gap.shift)
    + gap.cut * all_ways(model)
  whole * ways_past(real, arrival, now, cost, t) * all_ways(model) - late * all_ways(real)
}

proof fn one_cost_is_rare(
  model: [Outcome],
  real: [Outcome],
  arrival: Arrival,
  now: Int,
  cost: Int,
  t: Int,
  front: Int,
  gap: Gap,
) {
  require is_near(model, real, now, front, gap), 0 <= now <= t <= gap.due, cost >= 0, gap.step > 0

  spec excess = excess_with(model, real, arrival, now, cost, t, gap)
  spec all = whole * all_ways(model) * all_ways(real)
  claim is_rare(excess, all, (t - cost) * grains - front, gap.step)

  // A queued job that can't finish by t takes both past it for certain, which leaves no excess.
  if arrival is :preempts or now + cost <= t {
    before = max(t - cost, now)
    rare_weakens(
      excess,
      all,
      before * grains - front,
      gap.step,
      excess,
      (t - cost) * grains - front,
    )
  }
}

proof fn excesses_add(
  model: [Outcome],
  real: [Outcome],
  arrival: Arrival,
  now: Int,
  bins: [Bin],
  t: Int,
  gap: Gap,
) {
  spec model_past =
    bins.sum(bin => bin.count * ways_past(model, arrival, now - gap.shift, bin.time, t - gap.shift))
  spec real_past = bins.sum(bin => bin.count * ways_past(real, arrival, now, bin.time, t))
  spec late = whole * model_past + gap.cut * all_ways(model) * bins.sum(bin => bin.count)
  claim bins.sum(bin => bin.count * excess_with(model, real, arrival, now, bin.time, t, gap))
    == whole * real_past * all_ways(model) - late * all_ways(real)

  if bins.size > 0 {
    excesses_add(model, real, arrival, now, bins[..bins.size - 1], t, gap)
  }
}

proof fn job_stays_near_at(
  model: [Outcome],
  real: [Outcome],
  arrival: Arrival,
  now: Int,
  t: Int,
  front: Int,
  gap: Gap,
  histogram: Histogram,
  allowance: Int,
) {
  require is_near(model, real, now, front, gap),
    0 <= now <= t <= gap.due,
    is_enough_for(allowance, histogram, gap.step)

  spec next_model = after_job(model, arrival, now - gap.shift, histogram.bins)
  spec next_real = after_job(real, arrival, now, histogram.bins)
  claim is_near_at(next_model, next_real, t, front + allowance, gap)

  (all, lateness) = (whole * all_ways(model) * all_ways(real), t * grains - front - allowance)
  prove every bin in histogram.bins {
    is_rare(
      excess_with(model, real, arrival, now, bin.time, t, gap),
      all,
      (t - bin.time) * grains - front,
      gap.step,
    )
  } by {
    one_cost_is_rare(model, real, arrival, now, bin.time, t, front, gap)
  }

  job_is_allowed(
    histogram,
    bin => excess_with(model, real, arrival, now, bin.time, t, gap),
    all,
    lateness,
    allowance,
    gap.step,
  )
  excesses_add(model, real, arrival, now, histogram.bins, t, gap)
  job_ways(model, arrival, now - gap.shift, histogram, t - gap.shift)
  job_by_bins(model, arrival, now - gap.shift, histogram.bins, t - gap.shift)
  job_ways(real, arrival, now, histogram, t)
  excess = whole * ways_after(next_real, t) * all_ways(model)
    - late_ways(next_model, gap.cut, t - gap.shift) * all_ways(real)
  prove is_rare(excess, all * histogram.total, lateness, gap.step)
  growth_scales(excess, all * histogram.total, lateness.floor_div(gap.step), histogram.total)
}

proof fn job_is_possible(outcomes: [Outcome], arrival: Arrival, now: Int, histogram: Histogram) {
  require are_possible(outcomes)
  claim are_possible(after_job(outcomes, arrival, now, histogram.bins))

  job_ways(outcomes, arrival, now, histogram, now)
}

pub proof fn job_stays_near(
  model: [Outcome],
  real: [Outcome],
  arrival: Arrival,
  now: Int,
  front: Int,
  gap: Gap,
  histogram: Histogram,
  allowance: Int,
) {
  require is_near(model, real, now, front, gap),
    now >= 0,
    is_enough_for(allowance, histogram, gap.step)

  spec next_model = after_job(model, arrival, now - gap.shift, histogram.bins)
  spec next_real = after_job(real, arrival, now, histogram.bins)
  claim is_near(next_model, next_real, now, front + allowance, gap)

  job_is_possible(model, arrival, now - gap.shift, histogram)
  prove every t in now..=gap.due {
    is_near_at(next_model, next_real, t, front + allowance, gap)
  } by {
    job_stays_near_at(model, real, arrival, now, t, front, gap, histogram, allowance)
  }
}

proof fn job_only_delays(outcomes: [Outcome], arrival: Arrival, now: Int, bins: [Bin], t: Int) {
  require are_possible(outcomes), now <= t
  claim bins.sum(bin => bin.count * ways_past(outcomes, arrival, now, bin.time, t))
    >= bins.sum(bin => bin.count) * ways_after(outcomes, t)

  if bins.last() is some(last) {
    job_only_delays(outcomes, arrival, now, bins[..bins.size - 1], t)
  }
}

proof fn extra_job_stays_near(
  model: [Outcome],
  real: [Outcome],
  arrival: Arrival,
  now: Int,
  front: Int,
  gap: Gap,
  histogram: Histogram,
  allowance: Int,
) {
  require is_near(model, real, now, front, gap), allowance >= 0

  spec next = after_job(model, arrival, now - gap.shift, histogram.bins)
  claim is_near(next, real, now, front + allowance, gap)

  job_is_possible(model, arrival, now - gap.shift, histogram)
  prove every t in now..=gap.due {
    late_ways(next, gap.cut, t - gap.shift) * all_ways(model)
      >= late_ways(model, gap.cut, t - gap.shift) * all_ways(next)
  } by {
    job_ways(model, arrival, now - gap.shift, histogram, t - gap.shift)
    job_by_bins(model, arrival, now - gap.shift, histogram.bins, t - gap.shift)
    job_only_delays(model, arrival, now - gap.shift, histogram.bins, t - gap.shift)
  }

  near_weakens(model, real, now, front, gap, next, now, front + allowance, gap)
}

// Says that the model, whose clock is `shift` behind, releases every job that the real line does.
spec fn is_in_step(tasks: [Task], now: Int, shift: Int) -> Bool {
  every task in tasks { shift % task.period == 0 and task.offset <= now - shift }
}

proof fn instant_stays_near(
  model: [Outcome],
  real: [Outcome],
  arrival: Arrival,
  now: Int,
  front: Int,
  gap: Gap,
  decay: Decay,
  tasks: [Task],
) {
  require is_near(model, real, now, front, gap),
    gap.step == decay.step,
    decay.allows(tasks),
    is_in_step(tasks, now, gap.shift)

  spec moved = front + decay.allowed(tasks, now + 1) - decay.allowed(tasks, now)
  claim is_near(
    after_instant(model, arrival, now - gap.shift, tasks),
    after_instant(real, arrival, now, tasks),
    now,
    moved,
    gap,
  )

  if tasks.last() is some(last) {
    (rest, allowance) = (tasks[..tasks.size - 1], decay.share(tasks.size - 1) * last.period)
    instant_stays_near(model, real, arrival, now, front, gap, decay, rest)
    model_before = after_instant(model, arrival, now - gap.shift, rest)
    real_before = after_instant(real, arrival, now, rest)
    reached = front + decay.allowed(rest, now + 1) - decay.allowed(rest, now)
    turns_are_releases(last, now, gap.shift)
    prove moved == reached + if releases_at(last, now - gap.shift) { allowance } else { 0 }
    if releases_at(last, now) {
      job_stays_near(
        model_before, real_before, arrival, now, reached, gap, last.histogram, allowance,
      )
    } else if releases_at(last, now - gap.shift) {
      extra_job_stays_near(
        model_before, real_before, arrival, now, reached, gap, last.histogram, allowance,
      )
    }
  }
}

pub proof fn interval_stays_near(
  model: [Outcome],
  real: [Outcome],
  arrival: Arrival,
  from: Int,
  until: Int,
  front: Int,
  gap: Gap,
  decay: Decay,
  tasks: [Task],
) {
  require is_near(model, real, from, front, gap),
    from <= until,
    gap.step == decay.step,
    decay.allows(tasks),
    is_in_step(tasks, from, gap.shift)
  claim is_near(
    after_interval(model, arrival, from - gap.shift, until - gap.shift, tasks),
    after_interval(real, arrival, from, until, tasks),
    until,
    front + decay.allowed(tasks, until) - decay.allowed(tasks, from),
    gap,
  )
  decreases until - from

  if from < until {
    interval_stays_near(model, real, arrival, from, until - 1, front, gap, decay, tasks)
    instant_stays_near(
      after_interval(model, arrival, from - gap.shift, until - 1 - gap.shift, tasks),
      after_interval(real, arrival, from, until - 1, tasks),
      arrival,
      until - 1,
      front + decay.allowed(tasks, until - 1) - decay.allowed(tasks, from),
      gap,
      decay,
      tasks,
    )
  }
}
