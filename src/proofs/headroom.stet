// Why the outcomes that have the headroom add only one unit of weight to a job's bound.
//
// This is the comparison of proofs/comparison.stet, with a model in which the job has finished, and
// the outcomes that lack the headroom have been cut off. The front starts at the last safe time.
part of headroom

spec fn finished() -> [Outcome] { [Outcome { finish: 0, ways: 1 }] }

proof fn safe_is_near(outcomes: [Outcome], now: Int, safe: Int, gap: Gap) {
  require are_possible(outcomes), is_bound(gap.cut, outcomes, safe)
  require gap.shift == 0, gap.cut >= 0, gap.step > 0, now >= 0
  claim is_near(finished(), outcomes, now, safe * grains, gap)

  all = all_ways(outcomes)
  prove every t in now..=gap.due { is_near_at(finished(), outcomes, t, safe * grains, gap) } by {
    prove late_ways(finished(), gap.cut, t) == gap.cut
    plainly_under(
      whole * ways_after(outcomes, t) - gap.cut * all,
      whole * all,
      (t * grains - safe * grains).floor_div(gap.step),
    )
  }
}

proof fn preemption_stays_near(
  outcomes: [Outcome],
  now: Int,
  front: Int,
  gap: Gap,
  histogram: Histogram,
  allowance: Int,
) {
  require is_near(finished(), outcomes, now, front, gap),
    is_enough_for(allowance, histogram, gap.step)
  require now >= 0, gap.shift == 0

  spec next = after_job(outcomes, :preempts, now, histogram.bins)
  claim is_near(finished(), next, now, front + allowance, gap)

  model = after_job(finished(), :preempts, now, histogram.bins)
  job_stays_near(finished(), outcomes, :preempts, now, front, gap, histogram, allowance)
  prove every t in now..=gap.due { ways_after(model, t) == 0 } by {
    job_ways(finished(), :preempts, now, histogram, t)
  }

  near_weakens(model, next, now, front + allowance, gap, finished(), now, front + allowance, gap)
}

proof fn preempting_instant_stays_near(
  outcomes: [Outcome],
  now: Int,
  front: Int,
  gap: Gap,
  decay: Decay,
  tasks: [Task],
) {
  require is_near(finished(), outcomes, now, front, gap), decay.allows(tasks)
  require now >= 0, gap.shift == 0, gap.step == decay.step

  spec next = after_instant(outcomes, :preempts, now, tasks)
  spec moved = front + decay.allowed(tasks, now + 1) - decay.allowed(tasks, now)
  claim is_near(finished(), next, now, moved, gap)

  if tasks.last() is some(last) {
    (rest, share) = (tasks[..tasks.size - 1], decay.share(tasks.size - 1))
    preempting_instant_stays_near(outcomes, now, front, gap, decay, rest)
    before = after_instant(outcomes, :preempts, now, rest)
    reached = front + decay.allowed(rest, now + 1) - decay.allowed(rest, now)
    added = if releases_at(last, now) { last.period } else { 0 }

    // A release moves the front by at least its allowance.
    turns_rise(last, now)
    if releases_at(last, now) {
      preemption_stays_near(before, now, reached, gap, last.histogram, share * last.period)
    }

    near_weakens(finished(), next, now, reached + share * added, gap, finished(), now, moved, gap)
  }
}

proof fn preempting_interval_stays_near(
  outcomes: [Outcome],
  from: Int,
  now: Int,
  until: Int,
  front: Int,
  gap: Gap,
  decay: Decay,
  tasks: [Task],
) {
  require is_near(
    finished(),
    after_interval(outcomes, :preempts, from, now, tasks),
    now,
    front,
    gap,
  )
  require 0 <= from <= now <= until, decay.allows(tasks), gap.shift == 0, gap.step == decay.step

  spec next = after_interval(outcomes, :preempts, from, until, tasks)
  spec moved = front + decay.allowed(tasks, until) - decay.allowed(tasks, now)
  claim is_near(finished(), next, until, moved, gap)

  decreases until - now

  if now < until {
    preempting_interval_stays_near(outcomes, from, now, until - 1, front, gap, decay, tasks)
    preempting_instant_stays_near(
      after_interval(outcomes, :preempts, from, until - 1, tasks),
      until - 1,
      front + decay.allowed(tasks, until - 1) - decay.allowed(tasks, now),
      gap,
      decay,
      tasks,
    )
  }
}

// The main result: a bound on the outcomes after `safe` gives one on those that will be late.
pub proof fn headroom_bounds_job(
  headroom: Headroom,
  weight: Int,
  outcomes: [Outcome],
  from: Int,
  now: Int,
  safe: Int,
  due: Int,
  above: [Task],
) {
  spec so_far = after_interval(outcomes, :preempts, from, now, above)

  require headroom.is_for(above), headroom.is_safe(above, now, safe, due), 0 <= from <= now <= due
  require are_possible(so_far), weight >= 0, is_bound(weight, so_far, safe)

  spec last = after_interval(outcomes, :preempts, from, due, above)
  claim is_bound(weight + 1, last, due)

  decay = headroom.decay
  gap = Gap { shift: 0, cut: weight, due, step: decay.step }
  safe_is_near(so_far, now, safe, gap)
  preempting_interval_stays_near(outcomes, from, now, due, safe * grains, gap, decay, above)
  front = safe * grains + decay.allowed(above, due) - decay.allowed(above, now)
  allowed_is_in_step(decay, above, now)
  prove due * grains - front >= negligible_steps * decay.step
  prove is_near_at(finished(), last, due, front, gap)
  prove late_ways(finished(), weight, due) == weight
  certainty_shrinks_to_a_unit()
  close_is_bounded(
    weight,
    1,
    ways_after(last, due),
    all_ways(last),
    due * grains - front,
    decay.step,
    weight,
    1,
    negligible_steps,
  )
}
