// Why one model, warmed up for some cycles, bounds every cycle of the real line.
//
// The model is compared with the real line as that leads up to any one of its cycles. This carries
// the comparison of proofs/comparison.stet through the warm-up, to a bound on any job.
part of warm_up

spec fn exact_head_start(decay: Decay, tasks: [Task]) -> Int {
  last = tasks.last() else return 0
  (grains - decay.shares.sum() + decay.share(tasks.size - 1)) * last.deadline
    - decay.one_job_each(tasks)
}

// The model's cycles all run from `start`. The last of the tasks is the one that's judged.
pub spec data Setting { plan: WarmUp, tasks: List<Task>, start: Int, cycle: Int }

pub spec fn Setting.is_sound(self) -> Bool {
  @tasks.size > 0
    and @plan.is_for(@tasks, @cycle)
    and is_cycle(@cycle, @tasks)
    and have_started(@tasks, @start)
}

// The last time, on the model's clock, that can matter with this many cycles of warm-up left.
pub spec fn Setting.horizon(self, left: Int) -> Int {
  @start + (left + 1) * @cycle + (@tasks.last()?.deadline else 0)
}

spec fn Setting.gap(self, cut: Int, left: Int, round: Int) -> Gap {
  shift = (round - left) * @cycle
  Gap { shift, cut, due: @horizon(left) + shift, step: @plan.decay.step }
}

// Where the front is at the real time `now`, on the way to the real line's cycle number `round`.
spec fn Setting.front(self, now: Int, round: Int) -> Int {
  @plan.decay.front(@tasks, now, @start + (round - @plan.cycles) * @cycle)
}

spec fn Setting.tracks_round(
  self,
  model: [Outcome],
  cut: Int,
  at: Int,
  left: Int,
  round: Int,
) -> Bool {
  gap = @gap(cut, left, round)
  now = at + gap.shift
  is_near(model, backlog(@tasks, now), now, @front(now, round), gap)
}

// Says that the model, at its time `at` and with `left` cycles of warm-up to go, is near the real
// line that long before any of its cycles.
pub spec fn Setting.tracks(self, model: [Outcome], cut: Int, at: Int, left: Int) -> Bool {
  opaque
  every round: i128 { @tracks_round(model, cut, at, left, round) }
}

pub proof fn tracks_at_first(setting: Setting, model: [Outcome]) {
  require setting.is_sound(), are_possible(model)
  claim setting.tracks(model, 0, setting.start, setting.plan.cycles)

  prove every round: i128 {
    setting.tracks_round(model, 0, setting.start, setting.plan.cycles, round)
  } by {
    gap = setting.gap(0, setting.plan.cycles, round)
    now = setting.start + gap.shift
    backlog_is_light(setting.plan.decay, setting.tasks, now, gap.due)
    backlog_is_possible(setting.tasks, now)
    light_is_near(model, backlog(setting.tasks, now), now, setting.front(now, round), gap)
  }
}

proof fn backlog_goes_on_from_any_time(tasks: [Task], from: Int, until: Int) {
  require from <= until
  claim backlog(tasks, until) == after_interval(backlog(tasks, from), :queues, from, until, tasks)
  decreases until - from

  if from < until { backlog_goes_on_from_any_time(tasks, from, until - 1) }
}

proof fn round_goes_on(
  setting: Setting,
  model: [Outcome],
  cut: Int,
  from: Int,
  until: Int,
  left: Int,
  round: Int,
) {
  require setting.is_sound(),
    setting.start <= from <= until,
    setting.tracks_round(model, cut, from, left, round)
  claim setting.tracks_round(
    after_interval(model, :queues, from, until, setting.tasks),
    cut,
    until,
    left,
    round,
  )

  (gap, tasks) = (setting.gap(cut, left, round), setting.tasks)
  now = from + gap.shift
  backlog_goes_on_from_any_time(tasks, now, until + gap.shift)
  interval_stays_near(
    model,
    backlog(tasks, now),
    :queues,
    now,
    until + gap.shift,
    setting.front(now, round),
    gap,
    setting.plan.decay,
    tasks,
  )
}

pub proof fn tracking_goes_on(
  setting: Setting,
  model: [Outcome],
  cut: Int,
  from: Int,
  until: Int,
  left: Int,
) {
  require setting.is_sound(), setting.start <= from <= until, setting.tracks(model, cut, from, left)

  spec next = after_interval(model, :queues, from, until, setting.tasks)
  claim setting.tracks(next, cut, until, left)

  prove every round: i128 { setting.tracks_round(next, cut, until, left, round) } by {
    round_goes_on(setting, model, cut, from, until, left, round)
  }
}

// A model that's no earlier can take over, and its clock can be set back by some cycles.
pub proof fn later_model_tracks(
  setting: Setting,
  model: [Outcome],
  cut: Int,
  later: [Outcome],
  later_cut: Int,
  at: Int,
  left: Int,
  back: Int,
) {
  require setting.tracks(model, cut, at + back * setting.cycle, left + back),
    are_possible(later),
    later_cut >= 0
  require every t in at..=setting.horizon(left) {
    late_ways(later, later_cut, t) * all_ways(model)
      >= late_ways(model, cut, t + back * setting.cycle) * all_ways(later)
  }

  claim setting.tracks(later, later_cut, at, left)

  prove every round: i128 { setting.tracks_round(later, later_cut, at, left, round) } by {
    (gap, later_gap) = (setting.gap(cut, left + back, round), setting.gap(later_cut, left, round))
    now = at + later_gap.shift
    front = setting.front(now, round)

    near_weakens(model, backlog(setting.tasks, now), now, front, gap, later, now, front, later_gap)
  }
}

// By a job's deadline, the front is behind by the head start and the warm-up's spare time.
proof fn front_is_behind(setting: Setting, release: Int, round: Int) {
  require setting.is_sound(), release >= setting.start + round * setting.cycle

  spec (decay, tasks) = (setting.plan.decay, setting.tasks)
  spec above = tasks[..tasks.size - 1]
  spec due = release + tasks[tasks.size - 1].deadline
  spec front = setting.front(release + 1, round)
    + decay.allowed(above, due)
    - decay.allowed(above, release + 1)
  spec spare = grains - decay.shares.sum()
  claim due * grains - front
    >= exact_head_start(decay, tasks) + spare * setting.cycle * setting.plan.cycles

  allowed_is_in_step(decay, above, due)
  mul_monotonic(setting.start + round * setting.cycle, release, spare)
}

// A bound on the model's job at `at` gives one on the real job that's `round` cycles later.
proof fn model_bounds_job(
  setting: Setting,
  model: [Outcome],
  cut: Int,
  weight: Int,
  at: Int,
  round: Int,
) {
  spec (tasks, level) = (setting.tasks, setting.tasks.size - 1)
  spec release = at + round * setting.cycle

  require setting.is_sound(),
    setting.plan.remainder.weight < whole,
    setting.tracks_round(model, cut, at + 1, 0, round)
  require setting.start <= at < setting.start + setting.cycle,
    release >= 0,
    bounds_job(weight, model, tasks, level, at)

  claim bounds_lateness(weight + cut + setting.plan.remainder.weight, tasks, level, release)

  (decay, gap, above) = (setting.plan.decay, setting.gap(cut, 0, round), tasks[..level])
  due = release + tasks[level].deadline
  interval_stays_near(
    model,
    backlog(tasks, release + 1),
    :preempts,
    release + 1,
    due,
    setting.front(release + 1, round),
    gap,
    decay,
    above,
  )
  last_model = after_interval(model, :preempts, at + 1, due - gap.shift, above)
  real = after_interval(backlog(tasks, release + 1), :preempts, release + 1, due, above)
  front = setting.front(release + 1, round)
    + decay.allowed(above, due)
    - decay.allowed(above, release + 1)
  prove is_near_at(last_model, real, due, front, gap)
  front_is_behind(setting, release, round)
  lead = exact_head_start(decay, tasks)
    + (grains - decay.shares.sum()) * setting.cycle * setting.plan.cycles
  close_is_bounded(
    late_ways(last_model, cut, due - gap.shift),
    all_ways(last_model),
    ways_after(real, due),
    all_ways(real),
    due * grains - front,
    gap.step,
    weight + cut,
    setting.plan.remainder.weight,
    lead.floor_div(gap.step),
  )
}

proof fn tracking_bounds_job(setting: Setting, model: [Outcome], cut: Int, weight: Int, job: Int) {
  spec (tasks, level, start) = (setting.tasks, setting.tasks.size - 1, setting.start)

  require setting.is_sound(),
    setting.plan.remainder.weight < whole,
    setting.tracks(model, cut, start, 0)
  require 0 <= job <= Int.max_value(),
    start <= i128.max_value(),
    bounds_jobs_from(weight, model, start, start + setting.cycle, tasks, level)

  spec release = Int(tasks[level].offset) + job * Int(tasks[level].period)
  claim bounds_lateness(weight + cut + setting.plan.remainder.weight, tasks, level, release)

  round = (release - start).floor_div(setting.cycle)
  at = release - round * setting.cycle
  prove setting.cycle >= tasks[level].period
  prove i128.min_value() <= round <= job
  round_goes_on(setting, model, cut, start, at + 1, 0, round)
  model_bounds_job(
    setting,
    after_interval(model, :queues, start, at + 1, tasks),
    cut,
    weight,
    at,
    round,
  )
}

// The main result: after the warm-up, a bound on one cycle of the model gives one on every real
// job.
pub proof fn tracking_bounds_all(setting: Setting, model: [Outcome], cut: Int, weight: Int) {
  spec (tasks, level, start) = (setting.tasks, setting.tasks.size - 1, setting.start)

  require setting.is_sound(),
    setting.plan.remainder.weight < whole,
    setting.tracks(model, cut, start, 0)
  require start <= i128.max_value(),
    bounds_jobs_from(weight, model, start, start + setting.cycle, tasks, level)

  spec total = weight + cut + setting.plan.remainder.weight
  claim bounds_for_ever(total, tasks, level)

  prove every job: Int {
    if job >= 0 {
      bounds_lateness(total, tasks, level, tasks[level].offset + job * tasks[level].period)
    }
  } by {
    if job >= 0 { tracking_bounds_job(setting, model, cut, weight, job) }
  }
}
