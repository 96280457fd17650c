// Ties the distributions of a warm-up to the comparison with the real line, in
// proofs/warm_up.stet.
part of forever

spec fn tracks(setting: Setting, busy_until: Distribution, cut: Int, at: Int, left: Int) -> Bool {
  setting.tracks(outcomes_of(busy_until.points), cut, at, left)
}

proof fn idle_tracks(setting: Setting, idle: Distribution) {
  require setting.is_sound()
  claim tracks(setting, idle, 0, setting.start, setting.plan.cycles)

  tracks_at_first(setting, outcomes_of(idle.points))
}

proof fn stretch_tracks(
  setting: Setting,
  before: Distribution,
  after: Distribution,
  cut: Int,
  from: Int,
  until: Int,
  left: Int,
) {
  spec exact = after_interval(outcomes_of(before.points), :queues, from, until, setting.tasks)

  require setting.is_sound(), setting.start <= from <= until, cut >= 0
  require tracks(setting, before, cut, from, left), covers(after.points, exact)

  claim tracks(setting, after, cut, until, left)

  model = outcomes_of(after.points)
  tracking_goes_on(setting, outcomes_of(before.points), cut, from, until, left)
  prove every t in until..=setting.horizon(left) {
    late_ways(model, cut, t) * all_ways(exact) >= late_ways(exact, cut, t) * whole
  } by {
    covers_any_time(after, exact, t)
  }

  later_model_tracks(setting, exact, cut, model, cut, until, left, 0)
}

proof fn next_cycle_tracks(
  setting: Setting,
  before: Distribution,
  cut: Int,
  after: Distribution,
  more_cut: Int,
  left: Int,
) {
  require setting.start >= 0, setting.cycle > 0, more_cut >= cut >= 0
  require tracks(setting, before, cut, setting.start + setting.cycle, left + 1)
  require every t: i128 {
    tail(after.points, t) + more_cut >= tail(before.points, t + setting.cycle) + cut
  }

  claim tracks(setting, after, more_cut, setting.start, left)

  (last, model) = (outcomes_of(before.points), outcomes_of(after.points))
  prove every t in setting.start..=setting.horizon(left) {
    late_ways(model, more_cut, t) >= late_ways(last, cut, t + setting.cycle)
  } by {
    points_as_outcomes(before.points, t + setting.cycle)
  }

  later_model_tracks(setting, last, cut, model, more_cut, setting.start, left, 1)
}
