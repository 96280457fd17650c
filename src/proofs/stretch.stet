// Why the outcomes can be split in two, and the late ones given a stretch's work all at once.
part of stretch

// What becomes of a processor that's busy until the end of from..until.
spec fn kept_busy(from: Int, until: Int, rivals: [Task]) -> [Outcome] {
  after_interval([Outcome { finish: until, ways: 1 }], :queues, from, until, rivals)
}

// Says that the points bound the total cost of the jobs that are released in from..until.
spec fn bounds_work(points: [Point], from: Int, until: Int, rivals: [Task]) -> Bool {
  every t: i128 {
    is_bound(tail(points, t), kept_busy(from, until, rivals), t + until)
  }
}

proof fn work_is_bounded(
  busy_until: Distribution,
  work: [Point],
  from: Time,
  until: Time,
  rivals: [Task],
) {
  require covers(busy_until.points, kept_busy(from, until, rivals))
  require every t: i128 { tail(work, t) >= tail(busy_until.points, t + until) }
  claim bounds_work(work, from, until, rivals)

  outcomes = kept_busy(from, until, rivals)
  prove every t: i128 { is_bound(tail(work, t), outcomes, t + until) } by {
    covers_any_time(busy_until, outcomes, t + until)
  }
}

proof fn later_work_is_bounded(
  work: [Point],
  later: [Point],
  from: Time,
  until: Time,
  rivals: [Task],
) {
  require bounds_work(work, from, until, rivals), every t: i128 { tail(later, t) >= tail(work, t) }
  claim bounds_work(later, from, until, rivals)

  interval_has_ways([Outcome { finish: until, ways: 1 }], :queues, from, until, rivals)
}

proof fn instant_splits(some_of: [Outcome], rest: [Outcome], now: Int, tasks: [Task]) {
  claim after_instant(some_of + rest, :queues, now, tasks)
    == after_instant(some_of, :queues, now, tasks) + after_instant(rest, :queues, now, tasks)

  if tasks.size > 0 { instant_splits(some_of, rest, now, tasks[..tasks.size - 1]) }
}

proof fn interval_splits(
  some_of: [Outcome],
  rest: [Outcome],
  from: Int,
  until: Int,
  tasks: [Task],
) {
  claim after_interval(some_of + rest, :queues, from, until, tasks)
    == after_interval(some_of, :queues, from, until, tasks)
      + after_interval(rest, :queues, from, until, tasks)
  decreases until - from

  if from < until {
    interval_splits(some_of, rest, from, until - 1, tasks)
    instant_splits(
      after_interval(some_of, :queues, from, until - 1, tasks),
      after_interval(rest, :queues, from, until - 1, tasks),
      until - 1,
      tasks,
    )
  }
}

spec fn moved(outcomes: [Outcome], delay: Int, factor: Int) -> [Outcome] {
  outcomes.map(outcome => Outcome { finish: outcome.finish + delay, ways: outcome.ways * factor })
}

spec fn are_busy_until(outcomes: [Outcome], time: Int) -> Bool {
  every outcome in outcomes { outcome.finish >= time }
}

proof fn job_moves(outcomes: [Outcome], delay: Int, factor: Int, now: Int, end: Int, bins: [Bin]) {
  require delay >= 0, now <= end, are_busy_until(outcomes, end)

  spec next = after_job(outcomes, :queues, now, bins)
  claim are_busy_until(next, end)
  claim after_job(moved(outcomes, delay, factor), :queues, now, bins) == moved(next, delay, factor)

  if outcomes.last() is some(last) {
    rest = outcomes[..outcomes.size - 1]
    job_moves(rest, delay, factor, now, end, bins)
    later = Outcome { finish: last.finish + delay, ways: last.ways * factor }
    prove branches(later, :queues, now, bins)
      == moved(branches(last, :queues, now, bins), delay, factor)
    prove moved(outcomes, delay, factor) == moved(rest, delay, factor) + [later]
  }
}

proof fn instant_moves(
  outcomes: [Outcome],
  delay: Int,
  factor: Int,
  now: Int,
  end: Int,
  tasks: [Task],
) {
  require delay >= 0, now <= end, are_busy_until(outcomes, end)

  spec next = after_instant(outcomes, :queues, now, tasks)
  claim are_busy_until(next, end)
  claim after_instant(moved(outcomes, delay, factor), :queues, now, tasks)
    == moved(next, delay, factor)

  if tasks.last() is some(last) {
    rest = tasks[..tasks.size - 1]
    instant_moves(outcomes, delay, factor, now, end, rest)
    job_moves(
      after_instant(outcomes, :queues, now, rest),
      delay,
      factor,
      now,
      end,
      last.histogram.bins,
    )
  }
}

// While the processor is never idle, starting later only makes every outcome later by as much.
proof fn interval_moves(
  outcomes: [Outcome],
  delay: Int,
  factor: Int,
  from: Int,
  until: Int,
  end: Int,
  tasks: [Task],
) {
  require delay >= 0, until <= end, are_busy_until(outcomes, end)

  spec next = after_interval(outcomes, :queues, from, until, tasks)
  claim are_busy_until(next, end)
  claim after_interval(moved(outcomes, delay, factor), :queues, from, until, tasks)
    == moved(next, delay, factor)

  decreases until - from

  if from < until {
    interval_moves(outcomes, delay, factor, from, until - 1, end, tasks)
    instant_moves(
      after_interval(outcomes, :queues, from, until - 1, tasks),
      delay,
      factor,
      until - 1,
      end,
      tasks,
    )
  }
}

proof fn moved_ways(outcomes: [Outcome], delay: Int, factor: Int, t: Int) {
  claim ways_after(moved(outcomes, delay, factor), t) == factor * ways_after(outcomes, t - delay)

  if outcomes.size > 0 { moved_ways(outcomes[..outcomes.size - 1], delay, factor, t) }
}

// The jobs multiply the ways of any outcomes alike.
proof fn instant_multiplies(
  first: [Outcome],
  second: [Outcome],
  factor: Int,
  now: Int,
  tasks: [Task],
) {
  require all_ways(first) == factor * all_ways(second)
  claim all_ways(after_instant(first, :queues, now, tasks))
    == factor * all_ways(after_instant(second, :queues, now, tasks))

  if tasks.last() is some(last) {
    rest = tasks[..tasks.size - 1]
    instant_multiplies(first, second, factor, now, rest)
    job_ways(after_instant(first, :queues, now, rest), :queues, now, last.histogram, 0)
    job_ways(after_instant(second, :queues, now, rest), :queues, now, last.histogram, 0)
  }
}

proof fn interval_multiplies(
  first: [Outcome],
  second: [Outcome],
  factor: Int,
  from: Int,
  until: Int,
  tasks: [Task],
) {
  require all_ways(first) == factor * all_ways(second)
  claim all_ways(after_interval(first, :queues, from, until, tasks))
    == factor * all_ways(after_interval(second, :queues, from, until, tasks))
  decreases until - from

  if from < until {
    interval_multiplies(first, second, factor, from, until - 1, tasks)
    instant_multiplies(
      after_interval(first, :queues, from, until - 1, tasks),
      after_interval(second, :queues, from, until - 1, tasks),
      factor,
      until - 1,
      tasks,
    )
  }
}

spec fn after_points(points: [Point], from: Int, until: Int, rivals: [Task]) -> [Outcome] {
  after_interval(outcomes_of(points), :queues, from, until, rivals)
}

proof fn points_multiply(points: [Point], from: Int, until: Int, rivals: [Task]) {
  claim all_ways(after_points(points, from, until, rivals))
    == total(points) * all_ways(kept_busy(from, until, rivals))

  interval_multiplies(
    outcomes_of(points),
    [Outcome { finish: until, ways: 1 }],
    total(points),
    from,
    until,
    rivals,
  )
}

proof fn points_split(points: [Point], count: Int, from: Int, until: Int, rivals: [Task], t: Int) {
  require 0 <= count <= points.size
  claim ways_after(after_points(points, from, until, rivals), t)
    == ways_after(after_points(points[..count], from, until, rivals), t)
      + ways_after(after_points(points[count..], from, until, rivals), t)

  interval_splits(outcomes_of(points[..count]), outcomes_of(points[count..]), from, until, rivals)
}

proof fn one_late_point(
  point: Point,
  work: Distribution,
  from: Int,
  until: Int,
  rivals: [Task],
  t: Int,
) {
  require point.time >= until, bounds_work(work.points, from, until, rivals), t <= i128.max_value()
  claim whole * ways_after(after_points([point], from, until, rivals), t)
    <= point.weight * tail(work.points, t - point.time) * all_ways(kept_busy(from, until, rivals))

  (start, delay) = ([Outcome { finish: until, ways: 1 }], point.time - until)
  busy = kept_busy(from, until, rivals)
  interval_moves(start, delay, point.weight, from, until, until, rivals)
  moved_ways(busy, delay, point.weight, t)

  mul_monotonic(
    whole * ways_after(busy, t - delay),
    tail(work.points, t - point.time) * all_ways(busy),
    point.weight,
  )
}

proof fn late_points(
  points: [Point],
  work: Distribution,
  from: Int,
  until: Int,
  rivals: [Task],
  t: Int,
) {
  require every point in points { point.time >= until }
  require bounds_work(work.points, from, until, rivals), t <= i128.max_value()
  claim whole * ways_after(after_points(points, from, until, rivals), t)
    <= pairs_after(work.points, points, t) * all_ways(kept_busy(from, until, rivals))

  points_split(points, max(points.size - 1, 0), from, until, rivals, t)
  if points.last() is some(last) {
    late_points(points[..points.size - 1], work, from, until, rivals, t)
    one_late_point(last, work, from, until, rivals, t)
  }
}

proof fn no_points(from: Int, until: Int, rivals: [Task]) {
  claim after_points([], from, until, rivals).size == 0

  interval_splits(outcomes_of([]), outcomes_of([]), from, until, rivals)
}

// The main step: the early outcomes, followed by themselves, and the late ones add up to them all.
proof fn parts_cover(
  before: Distribution,
  count: Int,
  early: [Point],
  work: Distribution,
  after: [Point],
  from: Int,
  until: Int,
  rivals: [Task],
) {
  require 0 <= count <= before.points.size, bounds_work(work.points, from, until, rivals)
  require every point in before.points[count..] { point.time >= until }
  require covers(early, after_points(before.points[..count], from, until, rivals))
  require every t: i128 {
    whole * tail(after, t)
      >= total(before.points[..count]) * tail(early, t)
        + pairs_after(work.points, before.points[count..], t)
  }

  spec outcomes = after_points(before.points, from, until, rivals)
  claim covers(after, outcomes)

  (first, rest) = (before.points[..count], before.points[count..])
  interval_keeps_ways_positive(outcomes_of(before.points), :queues, from, until, rivals)
  points_multiply(before.points, from, until, rivals)
  points_multiply(first, from, until, rivals)
  prove every t: i128 { is_bound(tail(after, t), outcomes, t) } by {
    points_split(before.points, count, from, until, rivals, t)
    late_points(rest, work, from, until, rivals, t)
    mul_monotonic(
      total(first) * tail(early, t) + pairs_after(work.points, rest, t),
      whole * tail(after, t),
      all_ways(kept_busy(from, until, rivals)),
    )
  }
}
