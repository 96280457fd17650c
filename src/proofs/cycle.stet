// Why two cycles show every case, if the worst case fits.
//
// A cycle then has no more work than time. So there's a moment in the first cycle after the latest
// offset at which the processor is idle whatever the jobs took, and it's idle again a cycle later.
// From those two moments the same jobs are released, so each job has the odds of the one a cycle
// before it.
part of cycle

spec fn releases_before(task: Task, time: Int) -> Int {
  if time <= task.offset { 0 } else { (time - task.offset - 1) / task.period + 1 }
}

// The work that's released before `time`, if every job takes its worst.
spec fn worst_work(tasks: [Task], time: Int) -> Int {
  last = tasks.last() else return 0
  worst_work(tasks[..tasks.size - 1], time) + releases_before(last, time) * last.histogram.worst()
}

// The same for one cycle, once all the tasks have started.
spec fn cycle_work(tasks: [Task], cycle: Int) -> Int {
  last = tasks.last() else return 0
  cycle_work(tasks[..tasks.size - 1], cycle) + cycle / last.period * last.histogram.worst()
}

proof fn load_over_cycle(tasks: [Task], cycle: Int) {
  require is_cycle(cycle, tasks)
  claim worst_load(tasks).time > 0
  claim worst_load(tasks).work * cycle == cycle_work(tasks, cycle) * worst_load(tasks).time

  if tasks.last() is some(last) { load_over_cycle(tasks[..tasks.size - 1], cycle) }
}

proof fn releases_in_cycle(task: Task, cycle: Int, time: Int) {
  require cycle > 0, cycle % task.period == 0

  spec added = releases_before(task, time + cycle) - releases_before(task, time)
  claim added <= cycle / task.period
  claim if time >= task.offset { added == cycle / task.period }
  claim if time >= task.offset { releases_at(task, time + cycle) == releases_at(task, time) }
}

proof fn work_in_cycle(tasks: [Task], cycle: Int, time: Int) {
  require is_cycle(cycle, tasks)

  spec added = worst_work(tasks, time + cycle) - worst_work(tasks, time)
  claim added <= cycle_work(tasks, cycle)
  claim if have_started(tasks, time) { added == cycle_work(tasks, cycle) }

  if tasks.last() is some(last) {
    work_in_cycle(tasks[..tasks.size - 1], cycle, time)
    releases_in_cycle(last, cycle, time)
  }
}

pub spec fn have_started(tasks: [Task], time: Int) -> Bool {
  every task in tasks { task.offset <= time }
}

spec fn slack(tasks: [Task], time: Int) -> Int { time - worst_work(tasks, time) }

// Says that the work which is released from any earlier moment on fits before `time`.
spec fn is_idle_at(tasks: [Task], time: Int) -> Bool {
  every earlier in 0..=time { slack(tasks, earlier) <= slack(tasks, time) }
}

// The last moment up to `end` that has the most slack.
spec fn last_idle(tasks: [Task], end: Int) -> Int {
  claim 0 <= result <= max(end, 0)
  claim every time in 0..=end { slack(tasks, time) <= slack(tasks, result) }
  claim every time in result + 1..=end { slack(tasks, time) < slack(tasks, result) }
  decreases end

  if end <= 0 { return 0 }
  before = last_idle(tasks, end - 1)
  if slack(tasks, end) >= slack(tasks, before) { end } else { before }
}

proof fn idle_in_each_cycle(tasks: [Task], cycle: Int, end: Int) {
  require is_cycle(cycle, tasks), cycle_work(tasks, cycle) <= cycle
  claim last_idle(tasks, end) > end - cycle

  work_in_cycle(tasks, cycle, last_idle(tasks, end))
}

proof fn idle_a_cycle_earlier(tasks: [Task], cycle: Int, time: Int) {
  require is_cycle(cycle, tasks), have_started(tasks, time), is_idle_at(tasks, time + cycle)
  claim is_idle_at(tasks, time)

  work_in_cycle(tasks, cycle, time)
  prove every earlier in 0..=time { slack(tasks, earlier) <= slack(tasks, time) } by {
    work_in_cycle(tasks, cycle, earlier)
  }
}

spec fn all_finish_by(outcomes: [Outcome], time: Int) -> Bool {
  every outcome in outcomes { outcome.finish <= time }
}

proof fn one_more_instant(task: Task, now: Int) {
  claim releases_before(task, now + 1)
    == releases_before(task, now) + if releases_at(task, now) { 1 } else { 0 }
}

proof fn instant_finishes_by(outcomes: [Outcome], now: Int, tasks: [Task], end: Int) {
  require now <= end, all_finish_by(outcomes, end)

  spec added = worst_work(tasks, now + 1) - worst_work(tasks, now)
  claim added >= 0 and all_finish_by(after_instant(outcomes, :queues, now, tasks), end + added)

  if tasks.last() is some(last) {
    rest = tasks[..tasks.size - 1]
    instant_finishes_by(outcomes, now, rest, end)
    one_more_instant(last, now)
  }
}

// On the way to an idle moment, the backlog always leaves room for the worst of what's to come.
proof fn backlog_finishes_by(tasks: [Task], now: Int, idle: Int) {
  require 0 <= now <= idle, is_idle_at(tasks, idle)
  claim all_finish_by(backlog(tasks, now), slack(tasks, idle) + worst_work(tasks, now))
  decreases now

  if now > 0 {
    backlog_finishes_by(tasks, now - 1, idle)
    end = slack(tasks, idle) + worst_work(tasks, now - 1)
    instant_finishes_by(backlog(tasks, now - 1), now - 1, tasks, end)
  }
}

// Two runs of the schedule that are a cycle apart are compared up to the first one's `due`. The
// second has more combinations behind it, in the ratio of `second_ways` to `first_ways`.
spec data Shift { cycle: Int, due: Int, first_ways: Int, second_ways: Int }

spec fn in_ratio(first: Int, second: Int, shift: Shift) -> Bool {
  second * shift.first_ways == first * shift.second_ways
}

// Says that from `now` on, the second outcomes have the odds of the first, a cycle later.
spec fn are_alike(first: [Outcome], second: [Outcome], now: Int, shift: Shift) -> Bool {
  in_ratio(all_ways(first), all_ways(second), shift) and every t in now..=shift.due {
    in_ratio(ways_after(first, t), ways_after(second, t + shift.cycle), shift)
  }
}

proof fn bins_keep_ratio(
  first: [Outcome],
  second: [Outcome],
  arrival: Arrival,
  now: Int,
  bins: [Bin],
  t: Int,
  shift: Shift,
) {
  require now <= t <= shift.due, are_alike(first, second, now, shift)
  claim in_ratio(
    job_past(first, arrival, now, bins, t),
    job_past(second, arrival, now + shift.cycle, bins, t + shift.cycle),
    shift,
  )

  if bins.last() is some(last) {
    bins_keep_ratio(first, second, arrival, now, bins[..bins.size - 1], t, shift)
    one_more_bin(first, arrival, now, bins, t)
    one_more_bin(second, arrival, now + shift.cycle, bins, t + shift.cycle)
  }
}

proof fn job_keeps_alike(
  first: [Outcome],
  second: [Outcome],
  arrival: Arrival,
  now: Int,
  histogram: Histogram,
  shift: Shift,
) {
  require are_alike(first, second, now, shift)

  spec next_first = after_job(first, arrival, now, histogram.bins)
  spec next_second = after_job(second, arrival, now + shift.cycle, histogram.bins)
  claim are_alike(next_first, next_second, now, shift)

  job_ways(first, arrival, now, histogram, now)
  job_ways(second, arrival, now + shift.cycle, histogram, now)
  prove every t in now..=shift.due {
    in_ratio(ways_after(next_first, t), ways_after(next_second, t + shift.cycle), shift)
  } by {
    job_ways(first, arrival, now, histogram, t)
    job_ways(second, arrival, now + shift.cycle, histogram, t + shift.cycle)
    bins_keep_ratio(first, second, arrival, now, histogram.bins, t, shift)
  }
}

proof fn instant_keeps_alike(
  first: [Outcome],
  second: [Outcome],
  arrival: Arrival,
  now: Int,
  tasks: [Task],
  shift: Shift,
) {
  require is_cycle(shift.cycle, tasks), have_started(tasks, now)
  require are_alike(first, second, now, shift)
  claim are_alike(
    after_instant(first, arrival, now, tasks),
    after_instant(second, arrival, now + shift.cycle, tasks),
    now,
    shift,
  )

  if tasks.last() is some(last) {
    rest = tasks[..tasks.size - 1]
    instant_keeps_alike(first, second, arrival, now, rest, shift)
    releases_in_cycle(last, shift.cycle, now)
    job_keeps_alike(
      after_instant(first, arrival, now, rest),
      after_instant(second, arrival, now + shift.cycle, rest),
      arrival,
      now,
      last.histogram,
      shift,
    )
  }
}

proof fn interval_keeps_alike(
  first: [Outcome],
  second: [Outcome],
  arrival: Arrival,
  from: Int,
  until: Int,
  tasks: [Task],
  shift: Shift,
) {
  require from <= until, is_cycle(shift.cycle, tasks), have_started(tasks, from)
  require are_alike(first, second, from, shift)
  claim are_alike(
    after_interval(first, arrival, from, until, tasks),
    after_interval(second, arrival, from + shift.cycle, until + shift.cycle, tasks),
    until,
    shift,
  )
  decreases until - from

  if from < until {
    interval_keeps_alike(first, second, arrival, from, until - 1, tasks, shift)
    instant_keeps_alike(
      after_interval(first, arrival, from, until - 1, tasks),
      after_interval(second, arrival, from + shift.cycle, until - 1 + shift.cycle, tasks),
      arrival,
      until - 1,
      tasks,
      shift,
    )
  }
}

proof fn backlog_goes_on(tasks: [Task], from: Int, until: Int) {
  require 0 <= from <= until
  claim backlog(tasks, until) == after_interval(backlog(tasks, from), :queues, from, until, tasks)
  decreases until - from

  if from < until { backlog_goes_on(tasks, from, until - 1) }
}

spec fn shift_from(tasks: [Task], idle: Int, cycle: Int, due: Int) -> Shift {
  Shift {
    cycle,
    due,
    first_ways: all_ways(backlog(tasks, idle)),
    second_ways: all_ways(backlog(tasks, idle + cycle)),
  }
}

proof fn backlogs_are_alike(tasks: [Task], idle: Int, cycle: Int, now: Int, due: Int) {
  require 0 <= idle <= now, is_cycle(cycle, tasks), have_started(tasks, idle)
  require is_idle_at(tasks, idle + cycle)

  spec shift = shift_from(tasks, idle, cycle, due)
  claim shift.first_ways > 0 and shift.second_ways > 0
  claim are_alike(backlog(tasks, now), backlog(tasks, now + cycle), now, shift)

  (first, second) = (backlog(tasks, idle), backlog(tasks, idle + cycle))
  interval_has_ways([Outcome { finish: 0, ways: 1 }], :queues, 0, idle, tasks)
  idle_a_cycle_earlier(tasks, cycle, idle)
  backlog_finishes_by(tasks, idle, idle)

  // The second has finished too, so neither has any work to carry over.
  backlog_finishes_by(tasks, idle + cycle, idle + cycle)
  prove every t in idle..=due {
    ways_after(first, t) == 0 and ways_after(second, t + cycle) == 0
  }

  interval_keeps_alike(first, second, :queues, idle, now, tasks, shift)
  backlog_goes_on(tasks, idle + cycle, now + cycle)
}

proof fn alike_keeps_bound(weight: Int, first: [Outcome], second: [Outcome], shift: Shift) {
  require shift.first_ways > 0, shift.second_ways > 0, are_alike(first, second, shift.due, shift)
  require is_bound(weight, first, shift.due)
  claim is_bound(weight, second, shift.due + shift.cycle)

  prove in_ratio(ways_after(first, shift.due), ways_after(second, shift.due + shift.cycle), shift)
}

// The main step: a bound on a job after the first cycle is a bound on the job a cycle later.
proof fn bound_repeats(weight: Int, tasks: [Task], level: Int, release: Int, cycle: Int) {
  require 0 <= level < tasks.size,
    is_cycle(cycle, tasks),
    cycle_work(tasks[..level + 1], cycle) <= cycle
  require have_started(tasks, release - cycle), bounds_lateness(weight, tasks, level, release)
  claim bounds_lateness(weight, tasks, level, release + cycle)

  (rivals, above) = (tasks[..level + 1], tasks[..level])
  due = release + tasks[level].deadline
  idle_in_each_cycle(rivals, cycle, release + cycle)
  idle = last_idle(rivals, release + cycle) - cycle
  backlogs_are_alike(rivals, idle, cycle, release + 1, due)

  shift = shift_from(rivals, idle, cycle, due)
  (first, second) = (backlog(rivals, release + 1), backlog(rivals, release + 1 + cycle))
  interval_keeps_alike(first, second, :preempts, release + 1, due, above, shift)
  alike_keeps_bound(
    weight,
    after_interval(first, :preempts, release + 1, due, above),
    after_interval(second, :preempts, release + 1 + cycle, due + cycle, above),
    shift,
  )
}

proof fn highest_bounds_job(
  chances: [Chance],
  weight: Int,
  tasks: [Task],
  span: Int,
  level: Int,
  cycle: Int,
  job: Int,
) {
  require 0 <= level < tasks.size, job >= 0, spans_two(cycle, tasks, span)
  require cycle_work(tasks[..level + 1], cycle) <= cycle
  require bounds_every_job(chances, tasks, level, span)
  require every chance in chances { chance.weight <= weight }

  spec task = tasks[level]
  claim bounds_lateness(weight, tasks, level, task.offset + job * task.period)

  decreases job

  release = task.offset + job * task.period

  // A job in the span has its own bound, and a later one has that of the job a cycle before it.
  if job >= chances.size {
    earlier = job - cycle / task.period
    highest_bounds_job(chances, weight, tasks, span, level, cycle, earlier)
    bound_repeats(weight, tasks, level, release - cycle, cycle)
  }
}
