// One bound for each task, on the chance of lateness of every job that it will ever release.
//
// If the worst case fits, two cycles show every case. Otherwise work carries over, and the odds
// rise from cycle to cycle toward a limit. Then this follows the backlog through enough cycles to
// come close to that limit, judges the jobs of one more, and adds a bound on the rest of the way.

part proofs/forever

import parallel
import ./analysis {
  Queue, costs_of, covers, covers_any_time, covers_costs, has_merged_cost, highest_bound,
  outcomes_of, points_as_outcomes, task_bounds,
}
import ./chance { Bound, Chance, chances_of, whole }
import ./cycle { cycle_of, full_span, later_jobs_are_no_riskier, latest_offset }
import ./decay { late_ways }
import ./distribution { Distribution, tail }
import ./exact {
  after_interval, all_ways, bounds_every_job, bounds_for_ever, certainty_is_a_bound,
  lower_tasks_change_nothing,
}
import ./load { fits_at_worst, is_overload }
import ./merge_plan { PointLimit }
import ./response { work_in }
import ./stretch { end_of, stretches_of }
import ./units { Length, Time, Unit, end_of_time }
import ./warm_up {
  Setting, WarmUp, later_model_tracks, tracking_bounds_all, tracking_goes_on, tracks_at_first,
}
import ./workload { Task, Workload }

// A bound that hasn't settled is safe, but may be more than 1e-12 above the least that would be.
pub data ForeverBound { bound: Bound, has_settled: Bool }

pub spec fn ForeverBound.is_right_for(self, tasks: [Task], level: Int) -> Bool {
  // No job of the task, however long the line has run, is likelier to be late.
  bounds_for_ever(@bound.chance.weight, tasks, level)
    and (not is_overload(tasks[..level + 1]) or @bound.chance.weight == whole)
    and (fits_at_worst(tasks[..level + 1]) or @bound.chance.weight > 0)
}

// `span_bounds` has the bounds of each task's jobs in the span. The workload has to come from
// Workload.for_ever.
pub fn bounds(
  workload: Workload,
  span_bounds: [List<Bound>],
  limit: PointLimit,
) -> List<ForeverBound> {
  proved require span_bounds.size == workload.tasks.size and every level, jobs in span_bounds {
    bounds_every_job(chances_of(jobs), workload.tasks, level, workload.span)
  }

  claim result.size == workload.tasks.size
  claim every level, found in result { found.is_right_for(workload.tasks, level) }
  claim every level, found in result {
    every job in span_bounds[level] {
      if is_printed_as_1(job) { found.has_settled }
    }
  }

  tasks = workload.tasks
  costs = costs_of(tasks, limit)
  parallel.filled_by(tasks.size, level => {
    proof certainty_is_a_bound(tasks, level)
    fit = workload.fit_down_to(level)
    if fit is :piles_up {
      settled(Bound { chance: certainty, is_merged: false })
    } else if span_bounds[level].first_where(job => is_printed_as_1(job)) is some(job) {
      settled(Bound { ..job, chance: certainty })
    } else if fit is :fits {
      settled(repeating_bound(workload, span_bounds[level], costs, level, limit))
    } else {
      steady_bound(tasks, workload.unit, costs, level, limit, max_effort)
    }
  })
}

const certainty = Chance { weight: whole }

fn is_printed_as_1(bound: Bound) -> Bool { bound.chance.rounded_up() == certainty }

fn settled(bound: Bound) -> ForeverBound { ForeverBound { bound, has_settled: true } }

// The bound of a task whose worst case fits.
fn repeating_bound(
  workload: Workload,
  in_span: [Bound],
  costs: [Distribution],
  level: Size,
  limit: PointLimit,
) -> Bound {
  proved require level < workload.tasks.size and fits_at_worst(workload.tasks[..level + 1])
  proved require covers_costs(costs, workload.tasks)
    and bounds_every_job(chances_of(in_span), workload.tasks, level, workload.span)
  claim bounds_for_ever(result.chance.weight, workload.tasks, level)

  tasks = workload.tasks
  full = full_span(tasks, workload.unit) else panic("Workload.for_ever has checked it")
  jobs = if workload.span >= full {
    copy in_span
  } else {
    task_bounds(tasks, costs, level, full, limit)
  }

  bound = highest(jobs)
  proof later_jobs_are_no_riskier(
    chances_of(jobs),
    bound.chance.weight,
    tasks,
    max(workload.span, full),
    level,
  )
  bound
}

fn highest(jobs: [Bound]) -> Bound {
  claim every job in jobs { job.chance.weight <= result.chance.weight }

  jobs.max_by(job => job.chance.weight) else panic("each task has a job")
}

// A bound has settled if stopping adds no more than this to it.
const settled_excess = whole / 1_000_000_000_000

// Following a job counts as this much effort, and one more for each point of its cost.
const effort_per_job = 100
const max_effort = 30_000_000

// This many cycles are allowed whatever their effort, so that a huge cycle can still settle.
const min_cycles = 4

// The bound of a task whose work can carry over, but doesn't pile up.
fn steady_bound(
  tasks: [Task],
  unit: Unit,
  costs: [Distribution],
  level: Size,
  limit: PointLimit,
  effort: Size,
) -> ForeverBound {
  proved require level < tasks.size and covers_costs(costs, tasks)
  claim bounds_for_ever(result.bound.chance.weight, tasks, level) and result.bound.chance.weight > 0

  proof certainty_is_a_bound(tasks, level)
  rivals = tasks[..level + 1]
  start: Time = latest_offset(rivals)
  cycle: Length = cycle_of(rivals) else panic("it divides the cycle of all the tasks")
  unsettled = ForeverBound {
    bound: Bound { chance: certainty, is_merged: has_merged_cost(costs, level) },
    has_settled: false,
  }

  plan = affordable_warm_up(rivals, unit, costs, cycle, effort) else return unsettled
  if plan.remainder == certainty { return unsettled }

  backlog = warmed_backlog(plan, rivals, unit, costs, start, cycle, limit)
  found = highest_bound(backlog.busy_until, start, start + cycle, rivals, costs, level, limit)
  weight = backlog.cut + found.chance.weight + plan.remainder.weight
  proof tracking_bounds_all(
    Setting { plan, tasks: rivals, start, cycle },
    outcomes_of(backlog.busy_until.points),
    backlog.cut,
    found.chance.weight,
  )
  proof lower_tasks_change_nothing(weight, tasks, level)
  ForeverBound {
    bound: Bound { ..found, chance: Chance { weight: Int(min(weight, whole)) } },
    has_settled: max(backlog.cut - backlog.residue, 0) + plan.remainder.weight <= settled_excess,
  }
}

// The residue of rounding would get later with every cycle, so it's cut off, and so is any backlog
// that leaves no room for another cycle's times. `cut` is all that weight, which counts as late,
// and `residue` is as much of it as rounding can explain.
data Backlog { busy_until: Distribution, cut: i128 = 0, residue: Size = 0 } where cut >= 0

// Follows the planned cycles from an idle processor, each as if it were the one from `start`.
fn warmed_backlog(
  plan: WarmUp,
  rivals: [Task],
  unit: Unit,
  costs: [Distribution],
  start: Time,
  cycle: Length,
  limit: PointLimit,
) -> Backlog {
  spec setting = Setting { plan, tasks: rivals, start, cycle }
  proved require setting.is_sound() and covers_costs(costs, rivals)
  claim tracks(setting, result.busy_until, result.cut, start, 0)

  var backlog = Backlog { busy_until: Distribution.certain(0) }
  proof idle_tracks(setting, backlog.busy_until)
  if plan.cycles == 0 { return backlog }

  stretches = stretches_of(start, cycle, rivals, costs, limit)
  worst_times = rivals.map(rival => rival.histogram.worst())
  last_due: Time = start + cycle + rivals[rivals.size - 1].deadline
  latest: Time = end_of_time(unit) - work_in(start, last_due, rivals, worst_times)
  for done in 0..plan.cycles {
    // This backlog stays near the real line's, on its way to any one of its cycles.
    invariant tracks(setting, backlog.busy_until, backlog.cut, start, plan.cycles - done)

    spec earlier_cut = backlog.cut
    var queue = Queue { busy_until: backlog.busy_until }
    for i, stretch in stretches {
      invariant tracks(
        setting,
        queue.busy_until,
        earlier_cut,
        end_of(stretches[..i], start),
        plan.cycles - done,
      )

      spec before = queue.busy_until
      stretch.add_to(edit queue, rivals, costs, limit)
      proof stretch_tracks(
        setting,
        before,
        queue.busy_until,
        earlier_cut,
        stretch.from,
        stretch.until,
        plan.cycles - done,
      )
    }

    carried = queue.busy_until.earlier_by(cycle)
    last = min(carried.start_of_tail(queue.residue), latest)
    backlog = Backlog {
      busy_until: carried.cut_after(last),
      cut: backlog.cut + carried.chance_after(last).weight,
      residue: backlog.residue + queue.residue,
    }

    proof next_cycle_tracks(
      setting,
      queue.busy_until,
      earlier_cut,
      backlog.busy_until,
      backlog.cut,
      plan.cycles - done - 1,
    )
  }

  backlog
}

fn affordable_warm_up(
  rivals: [Task],
  unit: Unit,
  costs: [Distribution],
  cycle: Length,
  effort: Size,
) -> WarmUp? {
  claim if result is some(plan) { plan.is_for(rivals, cycle) and plan.remainder.weight > 0 }

  var cycle_effort = 0
  for i, rival in rivals {
    cycle_effort += Int(cycle / rival.period) * (effort_per_job + costs[i].points.size)
  }

  plan = try WarmUp.planned(rivals, unit, cycle, max(effort / cycle_effort, min_cycles))
  if plan.remainder.weight <= settled_excess { return plan }

  // It won't settle, so the time is only spent if that takes off nearly all of the remainder.
  at_once = try WarmUp.planned(rivals, unit, cycle, 0)
  if plan.remainder.weight <= at_once.remainder.weight / 100 { plan } else { at_once }
}
