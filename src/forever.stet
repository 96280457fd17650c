// One bound for each task, on the chance of lateness of every job that it will ever release.
//
// If the worst case fits, two cycles show every case. Otherwise work carries over, and the odds
// rise from cycle to cycle toward a limit. Then this follows the backlog through enough cycles to
// come close to that limit, judges the jobs of one more, and adds a bound on the rest of the way.
import parallel
import ./analysis { Queue, costs_of, covers_costs, highest_bound, task_bounds }
import ./stretch { stretches_of }
import ./chance { Chance, whole }
import ./cycle { cycle_of, full_span, latest_offset }
import ./decay { WarmUp, warm_up }
import ./distribution { Distribution }
import ./histogram { Time, max_time }
import ./load
import ./merge_plan { PointLimit }
import ./response { releases_before, work_in }
import ./workload { Length, Task, Workload }

// A bound that hasn't settled is safe, but may be more than 1e-12 above the least that would be.
pub data ForeverBound { chance: Chance, has_settled: Bool }

const max_jobs = 2_000_000

pub type LongCycle = too_much_time | too_many_jobs

pub LongCycle is Shown {
  fn text(self) -> Text {
    excess = match self {
      :too_much_time => "ends after time 1e18"
      :too_many_jobs => "has over {max_jobs.with_commas()} jobs"
    }

    "the cycle is too long for --forever: the latest offset plus two cycles {excess}"
  }
}

// Returns the latest offset plus two cycles, or fails if a span of that can't be analyzed.
pub fn usable_full_span(tasks: [Task]) -> Length {
  span = full_span(tasks) else fail LongCycle.too_much_time
  jobs = tasks.sum(task => i128(releases_before(task, span)))
  if jobs > max_jobs { fail LongCycle.too_many_jobs }
  Workload.new(copy tasks, span).span
}

// `span_bounds` has the bounds of each task's jobs in the span. The tasks' full span must be
// usable.
pub fn bounds(
  workload: Workload,
  span_bounds: [List<Chance>],
  limit: PointLimit,
) -> List<ForeverBound> {
  tasks = workload.tasks
  full = full_span(tasks) else panic("the full span is usable")
  costs = costs_of(tasks, limit)
  (overloads, fits) = (load.overloads(tasks), load.worst_case_fits(tasks))
  parallel.filled_by(tasks.size, level => {
    if overloads[level] { return settled_at(whole) }
    in_span = highest(span_bounds[level])
    if in_span.chance.weight == whole { return in_span }
    if not fits[level] { return steady_bound(tasks, costs, level, limit, max_effort) }
    if workload.span >= full { return in_span }
    highest(task_bounds(tasks, costs, level, full, limit))
  })
}

// A bound has settled if stopping adds no more than this to it.
const settled_excess = whole / 1_000_000_000_000

// Following a job counts as this much effort, and one more for each point of its cost.
const effort_per_job = 100
const max_effort = 30_000_000

// This many cycles are allowed whatever their effort, so that a huge cycle can still settle.
const min_cycles = 4

const unsettled = ForeverBound { chance: Chance { weight: whole }, has_settled: false }

fn steady_bound(
  tasks: [Task],
  costs: [Distribution],
  level: Size,
  limit: PointLimit,
  effort: Size,
) -> ForeverBound {
  proved require level < tasks.size and covers_costs(costs, tasks)

  rivals = tasks[..level + 1]
  cycle: Length = cycle_of(rivals) else panic("it divides the cycle of all the tasks")
  plan = affordable_warm_up(rivals, costs, cycle, effort) else return unsettled
  if plan.remainder.weight == whole { return unsettled }

  // Every cycle is followed as if it were the first after the tasks have all started.
  start: Time = latest_offset(rivals)
  end: Time = start + cycle
  worst_times = costs[..level + 1].map(cost => cost.latest())
  latest: Time = max_time - work_in(start, end + tasks[level].deadline, rivals, worst_times)

  stretches = if plan.cycles > 0 { stretches_of(start, cycle, rivals, costs, limit) } else { [] }

  // The residue of rounding would get later with every cycle, so it's cut off and counted as late.
  // So is any backlog that leaves no room for another cycle's times.
  var busy_until = Distribution.certain(0), cut = 0, residue = 0
  for _ in 0..plan.cycles {
    var queue = Queue { busy_until }
    for stretch in stretches { stretch.add_to(edit queue, rivals, costs, limit) }
    carried = queue.busy_until.earlier_by(cycle)
    last = min(carried.start_of_tail(queue.residue), latest)
    cut = min(cut + carried.chance_after(last).weight, whole)
    residue += queue.residue
    busy_until = carried.cut_after(last)
  }

  found = highest_bound(busy_until, start, end, tasks, costs, level, limit)
  ForeverBound {
    chance: Chance { weight: min(found.weight + cut + plan.remainder.weight, whole) },
    has_settled: max(cut - residue, 0) + plan.remainder.weight <= settled_excess,
  }
}

fn affordable_warm_up(
  rivals: [Task],
  costs: [Distribution],
  cycle: Length,
  effort: Size,
) -> WarmUp? {
  var cycle_effort = 0
  for i, rival in rivals {
    cycle_effort += cycle / rival.period * (effort_per_job + costs[i].points.size)
  }

  plan = try warm_up(rivals, cycle, max(effort / cycle_effort, min_cycles))
  if plan.remainder.weight <= settled_excess { return plan }

  // It won't settle, so the time is only spent if that takes off nearly all of the remainder.
  at_once = try warm_up(rivals, cycle, 0)
  if plan.remainder.weight <= at_once.remainder.weight / 100 { plan } else { at_once }
}

fn highest(chances: [Chance]) -> ForeverBound {
  settled_at(chances.map(chance => chance.weight).max() else panic("each task has a job"))
}

fn settled_at(weight: Int) -> ForeverBound {
  ForeverBound { chance: Chance { weight }, has_settled: true }
}
