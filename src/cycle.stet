// The cycle in which the tasks' releases repeat, and the span that it takes to see every case.

part proofs/cycle

import ./chance { Chance }
import ./exact {
  Arrival, Outcome, after_instant, after_interval, after_job, all_ways, backlog, bounds_every_job,
  bounds_for_ever, bounds_lateness, interval_has_ways, is_bound, job_past, job_ways, one_more_bin,
  releases_at, ways_after,
}
import ./histogram { Bin, Histogram }
import ./load { fits_at_worst, worst_load }
import ./units { Length, Time, Unit, end_of_time }
import ./wide
import ./workload { Task, Workload }

pub spec fn is_cycle(cycle: Int, tasks: [Task]) -> Bool {
  cycle > 0 and every task in tasks { cycle % task.period == 0 }
}

pub spec fn spans_two(cycle: Int, tasks: [Task], span: Int) -> Bool {
  is_cycle(cycle, tasks) and every task in tasks { task.offset + 2 * cycle <= span }
}

// Returns the least common multiple of the periods, or none if it doesn't fit in an i128.
pub fn cycle_of(tasks: [Task]) -> i128? {
  claim if result is some(found) { is_cycle(found, tasks) }

  var cycle = i128(1)
  for task in tasks {
    cycle = try cycle.checked_mul(task.period / wide.gcd(cycle, task.period))
  }

  cycle
}

pub fn latest_offset(tasks: [Task]) -> Time {
  claim have_started(tasks, result)

  tasks.map(task => task.offset).max() else 0
}

// Once the tasks have all started, it takes one cycle for their backlog to build up, and another to
// judge each job with that backlog. Returns the end of the second, or none if no span is that long.
pub fn full_span(tasks: [Task], unit: Unit) -> Length? {
  claim if result is some(span) {
    cycle_of(tasks) is some(cycle) and spans_two(cycle, tasks, span)
  }

  cycle = try Length.of(try cycle_of(tasks))
  span = latest_offset(tasks) + 2 * cycle
  if span <= end_of_time(unit) { span } else { none }
}

pub fn has_short_span(workload: Workload) -> Bool {
  claim if not result {
    cycle_of(workload.tasks) is some(cycle) and spans_two(cycle, workload.tasks, workload.span)
  }

  needed = full_span(workload.tasks, workload.unit) else return true
  workload.span < needed
}

// If the worst case fits down to a task, and the span has two cycles, the task's highest bound
// holds for all its jobs.
pub proof fn later_jobs_are_no_riskier(
  chances: [Chance],
  weight: Int,
  tasks: [Task],
  span: Int,
  level: Int,
) {
  require 0 <= level < tasks.size, fits_at_worst(tasks[..level + 1])
  require cycle_of(tasks) is some(cycle) and spans_two(cycle, tasks, span)
  require bounds_every_job(chances, tasks, level, span)
  require every chance in chances { chance.weight <= weight }
  claim bounds_for_ever(weight, tasks, level)

  if cycle_of(tasks) is some(cycle) {
    load_over_cycle(tasks[..level + 1], cycle)
    task = tasks[level]
    prove every job: Int {
      if job >= 0 {
        bounds_lateness(weight, tasks, level, task.offset + job * task.period)
      }
    } by {
      highest_bounds_job(chances, weight, tasks, span, level, cycle, job)
    }
  }
}
