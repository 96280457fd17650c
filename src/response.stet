// When a job finishes if each task above it always takes the same time. With the tasks' least and
// worst times, that brackets every outcome, without a step for each preemption.

part proofs/response

import ./cycle { cycle_of, latest_offset }
import ./exact { releases_at }
import ./histogram { Time, max_ticks }
import ./workload { Task }

// Returns a time by which the job has finished, or none if it's late. It would finish at
// `unpreempted`, but each job that above[i] releases from `now` on delays it by times[i].
pub fn finish_by(due: Time, unpreempted: Time, now: Time, above: [Task], times: [Time]) -> Time? {
  claim if result is some(end) {
    now <= end <= due and unpreempted + work_between(now, end, above, times) <= end
  }

  last_chance = min(starves_after(now, due, above, times) else due, due)
  var end = max(unpreempted, now)
  while end <= last_chance {
    delayed = unpreempted + work_in(now, end, above, times)
    if delayed <= end { return end }
    end = delayed
  }

  none
}

// Once the tasks have all started, their releases repeat in a cycle. If its work fills it, a job
// that outlasts one cycle never finishes. Returns the end of such a cycle, if it isn't after `due`.
fn starves_after(now: Time, due: Time, above: [Task], times: [Time]) -> Time? {
  start = max(now, latest_offset(above))
  cycle = try cycle_of(above)
  if cycle > due - start { return none }
  if work_in(start, start + cycle, above, times) >= cycle { start + cycle } else { none }
}

pub fn work_in(from: Time, until: Time, tasks: [Task], times: [Time]) -> i128 {
  require from <= until
  claim result == work_between(from, until, tasks, times)

  var work = i128(0)
  for i, task in tasks {
    // Each task's count of releases adds just what its instants would.
    invariant work == work_between(from, until, tasks[..i], times)

    proof one_more_task(from, until, tasks[..i + 1], times)
    work += (releases_before(task, until) - releases_before(task, from)) * times[i]
  }

  work
}

// The simulation has its own count, so that the two share no scheduling code.
pub fn releases_before(task: Task, time: Time) -> i128 {
  if time <= task.offset { 0 } else { (time - task.offset - 1) / task.period + 1 }
}
