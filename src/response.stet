// When a job finishes if each task above it always takes the same time. With the tasks' least and
// worst times, that brackets every outcome, without a step for each preemption.

part proofs/response

import ./cycle { cycle_of, latest_offset }
import ./exact { releases_at }
import ./units { Time, max_ticks }
import ./workload { Task }

// Returns a time by which the job has finished, or none if it's late. It would finish at
// `unpreempted`, but each job that above[i] releases from `now` on delays it by times[i].
pub fn finish_by(due: Time, unpreempted: Time, now: Time, above: [Task], times: [Time]) -> Time? {
  claim if result is some(end) {
    now <= end <= due and unpreempted + work_between(now, end, above, times) <= end
  }

  last_chance = min(starves_after(now, due, above, times) else due, due)
  var end = max(unpreempted, now), steps = 0
  while end <= last_chance {
    delayed = unpreempted + work_in(now, end, above, times)
    if delayed <= end { return end }

    // Near a load of 100%, each step passes only a few releases, so look ahead to the deadline.
    steps += 1
    if steps % steps_between_looks == 0 {
      if unpreempted + work_in(now, due, above, times) <= due { return due }
      if stays_behind(end, due, delayed, above, times) { return none }
    }

    end = delayed
  }

  none
}

const steps_between_looks = 256

// Says whether a job is sure to be unfinished all through from..=due. It would finish at `finish`,
// but for the releases from `from` on.
//
// If each of those jobs came evenly over its period, and not at the start, there would be no more
// work by any time. It would also grow in a straight line, so only the two ends need checking.
fn stays_behind(from: Time, due: Time, finish: i128, above: [Task], times: [Time]) -> Bool {
  [from, due].all(time => {
    var lead = time - finish, part_jobs = 0.0
    for i, task in above {
      // Before a task starts, its line would take work away.
      if task.offset > from { continue }
      elapsed = time - task.release_of(Int(releases_before(task, from)))
      lead -= elapsed.floor_div(task.period) * times[i]
      part_jobs += F64(elapsed.floor_mod(task.period)) / F64(task.period) * F64(times[i])
    }

    // The margin is for the floats' own errors.
    F64(lead) < part_jobs * (1.0 - F64(above.size + 8) * F64.epsilon())
  })
}

// Once the tasks have all started, their releases repeat in a cycle. If its work fills it, a job
// that outlasts one cycle never finishes. Returns the end of such a cycle, if it isn't after `due`.
fn starves_after(now: Time, due: Time, above: [Task], times: [Time]) -> Time? {
  start = max(now, latest_offset(above))
  cycle = try cycle_of(above)
  if cycle > due - start { return none }
  if work_in(start, start + cycle, above, times) >= cycle { start + cycle } else { none }
}

pub fn work_in(from: Time, until: Time, tasks: [Task], times: [Time]) -> i128 {
  require from <= until
  claim result == work_between(from, until, tasks, times)

  var work = i128(0)
  for i, task in tasks {
    // Each task's count of releases adds just what its instants would.
    invariant work == work_between(from, until, tasks[..i], times)

    proof one_more_task(from, until, tasks[..i + 1], times)
    work += (releases_before(task, until) - releases_before(task, from)) * times[i]
  }

  work
}

// The simulation has its own count, so that the two share no scheduling code.
pub fn releases_before(task: Task, time: Time) -> i128 {
  if time <= task.offset { 0 } else { (time - task.offset - 1) / task.period + 1 }
}
