// Bounds each job's chance of being late under preemptive, fixed priorities.
//
// A task is only delayed by itself and the tasks above it. So for each task, this follows the
// distribution of the time at which the processor will have finished all the work released so far
// by those tasks. Just after a job's release, that's when the job finishes if nothing preempts it.
// Each release above it then adds its cost to the outcomes in which the job is still unfinished.
import parallel
import ./chance { Chance }
import ./distribution { Distribution }
import ./histogram { Time }
import ./merge_plan { PointLimit }
import ./workload { Task, Workload }

// Returns a list for each task, with a bound for each of its jobs in the span. No more than `limit`
// points of a distribution go into a convolution.
pub fn bounds(workload: Workload, limit: PointLimit) -> List<List<Chance>> {
  tasks = workload.tasks
  costs = tasks.map(task => Distribution.of(task.histogram).merged(limit))
  parallel.filled_by(tasks.size, level => task_bounds(tasks, costs, level, workload.span, limit))
}

fn task_bounds(
  tasks: [Task],
  costs: [Distribution],
  level: Size,
  span: Time,
  limit: PointLimit,
) -> List<Chance> {
  task = tasks[level]
  var chances = List<Chance>(), busy_until = Distribution.certain(0), now = 0
  while now < span {
    for i in 0..level + 1 {
      if tasks[i].is_released_at(now) {
        busy_until = busy_until.not_before(now).merged(limit).delayed(now, costs[i], limit)
      }
    }

    if task.is_released_at(now) {
      due = now + task.deadline
      chances.push(job_bound(copy busy_until, now, due, tasks[..level], costs, limit))
    }

    now = next_release(tasks[..level + 1], now, span)
  }

  chances
}

// `finish` starts as the time at which the job finishes if nothing preempts it.
fn job_bound(
  take finish: Distribution,
  release: Time,
  due: Time,
  above: [Task],
  costs: [Distribution],
  limit: PointLimit,
) -> Chance {
  var now = next_release(above, release, due)

  // Once every outcome is either finished or late, no preemption can change the answer.
  while finish.chance_after(now) != finish.chance_after(due) {
    for i, task in above {
      if task.is_released_at(now) {
        // Those outcomes need only a point each, which leaves the rest for the undecided ones.
        undecided = finish.not_before(now).gathered_after(due).merged(limit)
        finish = undecided.delayed(now + 1, costs[i], limit)
      }
    }

    now = next_release(above, now, due)
  }

  finish.chance_after(due)
}

// Returns the first time after `now` at which a task releases a job, or `end` if that's sooner.
fn next_release(tasks: [Task], now: Time, end: Time) -> Time {
  var next = end
  for task in tasks { next = min(next, task.release_of(task.jobs_before(now + 1))) }
  next
}
