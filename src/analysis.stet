// Bounds each job's chance of being late under preemptive, fixed priorities.
//
// A task is only delayed by itself and the tasks above it. So for each task, this follows the
// distribution of the time at which the processor will have finished all the work released so far
// by those tasks. Just after a job's release, that's when the job finishes if nothing preempts it.
// src/judge.stet takes the job on from there.

part judge, proofs/analysis, proofs/judge

import parallel
import ./chance { Bound, Chance, chances_of, whole }
import ./distribution { Distribution, Point, keeps_tail, tail, total }
import ./exact {
  Arrival, Outcome, after_instant, after_interval, after_job, all_ways, backlog, bounds_every_job,
  finish_after, interval_has_ways, is_bound, job_keeps_ways_positive, job_ways, releases_at,
  runs_past, ways_after,
}
import ./headroom { Headroom, headroom_bounds_job }
import ./histogram { Histogram, runs_over }
import ./merge_plan { PointLimit }
import ./response { finish_by, releases_before, work_at, work_between }
import ./units { Length, Time, max_ticks }
import ./workload { Task, Workload }

// Each convolution rounds up to a unit of weight toward the worst case. If the worst case overloads
// the processor, those units never come back, and left apart they would use up all the points. So
// this much of the backlog's tail, for each release so far, is kept as one point. And when no more
// than that of a job is still undecided, it's counted as late.
pub const residue_per_release = 8

// Returns a list for each task, with a bound for each of its jobs in the span. No more than `limit`
// points of a distribution go into a convolution.
pub fn bounds(workload: Workload, limit: PointLimit) -> List<List<Bound>> {
  // Every job in the span has a bound, and none is below the job's exact chance of being late.
  claim result.size == workload.tasks.size
  claim every level, jobs in result {
    bounds_every_job(chances_of(jobs), workload.tasks, level, workload.span)
  }

  tasks = workload.tasks
  costs = costs_of(tasks, limit)
  parallel.filled_by(tasks.size, level => task_bounds(tasks, costs, level, workload.span, limit))
}

pub fn costs_of(tasks: [Task], limit: PointLimit) -> List<Distribution> {
  claim covers_costs(result, tasks)

  tasks.map(task => cost_of(task.histogram, limit))
}

fn cost_of(histogram: Histogram, limit: PointLimit) -> Distribution {
  claim covers_cost(result, histogram)

  Distribution.of(histogram).merged(limit)
}

pub fn task_bounds(
  tasks: [Task],
  costs: [Distribution],
  level: Size,
  span: Time,
  limit: PointLimit,
) -> List<Bound> {
  proved require covers_costs(costs, tasks)
  claim bounds_every_job(chances_of(result), tasks, level, span)

  idle = Distribution.certain(0)
  job_bounds(idle, 0, span, tasks, costs, level, limit, proof_only(backlog(tasks, 0)))
}

// Returns the highest bound of the task's jobs in from..until, if earlier work keeps the processor
// busy as given. It's merged if any of theirs is.
pub fn highest_bound(
  busy_until: Distribution,
  from: Time,
  until: Time,
  tasks: [Task],
  costs: [Distribution],
  level: Size,
  limit: PointLimit,
) -> Bound {
  proved require from <= until and level < tasks.size and covers_costs(costs, tasks)

  spec start = outcomes_of(busy_until.points)
  claim bounds_jobs_from(result.chance.weight, start, from, until, tasks, level)

  jobs = job_bounds(busy_until, from, until, tasks, costs, level, limit, proof_only(start))
  weight = jobs.map(job => job.chance.weight).max() else panic("the task has a job in this time")
  proof highest_bounds_all(chances_of(jobs), weight, start, from, until, tasks, level)
  Bound { chance: Chance { weight }, is_merged: jobs.any(job => job.is_merged) }
}

// Returns a bound for each of the task's jobs in from..until, if earlier work keeps the processor
// busy as given.
fn job_bounds(
  busy_until: Distribution,
  from: Time,
  until: Time,
  tasks: [Task],
  costs: [Distribution],
  level: Size,
  limit: PointLimit,
  start: ProofOnly<List<Outcome>>,
) -> List<Bound> {
  proved require from <= until and covers_costs(costs, tasks) and covers(busy_until.points, start)
  claim bounds_each_job(chances_of(result), start, from, until, tasks, level)

  (task, rivals) = (tasks[level], tasks[..level + 1])
  var jobs = List<Bound>(), queue = Queue { busy_until }, now = from
  var judge = Judge(tasks, costs, level, limit)
  for job in Int(releases_before(task, from))..Int(releases_before(task, until)) {
    // The backlog is no earlier than the exact one.
    invariant covers(queue.busy_until.points, after_interval(start, :queues, from, now, rivals))

    // Each job so far has its bound.
    invariant from <= now <= until and first_job_from(task, now) == job
    invariant bounds_each_job(chances_of(jobs), start, from, now, tasks, level)
    invariant judge.is_for(tasks, level)

    release: Time = task.release_of(job)
    spec earlier = after_interval(start, :queues, from, now, rivals)
    queue.add_interval(now, release, rivals, costs, limit, proof_only(earlier))
    proof intervals_join(start, from, now, release, rivals)
    spec waiting = after_interval(start, :queues, from, release, rivals)
    queue.add_jobs(release, rivals, costs, limit, proof_only(waiting))
    spec unpreempted = after_interval(start, :queues, from, release + 1, rivals)
    jobs.push(judge.bound(queue, release, proof_only(unpreempted)))

    now = next_release(rivals, release, until)
    proof quiet_interval(start, :queues, from, release + 1, now, rivals)
    prove releases_at(task, release + task.period)
  }

  jobs
}

// Says whether a histogram of this task, or of one above it, has been merged.
pub fn has_merged_cost(costs: [Distribution], level: Size) -> Bool {
  costs[..level + 1].any(cost => cost.is_merged)
}

// When the work that's been released will be finished, and how much of that distribution's tail
// may be the residue of rounding.
pub data Queue { busy_until: Distribution, residue: Size = 0 }

// The latest time that isn't just residue.
pub fn Queue.reach(self) -> Time { @busy_until.start_of_tail(@residue) }

// Keeps one point for the times up to `now`, one for the residue, and no more than `limit` in all.
pub fn Queue.compact(edit self, now: Time, limit: PointLimit) {
  claim every t: i128 {
    tail(@busy_until.points, t)
      >= if t < now { whole } else { tail((old self).busy_until.points, t) }
  }

  @busy_until = @busy_until.not_before(now).gathered_after(max(@reach(), now)).merged(limit)
}

// Adds the jobs that are released at `now`.
fn Queue.add_jobs(
  edit self,
  now: Time,
  rivals: [Task],
  costs: [Distribution],
  limit: PointLimit,
  exact: ProofOnly<List<Outcome>>,
) {
  proved require covers_costs(costs, rivals) and covers(@busy_until.points, exact)
  claim covers(@busy_until.points, after_instant(exact, :queues, now, rivals))

  for i, rival in rivals {
    if rival.is_released_at(now) {
      @residue += residue_per_release
      spec before = @busy_until
      @compact(now, limit)
      spec ready = @busy_until
      @busy_until = @busy_until.delayed(now, costs[i], limit)
      proof job_is_covered(
        before.points,
        ready.points,
        @busy_until.points,
        after_instant(exact, :queues, now, rivals[..i]),
        :queues,
        now,
        costs[i],
        rival.histogram,
      )
    }
  }
}

// Adds the jobs that are released in from..until.
pub fn Queue.add_interval(
  edit self,
  from: Time,
  until: Time,
  rivals: [Task],
  costs: [Distribution],
  limit: PointLimit,
  exact: ProofOnly<List<Outcome>>,
) {
  proved require from <= until and covers_costs(costs, rivals) and covers(@busy_until.points, exact)
  claim covers(@busy_until.points, after_interval(exact, :queues, from, until, rivals))

  var now = from
  while now < until {
    invariant from <= now <= until

    @add_jobs(
      now,
      rivals,
      costs,
      limit,
      proof_only(after_interval(exact, :queues, from, now, rivals)),
    )
    next = next_release(rivals, now, until)
    proof quiet_interval(exact, :queues, from, now + 1, next, rivals)
    now = next
  }
}

// Returns the first time after `now` at which a task releases a job, or `end` if that's sooner.
fn next_release(tasks: [Task], now: Time, end: Time) -> Time {
  claim min(now + 1, end) <= result <= end
  claim every time in now + 1..result {
    every task in tasks { not releases_at(task, time) }
  }

  var next = end
  for task in tasks { next = min(next, task.release_after(now)) }
  next
}
