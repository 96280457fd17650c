// Bounds each job's chance of being late under preemptive, fixed priorities.
//
// A task is only delayed by itself and the tasks above it. So for each task, this follows the
// distribution of the time at which the processor will have finished all the work released so far
// by those tasks. Just after a job's release, that's when the job finishes if nothing preempts it.
// Each release above it then adds its cost to the outcomes in which the job is still unfinished.

part proofs/analysis

import parallel
import ./chance { Bound, Chance, chances_of, whole }
import ./decay { Headroom, headroom_bounds_job }
import ./distribution { Distribution, Point, keeps_tail, tail, total }
import ./exact {
  Arrival, Outcome, after_instant, after_interval, after_job, all_ways, backlog, bounds_every_job,
  finish_after, interval_has_ways, is_bound, job_keeps_ways_positive, job_ways, releases_at,
  runs_past, ways_after,
}
import ./histogram { Histogram, Time, max_ticks, runs_over }
import ./merge_plan { PointLimit }
import ./response { finish_by, releases_before, work_at, work_between }
import ./workload { Length, Task, Workload }

// Each convolution rounds up to a unit of weight toward the worst case. If the worst case overloads
// the processor, those units never come back, and left apart they would use up all the points. So
// this much of the backlog's tail, for each release so far, is kept as one point. And when no more
// than that of a job is still undecided, it's counted as late.
pub const residue_per_release = 8

// Returns a list for each task, with a bound for each of its jobs in the span. No more than `limit`
// points of a distribution go into a convolution.
pub fn bounds(workload: Workload, limit: PointLimit) -> List<List<Bound>> {
  // Every job in the span has a bound, and none is below the job's exact chance of being late.
  claim result.size == workload.tasks.size
  claim every level, jobs in result {
    bounds_every_job(chances_of(jobs), workload.tasks, level, workload.span)
  }

  tasks = workload.tasks
  costs = costs_of(tasks, limit)
  parallel.filled_by(tasks.size, level => task_bounds(tasks, costs, level, workload.span, limit))
}

pub fn costs_of(tasks: [Task], limit: PointLimit) -> List<Distribution> {
  claim covers_costs(result, tasks)

  tasks.map(task => cost_of(task.histogram, limit))
}

fn cost_of(histogram: Histogram, limit: PointLimit) -> Distribution {
  claim covers_cost(result, histogram)

  Distribution.of(histogram).merged(limit)
}

pub fn task_bounds(
  tasks: [Task],
  costs: [Distribution],
  level: Size,
  span: Time,
  limit: PointLimit,
) -> List<Bound> {
  proved require covers_costs(costs, tasks)
  claim bounds_every_job(chances_of(result), tasks, level, span)

  idle = Distribution.certain(0)
  jobs = job_bounds(idle, 0, span, tasks, costs, level, limit, proof_only(backlog(tasks, 0)))
  proof idle_start_bounds_all(chances_of(jobs), span, tasks, level)
  jobs
}

// Returns the highest bound of the task's jobs in from..until, if earlier work keeps the processor
// busy as given. It's merged if any of theirs is.
pub fn highest_bound(
  busy_until: Distribution,
  from: Time,
  until: Time,
  tasks: [Task],
  costs: [Distribution],
  level: Size,
  limit: PointLimit,
) -> Bound {
  proved require from <= until and level < tasks.size and covers_costs(costs, tasks)

  spec start = outcomes_of(busy_until.points)
  claim bounds_jobs_from(result.chance.weight, start, from, until, tasks, level)

  proof covers_itself(busy_until)
  jobs = job_bounds(busy_until, from, until, tasks, costs, level, limit, proof_only(start))
  weight = jobs.map(job => job.chance.weight).max() else panic("the task has a job in this time")
  proof highest_bounds_all(chances_of(jobs), weight, start, from, until, tasks, level)
  Bound { chance: Chance { weight }, is_merged: jobs.any(job => job.is_merged) }
}

// Returns a bound for each of the task's jobs in from..until, if earlier work keeps the processor
// busy as given.
fn job_bounds(
  busy_until: Distribution,
  from: Time,
  until: Time,
  tasks: [Task],
  costs: [Distribution],
  level: Size,
  limit: PointLimit,
  start: ProofOnly<List<Outcome>>,
) -> List<Bound> {
  proved require from <= until and covers_costs(costs, tasks) and covers(busy_until.points, start)
  claim bounds_each_job(chances_of(result), start, from, until, tasks, level)

  (task, rivals) = (tasks[level], tasks[..level + 1])
  var jobs = List<Bound>(), queue = Queue { busy_until }, now = from
  var judge = Judge(tasks, costs, level, limit)
  for job in Int(releases_before(task, from))..Int(releases_before(task, until)) {
    // The backlog is no earlier than the exact one.
    invariant covers(queue.busy_until.points, after_interval(start, :queues, from, now, rivals))

    // Each job so far has its bound.
    invariant from <= now <= until and first_job_from(task, now) == job
    invariant bounds_each_job(chances_of(jobs), start, from, now, tasks, level)
    invariant judge.is_for(tasks, level)

    release: Time = task.release_of(job)
    spec earlier = after_interval(start, :queues, from, now, rivals)
    queue.add_interval(now, release + 1, rivals, costs, limit, proof_only(earlier))
    proof intervals_join(start, from, now, release + 1, rivals)
    now = release + 1
    spec unpreempted = after_interval(start, :queues, from, now, rivals)
    jobs.push(judge.bound(queue, release, proof_only(unpreempted)))
  }

  jobs
}

// Says whether a histogram of this task, or of one above it, has been merged.
pub fn has_merged_cost(costs: [Distribution], level: Size) -> Bool {
  costs[..level + 1].any(cost => cost.is_merged)
}

// When the work that's been released will be finished, and how much of that distribution's tail
// may be the residue of rounding.
pub data Queue { busy_until: Distribution, residue: Size = 0 }

// The latest time that isn't just residue.
pub fn Queue.reach(self) -> Time { @busy_until.start_of_tail(@residue) }

// Keeps one point for the times up to `now`, one for the residue, and no more than `limit` in all.
pub fn Queue.compact(edit self, now: Time, limit: PointLimit) {
  claim every t: i128 {
    tail(@busy_until.points, t)
      >= if t < now { whole } else { tail((old self).busy_until.points, t) }
  }

  @busy_until = @busy_until.not_before(now).gathered_after(max(@reach(), now)).merged(limit)
}

// Adds the jobs that are released at `now`.
fn Queue.add_jobs(
  edit self,
  now: Time,
  rivals: [Task],
  costs: [Distribution],
  limit: PointLimit,
  exact: ProofOnly<List<Outcome>>,
) {
  proved require covers_costs(costs, rivals) and covers(@busy_until.points, exact)
  claim covers(@busy_until.points, after_instant(exact, :queues, now, rivals))

  for i, rival in rivals {
    if rival.is_released_at(now) {
      @residue += residue_per_release
      spec before = @busy_until
      @compact(now, limit)
      spec ready = @busy_until
      @busy_until = @busy_until.delayed(now, costs[i], limit)
      proof job_is_covered(
        before.points,
        ready.points,
        @busy_until.points,
        after_instant(exact, :queues, now, rivals[..i]),
        :queues,
        now,
        costs[i],
        rival.histogram,
      )
    }
  }
}

// Adds the jobs that are released in from..until.
pub fn Queue.add_interval(
  edit self,
  from: Time,
  until: Time,
  rivals: [Task],
  costs: [Distribution],
  limit: PointLimit,
  exact: ProofOnly<List<Outcome>>,
) {
  proved require from <= until and covers_costs(costs, rivals) and covers(@busy_until.points, exact)
  claim covers(@busy_until.points, after_interval(exact, :queues, from, until, rivals))

  var now = from
  while now < until {
    invariant from <= now <= until

    @add_jobs(
      now,
      rivals,
      costs,
      limit,
      proof_only(after_interval(exact, :queues, from, now, rivals)),
    )
    next = next_release(rivals, now, until)
    proof quiet_interval(exact, :queues, from, now + 1, next, rivals)
    now = next
  }
}

// Bounds one task's jobs, and keeps what's the same for them all.
type Judge {
  above: [Task],
  costs: [Distribution],
  deadline: Length,
  limit: PointLimit,
  least_times: List<Time>,
  worst_times: List<Time>,
  has_merged_cost: Bool,
  early_stop: EarlyStop,
}
  claim covers_costs(@costs, @above) and are_worst(@worst_times, @above)
  claim if @early_stop is :given(headroom) { headroom.is_for(@above) }

// Whether a job can be given its bound before it has been followed to its end. Planning that is
// slow, so it waits for the first job that could use it.
type EarlyStop = unplanned | ruled_out | given(Headroom)

// Stopping early also adds a unit of weight to what may be an exact figure. So it's only tried for
// a deadline that's many releases away, and a job that outlasts the first few.
const distant_releases = 200
const first_releases = 8

fn Judge.new(tasks: [Task], costs: [Distribution], level: Size, limit: PointLimit) -> Judge {
  proved require covers_costs(costs, tasks)
  claim result.is_for(tasks, level)

  (above, deadline) = (tasks[..level], tasks[level].deadline)
  is_distant = above.sum(task => deadline / task.period) >= distant_releases
  worst_times = costs[..level].map(cost => cost.latest())
  proof latest_is_worst(tasks, costs, level, worst_times)
  Judge {
    above,
    costs,
    deadline,
    limit,
    least_times: costs[..level].map(cost => cost.earliest()),
    worst_times,
    has_merged_cost: has_merged_cost(costs, level),
    early_stop: if is_distant { :unplanned } else { :ruled_out },
  }
}

spec fn Judge.is_for(self, tasks: [Task], level: Int) -> Bool {
  0 <= level < tasks.size and @above == tasks[..level] and @deadline == tasks[level].deadline
}

// The job is the last in the queue, so that says when it finishes if nothing preempts it.
fn Judge.bound(
  edit self,
  queue: Queue,
  release: Time,
  unpreempted: ProofOnly<List<Outcome>>,
) -> Bound {
  proved require covers(queue.busy_until.points, unpreempted)

  spec due = release + old @deadline
  claim is_bound(
    result.chance.weight,
    after_interval(unpreempted, :preempts, release + 1, due, @above),
    due,
  )
  claim @above == old @above and @deadline == old @deadline

  var job = Job.new(queue, release, release + @deadline, @above, unpreempted)
  chance = @bound_by_extremes(job) else @follow(edit job)

  // A merged cost can matter to the extremes without ever being added.
  Bound { chance, is_merged: job.finish.is_merged or @has_merged_cost }
}

// The worst or the least times may settle a job, however many preemptions it has to come.
fn Judge.bound_by_extremes(self, job: Job) -> Chance? {
  proved require job.is_covered(@above)
  claim if result is some(chance) { job.has_bound(chance.weight, @above) }

  if finish_by(job.due, job.finish.latest(), job.now, @above, @worst_times) is some(end) {
    proof worst_case_on_time(job, end, @above, @worst_times)
    return Chance { weight: 0 }
  }

  if finish_by(job.due, job.finish.earliest(), job.now, @above, @least_times) is none {
    proof stopping_early(job, @above)
    return job.chance_unfinished()
  }

  none
}

// Follows a job through its preemptions, until it's decided or can be stopped early.
fn Judge.follow(edit self, edit job: Job) -> Chance {
  proved require job.is_covered(@above)
  claim (old job).has_bound(result.weight, @above)
  claim @above == old @above and @deadline == old @deadline

  while job.is_undecided() {
    invariant job.is_covered(@above) and job.is_same_as(old job)

    if job.preemptions >= first_releases and @bound_early(job) is some(chance) { return chance }
    job.preempt(@above, @costs, @limit)
  }

  proof stopping_early(job, @above)
  job.chance_unfinished()
}

fn Judge.bound_early(edit self, job: Job) -> Chance? {
  proved require job.is_covered(@above) and job.is_undecided()
  claim if result is some(chance) { job.has_bound(chance.weight, @above) }
  claim @above == old @above and @deadline == old @deadline

  if @early_stop is :unplanned {
    @early_stop = match Headroom.under(@above, @deadline) {
      some(headroom) => :given(headroom)
      none => :ruled_out
    }
  }

  :given(headroom) = @early_stop else return none
  chance = try job.bound_given(headroom, @above)
  proof stopping_with_headroom(
    job,
    headroom,
    headroom.latest_safe(@above, job.now, job.due),
    @above,
  )
  chance
}

// A job that has been followed up to `now`. It finishes as `finish` says, but for the preemptions
// from then on, and `residue` of that distribution's tail may come from rounding.
data Job {
  release: Time,
  due: Time,
  now: Time,
  finish: Distribution,
  residue: Size,
  preemptions: Size = 0,
  unpreempted: ProofOnly<List<Outcome>>,
}

// Says that the finish is no earlier than the exact one, given the preemptions so far.
spec fn Job.is_covered(self, above: [Task]) -> Bool {
  @release < @now <= @due and covers(@finish.points, @outcomes_at(@now, above))
}

// Says that weight / whole is at least the job's exact chance of being late.
spec fn Job.has_bound(self, weight: Int, above: [Task]) -> Bool {
  is_bound(weight, @outcomes_at(@due, above), @due)
}

spec fn Job.outcomes_at(self, time: Int, above: [Task]) -> [Outcome] {
  after_interval(@unpreempted, :preempts, @release + 1, time, above)
}

spec fn Job.is_same_as(self, other: Job) -> Bool {
  @release == other.release and @due == other.due and @unpreempted == other.unpreempted
}

fn Job.new(
  queue: Queue,
  release: Time,
  due: Time,
  above: [Task],
  unpreempted: ProofOnly<List<Outcome>>,
) -> Job {
  proved require release < due and covers(queue.busy_until.points, unpreempted)
  claim result.is_covered(above)

  now = next_release(above, release, due)
  proof quiet_interval(unpreempted, :preempts, release + 1, release + 1, now, above)
  Job { release, due, now, finish: queue.busy_until, residue: queue.residue, unpreempted }
}

// Only the outcomes that are neither finished nor late can still lower the answer.
fn Job.is_undecided(self) -> Bool { @finish.weight_between(@now, @due) > @residue }

fn Job.chance_unfinished(self) -> Chance { @finish.chance_after(@now) }

// Adds the jobs that the tasks above release now, and moves on to their next release.
fn Job.preempt(edit self, above: [Task], costs: [Distribution], limit: PointLimit) {
  proved require covers_costs(costs, above) and @is_covered(above) and @now < @due
  claim @is_covered(above) and @is_same_as(old self)

  spec start = @outcomes_at(@now, above)
  for i, rival in above {
    if rival.is_released_at(@now) {
      @preemptions += 1
      @residue += residue_per_release

      // Finished and late outcomes get a point each, which leaves the rest for undecided ones.
      ready = @finish.not_before(@now).gathered_after(@due).merged(limit)
      spec before = @finish
      @finish = ready.delayed(@now + 1, costs[i], limit)
      proof job_is_covered(
        before.points,
        ready.points,
        @finish.points,
        after_instant(start, :preempts, @now, above[..i]),
        :preempts,
        @now,
        costs[i],
        rival.histogram,
      )
    }
  }

  next = next_release(above, @now, @due)
  proof quiet_interval(@unpreempted, :preempts, @release + 1, @now + 1, next, above)
  @now = next
}

// Stopping early may add no more than this to what following the job to its end would give.
const max_excess = whole / 1_000_000_000_000

// Bounds an undecided job, if its outcomes are nearly all either late or have the headroom to be
// on time. The rest count as late, and the risk to those with headroom is one unit of weight.
fn Job.bound_given(self, headroom: Headroom, above: [Task]) -> Chance? {
  proved require @is_undecided()
  claim if result is some(chance) {
    headroom.latest_safe(above, @now, @due) != @now
      and chance.weight == tail(@finish.points, headroom.latest_safe(above, @now, @due)) + 1
  }

  safe = headroom.latest_safe(above, @now, @due)
  doubtful = @finish.weight_between(safe, @due)
  if doubtful > @residue { return none }

  // A long span's residue can be too much to add. But if all else finishes by `safe`, following the
  // job would stop there, and count it as late too.
  if doubtful >= max_excess
      and @finish.weight_between(headroom.latest_safe(above, @now, safe), @due) > @residue {
    return none
  }

  Chance { weight: @finish.chance_after(safe).weight + 1 }
}

// Returns the first time after `now` at which a task releases a job, or `end` if that's sooner.
fn next_release(tasks: [Task], now: Time, end: Time) -> Time {
  claim min(now + 1, end) <= result <= end
  claim every time in now + 1..result {
    every task in tasks { not releases_at(task, time) }
  }

  var next = end
  for task in tasks { next = min(next, task.release_after(now)) }
  next
}
