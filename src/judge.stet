// Bounds one job, given when it would finish if nothing preempted it.
//
// The worst or the least running times may settle that at once. Otherwise the job is followed, and
// each release above it adds its cost to the outcomes in which the job is still unfinished. That
// goes on until nearly all of them have finished, are late or have the headroom to be on time.
part of analysis

// Bounds one task's jobs, and keeps what's the same for them all.
type Judge {
  above: [Task],
  costs: [Distribution],
  deadline: Length,
  limit: PointLimit,
  least_times: List<Time>,
  worst_times: List<Time>,
  has_merged_cost: Bool,
  early_stop: EarlyStop,
}
  claim covers_costs(@costs, @above) and are_worst(@worst_times, @above)
  claim if @early_stop is :given(headroom) { headroom.is_for(@above) }

// Whether a job can be given its bound before it has been followed to its end. Planning that is
// slow, so it waits for the first job that could use it.
type EarlyStop = unplanned | ruled_out | given(Headroom)

// Stopping early also adds a unit of weight to what may be an exact figure. So it's only tried for
// a deadline that's many releases away, and a job that outlasts the first few.
const distant_releases = 200
const first_releases = 8

fn Judge.new(tasks: [Task], costs: [Distribution], level: Size, limit: PointLimit) -> Judge {
  proved require covers_costs(costs, tasks)
  claim result.is_for(tasks, level)

  (above, deadline) = (tasks[..level], tasks[level].deadline)
  is_distant = above.sum(task => deadline / task.period) >= distant_releases
  worst_times = costs[..level].map(cost => cost.latest())
  proof latest_is_worst(tasks, costs, level, worst_times)
  Judge {
    above,
    costs,
    deadline,
    limit,
    least_times: costs[..level].map(cost => cost.earliest()),
    worst_times,
    has_merged_cost: has_merged_cost(costs, level),
    early_stop: if is_distant { :unplanned } else { :ruled_out },
  }
}

spec fn Judge.is_for(self, tasks: [Task], level: Int) -> Bool {
  0 <= level < tasks.size and @above == tasks[..level] and @deadline == tasks[level].deadline
}

// The job is the last in the queue, so that says when it finishes if nothing preempts it.
fn Judge.bound(
  edit self,
  queue: Queue,
  release: Time,
  unpreempted: ProofOnly<List<Outcome>>,
) -> Bound {
  proved require covers(queue.busy_until.points, unpreempted)

  spec due = release + old @deadline
  claim is_bound(
    result.chance.weight,
    after_interval(unpreempted, :preempts, release + 1, due, @above),
    due,
  )
  claim @above == old @above and @deadline == old @deadline

  var job = Job.new(queue, release, release + @deadline, @above, unpreempted)
  chance = @bound_by_extremes(job) else @follow(edit job)

  // A merged cost can matter to the extremes without ever being added.
  Bound { chance, is_merged: job.finish.is_merged or @has_merged_cost }
}

// The worst or the least times may settle a job, however many preemptions it has to come.
fn Judge.bound_by_extremes(self, job: Job) -> Chance? {
  proved require job.is_covered(@above)
  claim if result is some(chance) { job.has_bound(chance.weight, @above) }

  if finish_by(job.due, job.finish.latest(), job.now, @above, @worst_times) is some(end) {
    proof worst_case_on_time(job, end, @above, @worst_times)
    return Chance { weight: 0 }
  }

  if finish_by(job.due, job.finish.earliest(), job.now, @above, @least_times) is none {
    proof stopping_early(job, @above)
    return job.chance_unfinished()
  }

  none
}

// Follows a job through its preemptions, until it's decided or can be stopped early.
fn Judge.follow(edit self, edit job: Job) -> Chance {
  proved require job.is_covered(@above)
  claim (old job).has_bound(result.weight, @above)
  claim @above == old @above and @deadline == old @deadline

  while job.is_undecided() {
    // The finish is no earlier than the exact one, given the preemptions so far.
    invariant job.is_covered(@above) and job.is_same_as(old job)

    if job.preemptions >= first_releases and @bound_early(job) is some(chance) { return chance }
    job.preempt(@above, @costs, @limit)
  }

  proof stopping_early(job, @above)
  job.chance_unfinished()
}

fn Judge.bound_early(edit self, job: Job) -> Chance? {
  proved require job.is_covered(@above) and job.is_undecided()
  claim if result is some(chance) { job.has_bound(chance.weight, @above) }
  claim @above == old @above and @deadline == old @deadline

  if @early_stop is :unplanned {
    @early_stop = match Headroom.under(@above, @deadline) {
      some(headroom) => :given(headroom)
      none => :ruled_out
    }
  }

  :given(headroom) = @early_stop else return none
  chance = try job.bound_given(headroom, @above)
  proof stopping_with_headroom(
    job,
    headroom,
    headroom.latest_safe(@above, job.now, job.due),
    @above,
  )
  chance
}

// A job that has been followed up to `now`. It finishes as `finish` says, but for the preemptions
// from then on, and `residue` of that distribution's tail may come from rounding.
data Job {
  release: Time,
  due: Time,
  now: Time,
  finish: Distribution,
  residue: Size,
  preemptions: Size = 0,
  unpreempted: ProofOnly<List<Outcome>>,
}

// Says that the finish is no earlier than the exact one, given the preemptions so far.
spec fn Job.is_covered(self, above: [Task]) -> Bool {
  @release < @now <= @due and covers(@finish.points, @outcomes_at(@now, above))
}

// Says that weight / whole is at least the job's exact chance of being late.
spec fn Job.has_bound(self, weight: Int, above: [Task]) -> Bool {
  is_bound(weight, @outcomes_at(@due, above), @due)
}

spec fn Job.outcomes_at(self, time: Int, above: [Task]) -> [Outcome] {
  after_interval(@unpreempted, :preempts, @release + 1, time, above)
}

spec fn Job.is_same_as(self, other: Job) -> Bool {
  @release == other.release and @due == other.due and @unpreempted == other.unpreempted
}

fn Job.new(
  queue: Queue,
  release: Time,
  due: Time,
  above: [Task],
  unpreempted: ProofOnly<List<Outcome>>,
) -> Job {
  proved require release < due and covers(queue.busy_until.points, unpreempted)
  claim result.is_covered(above)

  now = next_release(above, release, due)
  proof quiet_interval(unpreempted, :preempts, release + 1, release + 1, now, above)
  Job { release, due, now, finish: queue.busy_until, residue: queue.residue, unpreempted }
}

// Only the outcomes that are neither finished nor late can still lower the answer.
fn Job.is_undecided(self) -> Bool { @finish.weight_between(@now, @due) > @residue }

fn Job.chance_unfinished(self) -> Chance { @finish.chance_after(@now) }

// Adds the jobs that the tasks above release now, and moves on to their next release.
fn Job.preempt(edit self, above: [Task], costs: [Distribution], limit: PointLimit) {
  proved require covers_costs(costs, above) and @is_covered(above) and @now < @due
  claim @is_covered(above) and @is_same_as(old self)

  spec start = @outcomes_at(@now, above)
  for i, rival in above {
    if rival.is_released_at(@now) {
      @preemptions += 1
      @residue += residue_per_release

      // Finished and late outcomes get a point each, which leaves the rest for undecided ones.
      ready = @finish.not_before(@now).gathered_after(@due).merged(limit)
      spec before = @finish
      @finish = ready.delayed(@now + 1, costs[i], limit)
      proof job_is_covered(
        before.points,
        ready.points,
        @finish.points,
        after_instant(start, :preempts, @now, above[..i]),
        :preempts,
        @now,
        costs[i],
        rival.histogram,
      )
    }
  }

  next = next_release(above, @now, @due)
  proof quiet_interval(@unpreempted, :preempts, @release + 1, @now + 1, next, above)
  @now = next
}

// Stopping early may add no more than this to what following the job to its end would give.
const max_excess = whole / 1_000_000_000_000

// Bounds an undecided job, if its outcomes are nearly all either late or have the headroom to be
// on time. The rest count as late, and the risk to those with headroom is one unit of weight.
fn Job.bound_given(self, headroom: Headroom, above: [Task]) -> Chance? {
  proved require @is_undecided()
  claim if result is some(chance) {
    headroom.latest_safe(above, @now, @due) != @now
      and chance.weight == tail(@finish.points, headroom.latest_safe(above, @now, @due)) + 1
  }

  safe = headroom.latest_safe(above, @now, @due)
  doubtful = @finish.weight_between(safe, @due)
  if doubtful > @residue { return none }

  // A long span's residue can be too much to add. But if all else finishes by `safe`, following the
  // job would stop there, and count it as late too.
  if doubtful >= max_excess
      and @finish.weight_between(headroom.latest_safe(above, @now, safe), @due) > @residue {
    return none
  }

  Chance { weight: @finish.chance_after(safe).weight + 1 }
}
