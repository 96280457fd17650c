// Follows the backlog through a cycle with far fewer merges than the cycle has jobs.
//
// Each merge moves the backlog a little later. Over hundreds of jobs that can outweigh a cycle's
// spare time, and then the backlog never settles. But the outcomes that keep the processor busy to
// the end of a stretch of time just gain all of its work, which can be added up once and then added
// in one convolution. Only the others, which span little time, are followed job by job.

part proofs/stretch

import ./analysis {
  Queue, covers, covers_any_time, covers_costs, later_points_cover, outcomes_of,
  residue_per_release,
}
import ./chance { whole }
import ./convolution { pairs_after }
import ./distribution { Distribution, Point, tail, total }
import ./exact {
  Outcome, after_instant, after_interval, after_job, all_ways, branches, interval_has_ways,
  interval_keeps_ways_positive, is_bound, job_ways, ways_after,
}
import ./histogram { Bin }
import ./merge_plan { PointLimit }
import ./units { Length, Time }
import ./workload { Task }

// `work` is the total cost of the jobs that are released in from..until, if that's worth knowing.
pub type Stretch { pub readonly from: Time, pub readonly until: Time, work: Queue? }
  claim @from <= @until

pub spec fn Stretch.is_for(self, rivals: [Task]) -> Bool {
  work = @work else return true
  bounds_work(work.busy_until.points, @from, @until, rivals)
}

// Says that the stretches follow one another from `start` to `end`.
pub spec fn are_stretches(stretches: [Stretch], start: Int, end: Int, rivals: [Task]) -> Bool {
  end_of(stretches, start) == end and every i, stretch in stretches {
    stretch.from == end_of(stretches[..i], start) and stretch.is_for(rivals)
  }
}

pub spec fn end_of(stretches: [Stretch], start: Int) -> Int { stretches.last()?.until else start }

// A cycle with fewer jobs is followed job by job, which takes about as few merges.
const min_jobs = 25

// Divides a cycle into about as many stretches as each has jobs.
pub fn stretches_of(
  start: Time,
  cycle: Length,
  rivals: [Task],
  costs: [Distribution],
  limit: PointLimit,
) -> List<Stretch> {
  proved require covers_costs(costs, rivals)
  claim are_stretches(result, start, start + cycle, rivals)

  end: Time = start + cycle
  jobs = rivals.sum(rival => Int(cycle / rival.period))
  if jobs < min_jobs { return [Stretch { from: start, until: end, work: none }] }

  count = jobs.isqrt()
  length: Length = (cycle + count - 1) / count
  var stretches = List<Stretch>(), from = start
  while from < end {
    until: Time = min(from + length, end)
    stretches.push(Stretch { from, until, work: work_of(from, until, rivals, costs, limit) })
    from = until
  }

  stretches
}

// A processor that's busy until the end is kept busy after it by just that work.
fn work_of(
  from: Time,
  until: Time,
  rivals: [Task],
  costs: [Distribution],
  limit: PointLimit,
) -> Queue {
  proved require from <= until and covers_costs(costs, rivals)
  claim bounds_work(result.busy_until.points, from, until, rivals)

  var queue = Queue { busy_until: Distribution.certain(until) }
  queue.add_interval(
    from,
    until,
    rivals,
    costs,
    limit,
    proof_only([Outcome { finish: until, ways: 1 }]),
  )
  work = queue.busy_until.earlier_by(until)
  proof work_is_bounded(queue.busy_until, work.points, from, until, rivals)
  Queue { busy_until: work, residue: queue.residue }
}

// Adds the stretch's jobs to the queue.
pub fn Stretch.add_to(
  self,
  edit queue: Queue,
  rivals: [Task],
  costs: [Distribution],
  limit: PointLimit,
) {
  proved require covers_costs(costs, rivals) and @is_for(rivals)

  spec start = outcomes_of((old queue).busy_until.points)
  claim covers(queue.busy_until.points, after_interval(start, :queues, @from, @until, rivals))

  if @work is some(work) and queue.reach() > @until {
    @add_at_once(edit queue, work, rivals, costs, limit)
  } else {
    queue.add_interval(@from, @until, rivals, costs, limit, proof_only(start))
  }
}

fn Stretch.add_at_once(
  self,
  edit queue: Queue,
  work: Queue,
  rivals: [Task],
  costs: [Distribution],
  limit: PointLimit,
) {
  proved require covers_costs(costs, rivals)
  proved require bounds_work(work.busy_until.points, @from, @until, rivals)

  spec outcomes = after_points((old queue).busy_until.points, @from, @until, rivals)
  claim covers(queue.busy_until.points, outcomes)

  fewer = points_for(@until - @from + work.reach(), queue.reach() - @from, limit)
  spec before = queue.busy_until
  early = @after_early_times(queue.busy_until, rivals, costs, fewer)
  cost = work.busy_until.merged(fewer)
  queue.busy_until = queue.busy_until.recombined(@until, cost, early, limit)
  proof later_work_is_bounded(work.busy_until.points, cost.points, @from, @until, rivals)
  proof parts_cover(
    before,
    before.count_at_most(@until),
    early.points,
    cost,
    queue.busy_until.points,
    @from,
    @until,
    rivals,
  )

  spec recombined = queue.busy_until
  queue.residue += work.residue + residue_per_release
  queue.compact(@until, limit)
  proof later_points_cover(recombined.points, queue.busy_until.points, outcomes)
}

// Follows just the outcomes in which the earlier work is finished by the end of the stretch.
fn Stretch.after_early_times(
  self,
  busy_until: Distribution,
  rivals: [Task],
  costs: [Distribution],
  limit: PointLimit,
) -> Distribution {
  proved require covers_costs(costs, rivals)

  spec given = busy_until.points[..busy_until.count_at_most(@until)]
  claim covers(result.points, after_points(given, @from, @until, rivals))

  proof no_points(@from, @until, rivals)
  if busy_until.earliest() > @until { return Distribution.certain(0) }
  var queue = Queue { busy_until: busy_until.given_at_most(@until) }
  queue.add_interval(@from, @until, rivals, costs, limit, proof_only(outcomes_of(given)))
  queue.busy_until
}

// How many points make a merge over a short range do no more harm than one over the full range.
fn points_for(short: i128, full: i128, limit: PointLimit) -> PointLimit {
  wanted = F64(limit) * (F64(short) / F64(full)).sqrt()
  wanted.ceil().to_int_clamped(limit.ceil_div(8), limit)
}
