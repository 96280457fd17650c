// Follows the backlog through a cycle with far fewer merges than the cycle has jobs.
//
// Each merge moves the backlog a little later. Over hundreds of jobs that can outweigh a cycle's
// spare time, and then the backlog never settles. But the outcomes that keep the processor busy to
// the end of a stretch of time just gain all of its work, which can be added up once and then added
// in one convolution. Only the others, which span little time, are followed job by job.
import ./analysis { Queue, outcomes_of, residue_per_release }
import ./distribution { Distribution }
import ./histogram { Time }
import ./merge_plan { PointLimit }
import ./workload { Length, Task }

// `work` is the total cost of the jobs that are released in from..until, if that's worth knowing.
pub type Stretch { from: Time, until: Time, work: Queue? }

// A cycle with fewer jobs is followed job by job, which takes about as few merges.
const min_jobs = 25

// Divides a cycle into about as many stretches as each has jobs.
pub fn stretches_of(
  start: Time,
  cycle: Length,
  rivals: [Task],
  costs: [Distribution],
  limit: PointLimit,
) -> List<Stretch> {
  end: Time = start + cycle
  jobs = rivals.sum(rival => cycle / rival.period)
  if jobs < min_jobs { return [Stretch { from: start, until: end, work: none }] }

  length = cycle.ceil_div(jobs.isqrt())
  var stretches = List<Stretch>(), from = start
  while from < end {
    until: Time = min(from + length, end)
    stretches.push(Stretch { from, until, work: work_of(from, until, rivals, costs, limit) })
    from = until
  }

  stretches
}

// A processor that's busy until the end is kept busy after it by just that work.
fn work_of(
  from: Time,
  until: Time,
  rivals: [Task],
  costs: [Distribution],
  limit: PointLimit,
) -> Queue {
  var queue = Queue { busy_until: Distribution.certain(until) }
  queue.add_interval(
    from,
    until,
    rivals,
    costs,
    limit,
    proof_only(outcomes_of(queue.busy_until.points)),
  )
  Queue { ..queue, busy_until: queue.busy_until.earlier_by(until) }
}

// Adds the stretch's jobs to the queue.
pub fn Stretch.add_to(
  self,
  edit queue: Queue,
  rivals: [Task],
  costs: [Distribution],
  limit: PointLimit,
) {
  if @work is some(work) and queue.reach() > @until {
    @add_at_once(edit queue, work, rivals, costs, limit)
  } else {
    queue.add_interval(
      @from,
      @until,
      rivals,
      costs,
      limit,
      proof_only(outcomes_of(queue.busy_until.points)),
    )
  }
}

fn Stretch.add_at_once(
  self,
  edit queue: Queue,
  work: Queue,
  rivals: [Task],
  costs: [Distribution],
  limit: PointLimit,
) {
  before = queue.busy_until
  fewer = points_for(@until - @from + work.reach(), queue.reach() - @from, limit)
  var early = Queue { busy_until: Distribution.certain(0) }
  if before.earliest() <= @until {
    early.busy_until = before.given_at_most(@until)
    early.add_interval(
      @from,
      @until,
      rivals,
      costs,
      fewer,
      proof_only(outcomes_of(before.points[..before.count_at_most(@until)])),
    )
  }

  queue.busy_until =
    before.recombined(@until, work.busy_until.merged(fewer), early.busy_until, limit)
  queue.residue += work.residue + residue_per_release
  queue.compact(@until, limit)
}

// How many points make a merge over a short range do no more harm than one over the full range.
fn points_for(short: Int, full: Int, limit: PointLimit) -> PointLimit {
  wanted = F64(limit) * (F64(short) / F64(full)).sqrt()
  wanted.ceil().to_int_clamped(limit.ceil_div(8), limit)
}
