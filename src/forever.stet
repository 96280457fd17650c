// One bound for each task, on the chance of lateness of every job that it will ever release.
import parallel
import ./analysis { costs_of, task_bounds }
import ./chance { Chance, whole }
import ./cycle { full_span }
import ./load
import ./merge_plan { PointLimit }
import ./response { releases_before }
import ./workload { Length, Task, Workload }

// A bound that hasn't settled is safe, but may be more than 1e-12 above the least that would be.
pub data ForeverBound { chance: Chance, has_settled: Bool }

const max_jobs = 2_000_000

pub type LongCycle = too_much_time | too_many_jobs

pub LongCycle is Shown {
  fn text(self) -> Text {
    excess = match self {
      :too_much_time => "ends after time 1e18"
      :too_many_jobs => "has over {max_jobs.with_commas()} jobs"
    }

    "the cycle is too long for --forever: the latest offset plus two cycles {excess}"
  }
}

// Returns the latest offset plus two cycles, or fails if a span of that can't be analyzed.
pub fn usable_full_span(tasks: [Task]) -> Length {
  span = full_span(tasks) else fail LongCycle.too_much_time
  jobs = tasks.sum(task => i128(releases_before(task, span)))
  if jobs > max_jobs { fail LongCycle.too_many_jobs }
  Workload.new(copy tasks, span).span
}

// `span_bounds` has the bounds of each task's jobs in the span. The tasks' full span must be
// usable.
pub fn bounds(
  workload: Workload,
  span_bounds: [List<Chance>],
  limit: PointLimit,
) -> List<ForeverBound> {
  tasks = workload.tasks
  full = full_span(tasks) else panic("the full span is usable")
  costs = costs_of(tasks, limit)
  (overloads, fits) = (load.overloads(tasks), load.worst_case_fits(tasks))
  parallel.filled_by(tasks.size, level => {
    if overloads[level] { return settled_at(whole) }
    if not fits[level] {
      return ForeverBound { chance: Chance { weight: whole }, has_settled: false }
    }

    if workload.span >= full { return highest(span_bounds[level]) }
    highest(task_bounds(tasks, costs, level, full, limit))
  })
}

fn highest(chances: [Chance]) -> ForeverBound {
  settled_at(chances.map(chance => chance.weight).max() else panic("each task has a job"))
}

fn settled_at(weight: Int) -> ForeverBound {
  ForeverBound { chance: Chance { weight }, has_settled: true }
}
