// Decides whether a task is acceptable, and whether the simulation contradicts a bound.
import ./chance { Bound, Chance, whole }
import ./forever { ForeverBound }

// The bounds are as they're printed, so a reader can check the verdict against them.
pub type Verdict {
  pub readonly bounds: List<Bound>,
  worst: Size?,  // the job that the task's row shows, and whose bound stands for the span's
  pub readonly forever: ForeverBound?,
  pub readonly is_overloaded: Bool,
  pub readonly is_acceptable: Bool,
}
  claim if @worst is some(job) { is_first_highest(@bounds, job) } else { @bounds.size == 0 }
  claim not (@is_overloaded and @is_acceptable)
  claim if @forever is some(shown) {
    every bound in @bounds { bound.chance.weight <= shown.bound.chance.weight }
  }

pub spec fn is_first_highest(bounds: [Bound], job: Int) -> Bool {
  0 <= job < bounds.size
    and (every bound in bounds { bound.chance.weight <= bounds[job].chance.weight })
    and every bound in bounds[..job] { bound.chance.weight < bounds[job].chance.weight }
}

// With a forever bound, the task is judged by that, and not by the bounds in the span.
pub fn Verdict.of(
  bounds: [Bound],
  tolerance: Chance,
  is_overloaded: Bool,
  forever: ForeverBound? = none,
) -> Verdict {
  // Every job is reported, and with no less than the chance that the analysis found.
  claim result.bounds.size == bounds.size
  claim every job in 0..bounds.size {
    result.bounds[job].chance.weight >= bounds[job].chance.weight
  }

  claim every job in 0..bounds.size { result.bounds[job].chance == bounds[job].chance.rounded_up() }

  // The same goes for the forever bound.
  claim (result.forever is none) == (forever is none)
  claim if forever is some(found) and result.forever is some(shown) {
    shown.bound.chance.weight >= found.bound.chance.weight
      and shown.has_settled == found.has_settled
  }

  claim result.is_overloaded == is_overloaded
  claim result.is_acceptable == (not is_overloaded and result.is_within(tolerance))

  // No job of an acceptable task is riskier than the user allowed.
  claim if result.is_acceptable {
    every bound in bounds { bound.chance.weight <= tolerance.weight }
  }

  rounded = bounds.map(bound => bound.rounded_up())
  worst = rounded.find_max_by(bound => bound.chance.weight)
  shown = forever.map(found => as_shown(found, worst.map(job => rounded[job])))
  var verdict = Verdict {
    bounds: rounded,
    worst,
    forever: shown,
    is_overloaded,
    is_acceptable: false,
  }

  if not is_overloaded and verdict.deciding_bound() is some(bound) {
    verdict.is_acceptable = bound.chance.weight <= tolerance.weight
  }

  verdict
}

// A forever bound is never shown as less than a bound in the span.
fn as_shown(forever: ForeverBound, worst_in_span: Bound?) -> ForeverBound {
  bound = forever.bound.rounded_up()
  if worst_in_span is some(worst) and worst.chance.weight > bound.chance.weight {
    return ForeverBound { ..forever, bound: worst }
  }

  ForeverBound { ..forever, bound }
}

// Returns the bound that's held against the tolerance, or none if the task has no bound at all.
pub fn Verdict.deciding_bound(self) -> Bound? {
  @forever?.bound else @worst.map(job => @bounds[job])
}

pub spec fn Verdict.is_within(self, tolerance: Chance) -> Bool {
  if @forever is some(shown) { return shown.bound.chance.weight <= tolerance.weight }
  @bounds.size > 0 and every bound in @bounds { bound.chance.weight <= tolerance.weight }
}

pub fn Verdict.worst_job(self) -> Size {
  claim is_first_highest(@bounds, result)

  @worst else panic("each task has a job")
}

// If all the bounds are right, this is the most often that a report can say otherwise.
const false_alarm_chance = 1e-9

// Says whether a job was late too often to put down to luck, given that `jobs` jobs are checked.
// By Chernoff's bound, luck does as much with a chance of at most exp(-runs * divergence).
pub fn contradicts(bound: Chance, late_runs: Int, runs: Int, jobs: Int) -> Bool {
  // A share that's within the bound is never an alarm, and the impossible always is.
  claim if late_runs * whole <= bound.weight * runs { not result }
  claim if bound.weight == 0 and late_runs > 0 { result }

  if i128(late_runs) * whole <= i128(bound.weight) * runs { return false }
  if bound.weight == 0 { return true }
  seen = F64(late_runs) / F64(runs)
  var divergence = seen * (seen * F64(whole) / F64(bound.weight)).ln()
  if late_runs < runs {
    divergence += (1.0 - seen) * ((1.0 - seen) * F64(whole) / F64(whole - bound.weight)).ln()
  }

  F64(runs) * divergence > (F64(jobs) / false_alarm_chance).ln()
}
