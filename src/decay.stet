// Chernoff's bound on how late some tasks' work can run, which src/warm_up.stet and
// src/headroom.stet both build on.
//
// Each task is allowed a share of the processor that's somewhat above its mean. A job may overrun
// its allowance, but so seldom that the chance of all the work running late by any amount falls off
// at a fixed rate. That's a decay. What its shares leave spare adds up as time goes on.

part proofs/comparison, proofs/decay

import big { Integer }
import ./chance { whole }
import ./exact {
  Arrival, Outcome, after_instant, after_interval, after_job, all_ways, backlog, instant_has_ways,
  interval_has_ways, interval_keeps_ways_positive, job_by_bins, job_ways, releases_at, ways_after,
  ways_past,
}
import ./growth {
  growth_adds, growth_chains, growth_is_enough, growth_scales, growth_weakens, grown, no_growth,
  one, plainly_under, rounded_growth, stays_under, steps_per_fold,
}
import ./histogram { Bin, Histogram }
import ./workload { Task }

// Time is measured here in grains, of which a tick has this many.
pub const grains = 1 << 40

// The grains of each tick that a task is allowed.
type Share = Int where 0 <= it <= grains

// A chance shrinks by one step for each `step` grains of lateness. Each task has a share.
pub data Decay { step: i128, shares: List<Share> } where step > 0

// The grains that a job of each task is allowed, added up.
pub fn Decay.allowance_for_one_job_each(self, tasks: [Task]) -> i128 {
  require @shares.size == tasks.size
  claim result == @one_job_each(tasks)

  var total = i128(0)
  for i, task in tasks { total += i128(@shares[i]) * task.period }

  total
}

// The grains of each tick that no task is allowed.
pub fn Decay.spare(self) -> Int { grains - @shares.sum() }

// This check is exact, so no bound depends on the floats that proposed the shares.
pub fn Decay.holds_for(self, tasks: [Task]) -> Bool {
  claim if result {
    @shares.size == tasks.size and @shares.sum() <= grains and @allows(tasks)
  }

  if @shares.size != tasks.size or @spare() <= 0 { return false }
  for i, task in tasks {
    if not is_enough(@shares[i], task, @step) { return false }
  }

  true
}

// Says whether a job, on average, doesn't multiply a chance that grows with its overrun.
fn is_enough(share: Share, task: Task, step: i128) -> Bool {
  require step > 0
  claim result == is_enough_for(share * task.period, task.histogram, step)

  var total = Integer.from_int(0)
  for at, bin in task.histogram.bins {
    invariant total.value() == total_growth(task.histogram.bins[..at], share * task.period, step)

    unused = i128(share) * task.period - bin.time * grains
    total = total.add(grown(-unused.floor_div(step)).mul_int(bin.count))
  }

  total.compare(Integer.from_i128(one).mul_int(task.histogram.total)) <= 0
}

// A faster decay needs larger shares, so the best is a compromise. This tries eight to an octave,
// from 32 folds in a tick down.
pub fn proposed_decays(tasks: [Task], octaves: Int) -> List<Decay> {
  var decays = List<Decay>()
  for octave in 0..octaves {
    for eighths in 8..16 {
      step = i128(eighths) << octave
      shares = tasks.filter_map(task => proposed_share(task, step))
      if shares.size == tasks.size and shares.sum() < grains { decays.push(Decay { step, shares }) }
    }
  }

  decays
}

// Returns about the least share that's enough, or none if that's more than the whole processor.
fn proposed_share(task: Task, step: i128) -> Share? {
  step_size = 1.0 / F64(steps_per_fold)
  folds_per_step = step_size - step_size * step_size / 2.0
  rate = folds_per_step * F64(grains) / F64(step)

  // Measuring from the worst time keeps the exponentials from overflowing.
  worst = task.histogram.worst()
  var mean = 0.0
  for bin in task.histogram.bins {
    mean += F64(bin.count) * (rate * F64(bin.time - worst)).exp()
  }

  mean /= F64(task.histogram.total)

  // The check rounds each overrun up to a step. The other margins are for the floats' own errors.
  allowance = F64(worst) + (mean.ln() + 2.0 * folds_per_step) / rate
  (allowance / F64(task.period) * F64(grains) + 1.0).ceil().to_int(0, grains)
}
