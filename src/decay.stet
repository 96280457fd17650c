// Bounds how much the distant past, or a distant deadline, can add to a job's chance of being late.
//
// A line that started idle some cycles ago differs from one that has run for ever only if the
// processor has been busy ever since. If the mean load is under 100%, Chernoff's bound makes that
// chance shrink exponentially with the cycles.
//
// To apply it, each task is allowed a share of the processor that's somewhat above its mean. A job
// may overrun its allowance, but so seldom that the chance of all the work running late by any
// amount falls off at a fixed rate. What the shares leave spare then adds up, cycle after cycle, to
// an ever larger amount that old work would have to be late by. In the same way, what the tasks
// above a job leave spare adds up to an amount of work that it has the headroom to finish.

part proofs/decay, proofs/headroom, proofs/tracking, proofs/warm_up

import big { Integer }
import ./analysis { bounds_job, bounds_jobs_from }
import ./chance { Chance, whole }
import ./cycle { have_started, is_cycle }
import ./exact {
  Arrival, Outcome, after_instant, after_interval, after_job, all_ways, backlog, bounds_for_ever,
  bounds_lateness, instant_has_ways, interval_has_ways, interval_keeps_ways_positive, job_by_bins,
  is_bound, job_ways, releases_at, ways_after, ways_past,
}
import ./growth {
  certainty_shrinks_to_a_unit, growth_adds, growth_chains, growth_is_enough, growth_scales,
  growth_weakens, grown, no_growth, negligible_steps, one, plainly_under, rounded_growth,
  shrunk_certainty, stays_under, steps_per_fold,
}
import ./histogram { Bin, Histogram }
import ./units { Length, Time, Unit, max_time }
import ./wide
import ./workload { Task }

// Time is measured here in grains, of which a tick has this many.
const grains = 1 << 40

// The grains of each tick that a task is allowed.
type Share = Int where 0 <= it <= grains

// A chance shrinks by one step for each `step` grains of lateness. Each task has a share.
data Decay { step: i128, shares: List<Share> } where step > 0

// After this many cycles from an idle start, all that came before adds at most `remainder` to the
// chance that a job is late.
pub type WarmUp {
  pub readonly cycles: Size,
  pub readonly remainder: Chance,
  decay: ProofOnly<Decay>,
}

// This many steps take a certainty to just under 1e-13.
const enough_steps = 30 * steps_per_fold

// Plans the fewest cycles that leave the last task a remainder under 1e-13, or else `max_cycles`.
// Returns none if the mean load is too near 100% for any shares to fit.
pub fn warm_up(tasks: [Task], unit: Unit, cycle: Length, max_cycles: Size) -> WarmUp? {
  claim if result is some(plan) { plan.is_for(tasks, cycle) and plan.remainder.weight > 0 }

  decays = proposed_decays(tasks, octaves_for(unit))
  needed = decays.filter_map(decay => decay.cycles_needed(tasks, cycle, max_cycles)).min()
  cycles = needed else max_cycles
  best = try decays.max_by(decay => decay.steps_after(cycles, tasks, cycle))
  if not best.holds_for(tasks) { panic("the shares were proposed with a margin") }
  WarmUp {
    cycles,
    remainder: shrunk_certainty(best.steps_after(cycles, tasks, cycle)),
    decay: proof_only(best),
  }
}

// The longer the running times, the slower a decay has to be for their shares to fit. So the
// slowest that's tried has far less than one fold in the longest time that there can be.
fn octaves_for(unit: Unit) -> Int {
  to_a_tick = 5                        // from the fastest decay's 32 folds in a tick to one
  to_a_unit = (unit - 1).bit_width()   // from a tick to the user's unit
  to_the_limit = max_time.bit_width()  // from that unit to 1e18 of them
  margin = 7                           // and then to under a hundredth of a fold
  to_a_tick + to_a_unit + to_the_limit + margin
}

// What some tasks all but certainly leave for a job below them.
pub type Headroom { decay: Decay }

pub spec fn Headroom.is_for(self, above: [Task]) -> Bool {
  @decay.shares.size == above.size and @decay.shares.sum() <= grains and @decay.allows(above)
}

// Says that the work in now..safe fits in what the tasks above all but certainly leave by `end`.
pub spec fn Headroom.is_safe(self, above: [Task], now: Int, safe: Int, end: Int) -> Bool {
  (safe - now) * grains + @decay.one_job_each(above) + negligible_steps * @decay.step
    <= (grains - @decay.shares.sum()) * (end - now)
}

// Plans for the jobs that have this deadline, or returns none if nothing is left for them. It takes
// far longer than following a release does.
pub fn Headroom.under(above: [Task], deadline: Length) -> Headroom? {
  claim if result is some(headroom) { headroom.is_for(above) }

  // A slower decay wouldn't have the steps by the deadline.
  decays = proposed_decays(above, wide.bit_width(deadline))
  best = try decays.max_by(decay => decay.safe_work(above, deadline))
  if best.safe_work(above, deadline) <= 0 { return none }
  if not best.holds_for(above) { panic("the shares were proposed with a margin") }
  Headroom { decay: best }
}

// If a job would finish by the time that this returns, but for the releases from `now` on, they
// have a chance of under 1e-18 to take it past `end`.
pub fn Headroom.latest_safe(self, above: [Task], now: Time, end: Time) -> Time {
  require now <= end
  claim result == now or @is_safe(above, now, result, end)

  now + max(@decay.safe_work(above, end - now), 0)
}

// The ticks that the tasks leave spare in this time, less one more job of each and a margin.
fn Decay.safe_work(self, tasks: [Task], time: Time) -> i128 {
  require @shares.size == tasks.size
  claim result * grains + @one_job_each(tasks) + negligible_steps * @step <= @spare() * time

  lead = i128(@spare()) * time - @allowance_for_one_job_each(tasks) - negligible_steps * @step
  lead.floor_div(grains)
}

// The grains that a job of each task is allowed, added up.
fn Decay.allowance_for_one_job_each(self, tasks: [Task]) -> i128 {
  require @shares.size == tasks.size
  claim result == @one_job_each(tasks)

  var total = i128(0)
  for i, task in tasks {
    invariant total == @one_job_each(tasks[..i])

    total += i128(@shares[i]) * task.period
  }

  total
}

// The grains of each tick that no task is allowed.
fn Decay.spare(self) -> Int { grains - @shares.sum() }

// How late old work would have to be to make a job late, in grains, with no cycles in between. The
// job has what the tasks above leave until its deadline, less one more job of each task.
fn Decay.head_start(self, tasks: [Task]) -> i128 {
  require @shares.size == tasks.size
  claim result == @exact_head_start(tasks)

  level = tasks.size - 1
  i128(@spare() + @shares[level]) * tasks[level].deadline - @allowance_for_one_job_each(tasks)
}

fn Decay.steps_after(self, cycles: Size, tasks: [Task], cycle: Length) -> i128 {
  (@head_start(tasks) + i128(@spare()) * cycle * cycles).floor_div(@step)
}

fn Decay.cycles_needed(self, tasks: [Task], cycle: Length, max_cycles: Size) -> Size? {
  missing = max(enough_steps * @step - @head_start(tasks), 0)
  gain = i128(@spare()) * cycle
  needed = (missing + gain - 1) / gain
  if needed > max_cycles { none } else { Size(needed) }
}

// This check is exact, so no bound depends on the floats that proposed the shares.
fn Decay.holds_for(self, tasks: [Task]) -> Bool {
  claim if result {
    @shares.size == tasks.size and @shares.sum() <= grains and @allows(tasks)
  }

  if @shares.size != tasks.size or @spare() <= 0 { return false }
  for i, task in tasks {
    if not is_enough(@shares[i], task, @step) { return false }
  }

  true
}

// Says whether a job, on average, doesn't multiply a chance that grows with its overrun.
fn is_enough(share: Share, task: Task, step: i128) -> Bool {
  require step > 0
  claim result == allows(share * task.period, task.histogram, step)

  var total = Integer.from_int(0)
  for at, bin in task.histogram.bins {
    invariant total.value() == total_growth(task.histogram.bins[..at], share * task.period, step)

    unused = i128(share) * task.period - bin.time * grains
    total = total.add(grown(-unused.floor_div(step)).mul_int(bin.count))
  }

  total.compare(Integer.from_i128(one).mul_int(task.histogram.total)) <= 0
}

// A faster decay needs larger shares, so the best is a compromise. This tries eight to an octave,
// from 32 folds in a tick down.
fn proposed_decays(tasks: [Task], octaves: Int) -> List<Decay> {
  var decays = List<Decay>()
  for octave in 0..octaves {
    for eighths in 8..16 {
      step = i128(eighths) << octave
      shares = tasks.filter_map(task => proposed_share(task, step))
      if shares.size == tasks.size and shares.sum() < grains { decays.push(Decay { step, shares }) }
    }
  }

  decays
}

// Returns about the least share that's enough, or none if that's more than the whole processor.
fn proposed_share(task: Task, step: i128) -> Share? {
  step_size = 1.0 / F64(steps_per_fold)
  folds_per_step = step_size - step_size * step_size / 2.0
  rate = folds_per_step * F64(grains) / F64(step)

  // Measuring from the worst time keeps the exponentials from overflowing.
  worst = task.histogram.worst()
  var mean = 0.0
  for bin in task.histogram.bins {
    mean += F64(bin.count) * (rate * F64(bin.time - worst)).exp()
  }

  mean /= F64(task.histogram.total)

  // The check rounds each overrun up to a step. The other margins are for the floats' own errors.
  allowance = F64(worst) + (mean.ln() + 2.0 * folds_per_step) / rate
  (allowance / F64(task.period) * F64(grains) + 1.0).ceil().to_int(0, grains)
}
