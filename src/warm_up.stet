// Bounds how much the distant past can add to a job's chance of being late.
//
// A line that started idle some cycles ago differs from one that has run for ever only if the
// processor has been busy ever since. If the mean load is under 100%, a decay makes that chance
// shrink exponentially with the cycles. What its shares leave spare adds up, cycle after cycle, to
// an ever larger amount that old work would have to be late by.

part proofs/warm_up

import ./analysis { bounds_job, bounds_jobs_from }
import ./chance { Chance, whole }
import ./cycle { have_started, is_cycle }
import ./decay {
  Decay, Gap, allowed_is_in_step, are_possible, backlog_is_light, backlog_is_possible,
  close_is_bounded, grains, interval_stays_near, is_near, is_near_at, late_ways, light_is_near,
  near_weakens, proposed_decays,
}
import ./exact {
  Outcome, after_interval, all_ways, backlog, bounds_for_ever, bounds_lateness, ways_after,
}
import ./growth { shrunk_certainty, stays_under, steps_per_fold }
import ./units { Length, Unit, max_time }
import ./workload { Task }

// After this many cycles from an idle start, all that came before adds at most `remainder` to the
// chance that a job is late.
pub type WarmUp {
  pub readonly cycles: Size,
  pub readonly remainder: Chance,
  decay: ProofOnly<Decay>,
}

// Says that this is a sound plan for the tasks.
pub spec fn WarmUp.is_for(self, tasks: [Task], cycle: Int) -> Bool {
  spare = grains - @decay.shares.sum()
  steps = (exact_head_start(@decay, tasks) + spare * cycle * @cycles).floor_div(@decay.step)
  @decay.shares.size == tasks.size
    and spare >= 0
    and @decay.allows(tasks)
    and (@remainder.weight == whole or stays_under(whole, @remainder.weight, -steps))
}

// This many steps take a certainty to just under 1e-13.
const enough_steps = 30 * steps_per_fold

// Plans the fewest cycles that leave the last task a remainder under 1e-13, or else `max_cycles`.
// Returns none if the mean load is too near 100% for any shares to fit.
pub fn WarmUp.planned(tasks: [Task], unit: Unit, cycle: Length, max_cycles: Size) -> WarmUp? {
  claim if result is some(plan) { plan.is_for(tasks, cycle) and plan.remainder.weight > 0 }

  decays = proposed_decays(tasks, octaves_for(unit))
  needed = decays.filter_map(decay => cycles_needed(decay, tasks, cycle, max_cycles)).min()
  cycles = needed else max_cycles
  best = try decays.max_by(decay => steps_after(decay, cycles, tasks, cycle))
  if not best.holds_for(tasks) { panic("the shares were proposed with a margin") }
  WarmUp {
    cycles,
    remainder: shrunk_certainty(steps_after(best, cycles, tasks, cycle)),
    decay: proof_only(best),
  }
}

// The longer the running times, the slower a decay has to be for their shares to fit. So the
// slowest that's tried has far less than one fold in the longest time that there can be.
fn octaves_for(unit: Unit) -> Int {
  to_a_tick = 5                        // from the fastest decay's 32 folds in a tick to one
  to_a_unit = (unit - 1).bit_width()   // from a tick to the user's unit
  to_the_limit = max_time.bit_width()  // from that unit to 1e18 of them
  margin = 7                           // and then to under a hundredth of a fold
  to_a_tick + to_a_unit + to_the_limit + margin
}

// How late old work would have to be to make a job late, in grains, with no cycles in between. The
// job has what the tasks above leave until its deadline, less one more job of each task.
fn head_start(decay: Decay, tasks: [Task]) -> i128 {
  require decay.shares.size == tasks.size
  claim result == exact_head_start(decay, tasks)

  level = tasks.size - 1
  i128(decay.spare() + decay.shares[level]) * tasks[level].deadline
    - decay.allowance_for_one_job_each(tasks)
}

fn steps_after(decay: Decay, cycles: Size, tasks: [Task], cycle: Length) -> i128 {
  (head_start(decay, tasks) + i128(decay.spare()) * cycle * cycles).floor_div(decay.step)
}

fn cycles_needed(decay: Decay, tasks: [Task], cycle: Length, max_cycles: Size) -> Size? {
  missing = max(enough_steps * decay.step - head_start(decay, tasks), 0)
  gain = i128(decay.spare()) * cycle
  needed = (missing + gain - 1) / gain
  if needed > max_cycles { none } else { Size(needed) }
}
