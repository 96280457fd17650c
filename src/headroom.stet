// Finds how much work a job all but certainly has the time to finish before a distant deadline.
//
// That's what the shares of a decay for the tasks above it leave spare, less a margin that they
// have a negligible chance to overrun.

part proofs/headroom

import ./chance { whole }
import ./decay {
  Decay, Gap, allowed_is_in_step, are_possible, close_is_bounded, grains, is_enough_for, is_near,
  is_near_at, job_stays_near, late_ways, near_weakens, proposed_decays, turns_rise,
}
import ./exact {
  Outcome, after_instant, after_interval, after_job, all_ways, is_bound, job_ways, releases_at,
  ways_after,
}
import ./growth { certainty_shrinks_to_a_unit, negligible_steps, plainly_under }
import ./histogram { Histogram }
import ./units { Length, Time }
import ./wide
import ./workload { Task }

// What some tasks all but certainly leave for a job below them.
pub type Headroom { decay: Decay }

pub spec fn Headroom.is_for(self, above: [Task]) -> Bool {
  @decay.shares.size == above.size and @decay.shares.sum() <= grains and @decay.allows(above)
}

// Says that the work in now..safe fits in what the tasks above all but certainly leave by `end`.
pub spec fn Headroom.is_safe(self, above: [Task], now: Int, safe: Int, end: Int) -> Bool {
  (safe - now) * grains + @decay.one_job_each(above) + negligible_steps * @decay.step
    <= (grains - @decay.shares.sum()) * (end - now)
}

// Plans for the jobs that have this deadline, or returns none if nothing is left for them. It takes
// far longer than following a release does.
pub fn Headroom.under(above: [Task], deadline: Length) -> Headroom? {
  claim if result is some(headroom) { headroom.is_for(above) }

  // A slower decay wouldn't have the steps by the deadline.
  decays = proposed_decays(above, wide.bit_width(deadline))
  best = try decays.max_by(decay => safe_work(decay, above, deadline))
  if safe_work(best, above, deadline) <= 0 { return none }
  if not best.holds_for(above) { panic("the shares were proposed with a margin") }
  Headroom { decay: best }
}

// If a job would finish by the time that this returns, but for the releases from `now` on, they
// have a chance of under 1e-18 to take it past `end`.
pub fn Headroom.latest_safe(self, above: [Task], now: Time, end: Time) -> Time {
  require now <= end
  claim result == now or @is_safe(above, now, result, end)

  now + max(safe_work(@decay, above, end - now), 0)
}

// The ticks that the tasks leave spare in this time, less one more job of each and a margin.
fn safe_work(decay: Decay, tasks: [Task], time: Time) -> i128 {
  require decay.shares.size == tasks.size
  claim result * grains + decay.one_job_each(tasks) + negligible_steps * decay.step
    <= decay.spare() * time

  lead = i128(decay.spare()) * time
    - decay.allowance_for_one_job_each(tasks)
    - negligible_steps * decay.step
  lead.floor_div(grains)
}
