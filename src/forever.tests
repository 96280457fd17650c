import ./helpers { walking_task }
import ./model { Tiny }
import ./speed { Speed, at_speed }
import ./task_file { parse }

fn ForeverBound.float(self) -> F64 { F64(@bound.chance.weight) / F64(whole) }

// The bound of the last task, whose work has to carry over.
fn steady_bound_of(
  text: Str,
  limit: PointLimit = 2000,
  effort: Size = max_effort,
  speed: Speed = 100,
) -> ForeverBound {
  (tasks, unit) = at_speed(parse(text), speed)
  steady_bound(tasks, unit, costs_of(tasks, limit), tasks.size - 1, limit, effort)
}

// The weight that the walking task's chance of lateness rises toward. Each 5 that its deadline has
// beyond its period is one more step that the backlog has to take.
fn walking_limit(deadline: Int) -> Int { whole.ceil_div(Int(3).pow((deadline - 10) / 5 + 1)) }

test "a bound is within 1e-12 above a limit that's known, in any unit of time" {
  (deadline, scale) = (each(10, 20, 65, 130, 185), each(1, 1_000_000_007, whole / 500))
  found = steady_bound_of(walking_task(deadline, scale))
  expect found.has_settled and 0 <= found.bound.chance.weight - walking_limit(deadline) <= 1_000_000
}

test "a bound is safe wherever it has to stop, and says whether it has settled" {
  (deadline, cycles) = (each(10, 65), each(0, 30, 60, 120, 180, 250))
  found = steady_bound_of(walking_task(deadline), effort: cycles * (effort_per_job + 2))
  excess = found.bound.chance.weight - walking_limit(deadline)
  expect excess >= 0 and (excess <= 1_000_000 or not found.has_settled)
  expect found.has_settled == (cycles >= if deadline == 10 { 200 } else { 150 })
  if cycles >= 60 { expect excess < whole / 1000 }
}

test "a backlog that would run past the last Time is counted as late, and doesn't settle" {
  found = steady_bound_of(walking_task(deadline: 10, scale: whole / 100))
  expect not found.has_settled and walking_limit(10) < found.bound.chance.weight < whole / 2
}

// At a speed of 9999, it's a hair quicker than the walking task. The unit has 9999 ticks.
fn sped_up_walking_task(scale: Int) -> Text {
  (short, long) = (i128(5 * scale) * 9999 / 100, i128(15 * scale) * 9999 / 100)
  "task a period {10 * scale}\n{short - 1} 3\n{long - 1} 1"
}

test "the limit on a backlog is in the user's unit, however many ticks that is" {
  // A quicker walk can't be later, and one that's only a hair quicker is late just as often.
  found = steady_bound_of(sped_up_walking_task(whole / 2000), speed: 9999)
  expect found.has_settled and 0 <= found.bound.chance.weight - walking_limit(10) <= 1_000_000

  // Its long jobs take nearly three periods, so 25 of them can take the backlog past 1e18.
  period = each(whole / 5000, whole / 50)
  text = "task a period {period}\n1 3\n{9 * period} 1"
  expect steady_bound_of(text, speed: 301).has_settled == (period == whole / 5000)
}

test "a deadline that's far out of reach still doesn't get 0" {
  found = steady_bound_of(walking_task(deadline: each(5010, 5_000_000_000_000_010)))
  expect found.has_settled and 1 <= found.bound.chance.weight <= 1_000_000
}

test "a task that starts long after the others changes nothing in the long run" {
  text = "task a period 4 offset 3\n1 9\n4 1\ntask b period 6 deadline 9"
  early = steady_bound_of("{text} offset 12\n2 4\n5 1")
  expect steady_bound_of("{text} offset 12000000\n2 4\n5 1") == early
}

test "no job of a long run is riskier than the bound, which is tight if it has the points" (
  tiny: Tiny,
) {
  set_time_limit(120s)
  workload = tiny.workload()
  for level in 0..tiny.tasks.size {
    if tiny.is_overloaded(level) { break }

    // At a load of 90%, this many ticks bring the odds within 1e-13 of their limit.
    truth = tiny.highest_chance(level, if tiny.fits_at_worst(level) { 1000 } else { 12_000 })
    for limit in [2, 20, 2000] {
      found = if tiny.fits_at_worst(level) {
        above = Workload.new(tiny.measured()[..level + 1], tiny.span)
        bounds(above, analysis.bounds(above, limit), limit)[level]
      } else {
        steady_bound(workload.tasks, 1, costs_of(workload.tasks, limit), level, limit, 1_000_000)
      }

      // The floats' own errors are under 1e-12 of the chance.
      expect found.float() >= truth * (1.0 - 1e-12)
      expect (found.bound.chance.weight == 0) == (tiny.fits_at_worst(level) and truth == 0.0)
      if limit == 2000 and (tiny.fits_at_worst(level) or tiny.mean_percent(level) <= 90) {
        expect found.has_settled and found.float() <= truth + 1e-12
      }
    }
  }
}
