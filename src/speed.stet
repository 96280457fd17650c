// The measured tasks on a faster or slower computer.
//
// A new running time may be a fraction of the user's unit. Rounding it would describe some other
// computer, so the unit is split into ticks that are fine enough to keep every time whole.
import ./histogram { Time, max_time }
import ./wide
import ./workload { Task }

// A percentage of the speed of the computer on which the running times were measured.
pub type Speed = Int where 1 <= it <= 10_000

pub const measured_speed = 100

// How many ticks the user's unit of time has.
pub type Unit = Int where 1 <= it <= 10_000

// Time 1e18 in the user's unit, as ticks.
pub fn end_of_time(unit: Unit) -> Time { i128(max_time) * unit }

// Says that the tasks are exactly the measured ones at this speed, in ticks.
pub spec fn are_at_speed(tasks: [Task], measured: [Task], speed: Int, unit: Int) -> Bool {
  tasks.size == measured.size
    and every level, task in tasks { is_at_speed(task, measured[level], speed, unit) }
}

spec fn is_at_speed(task: Task, measured: Task, speed: Int, unit: Int) -> Bool {
  (bins, measured_bins) = (task.histogram.bins, measured.histogram.bins)
  task.name == measured.name
    and task.period == measured.period * unit
    and task.deadline == measured.deadline * unit
    and task.offset == measured.offset * unit
    and bins.size == measured_bins.size
    and every i, bin in bins {
      bin.count == measured_bins[i].count
        and bin.time * speed == measured_bins[i].time * measured_speed * unit
    }
}

// Returns the tasks in ticks, and the fewest ticks to a unit that keep their times whole.
pub fn at_speed(measured: [Task], speed: Speed) -> (List<Task>, Unit) {
  claim are_at_speed(result.0, measured, speed, result.1)
  claim if speed == measured_speed { result.0 == measured and result.1 == 1 }

  // Each new time is a fraction over `speed`, and this is what cancels out of them all.
  var common: Speed = speed
  for task in measured {
    for bin in task.histogram.bins { common = Int(wide.gcd(common, bin.time * measured_speed)) }
  }

  unit = speed / common
  tasks = measured.map(task => Task {
    name: task.name,
    period: task.period * unit,
    deadline: task.deadline * unit,
    offset: task.offset * unit,
    histogram: task.histogram.scaled(measured_speed, common),
  })

  (tasks, unit)
}
