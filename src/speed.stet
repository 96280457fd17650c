// The measured tasks on a faster or slower computer.
//
// A new running time may be a fraction of the user's unit. Rounding it would describe some other
// computer, so the unit is split into ticks that are fine enough to keep every time whole.
import ./histogram { Bin }
import ./units { Time, Unit, max_time }
import ./wide
import ./workload { Task }

// A percentage of the speed of the computer on which the running times were measured.
pub type Speed = Int where 1 <= it <= 10_000

pub const measured_speed = 100

// Says that the tasks are exactly the measured ones at this speed, in ticks.
pub spec fn are_at_speed(tasks: [Task], measured: [Task], speed: Int, unit: Int) -> Bool {
  tasks.size == measured.size
    and every level, task in tasks { is_at_speed(task, measured[level], speed, unit) }
}

spec fn is_at_speed(task: Task, measured: Task, speed: Int, unit: Int) -> Bool {
  (bins, measured_bins) = (task.histogram.bins, measured.histogram.bins)
  task.name == measured.name
    and task.period == measured.period * unit
    and task.deadline == measured.deadline * unit
    and task.offset == measured.offset * unit
    and bins.size == measured_bins.size
    and every i, bin in bins {
      bin.count == measured_bins[i].count
        and bin.time * speed == measured_bins[i].time * measured_speed * unit
    }
}

// Returns the tasks in ticks, and the fewest ticks to a unit that keep their times whole.
pub fn at_speed(measured: [Task], speed: Speed) -> (List<Task>, Unit) {
  claim are_at_speed(result.0, measured, speed, result.1)
  claim if speed == measured_speed { result.0 == measured and result.1 == 1 }

  common = common_factor(measured, speed)
  (measured.map(task => scaled(task, speed, common)), speed / common)
}

// Each new time is a fraction over `speed`. Returns what cancels out of them all.
fn common_factor(measured: [Task], speed: Speed) -> Speed {
  claim speed % result == 0
  claim every task in measured { cancels(result, task.histogram.bins) }
  claim if speed == measured_speed { result == speed }

  var common: Speed = speed
  for level, task in measured {
    // The factor only ever shrinks to a divisor of itself, so it still cancels out of these.
    invariant every done in measured[..level] { cancels(common, done.histogram.bins) }

    spec before = common
    for at, bin in task.histogram.bins {
      invariant before % common == 0 and (speed != measured_speed or common == speed)
      invariant cancels(common, task.histogram.bins[..at])

      common = Int(wide.gcd(common, bin.time * measured_speed))
    }
  }

  common
}

spec fn cancels(factor: Speed, bins: [Bin]) -> Bool {
  every bin in bins { bin.time * measured_speed % factor == 0 }
}

fn scaled(task: Task, speed: Speed, common: Speed) -> Task {
  proved require speed % common == 0 and cancels(common, task.histogram.bins)
  claim is_at_speed(result, task, speed, speed / common)
  claim if speed == measured_speed and common == speed { result == task }

  unit = speed / common
  Task {
    name: task.name,
    period: task.period * unit,
    deadline: task.deadline * unit,
    offset: task.offset * unit,
    histogram: task.histogram.scaled(measured_speed, common),
  }
}
