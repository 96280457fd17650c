// The measured tasks on a faster or slower computer.
//
// A new running time may be a fraction of the user's unit. Rounding it would describe some other
// computer, so the unit is split into ticks that are fine enough to keep every time whole.
import ./histogram { Bin, Histogram }
import ./measured { MeasuredBin, MeasuredTask }
import ./units { Unit, in_ticks }
import ./wide
import ./workload { Task }

// A percentage of the speed of the computer on which the running times were measured.
pub type Speed = Int where 1 <= it <= 10_000

pub const measured_speed = 100

// Says that the tasks are exactly the measured ones at this speed, in ticks.
pub spec fn are_at_speed(tasks: [Task], measured: [MeasuredTask], speed: Int, unit: Int) -> Bool {
  tasks.size == measured.size
    and every level, task in tasks { is_at_speed(task, measured[level], speed, unit) }
}

spec fn is_at_speed(task: Task, measured: MeasuredTask, speed: Int, unit: Int) -> Bool {
  task.name == measured.name
    and task.period == measured.period * unit
    and task.deadline == measured.deadline * unit
    and task.offset == measured.offset * unit
    and is_permutation(work_of(task.histogram.bins, speed), measured_work(measured.bins, unit))
}

// A bin's running time multiplied by its computer's speed, which is the same on any computer.
spec data Work { amount: Int, count: Int }

spec fn work_of(bins: [Bin], speed: Int) -> [Work] {
  bins.map(bin => Work { amount: bin.time * speed, count: bin.count })
}

spec fn measured_work(bins: [MeasuredBin], unit: Int) -> [Work] {
  bins.map(bin => Work { amount: bin.time * unit * measured_speed, count: bin.count })
}

// Returns the tasks in ticks, and the fewest ticks to a unit that keep their times whole.
pub fn at_speed(measured: [MeasuredTask], speed: Speed) -> (List<Task>, Unit) {
  claim are_at_speed(result.0, measured, speed, result.1)
  claim if speed == measured_speed { result.1 == 1 }

  common = common_factor(measured, speed)
  (measured.map(task => scaled(task, speed, common)), speed / common)
}

// Each new time is a fraction over `speed`. Returns what cancels out of them all.
fn common_factor(measured: [MeasuredTask], speed: Speed) -> Speed {
  claim speed % result == 0
  claim every task in measured { cancels(result, task.bins) }
  claim if speed == measured_speed { result == speed }

  var common: Speed = speed
  for level, task in measured {
    // The factor only ever shrinks to a divisor of itself, so it still cancels out of these.
    invariant every done in measured[..level] { cancels(common, done.bins) }

    spec before = common
    for at, bin in task.bins {
      invariant before % common == 0 and (speed != measured_speed or common == speed)
      invariant cancels(common, task.bins[..at])

      common = Int(wide.gcd(common, i128(bin.time) * measured_speed))
    }
  }

  common
}

spec fn cancels(factor: Speed, bins: [MeasuredBin]) -> Bool {
  every bin in bins { bin.time * measured_speed % factor == 0 }
}

fn scaled(task: MeasuredTask, speed: Speed, common: Speed) -> Task {
  proved require speed % common == 0 and cancels(common, task.bins)
  claim is_at_speed(result, task, speed, speed / common)

  unit = speed / common
  bins =
    task.bins.map(bin => Bin { time: i128(bin.time) * measured_speed / common, count: bin.count })
  histogram = Histogram.of(bins) else panic("the counts add up as the measured ones do")
  prove work_of(bins, speed) == measured_work(task.bins, unit)
  Task {
    name: task.name,
    period: in_ticks(task.period, unit),
    deadline: in_ticks(task.deadline, unit),
    offset: in_ticks(task.offset, unit),
    histogram,
  }
}
