// How much of the processor the tasks ask for. It's exact, since a load of just 100% is common, and
// floats would put it on either side.
import big { Integer }
import ./workload { Task }

// A share of the processor, of work / time.
pub type Load { work: Integer, time: Integer }

pub fn Load.mean(tasks: [Task]) -> Load {
  var load = Load.idle()
  for task in tasks { load.add_mean(task) }
  load
}

// The load if every job takes its worst time.
pub fn Load.worst(tasks: [Task]) -> Load {
  var load = Load.idle()
  for task in tasks { load.add_worst(task) }
  load
}

pub fn piles_up(mean: Load, worst: Load) -> Bool { mean.is_full() and worst.is_too_much() }

// Says, for each task, whether the work of that task and those above it piles up.
pub fn overloads(tasks: [Task]) -> List<Bool> {
  var mean = Load.idle(), worst = Load.idle(), answers = List<Bool>()
  for task in tasks {
    mean.add_mean(task)
    worst.add_worst(task)
    answers.push(piles_up(mean, worst))
  }

  answers
}

fn Load.idle() -> Load {
  Load { work: Integer.from_int(0), time: Integer.from_int(1) }
}

fn Load.add_mean(edit self, task: Task) {
  work = task.histogram.bins.sum(bin => i128(bin.time) * bin.count)
  @add(work, i128(task.histogram.total) * task.period)
}

fn Load.add_worst(edit self, task: Task) { @add(task.histogram.worst(), task.period) }

fn Load.add(edit self, work: i128, time: i128) {
  @work = @work.mul(Integer.from_i128(time)).add(@time.mul(Integer.from_i128(work)))
  @time = @time.mul(Integer.from_i128(time))
}

fn Load.is_full(self) -> Bool { @work.compare(@time) >= 0 }

fn Load.is_too_much(self) -> Bool { @work.compare(@time) > 0 }

pub Load is Shown {
  fn text(self) -> Text {
    percent = @work.mul_int(100).divide_to_float(@time) else panic("the time isn't 0")
    "{percent.to_fixed(1)}%"
  }
}
