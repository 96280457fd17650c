// How much of the processor the tasks ask for. It's exact, since a load of just 100% is common, and
// floats would put it on either side.
import big { Integer }
import ./workload { Task }

// A share of the processor, of work / time.
pub type Load { work: Integer, time: Integer }

pub fn Load.mean(tasks: [Task]) -> Load {
  var load = Load.idle()
  for task in tasks {
    work = task.histogram.bins.sum(bin => i128(bin.time) * bin.count)
    load.add(work, i128(task.histogram.total) * task.period)
  }

  load
}

// The load if every job takes its worst time.
pub fn Load.worst(tasks: [Task]) -> Load {
  var load = Load.idle()
  for task in tasks { load.add(task.histogram.worst(), task.period) }
  load
}

fn Load.idle() -> Load {
  Load { work: Integer.from_int(0), time: Integer.from_int(1) }
}

fn Load.add(edit self, work: i128, time: i128) {
  @work = @work.mul(Integer.from_i128(time)).add(@time.mul(Integer.from_i128(work)))
  @time = @time.mul(Integer.from_i128(time))
}

pub fn Load.is_full(self) -> Bool { @work.compare(@time) >= 0 }

pub fn Load.is_too_much(self) -> Bool { @work.compare(@time) > 0 }

pub Load is Shown {
  fn text(self) -> Text {
    percent = @work.mul_int(100).divide_to_float(@time) else panic("the time isn't 0")
    "{percent.to_fixed(1)}%"
  }
}
