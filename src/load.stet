// How much of the processor the tasks ask for. It's exact, since a load of just 100% is common, and
// floats would put it on either side.
import big { Integer }
import ./workload { Task }

// A fraction of work / time, for claims.
pub spec data ExactLoad { work: Int, time: Int }

spec fn plus(load: ExactLoad, work: Int, time: Int) -> ExactLoad {
  ExactLoad { work: load.work * time + load.time * work, time: load.time * time }
}

// The sum of each task's mean running time over its period.
pub spec fn mean_load(tasks: [Task]) -> ExactLoad {
  last = tasks.last() else return ExactLoad { work: 0, time: 1 }
  work = last.histogram.bins.sum(bin => bin.time * bin.count)
  plus(mean_load(tasks[..tasks.size - 1]), work, last.histogram.total * last.period)
}

// The sum of each task's worst running time over its period.
pub spec fn worst_load(tasks: [Task]) -> ExactLoad {
  last = tasks.last() else return ExactLoad { work: 0, time: 1 }
  plus(worst_load(tasks[..tasks.size - 1]), last.histogram.worst(), last.period)
}

pub spec fn fits_at_worst(tasks: [Task]) -> Bool {
  worst_load(tasks).work <= worst_load(tasks).time
}

pub proof fn fewer_tasks_fit(tasks: [Task], count: Int) {
  require 0 <= count <= tasks.size, fits_at_worst(tasks)
  claim fits_at_worst(tasks[..count])

  if count < tasks.size {
    time_is_positive(tasks[..tasks.size - 1])
    fewer_tasks_fit(tasks[..tasks.size - 1], count)
  }
}

proof fn time_is_positive(tasks: [Task]) { claim worst_load(tasks).time > 0 }

pub spec fn is_overload(tasks: [Task]) -> Bool {
  mean_load(tasks).work >= mean_load(tasks).time and not fits_at_worst(tasks)
}

// How some tasks' work fits the processor.
pub type Fit =
  | fits          // even if every job takes its worst
  | carries_over  // from cycle to cycle at worst, but is done on average
  | piles_up      // without end, so the lowest of the tasks is overloaded

pub spec fn fit_of(tasks: [Task]) -> Fit {
  if is_overload(tasks) { return :piles_up }
  if fits_at_worst(tasks) { :fits } else { :carries_over }
}

// The loads of all the tasks, and for each task, how it and those above it fit.
pub type Loads {
  pub readonly mean: Load,
  pub readonly worst: Load,  // if every job takes its worst time
  pub readonly by_level: List<Fit>,
}

pub spec fn Loads.are_of(self, tasks: [Task]) -> Bool {
  @mean.exact() == mean_load(tasks)
    and @worst.exact() == worst_load(tasks)
    and @by_level.size == tasks.size
    and every level, fit in @by_level { fit == fit_of(tasks[..level + 1]) }
}

pub fn Loads.of(tasks: [Task]) -> Loads {
  claim result.are_of(tasks)

  var mean = Load.idle(), worst = Load.idle(), by_level = List<Fit>()
  for i, task in tasks {
    invariant mean.exact() == mean_load(tasks[..i]) and worst.exact() == worst_load(tasks[..i])

    // Each task so far has its answer.
    invariant by_level.size == i
    invariant every level, fit in by_level { fit == fit_of(tasks[..level + 1]) }

    mean.add_mean(task)
    worst.add_worst(task)
    by_level.push(fit_at(mean, worst))
  }

  Loads { mean, worst, by_level }
}

fn fit_at(mean: Load, worst: Load) -> Fit {
  if not worst.is_too_much() { return :fits }
  if mean.is_full() { :piles_up } else { :carries_over }
}

// A share of the processor, of work / time.
pub type Load { work: Integer, time: Integer }

spec fn Load.exact(self) -> ExactLoad { ExactLoad { work: @work.value(), time: @time.value() } }

fn Load.idle() -> Load {
  Load { work: Integer.from_int(0), time: Integer.from_int(1) }
}

fn Load.add_mean(edit self, task: Task) {
  // A running time is at most 1e20 ticks at any speed, so this fits.
  work = task.histogram.bins.sum(bin => bin.time * bin.count)
  @add(work, Integer.from_i128(task.period).mul_int(task.histogram.total))
}

fn Load.add_worst(edit self, task: Task) {
  @add(task.histogram.worst(), Integer.from_i128(task.period))
}

fn Load.add(edit self, work: i128, time: Integer) {
  claim @exact() == plus((old self).exact(), work, time.value())

  @work = @work.mul(time).add(@time.mul(Integer.from_i128(work)))
  @time = @time.mul(time)
}

fn Load.is_full(self) -> Bool { @work.compare(@time) >= 0 }

fn Load.is_too_much(self) -> Bool { @work.compare(@time) > 0 }

pub Load is Shown {
  fn text(self) -> Text {
    percent = @work.mul_int(100).divide_to_float(@time) else panic("the time isn't 0")
    "{percent.to_fixed(1)}%"
  }
}
