// Periodic tasks, and the span over which their jobs are judged.
import ./cycle { full_span }
import ./exact { releases_at }
import ./histogram { Histogram }
import ./load { Fit, Loads, fit_of }
import ./measured { MeasuredTask }
import ./speed { Speed, are_at_speed, at_speed, measured_speed }
import ./units { Length, Time, Unit, UserLength, end_of_time, in_ticks }

// It releases a job at `offset`, and again after each `period`. A job is late if it finishes more
// than `deadline` after its release.
pub data Task { name: Text, period: Length, deadline: Length, offset: Time, histogram: Histogram }

// The tasks are in order of priority, highest first, and are those of a computer of this speed. All
// the times are in ticks.
pub type Workload {
  pub readonly tasks: List<Task>,
  pub readonly span: Length,
  pub readonly speed: Speed,
  pub readonly unit: Unit,
  pub readonly loads: Loads,
}
  claim @loads.are_of(@tasks)

  // A task with no jobs would pass any tolerance.
  claim @tasks.size > 0 and every task in @tasks { task.offset < @span }

pub type Unusable = no_tasks | no_jobs(Text) | too_long

pub Unusable is Shown {
  fn text(self) -> Text {
    match self {
      :no_tasks => "there are no tasks"
      :no_jobs(name) => "the span ends before the first job of {name}"
      :too_long => "the schedule could run past time 1e18, so use a larger unit of time"
    }
  }
}

// With --forever, the most jobs that the full span may have.
const max_jobs = 2_000_000

pub type LongCycle = too_much_time | too_many_jobs

pub LongCycle is Shown {
  fn text(self) -> Text {
    excess = match self {
      :too_much_time => "ends after time 1e18"
      :too_many_jobs => "has over {max_jobs.with_commas()} jobs"
    }

    "the cycle is too long for --forever: the latest offset plus two cycles {excess}"
  }
}

pub fn Workload.new(
  measured: [MeasuredTask],
  span: UserLength,
  speed: Speed = measured_speed,
) -> Workload {
  claim if succeeds {
    result.is_of(measured, speed) and result.span == span * result.unit
  }

  (tasks, unit) = at_speed(measured, speed)
  Workload.checked(tasks, in_ticks(span, unit), speed, unit)
}

// The workload for --forever, whose span is the full span unless one is given.
pub fn Workload.for_ever(measured: [MeasuredTask], span: UserLength?, speed: Speed) -> Workload {
  claim if succeeds { result.is_of(measured, speed) }
  claim if succeeds and span is some(given) { result.span == given * result.unit }
  claim if succeeds and span is none { full_span(result.tasks, result.unit) == result.span }

  // A forever bound follows the full span, whatever the report's is. So the limits apply to both.
  (tasks, unit) = at_speed(measured, speed)
  full = full_span(tasks, unit) else fail LongCycle.too_much_time
  if tasks.sum(task => i128(task.jobs_before(full))) > max_jobs { fail LongCycle.too_many_jobs }
  if could_run_too_long(tasks, full, unit) { fail Unusable.too_long }
  Workload.checked(tasks, span.map(given => in_ticks(given, unit)) else full, speed, unit)
}

// Says that no task is dropped or changes its priority, and only the running times change. On the
// measured computer, a tick is the user's unit, so no number changes at all.
pub spec fn Workload.is_of(self, measured: [MeasuredTask], speed: Int) -> Bool {
  @speed == speed
    and are_at_speed(@tasks, measured, speed, @unit)
    and (speed != measured_speed or @unit == 1)
}

fn Workload.checked(take tasks: List<Task>, span: Length, speed: Speed, unit: Unit) -> Workload {
  if tasks.is_empty() { fail Unusable.no_tasks }
  if tasks.first_where(task => task.offset >= span) is some(idle) {
    fail Unusable.no_jobs(idle.name)
  }

  if could_run_too_long(tasks, span, unit) { fail Unusable.too_long }
  loads = Loads.of(tasks)
  Workload { tasks, span, speed, unit, loads }
}

// No job that's released after the horizon matters. Even if all those before it were released at
// the horizon, and took their worst time, they would have to finish by the end of time.
fn could_run_too_long(tasks: [Task], span: Length, unit: Unit) -> Bool {
  longest_deadline = tasks.map(task => task.deadline).max() else return false
  horizon = span + longest_deadline
  var room = end_of_time(unit) - horizon
  for task in tasks {
    work = task.histogram.worst().checked_mul(task.jobs_before(horizon)) else return true
    if work > room { return true }
    room -= work
  }

  false
}

// Says how a task and those above it fit the processor.
pub fn Workload.fit_down_to(self, level: Size) -> Fit {
  claim result == fit_of(@tasks[..level + 1])

  @loads.by_level[level]
}

// Says how all the tasks do.
pub fn Workload.fit(self) -> Fit {
  claim result == fit_of(@tasks)

  @fit_down_to(@tasks.size - 1)
}

// Counts the jobs that are released before `time`.
pub fn Task.jobs_before(self, time: i128) -> Int {
  if time <= @offset { 0 } else { Int((time - @offset + @period - 1) / @period) }
}

// Returns when a job is released. The first is job 0.
pub fn Task.release_of(self, job: Int) -> i128 { @offset + job * @period }

pub fn Task.is_released_at(self, time: Time) -> Bool {
  claim result == releases_at(self, time)

  time >= @offset and (time - @offset) % @period == 0
}

// Returns the time of the first release after `now`.
pub fn Task.release_after(self, now: Time) -> i128 {
  claim result > now
  claim every time in now + 1..result { not releases_at(self, time) }

  if now < @offset { @offset } else { now + @period - (now - @offset) % @period }
}
