// Periodic tasks, and the span over which their jobs are judged.
import ./exact { releases_at }
import ./histogram { Histogram }
import ./load { Fit, Loads, fit_of }
import ./speed { Speed, are_at_speed, at_speed, measured_speed }
import ./units { Length, Time, Unit, end_of_time, max_ticks, max_time }

// It releases a job at `offset`, and again after each `period`. A job is late if it finishes more
// than `deadline` after its release.
pub data Task { name: Text, period: Length, deadline: Length, offset: Time, histogram: Histogram }

// The tasks are in order of priority, highest first, and are those of a computer of this speed. All
// the times are in ticks.
pub type Workload {
  pub readonly tasks: List<Task>,
  pub readonly span: Length,
  pub readonly speed: Speed,
  pub readonly unit: Unit,
  pub readonly loads: Loads,
}
  claim @loads.are_of(@tasks)

  // A task with no jobs would pass any tolerance.
  claim @tasks.size > 0 and every task in @tasks { task.offset < @span }

pub type Unusable = no_tasks | no_jobs(Text) | too_long

pub Unusable is Shown {
  fn text(self) -> Text {
    match self {
      :no_tasks => "there are no tasks"
      :no_jobs(name) => "the span ends before the first job of {name}"
      :too_long => "the schedule could run past time 1e18, so use a larger unit of time"
    }
  }
}

// The measured tasks and the span are in the user's unit.
pub fn Workload.new(measured: [Task], span: Length, speed: Speed = measured_speed) -> Workload {
  // No task is dropped or changes its priority, and only the running times change.
  claim if succeeds { result.speed == speed and result.span == span * result.unit }
  claim if succeeds { are_at_speed(result.tasks, measured, speed, result.unit) }
  claim if succeeds and speed == measured_speed { result.tasks == measured and result.unit == 1 }

  (tasks, unit) = at_speed(measured, speed)
  longest_deadline = tasks.map(task => task.deadline).max() else fail Unusable.no_tasks
  if tasks.first_where(task => task.offset >= span * unit) is some(idle) {
    fail Unusable.no_jobs(idle.name)
  }

  // No job that's released after the horizon matters. Even if all those before it were released at
  // the horizon, and took their worst time, they would have to finish by the end of time.
  horizon = span * unit + longest_deadline
  var room = end_of_time(unit) - horizon
  for task in tasks {
    work = task.histogram.worst().checked_mul(task.jobs_before(horizon)) else fail Unusable.too_long
    if work > room { fail Unusable.too_long }
    room -= work
  }

  loads = Loads.of(tasks)
  Workload { tasks, span: span * unit, speed, unit, loads }
}

// Says how a task and those above it fit the processor.
pub fn Workload.fit_down_to(self, level: Size) -> Fit {
  claim result == fit_of(@tasks[..level + 1])

  @loads.by_level[level]
}

// Says how all the tasks do.
pub fn Workload.fit(self) -> Fit {
  claim result == fit_of(@tasks)

  @fit_down_to(@tasks.size - 1)
}

// Counts the jobs that are released before `time`.
pub fn Task.jobs_before(self, time: i128) -> Int {
  if time <= @offset { 0 } else { Int((time - @offset + @period - 1) / @period) }
}

// Returns when a job is released. The first is job 0.
pub fn Task.release_of(self, job: Int) -> i128 { @offset + job * @period }

pub fn Task.is_released_at(self, time: Time) -> Bool {
  claim result == releases_at(self, time)

  time >= @offset and (time - @offset) % @period == 0
}

// Returns the time of the first release after `now`.
pub fn Task.release_after(self, now: Time) -> i128 {
  claim result > now
  claim every time in now + 1..result { not releases_at(self, time) }

  if now < @offset { @offset } else { now + @period - (now - @offset) % @period }
}
