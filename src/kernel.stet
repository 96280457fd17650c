// A simulated kernel, with timers and a preemptive, fixed-priority scheduler. It's a check on the
// analysis, so it keeps its own time and uses only the tasks' fields.
import ./workload { Workload }

data Timer { at: i128, level: Size }

// A task's jobs run in order, so only the oldest unfinished one has any state.
data Thread {
  released: Size = 0,
  finished: Size = 0,
  work_left: i128 = 0,  // of the oldest unfinished job
}

// Runs the tasks once, from an idle processor. `cost_of(level, job)` is asked how long a job takes
// just before it can first run, and `on_time(level, job)` is called for each job in the span that
// meets its deadline. It stops when those jobs have finished or their deadlines have passed.
pub inline fn run(workload: Workload, cost_of: fn(Size, Size) -> i128, on_time: fn(Size, Size)) {
  tasks = workload.tasks
  var threads = List.filled(tasks.size, Thread {}), timers = Heap<Timer>()
  for level, task in tasks { timers.push(Timer { at: task.offset, level }, is_sooner) }

  // The running task is the highest that has a job, or is tasks.size if the processor is idle.
  var now = i128(0), running: Size = tasks.size

  // These are about the span's jobs that have been released.
  var unfinished = 0, last_due = i128(0)

  loop {
    timer = copy (timers.peek() else panic("each task has a timer"))

    // A job that ends just as the timer fires has finished, and isn't preempted.
    while running < tasks.size and now + threads[running].work_left <= timer.at {
      task = tasks[running]
      edit thread = threads[running]
      now += thread.work_left
      release = task.offset + thread.finished * task.period
      if release < workload.span {
        unfinished -= 1
        if now - release <= task.deadline { on_time(running, thread.finished) }
      }

      thread.finished += 1
      if thread.finished < thread.released { thread.work_left = cost_of(running, thread.finished) }
      while running < tasks.size and threads[running].is_idle() { running += 1 }
    }

    if running < tasks.size { threads[running].work_left -= timer.at - now }
    now = timer.at
    if now >= workload.span and (unfinished == 0 or now >= last_due) { return }

    // Every timer that's due fires before anything runs, even a job that takes no time.
    while timers.peek() is some(due) and due.at == now {
      level = due.level
      timers.replace_first(Timer { at: now + tasks[level].period, level }, is_sooner)
      edit thread = threads[level]
      if thread.is_idle() { thread.work_left = cost_of(level, thread.released) }
      thread.released += 1
      running = min(running, level)
      if now < workload.span {
        unfinished += 1
        last_due = max(last_due, now + tasks[level].deadline)
      }
    }
  }
}

fn Thread.is_idle(self) -> Bool { @finished == @released }

fn is_sooner(a: Timer, b: Timer) -> Bool { a.at < b.at }
