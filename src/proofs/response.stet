// What the work of an interval means, and why counting each task's releases finds it.
part of response

// The work that's released at one instant, if a job of tasks[i] takes times[i].
pub spec fn work_at(now: Int, tasks: [Task], times: [Time]) -> Int {
  last = tasks.last() else return 0
  before = work_at(now, tasks[..tasks.size - 1], times)
  if releases_at(last, now) { before + (times.get(tasks.size - 1) else 0) } else { before }
}

// The work that's released in from..until.
pub spec fn work_between(from: Int, until: Int, tasks: [Task], times: [Time]) -> Int {
  claim if tasks.size == 0 { result == 0 }
  decreases until - from

  if until <= from { return 0 }
  work_between(from, until - 1, tasks, times) + work_at(until - 1, tasks, times)
}

proof fn one_more_instant(task: Task, now: Time) {
  require now < max_ticks
  claim releases_before(task, now + 1)
    == releases_before(task, now) + if releases_at(task, now) { 1 } else { 0 }
}

proof fn one_more_task(from: Time, until: Time, tasks: [Task], times: [Time]) {
  require from <= until, tasks.size > 0

  spec last = tasks.size - 1
  claim work_between(from, until, tasks, times)
    == work_between(from, until, tasks[..last], times)
      + (releases_before(tasks[last], until) - releases_before(tasks[last], from))
        * (times.get(last) else 0)

  decreases until - from

  if from < until {
    one_more_task(from, until - 1, tasks, times)
    one_more_instant(tasks[last], until - 1)
  }
}
