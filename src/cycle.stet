// The cycle in which the tasks' releases repeat, and the span that it takes to see every case.
import ./workload { Length, Task, Workload }

// Returns the least common multiple of the periods, or none if it doesn't fit in an Int.
pub fn cycle_of(tasks: [Task]) -> Int? {
  var cycle = 1
  for task in tasks {
    cycle = try cycle.checked_mul(task.period / cycle.gcd(task.period))
  }

  cycle
}

pub fn latest_offset(tasks: [Task]) -> Int { tasks.map(task => task.offset).max() else 0 }

// Once the tasks have all started, it takes one cycle for their backlog to build up, and another to
// judge each job with that backlog. Returns the end of the second, or none if no span is that long.
pub fn full_span(tasks: [Task]) -> Length? {
  cycle = try Length.of(try cycle_of(tasks))
  Length.of(latest_offset(tasks) + 2 * cycle)
}

pub fn has_short_span(workload: Workload) -> Bool {
  needed = full_span(workload.tasks) else return true
  workload.span < needed
}
