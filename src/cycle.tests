import ./analysis
import ./helpers { tasks_of }
import ./model { Tiny }
import ./units { max_time }

// Each task is a period and an offset.
fn full_span_of(tasks: [(Int, Int)]) -> Length? {
  lines = List.filled_by(tasks.size, i => "task t{i} period {tasks[i].0} offset {tasks[i].1}\n0 1")
  full_span(tasks_of(lines.join("\n")), 1)
}

test "the full span is the latest offset plus two cycles" {
  expect full_span_of([(1, 0)]) == 2
  expect full_span_of([(4, 0), (6, 1)]) == 25
  expect full_span_of([(6, 2), (10, 70), (15, 1)]) == 130
}

test "a full span can be 1e18, and no more" {
  half = max_time / 2
  expect full_span_of([(half, 0), (half, 0), (1000, 0)]) == max_time
  expect full_span_of([(half, 0), (1000, 1)]) is none
  expect full_span_of([(1, max_time - 2)]) == max_time
  expect full_span_of([(1, max_time - 1)]) is none
}

test "no cycle is too large to get an answer" {
  expect full_span_of([(max_time, max_time), (each(1, 3, 9, 11, max_time - 1), 0), (7, 0)]) is none
}

test "a span is short just if it's under the full span" (tiny: Tiny) {
  tasks = tiny.workload().tasks
  var cycle = 1, needed = i128(0)
  while tasks.any(task => cycle % task.period != 0) { cycle += 1 }
  for task in tasks { needed = max(needed, task.offset + 2 * cycle) }
  expect full_span(tasks, 1) == needed
  expect has_short_span(Workload.new(tiny.measured(), Int(needed) - 1))
  expect not has_short_span(Workload.new(tiny.measured(), Int(needed)))
  expect not has_short_span(Workload.new(tiny.measured(), Int(needed) + 1))
}

test "if the worst case fits, no job after the full span is riskier than all in it" (tiny: Tiny) {
  tasks = tiny.workload().tasks
  span = Int(full_span(tasks, 1) else panic("the periods are tiny"))
  judged = analysis.bounds(Workload.new(tiny.measured(), span), 1000)
  longer = analysis.bounds(Workload.new(tiny.measured(), 3 * span), 1000)

  // These bounds are exact but for 1e-17 for each release, and there are under 1,300 releases.
  rounding = 13_000
  for level, jobs in longer {
    if not tiny.fits_at_worst(level) { break }
    highest = judged[level].map(job => job.chance.weight).max() else panic("it has a job")
    expect jobs.all(job => job.chance.weight <= highest + rounding)
  }
}
