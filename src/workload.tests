import ./helpers { tasks_of }
import ./task_file { parse }
import ./units { max_time }

test "a job that's released just as the span ends isn't in it" {
  task = tasks_of("task a period 10 offset 3\n1 1")[0]
  expect [0, 3, 4, 13, 14].map(time => task.jobs_before(time)) == [0, 0, 1, 1, 2]
  expect task.release_of(2) == 23
}

test "there has to be a task, and each needs a job in the span" {
  tasks = parse("task a period 10\n1 1\ntask b period 10 offset 5\n1 1")
  expect Workload.new([], 5) fails :no_tasks
  expect Workload.new(tasks, 5) fails :no_jobs("b")
  expect Workload.new(tasks, 6).span == 6
}

test "work that could pile up past the last Time is refused" {
  tasks = parse("task a period 1\n1 1\n{max_time / 10} 1")
  expect Workload.new(tasks, 8).span == 8
  expect Workload.new(tasks, 9) fails :too_long
}

test "that limit goes by the new running times, which aren't rounded" {
  // At a speed of 300, its three jobs take just what's left, or one unit less or more.
  (period, left) = (max_time / 10, max_time / 10 * 7)
  expect Workload.new(parse("task a period {period}\n{left} 1"), 2 * period, 300).unit == 3
  expect Workload.new(parse("task a period {period}\n{left - 1} 1"), 2 * period, 300).unit == 1
  expect Workload.new(
    parse("task a period {period}\n{left + 1} 1"),
    2 * period,
    300,
  ) fails :too_long
}

test "the most work that a file can ask for is refused at any speed" (speed: Speed) {
  tasks = parse("task a period 1 deadline {max_time}\n1 1\n{max_time} 1")
  expect Workload.new(tasks, max_time, speed) fails :too_long
}

fn full_workload(text: Str, speed: Speed = 100) -> Workload {
  Workload.for_ever(parse(text), none, speed)
}

test "a full span can have 2,000,000 jobs, and no more" {
  expect full_workload("task a period 1\n0 1\ntask b period 999999\n0 1").span == 1_999_998
  expect full_workload(
    "task a period 1\n0 1\ntask b period 999999 offset 1\n0 1"
  ) fails :too_many_jobs
}

test "a full span that would be refused as a span isn't usable, even with a shorter one given" {
  tasks = parse("task a period {max_time / 2}\n1 1")
  expect Workload.new(tasks, 1) succeeds
  for span in [none, some(UserLength(1))] {
    expect Workload.for_ever(tasks, span, 100) fails :too_long
    expect Workload.for_ever([], span, 100) fails :no_tasks
  }
}

test "whether a full span is usable goes by the new running times, and its length doesn't" {
  text = "task a period {max_time / 10}\n{max_time / 2} 1"
  expect full_workload(text, 214) fails :too_long
  workload = full_workload(text, 215)
  expect workload.span == i128(max_time / 5) * workload.unit
  expect full_workload("task a period {max_time / 2} offset 1\n1 1", 9999) fails :too_much_time
}
