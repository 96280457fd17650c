import ./task_file { parse }

test "a job that's released just as the span ends isn't in it" {
  task = parse("task a period 10 offset 3\n1 1")[0]
  expect [0, 3, 4, 13, 14].map(time => task.jobs_before(time)) == [0, 0, 1, 1, 2]
  expect task.release_of(2) == 23
}

test "there has to be a task, and each needs a job in the span" {
  tasks = parse("task a period 10\n1 1\ntask b period 10 offset 5\n1 1")
  expect Workload.new([], 5) fails :no_tasks
  expect Workload.new(tasks, 5) fails :no_jobs("b")
  expect Workload.new(tasks, 6).span == 6
}

test "work that could pile up past the last Time is refused" {
  tasks = parse("task a period 1\n1 1\n{max_time / 10} 1")
  expect Workload.new(tasks, 8).span == 8
  expect Workload.new(tasks, 9) fails :too_long
}
