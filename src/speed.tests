import ./helpers { tasks_of }
import ./task_file { parse }
import ./units { max_time }

test "new times that are whole give just the tasks of a file that was rescaled by hand" {
  (speed, short, long) = each((100, 8, 12), (200, 4, 6), (80, 10, 15), (1, 800, 1200))
  heading = "task a period 20 deadline 10 offset 3"
  expect at_speed(parse("{heading}\n8 3\n12 1\n0 5"), speed)
    == (tasks_of("{heading}\n{short} 3\n{long} 1\n0 5"), 1)
}

test "one time that isn't whole splits the unit for every task, and no more than it needs" {
  measured = parse("task a period 20 deadline 10 offset 3\n6 1\ntask b period 7\n9 2\n10 1")
  ticks = tasks_of("task a period 60 deadline 30 offset 9\n6 1\ntask b period 21\n9 2\n10 1")
  expect at_speed(measured, 300) == (ticks, 3)
}

test "the largest numbers of a file are kept exactly, at any speed" (speed: Speed) {
  measured = parse("task a period {max_time} offset {max_time}\n{max_time - 1} 1\n{max_time} 1")
  (tasks, unit) = at_speed(measured, speed)
  expect tasks[0].period == i128(max_time) * unit and tasks[0].offset == tasks[0].period
  expect tasks[0].histogram.bins.map(bin => bin.time * speed)
    == [i128(max_time - 1) * 100 * unit, i128(max_time) * 100 * unit]
}
