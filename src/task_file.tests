test "a file with every part of the format" {
  text = "\u{feff}# comment\r\n\ntask a period 10\n 3 1 # slow\n2\t9\n7 0\n"
    + "task b offset 4 deadline 50 period 20\n0 1"
  [a, b] = parse(text) else panic("expected two tasks")
  expect (a.name, a.period, a.deadline, a.offset) == ("a", 10, 10, 0)
  expect a.histogram.bins == [Bin { time: 2, count: 9 }, Bin { time: 3, count: 1 }]
  expect (b.name, b.period, b.deadline, b.offset) == ("b", 20, 50, 4)
  expect b.histogram.bins == [Bin { time: 0, count: 1 }]
}

fn complaint(text: Str) -> Text {
  _ = parse(text) catch mistake { return "{mistake}" }
  "none"
}

test complaint {
  "1 2"                                        => "line 1: expected `task NAME period TIME`"
  "\ntask"                                     => "line 2: expected `task NAME period TIME`"
  "task a\n1 1"                                => "line 1: a has no period"
  "task a period"                              => "line 1: the period has no value"
  "task a period 1 period 2"                   => "line 1: the period is given twice"
  "task a priority 1"                          => "line 1: expected period, deadline or offset, but found priority"
  "task a period 0"                            => "line 1: the period must be a whole number from 1 to 1e18, but is 0"
  "task a deadline 0"                          => "line 1: the deadline must be a whole number from 1 to 1e18, but is 0"
  "task a offset -1"                           => "line 1: the offset must be a whole number from 0 to 1e18, but is -1"
  "task a period 5\n1"                         => "line 2: expected a running time and a count, or a new task"
  "task a period 5\n1 0.5"                     => "line 2: a count must be a whole number from 0 to 1e18, but is 0.5"
  "task a period 5"                            => "line 1: the task's counts must add up to between 1 and 1e18"
  "task a period 5\n1 0"                       => "line 1: the task's counts must add up to between 1 and 1e18"
  "task a period 5\n1 1\ntask a period 6\n1 1" => "line 3: there's already a task named a"
}

test "numbers may reach the limit, and not pass it" {
  expect complaint("task a period {max_time}\n{max_time} {max_count}") == "none"
  expect complaint("task a period 1\n{max_time + 1} 1").starts_with("line 2: a running time")
  expect complaint("task a period 1\n1 {max_count}\n2 1").starts_with("line 1: the task's counts")
}
