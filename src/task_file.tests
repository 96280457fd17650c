import random

test "a file with every part of the format" {
  text = "\u{feff}# comment\r\n\ntask a period 10\n 3 1 # slow\n2\t9\n7 0\n"
    + "task b offset 4 deadline 50 period 20\n0 1"
  [a, b] = parse(text) else panic("expected two tasks")
  expect (a.name, a.period, a.deadline, a.offset) == ("a", 10, 10, 0)
  expect a.bins == [MeasuredBin { time: 3, count: 1 }, MeasuredBin { time: 2, count: 9 }]
  expect (b.name, b.period, b.deadline, b.offset) == ("b", 20, 50, 4)
  expect b.bins == [MeasuredBin { time: 0, count: 1 }]
}

fn complaint(text: Str) -> Text {
  _ = parse(text) catch mistake { return "{mistake}" }
  "none"
}

test complaint {
  "1 2"                                        => "line 1: expected `task NAME period TIME`"
  "\ntask"                                     => "line 2: expected `task NAME period TIME`"
  "task a\n1 1"                                => "line 1: a has no period"
  "task a period"                              => "line 1: the period has no value"
  "task a period 1 period 2"                   => "line 1: the period is given twice"
  "task a priority 1"                          => "line 1: expected period, deadline or offset, but found priority"
  "task a period 0"                            => "line 1: the period must be a whole number from 1 to 1e18, but is 0"
  "task a deadline 0"                          => "line 1: the deadline must be a whole number from 1 to 1e18, but is 0"
  "task a offset -1"                           => "line 1: the offset must be a whole number from 0 to 1e18, but is -1"
  "task a period 5\n1"                         => "line 2: expected a running time and a count, or a new task"
  "task a period 5\n1 0.5"                     => "line 2: a count must be a whole number from 0 to 1e18, but is 0.5"
  "task a period 5"                            => "line 1: the task's counts must add up to between 1 and 1e18"
  "task a period 5\n1 0"                       => "line 1: the task's counts must add up to between 1 and 1e18"
  "task a period 5\n1 1\ntask a period 6\n1 1" => "line 3: there's already a task named a"
}

test "numbers may reach the limit, and not pass it" {
  expect complaint("task a period {max_time}\n{max_time} {max_count}") == "none"
  expect complaint("task a period 1\n{max_time + 1} 1").starts_with("line 2: a running time")
  expect complaint("task a period 1\n1 {max_count}\n2 1").starts_with("line 1: the task's counts")
}

// Small enough that the counts of all the bins fit, along with a last one of 1.
type WrittenCount = Int where 0 <= it <= 100_000_000_000_000_000
type WrittenTime = Int where 0 <= it <= max_time
type WrittenLength = Int where 1 <= it <= max_time
type WrittenBins = List<(WrittenTime, WrittenCount)> where it.size <= 9

data WrittenTask {
  period: WrittenLength,
  deadline: WrittenLength?,
  offset: WrittenTime?,
  bins: WrittenBins,
  last: WrittenTime,
}

fn WrittenTask.lines(self, name: Str, edit rng: random.Rng) -> List<Text> {
  var properties: List<Text> = ["period {@period}"]
  if @deadline is some(deadline) { properties.push("deadline\t{deadline}") }
  if @offset is some(offset) { properties.push("offset  {offset}") }
  rng.shuffle(edit properties)
  ["task {name} {properties.join(" ")}"]
    + @bins.map(((time, count)) => "  {time} {count}")
    + ["{@last} 1"]
}

// Any kind of line break, which may come after a comment that looks like data.
fn line_ending(edit rng: random.Rng) -> Text {
  comments = ["", " ", "# 9 9", " # task x period 1"]
  breaks = ["\n", "\r\n", "\r"]
  "{comments[rng.below(comments.size)]}{breaks[rng.below(breaks.size)]}"
}

test "every task and every measured run is read as written, whatever the layout" (
  written: List<WrittenTask>,
  seed: Int,
) {
  var rng = random.new(seed), text = ""
  for level, task in written {
    // The names fall, so that putting them in order would change the priorities.
    for line in task.lines("t{written.size - level}", edit rng) {
      text.add("{line}{line_ending(edit rng)}")
      if rng.below(4) == 0 { text.add("  {line_ending(edit rng)}") }
    }
  }

  tasks = parse(text)
  expect tasks.size == written.size
  for level, task in tasks {
    given = written[level]
    expect task.name == "t{written.size - level}" and task.period == given.period
    expect task.deadline == (given.deadline else given.period)
    expect task.offset == (given.offset else 0)
    measured = given.bins.filter(((_, count)) => count > 0) + [(given.last, 1)]
    expect task.bins.map(bin => (Int(bin.time), Int(bin.count))).sorted()
      == measured.map(((time, count)) => (Int(time), Int(count))).sorted()
  }
}

test "a mistake's line number counts each kind of line break once" {
  end = each("\n", "\r\n", "\r")
  expect complaint("# a{end}{end}task a period 5{end}1{end}").starts_with("line 4: ")
}
