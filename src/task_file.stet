// Reads a list of tasks, such as this one. README.md describes the format.
//
//   task camera period 1000 deadline 800 offset 50
//     120 9000   # 9000 of the measured runs took up to 120
//     400 3
import ./histogram { max_count }
import ./measured { MeasuredBin, MeasuredBins, MeasuredTask }
import ./units { UserTime, max_time }

const max_number = min(max_time, max_count)

pub data Mistake { line: Int, message: Text }

pub Mistake is Shown {
  fn text(self) -> Text { "line {@line}: {@message}" }
}

// A line's words, without its comment.
data Line { number: Int, words: List<Str> }

pub fn parse(text: Str) -> List<MeasuredTask> {
  lines = lines_with_words(text)
  var tasks = List<MeasuredTask>(), names = Set<Text>(), start: Size = 0
  while start < lines.size {
    heading = lines[start]
    rest = lines[start + 1..]
    bin_count = rest.find_where(line => line.words.first() == "task") else rest.size
    task = parse_task(heading, rest[..bin_count])
    if names.has(task.name) {
      fail heading.mistake("there's already a task named {task.name}")
    }

    names.add(task.name)
    tasks.push(task)
    start += 1 + bin_count
  }

  tasks
}

fn lines_with_words(text: Str) -> List<Line> {
  // A lone carriage return ends a line too, or a comment would hide the lines after it.
  all_lines = text.trim_prefix("\u{feff}").lines().flat_map(line => line.split('\r').list())
  var lines = List<Line>()
  for index, line in all_lines {
    words = line.cut('#').0.words().list()
    if not words.is_empty() { lines.push(Line { number: index + 1, words }) }
  }

  lines
}

type Property = period | deadline | offset

fn parse_task(heading: Line, bin_lines: [Line]) -> MeasuredTask {
  ["task", name, ..] = heading.words else fail heading.mistake("expected `task NAME period TIME`")
  var given = Map<Property, UserTime>()
  for pair in heading.words[2..].chunks(2) {
    property = Property.from_name(pair[0])
      else fail heading.mistake("expected period, deadline or offset, but found {pair[0]}")
    [_, digits] = pair else fail heading.mistake("the {property.name} has no value")
    if given.has(property) { fail heading.mistake("the {property.name} is given twice") }
    least = if property is :offset { 0 } else { 1 }
    given[property] = heading.whole_number(digits, "the {property.name}", least)
  }

  period = given.get(:period) else fail heading.mistake("{name} has no period")
  MeasuredTask {
    name,
    period,
    deadline: given.get(:deadline) else period,
    offset: given.get(:offset) else 0,
    bins: parse_bins(heading, bin_lines),
  }
}

fn parse_bins(heading: Line, lines: [Line]) -> MeasuredBins {
  var bins = List<MeasuredBin>()
  for line in lines {
    [time_digits, count_digits] =
      line.words else fail line.mistake("expected a running time and a count, or a new task")
    time = line.whole_number(time_digits, "a running time", 0)
    count = line.whole_number(count_digits, "a count", 0)
    if count > 0 { bins.push(MeasuredBin { time, count }) }
  }

  MeasuredBins.of(bins)
    else fail heading.mistake("the task's counts must add up to between 1 and 1e18")
}

fn Line.whole_number(self, digits: Str, what: Str, least: Int) -> Int {
  if digits.to_int() is some(number) and least <= number <= max_number { return number }
  fail @mistake("{what} must be a whole number from {least} to 1e18, but is {digits}")
}

fn Line.mistake(self, take message: Text) -> Mistake { Mistake { line: @number, message } }
