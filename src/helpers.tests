// Ways to build the values that many modules' tests start from.
import ./chance { Bound, Chance }
import ./histogram { Bin, Histogram }
import ./task_file { parse }
import ./workload { Task, Workload }

pub fn read_chance(text: Str) -> Chance { Chance.read(text) else panic("not a chance") }

pub fn unmerged(chances: [Chance]) -> List<Bound> {
  chances.map(chance => Bound { chance, is_merged: false })
}

// The tasks with the file's own numbers, as they'd be in ticks on the measured computer.
pub fn tasks_of(text: Str) -> List<Task> {
  parse(text).map(task => {
    bins = task.bins.map(bin => Bin { time: bin.time, count: bin.count })
    Task {
      name: task.name,
      period: task.period,
      deadline: task.deadline,
      offset: task.offset,
      histogram: Histogram.of(bins) else panic("it has bins"),
    }
  })
}

pub fn workload_of(text: Str, span: Int) -> Workload { Workload.new(parse(text), span) }

// A task of period 10 whose backlog is a random walk in steps of 5. In the long run, that's at
// least k steps with a chance of 1 / 3^k. All its times are multiplied by `scale`.
pub fn walking_task(deadline: Int, scale: Int = 1) -> Text {
  "task a period {10 * scale} deadline {deadline * scale}\n{5 * scale} 3\n{15 * scale} 1\n"
}
