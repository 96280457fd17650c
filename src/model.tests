// A slow and obvious scheduler for tiny workloads, which the analysis, its specification and the
// kernel are compared with. It moves one tick at a time, and finds chances by trying every
// combination of costs.
import ./chance { whole }
import ./measured { MeasuredBin, MeasuredTask }
import ./workload { Workload }

type Period = Int where 3 <= it <= 7
type Deadline = Int where 1 <= it <= 7
type Small = Int where 0 <= it <= 3
type Odds = Int where 1 <= it <= 3
type Span = Int where 4 <= it <= 7
type TinyTasks = List<TinyTask> where 1 <= it.size <= 3

// It takes the first cost `odds` times as often as the second. Either may be the larger, or 0.
pub data TinyTask {
  period: Period,
  deadline: Deadline,
  offset: Small,
  costs: [Small; 2],
  odds: Odds,
}

pub data Tiny { tasks: TinyTasks, span: Span }

pub fn Tiny.measured(self) -> List<MeasuredTask> {
  @tasks.map(task => MeasuredTask {
    name: "t",
    period: task.period,
    deadline: task.deadline,
    offset: task.offset,
    bins: [
      MeasuredBin { time: task.costs[0], count: task.odds },
      MeasuredBin { time: task.costs[1], count: 1 },
    ],
  })
}

pub fn Tiny.workload(self) -> Workload { Workload.new(@measured(), @span) }

// The same tasks as a user would write them, named t0, t1 and t2.
pub fn Tiny.file(self) -> Text {
  var text = ""
  for level, task in @tasks {
    text.add("task t{level} period {task.period} deadline {task.deadline} offset {task.offset}\n")
    text.add("{task.costs[0]} {task.odds}\n{task.costs[1]} 1\n")
  }

  text
}

// A computer that does `work` of the measured one's work in `time`.
pub table Computer | work: Int | time: Int {
  measured         | 1         | 1
  half             | 1         | 2
  slower           | 3         | 4
  quicker          | 5         | 4
  double           | 2         | 1
  triple           | 3         | 1
}

pub fn Computer.percent(self) -> Int { 100 * @work / @time }

// Every period times its task's count of runs divides this.
const ticks = 5040

// The mean and the worst work that a task and those above it release in that many ticks.
fn Tiny.work(self, level: Int) -> (Int, Int) {
  var mean = 0, worst = 0
  for task in @tasks[..level + 1] {
    jobs = ticks / task.period
    mean += jobs / (task.odds + 1) * (task.odds * task.costs[0] + task.costs[1])
    worst += jobs * max(task.costs[0], task.costs[1])
  }

  (mean, worst)
}

pub fn Tiny.is_overloaded(self, level: Int, computer: Computer = :measured) -> Bool {
  @work(level).0 * computer.time >= ticks * computer.work and not @fits_at_worst(level, computer)
}

pub fn Tiny.fits_at_worst(self, level: Int, computer: Computer = :measured) -> Bool {
  @work(level).1 * computer.time <= ticks * computer.work
}

// The mean and the worst load of all the tasks, as percentages.
pub fn Tiny.loads(self, computer: Computer) -> (F64, F64) {
  (mean, worst) = @work(@tasks.size - 1)
  full = F64(ticks * computer.work)
  (F64(100 * mean * computer.time) / full, F64(100 * worst * computer.time) / full)
}

pub data Job { level: Int, release: Int, due: Int }

// Lists the jobs in the order in which they get the processor, up to the span's last deadline.
pub fn jobs_of(workload: Workload) -> List<Job> {
  end = workload.span + (workload.tasks.map(task => task.deadline).max() else 0)
  var jobs = List<Job>()
  for level, task in workload.tasks {
    for release in Int(task.offset)..Int(end) by Int(task.period) {
      jobs.push(Job { level, release, due: release + Int(task.deadline) })
    }
  }

  jobs
}

pub fn Tiny.jobs(self) -> List<Job> { jobs_of(@workload()) }

// Says which jobs are late, if they take these costs.
pub fn lateness(jobs: [Job], costs: [Int]) -> List<Bool> {
  var left = copy costs, is_done = jobs.map(_ => false), is_late = jobs.map(_ => true)
  for now in 0..=(jobs.map(job => job.due).max() else 0) {
    // Jobs that have nothing left to do finish before this tick's releases, and then after them.
    for released_by in [now - 1, now] {
      for i, job in jobs {
        if is_done[i] or job.release > released_by { continue }
        if left[i] > 0 {
          if released_by == now { left[i] -= 1 }
          break
        }

        is_done[i] = true
        is_late[i] = now > job.due
      }
    }
  }

  is_late
}

pub data Ratio { part: Int, total: Int }

// The least weight that isn't below the ratio.
pub fn Ratio.least_weight(self) -> Int {
  whole.mul_div(@part, @total, :ceiling) else panic("it's a chance")
}

// Says whether being late in `late` of 2,000 runs fits this chance. By Hoeffding's bound, luck is
// this far out less than once in 1e13 tries.
pub fn Ratio.explains(self, late: Int) -> Bool {
  margin = if 0 < @part < @total { 180 } else { 0 }
  (late * @total - 2000 * @part).abs() <= margin * @total
}

// Returns, for each task, the exact chance that each of its jobs in the span is late.
pub fn Tiny.exact_chances(self, computer: Computer = :measured) -> List<List<Ratio>> {
  // Each unit of time is split into `work` ticks, and a unit of measured work takes `time` of them.
  jobs = @jobs()
    .map(job => Job { ..job, release: job.release * computer.work, due: job.due * computer.work })
  var late_ways = jobs.map(_ => 0), all_ways = 0
  for choices in 0..1 << jobs.size {
    var costs = List<Int>(), ways = 1
    for i, job in jobs {
      choice = (choices >> i) & 1
      costs.push(@tasks[job.level].costs[choice] * computer.time)
      if choice == 0 { ways *= @tasks[job.level].odds }
    }

    all_ways += ways
    for i, is_late in lateness(jobs, costs) {
      if is_late { late_ways[i] += ways }
    }
  }

  var chances = @tasks.map(_ => List<Ratio>())
  for i, job in jobs {
    if job.release < @span * computer.work {
      chances[job.level].push(Ratio { part: late_ways[i], total: all_ways })
    }
  }

  chances
}

// The chance of each amount of unfinished work. More than it has room for is forgotten, so a chance
// of lateness can be a little low, but never high.
fn with_job(chances: [F64], task: TinyTask, from: Int) -> List<F64> {
  var next = List.filled(chances.size, 0.0)
  second = 1.0 / F64(task.odds + 1)
  for work, chance in chances {
    if work < from {
      next[work] += chance
    } else {
      next[min(work + task.costs[0], next.size - 1)] += chance * (1.0 - second)
      next[min(work + task.costs[1], next.size - 1)] += chance * second
    }
  }

  next
}

fn tick(edit chances: List<F64>) {
  idle = chances.remove(0)
  chances[0] += idle
  chances.push(0.0)
}

fn TinyTask.releases(self, now: Int) -> Bool { now >= @offset and (now - @offset) % @period == 0 }

// Returns the highest chance of lateness among a task's jobs before `end`, in floats. It can go far
// beyond the span, since it follows only how much work is left.
pub fn Tiny.highest_chance(self, level: Int, end: Int) -> F64 {
  var backlog = List.filled(300, 0.0), highest = 0.0
  backlog[0] = 1.0
  for now in 0..end {
    for task in @tasks[..level + 1] {
      if task.releases(now) { backlog = with_job(backlog, task, 0) }
    }

    if @tasks[level].releases(now) {
      // A job with 20 ticks to go is as late as one with more.
      var left = copy backlog[..20]
      left.push(backlog[20..].sum())
      for later in now + 1..=now + @tasks[level].deadline {
        tick(edit left)
        for task in @tasks[..level] {
          if task.releases(later) { left = with_job(left, task, 1) }
        }
      }

      highest = max(highest, left[1..].sum())
    }

    tick(edit backlog)
  }

  highest
}

pub fn Tiny.mean_percent(self, level: Int) -> Int { (100 * @work(level).0).ceil_div(ticks) }
