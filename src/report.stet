// Puts the bounds beside the simulation's results, as text.
import printf { replace_control_chars }
import unicode
import ./chance { Chance, whole }
import ./verdict { Verdict, contradicts }
import ./workload { Task, Workload }

// The lists have an item for each task, and those of `late_runs` have one for each job.
pub data Report {
  workload: Workload,
  tolerance: Chance,
  verdicts: List<Verdict>,
  runs: Size,
  late_runs: List<List<Int>>,
}

pub fn Report.job_table(self) -> Text {
  var rows: List<List<Text>> = [["task", "job", "release", "due", "bound", "simulated"]]
  for level, task in @workload.tasks {
    for job, bound in @verdicts[level].bounds {
      release = task.release_of(job)
      due = release + task.deadline
      rows.push([task.name, "{job + 1}", "{release}", "{due}", "{bound}", @simulated(level, job)])
    }
  }

  unicode.format_table(rows, [:left, :right, :right, :right])
}

pub fn Report.task_table(self) -> Text {
  var rows: List<List<Text>> = [["task", "jobs", "worst job", "bound", "simulated", "verdict"]]
  for level, verdict in @verdicts {
    job = verdict.worst_job()
    rows.push([
      @workload.tasks[level].name,
      "{verdict.bounds.size}",
      "{job + 1}",
      "{verdict.bounds[job]}",
      @simulated(level, job),
      if verdict.is_acceptable { "acceptable" } else { "over tolerance" },
    ])
  }

  unicode.format_table(rows, [:left, :right, :right])
}

// The share of the runs in which a job was late, and their number.
fn Report.simulated(self, level: Size, job: Size) -> Text {
  if @runs == 0 { return "-" }
  late = @late_runs[level][job]
  if late == 0 { return "0" }
  share = Chance { weight: whole.mul_div(late, @runs, :ceiling) else panic("late <= runs") }
  "{share.rounded_up()} ({late})"
}

pub fn Report.conclusion(self) -> Text {
  mean = @workload.tasks.sum(task => mean_load(task))
  worst = @workload.tasks.sum(task => F64(task.histogram.worst()) / F64(task.period))
  var text =
    "Load: {percent(mean)} on average, and {percent(worst)} if every job takes its worst.\n"
  if mean >= 1.0 and worst > 1.0 {
    text.add("Work piles up at this load, so a longer span would show worse odds.\n")
  }

  if @runs > 0 {
    outcome = match @contradiction() {
      none => "consistent with every bound"
      some(job) => "CONTRADICTING the bound of {job}"
    }

    text.add("Simulation: {@runs.with_noun("run")}, {outcome}.\n")
  }

  for level, task in @workload.tasks {
    if @looks_loose(level) {
      text.add(
        "The bound of {replace_control_chars(task.name)} is far above its simulation. Try more --points.\n"
      )
    }
  }

  acceptable = @verdicts.count(verdict => verdict.is_acceptable)
  tasks = @verdicts.size.with_noun("task")
  text + "Acceptable at a tolerance of {@tolerance}: {acceptable} of {tasks}.\n"
}

// Says whether a task was refused on a bound that the simulation shows to be well over the truth.
fn Report.looks_loose(self, level: Size) -> Bool {
  verdict = @verdicts[level]
  job = verdict.worst_job()
  expected_late = F64(verdict.bounds[job].weight) / F64(whole) * F64(@runs)

  // The margin keeps luck from deciding it when there are few late runs.
  not verdict.is_acceptable and expected_late > 2.0 * F64(@late_runs[level][job]) + 30.0
}

// Names the first job that was late more often than its bound can explain.
pub fn Report.contradiction(self) -> Text? {
  jobs = @verdicts.sum(verdict => verdict.bounds.size)
  for level, verdict in @verdicts {
    for job, bound in verdict.bounds {
      if contradicts(bound, @late_runs[level][job], @runs, jobs) {
        return "job {job + 1} of {replace_control_chars(@workload.tasks[level].name)}"
      }
    }
  }

  none
}

fn mean_load(task: Task) -> F64 {
  work = task.histogram.bins.sum(bin => F64(bin.time) * F64(bin.count))
  work / F64(task.histogram.total) / F64(task.period)
}

fn percent(share: F64) -> Text { "{(100.0 * share).to_fixed(1)}%" }
