// Puts the bounds beside the simulation's results, as text.
import printf { replace_control_chars }
import unicode
import ./chance { Chance, whole }
import ./cycle { full_span, has_short_span }
import ./load { fits_at_worst, is_overload }
import ./speed { measured_speed }
import ./units { in_user_unit }
import ./verdict { Verdict, contradicts }
import ./workload { Workload }

// The lists have an item for each task, and those of `late_runs` have one for each job.
pub data Report {
  workload: Workload,
  tolerance: Chance,
  is_forever: Bool = false,
  verdicts: List<Verdict>,
  runs: Size,
  late_runs: List<List<Int>>,
}
  where verdicts.size == workload.tasks.size and late_runs.size == verdicts.size,
    every level, verdict in verdicts { late_runs[level].size == verdict.bounds.size },
    every verdict in verdicts { (verdict.forever is not none) == is_forever }

const job_headings: List<Text> = ["task", "job", "release", "due", "bound", "simulated"]
const job_columns: List<unicode.Align> = [:left, :right, :right, :right]

pub fn Report.job_table(self) -> Text {
  claim result == unicode.format_table(@job_rows(), job_columns)

  unicode.format_table(@job_rows(), job_columns)
}

fn Report.job_rows(self) -> List<List<Text>> {
  // After the headings, each job has one row, in order, and there are no others.
  claim result.size == @first_row_of(@verdicts.size) and result[0] == job_headings
  claim every level, verdict in @verdicts {
    every job in 0..verdict.bounds.size {
      @shows_job(result[@first_row_of(level) + job], level, job)
    }
  }

  var rows: List<List<Text>> = [job_headings]
  for level, verdict in @verdicts {
    task = @workload.tasks[level]
    for job, bound in verdict.bounds {
      release = in_user_unit(task.release_of(job), @workload.unit)
      due = release + in_user_unit(task.deadline, @workload.unit)
      rows.push([
        task.name,
        "{job + 1}",
        "{release}",
        "{due}",
        "{bound.chance}",
        @simulated(level, job),
      ])
    }
  }

  rows
}

spec fn Report.first_row_of(self, level: Int) -> Int {
  1 + @verdicts.first_items(level).sum(verdict => verdict.bounds.size)
}

spec fn Report.shows_job(self, row: [Text], level: Int, job: Int) -> Bool {
  (task, unit) = (@workload.tasks[level], @workload.unit)
  release = (task.offset + job * task.period) / unit
  row.size == 6
    and row[0] == task.name
    and row[1] == signed_decimal(job + 1)
    and row[2] == signed_decimal(release)
    and row[3] == signed_decimal(release + task.deadline / unit)
    and row[4] == @verdicts[level].bounds[job].chance.text()
    and row[5] == share_of_runs(@late_runs[level][job], @runs)
}

const task_headings: List<Text> = ["task", "jobs", "worst job", "bound", "simulated", "verdict"]

const forever_headings: List<Text> = [
  "task", "jobs", "worst job", "bound", "simulated", "forever", "verdict",
]

const task_columns: List<unicode.Align> = [:left, :right, :right]

pub fn Report.task_table(self) -> Text {
  claim result == unicode.format_table(@task_rows(), task_columns)

  unicode.format_table(@task_rows(), task_columns)
}

fn Report.task_rows(self) -> List<List<Text>> {
  claim result.size == 1 + @verdicts.size
  claim result[0] == if @is_forever { forever_headings } else { task_headings }
  claim every level in 0..@verdicts.size { result[1 + level] == @task_row(level) }

  var rows: List<List<Text>> = [if @is_forever { forever_headings } else { task_headings }]
  for level in 0..@verdicts.size { rows.push(@task_row(level)) }
  rows
}

fn Report.task_row(self, level: Size) -> List<Text> {
  spec judged = @verdicts[level]
  spec last = if @is_forever { 6 } else { 5 }
  claim result.size == last + 1 and result[0] == @workload.tasks[level].name
  claim result[1] == "{judged.bounds.size}"
  claim if judged.forever is some(shown) { result[5] == "{shown.bound.chance}" }
  claim (result[last] == "acceptable") == judged.is_acceptable
  claim (result[last] == "overloaded") == judged.is_overloaded
  claim judged.is_acceptable or judged.is_overloaded or result[last] == "over tolerance"

  // The figures are all one job's, and no job of the task is riskier than they say.
  claim any worst, shown in judged.bounds {
    result[2] == "{worst + 1}"
      and result[3] == "{shown.chance}"
      and result[4] == share_of_runs(@late_runs[level][worst], @runs)
      and (every bound in judged.bounds { bound.chance.weight <= shown.chance.weight })
      and every bound in judged.bounds[..worst] { bound.chance.weight < shown.chance.weight }
  }

  verdict = @verdicts[level]
  job = verdict.worst_job()
  var row: List<Text> = [
    @workload.tasks[level].name,
    "{verdict.bounds.size}",
    "{job + 1}",
    "{verdict.bounds[job].chance}",
    @simulated(level, job),
  ]

  if verdict.forever is some(shown) { row.push("{shown.bound.chance}") }
  row.push(word_for(verdict))
  row
}

fn word_for(verdict: Verdict) -> Str {
  if verdict.is_overloaded { return "overloaded" }
  if verdict.is_acceptable { "acceptable" } else { "over tolerance" }
}

fn Report.simulated(self, level: Size, job: Size) -> Text {
  share_of_runs(@late_runs[level][job], @runs)
}

// The share of the runs in which a job was late, and their number.
fn share_of_runs(late: Int, runs: Size) -> Text {
  if runs == 0 { return "-" }
  if late == 0 { return "0" }
  share = Chance { weight: whole.mul_div(late, runs, :ceiling) else panic("late <= runs") }
  "{share.rounded_up()} ({late})"
}

pub fn Report.conclusion(self) -> Text {
  // A report about another computer says so.
  claim if @workload.speed != measured_speed {
    result.contains("Speed: {@workload.speed}% of the measured computer.\n")
  }

  // No reason that later jobs may have worse odds is passed over in silence.
  claim if is_overload(@workload.tasks) { result.contains("Work piles up") }
  claim if not @is_forever and has_short_span(@workload) {
    result.contains("The span is under two cycles")
  }

  claim if not @is_forever
      and not fits_at_worst(@workload.tasks)
      and not is_overload(@workload.tasks) {
    result.contains("Work can carry over")
  }

  var text = @speed_line()
  text.add(@load_line())
  text.add(@pile_up_warning())
  text.add(@short_span_warning())
  text.add(@carry_over_warning())
  text.add(@simulation_line())
  text.add(@advice_on_points())
  text.add(@unsettled_lines())
  text + @count_line()
}

// Each of these returns whole lines, or nothing if the report doesn't call for them.

fn Report.speed_line(self) -> Text {
  if @workload.speed == measured_speed { return "" }
  "Speed: {@workload.speed}% of the measured computer.\n"
}

fn Report.load_line(self) -> Text {
  loads = @workload.loads
  "Load: {loads.mean} on average, and {loads.worst} if every job takes its worst.\n"
}

fn Report.pile_up_warning(self) -> Text {
  // The warning goes by the same exact loads as the verdicts.
  claim result.is_empty() == not is_overload(@workload.tasks)
  claim result.is_empty() or result.contains("Work piles up")

  if @workload.fit() is not :piles_up { return "" }
  "Work piles up at this load, so a longer span would show worse odds.\n"
}

fn Report.short_span_warning(self) -> Text {
  claim if not @is_forever and has_short_span(@workload) {
    result.contains("The span is under two cycles")
  }

  if @is_forever or not has_short_span(@workload) { return "" }
  warning = "The span is under two cycles, so later jobs may have worse odds."
  span = full_span(@workload.tasks, @workload.unit) else return "{warning}\n"
  "{warning} Try --span {in_user_unit(span, @workload.unit)}.\n"
}

fn Report.carry_over_warning(self) -> Text {
  claim if not @is_forever and @workload.fit() is :carries_over {
    result.contains("Work can carry over")
  }

  if @is_forever or @workload.fit() is not :carries_over { return "" }
  "Work can carry over between cycles, so later jobs may have worse odds. Try --forever.\n"
}

fn Report.simulation_line(self) -> Text {
  if @runs == 0 { return "" }
  outcome = match @contradiction() {
    none => "consistent with every bound"
    some((level, job)) => "CONTRADICTING the bound of job {job + 1} of {@name_of(level)}"
  }

  "Simulation: {@runs.with_noun("run")}, {outcome}.\n"
}

fn Report.advice_on_points(self) -> Text {
  var text = ""
  for level in 0..@verdicts.size {
    if @reason_for_more_points(level) is some(reason) {
      text.add("The bound of {@name_of(level)} {reason}. Try more --points.\n")
    }
  }

  text
}

fn Report.unsettled_lines(self) -> Text {
  var text = ""
  for level, verdict in @verdicts {
    if verdict.forever is some(shown) and not shown.has_settled {
      text.add("The forever bound of {@name_of(level)} did not settle, so it may be loose.\n")
    }
  }

  text
}

fn Report.count_line(self) -> Text {
  acceptable = @verdicts.count(verdict => verdict.is_acceptable)
  tasks = @verdicts.size.with_noun("task")
  heading = if @is_forever { "Acceptable forever" } else { "Acceptable" }
  "{heading} at a tolerance of {@tolerance}: {acceptable} of {tasks}.\n"
}

fn Report.name_of(self, level: Size) -> Text { replace_control_chars(@workload.tasks[level].name) }

// Says why the bound of a task that's over tolerance may be well over the truth.
fn Report.reason_for_more_points(self, level: Size) -> Str? {
  verdict = @verdicts[level]
  if verdict.is_acceptable or verdict.is_overloaded { return none }
  job = verdict.worst_job()
  expected_late = F64(verdict.bounds[job].chance.weight) / F64(whole) * F64(@runs)

  // The margin keeps luck from deciding it when there are few late runs.
  if expected_late > 2.0 * F64(@late_runs[level][job]) + 30.0 {
    return "is far above its simulation"
  }

  deciding = try verdict.deciding_bound()
  if deciding.is_merged { "comes from merged points, so it may be loose" } else { none }
}

// Finds the first job that was late more often than its bound can explain.
pub fn Report.contradiction(self) -> (Size, Size)? {
  // Every job's own late runs are held against its own bound.
  claim (result is not none) == @is_contradicted()
  claim if result is some((level, job)) { @is_contradicted_at(level, job) }

  // A job that can't be late, and was, is never put down to luck.
  claim every level, verdict in @verdicts {
    every job, bound in verdict.bounds {
      if bound.chance.weight == 0 and @late_runs[level][job] > 0 { result is not none }
    }
  }

  jobs = @verdicts.sum(verdict => verdict.bounds.size)
  for level, verdict in @verdicts {
    for job, bound in verdict.bounds {
      if contradicts(bound.chance, @late_runs[level][job], @runs, jobs) { return (level, job) }
    }
  }

  none
}

pub spec fn Report.is_contradicted(self) -> Bool {
  any level, verdict in @verdicts {
    any job in 0..verdict.bounds.size { @is_contradicted_at(level, job) }
  }
}

spec fn Report.is_contradicted_at(self, level: Int, job: Int) -> Bool {
  jobs = @verdicts.sum(verdict => verdict.bounds.size)
  contradicts(@verdicts[level].bounds[job].chance, @late_runs[level][job], @runs, jobs)
}
