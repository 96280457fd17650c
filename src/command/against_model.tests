// The whole command, compared with the scheduler of src/model.tests.
import server/scenarios { run_command }
import ../chance { whole }
import ../helpers { read_chance }
import ../model { Computer, Tiny }
import ./harness { late_runs_in, rows_of, with_tool }

type Percent = Int where 0 <= it <= 100

test "from the file to the exit code, the command agrees with a tick-by-tick scheduler" (
  tiny: Tiny,
  percent: Percent,
  seed: Int,
) with scenarios {
  expect_same_as_ticks(tiny, :measured, percent, seed)
}

test "its bounds, simulation, loads and verdicts all agree with it on another computer" (
  tiny: Tiny,
  computer: Computer,
  percent: Percent,
  seed: Int,
) with scenarios {
  set_time_limit(120s)
  expect_same_as_ticks(tiny, computer, percent, seed)
}

fn expect_same_as_ticks(tiny: Tiny, computer: Computer, percent: Percent, seed: Int) {
  speed = if computer is :measured { "" } else { " --speed {computer.percent()}" }
  with_tool(() => {
    options = "--span {tiny.span} --tolerance {percent}e-2 --runs 2000 --seed {seed}{speed}"
    result = run_command("- {options}", input: tiny.file())
    [job_table, task_table, conclusion] =
      result.stdout.split_text("\n\n").list() else panic("expected three parts")
    var job_rows = rows_of(job_table), task_lines = List<Text>(), acceptable = 0
    for level, ratios in tiny.exact_chances(computer) {
      task = tiny.tasks[level]
      rows = copy job_rows[..ratios.size]
      job_rows.remove_range(0, ratios.size)
      var worst = 0
      for job, row in rows {
        release = task.offset + job * task.period
        expect row[..4].join(" ") == "t{level} {job + 1} {release} {release + task.deadline}"
        expect ratios[job].explains(late_runs_in(row[5..]))

        // Four digits add at most a thousandth, and the analysis adds a few units before that.
        least = ratios[job].least_weight()
        expect least <= weight_in(row[4]) <= least + least / 999
        if weight_in(row[4]) > weight_in(rows[worst][4]) { worst = job }
      }

      is_within = weight_in(rows[worst][4]) <= percent * (whole / 100)
      var verdict = if is_within { "acceptable" } else { "over tolerance" }
      if tiny.is_overloaded(level, computer) { verdict = "overloaded" }
      if verdict == "acceptable" { acceptable += 1 }
      figures = rows[worst][4..].join(" ")
      task_lines.push("t{level} {rows.size} {worst + 1} {figures} {verdict}")
    }

    expect job_rows.is_empty()
    expect rows_of(task_table).map(row => row.join(" ")) == task_lines
    expect conclusion.contains(": {acceptable} of {tiny.tasks.size} task")
    (mean, most) = tiny.loads(computer)
    speed_line = "Speed: {computer.percent()}% of the measured computer.\n"
    expect conclusion.starts_with(
      "{if computer is :measured { "" } else { speed_line }}Load: {mean.to_fixed(1)}% on average, "
        + "and {most.to_fixed(1)}% if"
    )

    lowest = tiny.tasks.size - 1
    expect conclusion.contains("Work piles up") == tiny.is_overloaded(lowest, computer)
    expect conclusion.contains("Work can carry over")
      == (not tiny.fits_at_worst(lowest, computer) and not tiny.is_overloaded(lowest, computer))
    expect result.exit_code == if acceptable == tiny.tasks.size { 0 } else { 1 }
  })
}

fn weight_in(cell: Str) -> Int { read_chance(cell).weight }
