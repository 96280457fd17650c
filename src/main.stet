// The odds command: reads the tasks, bounds and simulates them, and prints the report.
import cli
import io
import system
import ./analysis
import ./chance { Chance, chances_of, whole }
import ./cycle { full_span, has_short_span, later_jobs_are_no_riskier }
import ./exact { bounds_every_job, bounds_for_ever, raising_bounds }
import ./forever
import ./load { fewer_tasks_fit, fits_at_worst, is_overload }
import ./merge_plan { PointLimit }
import ./report { Report }
import ./simulation
import ./speed { Speed, are_at_speed }
import ./task_file
import ./units { UserLength }
import ./verdict { Verdict }
import ./workload { Workload }

// Bounds each job's chance of missing its deadline, and checks the bounds by simulation.
//
// FILE, or - for standard input, lists the tasks from the highest priority down. Each is a line
// `task NAME period TIME [deadline TIME] [offset TIME]`, and then a line `TIME COUNT` for each bin
// of its histogram.
data Options {
  file: cli.FileOrDash,
  span: UserLength?,          // judge the jobs released before this time; needed without --forever
  forever: Bool,              // judge each task by a bound on every job that it will ever release
  tolerance: Chance,          // the highest acceptable chance that a job is late, such as 1e-6
  speed: Speed = 100,         // the speed of the computer to try, against the measured one
  points: PointLimit = 2000,  // how many points a distribution keeps; more are tighter, but slower
  runs: Size = 10_000,        // how many times to simulate the span
  seed: Int = 1,              // for the simulation's random numbers
  summary: Bool,              // print only each task's worst job
} where forever or span is not none, "--span is needed"

Options is cli.Cli {
  file as "FILE",
  span as "--span TIME",
  tolerance as "--tolerance CHANCE",
  speed as "--speed PERCENT"
}

table Exit       | code: u8 {
  all_acceptable | 0
  unacceptable   | 1
  trouble        | 2
  contradicted   | 3
}

type NotUtf8 {}

NotUtf8 is Shown {
  fn text(self) -> Text { "the input isn't UTF-8" }
}

fn read_workload(options: Options) -> Workload {
  claim if succeeds { result.speed == options.speed }
  claim if succeeds and options.span is some(span) { result.span == span * result.unit }
  claim if succeeds and options.span is none { full_span(result.tasks, result.unit) == result.span }

  // No task is dropped or reordered on its way from the parser, and only its running times change.
  claim if succeeds {
    last task_file.parse returned tasks
      and are_at_speed(result.tasks, tasks, options.speed, result.unit)
  }

  // On the measured computer, a tick is the user's unit, so no number changes at all.
  claim if succeeds and options.speed == 100 { result.unit == 1 }

  input = io.reader_or_stdin(options.file.path()).read_all()
  text = input.utf8() else fail NotUtf8 {}
  tasks = task_file.parse(text)
  match options.span {
    some(span) if not options.forever => Workload.new(tasks, span, options.speed)
    else => Workload.for_ever(tasks, options.span, options.speed)
  }
}

fn assess(take workload: Workload, options: Options) -> Report {
  claim result.workload == old workload and result.tolerance == options.tolerance
  claim result.verdicts.size == (old workload).tasks.size

  // The simulation is the one that the user asked for.
  claim result.runs == options.runs
  claim result.late_runs == simulation.late_counts(old workload, options.runs, options.seed)

  // Every job in the span is reported, and none with less than its exact chance of being late.
  claim every level, verdict in result.verdicts {
    bounds_every_job(chances_of(verdict.bounds), (old workload).tasks, level, (old workload).span)
  }

  // If the worst case fits and the span isn't short, no later job is riskier than the worst in it.
  claim if fits_at_worst((old workload).tasks) and not has_short_span(old workload) {
    every level, verdict in result.verdicts {
      bounds_for_ever(
        verdict.bounds[verdict.worst_job()].chance.weight,
        (old workload).tasks,
        level,
      )
    }
  }

  // No job, however long the line has run, is likelier to be late than its task's forever bound.
  claim every level, verdict in result.verdicts {
    if verdict.forever is some(shown) { shown.is_right_for((old workload).tasks, level) }
  }

  // A task with a printed bound of 1 in the span is never said not to have settled.
  claim every verdict in result.verdicts {
    if verdict.forever is some(shown)
        and any bound in verdict.bounds { bound.chance.weight == whole } {
      shown.bound.chance.weight == whole and shown.has_settled
    }
  }

  // A task is overloaded just when its work and that of the tasks above it piles up.
  claim every level, verdict in result.verdicts {
    verdict.is_overloaded == is_overload((old workload).tasks[..level + 1])
  }

  // A task is acceptable just when it isn't overloaded and is within the user's tolerance. That
  // goes by its forever bound with --forever, and otherwise by all its bounds in the span.
  claim result.is_forever == options.forever
  claim every verdict in result.verdicts {
    verdict.is_acceptable == (not verdict.is_overloaded and verdict.is_within(options.tolerance))
  }

  bounds = analysis.bounds(workload, options.points)
  lasting = if options.forever { forever.bounds(workload, bounds, options.points) } else { [] }
  verdicts = List.filled_by(bounds.size, level => {
    is_overloaded = workload.fit_down_to(level) is :piles_up
    Verdict.of(bounds[level], options.tolerance, is_overloaded, lasting.get(level))
  })

  prove every level, verdict in verdicts {
    bounds_every_job(chances_of(verdict.bounds), workload.tasks, level, workload.span)
  } by {
    raising_bounds(
      chances_of(bounds[level]),
      chances_of(verdict.bounds),
      workload.tasks,
      level,
      workload.span,
    )
  }

  prove if fits_at_worst(workload.tasks) and not has_short_span(workload) {
    every level, verdict in verdicts {
      bounds_for_ever(verdict.bounds[verdict.worst_job()].chance.weight, workload.tasks, level)
    }
  } by {
    prove every level, verdict in verdicts {
      bounds_for_ever(verdict.bounds[verdict.worst_job()].chance.weight, workload.tasks, level)
    } by {
      fewer_tasks_fit(workload.tasks, level + 1)
      later_jobs_are_no_riskier(
        chances_of(verdict.bounds),
        verdict.bounds[verdict.worst_job()].chance.weight,
        workload.tasks,
        workload.span,
        level,
      )
    }
  }

  late_runs = simulation.late_counts(workload, options.runs, options.seed)
  Report {
    workload,
    tolerance: options.tolerance,
    is_forever: options.forever,
    verdicts,
    runs: options.runs,
    late_runs,
  }
}

fn exit_for(report: Report) -> Exit {
  claim if result is :all_acceptable {
    every verdict in report.verdicts { verdict.is_acceptable }
  }

  claim if result is :unacceptable {
    any verdict in report.verdicts { not verdict.is_acceptable }
  }

  claim (result is :contradicted) == report.is_contradicted()
  claim result is not :trouble

  if report.contradiction() is not none { return :contradicted }
  if report.verdicts.all(verdict => verdict.is_acceptable) {
    :all_acceptable
  } else {
    :unacceptable
  }
}

fn print(report: Report, is_summary: Bool) fails io.Error {
  spec summary = "{report.task_table()}\n{report.conclusion()}"
  claim if succeeds and is_summary { io.printed() == summary.bytes }
  claim if succeeds and not is_summary { io.printed() == "{report.job_table()}\n{summary}".bytes }

  io.with_stdout(add => {
    if not is_summary { add("{report.job_table()}\n") }
    add("{report.task_table()}\n{report.conclusion()}")
  })
}

fn complain(message: Str) -> Exit {
  _ = io.report(Exit.trouble.code, "odds: {system.unquoted_line(message)}")
  :trouble
}

fn run(options: Options) -> Exit {
  // What's printed is the assessment of the workload that was read, with the user's own options.
  claim before read_workload(given) { identical(given, options) }
  claim before assess(workload, given) {
    identical(given, options) and last read_workload returned found and found == workload
  }

  claim before print(report, is_summary) {
    is_summary == options.summary and last assess returned assessed and assessed == report
  }

  // Unless something went wrong, one report was printed, and the status is that report's.
  claim if result is not :trouble {
    print.calls.size == 1 and any print(report, _) returned _ { result == exit_for(report) }
  }

  // It only exits with 0 if it printed a report that accepts every task, and isn't contradicted.
  claim if result.code == 0 {
    any print(report, _) returned _ {
      not report.is_contradicted() and every verdict in report.verdicts { verdict.is_acceptable }
    }
  }

  // It never exits with 0 if the work of all the tasks piles up.
  claim if result.code == 0 {
    any print(report, _) returned _ { not is_overload(report.workload.tasks) }
  }

  workload = read_workload(options) catch e { return complain("{e}") }
  report = assess(workload, options)

  // If the work of all the tasks piles up, the lowest is overloaded.
  spec lowest = report.verdicts[report.verdicts.size - 1]
  prove lowest.is_overloaded == is_overload(report.workload.tasks)

  print(report, options.summary) catch e { return complain("the output is incomplete: {e}") }
  exit_for(report)
}

fn main() -> u8 {
  claim every run returned status { result == status.code }

  // A valid command line is always run, just as it was given.
  claim cli.read<Options> called
  claim after cli.read<Options> returned _ { run called }
  claim before run(given) {
    last cli.read<Options> returned parsed and identical(given, parsed)
  }

  options = cli.read<Options>("odds") catch e { return cli.report(e) }
  run(options).code
}
