# Notes

## Open questions about the spec
None.

## Rules that must always hold
1. No probability is lost or invented: every distribution's integer weights sum to the same whole.
2. Rounding and merging never make a job look less likely to be late than it is, from reading the
   histogram to printing the figure.
3. With `--forever`, a task is acceptable just when it isn't overloaded and its forever bound is
   within my tolerance. Without it, a task is acceptable just when it isn't overloaded, it has jobs,
   and all their bounds are within my tolerance.
4. Every job in my span gets a bound, and it counts all the work that can delay that job.
5. The simulation is a real second opinion: it shares no scheduling or rounding code with the
   analysis, and I'm told if it contradicts a bound.
6. A report that says that work piles up never exits with 0.
7. Without `--forever`, if none of the three warnings is printed, no job after the span is likelier
   to be late than its task's highest bound says.
8. No job, however long the line has run, is likelier to be late than its task's forever bound says.
   Stopping early, rounding and merging never put it under the truth.
9. Without `--speed`, or at 100, the report and the exit code are those of the measured computer,
   with no line about the speed.
10. The bounds, the simulation and the loads in one report are all about the same computer, the one
    that I asked for.
11. If a task is `over tolerance` and gets no advice to try more points, more points wouldn't make
    it acceptable.

## Other rules
- The processor is idle at time 0, and the bounds are for the jobs released in the span. Tasks go on
  releasing jobs after it, so its last jobs are preempted like any others.
- A late job runs to its end, and delays what waits behind it.
- A job that starves is followed to its deadline, however long that takes. One with time to spare
  before a distant deadline isn't followed to its end. That adds at most 1e-12 to what following it
  would give, before rounding, and never takes its bound under the truth.
- The command never adds points by itself. It only suggests them.
- A task that's `over tolerance` is told that its bound "comes from merged points" just if any were
  merged for want of `--points` on the way to its worst job's bound, or with `--forever` to its
  forever bound. A merged histogram of that task or one above it always counts. Merges that only
  its other jobs in the span needed don't. The line changes no figure, verdict or exit code.
- A task whose bound is far above its simulation gets only that line. The two kinds of advice come
  together, in the order of the tasks, after the simulation's line.
- No two tasks share a priority or a name, and a task's own jobs run in the order of their release.
- A job that finishes at its deadline is on time. One that finishes just as a higher job is released
  isn't preempted.
- A running time may be 0. Such a job still has to wait for the processor.
- A line of the file, and so a comment, ends at LF, CR LF or a lone CR.
- A histogram's bins may come in any order, repeat a time or have a count of 0. Its counts have to
  add up to between 1 and 1e18.
- `--speed` never rounds a running time, which may become a fraction of my unit. If the new times are
  all whole, the figures are just those of a file that has them.
- The numbers in the file, and the limits of `--forever`, are the same at any speed.
- Unless the speed is 100, a line gives it just before the load, with or without `--summary`.
- A span that ends before some task's first release is refused. So is a workload whose span, longest
  deadline and worst-case work, at the speed that I asked for, add up to more than 1e18.
- A tolerance has at most 18 decimal places, and a bound that equals it is within it.
- A job that can't be late has a bound of 0, so a tolerance of 0 asks for the worst case. Any other
  job's bound is at least 1e-18.
- A task's worst job is the first that has its highest bound.
- The simulation contradicts a bound only if luck would do that in under one report in a billion.
  It never changes a verdict.
- The same input and seed give the same report, on any number of cores.
- If the mean load is 100% or more and the worst is over 100%, the report warns that work piles up.
  That goes by the exact loads, and not the rounded ones that are printed.
- A task is overloaded if it and the tasks above it meet that same test. Its verdict is `overloaded`
  whatever its bounds and the tolerance, so the run exits with 1, or with 3 for a contradiction. It
  keeps its figures and its worst job, and gets no advice to try more points.
- A cycle is the least common multiple of all the periods, and N is the latest offset plus two
  cycles. Without `--forever`, a span that's under N gets a warning, which changes no verdict and no
  exit code. It comes after the load and any "Work piles up", and before the simulation's line, with
  or without `--summary`.
- That warning suggests N, unless that's over 1e18. It does so even if that span would be refused
  for its deadline and work. Without `--forever`, no cycle is refused for its size.
- Without `--forever`, if the exact worst load is over 100% and work doesn't pile up, the report
  warns that work can carry over. That comes after any warning of a short span and before the
  simulation's line, and changes no verdict and no exit code.
- A forever bound is rounded up like any other, and is never under its task's highest bound in the
  span. An overloaded task's is 1. If the exact worst load of the task and those above it is at most
  100%, it's the highest bound over a span of N, or over my span if that's longer. Otherwise it's
  never 0 and, merging and rounding aside, at most 1e-12 above the least figure that holds for all
  the task's jobs.
- If getting that close would take too long, the task gets a safe figure, 1 if need be, and a line
  that says that it did not settle. Those lines come in order, just before the report's last. A task
  with a bound that's printed as 1 in the span gets 1 and no such line.
- With `--forever`, the job table, the other columns, the simulation and the line that a bound is
  far above it still cover just the span, which is N if it's left out.
- With `--forever`, a run is refused at once, whatever the span, if N is over 1e18 or over 2,000,000
  jobs are released before it. So is a workload that would be refused at a span of N.
- A control character in a task's name is printed as U+FFFD.
