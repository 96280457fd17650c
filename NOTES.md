# Notes

## Rules that must always hold
1. No probability is lost or invented: every distribution's integer weights sum to the same whole.
2. Rounding, merging and stopping early never make a job look less likely to be late than it is,
   from reading the histogram to printing the figure.
3. With `--forever`, a task is acceptable just when it isn't overloaded and its forever bound is
   within my tolerance. Without it, a task is acceptable just when it isn't overloaded, it has jobs,
   and all their bounds are within my tolerance.
4. Every job in my span gets a bound, and it counts all the work that can delay that job.
5. The simulation is a real second opinion: it shares no scheduling or rounding code with the
   analysis, and I'm told if it contradicts a bound.
6. A report that says that work piles up never exits with 0.
7. No job, however long the line has run, is likelier to be late than its task's forever bound says.
   Without `--forever`, the same goes for its task's highest bound, if none of the three warnings is
   printed.
8. The bounds, the simulation and the loads in one report are all about the same computer, the one
   that I asked for. Without `--speed`, or at 100, that's the measured one, and no line gives the
   speed.
9. If a task is `over tolerance` and gets no advice to try more points, more points wouldn't make it
   acceptable.

## Other rules
The schedule:
- Tasks go on releasing jobs after the span, so its last jobs are preempted like any others.
- A task's own jobs run in the order of their release. A late job runs to its end, and delays what
  waits behind it.
- A job that finishes at its deadline is on time. One that finishes just as a higher job is released
  isn't preempted.
- A running time may be 0. Such a job still has to wait for the processor.

The input:
- No two tasks share a name.
- A line of the file, and so a comment, ends at LF, CR LF or a lone CR.
- A histogram's bins may come in any order, repeat a time or have a count of 0. Its counts have to
  add up to between 1 and 1e18.
- If the running times at `--speed` are all whole, the figures are those of a file that has them.
- A tolerance has at most 18 decimal places.
- A span that ends before some task's first release is refused. So is a workload whose span, longest
  deadline and worst-case work add up to more than 1e18.
- Only `--forever` refuses a cycle for its size. It does so at once, whatever the span and the
  speed. It also refuses a workload that would be refused at the full span.

The report:
- A job that can be late has a bound of at least 1e-18, so a tolerance of 0 asks for the worst case.
- The simulation never changes a verdict, and a contradiction's exit code of 3 comes before 1.
- An overloaded task keeps its figures and its worst job, and gets no advice to try more points.
- The command never adds points by itself, and its advice changes no figure, verdict or exit code.
  For the line about merged points, a merged histogram of the task or one above it always counts.
  Merges that only the task's other jobs in the span needed don't.
- The warning of a short span suggests the full span, unless that's over 1e18. It does so even if
  that span would be refused.
- With `--forever`, the only one of the three warnings that can appear is that work piles up.
  Without it, the warning that work can carry over is left out if work piles up.
- The closing lines are the same with or without `--summary`. Their order is the speed, the load,
  "Work piles up", the short span, "Work can carry over", the simulation, the advice on points, the
  bounds that did not settle, and the count of acceptable tasks. Lines about single tasks follow the
  order of the tasks, with both kinds of advice together.
- A control character in a task's name is printed as U+FFFD.
