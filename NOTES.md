# Notes

## Open questions about the spec
- **What comes before and after the span?** The spec doesn't say. The processor is idle at time 0,
  and the verdict is about the jobs released in the span, not about a steady state. Tasks go on
  releasing jobs after the span, so its last jobs are preempted like any others.
- **What happens to a late job?** It runs to its end, and delays what waits behind it. That is the
  worse case for a system that would drop it.
- **Should a span that's too short get a warning?** It gets none. Take `a` with period 1000 and time
  400, above `b` with period 1001, offset 400, deadline 600 and time 500. Over a span of 100,000 both
  are acceptable at a tolerance of 0, yet job 102 of `b` is always late. The report could warn when
  the span is under the periods' least common multiple, though that's often too long to run.
- **Should an overload fail the run?** If work piles up but no job in the span is over the
  tolerance, the report warns and the exit code is still 0. A script that reads only the code would
  miss it.
- **Should the analysis give up on a job that starves?** If the tasks above it fill the processor on
  average, it's followed to its deadline, and so is each simulated run. One job with a deadline of
  100,000 of their periods took 8 seconds. The analysis could instead stop early with a higher
  bound, or such a workload could be refused.
- **Should the command add points by itself?** It only suggests them. With ten tasks at 92% load,
  the default gave the lowest a bound of 1 where the simulation gave 0.1. That can refuse a good
  design, but never accepts a bad one.

## Rules that must always hold
1. No probability is lost or invented: every distribution's integer weights sum to the same whole.
2. Rounding and merging never make a job look less likely to be late than it is, from reading the
   histogram to printing the figure.
3. A task is called acceptable only if every one of its jobs has a bound within my tolerance, and
   never because none of its jobs was looked at.
4. Every job in my span gets a bound, and it counts all the work that can delay that job.
5. The simulation is a real second opinion: it shares no scheduling or rounding code with the
   analysis, and I'm told if it contradicts a bound.

## Other rules
- No two tasks share a priority or a name, and a task's own jobs run in the order of their release.
- A job that finishes at its deadline is on time. One that finishes just as a higher job is released
  isn't preempted.
- A running time may be 0. Such a job still has to wait for the processor.
- A line of the file, and so a comment, ends at LF, CR LF or a lone CR.
- A histogram's bins may come in any order, repeat a time or have a count of 0. Its counts have to
  add up to between 1 and 1e18.
- A span that ends before some task's first release is refused. So is a workload whose span, longest
  deadline and worst-case work add up to more than 1e18.
- A tolerance has at most 18 decimal places, and a bound that equals it is within it.
- A job that can't be late has a bound of 0, so a tolerance of 0 asks for the worst case. Any other
  job's bound is at least 1e-18.
- A task's worst job is the first that has its highest bound.
- The simulation contradicts a bound only if luck would do that in under one report in a billion.
  It never changes a verdict.
- The same input and seed give the same report, on any number of cores.
- If the mean load is 100% or more and the worst is over 100%, the report warns that work piles up.
  That goes by the exact loads, and not the rounded ones that are printed. The verdicts are still
  about the span alone.
- A control character in a task's name is printed as U+FFFD.
