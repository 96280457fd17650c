# Notes

## Open questions about the spec
- **What comes before and after the span?** The spec doesn't say. The processor is idle at time 0,
  and the verdict is about the jobs released in the span, not about a steady state. Tasks go on
  releasing jobs after the span, so its last jobs are preempted like any others.
- **What happens to a late job?** It runs to its end, and delays what waits behind it. That is the
  worse case for a system that would drop it.

## Rules that must always hold
1. No probability is lost or invented: every distribution's integer weights sum to the same whole.
2. Rounding and merging never make a job look less likely to be late than it is, from reading the
   histogram to printing the figure.
3. A task is called acceptable only if every one of its jobs has a bound within my tolerance, and
   never because none of its jobs was looked at.
4. Every job in my span gets a bound, and it counts all the work that can delay that job.
5. The simulation is a real second opinion: it shares no scheduling or rounding code with the
   analysis, and I'm told if it contradicts a bound.

## Other rules
