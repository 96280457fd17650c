# odds: The Odds of Running Late

Bounds the chance that each job of a set of periodic tasks misses its deadline, on one processor
with preemptive, fixed priorities. It convolves the tasks' histograms of running times through every
release and preemption, and prints each bound beside how often a simulated kernel was late. Running
times are assumed to be independent.

    stet build -o tmp/odds
    tmp/odds examples/plates.txt --span 82000 --tolerance 1e-4 --runs 1000000

That prints a line for each job, and then one for each task:

    task     job  release     due  bound     simulated
    ...
    inspect    4    62000   80000  1.001e-5  1e-5 (10)
    archive    1        0   60000  1.865e-7  0
    archive    2    40000  100000  1.884e-7  0
    archive    3    80000  140000  1.885e-7  0

    task     jobs  worst job  bound     simulated  verdict
    belt       41          1  0         0          acceptable
    capture     9          1  0         0          acceptable
    inspect     4          1  1.001e-5  4e-6 (4)   acceptable
    archive     3          3  1.885e-7  0          acceptable

    Load: 56.7% on average, and 183.0% if every job takes its worst.
    Simulation: 1,000,000 runs, consistent with every bound.
    Acceptable at a tolerance of 1e-4: 4 of 4 tasks.

`simulated` is the share of the runs in which the job was late, with their number. Luck can put it
a little above the bound.

## Input
List the tasks from the highest priority down. Times are whole numbers up to 1e18, in any one unit.

    task camera period 1000 deadline 800 offset 50
      120 9000   # 9000 of the measured runs took up to 120
      400 3

The deadline counts from each release, may be longer than the period, and is the period if it's
left out. The offset is the first release, or 0. Give each bin its upper edge.

| Option | Meaning |
|-|-|
| `--span TIME` | Judge the jobs released before this time, starting from an idle processor. Required |
| `--tolerance CHANCE` | The highest acceptable chance that a job is late. Required |
| `--points N` | How many points of a distribution go into each convolution (2000) |
| `--runs N`, `--seed N` | How many times to simulate the span (10000, or 0 for none), and the seed (1) |
| `--summary` | Leave out the line for each job |

A task is `overloaded` if it and the tasks above it have a mean load of 100% or more, and a worst
load of over 100%. Their work piles up, so it's never acceptable, whatever its bounds.

The bounds are for the jobs in the span, and one just after a short span can be far riskier than any
in it. So the report warns if the span is under the latest offset plus two cycles, where a cycle is
the least common multiple of the periods. The warning changes no verdict and no exit code.
- If the worst load is at most 100% and there's no such warning, no later job is likelier to be late
  than its task's highest bound says.
- Where the worst load is over 100%, as in the example, work can carry over from cycle to cycle, so
  the odds can go on rising after two. Try a longer span to see how far.

It exits with 0 if every task is acceptable, 1 if one isn't, 2 for bad input or lost output, and 3
if the simulation contradicts a bound, which would be a bug. If its reader stops early, as `head`
does, it exits with 141.

## Tightness and speed
Weights are integers that sum to 10^18. A distribution with too many points is merged toward later
times, so too few points give a loose bound, and never a low one. `--points 1` is the classic
worst-case analysis. Under a heavy load, a loose bound can climb to 1 as the span goes on. The cure is
more points, and the report says so if the simulation has enough runs to show the gap. Rounding can
add about 1e-17 for each release from time 0 until the job ends, which matters only for the very
smallest tolerances.

Time grows with the jobs, the tasks, the points and the bins. On four cores, a minute of the example
(40,500 jobs) takes 8 seconds. A second of ten tasks at 77% load, with 40 bins each (2,270 jobs),
takes 6 seconds. There the lowest task's bound is 0.003, and its simulation gives 0.001.

A distant deadline, as for a background task, adds little time. The exception is a task that can
starve, because those above it fill the processor on average, or seem to with too few points. Each
of its jobs is then followed to its deadline, so keep that as short as you can.

## What's proved
These hold for every run that finishes, and start from the tasks and options as they were read.
- Every distribution's weights sum to exactly 10^18.
- Every job in the span gets a bound, and after rounding up to four digits it's at least the job's
  exact chance of being late. "Exact" means counting every combination of the histograms' running
  times, as src/exact.stet defines.
- A task is acceptable just when it isn't overloaded, it has jobs and all their rounded bounds are
  within the tolerance.
- A task is overloaded just when the exact loads of it and the tasks above it say so. If the exact
  loads of all the tasks say so, the report says that work piles up, and the run doesn't exit with 0.
  That the line appears at no other load is only tested.
- If the worst load is at most 100% and the report has no warning about the span, each task's highest
  bound is at least the exact chance of every later job of that task too.
- The job table has one row for each job, with that job's own times, bound and simulated figure. A
  task's row has its verdict, and the figures of its first job with the highest bound. The proof
  stops at the cells: turning a bound or a count of late runs into digits, and lining up the
  columns, are only tested.
- The simulation is given your workload, `--runs` and `--seed`, and every job's late runs are
  checked against that job's own bound. A job with a bound of 0 that was ever late is always a
  contradiction, and a share within its bound never is. Where the line falls between those is
  only tested.
- A run that judges tasks exits with 0 only if it printed those tables (just the second, with
  `--summary`), every task is acceptable and no bound is contradicted.

## What's checked in other ways
- The proof relies on a convolution's sums being in order of time, which is checked on every call.
- The build fails if the simulation calls the analysis's scheduling or rounding, or the other way
  round. package.stet lists that code by name, so add any new helper to it.

## What's only tested
- That src/exact.stet describes a real scheduler. On small workloads, its own definitions are run,
  and must give just the chances of a scheduler that moves a tick at a time through every
  combination.
- That the bounds are tight, that a job which can't be late gets 0, and that the simulated kernel
  and its random costs are right. These, and the whole command from its file to its exit code, are
  compared with the same scheduler.
- That luck raises a false contradiction in under one report in a billion, and that a bound which is
  well under the truth raises a real one.
- That a span of two cycles or more gets no warning, and that the suggested span is the least such.
- Reading the file and the options, the text of the figures, the rest of the closing lines and their
  order, and the numbers of the exit codes.
- That the report is the same on any number of cores, and that a run finishes without a panic.
