# odds: The Odds of Running Late

A line that inspects plates has to give each verdict before the plate reaches the diverter. It can
tolerate an occasional late one, so a computer that's sized for every worst case wastes money.
`odds` tells you whether a cheaper one will do. You give it the line's periodic tasks and their
measured running times, and it puts an upper bound on the chance that each job misses its deadline.
It also simulates the tasks, as a check on those bounds.

It's for tasks that share one processor and have fixed priorities, where a higher task preempts a
lower one. It assumes that the running times are independent of one another.

## Sizing a computer
Build the command first:

    stet build -o tmp/odds

### 1. Measure the tasks
Time many runs of each task, and write the tasks in a file, from the highest priority down. Each has
a heading, and then a line for each bin of its histogram. This is one of the four tasks in
examples/plates.txt:

    task capture period 10000 deadline 4000
      1200  40100   # 40100 of the measured runs took up to 1200
      1400  52300
      1600   7200
      2000    390
      2800     10

Times are whole numbers up to 1e18, in any one unit. Give each bin its upper edge. A task releases a
job once in each period, starting at time 0, or at the time that you add to its heading, as in
`offset 2000`. The deadline counts from each release. It may be longer than the period, and it's the
period if you leave it out.

### 2. Choose a tolerance
The tolerance is the highest chance that you'll accept for any one job to be late. If one late job
in ten thousand will do, it's 1e-4.

### 3. Run it with `--forever`
That option judges every job that the tasks will ever release, however long the line runs.

    tmp/odds examples/plates.txt --forever --tolerance 1e-4 --summary

It prints:

    task     jobs  worst job  bound     simulated  forever   verdict
    belt       41          1  0         0          0         acceptable
    capture     9          1  0         0          0         acceptable
    inspect     4          1  1.001e-5  0          1.001e-5  acceptable
    archive     3          3  1.885e-7  0          1.885e-7  acceptable

    Load: 56.7% on average, and 183.0% if every job takes its worst.
    Simulation: 10,000 runs, consistent with every bound.
    Acceptable forever at a tolerance of 1e-4: 4 of 4 tasks.

### 4. Read the verdicts
The `forever` column bounds the chance that any one job of the task is late, and decides the
verdict.
- A task is `acceptable` if that bound is at most your tolerance, and the task isn't overloaded.
- It's `over tolerance` if the bound is higher. A bound is never too low, but it can be too high. So
  if the report says "Try more --points", do that before you buy a faster computer.
- It's `overloaded` if it and the tasks above it have a mean load of 100% or more, and a worst load
  of over 100%. Their work piles up, so it's never acceptable, whatever its bounds.

Each bound is rounded up to four digits, and the verdict goes by the bound as it's printed. So a
tolerance of five or more digits can refuse a task that just meets it. A chance of exactly 0.12345
is printed as 0.1235, which is over `--tolerance 0.12345`.

The other columns cover just the *span*, which is the first stretch of the schedule. They give the
number of the task's jobs in it, the first job that has the highest bound, that bound, and the share
of the simulated runs in which that job was late. Luck can put the share a little above the bound.

### 5. Try a cheaper computer
`--speed` gives another computer's speed, as a percentage of the one that you measured on. The
example would still do on one that's a tenth slower:

    tmp/odds examples/plates.txt --forever --tolerance 1e-4 --summary --speed 90

It prints:

    task     jobs  worst job  bound     simulated  forever   verdict
    belt       41          1  0         0          0         acceptable
    capture     9          1  0         0          0         acceptable
    inspect     4          2  1.249e-5  0          1.249e-5  acceptable
    archive     3          3  5.441e-5  0          5.441e-5  acceptable

    Speed: 90% of the measured computer.
    Load: 63.0% on average, and 203.3% if every job takes its worst.
    Simulation: 10,000 runs, consistent with every bound.
    Acceptable forever at a tolerance of 1e-4: 4 of 4 tasks.

At `--speed 80`, both `inspect` and `archive` are over tolerance.

The option multiplies every running time by 100 and divides it by the percentage. Periods,
deadlines, offsets and the span stay as they are, and the whole report is about that computer. Every
job is assumed to speed up alike, which isn't so for one that waits on memory or a device.

The new running times aren't rounded, so three jobs of 10 at `--speed 300` take just 10. The
report's times and the limit of 1e18 stay in your unit. Whether a schedule could run past that limit
goes by the new running times.

## Options and exit codes
The command takes the name of the file, or `-` to read standard input, and these options. Their
defaults are in parentheses.

| Option | Meaning |
|-|-|
| `--span TIME` | Judge the jobs released before this time, starting from an idle processor. It's required without `--forever` |
| `--forever` | Judge each task by a bound on all its jobs, however long the line runs |
| `--tolerance CHANCE` | The highest acceptable chance that a job is late. It's required |
| `--speed PERCENT` | The speed of the computer to try, against the measured one, from 1 to 10000 (100) |
| `--points N` | How many points of a distribution go into each convolution (2000) |
| `--runs N`, `--seed N` | How many times to simulate the span (10000, or 0 for none), and the seed (1) |
| `--summary` | Leave out the line for each job |

The command exits with 0 if every task is acceptable, 1 if one isn't, 2 for bad input or lost
output, and 3 if the simulation contradicts a bound, which would be a bug. If its reader stops
early, as `head` does, it exits with 141.

## Judging just a span
Without `--forever`, the command judges only the jobs that are released before `--span`. Without
`--summary`, it also prints a line for each of them:

    tmp/odds examples/plates.txt --span 10000 --tolerance 1e-4

It prints:

    task     job  release    due  bound     simulated
    belt       1        0   2000  0         0
    belt       2     2000   4000  0         0
    belt       3     4000   6000  0         0
    belt       4     6000   8000  0         0
    belt       5     8000  10000  0         0
    capture    1        0   4000  0         0
    inspect    1     2000  20000  1.001e-5  0
    archive    1        0  60000  1.865e-7  0

    task     jobs  worst job  bound     simulated  verdict
    belt        5          1  0         0          acceptable
    capture     1          1  0         0          acceptable
    inspect     1          1  1.001e-5  0          acceptable
    archive     1          1  1.865e-7  0          acceptable

    Load: 56.7% on average, and 183.0% if every job takes its worst.
    The span is under two cycles, so later jobs may have worse odds. Try --span 82000.
    Work can carry over between cycles, so later jobs may have worse odds. Try --forever.
    Simulation: 10,000 runs, consistent with every bound.
    Acceptable at a tolerance of 1e-4: 4 of 4 tasks.

If a job was late in any runs, `simulated` gives their number after their share, as in `5e-4 (5)`.

A job after the span can be far riskier than those in it. A *cycle* is the least common multiple of
the periods, and the *full span* is the latest offset plus two cycles. The report warns if work
piles up, if the span is under the full span, and if the worst load is over 100%, so that work can
carry over between cycles. The last two change no verdict and no exit code. With none of the three,
no later job is likelier to be late than its task's highest bound says.

## Loose bounds and `--points`
The command finds the bounds by convolving the histograms through every release and preemption. It
keeps each distribution as a list of *points*, which are times with integer weights that sum to
10^18. A distribution with too many points is merged toward later times, so too few points give a
loose bound, and never a low one. `--points 1` is the classic worst-case analysis.

Under a heavy load, a loose bound can climb to 1 as the span goes on, and so can a forever bound.
The cure is more points. Rounding can add about 1e-17 for each release that's followed until the job
ends, which matters only for the very smallest tolerances.

A task that's `over tolerance` gets this line if any points, its own or those of a task above, were
merged on the way to its worst job's bound, or with `--forever` to its forever bound:

    The bound of report comes from merged points, so it may be loose. Try more --points.

The line can also appear when the refusal is right, since it doesn't measure what merging added. If
the simulation shows a gap in the span, the report says that the bound is far above its simulation
instead. With neither line, more points wouldn't make the task acceptable.

## The forever bound
With `--forever`, the span is the full span unless you give one. The run is refused if the full span
is over 1e18 or has over 2,000,000 jobs. A task's forever bound is never under its bounds in the
span, and otherwise goes by the loads of that task and those above it.
- If it's overloaded, or a bound in the span is printed as 1, the bound is 1.
- If their worst load is at most 100%, it's the task's highest bound over the full span, or over
  yours if that's longer.
- Otherwise the odds rise from cycle to cycle toward a limit, which is never 0. The command follows
  the backlog until Chernoff's bound shows that it's near that limit, and adds what could be left.
  Merging and rounding aside, the figure is at most 1e-12 too high. If that would take too long,
  the report says that the bound did not settle. The figure is still safe, and may be 1.

## What's proved
These hold for every run that finishes, and start from the tasks and options as they were read. A
job's "exact chance" counts every combination of the histograms' running times, taken as
independent, as src/exact.stet defines. A bound is proved never to be too low, but it can be far too
high, so a task that's `over tolerance` isn't proved to be too risky.
- The bounds, the simulation and the `overloaded` verdicts are all about the computer that you asked
  for. Each running time is exactly the measured one times 100 over `--speed`, and nothing else
  about the tasks or the span changes. Unless the speed is 100, the report gives it.
- Every distribution's weights sum to exactly 10^18.
- Every job in the span gets a bound, and after rounding up to four digits it's at least the job's
  exact chance of being late. That includes a job that isn't followed to its end.
- With `--forever`, each task's rounded forever bound is at least the exact chance of every job that
  it will ever release, whether or not it has settled. It's never under a bound in the span, it's 1
  for an overloaded task, and it isn't 0 if the worst load down to that task is over 100%. If a
  bound in the span rounds up to 1, the forever bound counts as settled.
- With `--forever`, a task is acceptable just when it isn't overloaded and that bound is within the
  tolerance. Without it, a task is acceptable just when it isn't overloaded, it has jobs and all
  their rounded bounds are within the tolerance.
- A task is overloaded just when the exact loads of it and the tasks above it say so. If the exact
  loads of all the tasks say so, the report says that work piles up, and the run doesn't exit with
  0. That the line appears at no other load is only tested.
- Without `--forever`, if the report has none of the three warnings, each task's highest bound is at
  least the exact chance of every later job of that task too.
- The job table has one row for each job, with that job's own times, bound and simulated figure. A
  task's row has its verdict, any forever bound, and the figures of its first job with the highest
  bound. The proof stops at the cells: turning a bound or a count of late runs into digits, and
  lining up the columns, are only tested.
- The simulation is given your workload, `--runs` and `--seed`, and every job's late runs are
  checked against that job's own bound. A job with a bound of 0 that was ever late is always a
  contradiction, and a share within its bound never is. Where the line falls between those is
  only tested.
- A run that judges tasks exits with 0 only if it printed those tables (just the second, with
  `--summary`), every task is acceptable and no bound is contradicted.

## What's checked in other ways
- The proof relies on a convolution's sums being in order of time, which is checked on every call.
- Floats propose the terms of Chernoff's bound, and exact arithmetic checks them on every call.
- The build fails if the simulation calls the analysis's scheduling or rounding, or the other way
  round. package.stet lets the simulation call nothing of this program's but its own code, so that
  covers any new helper too.

## What's only tested
Tests check each of these, and no proof does.
- The definitions in src/exact.stet describe a real scheduler. They're run on small workloads, and
  must give just the chances of a scheduler that moves a tick at a time through every combination.
- The bounds are tight if there are enough points, a job that can't be late gets 0, and the
  simulated kernel and its random costs are right. These, and the whole command from its file to its
  exit code, are compared with the same scheduler.
- A distant deadline is quick, apart from the slow cases below, and stopping early adds at most
  1e-12 to a bound.
- A forever bound that has settled is within 1e-12 of the truth, merging and rounding aside. With
  too few points it can still be far too high, even 1.
- A refusal that more points would lift gets advice to try them, and the line about merged points
  appears only if some were merged.
- A forever bound that hasn't settled gets its line. If the worst case fits, the forever bound is
  just the highest bound over the full span. Forever bounds are compared with limits that are known
  exactly, and with a model that runs for 12,000 ticks.
- The printed loads are those of the computer that you asked for, and the limit of 1e18 goes by its
  running times. A report at a speed of 100 has no line about the speed.
- A run is refused just at the limits on `--forever`, and work that can't carry over gets no warning
  that it can.
- Luck raises a false contradiction in under one report in a billion, and a bound that's well under
  the truth raises a real one.
- A span of two cycles or more gets no warning about its length, and the suggested span is the least
  such span.
- The file and the options are read as you wrote them. The text of the figures, the rest of the
  closing lines, their order and the numbers of the exit codes are right.
- The same input and seed give the same report on any number of cores, and a run finishes without a
  panic.

## Limits on effort
Time grows with the jobs, the tasks, the points and the bins. On four cores, a minute of the example
(40,500 jobs) takes 8 seconds. A second of ten tasks at 77% load, with 40 bins each (2,270 jobs),
takes 6 seconds. There the lowest task's bound is 0.003, and its simulation gives 0.001.

The nearer the mean load is to 100%, the more cycles a forever bound takes to settle, so there's a
limit for each task. In a cycle of that task and those above it, each job counts 100, plus 1 for
each different time in its histogram (up to `--points`). The command follows as many cycles as fit
in 30,000,000, or four if that's more. That's about 290,000 jobs of two bins, or 75,000 of 300,
which takes up to a minute or so at 2000 points. If it isn't enough, the bound doesn't settle. A
bound also fails to settle if the backlog could pass time 1e18, and a larger unit of time cures
that.

One task at a mean load of 95%, with bins of 1 and 18 in a period of 10, settles in a second. It
stops settling at about 99%. Six tasks at 88%, with 300 bins each and 300 jobs in a cycle, take 4 to
25 seconds if the worst load is under 500%. Longer tails need more cycles: a worst load of 700% took
37 seconds, and one of 2,500% didn't settle.

## Slow cases
A distant deadline, as for a background task, adds little time. If it's 200 or more releases away,
a job is only followed until Chernoff's bound shows that the tasks above leave it enough time. That
adds at most 1e-12 to what following it to its end would give, and often gives less. These cases
are still slow, with or without `--forever`, so keep their deadlines as short as you can:
- A task can starve, because those above it fill the processor on average, or seem to with too few
  points. Each of its jobs is then followed to its deadline.
- A job and its backlog could need nearly all the time that the tasks above leave before its
  deadline, or more, with a chance that's over what rounding adds. It's then followed until it has
  finished or is late, with a step for each release. A stall in a task above can do the same, if
  ten or so of them would fill that time.
- The worst load above a task is within a hair of 100% and their cycle is very long, and the job's
  worst case would only just fit in the gaps that they leave. Whether it can be late at all then
  turns on finding such a gap, which takes each job about a second for every 1e8 releases.
