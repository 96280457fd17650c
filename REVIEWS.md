# Reviews

## 2027-01-09, at 8a6959a
I found no wrong bound, verdict or exit code, and no panic. I found two bugs, both of speed.

### What I tried
- 3,819 random workloads against a separate scheduler in exact fractions, with ties, running times
  of 0, offsets, counts of 1e17, times scaled by 1e15, speeds from 30 to 9999 and as few as 1 point.
  The bounds, simulation, loads, warnings, verdicts and exit codes all agreed.
- 863 random `--forever` runs against a model that's run until it settles, and 3,000 more at extreme
  times and speeds, looking for panics.
- Odd numbers in the options, odd names and line ends, a missing file, a folder, a full disk, a
  histogram of a million lines, 300 tasks, and the example at speeds down to 50.

### Bugs
README.md says that a distant deadline "adds little time", unless the tasks above fill the processor
on average, or seem to with too few points. Neither is so in these. Times are on four cores, some
with other runs beside them.

**1. With a distant deadline, trying a slower computer takes minutes.** Make the example's `archive`
a background task:

    sed 's/deadline 60000/deadline 1000000000/' examples/plates.txt > far.txt
    odds far.txt --span 1000000 --tolerance 1e-4 --speed 55 --summary

It should answer in seconds. This is one second of the line, with 675 jobs, and the tasks above
`archive` have a mean load of 89.7%. It took 84 s to call `archive` overloaded. Its bound was
7.931e-13, so it didn't seem to starve, and a deadline of 1e12 took no longer.

| `--speed` | Mean load | `--span` | Deadline of 60000 | Deadline of 1000000000 |
|-|-|-|-|-|
| 55 | 103.1% | 1000000 | 0.15 s | 84 s |
| 55 | 103.1% | 2000000 | 0.36 s | stopped after 500 s |
| 50 | 113.4% | 1000000 | 0.19 s | stopped after 500 s, with `--runs 0` |
| 60 | 94.5% | 60000000 | 20 s | stopped after 500 s |

In the last row, no task is overloaded.

**2. A distant deadline takes minutes if the worst load above it is exactly 100%.** Here four tasks
each take a quarter of the processor at worst, and 46.5% in all on average:

    task a period 10004
      1000 99
      2501 1
    task b period 16668
      2000 99
      4167 1
    task c period 33332
      4000 99
      8333 1
    task d period 41668
      5000 99
      10417 1
    task log period 1000000 deadline 1000000000000
      100 1

With `--span 100000000 --tolerance 1e-4 --runs 100 --summary`, it should take under a second, as it
does with 2500 or 2502 in place of 2501. It took 183 s. With a deadline of 1000000000, it prints the
same bounds in 0.4 s.

### For the owner to decide
README.md or NOTES.md names each of these, so none is counted as a bug.
- **A good task can get a forever bound of 1, with no hint that it's loose.** Give the example's
  `archive` a deadline of 2000000, and run `--forever --tolerance 1e-2 --speed 58`. It gets 1 and
  `over tolerance`, with no advice to try more points and no "did not settle". With `--points 8000`
  it gets 2.186e-8 and `acceptable`. Merging can also matter at a light load: one task of period
  1000, with bins `100 999999999` and `10000000 1`, gets 1.707e-5, and 1.112e-5 with
  `--points 20000`. You could buy a dearer computer than you need. Should the report warn of this?
- **Without `--forever`, a risky task can exit with 0.** `task a period 10 deadline 100`, with bins
  `1 1` and `18 1`, is acceptable at `--span 20 --tolerance 1e-6`, and its forever bound is 0.2711.
  The report warns that work can carry over, but a script that reads the exit code won't see that.
- **A starved task can hold up the report for minutes or more, in silence.** Put
  `task log period 100 deadline 1000000000` (bin `1 1`) under `task a period 10` (bin `10 1`). At
  `--span 200` I stopped it after 120 s. With `--runs 0` it says `overloaded` at once.
- **Advice can lead to a refusal.** The file in bug 2 is told to "Try --forever", which refuses its
  cycle as too long. No run can then judge all of that line's jobs.
- **A tolerance of five or more digits can refuse a task that meets it.** A chance of exactly 0.12345
  is rounded up to 0.1235, and is over `--tolerance 0.12345`.

## 2027-01-09, second review, at d500d71
I found no bound that's too low, no wrong exit code and no panic. I found one more bug of speed, and
one small bug in the report. The code is as it was at the first review, so its bugs still stand.

### What I tried
- 2,407 random `--forever` runs with 25 or more jobs in a cycle, at seven speeds, against a separate
  model in floats. No task's bound was too low. With `--points 100000`, none was more than about
  0.1% plus 1e-12 too high.
- 390 workloads like measured ones, with up to 1,000 bins and rare stalls, and 500 with a long job
  under short ones. Where a run was quick enough, I tried it again 1% faster, and the first kind
  with twice the points too. The slowest that I followed to its end took 175 s, at a mean load of 88%.
- 595 runs against the program as it was before `--speed` (8c0d211), on one to three cores, with and
  without `--speed 100`. Every report and exit code was the same.
- The simulation's spread over 400 seeds, odd tolerances, repeated and misspelled options, closed
  input and output, a link, a pipe, the same file twice, and the report piped back in.

### Bugs
**1. One measured stall makes a distant deadline take minutes, even at a light load.** The first
review's bugs had a mean load of over 90%, or a worst load of just 100%. This has neither, and no
`--speed`. Make the example's `archive` a background task, and add one run in which its disk stalled
for 0.2 s:

    (sed 's/deadline 60000/deadline 1000000000/' examples/plates.txt; echo '200000 1') > stall.txt
    odds stall.txt --span 10000000 --tolerance 1e-4 --summary

It should answer in seconds, since README.md says that a distant deadline "adds little time" unless
the task can starve. This is ten seconds of the line, at a mean load of 57%, and `archive` is
acceptable with a bound of 6.202e-14. It took 92 s. These times are on four cores:

| The added bin | Deadline of 60000 | Deadline of 1000000000 |
|-|-|-|
| `200000 1` | 4 s | 92 s |
| `1000000 1` | 4 s | stopped after 400 s |

**2. A task with a bound of 1 in the span can be told that its forever bound did not settle.**

    task a period 10 deadline 1
      1 1
      2 100000
      18 99000

Run that with `--forever --tolerance 0.5`. NOTES.md says that "a task with a bound of 1 in the span
gets 1 and no such line". Its jobs are late with a chance of at least 0.999994, and the report gives
their bound as 1. Yet it adds "The forever bound of a did not settle, so it may be loose", of a
figure that can't be any lower. The verdict and the exit code are right.

### For the owner to decide
README.md says that a bound can be far too high, so neither is counted as a bug. The first review
saw that with `--forever` at a mean load of 98%. It also happens within a span, at ordinary loads, if
a long job is preempted thousands of times. Neither report advises more points. Should a refusal say
whether merging could have caused it?
- **A faster computer can be refused where a slower one is accepted.** So a search for the cheapest
  `--speed` can stop at the wrong one. This has a mean load of 74%:

      task t0 period 5 deadline 100
        1 1476
        2 100
        3 20
      task t1 period 20 deadline 40
        8 429
        18 11
      task t2 period 10000 deadline 50000
        955 501
        6856 11

  With `--span 20000 --tolerance 1e-9`, it exits with 0 at speeds 100 and 103, and with 1 at 101 and
  102. The bound of `t2` is 1.467e-13 at 100 and 4.06e-7 at 101. With `--points 8000`, it's
  6.539e-14 at 101. This was the only such case among the 500.
- **A safe task can be refused by a factor of billions.** Add `task report period 10000000` to the
  example, with bins `500000 9990` and `4000000 10`, for a mean load of 62%. With
  `--span 10000000 --tolerance 1e-4`, it gets 0.001001 and `over tolerance`. My model gives 3.5e-14,
  and `--points 8000` gives 8.654e-7 and `acceptable`. At the default `--runs`, no bound of 0.003 or
  less gets the advice, however loose it is.
