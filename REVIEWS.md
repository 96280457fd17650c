# Reviews

## 2027-01-09, at 8a6959a
I found no wrong bound, verdict or exit code, and no panic. I found two bugs, both of speed.

### What I tried
- 3,819 random workloads against a separate scheduler in exact fractions, with ties, running times
  of 0, offsets, counts of 1e17, times scaled by 1e15, speeds from 30 to 9999 and as few as 1 point.
  The bounds, simulation, loads, warnings, verdicts and exit codes all agreed.
- 863 random `--forever` runs against a model that's run until it settles, and 3,000 more at extreme
  times and speeds, looking for panics.
- Odd numbers in the options, odd names and line ends, a missing file, a folder, a full disk, a
  histogram of a million lines, 300 tasks, and the example at speeds down to 50.

### Bugs
README.md says that a distant deadline "adds little time", unless the tasks above fill the processor
on average, or seem to with too few points. Neither is so in these. Times are on four cores, some
with other runs beside them.

**1. With a distant deadline, trying a slower computer takes minutes.** Make the example's `archive`
a background task:

    sed 's/deadline 60000/deadline 1000000000/' examples/plates.txt > far.txt
    odds far.txt --span 1000000 --tolerance 1e-4 --speed 55 --summary

It should answer in seconds. This is one second of the line, with 675 jobs, and the tasks above
`archive` have a mean load of 89.7%. It took 84 s to call `archive` overloaded. Its bound was
7.931e-13, so it didn't seem to starve, and a deadline of 1e12 took no longer.

| `--speed` | Mean load | `--span` | Deadline of 60000 | Deadline of 1000000000 |
|-|-|-|-|-|
| 55 | 103.1% | 1000000 | 0.15 s | 84 s |
| 55 | 103.1% | 2000000 | 0.36 s | stopped after 500 s |
| 50 | 113.4% | 1000000 | 0.19 s | stopped after 500 s, with `--runs 0` |
| 60 | 94.5% | 60000000 | 20 s | stopped after 500 s |

In the last row, no task is overloaded.

**2. A distant deadline takes minutes if the worst load above it is exactly 100%.** Here four tasks
each take a quarter of the processor at worst, and 46.5% in all on average:

    task a period 10004
      1000 99
      2501 1
    task b period 16668
      2000 99
      4167 1
    task c period 33332
      4000 99
      8333 1
    task d period 41668
      5000 99
      10417 1
    task log period 1000000 deadline 1000000000000
      100 1

With `--span 100000000 --tolerance 1e-4 --runs 100 --summary`, it should take under a second, as it
does with 2500 or 2502 in place of 2501. It took 183 s. With a deadline of 1000000000, it prints the
same bounds in 0.4 s.

### For the owner to decide
README.md or NOTES.md names each of these, so none is counted as a bug.
- **A good task can get a forever bound of 1, with no hint that it's loose.** Give the example's
  `archive` a deadline of 2000000, and run `--forever --tolerance 1e-2 --speed 58`. It gets 1 and
  `over tolerance`, with no advice to try more points and no "did not settle". With `--points 8000`
  it gets 2.186e-8 and `acceptable`. Merging can also matter at a light load: one task of period
  1000, with bins `100 999999999` and `10000000 1`, gets 1.707e-5, and 1.112e-5 with
  `--points 20000`. You could buy a dearer computer than you need. Should the report warn of this?
- **Without `--forever`, a risky task can exit with 0.** `task a period 10 deadline 100`, with bins
  `1 1` and `18 1`, is acceptable at `--span 20 --tolerance 1e-6`, and its forever bound is 0.2711.
  The report warns that work can carry over, but a script that reads the exit code won't see that.
- **A starved task can hold up the report for minutes or more, in silence.** Put
  `task log period 100 deadline 1000000000` (bin `1 1`) under `task a period 10` (bin `10 1`). At
  `--span 200` I stopped it after 120 s. With `--runs 0` it says `overloaded` at once.
- **Advice can lead to a refusal.** The file in bug 2 is told to "Try --forever", which refuses its
  cycle as too long. No run can then judge all of that line's jobs.
- **A tolerance of five or more digits can refuse a task that meets it.** A chance of exactly 0.12345
  is rounded up to 0.1235, and is over `--tolerance 0.12345`.
