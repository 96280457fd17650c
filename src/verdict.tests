import ./helpers { read_chance, unmerged }

fn accepts(bounds: [Str], tolerance: Str) -> Bool {
  Verdict.of(
    unmerged(bounds.map(bound => read_chance(bound))),
    read_chance(tolerance),
    is_overloaded: false,
  ).is_acceptable
}

test "one job over the tolerance is enough, and a tie is within it" {
  expect accepts(["0", "0.1", "0.05"], "0.1")
  expect not accepts(["0", "0.100000000000000001", "0"], "0.1")
  expect accepts(["0"], "0") and not accepts(["1e-18"], "0")
  expect not accepts([], "1")
}

test "an overloaded task isn't acceptable, whatever its bounds and the tolerance" {
  bounds = [read_chance(each("0", "0.5", "1"))]
  verdict = Verdict.of(unmerged(bounds), read_chance(each("0", "1")), is_overloaded: true)
  expect verdict.is_overloaded and not verdict.is_acceptable and verdict.bounds == unmerged(bounds)
}

test "the verdict goes by the printed bound" {
  expect not accepts(["0.33331"], "0.33335")
  expect accepts(["0.33331"], "0.3334")
}

fn settled_at(figure: Str, is_merged: Bool) -> ForeverBound {
  ForeverBound { bound: Bound { chance: read_chance(figure), is_merged }, has_settled: true }
}

fn judged_forever(in_span: Str, forever: Str, tolerance: Str, is_overloaded: Bool) -> (Text, Bool) {
  found = settled_at(forever, is_merged: false)
  verdict =
    Verdict.of(unmerged([read_chance(in_span)]), read_chance(tolerance), is_overloaded, found)
  ("{(verdict.forever else panic("it has one")).bound.chance}", verdict.is_acceptable)
}

test judged_forever {
  "0", "0.1", "0.1", false         => ("0.1", true)
  "0", "0.33331", "0.33335", false => ("0.3334", false)
  "0.20001", "0.1", "0.15", false  => ("0.2001", false)
  "0", "1", "1", true              => ("1", false)
}

test "the worst job is the first with the highest bound" {
  bounds = ["0.1", "0.3", "0.3", "0.2"].map(text => read_chance(text))
  expect Verdict.of(unmerged(bounds), read_chance("1"), is_overloaded: false).worst_job() == 1
}

test "a verdict comes from merged points just if the figure that decides it does" {
  // The second job is the worst, though the third's bound is higher before they're rounded.
  merged = each(0..4)
  jobs = List.filled_by(3, job => Bound {
    chance: read_chance(["0.1", "0.29998", "0.29999"][job]),
    is_merged: job == merged,
  })

  tolerance = read_chance("0")
  expect Verdict.of(jobs, tolerance, false).deciding_bound()?.is_merged == (merged == 1)

  found = settled_at("0.3", is_merged: merged == 3)
  expect Verdict.of(jobs, tolerance, false, found).deciding_bound()?.is_merged == (merged == 3)

  // This one is raised to the worst job's bound.
  lower = settled_at("0.2", is_merged: merged == 3)
  expect Verdict.of(jobs, tolerance, false, lower).deciding_bound()?.is_merged == (merged == 1)
}

fn is_alarm(bound: Str, late_runs: Int, runs: Int, jobs: Int) -> Bool {
  contradicts(read_chance(bound), late_runs, runs, jobs)
}

test is_alarm {
  "0", 0, 0, 1                   => false
  "0", 1, 10_000, 1              => true
  "1", 10_000, 10_000, 1         => false
  "0.1", 0, 10_000, 1            => false
  "0.1", 1150, 10_000, 1         => false
  "0.1", 1220, 10_000, 1         => true
  "0.1", 1220, 10_000, 1_000_000 => false
  "1e-6", 1, 10_000, 1           => false
  "1e-18", 1, 10_000, 1          => true
  "0.5", 29, 29, 1               => false
  "0.5", 30, 30, 1               => true
}

// The chance that a job which is late with chance p sets off the alarm, from the binomial formula.
fn chance_of_alarm(bound: Chance, p: F64, runs: Int, jobs: Int) -> F64 {
  var sum = 0.0, log_ways = 0.0
  for late in 0..=runs {
    if contradicts(bound, late, runs, jobs) {
      sum += (log_ways + F64(late) * p.ln() + F64(runs - late) * (1.0 - p).ln()).exp()
    }

    log_ways += (F64(runs - late) / F64(late + 1)).ln()
  }

  sum
}

test "luck sets off the alarm in under one report in a billion" {
  bound = read_chance(each("1e-18", "1e-12", "1e-6", "0.001", "0.1", "0.5", "0.9999"))
  runs = each(1, 30, 1000, 10_000)
  jobs = each(1, 1_000_000)
  expect F64(jobs) * chance_of_alarm(bound, F64(bound.weight) / F64(whole), runs, jobs) < 1e-9
}

test "the default number of runs exposes a bound that's well under the truth" {
  (bound, truth) = each(("1e-9", 0.002), ("0.001", 0.01), ("0.1", 0.15), ("0.9", 0.95))
  expect chance_of_alarm(read_chance(bound), truth, 10_000, 1000) > 0.999
}
