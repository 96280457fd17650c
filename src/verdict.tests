fn chance(text: Str) -> Chance { Chance.read(text) else panic("not a chance") }

fn accepts(bounds: [Str], tolerance: Str) -> Bool {
  Verdict.of(bounds.map(bound => chance(bound)), chance(tolerance)).is_acceptable
}

test "one job over the tolerance is enough, and a tie is within it" {
  expect accepts(["0", "0.1", "0.05"], "0.1")
  expect not accepts(["0", "0.100000000000000001", "0"], "0.1")
  expect accepts(["0"], "0") and not accepts(["1e-18"], "0")
  expect not accepts([], "1")
}

test "the verdict goes by the printed bound" {
  expect not accepts(["0.33331"], "0.33335")
  expect accepts(["0.33331"], "0.3334")
}

test "the worst job is the first with the highest bound" {
  bounds = ["0.1", "0.3", "0.3", "0.2"].map(text => chance(text))
  expect Verdict.of(bounds, chance("1")).worst_job() == 1
}

fn is_alarm(bound: Str, late_runs: Int, runs: Int, jobs: Int) -> Bool {
  contradicts(chance(bound), late_runs, runs, jobs)
}

test is_alarm {
  "0", 0, 0, 1                   => false
  "0", 1, 10_000, 1              => true
  "1", 10_000, 10_000, 1         => false
  "0.1", 0, 10_000, 1            => false
  "0.1", 1150, 10_000, 1         => false
  "0.1", 1220, 10_000, 1         => true
  "0.1", 1220, 10_000, 1_000_000 => false
  "1e-6", 1, 10_000, 1           => false
  "1e-18", 1, 10_000, 1          => true
  "0.5", 29, 29, 1               => false
  "0.5", 30, 30, 1               => true
}
