import ./helpers { workload_of }

test "each measured run is equally likely to be drawn" {
  histogram = workload_of("task a period 9\n7 1\n3 2\n5 3", 1).tasks[0].histogram
  sampler = Sampler.of(histogram)
  expect List.filled_by(sampler.total, run => Int(sampler.time_of(run))) == [3, 3, 5, 5, 5, 7]
}

test "jobs are late about as often as they should be" {
  // The exact chances are 0.1 and 0.19, and these ranges are four standard deviations each way.
  counts = late_counts(workload_of("task a period 5\n5 9\n6 1", 10), 10_000, 1)
  expect 880 <= counts[0][0] <= 1120
  expect 1743 <= counts[0][1] <= 2057
}

test "counts near the limit are drawn from as fairly as small ones" {
  // The exact chance is 0.1, and the range is four standard deviations each way.
  tenth = 100_000_000_000_000_000
  counts = late_counts(workload_of("task a period 5\n5 {9 * tenth}\n6 {tenth}", 5), 10_000, 1)
  expect 880 <= counts[0][0] <= 1120
}

test "every run is counted once, however the runs are shared among the cores" {
  workload = workload_of("task a period 2\n2 1\ntask b period 5\n1 1", 4)
  runs = each(0, 1, 17, 100)
  expect late_counts(workload, runs, 1) == [[0, 0], [runs]]
}

test "the seed decides the result" {
  workload = workload_of("task a period 5\n5 1\n6 1", 50)
  expect late_counts(workload, 100, 1) == late_counts(workload, 100, 1)
  expect late_counts(workload, 100, 1) != late_counts(workload, 100, 2)
}
