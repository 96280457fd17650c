import ./helpers { workload_of }
import ./histogram { Bin }

// Half of the processor is left, so a job has the headroom for nearly half of the time to come.
fn early_weight(usual: Time, rare: Time, rare_weight: Int, residue: Size) -> Int? {
  above = workload_of("task a period 10\n4 1\n6 1", 1).tasks
  bins = [Bin { time: usual, count: whole - rare_weight }, Bin { time: rare, count: rare_weight }]
  finish = Distribution.of(Histogram.of(bins) else panic("it has bins"))
  job = Job { release: 0, due: 1_000_000, now: 0, finish, residue, unpreempted: proof_only([]) }
  job.bound_given(Headroom.under(above, job.due) else panic("half is left"), above)?.weight
}

test early_weight {
  // An outcome that has the headroom is on time, and one past the deadline is late.
  100, 490_000, 5_000_000, 8             => 1
  100, 1_000_001, 5_000_000, 8           => 5_000_001

  // No more than the residue may be in doubt.
  100, 500_000, 8, 8                     => 9
  100, 500_000, 9, 8                     => none

  // Nor may 1e-12, unless the rest will have finished before it could.
  400_000, 500_000, 999_999, 5_000_000   => 1_000_000
  400_000, 500_000, 1_000_000, 5_000_000 => none
  240_000, 500_000, 5_000_000, 5_000_000 => 5_000_001
}
