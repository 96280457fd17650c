import ./helpers { tasks_of, walking_task }
import ./units { Length }

test "the check refuses a share that's too small" {
  task = tasks_of(walking_task(deadline: 10))[0]
  step = i128(each(2000, 4096, 100_000))
  share = proposed_share(task, step) else panic("it fits")
  expect is_enough(share, task, step) and not is_enough(share - share / 100_000, task, step)
}

test "the check accepts what the floats propose, whatever the times and counts" (
  period: Length,
  bins: List<Bin>,
) {
  histogram = Histogram.of(bins.first_items(3)) else return
  task = Task { name: "a", period, deadline: period, offset: 0, histogram }
  for decay in proposed_decays([task], 86) { expect decay.holds_for([task]) }
}
