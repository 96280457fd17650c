import ./helpers { workload_of }
import ./model { Tiny }

type Tick = Int where 0 <= it <= 12
type Wait = Int where 0 <= it <= 200

fn finish_by_ticks(due: Int, unpreempted: i128, now: Int, above: [Task], times: [Time]) -> i128 {
  var finish = max(unpreempted, now)
  for tick in now..due {
    for i, task in above {
      if finish > tick and tick >= task.offset and (tick - task.offset) % task.period == 0 {
        finish += times[i]
      }
    }
  }

  finish
}

test "a job finishes just when it would if it were followed a tick at a time" (
  tiny: Tiny,
  now: Tick,
  unpreempted: Tick,
  wait: Wait,
) {
  above = tiny.workload().tasks
  times = tiny.tasks.map(task => Time(task.costs[0]))
  due = now + wait
  finish = finish_by_ticks(due, unpreempted, now, above, times)
  expect finish_by(due, unpreempted, now, above, times) == if finish <= due { finish } else { none }
}

const far = 100_000_000_000_000_000

// The job has `work` left at time 0, and each task above it takes half of the processor.
fn finish_below_halves(first: Str, second: Str, work: Time) -> Time? {
  above = workload_of("task a {first}\n1 1\ntask b {second}\n1 1", 100).tasks
  finish_by(far, work, 0, above, above.map(task => Time(task.period / 2)))
}

test "under a load of just 100%, a job gets only the time that the offsets leave" {
  expect finish_below_halves("period 20", "period 20 offset 10", 1) is none
  expect finish_below_halves("period 20", "period 20 offset 11", 1) == 11
  expect finish_below_halves("period 20", "period 20 offset 11", 2) is none

  // This gap comes late in the first cycle.
  expect finish_below_halves("period 20", "period 22 offset 1", 0) == 0
  expect finish_below_halves("period 20", "period 22 offset 2", 1) == 200
}

test "periods whose cycle is too long for an Int are no trouble" {
  text = "task a period 9999999967\n1 1\ntask b period 9999999943\n1 1"
  above = workload_of(text, 1).tasks
  expect finish_by(far, 5, 0, above, [1, 2]) == 8
  expect finish_by(far, 5, 0, above, [6_000_000_000, 6_000_000_000]) is none
}

type RunningTimes = List<RunningTime> where 3 <= it.size <= 4
type RunningTime = Int where 1_000_000 <= it <= 10_000_000

test "a load at or very near 100% is quick, however long its cycle" (
  costs: RunningTimes,
  work: RunningTime,
) {
  // The tasks take equal parts of the processor, until the first one's period is nudged.
  nudge = each(-1, 0, 1)
  var text = ""
  for i, cost in costs {
    text.add("task t{i} period {cost * costs.size + if i == 0 { nudge } else { 0 }}\n1 1\n")
  }

  above = workload_of(text, 1).tasks
  times = costs.map(cost => Time(cost))

  // A longer period leaves at least one tick in 2e8, which is plenty.
  expect (finish_by(far, work, 0, above, times) is not none) == (nudge > 0)
}

type Delay = Int where 0 <= it <= 40

test "looking ahead never misses a gap that a job could finish in" (
  offsets: [Delay; 3],
  work: Tick,
  wait: u16,
) {
  // Each takes a third of the processor, give or take a tick, and their cycle is about 38,000.
  (periods, times) = ([57, 69, 87 + each(-1, 0, 1)], [Time(19), 23, 29])
  text = List.filled_by(3, i => "task t{i} period {periods[i]} offset {offsets[i]}\n1 1").join("\n")
  above = workload_of(text, 100).tasks

  // The work starts just after the last task does.
  now = (offsets.max() else 0) + 1
  (unpreempted, due) = (i128(now + work + each(0, 25, 50)), now + Int(wait))
  expect (finish_by(due, unpreempted, now, above, times) is not none)
    == (finish_by_ticks(due, unpreempted, now, above, times) <= due)
}
