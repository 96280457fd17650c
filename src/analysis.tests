import ./chance { whole }
import ./helpers { workload_of }
import ./measured { MeasuredBin, MeasuredTask }
import ./model { Tiny, jobs_of, lateness }
import ./simulation
import ./speed { Speed }
import ./task_file { parse }

fn chances(workload: Workload, limit: PointLimit) -> List<List<Chance>> {
  bounds(workload, limit).map(jobs => jobs.map(job => job.chance))
}

fn printed_bounds(text: Str, span: Int) -> Text {
  chances(workload_of(text, span), 100)
    .map(task => task.map(bound => "{bound}").join(" "))
    .join("; ")
}

// Each of these was worked by hand.
test printed_bounds {
  // Finishing at the deadline is on time.
  "task a period 5\n5 9\n6 1", 5                                  => "0.1"

  // A late job delays the next: 6 + 5 and 6 + 6 are late, and so is 5 + 6.
  "task a period 5\n5 9\n6 1", 10                                 => "0.1 0.19"

  // An idle processor can't save up time.
  "task a period 5\n1 9\n6 1", 10                                 => "0.1 0.1"

  // A job that finishes just as another is released isn't preempted.
  "task a period 4\n2 1\ntask b period 9 deadline 5\n2 3\n3 1", 5 => "0 0; 0.25"

  // A release after the span still preempts a job in it.
  "task a period 4\n2 1\ntask b period 9 deadline 5\n3 1", 1      => "0; 1"
}

test "with enough points, each bound is the exact chance, give or take upward rounding" (
  tiny: Tiny,
) {
  found = chances(tiny.workload(), 1000)
  exact = tiny.exact_chances()
  expect found.map(task => task.size) == exact.map(task => task.size)
  for level, ratios in exact {
    for job, ratio in ratios {
      least = ratio.least_weight()

      // Each job's histogram and convolution may round up by one unit.
      slack = if ratio.part == 0 { 0 } else { 2 * tiny.jobs().size }
      expect least <= found[level][job].weight <= least + slack
    }
  }
}

test "with too few points, no bound is below the exact chance" (tiny: Tiny) {
  exact = tiny.exact_chances()
  for limit in 1..=4 {
    for level, found in chances(tiny.workload(), limit) {
      for job, chance in found {
        ratio = exact[level][job]
        expect i128(chance.weight) * ratio.total >= i128(whole) * ratio.part

        // Merging never makes the worst case worse.
        expect (chance.weight == 0) == (ratio.part == 0)
      }
    }
  }
}

test "a faster computer never makes a job likelier to be late" (tiny: Tiny, a: Speed, b: Speed) {
  tasks = tiny.measured()
  slower = chances(Workload.new(tasks, tiny.span, min(a, b)), 2000)
  for level, found in chances(Workload.new(tasks, tiny.span, max(a, b)), 2000) {
    for job, chance in found {
      // Each job's histogram and convolution may round up by one unit, but never from 0.
      most = slower[level][job].weight
      expect chance.weight <= most + if most == 0 { 0 } else { 2 * tiny.jobs().size }
    }
  }
}

test "times near the limit, and chances near the smallest" {
  unit = 20_000_000_000_000_000
  text = "task a period {5 * unit}\n{5 * unit} {whole - 1}\n{6 * unit} 1"

  // The second job's exact chance is a hair under 2e-18.
  expect printed_bounds(text, 10 * unit) == "1e-18 2e-18"
}

test "a finer unit of time changes no figure, even with times near the limit" (tiny: Tiny) {
  // A tiny workload's work ends by time 59, so these reach 59% of the limit.
  unit = 10_000_000_000_000_000
  coarse = tiny.workload()
  tasks = tiny.measured().map(task => MeasuredTask {
    name: task.name,
    period: task.period * unit,
    deadline: task.deadline * unit,
    offset: task.offset * unit,
    bins: task.bins.map(bin => MeasuredBin { time: bin.time * unit, count: bin.count }),
  })

  fine = Workload.new(tasks, tiny.span * unit)
  expect bounds(fine, 1000) == bounds(coarse, 1000)
  expect simulation.late_counts(fine, 20, 1) == simulation.late_counts(coarse, 20, 1)

  // With few points the grid's rounding differs, but what's impossible stays so.
  exact = tiny.exact_chances()
  for limit in [1, 3] {
    for level, jobs in bounds(fine, limit) {
      expect jobs.map(job => job.chance.weight == 0) == exact[level].map(ratio => ratio.part == 0)
    }
  }
}

test "a distant deadline takes no longer than a near one" {
  text = "task a period 2\n1 1\ntask b period 9 deadline 100000000000000000\n3 1\n5 1"
  expect printed_bounds(text, 1) == "0; 0"
}

test "a distant deadline is quick, even if the worst case above overloads the processor" {
  text = "task a period 10\n2 99\n11 1\ntask b period 20 deadline 1000000000000\n4 1"

  // It's only late if a nearly always takes its worst, which is possible but too rare to show.
  expect 1 <= chances(workload_of(text, 1), 100)[1][0].weight <= 1000
}

test "a distant deadline is quick over a long span, in which the worst case falls behind" {
  text = "task a period 10\n2 9\n5 1\ntask b period 20 deadline 1000000000000\n4 99\n30 1"
  expect chances(workload_of(text, 40_000), 2000)[1] == List.filled(2000, Chance { weight: 0 })
}

// The same tasks with one deadline for all. Each takes its longer cost once in a thousand runs, and
// otherwise at most 1, so those above a task leave it time on average.
fn Tiny.rarely_slow(self, deadline: Int) -> Text {
  var text = ""
  for level, task in @tasks {
    worst = max(task.costs[0], task.costs[1])
    text.add("task t{level} period {task.period} deadline {deadline} offset {task.offset}\n")
    text.add("{min(worst, 1)} 999\n{worst} 1\n")
  }

  text
}

test "whatever the worst case's load, a distant deadline is quick, and 0 means never late" (
  tiny: Tiny,
) {
  // If the worst case ever lets a job finish, it does so by then: a task has at most 9 ticks of
  // work in the span, and those above it end up leaving no ticks free, or at least one in 42.
  near = workload_of(tiny.rarely_slow(800), tiny.span)
  jobs = jobs_of(near)
  can_starve = lateness(jobs, jobs.map(job => Int(near.tasks[job.level].histogram.worst())))

  far = workload_of(tiny.rarely_slow(1_000_000_000_000_000), tiny.span)
  (fine, worst_case) = (chances(far, 100), chances(far, 1))
  for i, job in jobs {
    if job.release >= tiny.span { continue }
    task = tiny.tasks[job.level]
    number = (job.release - task.offset) / task.period
    expect worst_case[job.level][number].weight == if can_starve[i] { whole } else { 0 }

    // Starving for so long is far less likely than 1e-18, so all that's left is rounding.
    weight = fine[job.level][number].weight
    expect if can_starve[i] { 1 <= weight <= 1000 } else { weight == 0 }
  }
}

type Stall = Int where 1000 <= it <= 100_000_000

test "a deadline that's far beyond a job's work and backlog is quick, however long those are" (
  tiny: Tiny,
  stall: Stall,
  is_always_stalled: Bool,
) {
  // Two of these leave a third of the processor on average. At worst, they leave nothing or at
  // least one tick in 42.
  above = parse(tiny.rarely_slow(1)).first_items(2)
  can_starve = tiny.tasks.first_items(2)
      .sum(task => 420 / task.period * max(task.costs[0], task.costs[1]))
    >= 420

  usual = if is_always_stalled { stall } else { 1 }
  text = "task log period 3 deadline 20000000000\n{usual} 999\n{stall} 1"
  workload = Workload.new(above + parse(text), tiny.span)
  for chance in chances(workload, 100)[above.size] {
    expect if can_starve { 1 <= chance.weight <= 1000 } else { chance.weight == 0 }
  }
}

// The chance that a job with this much work at time 0 is late, in floats and a tick at a time.
fn plain_lateness(above: [Task], work: Int, deadline: Int) -> F64 {
  // The chance of finishing at each time. The last is for all those after the deadline.
  var finish = List.filled(deadline + 2, 0.0)
  finish[work] = 1.0
  for now in 0..deadline {
    for task in above {
      if now < task.offset or (now - task.offset) % task.period != 0 { continue }
      for time in reverse now + 1..deadline + 1 {
        chance = replace(edit finish[time], 0.0) / F64(task.histogram.total)
        for bin in task.histogram.bins {
          finish[Int(min(time + bin.time, deadline + 1))] += chance * F64(bin.count)
        }
      }
    }
  }

  finish[deadline + 1]
}

type Work = Int where 1 <= it <= 1400

test "whether or not a job is followed to its end, its bound is just above its chance" (
  tiny: Tiny,
  work: Work,
) {
  // The deadline is distant under any of these periods.
  above = tiny.measured().first_items(2)
  workload = Workload.new(above + parse("task log period 9 deadline 1400\n{work} 1"), 4)
  weight = chances(workload, 4000)[above.size][0].weight
  truth = plain_lateness(workload.tasks[..above.size], work, 1400) * F64(whole)

  // The floats' own errors are under 1e-12 of the chance, and each of up to 934 releases can add 8
  // units of weight.
  expect truth * (1.0 - 1e-12) <= F64(weight) <= truth * (1.0 + 1e-12) + 8.0 * 940.0
}

test "a figure stays exact if the deadline is near, or the job is soon decided" {
  (deadline, work) = each((1999, 1000), (1_000_000, 70))
  text = "task a period 10\n1 1\ntask b period 9 deadline {deadline}\n{work} 3\n{deadline + 1} 1"
  expect printed_bounds(text, 1) == "0; 0.25"
}
