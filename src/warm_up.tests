import ./cycle { cycle_of }
import ./helpers { tasks_of, walking_task }
import ./model { Tiny }

fn warm_up_for(text: Str, max_cycles: Size) -> WarmUp? {
  tasks = tasks_of(text)
  WarmUp.planned(tasks, 1, cycle_of(tasks) else panic("it's short"), max_cycles)
}

test "it plans about as few cycles as Chernoff's bound allows, in any unit of time" {
  // Its best bound for this task shrinks by a factor of sqrt(3) / 2 a cycle, so 30 folds take 209
  // cycles, give or take its head start.
  text = walking_task(deadline: 10, scale: each(1, 1001, whole / 100))
  plan = warm_up_for(text, 1000) else panic("the load is 75%")
  expect 207 <= plan.cycles <= 210 and 1 <= plan.remainder.weight <= 100_000
}

test "with too few cycles, the remainder is as large as that bound says" {
  cycles = each(10, 100)
  plan = warm_up_for(walking_task(deadline: 10), cycles) else panic("the load is 75%")
  ratio = F64(plan.remainder.weight) / F64(whole) / 0.75.sqrt().powi(cycles)
  expect plan.cycles == cycles and 0.8 < ratio < 1.1
}

test "a distant deadline needs no cycles, and still has a remainder" {
  plan = warm_up_for(walking_task(deadline: 1000), 1000) else panic("it fits")
  expect plan.cycles == 0 and plan.remainder.weight == 1
}

test "no shares fit a mean load of 100%, or one that's a hair under" {
  expect warm_up_for("task a period 10\n5 1\n15 1", 1000) is none
  expect warm_up_for("task a period 10\n5 {whole / 2}\n15 {whole / 2 - 1}", 1000) is none
}

test "shares fit a small workload just if its mean load is under 100%" (tiny: Tiny) {
  level = tiny.tasks.size - 1
  if tiny.fits_at_worst(level) { return }
  expect (WarmUp.planned(tiny.workload().tasks, 1, 420, 1000) is none) == tiny.is_overloaded(level)
}
