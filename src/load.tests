import ./helpers { tasks_of }

fn overloads_in(text: Str) -> List<Bool> {
  Loads.of(tasks_of(text)).by_level.map(fit => fit is :piles_up)
}

test "the task that brings the mean load to exactly 100% is overloaded just if the times vary" {
  // In floats, ten tenths are under 1 and nine ninths are over it.
  share = each(1..=12)
  (bins, first) = each(("5 1\n15 1", share - 1), ("10 1", share))
  text = List.filled_by(14, i => "task t{i} period {10 * share}\n{bins}").join("\n")
  expect overloads_in(text) == List.filled_by(14, level => level >= first)
}

test "the least load on either side of 100% decides it" {
  many = 999_999_999_999_999_998
  expect overloads_in("task a period 10\n10 {many}\n11 1") == [true]
  expect overloads_in("task a period 10\n8 1\n10 {many}\n11 1") == [false]
  expect overloads_in("task a period 1\n1 1\ntask b period {many}\n0 {many}\n1 1") == [false, true]
}

test "a task that needs no time is overloaded only if those above it are" {
  expect overloads_in("task a period 5\n5 1\ntask b period 5\n0 1") == [false, false]
  expect overloads_in("task a period 5\n6 1\ntask b period 5\n0 1") == [true, true]
}

test "work fits up to a worst load of just 100%, and then carries over until it piles up" {
  text = "task a period 10\n1 1\n10 1\ntask b period 10\n1 1\ntask c period 10\n3 1\n4 1"
  expect Loads.of(tasks_of(text)).by_level == [:fits, :carries_over, :piles_up]
}
