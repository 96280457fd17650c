test "slots are exact at first, and then double in width" {
  grid = Grid { origin: 100, finest: 3, bits: 2 }
  expect List.filled_by(18, step => grid.slot_of(100 + 8 * step))
    == [0, 1, 2, 3, 4, 4, 5, 5, 6, 6, 6, 6, 7, 7, 7, 7, 8, 8]
}

test "a later time never has an earlier slot" (finest: Shift, bits: Bits, a: Time, b: Time) {
  grid = Grid { origin: 0, finest, bits }
  expect grid.slot_of(min(a, b)) <= grid.slot_of(max(a, b))
}

fn filled(masses: [Mass]) -> List<(i128, i128)> {
  masses.filter(mass => mass.amount > 0).map(mass => (mass.time, mass.amount))
}

test "sums that share a slot take the latest of their times, and not the slot's end" {
  starts = [Point { time: 100, weight: 2 }, Point { time: 108, weight: 3 }]
  costs = [Point { time: 10, weight: 5 }, Point { time: 11, weight: 7 }]
  expect filled(each_sum(starts, costs)) == [(110, 10), (111, 14), (118, 15), (119, 21)]
  expect filled(slotted_sums(starts, costs, 4).masses) == filled(each_sum(starts, costs))
  expect filled(slotted_sums(starts, costs, 2).masses) == [(110, 10), (111, 14), (119, 36)]
}

type Gaps = List<Gap> where 1 <= it.size <= 5
type Gap = Int where 1 <= it <= 40
type FewBits = Int where 1 <= it <= 6

fn spaced_by(gaps: Gaps) -> List<Point> {
  List.filled_by(gaps.size, i => Point { time: gaps[..i + 1].sum(), weight: 1 })
}

test "sums are said to be merged just if one of them has moved" (a: Gaps, b: Gaps, bits: FewBits) {
  (starts, costs) = (spaced_by(a), spaced_by(b))
  sums = slotted_sums(starts, costs, bits)
  times = Set.of(each_sum(starts, costs).map(mass => mass.time))
  expect sums.is_merged == (filled(sums.masses).size < times.size)
}

test "a finer unit of time takes no more slots, and merges no more sums" {
  unit = each(1, 1000, 1_000_000)
  starts = List.filled_by(20, i => Point { time: 7 + 3 * i * unit, weight: 1 })
  costs = [Point { time: 5, weight: 1 }, Point { time: 5 + 2 * unit, weight: 1 }]
  slots = slotted_sums(starts, costs, 7).masses
  expect filled(slots) == filled(each_sum(starts, costs))
  expect slots.size <= 120
}

test "sums are merged alike on either side of the largest Int" {
  (delay, bits) = (i128(Int.max_value()) - each(0..140), each(2, 4))
  starts = List.filled_by(5, i => Point { time: 100 + i * i, weight: 2 + i })
  later = starts.map(start => Point { ..start, time: start.time + delay })
  costs = [Point { time: 10, weight: 5 }, Point { time: 11, weight: 7 }]
  expect filled(slotted_sums(later, costs, bits).masses)
    == filled(slotted_sums(starts, costs, bits).masses)
      .map(((time, amount)) => (time + delay, amount))
}
