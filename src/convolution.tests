test "slots are exact at first, and then double in width" {
  expect List.filled_by(18, offset => slot_of(offset, 2))
    == [0, 1, 2, 3, 4, 4, 5, 5, 6, 6, 6, 6, 7, 7, 7, 7, 8, 8]
}

test "a later offset never has an earlier slot" (a: Time, b: Time, bits: Bits) {
  expect slot_of(min(a, b), bits) <= slot_of(max(a, b), bits)
}

fn filled(masses: [Mass]) -> List<(Int, i128)> {
  masses.filter(mass => mass.amount > 0).map(mass => (mass.time, mass.amount))
}

test "sums that share a slot take the latest of their times, and not the slot's end" {
  starts = [Point { time: 100, weight: 2 }, Point { time: 108, weight: 3 }]
  costs = [Point { time: 10, weight: 5 }, Point { time: 11, weight: 7 }]
  expect filled(each_sum(starts, costs)) == [(110, 10), (111, 14), (118, 15), (119, 21)]
  expect filled(slotted_sums(starts, costs, 4)) == filled(each_sum(starts, costs))
  expect filled(slotted_sums(starts, costs, 2)) == [(110, 10), (111, 14), (119, 36)]
}
