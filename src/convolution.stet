// The inner loop: every sum of a time from one list and a time from another, with the product of
// their weights. The products are exact, so nothing is rounded here.
import ./distribution { Mass, Point }
import ./histogram { Time }
import ./merge_plan { PointLimit }

// Returns the sums in order of time, among some empty masses. If there are at most `limit` pairs,
// each is exact. Otherwise sums that are close together are merged into the latest of them.
pub fn convolve(starts: [Point], costs: [Point], limit: PointLimit) -> List<Mass> {
  if starts.size * costs.size <= limit { return each_sum(starts, costs) }

  // The slots are finer than `limit` points could be, so the next merge has a choice.
  slotted_sums(starts, costs, limit.bit_width() + 1)
}

fn each_sum(starts: [Point], costs: [Point]) -> List<Mass> {
  var masses = List<Mass>()
  masses.reserve(starts.size * costs.size)
  for cost in costs {
    for start in starts {
      masses.push(Mass { time: start.time + cost.time, amount: i128(start.weight) * cost.weight })
    }
  }

  masses.sort_by(mass => mass.time)
  masses
}

// Adds each product straight into a slot, so there's nothing to sort.
fn slotted_sums(starts: [Point], costs: [Point], bits: Bits) -> List<Mass> {
  earliest = starts[0].time + costs[0].time
  latest = starts[starts.size - 1].time + costs[costs.size - 1].time
  var slots = List.filled(slot_of(latest - earliest, bits) + 1, Mass { time: 0, amount: 0 })
  for cost in costs {
    for start in starts {
      time = start.time + cost.time
      edit slot = slots[slot_of(time - earliest, bits)]
      slot.time = max(slot.time, time)
      slot.amount += i128(start.weight) * cost.weight
    }
  }

  slots
}

type Bits = Int where 1 <= it <= 60

// Slots are spaced like floats: offsets share one only if their leading `bits` bits agree. So a
// far outlier adds a few slots, and doesn't blur the other times as an even grid would.
fn slot_of(offset: Time, bits: Bits) -> Int {
  dropped = max(offset.bit_width() - bits, 0)
  (dropped << (bits - 1)) + (offset >> dropped)
}
