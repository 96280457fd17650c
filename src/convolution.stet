// The inner loop: every sum of a time from one list and a time from another, with the product of
// their weights. The products are exact, so nothing is rounded here.
import ./distribution { Mass, Point, is_tidy, mass_tail, mass_total, tail, total }
import ./merge_plan { PointLimit }
import ./units { Time }
import ./wide

// The exact weight of the pairs whose sum is after t.
pub spec fn pairs_after(starts: [Point], costs: [Point], t: Int) -> Int {
  costs.sum(cost => cost.weight * tail(starts, t - cost.time))
}

// The sums in order of time, among some empty masses, and whether any was moved to a later time.
pub data Sums { masses: List<Mass>, is_merged: Bool }

// If there are at most `limit` pairs, each sum is exact. Otherwise sums that are close together are
// merged into the latest of them.
pub fn convolve(starts: [Point], costs: [Point], limit: PointLimit) -> Sums {
  proved require is_tidy(starts) and is_tidy(costs)
  claim mass_total(result.masses) == total(starts) * total(costs)
  claim every t: i128 { mass_tail(result.masses, t) >= pairs_after(starts, costs, t) }

  if starts.size * costs.size <= limit {
    return Sums { masses: each_sum(starts, costs), is_merged: false }
  }

  // The slots are finer than `limit` points could be, so the next merge has a choice.
  slotted_sums(starts, costs, limit.bit_width() + 1)
}

fn each_sum(starts: [Point], costs: [Point]) -> List<Mass> {
  claim mass_total(result) == total(starts) * total(costs)
  claim every t: i128 { mass_tail(result, t) >= pairs_after(starts, costs, t) }

  var masses = List<Mass>()
  masses.reserve(starts.size * costs.size)
  for cost in costs {
    spec before = masses
    for j, start in starts {
      invariant adds_products(before, masses, starts[..j], cost)

      masses.push(Mass { time: start.time + cost.time, amount: i128(start.weight) * cost.weight })
    }
  }

  masses.sort_by(mass => mass.time)
  masses
}

// Adds each product straight into a slot, so there's nothing to sort.
fn slotted_sums(starts: [Point], costs: [Point], bits: Bits) -> Sums {
  proved require is_tidy(starts) and is_tidy(costs)
  claim mass_total(result.masses) == total(starts) * total(costs)
  claim every t: i128 { mass_tail(result.masses, t) >= pairs_after(starts, costs, t) }

  grid = Grid {
    origin: starts[0].time + costs[0].time,
    finest: max(wide.bit_width(wide.gcd(spacing(starts), spacing(costs))) - 1, 0),
    bits,
  }

  latest = starts[starts.size - 1].time + costs[costs.size - 1].time
  var slots = List.filled(grid.slot_of(latest) + 1, Mass { time: 0, amount: 0 })
  for i, cost in costs {
    invariant mass_total(slots) == total(starts) * total(costs[..i])
    invariant every t: i128 { mass_tail(slots, t) >= pairs_after(starts, costs[..i], t) }

    add_products(edit slots, grid, latest, starts, cost)
  }

  is_merged = costs.any(cost => has_moved_sum(slots, grid, starts, cost.time))
  Sums { masses: slots, is_merged }
}

// Says whether a later sum took the slot of one of these. It's kept out of the inner loop, since
// the first few sums usually settle it.
fn has_moved_sum(slots: [Mass], grid: Grid, starts: [Point], cost: Time) -> Bool {
  // No two different sums share a slot in the first band.
  end = grid.origin + grid.band_of(grid.origin).end - cost
  beyond = starts[starts.partition_point(start => start.time < end)..]
  beyond.any(start => slots[grid.slot_of(start.time + cost)].time != start.time + cost)
}

// The sums rise, so they pass through each band once, and most need only a shift to find a slot.
fn add_products(edit slots: [Mass], grid: Grid, latest: Time, starts: [Point], cost: Point) {
  proved require are_up_to(slots, latest)
    and every start in starts { start.time + cost.time <= latest }
  claim are_up_to(slots, latest) and adds_products(old slots, slots, starts, cost)

  var done: Size = 0
  while done < starts.size {
    invariant are_up_to(slots, latest) and adds_products(old slots, slots, starts[..done], cost)

    band = grid.band_of(starts[done].time + cost.time)
    (rest, end) = (starts[done..], grid.origin + band.end - cost.time)
    count = rest.partition_point(start => start.time < end)
    if latest <= Int.max_value() {
      add_in_narrow_band(
        edit slots,
        Int(grid.origin),
        proof_only(latest),
        band,
        rest[..count],
        cost,
      )
    } else {
      add_in_band(edit slots, grid.origin, proof_only(latest), band, rest[..count], cost)
    }

    done += count
  }
}

fn add_in_band(
  edit slots: [Mass],
  origin: Time,
  latest: ProofOnly<Time>,
  band: Band,
  starts: [Point],
  cost: Point,
) {
  proved require are_up_to(slots, latest)
    and every start in starts { start.time + cost.time <= latest }
  claim are_up_to(slots, latest) and adds_products(old slots, slots, starts, cost)

  for at, start in starts {
    invariant are_up_to(slots, latest) and adds_products(old slots, slots, starts[..at], cost)

    time = start.time + cost.time
    edit slot = slots[band.base + Int((time - origin) >> band.shift)]
    slot.time = max(slot.time, time)
    slot.amount += i128(start.weight) * cost.weight
  }
}

// Does the same if every time fits in an Int, as it nearly always does. This copy is only for
// speed: with `add_in_band` alone, a run of large histograms takes about a third longer. Nothing
// here ever wraps, and guards to check that would cost all that it gains.
fn add_in_narrow_band(
  edit slots: [Mass],
  origin: Int,
  latest: ProofOnly<Time>,
  band: Band,
  starts: [Point],
  cost: Point,
) {
  require band.shift < 63
  proved require latest <= Int.max_value()
  proved require are_up_to(slots, latest)
    and every start in starts { start.time + cost.time <= latest }
  claim are_up_to(slots, latest) and adds_products(old slots, slots, starts, cost)

  (cost_time, cost_weight, shift) = (Int(cost.time), cost.weight, band.shift)

  // Slicing here, and not adding the base each time, leaves the loop one value fewer to keep.
  edit in_band = slots[band.base..]
  for at, start in starts {
    invariant are_up_to(slots, latest) and adds_products(old slots, slots, starts[..at], cost)

    time = Int.wrap(start.time + cost_time)
    edit slot = in_band[(time - origin) >> shift]
    slot.time = max(Int.wrap(slot.time), time)
    slot.amount += i128(start.weight) * cost_weight
  }
}

// Says that the masses gained each start's product with the cost, at its own time or a later one.
spec fn adds_products(before: [Mass], after: [Mass], starts: [Point], cost: Point) -> Bool {
  mass_total(after) == mass_total(before) + cost.weight * total(starts) and every t: i128 {
    mass_tail(after, t) >= mass_tail(before, t) + cost.weight * tail(starts, t - cost.time)
  }
}

spec fn are_up_to(masses: [Mass], latest: Int) -> Bool {
  every mass in masses { mass.amount >= 0 and 0 <= mass.time <= latest }
}

// Returns the largest step that all the points are apart by, or 0 for a single point.
fn spacing(points: [Point]) -> Time {
  var step = i128(0)
  for i in 1..points.size {
    gap = points[i].time - points[i - 1].time
    if gap != step { step = wide.gcd(step, gap) }
    if step == 1 { break }
  }

  step
}

// Every Time is under 2^time_bits.
const time_bits = 74

type Bits = Int where 1 <= it <= 60
type Shift = Int where 0 <= it <= time_bits

// Slots are spaced like floats: two times share one only if the leading `bits` bits of their
// offsets from the origin agree. So a far outlier adds a few slots, and doesn't blur the other
// times as an even grid would. No slot is narrower than 2^finest, since no two sums are closer.
data Grid { origin: Time, finest: Shift, bits: Bits }

// A run of slots of one width. Its offsets are below `end`, and each has the slot
// base + (offset >> shift).
data Band { base: Int, shift: Shift, end: i128 }

fn Grid.band_of(self, time: Time) -> Band {
  doublings = max(wide.bit_width((time - @origin) >> @finest) - @bits, 0)
  shift = @finest + doublings
  Band { base: doublings << (@bits - 1), shift, end: i128(1) << min(shift + @bits, time_bits) }
}

fn Grid.slot_of(self, time: Time) -> Int {
  band = @band_of(time)
  band.base + Int((time - @origin) >> band.shift)
}
