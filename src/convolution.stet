// The inner loop: every sum of a time from one list and a time from another, with the product of
// their weights. The products are exact, so nothing is rounded here.
import hint
import ./distribution { Mass, Point }
import ./histogram { Time }
import ./merge_plan { PointLimit }

// Returns the sums in order of time, among some empty masses. If there are at most `limit` pairs,
// each is exact. Otherwise sums that are close together are merged into the latest of them.
pub fn convolve(starts: [Point], costs: [Point], limit: PointLimit) -> List<Mass> {
  if starts.size * costs.size <= limit { return each_sum(starts, costs) }

  // The slots are finer than `limit` points could be, so the next merge has a choice.
  slotted_sums(starts, costs, limit.bit_width() + 1)
}

fn each_sum(starts: [Point], costs: [Point]) -> List<Mass> {
  var masses = List<Mass>()
  masses.reserve(starts.size * costs.size)
  for cost in costs {
    for start in starts {
      masses.push(Mass { time: start.time + cost.time, amount: i128(start.weight) * cost.weight })
    }
  }

  masses.sort_by(mass => mass.time)
  masses
}

// Adds each product straight into a slot, so there's nothing to sort.
fn slotted_sums(starts: [Point], costs: [Point], bits: Bits) -> List<Mass> {
  grid = Grid {
    origin: starts[0].time + costs[0].time,
    finest: max(spacing(starts).gcd(spacing(costs)).bit_width() - 1, 0),
    bits,
  }

  latest = starts[starts.size - 1].time + costs[costs.size - 1].time
  var slots = List.filled(grid.slot_of(latest) + 1, Mass { time: 0, amount: 0 })
  for cost in costs { add_products(edit slots, grid, starts, cost) }
  slots
}

// The sums rise, so they pass through each band once, and most need only a shift to find a slot.
fn add_products(edit slots: [Mass], grid: Grid, starts: [Point], cost: Point) {
  var done: Size = 0
  while done < starts.size {
    band = grid.band_of(starts[done].time + cost.time)
    rest = starts[done..]
    count = rest.partition_point(start => start.time + cost.time - grid.origin < band.end)
    add_in_band(edit slots[band.base..], grid.origin, band.shift, rest[..count], cost)
    done += count
  }
}

fn add_in_band(edit slots: [Mass], origin: Time, shift: Shift, starts: [Point], cost: Point) {
  hint.no_inline()
  (cost_time, cost_weight) = (cost.time, cost.weight)
  for start in starts {
    time = start.time + cost_time
    edit slot = slots[(time - origin) >> shift]
    slot.time = max(slot.time, time)
    slot.amount += i128(start.weight) * cost_weight
  }
}

// Returns the largest step that all the points are apart by, or 0 for a single point.
fn spacing(points: [Point]) -> Time {
  var step = 0
  for i in 1..points.size {
    gap = points[i].time - points[i - 1].time
    if gap != step { step = step.gcd(gap) }
    if step == 1 { break }
  }

  step
}

type Bits = Int where 1 <= it <= 60
type Shift = Int where 0 <= it <= 60

// Slots are spaced like floats: two times share one only if the leading `bits` bits of their
// offsets from the origin agree. So a far outlier adds a few slots, and doesn't blur the other
// times as an even grid would. No slot is narrower than 2^finest, since no two sums are closer.
data Grid { origin: Time, finest: Shift, bits: Bits }

// A run of slots of one width. An offset in it is below `end`, and has slot base + (offset >>
// shift).
data Band { base: Int, shift: Shift, end: i128 }

fn Grid.band_of(self, time: Time) -> Band {
  doublings = max(((time - @origin) >> @finest).bit_width() - @bits, 0)
  shift = @finest + doublings
  Band { base: doublings << (@bits - 1), shift, end: i128(1) << (shift + @bits) }
}

fn Grid.slot_of(self, time: Time) -> Int {
  band = @band_of(time)
  band.base + ((time - @origin) >> band.shift)
}
