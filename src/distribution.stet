// Distributions of a time, in fixed point. Whenever one has to be approximated, probability moves
// toward later times, so the chance of exceeding any limit can only grow.
import ./chance { Chance, Weight, whole }
import ./convolution { convolve }
import ./histogram { Count, Histogram, Time }
import ./merge_plan { PointLimit, points_to_keep }

pub data Point { time: Time, weight: Weight }

pub type Distribution { pub readonly points: List<Point> }
  // No probability is lost or invented.
  claim @points.sum(point => point.weight) == whole
  claim every point in @points { point.weight > 0 }
  claim every i in 1..@points.size { @points[i - 1].time < @points[i].time }

// The weight of the times that exceed the limit.
pub spec fn tail(points: [Point], limit: Int) -> Int {
  points.sum(point => if point.time > limit { point.weight } else { 0 })
}

pub fn Distribution.certain(time: Time) -> Distribution {
  Distribution { points: [Point { time, weight: whole }] }
}

pub fn Distribution.of(histogram: Histogram) -> Distribution {
  masses = histogram.bins.map(bin => Mass { time: bin.time, amount: i128(bin.count) * whole })
  var points = List<Point>()
  add_rounded(edit points, masses, histogram.total)
  Distribution { points }
}

pub fn Distribution.latest(self) -> Time { @points[@points.size - 1].time }

pub fn Distribution.chance_after(self, limit: Time) -> Chance {
  claim result.weight == tail(@points, limit)

  Chance { weight: @points.sum(point => if point.time > limit { point.weight } else { 0 }) }
}

// Moves every earlier time up to this one.
pub fn Distribution.not_before(self, time: Time) -> Distribution {
  var points = List<Point>()
  points.reserve(@points.size)
  for point in @points { add_last(edit points, max(point.time, time), point.weight) }
  Distribution { points }
}

// Merges all the times that exceed the limit into the latest of them.
pub fn Distribution.gathered_after(self, limit: Time) -> Distribution {
  latest = @latest()
  var points = List<Point>()
  points.reserve(@points.size)
  for point in @points {
    add_last(edit points, if point.time > limit { latest } else { point.time }, point.weight)
  }

  Distribution { points }
}

// Keeps at most `limit` points, and moves each other point's weight to the next one that's kept.
pub fn Distribution.merged(take self, limit: PointLimit) -> Distribution {
  if @points.size <= limit { return self }
  var points = List<Point>(), from: Size = 0
  for index in points_to_keep(@points, limit) {
    weight = @points[from..index + 1].sum(point => point.weight)
    points.push(Point { time: @points[index].time, weight })
    from = index + 1
  }

  Distribution { points }
}

// Adds an independent cost to the times that are at least `from`, and leaves the earlier ones.
pub fn Distribution.delayed(
  self,
  from: Time,
  cost: Distribution,
  limit: PointLimit,
) -> Distribution {
  split = @points.partition_point(point => point.time < from)
  var points = copy @points[..split]
  add_rounded(edit points, convolve(@points[split..], cost.points, limit), whole)
  Distribution { points }
}

// A weight that hasn't been rounded yet. It stands for amount / divisor.
pub data Mass { time: Int, amount: i128 }

// Divides each amount by the divisor, and carries the remainder to the next, later, time. The
// masses have to be in order of time, and to add up to a multiple of the divisor.
fn add_rounded(edit points: List<Point>, masses: [Mass], divisor: Count) {
  var carry = i128(0)
  points.reserve(masses.size)
  for mass in masses {
    carry += mass.amount
    if carry < divisor { continue }
    (weight, remainder) = u64(carry >> 64).div_wide(u64.wrap(carry), u64(divisor))
    carry = remainder
    add_last(edit points, mass.time, Int(weight))
  }
}

// Adds weight at a time that isn't before any of the points.
inline fn add_last(edit points: List<Point>, time: Time, weight: Weight) {
  if edit points.last() is some(last) and last.time == time {
    last.weight += weight
  } else {
    points.push(Point { time, weight })
  }
}
