// Distributions of a time, in fixed point. Whenever one has to be approximated, probability moves
// toward later times, so the chance of exceeding any limit can only grow.
import ./chance { Chance, Weight, whole }
import ./convolution { convolve, pairs_after }
import ./histogram { Count, Histogram, runs_over }
import ./merge_plan { PointLimit, points_to_keep }
import ./units { Time }

pub data Point { time: Time, weight: Weight }

// It's merged if it, or any that it was made from, had to move weight for want of points.
pub type Distribution { pub readonly points: List<Point>, pub readonly is_merged: Bool }
  // No probability is lost or invented.
  claim total(@points) == whole
  claim is_tidy(@points)

pub spec fn total(points: [Point]) -> Int { points.sum(point => point.weight) }

// The weight of the times after t.
pub spec fn tail(points: [Point], t: Int) -> Int {
  points.sum(point => if point.time > t { point.weight } else { 0 })
}

// Says that the times rise, and that each has some weight.
pub spec fn is_tidy(points: [Point]) -> Bool {
  (every point in points { point.weight > 0 }) and every i in 0..points.size {
    every j in i + 1..points.size { points[i].time < points[j].time }
  }
}

pub fn Distribution.certain(time: Time) -> Distribution {
  Distribution { points: [Point { time, weight: whole }], is_merged: false }
}

pub fn Distribution.of(histogram: Histogram) -> Distribution {
  claim every t: i128 {
    histogram.total * tail(result.points, t) >= whole * runs_over(histogram.bins, t)
  }

  var masses = List<Mass>(), points = List<Point>()
  for at, bin in histogram.bins {
    invariant mass_total(masses) == whole * histogram.bins[..at].sum(done => done.count)
    invariant every t: i128 {
      mass_tail(masses, t) == whole * runs_over(histogram.bins[..at], t)
    }

    masses.push(Mass { time: bin.time, amount: i128(bin.count) * whole })
  }

  add_rounded(edit points, masses, histogram.total)
  Distribution { points, is_merged: false }
}

pub fn Distribution.earliest(self) -> Time { @points[0].time }

pub fn Distribution.latest(self) -> Time { @points[@points.size - 1].time }

pub fn Distribution.chance_after(self, t: Time) -> Chance {
  claim result.weight == tail(@points, t)

  Chance { weight: @points.sum(point => if point.time > t { point.weight } else { 0 }) }
}

// Returns the weight of the times after `from`, up to and including `to`.
pub fn Distribution.weight_between(self, from: Time, to: Time) -> Int {
  @chance_after(from).weight - @chance_after(to).weight
}

// Returns the earliest of the times that have no more than `weight` after them.
pub fn Distribution.start_of_tail(self, weight: Int) -> Time {
  var after = 0
  for point in reverse @points {
    after += point.weight
    if after > weight { return point.time }
  }

  @earliest()
}

// Moves every earlier time up to this one.
pub fn Distribution.not_before(self, time: Time) -> Distribution {
  claim every t: i128 {
    tail(result.points, t) == if t < time { whole } else { tail(@points, t) }
  }

  var points = List<Point>()
  points.reserve(@points.size)
  for at, point in @points {
    invariant every t: i128 {
      tail(points, t) == if t < time { total(@points[..at]) } else { tail(@points[..at], t) }
    }

    invariant total(points) == total(@points[..at]) and is_tidy(points)

    add_last(edit points, max(point.time, time), point.weight)
  }

  Distribution { points, is_merged: @is_merged }
}

// Moves all the times after `time` to 0. Unlike the other changes, this one lowers the chance of
// exceeding a limit, so the caller has to add `chance_after(time)` to its bounds.
pub fn Distribution.cut_after(self, time: Time) -> Distribution {
  claim every t: i128 {
    tail(result.points, t) + tail(@points, time) >= tail(@points, t)
  }

  cut = @chance_after(time).weight
  var points = List<Point>()
  points.reserve(@points.size)
  if cut > 0 { add_last(edit points, 0, cut) }
  for point in @points {
    if point.time <= time { add_last(edit points, point.time, point.weight) }
  }

  Distribution { points, is_merged: @is_merged }
}

// Counts the times from a later origin. Those before it become 0.
pub fn Distribution.earlier_by(self, length: Time) -> Distribution {
  claim every t: i128 { tail(result.points, t) >= tail(@points, t + length) }

  var points = List<Point>()
  points.reserve(@points.size)
  for point in @points {
    add_last(edit points, max(point.time - length, 0), point.weight)
  }

  Distribution { points, is_merged: @is_merged }
}

// Merges all the times after `time` into the latest of them.
pub fn Distribution.gathered_after(self, time: Time) -> Distribution {
  claim every t: i128 { tail(result.points, t) >= tail(@points, t) }

  latest = @latest()
  var points = List<Point>()
  points.reserve(@points.size)
  for point in @points {
    add_last(edit points, if point.time > time { latest } else { point.time }, point.weight)
  }

  Distribution { points, is_merged: @is_merged }
}

// Keeps at most `limit` points, and moves each other point's weight to the next one that's kept.
pub fn Distribution.merged(take self, limit: PointLimit) -> Distribution {
  claim result.points.size <= limit
  claim every t: i128 { tail(result.points, t) >= tail((old self).points, t) }

  if @points.size <= limit { return self }
  kept = points_to_keep(@points, limit)
  var points = List<Point>(), from: Size = 0
  for at, index in kept {
    invariant points.size == at and from == if at == 0 { 0 } else { kept[at - 1] + 1 }
    invariant total(points) == total(@points[..from]) and is_tidy(points)
    invariant every added in points { from > 0 and added.time <= @points[from - 1].time }
    invariant every t: i128 { tail(points, t) >= tail(@points[..from], t) }

    run = @points[from..index + 1]
    time = @points[index].time
    prove every t: i128 {
      tail(run, t) <= if time > t { total(run) } else { 0 }
    }

    points.push(Point { time, weight: run.sum(point => point.weight) })
    from = index + 1
  }

  Distribution { points, is_merged: true }
}

// Adds an independent cost to the times that are at least `from`, and leaves the earlier ones.
pub fn Distribution.delayed(
  self,
  from: Time,
  cost: Distribution,
  limit: PointLimit,
) -> Distribution {
  claim every t: i128 { keeps_tail(@points, from, cost.points, result.points, t) }

  split = @points.partition_point(point => point.time < from)
  var points = copy @points[..split]
  sums = convolve(@points[split..], cost.points, limit)
  add_rounded(edit points, sums.masses, whole)
  prove every t: i128 { keeps_tail(@points, from, cost.points, points, t) } by {
    split_tail(@points, split, from, cost.points, t)
  }

  Distribution { points, is_merged: @is_merged or cost.is_merged or sums.is_merged }
}

// Returns the distribution of the times up to `time`, given that it's one of those.
pub fn Distribution.given_at_most(self, time: Time) -> Distribution {
  require @earliest() <= time

  spec given = @points[..@count_at_most(time)]
  claim every t: i128 {
    total(given) * tail(result.points, t) >= whole * tail(given, t)
  }

  early = @points[..@count_at_most(time)]
  var points = List<Point>()
  add_rounded(edit points, masses_of(early, whole), early.sum(point => point.weight))
  Distribution { points, is_merged: @is_merged }
}

// Adds an independent cost to the times after `time`, and shares out the weight of the others as
// `early` does.
pub fn Distribution.recombined(
  self,
  time: Time,
  cost: Distribution,
  early: Distribution,
  limit: PointLimit,
) -> Distribution {
  spec count = @count_at_most(time)
  claim every t: i128 {
    whole * tail(result.points, t)
      >= total(@points[..count]) * tail(early.points, t)
        + pairs_after(cost.points, @points[count..], t)
  }

  split = @count_at_most(time)
  var sums = convolve(cost.points, @points[split..], limit), points = List<Point>()
  sums.masses.append(masses_of(early.points, @points[..split].sum(point => point.weight)))
  sums.masses.sort_by(mass => mass.time)
  add_rounded(edit points, sums.masses, whole)
  Distribution {
    points,
    is_merged: @is_merged or cost.is_merged or early.is_merged or sums.is_merged,
  }
}

pub fn Distribution.count_at_most(self, time: Time) -> Size {
  claim result <= @points.size
  claim every point in @points[..result] { point.time <= time }
  claim every point in @points[result..] { point.time > time }

  @points.partition_point(point => point.time <= time)
}

fn masses_of(points: [Point], factor: Weight) -> List<Mass> {
  claim mass_total(result) == factor * total(points)
  claim every t: i128 { mass_tail(result, t) == factor * tail(points, t) }

  points.map(point => Mass { time: point.time, amount: i128(point.weight) * factor })
}

// Says that `after` has at least the weight after t that an exact delay would give it.
pub spec fn keeps_tail(before: [Point], from: Int, costs: [Point], after: [Point], t: Int) -> Bool {
  if t < from {
    tail(after, t) >= tail(before, t)
  } else {
    whole * tail(after, t)
      >= costs.sum(cost => cost.weight * tail(before, max(t - cost.time, from - 1)))
  }
}

// A weight that hasn't been rounded yet. It stands for amount / divisor.
pub data Mass { time: i128, amount: i128 }

pub spec fn mass_total(masses: [Mass]) -> Int { masses.sum(mass => mass.amount) }

pub spec fn mass_tail(masses: [Mass], t: Int) -> Int {
  masses.sum(mass => if mass.time > t { mass.amount } else { 0 })
}

// Divides each amount by the divisor, and carries the remainder to the next, later, time. It panics
// unless the masses that aren't empty are in order of time, so no proof depends on their layout.
fn add_rounded(edit points: List<Point>, masses: [Mass], divisor: Count) {
  proved require is_tidy(points) and mass_total(masses) % divisor == 0
  claim is_tidy(points)
  claim divisor * (total(points) - total(old points)) == mass_total(masses)
  claim every t: i128 {
    divisor * (tail(points, t) - tail(old points, t)) >= mass_tail(masses, t)
  }

  var carry = 0, reached = points.last()?.time else 0
  points.reserve(masses.size)
  for at, mass in masses {
    invariant is_tidy(points) and every point in points { point.time <= reached }
    invariant 0 <= carry < divisor
    invariant divisor * (total(points) - total(old points)) + carry == mass_total(masses[..at])
    invariant every t: i128 {
      divisor * (tail(points, t) - tail(old points, t)) + (if reached > t { carry } else { 0 })
        >= mass_tail(masses[..at], t)
    }

    if mass.amount == 0 { continue }
    if mass.time < reached { panic("the masses are out of order") }
    reached = mass.time

    // The carry is added afterward, so that one division doesn't have to wait for the last.
    (units, rest) = u64(mass.amount >> 64).div_wide(u64.wrap(mass.amount), u64(divisor))
    carry += Int(rest)
    extra = Int(carry >= divisor)
    carry -= extra * divisor
    weight = Int(units) + extra
    if weight > 0 { add_last(edit points, mass.time, weight) }
  }

  prove carry == 0
}

// Adds weight at a time that isn't before any of the points.
inline fn add_last(edit points: List<Point>, time: Time, weight: Weight) {
  proved require weight > 0 and is_tidy(points) and every point in points { point.time <= time }
  claim is_tidy(points) and every point in points { point.time <= time }
  claim total(points) == total(old points) + weight
  claim every t: i128 {
    tail(points, t) == tail(old points, t) + if time > t { weight } else { 0 }
  }

  if edit points.last() is some(last) and last.time == time {
    last.weight += weight
  } else {
    points.push(Point { time, weight })
  }
}

// Relates the pairs of the delayed part of a distribution to the tails of all of it.
proof fn split_tail(points: [Point], split: Int, from: Int, costs: [Point], t: Int) {
  require 0 <= split <= points.size and total(costs) == whole
  require every point in points[..split] { point.time < from }
  require every point in points[split..] { point.time >= from }
  claim if t < from {
    whole * tail(points[..split], t) + pairs_after(points[split..], costs, t)
      == whole * tail(points, t)
  }

  claim if t >= from {
    tail(points[..split], t) == 0
      and pairs_after(points[split..], costs, t)
        == costs.sum(cost => cost.weight * tail(points, max(t - cost.time, from - 1)))
  }

  rest = points[split..]
  if t < from {
    sum_scaled(
      costs,
      total(rest),
      cost => cost.weight,
      cost => cost.weight * tail(rest, t - cost.time),
    )
  } else {
    prove every cost in costs {
      tail(rest, t - cost.time) == tail(points, max(t - cost.time, from - 1))
    }
  }
}
