import ./histogram { Bin }

type Bins = List<SmallBin> where it.size > 0
data SmallBin { time: u16, count: SmallCount }
type SmallCount = Int where 1 <= it <= 1_000_000_000_000

fn histogram_of(bins: Bins) -> Histogram {
  Histogram.of(bins.map(bin => Bin { time: bin.time, count: bin.count })) else panic("too many")
}

fn from_pairs(pairs: [(Time, Count)]) -> Distribution {
  bins = pairs.map(((time, count)) => Bin { time, count })
  Distribution.of(Histogram.of(bins) else panic("no bins"))
}

fn Distribution.pairs(self) -> List<(i128, Int)> {
  @points.map(point => (point.time, point.weight))
}

fn Distribution.is_well_formed(self) -> Bool {
  @points.sum(point => point.weight) == whole
    and @points.all(point => point.weight > 0)
    and (@points.size - 1).all_below(i => @points[i].time < @points[i + 1].time)
}

test "what thirds leave over goes to the latest time" {
  expect from_pairs([(30, 1), (10, 1), (20, 1)]).pairs()
    == [(10, whole / 3), (20, whole / 3), (30, whole / 3 + 1)]
}

test "bins of the same time become one point" {
  expect from_pairs([(5, 1), (9, 2), (5, 1)]).pairs() == [(5, whole / 2), (9, whole / 2)]
}

test "the rarest possible bin is kept" {
  expect from_pairs([(1, whole - 1), (2, 1)]).chance_after(1).weight == 1
}

test "each of a histogram's chances is rounded up, by less than one unit" (bins: Bins) {
  distribution = Distribution.of(histogram_of(bins))
  expect distribution.is_well_formed()
  total = bins.sum(bin => bin.count)
  for limit in bins.map(bin => bin.time) {
    above = bins.sum(bin => if bin.time > limit { bin.count } else { 0 })
    expect distribution.chance_after(limit).weight == whole.mul_div(above, total, :ceiling)
  }
}

test "early times move up to a floor, and late ones gather at the latest" {
  distribution = from_pairs([(1, 1), (2, 1), (3, 1), (4, 1)])
  quarter = whole / 4
  expect distribution.not_before(2).pairs() == [(2, 2 * quarter), (3, quarter), (4, quarter)]
  expect distribution.not_before(9).pairs() == [(9, whole)]
  expect distribution.gathered_after(2).pairs() == [(1, quarter), (2, quarter), (4, 2 * quarter)]
  expect distribution.gathered_after(4) == distribution
}

type FewPoints = Int where 1 <= it <= 8

test "merging keeps the whole and the worst case, and lowers no chance" (
  bins: Bins,
  limit: FewPoints,
) {
  before = Distribution.of(histogram_of(bins))
  after = before.merged(limit)
  expect after.is_well_formed() and after.points.size <= limit
  expect after.latest() == before.latest()
  expect after.is_merged == (after.points != before.points)
  for point in before.points {
    expect after.chance_after(point.time - min(point.time, 1)).weight
      >= before.chance_after(point.time - min(point.time, 1)).weight
  }
}

test "merging spares a rare tail, and doesn't carry weight across a wide gap" {
  // The chance halves every 20 units, down to a billionth, and one run in a trillion takes ages.
  var pairs = List
    .filled_by(600, i => (i, 0.5.pow(F64(i) / 20.0) * 1e13))
    .map(((time, count)) => (Time(time), Count(count.to_int() else panic("in range"))))
  pairs.push((1_000_000_000, 300))
  before = from_pairs(pairs)
  after = before.merged(100)
  expect 80 <= after.points.size <= 100
  for limit in 0..=600 {
    expect after.chance_after(limit).weight <= 2 * before.chance_after(limit).weight
  }
}

test "a cost delays only the times from a given one on" {
  coin = from_pairs([(10, 1), (20, 1)])
  quarter = whole / 4
  expect coin.delayed(10, coin, 9).pairs() == [(20, quarter), (30, 2 * quarter), (40, quarter)]
  expect coin.delayed(11, coin, 9).pairs() == [(10, 2 * quarter), (30, quarter), (40, quarter)]
  expect coin.delayed(21, coin, 9) == coin
}

test "a product too small for the fixed point still counts" {
  rare = from_pairs([(1, whole - 1), (2, 1)])
  expect rare.delayed(0, rare, each(1, 9)).chance_after(3).weight == 1
}

// The plain version: the weight of every pair that ends after the limit, rounded up once.
fn plain_chance(starts: Distribution, from: Time, costs: Distribution, limit: Time) -> i128 {
  var sum = i128(0)
  for start in starts.points {
    for cost in costs.points {
      end = if start.time >= from { start.time + cost.time } else { start.time }
      if end > limit { sum += i128(start.weight) * cost.weight }
    }
  }

  (sum + whole - 1) / whole
}

type FewBins = Bins where it.size <= 12

test "a convolution matches the plain one, or with few points errs toward later" (
  start_bins: FewBins,
  cost_bins: FewBins,
  from: u16,
  few: FewPoints,
) {
  starts = Distribution.of(histogram_of(start_bins))
  costs = Distribution.of(histogram_of(cost_bins))
  exact = starts.delayed(from, costs, 144)
  rough = starts.delayed(from, costs, few)
  expect exact.is_well_formed() and rough.is_well_formed()
  expect rough.latest() == exact.latest()
  expect not exact.is_merged and (rough.is_merged or rough == exact)
  for point in exact.points {
    for limit in max(point.time - 1, 0)..=point.time {
      expected = plain_chance(starts, from, costs, limit)
      expect exact.chance_after(limit).weight == expected
      expect rough.chance_after(limit).weight >= expected
    }
  }
}

// A time of any magnitude, so that the sums fall in many bands of slots.
data WideBin { digits: u8, shift: WideShift, count: SmallCount }
type WideShift = Int where 0 <= it <= 64
type WideBins = List<WideBin> where 1 <= it.size <= 12

fn wide_distribution(bins: WideBins) -> Distribution {
  from_pairs(bins.map(bin => (Time(i128(bin.digits) << bin.shift), Count(bin.count))))
}

test "times of very different sizes keep their order through the slots" (
  start_bins: WideBins,
  cost_bins: WideBins,
  few: FewPoints,
) {
  starts = wide_distribution(start_bins)
  costs = wide_distribution(cost_bins)
  sums = starts.delayed(0, costs, few).merged(few)
  expect sums.is_well_formed() and sums.latest() == starts.latest() + costs.latest()
  for point in sums.points {
    expect sums.chance_after(point.time).weight >= plain_chance(starts, 0, costs, point.time)
  }
}

test "a tail starts at the last point that doesn't fit in it" {
  distribution = from_pairs([(1, whole - 6), (2, 3), (3, 2), (4, 1)])
  expect [0, 1, 2, 3, 6, whole].map(weight => Int(distribution.start_of_tail(weight)))
    == [4, 3, 3, 2, 1, 1]
}

test "a tail that's cut off goes to 0, and so do the times before a new origin" {
  distribution = from_pairs([(3, 1), (5, 1), (8, 2)])
  quarter = whole / 4
  expect distribution.cut_after(5).pairs() == [(0, 2 * quarter), (3, quarter), (5, quarter)]
  expect distribution.cut_after(8) == distribution
  expect distribution.cut_after(2) == Distribution.certain(0)
  expect distribution.earlier_by(5).pairs() == [(0, 2 * quarter), (3, 2 * quarter)]
}

test "the early times can be followed by themselves, and put back with the weight that they had" {
  distribution = from_pairs([(3, 1), (5, 1), (8, 2)])
  expect distribution.given_at_most(5) == from_pairs([(3, 1), (5, 1)])
  (cost, early) = (from_pairs([(1, 1), (2, 1)]), from_pairs([(7, 1), (9, 3)]))
  expect distribution.recombined(5, cost, early, 10) == from_pairs([(7, 1), (9, 5), (10, 2)])
  expect distribution.recombined(2, Distribution.certain(0), early, 10) == distribution
}

test "whatever is made from a merged distribution is merged" {
  (plain, merged) = (Distribution.certain(5), from_pairs([(3, 1), (5, 1)]).merged(1))
  made = [
    merged.not_before(9),
    merged.cut_after(2),
    merged.earlier_by(9),
    merged.gathered_after(2),
    merged.merged(9),
    merged.given_at_most(5),
    merged.delayed(0, plain, 9),
    plain.delayed(0, merged, 9),
    merged.recombined(2, plain, plain, 9),
    plain.recombined(2, merged, plain, 9),
    plain.recombined(9, plain, merged, 9),
  ]

  expect made.all(distribution => distribution.is_merged)
}
