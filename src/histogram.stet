// A task's running times, in ticks of the computer that's being tried.
import ./units { Time }

pub const max_count = 1_000_000_000_000_000_000

pub type Count = Int where 1 <= it <= max_count

// Says that `count` of the measured runs took `time`.
pub data Bin { time: Time, count: Count }

// The bins are in order of time, and a time may be repeated.
pub type Histogram { pub readonly bins: List<Bin>, pub readonly total: Count }
  claim @bins.sum(bin => bin.count) == @total
  claim every i in 1..@bins.size { @bins[i - 1].time <= @bins[i].time }

// Returns none if there are no bins, or their counts add up to more than max_count.
pub fn Histogram.of(bins: [Bin]) -> Histogram? {
  claim (result is not none) == (1 <= bins.sum(bin => bin.count) <= max_count)
  claim if result is some(histogram) { is_permutation(histogram.bins, bins) }

  var total = 0
  for bin in bins {
    total += bin.count
    if total > max_count { return none }
  }

  Histogram { bins: bins.sorted_by(bin => bin.time), total: try Count.of(total) }
}

pub fn Histogram.worst(self) -> Time {
  claim every bin in @bins { bin.time <= result }
  claim any bin in @bins { bin.time == result }

  @bins[@bins.size - 1].time
}

// The number of runs that took longer than t.
pub spec fn runs_over(bins: [Bin], t: Int) -> Int {
  bins.sum(bin => if bin.time > t { bin.count } else { 0 })
}
