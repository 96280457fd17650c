// The tasks as the file gives them: on the measured computer, and in the user's unit of time.
import ./histogram { Count, max_count }
import ./units { UserLength, UserTime }

// Says that `count` of the measured runs took `time`.
pub data MeasuredBin { time: UserTime, count: Count }

// They may be in any order, and repeat a time.
pub type MeasuredBins = List<MeasuredBin> where 1 <= it.sum(bin => i128(bin.count)) <= max_count

pub data MeasuredTask {
  name: Text,
  period: UserLength,
  deadline: UserLength,
  offset: UserTime,
  bins: MeasuredBins,
}
