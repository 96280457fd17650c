// The two units of time.
//
// The file, the options and the report are in the user's unit, and have the types that are named
// for it. Everything in between is in ticks. On another computer a running time may be a fraction
// of the user's unit, so src/speed.stet chooses how many ticks that has.

// In the user's unit, no time that's given or that a schedule reaches may be later than this.
pub const max_time = 1_000_000_000_000_000_000

// A moment or a duration in the user's unit, and one that can't be 0.
pub type UserTime = Int where 0 <= it <= max_time
pub type UserLength = Int where 1 <= it <= max_time

// How many ticks the user's unit has.
pub type Unit = Int where 1 <= it <= 10_000

pub const max_ticks = 10_000 * i128(max_time)

// A moment or a duration in ticks, and one that can't be 0.
pub type Time = i128 where 0 <= it <= max_ticks
pub type Length = i128 where 1 <= it <= max_ticks

pub fn in_ticks(time: UserTime, unit: Unit) -> Time { i128(time) * unit }

// Only running times can be fractions of the unit, so this is exact for a release or a deadline.
pub fn in_user_unit(time: Time, unit: Unit) -> UserTime { Int(time / unit) }

pub fn end_of_time(unit: Unit) -> Time { in_ticks(max_time, unit) }
