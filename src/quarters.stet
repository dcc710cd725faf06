// Time, counted in quarter hours.

pub const minutes_each = 15
pub const per_day = 96
pub const per_week = 7 * per_day

// Quarter hours since 1970 began in UTC.
pub type Instant = Int

// What a wall clock reads, in quarter hours since it read midnight on 1 January 1970. The range
// holds every date.
pub type LocalTime = Int where -(1 << 32) <= it <= 1 << 32

// How many quarter hours a clock is ahead of UTC.
pub type Offset = Int where -per_day < it < per_day
