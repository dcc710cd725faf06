// Time, counted in quarter hours.
import time

pub const minutes_each = 15
pub const per_day = 96
pub const per_week = 7 * per_day

// Quarter hours since 1970 began in UTC.
pub type Instant = Int

// What a wall clock reads, in quarter hours since it read midnight on 1 January 1970. The range
// holds every date.
pub type LocalTime = Int where -(1 << 32) <= it <= 1 << 32

// How many quarter hours a clock is ahead of UTC.
pub type Offset = Int where -per_day < it < per_day

pub const manila: Offset = 8 * 4

pub fn midnight(date: time.Date) -> LocalTime { date.day_number() * per_day }

// Returns the day that a time is in, as `time.Date.day_number` counts them.
pub fn day_of(local: LocalTime) -> Int { local.floor_div(per_day) }
