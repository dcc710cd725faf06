// Time, counted in quarter hours.
import time

pub const minutes_each = 15
pub const per_hour = 4
pub const per_day = 24 * per_hour
pub const per_week = 7 * per_day

// Quarter hours since 1970 began in UTC.
pub type Instant = Int

// What a wall clock reads, in quarter hours since it read midnight on 1 January 1970. The range
// holds every date.
pub type LocalTime = Int where -(1 << 32) <= it <= 1 << 32

pub type QuarterOfDay = Int where 0 <= it < per_day

// How many quarter hours a clock is ahead of UTC.
pub type Offset = Int where -per_day < it < per_day

pub const manila: Offset = 8 * per_hour

pub fn midnight(date: time.Date) -> LocalTime { date.day_number() * per_day }

// Returns the day that a time is in, as `time.Date.day_number` counts them.
pub fn day_of(local: LocalTime) -> Int { local.floor_div(per_day) }

const ms_each = minutes_each * 60_000

// Returns none for a time that isn't on a quarter hour.
pub fn of_day(clock_time: time.TimeOfDay) -> QuarterOfDay? {
  ms = clock_time.ms_since_midnight()
  if ms % ms_each == 0 { ms / ms_each } else { none }
}

// Returns none for a moment that isn't on a quarter hour.
pub fn instant_of(moment: Moment) -> Instant? {
  micros_each = ms_each * 1000
  if moment.micros() % micros_each == 0 { moment.micros() / micros_each } else { none }
}

// Writes a length of time, or a time since midnight, as HH:MM.
pub fn hours_text(count: Size) -> Text {
  "{(count / per_hour).zero_pad(2)}:{(count % per_hour * minutes_each).zero_pad(2)}"
}

// Writes a time like "Sun 2027-03-14 02:00".
pub fn local_text(local: LocalTime) -> Text {
  date = time.Date.from_day_number(day_of(local))
  "{day_names[date.weekday() - 1]} {date} {hours_text(local.floor_mod(per_day))}"
}

// Writes an instant by Manila's clock, like 2027-03-08T00:00:00+08:00. A Moment's text is used
// since a table may cover years that a Date or a Timestamp can't hold.
pub fn instant_text(instant: Instant) -> Text {
  reading = Moment.from_ms(instant * ms_each) + Duration.from_ms(manila * ms_each)
  "{reading}".replace(".000Z", "+{hours_text(manila)}")
}

const day_names: [Str; 7] = ["Mon", "Tue", "Wed", "Thu", "Fri", "Sat", "Sun"]
