// The Manila weeks of a roster. Its quarter hours are slots, which count from 0.
import time
import ./quarters { Instant, LocalTime, per_day, per_week }
import ./units

// Python's dates run from year 1 to 9999, and the old writer looks into the weeks on either side.
const earliest_day = time.Date { year: 2, month: 1, day: 1 }.day_number()
const latest_day = time.Date { year: 9998, month: 12, day: 31 }.day_number()

pub type Period { first_day: time.DayNumber, pub readonly weeks: Int }
  claim @weeks >= 1 and earliest_day <= @first_day and @first_day + 7 * @weeks - 1 <= latest_day
  claim @first_day.floor_mod(7) == 4  // It's a Monday, since day 0 was a Thursday.

pub table BadPeriod | message: Str {
  not_monday        | "first_week must be a Monday"
  no_weeks          | "weeks must be at least 1"
  off_calendar      | "the weeks must be within the years 2 to 9998"
}

pub fn Period.new(first_monday: time.Date, weeks: Int) -> Period {
  // The roster starts at that Monday's midnight in Manila, eight hours before UTC's.
  claim if succeeds {
    result.start() == first_monday.day_number() * units.quarters_per_day - units.manila_offset
      and result.end() == result.start() + weeks * units.quarters_per_week
      and result.monday(0) == first_monday
  }

  // Any whole weeks that fit the calendar are accepted.
  claim succeeds
    == (first_monday.weekday() == 1
      and weeks >= 1
      and earliest_day <= first_monday.day_number() <= latest_day + 1 - 7 * weeks)

  if first_monday.weekday() != 1 { fail BadPeriod.not_monday }
  if weeks < 1 { fail BadPeriod.no_weeks }

  first_day = first_monday.day_number()
  if first_day < earliest_day or weeks > (latest_day + 1 - first_day) / 7 {
    fail BadPeriod.off_calendar
  }

  Period { first_day, weeks }
}

pub fn Period.monday(self, week: Int) -> time.Date {
  require 0 <= week < @weeks

  claim result.day_number() * units.quarters_per_day - units.manila_offset
    == @start() + week * units.quarters_per_week

  time.Date.from_day_number(@first_day + 7 * week)
}

pub fn Period.slots(self) -> Size { @weeks * per_week }

// Returns what Manila's clock reads at slot 0.
pub fn Period.manila_start(self) -> LocalTime { @first_day * per_day }

pub fn Period.start(self) -> Instant { @manila_start() - quarters.manila }

pub fn Period.end(self) -> Instant { @start() + @slots() }

pub fn Period.has(self, instant: Instant) -> Bool { @start() <= instant < @end() }
