// What one client has booked of one assistant, by the client's own clock.
import time
import ./clock { ClockTable }
import ./quarters { LocalTime, Offset, QuarterOfDay, per_day, per_week }
import ./units

pub type Weekday = Int where 1 <= it <= 7  // Monday is 1.
pub type ShiftLength = Int where 1 <= it <= per_day

// A shift that repeats each week. It may run past midnight.
pub data WeeklyShift { weekday: Weekday, start: QuarterOfDay, length: ShiftLength }

// What a clock change can do to a local time.
pub type Anomaly = skipped | repeated

// What a person may decide about such a time.
pub table Choice | settles: Anomaly {
  drop           | :skipped
  earlier        | :skipped
  later          | :skipped
  first          | :repeated
  second         | :repeated
  both           | :repeated
}

// Holidays and decisions are kept by the day number of the client's date.
pub data Duty {
  assistant: Text,
  client: Text,
  clock: ClockTable,
  old_offset: Offset,
  shifts: List<WeeklyShift> = [],
  holidays: Set<Int> = Set(),
  decisions: Map<Int, Choice> = Map(),
}

// Day 0 was a Thursday.
const weekday_of_day_zero = 4

spec fn WeeklyShift.starts_on(self, day: Int) -> Bool {
  (day + weekday_of_day_zero - 1).floor_mod(7) + 1 == @weekday
}

// The code and `starts_on` share that constant, so this ties it to the calendar.
pub proof fn starts_on_its_weekday(shift: WeeklyShift, date: time.Date) {
  claim shift.starts_on(date.day_number()) == (date.weekday() == shift.weekday)
}

spec fn WeeklyShift.is_under_way(self, start_day: Int, local: Int) -> Bool {
  start = start_day * units.quarters_per_day + @start
  @starts_on(start_day) and start <= local < start + @length
}

// If this shift is under way at `local`, returns the day on which it started.
fn WeeklyShift.start_day(self, local: LocalTime) -> Int? {
  claim if result is some(day) { @is_under_way(day, local) }
  claim every day: Int {
    if @is_under_way(day, local) { result == day }
  }

  start_in_week_zero = (@weekday - weekday_of_day_zero) * per_day + @start
  elapsed = (local - start_in_week_zero).floor_mod(per_week)
  if elapsed < @length { (local - elapsed).floor_div(per_day) } else { none }
}

pub fn Duty.is_booked(self, local: LocalTime) -> Bool {
  // A time is booked if it's in a shift that doesn't start on a holiday.
  claim result == any shift in @shifts {
    any day: Int { shift.is_under_way(day, local) and not @holidays.has(day) }
  }

  @shifts.any(shift => shift.start_day(local) is some(day) and not @holidays.has(day))
}

// What was chosen for the date that `local` is in, whether or not it fits that time.
pub spec fn Duty.choice_on(self, local: Int) -> Choice? {
  @decisions.get(local.floor_div(units.quarters_per_day))
}

pub fn Duty.decision(self, local: LocalTime, anomaly: Anomaly) -> Choice? {
  // A time is settled by its own date's choice, and only if that's of the right kind.
  claim result == match (anomaly, @choice_on(local)) {
    (:skipped, some(:drop | :earlier | :later)) => @choice_on(local)
    (:repeated, some(:first | :second | :both)) => @choice_on(local)
    else => none
  }

  choice = try @decisions.get(quarters.day_of(local))
  if choice.settles == anomaly { choice } else { none }
}
