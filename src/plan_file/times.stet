// The hours of bookings, and the dates and hours of handovers and leave.
part of plan_file

type ClockTime = time.TimeOfDay where quarters.of_day(it) is not none, "must be on a quarter hour"

fn quarter_of(clock_time: ClockTime) -> QuarterOfDay {
  quarters.of_day(clock_time) else panic("a ClockTime is on a quarter hour")
}

// Unless hours end later in the day than they start, they end the next day.
fn length_between(start: QuarterOfDay, end: QuarterOfDay) -> ShiftLength {
  if end > start { end - start } else { end + per_day - start }
}

table BadWindow | message: Str {
  backward      | "last is before first"
  one_time      | "from and to must be given together"
}

fn window_of(first: time.Date, last: time.Date, from: ClockTime?, to: ClockTime?) -> Window {
  claim if succeeds { is_window(result, first, last, from, to) }

  if last.day_number() < first.day_number() { fail BadWindow.backward }
  (start, end) = match (from, to) {
    (some(opens), some(closes)) => (quarter_of(opens), quarter_of(closes))
    (none, none) => (0, 0)
    else => fail BadWindow.one_time
  }

  Window { first, last, start, length: length_between(start, end) }
}

spec fn is_window(
  window: Window,
  first: time.Date,
  last: time.Date,
  from: ClockTime?,
  to: ClockTime?,
) -> Bool {
  window.first == first and window.last == last and match (from, to) {
    (some(opens), some(closes)) => opens.ms_since_midnight() == window.start * units.ms_per_quarter
      and closes.ms_since_midnight()
        == (window.start + window.length) % units.quarters_per_day * units.ms_per_quarter
    (none, none) => window.start == 0 and window.length == units.quarters_per_day
    else => false
  }
}
