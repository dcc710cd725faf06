import time
import ./clock { Change, ClockTable }
import ./examples { all_2027, autumn_week, date, spring_week, sundays }

fn hour_of_flags(day: time.Date, hour: Int, anomaly: Anomaly, decision: Choice?) -> List<Flag> {
  List.filled_by(4, at => Flag { local: quarters.midnight(day) + hour * 4 + at, anomaly, decision })
}

test "a skipped or repeated hour is flagged, even in the middle of a shift" {
  expect find_flags(sundays(0, 8), spring_week) == hour_of_flags(date(3, 14), 2, :skipped, none)
  expect find_flags(sundays(0, 8), autumn_week) == hour_of_flags(date(11, 7), 1, :repeated, none)
}

test "a flag has its decision, if that's of the right kind" {
  duty = sundays(0, 8, :both)
  expect find_flags(duty, autumn_week) == hour_of_flags(date(11, 7), 1, :repeated, :both)
  expect find_flags(duty, spring_week) == hour_of_flags(date(3, 14), 2, :skipped, none)
}

test "times that aren't booked, or aren't in the period, aren't flagged" {
  expect find_flags(each(sundays(0, 2), sundays(3, 5)), spring_week).is_empty()
  expect find_flags(sundays(0, 8), Period.new(date(3, 15), 33)).is_empty()

  var on_holiday = sundays(0, 8)
  on_holiday.holidays.add(date(3, 14).day_number())
  expect find_flags(on_holiday, spring_week).is_empty()
}

test "a change at the very end of a Manila week is flagged in both weeks" {
  var duty = sundays(15, 2)
  duty.clock = ClockTable.new(0, all_2027)
  (offset, hour, anomaly) = each((4, 16, Anomaly.skipped), (-4, 15, Anomaly.repeated))
  duty.clock.add(Change { at: spring_week.end(), offset })
  expect find_flags(duty, Period.new(date(3, each(8, 15)), 1))
    == hour_of_flags(date(3, 14), hour, anomaly, none)
}
