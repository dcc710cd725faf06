import ./examples { in_hours, march, spring_week }
import ./spans

// Returns each stretch of the window in the week from 8 March, in hours since that began.
fn hours_in_week(window: Window) -> List<(Int, Int)> {
  slots = window.slots(spring_week)
  in_hours(spans.runs(List.filled_by(spring_week.slots(), slot => slots.has(slot))))
}

test "a window has its hours on each date, including the last" {
  expect hours_in_week(march(9, 10, start_hour: 21, hours: 1)) == [(45, 46), (69, 70)]
  expect hours_in_week(march(9, 10)) == [(24, 72)]
  expect hours_in_week(march(9, 9, start_hour: 12)) == [(36, 60)]
}

test "only the part that's inside the roster counts" {
  expect hours_in_week(march(7, 7, start_hour: 20, hours: 8)) == [(0, 4)]
  expect hours_in_week(march(14, 20, start_hour: 20, hours: 8)) == [(164, 168)]
  expect hours_in_week(each(march(1, 7), march(15, 31))).is_empty()
}

test "a window may span the whole calendar" {
  first = time.Date { year: 0, month: 1, day: 1 }
  last = time.Date { year: 9999, month: 12, day: 31 }
  expect hours_in_week(Window { first, last, start: 95, length: 96 }) == [(0, 168)]
}
