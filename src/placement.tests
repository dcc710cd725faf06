import ./duty { Choice }
import ./examples { autumn_week, date, spring_week, sundays }

// Returns a week in which these hours of Manila's Sunday are worked.
fn sunday_hours(hours: [Int]) -> WorkedSlots {
  List.filled_by(672, slot => hours.has(slot / 4 - 6 * 24))
}

test "a shift moves an hour earlier in Manila when New York goes forward" {
  expect place(sundays(8, 2), Period.new(date(3, 1), 2))
    == sunday_hours([21, 22]) + sunday_hours([20, 21])
}

test "a shift across the week's end is shared between the two weeks" {
  // 10:00 to 13:00 is 23:00 to 02:00 in Manila before the change, and 22:00 to 01:00 after it.
  worked = place(sundays(10, 3), Period.new(date(3, 8), 2))
  worked_hours: List<Int> = [0, 1, 166, 167, 168, 334, 335]
  expect worked == List.filled_by(2 * 672, slot => worked_hours.has(slot / 4))
}

test "a skipped hour isn't worked unless it's moved" {
  expect place(sundays(2, 1), spring_week) == sunday_hours([])
  expect place(sundays(2, 1, :drop), spring_week) == sunday_hours([])
  expect place(sundays(2, 1, :earlier), spring_week) == sunday_hours([14])
  expect place(sundays(2, 1, :later), spring_week) == sunday_hours([15])
  expect place(sundays(0, 5), spring_week) == sunday_hours([13, 14, 15, 16])
}

test "a skipped hour can't be moved onto an hour of the same duty" {
  expect place(sundays(1, 2, :earlier), spring_week) fails Collision { slot: (6 * 24 + 14) * 4 }
  expect place(sundays(2, 2, :later), spring_week) fails Collision { slot: (6 * 24 + 15) * 4 }
}

test "a repeated hour is worked the first time unless it's decided otherwise" {
  expect place(sundays(1, 1), autumn_week) == sunday_hours([13])
  expect place(sundays(1, 1, :first), autumn_week) == sunday_hours([13])
  expect place(sundays(1, 1, :second), autumn_week) == sunday_hours([14])
  expect place(sundays(0, 3, :both), autumn_week) == sunday_hours([12, 13, 14, 15])
}

test "a decision leaves the ordinary times of its date alone" {
  choice = each(Choice.all)
  expect place(sundays(4, 3, choice), spring_week) == sunday_hours([16, 17, 18])
  expect place(sundays(4, 3, choice), autumn_week) == sunday_hours([17, 18, 19])
  expect place(sundays(0, 3, :second), autumn_week) == sunday_hours([12, 14, 15])
}

test "shifts that overlap book their shared hours once" {
  var duty = sundays(4, 2)
  duty.shifts.append(sundays(5, 2).shifts)
  expect place(duty, Period.new(date(3, 1), 1)) == sunday_hours([17, 18, 19])
}
