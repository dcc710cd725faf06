import time
import ./examples { all_2027 }

const sunday = time.Date { year: 2027, month: 3, day: 7 }

fn sunday_nights() -> Duty {
  Duty {
    assistant: "Maria",
    client: "Acme",
    clock: ClockTable.new(0, all_2027),
    old_offset: 0,
    shifts: [WeeklyShift { weekday: 7, start: 22 * 4, length: 8 * 4 }],
  }
}

// Lists what's booked in the week from that Sunday's midnight, in quarter hours since then.
fn booked_in_week(duty: Duty, week: Int) -> List<Int> {
  start = quarters.midnight(sunday) + week * per_week
  List.filled_by(per_week, at => at).filter(at => duty.is_booked(start + at))
}

test "a shift runs past midnight every week, even before 1970" {
  expect booked_in_week(sunday_nights(), each(0, 1, -5000)) == List.filled_by(32, at => 88 + at)
}

test "a holiday cancels the whole shift that starts on it, and no other" {
  var duty = sunday_nights()
  duty.holidays.add(sunday.day_number())
  duty.holidays.add(sunday.day_number() + 8)  // The next shift only ends on this Monday.
  expect booked_in_week(duty, 0).is_empty()
  expect booked_in_week(duty, 1).size == 32
}

test "a decision is about one date and one kind of anomaly" {
  var duty = sunday_nights()
  duty.decisions[sunday.day_number()] = :both
  midnight = quarters.midnight(sunday)
  expect duty.decision(midnight + each(0, 95), :repeated) == :both
  expect duty.decision(midnight + each(-1, 96), :repeated) is none
  expect duty.decision(midnight, :skipped) is none
}
