fn date(text: Str) -> time.Date { time.Date.read(text) else panic("a date") }

test "a period runs from midnight to midnight in Manila" {
  period = Period.new(date("2027-03-01"), 2)
  expect Moment.from_seconds(period.start() * 900) == time.parse("2027-03-01T00:00:00+08:00")
  expect Moment.from_seconds(period.end() * 900) == time.parse("2027-03-15T00:00:00+08:00")
  expect period.monday(1) == date("2027-03-08")
}

test "a period is whole weeks that fit the calendar" {
  expect Period.new(date("2027-03-02"), 1) fails :not_monday
  expect Period.new(date("2027-03-01"), each(0, -1)) fails :no_weeks
  expect Period.new(date("2027-03-01"), Int.max_value()) fails :off_calendar
  expect Period.new(date("0001-01-01"), 1) fails :off_calendar
  expect Period.new(date("9998-12-21"), 2) fails :off_calendar
  expect Period.new(date("9998-12-21"), 1).weeks == 1
}
