// These tests call the real Python.
import time

// Pads the first and last hex digits of a week with zeros.
fn bitmap(first: Str, last: Str = "") -> Text { first.pad_end(168 - last.size, '0') + last }

fn shift(start: Str, end: Str) -> Shift {
  Shift {
    start: time.parse("{start}:00+08:00") else panic("a time"),
    end: time.parse("{end}:00+08:00") else panic("a time"),
  }
}

fn three_weeks_of_maria(rows: Str) -> Text {
  "ROSTER\t2027-03-01\t3\nDUTY\tMaria\tAcme\n{rows}END\n"
}

test "the reader repeats the base week, except where it's replaced" {
  text = three_weeks_of_maria("BASE\t{bitmap("8")}\n2027-03-08\t{bitmap("0f")}\n")
  shifts: List<Shift> = [
    shift("2027-03-01T00:00", "2027-03-01T00:15"),
    shift("2027-03-08T01:00", "2027-03-08T02:00"),
    shift("2027-03-15T00:00", "2027-03-15T00:15"),
  ]

  expect OldSystem.read_roster(text) == [ReadDuty { assistant: "Maria", client: "Acme", shifts }]
}

test "the reader joins a shift across the week's end" {
  text = three_weeks_of_maria(
    "BASE\t{bitmap("")}\n2027-03-01\t{bitmap("", "3")}\n" + "2027-03-08\t{bitmap("c")}\n"
  )
  expect OldSystem.read_roster(text)[0].shifts == [shift("2027-03-07T23:30", "2027-03-08T00:30")]
}

test "the reader refuses a damaged roster" {
  week = bitmap("f")
  base = "BASE\t{week}\n"
  (text, reason) = each(
    ("", "the first line must be ROSTER, a Monday and a number of weeks"),
    ("ROSTER\t2027-03-02\t1\nEND\n", "2027-03-02 isn't a Monday"),
    ("ROSTER\t2027-03-01\t1\n", "the roster has no END line, so it may have been cut short"),
    (three_weeks_of_maria(""), "a DUTY line must be followed by a BASE line"),
    (three_weeks_of_maria("BASE\tf0\n"), "a bitmap must be 168 hex digits"),
    (three_weeks_of_maria("{base}NOTE\n"), "unexpected line: NOTE"),
    (three_weeks_of_maria("{base}soon\t{week}\n"), "soon isn't a date"),
    (three_weeks_of_maria("{base}DUTY\tMaria\tAcme\n{base}"), "Maria has two duties for Acme"),
    (
      three_weeks_of_maria("{base}2027-03-22\t{week}\n"),
      "2027-03-22 doesn't start one of the roster's weeks",
    ),
    (
      three_weeks_of_maria("{base}2027-03-08\t{week}\n2027-03-08\t{week}\n"),
      "the week of 2027-03-08 is replaced twice",
    ),
  )

  expect OldSystem.read_roster(text) fails Unreadable { reason }
}

const first_monday = time.Date { year: 2027, month: 3, day: 1 }

fn write_maria(offset_hours: Int, hours: FixedHours, holidays: [time.Date] = []) -> Text {
  duty = FixedDuty {
    assistant: "Maria",
    client: "Acme",
    utc_offset_minutes: offset_hours * 60,
    hours: [hours],
    holidays,
  }

  OldSystem.write_roster(first_monday, 3, [duty])
}

test "the writer wraps a shift around the base week's end" {
  // Sunday 10:00 to 12:00 at UTC-5 is Sunday 23:00 to Monday 01:00 in Manila.
  hours = FixedHours { weekday: 7, start_minute: 600, end_minute: 720 }
  expect write_maria(-5, hours) == three_weeks_of_maria("BASE\t{bitmap("f", "f")}\n")
}

test "a holiday replaces both weeks that its shift was in" {
  hours = FixedHours { weekday: 7, start_minute: 600, end_minute: 720 }
  expect write_maria(-5, hours, [first_monday.with_day(7)]) == three_weeks_of_maria(
    "BASE\t{bitmap("f", "f")}\n2027-03-01\t{bitmap("f")}\n" + "2027-03-08\t{bitmap("", "f")}\n"
  )
}

test "a client who is ahead of Manila starts the week on Manila's Sunday" {
  hours = FixedHours { weekday: 1, start_minute: 120, end_minute: 180 }
  expect write_maria(11, hours) == three_weeks_of_maria("BASE\t{bitmap("", "f")}\n")
}

test "an overnight shift reads back, and stays put when New York's clocks change" {
  hours = FixedHours { weekday: 2, start_minute: 22 * 60, end_minute: 6 * 60 }
  expect OldSystem.read_roster(write_maria(-5, hours))[0].shifts == [
    shift("2027-03-03T11:00", "2027-03-03T19:00"),
    shift("2027-03-10T11:00", "2027-03-10T19:00"),
    shift("2027-03-17T11:00", "2027-03-17T19:00"),
  ]
}
