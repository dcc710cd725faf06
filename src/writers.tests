import ./clock { ClockTable }
import ./duty { WeeklyShift }
import ./examples { all_2027, date, maria_to_paolo, ranks, spring_week, sundays }
import ./old_system { Shift, Unreadable }
import ./quarters { Offset }

type DayOfMonth = Int where 1 <= it <= 31

test "where a clock never changes, the two writers agree" (
  offset: Offset,
  shifts: List<WeeklyShift>,
  holidays: List<DayOfMonth>,
) {
  duty = Duty {
    assistant: "Maria",
    client: "Acme",
    clock: ClockTable.new(offset, all_2027),
    old_offset: offset,
    shifts,
    holidays: Set.of(holidays.map(day => Int(date(3, day).day_number()))),
  }

  plan = Plan { period: Period.new(date(3, 8), 2), duties: [duty] }
  expect write_new(plan).written.entries == write_old(plan).entries
}

test "a decision that would lose a quarter hour is refused" {
  expect write_new(Plan {
    period: spring_week,
    duties: [sundays(2, 2, :later)],
  }) fails BadDecision {
    message: "a decision moves a skipped time to Sun 2027-03-14 15:00 in Manila, "
      + "when Maria already works for Acme",
  }
}

test "a handover that would lose a quarter hour is refused" {
  duties = [sundays(8, 2), Duty { ..sundays(9, 2), assistant: "Paolo" }]
  plan = Plan { period: spring_week, duties, handovers: [maria_to_paolo], ranks }
  expect write_new(plan) fails BadHandover {
    message: "after the handovers, Paolo would work twice for Acme "
      + "at Sun 2027-03-14 21:00 in Manila",
  }
}

test "the old writer knows nothing of handovers" {
  plan = Plan { period: spring_week, duties: [sundays(8, 2)], ranks }
  expect write_old(Plan { ..plan, handovers: [maria_to_paolo] }) == write_old(plan)
}

fn maria_reads(shifts: [Shift]) -> List<ReadDuty> {
  [ReadDuty { assistant: "Maria", client: "Acme", shifts }]
}

test "a roster is refused if the old reader sees anything else in it" {
  plan = Plan { period: spring_week, duties: [sundays(8, 1)] }
  start = time.parse("2027-03-14T20:00:00+08:00") else panic("a time")
  OldSystem.read_roster.answer_next(maria_reads([Shift { start, end: start + 1h }]))
  _ = write_new(plan)

  OldSystem.read_roster.answer_next(
    each(
      List<ReadDuty>(),
      maria_reads([]),
      maria_reads([Shift { start, end: start + 45m }]),
      maria_reads([Shift { start, end: start + 61m }]),
      maria_reads([Shift { start, end: start + 24h }]),
    )
  )

  expect write_new(plan) fails Misread { .. }
}

test "the old writer's roster is refused if a duty is missing" {
  OldSystem.write_roster.answer_next(each("ROSTER\t2027-03-08\t1\nEND\n", "nonsense"))
  expect write_old(Plan { period: spring_week, duties: [sundays(8, 1)] }) fails Misread { .. }
}
