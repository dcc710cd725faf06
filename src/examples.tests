// Duties, weeks and windows that several modules' tests use.
import time
import ./clock { Change, ClockTable, CoveredTime }
import ./duty { Choice, Duty, WeeklyShift }
import ./handover { Handover, Ranks }
import ./period { Period }
import ./quarters
import ./roster { Entry }
import ./spans { Span }
import ./window { Window }

pub fn date(month: Int, day: Int) -> time.Date {
  time.Date.of(2027, month, day) else panic("a date")
}

pub const all_2027 = CoveredTime {
  from: quarters.midnight(date(1, 1)),
  until: quarters.midnight(date(12, 31)) + 96,
}

fn new_york() -> ClockTable {
  var clock = ClockTable.new(-5 * 4, all_2027)
  clock.add(Change { at: quarters.midnight(date(3, 14)) + 7 * 4, offset: -4 * 4 })
  clock.add(Change { at: quarters.midnight(date(11, 7)) + 6 * 4, offset: -5 * 4 })
  clock
}

// A duty on New York's Sundays, with the same decision for both of 2027's changes.
pub fn sundays(start_hour: Int, hours: Int, choice: Choice? = none) -> Duty {
  var duty = Duty {
    assistant: "Maria",
    client: "Acme",
    clock: new_york(),
    old_offset: -5 * 4,
    shifts: [WeeklyShift { weekday: 7, start: start_hour * 4, length: hours * 4 }],
  }

  if choice is some(chosen) {
    for day in [date(3, 14), date(11, 7)] { duty.decisions[day.day_number()] = chosen }
  }

  duty
}

pub const spring_week = Period.new(date(3, 8), 1)
pub const autumn_week = Period.new(date(11, 1), 1)

// A window on these days of March.
pub fn march(first: Int, last: Int, start_hour: Int = 0, hours: Int = 24) -> Window {
  Window { first: date(3, first), last: date(3, last), start: start_hour * 4, length: hours * 4 }
}

// Returns each span's start and end in hours, which have to be whole.
pub fn in_hours(stretches: [Span]) -> List<(Int, Int)> {
  require stretches.all(span => span.start % 4 == 0 and span.end % 4 == 0)

  stretches.map(span => (span.start / 4, span.end / 4))
}

// A week's entry. Each stretch is a start and an end, in hours since the week began.
pub fn working(assistant: Str, client: Str, stretches: [(Int, Int)]) -> Entry {
  worked = List.filled_by(672, slot => stretches.any(((start, end)) => start <= slot / 4 < end))
  Entry { assistant, client, worked }
}

pub const ranks = Ranks {
  assistants: Map.of_pairs([("Maria", 0), ("Paolo", 1), ("Ana", 2)]),
  clients: Map.of_pairs([("Brill", 0), ("Acme", 1)]),
}

pub const maria_to_paolo = Handover {
  assistant: "Maria",
  stand_in: "Paolo",
  client: none,
  window: march(1, 31),
}
