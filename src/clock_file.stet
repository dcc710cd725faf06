// Reads the JSON file of clock change tables, which has one for each zone.
import json { Json }
import time
import ./bad_input { BadInput }
import ./clock { Change, ChangeTooSoon, ClockTable, CoveredTime, UnconfirmedChange }
import ./quarters { Instant, Offset }
import ./units

// An offset that's written like -05:00 or +05:45.
pub data UtcOffset { quarters: Offset }

pub UtcOffset is Shown {
  fn text(self) -> Text {
    "{if @quarters < 0 { "-" } else { "+" }}{quarters.hours_text(@quarters.abs())}"
  }
}

pub UtcOffset is FromText {
  misfit = "must be an offset in whole quarter hours, such as -05:00 or +05:45"

  fn read(text: Str) -> UtcOffset? {
    sign = if text.starts_with("+") { 1 } else if text.starts_with("-") { -1 } else { return none }
    size = try quarters.of_day(try time.TimeOfDay.parse(text.bytes[1..]))
    UtcOffset { quarters: sign * size }
  }
}

data ZoneInput is Json {
  offset: UtcOffset,
  covers: CoveredTimeInput,
  changes: List<ChangeInput> = [],
}

data CoveredTimeInput is Json { from: Moment, until: Moment }
data ChangeInput is Json { at: Moment, offset: UtcOffset, confirmed: Bool? }

pub fn read_clocks(source: [u8]) -> Map<Text, ClockTable> {
  zones = json.decode_strict<Map<Text, ZoneInput>>(source) catch e {
    // The path has the file's JSON escapes. A long one may be cut within one, and is left as it is.
    path = json.try_decode<Text>("\"{e.path}\"") else e.path
    fail BadInput { message: json.Error { ..e, path }.public_message() }
  }

  var clocks = Map<Text, ClockTable>()
  for name, zone in zones { clocks[name] = table_of(name, zone) }
  clocks
}

fn table_of(name: Str, zone: ZoneInput) -> ClockTable {
  // The table has each of the zone's changes, at its exact moment, and no other.
  claim if succeeds {
    result.first_offset == zone.offset.quarters
      and result.changes.size == zone.changes.size
      and every at, given in zone.changes {
        result.changes[at].at * units.micros_per_quarter == given.at.micros()
          and result.changes[at].offset == given.offset.quarters
          and result.changes[at].is_confirmed == (given.confirmed == true)
      }
  }

  // It covers just what the zone says that it does.
  claim if succeeds {
    result.covers.from * units.micros_per_quarter == zone.covers.from.micros()
      and result.covers.until * units.micros_per_quarter == zone.covers.until.micros()
  }

  from = instant_at("{name}.covers.from", zone.covers.from)
  until = instant_at("{name}.covers.until", zone.covers.until)
  if until <= from {
    fail BadInput { message: "{name}.covers: until must be later than from" }
  }

  var clock = ClockTable.new(zone.offset.quarters, CoveredTime { from, until })
  for index, change in zone.changes {
    place = "{name}.changes[{index}]"
    at = instant_at(place, change.at)
    is_confirmed = change.confirmed else false
    clock.add(Change { at, offset: change.offset.quarters, is_confirmed }) catch e {
      reason = match e {
        ChangeTooSoon(_) => "must be at least two days after the change before it"
        UnconfirmedChange { before } =>
          unconfirmed_change_message(UtcOffset { quarters: before }, change.offset)
      }

      fail BadInput { message: "{place}: {reason}" }
    }
  }

  clock
}

fn unconfirmed_change_message(before: UtcOffset, after: UtcOffset) -> Text {
  size = if before == after { "no change" } else { "more than three hours" }
  "the offset goes from {before} to {after}, which is {size}. "
    + `Correct it, or add "confirmed": true if it's right`
}

fn instant_at(place: Str, moment: Moment) -> Instant {
  quarters.instant_of(moment) else fail BadInput { message: "{place}: must be on a quarter hour" }
}
