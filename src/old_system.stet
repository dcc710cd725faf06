// The agency's older Python code, which is in legacy/. old_system.py answers the port.
import time

// A weekly shift by the client's clock. Monday is 1.
pub data FixedHours { weekday: Int, start_minute: Int, end_minute: Int }

// What the old writer knows of a duty: the client's clock has one offset, all year.
pub data FixedDuty {
  assistant: Text,
  client: Text,
  utc_offset_minutes: Int,
  hours: List<FixedHours>,
  holidays: List<time.Date>,
}

// An unbroken stretch of work, up to but not including `end`.
pub data Shift { start: Moment, end: Moment }

pub data ReadDuty { assistant: Text, client: Text, shifts: List<Shift> }

pub data Unreadable { reason: Text }

// These calls only compute, and the command has no other tasks, so they have no time limit.
pub port OldSystem {
  write_roster(first_monday: time.Date, weeks: Int, duties: [FixedDuty]) readonly -> Text
  read_roster(text: Str) readonly -> List<ReadDuty> fails Unreadable
}
