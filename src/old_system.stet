// The agency's older Python code, which is in legacy/. old_system.py answers the port.

// An unbroken stretch of work, up to but not including `end`.
pub data Shift { start: Moment, end: Moment }

pub data ReadDuty { assistant: Text, client: Text, shifts: List<Shift> }

pub data Unreadable { reason: Text }

pub port OldSystem {
  // The command has no other tasks, so these calls may block however long they take.
  read_roster(text: Str) readonly -> List<ReadDuty> fails Unreadable
}
