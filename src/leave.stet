// Finds the work that a roster gives someone who is on leave.
import ./period { Period }
import ./roster { Entry }
import ./spans { Span }
import ./window { Window }

pub data Leave { assistant: Text, window: Window }

pub fn work_on_leave(entry: Entry, leave: [Leave], period: Period) -> List<Span> {
  require entry.coverage.size == period.slots()

  own_leave = leave.filter(absence => absence.assistant == entry.assistant)
  if own_leave.is_empty() { return [] }

  var is_worked_on_leave = List.filled(period.slots(), false)
  for absence in own_leave {
    for slot in absence.window.slots(period) { is_worked_on_leave[slot] = entry.coverage[slot] }
  }

  spans.runs(is_worked_on_leave)
}
