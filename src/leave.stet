// Finds the work that a roster gives someone who is on leave.
import ./period { Period }
import ./roster { Entry }
import ./spans { Span, in_spans }
import ./window { Window }

pub data Leave { assistant: Text, window: Window }

pub spec fn works_on_leave(entry: Entry, leave: [Leave], period: Period, slot: Int) -> Bool {
  entry.worked.get(slot) == true and any absence in leave {
    absence.assistant == entry.assistant and absence.window.has(period, slot)
  }
}

pub fn work_on_leave(entry: Entry, leave: [Leave], period: Period) -> List<Span> {
  require entry.worked.size == period.slots()

  claim every slot: Int {
    in_spans(result, slot) == works_on_leave(entry, leave, period, slot)
  }

  claim result.is_empty() or any slot in 0..period.slots() { in_spans(result, slot) }

  own_leave = leave.filter(absence => absence.assistant == entry.assistant)
  if own_leave.is_empty() { return [] }

  var is_worked_on_leave = List.filled(period.slots(), false)
  for at, absence in own_leave {
    invariant every slot in 0..period.slots() {
      is_worked_on_leave[slot] == works_on_leave(entry, own_leave[..at], period, slot)
    }

    slots = absence.window.slots(period)
    spec before = is_worked_on_leave
    for done, slot in slots {
      invariant every other in 0..period.slots() {
        is_worked_on_leave[other]
          == (before[other] or (entry.worked[other] and slots[..done].has(other)))
      }

      if entry.worked[slot] { is_worked_on_leave[slot] = true }
    }
  }

  found = spans.runs(is_worked_on_leave)
  prove if found.size > 0 { in_spans(found, found[0].start) }
  found
}
