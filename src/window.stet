// When a handover or leave applies, by Manila's clock.
import time
import ./duty { ShiftLength }
import ./period { Period }
import ./quarters { QuarterOfDay, per_day }

// The same hours on each date from `first` to `last`. They may run past midnight.
pub data Window { first: time.Date, last: time.Date, start: QuarterOfDay, length: ShiftLength }

// Returns the period's slots that are in the window, in order.
pub fn Window.slots(self, period: Period) -> List<Size> {
  opens = quarters.midnight(@first) + @start - period.manila_start()
  closes = quarters.midnight(@last) + @start + @length - period.manila_start()

  var slots = List<Size>()
  for slot in max(opens, 0)..min(closes, period.slots()) {
    if (slot - opens) % per_day < @length { slots.push(slot) }
  }

  slots
}
