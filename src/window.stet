// When a handover or leave applies, by Manila's clock.
import time
import ./duty { ShiftLength }
import ./period { Period }
import ./quarters { QuarterOfDay, per_day }
import ./units

// The same hours on each date from `first` to `last`. They may run past midnight.
pub data Window { first: time.Date, last: time.Date, start: QuarterOfDay, length: ShiftLength }

pub spec fn Window.has(self, period: Period, slot: Int) -> Bool {
  any day in @first.day_number()..=@last.day_number() {
    @has_on(day, period.start() + slot + units.manila_offset)
  }
}

spec fn Window.has_on(self, day: Int, local: Int) -> Bool {
  day * units.quarters_per_day + @start <= local < day * units.quarters_per_day + @start + @length
}

// Returns the period's slots that are in the window, in order.
pub fn Window.slots(self, period: Period) -> List<Size> {
  claim every slot: Size {
    result.has(slot) == (slot < period.slots() and @has(period, slot))
  }

  claim every at in 1..result.size { result[at - 1] < result[at] }

  opens = quarters.midnight(@first) + @start - period.manila_start()
  closes = quarters.midnight(@last) + @start + @length - period.manila_start()

  var slots = List<Size>()
  for slot in max(opens, 0)..min(closes, period.slots()) {
    invariant every done: Size { slots.has(done) == (done < slot and @has(period, done)) }

    spec day = @first.day_number() + (slot - opens) / units.quarters_per_day
    prove @has_on(day, period.start() + slot + units.manila_offset)
      == ((slot - opens) % units.quarters_per_day < @length)
    if (slot - opens) % per_day < @length { slots.push(slot) }
  }

  slots
}
