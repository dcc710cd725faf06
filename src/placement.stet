// Puts a duty's booked local times into Manila's slots.
import ./clock { ClockTable }
import ./duty { Duty }
import ./period { Period }
import ./quarters { Instant, LocalTime, per_day }

// Says for each slot of a period whether the assistant is at work.
pub type WorkedSlots = List<Bool>

// A decision moved a skipped time onto a slot that the duty already uses, which would lose one of
// the two quarter hours.
pub data Collision { slot: Int }

spec fn has_read_before(clock: ClockTable, instant: Int, local: Int) -> Bool {
  any before: Int { before < instant and clock.reading_at(before) == local }
}

spec fn will_read_again(clock: ClockTable, instant: Int, local: Int) -> Bool {
  any after: Int { after > instant and clock.reading_at(after) == local }
}

spec fn is_repeated(clock: ClockTable, local: Int) -> Bool {
  any instant: Int {
    clock.reading_at(instant) == local and will_read_again(clock, instant, local)
  }
}

// True if `local`, when it's booked, is to be worked at `instant`. This is README.md's table of
// choices, in terms of what the client's clock shows.
pub spec fn is_due_at(duty: Duty, local: Int, instant: Int) -> Bool {
  if duty.clock.reading_at(instant) == local {
    return match duty.choice_on(local) {
      some(:both) => true
      some(:second) => not will_read_again(duty.clock, instant, local)
      else => not has_read_before(duty.clock, instant, local)
    }
  }

  any jump: Int {
    duty.clock.jumps_over(jump, local) and match duty.choice_on(local) {
      some(:earlier) => instant == duty.clock.would_read(local, jump)
      some(:later) => instant == duty.clock.would_read(local, jump - 1)
      else => false
    }
  }
}

// Returns when a booked time is worked. Until someone decides otherwise, a repeated time is worked
// the first time round, and a skipped one isn't worked.
fn work_instants(duty: Duty, local: LocalTime) -> List<Instant> {
  claim every instant: Int { result.has(instant) == is_due_at(duty, local, instant) }

  // No time is lost or doubled. It's worked once, unless it's skipped and wasn't moved, or is
  // repeated and wanted both times.
  claim result.size
    == if duty.clock.never_reads(local) {
      if duty.choice_on(local) is some(:earlier | :later) { 1 } else { 0 }
    } else {
      if is_repeated(duty.clock, local) and duty.choice_on(local) == :both { 2 } else { 1 }
    }

  claim if result is [first, second] { first < second }

  prove if duty.clock.find(local) is :once(only) { duty.clock.reading_at(only) == local }

  match duty.clock.find(local) {
    :once(only) => [only]
    :repeated(first, second) => match duty.decision(local, :repeated) {
      some(:both) => [first, second]
      some(:second) => [second]
      else => [first]
    }
    :skipped(earlier, later) => match duty.decision(local, :skipped) {
      some(:earlier) => [earlier]
      some(:later) => [later]
      else => []
    }
  }
}

spec fn is_worked_at(duty: Duty, local: LocalTime, instant: Int) -> Bool {
  duty.is_booked(local) and work_instants(duty, local).has(instant)
}

// Returns the booked local time that each slot stands for.
fn assign_slots(duty: Duty, period: Period) -> List<LocalTime?> {
  // **Exactly once.** Each booked time has the slot in which it's worked to itself, and no other
  // slot is filled.
  claim if succeeds {
    result.size == period.slots() and every slot in 0..period.slots() {
      every local: LocalTime {
        (result[slot] == local) == is_worked_at(duty, local, period.start() + slot)
      }
    }
  }

  // It only gives up if two booked times really do need the same slot.
  claim if fails Collision { slot } {
    any one: LocalTime, other: LocalTime {
      one != other
        and is_worked_at(duty, one, period.start() + slot)
        and is_worked_at(duty, other, period.start() + slot)
    }
  }

  var sources = List<LocalTime?>.filled(period.slots(), none)
  for local in period.start() - per_day..period.end() + per_day {
    // The local times before this one have their slots, and no other slot is filled.
    invariant every slot in 0..period.slots() {
      every other: LocalTime {
        (sources[slot] == other)
          == (other < local and is_worked_at(duty, other, period.start() + slot))
      }
    }

    if not duty.is_booked(local) { continue }
    instants = work_instants(duty, local)
    for done, instant in instants {
      invariant every slot in 0..period.slots() {
        every other: LocalTime {
          (sources[slot] == other)
            == if other == local {
              instants[..done].has(period.start() + slot)
            } else {
              other < local and is_worked_at(duty, other, period.start() + slot)
            }
        }
      }

      if not period.has(instant) { continue }
      slot = instant - period.start()
      if sources[slot] is not none { fail Collision { slot } }
      sources[slot] = local
    }
  }

  sources
}

pub spec fn needs_slot_twice(duty: Duty, period: Period) -> Bool {
  any slot in 0..period.slots() {
    any one: LocalTime, other: LocalTime {
      one != other
        and duty.is_booked(one)
        and is_due_at(duty, one, period.start() + slot)
        and duty.is_booked(other)
        and is_due_at(duty, other, period.start() + slot)
    }
  }
}

pub fn place(duty: Duty, period: Period) -> WorkedSlots {
  // The assistant is at work just when a booked time is due.
  claim if succeeds {
    result.size == period.slots() and every slot in 0..period.slots() {
      result[slot] == any local: LocalTime {
        duty.is_booked(local) and is_due_at(duty, local, period.start() + slot)
      }
    }
  }

  // It's refused if two booked times are due in one slot, and only then.
  claim fails == needs_slot_twice(duty, period)

  // Whatever was decided, a client has their assistant at every booked time that occurs just once.
  claim if succeeds {
    every slot in 0..period.slots() {
      every local: LocalTime {
        if duty.is_booked(local)
            and duty.clock.reading_at(period.start() + slot) == local
            and not is_repeated(duty.clock, local) {
          result[slot]
        }
      }
    }
  }

  // Unless someone moved a skipped time, it's never refused, and the assistant only works while the
  // client's clock shows a booked time.
  claim if every _, choice in duty.decisions { choice is not (:earlier | :later) } {
    succeeds and every slot in 0..period.slots() {
      if result[slot] {
        any local: LocalTime {
          duty.is_booked(local) and duty.clock.reading_at(period.start() + slot) == local
        }
      }
    }
  }

  assign_slots(duty, period).map(source => source is not none)
}
