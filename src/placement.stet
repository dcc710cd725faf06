// Puts a duty's booked local times into Manila's slots.
import ./duty { Duty }
import ./period { Period }
import ./quarters { Instant, LocalTime, per_day }

// Says for each slot of a period whether the assistant is at work.
pub type Coverage = List<Bool>

// A decision moved a skipped time onto a slot that the duty already uses, which would lose one of
// the two quarter hours.
pub data Collision { slot: Int }

// True if `instant` is the first at which the client's clock reads `local`.
spec fn first_reads(duty: Duty, instant: Int, local: Int) -> Bool {
  duty.clock.reading_at(instant) == local and every before: Int {
    if before < instant { duty.clock.reading_at(before) != local }
  }
}

// True if someone decided about the date of `local`, and `instant` is within a day of it.
spec fn is_decided_near(duty: Duty, instant: Int, local: LocalTime) -> Bool {
  duty.decisions.has(quarters.day_of(local)) and local - per_day < instant < local + per_day
}

// Returns when a booked time is worked. Until someone decides otherwise, a repeated time is worked
// the first time round, and a skipped one isn't worked.
fn work_instants(duty: Duty, local: LocalTime) -> List<Instant> {
  claim every instant: Int {
    if first_reads(duty, instant, local) {
      result.has(instant) or duty.decision(local, :repeated) == :second
    }
  }

  claim every instant in result {
    first_reads(duty, instant, local) or is_decided_near(duty, instant, local)
  }

  match duty.clock.find(local) {
    :once(only) => [only]
    :repeated(first, second) => match duty.decision(local, :repeated) {
      some(:both) => [first, second]
      some(:second) => [second]
      else => [first]
    }
    :skipped(earlier, later) => match duty.decision(local, :skipped) {
      some(:earlier) => [earlier]
      some(:later) => [later]
      else => []
    }
  }
}

spec fn is_worked_at(duty: Duty, local: LocalTime, instant: Int) -> Bool {
  duty.is_booked(local) and work_instants(duty, local).has(instant)
}

// Returns the booked local time that each slot stands for.
fn assign_slots(duty: Duty, period: Period) -> List<LocalTime?> {
  // **Exactly once.** Each booked time has the slot in which it's worked to itself, and no other
  // slot is filled.
  claim if succeeds {
    result.size == period.slots() and every slot in 0..period.slots() {
      every local: LocalTime {
        (result[slot] == local) == is_worked_at(duty, local, period.start() + slot)
      }
    }
  }

  // It only gives up if two booked times really do need the same slot.
  claim if fails Collision { slot } {
    any one: LocalTime, other: LocalTime {
      one != other
        and is_worked_at(duty, one, period.start() + slot)
        and is_worked_at(duty, other, period.start() + slot)
    }
  }

  var sources = List<LocalTime?>.filled(period.slots(), none)
  for local in period.start() - per_day..period.end() + per_day {
    // The local times before this one have their slots, and no other slot is filled.
    invariant every slot in 0..period.slots() {
      every other: LocalTime {
        (sources[slot] == other)
          == (other < local and is_worked_at(duty, other, period.start() + slot))
      }
    }

    if not duty.is_booked(local) { continue }
    instants = work_instants(duty, local)
    for done, instant in instants {
      invariant every slot in 0..period.slots() {
        every other: LocalTime {
          (sources[slot] == other)
            == if other == local {
              instants[..done].has(period.start() + slot)
            } else {
              other < local and is_worked_at(duty, other, period.start() + slot)
            }
        }
      }

      if not period.has(instant) { continue }
      slot = instant - period.start()
      if sources[slot] is not none { fail Collision { slot } }
      sources[slot] = local
    }
  }

  sources
}

pub fn place(duty: Duty, period: Period) -> Coverage {
  claim if succeeds {
    result.size == period.slots() and every slot in 0..period.slots() {
      result[slot] == any local: LocalTime { is_worked_at(duty, local, period.start() + slot) }
    }
  }

  // A client is never left without their assistant when their clock first reads a booked time,
  // unless they chose its second occurrence.
  claim if succeeds {
    every slot in 0..period.slots() {
      every local: LocalTime {
        if duty.is_booked(local) and first_reads(duty, period.start() + slot, local) {
          result[slot] or duty.decision(local, :repeated) == :second
        }
      }
    }
  }

  // An assistant is never at work at any other time, unless someone decided so.
  claim if succeeds {
    every slot in 0..period.slots() {
      if result[slot] {
        any local: LocalTime {
          duty.is_booked(local)
            and (first_reads(duty, period.start() + slot, local)
              or is_decided_near(duty, period.start() + slot, local))
        }
      }
    }
  }

  assign_slots(duty, period).map(source => source is not none)
}
