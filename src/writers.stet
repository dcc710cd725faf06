// Runs the old writer and the new one, and reads what each wrote with the old reader.
import time
import ./duty { Duty }
import ./handover { Doubled, HandoverTotal, Move, Staffing, hand_over }
import ./old_system { FixedDuty, FixedHours, OldSystem, ReadDuty }
import ./period { Period }
import ./placement { Collision, WorkedSlots, needs_slot_twice, place }
import ./plan { Plan }
import ./quarters { minutes_each, per_day }
import ./roster { Entry, Roster }
import ./units

// A roster file's text, and what the old reader sees in it. Only `read_back` makes one.
pub type Written { pub readonly text: Text, pub readonly entries: List<Entry> }

// `received` has the hours that stand-ins work.
pub data NewRoster { written: Written, totals: List<HandoverTotal>, received: List<Move> }

// The plan has a decision that can't be carried out.
pub data BadDecision { message: Text }

// The plan's handovers would leave a client an assistant short.
pub data BadHandover { message: Text }

// The old reader doesn't see what a writer meant, so one of them has a bug.
pub data Misread { reason: Text }

pub fn write_new(plan: Plan) -> NewRoster {
  // Outside what a table covers, it may lack a change, which would move hours and hide clashes.
  proved require plan.is_covered()

  // The old reader sees each duty just as it was placed and handed over. That's checked on every
  // call.
  claim if succeeds {
    Staffing { entries: result.written.entries, totals: result.totals, received: result.received }
      == hand_over(placed_entries(plan), plan.handovers, plan.period, plan.ranks)
  }

  claim if succeeds { OldSystem.read_roster(text: result.written.text) returned _ }
  claim if succeeds { read_back(_, plan.period) returned result.written }

  // A decision is only blamed if its duty can't be placed.
  claim if fails BadDecision(_) { has_collision(plan) }

  placed = placed_entries(plan)
  staffing = hand_over(placed, plan.handovers, plan.period, plan.ranks) catch Doubled(e) {
    time_taken = quarters.local_text(plan.period.manila_start() + e.slot)
    fail BadHandover {
      message: "after the handovers, {e.stand_in} would work twice for {e.client} "
        + "at {time_taken} in Manila",
    }
  }

  roster = Roster { period: plan.period, entries: staffing.entries }
  written = read_back(roster.text(), plan.period)
  if written.entries != roster.entries {
    fail Misread { reason: "it sees other hours than the new writer wrote" }
  }

  NewRoster { written, totals: staffing.totals, received: staffing.received }
}

spec fn holds_placed_hours(entries: [Entry], plan: Plan) -> Bool {
  entries.size == plan.duties.size and every at, duty in plan.duties {
    entries[at].assistant == duty.assistant
      and entries[at].client == duty.client
      and entries[at].worked == place(duty, plan.period)
  }
}

spec fn has_collision(plan: Plan) -> Bool {
  any duty in plan.duties { needs_slot_twice(duty, plan.period) }
}

fn placed_entries(plan: Plan) -> List<Entry> {
  claim if succeeds { holds_placed_hours(result, plan) }
  claim fails == has_collision(plan)

  var entries = List<Entry>()
  for duty in plan.duties {
    worked = place(duty, plan.period) catch Collision { slot } {
      time_taken = quarters.local_text(plan.period.manila_start() + slot)
      fail BadDecision {
        message: "a decision moves a skipped time to {time_taken} in Manila, "
          + "when {duty.assistant} already works for {duty.client}",
      }
    }

    entries.push(Entry { assistant: duty.assistant, client: duty.client, worked })
  }

  entries
}

pub fn write_old(plan: Plan) -> Written {
  claim if succeeds { OldSystem.write_roster returned result.text }
  claim if succeeds { read_back(_, plan.period) returned result }

  duties = plan.duties.map(with_fixed_offset)
  text = OldSystem.write_roster(plan.period.monday(0), plan.period.weeks, duties)
  written = read_back(text, plan.period)
  if written.entries.map(entry => (entry.assistant, entry.client))
      != duties.map(duty => (duty.assistant, duty.client)) {
    fail Misread { reason: "it sees other duties than the old writer was given" }
  }

  written
}

fn with_fixed_offset(duty: Duty) -> FixedDuty {
  FixedDuty {
    assistant: duty.assistant,
    client: duty.client,
    utc_offset_minutes: duty.old_offset * minutes_each,
    hours: duty.shifts.map(shift => FixedHours {
      weekday: shift.weekday,
      start_minute: shift.start * minutes_each,
      end_minute: (shift.start + shift.length) % per_day * minutes_each,
    }),
    // Python's dates have no year 0, and no roster's shift can start in it.
    holidays: duty.holidays
      .map(day => time.Date.from_day_number(day))
      .filter(date => date.year > 0),
  }
}

fn read_back(take text: Text, period: Period) -> Written {
  // The entries are what the old reader sees in this very text.
  claim if succeeds {
    any OldSystem.read_roster(given) returned seen {
      given == result.text and result.entries.size == seen.size and every at, duty in seen {
        result.entries[at].assistant == duty.assistant
          and result.entries[at].client == duty.client
          and shows_shifts(result.entries[at].worked, duty, period)
      }
    }
  }

  duties = OldSystem.read_roster(text) catch e { fail Misread { reason: e.reason } }
  entries = duties.map(duty => Entry {
    assistant: duty.assistant,
    client: duty.client,
    worked: worked_slots(duty, period),
  })

  Written { text, entries }
}

spec fn shows_shifts(worked: WorkedSlots, duty: ReadDuty, period: Period) -> Bool {
  worked.size == period.slots() and every slot in 0..period.slots() {
    worked[slot] == any shift in duty.shifts {
      shift.start.micros()
        <= (period.start() + slot) * units.micros_per_quarter
        < shift.end.micros()
    }
  }
}

fn worked_slots(duty: ReadDuty, period: Period) -> WorkedSlots {
  claim if succeeds { shows_shifts(result, duty, period) }

  var worked = List.filled(period.slots(), false)
  for shift in duty.shifts {
    for slot in slot_at(shift.start, period)..slot_at(shift.end, period) { worked[slot] = true }
  }

  worked
}

// The period's end counts as a slot here, since a shift may end there.
fn slot_at(moment: Moment, period: Period) -> Size {
  claim if succeeds {
    result <= period.slots()
      and (period.start() + result) * units.micros_per_quarter == moment.micros()
  }

  if quarters.instant_of(moment) is some(instant) and period.start() <= instant <= period.end() {
    return instant - period.start()
  }

  fail Misread { reason: "it sees {moment}, which isn't one of the roster's quarter hours" }
}
