// Reads the JSON file that says who is booked when, and turns it into a Plan.
part plan_file/bookings, plan_file/clients, plan_file/decisions, plan_file/handovers
part plan_file/leave, plan_file/times, plan_file/uncovered

import json { Json }
import time
import ./bad_input { BadInput, refuse }
import ./clock { ClockTable, CoveredTime }
import ./clock_file { UtcOffset }
import ./duty { Choice, Duty, ShiftLength, WeeklyShift }
import ./handover { Handover, Ranks }
import ./leave { Leave }
import ./names { Name, check_distinct, is_same_name }
import ./period { Period }
import ./plan { Plan, covers_all }
import ./quarters { Instant, QuarterOfDay, per_day }
import ./units
import ./window { Window }

data PlanInput is Json {
  first_week: time.Date,
  weeks: Int,
  assistants: List<Name>,
  clients: List<Client>,
  bookings: List<Booking>,
  decisions: List<Decision> = [],
  handovers: List<HandoverInput> = [],
  leave: List<LeaveInput> = [],
}

pub fn read_plan(source: [u8], clocks: Map<Text, ClockTable>) -> Plan {
  input = json.decode_strict<PlanInput>(source) catch e { fail BadInput { message: "{e}" } }
  plan_of(input, clocks) catch Uncovered(e) { fail BadInput { message: e.message() } }
}

fn plan_of(input: PlanInput, clocks: Map<Text, ClockTable>) -> Plan {
  claim if succeeds { result.period == Period.new(input.first_week, input.weeks) }
  claim if succeeds { result.is_covered() }

  // Weeks that are covered are never refused as uncovered, and just the short zones are blamed.
  claim if fails Uncovered { period, zones } {
    period == Period.new(input.first_week, input.weeks)
      and not zones.is_empty()
      and are_short_zones(zones, input, clocks, period)
  }

  // No booking is lost.
  claim if succeeds {
    every booking in input.bookings {
      any duty in result.duties {
        duty.assistant == booking.assistant and duty.client == booking.client
      }
    }
  }

  // A duty has just the shifts, clock, holidays and decisions that the input gives it.
  claim if succeeds {
    every duty in result.duties {
      has_booked_shifts(duty, input.bookings)
        and has_listed_client(duty, input.clients, clocks)
        and has_own_decisions(duty, input.decisions)
    }
  }

  // No handover or leave is lost, changed or reordered.
  claim if succeeds { are_handovers_as_written(result.handovers, input.handovers) }
  claim if succeeds { is_leave_as_written(result.leave, input.leave) }

  // Each client allows just the overlap that's written, or none.
  claim if succeeds {
    every client in input.clients {
      result.max_overlap(client.name) * units.ms_per_quarter
        == (client.max_overlap?.reading.ms_since_midnight() else 0)
    }
  }

  // No clash can hide behind two spellings of an assistant's name.
  claim if succeeds {
    every one in result.duties {
      every other in result.duties {
        if is_same_name(one.assistant, other.assistant) { one.assistant == other.assistant }
      }
    }
  }

  period = Period.new(input.first_week, input.weeks) catch e {
    fail BadInput { message: e.message }
  }

  client_names = input.clients.map(client => client.name)
  check_distinct("assistants", input.assistants)
  check_distinct("clients", client_names)
  for index, client in input.clients {
    if not clocks.has(client.zone) {
      refuse("clients", index, "there's no clock table for {json.quote(client.zone)}")
    }
  }

  var duties = book_duties(input, clocks)
  record_decisions(edit duties, input.decisions)
  handovers = read_handovers(input, duties)
  leave = read_leave(input)

  zones = short_zones(input, clocks, period)
  if not zones.is_empty() { fail Uncovered { period, zones } }

  ranks = Ranks { assistants: positions(input.assistants), clients: positions(client_names) }
  max_overlaps = read_max_overlaps(input.clients)
  Plan { period, duties: duties.values(), handovers, leave, ranks, max_overlaps }
}

fn positions(names: [Name]) -> Map<Text, Int> {
  var found = Map<Text, Int>()
  for at, name in names { found[name] = at }
  found
}
