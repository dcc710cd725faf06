// Reads the JSON file that says who is booked when, and turns it into a Plan.
part plan_file/bookings, plan_file/clients, plan_file/decisions, plan_file/times

import json { Json }
import time
import ./bad_input { BadInput, refuse }
import ./clock { ClockTable, Covers }
import ./clock_file { UtcOffset }
import ./duty { Choice, Duty, ShiftLength, WeeklyShift }
import ./handover { Handover, Ranks }
import ./leave { Leave }
import ./names { Name, check_distinct, is_same_name }
import ./period { Period }
import ./plan { Plan, covers_all }
import ./quarters { Instant, QuarterOfDay, per_day }
import ./window { Window }

data PlanInput is Json {
  first_week: time.Date,
  weeks: Int,
  assistants: List<Name>,
  clients: List<Client>,
  bookings: List<Booking>,
  decisions: List<Decision> = [],
  handovers: List<HandoverInput> = [],
  leave: List<LeaveInput> = [],
}

data HandoverInput {
  assistant: Name,
  stand_in: Name,
  client: Name?,
  first: time.Date,
  last: time.Date,
  from: ClockTime?,
  to: ClockTime?,
}

data LeaveInput {
  assistant: Name,
  first: time.Date,
  last: time.Date,
  from: ClockTime?,
  to: ClockTime?,
}

// Some booked clients' tables don't cover the period. `zones` has what each of them does cover.
data Uncovered { period: Period, zones: Map<Text, Covers> }

pub fn read_plan(source: [u8], clocks: Map<Text, ClockTable>) -> Plan {
  input = json.decode_strict<PlanInput>(source) catch e { fail BadInput { message: "{e}" } }
  plan_of(input, clocks) catch Uncovered(e) { fail BadInput { message: e.message() } }
}

fn plan_of(input: PlanInput, clocks: Map<Text, ClockTable>) -> Plan {
  claim if succeeds { result.period == Period.new(input.first_week, input.weeks) }
  claim if succeeds { result.is_covered() }

  // Weeks that are covered are never refused as uncovered, and just the short zones are blamed.
  claim if fails Uncovered { period, zones } {
    period == Period.new(input.first_week, input.weeks)
      and not zones.is_empty()
      and are_short_zones(zones, input, clocks, period)
  }

  // No booking is lost.
  claim if succeeds {
    every booking in input.bookings {
      any duty in result.duties {
        duty.assistant == booking.assistant and duty.client == booking.client
      }
    }
  }

  // A duty has just the shifts, clock, holidays and decisions that the input gives it.
  claim if succeeds {
    every duty in result.duties {
      has_booked_shifts(duty, input.bookings)
        and has_listed_client(duty, input.clients, clocks)
        and has_own_decisions(duty, input.decisions)
    }
  }

  // No handover or leave is lost, changed or reordered.
  claim if succeeds { are_handovers(result.handovers, input.handovers) }
  claim if succeeds { is_leave(result.leave, input.leave) }

  // Each client allows just the overlap that's written, or none.
  claim if succeeds {
    every client in input.clients {
      result.max_overlap(client.name) * 900_000
        == (client.max_overlap?.reading.ms_since_midnight() else 0)
    }
  }

  // No clash can hide behind two spellings of an assistant's name.
  claim if succeeds {
    every one in result.duties {
      every other in result.duties {
        if is_same_name(one.assistant, other.assistant) { one.assistant == other.assistant }
      }
    }
  }

  period = Period.new(input.first_week, input.weeks) catch e {
    fail BadInput { message: e.message }
  }

  client_names = input.clients.map(client => client.name)
  check_distinct("assistants", input.assistants)
  check_distinct("clients", client_names)
  for index, client in input.clients {
    if not clocks.has(client.zone) {
      refuse("clients", index, "there's no clock table for {json.quote(client.zone)}")
    }
  }

  var duties = book_duties(input, clocks)
  record_decisions(edit duties, input.decisions)
  handovers = read_handovers(input, duties)
  leave = read_leave(input)

  zones = short_zones(input, clocks, period)
  if not zones.is_empty() { fail Uncovered { period, zones } }

  ranks = Ranks { assistants: positions(input.assistants), clients: positions(client_names) }
  max_overlaps = read_max_overlaps(input.clients)
  Plan { period, duties: duties.values(), handovers, leave, ranks, max_overlaps }
}

fn positions(names: [Name]) -> Map<Text, Int> {
  var found = Map<Text, Int>()
  for at, name in names { found[name] = at }
  found
}

spec fn has_booking(input: PlanInput, client: Text) -> Bool {
  any booking in input.bookings { booking.client == client }
}

spec fn is_booked_zone(input: PlanInput, zone: Text) -> Bool {
  any client in input.clients { client.zone == zone and has_booking(input, client.name) }
}

// True if `zones` has each booked client's zone whose table misses some of the period, with what
// that table covers, and no other zone.
spec fn are_short_zones(
  zones: Map<Text, Covers>,
  input: PlanInput,
  clocks: Map<Text, ClockTable>,
  period: Period,
) -> Bool {
  every zone: Text {
    if clocks.get(zone) is some(clock)
        and is_booked_zone(input, zone)
        and not covers_all(clock, period) {
      zones.get(zone) == clock.covers
    } else {
      not zones.has(zone)
    }
  }
}

fn short_zones(
  input: PlanInput,
  clocks: Map<Text, ClockTable>,
  period: Period,
) -> Map<Text, Covers> {
  claim are_short_zones(result, input, clocks, period)

  booked = Set.of(input.bookings.map(booking => booking.client))
  var zones = Map<Text, Covers>()
  for client in input.clients {
    if not booked.has(client.name) { continue }
    covers = clocks[client.zone].covers
    if period.start() < covers.from or covers.until < period.end() { zones[client.zone] = covers }
  }

  zones
}

fn Uncovered.message(self) -> Text {
  needed = range_text(@period.start(), @period.end())
  covered = @zones.map((zone, covers) => {
    "{json.quote(zone)} covers {range_text(covers.from, covers.until)}"
  })

  "the roster needs clock tables that cover {needed}, but {covered.join(", and ")}"
}

fn range_text(from: Instant, until: Instant) -> Text {
  "{quarters.instant_text(from)} until {quarters.instant_text(until)}"
}

spec fn are_handovers(handovers: [Handover], inputs: [HandoverInput]) -> Bool {
  handovers.size == inputs.size and every at, given in inputs {
    handovers[at].assistant == given.assistant
      and handovers[at].stand_in == given.stand_in
      and handovers[at].client == given.client
      and is_window(handovers[at].window, given.first, given.last, given.from, given.to)
  }
}

fn read_handovers(input: PlanInput, duties: Duties) -> List<Handover> {
  claim if succeeds { are_handovers(result, input.handovers) }

  // Under another spelling, a stand-in's clashes would be missed.
  claim if succeeds {
    every given in input.handovers { input.assistants.has(given.stand_in) }
  }

  assistants = Set.of(input.assistants)
  clients = Set.of(input.clients.map(client => client.name))
  var handovers = List<Handover>()
  for index, given in input.handovers {
    HandoverInput { assistant, stand_in, client, .. } = given
    for name in [assistant, stand_in] {
      if not assistants.has(name) {
        refuse("handovers", index, "{name} isn't one of the assistants")
      }
    }

    if stand_in == assistant {
      refuse("handovers", index, "{assistant} can't be their own stand-in")
    }

    if client is some(name) {
      if not clients.has(name) {
        refuse("handovers", index, "{name} isn't one of the clients")
      }

      if not duties.has((assistant, name)) {
        refuse("handovers", index, "{assistant} has no booking with {name}")
      }
    }

    window = window_of(given.first, given.last, given.from, given.to) catch e {
      refuse("handovers", index, e.message)
    }

    handovers.push(Handover { assistant, stand_in, client, window })
  }

  handovers
}

spec fn is_leave(leave: [Leave], inputs: [LeaveInput]) -> Bool {
  leave.size == inputs.size and every at, given in inputs {
    leave[at].assistant == given.assistant
      and is_window(leave[at].window, given.first, given.last, given.from, given.to)
  }
}

fn read_leave(input: PlanInput) -> List<Leave> {
  claim if succeeds { is_leave(result, input.leave) }

  // Under another spelling, the assistant's work would be missed.
  claim if succeeds {
    every given in input.leave { input.assistants.has(given.assistant) }
  }

  assistants = Set.of(input.assistants)
  var leave = List<Leave>()
  for index, given in input.leave {
    if not assistants.has(given.assistant) {
      refuse("leave", index, "{given.assistant} isn't one of the assistants")
    }

    window = window_of(given.first, given.last, given.from, given.to) catch e {
      refuse("leave", index, e.message)
    }

    leave.push(Leave { assistant: given.assistant, window })
  }

  leave
}
