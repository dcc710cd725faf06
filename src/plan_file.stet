// Reads the JSON file that says who is booked when, and turns it into a Plan.
import json { Json }
import time
import ./bad_input { BadInput, refuse }
import ./clock { ClockTable, Covers }
import ./clock_file { UtcOffset }
import ./duty { Choice, Duty, ShiftLength, WeeklyShift }
import ./handover { Handover, Ranks }
import ./leave { Leave }
import ./names { Name, check_distinct, is_same_name }
import ./period { Period }
import ./plan { Plan, covers_all }
import ./quarters { Instant, QuarterOfDay, per_day }
import ./window { Window }

type ClockTime = time.TimeOfDay where quarters.of_day(it) is not none, "must be on a quarter hour"
type DayName = mon | tue | wed | thu | fri | sat | sun
type Days = List<DayName> where it.size > 0, "must name at least one day"

// A length of time, which has the form and the range of a time of day.
data Length { reading: time.TimeOfDay }

Length is Shown {
  fn text(self) -> Text { "{@reading}" }
}

Length is FromText {
  misfit = "must be a length from 00:00 to 23:45, such as 01:00"

  fn read(text: Str) -> Length? { Length { reading: try time.TimeOfDay.parse(text) } }
}

type MaxOverlap = Length where quarters.of_day(it.reading) is not none, "must be on a quarter hour"

data PlanInput is Json {
  first_week: time.Date,
  weeks: Int,
  assistants: List<Name>,
  clients: List<Client>,
  bookings: List<Booking>,
  decisions: List<Decision> = [],
  handovers: List<HandoverInput> = [],
  leave: List<LeaveInput> = [],
}

data Client {
  name: Name,
  zone: Text,
  holidays: List<time.Date> = [],
  old_offset: UtcOffset?,
  max_overlap: MaxOverlap?,
}

data Booking { assistant: Name, client: Name, days: Days, from: ClockTime, to: ClockTime }
data Decision { assistant: Name, client: Name, date: time.Date, choice: Choice }

data HandoverInput {
  assistant: Name,
  stand_in: Name,
  client: Name?,
  first: time.Date,
  last: time.Date,
  from: ClockTime?,
  to: ClockTime?,
}

data LeaveInput {
  assistant: Name,
  first: time.Date,
  last: time.Date,
  from: ClockTime?,
  to: ClockTime?,
}

type Duties = Map<(Text, Text), Duty>

// Some booked clients' tables don't cover the period. `zones` has what each of them does cover.
data Uncovered { period: Period, zones: Map<Text, Covers> }

pub fn read_plan(source: [u8], clocks: Map<Text, ClockTable>) -> Plan {
  input = json.decode_strict<PlanInput>(source) catch e { fail BadInput { message: "{e}" } }
  plan_of(input, clocks) catch Uncovered(e) { fail BadInput { message: e.message() } }
}

fn plan_of(input: PlanInput, clocks: Map<Text, ClockTable>) -> Plan {
  claim if succeeds { result.period == Period.new(input.first_week, input.weeks) }
  claim if succeeds { result.is_covered() }

  // Weeks that are covered are never refused as uncovered, and just the short zones are blamed.
  claim if fails Uncovered { period, zones } {
    period == Period.new(input.first_week, input.weeks)
      and not zones.is_empty()
      and are_short_zones(zones, input, clocks, period)
  }

  // No booking is lost.
  claim if succeeds {
    every booking in input.bookings {
      any duty in result.duties {
        duty.assistant == booking.assistant and duty.client == booking.client
      }
    }
  }

  // A duty has just the shifts, clock, holidays and decisions that the input gives it.
  claim if succeeds {
    every duty in result.duties {
      has_booked_shifts(duty, input.bookings)
        and has_listed_client(duty, input.clients, clocks)
        and has_own_decisions(duty, input.decisions)
    }
  }

  // No handover or leave is lost, changed or reordered.
  claim if succeeds { are_handovers(result.handovers, input.handovers) }
  claim if succeeds { is_leave(result.leave, input.leave) }

  // Each client allows just the overlap that's written, or none.
  claim if succeeds {
    every client in input.clients {
      result.max_overlap(client.name) * 900_000
        == (client.max_overlap?.reading.ms_since_midnight() else 0)
    }
  }

  // No clash can hide behind two spellings of an assistant's name.
  claim if succeeds {
    every one in result.duties {
      every other in result.duties {
        if is_same_name(one.assistant, other.assistant) { one.assistant == other.assistant }
      }
    }
  }

  period = Period.new(input.first_week, input.weeks) catch e {
    fail BadInput { message: e.message }
  }

  client_names = input.clients.map(client => client.name)
  check_distinct("assistants", input.assistants)
  check_distinct("clients", client_names)
  for index, client in input.clients {
    if not clocks.has(client.zone) {
      refuse("clients", index, "there's no clock table for {json.quote(client.zone)}")
    }
  }

  var duties = book_duties(input, clocks)
  record_decisions(edit duties, input.decisions)
  handovers = read_handovers(input, duties)
  leave = read_leave(input)

  zones = short_zones(input, clocks, period)
  if not zones.is_empty() { fail Uncovered { period, zones } }

  ranks = Ranks { assistants: positions(input.assistants), clients: positions(client_names) }
  max_overlaps = read_max_overlaps(input.clients)
  Plan { period, duties: duties.values(), handovers, leave, ranks, max_overlaps }
}

fn read_max_overlaps(clients: [Client]) -> Map<Text, Size> {
  claim every client in clients { client.max_overlap is none or result.has(client.name) }
  claim every name, length in result {
    any client in clients {
      client.name == name and client.max_overlap?.reading.ms_since_midnight() == length * 900_000
    }
  }

  var lengths = Map<Text, Size>()
  for client in clients {
    if client.max_overlap is some(given) { lengths[client.name] = quarter_of(given.reading) }
  }

  lengths
}

fn positions(names: [Name]) -> Map<Text, Int> {
  var found = Map<Text, Int>()
  for at, name in names { found[name] = at }
  found
}

// True if the booking has this shift. A shift lasts a day at most, so its two ends fix its length.
spec fn Booking.has(self, shift: WeeklyShift) -> Bool {
  (any day in @days { Int(day) + 1 == shift.weekday })
    and @from.ms_since_midnight() == shift.start * 900_000
    and @to.ms_since_midnight() == (shift.start + shift.length) % 96 * 900_000
}

spec fn has_booked_shifts(duty: Duty, bookings: [Booking]) -> Bool {
  every shift: WeeklyShift {
    duty.shifts.has(shift) == any booking in bookings {
      booking.assistant == duty.assistant and booking.client == duty.client and booking.has(shift)
    }
  }
}

spec fn follows_client(duty: Duty, client: Client, clock: ClockTable) -> Bool {
  duty.client == client.name
    and duty.clock == clock
    and duty.old_offset == (client.old_offset?.quarters else clock.first_offset)
    and every day: Int {
      duty.holidays.has(day) == any date in client.holidays { date.day_number() == day }
    }
}

spec fn has_listed_client(duty: Duty, clients: [Client], clocks: Map<Text, ClockTable>) -> Bool {
  any client in clients {
    clocks.get(client.zone) is some(clock) and follows_client(duty, client, clock)
  }
}

spec fn has_own_decisions(duty: Duty, decisions: [Decision]) -> Bool {
  every day: Int, choice: Choice {
    (duty.decisions.get(day) == choice) == any decision in decisions {
      decision.assistant == duty.assistant
        and decision.client == duty.client
        and decision.date.day_number() == day
        and decision.choice == choice
    }
  }
}

spec fn has_booking(input: PlanInput, client: Text) -> Bool {
  any booking in input.bookings { booking.client == client }
}

spec fn is_booked_zone(input: PlanInput, zone: Text) -> Bool {
  any client in input.clients { client.zone == zone and has_booking(input, client.name) }
}

// True if `zones` has each booked client's zone whose table misses some of the period, with what
// that table covers, and no other zone.
spec fn are_short_zones(
  zones: Map<Text, Covers>,
  input: PlanInput,
  clocks: Map<Text, ClockTable>,
  period: Period,
) -> Bool {
  every zone: Text {
    if clocks.get(zone) is some(clock)
        and is_booked_zone(input, zone)
        and not covers_all(clock, period) {
      zones.get(zone) == clock.covers
    } else {
      not zones.has(zone)
    }
  }
}

fn short_zones(
  input: PlanInput,
  clocks: Map<Text, ClockTable>,
  period: Period,
) -> Map<Text, Covers> {
  claim are_short_zones(result, input, clocks, period)

  booked = Set.of(input.bookings.map(booking => booking.client))
  var zones = Map<Text, Covers>()
  for client in input.clients {
    if not booked.has(client.name) { continue }
    covers = clocks[client.zone].covers
    if period.start() < covers.from or covers.until < period.end() { zones[client.zone] = covers }
  }

  zones
}

fn Uncovered.message(self) -> Text {
  needed = range_text(@period.start(), @period.end())
  covered = @zones.map((zone, covers) => {
    "{json.quote(zone)} covers {range_text(covers.from, covers.until)}"
  })

  "the roster needs clock tables that cover {needed}, but {covered.join(", and ")}"
}

fn range_text(from: Instant, until: Instant) -> Text {
  "{quarters.instant_text(from)} until {quarters.instant_text(until)}"
}

fn book_duties(input: PlanInput, clocks: Map<Text, ClockTable>) -> Duties {
  claim if succeeds {
    every booking in input.bookings { result.has((booking.assistant, booking.client)) }
  }

  claim if succeeds {
    every key, duty in result {
      key == (duty.assistant, duty.client)
        and has_booked_shifts(duty, input.bookings)
        and has_listed_client(duty, input.clients, clocks)
        and (any name in input.assistants { name == duty.assistant })
        and duty.decisions.is_empty()
    }
  }

  claim if succeeds {
    every _, duty in result { has_booking(input, duty.client) }
  }

  assistants = Set.of(input.assistants)
  clients = Map.of(input.clients, client => (client.name, client))

  var duties: Duties = Map()
  for index, booking in input.bookings {
    invariant every done in input.bookings[..index] { duties.has((done.assistant, done.client)) }
    invariant every key, duty in duties {
      key == (duty.assistant, duty.client) and duty.decisions.is_empty()
    }

    invariant every _, duty in duties { has_booked_shifts(duty, input.bookings[..index]) }
    invariant every _, duty in duties {
      any name in input.assistants { name == duty.assistant }
    }

    invariant every _, duty in duties { has_listed_client(duty, input.clients, clocks) }
    invariant every _, duty in duties { has_booking(input, duty.client) }

    if not assistants.has(booking.assistant) {
      refuse("bookings", index, "{booking.assistant} isn't one of the assistants")
    }

    client = clients.get(booking.client)
      else refuse("bookings", index, "{booking.client} isn't one of the clients")
    edit duty = duties.get_or_insert_by(
      (booking.assistant, booking.client),
      () => new_duty(booking.assistant, client, clocks[client.zone]),
    )

    duty.shifts.append(booking.shifts())
  }

  duties
}

fn new_duty(assistant: Str, client: Client, clock: ClockTable) -> Duty {
  claim follows_client(result, client, clock)

  Duty {
    assistant,
    client: client.name,
    clock,
    old_offset: client.old_offset?.quarters else clock.first_offset,
    holidays: Set.of(client.holidays.map(date => Int(date.day_number()))),
  }
}

fn quarter_of(clock_time: ClockTime) -> QuarterOfDay {
  quarters.of_day(clock_time) else panic("a ClockTime is on a quarter hour")
}

// Unless hours end later in the day than they start, they end the next day.
fn length_between(start: QuarterOfDay, end: QuarterOfDay) -> ShiftLength {
  if end > start { end - start } else { end + per_day - start }
}

fn Booking.shifts(self) -> List<WeeklyShift> {
  claim every shift: WeeklyShift { result.has(shift) == @has(shift) }

  start = quarter_of(@from)
  length = length_between(start, quarter_of(@to))
  @days.map(day => WeeklyShift { weekday: Int(day) + 1, start, length })
}

spec fn differ_only_in_decisions(after: Duties, before: Duties) -> Bool {
  (every key, _ in before { after.has(key) }) and every key, duty in after {
    before.get(key) is some(was) and identical(duty, Duty { ..was, decisions: duty.decisions })
  }
}

fn record_decisions(edit duties: Duties, decisions: [Decision]) {
  require every key, duty in duties {
    key == (duty.assistant, duty.client) and duty.decisions.is_empty()
  }

  claim if succeeds {
    every _, duty in duties { has_own_decisions(duty, decisions) }
  }

  claim if succeeds { differ_only_in_decisions(duties, old duties) }

  for index, decision in decisions {
    invariant every _, duty in duties { has_own_decisions(duty, decisions[..index]) }
    invariant differ_only_in_decisions(duties, old duties)

    edit duty = duties.get((decision.assistant, decision.client))
      else refuse("decisions", index, "{decision.assistant} has no booking with {decision.client}")
    day = decision.date.day_number()
    if duty.decisions.has(day) {
      refuse("decisions", index, "{decision.date} is already decided")
    }

    duty.decisions[day] = decision.choice
  }
}

table BadWindow | message: Str {
  backward      | "last is before first"
  one_time      | "from and to must be given together"
}

spec fn is_window(
  window: Window,
  first: time.Date,
  last: time.Date,
  from: ClockTime?,
  to: ClockTime?,
) -> Bool {
  window.first == first and window.last == last and match (from, to) {
    (some(opens), some(closes)) => opens.ms_since_midnight() == window.start * 900_000
      and closes.ms_since_midnight() == (window.start + window.length) % 96 * 900_000
    (none, none) => window.start == 0 and window.length == 96
    else => false
  }
}

fn window_of(first: time.Date, last: time.Date, from: ClockTime?, to: ClockTime?) -> Window {
  claim if succeeds { is_window(result, first, last, from, to) }

  if last.day_number() < first.day_number() { fail BadWindow.backward }
  (start, end) = match (from, to) {
    (some(opens), some(closes)) => (quarter_of(opens), quarter_of(closes))
    (none, none) => (0, 0)
    else => fail BadWindow.one_time
  }

  Window { first, last, start, length: length_between(start, end) }
}

spec fn are_handovers(handovers: [Handover], inputs: [HandoverInput]) -> Bool {
  handovers.size == inputs.size and every at, given in inputs {
    handovers[at].assistant == given.assistant
      and handovers[at].stand_in == given.stand_in
      and handovers[at].client == given.client
      and is_window(handovers[at].window, given.first, given.last, given.from, given.to)
  }
}

fn read_handovers(input: PlanInput, duties: Duties) -> List<Handover> {
  claim if succeeds { are_handovers(result, input.handovers) }

  // Under another spelling, a stand-in's clashes would be missed.
  claim if succeeds {
    every given in input.handovers { input.assistants.has(given.stand_in) }
  }

  assistants = Set.of(input.assistants)
  clients = Set.of(input.clients.map(client => client.name))
  var handovers = List<Handover>()
  for index, given in input.handovers {
    HandoverInput { assistant, stand_in, client, .. } = given
    for name in [assistant, stand_in] {
      if not assistants.has(name) {
        refuse("handovers", index, "{name} isn't one of the assistants")
      }
    }

    if stand_in == assistant {
      refuse("handovers", index, "{assistant} can't be their own stand-in")
    }

    if client is some(name) {
      if not clients.has(name) {
        refuse("handovers", index, "{name} isn't one of the clients")
      }

      if not duties.has((assistant, name)) {
        refuse("handovers", index, "{assistant} has no booking with {name}")
      }
    }

    window = window_of(given.first, given.last, given.from, given.to) catch e {
      refuse("handovers", index, e.message)
    }

    handovers.push(Handover { assistant, stand_in, client, window })
  }

  handovers
}

spec fn is_leave(leave: [Leave], inputs: [LeaveInput]) -> Bool {
  leave.size == inputs.size and every at, given in inputs {
    leave[at].assistant == given.assistant
      and is_window(leave[at].window, given.first, given.last, given.from, given.to)
  }
}

fn read_leave(input: PlanInput) -> List<Leave> {
  claim if succeeds { is_leave(result, input.leave) }

  // Under another spelling, the assistant's work would be missed.
  claim if succeeds {
    every given in input.leave { input.assistants.has(given.assistant) }
  }

  assistants = Set.of(input.assistants)
  var leave = List<Leave>()
  for index, given in input.leave {
    if not assistants.has(given.assistant) {
      refuse("leave", index, "{given.assistant} isn't one of the assistants")
    }

    window = window_of(given.first, given.last, given.from, given.to) catch e {
      refuse("leave", index, e.message)
    }

    leave.push(Leave { assistant: given.assistant, window })
  }

  leave
}
