// Reads the JSON file that says who is booked when, and turns it into duties.
import json { Json }
import time
import unicode
import ./clock { ClockTable }
import ./clock_file { BadInput, UtcOffset }
import ./duty { Choice, Duty, WeeklyShift }
import ./period { Period }
import ./quarters { QuarterOfDay, per_day }

// There's one duty for each assistant and client who have a booking, in the order of their first.
pub data Plan { period: Period, duties: List<Duty> }

// A tab or a line break in a name would break the roster's lines.
type Name = Text where is_name(it), "must not be blank or have control characters"

fn is_name(text: Str) -> Bool {
  not unicode.trim(text).is_empty() and not text.chars.any(char => char.is_unsafe_to_print())
}

type ClockTime = time.TimeOfDay where quarters.of_day(it) is not none, "must be on a quarter hour"
type DayName = mon | tue | wed | thu | fri | sat | sun
type Days = List<DayName> where it.size > 0, "must name at least one day"

data PlanInput is Json {
  first_week: time.Date,
  weeks: Int,
  assistants: List<Name>,
  clients: List<Client>,
  bookings: List<Booking>,
  decisions: List<Decision> = [],
}

data Client { name: Name, zone: Text, holidays: List<time.Date> = [], old_offset: UtcOffset? }
data Booking { assistant: Name, client: Name, days: Days, from: ClockTime, to: ClockTime }
data Decision { assistant: Name, client: Name, date: time.Date, choice: Choice }

type Duties = Map<(Text, Text), Duty>

pub fn read_plan(source: [u8], clocks: Map<Text, ClockTable>) -> Plan {
  input = json.decode_strict<PlanInput>(source) catch e { fail BadInput { message: "{e}" } }
  period = Period.new(input.first_week, input.weeks) catch e {
    fail BadInput { message: e.message }
  }

  check_distinct("assistants", input.assistants)
  check_distinct("clients", input.clients.map(client => client.name))
  for index, client in input.clients {
    if not clocks.has(client.zone) {
      refuse("clients", index, "there's no clock table for {json.quote(client.zone)}")
    }
  }

  var duties = book_duties(input, clocks)
  record_decisions(edit duties, input.decisions)
  Plan { period, duties: duties.values() }
}

fn refuse(list: Str, index: Int, reason: Str) -> never {
  fail BadInput { message: "{list}[{index}]: {reason}" }
}

// One person under two spellings could be booked twice with no clash.
fn check_distinct(list: Str, names: [Name]) {
  var seen = Set<Text>()
  for index, name in names {
    if not seen.add(unicode.name_key(name)) { refuse(list, index, "{name} is already listed") }
  }
}

fn book_duties(input: PlanInput, clocks: Map<Text, ClockTable>) -> Duties {
  assistants = Set.of(input.assistants)
  clients = Map.of(input.clients, client => (client.name, client))

  var duties: Duties = Map()
  for index, booking in input.bookings {
    if not assistants.has(booking.assistant) {
      refuse("bookings", index, "{booking.assistant} isn't one of the assistants")
    }

    client = clients.get(booking.client)
      else refuse("bookings", index, "{booking.client} isn't one of the clients")
    edit duty = duties.get_or_insert_by(
      (booking.assistant, booking.client),
      () => new_duty(booking.assistant, client, clocks[client.zone]),
    )

    duty.shifts.append(booking.shifts())
  }

  duties
}

fn new_duty(assistant: Str, client: Client, clock: ClockTable) -> Duty {
  Duty {
    assistant,
    client: client.name,
    clock,
    old_offset: client.old_offset?.quarters else clock.first_offset,
    holidays: Set.of(client.holidays.map(date => Int(date.day_number()))),
  }
}

fn quarter_of(clock_time: ClockTime) -> QuarterOfDay {
  quarters.of_day(clock_time) else panic("a ClockTime is on a quarter hour")
}

// Unless a shift ends later in the day than it starts, it ends the next day.
fn Booking.shifts(self) -> List<WeeklyShift> {
  (start, end) = (quarter_of(@from), quarter_of(@to))
  length = if end > start { end - start } else { end + per_day - start }
  @days.map(day => WeeklyShift { weekday: Int(day) + 1, start, length })
}

fn record_decisions(edit duties: Duties, decisions: [Decision]) {
  for index, decision in decisions {
    edit duty = duties.get((decision.assistant, decision.client))
      else refuse("decisions", index, "{decision.assistant} has no booking with {decision.client}")
    day = decision.date.day_number()
    if duty.decisions.has(day) {
      refuse("decisions", index, "{decision.date} is already decided")
    }

    duty.decisions[day] = decision.choice
  }
}
