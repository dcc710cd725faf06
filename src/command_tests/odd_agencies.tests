// Draws small agencies whose input is valid but odd, and writes their files. Clocks change every
// few days and by up to two days, and any date may be at an end of the calendar.
import json
import random { Rng }
import time
import ./model { Agency, Booking, Client, Dates, Handover, Leave, Pair, Zone, clock_text, date_of }

const first_date = time.Date { year: 0, month: 1, day: 1 }.day_number()
const last_date = time.Date { year: 9999, month: 12, day: 31 }.day_number()
const first_monday = time.Date { year: 2, month: 1, day: 7 }.day_number()
const last_monday = time.Date { year: 9998, month: 12, day: 21 }.day_number()
const monday_before_1970 = -3
const monday_in_2027 = time.Date { year: 2027, month: 3, day: 8 }.day_number()

const choices: List<Text> = ["drop", "earlier", "later", "first", "second", "both"]
const day_names: List<Text> = ["mon", "tue", "wed", "thu", "fri", "sat", "sun"]

// Two of these names are words of the roster's format.
const assistants: List<Text> = ["END", "Zoë \"Z\" 😀"]
pub const client_names: List<Text> = ["BASE", "A: B and C", "\\n"]

fn pick(edit rng: Rng, options: [Int]) -> Int { options[rng.below(options.size)] }

fn draw_offset(edit rng: Rng, near: Int) -> Int {
  step = pick(edit rng, [-8, -4, -4, -1, 0, 2, 4, 4, -96, 96, rng.below(381) - 190])
  (near + step).clamp(-95, 95)
}

fn draw_zone(edit rng: Rng, agency: Agency) -> Zone {
  var offset = pick(edit rng, [-95, 95, 32, rng.below(191) - 95, rng.below(191) - 95])
  var instants = List<Int>()
  if rng.below(4) == 0 { instants.push(first_date * 96) }

  // Often a change is at the very start of the roster, or of one of its weeks.
  var at =
    agency.start() + pick(edit rng, [0, rng.below(9) - 4, 668 + rng.below(9), -rng.below(300)])
  for _ in 0..rng.below(6) {
    instants.push(at)
    at += pick(edit rng, [192, 672, 192 + rng.below(600)])
  }

  if rng.below(4) == 0 { instants.push(last_date * 96 + 95) }

  from = pick(edit rng, [agency.start(), agency.start() - rng.below(300), first_date * 96])
  until = pick(edit rng, [agency.end(), agency.end() + rng.below(300), last_date * 96 + 95])
  var zone = Zone { offset, from, until, changes: [] }
  for instant in instants {
    offset = draw_offset(edit rng, offset)
    zone.changes.push((instant, offset))
    if zone.first_unconfirmed() is not none { zone.confirmed[instant] = "true" }
  }

  zone
}

// Returns about one in `odds` of the dates that are near the roster or at an end of the calendar.
fn draw_dates(edit rng: Rng, agency: Agency, odds: Int) -> List<Int> {
  near = List.filled_by(7 * agency.weeks + 6, day => agency.first_day + day - 3)
  ([Int(last_date), first_date] + near).filter(_ => rng.below(odds) == 0)
}

fn draw_booking(edit rng: Rng) -> Booking {
  from = pick(edit rng, [0, 95, rng.below(96), rng.below(96)])
  Booking {
    weekdays: List.filled_by(1 + rng.below(7), _ => 1 + rng.below(7)),
    from,
    to: pick(edit rng, [0, from, (from + 1 + rng.below(8)) % 96, rng.below(96)]),
  }
}

// A short daily shift that starts as the clock changes, so that there may be room to move it.
fn draw_booking_at_change(edit rng: Rng, zone: Zone) -> Booking? {
  (at, offset) = try rng.choice(zone.changes)
  from = (at + min(offset, zone.offset_at(at - 1))).floor_mod(96)
  Booking { weekdays: [1, 2, 3, 4, 5, 6, 7], from, to: (from + 1 + rng.below(4)) % 96 }
}

pub fn draw_agency(seed: u64) -> Agency {
  var rng = random.new(seed)
  weeks = 1 + rng.below(3)
  latest = last_monday - 7 * (weeks - 1)
  first_day = pick(edit rng, [first_monday, monday_before_1970, monday_in_2027, latest])
  var agency = Agency { first_day, weeks, assistants }

  for name in client_names {
    zone = draw_zone(edit rng, agency)
    old_offset = if rng.below(3) == 0 { some(draw_offset(edit rng, zone.offset)) } else { none }
    client = Client { name, zone, holidays: draw_dates(edit rng, agency, 6), old_offset }
    for assistant in assistants {
      if rng.below(2) == 0 { continue }
      at_change = if rng.below(2) == 0 { draw_booking_at_change(edit rng, zone) } else { none }
      var bookings: List<Booking> = [at_change else draw_booking(edit rng)]
      if rng.below(3) == 0 { bookings.push(draw_booking(edit rng)) }
      dates = draw_dates(edit rng, agency, 1 + rng.below(2))
      decisions = Map.of(dates, day => (day, choices[rng.below(6)]))
      agency.pairs.push(Pair { assistant, client, bookings, decisions })
      agency.clients.push_unique(name)
    }
  }

  agency
}

// Draws an agency whose tables may start late, end early, or miss its weeks altogether.
pub fn draw_agency_with_any_covers(seed: u64) -> Agency {
  var agency = draw_agency(seed), rng = random.new(~seed)
  var edges: List<Int> = [first_date * 96]
  for edge in [agency.start(), agency.end()] { edges.extend([edge - 1, edge, edge + 1]) }
  edges.push(last_date * 96 + 95)

  for name in client_names {
    if rng.below(2) == 0 { continue }
    first = rng.below(edges.size - 1)
    (from, until) = (edges[first], pick(edit rng, edges[first + 1..]))
    for edit pair in agency.pairs {
      if pair.client.name == name { pair.client.zone = Zone { ..pair.client.zone, from, until } }
    }
  }

  agency
}

// Draws an agency whose clocks move by about nothing or three hours, with or without `confirmed`.
pub fn draw_agency_with_unlikely_changes(seed: u64) -> Agency {
  var agency = draw_agency(seed), rng = random.new(~seed)
  for client in clients_of(agency) {
    var zone = Zone { ..client.zone, changes: [], confirmed: Map() }
    for (at, _) in client.zone.changes {
      step = pick(edit rng, [-13, -12, -1, 0, 1, 12, 13, rng.below(49) - 24])
      zone.changes.push((at, (zone.offset_at(at) + step).clamp(-95, 95)))
      if rng.below(4) > 0 {
        zone.confirmed[at] = ["true", "true", "false", "null"][rng.below(4)]
      }
    }

    for edit pair in agency.pairs {
      if pair.client.name == client.name { pair.client.zone = zone }
    }
  }

  agency
}

fn draw_entry_dates(edit rng: Rng, agency: Agency) -> Dates {
  day = agency.first_day - 2 + rng.below(7 * agency.weeks + 4)
  Booking { from, to, .. } = draw_booking(edit rng)
  Dates {
    first: pick(edit rng, [day, day - rng.below(8), first_date]),
    last: pick(edit rng, [day, day + rng.below(8), last_date]),
    times: if rng.below(3) == 0 { none } else { some((from, to)) },
  }
}

fn draw_handover(edit rng: Rng, agency: Agency) -> Handover {
  assistant = assistants[rng.below(assistants.size)]
  others = agency.assistants.filter(name => name != assistant)
  clients = agency.pairs.filter(pair => pair.assistant == assistant).map(pair => pair.client.name)
  Handover {
    assistant,
    stand_in: others[rng.below(others.size)],
    client: if rng.below(2) == 0 { rng.choice(clients) } else { none },
    dates: draw_entry_dates(edit rng, agency),
  }
}

// Draws an agency with handovers, swaps and leave. Two of its assistants have no bookings, and the
// names are listed in any order.
pub fn draw_agency_with_stand_ins(seed: u64) -> Agency {
  var agency = draw_agency(seed), rng = random.new(~seed)
  agency.assistants.extend(["Spare", "none"])
  rng.shuffle(edit agency.assistants)
  rng.shuffle(edit agency.clients)

  for _ in 0..rng.below(5) {
    handover = draw_handover(edit rng, agency)
    agency.handovers.push(handover)
    if rng.below(3) == 0 {
      (assistant, stand_in) = (handover.stand_in, handover.assistant)
      agency.handovers.push(Handover { ..handover, assistant, stand_in, client: none })
    }
  }

  for _ in 0..rng.below(4) {
    assistant = agency.assistants[rng.below(agency.assistants.size)]
    agency.leave.push(Leave { assistant, dates: draw_entry_dates(edit rng, agency) })
  }

  agency
}

// Draws an agency whose clients may agree to clashes. Most have no leave and no clock changes, so
// that their clashes alone decide the exit code.
pub fn draw_agency_with_max_overlaps(seed: u64) -> Agency {
  var agency = draw_agency_with_stand_ins(seed), rng = random.new(seed +% 1)
  for name in agency.clients {
    if rng.below(8) == 0 { continue }
    agency.max_overlaps[name] = pick(edit rng, [95, 95, 95, rng.below(96), rng.below(9)])
  }

  if rng.below(4) > 0 {
    agency.leave.clear()
    for edit pair in agency.pairs { pair.client.zone.changes.clear() }
  }

  agency
}

// Returns the `from` and `to` of up to two hours, which start at Manila's midnight or near it.
fn draw_times_near_midnight(edit rng: Rng) -> (Int, Int) {
  from = (rng.below(8) - 5).floor_mod(96)
  (from, (from + 1 + rng.below(8)) % 96)
}

// Draws an agency whose clashes are about as long as its clients allow, and all near midnight, so
// that many touch or just miss the roster's edges. Handovers take parts of them.
pub fn draw_agency_with_short_clashes(seed: u64) -> Agency {
  var rng = random.new(seed)
  var agency = Agency { first_day: monday_in_2027, weeks: 1, assistants, clients: client_names }
  zone = Zone { offset: 32, from: agency.start(), until: agency.end(), changes: [] }
  for name in client_names {
    agency.max_overlaps[name] = pick(edit rng, [8, 4, rng.below(8)])
    client = Client { name, zone, holidays: [], old_offset: 30 + rng.below(5) }
    (from, to) = draw_times_near_midnight(edit rng)
    bookings: List<Booking> = [Booking { weekdays: [1, 2 + rng.below(5), 7], from, to }]
    assistant = assistants[pick(edit rng, [0, 0, 0, 1])]
    agency.pairs.push(Pair { assistant, client, bookings, decisions: Map() })
  }

  for _ in 0..rng.below(4) {
    first = agency.first_day - 1 + rng.below(8)
    times = draw_times_near_midnight(edit rng)
    dates = Dates { first, last: first + rng.below(7), times }
    agency.handovers.push(Handover { ..draw_handover(edit rng, agency), dates })
  }

  agency
}

fn list(items: [Text]) -> Text { "[{items.join(", ")}]" }
fn quoted(items: [Text]) -> Text { list(items.map(item => json.quote(item))) }

fn offset_text(offset: Int) -> Text {
  json.quote("{if offset < 0 { "-" } else { "+" }}{clock_text(offset.abs())}")
}

fn moment_text(at: Int) -> Text {
  json.quote("{date_of(at.floor_div(96))}T{clock_text(at.floor_mod(96))}:00Z")
}

pub fn clients_of(agency: Agency) -> List<Client> {
  by_name = Map.of(agency.pairs, pair => (pair.client.name, pair.client))
  agency.clients.map(name => by_name[name])
}

// Each client has a zone of the same name.
pub fn clocks_file(agency: Agency) -> Text {
  zones = clients_of(agency).map(client => {
    zone = client.zone
    covers = "\{\"from\": {moment_text(zone.from)}, \"until\": {moment_text(zone.until)}}"
    changes = zone.changes.map(((at, offset)) => {
      confirmed = zone.confirmed.get(at).map(value => ", \"confirmed\": {value}") else ""
      "\{\"at\": {moment_text(at)}, \"offset\": {offset_text(offset)}{confirmed}}"
    })

    "{json.quote(client.name)}: "
      + "\{\"offset\": {offset_text(zone.offset)}, \"covers\": {covers}, \"changes\": {list(changes)}}"
  })

  "\{{zones.join(", ")}}"
}

fn dates_fields(dates: Dates) -> Text {
  days = "\"first\": \"{date_of(dates.first)}\", \"last\": \"{date_of(dates.last)}\""
  (from, to) = dates.times else return days
  "{days}, \"from\": \"{clock_text(from)}\", \"to\": \"{clock_text(to)}\""
}

fn handover_text(handover: Handover) -> Text {
  client = handover.client.map(name => "\"client\": {json.quote(name)}, ") else ""
  "\{\"assistant\": {json.quote(handover.assistant)}, "
    + "\"stand_in\": {json.quote(handover.stand_in)}, {client}{dates_fields(handover.dates)}}"
}

fn leave_text(leave: Leave) -> Text {
  "\{\"assistant\": {json.quote(leave.assistant)}, {dates_fields(leave.dates)}}"
}

pub fn plan_file(agency: Agency) -> Text {
  clients = clients_of(agency).map(client => {
    name = json.quote(client.name)
    holidays = quoted(client.holidays.map(day => "{date_of(day)}"))
    fixed = client.old_offset.map(offset => ", \"old_offset\": {offset_text(offset)}") else ""
    length = agency.max_overlaps.get(client.name)
    overlap = length.map(count => ", \"max_overlap\": \"{clock_text(count)}\"") else ""
    "\{\"name\": {name}, \"zone\": {name}, \"holidays\": {holidays}{fixed}{overlap}}"
  })

  var bookings = List<Text>(), decisions = List<Text>()
  for pair in agency.pairs {
    who = "\"assistant\": {json.quote(pair.assistant)}, \"client\": {json.quote(pair.client.name)}"
    for booking in pair.bookings {
      days = quoted(booking.weekdays.map(weekday => day_names[weekday - 1]))
      (from, to) = (clock_text(booking.from), clock_text(booking.to))
      bookings.push("\{{who}, \"days\": {days}, \"from\": \"{from}\", \"to\": \"{to}\"}")
    }

    for day, choice in pair.decisions {
      decisions.push("\{{who}, \"date\": \"{date_of(day)}\", \"choice\": \"{choice}\"}")
    }
  }

  """
    \{
      "first_week": "{date_of(agency.first_day)}",
      "weeks": {agency.weeks},
      "assistants": {quoted(agency.assistants)},
      "clients": {list(clients)},
      "bookings": {list(bookings)},
      "decisions": {list(decisions)},
      "handovers": {list(agency.handovers.map(handover_text))},
      "leave": {list(agency.leave.map(leave_text))}
    }
    """
}
