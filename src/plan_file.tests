import random { Rng }
import unicode
import ./examples { all_2027, date, march }
import ./report { report }
import ./review { Review }
import ./writers { write_new, write_old }

const sample = """
  \{
    "first_week": "2027-03-01",
    "weeks": 2,
    "assistants": ["Maria", "José"],
    "clients": [
      \{"name": "Acme", "zone": "East", "holidays": ["2027-03-05"]},
      \{"name": "Brill", "zone": "East", "old_offset": "-04:00"}
    ],
    "bookings": [
      \{"assistant": "Maria", "client": "Acme", "days": ["mon", "sun"], "from": "22:00", "to": "06:15"},
      \{"assistant": "José", "client": "Brill", "days": ["tue"], "from": "09:00", "to": "09:00"},
      \{"assistant": "Maria", "client": "Acme", "days": ["wed"], "from": "23:45", "to": "00:00"}
    ],
    "decisions": [
      \{"assistant": "Maria", "client": "Acme", "date": "2027-03-14", "choice": "drop"},
      \{"assistant": "Maria", "client": "Acme", "date": "2027-11-07", "choice": "both"}
    ]
  }
  """

fn read(text: Str) -> Plan {
  read_plan(text, Map.of_pairs([("East", ClockTable.new(-20, all_2027))]))
}

test "bookings are gathered into a duty for each assistant and client" {
  maria = Duty {
    assistant: "Maria",
    client: "Acme",
    clock: ClockTable.new(-20, all_2027),
    old_offset: -20,
    shifts: [
      WeeklyShift { weekday: 1, start: 88, length: 33 },
      WeeklyShift { weekday: 7, start: 88, length: 33 },
      WeeklyShift { weekday: 3, start: 95, length: 1 },
    ],
    holidays: Set.of([Int(date(3, 5).day_number())]),
    decisions: Map.of_pairs([(date(3, 14).day_number(), :drop), (date(11, 7).day_number(), :both)]),
  }

  jose = Duty {
    assistant: "José",
    client: "Brill",
    clock: ClockTable.new(-20, all_2027),
    old_offset: -16,
    shifts: [WeeklyShift { weekday: 2, start: 36, length: 96 }],
  }

  ranks = Ranks {
    assistants: Map.of_pairs([("Maria", 0), ("José", 1)]),
    clients: Map.of_pairs([("Acme", 0), ("Brill", 1)]),
  }

  expect read(sample) == Plan { period: Period.new(date(3, 1), 2), duties: [maria, jose], ranks }
}

test "a mistake in a plan is refused, with where it is" {
  (right, wrong, message) = each(
    ("2027-03-01", "2027-03-02", "first_week must be a Monday"),
    (`"José"]`, `"José", "maria "]`, "assistants[2]: maria  is already listed"),
    (`"José"]`, `"José", "Jose\u0301"]`, "assistants[2]: Jose\u{301} is already listed"),
    ("\"weeks\": 2", "\"weeks\": 0", "weeks must be at least 1"),
    ("2027-03-01", "0000-01-03", "the weeks must be within the years 2 to 9998"),
    (`"name": "Brill"`, `"name": "ACME"`, "clients[1]: ACME is already listed"),
    (`"East", "old`, `"West", "old`, `clients[1]: there's no clock table for "West"`),
    (`: "José"`, `: "Jose"`, "bookings[1]: Jose isn't one of the assistants"),
    (`"client": "Brill"`, `"client": "Bril"`, "bookings[1]: Bril isn't one of the clients"),
    (`"Acme", "date"`, `"Brill", "date"`, "decisions[0]: Maria has no booking with Brill"),
    ("2027-11-07", "2027-03-14", "decisions[1]: 2027-03-14 is already decided"),
    ("06:15", "06:10", `"bookings[0].to": must be on a quarter hour`),
    (`["tue"]`, "[]", `"bookings[1].days": must name at least one day`),
    (`["Maria"`, `["Ma\tria"`, `"assistants[0]": must not be blank or have control characters`),
    (`["Maria"`, `[" "`, `"assistants[0]": must not be blank or have control characters`),
  )

  expect read(sample.replace(right, wrong)) fails BadInput { message }
}

// Adds a client who has no booking.
fn with_max_overlap(value: Str) -> Text {
  coral = `{"name": "Coral", "zone": "East", "max_overlap": ` + value + "}, "
  sample.replace(`"clients": [`, `"clients": [` + coral)
}

test "max_overlap is read in quarter hours, and is 00:00 if it's left out" {
  (value, length) = each((`"00:00"`, 0), (`"01:15:00"`, 5), (`"23:45"`, 95), ("null", 0))
  plan = read(with_max_overlap(value))
  expect (plan.max_overlap("Coral"), plan.max_overlap("Acme")) == (length, 0)
}

test "a wrong max_overlap is refused by name, even for a client with no booking" {
  value =
    each(`"00:20"`, `"01:00:01"`, `"24:00"`, `"-00:15"`, `"1:00"`, `""`, "0", "900000", "true")
  _ = read(with_max_overlap(value)) catch BadInput { message } {
    expect message.contains("clients[0].max_overlap")
    return
  }

  panic("{value} was accepted")
}

test "however a max_overlap is spelled, it's read as a length, or refused as one" {
  hours = each("", "0", "1", "00", "01", "23", "24", "99", "100", "-01", "+01", " 01")
  rest = each("", ":", ":0", ":00", ":45", ":60", ".30", "h", ":00 ", ":45:00")
  given = json.quote(hours + rest)
  if hours is "00" | "01" | "23" and rest is ":00" | ":45" | ":45:00" {
    expect quarters.hours_text(read(with_max_overlap(given)).max_overlap("Coral"))
      == hours + rest[..3]
  } else {
    expect read(with_max_overlap(given)) fails BadInput {
      message: `"clients[0].max_overlap": must be a length from 00:00 to 23:45, such as 01:00`,
    }
  }
}

fn with_list(name: Str, entries: [Str]) -> Text {
  sample.replace(`"decisions"`, "\"{name}\": [{entries.join(", ")}], \"decisions\"")
}

test "leave is for whole days, or ends the next day unless `to` is later than `from`" {
  (times, window) = each(
    ("", march(2, 4)),
    (`, "from": null, "to": null`, march(2, 4)),
    (`, "from": "21:00", "to": "22:00"`, march(2, 4, start_hour: 21, hours: 1)),
    (`, "from": "21:00", "to": "04:00"`, march(2, 4, start_hour: 21, hours: 7)),
    (`, "from": "21:00", "to": "21:00"`, march(2, 4, start_hour: 21, hours: 24)),
  )

  entry = `{"assistant": "José", "first": "2027-03-02", "last": "2027-03-04"` + times + "}"
  expect read(with_list("leave", [entry])).leave == [Leave { assistant: "José", window }]
}

test "a mistake in leave is refused, even outside the roster's weeks" {
  entry = `{"assistant": "Maria", "first": "2030-06-01", "last": "2030-06-02", `
    + `"from": "21:00", "to": "22:00"}`
  (right, wrong, message) = each(
    ("Maria", "maria", "leave[1]: maria isn't one of the assistants"),
    ("06-02", "05-31", "leave[1]: last is before first"),
    (`, "from": "21:00"`, "", "leave[1]: from and to must be given together"),
    (`, "to": "22:00"`, "", "leave[1]: from and to must be given together"),
    ("21:00", "21:10", `"leave[1].from": must be on a quarter hour`),
    ("22:00", "22:00:01", `"leave[1].to": must be on a quarter hour`),
  )

  expect read(with_list("leave", [entry, entry.replace(right, wrong)])) fails BadInput { message }
}

const sample_handover = `{"assistant": "Maria", "stand_in": "José", "client": "Acme", `
  + `"first": "2027-03-20", "last": "2027-03-21", "from": "21:00", "to": "22:00"}`

test "a handover is read with its client and its hours" {
  window = march(20, 21, start_hour: 21, hours: 1)
  expect read(with_list("handovers", [sample_handover])).handovers
    == [Handover { assistant: "Maria", stand_in: "José", client: "Acme", window }]
}

test "a handover for all clients needs no booking" {
  entry = `{"assistant": "Ana", "stand_in": "José", "first": "2027-03-02", "last": "2027-03-02"}`
  expect read(with_list("handovers", [entry]).replace(`"José"]`, `"José", "Ana"]`)).handovers
    == [Handover { assistant: "Ana", stand_in: "José", client: none, window: march(2, 2) }]
}

test "a mistake in a handover is refused, even outside the roster's weeks" {
  (right, wrong, message) = each(
    ("Maria", "maria", "handovers[1]: maria isn't one of the assistants"),
    ("José", "Jose", "handovers[1]: Jose isn't one of the assistants"),
    ("Acme", "Acne", "handovers[1]: Acne isn't one of the clients"),
    ("José", "Maria", "handovers[1]: Maria can't be their own stand-in"),
    ("Acme", "Brill", "handovers[1]: Maria has no booking with Brill"),
    ("03-21", "03-19", "handovers[1]: last is before first"),
    (`, "from": "21:00"`, "", "handovers[1]: from and to must be given together"),
    (`, "to": "22:00"`, "", "handovers[1]: from and to must be given together"),
    ("21:00", "21:10", `"handovers[1].from": must be on a quarter hour`),
    ("22:00", "22:05", `"handovers[1].to": must be on a quarter hour`),
  )

  text = with_list("handovers", [sample_handover, sample_handover.replace(right, wrong)])
  expect read(text) fails BadInput { message }
}

test "an empty list of handovers or leave is as good as none" {
  expect read(with_list(each("handovers", "leave"), [])) == read(sample)
}

test "a short zone is named once, with what it covers and what the roster needs" {
  (from, until, covered) = each(
    (
      "2027-02-28T11:15:00-05:00",
      "2028-01-01T00:00:00-05:00",
      "2027-03-01T00:15:00+08:00 until 2028-01-01T13:00:00+08:00",
    ),
    (
      "2028-01-01T00:00:00Z",
      "9999-12-31T23:45:00-05:00",
      "2028-01-01T08:00:00+08:00 until +010000-01-01T12:45:00+08:00",
    ),
    (
      "0000-01-01T00:00:00+11:00",
      "1970-01-01T00:00:00+11:00",
      "-000001-12-31T21:00:00+08:00 until 1969-12-31T21:00:00+08:00",
    ),
  )

  covers = `{"from": "` + from + `", "until": "` + until + `"}`
  clocks = clock_file.read_clocks(`{"East": {"offset": "-05:00", "covers": ` + covers + "}}")
  message = "the roster needs clock tables that cover 2027-03-01T00:00:00+08:00 until "
    + "2027-03-15T00:00:00+08:00, but \"East\" covers {covered}"
  expect read_plan(sample, clocks) fails BadInput { message }
}

fn with_assistants(more: [Text]) -> Text {
  sample.replace(`"José"]`, "\"José\", {more.map(name => json.quote(name)).join(", ")}]")
}

// Draws one of the characters that have a Unicode property, and that a name may hold.
fn draw_char(edit rng: Rng, property: Str) -> Char {
  ranges = unicode.property_ranges(property) else panic("a property")
  loop {
    at = 2 * rng.below(ranges.size / 2)
    code = ranges[at] + rng.below(ranges[at + 1] - ranges[at] + 1)
    char = Char.of(u32(code)) else panic("a character")
    if not char.is_unsafe_to_print() { return char }
  }
}

// Writes a name in another way that a person would read as the same name.
fn respell(edit rng: Rng, name: Str) -> Text {
  padded = " ".repeat(rng.below(2)) + name + " ".repeat(rng.below(2))
  encoded = if rng.below(2) == 0 { unicode.nfd(padded) } else { padded }
  var text = ""
  for char in encoded.chars {
    if char == ' ' {
      for _ in 0..=rng.below(2) { text.push_char(draw_char(edit rng, "White_Space")) }
    } else {
      text.push_char(if rng.below(4) == 0 { unicode.upper_char(char) } else { char })
    }

    if rng.below(4) == 0 {
      text.push_char(draw_char(edit rng, "Default_Ignorable_Code_Point"))
    }
  }

  text
}

const people: List<Text> = [
  "Ana Dela Cruz", "Ana De la Cruz", "Niño", "Nino", "Việt", "민수", "민서",
]

test "however they're written, two names are refused just when they read the same" (seed: u64) {
  var rng = random.new(seed)
  for one in people {
    for other in people {
      text = with_assistants([respell(edit rng, one), respell(edit rng, other)])
      if one == other { expect read(text) fails BadInput { .. } } else { _ = read(text) }
    }
  }
}

test "however it's written, a blank name is refused" (seed: u64) {
  var rng = random.new(seed)
  expect read(with_assistants([respell(edit rng, " ")])) fails BadInput { .. }
}

test "an unknown or repeated field is refused, so that no holiday or decision is passed over" {
  (right, wrong) = each(
    ("holidays", "holiday"),
    ("decisions", "decision"),
    (`"weeks": 2`, `"weeks": 2, "weeks": 3`),
  )

  expect read(sample.replace(right, wrong)) fails BadInput { .. }
}

test "a damaged plan is refused, or gets both rosters and a report" (position: u16, new_byte: u8) {
  var source = copy sample.bytes
  source[Int(position) % source.size] = new_byte
  plan = read(source.utf8_lossy()) catch BadInput(_) { return }
  roster = write_new(plan)
  review =
    Review.of(plan, roster.written.entries, write_old(plan).entries, roster.moved, roster.received)
  expect report(review).starts_with("Roster of ")
}
