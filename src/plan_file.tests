import random { Rng }
import unicode
import ./examples { all_2027, march }
import ./report { report }
import ./review { Review }
import ./writers { write_new, write_old }

const sample = """
  \{
    "first_week": "2027-03-01",
    "weeks": 2,
    "assistants": ["Maria", "José"],
    "clients": [
      \{"name": "Acme", "zone": "East", "holidays": ["2027-03-05"]},
      \{"name": "Brill", "zone": "East", "old_offset": "-04:00"}
    ],
    "bookings": [
      \{"assistant": "Maria", "client": "Acme", "days": ["mon", "sun"], "from": "22:00", "to": "06:15"},
      \{"assistant": "José", "client": "Brill", "days": ["tue"], "from": "09:00", "to": "09:00"},
      \{"assistant": "Maria", "client": "Acme", "days": ["wed"], "from": "23:45", "to": "00:00"}
    ],
    "decisions": [
      \{"assistant": "Maria", "client": "Acme", "date": "2027-03-14", "choice": "drop"},
      \{"assistant": "Maria", "client": "Acme", "date": "2027-11-07", "choice": "both"}
    ]
  }
  """

fn read(text: Str) -> Plan {
  read_plan(text, Map.of_pairs([("East", ClockTable.new(-20, all_2027))]))
}

test "a mistake in a plan is refused, with where it is" {
  (right, wrong, message) = each(
    ("2027-03-01", "2027-03-02", "first_week must be a Monday"),
    (`"José"]`, `"José", "maria "]`, "assistants[2]: maria  is already listed"),
    (`"José"]`, `"José", "Jose\u0301"]`, "assistants[2]: Jose\u{301} is already listed"),
    ("\"weeks\": 2", "\"weeks\": 0", "weeks must be at least 1"),
    ("2027-03-01", "0000-01-03", "the weeks must be within the years 2 to 9998"),
    (`"name": "Brill"`, `"name": "ACME"`, "clients[1]: ACME is already listed"),
    (`"East", "old`, `"West", "old`, `clients[1]: there's no clock table for "West"`),
    (`: "José"`, `: "Jose"`, "bookings[1]: Jose isn't one of the assistants"),
    (`"client": "Brill"`, `"client": "Bril"`, "bookings[1]: Bril isn't one of the clients"),
    (`"Acme", "date"`, `"Brill", "date"`, "decisions[0]: Maria has no booking with Brill"),
    ("2027-11-07", "2027-03-14", "decisions[1]: 2027-03-14 is already decided"),
    ("06:15", "06:10", `"bookings[0].to": must be on a quarter hour`),
    (`["tue"]`, "[]", `"bookings[1].days": must name at least one day`),
    (`["Maria"`, `["Ma\tria"`, `"assistants[0]": must not be blank or have control characters`),
    (`["Maria"`, `[" "`, `"assistants[0]": must not be blank or have control characters`),
  )

  expect read(sample.replace(right, wrong)) fails BadInput { message }
}

fn with_list(name: Str, entries: [Str]) -> Text {
  sample.replace(`"decisions"`, "\"{name}\": [{entries.join(", ")}], \"decisions\"")
}

test "leave is for whole days, or ends the next day unless `to` is later than `from`" {
  (times, window) = each(
    ("", march(2, 4)),
    (`, "from": null, "to": null`, march(2, 4)),
    (`, "from": "21:00", "to": "22:00"`, march(2, 4, start_hour: 21, hours: 1)),
    (`, "from": "21:00", "to": "04:00"`, march(2, 4, start_hour: 21, hours: 7)),
    (`, "from": "21:00", "to": "21:00"`, march(2, 4, start_hour: 21, hours: 24)),
  )

  entry = `{"assistant": "José", "first": "2027-03-02", "last": "2027-03-04"` + times + "}"
  expect read(with_list("leave", [entry])).leave == [Leave { assistant: "José", window }]
}

test "a mistake in leave is refused, even outside the roster's weeks" {
  entry = `{"assistant": "Maria", "first": "2030-06-01", "last": "2030-06-02", `
    + `"from": "21:00", "to": "22:00"}`
  (right, wrong, message) = each(
    ("Maria", "maria", "leave[1]: maria isn't one of the assistants"),
    ("06-02", "05-31", "leave[1]: last is before first"),
    (`, "from": "21:00"`, "", "leave[1]: from and to must be given together"),
    (`, "to": "22:00"`, "", "leave[1]: from and to must be given together"),
    ("21:00", "21:10", `"leave[1].from": must be on a quarter hour`),
    ("22:00", "22:00:01", `"leave[1].to": must be on a quarter hour`),
  )

  expect read(with_list("leave", [entry, entry.replace(right, wrong)])) fails BadInput { message }
}

const sample_handover = `{"assistant": "Maria", "stand_in": "José", "client": "Acme", `
  + `"first": "2027-03-20", "last": "2027-03-21", "from": "21:00", "to": "22:00"}`

test "a handover is read with its client and its hours" {
  window = march(20, 21, start_hour: 21, hours: 1)
  expect read(with_list("handovers", [sample_handover])).handovers
    == [Handover { assistant: "Maria", stand_in: "José", client: "Acme", window }]
}

test "a handover for all clients needs no booking" {
  entry = `{"assistant": "Ana", "stand_in": "José", "first": "2027-03-02", "last": "2027-03-02"}`
  expect read(with_list("handovers", [entry]).replace(`"José"]`, `"José", "Ana"]`)).handovers
    == [Handover { assistant: "Ana", stand_in: "José", client: none, window: march(2, 2) }]
}

test "a mistake in a handover is refused, even outside the roster's weeks" {
  (right, wrong, message) = each(
    ("Maria", "maria", "handovers[1]: maria isn't one of the assistants"),
    ("José", "Jose", "handovers[1]: Jose isn't one of the assistants"),
    ("Acme", "Acne", "handovers[1]: Acne isn't one of the clients"),
    ("José", "Maria", "handovers[1]: Maria can't be their own stand-in"),
    ("Acme", "Brill", "handovers[1]: Maria has no booking with Brill"),
    ("03-21", "03-19", "handovers[1]: last is before first"),
    (`, "from": "21:00"`, "", "handovers[1]: from and to must be given together"),
    (`, "to": "22:00"`, "", "handovers[1]: from and to must be given together"),
    ("21:00", "21:10", `"handovers[1].from": must be on a quarter hour`),
    ("22:00", "22:05", `"handovers[1].to": must be on a quarter hour`),
  )

  text = with_list("handovers", [sample_handover, sample_handover.replace(right, wrong)])
  expect read(text) fails BadInput { message }
}

test "an empty list of handovers or leave is as good as none" {
  expect read(with_list(each("handovers", "leave"), [])) == read(sample)
}

test "a short zone is named once, with what it covers and what the roster needs" {
  (from, until, covered) = each(
    (
      "2027-02-28T11:15:00-05:00",
      "2028-01-01T00:00:00-05:00",
      "2027-03-01T00:15:00+08:00 until 2028-01-01T13:00:00+08:00",
    ),
    (
      "2028-01-01T00:00:00Z",
      "9999-12-31T23:45:00-05:00",
      "2028-01-01T08:00:00+08:00 until +010000-01-01T12:45:00+08:00",
    ),
    (
      "0000-01-01T00:00:00+11:00",
      "1970-01-01T00:00:00+11:00",
      "-000001-12-31T21:00:00+08:00 until 1969-12-31T21:00:00+08:00",
    ),
  )

  covers = `{"from": "` + from + `", "until": "` + until + `"}`
  clocks = clock_file.read_clocks(`{"East": {"offset": "-05:00", "covers": ` + covers + "}}")
  message = "the roster needs clock tables that cover 2027-03-01T00:00:00+08:00 until "
    + "2027-03-15T00:00:00+08:00, but \"East\" covers {covered}"
  expect read_plan(sample, clocks) fails BadInput { message }
}

fn with_assistants(more: [Text]) -> Text {
  sample.replace(`"José"]`, "\"José\", {more.map(name => json.quote(name)).join(", ")}]")
}

// Draws one of the characters that have a Unicode property, and that a name may hold.
fn draw_char(edit rng: Rng, property: Str) -> Char {
  ranges = unicode.property_ranges(property) else panic("a property")
  loop {
    at = 2 * rng.below(ranges.size / 2)
    code = ranges[at] + rng.below(ranges[at + 1] - ranges[at] + 1)
    char = Char.of(u32(code)) else panic("a character")
    if not char.is_unsafe_to_print() { return char }
  }
}

// Writes a name in another way that a person would read as the same name.
fn respell(edit rng: Rng, name: Str) -> Text {
  padded = " ".repeat(rng.below(2)) + name + " ".repeat(rng.below(2))
  encoded = if rng.below(2) == 0 { unicode.nfd(padded) } else { padded }
  var text = ""
  for char in encoded.chars {
    if char == ' ' {
      for _ in 0..=rng.below(2) { text.push_char(draw_char(edit rng, "White_Space")) }
    } else {
      text.push_char(if rng.below(4) == 0 { unicode.upper_char(char) } else { char })
    }

    if rng.below(4) == 0 {
      text.push_char(draw_char(edit rng, "Default_Ignorable_Code_Point"))
    }
  }

  text
}

const people: List<Text> = [
  "Ana Dela Cruz", "Ana De la Cruz", "Niño", "Nino", "Việt", "민수", "민서",
]

test "however they're written, two names are refused just when they read the same" (seed: u64) {
  var rng = random.new(seed)
  for one in people {
    for other in people {
      text = with_assistants([respell(edit rng, one), respell(edit rng, other)])
      if one == other { expect read(text) fails BadInput { .. } } else { _ = read(text) }
    }
  }
}

test "however it's written, a blank name is refused" (seed: u64) {
  var rng = random.new(seed)
  expect read(with_assistants([respell(edit rng, " ")])) fails BadInput { .. }
}

test "an unknown or repeated field is refused, so that no holiday or decision is passed over" {
  (right, wrong) = each(
    ("holidays", "holiday"),
    ("decisions", "decision"),
    (`"weeks": 2`, `"weeks": 2, "weeks": 3`),
  )

  expect read(sample.replace(right, wrong)) fails BadInput { .. }
}

test "a damaged plan is refused, or gets both rosters and a report" (position: u16, new_byte: u8) {
  var source = copy sample.bytes
  source[Int(position) % source.size] = new_byte
  plan = read(source.utf8_lossy()) catch BadInput(_) { return }
  roster = write_new(plan)
  review =
    Review.of(plan, roster.written.entries, write_old(plan).entries, roster.moved, roster.received)
  expect report(review).starts_with("Roster of ")
}
