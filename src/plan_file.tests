import ./examples { all_2027 }
import ./report { report }
import ./review { Review }
import ./writers { write_new, write_old }

pub const sample = """
  \{
    "first_week": "2027-03-01",
    "weeks": 2,
    "assistants": ["Maria", "José"],
    "clients": [
      \{"name": "Acme", "zone": "East", "holidays": ["2027-03-05"]},
      \{"name": "Brill", "zone": "East", "old_offset": "-04:00"}
    ],
    "bookings": [
      \{"assistant": "Maria", "client": "Acme", "days": ["mon", "sun"], "from": "22:00", "to": "06:15"},
      \{"assistant": "José", "client": "Brill", "days": ["tue"], "from": "09:00", "to": "09:00"},
      \{"assistant": "Maria", "client": "Acme", "days": ["wed"], "from": "23:45", "to": "00:00"}
    ],
    "decisions": [
      \{"assistant": "Maria", "client": "Acme", "date": "2027-03-14", "choice": "drop"},
      \{"assistant": "Maria", "client": "Acme", "date": "2027-11-07", "choice": "both"}
    ]
  }
  """

pub fn read(text: Str) -> Plan {
  read_plan(text, Map.of_pairs([("East", ClockTable.new(-20, all_2027))]))
}

test "a mistake in a plan is refused, with where it is" {
  (right, wrong, message) = each(
    ("2027-03-01", "2027-03-02", "first_week must be a Monday"),
    (`"José"]`, `"José", "maria "]`, "assistants[2]: maria  is already listed"),
    (`"José"]`, `"José", "Jose\u0301"]`, "assistants[2]: Jose\u{301} is already listed"),
    ("\"weeks\": 2", "\"weeks\": 0", "weeks must be at least 1"),
    ("2027-03-01", "0000-01-03", "the weeks must be within the years 2 to 9998"),
    (`"name": "Brill"`, `"name": "ACME"`, "clients[1]: ACME is already listed"),
    (`"East", "old`, `"West", "old`, `clients[1]: there's no clock table for "West"`),
    (`: "José"`, `: "Jose"`, "bookings[1]: Jose isn't one of the assistants"),
    (`"client": "Brill"`, `"client": "Bril"`, "bookings[1]: Bril isn't one of the clients"),
    (`"Acme", "date"`, `"Brill", "date"`, "decisions[0]: Maria has no booking with Brill"),
    ("2027-11-07", "2027-03-14", "decisions[1]: 2027-03-14 is already decided"),
    ("06:15", "06:10", `"bookings[0].to": must be on a quarter hour`),
    (`["tue"]`, "[]", `"bookings[1].days": must name at least one day`),
    (`["Maria"`, `["Ma\tria"`, `"assistants[0]": must not be blank or have control characters`),
    (`["Maria"`, `[" "`, `"assistants[0]": must not be blank or have control characters`),
  )

  expect read(sample.replace(right, wrong)) fails BadInput { message }
}

fn with_list(name: Str, entries: [Str]) -> Text {
  sample.replace(`"decisions"`, "\"{name}\": [{entries.join(", ")}], \"decisions\"")
}

test "an empty list of handovers or leave is as good as none" {
  expect read(with_list(each("handovers", "leave"), [])) == read(sample)
}

test "an unknown or repeated field is refused, so that no holiday or decision is passed over" {
  (right, wrong) = each(
    ("holidays", "holiday"),
    ("decisions", "decision"),
    (`"weeks": 2`, `"weeks": 2, "weeks": 3`),
  )

  expect read(sample.replace(right, wrong)) fails BadInput { .. }
}

test "a damaged plan is refused, or gets both rosters and a report" (position: u16, new_byte: u8) {
  var source = copy sample.bytes
  source[Int(position) % source.size] = new_byte
  plan = read(source.utf8_lossy()) catch BadInput(_) { return }
  review = Review.of(plan, write_new(plan), write_old(plan))
  expect report(review).starts_with("Roster of ")
}
