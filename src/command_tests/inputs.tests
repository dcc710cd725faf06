// The two input files as records, so that a test can say just what's in them. Dates and times are
// text, as a user types them, so they can be wrong too.
import json { Json }

pub data Plan {
  first_week: Text,
  weeks: Int = 1,
  assistants: List<Text> = ["Maria", "Paolo", "Ana"],
  clients: List<Client> = [acme, brill, coral],
  bookings: List<Booking>,
  decisions: List<Decision> = [],
  handovers: List<Handover> = [],
  leave: List<Leave> = [],
}

pub Plan is Json

pub data Client {
  name: Text,
  zone: Text,
  holidays: List<Text> = [],
  old_offset: Text? = none,
  max_overlap: Text? = none,
}

pub data Booking { assistant: Text, client: Text, days: List<Text>, from: Text, to: Text }
pub data Decision { assistant: Text, client: Text, date: Text, choice: Text }

pub data Handover {
  assistant: Text,
  stand_in: Text,
  client: Text? = none,
  first: Text,
  last: Text,
  from: Text? = none,
  to: Text? = none,
}

pub data Leave { assistant: Text, first: Text, last: Text, from: Text? = none, to: Text? = none }

// `days` has names with spaces between them, as in "tue fri".
pub fn booking(assistant: Str, client: Str, days: Str, from: Str, to: Str) -> Booking {
  Booking { assistant, client, days: days.words().map(day => "{day}"), from, to }
}

pub fn decision(assistant: Str, client: Str, date: Str, choice: Str) -> Decision {
  Decision { assistant, client, date, choice }
}

pub type Clocks = Map<Text, Zone>
pub data Zone { offset: Text, covers: Covers, changes: List<Change> = [] }
pub data Covers { from: Text, until: Text }

// A `confirmed` of none is left out, and one of some(none) is written as null.
pub data Change { at: Text, offset: Text, confirmed: Bool?? = none }

pub Zone is Json
Change is Json

expect json.encode(Change { at: "", offset: "", confirmed: some(none) }).ends_with(":null}")

// The example's clients, but without Brill's holidays.
pub const acme = Client { name: "Acme", zone: "New York" }
pub const brill = Client { name: "Brill", zone: "London" }
pub const coral = Client { name: "Coral", zone: "Sydney" }

// Maria's bookings in the example. They clash for an hour on Tuesdays while New York is on summer
// time and London isn't.
pub const maria_for_brill = booking("Maria", "Brill", "tue fri", "09:00", "14:00")
pub const maria_for_acme = booking("Maria", "Acme", "tue", "09:00", "13:00")

pub const example_plan_json: Str = embed "../../example/plan.json"
pub const example_clocks_json: Str = embed "../../example/clocks.json"
pub const example_plan = json.decode_strict<Plan>(example_plan_json)
pub const example_clocks = json.decode_strict<Clocks>(example_clocks_json)

// The example without Paolo's booking, so that nothing is left to decide.
pub const maria_alone = Plan { ..example_plan, bookings: [maria_for_brill, maria_for_acme] }

pub fn example_clocks_and(name: Str, zone: Zone) -> Clocks {
  var clocks = example_clocks
  clocks[name] = zone
  clocks
}
