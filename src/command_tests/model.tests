// A slow, plain version of the whole command, written from README.md and NOTES.md. It must share no
// code with the real one. Times count quarter hours since 1970 began, and dates count days.
import time

// `from` and `until` are what the table covers. Each change is an instant and an offset.
// `confirmed` has the JSON of that field for the changes that give it, by their instants.
pub data Zone {
  offset: Int,
  from: Int,
  until: Int,
  changes: List<(Int, Int)>,
  confirmed: Map<Int, Text> = Map(),
}

pub data Client { name: Text, zone: Zone, holidays: List<Int>, old_offset: Int? }
pub data Booking { weekdays: List<Int>, from: Int, to: Int }

pub data Pair {
  assistant: Text,
  client: Client,
  bookings: List<Booking>,
  decisions: Map<Int, Text>,
}

// `times` has `from` and `to`.
pub data Dates { first: Int, last: Int, times: (Int, Int)? }
pub data Handover { assistant: Text, stand_in: Text, client: Text?, dates: Dates }
pub data Leave { assistant: Text, dates: Dates }

// `assistants` and `clients` have the names in the order that the plan lists them.
pub data Agency {
  first_day: Int,
  weeks: Int,
  assistants: List<Text>,
  clients: List<Text> = [],
  pairs: List<Pair> = [],
  handovers: List<Handover> = [],
  leave: List<Leave> = [],
  max_overlaps: Map<Text, Int> = Map(),
}

pub data Outcome { exit_code: Int, report: Text, roster: Text? }

pub fn date_of(day: Int) -> time.Date { time.Date.from_day_number(day) }
pub fn clock_text(count: Int) -> Text { "{(count / 4).zero_pad(2)}:{(count % 4 * 15).zero_pad(2)}" }

pub fn Agency.start(self) -> Int { @first_day * 96 - 32 }
pub fn Agency.end(self) -> Int { @start() + @weeks * 672 }
fn Agency.has(self, instant: Int) -> Bool { 0 <= instant - @start() < @weeks * 672 }

pub fn Zone.offset_at(self, instant: Int) -> Int {
  @changes.last_where(((at, _)) => at <= instant)?.1 else @offset
}

// Returns the position of the first change that needs to be confirmed, and isn't.
pub fn Zone.first_unconfirmed(self) -> Int? {
  @changes.find_where(((at, offset)) => {
    minutes = 15 * (offset - @offset_at(at - 1))
    (minutes == 0 or minutes > 180 or minutes < -180) and @confirmed.get(at) != "true"
  })
}

fn booked_times(agency: Agency, pair: Pair) -> List<Int> {
  var times = Set<Int>()
  for day in agency.first_day - 4..agency.first_day + 7 * agency.weeks + 4 {
    if pair.client.holidays.has(day) { continue }
    for booking in pair.bookings {
      if not booking.weekdays.has(date_of(day).weekday()) { continue }
      end = if booking.to > booking.from { booking.to } else { booking.to + 96 }
      for quarter in booking.from..end { _ = times.add(day * 96 + quarter) }
    }
  }

  times.keys().sorted()
}

// The instants at which a local time could be worked, each with the choices that pick it.
fn options(zone: Zone, local: Int) -> List<(Int, Text)> {
  offsets = Set.of(zone.changes.map(((_, offset)) => offset) + [zone.offset])
  shown = offsets.map(offset => local - offset).filter(at => at + zone.offset_at(at) == local)
  match shown.sorted() {
    [only] => [(only, "always")]
    [first, second] => [(first, "first both undecided"), (second, "second both")]
    else => {
      (jump, after) = zone.changes.last_where(((at, _)) => at + zone.offset_at(at - 1) <= local)
        else panic("a jump")
      [(local - after, "earlier"), (local - zone.offset_at(jump - 1), "later")]
    }
  }
}

// A flagged local time, with the words that end its line in the report.
data Flagged { local: Int, is_decided: Bool, ending: Text }

// The instants that a pair works in each roster. One that's in `by_new` twice is a collision.
// `received` has those that someone else was booked for.
data Worked {
  pair: Pair,
  by_new: List<Int>,
  by_old: List<Int>,
  flagged: List<Flagged>,
  received: List<Int> = [],
}

fn work_out(agency: Agency, pair: Pair) -> Worked {
  var worked = Worked { pair, by_new: [], by_old: [], flagged: [] }
  for local in booked_times(agency, pair) {
    worked.by_old.push(local - (pair.client.old_offset else pair.client.zone.offset))

    open = options(pair.client.zone, local)
    (anomaly, prompt) = if open[0].1 == "earlier" {
      ("skipped", "drop, earlier or later")
    } else {
      ("repeated", "first, second or both")
    }

    given = pair.decisions.get(local.floor_div(96)) else "undecided"
    is_decided = prompt.contains(given)
    choice = if is_decided { given } else { "undecided" }
    for (instant, picked_by) in open {
      if picked_by == "always" or picked_by.contains(choice) { worked.by_new.push(instant) }
    }

    if open.size == 2 and open.any(((instant, _)) => agency.has(instant)) {
      outcome = if is_decided { "Chose {choice}" } else { "Choose {prompt}" }
      worked.flagged.push(Flagged { local, is_decided, ending: "is {anomaly}. {outcome}." })
    }
  }

  worked.by_new = worked.by_new.filter(at => agency.has(at)).sorted()
  worked.by_old = worked.by_old.filter(at => agency.has(at))
  worked
}

// Only the instant's own date in Manila, or the one before, can have started a time that has it.
fn Dates.has(self, instant: Int) -> Bool {
  (day, quarter) = ((instant + 32).floor_div(96), (instant + 32).floor_mod(96))
  (has_today, has_yesterday) = (@first <= day <= @last, @first <= day - 1 <= @last)
  (from, to) = @times else return has_today
  if to > from { return has_today and from <= quarter < to }
  (has_today and quarter >= from) or (has_yesterday and quarter < to)
}

// Returns the position of the handover that gets this quarter hour of a pair's.
fn Agency.taker(self, pair: Pair, instant: Int) -> Int? {
  @handovers.find_where(handover => {
    handover.assistant == pair.assistant
      and (handover.client else pair.client.name) == pair.client.name
      and handover.dates.has(instant)
  })
}

fn Agency.worker(self, pair: Pair, instant: Int) -> Text {
  @taker(pair, instant).map(at => @handovers[at].stand_in) else pair.assistant
}

// Returns the instants at which this assistant works for this client in the end, whoever was
// booked.
fn final_instants(agency: Agency, booked: [Worked], assistant: Str, client: Str) -> List<Int> {
  booked
    .filter(worked => worked.pair.client.name == client)
    .flat_map(worked => worked.by_new.filter(at => agency.worker(worked.pair, at) == assistant))
    .sorted()
}

fn after_handovers(agency: Agency, booked: [Worked]) -> List<Worked> {
  var all = booked.map(worked => Worked {
    ..worked,
    by_new: final_instants(agency, booked, worked.pair.assistant, worked.pair.client.name),
  })

  for assistant in agency.assistants {
    for client in agency.clients {
      of_client = agency.pairs.filter(pair => pair.client.name == client)
      by_new = final_instants(agency, booked, assistant, client)
      if by_new.is_empty() or of_client.any(pair => pair.assistant == assistant) { continue }
      pair = Pair { assistant, client: of_client[0].client, bookings: [], decisions: Map() }
      all.push(Worked { pair, by_new, by_old: [], flagged: [] })
    }
  }

  for edit worked in all {
    Pair { assistant, client, .. } = worked.pair
    of_others = booked.filter(given => given.pair.assistant != assistant)
    worked.received = final_instants(agency, of_others, assistant, client.name)
  }

  all
}

fn both(one: [Int], other: [Int]) -> List<Int> { Set.of(one).intersection(Set.of(other)).keys() }
fn without(one: [Int], other: [Int]) -> List<Int> { Set.of(one).difference(Set.of(other)).keys() }

fn time_text(local: Int) -> Text {
  date = date_of(local.floor_div(96))
  name = "MonTueWedThuFriSatSun"[3 * date.weekday() - 3..3 * date.weekday()]
  "{name} {date} {clock_text(local.floor_mod(96))}"
}

// Returns the start and the text of each unbroken stretch, by a clock that's `ahead` of the times.
fn stretches(times: [Int], ahead: Int) -> List<(Int, Text)> {
  all = Set.of(times.map(at => at + ahead))
  all.keys().sorted().filter(at => not all.has(at - 1)).map(start => {
    var end = start
    while all.has(end) { end += 1 }
    is_same_day = (end - 1).floor_div(96) == start.floor_div(96)
    until = if is_same_day { clock_text((end - 1).floor_mod(96) + 1) } else { time_text(end) }
    (start, "{time_text(start)} to {until}")
  })
}

fn Worked.names(self) -> Text { "{@pair.assistant} for {@pair.client.name}" }

fn Worked.flag_lines(self, is_decided: Bool) -> List<Text> {
  wanted = @flagged.filter(flag => flag.is_decided == is_decided)
  wanted.group_by(flag => (flag.local.floor_div(96), flag.ending)).map((key, flags) => {
    times = stretches(flags.map(flag => flag.local), 0).map(((_, text)) => text).join(" and ")
    "{@names()}: the client's {times} {key.1}"
  })
}

fn handover_line(agency: Agency, booked: [Worked], position: Int) -> Text {
  Handover { assistant, stand_in, client, dates } = agency.handovers[position]
  moved = booked.sum(worked => worked.by_new.count(at => agency.taker(worked.pair, at) == position))
  "{assistant} to {stand_in} for {client else "all clients"}, "
    + "{date_of(dates.first)} to {date_of(dates.last)}: {clock_text(moved)} hours"
}

fn Worked.leave_lines(self, agency: Agency) -> List<Text> {
  own = agency.leave.filter(leave => leave.assistant == @pair.assistant)
  times = @by_new.filter(at => own.any(leave => leave.dates.has(at)))
  stretches(times, 32).map(((_, text)) => "{@names()}: {text}")
}

// Returns the mark for each time that's in an unbroken stretch of at most this length.
fn marks(agency: Agency, times: [Int], longest: Int, received: [Int]) -> Map<Int, Text> {
  var runs = List<List<Int>>()
  for at in times.sorted() {
    if runs.last()?.last() != at - 1 { runs.push([]) }
    runs[runs.size - 1].push(at)
  }

  var found = Map<Int, Text>()
  for run in runs.filter(run => run.size <= longest) {
    mark = if run.any(at => received.has(at)) {
      " (not agreed: stand-in)"
    } else if run.has(agency.start()) or run.has(agency.end() - 1) {
      " (not agreed: roster's edge)"
    } else {
      " (agreed)"
    }

    for at in run { found[at] = mark }
  }

  found
}

// `pick` is given when two pairs overlap in the new roster, and when in the old one.
fn clash_lines(agency: Agency, all: [Worked], pick: fn([Int], [Int]) -> List<Int>) -> List<Text> {
  var lines = List<Text>()
  for at, one in all {
    for other in all[at + 1..] {
      if one.pair.assistant != other.pair.assistant { continue }
      in_new = both(one.by_new, other.by_new)
      limits = [one, other].map(worked => agency.max_overlaps.get(worked.pair.client.name) else 0)
      marked = marks(agency, in_new, min(limits[0], limits[1]), one.received + other.received)
      for (start, text) in stretches(pick(in_new, both(one.by_old, other.by_old)), 32) {
        mark = marked.get(start - 32) else ""
        lines.push("{one.names()} and {other.pair.client.name}: {text}{mark}")
      }
    }
  }

  lines
}

fn Worked.difference_lines(self) -> List<Text> {
  if @by_new == @by_old { return [] }
  added = stretches(without(@by_new, @by_old), 32).map(((at, text)) => (at, "  + {text}"))
  removed = stretches(without(@by_old, @by_new), 32).map(((at, text)) => (at, "  - {text}"))
  totals = "{clock_text(@by_new.size)} hours, and {clock_text(@by_old.size)} in the old roster"
  heading: List<Text> = ["{@names()}: {totals}"]
  heading + (added + removed).sorted().map(((_, line)) => line)
}

fn Worked.roster_lines(self, agency: Agency) -> Text {
  var digits = List.filled(agency.weeks * 168, 0)
  for instant in @by_new {
    slot = instant - agency.start()
    digits[slot / 4] += 8 >> (slot % 4)
  }

  weeks = digits.chunks(168).map(week => week.map(digit => digit.hex(1)).join(""))
  base = weeks.sorted_by(week => -weeks.count(other => other == week))[0]
  var text = "DUTY\t{@pair.assistant}\t{@pair.client.name}\nBASE\t{base}\n"
  for at, week in weeks {
    if week != base { text.add("{date_of(agency.first_day + 7 * at)}\t{week}\n") }
  }

  text
}

// Every client in a pair has a booking.
pub fn Agency.uncovered_clients(self) -> Set<Text> {
  short = @pairs.filter(pair => pair.client.zone.from > @start() or pair.client.zone.until < @end())
  Set.of(short.map(pair => pair.client.name))
}

pub fn predict(agency: Agency) -> Outcome {
  booked = agency.pairs.map(pair => work_out(agency, pair))
  all = after_handovers(agency, booked)
  if not agency.uncovered_clients().is_empty()
      or agency.pairs.any(pair => pair.client.zone.first_unconfirmed() is not none)
      or (booked + all).any(worked => Set.of(worked.by_new).size < worked.by_new.size) {
    return Outcome { exit_code: 2, report: "", roster: none }
  }

  to_decide = all.flat_map(worked => worked.flag_lines(false))
  created = clash_lines(agency, all, (in_new, in_old) => without(in_new, in_old))
  existing = clash_lines(agency, all, (in_new, in_old) => both(in_new, in_old))
  handed_over = List.filled_by(agency.handovers.size, at => handover_line(agency, booked, at))
  on_leave = all.flat_map(worked => worked.leave_lines(agency))
  has_entries = agency.handovers.size + agency.leave.size > 0
  not_agreed = (created + existing).filter(line => not line.ends_with(" (agreed)"))
  is_all_clear = (to_decide + on_leave + not_agreed).is_empty()

  monday = date_of(agency.first_day)
  var report = "Roster of {agency.weeks.with_noun("week", "weeks")} from {monday}, in Manila time\n"
  for (title, lines) in [
    ("To decide", to_decide),
    ("Decided", all.flat_map(worked => worked.flag_lines(true))),
    ("Handed over", handed_over),
    ("Working on leave", on_leave),
    ("New clashes", created),
    ("Clashes in both rosters", existing),
    (
      "Clashes only in the old roster",
      clash_lines(agency, all, (in_new, in_old) => without(in_old, in_new)),
    ),
    ("Hours that differ from the old roster", all.flat_map(worked => worked.difference_lines())),
  ] {
    if title is ("Handed over" | "Working on leave") and not has_entries { continue }
    report.add("\n{title}:{if lines.is_empty() { " none" } else { "" }}\n")
    for line in lines { report.add("  {line}\n") }
  }

  duties = all.map(worked => worked.roster_lines(agency)).join("")
  Outcome {
    exit_code: if is_all_clear { 0 } else { 1 },
    report,
    roster: "ROSTER\t{monday}\t{agency.weeks}\n{duties}END\n",
  }
}
