// Finds the booked zones whose tables don't cover the roster's weeks, and words the refusal.
part of plan_file

// Some booked clients' tables don't cover the period. `zones` has what each of them does cover.
data Uncovered { period: Period, zones: Map<Text, CoveredTime> }

fn Uncovered.message(self) -> Text {
  needed = range_text(@period.start(), @period.end())
  covered = @zones.map((zone, covers) => {
    "{json.quote(zone)} covers {range_text(covers.from, covers.until)}"
  })

  "the roster needs clock tables that cover {needed}, but {covered.join(", and ")}"
}

fn range_text(from: Instant, until: Instant) -> Text {
  "{quarters.instant_text(from)} until {quarters.instant_text(until)}"
}

fn short_zones(
  input: PlanInput,
  clocks: Map<Text, ClockTable>,
  period: Period,
) -> Map<Text, CoveredTime> {
  claim are_short_zones(result, input, clocks, period)

  booked = Set.of(input.bookings.map(booking => booking.client))
  var zones = Map<Text, CoveredTime>()
  for client in input.clients {
    if not booked.has(client.name) { continue }
    covers = clocks[client.zone].covers
    if period.start() < covers.from or covers.until < period.end() { zones[client.zone] = covers }
  }

  zones
}

// True if `zones` has each booked client's zone whose table misses some of the period, with what
// that table covers, and no other zone.
spec fn are_short_zones(
  zones: Map<Text, CoveredTime>,
  input: PlanInput,
  clocks: Map<Text, ClockTable>,
  period: Period,
) -> Bool {
  every zone: Text {
    if clocks.get(zone) is some(clock)
        and is_booked_zone(input, zone)
        and not covers_all(clock, period) {
      zones.get(zone) == clock.covers
    } else {
      not zones.has(zone)
    }
  }
}

spec fn is_booked_zone(input: PlanInput, zone: Text) -> Bool {
  any client in input.clients { client.zone == zone and has_booking(input, client.name) }
}

spec fn has_booking(input: PlanInput, client: Text) -> Bool {
  any booking in input.bookings { booking.client == client }
}
