// Gathers the plan's bookings into a duty for each assistant and client.
part of plan_file

data Booking { assistant: Name, client: Name, days: Days, from: ClockTime, to: ClockTime }

type DayName = mon | tue | wed | thu | fri | sat | sun
type Days = List<DayName> where it.size > 0, "must name at least one day"

type Duties = Map<(Text, Text), Duty>

fn book_duties(input: PlanInput, clocks: Map<Text, ClockTable>) -> Duties {
  claim if succeeds {
    every booking in input.bookings { result.has((booking.assistant, booking.client)) }
  }

  claim if succeeds {
    every key, duty in result {
      key == (duty.assistant, duty.client)
        and has_booked_shifts(duty, input.bookings)
        and has_listed_client(duty, input.clients, clocks)
        and (any name in input.assistants { name == duty.assistant })
        and duty.decisions.is_empty()
    }
  }

  claim if succeeds {
    every _, duty in result { has_booking(input, duty.client) }
  }

  assistants = Set.of(input.assistants)
  clients = Map.of(input.clients, client => (client.name, client))

  var duties: Duties = Map()
  for index, booking in input.bookings {
    invariant every done in input.bookings[..index] { duties.has((done.assistant, done.client)) }
    invariant every key, duty in duties {
      key == (duty.assistant, duty.client) and duty.decisions.is_empty()
    }

    invariant every _, duty in duties { has_booked_shifts(duty, input.bookings[..index]) }
    invariant every _, duty in duties {
      any name in input.assistants { name == duty.assistant }
    }

    invariant every _, duty in duties { has_listed_client(duty, input.clients, clocks) }
    invariant every _, duty in duties { has_booking(input, duty.client) }

    if not assistants.has(booking.assistant) {
      refuse("bookings", index, "{booking.assistant} isn't one of the assistants")
    }

    client = clients.get(booking.client)
      else refuse("bookings", index, "{booking.client} isn't one of the clients")
    edit duty = duties.get_or_insert_by(
      (booking.assistant, booking.client),
      () => new_duty(booking.assistant, client, clocks[client.zone]),
    )

    duty.shifts.append(booking.shifts())
  }

  duties
}

spec fn has_booked_shifts(duty: Duty, bookings: [Booking]) -> Bool {
  every shift: WeeklyShift {
    duty.shifts.has(shift) == any booking in bookings {
      booking.assistant == duty.assistant and booking.client == duty.client and booking.has(shift)
    }
  }
}

spec fn has_listed_client(duty: Duty, clients: [Client], clocks: Map<Text, ClockTable>) -> Bool {
  any client in clients {
    clocks.get(client.zone) is some(clock) and follows_client(duty, client, clock)
  }
}

fn new_duty(assistant: Str, client: Client, clock: ClockTable) -> Duty {
  claim follows_client(result, client, clock)

  Duty {
    assistant,
    client: client.name,
    clock,
    old_offset: client.old_offset?.quarters else clock.first_offset,
    holidays: Set.of(client.holidays.map(date => Int(date.day_number()))),
  }
}

spec fn follows_client(duty: Duty, client: Client, clock: ClockTable) -> Bool {
  duty.client == client.name
    and duty.clock == clock
    and duty.old_offset == (client.old_offset?.quarters else clock.first_offset)
    and every day: Int {
      duty.holidays.has(day) == any date in client.holidays { date.day_number() == day }
    }
}

fn Booking.shifts(self) -> List<WeeklyShift> {
  claim every shift: WeeklyShift { result.has(shift) == @has(shift) }

  start = quarter_of(@from)
  length = length_between(start, quarter_of(@to))
  @days.map(day => WeeklyShift { weekday: Int(day) + 1, start, length })
}

// True if the booking has this shift. A shift lasts a day at most, so its two ends fix its length.
spec fn Booking.has(self, shift: WeeklyShift) -> Bool {
  (any day in @days { Int(day) + 1 == shift.weekday })
    and @from.ms_since_midnight() == shift.start * units.ms_per_quarter
    and @to.ms_since_midnight()
      == (shift.start + shift.length) % units.quarters_per_day * units.ms_per_quarter
}
