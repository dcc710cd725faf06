// Hours that go to a stand-in, and work that falls in someone's leave.
import server/scenarios { CommandResult, read_file, run_command }
import ../main { refusal_of, run_plan, with_example }
import ./inputs { Handover, Leave, Plan, booking, decision, example_plan, maria_for_acme }

test "a handover mends the example's clashes, but work on leave still exits with 1" with scenarios {
  // These are the decision, the handover and the leave that README.md shows.
  mended = Plan {
    ..example_plan,
    decisions: [decision("Paolo", "Coral", "2027-04-04", "both")],
    handovers: [
      Handover {
        assistant: "Maria",
        stand_in: "Paolo",
        client: "Acme",
        first: "2027-03-15",
        last: "2027-03-26",
        from: "21:00",
        to: "22:00",
      },
    ],
  }

  leave = Leave { assistant: "Maria", first: "2027-04-01", last: "2027-04-02" }
  expected = """
    Roster of 4 weeks from 2027-03-08, in Manila time

    To decide: none

    Decided:
      Paolo for Coral: the client's Sun 2027-04-04 02:00 to 03:00 is repeated. Chose both.

    Handed over:
      Maria to Paolo for Acme, 2027-03-15 to 2027-03-26: 02:00 hours

    Working on leave:
      Maria for Brill: Fri 2027-04-02 16:00 to 21:00

    New clashes: none

    Clashes in both rosters: none

    Clashes only in the old roster: none

    Hours that differ from the old roster:
      Maria for Brill: 35:00 hours, and 35:00 in the old roster
        + Tue 2027-03-30 16:00 to 17:00
        - Tue 2027-03-30 21:00 to 22:00
        + Fri 2027-04-02 16:00 to 17:00
        - Fri 2027-04-02 21:00 to 22:00
      Maria for Acme: 14:00 hours, and 16:00 in the old roster
        - Wed 2027-03-17 01:00 to 02:00
        - Wed 2027-03-24 01:00 to 02:00
        + Tue 2027-03-30 21:00 to 22:00
        - Wed 2027-03-31 01:00 to 02:00
      Paolo for Coral: 33:00 hours, and 32:00 in the old roster
        + Sun 2027-04-04 03:00 to 04:00
      Paolo for Acme: 02:00 hours, and 00:00 in the old roster
        + Tue 2027-03-16 21:00 to 22:00
        + Tue 2027-03-23 21:00 to 22:00

    """
  with_example(() => {
    _ = run_command("plan clocks before")
    expect run_plan(Plan { ..mended, leave: [leave] })
      == CommandResult { exit_code: 1, stdout: expected }
    expect read_file("out/old-roster.txt") == read_file("before/old-roster.txt")

    expect run_plan(mended).exit_code == 0
  })
}

test "the first handover listed gets the hours, and leave that's covered exits with 0"
    with scenarios {
  plan = Plan {
    first_week: "2027-03-15",
    bookings: [booking("Maria", "Brill", "tue", "09:00", "14:00"), maria_for_acme],
    handovers: [
      Handover {
        assistant: "Maria",
        stand_in: "Ana",
        client: "Acme",
        first: "2027-03-01",
        last: "2027-03-26",
        from: "21:00",
        to: "22:00",
      },
      Handover { assistant: "Maria", stand_in: "Paolo", first: "2027-03-16", last: "2027-03-17" },
      Handover {
        assistant: "Maria",
        stand_in: "Ana",
        client: "Brill",
        first: "2027-05-03",
        last: "2027-05-07",
      },
    ],
    leave: [Leave { assistant: "Maria", first: "2027-03-16", last: "2027-03-17" }],
  }

  expected = """
    Roster of 1 week from 2027-03-15, in Manila time

    To decide: none

    Decided: none

    Handed over:
      Maria to Ana for Acme, 2027-03-01 to 2027-03-26: 01:00 hours
      Maria to Paolo for all clients, 2027-03-16 to 2027-03-17: 08:00 hours
      Maria to Ana for Brill, 2027-05-03 to 2027-05-07: 00:00 hours

    Working on leave: none

    New clashes: none

    Clashes in both rosters: none

    Clashes only in the old roster: none

    Hours that differ from the old roster:
      Maria for Brill: 00:00 hours, and 05:00 in the old roster
        - Tue 2027-03-16 17:00 to 22:00
      Maria for Acme: 00:00 hours, and 04:00 in the old roster
        - Tue 2027-03-16 22:00 to Wed 2027-03-17 02:00
      Paolo for Acme: 03:00 hours, and 00:00 in the old roster
        + Tue 2027-03-16 22:00 to Wed 2027-03-17 01:00
      Paolo for Brill: 05:00 hours, and 00:00 in the old roster
        + Tue 2027-03-16 17:00 to 22:00
      Ana for Acme: 01:00 hours, and 00:00 in the old roster
        + Tue 2027-03-16 21:00 to 22:00

    """
  with_example(() => {
    expect run_plan(plan) == CommandResult { exit_code: 0, stdout: expected }
  })
}

test "received hours aren't passed on, and can clash or fall in the stand-in's leave"
    with scenarios {
  plan = Plan {
    first_week: "2027-02-01",
    bookings: [
      booking("Maria", "Brill", "tue", "12:00", "15:00"),
      maria_for_acme,
      booking("Paolo", "Acme", "wed", "09:00", "10:00"),
    ],
    handovers: [
      Handover { assistant: "Maria", stand_in: "Paolo", first: "2027-02-02", last: "2027-02-02" },
      Handover {
        assistant: "Paolo",
        stand_in: "Ana",
        client: "Acme",
        first: "2027-02-02",
        last: "2027-02-03",
      },
    ],
    leave: [
      Leave {
        assistant: "Paolo",
        first: "2027-02-02",
        last: "2027-02-02",
        from: "22:30",
        to: "23:30",
      },
      Leave {
        assistant: "Paolo",
        first: "2027-02-02",
        last: "2027-02-03",
        from: "23:00",
        to: "06:00",
      },
    ],
  }

  expected = """
    Roster of 1 week from 2027-02-01, in Manila time

    To decide: none

    Decided: none

    Handed over:
      Maria to Paolo for all clients, 2027-02-02 to 2027-02-02: 05:00 hours
      Paolo to Ana for Acme, 2027-02-02 to 2027-02-03: 01:00 hours

    Working on leave:
      Paolo for Acme: Tue 2027-02-02 22:30 to 24:00
      Paolo for Brill: Tue 2027-02-02 22:30 to 23:00

    New clashes:
      Paolo for Acme and Brill: Tue 2027-02-02 22:00 to 23:00

    Clashes in both rosters: none

    Clashes only in the old roster:
      Maria for Brill and Acme: Tue 2027-02-02 22:00 to 23:00

    Hours that differ from the old roster:
      Maria for Brill: 00:00 hours, and 03:00 in the old roster
        - Tue 2027-02-02 20:00 to 23:00
      Maria for Acme: 02:00 hours, and 04:00 in the old roster
        - Tue 2027-02-02 22:00 to 24:00
      Paolo for Acme: 02:00 hours, and 01:00 in the old roster
        + Tue 2027-02-02 22:00 to 24:00
        - Wed 2027-02-03 22:00 to 23:00
      Paolo for Brill: 03:00 hours, and 00:00 in the old roster
        + Tue 2027-02-02 20:00 to 23:00
      Ana for Acme: 01:00 hours, and 00:00 in the old roster
        + Wed 2027-02-03 22:00 to 23:00

    """
  with_example(() => {
    expect run_plan(plan) == CommandResult { exit_code: 1, stdout: expected }
  })
}

// The night before the week from 2027-02-01.
const sunday_night_to_paolo = Handover {
  assistant: "Maria",
  stand_in: "Paolo",
  client: "Acme",
  first: "2027-01-31",
  last: "2027-01-31",
  from: "20:00",
  to: "04:00",
}

test "two assistants swap a night that starts before the roster" with scenarios {
  plan = Plan {
    first_week: "2027-02-01",
    bookings: [
      booking("Maria", "Acme", "sun", "09:00", "14:00"),
      booking("Paolo", "Acme", "sun", "12:00", "16:00"),
    ],
    handovers: [
      sunday_night_to_paolo,
      Handover { ..sunday_night_to_paolo, assistant: "Paolo", stand_in: "Maria" },
    ],
  }

  expected = """
    Roster of 1 week from 2027-02-01, in Manila time

    To decide: none

    Decided: none

    Handed over:
      Maria to Paolo for Acme, 2027-01-31 to 2027-01-31: 03:00 hours
      Paolo to Maria for Acme, 2027-01-31 to 2027-01-31: 03:00 hours

    Working on leave: none

    New clashes: none

    Clashes in both rosters: none

    Clashes only in the old roster: none

    Hours that differ from the old roster:
      Maria for Acme: 05:00 hours, and 05:00 in the old roster
        - Mon 2027-02-01 00:00 to 01:00
        + Mon 2027-02-01 03:00 to 04:00
      Paolo for Acme: 04:00 hours, and 04:00 in the old roster
        + Mon 2027-02-01 00:00 to 01:00
        - Mon 2027-02-01 03:00 to 04:00

    """
  with_example(() => {
    expect run_plan(plan) == CommandResult { exit_code: 0, stdout: expected }
  })
}

test "a stand-in who would work a quarter hour twice exits with 2" with scenarios {
  plan = Plan {
    first_week: "2027-02-01",
    bookings: [
      booking("Maria", "Acme", "sun", "09:00", "12:15"),
      booking("Paolo", "Acme", "sun", "12:00", "16:00"),
    ],
    handovers: [sunday_night_to_paolo],
  }

  with_example(() => {
    expect refusal_of(plan).contains("Paolo would work twice for Acme at Mon 2027-02-01 01:00")
  })
}

test "a flag stays under the booked assistant's name" with scenarios {
  plan = Plan {
    first_week: "2027-03-29",
    bookings: [booking("Paolo", "Coral", "sat", "22:00", "06:00")],
    handovers: [
      Handover {
        assistant: "Paolo",
        stand_in: "Ana",
        client: "Coral",
        first: "2027-04-03",
        last: "2027-04-03",
        from: "12:00",
        to: "12:00",
      },
    ],
  }

  expected = """
    Roster of 1 week from 2027-03-29, in Manila time

    To decide:
      Paolo for Coral: the client's Sun 2027-04-04 02:00 to 03:00 is repeated. Choose first, second or both.

    Decided: none

    Handed over:
      Paolo to Ana for Coral, 2027-04-03 to 2027-04-03: 08:00 hours

    Working on leave: none

    New clashes: none

    Clashes in both rosters: none

    Clashes only in the old roster: none

    Hours that differ from the old roster:
      Paolo for Coral: 00:00 hours, and 08:00 in the old roster
        - Sat 2027-04-03 19:00 to Sun 2027-04-04 03:00
      Ana for Coral: 08:00 hours, and 00:00 in the old roster
        + Sat 2027-04-03 19:00 to 24:00
        + Sun 2027-04-04 01:00 to 04:00

    """
  with_example(() => {
    expect run_plan(plan) == CommandResult { exit_code: 1, stdout: expected }
  })
}

test "a wrong handover exits with 2, even outside the roster's weeks" with scenarios {
  plan = Plan {
    first_week: "2027-02-01",
    bookings: [maria_for_acme],
    handovers: [
      Handover {
        assistant: "Maria",
        stand_in: "Paolo",
        client: "Acme",
        first: "2027-02-01",
        last: "2027-02-07",
      },
      Handover {
        assistant: "Maria",
        stand_in: "Paolo",
        client: "Brill",
        first: "2027-06-01",
        last: "2027-06-02",
      },
    ],
  }

  with_example(() => { expect refusal_of(plan).contains("handovers[1]") })
}

test "leave that ends before it starts exits with 2" with scenarios {
  plan = Plan {
    first_week: "2027-02-01",
    bookings: [maria_for_acme],
    leave: [Leave { assistant: "Maria", first: "2027-02-03", last: "2027-02-02" }],
  }

  with_example(() => { expect refusal_of(plan).contains("leave[0]") })
}
