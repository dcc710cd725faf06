// Times that a clock change skips or repeats. New York skips 02:00 to 03:00 on Sunday 2027-03-14,
// and repeats 01:00 to 02:00 on Sunday 2027-11-07.
import server/scenarios { CommandResult }
import ../main { refusal_of, run_plan, with_example }
import ./inputs { Plan, booking, decision }

test "a choice of the wrong kind leaves a skipped hour to decide" with scenarios {
  plan = Plan {
    first_week: "2027-03-08",
    bookings: [booking("Maria", "Acme", "sun", "01:00", "04:00")],
    decisions: [decision("Maria", "Acme", "2027-03-14", "both")],
  }

  expected = """
    Roster of 1 week from 2027-03-08, in Manila time

    To decide:
      Maria for Acme: the client's Sun 2027-03-14 02:00 to 03:00 is skipped. Choose drop, earlier or later.

    Decided: none

    New clashes: none

    Clashes in both rosters: none

    Clashes only in the old roster: none

    Hours that differ from the old roster:
      Maria for Acme: 02:00 hours, and 03:00 in the old roster
        - Sun 2027-03-14 16:00 to 17:00

    """
  with_example(() => {
    expect run_plan(plan) == CommandResult { exit_code: 1, stdout: expected }
  })
}

test "a skipped hour is worked earlier or later, as was decided for each assistant" with scenarios {
  plan = Plan {
    first_week: "2027-03-08",
    bookings: [
      booking("Maria", "Acme", "sun", "02:00", "03:00"),
      booking("Paolo", "Acme", "sun", "02:00", "03:00"),
    ],
    decisions: [
      decision("Maria", "Acme", "2027-03-14", "earlier"),
      decision("Paolo", "Acme", "2027-03-14", "later"),
    ],
  }

  expected = """
    Roster of 1 week from 2027-03-08, in Manila time

    To decide: none

    Decided:
      Maria for Acme: the client's Sun 2027-03-14 02:00 to 03:00 is skipped. Chose earlier.
      Paolo for Acme: the client's Sun 2027-03-14 02:00 to 03:00 is skipped. Chose later.

    New clashes: none

    Clashes in both rosters: none

    Clashes only in the old roster: none

    Hours that differ from the old roster:
      Maria for Acme: 01:00 hours, and 01:00 in the old roster
        + Sun 2027-03-14 14:00 to 15:00
        - Sun 2027-03-14 15:00 to 16:00

    """
  with_example(() => {
    expect run_plan(plan) == CommandResult { exit_code: 0, stdout: expected }
  })
}

test "a skipped hour that's moved onto a booked one exits with 2" with scenarios {
  plan = Plan {
    first_week: "2027-03-08",
    bookings: [booking("Maria", "Acme", "sun", "01:00", "04:00")],
    decisions: [decision("Maria", "Acme", "2027-03-14", "later")],
  }

  message = "a decision moves a skipped time to Sun 2027-03-14 15:00 in Manila, "
    + "when Maria already works for Acme"
  with_example(() => { expect refusal_of(plan) == "coverage: plan: {message}\n" })
}

test "a 24-hour booking loses the skipped hour that's dropped" with scenarios {
  plan = Plan {
    first_week: "2027-03-08",
    bookings: [booking("Maria", "Acme", "sat", "09:00", "09:00")],
    decisions: [decision("Maria", "Acme", "2027-03-14", "drop")],
  }

  expected = """
    Roster of 1 week from 2027-03-08, in Manila time

    To decide: none

    Decided:
      Maria for Acme: the client's Sun 2027-03-14 02:00 to 03:00 is skipped. Chose drop.

    New clashes: none

    Clashes in both rosters: none

    Clashes only in the old roster: none

    Hours that differ from the old roster:
      Maria for Acme: 23:00 hours, and 24:00 in the old roster
        - Sun 2027-03-14 21:00 to 22:00

    """
  with_example(() => {
    expect run_plan(plan) == CommandResult { exit_code: 0, stdout: expected }
  })
}

test "a repeated hour is worked the first or the second time round" with scenarios {
  plan = Plan {
    first_week: "2027-11-01",
    bookings: [
      booking("Maria", "Acme", "sun", "01:00", "02:00"),
      booking("Paolo", "Acme", "sun", "01:00", "02:00"),
    ],
    decisions: [
      decision("Maria", "Acme", "2027-11-07", "first"),
      decision("Paolo", "Acme", "2027-11-07", "second"),
    ],
  }

  expected = """
    Roster of 1 week from 2027-11-01, in Manila time

    To decide: none

    Decided:
      Maria for Acme: the client's Sun 2027-11-07 01:00 to 02:00 is repeated. Chose first.
      Paolo for Acme: the client's Sun 2027-11-07 01:00 to 02:00 is repeated. Chose second.

    New clashes: none

    Clashes in both rosters: none

    Clashes only in the old roster: none

    Hours that differ from the old roster:
      Maria for Acme: 01:00 hours, and 01:00 in the old roster
        + Sun 2027-11-07 13:00 to 14:00
        - Sun 2027-11-07 14:00 to 15:00

    """
  with_example(() => {
    expect run_plan(plan) == CommandResult { exit_code: 0, stdout: expected }
  })
}
