// Who is booked when: shifts, holidays and names.
import server/scenarios { CommandResult }
import ../main { refusal_of, run_plan, with_example }
import ./inputs { Client, Plan, acme, booking }

test "a holiday cancels just the night that starts on it, and old_offset moves the old roster"
    with scenarios {
  plan = Plan {
    first_week: "2027-02-01",
    clients: [Client { ..acme, holidays: ["2027-02-02"], old_offset: "-04:00" }],
    bookings: [
      booking("Maria", "Acme", "mon tue", "22:00", "06:00"),
      booking("Maria", "Acme", "mon", "21:00", "23:00"),
    ],
  }

  expected = """
    Roster of 1 week from 2027-02-01, in Manila time

    To decide: none

    Decided: none

    New clashes: none

    Clashes in both rosters: none

    Clashes only in the old roster: none

    Hours that differ from the old roster:
      Maria for Acme: 09:00 hours, and 09:00 in the old roster
        - Tue 2027-02-02 09:00 to 10:00
        + Tue 2027-02-02 18:00 to 19:00

    """
  with_example(() => {
    expect run_plan(plan) == CommandResult { exit_code: 0, stdout: expected }
  })
}

// These bookings clash if the two names are one person's.
fn booked_at_once(one: Str, other: Str) -> Plan {
  Plan {
    first_week: "2027-02-01",
    assistants: [one, other],
    clients: [acme, Client { name: "Dune", zone: "New York" }],
    bookings: [
      booking(one, "Acme", "tue", "09:00", "13:00"),
      booking(other, "Dune", "tue", "09:00", "13:00"),
    ],
  }
}

test "a clash can't hide behind a name that only looks the same" with scenarios {
  twin = each("Maria Cruz\u{200b}", "Maria\u{a0}Cruz", "Maria  Cruz", "maria  cruz ")
  with_example(() => {
    expect refusal_of(booked_at_once("Maria Cruz", twin))
      == "coverage: plan: assistants[1]: {twin} is already listed\n"
  })
}

test "names that differ in an accent or in punctuation are different people" with scenarios {
  plan = each(booked_at_once("Peña", "Pena"), booked_at_once("O'Neil", "O’Neil"))
  expected = """
    Roster of 1 week from 2027-02-01, in Manila time

    To decide: none

    Decided: none

    New clashes: none

    Clashes in both rosters: none

    Clashes only in the old roster: none

    Hours that differ from the old roster: none

    """
  with_example(() => {
    expect run_plan(plan) == CommandResult { exit_code: 0, stdout: expected }
  })
}
