// Clashes that the clients' max_overlap allows, and those that it can't.
import server/scenarios { CommandResult, run_command }
import ../main { example_report, refusal_of, rosters_in, run_plan, with_example }
import ./inputs { Booking, Handover, Plan, booking, example_plan, maria_alone, maria_for_acme }

fn with_max_overlaps(take plan: Plan, acme: Str, brill: Str, coral: Str? = none) -> Plan {
  for (name, length) in [("Acme", some(acme)), ("Brill", some(brill)), ("Coral", coral)] {
    edit client = plan.clients.first_where(listed => listed.name == name) else panic("no {name}")
    client.max_overlap = length
  }

  plan
}

// Even in winter, this clashes with her booking for Acme, for half an hour.
const maria_late_for_brill = booking("Maria", "Brill", "tue", "09:00", "14:30")

test "an hour's clash is agreed, and exits with 0, only if both clients allow it" with scenarios {
  (acme, brill, mark, exit_code) =
    each(("01:00", "01:00", " (agreed)", 0), ("02:00", "00:45", "", 1))

  plan = with_max_overlaps(maria_alone, acme, brill)
  expected = """
    Roster of 4 weeks from 2027-03-08, in Manila time

    To decide: none

    Decided: none

    New clashes:
      Maria for Brill and Acme: Tue 2027-03-16 21:00 to 22:00{mark}
      Maria for Brill and Acme: Tue 2027-03-23 21:00 to 22:00{mark}

    Clashes in both rosters: none

    Clashes only in the old roster: none

    Hours that differ from the old roster:
      Maria for Brill: 35:00 hours, and 35:00 in the old roster
        + Tue 2027-03-30 16:00 to 17:00
        - Tue 2027-03-30 21:00 to 22:00
        + Fri 2027-04-02 16:00 to 17:00
        - Fri 2027-04-02 21:00 to 22:00
      Maria for Acme: 16:00 hours, and 16:00 in the old roster
        + Tue 2027-03-16 21:00 to 22:00
        - Wed 2027-03-17 01:00 to 02:00
        + Tue 2027-03-23 21:00 to 22:00
        - Wed 2027-03-24 01:00 to 02:00
        + Tue 2027-03-30 21:00 to 22:00
        - Wed 2027-03-31 01:00 to 02:00

    """
  with_example(() => {
    expect run_plan(plan) == CommandResult { exit_code, stdout: expected }
  })
}

test "a clash is judged whole, even where the report splits it" with scenarios {
  (acme, brill, mark, exit_code) =
    each(("01:00", "01:00", "", 1), ("01:30", "23:45", " (agreed)", 0))

  plan = Plan { ..example_plan, bookings: [maria_late_for_brill, maria_for_acme] }
  expected = """
    Roster of 4 weeks from 2027-03-08, in Manila time

    To decide: none

    Decided: none

    New clashes:
      Maria for Brill and Acme: Tue 2027-03-16 21:00 to 22:00{mark}
      Maria for Brill and Acme: Tue 2027-03-23 21:00 to 22:00{mark}
      Maria for Brill and Acme: Tue 2027-03-30 21:00 to 21:30 (agreed)

    Clashes in both rosters:
      Maria for Brill and Acme: Tue 2027-03-09 22:00 to 22:30 (agreed)
      Maria for Brill and Acme: Tue 2027-03-16 22:00 to 22:30{mark}
      Maria for Brill and Acme: Tue 2027-03-23 22:00 to 22:30{mark}

    Clashes only in the old roster:
      Maria for Brill and Acme: Tue 2027-03-30 22:00 to 22:30

    Hours that differ from the old roster:
      Maria for Brill: 22:00 hours, and 22:00 in the old roster
        + Tue 2027-03-30 16:00 to 17:00
        - Tue 2027-03-30 21:30 to 22:30
      Maria for Acme: 16:00 hours, and 16:00 in the old roster
        + Tue 2027-03-16 21:00 to 22:00
        - Wed 2027-03-17 01:00 to 02:00
        + Tue 2027-03-23 21:00 to 22:00
        - Wed 2027-03-24 01:00 to 02:00
        + Tue 2027-03-30 21:00 to 22:00
        - Wed 2027-03-31 01:00 to 02:00

    """
  with_example(() => {
    expect run_plan(with_max_overlaps(plan, acme, brill))
      == CommandResult { exit_code, stdout: expected }
  })
}

test "agreeing to the example's clashes changes only their lines, since a time is undecided"
    with scenarios {
  var expected: Text = example_report
  for day in [16, 23] {
    line = "Maria for Brill and Acme: Tue 2027-03-{day} 21:00 to 22:00"
    expect expected.contains(line)
    expected = expected.replace(line, "{line} (agreed)")
  }

  plan = with_max_overlaps(example_plan, acme: "01:00", brill: "01:00")
  with_example(() => {
    _ = run_command("plan clocks before")
    expect run_plan(plan) == CommandResult { exit_code: 1, stdout: expected }
    expect rosters_in("out") == rosters_in("before")
  })
}

test "a clash is measured across a week's end, and isn't agreed at the roster's" with scenarios {
  plan = Plan {
    first_week: "2027-02-01",
    weeks: 2,
    bookings: [
      booking("Maria", "Brill", "sun", "12:00", "16:45"),
      booking("Maria", "Acme", "sun", "10:15", "14:00"),
    ],
  }

  expected = """
    Roster of 2 weeks from 2027-02-01, in Manila time

    To decide: none

    Decided: none

    New clashes: none

    Clashes in both rosters:
      Maria for Brill and Acme: Mon 2027-02-01 00:00 to 00:45 (not agreed: roster's edge)
      Maria for Brill and Acme: Sun 2027-02-07 23:15 to Mon 2027-02-08 00:45
      Maria for Brill and Acme: Sun 2027-02-14 23:15 to 24:00 (not agreed: roster's edge)

    Clashes only in the old roster: none

    Hours that differ from the old roster: none

    """
  with_example(() => {
    expect run_plan(with_max_overlaps(plan, acme: "01:00", brill: "01:00"))
      == CommandResult { exit_code: 1, stdout: expected }
  })
}

// Maria's hours for Acme straddle the end of each Manila week, and both clients allow an hour.
fn sunday_nights(for_brill: [Booking]) -> Plan {
  var plan = Plan {
    first_week: "2027-01-11",
    bookings: [booking("Maria", "Acme", "sun", "10:00", "12:00")],
  }

  plan.bookings.extend(for_brill)
  with_max_overlaps(plan, acme: "01:00", brill: "01:00")
}

fn sunday_nights_report(first: Str, last: Str) -> Text {
  """
    Roster of 1 week from 2027-01-11, in Manila time

    To decide: none

    Decided: none

    New clashes: none

    Clashes in both rosters:
      Maria for Acme and Brill: Mon 2027-01-11 {first}
      Maria for Acme and Brill: Sun 2027-01-17 {last}

    Clashes only in the old roster: none

    Hours that differ from the old roster: none

    """
}

test "a two-hour clash isn't agreed by the rosters that each have an hour of it" with scenarios {
  plan = sunday_nights([booking("Maria", "Brill", "sun", "15:00", "17:00")])
  mark = "(not agreed: roster's edge)"
  stdout = sunday_nights_report("00:00 to 01:00 {mark}", "23:00 to 24:00 {mark}")
  with_example(() => {
    expect run_plan(plan) == CommandResult { exit_code: 1, stdout }
  })
}

test "a clash that stops a quarter hour short of the roster's edge is agreed" with scenarios {
  plan = sunday_nights([
    booking("Maria", "Brill", "sun", "15:00", "15:45"),
    booking("Maria", "Brill", "sun", "16:15", "17:00"),
  ])

  stdout = sunday_nights_report("00:15 to 01:00 (agreed)", "23:00 to 23:45 (agreed)")
  with_example(() => {
    expect run_plan(plan) == CommandResult { exit_code: 0, stdout }
  })
}

test "a stand-in's short clash exits with 1, and its line says why" with scenarios {
  plan = Plan {
    ..maria_alone,
    handovers: [
      Handover { assistant: "Maria", stand_in: "Paolo", first: "2027-03-15", last: "2027-03-21" },
    ],
  }

  with_example(() => {
    ran = run_plan(with_max_overlaps(plan, acme: "01:00", brill: "01:00"))
    expect ran.exit_code == 1
    expect ran.stdout.contains(
      "New clashes:\n"
        + "  Maria for Brill and Acme: Tue 2027-03-23 21:00 to 22:00 (agreed)\n"
        + "  Paolo for Acme and Brill: Tue 2027-03-16 21:00 to 22:00 (not agreed: stand-in)\n\n"
    )
  })
}

test "a stand-in's mark is on all of that stretch, even at the edge, and on no other"
    with scenarios {
  plan = Plan {
    first_week: "2027-02-01",
    weeks: 2,
    bookings: [
      maria_late_for_brill,
      maria_for_acme,
      booking("Paolo", "Acme", "tue", "08:30", "09:00"),
      booking("Maria", "Brill", "sun", "15:00", "16:00"),
      booking("Paolo", "Acme", "sun", "10:30", "11:00"),
    ],
    handovers: [
      Handover { assistant: "Paolo", stand_in: "Maria", first: "2027-02-02", last: "2027-02-02" },
      Handover { assistant: "Paolo", stand_in: "Maria", first: "2027-02-14", last: "2027-02-14" },
    ],
  }

  expected = """
    Roster of 2 weeks from 2027-02-01, in Manila time

    To decide: none

    Decided: none

    Handed over:
      Paolo to Maria for all clients, 2027-02-02 to 2027-02-02: 00:30 hours
      Paolo to Maria for all clients, 2027-02-14 to 2027-02-14: 00:30 hours

    Working on leave: none

    New clashes:
      Maria for Brill and Acme: Tue 2027-02-02 21:30 to 22:00 (not agreed: stand-in)
      Maria for Brill and Acme: Sun 2027-02-14 23:30 to 24:00 (not agreed: stand-in)

    Clashes in both rosters:
      Maria for Brill and Acme: Tue 2027-02-02 22:00 to 22:30 (not agreed: stand-in)
      Maria for Brill and Acme: Tue 2027-02-09 22:00 to 22:30 (agreed)

    Clashes only in the old roster: none

    Hours that differ from the old roster:
      Maria for Acme: 09:00 hours, and 08:00 in the old roster
        + Tue 2027-02-02 21:30 to 22:00
        + Sun 2027-02-14 23:30 to 24:00
      Paolo for Acme: 01:00 hours, and 02:00 in the old roster
        - Tue 2027-02-02 21:30 to 22:00
        - Sun 2027-02-14 23:30 to 24:00

    """
  with_example(() => {
    expect run_plan(with_max_overlaps(plan, acme: "01:00", brill: "01:00"))
      == CommandResult { exit_code: 1, stdout: expected }
  })
}

test "with three clients at once, each pair is judged alone" with scenarios {
  plan = Plan {
    first_week: "2027-02-01",
    bookings: [
      maria_late_for_brill,
      maria_for_acme,
      booking("Maria", "Coral", "wed", "01:15", "01:30"),
    ],
  }

  expected = """
    Roster of 1 week from 2027-02-01, in Manila time

    To decide: none

    Decided: none

    New clashes: none

    Clashes in both rosters:
      Maria for Brill and Acme: Tue 2027-02-02 22:00 to 22:30 (agreed)
      Maria for Brill and Coral: Tue 2027-02-02 22:15 to 22:30
      Maria for Acme and Coral: Tue 2027-02-02 22:15 to 22:30

    Clashes only in the old roster: none

    Hours that differ from the old roster: none

    """
  with_example(() => {
    expect run_plan(with_max_overlaps(plan, acme: "00:30", brill: "00:30"))
      == CommandResult { exit_code: 1, stdout: expected }
  })
}

test "a wrong max_overlap exits with 2, even for a client with no booking" with scenarios {
  plan = with_max_overlaps(maria_alone, acme: "01:00", brill: "01:00", coral: "00:20")
  with_example(() => {
    expect refusal_of(plan)
      == "coverage: plan: \"clients[2].max_overlap\": must be on a quarter hour\n"
  })
}

test "a max_overlap that isn't a length is refused as one" with scenarios {
  plan = with_max_overlaps(example_plan, acme: each("24:00", "1:00"), brill: "01:00")
  reason = "must be a length from 00:00 to 23:45, such as 01:00"
  with_example(() => {
    expect refusal_of(plan) == "coverage: plan: \"clients[0].max_overlap\": {reason}\n"
  })
}
