// What a clock table covers, and changes that look like typos.
import server/scenarios { CommandResult }
import ../main { refusal_of, run_plan, with_example, example_report }
import ./inputs {
  Change, Client, Clocks, Covers, Plan, Zone, booking, example_clocks, example_clocks_and,
  example_plan, maria_alone,
}

const example_in_2028 = Plan { ..example_plan, first_week: "2028-03-06" }

test "2028 isn't written from 2027's tables, and the saved rosters are kept" with scenarios {
  with_example(() => {
    expect run_plan(example_plan).exit_code == 1

    message = refusal_of(example_in_2028)
    for zone in ["New York", "London", "Sydney"] { expect message.contains(zone) }
  })
}

test "once the tables are renewed, 2028's clashes are reported" with scenarios {
  var renewed: Clocks = Map()
  renewed["New York"] = Zone {
    offset: "-05:00",
    covers: Covers { from: "2028-01-01T00:00:00-05:00", until: "2029-01-01T00:00:00-05:00" },
    changes: [
      Change { at: "2028-03-12T02:00:00-05:00", offset: "-04:00" },
      Change { at: "2028-11-05T02:00:00-04:00", offset: "-05:00" },
    ],
  }

  renewed["London"] = Zone {
    offset: "+00:00",
    covers: Covers { from: "2028-01-01T00:00:00+00:00", until: "2029-01-01T00:00:00+00:00" },
    changes: [
      Change { at: "2028-03-26T01:00:00Z", offset: "+01:00" },
      Change { at: "2028-10-29T01:00:00Z", offset: "+00:00" },
    ],
  }

  renewed["Sydney"] = Zone {
    offset: "+11:00",
    covers: Covers { from: "2028-01-01T00:00:00+11:00", until: "2029-01-01T00:00:00+11:00" },
    changes: [
      Change { at: "2028-04-02T03:00:00+11:00", offset: "+10:00" },
      Change { at: "2028-10-01T02:00:00+10:00", offset: "+11:00" },
    ],
  }

  expected = """
    Roster of 4 weeks from 2028-03-06, in Manila time

    To decide:
      Paolo for Coral: the client's Sun 2028-04-02 02:00 to 03:00 is repeated. Choose first, second or both.

    Decided: none

    New clashes:
      Maria for Brill and Acme: Tue 2028-03-14 21:00 to 22:00
      Maria for Brill and Acme: Tue 2028-03-21 21:00 to 22:00

    Clashes in both rosters: none

    Clashes only in the old roster: none

    Hours that differ from the old roster:
      Maria for Brill: 40:00 hours, and 40:00 in the old roster
        + Tue 2028-03-28 16:00 to 17:00
        - Tue 2028-03-28 21:00 to 22:00
        + Fri 2028-03-31 16:00 to 17:00
        - Fri 2028-03-31 21:00 to 22:00
      Maria for Acme: 16:00 hours, and 16:00 in the old roster
        + Tue 2028-03-14 21:00 to 22:00
        - Wed 2028-03-15 01:00 to 02:00
        + Tue 2028-03-21 21:00 to 22:00
        - Wed 2028-03-22 01:00 to 02:00
        + Tue 2028-03-28 21:00 to 22:00
        - Wed 2028-03-29 01:00 to 02:00
      Paolo for Coral: 32:00 hours, and 32:00 in the old roster
        - Sun 2028-04-02 00:00 to 01:00
        + Sun 2028-04-02 03:00 to 04:00

    """
  with_example(() => {
    expect run_plan(example_in_2028, renewed) == CommandResult { exit_code: 1, stdout: expected }
  })
}

fn one_wednesday_in(zone: Str) -> Plan {
  Plan {
    first_week: "2027-03-22",
    clients: [Client { name: "Dune", zone }],
    bookings: [booking("Maria", "Dune", "wed", "09:00", "13:00")],
  }
}

test "a roster may fill what a table covers, but not pass it by a quarter hour" with scenarios {
  (from, until, exit_code) = each(
    ("2027-03-21T09:00:00-07:00", "2027-03-28T16:00:00Z", 0),
    ("2027-03-21T09:00:00-07:00", "2027-03-28T15:45:00Z", 2),
    ("2027-03-22T00:15:00+08:00", "2027-03-28T16:00:00Z", 2),
  )

  phoenix = Zone { offset: "-07:00", covers: Covers { from, until } }
  with_example(() => {
    ran = run_plan(one_wednesday_in("Phoenix"), Map.of_pairs([("Phoenix", phoenix)]))
    expect ran.exit_code == exit_code
    expect (ran.stdout == "") == (exit_code == 2)
    expect ran.stderr.contains("Phoenix") == (exit_code == 2)
  })
}

test "a change from before what a table covers still sets its clock" with scenarios {
  new_york = Zone {
    offset: "-05:00",
    covers: Covers { from: "2027-03-20T00:00:00Z", until: "2027-04-01T00:00:00Z" },
    changes: [Change { at: "2027-03-14T02:00:00-05:00", offset: "-04:00" }],
  }

  with_example(() => {
    ran = run_plan(one_wednesday_in("New York"), Map.of_pairs([("New York", new_york)]))
    expect ran.exit_code == 0
    expect ran.stdout.ends_with(
      "+ Wed 2027-03-24 21:00 to 22:00\n    - Thu 2027-03-25 01:00 to 02:00\n"
    )
  })
}

test "a zone with no booking may fall short, but still needs a valid covers" with scenarios {
  var plan = copy example_plan
  if each(false, true) {
    plan.clients.insert(0, Client { name: "Dune", zone: "Tokyo" })
  }

  covers = Covers { from: "2026-11-01T00:00:00Z", until: "2026-12-01T00:00:00Z" }
  var clocks = example_clocks_and("Tokyo", Zone { offset: "+09:00", covers })
  with_example(() => {
    expect run_plan(plan, clocks) == CommandResult { exit_code: 1, stdout: example_report }

    clocks["Tokyo"].covers.until = "2026-11-01T09:00:00+09:00"
    expect refusal_of(plan, clocks)
      == "coverage: clocks: Tokyo.covers: until must be later than from\n"
  })
}

test "a mistyped clock change exits with 2, and saves nothing" with scenarios {
  (weeks, offset) = each((4, "-05:00"), (3, "+04:00"))
  var clocks = copy example_clocks
  clocks["New York"].changes[0].offset = offset
  with_example(() => {
    message = refusal_of(Plan { ..maria_alone, weeks }, clocks)
    expect message.contains("New York.changes[0]: the offset goes from -05:00 to {offset}")
    expect message.contains(`"confirmed": true`)
  })
}

test "an unlikely change is refused even in an unused table, and outside covers" with scenarios {
  confirmed: Bool?? = each(none, some(some(false)), some(none))
  casey = Zone {
    offset: "+11:00",
    covers: Covers { from: "2027-01-01T00:00:00+00:00", until: "2028-01-01T00:00:00+00:00" },
    changes: [Change { at: "2026-03-08T16:00:00Z", offset: "+07:45", confirmed }],
  }

  with_example(() => {
    message = refusal_of(example_plan, example_clocks_and("Casey", casey))
    expect message.contains("Casey.changes[0]: the offset goes from +11:00 to +07:45")
  })
}

test "a confirmed change works whatever its size, and one of three hours needn't be confirmed"
    with scenarios {
  plan = Plan {
    first_week: "2011-12-26",
    weeks: 2,
    clients: [Client { name: "Acme", zone: "Apia" }, Client { name: "Brill", zone: "Casey" }],
    bookings: [
      booking("Maria", "Acme", "tue", "09:00", "11:00"),
      booking("Paolo", "Brill", "wed", "09:00", "10:00"),
    ],
  }

  covers = Covers { from: "2011-10-01T00:00:00Z", until: "2012-03-01T00:00:00Z" }
  var clocks: Clocks = Map()
  clocks["Apia"] = Zone {
    offset: "-10:00",
    covers,
    changes: [
      Change { at: "2011-12-30T00:00:00-10:00", offset: "+14:00", confirmed: some(true) },
      Change { at: "2012-01-04T00:00:00Z", offset: "+14:00", confirmed: some(true) },
    ],
  }

  clocks["Casey"] = Zone {
    offset: "+08:00",
    covers,
    changes: [
      Change { at: "2011-10-27T18:00:00Z", offset: "+11:00" },
      Change { at: "2012-02-21T17:00:00Z", offset: "+08:00" },
    ],
  }

  expected = """
    Roster of 2 weeks from 2011-12-26, in Manila time

    To decide: none

    Decided: none

    New clashes: none

    Clashes in both rosters: none

    Clashes only in the old roster: none

    Hours that differ from the old roster:
      Maria for Acme: 04:00 hours, and 04:00 in the old roster
        + Tue 2012-01-03 03:00 to 05:00
        - Wed 2012-01-04 03:00 to 05:00
      Paolo for Brill: 02:00 hours, and 02:00 in the old roster
        + Wed 2011-12-28 06:00 to 07:00
        - Wed 2011-12-28 09:00 to 10:00
        + Wed 2012-01-04 06:00 to 07:00
        - Wed 2012-01-04 09:00 to 10:00

    """
  with_example(() => {
    expect run_plan(plan, clocks) == CommandResult { exit_code: 0, stdout: expected }
  })
}
