import ./examples { date }

test "the most common week is the base, even if it isn't the first" {
  replacements: List<Replacement> = [
    Replacement { week: 0, bitmap: "winter" },
    Replacement { week: 2, bitmap: "holiday" },
  ]

  expect choose_schedule(["winter", "summer", "holiday", "summer"])
    == Schedule { base: "summer", replacements }
}

test "a tie for the base goes to the earliest week" {
  expect choose_schedule(["b", "a", "a", "b"]).base == "b"
  expect choose_schedule(["c", "b", "a", "b", "a"]).base == "b"
  expect choose_schedule(["a", "b"]).base == "a"
}

test "a roster's text has its base weeks and dated replacements" {
  // The first week has only its last quarter hour, and the other two have only their first.
  worked = List.filled_by(3 * 672, slot => slot is 671 | 672 | 1344)
  roster = Roster {
    period: Period.new(date(3, 1), 3),
    entries: [Entry { assistant: "Maria", client: "Acme", worked }],
  }

  zeros = "0".repeat(167)
  expect roster.text()
    == "ROSTER\t2027-03-01\t3\nDUTY\tMaria\tAcme\nBASE\t8{zeros}\n2027-03-01\t{zeros}1\nEND\n"
}
