import ./examples { march, ranks, spring_week, working }

// A handover of these hours of the roster's Monday.
fn monday(assistant: Str, stand_in: Str, start: Int, end: Int, client: Str? = none) -> Handover {
  Handover { assistant, stand_in, client, window: march(8, 8, start, end - start) }
}

fn staffing(placed: [Entry], handovers: [Handover]) -> Staffing {
  hand_over(placed, handovers, spring_week, ranks)
}

fn hours_to(stand_in: Str, client: Str, start: Size, end: Size) -> Move {
  Move { stand_in, client, slots: List.filled_by(4 * (end - start), at => 4 * start + at) }
}

test "one client's hours join the stand-in's duty, and the rest stay" {
  brill = working("Maria", "Brill", [(9, 12)])
  placed = [brill, working("Maria", "Acme", [(9, 12)]), working("Paolo", "Acme", [(1, 2)])]
  handover = monday("Maria", "Paolo", 0, 10, "Acme")
  expect staffing(placed, [handover]) == Staffing {
    entries: [
      brill,
      working("Maria", "Acme", [(10, 12)]),
      working("Paolo", "Acme", [(1, 2), (9, 10)]),
    ],
    totals: [HandoverTotal { handover, moved: 4 }],
    received: [hours_to("Paolo", "Acme", 9, 10)],
  }
}

test "the first handover wins, emptied duties stay, and new ones follow in the lists' order" {
  placed = [working("Maria", "Acme", [(9, 12)]), working("Maria", "Brill", [(11, 13)])]
  handovers = [monday("Maria", "Ana", 9, 10), monday("Maria", "Paolo", 0, 24)]
  expect staffing(placed, handovers) == Staffing {
    entries: [
      working("Maria", "Acme", []),
      working("Maria", "Brill", []),
      working("Paolo", "Brill", [(11, 13)]),
      working("Paolo", "Acme", [(10, 12)]),
      working("Ana", "Acme", [(9, 10)]),
    ],
    totals: [
      HandoverTotal { handover: handovers[0], moved: 4 },
      HandoverTotal { handover: handovers[1], moved: 16 },
    ],
    received: [
      hours_to("Paolo", "Brill", 11, 13),
      hours_to("Paolo", "Acme", 10, 12),
      hours_to("Ana", "Acme", 9, 10),
    ],
  }
}

test "received hours aren't passed on, and a handover that moves nothing makes no duty" {
  placed = [working("Maria", "Acme", [(9, 12)]), working("Paolo", "Acme", [])]
  handovers = [monday("Maria", "Paolo", 0, 24), monday("Paolo", "Ana", 0, 24)]
  expect staffing(placed, handovers) == Staffing {
    entries: [working("Maria", "Acme", []), working("Paolo", "Acme", [(9, 12)])],
    totals: [
      HandoverTotal { handover: handovers[0], moved: 12 },
      HandoverTotal { handover: handovers[1], moved: 0 },
    ],
    received: [hours_to("Paolo", "Acme", 9, 12)],
  }
}

const overlapping = [working("Maria", "Acme", [(9, 12)]), working("Paolo", "Acme", [(11, 13)])]

test "two assistants can swap hours that overlap" {
  handovers = [monday("Maria", "Paolo", 0, 24), monday("Paolo", "Maria", 0, 24)]
  expect staffing(overlapping, handovers).entries
    == [working("Maria", "Acme", [(11, 13)]), working("Paolo", "Acme", [(9, 12)])]
}

test "a stand-in can't take a quarter hour that they already work, or get it from two people" {
  expect staffing(overlapping, [monday("Maria", "Paolo", 0, 24)]) fails Doubled {
    stand_in: "Paolo",
    client: "Acme",
    slot: 44,
  }

  expect staffing(overlapping, [
    monday("Maria", "Ana", 0, 24),
    monday("Paolo", "Ana", 0, 24),
  ]) fails Doubled { stand_in: "Ana", client: "Acme", slot: 44 }
}
