import ../examples { all_2027, date }

test "bookings are gathered into a duty for each assistant and client" {
  maria = Duty {
    assistant: "Maria",
    client: "Acme",
    clock: ClockTable.new(-20, all_2027),
    old_offset: -20,
    shifts: [
      WeeklyShift { weekday: 1, start: 88, length: 33 },
      WeeklyShift { weekday: 7, start: 88, length: 33 },
      WeeklyShift { weekday: 3, start: 95, length: 1 },
    ],
    holidays: Set.of([Int(date(3, 5).day_number())]),
    decisions: Map.of_pairs([(date(3, 14).day_number(), :drop), (date(11, 7).day_number(), :both)]),
  }

  jose = Duty {
    assistant: "José",
    client: "Brill",
    clock: ClockTable.new(-20, all_2027),
    old_offset: -16,
    shifts: [WeeklyShift { weekday: 2, start: 36, length: 96 }],
  }

  ranks = Ranks {
    assistants: Map.of_pairs([("Maria", 0), ("José", 1)]),
    clients: Map.of_pairs([("Acme", 0), ("Brill", 1)]),
  }

  expect read(sample) == Plan { period: Period.new(date(3, 1), 2), duties: [maria, jose], ranks }
}
