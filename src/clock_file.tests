fn zone_with(changes: [Str]) -> Text {
  rows = changes.map(at => `{"offset": "-04:00", "at": "` + at + `"}`)
  `{"New York": {"offset": "-05:00", "changes": [` + rows.join(",") + "]}}"
}

test "a change's time may be written in UTC or by the local clock" {
  clocks = read_clocks(zone_with([each("2027-03-14T07:00:00Z", "2027-03-14T02:00:00-05:00")]))
  at = quarters.midnight(time.Date { year: 2027, month: 3, day: 14 }) + 7 * 4
  expect clocks["New York"].first_offset == -20
  expect clocks["New York"].changes == [Change { at, offset: -16 }]
}

test "an offset reads back" (offset: UtcOffset) { expect UtcOffset.read("{offset}") == offset }

test "an offset has a sign, and is in quarter hours" {
  expect UtcOffset.read("+05:45") == UtcOffset { quarters: 23 }
  expect UtcOffset.read("-03:30") == UtcOffset { quarters: -14 }
  expect UtcOffset.read(each("", "+", "05:00", "+5", "+05:20", "+24:00", "−05:00")) is none
}

test "a change must be on a quarter hour, and in order" {
  expect read_clocks(zone_with([
    each("2027-03-14T07:01:00Z", "2027-03-14T07:00:00.5Z"),
  ])) fails BadInput { message: "New York.changes[0]: must be on a quarter hour" }
  expect read_clocks(zone_with(["2027-11-07T06:00:00Z", "2027-03-14T07:00:00Z"])) fails BadInput {
    message: "New York.changes[1]: must be at least two days after the change before it",
  }
}

test "a mistake in a zone is refused with the zone's name" {
  (right, wrong, message) = each(
    (`"offset": "-05:00", `, "", `"New York.offset": is needed`),
    (`"-04:00"`, "-4", `"New York.changes[0].offset": must be a string`),
    (
      "00Z",
      "00",
      `"New York.changes[0].at": must be a date and time, such as 2026-01-02T03:04:05Z`,
    ),
    ("]}", `]}, "New York": {"offset": "-05:00"}`, `"New York": appears twice`),
  )

  text = zone_with(["2027-03-14T07:00:00Z"]).replace(right, wrong)
  expect read_clocks(text) fails BadInput { message }
}

test "a zone that's listed twice, or a misspelled field, is refused" {
  expect read_clocks(`{"A": {"offset": "+01:00"}, "A": {"offset": "+02:00"}}`) fails BadInput { .. }
  expect read_clocks(`{"A": {"offset": "+01:00", "chnages": []}}`) fails BadInput { .. }
}
