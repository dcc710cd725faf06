const covers_2027: Str =
  `"covers": {"from": "2027-01-01T00:00:00-05:00", "until": "2028-01-01T00:00:00-05:00"}, `

fn zone_with(changes: [Str]) -> Text {
  rows = changes.map(at => `{"offset": "-04:00", "at": "` + at + `"}`)
  `{"New York": {"offset": "-05:00", ` + covers_2027 + `"changes": [` + rows.join(",") + "]}}"
}

test "a change's time may be written in UTC or by the local clock" {
  clocks = read_clocks(zone_with([each("2027-03-14T07:00:00Z", "2027-03-14T02:00:00-05:00")]))
  at = quarters.midnight(time.Date { year: 2027, month: 3, day: 14 }) + 7 * 4
  expect clocks["New York"].first_offset == -20
  expect clocks["New York"].changes == [Change { at, offset: -16 }]
}

test "an offset reads back" (offset: UtcOffset) { expect UtcOffset.read("{offset}") == offset }

test "an offset has a sign, and is in quarter hours" {
  expect UtcOffset.read("+05:45") == UtcOffset { quarters: 23 }
  expect UtcOffset.read("-03:30") == UtcOffset { quarters: -14 }
  expect UtcOffset.read(each("", "+", "05:00", "+5", "+05:20", "+24:00", "−05:00")) is none
}

test "a change must be on a quarter hour, and in order" {
  expect read_clocks(zone_with([
    each("2027-03-14T07:01:00Z", "2027-03-14T07:00:00.5Z"),
  ])) fails BadInput { message: "New York.changes[0]: must be on a quarter hour" }
  expect read_clocks(zone_with(["2027-11-07T06:00:00Z", "2027-03-14T07:00:00Z"])) fails BadInput {
    message: "New York.changes[1]: must be at least two days after the change before it",
  }
}

test "a mistake in a zone is refused with the zone's name" {
  (right, wrong, message) = each(
    (`"offset": "-05:00", `, "", `"New York.offset": is needed`),
    (
      "-04:00",
      "+04:00",
      "New York.changes[0]: the offset goes from -05:00 to +04:00, which is more than three hours. "
        + `Correct it, or add "confirmed": true if it's right`,
    ),
    (
      "-04:00",
      "-05:00",
      "New York.changes[0]: the offset goes from -05:00 to -05:00, which is no change. "
        + `Correct it, or add "confirmed": true if it's right`,
    ),
    (`"-04:00"`, "-4", `"New York.changes[0].offset": must be a string`),
    (
      "00Z",
      "00",
      `"New York.changes[0].at": must be a date and time, such as 2026-01-02T03:04:05Z`,
    ),
    ("]}", `]}, "New York": {` + covers_2027 + `"offset": "-05:00"}`, `"New York": appears twice`),
  )

  text = zone_with(["2027-03-14T07:00:00Z"]).replace(right, wrong)
  expect read_clocks(text) fails BadInput { message }
}

test "a zone that's listed twice, or a misspelled field, is refused" {
  rest = each(`}, "A": {` + covers_2027 + `"offset": "+02:00"`, `, "chnages": []`)
  text = `{"A": {` + covers_2027 + `"offset": "+01:00"` + rest + "}}"
  expect read_clocks(text) fails BadInput { .. }
}

test "a table covers what it says, and keeps a change that's outside that" {
  clock = read_clocks(zone_with(["2026-03-08T07:00:00Z"]))["New York"]
  from = quarters.midnight(time.Date { year: 2027, month: 1, day: 1 }) + 5 * 4
  expect clock.covers == CoveredTime { from, until: from + 365 * 96 }
  expect clock.changes.size == 1
}

test "a table without a valid covers is refused by name, even if it has no changes" {
  (from, until) = ("2027-01-01T00:00:00-05:00", "2028-01-01T00:00:00-05:00")
  (right, wrong, message) = each(
    (covers_2027, "", `"New York.covers": is needed`),
    (covers_2027, `"covers": null, `, `"New York.covers": is null`),
    (`"from": "2027-01-01T00:00:00-05:00", `, "", `"New York.covers.from": is needed`),
    (`, "until": "2028-01-01T00:00:00-05:00"`, "", `"New York.covers.until": is needed`),
    (
      until,
      "2028-01-01",
      `"New York.covers.until": must be a date and time, such as 2026-01-02T03:04:05Z`,
    ),
    (from, "2027-01-01T00:05:00Z", "New York.covers.from: must be on a quarter hour"),
    (until, "2027-12-31T23:59:59Z", "New York.covers.until: must be on a quarter hour"),
    (until, "2027-01-01T05:00:00Z", "New York.covers: until must be later than from"),
    (until, "2027-01-01T04:45:00Z", "New York.covers: until must be later than from"),
  )

  expect read_clocks(zone_with([]).replace(right, wrong)) fails BadInput { message }
}

test "a zone without a covers is named as it reads, however its JSON spells it" {
  (spelled, name) = each(
    ("São Paulo", "São Paulo"),
    (`S\u00e3o Paulo`, "São Paulo"),
    (`America\/Phoenix`, "America/Phoenix"),
  )

  message = "\"{name}.covers\": is needed"
  expect read_clocks(`{"` + spelled + `": {"offset": "-03:00"}}`) fails BadInput { message }
}
