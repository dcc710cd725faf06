// Adds a client who has no booking.
fn with_max_overlap(value: Str) -> Text {
  coral = `{"name": "Coral", "zone": "East", "max_overlap": ` + value + "}, "
  sample.replace(`"clients": [`, `"clients": [` + coral)
}

test "max_overlap is read in quarter hours, and is 00:00 if it's left out" {
  (value, length) = each((`"00:00"`, 0), (`"01:15:00"`, 5), (`"23:45"`, 95), ("null", 0))
  plan = read(with_max_overlap(value))
  expect (plan.max_overlap("Coral"), plan.max_overlap("Acme")) == (length, 0)
}

test "a wrong max_overlap is refused by name, even for a client with no booking" {
  value =
    each(`"00:20"`, `"01:00:01"`, `"24:00"`, `"-00:15"`, `"1:00"`, `""`, "0", "900000", "true")
  _ = read(with_max_overlap(value)) catch BadInput { message } {
    expect message.contains("clients[0].max_overlap")
    return
  }

  panic("{value} was accepted")
}

test "however a max_overlap is spelled, it's read as a length, or refused as one" {
  hours = each("", "0", "1", "00", "01", "23", "24", "99", "100", "-01", "+01", " 01")
  rest = each("", ":", ":0", ":00", ":45", ":60", ".30", "h", ":00 ", ":45:00")
  given = json.quote(hours + rest)
  if hours is "00" | "01" | "23" and rest is ":00" | ":45" | ":45:00" {
    expect quarters.hours_text(read(with_max_overlap(given)).max_overlap("Coral"))
      == hours + rest[..3]
  } else {
    expect read(with_max_overlap(given)) fails BadInput {
      message: `"clients[0].max_overlap": must be a length from 00:00 to 23:45, such as 01:00`,
    }
  }
}
