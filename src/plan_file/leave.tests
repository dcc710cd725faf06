import ../examples { march }

test "leave is for whole days, or ends the next day unless `to` is later than `from`" {
  (times, window) = each(
    ("", march(2, 4)),
    (`, "from": null, "to": null`, march(2, 4)),
    (`, "from": "21:00", "to": "22:00"`, march(2, 4, start_hour: 21, hours: 1)),
    (`, "from": "21:00", "to": "04:00"`, march(2, 4, start_hour: 21, hours: 7)),
    (`, "from": "21:00", "to": "21:00"`, march(2, 4, start_hour: 21, hours: 24)),
  )

  entry = `{"assistant": "José", "first": "2027-03-02", "last": "2027-03-04"` + times + "}"
  expect read(with_list("leave", [entry])).leave == [Leave { assistant: "José", window }]
}

test "a mistake in leave is refused, even outside the roster's weeks" {
  entry = `{"assistant": "Maria", "first": "2030-06-01", "last": "2030-06-02", `
    + `"from": "21:00", "to": "22:00"}`
  (right, wrong, message) = each(
    ("Maria", "maria", "leave[1]: maria isn't one of the assistants"),
    ("06-02", "05-31", "leave[1]: last is before first"),
    (`, "from": "21:00"`, "", "leave[1]: from and to must be given together"),
    (`, "to": "22:00"`, "", "leave[1]: from and to must be given together"),
    ("21:00", "21:10", `"leave[1].from": must be on a quarter hour`),
    ("22:00", "22:00:01", `"leave[1].to": must be on a quarter hour`),
  )

  expect read(with_list("leave", [entry, entry.replace(right, wrong)])) fails BadInput { message }
}
