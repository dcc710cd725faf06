import ../examples { march }

const sample_handover = `{"assistant": "Maria", "stand_in": "José", "client": "Acme", `
  + `"first": "2027-03-20", "last": "2027-03-21", "from": "21:00", "to": "22:00"}`

test "a handover is read with its client and its hours" {
  window = march(20, 21, start_hour: 21, hours: 1)
  expect read(with_list("handovers", [sample_handover])).handovers
    == [Handover { assistant: "Maria", stand_in: "José", client: "Acme", window }]
}

test "a handover for all clients needs no booking" {
  entry = `{"assistant": "Ana", "stand_in": "José", "first": "2027-03-02", "last": "2027-03-02"}`
  expect read(with_list("handovers", [entry]).replace(`"José"]`, `"José", "Ana"]`)).handovers
    == [Handover { assistant: "Ana", stand_in: "José", client: none, window: march(2, 2) }]
}

test "a mistake in a handover is refused, even outside the roster's weeks" {
  (right, wrong, message) = each(
    ("Maria", "maria", "handovers[1]: maria isn't one of the assistants"),
    ("José", "Jose", "handovers[1]: Jose isn't one of the assistants"),
    ("Acme", "Acne", "handovers[1]: Acne isn't one of the clients"),
    ("José", "Maria", "handovers[1]: Maria can't be their own stand-in"),
    ("Acme", "Brill", "handovers[1]: Maria has no booking with Brill"),
    ("03-21", "03-19", "handovers[1]: last is before first"),
    (`, "from": "21:00"`, "", "handovers[1]: from and to must be given together"),
    (`, "to": "22:00"`, "", "handovers[1]: from and to must be given together"),
    ("21:00", "21:10", `"handovers[1].from": must be on a quarter hour`),
    ("22:00", "22:05", `"handovers[1].to": must be on a quarter hour`),
  )

  text = with_list("handovers", [sample_handover, sample_handover.replace(right, wrong)])
  expect read(text) fails BadInput { message }
}
