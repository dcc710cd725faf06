{
  "first_week": "2027-03-08",
  "weeks": 4,
  "assistants": ["Maria", "Paolo"],
  "clients": [
    {"name": "Acme", "zone": "New York"},
    {"name": "Brill", "zone": "London", "holidays": ["2027-03-26", "2027-03-29"]},
    {"name": "Coral", "zone": "Sydney"}
  ],
  "bookings": [
    {"assistant": "Maria", "client": "Brill", "days": ["tue", "fri"], "from": "09:00", "to": "14:00"},
    {"assistant": "Maria", "client": "Acme", "days": ["tue"], "from": "09:00", "to": "13:00"},
    {"assistant": "Paolo", "client": "Coral", "days": ["sat"], "from": "22:00", "to": "06:00"}
  ]
}
