{
  "New York": {
    "offset": "-05:00",
    "covers": {"from": "2027-01-01T00:00:00-05:00", "until": "2028-01-01T00:00:00-05:00"},
    "changes": [
      {"at": "2027-03-14T02:00:00-05:00", "offset": "-04:00"},
      {"at": "2027-11-07T02:00:00-04:00", "offset": "-05:00"}
    ]
  },
  "London": {
    "offset": "+00:00",
    "covers": {"from": "2027-01-01T00:00:00+00:00", "until": "2028-01-01T00:00:00+00:00"},
    "changes": [
      {"at": "2027-03-28T01:00:00Z", "offset": "+01:00"},
      {"at": "2027-10-31T01:00:00Z", "offset": "+00:00"}
    ]
  },
  "Sydney": {
    "offset": "+11:00",
    "covers": {"from": "2027-01-01T00:00:00+11:00", "until": "2028-01-01T00:00:00+11:00"},
    "changes": [
      {"at": "2027-04-04T03:00:00+11:00", "offset": "+10:00"},
      {"at": "2027-10-03T02:00:00+10:00", "offset": "+11:00"}
    ]
  }
}
