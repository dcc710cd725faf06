test "a short zone is named once, with what it covers and what the roster needs" {
  (from, until, covered) = each(
    (
      "2027-02-28T11:15:00-05:00",
      "2028-01-01T00:00:00-05:00",
      "2027-03-01T00:15:00+08:00 until 2028-01-01T13:00:00+08:00",
    ),
    (
      "2028-01-01T00:00:00Z",
      "9999-12-31T23:45:00-05:00",
      "2028-01-01T08:00:00+08:00 until +010000-01-01T12:45:00+08:00",
    ),
    (
      "0000-01-01T00:00:00+11:00",
      "1970-01-01T00:00:00+11:00",
      "-000001-12-31T21:00:00+08:00 until 1969-12-31T21:00:00+08:00",
    ),
  )

  covers = `{"from": "` + from + `", "until": "` + until + `"}`
  clocks = clock_file.read_clocks(`{"East": {"offset": "-05:00", "covers": ` + covers + "}}")
  message = "the roster needs clock tables that cover 2027-03-01T00:00:00+08:00 until "
    + "2027-03-15T00:00:00+08:00, but \"East\" covers {covered}"
  expect read_plan(sample, clocks) fails BadInput { message }
}
