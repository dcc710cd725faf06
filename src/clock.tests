const covers = CoveredTime { from: 0, until: 3000 }

// Goes forward an hour at instant 1000, and back at 2000.
fn summer_time() -> ClockTable {
  var clock = ClockTable.new(-20, covers)
  clock.add(Change { at: 1000, offset: -16 })
  clock.add(Change { at: 2000, offset: -20 })
  clock
}

test "the hour that the clock jumps over is skipped" {
  clock = summer_time()
  expect clock.find(979) == :once(999)
  expect clock.find(980) == :skipped(earlier: 996, later: 1000)
  expect clock.find(983) == :skipped(earlier: 999, later: 1003)
  expect clock.find(984) == :once(1000)
}

test "the hour that the clock goes back over is repeated" {
  clock = summer_time()
  expect clock.find(1979) == :once(1995)
  expect clock.find(1980) == :repeated(first: 1996, second: 2000)
  expect clock.find(1983) == :repeated(first: 1999, second: 2003)
  expect clock.find(1984) == :once(2004)
}

test "the first and last offsets hold outside the table" {
  expect summer_time().find(-1_000_000) == :once(-999_980)
  expect summer_time().find(1_000_000) == :once(1_000_020)
  expect ClockTable.new(23, covers).find(100) == :once(77)
}

test "a whole day can be skipped, as Samoa's was" {
  var clock = ClockTable.new(-40, covers)
  clock.add(Change { at: 1000, offset: 56, is_confirmed: true })
  expect clock.find(959) == :once(999) and clock.find(1056) == :once(1000)
  expect clock.find(each(960..1056)) is :skipped(_, _)
}

test "a change must come at least two days after the last" {
  var clock = summer_time()
  expect clock.add(Change { at: each(500, 2000, 2191), offset: -16 }) fails ChangeTooSoon {}
  clock.add(Change { at: 2192, offset: -16 })
}

test "a change of nothing, or of more than three hours, has to be confirmed" {
  var clock = summer_time()
  offset = each(-33, -20, -7)
  expect clock.add(Change { at: 2500, offset }) fails UnconfirmedChange { before: -20 }
  clock.add(Change { at: 2500, offset, is_confirmed: true })
}
