import ./examples { in_hours, march, spring_week, working }

// Maria works from 20:00 on Tuesday 9 March to 04:00 the next day.
fn hours_on_leave(assistant: Str, windows: [Window]) -> List<(Int, Int)> {
  leave = windows.map(window => Leave { assistant, window })
  in_hours(work_on_leave(working("Maria", "Acme", [(44, 52)]), leave, spring_week))
}

test "just the work that's within the assistant's own leave is found" {
  expect hours_on_leave("Maria", [march(9, 9)]) == [(44, 48)]
  expect hours_on_leave("Maria", [march(11, 31)]).is_empty()
  expect hours_on_leave("Paolo", [march(9, 9)]).is_empty()
}

test "leave that overlaps or touches makes one stretch, and stretches are in order" {
  expect hours_on_leave("Maria", [march(10, 10), march(9, each(9, 10))]) == [(44, 52)]
  expect hours_on_leave("Maria", [march(10, 10), march(9, 9, start_hour: 21, hours: 1)])
    == [(45, 46), (48, 52)]
}
