// Reads the plan's leave.
part of plan_file

data LeaveInput {
  assistant: Name,
  first: time.Date,
  last: time.Date,
  from: ClockTime?,
  to: ClockTime?,
}

fn read_leave(input: PlanInput) -> List<Leave> {
  claim if succeeds { is_leave_as_written(result, input.leave) }

  // Under another spelling, the assistant's work would be missed.
  claim if succeeds {
    every given in input.leave { input.assistants.has(given.assistant) }
  }

  assistants = Set.of(input.assistants)
  var leave = List<Leave>()
  for index, given in input.leave {
    if not assistants.has(given.assistant) {
      refuse("leave", index, "{given.assistant} isn't one of the assistants")
    }

    window = window_of(given.first, given.last, given.from, given.to) catch e {
      refuse("leave", index, e.message)
    }

    leave.push(Leave { assistant: given.assistant, window })
  }

  leave
}

spec fn is_leave_as_written(leave: [Leave], inputs: [LeaveInput]) -> Bool {
  leave.size == inputs.size and every at, given in inputs {
    leave[at].assistant == given.assistant
      and is_window(leave[at].window, given.first, given.last, given.from, given.to)
  }
}
