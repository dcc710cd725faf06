// Reads the plan's handovers.
part of plan_file

data HandoverInput {
  assistant: Name,
  stand_in: Name,
  client: Name?,
  first: time.Date,
  last: time.Date,
  from: ClockTime?,
  to: ClockTime?,
}

fn read_handovers(input: PlanInput, duties: Duties) -> List<Handover> {
  claim if succeeds { are_handovers_as_written(result, input.handovers) }

  // Under another spelling, a stand-in's clashes would be missed.
  claim if succeeds {
    every given in input.handovers { input.assistants.has(given.stand_in) }
  }

  assistants = Set.of(input.assistants)
  clients = Set.of(input.clients.map(client => client.name))
  var handovers = List<Handover>()
  for index, given in input.handovers {
    HandoverInput { assistant, stand_in, client, .. } = given
    for name in [assistant, stand_in] {
      if not assistants.has(name) {
        refuse("handovers", index, "{name} isn't one of the assistants")
      }
    }

    if stand_in == assistant {
      refuse("handovers", index, "{assistant} can't be their own stand-in")
    }

    if client is some(name) {
      if not clients.has(name) {
        refuse("handovers", index, "{name} isn't one of the clients")
      }

      if not duties.has((assistant, name)) {
        refuse("handovers", index, "{assistant} has no booking with {name}")
      }
    }

    window = window_of(given.first, given.last, given.from, given.to) catch e {
      refuse("handovers", index, e.message)
    }

    handovers.push(Handover { assistant, stand_in, client, window })
  }

  handovers
}

spec fn are_handovers_as_written(handovers: [Handover], inputs: [HandoverInput]) -> Bool {
  handovers.size == inputs.size and every at, given in inputs {
    handovers[at].assistant == given.assistant
      and handovers[at].stand_in == given.stand_in
      and handovers[at].client == given.client
      and is_window(handovers[at].window, given.first, given.last, given.from, given.to)
  }
}
