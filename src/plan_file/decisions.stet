// Gives each of the plan's decisions to the duty that it's about.
part of plan_file

data Decision { assistant: Name, client: Name, date: time.Date, choice: Choice }

fn record_decisions(edit duties: Duties, decisions: [Decision]) {
  require every key, duty in duties {
    key == (duty.assistant, duty.client) and duty.decisions.is_empty()
  }

  claim if succeeds {
    every _, duty in duties { has_own_decisions(duty, decisions) }
  }

  claim if succeeds { differ_only_in_decisions(duties, old duties) }

  for index, decision in decisions {
    invariant every _, duty in duties { has_own_decisions(duty, decisions[..index]) }
    invariant differ_only_in_decisions(duties, old duties)

    edit duty = duties.get((decision.assistant, decision.client))
      else refuse("decisions", index, "{decision.assistant} has no booking with {decision.client}")
    day = decision.date.day_number()
    if duty.decisions.has(day) {
      refuse("decisions", index, "{decision.date} is already decided")
    }

    duty.decisions[day] = decision.choice
  }
}

spec fn has_own_decisions(duty: Duty, decisions: [Decision]) -> Bool {
  every day: Int, choice: Choice {
    (duty.decisions.get(day) == choice) == any decision in decisions {
      decision.assistant == duty.assistant
        and decision.client == duty.client
        and decision.date.day_number() == day
        and decision.choice == choice
    }
  }
}

spec fn differ_only_in_decisions(after: Duties, before: Duties) -> Bool {
  (every key, _ in before { after.has(key) }) and every key, duty in after {
    before.get(key) is some(was) and identical(duty, Duty { ..was, decisions: duty.decisions })
  }
}
