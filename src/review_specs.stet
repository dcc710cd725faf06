// The terms and lemmas that the claims about a review use. None of this is built.
part of review

spec fn is_double_booked(entries: [Entry], first: Int, second: Int, slot: Int) -> Bool {
  0 <= first < second < entries.size
    and entries[first].assistant == entries[second].assistant
    and entries[first].worked.get(slot) == true
    and entries[second].worked.get(slot) == true
}

// True if the slot is in a clash that's longer than one of its clients allows.
spec fn is_too_long(entries: [Entry], plan: Plan, first: Int, second: Int, slot: Int) -> Bool {
  if not is_double_booked(entries, first, second, slot) { return false }
  (one, other) = (entries[first], entries[second])
  allowed = min(plan.max_overlap(one.client), plan.max_overlap(other.client))
  overlap_exceeds(one.worked, other.worked, slot, allowed)
}

pub spec fn has_long_clash(entries: [Entry], plan: Plan) -> Bool {
  any first: Int, second: Int, slot: Int { is_too_long(entries, plan, first, second, slot) }
}

// True if the slot is in a clash that includes the roster's first or last quarter hour.
spec fn is_at_edge(entries: [Entry], first: Int, second: Int, slot: Int) -> Bool {
  is_double_booked(entries, first, second, slot)
    and reaches_edge(entries[first].worked, entries[second].worked, slot)
}

pub spec fn has_edge_clash(entries: [Entry]) -> Bool {
  any first: Int, second: Int, slot: Int { is_at_edge(entries, first, second, slot) }
}

spec fn is_received(entry: Entry, received: [Move], slot: Size) -> Bool {
  any move in received {
    move.stand_in == entry.assistant and move.client == entry.client and move.slots.has(slot)
  }
}

// True if two entries clash in a slot that either of them got through a handover.
spec fn clashes_as_stand_in(
  entries: [Entry],
  received: [Move],
  first: Int,
  second: Int,
  slot: Size,
) -> Bool {
  is_double_booked(entries, first, second, slot)
    and (is_received(entries[first], received, slot)
      or is_received(entries[second], received, slot))
}

pub spec fn has_stand_in_clash(entries: [Entry], received: [Move]) -> Bool {
  any first: Int, second: Int, slot: Size {
    clashes_as_stand_in(entries, received, first, second, slot)
  }
}

pub spec fn has_work_on_leave(entries: [Entry], plan: Plan) -> Bool {
  any entry in entries {
    any slot: Int { works_on_leave(entry, plan.leave, plan.period, slot) }
  }
}

pub spec fn has_undecided_time(plan: Plan) -> Bool {
  any duty in plan.duties {
    any flag in find_flags(duty, plan.period) { flag.decision is none }
  }
}

// The verdict that README.md gives, in terms of the roster, the plan and the handovers' moves.
// agreement.stet has only two parties to go by, so its `verdict_at` would be wrong along with them
// if one got another client's max_overlap or another duty's moves. This one wouldn't.
spec fn verdict_due(
  entries: [Entry],
  plan: Plan,
  received: [Move],
  first: Int,
  second: Int,
  slot: Int,
) -> Verdict {
  is_stand_ins = any at: Size {
    in_one_stretch(entries[first].worked, entries[second].worked, slot, at)
      and clashes_as_stand_in(entries, received, first, second, at)
  }

  if is_too_long(entries, plan, first, second, slot) { return :too_long }
  if is_stand_ins { return :stand_in }
  if is_at_edge(entries, first, second, slot) { return :at_edge }
  :agreed
}

spec fn has_clash(judged: [JudgedClash], first: Int, second: Int, slot: Int) -> Bool {
  any clash in judged {
    clash.first == first and clash.second == second and clash.span.has(slot)
  }
}

spec fn are_agreed(judged: [JudgedClash]) -> Bool {
  every clash in judged { clash.verdict == :agreed }
}

spec fn JudgedClash.is_judged_rightly(
  self,
  entries: [Entry],
  plan: Plan,
  received: [Move],
) -> Bool {
  @span.has(@span.start) and every slot: Int {
    if @span.has(slot) {
      @verdict == verdict_due(entries, plan, received, @first, @second, slot)
    }
  }
}

spec fn JudgedClash.is_judged_by_start(self, parties: [Party]) -> Bool {
  @first < @second < parties.size
    and @span.has(@span.start)
    and @verdict == verdict_at(parties[@first], parties[@second], @span.start)
}

spec fn are_parties_of(parties: [Party], entries: [Entry], plan: Plan, received: [Move]) -> Bool {
  parties.size == entries.size and every at, party in parties {
    party.worked == entries[at].worked
      and party.max_overlap == plan.max_overlap(entries[at].client)
      and every slot: Size {
        party.received.has(slot) == is_received(entries[at], received, slot)
      }
  }
}

// With the right parties, `verdict_at` and `verdict_due` agree.
proof fn verdicts_are_due(parties: [Party], entries: [Entry], plan: Plan, received: [Move]) {
  require are_parties_of(parties, entries, plan, received)

  claim every first: Int, second: Int, slot: Int {
    if is_double_booked(entries, first, second, slot) {
      verdict_at(parties[first], parties[second], slot)
        == verdict_due(entries, plan, received, first, second, slot)
    }
  }
}

proof fn judged_rightly(
  judged: [JudgedClash],
  parties: [Party],
  entries: [Entry],
  plan: Plan,
  received: [Move],
) {
  require are_parties_of(parties, entries, plan, received)
  require every clash in judged { clash.is_judged_by_start(parties) }
  require every first: Int, second: Int, slot: Int {
    if has_clash(judged, first, second, slot) { is_double_booked(entries, first, second, slot) }
  }

  claim every clash in judged { clash.is_judged_rightly(entries, plan, received) } by {
    // A span has the verdict that's due at its start, and all its slots are in that one stretch.
    verdicts_are_due(parties, entries, plan, received)
    prove every slot: Int {
      if clash.span.has(slot) { has_clash(judged, clash.first, clash.second, slot) }
    }

    start_stands_for_span(parties[clash.first], parties[clash.second], clash.span)
  }
}

proof fn agreed_unless_amiss(
  created: [JudgedClash],
  existing: [JudgedClash],
  entries: [Entry],
  plan: Plan,
  received: [Move],
) {
  require every clash in created { clash.is_judged_rightly(entries, plan, received) }
  require every clash in existing { clash.is_judged_rightly(entries, plan, received) }
  require every first: Int, second: Int, slot: Int {
    is_double_booked(entries, first, second, slot)
      == (has_clash(created, first, second, slot) or has_clash(existing, first, second, slot))
  }

  claim (are_agreed(created) and are_agreed(existing))
    == not (has_long_clash(entries, plan)
      or has_edge_clash(entries)
      or has_stand_in_clash(entries, received))

  spec is_agreement_due = every first: Int, second: Int, slot: Int {
    if is_double_booked(entries, first, second, slot) {
      verdict_due(entries, plan, received, first, second, slot) == :agreed
    }
  }

  prove every clash in created {
    has_clash(created, clash.first, clash.second, clash.span.start)
  }

  prove every clash in existing {
    has_clash(existing, clash.first, clash.second, clash.span.start)
  }

  prove (are_agreed(created) and are_agreed(existing)) == is_agreement_due
}
