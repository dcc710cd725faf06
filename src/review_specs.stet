// The terms that the claims about agreed clashes use. None of this is built.
part of review

// True if the slot is in a clash that's longer than one of its clients allows.
pub spec fn is_too_long(entries: [Entry], plan: Plan, first: Int, second: Int, slot: Int) -> Bool {
  if not is_double_booked(entries, first, second, slot) { return false }
  (one, other) = (entries[first], entries[second])
  allowed = min(plan.max_overlap(one.client), plan.max_overlap(other.client))
  overlap_exceeds(one.coverage, other.coverage, slot, allowed)
}

pub spec fn has_long_clash(entries: [Entry], plan: Plan) -> Bool {
  any first: Int, second: Int, slot: Int { is_too_long(entries, plan, first, second, slot) }
}

// True if the slot is in a clash that includes the roster's first or last quarter hour.
spec fn is_at_edge(entries: [Entry], first: Int, second: Int, slot: Int) -> Bool {
  is_double_booked(entries, first, second, slot)
    and reaches_edge(entries[first].coverage, entries[second].coverage, slot)
}

pub spec fn has_edge_clash(entries: [Entry]) -> Bool {
  any first: Int, second: Int, slot: Int { is_at_edge(entries, first, second, slot) }
}

// True if two entries clash in a slot that either of them got through a handover.
spec fn clashes_as_stand_in(
  entries: [Entry],
  received: [Move],
  first: Int,
  second: Int,
  slot: Size,
) -> Bool {
  is_double_booked(entries, first, second, slot) and any move in received {
    move.stand_in == entries[first].assistant
      and (move.client == entries[first].client or move.client == entries[second].client)
      and move.slots.has(slot)
  }
}

pub spec fn has_stand_in_clash(entries: [Entry], received: [Move]) -> Bool {
  any first: Int, second: Int, slot: Size {
    clashes_as_stand_in(entries, received, first, second, slot)
  }
}

spec fn verdict_due(
  entries: [Entry],
  plan: Plan,
  received: [Move],
  first: Int,
  second: Int,
  slot: Int,
) -> Verdict {
  is_stand_ins = any at: Size {
    in_one_stretch(entries[first].coverage, entries[second].coverage, slot, at)
      and clashes_as_stand_in(entries, received, first, second, at)
  }

  if is_too_long(entries, plan, first, second, slot) { return :too_long }
  if is_stand_ins { return :stand_in }
  if is_at_edge(entries, first, second, slot) { return :at_edge }
  :agreed
}

spec fn Review.marks_rightly(
  self,
  clash: Clash,
  entries: [Entry],
  plan: Plan,
  received: [Move],
) -> Bool {
  every span in clash.spans {
    every slot: Int {
      if span.has(slot) {
        @verdict(clash, span)
          == verdict_due(entries, plan, received, clash.first, clash.second, slot)
      }
    }
  }
}

spec fn is_received(entry: Entry, received: [Move], slot: Size) -> Bool {
  any move in received {
    move.stand_in == entry.assistant and move.client == entry.client and move.slots.has(slot)
  }
}

spec fn are_of_entries(duties: [Compared], entries: [Entry], plan: Plan, received: [Move]) -> Bool {
  duties.size == entries.size and every at, duty in duties {
    duty.assistant == entries[at].assistant
      and duty.by_new == entries[at].coverage
      and duty.max_overlap == plan.max_overlap(entries[at].client)
      and every slot: Size {
        duty.received.has(slot) == is_received(entries[at], received, slot)
      }
  }
}

proof fn verdicts_are_due(duties: [Compared], entries: [Entry], plan: Plan, received: [Move]) {
  require are_of_entries(duties, entries, plan, received)

  claim every first: Int, second: Int, slot: Int {
    if is_double_booked(entries, first, second, slot) {
      verdict_at(duties[first], duties[second], slot)
        == verdict_due(entries, plan, received, first, second, slot)
    }
  }
}

proof fn marked_rightly(
  review: Review,
  clash: Clash,
  entries: [Entry],
  plan: Plan,
  received: [Move],
) {
  require are_of_entries(review.duties, entries, plan, received),
    clash.first < clash.second < entries.size
  require every span in clash.spans { span.has(span.start) }
  require every slot: Int {
    if covers(clash.spans, slot) { is_double_booked(entries, clash.first, clash.second, slot) }
  }

  claim review.marks_rightly(clash, entries, plan, received)

  verdicts_are_due(review.duties, entries, plan, received)
  starts_stand_for_spans(review.duties[clash.first], review.duties[clash.second], clash.spans)
}

spec fn are_all_lines_agreed(duties: [Compared], found: [Clash]) -> Bool {
  every clash in found {
    every span in clash.spans {
      verdict_at(duties[clash.first], duties[clash.second], span.start) == :agreed
    }
  }
}

spec fn are_all_slots_agreed(duties: [Compared], found: [Clash]) -> Bool {
  every first: Int, second: Int, slot: Size {
    if share_assistant(duties, first, second) and is_listed(found, first, second, slot) {
      verdict_at(duties[first], duties[second], slot) == :agreed
    }
  }
}

proof fn agreed_unless_amiss(review: Review, entries: [Entry], plan: Plan, received: [Move]) {
  require are_of_entries(review.duties, entries, plan, received)
  require every first: Int, second: Int, slot: Int {
    is_double_booked(entries, first, second, slot)
      == (is_listed(review.created, first, second, slot)
        or is_listed(review.existing, first, second, slot))
  }

  claim (are_all_slots_agreed(review.duties, review.created)
      and are_all_slots_agreed(review.duties, review.existing))
    == not (has_long_clash(entries, plan)
      or has_edge_clash(entries)
      or has_stand_in_clash(entries, received))

  verdicts_are_due(review.duties, entries, plan, received)
}
