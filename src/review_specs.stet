// The terms that the claims about agreed clashes use. None of this is built.
part of review

// True if the slot is in a clash that's longer than one of its clients allows.
pub spec fn is_too_long(entries: [Entry], plan: Plan, first: Int, second: Int, slot: Int) -> Bool {
  if not is_double_booked(entries, first, second, slot) { return false }
  (one, other) = (entries[first], entries[second])
  allowed = min(plan.max_overlap(one.client), plan.max_overlap(other.client))
  overlap_exceeds(one.coverage, other.coverage, slot, allowed)
}

pub spec fn has_long_clash(entries: [Entry], plan: Plan) -> Bool {
  any first: Int, second: Int, slot: Int { is_too_long(entries, plan, first, second, slot) }
}

// True if the slot is in a clash that includes the roster's first or last quarter hour.
spec fn is_at_edge(entries: [Entry], first: Int, second: Int, slot: Int) -> Bool {
  is_double_booked(entries, first, second, slot)
    and reaches_edge(entries[first].coverage, entries[second].coverage, slot)
}

pub spec fn has_edge_clash(entries: [Entry]) -> Bool {
  any first: Int, second: Int, slot: Int { is_at_edge(entries, first, second, slot) }
}

// True if two entries clash in a slot that either of them got through a handover.
spec fn clashes_as_stand_in(
  entries: [Entry],
  received: [Move],
  first: Int,
  second: Int,
  slot: Size,
) -> Bool {
  is_double_booked(entries, first, second, slot) and any move in received {
    move.stand_in == entries[first].assistant
      and (move.client == entries[first].client or move.client == entries[second].client)
      and move.slots.has(slot)
  }
}

pub spec fn has_stand_in_clash(entries: [Entry], received: [Move]) -> Bool {
  any first: Int, second: Int, slot: Size {
    clashes_as_stand_in(entries, received, first, second, slot)
  }
}

spec fn verdict_due(entries: [Entry], plan: Plan, first: Int, second: Int, slot: Int) -> Verdict {
  if is_too_long(entries, plan, first, second, slot) { return :too_long }
  if is_at_edge(entries, first, second, slot) { return :at_edge }
  :agreed
}

spec fn Review.marks_rightly(self, clash: Clash, entries: [Entry], plan: Plan) -> Bool {
  every span in clash.spans {
    every slot: Int {
      if span.has(slot) {
        @verdict(clash, span) == verdict_due(entries, plan, clash.first, clash.second, slot)
      }
    }
  }
}

proof fn marked_rightly(review: Review, clash: Clash, entries: [Entry], plan: Plan) {
  require review.duties.size == entries.size, clash.first < clash.second < entries.size
  require every at, duty in review.duties {
    duty.by_new == entries[at].coverage and duty.max_overlap == plan.max_overlap(entries[at].client)
  }

  require every span in clash.spans { span.has(span.start) }
  require every slot: Int {
    if covers(clash.spans, slot) { is_double_booked(entries, clash.first, clash.second, slot) }
  }

  claim review.marks_rightly(clash, entries, plan)

  starts_stand_for_spans(review.duties[clash.first], review.duties[clash.second], clash.spans)
}
