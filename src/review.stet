// Gathers what a person needs to know before they use the new roster.
part review_specs

import ./agreement {
  Verdict, are_overlaps, in_one_stretch, judge, overlap_exceeds, reaches_edge,
  starts_stand_for_spans, verdict_at,
}
import ./clashes { Clash, Compared, find_clashes, is_listed, share_assistant }
import ./flags { Flag, find_flags }
import ./handover { HandoverTotal, Move }
import ./leave { work_on_leave, works_on_leave }
import ./period { Period }
import ./plan { Plan }
import ./roster { Entry }
import ./spans { Span, covers }
import ./writers { NewRoster, Written }

// `duties`, `flags` and `on_leave` have an item for each of the new roster's duties.
pub data Review {
  period: Period,
  duties: List<Compared>,
  flags: List<List<Flag>>,
  handovers: List<HandoverTotal>,
  has_leave: Bool,
  on_leave: List<List<Span>>,
  created: List<Clash>,
  existing: List<Clash>,
  cleared: List<Clash>,
  are_clashes_agreed: Bool,
}

pub spec fn is_double_booked(entries: [Entry], first: Int, second: Int, slot: Int) -> Bool {
  0 <= first < second < entries.size
    and entries[first].assistant == entries[second].assistant
    and entries[first].coverage.get(slot) == true
    and entries[second].coverage.get(slot) == true
}

pub spec fn has_work_on_leave(entries: [Entry], plan: Plan) -> Bool {
  any entry in entries {
    any slot: Int { works_on_leave(entry, plan.leave, plan.period, slot) }
  }
}

// Both rosters begin with the plan's duties. Any more in the new one were made for stand-ins, so
// they have no flags, and no hours in the old one.
pub fn Review.of(plan: Plan, new_roster: NewRoster, old_roster: Written) -> Review {
  require new_roster.written.entries.size >= plan.duties.size
  require old_roster.entries.size == plan.duties.size
  require every entry in new_roster.written.entries { entry.coverage.size == plan.period.slots() }
  require every entry in old_roster.entries { entry.coverage.size == plan.period.slots() }

  spec by_new = new_roster.written.entries
  spec by_old = old_roster.entries
  spec received = new_roster.received

  // Whatever the old roster says, nobody is double-booked in the new one without being listed.
  claim every first: Int, second: Int, slot: Int {
    if is_double_booked(by_new, first, second, slot) {
      is_listed(result.created, first, second, slot)
        or is_listed(result.existing, first, second, slot)
    }
  }

  // A clash is called new if the new roster has it and the old one doesn't, and only then.
  claim every first: Int, second: Int, slot: Int {
    if is_listed(result.created, first, second, slot) {
      is_double_booked(by_new, first, second, slot)
        and not is_double_booked(by_old, first, second, slot)
    }
  }

  claim every first: Int, second: Int, slot: Int {
    if is_listed(result.existing, first, second, slot) {
      is_double_booked(by_new, first, second, slot)
        and by_old[first].coverage[slot]
        and by_old[second].coverage[slot]
    }
  }

  // A clash that's said to be gone isn't in the new roster.
  claim every first: Int, second: Int, slot: Int {
    if is_listed(result.cleared, first, second, slot) {
      not is_double_booked(by_new, first, second, slot)
    }
  }

  // A line gets the verdict that's due to each of its slots, and none if it's only in the old
  // roster.
  claim every clash in result.created + result.existing {
    result.marks_rightly(clash, by_new, plan, received)
  }

  claim every clash in result.cleared {
    every span in clash.spans { result.verdict(clash, span) is none }
  }

  claim if has_long_clash(by_new, plan) { not result.is_all_clear() }
  claim if has_edge_clash(by_new) { not result.is_all_clear() }
  claim if has_stand_in_clash(by_new, received) { not result.is_all_clear() }

  // All work on leave is listed, whether it's the assistant's own or received, and no other work.
  claim result.on_leave.size == by_new.size and every at, entry in by_new {
    every slot: Int {
      covers(result.on_leave[at], slot) == works_on_leave(entry, plan.leave, plan.period, slot)
    }
  }

  claim if has_work_on_leave(by_new, plan) { result.has_leave and not result.is_all_clear() }

  // Nothing needs attention just when the report shows nothing that does.
  claim result.is_all_clear()
    == (are_all_lines_agreed(result.duties, result.created)
      and are_all_lines_agreed(result.duties, result.existing)
      and not has_work_on_leave(by_new, plan)
      and every duty in plan.duties {
        every flag in find_flags(duty, plan.period) { flag.decision is not none }
      })

  // It only needs attention if a clash is too long, at the edge or a stand-in's, someone works on
  // leave, or a flagged time is undecided.
  claim if not result.is_all_clear() {
    has_long_clash(by_new, plan)
      or has_edge_clash(by_new)
      or has_stand_in_clash(by_new, received)
      or has_work_on_leave(by_new, plan)
      or any duty in plan.duties {
        any flag in find_flags(duty, plan.period) { flag.decision is none }
      }
  }

  // The report takes its names and dates from these, and only shows the flags of these duties.
  claim result.period == plan.period and result.duties.size == by_new.size
  claim every at, duty in result.duties {
    duty.assistant == by_new[at].assistant and duty.client == by_new[at].client
  }

  claim result.flags.size == by_new.size
  claim every at, duty in plan.duties { result.flags[at] == find_flags(duty, plan.period) }
  claim every at in plan.duties.size..by_new.size { result.flags[at].is_empty() }

  slots = plan.period.slots()
  entries = new_roster.written.entries
  duties = compare(plan, entries, old_roster.entries, new_roster.received)
  flags = List.filled_by(entries.size, at => {
    if plan.duties.get(at) is some(duty) { find_flags(duty, plan.period) } else { List<Flag>() }
  })

  created = find_clashes(duties, slots, :created)
  existing = find_clashes(duties, slots, :existing)

  review = Review {
    period: plan.period,
    duties,
    flags,
    handovers: new_roster.totals,
    has_leave: not plan.leave.is_empty(),
    on_leave: entries.map(entry => work_on_leave(entry, plan.leave, plan.period)),
    created,
    existing,
    cleared: find_clashes(duties, slots, :cleared),
    are_clashes_agreed: are_agreed(duties, created) and are_agreed(duties, existing),
  }

  prove every clash in review.created + review.existing {
    review.marks_rightly(clash, by_new, plan, received)
  } by {
    marked_rightly(review, clash, by_new, plan, received)
  }

  proof agreed_unless_amiss(review, by_new, plan, received)

  review
}

fn compare(plan: Plan, by_new: [Entry], by_old: [Entry], received: [Move]) -> List<Compared> {
  claim result.size == by_new.size and every at, duty in result {
    every slot: Size {
      duty.received.has(slot) == is_received(by_new[at], received, slot)
    }
  }

  moves_to = received.group_by(move => (move.stand_in, move.client))
  List.filled_by(by_new.size, at => {
    Entry { assistant, client, coverage } = by_new[at]
    Compared {
      assistant,
      client,
      by_new: coverage,
      by_old: if at < by_old.size {
        by_old[at].coverage
      } else {
        List.filled(plan.period.slots(), false)
      },
      max_overlap: plan.max_overlap(client),
      received: slots_of(moves_to.get((assistant, client)) else []),
    }
  })
}

fn slots_of(moves: [Move]) -> Set<Size> {
  claim every slot: Size {
    result.has(slot) == any move in moves { move.slots.has(slot) }
  }

  Set.of(moves.flat_map(move => move.slots))
}

fn are_agreed(duties: [Compared], found: [Clash]) -> Bool {
  proved require every clash in found {
    share_assistant(duties, clash.first, clash.second)
      and are_overlaps(duties[clash.first], duties[clash.second], clash.spans)
  }

  claim result == are_all_slots_agreed(duties, found)
  claim result == are_all_lines_agreed(duties, found)

  prove every clash in found {
    every span in clash.spans {
      every slot: Size {
        if span.has(slot) {
          verdict_at(duties[clash.first], duties[clash.second], span.start)
            == verdict_at(duties[clash.first], duties[clash.second], slot)
        }
      }
    }
  } by {
    starts_stand_for_spans(duties[clash.first], duties[clash.second], clash.spans)
  }

  found.all(clash => clash.spans.all(span => {
    judge(duties[clash.first], duties[clash.second], span.start) == :agreed
  }))
}

// A span that only the old roster has gets no verdict.
pub fn Review.verdict(self, clash: Clash, span: Span) -> Verdict? {
  claim result == verdict_at(@duties[clash.first], @duties[clash.second], span.start)

  judge(@duties[clash.first], @duties[clash.second], span.start)
}

pub fn Review.is_all_clear(self) -> Bool {
  @are_clashes_agreed
    and @on_leave.all(of_duty => of_duty.is_empty())
    and @flags.all(of_duty => of_duty.all(flag => flag.decision is not none))
}
