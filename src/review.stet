// Gathers what a person needs to know before they use the new roster.
part review_specs

import ./agreement {
  Party, Verdict, in_one_stretch, judge, overlap_exceeds, reaches_edge, start_stands_for_span,
  verdict_at,
}
import ./clashes { Compared, Status, clashes_at, find_clashes, is_listed, share_assistant }
import ./flags { Flag, find_flags }
import ./handover { HandoverTotal, Move }
import ./leave { work_on_leave, works_on_leave }
import ./period { Period }
import ./plan { Plan }
import ./roster { Entry }
import ./spans { Span, in_spans }
import ./writers { NewRoster, Written }

// A clash is `created` if only the new roster has it, `existing` if both do, and `cleared` if only
// the old one does. `has_leave` is true if the plan lists any leave, even in other weeks.
pub data Review {
  period: Period,
  duties: List<DutyReview>,
  handovers: List<HandoverTotal>,
  has_leave: Bool,
  created: List<JudgedClash>,
  existing: List<JudgedClash>,
  cleared: List<JudgedClash>,
}

pub data DutyReview { hours: Compared, flags: List<Flag>, on_leave: List<Span> }

// One span of a clash, which gets one line in the report. `first` and `second` are positions in the
// review's duties. It has no verdict if only the old roster has it.
pub data JudgedClash { first: Size, second: Size, span: Span, verdict: Verdict? }

// Both rosters begin with the plan's duties. Any more in the new one were made for stand-ins, so
// they have no flags, and no hours in the old one.
pub fn Review.of(plan: Plan, new_roster: NewRoster, old_roster: Written) -> Review {
  require new_roster.written.entries.size >= plan.duties.size
  require old_roster.entries.size == plan.duties.size
  require every entry in new_roster.written.entries { entry.worked.size == plan.period.slots() }
  require every entry in old_roster.entries { entry.worked.size == plan.period.slots() }

  spec by_new = new_roster.written.entries
  spec by_old = old_roster.entries
  spec received = new_roster.received

  // **The rule for all clear.** These five things need attention, and nothing else does.
  claim result.is_all_clear()
    == not (has_long_clash(by_new, plan)
      or has_edge_clash(by_new)
      or has_stand_in_clash(by_new, received)
      or has_work_on_leave(by_new, plan)
      or has_undecided_time(plan))

  // The first three are the reasons why a clash isn't agreed, so it follows that the report's marks
  // always show which clashes need attention.
  claim result.is_all_clear()
    == (are_agreed(result.created)
      and are_agreed(result.existing)
      and not has_work_on_leave(by_new, plan)
      and not has_undecided_time(plan))

  // Whatever the old roster says, nobody is double-booked in the new one without being listed.
  claim every first: Int, second: Int, slot: Int {
    if is_double_booked(by_new, first, second, slot) {
      has_clash(result.created, first, second, slot)
        or has_clash(result.existing, first, second, slot)
    }
  }

  // A clash is called new if the new roster has it and the old one doesn't, and only then.
  claim every first: Int, second: Int, slot: Int {
    if has_clash(result.created, first, second, slot) {
      is_double_booked(by_new, first, second, slot)
        and not is_double_booked(by_old, first, second, slot)
    }
  }

  claim every first: Int, second: Int, slot: Int {
    if has_clash(result.existing, first, second, slot) {
      is_double_booked(by_new, first, second, slot)
        and by_old[first].worked[slot]
        and by_old[second].worked[slot]
    }
  }

  // A clash that's said to be gone isn't in the new roster.
  claim every first: Int, second: Int, slot: Int {
    if has_clash(result.cleared, first, second, slot) {
      not is_double_booked(by_new, first, second, slot)
    }
  }

  // A span gets the verdict that's due to each of its slots, and none if it's only in the old
  // roster.
  claim every clash in result.created + result.existing {
    clash.is_judged_rightly(by_new, plan, received)
  }

  claim every clash in result.cleared { clash.verdict is none }

  // The report takes its names and dates from these.
  claim result.period == plan.period and result.duties.size == by_new.size
  claim every at, duty in result.duties {
    duty.hours.assistant == by_new[at].assistant and duty.hours.client == by_new[at].client
  }

  // Each booked duty has its own flags, and a duty that was made for a stand-in has none.
  claim every at, duty in plan.duties { result.duties[at].flags == find_flags(duty, plan.period) }
  claim every at in plan.duties.size..by_new.size { result.duties[at].flags.is_empty() }

  // All work on leave is listed, whether it's the assistant's own or received, and no other work.
  claim every at, entry in by_new {
    every slot: Int {
      in_spans(result.duties[at].on_leave, slot)
        == works_on_leave(entry, plan.leave, plan.period, slot)
    }
  }

  claim if has_work_on_leave(by_new, plan) { result.has_leave }

  entries = new_roster.written.entries
  slots = plan.period.slots()
  compared = compare(entries, old_roster.entries, slots)
  parties = parties_of(entries, plan, new_roster.received)
  created = judged_clashes(compared, parties, slots, :created)
  existing = judged_clashes(compared, parties, slots, :existing)
  cleared = judged_clashes(compared, parties, slots, :cleared)

  prove every clash in cleared {
    has_clash(cleared, clash.first, clash.second, clash.span.start)
  }

  proof judged_rightly(created, parties, by_new, plan, received)
  proof judged_rightly(existing, parties, by_new, plan, received)
  proof agreed_unless_amiss(created, existing, by_new, plan, received)

  Review {
    period: plan.period,
    duties: review_duties(compared, entries, plan),
    handovers: new_roster.totals,
    has_leave: not plan.leave.is_empty(),
    created,
    existing,
    cleared,
  }
}

pub fn Review.is_all_clear(self) -> Bool {
  @created.all(clash => clash.verdict == :agreed)
    and @existing.all(clash => clash.verdict == :agreed)
    and @duties.all(duty => duty.is_all_clear())
}

fn DutyReview.is_all_clear(self) -> Bool {
  @on_leave.is_empty() and @flags.all(flag => flag.decision is not none)
}

fn compare(by_new: [Entry], by_old: [Entry], slots: Size) -> List<Compared> {
  List.filled_by(by_new.size, at => Compared {
    assistant: by_new[at].assistant,
    client: by_new[at].client,
    by_new: by_new[at].worked,
    by_old: if at < by_old.size { by_old[at].worked } else { List.filled(slots, false) },
  })
}

fn parties_of(entries: [Entry], plan: Plan, received: [Move]) -> List<Party> {
  claim are_parties_of(result, entries, plan, received)

  moves_to = received.group_by(move => (move.stand_in, move.client))
  List.filled_by(entries.size, at => Party {
    worked: entries[at].worked,
    max_overlap: plan.max_overlap(entries[at].client),
    received: slots_of(moves_to.get((entries[at].assistant, entries[at].client)) else []),
  })
}

fn slots_of(moves: [Move]) -> Set<Size> {
  claim every slot: Size {
    result.has(slot) == any move in moves { move.slots.has(slot) }
  }

  Set.of(moves.flat_map(move => move.slots))
}

fn judged_clashes(
  duties: [Compared],
  parties: [Party],
  slots: Size,
  status: Status,
) -> List<JudgedClash> {
  proved require parties.size == duties.size

  claim every clash in result { clash.is_judged_by_start(parties) }
  claim every first: Int, second: Int, slot: Int {
    has_clash(result, first, second, slot)
      == (share_assistant(duties, first, second)
        and clashes_at(duties[first], duties[second], slot, status))
  }

  found = find_clashes(duties, slots, status)
  judged = found.flat_map(clash => clash.spans.map(span => JudgedClash {
    first: clash.first,
    second: clash.second,
    span,
    verdict: judge(parties[clash.first], parties[clash.second], span.start),
  }))

  prove every first: Int, second: Int, slot: Int {
    has_clash(judged, first, second, slot) == is_listed(found, first, second, slot)
  }

  judged
}

fn review_duties(take compared: List<Compared>, entries: [Entry], plan: Plan) -> List<DutyReview> {
  proved require compared.size == entries.size, entries.size >= plan.duties.size
  proved require every entry in entries { entry.worked.size == plan.period.slots() }

  claim result.size == entries.size and every at, duty in result {
    duty.hours == (old compared)[at]
      and duty.on_leave == work_on_leave(entries[at], plan.leave, plan.period)
      and if at < plan.duties.size {
        duty.flags == find_flags(plan.duties[at], plan.period)
      } else {
        duty.flags.is_empty()
      }
  }

  var duties = List<DutyReview>()
  for at, hours in take compared {
    duties.push(DutyReview {
      hours,
      flags: if plan.duties.get(at) is some(duty) { find_flags(duty, plan.period) } else { [] },
      on_leave: work_on_leave(entries[at], plan.leave, plan.period),
    })
  }

  duties
}
