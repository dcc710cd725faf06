// Gathers what a person needs to know before they use the new roster.
import ./agreement { is_agreed_at }
import ./clashes { Clash, Compared, find_clashes, is_listed }
import ./flags { Flag, find_flags }
import ./handover { Handover, Move }
import ./leave { work_on_leave, works_on_leave }
import ./period { Period }
import ./plan { Plan }
import ./roster { Entry }
import ./spans { Span, covers }

// `duties`, `flags` and `on_leave` have an item for each of the new roster's duties, and `moved`
// has one for each handover.
pub data Review {
  period: Period,
  duties: List<Compared>,
  flags: List<List<Flag>>,
  handovers: List<Handover>,
  moved: List<Size>,
  received: List<Move>,
  has_leave: Bool,
  on_leave: List<List<Span>>,
  created: List<Clash>,
  existing: List<Clash>,
  cleared: List<Clash>,
}

pub spec fn is_double_booked(entries: [Entry], first: Int, second: Int, slot: Int) -> Bool {
  0 <= first < second < entries.size
    and entries[first].assistant == entries[second].assistant
    and entries[first].coverage.get(slot) == true
    and entries[second].coverage.get(slot) == true
}

pub spec fn has_work_on_leave(entries: [Entry], plan: Plan) -> Bool {
  any entry in entries {
    any slot: Int { works_on_leave(entry, plan.leave, plan.period, slot) }
  }
}

// Both rosters begin with the plan's duties. Any more in the new one were made for stand-ins, so
// they have no flags, and no hours in the old one.
pub fn Review.of(
  plan: Plan,
  by_new: [Entry],
  by_old: [Entry],
  moved: [Size],
  received: [Move],
) -> Review {
  require by_new.size >= plan.duties.size, by_old.size == plan.duties.size
  require moved.size == plan.handovers.size
  require every entry in by_new { entry.coverage.size == plan.period.slots() }
  require every entry in by_old { entry.coverage.size == plan.period.slots() }

  // Whatever the old roster says, nobody is double-booked in the new one without being listed.
  claim every first: Int, second: Int, slot: Int {
    if is_double_booked(by_new, first, second, slot) {
      is_listed(result.created, first, second, slot)
        or is_listed(result.existing, first, second, slot)
    }
  }

  // A clash is called new if the new roster has it and the old one doesn't, and only then.
  claim every first: Int, second: Int, slot: Int {
    if is_listed(result.created, first, second, slot) {
      is_double_booked(by_new, first, second, slot)
        and not is_double_booked(by_old, first, second, slot)
    }
  }

  claim every first: Int, second: Int, slot: Int {
    if is_listed(result.existing, first, second, slot) {
      is_double_booked(by_new, first, second, slot)
        and by_old[first].coverage[slot]
        and by_old[second].coverage[slot]
    }
  }

  // A clash that's said to be gone isn't in the new roster.
  claim every first: Int, second: Int, slot: Int {
    if is_listed(result.cleared, first, second, slot) {
      not is_double_booked(by_new, first, second, slot)
    }
  }

  // All work on leave is listed, whether it's the assistant's own or received, and no other work.
  claim result.on_leave.size == by_new.size and every at, entry in by_new {
    every slot: Int {
      covers(result.on_leave[at], slot) == works_on_leave(entry, plan.leave, plan.period, slot)
    }
  }

  claim if has_work_on_leave(by_new, plan) { result.has_leave and not result.is_all_clear() }

  // It only needs attention if someone is double-booked or works on leave, or a flagged time is
  // undecided.
  claim if not result.is_all_clear() {
    (any first: Int, second: Int, slot: Int { is_double_booked(by_new, first, second, slot) })
      or has_work_on_leave(by_new, plan)
      or any duty in plan.duties {
        any flag in find_flags(duty, plan.period) { flag.decision is none }
      }
  }

  // The report takes its names and dates from these, and only shows the flags of these duties.
  claim result.period == plan.period and result.duties.size == by_new.size
  claim every at, duty in result.duties {
    duty.assistant == by_new[at].assistant and duty.client == by_new[at].client
  }

  claim result.flags.size == by_new.size
  claim every at, duty in plan.duties { result.flags[at] == find_flags(duty, plan.period) }
  claim every at in plan.duties.size..by_new.size { result.flags[at].is_empty() }

  slots = plan.period.slots()
  duties = List.filled_by(by_new.size, at => Compared {
    assistant: by_new[at].assistant,
    client: by_new[at].client,
    by_new: by_new[at].coverage,
    by_old: if at < by_old.size { by_old[at].coverage } else { List.filled(slots, false) },
    max_overlap: plan.max_overlap(by_new[at].client),
  })

  flags = List.filled_by(by_new.size, at => {
    if plan.duties.get(at) is some(duty) { find_flags(duty, plan.period) } else { List<Flag>() }
  })

  Review {
    period: plan.period,
    duties,
    flags,
    handovers: plan.handovers,
    moved,
    received,
    has_leave: not plan.leave.is_empty(),
    on_leave: by_new.map(entry => work_on_leave(entry, plan.leave, plan.period)),
    created: find_clashes(duties, slots, :created),
    existing: find_clashes(duties, slots, :existing),
    cleared: find_clashes(duties, slots, :cleared),
  }
}

// A span that only the old roster has is never agreed.
pub fn Review.is_agreed(self, clash: Clash, span: Span) -> Bool {
  is_agreed_at(@duties[clash.first], @duties[clash.second], span.start)
}

// True if the assistant works for either client as a stand-in at a time when they have both.
fn Review.is_stand_in_clash(self, clash: Clash) -> Bool {
  (one, other) = (@duties[clash.first], @duties[clash.second])
  @received.any(move => {
    move.stand_in == one.assistant
      and (move.client == one.client or move.client == other.client)
      and move.slots.any(slot => one.by_new[slot] and other.by_new[slot])
  })
}

// A stand-in's clash needs attention even if it's agreed, by rule 9 of NOTES.md.
fn Review.is_settled(self, clash: Clash) -> Bool {
  clash.spans.all(span => @is_agreed(clash, span)) and not @is_stand_in_clash(clash)
}

pub fn Review.is_all_clear(self) -> Bool {
  @created.all(clash => @is_settled(clash))
    and @existing.all(clash => @is_settled(clash))
    and @on_leave.all(of_duty => of_duty.is_empty())
    and @flags.all(of_duty => of_duty.all(flag => flag.decision is not none))
}
