// The terms that the claims about handovers use. None of this is built.
part of handover

spec fn Handover.would_take(self, entry: Entry, period: Period, slot: Int) -> Bool {
  entry.assistant == @assistant
    and entry.client == (@client else entry.client)
    and @window.has(period, slot)
}

// The stand-in of the first handover that would take this slot of a booked entry.
spec fn taker(handovers: [Handover], entry: Entry, period: Period, slot: Int) -> Text? {
  handovers.first_where(handover => handover.would_take(entry, period, slot))?.stand_in
}

// What the claims count: work for one client in one slot, by one assistant or else by anyone.
pub data Work { client: Text, slot: Size, assistant: Text? }

spec fn Work.is_in(self, entry: Entry) -> Bool {
  entry.client == @client and entry.worked.get(@slot) == true
}

spec fn Work.is_by(self, name: Text) -> Bool { @assistant is none or @assistant == name }

pub spec fn Work.count_in(self, entries: [Entry]) -> Int {
  entries.count(entry => @is_in(entry) and @is_by(entry.assistant))
}

spec fn Work.is_moved_by(self, move: Move) -> Bool {
  move.client == @client and move.slots.has(@slot) and @is_by(move.stand_in)
}

spec fn Work.count_moving(self, moves: [Move]) -> Int { moves.count(move => @is_moved_by(move)) }

// A placed quarter hour is due from its taker, or from the booked assistant if it has none.
spec fn Work.is_due(self, entry: Entry, handovers: [Handover], period: Period) -> Bool {
  @is_in(entry) and @is_by(taker(handovers, entry, period, @slot) else entry.assistant)
}

spec fn Work.count_due(self, placed: [Entry], handovers: [Handover], period: Period) -> Int {
  placed.count(entry => @is_due(entry, handovers, period))
}

spec fn Work.count_handed(self, placed: [Entry], handovers: [Handover], period: Period) -> Int {
  placed.count(entry => {
    @is_in(entry) and taker(handovers, entry, period, @slot) is some(name) and @is_by(name)
  })
}

spec fn Work.count_taken(self, entries: [Entry], handover: Handover, period: Period) -> Int {
  entries.count(entry => {
    @is_in(entry) and handover.would_take(entry, period, @slot) and @is_by(handover.stand_in)
  })
}

spec fn starts_with_duties(entries: [Entry], earlier: [Entry]) -> Bool {
  entries.size >= earlier.size and every at, entry in earlier {
    entries[at].assistant == entry.assistant and entries[at].client == entry.client
  }
}

// True if `after` is `before`, less the hours that this handover takes.
spec fn Handover.is_remainder(self, after: Entry, before: Entry, period: Period) -> Bool {
  after.assistant == before.assistant
    and after.client == before.client
    and after.worked.size == before.worked.size
    and every slot, is_worked in before.worked {
      after.worked[slot] == (is_worked and not @would_take(before, period, slot))
    }
}

// True if `entries` are the placed ones, less the hours that the handovers take.
spec fn are_remainders(
  entries: [Entry],
  placed: [Entry],
  handovers: [Handover],
  period: Period,
) -> Bool {
  entries.size == placed.size
    and starts_with_duties(entries, placed)
    and every at, entry in placed {
      every slot: Size {
        (entries[at].worked.get(slot) == true)
          == (entry.worked.get(slot) == true and taker(handovers, entry, period, slot) is none)
      }
    }
}

// What's due changes by just what the next handover takes from one person and gives to another.
proof fn one_more_handover(
  work: Work,
  placed: [Entry],
  before: [Entry],
  after: [Entry],
  handovers: [Handover],
  done: Int,
  period: Period,
) {
  require 0 <= done < handovers.size
  require are_remainders(before, placed, handovers[..done], period)
  require are_remainders(after, placed, handovers[..done + 1], period)

  claim work.count_due(placed, handovers[..done + 1], period)
      - work.count_due(placed, handovers[..done], period)
    == work.count_in(after)
      - work.count_in(before)
      + work.count_taken(before, handovers[done], period)

  claim work.count_handed(placed, handovers[..done + 1], period)
    == work.count_handed(placed, handovers[..done], period)
      + work.count_taken(before, handovers[done], period)

  if placed.size > 0 {
    last = placed.size - 1
    one_more_handover(work, placed[..last], before[..last], after[..last], handovers, done, period)
  }
}
