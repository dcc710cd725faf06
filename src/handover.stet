// Moves hours that have been placed from the booked assistants to their stand-ins.
part handover_specs

import ./period { Period }
import ./placement { WorkedSlots }
import ./roster { Entry }
import ./window { Window }

// Without a client, it's for all of the assistant's clients.
pub data Handover { assistant: Text, stand_in: Text, client: Text?, window: Window }

// Where the plan lists each name, which decides the order of new duties.
pub data Ranks { assistants: Map<Text, Int> = Map(), clients: Map<Text, Int> = Map() }

// Who works after the handovers, how much each of those moved, and who received it.
pub data Staffing { entries: List<Entry>, totals: List<HandoverTotal>, received: List<Move> }

// A handover, and how many quarter hours it moved.
pub data HandoverTotal { handover: Handover, moved: Size }

// A stand-in would work this slot twice for one client, who would be an assistant short.
pub data Doubled { stand_in: Text, client: Text, slot: Size }

// Hours that go from the booked assistant to a stand-in.
pub data Move { stand_in: Text, client: Text, slots: List<Size> }

pub fn hand_over(
  take placed: List<Entry>,
  handovers: [Handover],
  period: Period,
  ranks: Ranks,
) -> Staffing {
  require every entry in placed { entry.worked.size == period.slots() }

  // Everyone works just the quarter hours that are due from them.
  claim if succeeds {
    every work: Work {
      work.count_in(result.entries) == work.count_due(old placed, handovers, period)
    }
  }

  // **Only who works.** In every quarter hour, each client has as many assistants as before.
  claim if succeeds {
    every work: Work {
      if work.assistant is none { work.count_in(result.entries) == work.count_in(old placed) }
    }
  }

  // **Only within its time.** At any other, nobody gains or loses work.
  claim if succeeds {
    every work: Work {
      if every handover in handovers { not handover.window.has(period, work.slot) } {
        work.count_in(result.entries) == work.count_in(old placed)
      }
    }
  }

  // Just the quarter hours that a handover takes are said to be received, and by its stand-in.
  claim if succeeds {
    every work: Work {
      work.count_moving(result.received) == work.count_handed(old placed, handovers, period)
    }
  }

  // The booked duties keep their positions, which is how they're matched with flags and old hours.
  claim if succeeds { starts_with_duties(result.entries, old placed) }

  claim if handovers.is_empty() { succeeds and result.entries == old placed }

  // It's only refused if that stand-in really would work that quarter hour twice for that client.
  claim if fails Doubled { stand_in, client, slot } {
    Work { client, slot, assistant: stand_in }.count_due(old placed, handovers, period) >= 2
  }

  // All hours are released before any are received, so none is passed on, and two people can swap.
  var entries = placed
  var (moves, totals) = release_all(edit entries, handovers, period)
  moves.sort_by(move => (ranks.assistants[move.stand_in], ranks.clients[move.client]))
  receive_all(edit entries, moves, period)
  Staffing { entries, totals, received: moves }
}

fn release_all(
  edit entries: List<Entry>,
  handovers: [Handover],
  period: Period,
) -> (List<Move>, List<HandoverTotal>) {
  require every entry in entries { entry.worked.size == period.slots() }

  claim starts_with_duties(entries, old entries)
  claim if handovers.is_empty() { entries == old entries and result.0.is_empty() }
  claim every work: Work {
    work.count_in(entries) + work.count_moving(result.0)
      == work.count_due(old entries, handovers, period)
  }

  claim every work: Work {
    work.count_moving(result.0) == work.count_handed(old entries, handovers, period)
  }

  var moves = List<Move>(), totals = List<HandoverTotal>()
  for done, handover in handovers {
    invariant every entry in entries { entry.worked.size == period.slots() }
    invariant are_remainders(entries, old entries, handovers[..done], period)
    invariant every work: Work {
      work.count_in(entries) + work.count_moving(moves)
        == work.count_due(old entries, handovers[..done], period)
    }

    invariant every work: Work {
      work.count_moving(moves) == work.count_handed(old entries, handovers[..done], period)
    }

    spec before = entries
    released = handover.release(edit entries, period)
    prove every work: Work {
      work.count_due(old entries, handovers[..done + 1], period)
            - work.count_due(old entries, handovers[..done], period)
          == work.count_in(entries)
            - work.count_in(before)
            + work.count_taken(before, handover, period)
        and work.count_handed(old entries, handovers[..done + 1], period)
          == work.count_handed(old entries, handovers[..done], period)
            + work.count_taken(before, handover, period)
    } by {
      one_more_handover(work, old entries, before, entries, handovers, done, period)
    }

    totals.push(HandoverTotal { handover, moved: released.sum(move => move.slots.size) })
    moves.append(released)
  }

  (moves, totals)
}

fn Handover.applies_to(self, entry: Entry) -> Bool {
  entry.assistant == @assistant and (@client is none or @client == entry.client)
}

// Takes the handover's hours out of the entries, with a move for each entry that had any.
fn Handover.release(self, edit entries: List<Entry>, period: Period) -> List<Move> {
  proved require every entry in entries { entry.worked.size == period.slots() }

  claim entries.size == (old entries).size
  claim every at, entry in old entries { @is_remainder(entries[at], entry, period) }
  claim every work: Work {
    work.count_moving(result) == work.count_taken(old entries, self, period)
  }

  in_window = @window.slots(period)
  var moves = List<Move>()
  for at, edit entry in entries {
    invariant every other, was in old entries {
      if other < at { @is_remainder(entries[other], was, period) } else { entries[other] == was }
    }

    invariant every work: Work {
      work.count_moving(moves) == work.count_taken((old entries)[..at], self, period)
    }

    if not @applies_to(entry) { continue }
    slots = in_window.filter(slot => entry.worked[slot])
    if slots.is_empty() { continue }

    set_slots(edit entry.worked, slots, is_worked: false)
    moves.push(Move { stand_in: @stand_in, client: entry.client, slots })
  }

  moves
}

fn receive_all(edit entries: List<Entry>, moves: [Move], period: Period) {
  claim if succeeds { starts_with_duties(entries, old entries) }
  claim if moves.is_empty() { succeeds and entries == old entries }
  claim if succeeds {
    every work: Work {
      work.count_in(entries) == work.count_in(old entries) + work.count_moving(moves)
    }
  }

  claim if fails Doubled { stand_in, client, slot } {
    work = Work { client, slot, assistant: stand_in }
    work.count_in(old entries) + work.count_moving(moves) >= 2
  }

  for done, move in moves {
    invariant every work: Work {
      work.count_in(entries) == work.count_in(old entries) + work.count_moving(moves[..done])
    }

    receive(edit entries, move, period)
  }
}

fn receive(edit entries: List<Entry>, move: Move, period: Period) {
  claim starts_with_duties(entries, old entries)
  claim if succeeds {
    every work: Work {
      work.count_in(entries) == work.count_in(old entries) + Int(work.is_moved_by(move))
    }
  }

  claim if fails Doubled { stand_in, client, slot } {
    work = Work { client, slot, assistant: stand_in }
    work.count_in(old entries) >= 1 and work.is_moved_by(move)
  }

  Move { stand_in, client, slots } = move
  at = entries.find_where(entry => entry.assistant == stand_in and entry.client == client)
    else entries.size
  if at == entries.size {
    worked = List.filled(period.slots(), false)
    entries.push(Entry { assistant: stand_in, client, worked })
  }

  if slots.first_where(slot => entries[at].worked[slot]) is some(slot) {
    fail Doubled { stand_in, client, slot }
  }

  set_slots(edit entries[at].worked, slots, is_worked: true)
}

fn set_slots(edit worked: WorkedSlots, slots: [Size], is_worked: Bool) {
  claim worked.size == (old worked).size
  claim every slot: Size {
    worked.get(slot) == if slots.has(slot) { some(is_worked) } else { (old worked).get(slot) }
  }

  for slot in slots { worked[slot] = is_worked }
}
