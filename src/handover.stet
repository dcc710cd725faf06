// Moves hours that have been placed from the booked assistants to their stand-ins.
import ./period { Period }
import ./roster { Entry }
import ./window { Window }

// Without a client, it's for all of the assistant's clients.
pub data Handover { assistant: Text, stand_in: Text, client: Text?, window: Window }

// Where the plan lists each name, which decides the order of new duties.
pub data Ranks { assistants: Map<Text, Int> = Map(), clients: Map<Text, Int> = Map() }

// Who works after the handovers, and how many quarter hours each of those moved.
pub data Staffing { entries: List<Entry>, moved: List<Size> }

// A stand-in would work this slot twice for one client, who would be an assistant short.
pub data Doubled { stand_in: Text, client: Text, slot: Size }

// Hours that have left the booked assistant, and haven't yet reached the stand-in.
data Move { stand_in: Text, client: Text, slots: List<Size> }

pub fn hand_over(
  take placed: List<Entry>,
  handovers: [Handover],
  period: Period,
  ranks: Ranks,
) -> Staffing {
  require every entry in placed { entry.coverage.size == period.slots() }

  // All hours are released before any are received, so none is passed on, and two people can swap.
  var entries = placed, moves = List<Move>(), moved = List<Size>()
  for handover in handovers {
    released = handover.release(edit entries, period)
    moved.push(released.sum(move => move.slots.size))
    moves.append(released)
  }

  moves.sort_by(move => (ranks.assistants[move.stand_in], ranks.clients[move.client]))
  for move in moves { receive(edit entries, move, period) }

  Staffing { entries, moved }
}

fn Handover.applies_to(self, entry: Entry) -> Bool {
  entry.assistant == @assistant and (@client is none or @client == entry.client)
}

// Takes the handover's hours out of the entries, with a move for each entry that had any.
fn Handover.release(self, edit entries: List<Entry>, period: Period) -> List<Move> {
  in_window = @window.slots(period)
  var moves = List<Move>()
  for edit entry in entries {
    if not @applies_to(entry) { continue }
    slots = in_window.filter(slot => entry.coverage[slot])
    if slots.is_empty() { continue }

    for slot in slots { entry.coverage[slot] = false }
    moves.push(Move { stand_in: @stand_in, client: entry.client, slots })
  }

  moves
}

fn receive(edit entries: List<Entry>, move: Move, period: Period) {
  Move { stand_in, client, slots } = move
  at = entries.find_where(entry => entry.assistant == stand_in and entry.client == client)
    else entries.size
  if at == entries.size {
    entries.push(Entry {
      assistant: stand_in,
      client,
      coverage: List.filled(period.slots(), false),
    })
  }

  edit coverage = entries[at].coverage
  if slots.first_where(slot => coverage[slot]) is some(slot) {
    fail Doubled { stand_in, client, slot }
  }

  for slot in slots { coverage[slot] = true }
}
