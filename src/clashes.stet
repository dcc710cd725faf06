// Finds where an assistant is booked by two clients at once, in either writer's roster.
import ./placement { WorkedSlots }
import ./spans { Span, in_spans }

// One duty's hours in each writer's roster.
pub data Compared { assistant: Text, client: Text, by_new: WorkedSlots, by_old: WorkedSlots }

pub type Status = created | existing | cleared

table status_of(is_in_new: Bool, is_in_old: Bool) -> Status? {
  true  | false => :created
  true  | true  => :existing
  false | true  => :cleared
  false | false => none
}

// When two of an assistant's duties overlap. `first` and `second` are the duties' positions.
pub data Clash { first: Size, second: Size, spans: List<Span> }

pub spec fn share_assistant(duties: [Compared], first: Int, second: Int) -> Bool {
  0 <= first < second < duties.size and duties[first].assistant == duties[second].assistant
}

pub spec fn clashes_at(one: Compared, other: Compared, slot: Int, status: Status) -> Bool {
  is_in_new = one.by_new.get(slot) == true and other.by_new.get(slot) == true
  is_in_old = one.by_old.get(slot) == true and other.by_old.get(slot) == true
  match status {
    :created => is_in_new and not is_in_old
    :existing => is_in_new and is_in_old
    :cleared => is_in_old and not is_in_new
  }
}

pub spec fn is_listed(found: [Clash], first: Int, second: Int, slot: Int) -> Bool {
  any clash in found {
    clash.first == first and clash.second == second and in_spans(clash.spans, slot)
  }
}

fn clash_spans(one: Compared, other: Compared, slots: Size, status: Status) -> List<Span> {
  require one.by_new.size == slots, one.by_old.size == slots
  require other.by_new.size == slots, other.by_old.size == slots

  claim every slot: Int {
    in_spans(result, slot) == clashes_at(one, other, slot, status)
  }

  claim result.is_empty() or any slot in 0..slots { in_spans(result, slot) }
  claim every span in result { span.has(span.start) }

  spans.runs(List.filled_by(slots, slot => {
    is_in_new = one.by_new[slot] and other.by_new[slot]
    is_in_old = one.by_old[slot] and other.by_old[slot]
    status_of(is_in_new, is_in_old) == status
  }))
}

fn Compared.is_busy(self, slot: Size) -> Bool { @by_new[slot] or @by_old[slot] }

fn Compared.busy_slots(self) -> List<Size> {
  require @by_new.size == @by_old.size

  claim every slot: Size { result.has(slot) == (slot < @by_new.size and @is_busy(slot)) }

  var busy = List<Size>()
  for slot in 0..@by_new.size {
    if @is_busy(slot) { busy.push(slot) }
  }

  busy
}

pub fn find_clashes(duties: [Compared], slots: Size, status: Status) -> List<Clash> {
  require every duty in duties { duty.by_new.size == slots and duty.by_old.size == slots }

  // **Always reported.** Every quarter hour in which two duties clash is listed.
  claim every first in 0..duties.size {
    every second in 0..duties.size {
      every slot in 0..slots {
        if share_assistant(duties, first, second)
            and clashes_at(duties[first], duties[second], slot, status) {
          is_listed(result, first, second, slot)
        }
      }
    }
  }

  // Nothing is listed that isn't a clash, or that has another status.
  claim every clash in result {
    share_assistant(duties, clash.first, clash.second) and every slot: Int {
      in_spans(clash.spans, slot)
        == clashes_at(duties[clash.first], duties[clash.second], slot, status)
    }
  }

  claim every clash in result {
    any slot in 0..slots { in_spans(clash.spans, slot) }
  }

  claim every clash in result {
    every span in clash.spans { span.has(span.start) }
  }

  var found = List<Clash>()
  for first, one in duties {
    // A stand-in may have hundreds of duties with a few hours each, so those are tried first.
    busy = one.busy_slots()
    for second in first + 1..duties.size {
      if one.assistant != duties[second].assistant { continue }
      if not busy.any(slot => duties[second].is_busy(slot)) { continue }
      times = clash_spans(one, duties[second], slots, status)
      if not times.is_empty() { found.push(Clash { first, second, spans: times }) }
    }
  }

  found
}
