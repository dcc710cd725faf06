// Judges whether two clients have agreed to share their assistant for as long as a clash lasts.
import ./spans { Span }

// One side of a clash: a duty's hours in the new roster, the longest clash that its client allows,
// and the slots that came to it through handovers.
pub data Party { worked: [Bool], max_overlap: Size, received: Set<Size> }

// Whether a clash is agreed, or else why it isn't.
pub type Verdict = agreed | too_long | stand_in | at_edge

spec fn overlap_throughout(one: [Bool], other: [Bool], start: Int, end: Int) -> Bool {
  every slot in start..end { one.get(slot) == true and other.get(slot) == true }
}

// True if the slot is in an unbroken stretch of more than `allowed`, all of which both have.
pub spec fn overlap_exceeds(one: [Bool], other: [Bool], slot: Int, allowed: Int) -> Bool {
  any start: Int, end: Int {
    start <= slot < end and end - start > allowed and overlap_throughout(one, other, start, end)
  }
}

// True if both slots are in one unbroken stretch, all of which both have.
pub spec fn in_one_stretch(one: [Bool], other: [Bool], slot: Int, another: Int) -> Bool {
  overlap_throughout(one, other, min(slot, another), max(slot, another) + 1)
}

pub spec fn reaches_edge(one: [Bool], other: [Bool], slot: Int) -> Bool {
  in_one_stretch(one, other, slot, 0) or in_one_stretch(one, other, slot, one.size - 1)
}

// True if some hours before or after the roster would make the slot's stretch exceed `allowed`.
spec fn overlap_may_exceed(one: [Bool], other: [Bool], slot: Int, allowed: Int) -> Bool {
  any start: Int, end: Int {
    start <= slot < end and end - start > allowed and every at in start..end {
      at < 0 or at >= one.size or (one.get(at) == true and other.get(at) == true)
    }
  }
}

fn overlap_at(one: Party, other: Party, slot: Int) -> Bool {
  one.worked.get(slot) == true and other.worked.get(slot) == true
}

// True if any of the slot's stretch came to either duty through a handover.
spec fn is_partly_received(one: Party, other: Party, slot: Int) -> Bool {
  any at: Size {
    in_one_stretch(one.worked, other.worked, slot, at)
      and (one.received.has(at) or other.received.has(at))
  }
}

pub spec fn verdict_at(one: Party, other: Party, slot: Int) -> Verdict? {
  allowed = min(one.max_overlap, other.max_overlap)
  if not overlap_at(one, other, slot) { return none }
  if overlap_exceeds(one.worked, other.worked, slot, allowed) { return :too_long }
  if is_partly_received(one, other, slot) { return :stand_in }
  if reaches_edge(one.worked, other.worked, slot) { return :at_edge }
  :agreed
}

// Judges the whole unbroken stretch that this slot is in. Returns none unless the new roster has
// both duties there.
pub fn judge(one: Party, other: Party, slot: Size) -> Verdict? {
  claim result == verdict_at(one, other, slot)

  // Whatever the rosters before and after this one hold, an agreed clash isn't too long.
  claim if result == :agreed {
    not overlap_may_exceed(one.worked, other.worked, slot, min(one.max_overlap, other.max_overlap))
  }

  if not overlap_at(one, other, slot) { return none }

  // A stretch may last for months, so it's only measured until it's too long.
  allowed = min(one.max_overlap, other.max_overlap)
  var start: Int = slot, end = slot + 1
  while end - start <= allowed and overlap_at(one, other, start - 1) { start -= 1 }
  while end - start <= allowed and overlap_at(one, other, end) { end += 1 }
  prove overlap_throughout(one.worked, other.worked, start, end)
  if end - start > allowed { return :too_long }

  prove every at: Int {
    in_one_stretch(one.worked, other.worked, slot, at) == (start <= at < end)
  }

  for at in start..end {
    invariant every done in start..at {
      not one.received.has(done) and not other.received.has(done)
    }

    if one.received.has(at) or other.received.has(at) { return :stand_in }
  }

  // It may go on in the roster before or after this one.
  if start == 0 or end == one.worked.size { return :at_edge }
  :agreed
}

// Any two slots of one unbroken stretch get the same verdict.
proof fn judged_alike(one: [Bool], other: [Bool], earlier: Size, later: Size, allowed: Int) {
  require earlier <= later, overlap_throughout(one, other, earlier, later + 1)

  claim overlap_exceeds(one, other, earlier, allowed) == overlap_exceeds(one, other, later, allowed)
  claim every slot: Int {
    in_one_stretch(one, other, earlier, slot) == in_one_stretch(one, other, later, slot)
  }

  // A stretch that has either slot can be widened to have both.
  prove every start: Int, end: Int {
    if start <= later and earlier < end and overlap_throughout(one, other, start, end) {
      overlap_throughout(one, other, min(start, earlier), max(end, later + 1))
    }
  }
}

// So a span can be judged by its first slot.
pub proof fn start_stands_for_span(one: Party, other: Party, span: Span) {
  require every slot: Int {
    if span.has(slot) { overlap_at(one, other, slot) }
  }

  spec allowed = min(one.max_overlap, other.max_overlap)
  claim every slot: Size {
    if span.has(slot) {
      verdict_at(one, other, span.start) == verdict_at(one, other, slot)
    }
  } by {
    judged_alike(one.worked, other.worked, span.start, slot, allowed)
  }
}
