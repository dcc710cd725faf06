// Stretches of consecutive slots.

// The slots from `start` up to but not including `end`.
pub data Span { start: Size, end: Size }

pub spec fn Span.has(self, slot: Int) -> Bool { @start <= slot < @end }

pub spec fn in_spans(spans: [Span], slot: Int) -> Bool {
  any span in spans { span.has(slot) }
}

// Returns each longest stretch of slots that are set, in order.
pub fn runs(is_set: [Bool]) -> List<Span> {
  claim every slot in 0..is_set.size { in_spans(result, slot) == is_set[slot] }
  claim every span in result { span.start < span.end <= is_set.size }

  var spans = List<Span>(), start = 0
  for slot, is_in_run in is_set {
    // The slots from `start` on are a run that hasn't ended yet.
    invariant every pending in start..slot { is_set[pending] }

    if is_in_run { continue }
    if start < slot { spans.push(Span { start, end: slot }) }
    start = slot + 1
  }

  if start < is_set.size { spans.push(Span { start, end: is_set.size }) }
  spans
}

expect runs([]).is_empty() and runs([false]).is_empty()
expect runs([true, true, false, true]) == [Span { start: 0, end: 2 }, Span { start: 3, end: 4 }]
