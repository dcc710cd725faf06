// Judges whether two clients have agreed to share their assistant for as long as a clash lasts.
import ./clashes { Compared }

fn overlap_at(one: Compared, other: Compared, slot: Int) -> Bool {
  one.by_new.get(slot) == true and other.by_new.get(slot) == true
}

// True if the new roster has both duties in this slot, and each client allows the whole unbroken
// stretch that it's in.
pub fn is_agreed_at(one: Compared, other: Compared, slot: Size) -> Bool {
  if not overlap_at(one, other, slot) { return false }

  // A stretch may last for months, so it's only measured until it's too long.
  allowed = min(one.max_overlap, other.max_overlap)
  var start: Int = slot, end = slot + 1
  while end - start <= allowed and overlap_at(one, other, start - 1) { start -= 1 }
  while end - start <= allowed and overlap_at(one, other, end) { end += 1 }
  end - start <= allowed
}
