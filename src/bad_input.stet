// How wrong input is refused, whichever file it's in.

// The message says where the mistake is.
pub data BadInput { message: Text }

// Refuses one entry of a list, as in "bookings[2]: Ana isn't one of the assistants".
pub fn refuse(list: Str, index: Int, reason: Str) -> never {
  fail BadInput { message: "{list}[{index}]: {reason}" }
}
