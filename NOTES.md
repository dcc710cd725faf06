# Notes

## Open questions about the spec
- **What is the agency's real roster format?** The spec gives none, so the old writer and reader
  define one. If there's an existing reader, `legacy/` and `Roster.text` have to follow it.
- **Does a holiday cancel a shift, or the hours on that date?** It cancels every shift that starts on
  that date by the client's clock, including its hours after midnight, and no other.
- **What goes in the roster while a flagged time is undecided?** A repeated time is booked at its
  first occurrence, and a skipped time isn't booked. The command exits with 1 until it's decided.
- **Which fixed difference did the old writer use?** The first offset in the client's clock table,
  unless the plan gives the client an `old_offset`.
- **How far ahead can a clock table be trusted?** Its last offset holds forever. Nothing can tell
  that a table is missing next year's changes.

## Rules that must always hold
1. Every booked quarter hour appears exactly once, even across midnight or the week's end, and
   nothing appears that wasn't booked.
2. An assistant booked by two clients at once is always reported.
3. Local times that are skipped or repeated are flagged for a decision.
4. The old reader sees exactly the hours that the command meant to write.
5. A clash is called new only if the old writer's roster didn't have it.
