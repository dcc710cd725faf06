# Notes

## Open questions about the spec
None.

## Rules that must always hold
1. Every booked quarter hour appears exactly once, even across midnight or the week's end, and
   nothing appears that wasn't booked.
2. An assistant booked by two clients at once is always reported.
3. Local times that are skipped or repeated are flagged for a decision.
4. The old reader sees exactly the hours that the command meant to write.
5. A clash is called new only if the old writer's roster didn't have it.
6. No roster is saved unless every booked client's clock table covers all of its weeks.
7. Weeks that are covered are never refused as uncovered.
8. A handover changes only who works, and only within its time. In every quarter hour, each client
   has as many assistants as with no handovers.
9. Work on leave is always reported, and so is a stand-in's clash. Neither ever exits with 0,
   and a stand-in's clash is never agreed.
10. A clash that's longer than either client allows is never marked as agreed, and never exits with 0.
    That includes any part outside the roster, so a clash at the roster's edge is never agreed.
11. `max_overlap` changes nothing in roster.txt or old-roster.txt.
12. No roster is saved from a table with an unconfirmed change of nothing, or of more than three hours.
13. A run that saves its rosters exits with 0 just when every clash in the new roster is marked
    "(agreed)", nothing is left to decide and nobody works on leave. If the report can't be printed,
    it exits with 3.

## Other rules
- The roster's format is the one that the old writer and reader in `legacy/` define.
- A holiday cancels every shift that starts on that date by the client's clock, including its hours
  after midnight, and no other.
- While it's undecided, a repeated time is booked at its first occurrence, and a skipped time isn't
  booked. The command exits with 1 until it's decided.
- `old_offset` is optional. Without it, the old writer uses the first offset in the client's table.
- The base week is the most common one, and the earliest of those that tie.
- A roster holds the part of a shift that's inside its weeks. The rest belongs to the roster before
  or after it, and a skipped or repeated time at their border is flagged in both.
- Bookings that overlap for the same assistant and client are merged, and aren't a clash.
- A booking whose `from` and `to` are equal lasts 24 hours by the client's clock.
- Clashes are listed for each pair of clients. A clash that moves is split, quarter hour by quarter
  hour, into what's new, what both rosters have and what only the old one has.
- A clash is a stand-in's if, in any of its quarter hours, the assistant works for either client
  through a handover, even a swap. A clash of just their own hours isn't, whatever else they receive.
- A `max_overlap` of `null` counts as left out. Like a booking's times, it may end in `:00` seconds.
  One that's in range but off the quarter hour is refused as that, and not as a wrong length.
- A decision is refused if it moves a skipped time onto hours that the assistant already works for
  that client, since one of the two would be lost. Only the roster that has those hours refuses it,
  so after changing a decision at the border of two rosters, write both again.
- A second decision for the same assistant, client and date is refused, even of the other kind. So
  if a clock goes back by more than a day, and a date has both skipped and repeated times, one kind
  stays flagged.
- A decision that fits no flagged time does nothing, so one with the wrong date or kind of choice
  leaves the time flagged.
- A decision that would lose a quarter hour is refused even if those hours are handed over.
- A handover goes by when each quarter hour is worked in Manila, so it can split a shift. Whole days
  end at Manila's midnight, and the rest of a night shift stays with the assistant.
- A handover without `client` is accepted from an assistant who has no bookings, and moves nothing.
  Such an assistant may have leave too.
- A stand-in who would work a quarter hour twice for one client is refused only by the roster that
  has that quarter hour. If there are several such times, the message names one.
- Leave entries that overlap or touch count as one, so a stretch of work across them has one line.
- A `client`, `from` or `to` of `null` in a handover or leave counts as left out.
- Two assistants, or two clients, can't have names that differ only in case, in invisible characters,
  in spaces at either end, in the kind or number of spaces between words, or in how an accent is
  encoded. A name can't be wholly invisible. The rest of the plan has to spell it as it's listed.
- Names with look-alike letters, such as a Latin and a Cyrillic a, are different people.
- A client with a booking needs a table that covers the roster, even if holidays cancel every shift.
- A refusal of uncovered weeks names each short zone once, and gives all its times by Manila's clock.
- A table's `offset` is the one before its first listed change, wherever `covers` starts. Changes
  that are listed outside `covers` apply like any other.
- A zone's changes have to be at least two days apart, so that no time occurs more than twice.
  `confirmed` doesn't lift that, and a change that breaks both rules is refused as too soon.
- The weeks have to be within the years 2 to 9998, for the sake of Python's dates. Any other date
  may be in the years 0 to 9999. `weeks` has no limit of its own.
- Unknown and repeated JSON fields are refused.
- Each roster file is replaced whole, and roster.txt last. Neither may overwrite an input.
- If either roster's name is a symbolic link, nothing is saved, and the command exits with 3. The
  folder may be a link, and a link elsewhere may lead to a roster.
- An input's link may leave the output folder on its way, so long as it ends inside it.
- Runs into one folder take turns to save, so one may wait for another.
