# Notes

## Open questions about the spec
None.

## Rules that must always hold
1. Every booked quarter hour appears exactly once, even across midnight or the week's end, and
   nothing appears that wasn't booked.
2. An assistant who works for two clients at once is always reported, even as a stand-in, and so is
   work on leave.
3. Local times that are skipped or repeated are flagged for a decision.
4. The old reader sees exactly the hours that the command meant to write.
5. A clash is called new only if the old writer's roster didn't have it.
6. No roster is saved unless every booked client's clock table covers all of its weeks, and weeks that
   are covered are never refused as uncovered.
7. No roster is saved from a table with an unconfirmed change of nothing, or of more than three hours.
8. A handover changes only who works, and only within its time. In every quarter hour, each client
   has as many assistants as with no handovers.
9. A clash is never agreed if it's a stand-in's, or longer than either client allows. That includes
   any part outside the roster, so a clash at the roster's edge is never agreed.
10. A run that saves its rosters and prints its report exits with 0 just when every clash in the new
    roster is marked "(agreed)", nothing is left to decide and nobody works on leave. One that fails
    to do either never exits with 0.

## Other rules
These are the ones that neither SPEC.md nor README.md gives.

### Input
- Unknown and repeated JSON fields are refused.
- `null` counts as left out for a `max_overlap`, and for the `client`, `from` or `to` of a handover or
  leave.
- The weeks have to be within the years 2 to 9998, for the sake of Python's dates. Any other date
  may be in the years 0 to 9999. `weeks` has no limit of its own.
- Like a booking's times, a `max_overlap` may end in `:00` seconds. One that's in range but off the
  quarter hour is refused as that, and not as a wrong length.
- Two assistants, or two clients, can't have names that differ only in case, in invisible characters,
  in spaces at either end, in the kind or number of spaces between words, or in how an accent is
  encoded. A name can't be wholly invisible. The rest of the plan has to spell it as it's listed.

### Clock tables
- A client with a booking needs a table that covers the roster, even if holidays cancel every shift.
- A refusal of uncovered weeks names each short zone once, and gives all its times by Manila's clock.
- A zone's changes have to be at least two days apart, so that no time occurs more than twice. One
  that's sooner is refused as that, whatever its size and even if it's confirmed.

### Bookings and clashes
- A roster holds the part of a shift that's inside its weeks. The rest belongs to the roster before
  or after it, and a skipped or repeated time at their border is flagged in both.
- Bookings that overlap for the same assistant and client are merged, and aren't a clash.
- Clashes are listed for each pair of clients. A clash that moves is split, quarter hour by quarter
  hour, into what's new, what both rosters have and what only the old one has.
- Hours from a swap make a clash a stand-in's too. A clash of just the assistant's own hours isn't
  one, whatever else they receive.

### Decisions
- A decision is refused if it moves a skipped time onto hours that the assistant already works for
  that client, even if they're handed over, since one of the two would be lost. Only the roster that
  has those hours refuses it, so after changing a decision at the border of two rosters, write both
  again.
- A second decision for the same assistant, client and date is refused, even of the other kind. So
  if a clock goes back by more than a day, and a date has both skipped and repeated times, one kind
  stays flagged.
- A decision that fits no flagged time does nothing, so one with the wrong date or kind of choice
  leaves the time flagged.

### Handovers and leave
- A handover without `client` is accepted from an assistant who has no bookings, and moves nothing.
  Such an assistant may have leave too.
- A stand-in who would work a quarter hour twice for one client is refused only by the roster that
  has that quarter hour. If there are several such times, the message names one.
- Leave entries that overlap or touch count as one, so a stretch of work across them has one line.

### Files
- Each roster file is replaced whole. Neither may overwrite an input.
- If either roster's name is a symbolic link, nothing is saved. The command exits with 3, or with 2 if
  the link leads to an input in the folder. The folder may be a link, and a link elsewhere may lead to
  a roster.
- An input's link may leave the output folder on its way, so long as it ends inside it.
- Runs into one folder take turns to save, so one may wait for another.
