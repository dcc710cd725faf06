# Reviews

## 2027-01-08, after `max_overlap` (3f7a11c)
**No bug was found.** All of this went through the built command:
- 3,000 random agencies, with clock changes at the roster's edges, holidays, decisions, handovers,
  leave and `max_overlap`. The report, both rosters and the exit code matched a model in Python that
  was written for this review.
- Right and wrong values of `max_overlap`, odd names, dates at the ends of the calendar, and JSON
  that's cut short, doubled or deeply nested.
- Input from pipes, a roster given as the plan, a link, folder or pipe under a roster's name, a closed
  output, a missing Python, and eight runs into one folder at once.
- A year for 2,000 assistants with three clients each (25 s, 0.9 GB), five years for 500 (32 s,
  1.1 GB), and a year for 500 with 20 stand-ins who cover someone else each day (21 s, 1.9 GB).

### For the owner to decide
Each of these was seen, and none breaks a written rule. "The example" is the one in example/. Cases 1,
4 and 6 leave out Paolo's booking, so that his undecided hour doesn't set the exit code.

1. **Should a stand-in's agreed clash exit with 1?** This is also the question in NOTES.md. In the
   example, let every client allow `01:00`, and hand all of Maria's hours from 2027-03-15 to
   2027-03-21 to Paolo. Both clash lines end with "(agreed)" and nothing is left to decide, yet it exits
   with 1, and the report doesn't say why. Without the handover it exits with 0. The last ticket says
   that an agreed clash is no reason to exit with 1, and the one before that a stand-in's clash never
   exits with 0. If it stays 1, should the report point to the line?
2. **Should a clash that touches the roster's edge be agreed?** Book Maria on Sundays for Acme from
   10:00 to 12:00 and for Brill from 15:00 to 17:00, with both allowing `01:00`. They share her for two
   hours, from Sun 2027-01-17 23:00 in Manila. One-week rosters from 2027-01-11 and 2027-01-18 each
   mark their half as agreed and exit with 0, while a two-week roster exits with 1. The ticket asks for
   this, but someone who writes a week at a time is never warned.
3. **Is `max_overlap` a limit for each other client, or for all of them together?** Book Maria for
   Brill from 09:00 to 11:00, for a second London client from 09:00 to 10:00, and for a third from
   10:00 to 11:00, with all allowing `01:00`. Both clashes are agreed and it exits with 0, though Brill
   shares her for two hours on end. The ticket asks for each pair to be judged alone.
4. **Should names that differ only in their apostrophe be refused?** List `O'Neil` and `O’Neil`, as
   pasting from a word processor can, and give each one of Maria's bookings. It exits with 0, and both
   clashes are missed. A Cyrillic a in Maria does the same, which you've accepted, but an apostrophe is
   easier to get wrong by accident.
5. **Should a day's leave take in the whole night shift?** Book Maria for Acme on Tuesdays from 09:00
   to 17:00, and give her leave and a handover for 2027-03-09. Two hours move, she keeps the six after
   Manila's midnight, and it exits with 0. The ticket asks for this. The only sign is "02:00 hours".
6. **Two limits that you've accepted still give no warning.** With New York's changes left out of its
   table, the example exits with 0 and misses both clashes. With the 2026 summer added to that table
   and no `old_offset`, its two new clashes are listed under "Clashes in both rosters".
7. **Should a roster refuse a decision that the next one can't carry out?** Let Acme's clock go forward
   an hour at 2027-03-14T16:00:00Z, book Sundays from 11:00 to 13:00, and choose `later`. The week from
   2027-03-08 exits with 0, and the week from 2027-03-15 then exits with 2. NOTES.md says so. It takes
   a clock change at the very end of a Manila week.
8. **Would you ever hand a whole agency to one name,** such as "Unstaffed" for a day's closure? In a
   year for 500 assistants with three clients each, handing everyone's hours on one day to one
   stand-in takes 100 s in place of 7, and prints 41 MB, with a clash for each pair who overlap.

## 2027-01-08, a second look at the same code (2241e00)
**One small bug was found,** which loses no data. No wrong roster or report was found. All of this went
through the built command:
- A nightly shift in all 599 of zoneinfo's zones, for 2011 and for 2027. Every bit matched zoneinfo.
- 500 random agencies with handovers and leave, each written whole and then as two shorter rosters.
  191 had a stand-in work twice, and were refused both ways. The other 309 gave the same hours, flags,
  clashes and work on leave both ways, and again with their entries doubled and reordered.
- Other ways to write moments, offsets, times and dates; files with a byte-order mark, CRLF, UTF-16 or
  Latin-1; and names like the roster's own lines, such as `END`, `DUTY` and `2027-03-15`.
- A release that was moved and run through a link, from a folder with its own `legacy/`; other time
  zones, locales and Python settings; odd folder names, hard links, linked inputs and a held lock.
- 10,000 assistants for a week (7 s), two for 52,000 weeks (6 s), and a year for 500 with 300 holidays
  for each client (6 s), 5,000 open-ended handovers (9 s), 120,000 bookings (30 s) or eight short
  shifts a day for each client (37 s).

### Bug: a linked input is refused if the link is in the output folder
Someone keeps a folder for each month, with a link to one shared file of clock tables. From the
project's top:

    mkdir march && ln -s ../example/clocks.json march/clocks.json
    tmp/main example/plan.json march/clocks.json march

**The right answer** is to save both rosters in march/, print example/report.txt and exit with 1. The
same two inputs do that when the folder is `march/rosters`. README.md keeps exit code 2 for wrong
input, and these are the example's own files. NOTES.md refuses a link only under a roster's name.

**The program** saves nothing and exits with 2. It prints a long line that begins `Limits: denied a
read of "march/clocks.json"` and advises editing package.stet, which isn't shipped, and then:

    coverage: "march/clocks.json": access is denied

A release does the same. So does a linked plan, a linked folder that holds the tables, or `.` as the
output folder from within march/. A link to a file that's also in the output folder is accepted.

### For the owner to decide
The eight points above are still open. These were seen too, and none breaks a written rule. Cases 9,
11 and 12 leave out Paolo's booking.

9. **Should an unlikely clock change be refused or pointed out?** In the example, mistype the offset of
   New York's March change as `-05:00`, so that it changes nothing. It exits with 0 and misses both
   clashes. With `+04:00` and three weeks it does the same, and Acme's hours are eight hours early.
   README.md says that a table is trusted, but unlike a missing change, these slips show in the table.
10. **Should a shift that starts within a repeated hour be able to run unbroken from its first start?**
    Book Paolo for Coral on Sundays from 02:30 to 06:00, and decide 2027-04-04. With `first` he works
    from 23:30 to 00:00 in Manila, and then from 01:00 to 04:00. With `both` the gap is from 00:00 to
    00:30. Only `second` leaves no gap, and it starts at 00:30. Each exits with 0.
11. **Should a handover that moves nothing need attention?** Hand Maria's hours for Acme to Paolo from
    2027-03-15 to 2027-03-26, and then, as if he had fallen ill, all of his to Ana for the same dates.
    Paolo keeps the eight hours, and it exits with 0. The ticket asks that received hours aren't passed
    on. The second handover's line says "00:00 hours", and gives no reason.
12. **Point 4 goes beyond apostrophes.** `Peña` and `Pena`, `Ma. Cruz` and `Ma Cruz`, and `Ana-Mae` with
    a plain and a non-breaking hyphen can each be listed together, and then hide both clashes.
