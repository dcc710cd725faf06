# Assistant Coverage Bitmap Writer

This command writes the roster of a virtual assistant agency in Manila. Overseas clients book their
assistants by their own clocks, so when a client's clock changes, the hours move in Manila. The
command works out when each assistant really works, and reports what someone has to look at.

It replaces **the old writer,** a Python program that assumes that no clock ever changes. The agency
still reads its rosters with another Python program, **the old reader,** so the file's format stays
the same. Both are in [legacy/](legacy). The command runs the old writer too, and compares the two
rosters as the old reader sees them.

This page uses three more terms:
- A **duty** is all the hours that one assistant works for one client.
- A **clash** is a time when an assistant works for two clients at once.
- A **flag** marks a booked time that the client's clock skips or repeats when it changes. Someone has
  to [decide](#decisions) when that time is worked.

## Running it
Building needs Stet, Python 3.11 and a C compiler. These two lines build the command, and run it on
the example's plan and clock tables, with `rosters` as the output folder:

    stet release
    out/main example/plan.json example/clocks.json rosters

That saves the new roster as rosters/roster.txt, and the old writer's as rosters/old-roster.txt. It
prints [example/report.txt](example/report.txt), and exits with 1 because of these lines:

    To decide:
      Paolo for Coral: the client's Sun 2027-04-04 02:00 to 03:00 is repeated. Choose first, second or both.

    New clashes:
      Maria for Brill and Acme: Tue 2027-03-16 21:00 to 22:00
      Maria for Brill and Acme: Tue 2027-03-23 21:00 to 22:00

Sydney's clock goes back during Paolo's night shift. New York's goes forward two weeks before
London's, so Maria's two clients overlap in those weeks. Those clashes are called new because the old
roster doesn't have them. The report also lists all the hours that differ between the two rosters.

| Exit code | Meaning |
|-|-|
| 0 | The rosters are saved, and nothing needs attention. |
| 1 | The rosters are saved, but the new one has a clash that isn't [agreed](#agreed-clashes), work on leave or a time to decide. |
| 2 | The input is wrong, and nothing is saved. |
| 3 | A roster or the report couldn't be written, or the old reader's check failed. |

To install the command, copy the whole out/ folder. It exits with 2 if its Python is missing from
there, and with 101 or 102 if the Python stops or memory runs out.

## The clock tables
In both input files, all times and offsets are in whole quarter hours.

The file of clock tables, such as [example/clocks.json](example/clocks.json), has a table for each
time zone. Its `offset` is the zone's distance from UTC before its first listed change. Its `changes`
are in order, and each has the moment `at` which it happens, and the new `offset`.

Every table, even one that nobody uses, also says what it's good for, with `until` later than `from`:

    "covers": {"from": "2027-01-01T00:00:00-05:00", "until": "2028-01-01T00:00:00-05:00"}

A roster runs from 00:00 on its first Monday to 24:00 on its last Sunday, in Manila. The zone of every
client who has a booking must cover all of that, though the roster may start exactly at `from` and end
exactly at `until`. Otherwise the command exits with 2, and names the zones that fall short.

A listed change applies even if it's outside `covers`. List any that's within two days of either end,
or a time that it skips or repeats at the roster's edge may not be flagged.

A change that leaves the offset as it was, or moves it by more than three hours either way, is taken
for a typo. The command exits with 2 and names it, even in an unused table or outside `covers`. If the
change is right, confirm it. `false` and `null` count as left out.

    {"at": "2011-12-30T00:00:00-10:00", "offset": "+14:00", "confirmed": true}

## The plan
The plan, such as [example/plan.json](example/plan.json), says who is booked when.
- `first_week` is the roster's first Monday in Manila, and `weeks` is how many weeks it has.
- `assistants` is a list of names.
- `clients` each have a `name` and a `zone`. They may have `holidays`, which are dates by the client's
  clock. A holiday cancels every shift that starts on it, including its hours after midnight, and no
  other. They may also have a [`max_overlap`](#agreed-clashes), and an `old_offset` for the old writer
  to use in place of the zone's first offset.
- `bookings` each have an `assistant`, a `client`, `days` from `mon` to `sun`, and `from` and `to` by
  the client's clock. Unless `to` is later than `from`, the shift ends the next day, so equal times
  make 24 hours by that clock.
- [`decisions`](#decisions), [`handovers` and `leave`](#handovers-and-leave) may be left out.

## Decisions
A decision says when a flagged time is worked. Until there is one, a skipped time isn't worked, a
repeated one is worked the first time round, and the command exits with 1. This one settles the
example's repeated hour, by the client's date:

    "decisions": [{"assistant": "Paolo", "client": "Coral", "date": "2027-04-04", "choice": "both"}]

| The time is | `choice` | It's worked |
|-|-|-|
| repeated | `first`, `second` or `both` | the first time round, the second, or both times |
| skipped | `drop` | not at all |
| skipped | `earlier` or `later` | before or after the jump, moved by the size of the jump |

## Handovers and leave
A handover gives some of an assistant's hours to another, their stand-in. To mend the example's two
clashes, have Paolo take Maria's first hour for Acme in those weeks:

    "handovers": [{"assistant": "Maria", "stand_in": "Paolo", "client": "Acme",
                   "first": "2027-03-15", "last": "2027-03-26", "from": "21:00", "to": "22:00"}]

With that and the decision above, the example exits with 0. Leave is entered in the same way:

    "leave": [{"assistant": "Maria", "first": "2027-04-01", "last": "2027-04-02"}]

In both lists, dates and times are **Manila's**. An entry starts at `from` on each date from `first`
to `last`, inclusive, and ends at `to`, which is on the next day unless it's later than `from`. Leave
out both for whole days. Any part outside the roster does nothing.

**Whole days end at Manila's midnight,** which may be in the middle of a night shift. To take in all of
such a shift, give `from` and `to`, such as `12:00` to `12:00`.

When either list has an entry, the report has two more sections:

    Handed over:
      Maria to Paolo for Acme, 2027-03-15 to 2027-03-26: 02:00 hours

    Working on leave:
      Maria for Brill: Fri 2027-04-02 16:00 to 21:00

**A handover** moves the assistant's hours for that `client`, or for all of theirs if it names none,
once holidays and decisions have been applied.
- If several would take a quarter hour, the first listed gets it.
- Received hours aren't passed on, so two assistants can swap. **To replace a stand-in, change the
  first handover.** A second one doesn't move the hours that they received.
- The hours join the stand-in's duty for that client, or make a new one. New duties follow the booked
  ones, in the order of `assistants` and then of `clients`. An emptied duty stays.
- Flags and decisions stay under the booked assistant's name.
- Base weeks, clashes and differences are found after the moves. The old writer knows nothing of
  either list, so a new duty has no hours in its roster.
- If a stand-in would work a quarter hour twice for the same client, the command exits with 2.

**Leave** removes no hours, since the client still expects them. Any work during it, the assistant's
own or received, is reported, and the command exits with 1. Entries may overlap.

An entry is refused, even outside the roster's weeks, for an unlisted name, a stand-in who is the
assistant, a `client` with whom the assistant has no booking, `last` before `first`, only one of
`from` and `to`, or a time off the quarter hour.

## Agreed clashes
A client who doesn't mind sharing their assistant for a while can have a `max_overlap`, from `00:00`
to `23:45`. It's `00:00` if it's left out, and it changes nothing in either roster.

    {"name": "Acme", "zone": "New York", "max_overlap": "01:00"}

A clash is agreed if it lasts no longer than the smaller of its two clients' `max_overlap`, unless it's
a stand-in's or at the roster's edge. It's then no reason to exit with 1, and its lines are marked. If
Brill allows an hour too, the example has:

    New clashes:
      Maria for Brill and Acme: Tue 2027-03-16 21:00 to 22:00 (agreed)

- Its length is the whole unbroken stretch in the new roster, even across midnight or a week's end,
  and even if the report splits it between "New clashes" and "Clashes in both rosters".
- Each stretch is judged alone, and so is each pair of clients.
- Lines under "Clashes only in the old roster" are never marked.

Each line of a clash gets the first of these that fits its whole stretch:

| The stretch | Its lines end with | Exits with 1 |
|-|-|-|
| is longer than either client allows | no mark | yes |
| has any hours that came from a handover | `(not agreed: stand-in)` | yes |
| includes the roster's [first or last quarter hour](#limits) | `(not agreed: roster's edge)` | yes |
| is none of those | `(agreed)` | no |

## The roster
Each duty has a base week of 672 bits, one for each quarter hour, and a dated replacement for each
week that differs. The base is the duty's most common week, and the earliest of those that tie.
[legacy/roster_reader.py](legacy/roster_reader.py) describes the format. The old writer and reader run
in a sandbox, with no access to your files or the network.

## Limits
- **A table is trusted within what it says it covers.** If a change is missing there, the hours are
  wrong and nothing says so. So add the new changes whenever you extend `covers`.
- **Smaller slips in a table go unnoticed,** such as `-03:00` for `-04:00`, or a change on the wrong
  date. They move hours too, and can hide a clash.
- **Set `old_offset` before changing a table's first offset,** as when you add an earlier season or
  drop a past one. Otherwise the old writer's roster moves with it, and a new clash can be listed as
  one that both rosters have.
- **A clash at the roster's edge is never agreed.** One that includes the first Monday's first quarter
  hour or the last Sunday's last may go on in the roster before or after. So it exits with 1, even if
  it really stops there.
- **An input can't be read through a link that's in the output folder and leads out of it.** The
  command exits with 2, so name the real file or choose another output folder. Other links work. A
  line that begins `Limits:` may come before that message, and can be ignored. It appears if the
  input's path doesn't begin with the folder's, or if a link could be leading back in, because the
  folder holds a file that would do as that input, or one that can't be read.
- **Two spellings of a name can hide a clash.** Names that differ in punctuation or an accent, such as
  `O'Neil` and `O’Neil`, or `Peña` and `Pena`, are different people, so no clash between them is found.
  So are names with look-alike letters, such as Maria with a Latin and with a Cyrillic a.

## What is proved
These rules are proved for any input that's accepted, within the roster's weeks.
- **The input.** Once the JSON has been read, each duty gets just the shifts, holidays and decisions
  that the plan gives it. Handovers, leave, each `max_overlap` and each table's changes are taken as
  written. The roster starts at Monday's midnight in Manila.
- **Names.** No two booked assistants' names differ only in case, outer spaces or how an accent is
  encoded.
- **Covered weeks.** No roster is saved unless each booked client's table says that it covers the whole
  roster. Weeks are refused as uncovered only if such a table falls short, and just those zones are
  blamed.
- **Unlikely changes.** No table has an unconfirmed change of nothing, or of more than three hours.
- **Exactly once.** Each booked quarter hour gets a Manila quarter hour to itself, and no other is
  filled. A shift that starts on a holiday isn't booked.
- **Decisions.** A skipped or repeated time is worked as [Decisions](#decisions) says, whether or not
  it's decided. No decision changes an ordinary time. A valid decision is refused just when it would
  put two of a duty's booked times in one quarter hour.
- **Handovers.** Each quarter hour is worked by the stand-in of the first handover that would take it,
  or else by the booked assistant. So each client always has as many assistants as with no handovers,
  and nothing changes outside a handover's time. A plan is refused for making a stand-in work a quarter
  hour twice only if it would.
- **Leave.** All work on leave is found and has a line in the report, and no other work counts as that.
- **The base week.** The one that's chosen is the most common, and the earliest of a tie, so no other
  would need fewer replacements.
- **Flags.** Every booked time that's skipped or repeated is flagged, and no ordinary time is. Each
  flag has a line in the report, whether it's decided or not.
- **Clashes.** Whenever the new roster gives an assistant two clients, even as a stand-in, the clash is
  found and has a line in the report. It counts as new just when the old roster doesn't have it.
- **Agreed clashes.** A clash's line ends with "(agreed)" just when both clients allow its whole
  stretch, none of it came from a handover, and it doesn't touch the roster's edge. So it isn't too
  long, whatever the rosters on either side hold. One that's only in the old roster is never agreed.
- **The outcome.** If a run exits with 0 or 1, both rosters were saved, the new one last, and the whole
  report was printed. It's 1 just when there's a clash that isn't agreed, work on leave or an undecided
  time. No roster is changed or removed if the input is refused.

## What is checked on every run
The old reader has to see exactly the intended hours in the new roster, with no duty listed twice, and
the booked duties in the old one. Otherwise nothing is saved.

## What is only tested
Nothing in this list is proved.
- **Reading the input.** Tests check how the two JSON files are read, with their zones, offsets and
  day names, and which input is valid. That includes accepting ordinary and confirmed clock changes,
  and refusing uncovered weeks quickly.
- **Other names that look the same.** Tests check the rule on names for clients and stand-ins, and for
  inner spaces and invisible characters.
- **What the report and the messages say.** Tests check each line's names, dates, times, heading and
  "not agreed" mark, and that there are no wrong lines besides. They alone check the sections on
  handovers, hours that differ and clashes only in the old roster.
- **The files.** Tests check their names, the rules on links, that the chosen base week is the one
  that's written, and that `max_overlap` changes neither file. They also check the order of stand-ins'
  new duties, and that none is empty.
- **Failures.** Tests check which of them exit with 2 and which with 3, and that the command doesn't
  crash.
- **The Python.** Tests check the old writer, what it's given, and the old reader.

The widest tests are these:
- Random agencies go through the whole command, and the roster, the report and the exit code have to
  match those of a slow, plain model. They have dates at the ends of the calendar, clocks that jump by
  up to two days, tables that fall short, unconfirmed changes, handovers, leave and agreed clashes.
- A year in 16 real zones, with every kind of decision, is compared with Python's zoneinfo.
- Saving is tried with kills, power cuts, a failing disk, links and two runs at once. Each input is
  named through many kinds of link.
- A year for 500 assistants with three clients each is run, which takes 5 to 10 seconds. With
  `weeks` mistyped as 52000, it has to be refused within 10. It's also run with about 26,000 entries
  each of handovers and leave, and with 7,500 agreed clashes.

## Working on it
Start at `run` in [src/main.stet](src/main.stet), which reads the plan, runs both writers, reviews
their rosters, saves them and prints the report. Each module's tests are beside it. Those in
[src/command_tests/](src/command_tests) run the whole command on a simulated machine, and the scripts
in [test/](test) run the built one. [NOTES.md](NOTES.md) has the rules that must always hold, and the
finer ones that this page leaves out. These two lines check everything:

    stet prove --thorough
    stet test --thorough --scripts
