import ./examples { autumn_week, date, march, maria_to_paolo, ranks, spring_week, sundays }
import ./duty { Duty }
import ./leave { Leave }
import ./plan { Plan }
import ./writers

fn review_plan(plan: Plan) -> Review {
  Review.of(plan, writers.write_new(plan), writers.write_old(plan))
}

fn review_of(period: Period, duties: [Duty], leave: [Leave] = []) -> Review {
  review_plan(Plan { period, duties, leave })
}

test "a span names its last day only if it runs past midnight" {
  midnight = quarters.midnight(date(3, 14))
  expect span_text(midnight, Span { start: 1, end: 96 }) == "Sun 2027-03-14 00:15 to 24:00"
  expect span_text(midnight, Span { start: 95, end: 97 })
    == "Sun 2027-03-14 23:45 to Mon 2027-03-15 00:15"
}

test "a skipped time needs attention until it's decided" {
  undecided = review_of(spring_week, [sundays(0, 8)])
  expect not undecided.is_all_clear()
  expect report(undecided).contains(
    "To decide:\n  Maria for Acme: the client's "
      + "Sun 2027-03-14 02:00 to 03:00 is skipped. Choose drop, earlier or later.\n\nDecided: none"
  )

  decided = review_of(spring_week, [sundays(0, 8, :drop)])
  expect decided.is_all_clear()
  expect report(decided).contains(
    "To decide: none\n\nDecided:\n  Maria for Acme: the client's "
      + "Sun 2027-03-14 02:00 to 03:00 is skipped. Chose drop.\n"
  )
}

test "every kind of decision is listed" {
  choice = each(Choice.all)
  (week, hour, times) = match choice.settles {
    :skipped => (spring_week, 2, "Sun 2027-03-14 02:00 to 03:00 is skipped")
    :repeated => (autumn_week, 1, "Sun 2027-11-07 01:00 to 02:00 is repeated")
  }

  expect report(review_of(week, [sundays(hour, 1, choice)])).contains(
    "To decide: none\n\nDecided:\n  Maria for Acme: the client's {times}. Chose {choice.name}.\n\n"
  )
}

test "only the booked parts of a repeated hour are listed" {
  var duty = sundays(1, 1)
  duty.shifts[0].length = 1
  duty.shifts.push(duty.shifts[0])
  duty.shifts[1].start += 3
  expect report(review_of(autumn_week, [duty]))
    .contains("Sun 2027-11-07 01:00 to 01:15 and Sun 2027-11-07 01:45 to 02:00 is repeated.")
}

test "a clash needs attention even if the old roster had it" {
  duties = [sundays(4, 2), Duty { ..sundays(5, 2), client: "Brill" }]
  review = review_of(Period.new(date(3, 1), 1), duties)
  expect not review.is_all_clear()
  expect report(review).contains(
    "New clashes: none\n\n"
      + "Clashes in both rosters:\n  Maria for Acme and Brill: Sun 2027-03-07 18:00 to 19:00\n"
  )
}

test "a clash that only the old roster has is listed, and needs no attention" {
  duties = [sundays(4, 1), Duty { ..sundays(5, 1), client: "Brill", old_offset: -4 * 4 }]
  review = review_of(Period.new(date(3, 1), 1), duties)
  expect review.is_all_clear()
  expect report(review).contains(
    "Clashes only in the old roster:\n  Maria for Acme and Brill: Sun 2027-03-07 17:00 to 18:00\n"
  )
}

test "a dropped hour shows in the duty's total, and a duty that's unchanged isn't listed" {
  duties = [sundays(0, 4, :drop), Duty { ..sundays(0, 1), assistant: "Paolo" }]
  expect report(review_of(spring_week, duties)).ends_with(
    "Hours that differ from the old roster:\n"
      + "  Maria for Acme: 03:00 hours, and 04:00 in the old roster\n"
      + "    - Sun 2027-03-14 16:00 to 17:00\n"
  )
}

test "work on leave stays in the roster, and needs attention" {
  leave = Leave { assistant: "Maria", window: march(7, 7) }
  review = review_of(Period.new(date(3, 1), 1), [sundays(4, 2)], [leave])
  expect not review.is_all_clear()
  expect report(review).ends_with("Hours that differ from the old roster: none\n")
  expect report(review).contains(
    "Decided: none\n\nHanded over: none\n\n"
      + "Working on leave:\n  Maria for Acme: Sun 2027-03-07 17:00 to 19:00\n\nNew clashes"
  )
}

test "leave in other weeks adds both sections, and needs no attention" {
  leave = Leave { assistant: "Maria", window: march(8, 31) }
  review = review_of(Period.new(date(3, 1), 1), [sundays(4, 2)], [leave])
  expect review.is_all_clear()
  expect report(review).contains("Handed over: none\n\nWorking on leave: none\n")
}

test "a stand-in's clash needs attention, and their new duty has no hours in the old roster" {
  review = review_plan(Plan {
    period: Period.new(date(3, 1), 1),
    duties: [sundays(4, 2), Duty { ..sundays(5, 2), assistant: "Paolo", client: "Brill" }],
    handovers: [maria_to_paolo],
    ranks,
  })

  expect not review.is_all_clear()
  expect report(review).contains(
    "Handed over:\n  Maria to Paolo for all clients, 2027-03-01 to 2027-03-31: 02:00 hours\n\n"
      + "Working on leave: none\n\n"
      + "New clashes:\n  Paolo for Brill and Acme: Sun 2027-03-07 18:00 to 19:00\n"
  )

  expect report(review).contains("Paolo for Acme: 02:00 hours, and 00:00 in the old roster\n")
}

// The week from 2027-03-01, in which Acme and Brill both allow a clash of this many quarter hours.
fn allowing(length: Size, duties: [Duty]) -> Plan {
  max_overlaps: Map<Text, Size> = Map.of_pairs([("Acme", length), ("Brill", length)])
  Plan { period: Period.new(date(3, 1), 1), duties, ranks, max_overlaps }
}

test "a clash that has moved is judged whole, and its part in only the old roster isn't marked" {
  (length, mark) = each((7, ""), (8, " (agreed)"))
  duties = [sundays(4, 4), Duty { ..sundays(5, 2), client: "Brill", old_offset: -4 * 4 }]
  sunday = "Maria for Acme and Brill: Sun 2027-03-07"
  expect report(review_plan(allowing(length, duties))).contains(
    "New clashes:\n  {sunday} 19:00 to 20:00{mark}\n\n"
      + "Clashes in both rosters:\n  {sunday} 18:00 to 19:00{mark}\n\n"
      + "Clashes only in the old roster:\n  {sunday} 17:00 to 18:00\n\n"
  )
}

// These clash on Sunday from 18:00 to 19:00 in Manila. Acme's starts at 17:00.
const sharing_an_hour = [sundays(4, 2), Duty { ..sundays(5, 2), client: "Brill" }]

test "an agreed clash needs no attention, but a longer one or work on leave does" {
  agreed = allowing(4, sharing_an_hour)
  expect review_plan(agreed).is_all_clear()
  expect not review_plan(allowing(3, sharing_an_hour)).is_all_clear()

  leave = Leave { assistant: "Maria", window: march(7, 7) }
  expect not review_plan(Plan { ..agreed, leave: [leave] }).is_all_clear()
}

test "a stand-in's clash isn't agreed, whichever of its duties was received" {
  var duties = sharing_an_hour
  if each(none, some(0), some(1)) is some(own) { duties[own].assistant = "Paolo" }
  review = review_plan(Plan { ..allowing(4, duties), handovers: [maria_to_paolo] })
  expect report(review).contains("Sun 2027-03-07 18:00 to 19:00 (not agreed: stand-in)\n")
  expect not review.is_all_clear()
}

test "an agreed clash of someone's own hours needs no attention, whatever else they receive" {
  duties = sharing_an_hour.map(duty => Duty { ..duty, assistant: "Paolo" }) + [sundays(3, 1)]
  review = review_plan(Plan { ..allowing(4, duties), handovers: [maria_to_paolo] })
  expect review.handovers.map(total => total.moved) == [4] and review.is_all_clear()
}

test "a handover can shorten a clash until it's agreed" {
  var handover = Handover { ..maria_to_paolo, client: "Acme", window: march(7, 7, 18, 1) }
  handover.window.length = 1
  expect review_plan(Plan { ..allowing(3, sharing_an_hour), handovers: [handover] }).is_all_clear()
}
