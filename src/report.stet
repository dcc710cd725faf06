// Writes a review for a person to read.
import ./agreement { Verdict }
import ./clashes { Compared }
import ./duty { Anomaly, Choice }
import ./flags { Flag }
import ./handover { Handover, HandoverTotal }
import ./period { Period }
import ./placement { WorkedSlots }
import ./quarters { LocalTime, day_of, hours_text, local_text, per_day }
import ./review { JudgedClash, Review }
import ./spans { Span, in_spans }

pub fn report(review: Review) -> Text {
  // Every flag is in the report, whatever was decided about it.
  claim every duty in review.duties {
    every notice in notices(duty.flags) { result.contains(notice_line(duty.hours, notice)) }
  }

  // So is every stretch of every clash in the new roster.
  claim every clash in review.created + review.existing {
    result.contains(clash_line(review, clash))
  }

  // So is every stretch of work on leave.
  claim if review.has_leave {
    every duty in review.duties {
      every span in duty.on_leave { result.contains(leave_line(review.period, duty.hours, span)) }
    }
  }

  weeks = review.period.weeks.with_noun("week", "weeks")
  var parts: List<Text> = [
    "Roster of {weeks} from {review.period.monday(0)}, in Manila time\n",
    section("To decide", flag_lines(review, is_decided: false)),
    section("Decided", flag_lines(review, is_decided: true)),
  ]

  if review.has_leave or not review.handovers.is_empty() {
    parts.push(section("Handed over", review.handovers.map(handover_line)))
    parts.push(section("Working on leave", leave_lines(review)))
  }

  parts.append([
    section("New clashes", clash_lines(review, review.created)),
    section("Clashes in both rosters", clash_lines(review, review.existing)),
    section("Clashes only in the old roster", clash_lines(review, review.cleared)),
    section(
      "Hours that differ from the old roster",
      review.duties.flat_map(duty => difference_lines(review.period, duty.hours)),
    ),
  ])

  parts.join("\n")
}

fn section(title: Str, lines: [Text]) -> Text {
  claim every line in lines { result.contains(line) }

  if lines.is_empty() { "{title}: none\n" } else { "{title}:\n  {lines.join("\n  ")}\n" }
}

// Writes a span that's counted from `origin`, with the end's date only if that's another day.
fn span_text(origin: LocalTime, span: Span) -> Text {
  (start, end) = (origin + span.start, origin + span.end)
  midnight = day_of(start) * per_day
  end_text = if end - midnight <= per_day { hours_text(end - midnight) } else { local_text(end) }
  "{local_text(start)} to {end_text}"
}

// A duty's flagged times on one date, since one decision is for them all. The spans count from
// that date's midnight.
pub data Notice { midnight: Int, anomaly: Anomaly, decision: Choice?, spans: List<Span> }

pub spec fn Notice.shows(self, flag: Flag) -> Bool {
  @anomaly == flag.anomaly
    and @decision == flag.decision
    and in_spans(@spans, flag.local - @midnight)
}

pub spec fn Notice.shows_only(self, flags: [Flag]) -> Bool {
  every at: Int {
    if in_spans(@spans, at) {
      any flag in flags { flag.local == @midnight + at and @shows(flag) }
    }
  }
}

fn notice_key(flag: Flag) -> (Int, Anomaly, Choice?) {
  (day_of(flag.local), flag.anomaly, flag.decision)
}

fn notice_of(of_date: [Flag]) -> Notice {
  require of_date.size > 0

  claim if every flag in of_date { notice_key(flag) == notice_key(of_date[0]) } {
    result.shows_only(of_date) and every flag in of_date { result.shows(flag) }
  }

  Flag { local, anomaly, decision } = of_date[0]
  midnight = day_of(local) * per_day
  is_flagged = List.filled_by(per_day, at => of_date.any(flag => flag.local == midnight + at))
  Notice { midnight, anomaly, decision, spans: spans.runs(is_flagged) }
}

pub fn notices(flags: [Flag]) -> List<Notice> {
  // They show every flag, and nothing else.
  claim every flag in flags {
    any notice in result { notice.shows(flag) }
  }

  claim every notice in result { notice.shows_only(flags) }

  flags.group_by(notice_key).values().map(notice_of)
}

pub fn notice_line(duty: Compared, notice: Notice) -> Text {
  times = notice.spans.map(span => span_text(notice.midnight, span)).join(" and ")
  outcome = if notice.decision is some(choice) {
    "Chose {choice.name}"
  } else {
    prompt(notice.anomaly)
  }

  "{duty.assistant} for {duty.client}: the client's {times} is {notice.anomaly.name}. {outcome}."
}

fn flag_lines(review: Review, is_decided: Bool) -> List<Text> {
  claim every duty in review.duties {
    every notice in notices(duty.flags) {
      if (notice.decision is not none) == is_decided { result.has(notice_line(duty.hours, notice)) }
    }
  }

  var lines = List<Text>()
  for duty in review.duties {
    for notice in notices(duty.flags) {
      if (notice.decision is not none) == is_decided { lines.push(notice_line(duty.hours, notice)) }
    }
  }

  lines
}

table prompt(anomaly: Anomaly) -> Str {
  :skipped  => "Choose drop, earlier or later"
  :repeated => "Choose first, second or both"
}

fn handover_line(total: HandoverTotal) -> Text {
  Handover { assistant, stand_in, client, window } = total.handover
  "{assistant} to {stand_in} for {client else "all clients"}, "
    + "{window.first} to {window.last}: {hours_text(total.moved)} hours"
}

pub fn leave_line(period: Period, duty: Compared, span: Span) -> Text {
  "{duty.assistant} for {duty.client}: {span_text(period.manila_start(), span)}"
}

fn leave_lines(review: Review) -> List<Text> {
  claim every duty in review.duties {
    every span in duty.on_leave { result.has(leave_line(review.period, duty.hours, span)) }
  }

  var lines = List<Text>()
  for duty in review.duties {
    for span in duty.on_leave { lines.push(leave_line(review.period, duty.hours, span)) }
  }

  lines
}

pub fn clash_line(review: Review, clash: JudgedClash) -> Text {
  claim result.ends_with(" (agreed)") == (clash.verdict == :agreed)

  (one, other) = (review.duties[clash.first].hours, review.duties[clash.second].hours)
  time = span_text(review.period.manila_start(), clash.span)
  mark = mark_of(clash.verdict)
  line = "{one.assistant} for {one.client} and {other.client}: {time}{mark}"

  // The marks differ in their last letters.
  prove if line.ends_with(" (agreed)") { line[line.size - 2] == 'd' }
  line
}

table mark_of(verdict: Verdict?) -> Str {
  some(:agreed)           => " (agreed)"
  some(:stand_in)         => " (not agreed: stand-in)"
  some(:at_edge)          => " (not agreed: roster's edge)"
  some(:too_long) or none => ""
}

fn clash_lines(review: Review, judged: [JudgedClash]) -> List<Text> {
  claim every clash in judged { result.has(clash_line(review, clash)) }

  judged.map(clash => clash_line(review, clash))
}

// Lists what the new roster adds and removes, in order, below the duty's total in each roster.
fn difference_lines(period: Period, duty: Compared) -> List<Text> {
  var changes = only_in(duty.by_new, duty.by_old).map(span => (span, "+"))
    + only_in(duty.by_old, duty.by_new).map(span => (span, "-"))
  if changes.is_empty() { return [] }
  changes.sort_by(((span, _)) => span.start)

  totals = "{total_hours(duty.by_new)} hours, and {total_hours(duty.by_old)} in the old roster"
  var lines: List<Text> = ["{duty.assistant} for {duty.client}: {totals}"]
  for (span, sign) in changes {
    lines.push("  {sign} {span_text(period.manila_start(), span)}")
  }

  lines
}

fn only_in(one: WorkedSlots, other: WorkedSlots) -> List<Span> {
  spans.runs(List.filled_by(one.size, slot => one[slot] and not other[slot]))
}

fn total_hours(worked: WorkedSlots) -> Text { hours_text(worked.count(is_worked => is_worked)) }
