// Writes a review for a person to read.
import ./clashes { Clash, Compared }
import ./duty { Anomaly, Choice }
import ./flags { Flag }
import ./period { Period }
import ./placement { Coverage }
import ./quarters { LocalTime, day_of, hours_text, local_text, per_day }
import ./review { Review }
import ./spans { Span }

pub fn report(review: Review) -> Text {
  weeks = review.period.weeks.with_noun("week", "weeks")
  [
    "Roster of {weeks} from {review.period.monday(0)}, in Manila time\n",
    section("To decide", flag_lines(review, flag => flag.decision is none)),
    section("Decided", flag_lines(review, flag => flag.decision is not none)),
    section("New clashes", clash_lines(review, review.created)),
    section("Clashes in both rosters", clash_lines(review, review.existing)),
    section("Clashes only in the old roster", clash_lines(review, review.cleared)),
    section(
      "Hours that differ from the old roster",
      review.duties.flat_map(duty => difference_lines(review.period, duty)),
    ),
  ].join("\n")
}

fn section(title: Str, lines: [Text]) -> Text {
  if lines.is_empty() { "{title}: none\n" } else { "{title}:\n  {lines.join("\n  ")}\n" }
}

// Writes a span that's counted from `origin`, with the end's date only if that's another day.
fn span_text(origin: LocalTime, span: Span) -> Text {
  (start, end) = (origin + span.start, origin + span.end)
  midnight = day_of(start) * per_day
  end_text = if end - midnight <= per_day { hours_text(end - midnight) } else { local_text(end) }
  "{local_text(start)} to {end_text}"
}

// There's a line for each of a duty's dates, since that's what one decision covers.
fn flag_lines(review: Review, is_wanted: fn(Flag) -> Bool) -> List<Text> {
  var lines = List<Text>()
  for at, duty in review.duties {
    wanted = review.flags[at].filter(is_wanted)
    for of_date in wanted.chunks_by(flag => (day_of(flag.local), flag.anomaly)) {
      Flag { anomaly, decision, .. } = of_date[0]
      outcome = if decision is some(choice) { "Chose {choice.name}" } else { prompt(anomaly) }
      lines.push(
        "{duty.assistant} for {duty.client}: the client's {flagged_times(of_date)} "
          + "is {anomaly.name}. {outcome}."
      )
    }
  }

  lines
}

fn flagged_times(of_date: [Flag]) -> Text {
  midnight = day_of(of_date[0].local) * per_day
  is_flagged = List.filled_by(per_day, at => of_date.any(flag => flag.local == midnight + at))
  spans.runs(is_flagged).map(span => span_text(midnight, span)).join(" and ")
}

table prompt(anomaly: Anomaly) -> Str {
  :skipped  => "Choose drop, earlier or later"
  :repeated => "Choose first, second or both"
}

fn clash_lines(review: Review, found: [Clash]) -> List<Text> {
  var lines = List<Text>()
  for clash in found {
    (one, other) = (review.duties[clash.first], review.duties[clash.second])
    for span in clash.spans {
      time = span_text(review.period.manila_start(), span)
      lines.push("{one.assistant} for {one.client} and {other.client}: {time}")
    }
  }

  lines
}

// Lists what the new roster adds and removes, in order, below the duty's total in each roster.
fn difference_lines(period: Period, duty: Compared) -> List<Text> {
  var changes = only_in(duty.by_new, duty.by_old).map(span => (span, "+"))
    + only_in(duty.by_old, duty.by_new).map(span => (span, "-"))
  if changes.is_empty() { return [] }
  changes.sort_by(((span, _)) => span.start)

  totals = "{total_hours(duty.by_new)} hours, and {total_hours(duty.by_old)} in the old roster"
  var lines: List<Text> = ["{duty.assistant} for {duty.client}: {totals}"]
  for (span, sign) in changes {
    lines.push("  {sign} {span_text(period.manila_start(), span)}")
  }

  lines
}

fn only_in(one: Coverage, other: Coverage) -> List<Span> {
  spans.runs(List.filled_by(one.size, slot => one[slot] and not other[slot]))
}

fn total_hours(coverage: Coverage) -> Text { hours_text(coverage.count(is_worked => is_worked)) }
