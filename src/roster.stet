// Writes rosters, in the format that legacy/roster_reader.py describes.
import ./period { Period }
import ./placement { WorkedSlots }
import ./quarters { per_week }

// When one assistant works for one client.
pub data Entry { assistant: Text, client: Text, worked: WorkedSlots }

pub data Roster { period: Period, entries: List<Entry> }

// One week's quarter hours, as hex digits.
type Bitmap = Text

data Replacement { week: Int, bitmap: Bitmap }
data Schedule { base: Bitmap, replacements: List<Replacement> }

fn bitmap_of(week: [Bool]) -> Bitmap {
  var digits = ""
  for quarters_of_hour in week.chunks(4) {
    var digit = 0
    for is_worked in quarters_of_hour {
      digit = 2 * digit + if is_worked { 1 } else { 0 }
    }

    digits.add(digit.hex(1))
  }

  digits
}

// True if `base` is one of the weeks, none is more common, and no earlier one is as common.
spec fn is_first_most_common(weeks: [Bitmap], base: Bitmap) -> Bool {
  any first in 0..weeks.size {
    weeks[first] == base and every at, other in weeks {
      lead = weeks.count(week => week == base) - weeks.count(week => week == other)
      if at < first { lead > 0 } else { lead >= 0 }
    }
  }
}

fn most_common(weeks: [Bitmap]) -> Bitmap {
  require weeks.size > 0

  claim is_first_most_common(weeks, result)

  var counts = Map<Bitmap, Int>()
  for at, bitmap in weeks {
    invariant every other in weeks {
      (counts.get(other) else 0) == weeks[..at].count(week => week == other)
    }

    counts.increment(bitmap)
  }

  weeks.max_by(week => counts[week]) else panic("there's at least one week")
}

fn choose_schedule(weeks: [Bitmap]) -> Schedule {
  require weeks.size > 0

  // Each week is either the base or has a replacement, and every replacement is right and needed.
  claim every at, bitmap in weeks {
    bitmap == result.base or any replacement in result.replacements { replacement.week == at }
  }

  claim every replacement in result.replacements {
    weeks.get(replacement.week) == replacement.bitmap and replacement.bitmap != result.base
  }

  // No week is replaced twice, which the old reader would refuse.
  claim every at in 1..result.replacements.size {
    result.replacements[at - 1].week < result.replacements[at].week
  }

  claim is_first_most_common(weeks, result.base)

  // No other base would need fewer replacements.
  claim every other in weeks {
    result.replacements.size <= weeks.size - weeks.count(week => week == other)
  }

  base = most_common(weeks)
  var replacements = List<Replacement>()
  for at, bitmap in weeks {
    invariant replacements.size == at - weeks[..at].count(week => week == base)

    if bitmap != base { replacements.push(Replacement { week: at, bitmap }) }
  }

  Schedule { base, replacements }
}

pub fn Roster.text(self) -> Text {
  var text = "ROSTER\t{@period.monday(0)}\t{@period.weeks}\n"
  for entry in @entries {
    schedule = choose_schedule(entry.worked.chunks(per_week).map(bitmap_of))
    text.add("DUTY\t{entry.assistant}\t{entry.client}\nBASE\t{schedule.base}\n")
    for replacement in schedule.replacements {
      text.add("{@period.monday(replacement.week)}\t{replacement.bitmap}\n")
    }
  }

  text + "END\n"
}
