// Finds the booked local times that a clock change skips or repeats.
import ./duty { Anomaly, Choice, Duty }
import ./period { Period }
import ./quarters { LocalTime, per_day }

// One quarter hour. It needs a decision unless it has one.
pub data Flag { local: LocalTime, anomaly: Anomaly, decision: Choice? }

// Returns what a clock change does to a time, if deciding about it could affect this period.
fn anomaly_in(period: Period, duty: Duty, local: LocalTime) -> Anomaly? {
  claim if result is not none { period.start() - per_day <= local < period.end() + per_day }
  claim if is_repeated_in(period, duty, local) { result == :repeated }
  claim if is_skipped_in(period, duty, local) { result == :skipped }
  claim if result == :repeated { is_repeated_in(period, duty, local) }
  claim if result == :skipped { duty.clock.never_reads(local) }

  match duty.clock.find(local) {
    :repeated(first, second) if period.has(first) or period.has(second) => :repeated
    :skipped(earlier, later) if period.has(earlier) or period.has(later) => :skipped
    else => none
  }
}

spec fn is_repeated_in(period: Period, duty: Duty, local: Int) -> Bool {
  any one in period.start()..period.end() {
    duty.clock.reading_at(one) == local
      and any other: Int { other != one and duty.clock.reading_at(other) == local }
  }
}

spec fn is_skipped_in(period: Period, duty: Duty, local: Int) -> Bool {
  any instant in period.start()..period.end() { duty.clock.jumps_over(instant, local) }
}

// Returns the flags in order of local time.
pub fn find_flags(duty: Duty, period: Period) -> List<Flag> {
  // **Always flagged.** No booked time that's skipped or repeated in the period is missed.
  claim every local: LocalTime {
    if duty.is_booked(local) and is_repeated_in(period, duty, local) {
      any flag in result { flag.local == local and flag.anomaly == :repeated }
    }
  }

  claim every local: LocalTime {
    if duty.is_booked(local) and is_skipped_in(period, duty, local) {
      any flag in result { flag.local == local and flag.anomaly == :skipped }
    }
  }

  // No flag is a false alarm, or is settled by anything but the duty's own decision.
  claim every flag in result {
    duty.is_booked(flag.local)
      and flag.decision == duty.decision(flag.local, flag.anomaly)
      and match flag.anomaly {
        :repeated => is_repeated_in(period, duty, flag.local)
        :skipped => duty.clock.never_reads(flag.local)
      }
  }

  var flags = List<Flag>()
  for local in period.start() - per_day..period.end() + per_day {
    if duty.is_booked(local) and anomaly_in(period, duty, local) is some(anomaly) {
      flags.push(Flag { local, anomaly, decision: duty.decision(local, anomaly) })
    }
  }

  flags
}
