// Finds the booked local times that a clock change skips or repeats.
import ./duty { Anomaly, Choice, Duty }
import ./period { Period }
import ./placement { is_due_at }
import ./quarters { LocalTime, per_day }

// One quarter hour. It needs a decision unless it has one.
pub data Flag { local: LocalTime, anomaly: Anomaly, decision: Choice? }

// Returns what a clock change does to a time, if deciding about it could affect this period.
fn anomaly_in(period: Period, duty: Duty, local: LocalTime) -> Anomaly? {
  claim if result is not none { period.start() - per_day <= local < period.end() + per_day }
  claim (result == :repeated) == is_repeated_in(period, duty, local)
  claim (result == :skipped) == is_skipped_in(period, duty, local)
  claim if result == :skipped { duty.clock.never_reads(local) }

  match duty.clock.find(local) {
    :repeated(first, second) if period.has(first) or period.has(second) => :repeated
    :skipped(earlier, later) if period.has(earlier) or period.has(later) => :skipped
    else => none
  }
}

spec fn is_repeated_in(period: Period, duty: Duty, local: Int) -> Bool {
  any one in period.start()..period.end() {
    duty.clock.reading_at(one) == local
      and any other: Int { other != one and duty.clock.reading_at(other) == local }
  }
}

// True if the clock jumps over `local`, and the time could be moved into the period. So one that's
// skipped at the border of two rosters is in both.
spec fn is_skipped_in(period: Period, duty: Duty, local: Int) -> Bool {
  any jump: Int {
    duty.clock.jumps_over(jump, local)
      and (period.start() <= jump < period.end()
        or period.start() <= duty.clock.would_read(local, jump) < period.end()
        or period.start() <= duty.clock.would_read(local, jump - 1) < period.end())
  }
}

// Returns the flags in order of local time.
pub fn find_flags(duty: Duty, period: Period) -> List<Flag> {
  // **Always flagged.** No booked time that's skipped or repeated in the period is missed.
  claim every local: LocalTime {
    if duty.is_booked(local) and is_repeated_in(period, duty, local) {
      any flag in result { flag.local == local and flag.anomaly == :repeated }
    }
  }

  claim every local: LocalTime {
    if duty.is_booked(local) and is_skipped_in(period, duty, local) {
      any flag in result { flag.local == local and flag.anomaly == :skipped }
    }
  }

  // No flag is a false alarm, or is settled by anything but the duty's own decision.
  claim every flag in result {
    duty.is_booked(flag.local)
      and flag.decision == duty.decision(flag.local, flag.anomaly)
      and match flag.anomaly {
        :repeated => is_repeated_in(period, duty, flag.local)
        :skipped => is_skipped_in(period, duty, flag.local) and duty.clock.never_reads(flag.local)
      }
  }

  // An hour of the roster is never chosen in silence: if a booked time is worked there and the
  // clock doesn't show it then, or shows it at another instant too, it's flagged.
  claim every local: LocalTime {
    every instant in period.start()..period.end() {
      if duty.is_booked(local) and is_due_at(duty, local, instant) {
        (any flag in result { flag.local == local }) or every other: Int {
          (duty.clock.reading_at(other) == local) == (other == instant)
        }
      }
    }
  }

  var flags = List<Flag>()
  for local in period.start() - per_day..period.end() + per_day {
    if duty.is_booked(local) and anomaly_in(period, duty, local) is some(anomaly) {
      flags.push(Flag { local, anomaly, decision: duty.decision(local, anomaly) })
    }
  }

  flags
}
