// What a roster is written from, once the input has been read and accepted.
import ./clock { ClockTable }
import ./duty { Duty }
import ./handover { Handover, Ranks }
import ./leave { Leave }
import ./period { Period }

// There's one duty for each assistant and client who have a booking, in the order of their first.
// `max_overlaps` counts quarter hours, and has just the clients who give one.
pub data Plan {
  period: Period,
  duties: List<Duty>,
  handovers: List<Handover> = [],
  leave: List<Leave> = [],
  ranks: Ranks = Ranks {},
  max_overlaps: Map<Text, Size> = Map(),
}

// For how many quarter hours on end a client is willing to share an assistant.
pub fn Plan.max_overlap(self, client: Text) -> Size { @max_overlaps.get(client) else 0 }

// True if no booked client's clock has to be guessed for any of the roster's quarter hours.
pub spec fn Plan.is_covered(self) -> Bool {
  every duty in @duties { covers_all(duty.clock, @period) }
}

pub spec fn covers_all(clock: ClockTable, period: Period) -> Bool {
  every instant in period.start()..period.end() {
    clock.covers.from <= instant < clock.covers.until
  }
}
