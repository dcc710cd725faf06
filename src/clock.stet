// A client's wall clock, as its table of clock changes describes it.
import ./quarters { Instant, LocalTime, Offset, per_day, per_hour }
import ./units

// A change is confirmed if the table's author says that it's no typo, however unlikely it looks.
pub data Change { at: Instant, offset: Offset, is_confirmed: Bool = false }

// What a table is good for: the instants from `from` up to but not including `until`.
pub data CoveredTime { from: Instant, until: Instant } where from < until

// An offset is under a day, so with changes this far apart no local time occurs more than twice.
const min_change_gap = 2 * per_day

const max_unconfirmed_jump = 3 * per_hour

pub type ClockTable {
  pub readonly first_offset: Offset,
  pub readonly covers: CoveredTime,
  pub readonly changes: List<Change> = [],
}
  claim every later in 0..@changes.size {
    every earlier in 0..later { @changes[earlier].at + min_change_gap <= @changes[later].at }
  }

  // Unless it's confirmed, a change moves the clock, and by three hours at most.
  claim every index, change in @changes {
    before = if index == 0 { @first_offset } else { @changes[index - 1].offset }
    change.is_confirmed or 1 <= (change.offset - before).abs() <= 3 * units.quarters_per_hour
  }

pub data ChangeTooSoon {}

// The change looks like a typo. `before` is the offset that it would replace.
pub data UnconfirmedChange { before: Offset }

pub fn ClockTable.new(first_offset: Offset, covers: CoveredTime) -> ClockTable {
  ClockTable { first_offset, covers }
}

pub fn ClockTable.add(edit self, change: Change) {
  spec is_too_soon = (old @changes).last() is some(last) and change.at < last.at + min_change_gap
  spec step = change.offset - ((old @changes).last()?.offset else old @first_offset)
  claim fails
    == (is_too_soon or not (change.is_confirmed or 1 <= step.abs() <= 3 * units.quarters_per_hour))
  claim if succeeds {
    @changes == old @changes + [change]
      and @first_offset == old @first_offset
      and @covers == old @covers
  }

  if @changes.last() is some(last) and change.at < last.at + min_change_gap {
    fail ChangeTooSoon {}
  }

  before = @changes.last()?.offset else @first_offset
  jump = (change.offset - before).abs()
  if (jump == 0 or jump > max_unconfirmed_jump) and not change.is_confirmed {
    fail UnconfirmedChange { before }
  }

  @changes.push(change)
}

// The clock is set by the latest change that has happened.
pub spec fn ClockTable.reading_at(self, instant: Int) -> Int {
  latest =
    @changes.find_last_where(change => change.at <= instant) else return instant + @first_offset
  instant + @changes[latest].offset
}

pub spec fn ClockTable.jumps_over(self, instant: Int, local: Int) -> Bool {
  @reading_at(instant - 1) < local < @reading_at(instant)
}

pub spec fn ClockTable.never_reads(self, local: Int) -> Bool {
  every instant: Int { @reading_at(instant) != local }
}

// When `local` would have come if the clock had always been set as it is at `set_at`.
pub spec fn ClockTable.would_read(self, local: Int, set_at: Int) -> Int {
  set_at + (local - @reading_at(set_at))
}

pub type Occurrence =
  | once(Instant)
  | repeated(first: Instant, second: Instant)
  // `earlier` is when the time would have come by the new offset, and `later` by the old one.
  | skipped(earlier: Instant, later: Instant)

pub spec fn Occurrence.includes(self, instant: Int) -> Bool {
  match self {
    :once(only) => instant == only
    :repeated(first, second) => instant == first or instant == second
    :skipped(_, _) => false
  }
}

// Finds when the clock reads `local`.
pub fn ClockTable.find(self, local: LocalTime) -> Occurrence {
  claim every instant: Int { result.includes(instant) == (@reading_at(instant) == local) }
  claim match result {
    :once(only) => local - per_day < only < local + per_day
    :repeated(first, second) => local - per_day < first < second < local + per_day
    :skipped(earlier, later) => local - per_day < earlier < later < local + per_day
  }

  claim if result is :repeated(first, second) {
    @reading_at(first) == local and @reading_at(second) == local
  }

  // A skipped time falls in a jump of the clock, and its two stand-ins are on either side of that.
  claim if result is :skipped(earlier, later) {
    @reading_at(earlier) == local - (later - earlier)
      and @reading_at(later) == local + (later - earlier)
  }

  claim if result is :skipped(_, _) {
    any jump: Int { @jumps_over(jump, local) }
  }

  claim every jump: Int {
    if @jumps_over(jump, local) {
      result is :skipped(earlier, later)
        and earlier < jump <= later
        and earlier == @would_read(local, jump)
        and later == @would_read(local, jump - 1)
    }
  }

  // The answer is within a day of `local`, and at most one change is that near.
  past = @changes.partition_point(change => change.at <= local - per_day)
  by_old_offset = local - if past == 0 { @first_offset } else { @changes[past - 1].offset }
  next = @changes.get(past) else return :once(by_old_offset)
  by_new_offset = local - next.offset

  prove if by_new_offset < next.at <= by_old_offset { @jumps_over(next.at, local) }
  match (by_old_offset < next.at, by_new_offset >= next.at) {
    (true, false) => :once(by_old_offset)
    (false, true) => :once(by_new_offset)
    (true, true) => :repeated(first: by_old_offset, second: by_new_offset)
    (false, false) => :skipped(earlier: by_new_offset, later: by_old_offset)
  }
}
