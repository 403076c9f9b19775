// Gathers the minutes in which the rolling demand was over the limit into intervals.

// The minutes from `start` up to but not including `end`, and their highest demand in watts.
pub data Overrun { start: Int, end: Int, highest: Int }

pub type Overruns {
  pub readonly limit: Int,
  pub readonly intervals: List<Overrun> = [],
  pub readonly now: Size = 0,
  pub readonly readings: ProofOnly<List<Int>> = proof_only([]),  // Each minute's rolling demand.
}
  claim @readings.size == @now
  claim every interval in @intervals { 0 <= interval.start < interval.end <= @now }

  // A minute is in an interval just if it was over the limit.
  claim every minute, reading in @readings { @covers(minute) == (reading > @limit) }

  // The intervals are in order, and neither touch nor overlap, so each is a whole overrun.
  claim every i, later in @intervals {
    every earlier in @intervals[..i] { earlier.end < later.start }
  }

  // An interval's highest demand was reached in one of its minutes, and passed in none.
  claim every interval in @intervals {
    (any minute in interval.start..interval.end { @readings[minute] == interval.highest })
      and every minute in interval.start..interval.end { @readings[minute] <= interval.highest }
  }

pub fn Overruns.new(limit: Int) -> Overruns {
  claim result.limit == limit and result.now == 0

  Overruns { limit }
}

// Records the next minute.
pub fn Overruns.record(edit self, demand: Int) {
  claim @limit == old @limit and @readings == old @readings + [demand]
  claim if demand <= @limit { @intervals == old @intervals }

  minute = @now
  @now += 1
  @readings = proof_only(@readings + [demand])
  if demand <= @limit { return }
  if edit @intervals.last() is some(latest) and latest.end == minute {
    latest.end = @now
    latest.highest = max(latest.highest, demand)
  } else {
    @intervals.push(Overrun { start: minute, end: @now, highest: demand })
  }
}

pub spec fn Overruns.covers(self, minute: Int) -> Bool {
  any interval in @intervals { interval.start <= minute < interval.end }
}
