// Gathers the minutes in which the rolling demand was over the limit into intervals.

// The minutes from `start` up to but not including `end`, and their highest demand in watts.
pub data Overrun { start: Int, end: Int, highest: Int }

pub type Overruns { pub readonly intervals: List<Overrun> = [], pub readonly now: Size = 0 }
  claim every interval in @intervals { 0 <= interval.start < interval.end <= @now }

pub fn Overruns.new() -> Overruns { Overruns {} }

// Records the next minute.
pub fn Overruns.record(edit self, demand: Int, limit: Int) {
  claim @now == old @now + 1

  // The minute is in an interval if it was over the limit, and no other minute comes or goes.
  claim @covers(old @now) == (demand > limit)
  claim every minute in 0..old @now { @covers(minute) == (old self).covers(minute) }

  minute = @now
  @now += 1
  if demand <= limit { return }
  if edit @intervals.last() is some(latest) and latest.end == minute {
    latest.end = @now
    latest.highest = max(latest.highest, demand)
  } else {
    @intervals.push(Overrun { start: minute, end: @now, highest: demand })
  }
}

pub spec fn Overruns.covers(self, minute: Int) -> Bool {
  any interval in @intervals { interval.start <= minute < interval.end }
}
