// Runs the limiter through a period, and keeps the figures that the report needs. All power is in
// watts, and all energy in watt-minutes.
import ./limiter { Event, Limiter }
import ./loads { Kilowatts, Load }
import ./overruns { Overruns }
import ./window { Window }

// What has happened to one load so far.
pub data Tally { served: Int = 0, deferred: Int = 0, minutes_off: Int = 0, sheds: Int = 0 }

// The highest rolling demand so far, and the first minute that reached it.
pub data Peak { demand: Int = 0, minute: Int = 0 }

pub type Replay {
  pub readonly limiter: Limiter,
  pub readonly unlimited: Window,  // What the building would have drawn with no limiter.
  pub readonly peak: Peak = Peak {},
  pub readonly unlimited_peak: Peak = Peak {},
  pub readonly overruns: Overruns,
  pub readonly tallies: List<Tally>,
}
  claim @tallies.size == @limiter.loads.size
  claim @overruns.now == @limiter.now and @overruns.limit == @limiter.limit

pub fn Replay.new(take loads: List<Load>, limit: Kilowatts) -> Replay {
  tallies = List.filled(loads.size, Tally {})
  overruns = Overruns.new(limit.units)
  Replay { limiter: Limiter.new(loads, limit), unlimited: Window.new(), overruns, tallies }
}

// Replays one minute, in which each load asks for its entry in `demands`.
pub fn Replay.step(edit self, demands: [Int]) -> List<Event> {
  require demands.size == @tallies.size
  claim limiter.reports(result, old @limiter.switches, @limiter.switches)

  // A minute is in a reported interval just if its rolling demand is over the limit, and then
  // every sheddable load is off.
  claim @overruns.covers(old @limiter.now) == (@limiter.window.draws.sum() > 15 * @limiter.limit)
  claim if @overruns.covers(old @limiter.now) { @limiter.is_all_shed() }
  claim every minute in 0..old @limiter.now {
    @overruns.covers(minute) == (old @overruns).covers(minute)
  }

  // What a load asks for is deferred if it's off, and otherwise served.
  claim every i, tally in @tallies {
    is_credited((old @tallies)[i], tally, demands[i], @limiter.switches[i].is_off)
  }

  minute = @limiter.now
  events = @limiter.step(demands)
  @unlimited.push(demands.sum())

  demand = @limiter.window.average()
  @overruns.record(demand)
  @peak.raise(demand, minute)
  @unlimited_peak.raise(@unlimited.average(), minute)
  for i, edit tally in @tallies { tally.add(demands[i], @limiter.switches[i], minute) }
  events
}

fn Peak.raise(edit self, demand: Int, minute: Int) {
  if demand > @demand { self = Peak { demand, minute } }
}

fn Tally.add(edit self, demand: Int, switch: limiter.Switch, minute: Int) {
  if switch.is_off {
    @deferred += demand
    @minutes_off += 1
    if switch.since == minute { @sheds += 1 }
  } else {
    @served += demand
  }
}

spec fn is_credited(before: Tally, after: Tally, demand: Int, is_off: Bool) -> Bool {
  after.served + after.deferred == before.served + before.deferred + demand
    and after.deferred == before.deferred + if is_off { demand } else { 0 }
}
