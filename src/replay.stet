// Runs the limiter through a period, and keeps the figures that the report needs. All power is in
// watts, and all energy in watt-minutes.
part replay/lemmas

import ./backlog { Backlog }
import ./history {
  Minute, draws, ends_with_window, has_been_off_since, has_been_on_for, has_been_on_since,
  none_catch_up, quotes_true_minutes, rolling, unlimited_draws, was_off,
}
import ./limiter { Change, Event, Limiter, Switch }
import ./loads { Kilowatts, Load, are_within_ratings }
import ./overruns { Overruns }
import ./window { Window }

// What has happened to one load so far. Catch-up is neither served nor deferred.
pub data Tally {
  served: Int = 0,
  deferred: Int = 0,
  minutes_off: Int = 0,
  sheds: Int = 0,
  runs_cut_short: Int = 0,
}

// The highest rolling demand so far, and the first minute that reached it.
pub data Peak { demand: Int = 0, minute: Int = 0 }

pub type Replay {
  pub readonly limiter: Limiter,
  pub readonly unlimited: Window,  // What the building would have drawn with no limiter.
  pub readonly peak: Peak = Peak {},
  pub readonly unlimited_peak: Peak = Peak {},
  pub readonly overruns: Overruns,
  pub readonly tallies: List<Tally>,
  pub readonly backlogs: List<Backlog>,
  pub readonly history: ProofOnly<List<Minute>> = proof_only([]),
}
  claim @history.size == @limiter.now
  claim @tallies.size == @limiter.loads.size and @backlogs.size == @limiter.loads.size
  claim @overruns.now == @limiter.now and @overruns.limit == @limiter.limit

  // The history ends as the limiter's switches stand.
  claim every i, switch in @limiter.switches {
    switch.is_off == was_off(@history, @history.size - 1, i)
  }

  // A load that's off has been so since the minute on its switch, and no longer.
  claim every switch in @limiter.switches { switch.since < @history.size }
  claim every i, switch in @limiter.switches {
    if switch.is_off { has_been_off_since(@history, switch.since, i) }
  }

  // A load that's on was restored in the minute on its switch, unless it has never been off.
  claim every i, switch in @limiter.switches {
    if not switch.is_off {
      if switch.since < 0 {
        has_been_on_for(@history, @history.size, i)
      } else {
        has_been_on_since(@history, switch.since, i)
      }
    }
  }

  // Every shed and restore is reported once, and none that didn't happen.
  claim every at, minute in @history {
    (every event in minute.events { event.load < @limiter.loads.size })
      and every i in 0..@limiter.loads.size { minute.reports(i, was_off(@history, at - 1, i)) }
  }

  // A load that's shed stays off for at least its minimum off time.
  claim every at, minute in @history {
    every i, load in @limiter.loads {
      if minute.sheds(i) > 0 {
        every later in at..min(at + load.min_off, @history.size) { @history[later].is_off(i) }
      }
    }
  }

  // A critical load is never off.
  claim every minute in @history {
    every i, load in @limiter.loads {
      if load.is_critical { not minute.is_off(i) }
    }
  }

  // While a load is off, so is every sheddable load of lower priority.
  claim every minute in @history {
    every i, load in @limiter.loads {
      every j, other in @limiter.loads {
        if minute.is_off(i) and not other.is_critical and other.priority < load.priority {
          minute.is_off(j)
        }
      }
    }
  }

  // Within a minute too, those of lower priority are shed first.
  claim every minute in @history { limiter.is_in_order(minute.events, @limiter.loads) }

  // The window, and each reading that the intervals are made from, are of what was really drawn.
  claim ends_with_window(draws(@history), @limiter.window.draws)
  claim every at, reading in @overruns.readings { reading == rolling(draws(@history), at) }

  // The rolling demand is over the limit only while every sheddable load is off, and a minute is in
  // a reported interval just if it's over.
  claim every at, minute in @history {
    if rolling(draws(@history), at) > @limiter.limit {
      every i, load in @limiter.loads { load.is_critical or minute.is_off(i) }
    }
  }

  claim every at in 0..@history.size {
    @overruns.covers(at) == (rolling(draws(@history), at) > @limiter.limit)
  }

  // If the critical loads alone never draw more than the limit, the rolling demand never goes over.
  claim if every minute in @history { minute.critical_demand(@limiter.loads) <= @limiter.limit } {
    @limiter.has_critical_reserve()
      and (every at in 0..@history.size { rolling(draws(@history), at) <= @limiter.limit })
      and @overruns.intervals.is_empty()
  }

  // A load's count of sheds is that of its events, and its minutes off are those that they span.
  claim every i, tally in @tallies {
    tally.sheds == @history.sum(minute => minute.sheds(i))
      and tally.minutes_off == @history.count(minute => minute.is_off(i))
  }

  // Its count of runs cut short is that of the sheds that say they cut one short.
  claim every i, tally in @tallies {
    tally.runs_cut_short == @history.sum(minute => minute.runs_cut_short(i))
  }

  // What a load's profile asks for is deferred if the load is off, and otherwise served.
  claim every i, tally in @tallies {
    tally.deferred == @history.sum(minute => if minute.is_off(i) { minute.demand(i) } else { 0 })
      and tally.served + tally.deferred == @history.sum(minute => minute.demand(i))
  }

  // A load comes to owe its percent of what it defers, and makes up its catch-up only while it's
  // on.
  claim every i, load in @limiter.loads {
    @backlogs[i].wait == load.catch_up_minutes
      and @backlogs[i].debts == @history.map(minute => minute.debt(i, load.catch_up_percent else 0))
      and @backlogs[i].made_up
        == @history.sum(minute => if minute.is_off(i) { 0 } else { minute.catch_up(i) })
  }

  // Catch-up never takes a load above its rating.
  claim every minute in @history {
    every i, load in @limiter.loads {
      0 <= minute.catch_up(i) <= load.rating.units - minute.demand(i)
    }
  }

  // A load that's critical, or whose percent is 0, never owes anything.
  claim every i, load in @limiter.loads {
    if load.is_critical or (load.catch_up_percent else 0) == 0 { @backlogs[i].owed == 0 }
  }

  // The peaks are those of the rolling demand, with and without the limiter.
  claim ends_with_window(unlimited_draws(@history), @unlimited.draws)
  claim @peak.is_peak_of(draws(@history)) and @unlimited_peak.is_peak_of(unlimited_draws(@history))

  // Without catch-up, the limiter never makes the peak worse.
  claim every draw in @limiter.window.draws { draw >= 0 }
  claim if none_catch_up(@limiter.loads) {
    (every at, draw in @limiter.window.draws { draw <= @unlimited.draws[at] })
      and @peak.demand <= @unlimited_peak.demand
  }

pub fn Replay.new(take loads: List<Load>, limit: Kilowatts) -> Replay {
  claim result.limiter.loads == old loads and result.limiter.limit == limit.units
  claim result.history.size == 0

  tallies = List.filled(loads.size, Tally {})
  backlogs = loads.map(load => Backlog.new(load.catch_up_minutes))
  overruns = Overruns.new(limit.units)
  Replay {
    limiter: Limiter.new(loads, limit),
    unlimited: Window.new(),
    overruns,
    tallies,
    backlogs,
  }
}

// Replays one minute, in which each load's profile asks for its entry in `demands`.
pub fn Replay.step(edit self, demands: [Int]) -> List<Event> {
  require demands.size == @tallies.size
  proved require are_within_ratings(demands, @limiter.loads)
  claim @limiter.loads == old @limiter.loads and @limiter.limit == old @limiter.limit

  // The history gains this minute, with the demands that were given and the events that came back.
  claim @history.size == old @history.size + 1 and (old @history).is_prefix_of(@history)
  claim @history.last() is some(minute) and minute.demands == demands and minute.events == result

  // A load that begins the minute on asks for all that it owes, up to its rating, and one that
  // begins it off has no catch-up.
  claim @history.last() is some(minute) and every i, load in @limiter.loads {
    minute.catch_up(i)
      == if was_off(old @history, old @history.size - 1, i) {
        0
      } else {
        min((old @backlogs)[i].owed, load.rating.units - demands[i])
      }
  }

  // A shed quotes the catch-up of all the loads that are still on.
  claim @history.last() is some(minute)
    and limiter.gives_true_catch_ups(result, minute.catch_ups.sum(), minute.catch_ups)

  // A restore says how long its load was off, and a shed whether it cut a run short, and when.
  claim every event in result {
    quotes_true_minutes(old @history, event, @limiter.loads[event.load])
  } by {
    switch_gives_true_minutes(old self, result, @limiter.switches, event)
  }

  minute = @limiter.now
  catch_ups = @catch_ups(demands)
  asked = List.filled_by(demands.size, i => demands[i] + catch_ups[i])
  events = @limiter.step(asked, catch_ups)
  update_backlogs(edit @backlogs, @limiter, demands, catch_ups)
  @unlimited.push(demands.sum())

  demand = @limiter.window.average()
  @overruns.record(demand)
  @peak.raise(demand, minute)
  @unlimited_peak.raise(@unlimited.average(), minute)
  update_tallies(edit @tallies, @limiter.switches, demands, events)

  // The rest is only for the proof.
  spec off = @limiter.switches.map(switch => switch.is_off)
  spec latest = Minute { demands, catch_ups, off, events }
  @history = proof_only(@history + [latest])
  proof events_match_switches(latest, old @limiter.switches, @limiter.switches)
  proof draw_is_what_is_served(latest, @limiter.switches, asked)
  proof only_catch_up_adds_demand(old self, latest)
  proof windows_follow_history(old self, latest)
  proof peak_follows_history(old @peak, @peak, draws(old @history), latest.draw())
  spec unlimited = unlimited_draws(old @history)
  proof peak_follows_history(old @unlimited_peak, @unlimited_peak, unlimited, demands.sum())
  proof critical_demand_fits(latest, asked, @limiter.loads, @limiter.limit)
  events
}

// What each load asks for in the coming minute, on top of its profile's entry in `demands`.
fn Replay.catch_ups(self, demands: [Int]) -> List<Int> {
  proved require are_within_ratings(demands, @limiter.loads)
  claim result.size == demands.size
  claim every i, catch_up in result { 0 <= catch_up <= @backlogs[i].owed }
  claim every i, catch_up in result {
    catch_up
      == if @limiter.switches[i].is_off {
        0
      } else {
        min(@backlogs[i].owed, @limiter.loads[i].rating.units - demands[i])
      }
  }

  claim limiter.served(@limiter.switches, result) == result.sum()

  List.filled_by(demands.size, i => {
    headroom = @limiter.loads[i].rating.units - demands[i]
    if @limiter.switches[i].is_off { 0 } else { min(@backlogs[i].owed, headroom) }
  })
}

// Once the limiter has decided a minute, the loads that are off come to owe their percent of their
// profile's demand, and the others make up their catch-up.
fn update_backlogs(
  edit backlogs: List<Backlog>,
  decided: Limiter,
  demands: [Int],
  catch_ups: [Int],
) {
  proved require backlogs.size == catch_ups.size == decided.loads.size
  proved require are_within_ratings(demands, decided.loads)
  proved require every i, backlog in backlogs { 0 <= catch_ups[i] <= backlog.owed }
  claim backlogs.size == old backlogs.size
  claim every i, backlog in backlogs {
    backlog.follows(
      (old backlogs)[i],
      if decided.switches[i].is_off {
        demands[i] * (decided.loads[i].catch_up_percent else 0) / 100
      } else {
        0
      },
      if decided.switches[i].is_off { 0 } else { catch_ups[i] },
    )
  }

  for i, edit backlog in backlogs {
    if decided.switches[i].is_off {
      percent = decided.loads[i].catch_up_percent_or_zero()
      backlog.record(debt: demands[i] * percent / 100, made_up: 0)
    } else {
      backlog.record(debt: 0, made_up: catch_ups[i])
    }
  }
}

fn Peak.raise(edit self, demand: Int, minute: Int) {
  if demand > @demand { self = Peak { demand, minute } }
}

// Once the limiter has decided a minute, each load's energy is tallied by its switch, and its sheds
// by the events.
fn update_tallies(edit tallies: List<Tally>, switches: [Switch], demands: [Int], events: [Event]) {
  require tallies.size == switches.size == demands.size
  claim tallies.size == old tallies.size
  claim every i, before in old tallies {
    tallies[i].served == before.served + (if switches[i].is_off { 0 } else { demands[i] })
      and tallies[i].deferred == before.deferred + (if switches[i].is_off { demands[i] } else { 0 })
      and tallies[i].minutes_off == before.minutes_off + (if switches[i].is_off { 1 } else { 0 })
      and tallies[i].sheds
        == before.sheds + events.count(event => event.load == i and event.change is :shed(_, _))
      and tallies[i].runs_cut_short
        == before.runs_cut_short
          + events.count(event => event.load == i and event.change is :shed(_, some(_)))
  }

  for i, edit tally in tallies { tally.add_minute(demands[i], switches[i].is_off) }
  for event in events { tallies[event.load].add_change(event.change) }
}

fn Tally.add_minute(edit self, demand: Int, is_off: Bool) {
  if is_off {
    @deferred += demand
    @minutes_off += 1
  } else {
    @served += demand
  }
}

fn Tally.add_change(edit self, change: Change) {
  :shed(_, cut_short_after) = change else return
  @sheds += 1
  if cut_short_after is not none { @runs_cut_short += 1 }
}

spec fn Peak.is_peak_of(self, powers: [Int]) -> Bool {
  0 <= @minute < max(powers.size, 1)
    and rolling(powers, @minute) == @demand
    and (every at in 0..@minute { rolling(powers, at) < @demand })
    and every at in 0..powers.size { rolling(powers, at) <= @demand }
}
