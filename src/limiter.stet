// The demand limiter, which decides each minute which loads are off. All power is in watts, and a
// load is named by its position in the list of loads.
part limiter/shedding, limiter/restoring, limiter/terms, limiter/lemmas

import ./loads { Kilowatts, Load }
import ./window { Window }

// `since` is the minute in which the load was last switched, or -1 if it never has been.
pub data Switch { is_off: Bool = false, since: Int = -1 }

// A shed says how much of its draw is catch-up and, if it cuts a run short of its load's minimum on
// time, after how many minutes.
pub type Change = shed(catch_up: Int, cut_short_after: Int?) | restore(minutes_off: Int)

// A change, with its reason. `draw` is what the building draws with the load on, which is more than
// `allowed` for a shed, and within it for a restore.
pub data Event { load: Size, change: Change, draw: Int, allowed: Int }

pub type Limiter {
  pub readonly loads: List<Load>,
  pub readonly limit: Int,
  pub readonly reserve: Int,
  pub readonly critical_reserve: Int,  // The part of the reserve that sparing a load can't use up.
  pub readonly switches: List<Switch>,
  pub readonly window: Window,
  pub readonly now: Size = 0,  // The minute that the next step will decide.
}
  claim @switches.size == @loads.size

  // The reserve is 90% of the limit, or the critical loads' ratings, up to the whole limit.
  claim @reserve == min(max(@limit * 9 / 10, critical_total(@loads, ratings(@loads))), @limit)
  claim @critical_reserve == min(critical_total(@loads, ratings(@loads)), @limit)

  // A critical load is never off.
  claim every i, load in @loads {
    if load.is_critical { not @switches[i].is_off }
  }

  // While a load is off, so is every sheddable load of lower priority.
  claim every i, load in @loads {
    every j, other in @loads {
      if @switches[i].is_off and not other.is_critical and other.priority < load.priority {
        @switches[j].is_off
      }
    }
  }

pub fn Limiter.new(take loads: List<Load>, limit: Kilowatts) -> Limiter {
  claim result.loads == old loads and result.limit == limit.units and result.now == 0
  claim every switch in result.switches { not switch.is_off and switch.since < 0 }
  claim result.has_critical_reserve() and result.has_whole_reserve()

  critical = loads.sum(load => if load.is_critical { load.rating.units } else { 0 })
  critical_reserve = min(critical, limit.units)
  reserve = reserve_for(critical, limit)
  switches = List.filled(loads.size, Switch {})
  Limiter { loads, limit: limit.units, reserve, critical_reserve, switches, window: Window.new() }
}

// The power that's kept free for each coming minute. A limiter that let a burst fill the window
// would have to shed everything to make up for it, and might still have no room for the critical
// loads. So it keeps 90% of the limit, or the critical loads' ratings if they need more of it.
fn reserve_for(critical: Int, limit: Kilowatts) -> Int {
  critical.clamp(limit.units * 9 / 10, limit.units)
}

// Decides which loads are off in the coming minute. It sheds or restores, but never does both.
fn Limiter.decide(edit self, demands: [Int], catch_ups: [Int]) -> List<Event> {
  require demands.size == @loads.size and catch_ups.size == @loads.size

  allowance = @window.allowance(@limit, @reserve)
  if @draw(demands) > allowance {
    @shed_down_to(allowance, demands, catch_ups)
  } else {
    // A restore that took the draw over the limit would only be shed again a few minutes later.
    @restore_up_to(min(allowance, @limit), demands)
  }
}

// Decides one minute and records its draw. Each load asks for its entry in `demands`. `catch_ups`
// says how much of each is catch-up, which is only quoted, and has no part in the decision.
pub fn Limiter.step(edit self, demands: [Int], catch_ups: [Int]) -> List<Event> {
  require demands.size == @loads.size and catch_ups.size == @loads.size
  spec before = old self
  spec asked = served(before.switches, demands)  // By the loads that begin the minute on.
  spec allowance = before.window.allowance(before.limit, before.reserve)
  spec restore_allowance = min(allowance, before.limit)

  // ## What's recorded
  claim @loads == before.loads and @limit == before.limit and @now == before.now + 1

  // The window records what the loads that are left on really draw.
  claim @window.draws == before.window.draws[1..] + [served(@switches, demands)]

  // A load's clock restarts when it's switched, and at no other time.
  claim every i, switch in @switches {
    switch.since
      == if switch.is_off == before.switches[i].is_off {
        before.switches[i].since
      } else {
        before.now
      }
  }

  // Each load that's switched has one event, which says which way, and no other load has any.
  claim reports(result, before.switches, @switches)

  // Sheds go from the lowest priority up, restores from the highest down, and they never mix.
  claim is_in_order(result, @loads)

  // ## The limit and the reserve
  // The rolling demand is over the limit only while every sheddable load is off.
  claim if @window.draws.sum() > 15 * @limit { @is_all_shed() }

  // As long as the critical loads alone have stayed within the limit, so has the rolling demand.
  claim if before.has_critical_reserve() and is_manageable(@loads, demands, @limit) {
    @has_critical_reserve() and @window.draws.sum() <= 15 * @limit
  }

  // Whatever they have drawn, no sheddable load is left on unless there's room for their ratings.
  claim @has_critical_reserve() or @is_all_shed()

  // ## Sheds
  // Nothing is shed if the window can take what the running loads ask for.
  claim if asked <= allowance {
    every event in result { event.change is :restore(_) }
  }

  // Shedding stops as soon as the draw fits.
  claim every event in result {
    if event.change is :shed(_, _) { event.draw > allowance }
  }

  // Equals take turns. None that's left on had been on longer than one that was shed, unless it was
  // spared. And none that had had its time is left on while one that hadn't is shed.
  claim every event in result {
    every i, load in @loads {
      if event.change is :shed(_, _)
          and load.priority == @loads[event.load].priority
          and not load.is_critical
          and not @switches[i].is_off {
        before.goes_before(event.load, i)
      }
    }
  }

  // ## Sparing
  // The draw is only left over the allowance to spare a load. Any other that's still on is waiting
  // for one of lower priority.
  claim if served(@switches, demands) > allowance {
    every i in 0..@loads.size {
      if @is_next_in_line(i) { not before.has_had_time(i) }
    }
  }

  // Only sparing a load can use up the reserve that the critical loads leave.
  claim if before.has_whole_reserve()
      and is_manageable(@loads, demands, @limit)
      and every i, load in @loads { load.is_critical or before.has_had_time(i) } {
    @has_whole_reserve()
  }

  // A load is shed before it has had its minimum on time only if the draw, with it on, would take
  // the rolling demand over the limit, now or once the critical loads drew all that they might.
  claim every event in result {
    if event.change is :shed(_, _) and not before.has_had_time(event.load) {
      not before.is_safe(event.draw)
    }
  }

  // ## Restores
  // A load that's shed stays off for at least its minimum off time.
  claim every i, switch in before.switches {
    if switch.is_off and before.now - switch.since < @loads[i].min_off { @switches[i].is_off }
  }

  // A minute that asks for more than the allowance has no restores, even if it has no sheds.
  claim if asked > allowance {
    every event in result { event.change is :shed(_, _) }
  }

  // Any other minute leaves no load off that could have been restored.
  claim if asked <= allowance {
    every i, load in @loads {
      if @switches[i].is_off
          and before.now - @switches[i].since >= load.min_off
          and not @is_outranked(i) {
        served(@switches, demands) + demands[i] > restore_allowance
      }
    }
  }

  // A restore fits under both the allowance and the limit.
  claim every event in result {
    if event.change is :restore(_) { event.draw <= restore_allowance }
  }

  // Equals take turns. None that has rested and would fit is passed over for one that was off for
  // less time.
  claim every event in result {
    every i, load in @loads {
      if event.change is :restore(minutes_off)
          and load.priority == @loads[event.load].priority
          and @switches[i].is_off
          and before.now - @switches[i].since >= load.min_off
          and event.draw - demands[event.load] + demands[i] <= event.allowed {
        before.now - @switches[i].since <= minutes_off
      }
    }
  }

  // ## The figures that an event quotes
  // The draw and the allowance that it gives as its reason are the real ones.
  claim gives_true_draws(result, asked, demands)
  claim every event in result {
    event.allowed == if event.change is :shed(_, _) { allowance } else { restore_allowance }
  }

  // So is the catch-up that a shed quotes.
  claim gives_true_catch_ups(result, served(before.switches, catch_ups), catch_ups)

  // A shed is marked just if it cuts a run short, and then gives the run's length.
  claim every event in result { before.says_if_cut_short(event) }

  // A restore says how long its load was off.
  claim every event in result {
    if event.change is :restore(minutes_off) {
      minutes_off == before.now - before.switches[event.load].since
    }
  }

  events = @decide(demands, catch_ups)
  @window.push(@draw(demands))
  @now += 1
  proof draw_keeps_reserves(before, self, demands, allowance)
  events
}

fn Limiter.draw(self, demands: [Int]) -> Int {
  require demands.size == @switches.size
  claim result == served(@switches, demands)

  var total = 0
  for i, demand in demands {
    if not @switches[i].is_off { total += demand }
  }

  total
}

fn Limiter.positions(self) -> List<Size> { List.filled_by(@loads.size, i => i) }
