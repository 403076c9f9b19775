// The demand limiter, which decides each minute which loads are off. All power is in watts, and a
// load is named by its position in the list of loads.
import ./loads { Kilowatts, Load }
import ./window { Window }

// `since` is the minute in which the load was last switched, or -1 if it never has been.
pub data Switch { is_off: Bool = false, since: Int = -1 }

// A shed says how much of its draw is catch-up and, if its load hadn't had its minimum on time, how
// many minutes it had had.
pub type Change = shed(catch_up: Int, short_run: Int?) | restore(minutes_off: Int)

// A change, with its reason. `draw` is what the building draws with the load on, which is more than
// `allowed` for a shed, and within it for a restore.
pub data Event { load: Size, change: Change, draw: Int, allowed: Int }

pub type Limiter {
  pub readonly loads: List<Load>,
  pub readonly limit: Int,
  pub readonly reserve: Int,
  pub readonly critical_reserve: Int,  // The part of the reserve that sparing a load can't use up.
  pub readonly switches: List<Switch>,
  pub readonly window: Window,
  pub readonly now: Size = 0,  // The minute that the next step will decide.
}
  claim @switches.size == @loads.size

  // The reserve is 90% of the limit, or the critical loads' ratings, up to the whole limit.
  claim @reserve == min(max(@limit * 9 / 10, critical_total(@loads, ratings(@loads))), @limit)
  claim @critical_reserve == min(critical_total(@loads, ratings(@loads)), @limit)

  // A critical load is never off.
  claim every i, load in @loads {
    if load.is_critical { not @switches[i].is_off }
  }

  // While a load is off, so is every sheddable load of lower priority.
  claim every i, load in @loads {
    every j, other in @loads {
      if @switches[i].is_off and not other.is_critical and other.priority < load.priority {
        @switches[j].is_off
      }
    }
  }

pub fn Limiter.new(take loads: List<Load>, limit: Kilowatts) -> Limiter {
  claim result.loads == old loads and result.limit == limit.units and result.now == 0
  claim every switch in result.switches { not switch.is_off and switch.since < 0 }
  claim result.has_critical_reserve() and result.has_whole_reserve()

  critical = loads.sum(load => if load.is_critical { load.rating.units } else { 0 })
  critical_reserve = min(critical, limit.units)
  reserve = reserve_for(critical, limit)
  switches = List.filled(loads.size, Switch {})
  Limiter { loads, limit: limit.units, reserve, critical_reserve, switches, window: Window.new() }
}

// The power that's kept free for each coming minute. A limiter that let a burst fill the window
// would have to shed everything to make up for it, and might still have no room for the critical
// loads. So it keeps 90% of the limit, or the critical loads' ratings if they need more of it.
fn reserve_for(critical: Int, limit: Kilowatts) -> Int {
  critical.clamp(limit.units * 9 / 10, limit.units)
}

// Decides which loads are off in the coming minute. It sheds or restores, but never does both.
fn Limiter.decide(edit self, demands: [Int], catch_ups: [Int]) -> List<Event> {
  require demands.size == @loads.size and catch_ups.size == @loads.size

  allowance = @window.allowance(@limit, @reserve)
  if @draw(demands) > allowance {
    @shed_down_to(allowance, demands, catch_ups)
  } else {
    // A restore that took the draw over the limit would only be shed again a few minutes later.
    @restore_up_to(min(allowance, @limit), demands)
  }
}

// Decides one minute and records its draw. Each load asks for its entry in `demands`. `catch_ups`
// says how much of each is catch-up, which is only quoted, and has no part in the decision.
pub fn Limiter.step(edit self, demands: [Int], catch_ups: [Int]) -> List<Event> {
  require demands.size == @loads.size and catch_ups.size == @loads.size
  spec before = old self
  spec asked = served(before.switches, demands)  // By the loads that begin the minute on.
  spec allowance = before.window.allowance(before.limit, before.reserve)
  spec restore_allowance = min(allowance, before.limit)

  // ## What's recorded
  claim @loads == before.loads and @limit == before.limit and @now == before.now + 1

  // The window records what the loads that are left on really draw.
  claim @window.draws == before.window.draws[1..] + [served(@switches, demands)]

  // A load's clock restarts when it's switched, and at no other time.
  claim every i, switch in @switches {
    switch.since
      == if switch.is_off == before.switches[i].is_off {
        before.switches[i].since
      } else {
        before.now
      }
  }

  // Each load that's switched has one event, which says which way, and no other load has any.
  claim reports(result, before.switches, @switches)

  // Sheds go from the lowest priority up, restores from the highest down, and they never mix.
  claim is_in_order(result, @loads)

  // ## The limit and the reserve
  // The rolling demand is over the limit only while every sheddable load is off.
  claim if @window.draws.sum() > 15 * @limit { @is_all_shed() }

  // As long as the critical loads alone have stayed within the limit, so has the rolling demand.
  claim if before.has_critical_reserve() and is_manageable(@loads, demands, @limit) {
    @has_critical_reserve() and @window.draws.sum() <= 15 * @limit
  }

  // Whatever they have drawn, no sheddable load is left on unless there's room for their ratings.
  claim @has_critical_reserve() or @is_all_shed()

  // ## Sheds
  // Nothing is shed if the window can take what the running loads ask for.
  claim if asked <= allowance {
    every event in result { event.change is :restore(_) }
  }

  // Shedding stops as soon as the draw fits.
  claim every event in result {
    if event.change is :shed(_, _) { event.draw > allowance }
  }

  // Equals take turns. None that's left on had been on longer than one that was shed, unless it was
  // spared. And none that had had its time is left on while one that hadn't is shed.
  claim every event in result {
    every i, load in @loads {
      if event.change is :shed(_, _)
          and load.priority == @loads[event.load].priority
          and not load.is_critical
          and not @switches[i].is_off {
        before.goes_before(event.load, i)
      }
    }
  }

  // ## Sparing
  // The draw is only left over the allowance to spare a load. Any other that's still on is waiting
  // for one of lower priority.
  claim if served(@switches, demands) > allowance {
    every i in 0..@loads.size {
      if @is_next_in_line(i) { not before.has_had_time(i) }
    }
  }

  // Only sparing a load can use up the reserve that the critical loads leave.
  claim if before.has_whole_reserve()
      and is_manageable(@loads, demands, @limit)
      and every i, load in @loads { load.is_critical or before.has_had_time(i) } {
    @has_whole_reserve()
  }

  // A load is shed before it has had its minimum on time only if the draw, with it on, would take
  // the rolling demand over the limit, now or once the critical loads drew all that they might.
  claim every event in result {
    if event.change is :shed(_, _) and not before.has_had_time(event.load) {
      not before.is_safe(event.draw)
    }
  }

  // ## Restores
  // A load that's shed stays off for at least its minimum off time.
  claim every i, switch in before.switches {
    if switch.is_off and before.now - switch.since < @loads[i].min_off { @switches[i].is_off }
  }

  // A minute that asks for more than the allowance has no restores, even if it has no sheds.
  claim if asked > allowance {
    every event in result { event.change is :shed(_, _) }
  }

  // Any other minute leaves no load off that could have been restored.
  claim if asked <= allowance {
    every i, load in @loads {
      if @switches[i].is_off
          and before.now - @switches[i].since >= load.min_off
          and not @is_outranked(i) {
        served(@switches, demands) + demands[i] > restore_allowance
      }
    }
  }

  // A restore fits under both the allowance and the limit.
  claim every event in result {
    if event.change is :restore(_) { event.draw <= restore_allowance }
  }

  // Equals take turns. None that has rested and would fit is passed over for one that was off for
  // less time.
  claim every event in result {
    every i, load in @loads {
      if event.change is :restore(minutes_off)
          and load.priority == @loads[event.load].priority
          and @switches[i].is_off
          and before.now - @switches[i].since >= load.min_off
          and event.draw - demands[event.load] + demands[i] <= event.allowed {
        before.now - @switches[i].since <= minutes_off
      }
    }
  }

  // ## The figures that an event quotes
  // The draw and the allowance that it gives as its reason are the real ones.
  claim gives_true_draws(result, asked, demands)
  claim every event in result {
    event.allowed == if event.change is :shed(_, _) { allowance } else { restore_allowance }
  }

  // So is the catch-up that a shed quotes.
  claim gives_true_catch_ups(result, served(before.switches, catch_ups), catch_ups)

  // A shed is marked just if it cuts a run short, and then gives the run's length.
  claim every event in result { before.is_marked_truly(event) }

  // A restore says how long its load was off.
  claim every event in result {
    if event.change is :restore(minutes_off) {
      minutes_off == before.now - before.switches[event.load].since
    }
  }

  events = @decide(demands, catch_ups)
  @window.push(@draw(demands))
  @now += 1
  proof draw_keeps_reserves(before, self, demands, allowance)
  events
}

fn Limiter.draw(self, demands: [Int]) -> Int {
  require demands.size == @switches.size
  claim result == served(@switches, demands)

  var total = 0
  for i, demand in demands {
    if not @switches[i].is_off { total += demand }
  }

  total
}

fn Limiter.shed_down_to(edit self, allowed: Int, demands: [Int], catch_ups: [Int]) -> List<Event> {
  require demands.size == @loads.size and catch_ups.size == @loads.size
  claim identical(self, Limiter { ..old self, switches: @switches })
  claim served(@switches, demands) <= allowed
    or @is_safe(served(@switches, demands))
    or @is_all_shed()
  claim if served(@switches, demands) > allowed {
    every i in 0..@loads.size {
      if @is_next_in_line(i) { not (old self).has_had_time(i) }
    }
  }

  claim if every i, load in @loads { load.is_critical or (old self).has_had_time(i) } {
    served(@switches, demands) <= allowed or @is_all_shed()
  }

  claim every event in result {
    (old self).has_had_time(event.load) or not @is_safe(event.draw)
  }

  claim every event in result { (old self).is_marked_truly(event) }
  claim every i, switch in @switches {
    switch == (old @switches)[i]
      or (not (old @switches)[i].is_off and switch == Switch { is_off: true, since: @now })
  }

  claim reports(result, old @switches, @switches)
  claim every event in result {
    event.change is :shed(_, _) and event.draw > allowed and event.allowed == allowed
  }

  claim gives_true_draws(result, served(old @switches, demands), demands)
  claim gives_true_catch_ups(result, served(old @switches, catch_ups), catch_ups)
  claim is_in_order(result, @loads)
  claim every event in result {
    every i, load in @loads {
      if @can_shed(i) and load.priority == @loads[event.load].priority {
        (old self).goes_before(event.load, i)
      }
    }
  }

  var events = List<Event>(), catch_up = @draw(catch_ups)
  loop {
    invariant reports(events, old @switches, @switches)
    invariant catch_up == draw_after(events, served(old @switches, catch_ups), catch_ups)
    invariant served(@switches, demands)
      == draw_after(events, served(old @switches, demands), demands)

    // This is why the sheds are in order: none so far outranks a load that's still to be shed.
    invariant every event in events {
      event.change is :shed(_, _) and every i, load in @loads {
        if @can_shed(i) { @loads[event.load].priority <= load.priority }
      }
    }

    draw = @draw(demands)
    if draw <= allowed { return events }
    load = @next_to_shed() else return events

    // Sparing this load leaves the more important ones on too, since they can't be shed before it.
    if @needs_time(load) and draw <= @ceiling() { return events }
    short_run: Int? = if @needs_time(load) { @now - @switches[load].since } else { none }
    spec before = @switches
    @switches[load] = Switch { is_off: true, since: @now }
    proof one_switch_changes_the_draw(before, @switches, demands, load)
    events.push(Event { load, change: :shed(catch_up, short_run), draw, allowed })
    catch_up -= catch_ups[load]
  }
}

// The most that the coming minute can draw to spare a load. Any more would take the rolling demand
// over the limit, or leave too little room for the critical loads to keep within it.
fn Limiter.ceiling(self) -> Int { @window.allowance(@limit, @critical_reserve) }

// The running sheddable load of lowest priority. Equals take turns: the one that has been on
// longest goes first, but those that haven't had their minimum on time go last.
fn Limiter.next_to_shed(self) -> Size? {
  claim if result is none { @is_all_shed() }
  claim if result is some(chosen) {
    chosen < @loads.size and @can_shed(chosen) and every i, load in @loads {
      if @can_shed(i) {
        @loads[chosen].priority < load.priority
          or (@loads[chosen].priority == load.priority and @goes_before(chosen, i))
      }
    }
  }

  running = @positions().filter(i => @can_shed(i))
  running.min_by(i => (@loads[i].priority, @needs_time(i), @switches[i].since))
}

fn Limiter.can_shed(self, load: Size) -> Bool {
  require load < @loads.size

  not @loads[load].is_critical and not @switches[load].is_off
}

// Whether a running load was restored less than its minimum on time ago.
fn Limiter.needs_time(self, load: Size) -> Bool {
  require load < @loads.size

  @switches[load].since >= 0 and @now - @switches[load].since < @loads[load].minutes_to_run()
}

fn Limiter.restore_up_to(edit self, allowed: Int, demands: [Int]) -> List<Event> {
  require demands.size == @loads.size
  claim identical(self, Limiter { ..old self, switches: @switches })
  claim served(@switches, demands) <= max(allowed, served(old @switches, demands))
  claim every i, switch in @switches {
    switch == (old @switches)[i]
      or ((old self).has_rested(i) and switch == Switch { is_off: false, since: @now })
  }

  claim reports(result, old @switches, @switches)
  claim gives_true_draws(result, served(old @switches, demands), demands)
  claim every event in result { event.draw <= allowed and event.allowed == allowed }
  claim every i in 0..@loads.size {
    if @has_rested(i) and not @is_outranked(i) { served(@switches, demands) + demands[i] > allowed }
  }

  claim is_in_order(result, @loads)
  claim every event in result {
    event.change is :restore(minutes_off)
      and minutes_off == @now - (old @switches)[event.load].since
  }

  claim every event in result {
    every i, load in @loads {
      if @has_rested(i)
          and load.priority == @loads[event.load].priority
          and event.draw - demands[event.load] + demands[i] <= allowed {
        (old @switches)[event.load].since <= @switches[i].since
      }
    }
  }

  var events = List<Event>()
  loop {
    invariant reports(events, old @switches, @switches)
    invariant gives_true_draws(events, served(old @switches, demands), demands)
    invariant served(@switches, demands)
      == draw_after(events, served(old @switches, demands), demands)
    invariant is_in_order(events, @loads)
    invariant every event in events {
      every i, load in @loads {
        if @switches[i].is_off { load.priority <= @loads[event.load].priority }
      }
    }

    load = @next_to_restore(allowed - @draw(demands), demands) else return events
    minutes_off = @now - @switches[load].since
    spec before = @switches
    @switches[load] = Switch { is_off: false, since: @now }
    proof one_switch_changes_the_draw(before, @switches, demands, load)
    events.push(Event { load, change: :restore(minutes_off), draw: @draw(demands), allowed })
  }
}

// A load that has rested and fits in `room`, from among the most important of those that are off.
// Equals take turns: the one that has been off longest goes first.
fn Limiter.next_to_restore(self, room: Int, demands: [Int]) -> Size? {
  require demands.size == @loads.size
  claim if result is some(chosen) {
    chosen < @loads.size and @has_rested(chosen) and demands[chosen] <= room
  }

  claim if result is some(chosen) {
    every i, load in @loads {
      if @switches[i].is_off { load.priority <= @loads[chosen].priority }
    }
  }

  claim if result is some(chosen) {
    every i, load in @loads {
      if @has_rested(i) and load.priority == @loads[chosen].priority and demands[i] <= room {
        @switches[chosen].since <= @switches[i].since
      }
    }
  }

  claim if result is none {
    every i in 0..@loads.size {
      if @has_rested(i) and not @is_outranked(i) { demands[i] > room }
    }
  }

  off = @positions().filter(i => @switches[i].is_off)
  top_priority = try off.map(i => @loads[i].priority).max()
  off
    .filter(i => @loads[i].priority == top_priority and @has_rested(i) and demands[i] <= room)
    .min_by(i => @switches[i].since)
}

// Whether a load is off, and has been for its minimum off time.
fn Limiter.has_rested(self, load: Size) -> Bool {
  require load < @loads.size

  @switches[load].is_off and @now - @switches[load].since >= @loads[load].min_off
}

fn Limiter.positions(self) -> List<Size> { List.filled_by(@loads.size, i => i) }

pub spec fn Limiter.is_all_shed(self) -> Bool {
  every i, load in @loads { load.is_critical or @switches[i].is_off }
}

// Whether a load of higher priority than this one is off.
pub spec fn Limiter.is_outranked(self, load: Int) -> Bool {
  any i, other in @loads {
    @switches[i].is_off and other.priority > @loads[load].priority
  }
}

// Whether a sheddable load is on, and none of lower priority is.
pub spec fn Limiter.is_next_in_line(self, load: Int) -> Bool {
  not @loads[load].is_critical and not @switches[load].is_off and every i, other in @loads {
    other.is_critical or @switches[i].is_off or other.priority >= @loads[load].priority
  }
}

// Whether a load that's on has been so since the replay began, or for its minimum on time.
pub spec fn Limiter.has_had_time(self, load: Int) -> Bool {
  @switches[load].since < 0 or @now >= @switches[load].since + (@loads[load].min_on else 0)
}

// Whether a shed gives the minutes since its load's restore, just if the load hasn't had its time.
pub spec fn Limiter.is_marked_truly(self, event: Event) -> Bool {
  match event.change {
    :shed(_, none) => @has_had_time(event.load)
    :shed(_, some(minutes_on)) =>
      not @has_had_time(event.load) and minutes_on == @now - @switches[event.load].since
    :restore(_) => true
  }
}

// Whether, of two running loads of equal priority, `first` may be shed while `second` stays on.
pub spec fn Limiter.goes_before(self, first: Int, second: Int) -> Bool {
  if @has_had_time(first) == @has_had_time(second) {
    @switches[first].since <= @switches[second].since
  } else {
    @has_had_time(first)
  }
}

// Whether the rolling demand stays within the limit if the coming minute draws `draw`, and each one
// after it draws the critical loads' ratings, up to the limit.
pub spec fn Limiter.is_safe(self, draw: Int) -> Bool {
  every ahead in 0..15 {
    @window.draws[ahead + 1..].sum() + draw + ahead * @critical_reserve <= 15 * @limit
  }
}

// Whether the window has room for the critical loads' ratings, up to the limit.
pub spec fn Limiter.has_critical_reserve(self) -> Bool {
  @window.has_room(@limit, @critical_reserve)
}

pub spec fn Limiter.has_whole_reserve(self) -> Bool { @window.has_room(@limit, @reserve) }

// Whether each load asks for no more than its rating, and the critical ones alone fit the limit.
pub spec fn is_manageable(loads: [Load], demands: [Int], limit: Int) -> Bool {
  demands.size == loads.size
    and (every i, load in loads { demands[i] <= load.rating.units })
    and critical_total(loads, demands) <= limit
}

spec fn critical_total(loads: [Load], powers: [Int]) -> Int {
  range_list(0, loads.size).sum(i => if loads[i].is_critical { powers.get(i) else 0 } else { 0 })
}

spec fn ratings(loads: [Load]) -> [Int] { loads.map(load => load.rating.units) }

// Whether `events` tells of just the changes from `before` to `after`, once each.
pub spec fn reports(events: [Event], before: [Switch], after: [Switch]) -> Bool {
  before.size == after.size
    and (every event in events {
      event.load < after.size and (event.change is :shed(_, _)) == after[event.load].is_off
    })
    and (every i, switch in after {
      events.count(event => event.load == i)
        == if switch.is_off == before[i].is_off { 0 } else { 1 }
    })
}

// Whether `events` are all sheds, by rising priority, or all restores, by falling priority.
pub spec fn is_in_order(events: [Event], loads: [Load]) -> Bool {
  (every event in events { event.load < loads.size }) and every i, later in events {
    every earlier in events[..i] {
      if earlier.change is :shed(_, _) {
        later.change is :shed(_, _) and loads[earlier.load].priority <= loads[later.load].priority
      } else {
        later.change is :restore(_) and loads[earlier.load].priority >= loads[later.load].priority
      }
    }
  }
}

// Whether each event gives the draw with its load on, if the building drew `start` before them all.
pub spec fn gives_true_draws(events: [Event], start: Int, demands: [Int]) -> Bool {
  every i, event in events {
    event.draw
      == draw_after(events[..if event.change is :shed(_, _) { i } else { i + 1 }], start, demands)
  }
}

// Whether each shed gives the catch-up in its draw, if there was `start` of it before them all.
pub spec fn gives_true_catch_ups(events: [Event], start: Int, catch_ups: [Int]) -> Bool {
  every i, event in events {
    if event.change is :shed(catch_up, _) { catch_up == draw_after(events[..i], start, catch_ups) }
  }
}

spec fn draw_after(events: [Event], start: Int, demands: [Int]) -> Int {
  start + events.sum(event => {
    demand = demands.get(event.load) else 0
    if event.change is :shed(_, _) { -demand } else { demand }
  })
}

// What the loads that are on draw between them.
pub spec fn served(switches: [Switch], demands: [Int]) -> Int {
  range_list(0, demands.size).sum(i => share(switches, demands, i))
}

spec fn share(switches: [Switch], demands: [Int], i: Int) -> Int {
  if switches.get(i) is some(switch) and not switch.is_off { demands.get(i) else 0 } else { 0 }
}

// This is why the limit goes on holding: each minute's draw leaves room for the next.
proof fn draw_keeps_reserves(before: Limiter, after: Limiter, demands: [Int], allowance: Int) {
  spec draw = served(after.switches, demands)

  require after.loads == before.loads, after.limit == before.limit
  require after.window.draws == before.window.draws[1..] + [draw]
  require every ahead in 0..15 {
    before.window.draws[ahead + 1..].sum() + allowance + ahead * before.reserve <= 15 * before.limit
  }

  claim if after.is_all_shed() and is_manageable(after.loads, demands, after.limit) {
    draw <= after.critical_reserve
  } by {
    critical_loads_fit(after, demands)
  }

  claim if draw <= allowance { after.has_whole_reserve() } by {
    window.keeps_room(before.window, after.window, draw, after.limit, after.reserve)
  }

  claim if draw <= allowance or before.is_safe(draw) {
    after.has_critical_reserve() and after.window.draws.sum() <= 15 * after.limit
  } by {
    window.keeps_room(before.window, after.window, draw, after.limit, after.critical_reserve)
  }
}

// With every sheddable load off, what's left fits in the critical loads' part of the reserve.
proof fn critical_loads_fit(limiter: Limiter, demands: [Int]) {
  require limiter.is_all_shed(), is_manageable(limiter.loads, demands, limiter.limit)
  claim served(limiter.switches, demands) <= limiter.critical_reserve
}

// Switching a load changes the draw by just what that load asks for.
proof fn one_switch_changes_the_draw(before: [Switch], after: [Switch], demands: [Int], load: Int) {
  require before.size == after.size == demands.size, 0 <= load < demands.size
  require after == before.with_item_at(load, after[load]), after[load].is_off != before[load].is_off
  claim served(after, demands)
    == served(before, demands) + if after[load].is_off { -demands[load] } else { demands[load] }
}
