// The terms in which the limiter's claims are stated. Only proofs use them, and they call none of
// the code that decides, so that a slip there can't change what the claims say.
part of limiter

pub spec fn Limiter.is_all_shed(self) -> Bool {
  every i, load in @loads { load.is_critical or @switches[i].is_off }
}

// Whether a load of higher priority than this one is off.
pub spec fn Limiter.is_outranked(self, load: Int) -> Bool {
  any i, other in @loads {
    @switches[i].is_off and other.priority > @loads[load].priority
  }
}

// Whether a sheddable load is on, and none of lower priority is.
pub spec fn Limiter.is_next_in_line(self, load: Int) -> Bool {
  not @loads[load].is_critical and not @switches[load].is_off and every i, other in @loads {
    other.is_critical or @switches[i].is_off or other.priority >= @loads[load].priority
  }
}

// Whether a load that's on has been so since the replay began, or for its minimum on time.
pub spec fn Limiter.has_had_time(self, load: Int) -> Bool {
  @switches[load].since < 0 or @now >= @switches[load].since + (@loads[load].min_on else 0)
}

// Whether a shed gives the minutes since its load's restore, just if the load hasn't had its time.
pub spec fn Limiter.says_if_cut_short(self, event: Event) -> Bool {
  match event.change {
    :shed(_, none) => @has_had_time(event.load)
    :shed(_, some(minutes_on)) =>
      not @has_had_time(event.load) and minutes_on == @now - @switches[event.load].since
    :restore(_) => true
  }
}

// Whether, of two running loads of equal priority, `first` may be shed while `second` stays on.
pub spec fn Limiter.goes_before(self, first: Int, second: Int) -> Bool {
  if @has_had_time(first) == @has_had_time(second) {
    @switches[first].since <= @switches[second].since
  } else {
    @has_had_time(first)
  }
}

// Whether the rolling demand stays within the limit if the coming minute draws `draw`, and each one
// after it draws the critical loads' ratings, up to the limit.
pub spec fn Limiter.is_safe(self, draw: Int) -> Bool {
  every ahead in 0..15 {
    @window.draws[ahead + 1..].sum() + draw + ahead * @critical_reserve <= 15 * @limit
  }
}

// Whether the window has room for the critical loads' ratings, up to the limit.
pub spec fn Limiter.has_critical_reserve(self) -> Bool {
  @window.has_room(@limit, @critical_reserve)
}

pub spec fn Limiter.has_whole_reserve(self) -> Bool { @window.has_room(@limit, @reserve) }

// Whether each load asks for no more than its rating, and the critical ones alone fit the limit.
pub spec fn is_manageable(loads: [Load], demands: [Int], limit: Int) -> Bool {
  demands.size == loads.size
    and (every i, load in loads { demands[i] <= load.rating.units })
    and critical_total(loads, demands) <= limit
}

spec fn critical_total(loads: [Load], powers: [Int]) -> Int {
  range_list(0, loads.size).sum(i => if loads[i].is_critical { powers.get(i) else 0 } else { 0 })
}

spec fn ratings(loads: [Load]) -> [Int] { loads.map(load => load.rating.units) }

// Whether `events` tells of just the changes from `before` to `after`, once each.
pub spec fn reports(events: [Event], before: [Switch], after: [Switch]) -> Bool {
  before.size == after.size
    and (every event in events {
      event.load < after.size and (event.change is :shed(_, _)) == after[event.load].is_off
    })
    and (every i, switch in after {
      events.count(event => event.load == i)
        == if switch.is_off == before[i].is_off { 0 } else { 1 }
    })
}

// Whether `events` are all sheds, by rising priority, or all restores, by falling priority.
pub spec fn is_in_order(events: [Event], loads: [Load]) -> Bool {
  (every event in events { event.load < loads.size }) and every i, later in events {
    every earlier in events[..i] {
      if earlier.change is :shed(_, _) {
        later.change is :shed(_, _) and loads[earlier.load].priority <= loads[later.load].priority
      } else {
        later.change is :restore(_) and loads[earlier.load].priority >= loads[later.load].priority
      }
    }
  }
}

// Whether each event gives the draw with its load on, if the building drew `start` before them all.
pub spec fn gives_true_draws(events: [Event], start: Int, demands: [Int]) -> Bool {
  every i, event in events {
    event.draw
      == draw_after(events[..if event.change is :shed(_, _) { i } else { i + 1 }], start, demands)
  }
}

// Whether each shed gives the catch-up in its draw, if there was `start` of it before them all.
pub spec fn gives_true_catch_ups(events: [Event], start: Int, catch_ups: [Int]) -> Bool {
  every i, event in events {
    if event.change is :shed(catch_up, _) { catch_up == draw_after(events[..i], start, catch_ups) }
  }
}

spec fn draw_after(events: [Event], start: Int, demands: [Int]) -> Int {
  start + events.sum(event => {
    demand = demands.get(event.load) else 0
    if event.change is :shed(_, _) { -demand } else { demand }
  })
}

// What the loads that are on draw between them.
pub spec fn served(switches: [Switch], demands: [Int]) -> Int {
  range_list(0, demands.size).sum(i => share(switches, demands, i))
}

spec fn share(switches: [Switch], demands: [Int], i: Int) -> Int {
  if switches.get(i) is some(switch) and not switch.is_off { demands.get(i) else 0 } else { 0 }
}
