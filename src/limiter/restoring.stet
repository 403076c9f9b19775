// Which loads are restored, in a minute whose running loads fit the allowance.
part of limiter

// Restores loads for as long as one has rested and keeps the draw within `allowed`.
fn Limiter.restore_up_to(edit self, allowed: Int, demands: [Int]) -> List<Event> {
  require demands.size == @loads.size
  claim identical(self, Limiter { ..old self, switches: @switches })
  claim served(@switches, demands) <= max(allowed, served(old @switches, demands))
  claim every i, switch in @switches {
    switch == (old @switches)[i]
      or ((old self).has_rested(i) and switch == Switch { is_off: false, since: @now })
  }

  claim reports(result, old @switches, @switches)
  claim gives_true_draws(result, served(old @switches, demands), demands)
  claim every event in result { event.draw <= allowed and event.allowed == allowed }
  claim every i in 0..@loads.size {
    if @has_rested(i) and not @is_outranked(i) { served(@switches, demands) + demands[i] > allowed }
  }

  claim is_in_order(result, @loads)
  claim every event in result {
    event.change is :restore(minutes_off)
      and minutes_off == @now - (old @switches)[event.load].since
  }

  claim every event in result {
    every i, load in @loads {
      if @has_rested(i)
          and load.priority == @loads[event.load].priority
          and event.draw - demands[event.load] + demands[i] <= allowed {
        (old @switches)[event.load].since <= @switches[i].since
      }
    }
  }

  var events = List<Event>()
  loop {
    invariant reports(events, old @switches, @switches)
    invariant gives_true_draws(events, served(old @switches, demands), demands)
    invariant served(@switches, demands)
      == draw_after(events, served(old @switches, demands), demands)
    invariant is_in_order(events, @loads)
    invariant every event in events {
      every i, load in @loads {
        if @switches[i].is_off { load.priority <= @loads[event.load].priority }
      }
    }

    load = @next_to_restore(allowed - @draw(demands), demands) else return events
    minutes_off = @now - @switches[load].since
    spec before = @switches
    @switches[load] = Switch { is_off: false, since: @now }
    proof one_switch_changes_the_draw(before, @switches, demands, load)
    events.push(Event { load, change: :restore(minutes_off), draw: @draw(demands), allowed })
  }
}

// A load that has rested and fits in `room`, from among the most important of those that are off.
// Equals take turns: the one that has been off longest goes first.
fn Limiter.next_to_restore(self, room: Int, demands: [Int]) -> Size? {
  require demands.size == @loads.size
  claim if result is some(chosen) {
    chosen < @loads.size and @has_rested(chosen) and demands[chosen] <= room
  }

  claim if result is some(chosen) {
    every i, load in @loads {
      if @switches[i].is_off { load.priority <= @loads[chosen].priority }
    }
  }

  claim if result is some(chosen) {
    every i, load in @loads {
      if @has_rested(i) and load.priority == @loads[chosen].priority and demands[i] <= room {
        @switches[chosen].since <= @switches[i].since
      }
    }
  }

  claim if result is none {
    every i in 0..@loads.size {
      if @has_rested(i) and not @is_outranked(i) { demands[i] > room }
    }
  }

  off = @positions().filter(i => @switches[i].is_off)
  top_priority = try off.map(i => @loads[i].priority).max()
  off
    .filter(i => @loads[i].priority == top_priority and @has_rested(i) and demands[i] <= room)
    .min_by(i => @switches[i].since)
}

// Whether a load is off, and has been for its minimum off time.
fn Limiter.has_rested(self, load: Size) -> Bool {
  require load < @loads.size

  @switches[load].is_off and @now - @switches[load].since >= @loads[load].min_off
}
