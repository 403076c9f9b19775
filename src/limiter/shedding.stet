// Which loads are shed, and which are spared, in a minute that asks for more than the allowance.
part of limiter

// Sheds loads until the draw is within `allowed`, or the next in line can be spared.
fn Limiter.shed_down_to(edit self, allowed: Int, demands: [Int], catch_ups: [Int]) -> List<Event> {
  require demands.size == @loads.size and catch_ups.size == @loads.size
  claim identical(self, Limiter { ..old self, switches: @switches })
  claim served(@switches, demands) <= allowed
    or @is_safe(served(@switches, demands))
    or @is_all_shed()
  claim if served(@switches, demands) > allowed {
    every i in 0..@loads.size {
      if @is_next_in_line(i) { not (old self).has_had_time(i) }
    }
  }

  claim if every i, load in @loads { load.is_critical or (old self).has_had_time(i) } {
    served(@switches, demands) <= allowed or @is_all_shed()
  }

  claim every event in result {
    (old self).has_had_time(event.load) or not @is_safe(event.draw)
  }

  claim every event in result { (old self).says_if_cut_short(event) }
  claim every i, switch in @switches {
    switch == (old @switches)[i]
      or (not (old @switches)[i].is_off and switch == Switch { is_off: true, since: @now })
  }

  claim reports(result, old @switches, @switches)
  claim every event in result {
    event.change is :shed(_, _) and event.draw > allowed and event.allowed == allowed
  }

  claim gives_true_draws(result, served(old @switches, demands), demands)
  claim gives_true_catch_ups(result, served(old @switches, catch_ups), catch_ups)
  claim is_in_order(result, @loads)
  claim every event in result {
    every i, load in @loads {
      if @can_shed(i) and load.priority == @loads[event.load].priority {
        (old self).goes_before(event.load, i)
      }
    }
  }

  var events = List<Event>(), catch_up = @draw(catch_ups)
  loop {
    invariant reports(events, old @switches, @switches)
    invariant catch_up == draw_after(events, served(old @switches, catch_ups), catch_ups)
    invariant served(@switches, demands)
      == draw_after(events, served(old @switches, demands), demands)

    // This is why the sheds are in order: none so far outranks a load that's still to be shed.
    invariant every event in events {
      event.change is :shed(_, _) and every i, load in @loads {
        if @can_shed(i) { @loads[event.load].priority <= load.priority }
      }
    }

    draw = @draw(demands)
    if draw <= allowed { return events }
    load = @next_to_shed() else return events

    // Sparing this load leaves the more important ones on too, since they can't be shed before it.
    if @needs_time(load) and draw <= @ceiling() { return events }
    cut_short_after: Int? = if @needs_time(load) { @now - @switches[load].since } else { none }
    spec before = @switches
    @switches[load] = Switch { is_off: true, since: @now }
    proof one_switch_changes_the_draw(before, @switches, demands, load)
    events.push(Event { load, change: :shed(catch_up, cut_short_after), draw, allowed })
    catch_up -= catch_ups[load]
  }
}

// The most that the coming minute can draw to spare a load. Any more would take the rolling demand
// over the limit, or leave too little room for the critical loads to keep within it.
fn Limiter.ceiling(self) -> Int { @window.allowance(@limit, @critical_reserve) }

// The running sheddable load of lowest priority. Equals take turns: the one that has been on
// longest goes first, but those that haven't had their minimum on time go last.
fn Limiter.next_to_shed(self) -> Size? {
  claim if result is none { @is_all_shed() }
  claim if result is some(chosen) {
    chosen < @loads.size and @can_shed(chosen) and every i, load in @loads {
      if @can_shed(i) {
        @loads[chosen].priority < load.priority
          or (@loads[chosen].priority == load.priority and @goes_before(chosen, i))
      }
    }
  }

  running = @positions().filter(i => @can_shed(i))
  running.min_by(i => (@loads[i].priority, @needs_time(i), @switches[i].since))
}

fn Limiter.can_shed(self, load: Size) -> Bool {
  require load < @loads.size

  not @loads[load].is_critical and not @switches[load].is_off
}

// Whether a running load was restored less than its minimum on time ago.
fn Limiter.needs_time(self, load: Size) -> Bool {
  require load < @loads.size

  @switches[load].since >= 0 and @now - @switches[load].since < @loads[load].min_on_or_zero()
}
