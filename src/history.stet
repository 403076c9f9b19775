// The terms in which the rules of a whole replay are stated. Only proofs use them, and they call
// none of the limiter's code, so that a slip there can't change what the rules say.
import ./limiter { Event }
import ./loads { Load }

// What each load's profile asked for in one minute, the catch-up that it asked for on top of that,
// which loads were off, and the events that the replay gave.
pub spec data Minute {
  demands: List<Int>,
  catch_ups: List<Int>,
  off: List<Bool>,
  events: List<Event>,
}

pub spec fn Minute.is_off(self, load: Int) -> Bool { @off.get(load) else false }

pub spec fn Minute.sheds(self, load: Int) -> Int {
  @events.count(event => event.load == load and event.change is :shed(_, _))
}

pub spec fn Minute.runs_cut_short(self, load: Int) -> Int {
  @events.count(event => event.load == load and event.change is :shed(_, some(_)))
}

pub spec fn Minute.restores(self, load: Int) -> Int {
  @events.count(event => event.load == load and event.change is :restore(_))
}

// Whether the events tell, just once, of any change to a load since the minute before.
pub spec fn Minute.reports(self, load: Int, off_before: Bool) -> Bool {
  @sheds(load) == (if @is_off(load) and not off_before { 1 } else { 0 })
    and @restores(load) == (if off_before and not @is_off(load) { 1 } else { 0 })
}

pub spec fn Minute.demand(self, load: Int) -> Int { @demands.get(load) else 0 }

pub spec fn Minute.catch_up(self, load: Int) -> Int { @catch_ups.get(load) else 0 }

// What a load comes to owe: its percent of what it defers, rounded down.
pub spec fn Minute.debt(self, load: Int, percent: Int) -> Int {
  if @is_off(load) { @demand(load) * percent / 100 } else { 0 }
}

// What the loads that are on draw between them.
pub spec fn Minute.draw(self) -> Int {
  range_list(0, @demands.size).sum(i => if @is_off(i) { 0 } else { @demand(i) + @catch_up(i) })
}

// What the critical loads ask for between them.
pub spec fn Minute.critical_demand(self, loads: [Load]) -> Int {
  range_list(0, loads.size).sum(i => if loads[i].is_critical { @demand(i) } else { 0 })
}

// Whether no sheddable load has a percent above 0.
pub spec fn none_catch_up(loads: [Load]) -> Bool {
  every load in loads { load.is_critical or (load.catch_up_percent else 0) == 0 }
}

// Every load is on before the first minute.
pub spec fn was_off(history: [Minute], at: Int, load: Int) -> Bool {
  history.get(at) is some(minute) and minute.is_off(load)
}

// Whether a load went off in minute `start`, and has stayed off.
pub spec fn has_been_off_since(history: [Minute], start: Int, load: Int) -> Bool {
  start < history.size
    and not was_off(history, start - 1, load)
    and every at in start..history.size { was_off(history, at, load) }
}

// Whether a load was restored in minute `start`, and has stayed on.
pub spec fn has_been_on_since(history: [Minute], start: Int, load: Int) -> Bool {
  start < history.size
    and was_off(history, start - 1, load)
    and every at in start..history.size { not was_off(history, at, load) }
}

// Whether a load has been on for the last `minutes`, or else since the replay began.
pub spec fn has_been_on_for(history: [Minute], minutes: Int, load: Int) -> Bool {
  every at in 0..history.size {
    if at >= history.size - minutes { not was_off(history, at, load) }
  }
}

// Whether an event that comes after `history` quotes the real minutes. A restore says how long its
// load was off. A shed is marked as cut short just if its load hadn't had its minimum on time, and
// then says how long the load had been on since its last restore.
pub spec fn quotes_true_minutes(history: [Minute], event: Event, load: Load) -> Bool {
  had_time = has_been_on_for(history, load.min_on else 0, event.load)
  match event.change {
    :restore(minutes_off) => has_been_off_since(history, history.size - minutes_off, event.load)
    :shed(_, none) => had_time
    :shed(_, some(minutes_on)) =>
      not had_time and has_been_on_since(history, history.size - minutes_on, event.load)
  }
}

// What the building drew in each minute.
pub spec fn draws(history: [Minute]) -> [Int] { history.map(minute => minute.draw()) }

// What the building would have drawn in each minute with no limiter.
pub spec fn unlimited_draws(history: [Minute]) -> [Int] {
  history.map(minute => minute.demands.sum())
}

// The average of the fifteen minutes that end with minute `at`, rounded up. Those before the first
// count as nothing.
pub spec fn rolling(powers: [Int], at: Int) -> Int {
  powers.first_items(max(at + 1, 0)).last_items(15).sum().ceil_div(15)
}

// Whether `window` holds the last fifteen of `powers`.
pub spec fn ends_with_window(powers: [Int], window: [Int]) -> Bool {
  window == ([0; 15] + powers)[powers.size..]
}
