// Why a replay's claims still hold once a minute is added to its history.
part of replay

// The limiter's one event for each switch is a shed or a restore, as the history sees it.
proof fn events_match_switches(minute: Minute, before: [Switch], after: [Switch]) {
  require limiter.reports(minute.events, before, after)
  require every i, switch in after { minute.is_off(i) == switch.is_off }
  claim every i, switch in before { minute.reports(i, switch.is_off) }
}

// The limiter reads an event's minutes off its load's switch, and the history bears them out.
proof fn switch_gives_true_minutes(replay: Replay, events: [Event], after: [Switch], event: Event) {
  spec before = replay.limiter

  require limiter.reports(events, before.switches, after), events.has(event)
  require before.says_if_cut_short(event)
  require if event.change is :restore(minutes_off) {
    minutes_off == before.now - before.switches[event.load].since
  }

  claim quotes_true_minutes(replay.history, event, before.loads[event.load])

  // Only a running load is shed, so its switch has the minute of its last restore.
  prove before.switches[event.load].is_off == (event.change is :restore(_))
}

// The history and the limiter agree on what a minute draws.
proof fn draw_is_what_is_served(minute: Minute, switches: [Switch], asked: [Int]) {
  require minute.demands.size == switches.size == asked.size
  require every i, switch in switches {
    minute.is_off(i) == switch.is_off and asked[i] == minute.demand(i) + minute.catch_up(i)
  }

  claim minute.draw() == limiter.served(switches, asked)
}

// Both windows move on with the history.
proof fn windows_follow_history(replay: Replay, latest: Minute) {
  spec longer = replay.history + [latest]
  claim slides(draws(replay.history), replay.limiter.window.draws, latest.draw())
  claim slides(unlimited_draws(replay.history), replay.unlimited.draws, latest.demands.sum())
  claim draws(longer) == draws(replay.history) + [latest.draw()]
  claim unlimited_draws(longer) == unlimited_draws(replay.history) + [latest.demands.sum()]

  // The same reason serves for the window with the limiter and the one without.
  window_slides(draws(replay.history), replay.limiter.window.draws, latest.draw())
  window_slides(unlimited_draws(replay.history), replay.unlimited.draws, latest.demands.sum())
}

proof fn window_slides(powers: [Int], window: [Int], next: Int) {
  require ends_with_window(powers, window)
  claim slides(powers, window, next)
}

// Whether a new minute moves the window on, and leaves the earlier readings as they were.
spec fn slides(powers: [Int], window: [Int], next: Int) -> Bool {
  window.size == 15
    and ends_with_window(powers + [next], window[1..] + [next])
    and rolling(powers + [next], powers.size) == (window[1..] + [next]).sum().ceil_div(15)
    and every at in 0..powers.size { rolling(powers + [next], at) == rolling(powers, at) }
}

// A peak that's replaced only by a higher reading is still the first of the highest.
proof fn peak_follows_history(before: Peak, after: Peak, powers: [Int], next: Int) {
  spec reading = rolling(powers + [next], powers.size)

  require before.is_peak_of(powers), next >= 0
  require every at in 0..powers.size { rolling(powers + [next], at) == rolling(powers, at) }
  require if reading > before.demand {
    after.demand == reading and after.minute == powers.size
  } else {
    after == before
  }

  claim after.is_peak_of(powers + [next])
}

// Without catch-up, the limiter only ever takes away from a minute's draw, and so from a window's.
proof fn only_catch_up_adds_demand(replay: Replay, latest: Minute) {
  spec limited = replay.limiter.window.draws[1..] + [latest.draw()]
  spec unlimited = replay.unlimited.draws[1..] + [latest.demands.sum()]

  require latest.demands.size == replay.backlogs.size
  require every i, backlog in replay.backlogs {
    latest.demand(i) >= 0 and 0 <= latest.catch_up(i) <= backlog.owed
  }

  claim latest.draw() >= 0 and latest.demands.sum() >= 0
  claim if none_catch_up(replay.limiter.loads) {
    latest.draw() <= latest.demands.sum() and limited.sum() <= unlimited.sum()
  } by {
    less_on_each_minute(limited, unlimited)
  }

  draw_is_bounded(latest)
}

// Only catch-up can take a minute's draw above what the profiles ask for.
proof fn draw_is_bounded(minute: Minute) {
  require every i in 0..minute.demands.size { minute.demand(i) >= 0 and minute.catch_up(i) >= 0 }
  claim minute.draw() >= 0
  claim if every i in 0..minute.demands.size { minute.catch_up(i) == 0 } {
    minute.draw() <= minute.demands.sum()
  }
}

// A window that has no more than another in any minute has no more in all.
proof fn less_on_each_minute(less: [Int], more: [Int]) {
  require less.size == more.size, every at, power in less { power <= more[at] }
  claim less.sum() <= more.sum()
}

// The rule's condition on a minute is the one that the limiter's own claim needs.
proof fn critical_demand_fits(minute: Minute, asked: [Int], loads: [Load], limit: Int) {
  require are_within_ratings(asked, loads)
  require every i, load in loads {
    if load.is_critical { asked[i] == minute.demand(i) }
  }

  claim if minute.critical_demand(loads) <= limit { limiter.is_manageable(loads, asked, limit) }
}
