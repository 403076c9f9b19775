fn pump(name: Str = "Pump") -> Load {
  Load { name, rating: 50, priority: 1, min_off: 10, is_critical: false }
}

expect clock(0) == "day 1 00:00"
expect clock(1439) == "day 1 23:59"
expect clock(1440 + 65) == "day 2 01:05"

test "each event gives its reason" {
  expect event_line(
    Event { load: 0, change: :shed(0, none), draw: 120_500, allowed: 90_000 },
    pump(),
    61,
  ) == "day 1 01:01  shed     Pump: drawing 120.500 kW, but the window allows 90.000 kW\n"
  expect event_line(
    Event { load: 0, change: :shed(0, none), draw: 120_500, allowed: -7 },
    pump(),
    61,
  ) == "day 1 01:01  shed     Pump: drawing 120.500 kW, but the window has no room left\n"
  expect event_line(Event { load: 0, change: :restore(12), draw: 5, allowed: 90_000 }, pump(), 61)
    == "day 1 01:01  restore  Pump: off 12 min (minimum 10), and 0.005 kW fits in 90.000 kW\n"
}

test "a shed ends with the catch-up in its draw" {
  (allowed, room) = each((90_000, "allows 90.000 kW"), (0, "has no room left"))
  expect event_line(Event { load: 0, change: :shed(1, none), draw: 120_500, allowed }, pump(), 61)
    == "day 1 01:01  shed     Pump: drawing 120.500 kW, but the window {room} (0.001 kW is catch-up)\n"
}

test "a spell's figures are rounded one by one, and timed at the end of its last minute" {
  expect settled_line(Spell { minutes: 133, made_up: 30, expired: 90 }, pump("A\nB"), 132)
    == "day 1 02:13  settled  A\u{fffd}B: behind 133 min, made up 0.001 kWh, expired 0.002 kWh\n"
}

test "a name can't start a line of its own" {
  event = Event { load: 0, change: :shed(0, none), draw: 2, allowed: 1 }
  expect event_line(event, pump("Pump\nday 1\u{1b}[2J"), 0)
    .contains("Pump\u{fffd}day 1\u{fffd}[2J:")
}

test "a name's invisible direction marks aren't printed as damage" {
  event = Event { load: 0, change: :shed(0, none), draw: 2, allowed: 1 }
  expect event_line(event, pump("משאבה\u{200f} 1"), 0).contains(" משאבה 1:")
}

test "the summary gives the peaks, the overruns and each load's energy" {
  lifts = Load { name: "Lifts", rating: 300, priority: 9, min_off: 0, is_critical: true }
  var replay = Replay.new([lifts, pump()], 100)
  for minute in 0..40 {
    _ = replay.step([if minute < 10 { 300_000 } else { 0 }, 30_000])
  }

  // The pump is off until minute 19, when only five minutes of the overload are left in the window,
  // and then for one more, since those five fill it.
  expect summary(replay) == """

    Limit                     100.000 kW
    Peak without the limiter  230.000 kW  at day 1 00:15
    Peak with the limiter     200.000 kW  at day 1 00:10
    Peak avoided               30.000 kW

    Over the limit, with every sheddable load off:
      day 1 00:05 to day 1 00:19 (14 min), up to 200.000 kW

    Load   Priority  Sheds  Minutes off  Served kWh  Deferred kWh
    Lifts  critical      0            0      50.000         0.000
    Pump          1      1           20      10.000        10.000
    Total                                    60.000        10.000

    """
}

test "the summary says so if the limit held" {
  var replay = Replay.new([pump()], 100)
  _ = replay.step([30_000])
  expect summary(replay).contains("\nThe rolling demand never went over the limit.\n")
}

expect kilowatt_hours(29) == 0 and kilowatt_hours(30) == 0.001
