fn pump(name: Str = "Pump") -> Load {
  Load { name, rating: 50, priority: 1, min_off: 10, is_critical: false }
}

expect clock(0) == "day 1 00:00"
expect clock(1439) == "day 1 23:59"
expect clock(1440 + 65) == "day 2 01:05"

test "each event gives its reason" {
  expect event_line(Event { load: 0, change: :shed, draw: 120_500, allowed: 90_000 }, pump(), 61)
    == "day 1 01:01  shed     Pump: drawing 120.500 kW, but the window allows 90.000 kW\n"
  expect event_line(Event { load: 0, change: :shed, draw: 120_500, allowed: -7 }, pump(), 61)
    == "day 1 01:01  shed     Pump: drawing 120.500 kW, but the window has no room left\n"
  expect event_line(Event { load: 0, change: :restore(12), draw: 5, allowed: 90_000 }, pump(), 61)
    == "day 1 01:01  restore  Pump: off 12 min (minimum 10), and 0.005 kW fits in 90.000 kW\n"
}

test "a name can't start a line of its own" {
  event = Event { load: 0, change: :shed, draw: 2, allowed: 1 }
  expect event_line(event, pump("Pump\nday 1\u{1b}[2J"), 0)
    .contains("Pump\u{fffd}day 1\u{fffd}[2J:")
}
