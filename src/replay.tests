import ./overruns { Overrun }

// A critical load and a sheddable one, with a limit of 100 W.
fn building() -> Replay {
  Replay.new(
    [
      Load { name: "lifts", rating: 0.3, priority: 9, min_off: 0, is_critical: true },
      Load { name: "charger", rating: 0.3, priority: 1, min_off: 5, is_critical: false },
    ],
    0.1,
  )
}

fn Replay.run(edit self, minutes: Int, demands: [Int]) {
  for _ in 0..minutes { _ = @step(demands) }
}

test "what a load asks for while it's off is deferred" {
  var replay = building()
  for _ in 0..2 {
    replay.run(2, [50, 200])
    replay.run(8, [50, 10])  // The charger is off for three more of these minutes.
  }

  expect replay.tallies
    == [Tally { served: 1000 }, Tally { served: 100, deferred: 860, minutes_off: 10, sheds: 2 }]
}

test "the peaks with and without the limiter are those of the rolling demand" {
  var replay = building()
  replay.run(20, [50, 40])
  replay.run(20, [50, 200])
  expect replay.peak == Peak { demand: 90, minute: 14 }
  expect replay.unlimited_peak == Peak { demand: 250, minute: 34 }
}

test "an overrun lasts until the overload has left the window" {
  var replay = building()
  replay.run(10, [300, 10])
  replay.run(30, [0, 10])
  expect replay.overruns.intervals == [Overrun { start: 5, end: 19, highest: 200 }]
}

test "the limiter never raises the peak" (minutes: List<(u8, u8)>) {
  var replay = building()
  for (lifts, charger) in minutes { replay.run(3, [Int(lifts), Int(charger)]) }
  expect replay.peak.demand <= replay.unlimited_peak.demand
}
