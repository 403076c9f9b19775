import ./loads { Percent, Wait }
import ./overruns { Overrun }

// A critical load and a sheddable one, with a limit of 100 W.
fn building(percent: Percent? = none, wait: Wait? = none) -> Replay {
  Replay.new(
    [
      Load { name: "lifts", rating: 0.3, priority: 9, min_off: 0, is_critical: true },
      Load {
        name: "charger",
        rating: 0.3,
        priority: 1,
        min_off: 5,
        is_critical: false,
        catch_up_percent: percent,
        catch_up_minutes: wait,
      },
    ],
    0.1,
  )
}

fn Replay.run(edit self, minutes: Int, demands: [Int]) {
  for _ in 0..minutes { _ = @step(demands) }
}

test "what a load asks for while it's off is deferred" {
  var replay = building()
  for _ in 0..2 {
    replay.run(2, [50, 200])
    replay.run(8, [50, 10])  // The charger is off for three more of these minutes.
  }

  expect replay.tallies
    == [Tally { served: 1000 }, Tally { served: 100, deferred: 860, minutes_off: 10, sheds: 2 }]
}

test "the peaks with and without the limiter are those of the rolling demand" {
  var replay = building()
  replay.run(20, [50, 40])
  replay.run(20, [50, 200])
  expect replay.peak == Peak { demand: 90, minute: 14 }
  expect replay.unlimited_peak == Peak { demand: 250, minute: 34 }
}

test "an overrun lasts until the overload has left the window" {
  var replay = building()
  replay.run(10, [300, 10])
  replay.run(30, [0, 10])
  expect replay.overruns.intervals == [Overrun { start: 5, end: 19, highest: 200 }]
}

test "without catch-up, the limiter never raises the peak" (minutes: List<(u8, u8)>) {
  var replay = building()
  for (lifts, charger) in minutes { replay.run(3, [Int(lifts), Int(charger)]) }
  expect replay.peak.demand <= replay.unlimited_peak.demand
}

test "a load owes its percent of each minute that it defers, rounded down" {
  var replay = building(percent: 50)
  replay.run(3, [0, 201])
  expect replay.tallies[1].deferred == 603 and replay.backlogs[1].owed == 300
}

test "a load catches up from the minute after its restore, and it counts only in the draw" {
  var replay = building(percent: 10)
  replay.run(1, [0, 200])
  replay.run(7, [0, 10])
  expect replay.limiter.window.draws.last_items(4) == [0, 10, 34, 10]
  expect replay.unlimited.draws.last_items(4) == [10, 10, 10, 10]
  expect replay.tallies[1] == Tally { served: 30, deferred: 240, minutes_off: 5, sheds: 1 }
  expect replay.backlogs[1].made_up == 24 and replay.backlogs[1].owed == 0
}

test "catch-up stops at the rating, and can get a load shed a minute after its restore" {
  var replay = building(percent: 100)
  replay.run(5, [0, 200])
  expect replay.step([0, 10]) == [Event { load: 1, change: :restore(5), draw: 10, allowed: 100 }]
  expect replay.step([0, 10])
    == [Event { load: 1, change: :shed(290, none), draw: 300, allowed: 100 }]

  // It defers only its profile's demand, and none of the catch-up is made up.
  expect replay.backlogs[1].made_up == 0 and replay.backlogs[1].owed == 1010
}

test "energy expires while its load is still off" {
  var replay = building(percent: 100, wait: 2)
  replay.run(5, [0, 200])
  expect replay.backlogs[1].expired == 600 and replay.backlogs[1].owed == 400
}
