import ./loads { Minutes }

fn sheddable(priority: Int, min_off: Minutes = 0) -> Load {
  Load { name: "load", rating: 1, priority, min_off, is_critical: false }
}

fn critical(rating: Kilowatts) -> Load {
  Load { name: "critical", rating, priority: 0, min_off: 0, is_critical: true }
}

// Runs some minutes with the same demands, and lists what was switched, as in "3: shed 0".
fn Limiter.run(edit self, minutes: Int, demands: [Int]) -> List<Text> {
  var lines = List<Text>()
  for _ in 0..minutes {
    now = @now
    for event in @step(demands, demands.map(_ => 0)) {
      verb = if event.change is :shed(_) { "shed" } else { "restore" }
      lines.push("{now}: {verb} {event.load}")
    }
  }

  lines
}

test "a building that stays at its limit is left alone" {
  var limiter = Limiter.new([sheddable(1), critical(0.05)], 0.1)
  expect limiter.run(60, [50, 50]).is_empty()
  expect limiter.window.average() == 100
}

test "a short burst is ridden out, and a longer one isn't" {
  var limiter = Limiter.new([sheddable(1)], 0.1)

  // Five minutes at 120, and ten at the reserve of 90, average exactly 100.
  expect limiter.run(6, [120]) == ["5: shed 0"]
}

test "loads are shed from the lowest priority up, and only until the rest fit" {
  var limiter = Limiter.new([sheddable(3), sheddable(-1), sheddable(2)], 0.1)
  expect limiter.step([100, 100, 200], [0, 0, 0]) == [
    Event { load: 1, change: :shed(0), draw: 400, allowed: 240 },
    Event { load: 2, change: :shed(0), draw: 300, allowed: 240 },
  ]
}

test "a shed quotes the catch-up of every load that's still on" {
  var limiter = Limiter.new([sheddable(3), sheddable(-1), sheddable(2)], 0.1)
  expect limiter.step([100, 100, 200], [1, 20, 0]) == [
    Event { load: 1, change: :shed(21), draw: 400, allowed: 240 },
    Event { load: 2, change: :shed(1), draw: 300, allowed: 240 },
  ]
}

test "a load of lower priority is shed first even if it draws nothing" {
  var limiter = Limiter.new([sheddable(2), sheddable(1)], 0.1)
  expect limiter.run(1, [500, 0]) == ["0: shed 1", "0: shed 0"]
}

test "a critical load stays on, whatever its priority and its draw" {
  var limiter = Limiter.new([critical(1), sheddable(5)], 0.1)
  expect limiter.run(30, [1000, 10]) == ["0: shed 1"]
  expect limiter.window.average() == 1000
}

test "room is kept for a critical load that hasn't started yet" {
  var limiter = Limiter.new([critical(0.1), sheddable(1)], 0.1)
  expect limiter.run(1, [0, 200]) == ["0: shed 1"]
  for _ in 0..15 {
    _ = limiter.step([100, 200], [0, 0])
    expect limiter.window.average() <= 100
  }
}

test "the reserve follows the critical loads' ratings, from 90% of the limit to all of it" {
  (rating, reserve) = each((89, 90), (95, 95), (101, 100))
  expect Limiter.new([critical(Kilowatts.units(rating)), sheddable(1)], 0.1).reserve == reserve
}

test "a load comes back as soon as its minimum off time is up, and no sooner" {
  min_off = each(1, 2, 15, 40)
  var limiter = Limiter.new([sheddable(1, min_off)], 0.1)
  expect limiter.run(1, [500]) == ["0: shed 0"]
  expect limiter.run(60, [10]) == ["{min_off}: restore 0"]
}

test "a load with no minimum off time is off for the minute it's shed in" {
  var limiter = Limiter.new([sheddable(1), sheddable(1)], 0.1)
  expect limiter.run(1, [10, 500]) == ["0: shed 0", "0: shed 1"]
  expect limiter.step([10, 500], [0, 0])
    == [Event { load: 0, change: :restore(1), draw: 10, allowed: 100 }]
}

test "the longest minimum off time doesn't overflow" {
  var limiter = Limiter.new([sheddable(1, Int.max_value())], 0.1)
  expect limiter.run(9, [120]) == ["5: shed 0"]
  expect limiter.run(60, [0]).is_empty()
}

test "a load isn't restored until it fits under the limit" {
  var limiter = Limiter.new([sheddable(1)], 0.1)
  expect limiter.run(1, [500]) == ["0: shed 0"]
  expect limiter.run(30, [101]).is_empty()
  expect limiter.run(1, [100]) == ["31: restore 0"]
}

test "a load waits for a more important one to be restored" {
  var limiter = Limiter.new([sheddable(1), sheddable(2, 20)], 0.1)
  expect limiter.run(1, [10, 500]) == ["0: shed 0", "0: shed 1"]
  expect limiter.run(30, [10, 10]) == ["20: restore 1", "20: restore 0"]
}

test "loads of equal priority take turns to be shed" {
  var limiter = Limiter.new([sheddable(1), sheddable(1)], 0.1)
  expect limiter.run(3, [90, 90]) == ["1: shed 0"]
  expect limiter.run(20, [10, 10]) == ["3: restore 0"]
  expect limiter.run(3, [90, 90]) == ["24: shed 1"]
}

test "the load of equal priority that has been off longest is restored first" {
  var limiter = Limiter.new([sheddable(1), sheddable(1)], 0.1)
  expect limiter.run(1, [500, 0]) == ["0: shed 0"]
  expect limiter.run(1, [0, 0]) == ["1: restore 0"]
  expect limiter.run(1, [10, 500]) == ["2: shed 1"]
  expect limiter.run(1, [500, 500]) == ["3: shed 0"]
  expect limiter.run(1, [60, 60]) == ["4: restore 1"]
}

// Few values, so that priorities tie and draws land exactly on the limit.
type Small = Int where 0 <= it <= 4
data Sketch { priority: Small, min_off: Small, is_critical: Bool }
data Spell { levels: [Small; 5], length: Small }

test "the limiter agrees with a plain model" (sketches: [Sketch; 5], spells: List<Spell>) {
  loads = sketches.map(sketch => Load {
    name: "load",
    rating: 0.04,
    priority: sketch.priority,
    min_off: sketch.min_off * 3,
    is_critical: sketch.is_critical,
  })

  var limiter = Limiter.new(loads, 0.1)
  var model = Model { loads, off_at: List.filled(5, none), on_at: List.filled(5, -1) }
  for spell in spells {
    demands = spell.levels.map(level => level * 10)
    for _ in 0..=spell.length * 2 { expect limiter.run(1, demands) == model.step(demands) }
  }
}

// A limiter for 100 W that keeps its whole history, and tries each draw on each coming window.
data Model { loads: List<Load>, off_at: List<Int?>, on_at: List<Int>, history: List<Int> = [] }

fn Model.step(edit self, demands: [Int]) -> List<Text> {
  now = @history.size
  all: List<Int> = [0, 1, 2, 3, 4]
  var lines = List<Text>()
  for i in all.sorted_by(i => (@loads[i].priority, @on_at[i])) {
    if @loads[i].is_critical or @off_at[i] is not none or @fits(@draw(demands)) { continue }
    @off_at[i] = now
    lines.push("{now}: shed {i}")
  }

  has_shed = not lines.is_empty()
  for i in all.sorted_by(i => (-@loads[i].priority, @off_at[i] else 0)) {
    shed_at = @off_at[i] else continue
    draw = @draw(demands) + demands[i]
    if has_shed or now < shed_at + @loads[i].min_off or draw > 100 or not @fits(draw) { continue }
    if all.any(j => @off_at[j] is not none and @loads[j].priority > @loads[i].priority) { continue }
    @off_at[i] = none
    @on_at[i] = now
    lines.push("{now}: restore {i}")
  }

  @history.push(@draw(demands))
  lines
}

fn Model.draw(self, demands: [Int]) -> Int {
  var total = 0
  for i, off_at in @off_at {
    if off_at is none { total += demands[i] }
  }

  total
}

fn Model.fits(self, draw: Int) -> Bool {
  reserve = if @loads.count(load => load.is_critical) >= 3 { 100 } else { 90 }
  var future = copy @history.last_items(14)
  for minute in 0..15 {
    future.push(if minute == 0 { draw } else { reserve })
    if future.last_items(15).sum() > 1500 { return false }
  }

  true
}
