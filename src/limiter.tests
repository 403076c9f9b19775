import ./loads { Minutes }

fn sheddable(priority: Int, min_off: Minutes = 0, min_on: Minutes? = none) -> Load {
  Load { name: "load", rating: 1, priority, min_off, is_critical: false, min_on }
}

fn critical(rating: Kilowatts) -> Load {
  Load { name: "critical", rating, priority: 0, min_off: 0, is_critical: true }
}

// Runs some minutes with the same demands, and lists what was switched, as in "3: shed 0".
fn Limiter.run(edit self, minutes: Int, demands: [Int]) -> List<Text> {
  var lines = List<Text>()
  for _ in 0..minutes {
    now = @now
    for event in @step(demands, demands.map(_ => 0)) {
      verb = if event.change is :shed(_, _) { "shed" } else { "restore" }
      lines.push("{now}: {verb} {event.load}")
    }
  }

  lines
}

test "a building that stays at its limit is left alone" {
  var limiter = Limiter.new([sheddable(1), critical(0.05)], 0.1)
  expect limiter.run(60, [50, 50]).is_empty()
  expect limiter.window.average() == 100
}

test "a short burst is ridden out, and a longer one isn't" {
  var limiter = Limiter.new([sheddable(1)], 0.1)

  // Five minutes at 120, and ten at the reserve of 90, average exactly 100.
  expect limiter.run(6, [120]) == ["5: shed 0"]
}

test "loads are shed from the lowest priority up, and only until the rest fit" {
  var limiter = Limiter.new([sheddable(3), sheddable(-1), sheddable(2)], 0.1)
  expect limiter.step([100, 100, 200], [0, 0, 0]) == [
    Event { load: 1, change: :shed(0, none), draw: 400, allowed: 240 },
    Event { load: 2, change: :shed(0, none), draw: 300, allowed: 240 },
  ]
}

test "a shed quotes the catch-up of every load that's still on" {
  var limiter = Limiter.new([sheddable(3), sheddable(-1), sheddable(2)], 0.1)
  expect limiter.step([100, 100, 200], [1, 20, 0]) == [
    Event { load: 1, change: :shed(21, none), draw: 400, allowed: 240 },
    Event { load: 2, change: :shed(1, none), draw: 300, allowed: 240 },
  ]
}

test "a load of lower priority is shed first even if it draws nothing" {
  var limiter = Limiter.new([sheddable(2), sheddable(1)], 0.1)
  expect limiter.run(1, [500, 0]) == ["0: shed 1", "0: shed 0"]
}

test "a critical load stays on, whatever its priority and its draw" {
  var limiter = Limiter.new([critical(1), sheddable(5)], 0.1)
  expect limiter.run(30, [1000, 10]) == ["0: shed 1"]
  expect limiter.window.average() == 1000
}

test "room is kept for a critical load that hasn't started yet" {
  var limiter = Limiter.new([critical(0.1), sheddable(1)], 0.1)
  expect limiter.run(1, [0, 200]) == ["0: shed 1"]
  for _ in 0..15 {
    _ = limiter.step([100, 200], [0, 0])
    expect limiter.window.average() <= 100
  }
}

test "the reserve follows the critical loads' ratings, from 90% of the limit to all of it" {
  (rating, reserve) = each((89, 90), (95, 95), (101, 100))
  expect Limiter.new([critical(Kilowatts.units(rating)), sheddable(1)], 0.1).reserve == reserve
}

test "a load comes back as soon as its minimum off time is up, and no sooner" {
  min_off = each(1, 2, 15, 40)
  var limiter = Limiter.new([sheddable(1, min_off)], 0.1)
  expect limiter.run(1, [500]) == ["0: shed 0"]
  expect limiter.run(60, [10]) == ["{min_off}: restore 0"]
}

test "a load with no minimum off time is off for the minute it's shed in" {
  var limiter = Limiter.new([sheddable(1), sheddable(1)], 0.1)
  expect limiter.run(1, [10, 500]) == ["0: shed 0", "0: shed 1"]
  expect limiter.step([10, 500], [0, 0])
    == [Event { load: 0, change: :restore(1), draw: 10, allowed: 100 }]
}

test "the longest minimum off time doesn't overflow" {
  var limiter = Limiter.new([sheddable(1, Int.max_value())], 0.1)
  expect limiter.run(9, [120]) == ["5: shed 0"]
  expect limiter.run(60, [0]).is_empty()
}

test "a load isn't restored until it fits under the limit" {
  var limiter = Limiter.new([sheddable(1)], 0.1)
  expect limiter.run(1, [500]) == ["0: shed 0"]
  expect limiter.run(30, [101]).is_empty()
  expect limiter.run(1, [100]) == ["31: restore 0"]
}

test "a load waits for a more important one to be restored" {
  var limiter = Limiter.new([sheddable(1), sheddable(2, 20)], 0.1)
  expect limiter.run(1, [10, 500]) == ["0: shed 0", "0: shed 1"]
  expect limiter.run(30, [10, 10]) == ["20: restore 1", "20: restore 0"]
}

test "loads of equal priority take turns to be shed" {
  var limiter = Limiter.new([sheddable(1), sheddable(1)], 0.1)
  expect limiter.run(3, [90, 90]) == ["1: shed 0"]
  expect limiter.run(20, [10, 10]) == ["3: restore 0"]
  expect limiter.run(3, [90, 90]) == ["24: shed 1"]
}

test "the load of equal priority that has been off longest is restored first" {
  var limiter = Limiter.new([sheddable(1), sheddable(1)], 0.1)
  expect limiter.run(1, [500, 0]) == ["0: shed 0"]
  expect limiter.run(1, [0, 0]) == ["1: restore 0"]
  expect limiter.run(1, [10, 500]) == ["2: shed 1"]
  expect limiter.run(1, [500, 500]) == ["3: shed 0"]
  expect limiter.run(1, [60, 60]) == ["4: restore 1"]
}

// A limiter for 100 W that shed every load it could in minute 0, and restored them in minute 1.
// They've drawn nothing, so the window allows 240 W in minute 2.
fn just_restored(take loads: List<Load>) -> Limiter {
  sheddables = loads.count(load => not load.is_critical)
  var limiter = Limiter.new(loads, 0.1)
  overload = limiter.loads.map(load => if load.is_critical { 0 } else { 5000 })
  expect limiter.run(1, overload).size == sheddables
  expect limiter.run(1, overload.map(_ => 0)).size == sheddables
  limiter
}

test "a restored load is spared until it has had its minimum on time, and no longer" {
  (min_on, shed_at) = each((0, 2), (1, 2), (2, 3), (5, 6))
  var limiter = just_restored([sheddable(1, min_on: min_on)])
  expect limiter.run(10, [250]) == ["{shed_at}: shed 0"]
}

test "the minimum on time counts from each restore" {
  var limiter = just_restored([sheddable(1, min_on: 3)])
  expect limiter.run(5, [250]) == ["4: shed 0"]
  expect limiter.run(23, [0]) == ["7: restore 0"]
  expect limiter.run(1, [250]) == ["30: shed 0"]
  expect limiter.run(1, [0]) == ["31: restore 0"]
  expect limiter.run(5, [250]) == ["34: shed 0"]
}

test "a load that has been on since the replay began has had its time" {
  var limiter = Limiter.new([sheddable(1, min_on: 600)], 0.1)
  expect limiter.run(1, [250]) == ["0: shed 0"]
}

test "the others of its priority or lower are shed in a spared load's place" {
  var limiter = just_restored([sheddable(2, min_on: 5), sheddable(2), sheddable(1)])
  expect limiter.run(1, [250, 10, 10]) == ["2: shed 2", "2: shed 1"]
}

test "a more important load isn't shed while a less important one is spared" {
  var limiter = just_restored([sheddable(1, min_on: 3), sheddable(2)])
  expect limiter.run(3, [10, 250]) == ["4: shed 0", "4: shed 1"]
}

test "a minute in which a load is spared has no restores" {
  var limiter = just_restored([sheddable(1, min_on: 9), sheddable(1)])
  expect limiter.run(1, [250, 0]) == ["2: shed 1"]
  expect limiter.run(3, [250, 0]).is_empty()
}

test "a load is shed early rather than take the rolling demand over the limit" {
  min_on = each(60, Int.max_value())
  var limiter = just_restored([sheddable(1, min_on: min_on)])
  expect limiter.run(6, [250]).is_empty()
  expect limiter.window.average() == 100
  expect limiter.step([1], [0]) == [Event { load: 0, change: :shed(0, 7), draw: 1, allowed: -720 }]
}

test "a shed gives the length of its run only if that was short of the minimum" {
  var limiter = just_restored([sheddable(1, min_on: 3)])
  (minutes_on, cut_short_after) = each((1, some(1)), (2, some(2)), (3, none), (4, none))
  expect limiter.run(minutes_on - 1, [0]).is_empty()
  expect limiter.step([5000], [0]).map(event => event.change) == [:shed(0, cut_short_after)]
}

test "sparing a load leaves room for the critical loads' ratings, to the watt" {
  // One minute at 800, and fourteen at the critical load's 50, average exactly 100.
  (demand, lines) = each((800, 0), (801, 1))
  var limiter = just_restored([critical(0.05), sheddable(1, min_on: 60)])
  expect limiter.run(1, [0, demand]).size == lines
  for _ in 0..15 {
    _ = limiter.step([50, demand], [0, 0])
    expect limiter.window.average() <= 100
  }
}

test "no more loads are shed early than the limit needs" {
  var limiter = just_restored([sheddable(1, min_on: 9), sheddable(1, min_on: 9), sheddable(2)])
  expect limiter.run(1, [1000, 600, 10]) == ["2: shed 0"]
}

test "after an early shed, loads that have had their time are shed until the draw fits" {
  var limiter = just_restored([sheddable(1, min_on: 9), sheddable(2), sheddable(3)])
  expect limiter.run(1, [1300, 100, 200]) == ["2: shed 0", "2: shed 1"]
}

// Few values, so that priorities tie and draws land exactly on the limit.
type Small = Int where 0 <= it <= 4
data Sketch { priority: Small, min_off: Small, min_on: Small, is_critical: Bool }
data Spell { levels: [Small; 5], length: Small }

test "the limiter agrees with a plain model" (sketches: [Sketch; 5], spells: List<Spell>) {
  loads = sketches.map(sketch => Load {
    name: "load",
    rating: 0.04,
    priority: sketch.priority,
    min_off: sketch.min_off * 3,
    is_critical: sketch.is_critical,
    min_on: sketch.min_on * sketch.min_on,
  })

  var limiter = Limiter.new(loads, 0.1)
  var model = Model { loads, off_at: List.filled(5, none), on_at: List.filled(5, -1) }
  for spell in spells {
    demands = spell.levels.map(level => level * 10)
    for _ in 0..=spell.length * 2 { expect limiter.run(1, demands) == model.step(demands) }
  }
}

// A limiter for 100 W that keeps its whole history, and tries each draw on each coming window.
data Model { loads: List<Load>, off_at: List<Int?>, on_at: List<Int>, history: List<Int> = [] }

fn Model.step(edit self, demands: [Int]) -> List<Text> {
  now = @history.size
  all: List<Int> = [0, 1, 2, 3, 4]
  var lines = List<Text>()
  is_over = not @fits(@draw(demands))
  has_had_time = all.map(i => @on_at[i] == -1 or now >= @on_at[i] + (@loads[i].min_on else 0))
  for i in all.sorted_by(i => (@loads[i].priority, not has_had_time[i], @on_at[i])) {
    if not @is_running(i) or @fits(@draw(demands)) { continue }
    if not has_had_time[i] and @is_safe(@draw(demands)) { continue }
    if all.any(j => @is_running(j) and @loads[j].priority < @loads[i].priority) { continue }
    @off_at[i] = now
    lines.push("{now}: shed {i}")
  }

  for i in all.sorted_by(i => (-@loads[i].priority, @off_at[i] else 0)) {
    shed_at = @off_at[i] else continue
    draw = @draw(demands) + demands[i]
    if is_over or now < shed_at + @loads[i].min_off or draw > 100 or not @fits(draw) { continue }
    if all.any(j => @off_at[j] is not none and @loads[j].priority > @loads[i].priority) { continue }
    @off_at[i] = none
    @on_at[i] = now
    lines.push("{now}: restore {i}")
  }

  @history.push(@draw(demands))
  lines
}

// Whether a sheddable load is on.
fn Model.is_running(self, i: Int) -> Bool { not @loads[i].is_critical and @off_at[i] is none }

fn Model.draw(self, demands: [Int]) -> Int {
  var total = 0
  for i, off_at in @off_at {
    if off_at is none { total += demands[i] }
  }

  total
}

fn Model.fits(self, draw: Int) -> Bool {
  @leaves_room(draw, if @loads.count(load => load.is_critical) >= 3 { 100 } else { 90 })
}

// Whether the limit holds with this draw, whatever the critical loads go on to draw within it.
fn Model.is_safe(self, draw: Int) -> Bool {
  @leaves_room(draw, min(@loads.count(load => load.is_critical) * 40, 100))
}

fn Model.leaves_room(self, draw: Int, reserve: Int) -> Bool {
  var future = copy @history.last_items(14)
  for minute in 0..15 {
    future.push(if minute == 0 { draw } else { reserve })
    if future.last_items(15).sum() > 1500 { return false }
  }

  true
}
