import ./loads { Kilowatts }

fn load(name: Str, rating: Kilowatts = 100) -> Load {
  Load { name, rating, priority: 1, min_off: 0, is_critical: false }
}

// The first load's demands through a day.
fn first_day(loads: [Load], seed: u64) -> List<Int> {
  profiles = Profiles.new(loads, seed)
  List.filled_by(1440, minute => profiles.demands(minute)[0])
}

test "a profile depends on the seed and the name" {
  day = first_day([load("pump")], 1)
  expect first_day([load("pump")], 1) == day
  expect first_day([load("pump")], 2) != day
  expect first_day([load("fan")], 1) != day
}

test "seeds differ from the very first minute" {
  expect first_day([load("pump")], 1)[0] != first_day([load("pump")], 2)[0]
}

test "another load doesn't change a load's profile" (seed: u64, minute: u16) {
  expect Profiles.new([load("fan"), load("pump")], seed).demands(minute)[1]
    == Profiles.new([load("pump")], seed).demands(minute)[0]
}

test "a load asks for 20% to 100% of its rating" (seed: u64, rating: Kilowatts, minute: u32) {
  demand = Profiles.new([load("pump", rating)], seed).demands(minute)[0]
  expect rating.units / 5 <= demand <= rating.units
}

test "a profile is smooth, but not flat" {
  day = first_day([load("pump")], u64(each(0..20)))
  for minute in 1..day.size { expect (day[minute] - day[minute - 1]).abs() <= 3_000 }
  expect day.any(demand => (demand - day[0]).abs() >= 10_000)
}
