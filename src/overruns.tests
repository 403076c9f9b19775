fn intervals_over_100(demands: [Int]) -> List<Overrun> {
  var overruns = Overruns.new(100)
  for demand in demands { overruns.record(demand) }
  overruns.intervals
}

test "being exactly at the limit isn't an overrun" {
  expect intervals_over_100([99, 100, 100]).is_empty()
}

test "neighboring minutes are one interval, even at either end of the period" {
  expect intervals_over_100([101, 130, 102, 100, 105])
    == [Overrun { start: 0, end: 3, highest: 130 }, Overrun { start: 4, end: 5, highest: 105 }]
}
