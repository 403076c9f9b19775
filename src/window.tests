fn window_after(draws: [Int]) -> Window {
  var window = Window.new()
  for draw in draws { window.push(draw) }
  window
}

test "a minute counts for exactly fifteen minutes" {
  var window = window_after([1500])
  for _ in 0..15 {
    expect window.average() == 100
    window.push(0)
  }

  expect window.average() == 0
}

test "the average is rounded up" {
  expect window_after([15]).average() == 1
  expect window_after([16]).average() == 2
}

test "a quiet window allows a burst, but keeps the reserve for the minutes after it" {
  expect Window.new().allowance(100, 90) == 240
  expect Window.new().allowance(100, 100) == 100
  expect window_after([240]).allowance(100, 90) == 90
}

test "a full window allows what's about to drop out of it" {
  expect window_after(List.filled(15, 100)).allowance(100, 90) == 100
}

test "an overload leaves a negative allowance" {
  expect window_after([2000]).allowance(100, 100) == -1800
}

test "the allowance is the most that keeps each coming window within the limit" (past: List<u8>) {
  window = window_after(past.map(draw => Int(draw)))
  allowance = window.allowance(150, 120)
  expect highest_ahead(window, allowance, 120) <= 150
  expect highest_ahead(window, allowance + 1, 120) > 150
}

// The highest rolling demand if the next minute draws `first`, and the following ones `later`.
fn highest_ahead(take window: Window, first: Int, later: Int) -> Int {
  window.push(first)
  var highest = window.average()
  for _ in 1..15 {
    window.push(later)
    highest = max(highest, window.average())
  }

  highest
}
