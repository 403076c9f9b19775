// The rolling fifteen-minute window. All power is in watts.

pub const span = 15

// What the building drew in each of the last fifteen minutes, oldest first.
pub type Window { pub readonly draws: List<Int> }
  claim @draws.size == span

// The minutes before the replay count as drawing nothing.
pub fn Window.new() -> Window {
  claim every draw in result.draws { draw == 0 }

  Window { draws: List.filled(span, 0) }
}

pub fn Window.push(edit self, draw: Int) {
  claim @draws == (old @draws)[1..] + [draw]

  _ = @draws.remove(0)
  @draws.push(draw)
}

// The rolling demand. It's rounded up, so that rounding never hides that it's over a limit.
pub fn Window.average(self) -> Int {
  claim (result - 1) * 15 < @draws.sum() <= result * 15

  @draws.sum().ceil_div(span)
}

// The most that the coming minute can draw, if the rolling demand is to stay within `limit`, and
// each minute after it is still to have room for `reserve`. After an overload it can be negative.
pub fn Window.allowance(self, limit: Int, reserve: Int) -> Int {
  claim if @has_room(limit, reserve) { result >= reserve }

  // One watt more would take some coming window over the limit. This doesn't go through
  // `headroom`, so that a slip there can't make the limiter too strict unnoticed.
  claim any ahead in 0..span {
    @draws[ahead + 1..].sum() + (result + 1) + ahead * reserve > 15 * limit
  }

  // With just this much, none goes over.
  claim every ahead in 0..span {
    @draws[ahead + 1..].sum() + result + ahead * reserve <= 15 * limit
  }

  var least = @headroom(0, limit, reserve)
  for ahead in 1..span { least = min(least, @headroom(ahead, limit, reserve)) }

  least
}

// What's left for the coming minute in the window that ends `ahead` minutes after it.
fn Window.headroom(self, ahead: Int, limit: Int, reserve: Int) -> Int {
  require 0 <= ahead < span

  span * limit - @draws[ahead + 1..].sum() - ahead * reserve
}

// Whether the rolling demand is within `limit`, and would stay so if each minute drew `reserve`.
pub spec fn Window.has_room(self, limit: Int, reserve: Int) -> Bool {
  every ahead in 0..=span { @draws[ahead..].sum() + ahead * reserve <= span * limit }
}

// A draw that's within the allowance leaves room.
pub proof fn keeps_room(before: Window, after: Window, draw: Int, limit: Int, reserve: Int) {
  require after.draws == before.draws[1..] + [draw], reserve <= limit
  require every ahead in 0..span {
    draw <= span * limit - before.draws[ahead + 1..].sum() - ahead * reserve
  }

  claim after.has_room(limit, reserve) and after.draws.sum() <= span * limit
}
