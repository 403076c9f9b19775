// The lemmas that the limiter's proofs use.
part of limiter

// This is why the limit goes on holding: each minute's draw leaves room for the next.
proof fn draw_keeps_reserves(before: Limiter, after: Limiter, demands: [Int], allowance: Int) {
  spec draw = served(after.switches, demands)

  require after.loads == before.loads, after.limit == before.limit
  require after.window.draws == before.window.draws[1..] + [draw]
  require every ahead in 0..15 {
    before.window.draws[ahead + 1..].sum() + allowance + ahead * before.reserve <= 15 * before.limit
  }

  claim if after.is_all_shed() and is_manageable(after.loads, demands, after.limit) {
    draw <= after.critical_reserve
  } by {
    critical_loads_fit(after, demands)
  }

  claim if draw <= allowance { after.has_whole_reserve() } by {
    window.keeps_room(before.window, after.window, draw, after.limit, after.reserve)
  }

  claim if draw <= allowance or before.is_safe(draw) {
    after.has_critical_reserve() and after.window.draws.sum() <= 15 * after.limit
  } by {
    window.keeps_room(before.window, after.window, draw, after.limit, after.critical_reserve)
  }
}

// With every sheddable load off, what's left fits in the critical loads' part of the reserve.
proof fn critical_loads_fit(limiter: Limiter, demands: [Int]) {
  require limiter.is_all_shed(), is_manageable(limiter.loads, demands, limiter.limit)
  claim served(limiter.switches, demands) <= limiter.critical_reserve
}

// Switching a load changes the draw by just what that load asks for.
proof fn one_switch_changes_the_draw(before: [Switch], after: [Switch], demands: [Int], load: Int) {
  require before.size == after.size == demands.size, 0 <= load < demands.size
  require after == before.with_item_at(load, after[load]), after[load].is_off != before[load].is_off
  claim served(after, demands)
    == served(before, demands) + if after[load].is_off { -demands[load] } else { demands[load] }
}
