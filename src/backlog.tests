fn Backlog.idle(edit self, minutes: Int) {
  for _ in 0..minutes { @record(0, 0) }
}

fn Backlog.figures(self) -> (Int, Int, Int) { (@made_up, @expired, @owed) }

test "energy can be made up in the last minute of its wait, and then it expires" {
  wait: Wait = each(1, 30, 10_080)
  var backlog = Backlog.new(wait)
  backlog.record(100, 0)
  backlog.idle(wait - 1)
  expect backlog.figures() == (0, 0, 100)

  backlog.record(0, 40)
  expect backlog.figures() == (40, 60, 0)
}

test "the oldest energy is made up first" {
  var backlog = Backlog.new(3)
  backlog.record(100, 0)
  backlog.record(10, 0)
  backlog.record(0, 70)
  backlog.idle(1)
  expect backlog.figures() == (70, 30, 10)
}

test "energy with no deadline never expires" {
  var backlog = Backlog.new(none)
  for _ in 0..20_000 { backlog.record(1, 0) }
  expect backlog.figures() == (0, 0, 20_000) and backlog.recent.is_empty()
}

test "each spell is settled once, with its own figures" {
  var backlog = Backlog.new(2), settled = List<(Int, Spell)>()
  for now, (debt, made_up) in [(0, 0), (9, 0), (0, 4), (0, 0), (7, 0), (0, 7), (0, 0)] {
    backlog.record(debt, made_up)
    if backlog.settled() is some(spell) { settled.push((now, spell)) }
  }

  expect settled
    == [(3, Spell { minutes: 3, made_up: 4, expired: 5 }), (5, Spell { minutes: 2, made_up: 7 })]
  expect backlog.longest_spell == 3
}

test "a spell that isn't over can be the longest" {
  var backlog = Backlog.new(none)
  backlog.record(1, 0)
  backlog.idle(9)
  expect backlog.settled() is none and backlog.longest_spell == 10
}

// Few values, so that debts are often made up exactly, or in the last minute of their wait.
type Small = Int where 0 <= it <= 4
type Move = owe(Small) | make_up(Small)

test "a backlog agrees with a list of what's left from each minute" (
  short: Small,
  moves: List<Move>,
) {
  wait = Wait.of(short)
  var backlog = Backlog.new(wait), left = List<Int>(), made_up = 0, expired = 0
  for now, move in moves {
    (debt, payment) = match move {
      :owe(energy) => (energy, 0)
      :make_up(energy) => (0, min(energy, left.sum()))
    }

    backlog.record(debt, payment)
    left.push(debt)
    for _ in 0..payment {
      oldest = left.find_where(energy => energy > 0) else panic("something is owed")
      left[oldest] -= 1
      made_up += 1
    }

    if wait is some(minutes) and now >= minutes { expired += replace(edit left[now - minutes], 0) }
    expect backlog.figures() == (made_up, expired, left.sum())
  }
}
