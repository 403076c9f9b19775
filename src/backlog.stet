// Keeps account of the energy that one load owes. All energy is in watt-minutes.
import ./loads { Wait }

// A run of minutes in which a load was behind.
pub data Spell { minutes: Int = 0, made_up: Int = 0, expired: Int = 0 }

// The oldest energy is the first to be made up and the first to expire, so what's owed is always
// the newest. It's therefore enough to keep its total, and to let expire whatever is more than the
// debts of the last `wait` minutes. Energy that can wait forever needs no record of its age.
pub type Backlog {
  pub readonly wait: Wait?,
  pub readonly owed: Int = 0,
  pub readonly made_up: Int = 0,
  pub readonly expired: Int = 0,
  pub readonly longest_spell: Int = 0,  // In minutes, including a spell that isn't over.
  spell: Spell = Spell {},  // The one that the latest minute was part of, or else an empty one.
  recent: Deque<Int> = Deque(),  // The latest minutes' debts, while the load owes anything.
  recent_total: Int = 0,
  pub readonly debts: ProofOnly<List<Int>> = proof_only([]),  // What it came to owe in each minute.
}
  // All that the load has come to owe is made up, expired or still owed, exactly once.
  claim @made_up + @expired + @owed == @debts.sum()
  claim @made_up >= 0 and @expired >= 0 and @owed >= 0
  claim every debt in @debts { debt >= 0 }

  // Nothing is still owed once it has waited too long, so nothing can be made up late.
  claim @owed <= unexpired(@debts, @wait)

  // The memory doesn't grow with the period.
  claim @recent.items().size <= if @owed > 0 { @wait else 0 } else { 0 }

  // The debts that are kept are the latest, and cover all that's owed.
  claim @recent.items() == @debts.last_items(@recent.items().size)
  claim @recent_total == @recent.items().sum() and (@wait is none or @owed <= @recent_total)

pub fn Backlog.new(wait: Wait?) -> Backlog {
  claim result.wait == wait and result.debts.size == 0
  claim result.owed == 0 and result.made_up == 0 and result.expired == 0

  Backlog { wait }
}

// Records a minute in which the load came to owe `debt`, and made up `made_up`.
pub fn Backlog.record(edit self, debt: Int, made_up: Int) {
  proved require debt >= 0 and 0 <= made_up <= @owed
  claim @follows(old self, debt, made_up)

  // A minute is part of a spell if it finds the load owing, or leaves it so.
  if @owed == 0 { @spell = Spell {} }
  is_behind = @owed > 0 or debt > 0

  @debts = proof_only(@debts + [debt])
  @owed += debt - made_up
  @made_up += made_up
  if not is_behind { return }

  @spell.minutes += 1
  @spell.made_up += made_up
  @longest_spell = max(@longest_spell, @spell.minutes)

  wait = @wait else return
  @recent.push_back(debt)
  @recent_total += debt
  if @recent.size > wait {
    @recent_total -= @recent.pop_front() else panic("it isn't empty")
  }

  expired = max(@owed - @recent_total, 0)
  @owed -= expired
  @expired += expired
  @spell.expired += expired
  if @owed == 0 {
    @recent.clear()
    @recent_total = 0
  }
}

// The spell that the latest minute ended, if it ended one.
pub fn Backlog.settled(self) -> Spell? {
  if @owed == 0 and @spell.minutes > 0 { @spell } else { none }
}

// Whether this is `before` a minute later. Nothing expires until it has to.
pub spec fn Backlog.follows(self, before: Backlog, debt: Int, made_up: Int) -> Bool {
  @wait == before.wait
    and @debts == before.debts + [debt]
    and @made_up == before.made_up + made_up
    and @owed == min(before.owed + debt - made_up, unexpired(@debts, @wait))
}

// What a load came to owe in the minutes whose energy can still be made up in the coming one.
pub spec fn unexpired(debts: [Int], wait: Wait?) -> Int {
  if wait is some(minutes) { debts.last_items(minutes).sum() } else { debts.sum() }
}
