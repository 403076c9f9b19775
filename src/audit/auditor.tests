// Checks the spec's rules against nothing but the printed report, and works out each of its figures
// again from the sheds and restores that it lists. It takes only the profiles from the program.
import ../helpers { run_on }
import ../loads { Load }
import ../profile { Profiles }
import ./buildings { loads_file }

const hours = 6

// Runs the command on a building, audits its report, and returns it. The limit is in watts.
pub fn audited_report(building: [Load], limit: Int, seed: u64) -> Text {
  report = printed_report(building, limit, seed)
  audit(building, limit, seed, report)
  report
}

pub fn printed_report(building: [Load], limit: Int, seed: u64) -> Text {
  options = "--limit {thousandths(limit)} --seed {seed} --hours {hours} --every 1"
  result = run_on(loads_file(building), options)
  expect result.exit_code == 0
  result.stdout
}

// What the report's timeline has said so far, and what follows from that.
data Audit {
  building: List<Load>,
  limit: Int,
  shed_at: List<Int?>,
  restored_at: List<Int?>,
  accounts: List<Account>,
  ledgers: List<Ledger>,
  catch_ups: List<Int>,      // What each load asks for on top, in this minute.
  began_over: Bool = false,  // Whether this minute began with a draw over the allowance.
  draws: List<Int> = [],
  unlimited_draws: List<Int> = [],
  critical_peak: Int = 0,
}

fn Audit.new(building: [Load], limit: Int) -> Audit {
  Audit {
    building,
    limit,
    shed_at: List.filled(building.size, none),
    restored_at: List.filled(building.size, none),
    accounts: List.filled(building.size, Account {}),
    ledgers: List.filled(building.size, Ledger {}),
    catch_ups: List.filled(building.size, 0),
  }
}

data Account {
  sheds: Int = 0,
  runs_cut_short: Int = 0,
  minutes_off: Int = 0,
  served: Int = 0,
  deferred: Int = 0,
}

// What's still owed from each minute so far, and each spell, of which the last may not be over.
data Ledger { left: List<Int> = [], spells: List<Spell> = [] }
data Spell { minutes: Int = 0, made_up: Int = 0, expired: Int = 0 }

fn audit(building: [Load], limit: Int, seed: u64, report: Str) {
  profiles = Profiles.new(building, seed)
  var audit = Audit.new(building, limit)
  lines = report.lines().map(line => line.words().list().join(" "))
  end = lines.find("") else panic("a blank line ends the timeline")
  var at = 0
  while at < end {
    demands = profiles.demands(audit.draws.size)
    audit.begin_minute(demands)
    loop {
      match lines[at].words().list() {
        [_, _, _, "shed", name, ..] => audit.shed(position(name), lines[at], demands)
        [_, _, _, "restore", name, ..] => audit.restore(position(name), lines[at], demands)
        else => break
      }

      at += 1
    }

    audit.check_sparing(demands)
    for line in audit.settle(demands) {
      expect lines[at] == line
      at += 1
    }

    audit.account(demands)
    audit.reading(lines[at])
    at += 1
  }

  expect audit.draws.size == hours * 60
  expect lines[end + 1..]
    == audit.peaks()
      + [""]
      + audit.overruns()
      + [""]
      + audit.energy()
      + audit.backlogs()
      + audit.runs_cut_short()
}

fn Audit.begin_minute(edit self, demands: [Int]) {
  for i, load in @building {
    wanted = min(demands[i] + @ledgers[i].left.sum(), load.rating.units)
    @catch_ups[i] = if @shed_at[i] is none { wanted - demands[i] } else { 0 }
  }

  @began_over = @draw(demands) > @allowance()
}

// Brings each ledger to the end of the minute, and gives the lines for the loads that settle.
fn Audit.settle(edit self, demands: [Int]) -> List<Text> {
  now = @draws.size
  var lines = List<Text>()
  for i, edit ledger in @ledgers {
    (load, is_off, was_owing) = (@building[i], @shed_at[i] is not none, ledger.left.sum() > 0)
    ledger.left.push(if is_off { demands[i] * (load.catch_up_percent else 0) / 100 } else { 0 })
    made_up = if is_off { 0 } else { @catch_ups[i] }
    var rest = made_up, expired = 0
    for edit energy in ledger.left {
      part = min(energy, rest)
      energy -= part
      rest -= part
    }

    if load.catch_up_minutes is some(wait) and now >= wait {
      expired = replace(edit ledger.left[now - wait], 0)
    }

    is_owing = ledger.left.sum() > 0
    if not was_owing and not is_owing { continue }
    if not was_owing { ledger.spells.push(Spell {}) }
    edit spell = ledger.spells.last() else panic("the load is behind")
    spell.minutes += 1
    spell.made_up += made_up
    spell.expired += expired
    if not is_owing {
      lines.push(
        "{clock(now + 1)} settled {i}: behind {spell.minutes} min, "
          + "made up {thousandths(watt_hours(spell.made_up))} kWh, "
          + "expired {thousandths(watt_hours(spell.expired))} kWh"
      )
    }
  }

  lines
}

fn Audit.shed(edit self, i: Int, line: Str, demands: [Int]) {
  (load, now) = (@building[i], @draws.size)
  expect @shed_at[i] is none and not load.is_critical
  for j, other in @building {
    expect other.is_critical or other.priority >= load.priority or @shed_at[j] is not none
  }

  var mark = ""
  if @restored_at[i] is some(start) and @needs_time(i) {
    expect @draw(demands) > @ceiling()
    expect @next_in_line().all(j => @needs_time(j))
    mark = "; cut short: on {now - start} min (minimum {load.min_on else 0})"
    @accounts[i].runs_cut_short += 1
  }

  allowed = @allowance()
  reason = if allowed > 0 { "allows {kilowatts(allowed)}" } else { "has no room left" }
  catch_up = @draw(demands) - @total_of_running(demands)
  note = if catch_up > 0 { " ({kilowatts(catch_up)} is catch-up)" } else { "" }
  expect @draw(demands) > allowed
  expect line
    == "{clock(now)} shed {i}: drawing {kilowatts(@draw(demands))}, but the window {reason}{note}"
      + mark
  @shed_at[i] = now
  @accounts[i].sheds += 1
}

fn Audit.restore(edit self, i: Int, line: Str, demands: [Int]) {
  (load, now) = (@building[i], @draws.size)
  minutes_off = now - (@shed_at[i] else panic("only a load that's off is restored"))
  expect minutes_off >= load.min_off and not @began_over
  @shed_at[i] = none
  @restored_at[i] = now

  allowed = min(@allowance(), @limit)
  expect @draw(demands) <= allowed
  expect line
    == "{clock(now)} restore {i}: off {minutes_off} min (minimum {load.min_off}), "
      + "and {kilowatts(@draw(demands))} fits in {kilowatts(allowed)}"
}

// The draw is only left over the allowance if all that could be shed next are spared.
fn Audit.check_sparing(self, demands: [Int]) {
  if @draw(demands) <= @allowance() { return }
  for i in @next_in_line() { expect @needs_time(i) and @draw(demands) <= @ceiling() }
}

// Adds the minute to each load's account and to the building's draws, which ends it.
fn Audit.account(edit self, demands: [Int]) {
  var critical = 0
  for i, edit account in @accounts {
    if @building[i].is_critical { critical += demands[i] }
    if @shed_at[i] is none {
      account.served += demands[i]
    } else {
      account.deferred += demands[i]
      account.minutes_off += 1
    }
  }

  @critical_peak = max(@critical_peak, critical)
  @draws.push(@draw(demands))
  @unlimited_draws.push(demands.sum())
}

// Checks the line that gives the rolling demand at the end of a minute.
fn Audit.reading(self, line: Str) {
  (demand, unlimited) = (average(@draws), average(@unlimited_draws))
  warning = if demand > @limit { " OVER THE LIMIT" } else { "" }
  expect line
    == "{clock(@draws.size)} demand {kilowatts(demand)} "
      + "({kilowatts(unlimited)} without the limiter){warning}"
  if demand > @limit {
    expect @critical_peak > @limit
    for i, load in @building { expect load.is_critical or @shed_at[i] is not none }
  }
}

// Whether a load was restored less than its minimum on time ago.
fn Audit.needs_time(self, i: Int) -> Bool {
  @restored_at[i] is some(start) and @draws.size < start + (@building[i].min_on else 0)
}

// The running sheddable loads of the lowest priority.
fn Audit.next_in_line(self) -> List<Int> {
  all = List.filled_by(@building.size, i => i)
  running = all.filter(i => not @building[i].is_critical and @shed_at[i] is none)
  running.filter(i => running.all(j => @building[i].priority <= @building[j].priority))
}

fn Audit.draw(self, demands: [Int]) -> Int {
  @total_of_running(demands) + @total_of_running(@catch_ups)
}

fn Audit.total_of_running(self, powers: [Int]) -> Int {
  var total = 0
  for i, shed_at in @shed_at {
    if shed_at is none { total += powers[i] }
  }

  total
}

fn Audit.allowance(self) -> Int { @most_leaving(@limit * 9 / 10) }

fn Audit.ceiling(self) -> Int { @most_leaving(0) }

// The most that the coming minute may draw, and still leave each of the next 14 either `least` or
// the critical loads' ratings, whichever is more, up to the limit.
fn Audit.most_leaving(self, least: Int) -> Int {
  critical = @building.filter(load => load.is_critical).sum(load => load.rating.units)
  reserve = min(max(least, critical), @limit)
  spare =
    List.filled_by(15, kept => 15 * @limit - @draws.last_items(kept).sum() - (14 - kept) * reserve)
  spare.min() else panic("there are fifteen")
}

fn Audit.peaks(self) -> List<Text> {
  (peak, peak_end) = peak_of(@draws)
  (unlimited, unlimited_end) = peak_of(@unlimited_draws)
  expect peak <= unlimited or @ledgers.any(ledger => not ledger.spells.is_empty())
  [
    "Limit {kilowatts(@limit)}",
    "Peak without the limiter {kilowatts(unlimited)} at {clock(unlimited_end)}",
    "Peak with the limiter {kilowatts(peak)} at {clock(peak_end)}",
    "Peak avoided {kilowatts(unlimited - peak)}",
  ]
}

fn Audit.overruns(self) -> List<Text> {
  var lines: List<Text> = ["Over the limit, with every sheddable load off:"], start = 0
  for run in readings(@draws).chunks_by(demand => demand > @limit) {
    highest = run.max() else panic("a run isn't empty")
    end = start + run.size
    if highest > @limit {
      lines.push("{clock(start)} to {clock(end)} ({run.size} min), up to {kilowatts(highest)}")
    }

    start = end
  }

  if lines.size > 1 { lines } else { ["The rolling demand never went over the limit."] }
}

fn Audit.energy(self) -> List<Text> {
  var lines: List<Text> = ["Load Priority Sheds Minutes off Served kWh Deferred kWh"]
  var all_served = 0, all_deferred = 0
  for i, account in @accounts {
    priority = if @building[i].is_critical { "critical" } else { "{@building[i].priority}" }
    (served, deferred) = (watt_hours(account.served), watt_hours(account.deferred))
    lines.push(
      "{i} {priority} {account.sheds} {account.minutes_off} {thousandths(served)} {thousandths(deferred)}"
    )
    all_served += served
    all_deferred += deferred
  }

  lines + ["Total {thousandths(all_served)} {thousandths(all_deferred)}"]
}

fn Audit.backlogs(self) -> List<Text> {
  var lines = List<Text>(), all_made_up = 0, all_expired = 0, all_owed = 0
  for i, ledger in @ledgers {
    if @building[i].is_critical or (@building[i].catch_up_percent else 0) == 0 { continue }
    longest = ledger.spells.map(spell => spell.minutes).max() else 0
    made_up = watt_hours(ledger.spells.sum(spell => spell.made_up))
    expired = watt_hours(ledger.spells.sum(spell => spell.expired))
    owed = watt_hours(ledger.left.sum())
    lines.push("{i} {longest} {thousandths(made_up)} {thousandths(expired)} {thousandths(owed)}")
    all_made_up += made_up
    all_expired += expired
    all_owed += owed
  }

  if lines.is_empty() { return [] }
  ["", "Load Longest behind Made up kWh Expired kWh Still owed kWh"]
    + lines
    + ["Total {thousandths(all_made_up)} {thousandths(all_expired)} {thousandths(all_owed)}"]
}

fn Audit.runs_cut_short(self) -> List<Text> {
  var lines: List<Text> = ["", "Load Runs cut short"]
  for i, account in @accounts {
    if account.runs_cut_short > 0 { lines.push("{i} {account.runs_cut_short}") }
  }

  if lines.size > 2 { lines } else { [] }
}

// The highest rolling demand, and the time at which it was first read.
fn peak_of(draws: [Int]) -> (Int, Int) {
  all = readings(draws)
  at = all.find_where(demand => demand == all.max()) else panic("the period isn't empty")
  (all[at], at + 1)
}

fn readings(draws: [Int]) -> List<Int> {
  List.filled_by(draws.size, at => average(draws[..at + 1]))
}

fn average(draws: [Int]) -> Int { (draws.last_items(15).sum() + 14) / 15 }

// The audited period ends within the first day.
fn clock(minute: Int) -> Text {
  "day 1 {(minute / 60).zero_pad(2)}:{(minute % 60).zero_pad(2)}"
}

fn kilowatts(watts: Int) -> Text { "{thousandths(watts)} kW" }

fn watt_hours(watt_minutes: Int) -> Int { (watt_minutes + 30) / 60 }

// Each audited load is named by its position, which a line of the timeline gives as in "3:".
fn position(name: Str) -> Int { name.trim_suffix(":").to_int() else panic("that's a number") }

fn thousandths(count: Int) -> Text {
  "{if count < 0 { "-" } else { "" }}{count.abs() / 1000}.{(count.abs() % 1000).zero_pad(3)}"
}
