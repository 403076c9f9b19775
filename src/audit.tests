// Checks the spec's rules against nothing but the printed report, for generated buildings, and
// works out each of its figures again from the sheds and restores that it lists.
import server/scenarios { run_command }
import ./loads { Kilowatts, Load }
import ./main
import ./profile { Profiles }

type Small = Int where 0 <= it <= 4
type Percent = Int where 10 <= it <= 80
data Sketch { size: Small, priority: Small, min_off: Small, is_critical: Bool }

const minutes = 360

test "the printed report keeps every rule" (sketches: [Sketch; 5], percent: Percent, seed: u64)
    with scenarios {
  building = List.filled_by(5, i => Load {
    name: "{i}",
    rating: Kilowatts(10 + sketches[i].size * 20),
    priority: sketches[i].priority,
    min_off: sketches[i].min_off * 10,
    is_critical: sketches[i].is_critical,
  })

  limit = building.sum(load => load.rating.units) * percent / 100
  audit(building, limit, seed, printed_report(building, limit, seed))
}

// A generated building needn't go over the limit, come back under it, and go over again.
test "the printed report keeps separate overruns apart" with scenarios {
  building = List.filled_by(5, i => Load {
    name: "{i}",
    rating: if i == 0 { 100 } else { 2 },
    priority: i / 2,
    min_off: i * 3,
    is_critical: i == 0,
  })

  report = printed_report(building, 60_000, 1)
  expect report.count(" min), up to ") >= 2 and report.contains(" restore ")
  audit(building, 60_000, 1, report)
}

fn printed_report(building: [Load], limit: Int, seed: u64) -> Text {
  var file = "name,rating_kw,priority,min_off_minutes,critical\n", report = ""
  for load in building {
    file.add("{load.name},{load.rating},{load.priority},{load.min_off},{load.is_critical}\n")
  }

  scenarios.run(main.main, autostart: false, () => {
    scenarios.write_file("in", file)
    result = run_command("in --limit {thousandths(limit)} --seed {seed} --hours 6 --every 1")
    expect result.exit_code == 0
    report = result.stdout
  })

  report
}

// What the report's timeline has said so far, and what follows from that.
data Audit {
  building: List<Load>,
  limit: Int,
  shed_at: List<Int?> = List.filled(5, none),
  accounts: List<Account> = List.filled(5, Account {}),
  draws: List<Int> = [],
  unlimited_draws: List<Int> = [],
  critical_peak: Int = 0,
}

data Account { sheds: Int = 0, minutes_off: Int = 0, served: Int = 0, deferred: Int = 0 }

fn audit(building: [Load], limit: Int, seed: u64, report: Str) {
  profiles = Profiles.new(building, seed)
  var audit = Audit { building, limit }
  lines = report.lines().map(line => line.words().list().join(" "))
  end = lines.find("") else panic("a blank line ends the timeline")
  for line in lines[..end] {
    demands = profiles.demands(audit.draws.size)
    if line.contains(" demand ") {
      audit.reading(line, demands)
    } else {
      audit.switch(line, demands)
    }
  }

  expect audit.draws.size == minutes
  expect lines[end + 1..] == audit.peaks() + [""] + audit.overruns() + [""] + audit.energy()
}

fn Audit.switch(edit self, line: Str, demands: [Int]) {
  [_, _, _, kind, subject, ..] = line.words().list() else panic("a timeline line is longer")
  i = number(subject.trim_suffix(":"))
  (load, now) = (@building[i], @draws.size)
  if kind == "shed" {
    expect @shed_at[i] is none and not load.is_critical
    for j, other in @building {
      expect other.is_critical or other.priority >= load.priority or @shed_at[j] is not none
    }

    allowed = @allowance()
    reason = if allowed > 0 { "allows {kilowatts(allowed)}" } else { "has no room left" }
    expect @draw(demands) > allowed
    expect line
      == "{clock(now)} shed {i}: drawing {kilowatts(@draw(demands))}, but the window {reason}"
    @shed_at[i] = now
    @accounts[i].sheds += 1
  } else {
    minutes_off = now - (@shed_at[i] else panic("only a load that's off is restored"))
    expect minutes_off >= load.min_off
    @shed_at[i] = none

    allowed = min(@allowance(), @limit)
    expect @draw(demands) <= allowed
    expect line
      == "{clock(now)} restore {i}: off {minutes_off} min (minimum {load.min_off}), "
        + "and {kilowatts(@draw(demands))} fits in {kilowatts(allowed)}"
  }
}

fn Audit.reading(edit self, line: Str, demands: [Int]) {
  var critical = 0
  for i, edit account in @accounts {
    if @building[i].is_critical { critical += demands[i] }
    if @shed_at[i] is none {
      account.served += demands[i]
    } else {
      account.deferred += demands[i]
      account.minutes_off += 1
    }
  }

  @critical_peak = max(@critical_peak, critical)
  @draws.push(@draw(demands))
  @unlimited_draws.push(demands.sum())
  (demand, unlimited) = (average(@draws), average(@unlimited_draws))
  warning = if demand > @limit { " OVER THE LIMIT" } else { "" }
  expect line
    == "{clock(@draws.size)} demand {kilowatts(demand)} "
      + "({kilowatts(unlimited)} without the limiter){warning}"
  if demand > @limit {
    expect @critical_peak > @limit
    for i, load in @building { expect load.is_critical or @shed_at[i] is not none }
  }
}

fn Audit.draw(self, demands: [Int]) -> Int {
  var total = 0
  for i, shed_at in @shed_at {
    if shed_at is none { total += demands[i] }
  }

  total
}

// The most that the coming minute may draw, and still leave the reserve for each of the next 14.
fn Audit.allowance(self) -> Int {
  critical = @building.filter(load => load.is_critical).sum(load => load.rating.units)
  reserve = min(max(@limit * 9 / 10, critical), @limit)
  spare =
    List.filled_by(15, kept => 15 * @limit - @draws.last_items(kept).sum() - (14 - kept) * reserve)
  spare.min() else panic("there are fifteen")
}

fn Audit.peaks(self) -> List<Text> {
  (peak, peak_end) = peak_of(@draws)
  (unlimited, unlimited_end) = peak_of(@unlimited_draws)
  [
    "Limit {kilowatts(@limit)}",
    "Peak without the limiter {kilowatts(unlimited)} at {clock(unlimited_end)}",
    "Peak with the limiter {kilowatts(peak)} at {clock(peak_end)}",
    "Peak avoided {kilowatts(unlimited - peak)}",
  ]
}

fn Audit.overruns(self) -> List<Text> {
  var lines: List<Text> = ["Over the limit, with every sheddable load off:"], start = 0
  for run in readings(@draws).chunks_by(demand => demand > @limit) {
    highest = run.max() else panic("a run isn't empty")
    end = start + run.size
    if highest > @limit {
      lines.push("{clock(start)} to {clock(end)} ({run.size} min), up to {kilowatts(highest)}")
    }

    start = end
  }

  if lines.size > 1 { lines } else { ["The rolling demand never went over the limit."] }
}

fn Audit.energy(self) -> List<Text> {
  var lines: List<Text> = ["Load Priority Sheds Minutes off Served kWh Deferred kWh"]
  var all_served = 0, all_deferred = 0
  for i, account in @accounts {
    priority = if @building[i].is_critical { "critical" } else { "{@building[i].priority}" }
    (served, deferred) = ((account.served + 30) / 60, (account.deferred + 30) / 60)
    lines.push(
      "{i} {priority} {account.sheds} {account.minutes_off} {thousandths(served)} {thousandths(deferred)}"
    )
    all_served += served
    all_deferred += deferred
  }

  lines + ["Total {thousandths(all_served)} {thousandths(all_deferred)}"]
}

// The highest rolling demand, and the time at which it was first read.
fn peak_of(draws: [Int]) -> (Int, Int) {
  all = readings(draws)
  at = all.find_where(demand => demand == all.max()) else panic("the period isn't empty")
  (all[at], at + 1)
}

fn readings(draws: [Int]) -> List<Int> {
  List.filled_by(draws.size, at => average(draws[..at + 1]))
}

fn average(draws: [Int]) -> Int { (draws.last_items(15).sum() + 14) / 15 }

// The audited period ends within the first day.
fn clock(minute: Int) -> Text {
  "day 1 {(minute / 60).zero_pad(2)}:{(minute % 60).zero_pad(2)}"
}

fn kilowatts(watts: Int) -> Text { "{thousandths(watts)} kW" }

fn number(digits: Str) -> Int { digits.to_int() else panic("that's a number") }

fn thousandths(count: Int) -> Text { "{count / 1000}.{(count % 1000).zero_pad(3)}" }
