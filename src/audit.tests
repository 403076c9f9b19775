// Checks the spec's rules against nothing but the printed report, for generated buildings.
import server/scenarios { run_command }
import ./loads { Kilowatts, Load }
import ./main
import ./profile { Profiles }

type Small = Int where 0 <= it <= 4
type Percent = Int where 10 <= it <= 80
data Sketch { size: Small, priority: Small, min_off: Small, is_critical: Bool }

const minutes = 360

test "the printed report keeps every rule" (sketches: [Sketch; 5], percent: Percent, seed: u64)
    with scenarios {
  building = List.filled_by(5, i => Load {
    name: "{i}",
    rating: Kilowatts(10 + sketches[i].size * 20),
    priority: sketches[i].priority,
    min_off: sketches[i].min_off * 10,
    is_critical: sketches[i].is_critical,
  })

  limit = building.sum(load => load.rating.units) * percent / 100
  audit(building, limit, seed, printed_report(building, limit, seed))
}

fn printed_report(building: [Load], limit: Int, seed: u64) -> Text {
  var file = "name,rating_kw,priority,min_off_minutes,critical\n", report = ""
  for load in building {
    file.add("{load.name},{load.rating},{load.priority},{load.min_off},{load.is_critical}\n")
  }

  scenarios.run(main.main, autostart: false, () => {
    scenarios.write_file("in", file)
    result = run_command("in --limit {thousandths(limit)} --seed {seed} --hours 6 --every 1")
    expect result.exit_code == 0
    report = result.stdout
  })

  report
}

fn audit(building: [Load], limit: Int, seed: u64, report: Str) {
  profiles = Profiles.new(building, seed)
  var shed_at: List<Int?> = List.filled(5, none)
  var draws = List<Int>(), deferred = List.filled(5, 0), minutes_over = List<Int>()
  var critical_peak = 0, peak = 0
  for line in report.lines() {
    now = draws.size
    if now == minutes { break }
    [_, day, time, kind, subject, ..] = line.words().list() else panic("a timeline line is longer")
    expect minute_of(day, time) == if kind == "demand" { now + 1 } else { now }
    if kind != "demand" {
      audit_switch(building, edit shed_at, number(subject.trim_suffix(":")), kind == "shed", now)
      continue
    }

    var draw = 0, critical = 0
    for i, demand in profiles.demands(now) {
      if shed_at[i] is none { draw += demand } else { deferred[i] += demand }
      if building[i].is_critical { critical += demand }
    }

    draws.push(draw)
    critical_peak = max(critical_peak, critical)
    demand = (draws.last_items(15).sum() + 14) / 15
    peak = max(peak, demand)
    expect subject == thousandths(demand)
    expect line.ends_with("OVER THE LIMIT") == (demand > limit)
    if demand > limit {
      minutes_over.push(now)
      expect critical_peak > limit
      for i, load in building { expect load.is_critical or shed_at[i] is not none }
    }
  }

  expect draws.size == minutes
  expect reported_overruns(report) == minutes_over
  expect words_of(report, "Peak with the")[4] == thousandths(peak)
  for i, energy in deferred {
    expect words_of(report, "{i} ")[5] == thousandths((energy + 30) / 60)
  }
}

fn audit_switch(building: [Load], edit shed_at: List<Int?>, i: Int, is_shed: Bool, now: Int) {
  load = building[i]
  if is_shed {
    expect shed_at[i] is none and not load.is_critical
    for j, other in building {
      expect other.is_critical or other.priority >= load.priority or shed_at[j] is not none
    }

    shed_at[i] = now
  } else {
    expect shed_at[i] is some(then) and now - then >= load.min_off
    shed_at[i] = none
  }
}

// Each minute that's in an interval of the summary.
fn reported_overruns(report: Str) -> List<Int> {
  var covered = List<Int>()
  for line in report.lines() {
    ["day", day, time, "to", "day", end_day, end_time, ..] = line.words().list() else continue
    for minute in minute_of(day, time)..minute_of(end_day, end_time) { covered.push(minute) }
  }

  covered
}

fn words_of(report: Str, start: Str) -> List<Text> {
  lines = report.lines()
  line = lines.first_where(line => line.starts_with(start)) else panic("the summary has that line")
  line.words().map(word => Text(word))
}

fn minute_of(day: Str, time: Str) -> Int {
  (number(day) - 1) * 1440 + number(time[..2]) * 60 + number(time[3..])
}

fn number(digits: Str) -> Int { digits.to_int() else panic("that's a number") }

fn thousandths(count: Int) -> Text { "{count / 1000}.{(count % 1000).zero_pad(3)}" }
