// Puts a replay into words.
import unicode
import ./backlog { Spell }
import ./limiter { Event }
import ./loads { Load, printed_name }
import ./replay { Replay, Tally }

// A load is switched at the start of a minute.
pub fn event_line(event: Event, load: Load, minute: Int) -> Text {
  name = printed_name(load.name)
  (draw, allowed) = (kilowatts(event.draw), kilowatts(event.allowed))
  what = match event.change {
    :shed(catch_up, cut_short_after) => {
      room = if event.allowed <= 0 { "has no room left" } else { "allows {allowed}" }
      note = if catch_up > 0 { " ({kilowatts(catch_up)} is catch-up)" } else { "" }
      mark = if cut_short_after is some(minutes_on) {
        "; cut short: on {minutes_on} min (minimum {load.min_on_or_zero()})"
      } else {
        ""
      }

      "shed     {name}: drawing {draw}, but the window {room}{note}{mark}"
    }
    :restore(minutes_off) => "restore  {name}: off {minutes_off} min (minimum {load.min_off}), "
      + "and {draw} fits in {allowed}"
  }

  "{clock(minute)}  {what}\n"
}

// A load settles at the end of a minute.
pub fn settled_line(spell: Spell, load: Load, minute: Int) -> Text {
  "{clock(minute + 1)}  settled  {printed_name(load.name)}: behind {spell.minutes} min, "
    + "made up {kilowatt_hours(spell.made_up)} kWh, expired {kilowatt_hours(spell.expired)} kWh\n"
}

// The rolling demand is read at the end of a minute, as a meter reads it.
pub fn demand_line(replay: Replay) -> Text {
  demand = replay.limiter.window.average()
  warning = if demand > replay.limiter.limit { "  OVER THE LIMIT" } else { "" }
  "{clock(replay.limiter.now)}  demand   {kilowatts(demand)}"
    + " ({kilowatts(replay.unlimited.average())} without the limiter){warning}\n"
}

pub fn summary(replay: Replay) -> Text {
  "\n{peak_section(replay)}\n{overrun_section(replay)}\n{energy_section(replay)}"
    + catch_up_section(replay)
    + runs_cut_short_section(replay)
}

fn peak_section(replay: Replay) -> Text {
  (peak, unlimited) = (replay.peak, replay.unlimited_peak)
  rows: List<List<Text>> = [
    ["Limit", kilowatts(replay.limiter.limit)],
    ["Peak without the limiter", kilowatts(unlimited.demand), "at {clock(unlimited.minute + 1)}"],
    ["Peak with the limiter", kilowatts(peak.demand), "at {clock(peak.minute + 1)}"],
    ["Peak avoided", kilowatts(unlimited.demand - peak.demand)],
  ]

  unicode.format_table(rows, [:left, :right])
}

fn overrun_section(replay: Replay) -> Text {
  intervals = replay.overruns.intervals
  if intervals.is_empty() { return "The rolling demand never went over the limit.\n" }
  var text = "Over the limit, with every sheddable load off:\n"
  for interval in intervals {
    text.add("  {clock(interval.start)} to {clock(interval.end)}")
    text.add(" ({interval.end - interval.start} min), up to {kilowatts(interval.highest)}\n")
  }

  text
}

fn energy_section(replay: Replay) -> Text {
  var rows: List<List<Text>> = [
    ["Load", "Priority", "Sheds", "Minutes off", "Served kWh", "Deferred kWh"],
  ]

  for i, load in replay.limiter.loads { rows.push(energy_row(load, replay.tallies[i])) }

  // The totals are of the rounded figures, so that each column adds up.
  served = replay.tallies.sum(tally => kilowatt_hours(tally.served))
  deferred = replay.tallies.sum(tally => kilowatt_hours(tally.deferred))
  rows.push(["Total", "", "", "", "{served}", "{deferred}"])
  unicode.format_table(rows, [:left, :right, :right, :right, :right, :right])
}

fn energy_row(load: Load, tally: Tally) -> List<Text> {
  [
    printed_name(load.name),
    if load.is_critical { "critical" } else { "{load.priority}" },
    "{tally.sheds}",
    "{tally.minutes_off}",
    "{kilowatt_hours(tally.served)}",
    "{kilowatt_hours(tally.deferred)}",
  ]
}

// This begins with its own blank line, since it's left out if no load can catch up.
fn catch_up_section(replay: Replay) -> Text {
  var rows: List<List<Text>> = [
    ["Load", "Longest behind", "Made up kWh", "Expired kWh", "Still owed kWh"],
  ]

  var totals: [Thousandths; 3] = [0, 0, 0]
  for i, load in replay.limiter.loads {
    if load.is_critical or load.catch_up_percent_or_zero() == 0 { continue }
    backlog = replay.backlogs[i]
    figures = [backlog.made_up, backlog.expired, backlog.owed].map(kilowatt_hours)
    for column, figure in figures { totals[column] += figure }
    rows.push([printed_name(load.name), "{backlog.longest_spell}"] + figures.map(kwh => "{kwh}"))
  }

  if rows.size == 1 { return "" }
  rows.push(["Total", ""] + totals.map(kwh => "{kwh}"))
  "\n" + unicode.format_table(rows, [:left, :right, :right, :right, :right])
}

// This begins with its own blank line too, since it's left out if no run was cut short.
fn runs_cut_short_section(replay: Replay) -> Text {
  var rows: List<List<Text>> = [["Load", "Runs cut short"]]
  for i, load in replay.limiter.loads {
    runs = replay.tallies[i].runs_cut_short
    if runs > 0 { rows.push([printed_name(load.name), "{runs}"]) }
  }

  if rows.size == 1 { return "" }
  "\n" + unicode.format_table(rows, [:left, :right])
}

// The time at which a minute starts.
fn clock(minute: Int) -> Text {
  "day {minute / 1440 + 1} {(minute / 60 % 24).zero_pad(2)}:{(minute % 60).zero_pad(2)}"
}

type Thousandths = Decimal(3)

fn kilowatts(watts: Int) -> Text { "{Thousandths.units(watts)} kW" }

fn kilowatt_hours(watt_minutes: Int) -> Thousandths {
  Thousandths.units(watt_minutes).div(60, :half_up)
}
