// Puts a replay into words.
import printf
import ./limiter { Event }
import ./loads { Load }
import ./replay { Replay }

// A load is switched at the start of a minute.
pub fn event_line(event: Event, load: Load, minute: Int) -> Text {
  name = printf.replace_control_chars(load.name)
  (draw, allowed) = (kilowatts(event.draw), kilowatts(event.allowed))
  what = match event.change {
    :shed if event.allowed <= 0 =>
      "shed     {name}: drawing {draw}, but the window has no room left"
    :shed => "shed     {name}: drawing {draw}, but the window allows {allowed}"
    :restore(minutes_off) => "restore  {name}: off {minutes_off} min (minimum {load.min_off}), "
      + "and {draw} fits in {allowed}"
  }

  "{clock(minute)}  {what}\n"
}

// The rolling demand is read at the end of a minute, as a meter reads it.
pub fn demand_line(replay: Replay) -> Text {
  demand = replay.limiter.window.average()
  warning = if demand > replay.limiter.limit { "  OVER THE LIMIT" } else { "" }
  "{clock(replay.limiter.now)}  demand   {kilowatts(demand)}"
    + " ({kilowatts(replay.unlimited.average())} without the limiter){warning}\n"
}

// The time at which a minute starts.
fn clock(minute: Int) -> Text {
  "day {minute / 1440 + 1} {(minute / 60 % 24).zero_pad(2)}:{(minute % 60).zero_pad(2)}"
}

type Thousandths = Decimal(3)

fn kilowatts(watts: Int) -> Text { "{Thousandths.units(watts)} kW" }
