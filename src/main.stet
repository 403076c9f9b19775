// demand-limiter LOADS --limit KW
//
// Reads the loads, replays a period through the limiter, and prints the report as it goes.
import cli
import io
import system
import ./loads { Kilowatts, Load }
import ./profile { Profiles }
import ./replay { Replay }
import ./report

// The bound of about 114 years is only there to keep sums of energy from overflowing.
type Hours = Int where 1 <= it <= 1_000_000
type Spacing = Int where it >= 1, "must be at least 1"

// Replays a building's loads through a demand limiter, and prints what it would have done.
data Options {
  // CSV with the columns name, rating_kw, priority, min_off_minutes and critical, and optionally
  // catch_up_percent, catch_up_minutes and min_on_minutes (how long a restored load is spared
  // from shedding, as far as the limit allows)
  file: cli.File,
  limit: Kilowatts,       // the limit on the rolling 15-minute demand
  seed: u64 = 1,          // chooses the load profiles
  hours: Hours = 24,      // the length of the period
  spacing: Spacing = 15,  // how often to print the rolling demand
}

Options is cli.Cli {
  file as "LOADS", limit as "--limit KW", spacing as "--every MINUTES"
}

fn print_replay(loads: [Load], options: Options, print: fn([u8]) fails io.Error) {
  // Each minute is replayed with that minute's demands, from the profiles that the seed gives.
  claim before Profiles.new(given, seed) { given == loads and seed == options.seed }
  claim before Replay.step(replay, demands) {
    last Profiles.demands(_, minute) returned made
      and made == demands
      and minute == replay.history.size
  }

  // The summary is of these loads and this limit, through the whole period.
  claim if succeeds { report.summary called }
  claim before report.summary(replay) {
    replay.limiter.loads == loads
      and replay.limiter.limit == options.limit.units
      and replay.history.size == options.hours * 60
  }

  profiles = Profiles.new(loads, options.seed)
  var replay = Replay.new(loads, options.limit)
  minutes = options.hours * 60
  for minute in 0..minutes {
    invariant replay.history.size == minute

    for event in replay.step(profiles.demands(minute)) {
      print(report.event_line(event, loads[event.load], minute))
    }

    for i, backlog in replay.backlogs {
      if backlog.settled() is some(spell) { print(report.settled_line(spell, loads[i], minute)) }
    }

    elapsed = minute + 1
    if elapsed % options.spacing == 0 or elapsed == minutes { print(report.demand_line(replay)) }
  }

  print(report.summary(replay))
}

// Prints the message on standard error, with any control characters escaped, and returns the code.
fn report_error(exit_code: u8, message: Str) -> u8 {
  io.report(exit_code, "demand-limiter: {system.unquoted_line(message)}")
}

fn main() -> u8 {
  options = cli.read<Options>("demand-limiter") catch e { return cli.report(e) }
  text = io.read_text(options.file.path()) catch e { return report_error(2, e.unquoted()) }
  building = loads.parse(text) catch e { return report_error(2, "{options.file.text()}: {e}") }
  io.with_stdout(print => print_replay(building, options, print)) catch e {
    return report_error(3, "the output is incomplete: {e}")
  }

  0
}
