# Priority demand limiter replay

Shows how a demand limiter would have behaved, before it's allowed to switch real equipment. It makes
up a minute-by-minute profile for each of a building's loads from a seed, and replays the period,
shedding loads by priority to hold the rolling fifteen-minute demand under a limit.

## Running it

List the loads in a CSV file with these columns, as [examples/office.csv](examples/office.csv) does.

| Column | Meaning |
|-|-|
| `name` | Each load needs its own. |
| `rating_kw` | The most that it draws, with up to three decimal places. |
| `priority` | A whole number. **The lowest is shed first.** |
| `min_off_minutes` | How long it has to stay off once it's shed. |
| `critical` | `yes` if it may never be shed, or else `no`. |

    stet build -o tmp/demand-limiter
    tmp/demand-limiter examples/office.csv --limit 400 --hours 1

That prints every shed and restore with its reason, the rolling demand, and a summary:

    day 1 00:15  demand   395.063 kW (395.063 kW without the limiter)
    day 1 00:30  demand   398.849 kW (398.849 kW without the limiter)
    day 1 00:32  shed     Car chargers east: drawing 402.737 kW, but the window allows 397.945 kW
    day 1 00:45  demand   377.300 kW (403.177 kW without the limiter)
    day 1 00:53  restore  Car chargers east: off 21 min (minimum 15), and 399.879 kW fits in 400.000 kW
    day 1 01:00  demand   384.465 kW (400.495 kW without the limiter)

    Limit                     400.000 kW
    Peak without the limiter  403.306 kW  at day 1 00:48
    Peak with the limiter     399.845 kW  at day 1 00:32
    Peak avoided                3.461 kW

    The rolling demand never went over the limit.

    Load                Priority  Sheds  Minutes off  Served kWh  Deferred kWh
    Server room         critical      0            0      61.654         0.000
    Lifts and lighting  critical      0            0      66.935         0.000
    Chiller                    4      0            0     143.710         0.000
    Air handlers               3      0            0      48.378         0.000
    Water pump                 2      0            0      17.976         0.000
    Car chargers east          1      1           21      18.746        10.477
    Car chargers west          1      0            0      31.521         0.000
    Total                                                388.920        10.477

The draw in a shed or a restore is the whole building's, with that load on.

`--limit` is in kW. `--hours` sets the period (24 by default), `--seed` chooses the profiles (1), and
`--every` sets the minutes between demand readings (15). The peaks and the intervals over the limit
always come from every minute. The exit code is 0 for a finished replay, even if it went over the
limit, 2 for a bad option or file, and 3 if the report couldn't be written in full (or 141 if it
was piped to a program that stopped reading).

## How the limiter decides

Each minute, it works out how much the window allows: the most that the building can draw now and
still have a reserve for each of the next fourteen minutes. The reserve is 90% of the limit, or the
critical loads' ratings if they come to more, up to the whole limit. So a short burst can be ridden
out, but can't use up the room that the important loads will need. If the critical loads' ratings
come to the whole limit, there's no room for a burst at all.

If the running loads ask for more than that, it sheds them from the lowest priority up until the
rest fit. Otherwise it restores loads from the highest priority down, once each has had its minimum
off time and fits under both the allowance and the limit.

Deferred energy is what a load would have drawn while it was off. It isn't made up later.

## What's proved, and what's tested

**Proved of a whole replay,** for any loads, limit and length, and any demands within the loads'
ratings. These are the claims below `Replay`, in [src/replay.stet](src/replay.stet), and `Overruns`.
- A load that's shed stays off for at least its minimum off time, or until the period ends.
- While a load is off, so is every sheddable load of lower priority. Within a minute, sheds are
  listed from the lowest priority up and restores from the highest down, and the two never mix.
- A critical load is never shed.
- The rolling demand is the average of what the running loads drew in the last fifteen minutes. It's
  over the limit only while every sheddable load is off.
- The recorded intervals cover exactly the minutes that were over. They're in order, never touch or
  overlap, and each has the highest rolling demand of its minutes.
- As long as the critical loads alone have drawn no more than the limit in any one minute, the
  rolling demand has stayed within it. It isn't enough that their average has.
- Each shed and restore yields exactly one event, and there are no others. A restore says how long
  its load was really off.
- Each load's count of sheds and its minutes off agree with the events. What it asks for is counted
  as deferred while it's off, and otherwise as served.
- Each peak is the highest rolling demand, with or without the limiter, at the first minute that
  reached it. The limiter never makes the peak worse.

**Proved of each minute's decision,** in [src/limiter.stet](src/limiter.stet):
- The reserve and the allowance are as described above.
- A load is shed only if the draw is over the allowance with it on, and restored only if the draw
  then fits under both the allowance and the limit. The event gives that draw, and the figure
  that it was held against.
- If the running loads fit, no load is left off that has had its minimum off time, would fit, and
  isn't waiting for a more important one.
- Among loads of equal priority, none is left on that had been on longer than one that's shed. None
  that has rested and would fit is left off for one that had been off for less time.

**Proved of the command's loop,** `print_replay` in [src/main.stet](src/main.stet): it replays the
loads and the limit that it's given, one minute after another, each with that minute's demands, and
makes the summary from the whole period. The proofs stop at the events and figures, before they're
put into words.

**Checked at run time,** where a failure stops the program:
- That each demand is from nothing up to its load's rating. Nothing is proved about the noise, so
  every demand is tested as it's made. It's proved that only such demands reach the replay.
- Arithmetic overflow, and indexes.

**Only tested:**
- Reading the options and the file.
- That a replay finishes. The proofs say what it gives when it does.
- The profiles: that they're smooth, ask for at least 20% of the rating, and depend only on the
  seed and the load.
- That the file's order settles any other tie, and the order in which loads of equal priority are
  listed within a minute. The limiter is compared with a plain model on generated buildings.
- The printed report, including that each event is printed, and the rounding to kWh. On generated
  buildings, the rules are checked again from its text, and every figure in it is worked out again.
