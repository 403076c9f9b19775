# Priority demand limiter replay

Shows how a demand limiter would have behaved, before it's allowed to switch real equipment. It makes
up a minute-by-minute profile for each of a building's loads from a seed, and replays the period,
shedding loads by priority to hold the rolling fifteen-minute demand under a limit.

## Running it

List the loads in a CSV file with these columns, as [examples/office.csv](examples/office.csv) does.

| Column | Meaning |
|-|-|
| `name` | Each load needs its own. |
| `rating_kw` | The most that it draws, with up to three decimal places. |
| `priority` | A whole number. **The lowest is shed first.** |
| `min_off_minutes` | How long it has to stay off once it's shed. |
| `critical` | `yes` if it may never be shed, or else `no`. |

    stet build -o tmp/demand-limiter
    tmp/demand-limiter examples/office.csv --limit 400 --hours 1

That prints every shed and restore with its reason, the rolling demand, and a summary:

    day 1 00:15  demand   395.063 kW (395.063 kW without the limiter)
    day 1 00:30  demand   398.849 kW (398.849 kW without the limiter)
    day 1 00:32  shed     Car chargers east: drawing 402.737 kW, but the window allows 397.945 kW
    day 1 00:45  demand   377.300 kW (403.177 kW without the limiter)
    day 1 00:53  restore  Car chargers east: off 21 min (minimum 15), and 399.879 kW fits in 400.000 kW
    day 1 01:00  demand   384.465 kW (400.495 kW without the limiter)

    Limit                     400.000 kW
    Peak without the limiter  403.306 kW  at day 1 00:48
    Peak with the limiter     399.845 kW  at day 1 00:32
    Peak avoided                3.461 kW

    The rolling demand never went over the limit.

    Load                Priority  Sheds  Minutes off  Served kWh  Deferred kWh
    Server room         critical      0            0      61.654         0.000
    Lifts and lighting  critical      0            0      66.935         0.000
    Chiller                    4      0            0     143.710         0.000
    Air handlers               3      0            0      48.378         0.000
    Water pump                 2      0            0      17.976         0.000
    Car chargers east          1      1           21      18.746        10.477
    Car chargers west          1      0            0      31.521         0.000
    Total                                                388.920        10.477

`--limit` is in kW. `--hours` sets the period (24 by default), `--seed` chooses the profiles (1), and
`--every` sets the minutes between demand readings (15). The peaks and the intervals over the limit
always come from every minute. The exit code is 0 for a finished replay, even if it went over the
limit, and 2 for a bad option or file.

## How the limiter decides

Each minute, it works out how much the window allows: the most that the building can draw now and
still have a reserve for each of the next fourteen minutes. The reserve is 90% of the limit, or the
critical loads' ratings if they come to more, up to the whole limit. So a short burst can be ridden
out, but can't use up the room that the important loads will need.

If the running loads ask for more than that, it sheds them from the lowest priority up until the
rest fit. Otherwise it restores loads from the highest priority down, once each has had its minimum
off time and fits under both the allowance and the limit.

Deferred energy is what a load would have drawn while it was off. It isn't made up later.

## What's proved, and what's tested

Proved of the replay's decisions and figures, for any loads and any demands:
- A load that's shed stays off for at least its minimum off time.
- While a load is off, so is every sheddable load of lower priority.
- A critical load is never shed.
- The rolling demand is over the limit only while every sheddable load is off, and the intervals
  that are recorded cover exactly those minutes.
- As long as the critical loads alone have stayed within the limit, so has the rolling demand. This
  relies on no load asking for more than its rating, which is checked at run time.
- Each shed and restore yields exactly one event, and there are no others.
- What a load asks for is counted as deferred if it's off, and otherwise as served.

Only tested:
- That loads are shed no sooner, and restored no later, than described above. The limiter is
  compared with a plain model on generated buildings.
- The peaks, the figures in each reason, the profiles, and reading the file.
- The printed report. The rules above are checked again from its text, on generated buildings.

Arithmetic overflow is checked at run time.
