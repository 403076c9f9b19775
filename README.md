# Priority demand limiter replay

Shows how a demand limiter would have behaved, before it's allowed to switch real equipment. It makes
up a minute-by-minute profile for each of a building's loads from a seed, and replays the period,
shedding loads by priority to hold the rolling fifteen-minute demand under a limit.

## Running it

List the loads in a CSV file with these columns, as [examples/office.csv](examples/office.csv) does.
The last three may be left out.

| Column | Meaning |
|-|-|
| `name` | Each load needs its own. Case, invisible characters and the kind of space don't tell two apart. |
| `rating_kw` | The most that it draws, with up to three decimal places. |
| `priority` | A whole number. **The lowest is shed first.** |
| `min_off_minutes` | How long it has to stay off once it's shed. |
| `critical` | `yes` if it may never be shed, or else `no`. |
| `catch_up_percent` | Optional. How much of its deferred energy it [makes up later](#catching-up), a whole number from 0 to 100. Blank is 0. |
| `catch_up_minutes` | Optional. How long that energy can wait, from 1 to 10080. Blank is forever. |
| `min_on_minutes` | Optional. How long it's [spared after each restore](#minimum-on-time), as far as the limit allows. A whole number, 0 or more. Blank is 0. |

Headings are matched without regard to case, spaces of any kind, hyphens, underscores or invisible
characters (Unicode's default ignorable ones), so `Min on minutes` will do. Two headings that match
one column are refused as a repeat. So that a mistyped setting isn't dropped, any other heading that,
read this way, begins with `minon`, `minimumon` or `catchup` is refused, even `Catch-up notes`.

Other extra columns are ignored, so **other misspellings go unnoticed.** With a column headed
`min_run_minutes`, the replay has no minimum on time, and doesn't say so.

    stet build -o tmp/demand-limiter
    tmp/demand-limiter examples/office.csv --limit 400 --hours 1

That prints every shed and restore with its reason, the rolling demand, and a summary:

    day 1 00:15  demand   395.063 kW (395.063 kW without the limiter)
    day 1 00:30  demand   398.849 kW (398.849 kW without the limiter)
    day 1 00:32  shed     Car chargers east: drawing 402.737 kW, but the window allows 397.945 kW
    day 1 00:45  demand   377.300 kW (403.177 kW without the limiter)
    day 1 00:53  restore  Car chargers east: off 21 min (minimum 15), and 399.879 kW fits in 400.000 kW
    day 1 01:00  demand   384.465 kW (400.495 kW without the limiter)

    Limit                     400.000 kW
    Peak without the limiter  403.306 kW  at day 1 00:48
    Peak with the limiter     399.845 kW  at day 1 00:32
    Peak avoided                3.461 kW

    The rolling demand never went over the limit.

    Load                Priority  Sheds  Minutes off  Served kWh  Deferred kWh
    Server room         critical      0            0      61.654         0.000
    Lifts and lighting  critical      0            0      66.935         0.000
    Chiller                    4      0            0     143.710         0.000
    Air handlers               3      0            0      48.378         0.000
    Water pump                 2      0            0      17.976         0.000
    Car chargers east          1      1           21      18.746        10.477
    Car chargers west          1      0            0      31.521         0.000
    Total                                                388.920        10.477

The draw in a shed or a restore is the whole building's, with that load on.

`--limit` is in kW. `--hours` sets the period (24 by default), `--seed` chooses the profiles (1), and
`--every` sets the minutes between demand readings (15). The peaks and the intervals over the limit
always come from every minute. The exit code is 0 for a finished replay, even if it went over the
limit, 2 for a bad option or file, and 3 if the report couldn't be written in full (or 141 if it
was piped to a program that stopped reading).

## How the limiter decides

Each minute, it works out how much the window allows: the most that the building can draw now and
still have a reserve for each of the next fourteen minutes. The reserve is 90% of the limit, or the
critical loads' ratings if they come to more, up to the whole limit. So a short burst can be ridden
out, but can't use up the room that the important loads will need. If the critical loads' ratings
come to the whole limit, there's no room for a burst at all.

If the running loads ask for more than that, it sheds them from the lowest priority up until the
rest fit, or the next can be [spared](#minimum-on-time). Otherwise it restores loads from the highest
priority down, once each has had its minimum off time and fits under both the allowance and the limit.

**No room is held for a load that's waiting, so a large one may never come back.** Smaller loads of
the same priority take the room as it comes free. At 100 kW for 720 hours, a 100 kW charger among
eight equals of 22 kW is off for 43,199 of the 43,200 minutes. A higher priority helps it, since the
others are then shed first, and aren't restored while it's off.

Deferred energy is what a load's profile asked for while the load was off. It isn't made up later,
unless the load has a `catch_up_percent`.

## Catching up

A real charger or chiller runs flat out once it's restored. In
[examples/depot.csv](examples/depot.csv), the vans need all of their energy however late it comes,
and the chiller makes up 60% of its own, if it can within half an hour:

    name,rating_kw,priority,min_off_minutes,critical,catch_up_percent,catch_up_minutes
    Lifts and lighting,110,9,0,yes,,
    Chiller,90,2,20,no,60,30
    Air handlers,30,3,10,no,,
    Van chargers,44,1,15,no,100,

While a load is off, it comes to owe its percent of what it defers. From the minute after its
restore, it asks for its profile's demand plus what it owes, up to its rating, and makes up the
oldest energy first. Whatever has waited `catch_up_minutes` expires. Neither column affects a
critical load.

    tmp/demand-limiter examples/depot.csv --limit 150 --hours 2 --seed 7 --every 60

A shed says how much of the building's draw is catch-up, and a load has `settled` once it owes
nothing again:

    day 1 00:11  shed     Van chargers: drawing 153.438 kW, but the window allows 138.632 kW
    day 1 00:26  restore  Van chargers: off 15 min (minimum 15), and 145.289 kW fits in 150.000 kW
    day 1 00:33  shed     Van chargers: drawing 167.014 kW, but the window allows 143.977 kW (26.555 kW is catch-up)
    day 1 00:48  restore  Van chargers: off 15 min (minimum 15), and 135.714 kW fits in 150.000 kW
    day 1 00:57  shed     Van chargers: drawing 159.043 kW, but the window allows 150.504 kW (27.517 kW is catch-up)
    day 1 01:00  demand   141.651 kW (133.881 kW without the limiter)
    day 1 01:12  restore  Van chargers: off 15 min (minimum 15), and 126.278 kW fits in 150.000 kW
    day 1 01:30  settled  Van chargers: behind 79 min, made up 12.960 kWh, expired 0.000 kWh
    day 1 02:00  demand   128.556 kW (128.556 kW without the limiter)

The summary gains a row for each sheddable load whose percent is above 0. Longest behind is in
minutes, and counts a spell that the period's end cuts short.

    Load          Longest behind  Made up kWh  Expired kWh  Still owed kWh
    Chiller                    0        0.000        0.000           0.000
    Van chargers              79       12.960        0.000           0.000
    Total                              12.960        0.000           0.000

**Catch-up can get a load shed again a minute after its restore.** A restore only has to fit the
load's profile, and the limiter never trims a catch-up. So near the limit, a load can be switched
over and over and make up nothing.

Catch-up counts in the rolling demand, but not in the figures without the limiter, nor in Served or
Deferred kWh. So it can make the peak with the limiter the higher one, and Peak avoided is then
negative.

## Minimum on time

Short runs wear out a compressor, so the limiter spares a load until it has had its `min_on_minutes`.
With 8, a load that's restored at 00:25 can be shed in the minute that starts at 00:33. One that has
been on since the replay began has already had its time. The column has no effect on a critical
load, and plays no part in a restore.

When the running loads ask for more than the window allows, the limiter sheds those that have had
their time, in the usual order. A spared load goes on drawing all that it asks for, with its
catch-up, and may use up the reserve. Sparing prints nothing, and such a minute has no restores.

**Priority and the limit still come first, so a run can be cut short.**
- While a load is spared, no load of higher priority is shed either.
- A load is shed before it has had its time if the draw would otherwise take the rolling demand over
  the limit, or leave the next fourteen minutes less than the critical loads' ratings (up to the
  whole limit). That room is always kept, even if they draw less, or have passed the limit before.
  If those ratings come to 90% of the limit, there's no reserve left to use, and sparing only
  chooses among loads of equal priority.

Such a shed ends with the minutes since its load's last restore:

    day 1 00:33  shed     Chiller: drawing 87.224 kW, but the window allows 42.435 kW (27.573 kW is catch-up); cut short: on 5 min (minimum 6)

If any run was cut short, the summary ends with a row for each load that had one, in the file's
order. A load that has been on since the replay began is never cut short, nor is one that's still
on when the period ends.

    Load     Runs cut short
    Chiller               2
    Charger               1

Reserve that's used up has to be won back, which can shed more important loads afterward. This is
the depot example at 150 kW for 720 hours, where the limit holds each time:

| The chiller's `min_on_minutes` | Its runs | Cut short | Shortest, in minutes | Sheds of the air handlers |
|-:|-:|-:|-:|-:|
| 0 | 1,184 | 0 | 3 | 0 |
| 5 | 1,158 | 0 | 5 | 2 |
| 8 | 1,061 | 5 | 7 | 621 |
| 10 | 857 | 484 | 7 | 724 |

## What's proved, and what's tested

**Proved of a whole replay,** for any loads, limit and length, and any demands within the loads'
ratings. These are the claims below `Replay`, in [src/replay.stet](src/replay.stet), `Overruns`
and `Backlog`.
- A load that's shed stays off for at least its minimum off time, or until the period ends.
- While a load is off, so is every sheddable load of lower priority. Within a minute, sheds are
  listed from the lowest priority up and restores from the highest down, and the two never mix.
- A critical load is never shed.
- The rolling demand is the average of what the running loads drew in the last fifteen minutes,
  with their catch-up. Minutes before the replay count as drawing nothing.
- The rolling demand is over the limit only while every sheddable load is off.
- The recorded intervals cover exactly the minutes that were over. They're in order, never touch or
  overlap, and each has the highest rolling demand of its minutes.
- As long as the critical loads alone have drawn no more than the limit in any one minute, the
  rolling demand has stayed within it. It isn't enough that their average has.
- Each shed and restore yields exactly one event, and there are no others. A restore says how long
  its load was really off.
- Each load's count of sheds and its minutes off agree with the events. What its profile asks for is
  counted as deferred while it's off, and otherwise as served.
- Each peak is the highest rolling demand, with or without the limiter, at the first minute that
  reached it. The one without has no catch-up. If no sheddable load has a percent above 0, no load
  ever owes anything, and the limiter never makes the peak worse.
- A load comes to owe its percent of what it defers each minute, rounded down. Before rounding to
  kWh, all of that is made up, expired or still owed, exactly once.
- A load that's on at the start of a minute asks for all that it owes, up to its rating, and makes
  that up unless it's shed. One that's off at the start has no catch-up in that minute.
- A load never owes more than it came to owe in the last `catch_up_minutes`, so nothing is made up
  late, and only what's owed beyond that expires. It keeps a record of at most that many minutes,
  and of none if its energy can wait forever.
- A shed gives the catch-up of all the loads that are still on.
- A shed is marked as cut short exactly when its load was restored less than its minimum on time
  ago, and then gives the minutes since that restore. Each load's count of runs cut short is that of
  its marked sheds.

**Proved of each minute's decision,** in [src/limiter.stet](src/limiter.stet). These rules go by
what the limiter is told that each load asks for. That it's told the profile's demand plus the
catch-up is only tested.
- The reserve and the allowance are worked out as described above. The reserve isn't always kept,
  since a spared load may use it up.
- Unless every sheddable load is off, the window is left with room for the critical loads' ratings,
  up to the limit, whatever they have drawn before.
- A load is shed only if the draw is over the allowance with it on, and restored only if the draw
  then fits under both the allowance and the limit. The event gives that draw, and the figure
  that it was held against.
- If the running loads fit, no load is left off that has had its minimum off time, would fit, and
  isn't waiting for a more important one.
- If they don't fit, nothing is restored. The draw is then left over the allowance only if every
  sheddable load is off, or none of the lowest priority that's still on has had its minimum on time.
- **A minimum on time isn't guaranteed.** A load is shed early only if the building's draw would
  otherwise take the rolling demand over the limit, either at once or if the critical loads drew
  their full ratings (up to the limit) for the next fourteen minutes. That draw includes the more
  important loads, which can't be shed first. So a run can be cut short well under the limit.
- Among loads of equal priority, those that have had their minimum on time are shed before those
  that haven't, and in each group, the one that has been on longest goes first. Of those that have
  had their minimum off time and would fit, the one that has been off longest is restored first. One
  that doesn't fit is passed over, however long it has waited.

**Proved of the command's loop,** `print_replay` in [src/main.stet](src/main.stet): it replays the
loads and the limit that it's given, one minute after another, each with that minute's demands, and
makes the summary from the whole period. The proofs stop at the events and figures, before they're
put into words.

**Checked at run time,** where a failure stops the program:
- That each demand is from nothing up to its load's rating. Nothing is proved about the noise, so
  every demand is tested as it's made. It's proved that only such demands reach the replay.
- Arithmetic overflow, and indexes.

**Only tested:**
- Reading the options and the file, including which headings match and which names are repeats.
- That a replay finishes. The proofs say what it gives when it does.
- The profiles: that they're smooth, ask for at least 20% of the rating, and depend only on the
  seed and the load.
- That the file's order settles any other tie, and the order in which loads of equal priority are
  listed within a minute. The limiter is compared with a plain model on generated buildings.
- Each spell's length and figures, when a load settles, and its longest spell.
- That catch-up makes up the oldest energy first.
- That the report is the same without the catch-up columns, if no sheddable load's percent is above 0,
  and without `min_on_minutes`, if no sheddable load's is above 0.
- That marking a run as cut short changes no decision or figure. The plain model has no marks.
- The printed report, including that each event is printed with its mark, and the rounding to kWh.
  On generated buildings, the rules are checked again from its text, and every figure in it is
  worked out again.
