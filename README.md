# Priority demand limiter replay

This program shows a facility manager how a demand limiter would have behaved, before it's allowed to
switch real equipment. You list a building's loads and set a limit. The program makes up what each
load asks for, minute by minute, from a seed. It then replays the period, shedding loads by priority
to hold the rolling fifteen-minute demand under the limit, and prints what it did and why.

## A first replay

The loads go in a CSV file. In this one, two are critical, and the car chargers are the first to be
shed, since they have the lowest priority.

```console
$ cat examples/office.csv
name,rating_kw,priority,min_off_minutes,critical
Server room,90,9,0,yes
Lifts and lighting,110,9,0,yes
Chiller,220,4,20,no
Air handlers,80,3,10,no
Water pump,30,2,5,no
Car chargers east,44,1,15,no
Car chargers west,44,1,15,no
```

Build the program from this folder with `stet build -o tmp/demand-limiter`. Then replay an hour with
a limit of 400 kW:

```console
$ tmp/demand-limiter examples/office.csv --limit 400 --hours 1
day 1 00:15  demand   395.063 kW (395.063 kW without the limiter)
day 1 00:30  demand   398.849 kW (398.849 kW without the limiter)
day 1 00:32  shed     Car chargers east: drawing 402.737 kW, but the window allows 397.945 kW
day 1 00:45  demand   377.300 kW (403.177 kW without the limiter)
day 1 00:53  restore  Car chargers east: off 21 min (minimum 15), and 399.879 kW fits in 400.000 kW
day 1 01:00  demand   384.465 kW (400.495 kW without the limiter)

Limit                     400.000 kW
Peak without the limiter  403.306 kW  at day 1 00:48
Peak with the limiter     399.845 kW  at day 1 00:32
Peak avoided                3.461 kW

The rolling demand never went over the limit.

Load                Priority  Sheds  Minutes off  Served kWh  Deferred kWh
Server room         critical      0            0      61.654         0.000
Lifts and lighting  critical      0            0      66.935         0.000
Chiller                    4      0            0     143.710         0.000
Air handlers               3      0            0      48.378         0.000
Water pump                 2      0            0      17.976         0.000
Car chargers east          1      1           21      18.746        10.477
Car chargers west          1      0            0      31.521         0.000
Total                                                388.920        10.477
```

The report gives every shed and restore with its reason, the rolling demand, and a summary. The draw
in a shed or a restore is the whole building's, with that load on. Deferred energy is what a load's
profile asked for while the load was off.

| Option | Meaning |
|-|-|
| `--limit KW` | The limit on the rolling demand. It's required. |
| `--hours N` | The length of the period, 24 by default. |
| `--seed N` | Chooses the profiles, 1 by default. Each is smooth, asks for 20% to 100% of its load's rating, and doesn't depend on the other loads or the limit. |
| `--every MINUTES` | The time between demand readings, 15 by default. The peaks and the intervals over the limit always come from every minute. |

The exit code is 0 for a finished replay, even if it went over the limit. It's 2 for a bad option or
file, and 3 if the report couldn't be written in full (or 141 if it was piped to a program that
stopped reading).

## The file of loads

The first five columns are required, and the last three may be left out.

| Column | Meaning |
|-|-|
| `name` | Each load needs its own. Case, invisible characters and the kind of space don't tell two apart. |
| `rating_kw` | The most that it draws, with up to three decimal places. |
| `priority` | A whole number. **The lowest is shed first.** |
| `min_off_minutes` | How long it has to stay off once it's shed. |
| `critical` | `yes` if it may never be shed, or else `no`. |
| `catch_up_percent` | Optional. How much of its deferred energy it [makes up later](#catching-up), a whole number from 0 to 100. Blank is 0. |
| `catch_up_minutes` | Optional. How long that energy can wait, from 1 to 10080. Blank is forever. |
| `min_on_minutes` | Optional. How long it's [spared after each restore](#minimum-on-time), as far as the limit allows. A whole number, 0 or more. Blank is 0. |

Headings are matched without regard to case, spaces of any kind, hyphens, underscores or invisible
characters (Unicode's default ignorable ones), so `Min on minutes` will do. Two headings that match
one column are refused as a repeat. So that a mistyped setting isn't dropped, any other heading that,
read this way, begins with `minon`, `minimumon` or `catchup` is refused, even `Catch-up notes`.

Other extra columns are ignored, so **other misspellings go unnoticed.** With a column headed
`min_run_minutes`, the replay has no minimum on time, and doesn't say so.

## How the limiter decides

The rolling demand is the average draw over a window of the last fifteen minutes. Those before the
replay count as drawing nothing, so it climbs through the first fifteen.

Each minute, the limiter works out the window's allowance: the most that the building can draw now and
still have a reserve for each of the next fourteen minutes. The reserve is 90% of the limit, or the
critical loads' ratings if they come to more, up to the whole limit. So a short burst can be ridden
out, but can't use up the room that the important loads will need. If the critical loads' ratings
come to the whole limit, there's no room for a burst at all.

If the running loads ask for more than the allowance, it sheds them from the lowest priority up until
the rest fit, or the next can be [spared](#minimum-on-time). Otherwise it restores loads from the
highest priority down, once each has had its minimum off time and fits under both the allowance and
the limit. It never does both in one minute. No load is restored while a more important one is off,
so one that never fits keeps every less important one off too.

Loads of equal priority take turns. The one that has been on longest is shed first, but those that
haven't had their minimum on time go after all that have. Of those that have had their minimum off
time and fit, the one that has been off longest is restored first. The file's order settles any other
tie.

**No room is held for a load that's waiting, so a large one may never come back.** Smaller loads of
the same priority take the room as it comes free. At 100 kW for 720 hours, a 100 kW charger among
eight equals of 22 kW is off for 43,199 of the 43,200 minutes. A higher priority helps it, since the
others are then shed first, and aren't restored while it's off.

## Catching up

Deferred energy isn't made up later unless the load has a `catch_up_percent`, though a real charger
or chiller runs flat out once it's restored. In this depot, the vans need all of their energy however
late it comes, and the chiller makes up 60% of its own, if it can within half an hour:

```console
$ cat examples/depot.csv
name,rating_kw,priority,min_off_minutes,critical,catch_up_percent,catch_up_minutes
Lifts and lighting,110,9,0,yes,,
Chiller,90,2,20,no,60,30
Air handlers,30,3,10,no,,
Van chargers,44,1,15,no,100,
```

While a load is off, it comes to owe its percent of what it defers. From the minute after its
restore, it asks for its profile's demand plus what it owes, up to its rating, and makes up the
oldest energy first. Whatever has waited `catch_up_minutes` expires. Neither column affects a
critical load.

A shed says how much of the building's draw is catch-up, and a load has `settled` once it owes
nothing again. In this example and the next, `...` stands for the part of the summary that's left out.

```console
$ tmp/demand-limiter examples/depot.csv --limit 150 --hours 2 --seed 7 --every 60
day 1 00:11  shed     Van chargers: drawing 153.438 kW, but the window allows 138.632 kW
day 1 00:26  restore  Van chargers: off 15 min (minimum 15), and 145.289 kW fits in 150.000 kW
day 1 00:33  shed     Van chargers: drawing 167.014 kW, but the window allows 143.977 kW (26.555 kW is catch-up)
day 1 00:48  restore  Van chargers: off 15 min (minimum 15), and 135.714 kW fits in 150.000 kW
day 1 00:57  shed     Van chargers: drawing 159.043 kW, but the window allows 150.504 kW (27.517 kW is catch-up)
day 1 01:00  demand   141.651 kW (133.881 kW without the limiter)
day 1 01:12  restore  Van chargers: off 15 min (minimum 15), and 126.278 kW fits in 150.000 kW
day 1 01:30  settled  Van chargers: behind 79 min, made up 12.960 kWh, expired 0.000 kWh
day 1 02:00  demand   128.556 kW (128.556 kW without the limiter)
...
Load          Longest behind  Made up kWh  Expired kWh  Still owed kWh
Chiller                    0        0.000        0.000           0.000
Van chargers              79       12.960        0.000           0.000
Total                              12.960        0.000           0.000
```

That table has a row for each sheddable load whose percent is above 0. Longest behind is in minutes,
and counts a spell that the period's end cuts short.

**Near the limit, catch-up can cost a load most of its energy.** A restore only has to fit the load's
profile, and the limiter never trims a catch-up. So a load can be shed again a minute after its
restore, over and over, and make up little or nothing. In examples/depot.csv at 130 kW for 720 hours,
the chiller gets 4,308 kWh, counting what it makes up, against 13,139 kWh without the catch-up columns.

Catch-up counts in the rolling demand, but not in the figures without the limiter, nor in Served or
Deferred kWh. So it can make the peak with the limiter the higher one, and Peak avoided is then
negative.

## Minimum on time

Short runs wear out a compressor, so the limiter spares a load until it has had its `min_on_minutes`.
With 8, a load that's restored at 00:25 can be shed in the minute that starts at 00:33. One that has
been on since the replay began has already had its time. The column has no effect on a critical
load, and plays no part in a restore.

When the running loads ask for more than the window allows, the limiter sheds those that have had
their time, in the usual order. A spared load goes on drawing all that it asks for, with its
catch-up, and may use up the reserve. Sparing prints nothing, and such a minute has no restores.

**Priority and the limit still come first, so a run can be cut short.**
- While a load is spared, no load of higher priority is shed either. They use up the reserve together,
  which can cut the spared one's run shorter.
- A load is shed before it has had its time if the draw would otherwise take the rolling demand over
  the limit, or leave the next fourteen minutes less than the critical loads' ratings (up to the
  whole limit). That room is always kept, even if they draw less, or have passed the limit before.
  If those ratings come to 90% of the limit, there's no reserve left to use, and sparing only
  chooses among loads of equal priority.

Such a shed ends with the minutes since its load's last restore. This chiller should run for twelve
minutes, but can't be spared for so long:

```console
$ cat examples/cold_store.csv
name,rating_kw,priority,min_off_minutes,critical,catch_up_percent,min_on_minutes
Lights,50,9,0,yes,,
Chiller,60,2,10,no,100,12
$ tmp/demand-limiter examples/cold_store.csv --limit 85 --hours 1 --seed 9 --every 60
day 1 00:13  shed     Chiller: drawing 85.865 kW, but the window allows 83.872 kW
day 1 00:25  restore  Chiller: off 12 min (minimum 10), and 84.798 kW fits in 85.000 kW
day 1 00:35  shed     Chiller: drawing 98.894 kW, but the window has no room left (14.609 kW is catch-up); cut short: on 10 min (minimum 12)
day 1 00:48  restore  Chiller: off 13 min (minimum 10), and 84.976 kW fits in 85.000 kW
day 1 00:58  shed     Chiller: drawing 98.953 kW, but the window has no room left (16.429 kW is catch-up); cut short: on 10 min (minimum 12)
day 1 01:00  demand   78.283 kW (84.046 kW without the limiter)
...
Load     Runs cut short
Chiller               2
```

The last table has a row for each load that had a run cut short, in the file's order, and is left out
if none did. A load that has been on since the replay began is never cut short, nor is one that's
still on when the period ends.

Reserve that's used up has to be won back, which can shed more important loads afterward. These
figures are from examples/depot.csv with a `min_on_minutes` column that only the chiller fills in, at
150 kW for 720 hours. The limit holds each time.

| The chiller's `min_on_minutes` | Its runs | Cut short | Shortest, in minutes | Sheds of the air handlers |
|-:|-:|-:|-:|-:|
| 0 | 1,184 | 0 | 3 | 0 |
| 5 | 1,158 | 0 | 5 | 2 |
| 8 | 1,061 | 5 | 7 | 621 |
| 10 | 857 | 484 | 7 | 724 |

## What's proved, and what's tested

The four promises in [SPEC.md](SPEC.md) are proved for any loads, limit and period, and any demands
within the loads' ratings:

1. A load that's shed stays off for at least its minimum off time, or until the period ends.
2. A load is shed only when every sheddable load of lower priority is already off.
3. A critical load is never shed.
4. The rolling demand is over the limit only while every sheddable load is off. Each such interval
   is recorded once, whole, with its highest demand.

The proofs stop at the events and figures that go into the report. **Printing them is only tested.**
`stet prove` checks the proofs, and `stet test --scripts` runs the tests, which include the commands
whose output is shown above.

**These are also proved of a whole replay,** in [src/replay.stet](src/replay.stet) and the types it uses:
- **The limit.** It holds as long as the critical loads alone have drawn no more than it in any one
  minute. It isn't enough that their average has.
- **The events.** Each shed and restore has exactly one, and there are no others. The minutes and
  the catch-up that they quote are the real ones, and just the runs that were cut short are marked.
- **The figures.** The rolling demand, the peaks, and each load's sheds, minutes off, runs cut short,
  and served and deferred energy agree with what happened. Without catch-up, the limiter never makes
  the peak worse.
- **Catch-up.** A load comes to owe its percent of what it defers, and all of that is made up,
  expired or still owed, exactly once. From the minute after its restore, it asks for all that it
  owes, up to its rating. Nothing is made up late or while it's off, and nothing expires early. The
  load's record of its debts doesn't outgrow `catch_up_minutes`.
- **The command's loop,** in [src/main.stet](src/main.stet). It replays the loads and the limit that
  it's given, through the whole period.

**These are proved of each minute's decision,** in [src/limiter.stet](src/limiter.stet), given what
the limiter is told that each load asks for:
- **Sheds and restores.** They follow the allowance, the order and the turns that are
  [described above](#how-the-limiter-decides), apart from the file's order, which is only tested.
  They quote the real draw and allowance.
- **Room for the critical loads.** It's kept, up to the limit, unless every sheddable load is off.
- **Sparing.** The draw is left over the allowance only if every load that could be shed next is
  being spared. A run is cut short only to hold the limit or to keep that room, so **a minimum on time
  isn't guaranteed,** even well under the limit.

**These are only tested,** partly against a plain model of the limiter, and by an auditor that works
out every figure in generated reports again:
- Reading the options and the file, the printed report and its rounding, and that a replay finishes.
- The profiles. Each demand is also checked against its load's rating as it's made. A failure there
  stops the program, as an overflow or a bad index would.
- That the limiter is told each profile's demand plus its catch-up.
- That the file's order settles ties, and the order in which equals are listed within a minute.
- That the oldest energy is made up first, when a load settles, and the figures of its spells.
- That optional columns which no sheddable load uses leave the report as it was, and that marking a
  run as cut short changes no decision or figure.
