// What the whole command says of runs that are cut short.
import server/scenarios { CommandResult }
import ./helpers { header, run_on }

test "a run that's cut short is marked after any catch-up, and counted" with scenarios {
  file = """
    {header},catch_up_percent,catch_up_minutes,min_on_minutes
    Lights,60.000,9,0,yes,,,
    Pump,10.000,3,5,no,,,2
    Chiller,60.000,2,10,no,100,,6
    Charger,30.000,2,5,no,100,30,12

    """

  stdout = """
    day 1 00:07  shed     Chiller: drawing 77.355 kW, but the window allows 75.967 kW
    day 1 00:28  restore  Chiller: off 21 min (minimum 10), and 71.984 kW fits in 72.000 kW
    day 1 00:32  shed     Charger: drawing 98.455 kW, but the window allows 64.828 kW (27.337 kW is catch-up)
    day 1 00:33  shed     Chiller: drawing 87.224 kW, but the window allows 42.435 kW (27.573 kW is catch-up); cut short: on 5 min (minimum 6)
    day 1 00:37  restore  Charger: off 5 min (minimum 5), and 38.861 kW fits in 72.000 kW
    day 1 00:42  settled  Charger: behind 10 min, made up 0.949 kWh, expired 0.000 kWh
    day 1 00:43  restore  Chiller: off 10 min (minimum 10), and 69.134 kW fits in 72.000 kW
    day 1 00:48  shed     Charger: drawing 96.556 kW, but the window allows 38.557 kW (28.442 kW is catch-up); cut short: on 11 min (minimum 12)
    day 1 00:48  shed     Chiller: drawing 84.749 kW, but the window allows 38.557 kW (28.442 kW is catch-up); cut short: on 5 min (minimum 6)
    day 1 00:53  restore  Charger: off 5 min (minimum 5), and 35.774 kW fits in 72.000 kW
    day 1 00:58  settled  Charger: behind 10 min, made up 0.984 kWh, expired 0.000 kWh
    day 1 00:58  restore  Chiller: off 10 min (minimum 10), and 67.553 kW fits in 72.000 kW
    day 1 01:00  demand   54.357 kW (67.793 kW without the limiter)

    Limit                     72.000 kW
    Peak without the limiter  77.501 kW  at day 1 00:15
    Peak with the limiter     59.246 kW  at day 1 00:15
    Peak avoided              18.255 kW

    The rolling demand never went over the limit.

    Load     Priority  Sheds  Minutes off  Served kWh  Deferred kWh
    Lights   critical      0            0      23.319         0.000
    Pump            3      0            0       4.536         0.000
    Chiller         2      3           41      10.446        22.458
    Charger         2      2           10       9.648         1.933
    Total                                      47.949        24.391

    Load     Longest behind  Made up kWh  Expired kWh  Still owed kWh
    Chiller              53        4.191        0.000          18.267
    Charger              10        1.933        0.000           0.000
    Total                          6.124        0.000          18.267

    Load     Runs cut short
    Chiller               2
    Charger               1

    """

  expect run_on(file, "--limit 72 --hours 1 --seed 18 --every 60") == CommandResult { stdout }
}

test "a load's first run isn't cut short, and nor is one that the period's end stops"
    with scenarios {
  file = """
    {header},min_on_minutes
    IŞIK,100.000,9,0,yes,30
    Işık,20.000,1,5,no,600

    """

  stdout = """
    day 1 00:00  shed     Işık: drawing 75.350 kW, but the window allows 66.000 kW
    day 1 01:00  demand   58.703 kW (72.295 kW without the limiter)
    day 1 02:00  demand   58.641 kW (71.350 kW without the limiter)
    day 1 02:16  restore  Işık: off 136 min (minimum 5), and 65.984 kW fits in 66.000 kW
    day 1 02:21  shed     Işık: drawing 66.150 kW, but the window allows 66.000 kW; cut short: on 5 min (minimum 600)
    day 1 02:54  restore  Işık: off 33 min (minimum 5), and 65.892 kW fits in 66.000 kW
    day 1 03:00  demand   58.670 kW (66.364 kW without the limiter)

    Limit                     66.000 kW
    Peak without the limiter  75.687 kW  at day 1 00:15
    Peak with the limiter     62.433 kW  at day 1 00:15
    Peak avoided              13.254 kW

    The rolling demand never went over the limit.

    Load   Priority  Sheds  Minutes off  Served kWh  Deferred kWh
    IŞIK   critical      0            0     173.624         0.000
    Işık          1      2          169       2.325        36.698
    Total                                   175.949        36.698

    Load  Runs cut short
    Işık               1

    """

  expect run_on(file, "--limit 66 --hours 3 --seed 1 --every 60") == CommandResult { stdout }
}

test "the depot's chiller has most of its runs cut short, or all of them" with scenarios {
  (limit, runs) = each((150, 484), (120, 439))
  file = """
    {header},catch_up_percent,catch_up_minutes,min_on_minutes
    Lifts and lighting,110,9,0,yes,,,
    Chiller,90,2,20,no,60,30,10
    Air handlers,30,3,10,no,,,
    Van chargers,44,1,15,no,100,,

    """

  report = run_on(file, "--limit {limit} --hours 720 --every 43200").stdout
  expect report.count("; cut short: on ") == runs
  expect report.ends_with("\n\nLoad     Runs cut short\nChiller             {runs}\n")
}

test "room is kept for the critical loads, even once they've passed the limit" with scenarios {
  file = """
    {header},catch_up_percent,min_on_minutes
    Lights,100,9,0,yes,,
    Chiller,60,2,10,no,100,10

    """

  report = run_on(file, "--limit 70 --hours 19 --every 1").stdout
  expect report.contains("  day 1 11:03 to day 1 15:56 (293 min), up to 79.982 kW\n")
  expect report.contains(
    "day 1 18:08  demand   41.867 kW (71.661 kW without the limiter)\n"
      + "day 1 18:08  shed     Chiller: drawing 97.842 kW, but the window allows 70.000 kW "
      + "(28.075 kW is catch-up); cut short: on 1 min (minimum 10)\n"
  )
}

test "a run can be cut short with no room left in the window" with scenarios {
  file = """
    {header},catch_up_percent,catch_up_minutes,min_on_minutes
    Lights,10.000,9,0,yes,,,
    Chiller,80.000,1,10,no,100,,30

    """

  stdout = """
    day 1 00:05  shed     Chiller: drawing 58.904 kW, but the window allows 44.819 kW
    day 1 00:42  restore  Chiller: off 37 min (minimum 10), and 48.991 kW fits in 49.000 kW
    day 1 00:50  shed     Chiller: drawing 85.944 kW, but the window has no room left (37.374 kW is catch-up); cut short: on 8 min (minimum 30)
    day 1 01:00  demand   32.653 kW (48.108 kW without the limiter)

    Limit                     49.000 kW
    Peak without the limiter  58.643 kW  at day 1 00:15
    Peak with the limiter     46.143 kW  at day 1 00:57
    Peak avoided              12.500 kW

    The rolling demand never went over the limit.

    Load     Priority  Sheds  Minutes off  Served kWh  Deferred kWh
    Lights   critical      0            0       5.650         0.000
    Chiller         1      2           47      10.168        37.229
    Total                                      15.818        37.229

    Load     Longest behind  Made up kWh  Expired kWh  Still owed kWh
    Chiller              55        4.325        0.000          32.904
    Total                          4.325        0.000          32.904

    Load     Runs cut short
    Chiller               1

    """

  expect run_on(file, "--limit 49 --hours 1 --seed 7 --every 60") == CommandResult { stdout }
}
