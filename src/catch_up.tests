// What the whole command says of loads that make up their deferred energy.
import server/scenarios { CommandResult }
import ./helpers { header, refusal, run_on }

test "a charger makes up all that it deferred" with scenarios {
  file = """
    {header},catch_up_percent
    Lights,100,9,0,yes,
    Charger,40,1,15,no,100

    """

  stdout = """
    day 1 00:01  shed     Charger: drawing 116.104 kW, but the window allows 113.713 kW
    day 1 00:48  restore  Charger: off 47 min (minimum 15), and 101.935 kW fits in 102.000 kW
    day 1 00:51  shed     Charger: drawing 109.713 kW, but the window allows 106.882 kW (9.231 kW is catch-up)
    day 1 01:00  demand   76.521 kW (99.830 kW without the limiter)
    day 1 01:06  restore  Charger: off 15 min (minimum 15), and 91.663 kW fits in 102.000 kW
    day 1 02:00  demand   91.844 kW (75.568 kW without the limiter)
    day 1 02:57  settled  Charger: behind 176 min, made up 31.272 kWh, expired 0.000 kWh
    day 1 03:00  demand   82.353 kW (64.298 kW without the limiter)

    Limit                     102.000 kW
    Peak without the limiter  114.240 kW  at day 1 00:15
    Peak with the limiter      99.824 kW  at day 1 01:22
    Peak avoided               14.416 kW

    The rolling demand never went over the limit.

    Load     Priority  Sheds  Minutes off  Served kWh  Deferred kWh
    Lights   critical      0            0     184.176         0.000
    Charger         1      2           62      45.719        31.272
    Total                                     229.895        31.272

    Load     Longest behind  Made up kWh  Expired kWh  Still owed kWh
    Charger             176       31.272        0.000           0.000
    Total                         31.272        0.000           0.000

    """

  expect run_on(file, "--limit 102 --hours 3 --seed 76 --every 60") == CommandResult { stdout }
}

test "catch-up can cycle a load, and make the peak worse" with scenarios {
  file = """
    {header},catch_up_percent,catch_up_minutes
    Lights,50.000,9,0,yes,,
    Charger,10.000,1,15,no,100,

    """

  stdout = """
    day 1 00:00  shed     Charger: drawing 45.371 kW, but the window allows 45.100 kW
    day 1 00:15  restore  Charger: off 15 min (minimum 15), and 43.961 kW fits in 45.100 kW
    day 1 00:16  shed     Charger: drawing 46.019 kW, but the window allows 45.100 kW (2.048 kW is catch-up)
    day 1 00:31  restore  Charger: off 15 min (minimum 15), and 44.246 kW fits in 45.100 kW
    day 1 00:32  shed     Charger: drawing 46.579 kW, but the window allows 45.100 kW (2.248 kW is catch-up)
    day 1 00:47  restore  Charger: off 15 min (minimum 15), and 44.658 kW fits in 45.100 kW
    day 1 00:48  shed     Charger: drawing 47.476 kW, but the window allows 45.100 kW (2.966 kW is catch-up)
    day 1 01:00  demand   37.644 kW (44.021 kW without the limiter)
    day 1 01:03  restore  Charger: off 15 min (minimum 15), and 43.344 kW fits in 45.100 kW
    day 1 01:04  shed     Charger: drawing 46.784 kW, but the window allows 45.100 kW (3.489 kW is catch-up)
    day 1 01:19  restore  Charger: off 15 min (minimum 15), and 41.776 kW fits in 45.100 kW
    day 1 01:20  shed     Charger: drawing 45.348 kW, but the window allows 45.100 kW (3.568 kW is catch-up)
    day 1 01:35  restore  Charger: off 15 min (minimum 15), and 41.620 kW fits in 45.100 kW
    day 1 02:00  demand   44.755 kW (41.483 kW without the limiter)

    Limit                     45.100 kW
    Peak without the limiter  44.842 kW  at day 1 00:49
    Peak with the limiter     45.025 kW  at day 1 01:51
    Peak avoided              -0.183 kW

    The rolling demand never went over the limit.

    Load     Priority  Sheds  Minutes off  Served kWh  Deferred kWh
    Lights   critical      0            0      72.198         0.000
    Charger         1      6           90       3.380        10.759
    Total                                      75.578        10.759

    Load     Longest behind  Made up kWh  Expired kWh  Still owed kWh
    Charger             120        1.325        0.000           9.433
    Total                          1.325        0.000           9.433

    """

  expect run_on(file, "--limit 45.1 --hours 2 --seed 17 --every 60") == CommandResult { stdout }
}

test "a chiller settles once the rest has expired" with scenarios {
  file = """
    {header},catch_up_percent,catch_up_minutes
    Lights,200.000,9,0,yes,,
    Chiller,30.000,2,20,no,60,30

    """

  stdout = """
    day 1 00:00  shed     Chiller: drawing 137.865 kW, but the window allows 132.000 kW
    day 1 01:00  demand   124.173 kW (143.887 kW without the limiter)
    day 1 01:28  restore  Chiller: off 88 min (minimum 20), and 131.707 kW fits in 132.000 kW
    day 1 01:29  shed     Chiller: drawing 143.124 kW, but the window allows 132.000 kW (11.988 kW is catch-up)
    day 1 01:49  restore  Chiller: off 20 min (minimum 20), and 118.963 kW fits in 132.000 kW
    day 1 02:00  demand   121.429 kW (117.042 kW without the limiter)
    day 1 02:13  settled  Chiller: behind 133 min, made up 4.894 kWh, expired 15.753 kWh
    day 1 03:00  demand   102.429 kW (102.429 kW without the limiter)

    Limit                     132.000 kW
    Peak without the limiter  144.622 kW  at day 1 00:53
    Peak with the limiter     127.627 kW  at day 1 02:05
    Peak avoided               16.995 kW

    The rolling demand never went over the limit.

    Load     Priority  Sheds  Minutes off  Served kWh  Deferred kWh
    Lights   critical      0            0     320.969         0.000
    Chiller         2      2          108      21.281        34.414
    Total                                     342.250        34.414

    Load     Longest behind  Made up kWh  Expired kWh  Still owed kWh
    Chiller             133        4.894       15.753           0.000
    Total                          4.894       15.753           0.000

    """

  expect run_on(file, "--limit 132 --hours 3 --seed 1 --every 60") == CommandResult { stdout }
}

test "a shed quotes other loads' catch-up, and only loads that can owe get a row" with scenarios {
  file = """
    {header},catch_up_percent,catch_up_minutes
    Lights,100.000,9,0,yes,100,30
    Pump,30.000,2,5,no,100,
    Fan,10.000,2,5,no,,
    Charger,40.000,1,10,no,100,480

    """

  stdout = """
    day 1 00:00  shed     Charger: drawing 108.854 kW, but the window allows 84.000 kW
    day 1 00:00  shed     Pump: drawing 85.504 kW, but the window allows 84.000 kW
    day 1 00:07  restore  Pump: off 7 min (minimum 5), and 83.969 kW fits in 84.000 kW
    day 1 00:08  shed     Fan: drawing 94.095 kW, but the window allows 84.000 kW (10.236 kW is catch-up)
    day 1 00:08  shed     Pump: drawing 88.093 kW, but the window allows 84.000 kW (10.236 kW is catch-up)
    day 1 00:13  restore  Pump: off 5 min (minimum 5), and 78.002 kW fits in 84.000 kW
    day 1 00:14  shed     Pump: drawing 88.333 kW, but the window allows 84.000 kW (10.220 kW is catch-up)
    day 1 00:15  restore  Fan: off 7 min (minimum 5), and 64.476 kW fits in 84.000 kW
    day 1 01:00  demand   68.624 kW (117.611 kW without the limiter)

    Limit                      84.000 kW
    Peak without the limiter  117.694 kW  at day 1 00:54
    Peak with the limiter      68.855 kW  at day 1 00:54
    Peak avoided               48.839 kW

    The rolling demand never went over the limit.

    Load     Priority  Sheds  Minutes off  Served kWh  Deferred kWh
    Lights   critical      0            0      60.358         0.000
    Pump            2      3           58       0.659        19.163
    Fan             2      1            7       5.584         0.700
    Charger         1      1           60       0.000        27.182
    Total                                      66.601        47.045

    Load     Longest behind  Made up kWh  Expired kWh  Still owed kWh
    Pump                 60        0.000        0.000          19.163
    Charger              60        0.000        0.000          27.182
    Total                          0.000        0.000          46.345

    """

  expect run_on(file, "--limit 84 --hours 1 --seed 1 --every 60") == CommandResult { stdout }
}

test "loads that are never restored are behind for the whole period" with scenarios {
  file = """
    {header},catch_up_percent,catch_up_minutes
    Lights,100.000,9,0,yes,,
    Heater,40.000,2,5,no,50,30
    Charger,40.000,1,5,no,100,

    """

  stdout = """
    day 1 00:00  shed     Charger: drawing 105.135 kW, but the window allows 30.000 kW
    day 1 00:00  shed     Heater: drawing 81.785 kW, but the window allows 30.000 kW
    day 1 01:00  demand   62.087 kW (116.851 kW without the limiter)  OVER THE LIMIT

    Limit                      30.000 kW
    Peak without the limiter  117.178 kW  at day 1 00:55
    Peak with the limiter      62.443 kW  at day 1 00:53
    Peak avoided               54.735 kW

    Over the limit, with every sheddable load off:
      day 1 00:07 to day 1 01:00 (53 min), up to 62.443 kW

    Load     Priority  Sheds  Minutes off  Served kWh  Deferred kWh
    Lights   critical      0            0      60.358         0.000
    Heater          2      1           60       0.000        24.378
    Charger         1      1           60       0.000        27.182
    Total                                      60.358        51.560

    Load     Longest behind  Made up kWh  Expired kWh  Still owed kWh
    Heater               60        0.000        5.895           6.293
    Charger              60        0.000        0.000          27.182
    Total                          0.000        5.895          33.475

    """

  expect run_on(file, "--limit 30 --hours 1 --seed 1 --every 60") == CommandResult { stdout }
}

test "with no sheddable load's percent above 0, the report has no catch-up" with scenarios {
  file = """
    {header},catch_up_percent,catch_up_minutes
    Lights,100.000,9,0,yes,100,
    Charger,40.000,1,15,no,,60
    Pump,10.000,2,5,no,0,

    """

  stdout = """
    day 1 00:40  shed     Charger: drawing 98.017 kW, but the window allows 98.000 kW
    day 1 00:55  restore  Charger: off 15 min (minimum 15), and 97.783 kW fits in 98.000 kW
    day 1 01:00  demand   78.442 kW (98.094 kW without the limiter)

    Limit                     98.000 kW
    Peak without the limiter  98.284 kW  at day 1 00:55
    Peak with the limiter     95.364 kW  at day 1 00:40
    Peak avoided               2.920 kW

    The rolling demand never went over the limit.

    Load     Priority  Sheds  Minutes off  Served kWh  Deferred kWh
    Lights   critical      0            0      60.358         0.000
    Charger         1      1           15      19.834         7.348
    Pump            2      0            0       6.608         0.000
    Total                                      86.800         7.348

    """

  expect run_on(file, "--limit 98 --hours 1 --seed 1 --every 60") == CommandResult { stdout }
}

test "a bad catch-up cell is refused before anything is printed" with scenarios {
  (rest, message) = each(
    ("\nCharger,40,1,15,no,101\n", "catch_up_percent: must be 0 to 100"),
    (",catch_up_minutes\nCharger,40,1,15,no,100,0\n", "catch_up_minutes: must be 1 to 10080"),
  )
  expect run_on("{header},catch_up_percent{rest}", "--limit 100")
    == refusal("loads.csv: {message}, on line 2")
}

test "a load can settle while it's off, when all that it owes has expired" with scenarios {
  file = """
    {header},catch_up_percent,catch_up_minutes
    Lights,50.000,9,0,yes,,
    Relay,0.003,1,5,no,50,7
    Valve,0.003,1,5,no,50,7

    """

  stdout = """
    day 1 00:00  shed     Relay: drawing 26.864 kW, but the window allows 20.000 kW
    day 1 00:00  shed     Valve: drawing 26.862 kW, but the window allows 20.000 kW
    day 1 00:34  settled  Valve: behind 34 min, made up 0.000 kWh, expired 0.000 kWh
    day 1 00:54  settled  Valve: behind 17 min, made up 0.000 kWh, expired 0.000 kWh
    day 1 01:00  demand   29.929 kW (29.932 kW without the limiter)  OVER THE LIMIT
    day 1 01:29  settled  Relay: behind 89 min, made up 0.000 kWh, expired 0.001 kWh
    day 1 02:00  demand   24.455 kW (24.458 kW without the limiter)  OVER THE LIMIT

    Limit                     20.000 kW
    Peak without the limiter  30.453 kW  at day 1 01:09
    Peak with the limiter     30.449 kW  at day 1 01:09
    Peak avoided               0.004 kW

    Over the limit, with every sheddable load off:
      day 1 00:11 to day 1 02:00 (109 min), up to 30.449 kW

    Load    Priority  Sheds  Minutes off  Served kWh  Deferred kWh
    Lights  critical      0            0      55.867         0.000
    Relay          1      1          120       0.000         0.003
    Valve          1      1          120       0.000         0.004
    Total                                     55.867         0.007

    Load   Longest behind  Made up kWh  Expired kWh  Still owed kWh
    Relay              89        0.000        0.001           0.000
    Valve              62        0.000        0.002           0.000
    Total                        0.000        0.003           0.000

    """

  expect run_on(file, "--limit 20 --hours 2 --seed 7 --every 60") == CommandResult { stdout }
}
