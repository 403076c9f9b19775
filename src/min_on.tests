// What the whole command says of loads that are spared for a minimum on time.
import server/scenarios { CommandResult }
import ./helpers { header, refusal, run_on }

test "a chiller runs for its minimum on time, with its catch-up" with scenarios {
  file = """
    {header},catch_up_percent,catch_up_minutes,min_on_minutes
    Lights,50.000,9,0,yes,,,
    Chiller,60.000,2,10,no,100,,8

    """

  stdout = """
    day 1 00:13  shed     Chiller: drawing 85.865 kW, but the window allows 83.872 kW
    day 1 00:25  restore  Chiller: off 12 min (minimum 10), and 84.798 kW fits in 85.000 kW
    day 1 00:33  shed     Chiller: drawing 98.846 kW, but the window allows 37.405 kW (14.780 kW is catch-up)
    day 1 00:48  restore  Chiller: off 15 min (minimum 10), and 84.976 kW fits in 85.000 kW
    day 1 00:56  shed     Chiller: drawing 99.041 kW, but the window allows 36.269 kW (15.877 kW is catch-up)
    day 1 01:00  demand   70.283 kW (84.046 kW without the limiter)

    Limit                     85.000 kW
    Peak without the limiter  85.866 kW  at day 1 00:20
    Peak with the limiter     79.639 kW  at day 1 00:15
    Peak avoided               6.227 kW

    The rolling demand never went over the limit.

    Load     Priority  Sheds  Minutes off  Served kWh  Deferred kWh
    Lights   critical      0            0      39.464         0.000
    Chiller         2      3           31      22.003        23.443
    Total                                      61.467        23.443

    Load     Longest behind  Made up kWh  Expired kWh  Still owed kWh
    Chiller              47        3.497        0.000          19.946
    Total                          3.497        0.000          19.946

    """

  expect run_on(file, "--limit 85 --hours 1 --seed 9 --every 60") == CommandResult { stdout }
}

test "loads of equal priority each have their own time" with scenarios {
  file = """
    {header},catch_up_percent,catch_up_minutes,min_on_minutes
    Lights,50.000,9,0,yes,,,
    Chiller,60.000,2,10,no,100,,7
    Charger,30.000,2,10,no,100,,6

    """

  stdout = """
    day 1 00:13  shed     Chiller: drawing 103.647 kW, but the window allows 97.215 kW
    day 1 00:33  restore  Chiller: off 20 min (minimum 10), and 103.932 kW fits in 104.000 kW
    day 1 00:40  shed     Charger: drawing 118.215 kW, but the window allows 94.743 kW (15.451 kW is catch-up)
    day 1 00:40  shed     Chiller: drawing 95.985 kW, but the window allows 94.743 kW (15.451 kW is catch-up)
    day 1 00:50  restore  Chiller: off 10 min (minimum 10), and 81.391 kW fits in 104.000 kW
    day 1 00:50  restore  Charger: off 10 min (minimum 10), and 102.881 kW fits in 104.000 kW
    day 1 00:56  shed     Charger: drawing 128.540 kW, but the window allows 67.275 kW (25.422 kW is catch-up)
    day 1 00:57  shed     Chiller: drawing 98.652 kW, but the window allows 62.335 kW (16.865 kW is catch-up)
    day 1 01:00  demand   76.419 kW (102.930 kW without the limiter)

    Limit                     104.000 kW
    Peak without the limiter  105.093 kW  at day 1 00:15
    Peak with the limiter      98.758 kW  at day 1 00:15
    Peak avoided                6.335 kW

    The rolling demand never went over the limit.

    Load     Priority  Sheds  Minutes off  Served kWh  Deferred kWh
    Lights   critical      0            0      34.630         0.000
    Chiller         2      3           33      20.950        25.199
    Charger         2      2           14      18.074         5.057
    Total                                      73.654        30.256

    Load     Longest behind  Made up kWh  Expired kWh  Still owed kWh
    Chiller              47        3.107        0.000          22.092
    Charger              20        0.714        0.000           4.343
    Total                          3.821        0.000          26.435

    """

  expect run_on(file, "--limit 104 --hours 1 --seed 11 --every 60") == CommandResult { stdout }
}

test "a load that has had its time is shed in a spared one's place" with scenarios {
  file = """
    {header},min_on_minutes
    Lights,60.000,9,0,yes,
    East,30.000,1,5,no,60
    West,30.000,1,5,no,

    """

  stdout = """
    day 1 00:13  shed     East: drawing 67.542 kW, but the window allows 61.332 kW
    day 1 00:43  restore  East: off 30 min (minimum 5), and 65.832 kW fits in 66.000 kW
    day 1 01:00  demand   65.167 kW (65.167 kW without the limiter)
    day 1 01:08  shed     West: drawing 67.052 kW, but the window allows 66.067 kW
    day 1 01:27  restore  West: off 19 min (minimum 5), and 65.953 kW fits in 66.000 kW
    day 1 01:41  shed     West: drawing 66.522 kW, but the window allows 66.293 kW
    day 1 02:00  demand   49.790 kW (66.847 kW without the limiter)

    Limit                     66.000 kW
    Peak without the limiter  67.469 kW  at day 1 00:25
    Peak with the limiter     65.926 kW  at day 1 01:08
    Peak avoided               1.543 kW

    The rolling demand never went over the limit.

    Load    Priority  Sheds  Minutes off  Served kWh  Deferred kWh
    Lights  critical      0            0      59.719         0.000
    East           1      1           30      28.472         9.043
    West           1      2           38      25.119        10.766
    Total                                    113.310        19.809

    """

  expect run_on(file, "--limit 66 --hours 2 --seed 12 --every 60") == CommandResult { stdout }
}

test "a less important load is shed, and the chiller is spared" with scenarios {
  file = """
    {header},catch_up_percent,catch_up_minutes,min_on_minutes
    Lights,50.000,9,0,yes,,,
    Chiller,60.000,2,10,no,100,,8
    Fan,8.000,1,5,no,,,0

    """

  stdout = """
    day 1 00:07  shed     Fan: drawing 88.850 kW, but the window allows 84.392 kW
    day 1 00:08  shed     Chiller: drawing 82.847 kW, but the window allows 75.042 kW
    day 1 00:18  restore  Chiller: off 10 min (minimum 10), and 80.456 kW fits in 82.000 kW
    day 1 00:26  shed     Chiller: drawing 96.228 kW, but the window allows 33.568 kW (17.148 kW is catch-up)
    day 1 00:36  restore  Chiller: off 10 min (minimum 10), and 79.348 kW fits in 82.000 kW
    day 1 00:44  shed     Chiller: drawing 97.670 kW, but the window allows 25.667 kW (19.180 kW is catch-up)
    day 1 00:54  restore  Chiller: off 10 min (minimum 10), and 75.749 kW fits in 82.000 kW
    day 1 00:54  restore  Fan: off 47 min (minimum 5), and 80.782 kW fits in 82.000 kW
    day 1 00:59  shed     Fan: drawing 101.788 kW, but the window allows 77.548 kW (22.325 kW is catch-up)
    day 1 01:00  demand   61.425 kW (81.366 kW without the limiter)

    Limit                     82.000 kW
    Peak without the limiter  88.774 kW  at day 1 00:15
    Peak with the limiter     68.279 kW  at day 1 00:51
    Peak avoided              20.495 kW

    The rolling demand never went over the limit.

    Load     Priority  Sheds  Minutes off  Served kWh  Deferred kWh
    Lights   critical      0            0      36.771         0.000
    Chiller         2      3           30      21.457        21.349
    Fan             1      2           48       1.089         4.216
    Total                                      59.317        25.565

    Load     Longest behind  Made up kWh  Expired kWh  Still owed kWh
    Chiller              52        5.893        0.000          15.456
    Total                          5.893        0.000          15.456

    """

  expect run_on(file, "--limit 82 --hours 1 --seed 17 --every 60") == CommandResult { stdout }
}

test "a load that was never restored is shed at once" with scenarios {
  file = """
    {header},min_on_minutes
    Lights,50.000,9,0,yes,30
    Heater,40.000,1,60,no,600

    """

  stdout = """
    day 1 00:00  shed     Heater: drawing 52.092 kW, but the window allows 45.000 kW
    day 1 01:00  demand   31.044 kW (56.290 kW without the limiter)

    Limit                     45.000 kW
    Peak without the limiter  56.593 kW  at day 1 00:54
    Peak with the limiter     31.222 kW  at day 1 00:53
    Peak avoided              25.371 kW

    The rolling demand never went over the limit.

    Load    Priority  Sheds  Minutes off  Served kWh  Deferred kWh
    Lights  critical      0            0      30.179         0.000
    Heater         1      1           60       0.000        24.378
    Total                                     30.179        24.378

    """

  expect run_on(file, "--limit 45 --hours 1 --seed 1 --every 60") == CommandResult { stdout }
}

test "a bad minimum on time is refused before anything is printed" with scenarios {
  (row, message) = each(
    ("Chiller,90,2,20,no,-1", "can't be negative"),
    ("Lights,90,9,0,yes,2.5", "must be a whole number"),
  )
  expect run_on("{header},min_on_minutes\n{row}\n", "--limit 100")
    == refusal("loads.csv: min_on_minutes: {message}, on line 2")
}
