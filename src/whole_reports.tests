// What the whole command says of loads that have neither catch-up nor a minimum on time.
import server/scenarios { CommandResult }
import ./helpers { header, run_on }

test "critical loads alone can go over the limit, and each interval is listed" with scenarios {
  file = """
    {header}
    Lights,100.000,9,0,yes
    Lifts,20.000,0,0,yes

    """

  stdout = """
    day 1 08:20  demand   90.310 kW (90.310 kW without the limiter)  OVER THE LIMIT
    day 1 16:40  demand   68.304 kW (68.304 kW without the limiter)
    day 2 00:00  demand   84.263 kW (84.263 kW without the limiter)  OVER THE LIMIT

    Limit                     72.000 kW
    Peak without the limiter  94.316 kW  at day 1 13:19
    Peak with the limiter     94.316 kW  at day 1 13:19
    Peak avoided               0.000 kW

    Over the limit, with every sheddable load off:
      day 1 00:37 to day 1 01:11 (34 min), up to 74.527 kW
      day 1 06:41 to day 1 16:31 (590 min), up to 94.316 kW
      day 1 20:06 to day 2 00:00 (234 min), up to 92.656 kW

    Load    Priority  Sheds  Minutes off  Served kWh  Deferred kWh
    Lights  critical      0            0    1535.996         0.000
    Lifts   critical      0            0     292.038         0.000
    Total                                   1828.034         0.000

    """

  expect run_on(file, "--limit 72 --every 500") == CommandResult { stdout }
}

test "equals take turns, and a priority can be negative" with scenarios {
  file = """
    {header}
    Lights,60.000,9,0,yes
    West,20.000,-1,0,no
    East,20.000,-1,0,no
    Pump,10.000,0,3,no

    """

  stdout = """
    day 1 00:01  shed     West: drawing 74.144 kW, but the window allows 60.909 kW
    day 1 00:05  shed     East: drawing 60.595 kW, but the window allows 60.372 kW
    day 1 00:06  restore  East: off 1 min (minimum 0), and 60.795 kW fits in 61.000 kW
    day 1 00:15  demand   60.998 kW (75.003 kW without the limiter)
    day 1 00:15  shed     East: drawing 62.043 kW, but the window allows 62.005 kW
    day 1 00:30  demand   47.730 kW (76.363 kW without the limiter)
    day 1 00:34  restore  West: off 33 min (minimum 0), and 60.993 kW fits in 61.000 kW
    day 1 00:45  demand   57.168 kW (76.403 kW without the limiter)
    day 1 01:00  demand   59.460 kW (75.332 kW without the limiter)

    Limit                     61.000 kW
    Peak without the limiter  76.503 kW  at day 1 00:38
    Peak with the limiter     60.998 kW  at day 1 00:15
    Peak avoided              15.505 kW

    The rolling demand never went over the limit.

    Load    Priority  Sheds  Minutes off  Served kWh  Deferred kWh
    Lights  critical      0            0      39.275         0.000
    West          -1      1           33       6.235         7.669
    East          -1      2           46       3.127        11.768
    Pump           0      0            0       7.702         0.000
    Total                                     56.339        19.437

    """

  expect run_on(file, "--limit 61 --hours 1 --seed 3") == CommandResult { stdout }
}

test "a load is restored between two intervals over the limit" with scenarios {
  file = """
    {header}
    Lights,100.000,9,0,yes
    Fan,2.000,1,5,no

    """

  stdout = """
    day 1 00:00  shed     Fan: drawing 60.600 kW, but the window allows 50.000 kW
    day 1 02:00  demand   50.163 kW (51.434 kW without the limiter)  OVER THE LIMIT
    day 1 02:00  restore  Fan: off 120 min (minimum 5), and 48.986 kW fits in 49.271 kW
    day 1 03:21  shed     Fan: drawing 50.192 kW, but the window allows 50.000 kW
    day 1 03:34  restore  Fan: off 13 min (minimum 5), and 49.934 kW fits in 50.000 kW
    day 1 03:54  shed     Fan: drawing 50.037 kW, but the window allows 50.000 kW
    day 1 04:00  demand   49.535 kW (50.010 kW without the limiter)
    day 1 06:00  demand   57.982 kW (58.950 kW without the limiter)  OVER THE LIMIT

    Limit                     50.000 kW
    Peak without the limiter  63.724 kW  at day 1 00:53
    Peak with the limiter     62.443 kW  at day 1 00:53
    Peak avoided               1.281 kW

    Over the limit, with every sheddable load off:
      day 1 00:12 to day 1 02:00 (108 min), up to 62.443 kW
      day 1 04:05 to day 1 06:00 (115 min), up to 61.437 kW

    Load    Priority  Sheds  Minutes off  Served kWh  Deferred kWh
    Lights  critical      0            0     324.848         0.000
    Fan            1      3          259       2.133         4.900
    Total                                    326.981         4.900

    """

  expect run_on(file, "--limit 50 --hours 6 --seed 1 --every 120") == CommandResult { stdout }
}
