// How the whole command reads a file's headings.
import server/scenarios { CommandResult }
import ./helpers { header, refusal, run_on }

test "a setting is used however its heading is spaced" with scenarios {
  min_on = each("\u{200b}min_on_minutes\u{a0}", "min on minutes", "min_on_minutes\u{a0}")
  file = """
    Name,Rating kW,priority,MinOffMinutes,critical,Catch-up percent,{min_on},Minor faults
    Lights,50,9,0,yes,,,none
    Chiller,60,2,10,no,100,8,leak

    """

  // The first test in min_on.tests has this file's report in full.
  plain = """
    {header},catch_up_percent,catch_up_minutes,min_on_minutes
    Lights,50.000,9,0,yes,,,
    Chiller,60.000,2,10,no,100,,8

    """

  options = "--limit 85 --hours 1 --seed 9 --every 60"
  expect run_on(file, options) == run_on(plain, options)
  expect run_on(file, options) != run_on(plain.replace(",,8", ",,"), options)
}

test "a heading that only begins like an optional one is refused, and quoted" with scenarios {
  (typed, quoted) = each(
    ("Minimum on time", "Minimum on time"),
    ("Catch-up %", "Catch-up %"),
    ("Catch-up notes", "Catch-up notes"),
    ("min_on", "min_on"),
    (" Min\u{a0}on\u{200b} ", " Min\u{a0}on\u{200b} "),
    ("\"min\u{200f} on\n\u{1b}[2J \"\"a\\b\"\"\"", "min on\u{fffd}\u{fffd}[2J \"a\\b\""),
  )
  expect run_on("{header},{typed}\nChiller,90,2,20,no,10\n", "--limit 100") == refusal(
    "loads.csv: the heading \"{quoted}\" is too close to an optional one to be ignored: "
      + "those are catch_up_percent, catch_up_minutes and min_on_minutes"
  )
}

test "two spellings of one heading are a repeat" with scenarios {
  file = "{header},min_on_minutes,min on minutes\nChiller,90,2,20,no,10,5\n"
  expect run_on(file, "--limit 100")
    == refusal("loads.csv: two columns have the same name, on line 1")
}

test "a spreadsheet's export is replayed, with its names made safe to print" with scenarios {
  file = "\u{feff}Critical,Notes,Name,Priority,Notes,Rating kW,Min off minutes\r\n"
    + "Yes,roof,\"Lifts, east\",9,,50,0\r\n"
    + "No,,\"Pump\u{200f}\tB\",1,new,30.5,10\r\n"

  stdout = """
    day 1 00:51  shed     Pump\u{fffd}B: drawing 57.531 kW, but the window allows 56.370 kW
    day 1 01:00  demand   45.610 kW (57.243 kW without the limiter)

    Limit                     57.000 kW
    Peak without the limiter  57.336 kW  at day 1 00:57
    Peak with the limiter     56.975 kW  at day 1 00:51
    Peak avoided               0.361 kW

    The rolling demand never went over the limit.

    Load         Priority  Sheds  Minutes off  Served kWh  Deferred kWh
    Lifts, east  critical      0            0      36.798         0.000
    Pump\u{fffd}B              1      1            9      16.036         2.908
    Total                                          52.834         2.908

    """

  expect run_on(file, "--limit 57 --hours 1 --seed 3 --every 60") == CommandResult { stdout }
}

test "a missing column is named, with the headings that went unused" with scenarios {
  heading = each("Rating (kW)", " RATING (KW)")
  file = "name,{heading},priority,min_off_minutes,critical\nPump,10,1,5,no\n"
  expect run_on(file, "--limit 100") == refusal(
    "loads.csv: rating_kw: there's no column with this name "
      + "(no field matches 'rating (kw) (column 2)'), on line 2"
  )
}

test "a file with only headings is refused" with scenarios {
  expect run_on("{header}\n", "--limit 100") == refusal("loads.csv: there are no loads")
}
