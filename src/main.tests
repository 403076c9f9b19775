// The command's options, its refusals, and the names that it prints.
import tasks
import server/scenarios { run_command, start_command }
import ./helpers { header, refusal, run_on, with_loads }

const office: [u8] = embed "../examples/office.csv"
const depot: [u8] = embed "../examples/depot.csv"

test "the timeline has the switches among the readings, and ends with a reading" with scenarios {
  result = run_on(office, "--limit 400 --hours 1 --every 45")
  expect result.exit_code == 0
  expect result.stdout.lines().first_items(4) == [
    "day 1 00:32  shed     Car chargers east: drawing 402.737 kW, but the window allows 397.945 kW",
    "day 1 00:45  demand   377.300 kW (403.177 kW without the limiter)",
    "day 1 00:53  restore  Car chargers east: off 21 min (minimum 15), and 399.879 kW fits in 400.000 kW",
    "day 1 01:00  demand   384.465 kW (400.495 kW without the limiter)",
  ]
}

test "the depot's vans get charged" with scenarios {
  lines = run_on(depot, "--limit 150 --hours 2 --seed 7 --every 60").stdout.lines()
  expect lines.has(
    "day 1 01:30  settled  Van chargers: behind 79 min, made up 12.960 kWh, expired 0.000 kWh"
  )
  expect lines.last_items(4) == [
    "Load          Longest behind  Made up kWh  Expired kWh  Still owed kWh",
    "Chiller                    0        0.000        0.000           0.000",
    "Van chargers              79       12.960        0.000           0.000",
    "Total                              12.960        0.000           0.000",
  ]
}

test "the seed decides the replay" with scenarios {
  first = run_on(office, "--limit 400 --hours 2 --seed 7")
  expect run_on(office, "--limit 400 --hours 2 --seed 7") == first
  expect run_on(office, "--limit 400 --hours 2 --seed 8") != first
}

test "a bad option or file is refused before anything is printed" with scenarios {
  expect run_on(office, "") == refusal("--limit is needed (see --help)")
  expect run_on(office, "--limit 0")
    == refusal("--limit: must be above 0 and at most 1,000,000 kW (see --help)")
  expect run_on(office, "--limit 1 --hours 0")
    == refusal("--hours must be 1 to 1000000 (see --help)")
  expect run_on(office, "--limit 1 --every 0")
    == refusal("--every: must be at least 1 (see --help)")
  with_loads(office, () => {
    scenarios.write_file("empty.csv", "")
    expect run_command("x --limit 1") == refusal("x: no such file or folder")
    expect run_command("empty.csv --limit 1") == refusal("empty.csv: there are no loads")
  })
}

test "a row that's pasted twice is refused, even if its name only looks the same" with scenarios {
  (first, second) = each(("Pump", "Pump\u{200b}"), ("Pump 1", "pump\u{a0}1"))
  file = "{header}\n{first},10,1,5,no\n{second},10,1,5,no\n"
  expect run_on(file, "--limit 100")
    == refusal("loads.csv: name: an earlier load has the same name, on line 3")
}

const printable: List<Text> = [" ", "é", "א"]

// What might be in a name, most of which a report can't print as it is.
const oddities: List<Text> = printable + [
  "",
  "\t",
  "\n",
  "\u{1b}",
  "\u{85}",
  "\u{61c}",
  "\u{200e}",
  "\u{200f}",
  "\u{2028}",
  "\u{202e}",
  "\u{2066}",
  "\u{fffd}",
]

test "each load has one name of its own, in both the timeline and the summary" with scenarios {
  (first, second) = (oddities[each(0..oddities.size)], oddities[each(0..oddities.size)])
  are_spaces = [first, second].all(odd => odd is " " | "\t" | "\n" | "\u{85}" | "\u{2028}")
  file = "{header}\n\"<{first}>\",100,1,0,no\n\"<{second}>\",100,2,0,no\n"
  result = run_on(file, "--limit 1 --hours 1")
  if result.stderr.contains("an earlier load has the same name") {
    // Two names that can be told apart both in the file and in print are never refused.
    expect first == second or are_spaces or not (printable.has(first) or printable.has(second))
    return
  }

  expect not are_spaces

  // Each load is shed once, and then has a row.
  names = result.stdout.split('<').list()[1..].map(rest => rest.cut('>').0)
  expect names.size == 4 and names[..2] == names[2..] and names[0] != names[1]
}

// Changes one byte of a valid input, or truncates the input there.
test "a damaged file is refused or replayed, with no panic or hang" (position: u16, new_byte: u8?) {
  var input = copy office
  index = Int(position) % input.size
  if new_byte is some(byte) { input[index] = byte } else { input.truncate(index) }
  expect tasks.isolated(limits: tasks.Limits { cpu: :total(1s), memory: 1 << 28 }, () => {
    building = loads.parse(input.utf8_lossy()) catch _ { return 0 }
    var replay = Replay.new(building, 1)
    replay.step(Profiles.new(building, 1).demands(0)).size
  }) succeeds
}

test "a reader that goes away ends the tool with 141" with scenarios {
  with_loads(office, () => {
    process = start_command("loads.csv --limit 400")
    process.close_output()
    expect process.wait_for_exit(1m) == 141
  })
}
