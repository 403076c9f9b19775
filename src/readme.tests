// Checks that README.md's examples run as they're shown, and the figures in its warnings.
import server/scenarios
import ./helpers { header, run_on }

const readme: Str = embed "../README.md"
const examples: [(Str, [u8])] = embed "../examples/"

fn example(path: Str) -> Text {
  (_, contents) = examples.first_where(((name, _)) => path == "examples/{name}")
    else panic("there's no such example")
  contents.utf8_lossy()
}

// What a command prints that either shows an example or replays it.
fn output_of(command: Str) -> Text {
  if command.strip_prefix("cat ") is some(path) { return example(path) }
  arguments = command.strip_prefix("tmp/demand-limiter ") else panic("there's no such command")
  (path, options) = arguments.cut(' ')
  result = run_on(example(path), options else "")
  expect result.exit_code == 0
  result.stdout
}

test "each command in README.md prints what's shown below it" with scenarios {
  var commands = 0
  for block in readme.split_text("```").list().filter(text => text.starts_with("console\n")) {
    for shown in block.split_text("$ ").list()[1..] {
      (command, some(expected)) = shown.cut('\n') else panic("a command has a line of its own")
      output = output_of(command)
      match expected.cut_text("...\n") {
        (start, some(end)) => expect output.starts_with(start) and output.ends_with(end)
        (_, none) => expect output == expected
      }

      commands += 1
    }
  }

  expect commands == readme.count("\n$ ") and commands > 0
}

test "near the limit, catch-up costs the depot's chiller most of its energy" with scenarios {
  options = "--limit 130 --hours 720 --every 43200"
  depot = example("examples/depot.csv")

  // It's served 2,490 kWh and makes up 1,818, which come to 4,308.
  report = run_on(depot, options).stdout
  expect report.contains("\nChiller                    2    729        39969    2490.098  ")
  expect report.contains("\nChiller                43196     1817.566  ")

  plain = depot.lines().map(line => line.split(',').list()[..5].join(",")).join("\n")
  expect run_on(plain, options).stdout
    .contains("\nChiller                    2     90        25943   13138.517  ")
}

test "a large load can wait forever among small equals, but not above them" with scenarios {
  (priority, figures) = each((1, "1      1        43199"), (2, "2      0            0"))
  var file = "{header}\nBus charger,100,{priority},15,no\n"
  for i in 1..=8 { file.add("Charger {i},22,1,15,no\n") }
  expect run_on(file, "--limit 100 --hours 720 --every 43200").stdout
    .contains("\nBus charger         {figures}  ")
}
