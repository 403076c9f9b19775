// Runs the real main on a file of loads, for the tests that compare whole reports.
import server/scenarios { CommandResult, run_command }
import ./main

pub fn replay(file: Str, options: Str) -> CommandResult {
  var result = CommandResult {}
  scenarios.run(main.main, autostart: false, () => {
    scenarios.write_file("loads.csv", file)
    result = run_command("loads.csv {options}")
  })

  result
}
