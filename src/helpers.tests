// What the tests of the whole command share. They run the real main on a simulated machine.
import server/scenarios { CommandResult, run_command }
import ./main

// The headings that every file of loads needs.
pub const header = "name,rating_kw,priority,min_off_minutes,critical"

// Runs the command on `file`, which it knows as loads.csv.
pub fn run_on(file: [u8], options: Str) -> CommandResult {
  var result = CommandResult {}
  with_loads(file, () => { result = run_command("loads.csv {options}") })
  result
}

// Runs `scene` on a machine that has `file` as loads.csv. Most tests only need `run_on`.
pub fn with_loads(file: [u8], scene: fn()) {
  scenarios.run(main.main, autostart: false, files: [("loads.csv", file)], scene)
}

// How the command ends when it refuses an option or a file.
pub fn refusal(message: Str) -> CommandResult {
  CommandResult { exit_code: 2, stderr: "demand-limiter: {message}\n" }
}
