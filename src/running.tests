// Runs the real main on a simulated machine. A test that uses these says `with scenarios`.
import server/scenarios { CommandResult, run_command }
import ./main

// Runs the scene on a machine whose file "tour" has these contents.
pub fn with_tour(file: [u8], scene: fn()) {
  scenarios.run(main.main, autostart: false, files: [("tour", file)], scene)
}

// Runs one command on such a machine, as in `run_on(file, "sheet tour --to 8")`.
pub fn run_on(file: [u8], command: Str) -> CommandResult {
  var outcome: CommandResult? = none
  with_tour(file, () => { outcome = run_command(command) })
  outcome else panic("the scene was run")
}

// Runs a command that has to succeed, and returns its lines without their layout: blank ones are
// dropped, and words are one space apart. That's how the model writes a report.
pub fn words_printed(file: [u8], command: Str) -> List<Text> {
  outcome = run_on(file, command)
  expect outcome.exit_code == 0 and outcome.stderr == ""

  lines = outcome.stdout.lines().filter(line => not line.is_blank())
  lines.map(line => line.words().list().join(" "))
}

// A report, with its last newline added.
pub fn printed(report: Str) -> CommandResult { CommandResult { stdout: "{report}\n" } }

pub fn refused(exit_code: u8, message: Str) -> CommandResult {
  CommandResult { exit_code, stderr: "tour-prices: {message}\n" }
}

pub fn wrong_option(message: Str) -> CommandResult { refused(2, "{message} (see --help)") }
