// The tests in this folder run the real main on a simulated machine, and share these helpers.
import io
import server/scenarios { CommandResult, read_file, run_command, write_file }
import ../main

// Runs a test's commands on a machine whose file targets.json holds `source`.
pub fn with_targets(source: Str, scene: fn()) {
  scenarios.run(main.main, autostart: false, files: [("targets.json", source)], scene)
}

// A command that ran to its end, and printed these lines.
pub fn reported(exit_code: Int, lines: [Str]) -> CommandResult {
  CommandResult { exit_code, stdout: lines.join("\n") + "\n" }
}

// A command that was refused with this message, after listing any contradictions.
pub fn refused(exit_code: Int, message: Str, contradictions: [Str] = []) -> CommandResult {
  listed = contradictions.map(line => "{line}\n").join("")
  CommandResult { exit_code, stderr: "{listed}invent-players: {message}\n" }
}

// `arguments` are the table and any options.
pub fn compared(arguments: Str, rows: [Str]) -> CommandResult {
  write_file("mine.csv", rows.join("\n") + "\n")
  run_command("compare targets.json {arguments} mine.csv")
}

// Lists everything in the current folder, hidden or not, with each file's text.
pub fn everything() -> List<(Text, Text?)> {
  paths = scenarios.main_host().run_function(() => io.walk(".", _ => true).map(entry => entry.name))
  paths.map(path => (path, read_file(path)))
}
