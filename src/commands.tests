// Runs the real main on a simulated machine, and describes how it should end.
import server/scenarios { CommandResult, run_command, write_file }
import ./main

// In both inputs, a semicolon and a space stand for a line break.
pub fn run_audit(declarations: Str, trace: Str, options: Str = "") -> CommandResult {
  var ran = CommandResult {}
  scenarios.run(main.main, autostart: false, () => {
    write_file("steps", declarations.replace("; ", "\n"))
    ran = run_command("steps - {options}", input: trace.replace("; ", "\n"))
  })

  ran
}

pub fn passing(report: Str) -> CommandResult { CommandResult { stdout: "{report}\n" } }

pub fn failing(report: Str) -> CommandResult {
  CommandResult { exit_code: 1, stdout: "{report}\n" }
}

// For `--format additions`.
pub fn proposing(additions: Str) -> CommandResult { failing("\n{additions}") }

pub fn refusal(message: Str) -> CommandResult {
  CommandResult { exit_code: 2, stderr: "buildaudit: {message}\n" }
}
