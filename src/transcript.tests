// Helpers that run a script through the real main, and check all that it prints.
import server/scenarios { CommandResult, run_command }
import ./main

pub fn with_tool(scene: fn()) { scenarios.run(main.main, autostart: false, scene) }

// The script's lines may be separated by semicolons.
pub fn check(script: Str, output: Str, mistake: Str? = none) {
  expect run_command("run db", input: script.replace(";", "\n")) == CommandResult {
    exit_code: if mistake is none { 0 } else { 1 },
    stdout: "{output}\n",
    stderr: if mistake is some(message) { "tsorder: {message}\n" } else { "" },
  }
}
