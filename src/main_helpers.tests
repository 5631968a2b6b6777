// What main.tests and the main_*.tests files share. They run the real main on a simulated machine.
import server/scenarios { CommandResult }
import ./helpers { english }
import ./main

// The machine starts with the English grammar in the file "english".
pub fn with_tool(scene: fn()) {
  scenarios.run(main.main, autostart: false, files: [("english", english)], scene)
}

pub fn printed(text: Str) -> CommandResult { CommandResult { stdout: text } }

pub fn failed(exit_code: u8, message: Str) -> CommandResult {
  CommandResult { exit_code, stderr: "librarian: {message}\n" }
}
