// Helpers for the tests in command/, which run the real main on a simulated machine.
import server/scenarios { CommandResult }

pub fn with_tool(scene: fn()) { scenarios.run(main, autostart: false, scene) }

pub fn rejection(reason: Str) -> CommandResult {
  CommandResult { exit_code: 1, stderr: "satin: rejected: {reason}\n" }
}
