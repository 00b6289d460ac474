// The tests in this folder run the real main on a simulated machine, with a file for each subject.
// This one has what they share.
import server/scenarios { CommandResult }
import ../main

// A test that needs another pair of plates changes a few words of this one.
pub const duo = """
  speed 2
  plate Saucer at 0 0 lasts 6 spin 0.4
  plate Dish at 2 0 lasts 6 spin 1
  """

// The machine starts with one file, `duo`.
pub fn with_tool(scene: fn()) {
  scenarios.run(main.main, autostart: false, files: [("duo", duo)], scene)
}

pub fn refusal(message: Str) -> CommandResult {
  CommandResult { exit_code: 2, stderr: "plates: {message}\n" }
}
