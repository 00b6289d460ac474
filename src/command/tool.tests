// The tests in this folder run the real main on a simulated machine, with a file for each subject.
// This one has what they share.
import server/scenarios { CommandResult }
import ../main

pub const duo = """
  speed 2
  plate Saucer at 0 0 lasts 4 spin 0.4
  plate Platter at 2 0 lasts 10 spin 1
  """

pub const saucer_and_dish = """
  speed 2
  plate Saucer at 0 0 lasts 6 spin 0.4
  plate Dish at 2 0 lasts 6 spin 1
  """

pub fn with_tool(scene: fn()) {
  scenarios.run(main.main, autostart: false, files: [("duo", duo)], scene)
}

pub fn refusal(message: Str) -> CommandResult {
  CommandResult { exit_code: 2, stderr: "plates: {message}\n" }
}
