// These tests run the real main on a simulated machine.
import server/scenarios { CommandResult, run_command, write_file }

const duo = """
  speed 2
  plate Saucer at 0 0 lasts 4 spin 0.4
  plate Platter at 2 0 lasts 10 spin 1
  """

fn with_tool(scene: fn()) {
  scenarios.run(main, autostart: false, files: [("duo", duo)], scene)
}

fn refusal(message: Str) -> CommandResult {
  CommandResult { exit_code: 2, stderr: "plates: {message}\n" }
}

test "reads a stage from a file or from standard input" with scenarios {
  with_tool(() => {
    expect run_command("duo") == CommandResult { stdout: "2 plates\n" }
    expect run_command("-", input: duo) == run_command("duo")
  })
}

test "says what's wrong with a stage, and where" with scenarios {
  with_tool(() => {
    write_file("twice", "speed 1\nspeed 2\n")
    write_file("binary", [u8(255)])
    expect run_command("twice") == refusal("twice: line 2: the speed was already given")
    expect run_command("binary") == refusal("binary: it isn't UTF-8 text")
    expect run_command("missing") == refusal("\"missing\": no such file or folder")
  })
}
