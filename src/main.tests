// These tests run the real main on a simulated machine.
import server/scenarios { CommandResult, read_file, run_command, write_file }

const duo = """
  speed 2
  plate Saucer at 0 0 lasts 4 spin 0.4
  plate Platter at 2 0 lasts 10 spin 1
  """

fn with_tool(scene: fn()) {
  scenarios.run(main, autostart: false, files: [("duo", duo)], scene)
}

fn refusal(message: Str) -> CommandResult {
  CommandResult { exit_code: 2, stderr: "plates: {message}\n" }
}

const duo_sheet = """
  Found an endless round of 2 stops.
  The longest gap for a bow is 1.00 s, at 0.40 s, after Saucer.
  One lap: 50 running + 35 spinning + 25 bowing = 110 frames (4.40 s)

  seconds  frame  plate    spin  bow  run
     0.00      0  Saucer     10   25   25
     2.40     60  Platter    25        25

  plate    visits    lasts  longest wait  margin
  Saucer        1   4.00 s        4.00 s  0.00 s
  Platter       1  10.00 s        3.40 s  6.60 s

  """

test "saves the picture and prints the cue sheet" with scenarios {
  with_tool(() => {
    expect run_command("duo -o duo.svg") == CommandResult { stdout: duo_sheet }
    svg = read_file("duo.svg") else panic("no picture")
    expect svg.starts_with("<svg ") and svg.ends_with("</svg>\n")
    expect svg.contains(`dur="4.40s"`)

    // With no file to save, the same picture is printed.
    expect run_command("-", input: duo) == CommandResult { stdout: svg, stderr: duo_sheet }
  })
}

test "never overwrites the stage, and says when the picture can't be saved" with scenarios {
  with_tool(() => {
    expect run_command("duo --out ./duo") == refusal("--out would overwrite a stage")
    expect read_file("duo") == duo
    expect run_command("duo -o nowhere/duo.svg").exit_code == 3
  })
}

test "never overwrites a stage that comes in through a pipe" with scenarios {
  with_tool(() => {
    expect run_command("- -o duo", input: duo).exit_code == 2
    expect read_file("duo") == duo
  })
}

test "--out replaces a file just if it isn't a stage, wherever the input came from" with scenarios {
  stages = [duo, "\u{feff}# Last year's\r\nplate Solo at 0 0 lasts 4 spin 1\r\nspeed 1"]
  before = each(stages[0], stages[1], "", "<svg/>", "speed is everything")
  (source, input) = each(("duo", ""), ("-", duo), ("-", duo.replace("speed 2", "speed 3")))
  with_tool(() => {
    write_file("kept", before)
    result = run_command("{source} -o kept", input: input)
    if stages.has(before) {
      expect result.exit_code == 2 and read_file("kept") == before
    } else {
      expect result.exit_code == 0 and read_file("kept")?.starts_with("<svg xmlns") == true
    }
  })
}

test "a shorter bow leaves the gap as it was, and shortens the loop" with scenarios {
  with_tool(() => {
    expect run_command("duo -o duo.svg --bow 0.5s").stdout.lines()[1..3] == [
      "The longest gap for a bow is 1.00 s, at 0.40 s, after Saucer.",
      "One lap: 50 running + 35 spinning + 12 bowing = 97 frames (3.88 s)",
    ]
    expect run_command("duo -o duo.svg --bow 1h") == CommandResult { stdout: duo_sheet }
    expect run_command("duo -o duo.svg --bow 0s").stdout.contains("+ 0 bowing = 85 frames")
    expect run_command("duo --bow=-1s").exit_code == 2
  })
}

const square = """
  speed 2
  plate A at 0 0 lasts 20 spin 1
  plate B at 2 0 lasts 20 spin 1
  plate C at 0 2 lasts 9 spin 1
  plate D at 2 2 lasts 20 spin 1
  """

test "the same seed gives the same output, and another may find another route" with scenarios {
  set_time_limit(120s)
  with_tool(() => {
    first = run_command("-", input: square)
    expect first.exit_code == 0 and run_command("- --seed 1", input: square) == first

    second = run_command("- --seed 2", input: square)
    expect second.exit_code == 0 and second.stderr != first.stderr
  })
}

test "says when there's no time to bow" with scenarios {
  with_tool(() => {
    result = run_command("- -o duo.svg", input: duo.replace("lasts 4", "lasts 3"))
    expect result.exit_code == 0 and result.stdout.lines()[1] == "There's no gap for a bow."
  })
}

test "with no route, says so and names the plate that falls" with scenarios {
  with_tool(() => {
    result = run_command("- -o duo.svg", input: duo.replace("lasts 4", "lasts 2.999"))
    expect result.exit_code == 1
    expect result.stdout.lines()[..2] == [
      "No route found: every order of visits drops a plate.",
      "In the best attempt, Saucer falls at 3.36 s, 0.04 s before she gets to it.",
    ]
    expect result.stdout.contains("3.00 s  0.04 s late")
  })
}

test "says what's wrong with a stage, and where" with scenarios {
  with_tool(() => {
    write_file("twice", "speed 1\nspeed 2\n")
    write_file("binary", [u8(255)])
    expect run_command("twice") == refusal("twice: line 2: the speed was already given")
    expect run_command("-", input: "speed 1") == refusal("-: there's no `plate` line")
    expect run_command("binary") == refusal("binary: it isn't UTF-8 text")
    expect run_command("missing") == refusal("\"missing\": no such file or folder")
  })
}

test "launches change nothing unless an opening is asked for" with scenarios {
  with_tool(() => {
    expect run_command("-", input: duo.replace("spin 1", "spin 1 launch 9")) == run_command("duo")
  })
}

test "a launch that's less than the spin is bad input" with scenarios {
  with_tool(() => {
    expect run_command("- -o a.svg", input: duo.replace("spin 0.4", "spin 0.4 launch 0.39"))
      == refusal("-: line 2: a launch can't take less time than the spin")
  })
}
