// Fitting the lap to the band, with --tempo.
import server/scenarios { CommandResult, read_file, run_command }
import ./tool { duo, with_tool }

// Checks the whole cue sheet, and that the picture has the same sum for its lap.
fn expect_fitted(stage: Str, options: Str, sheet: Str) {
  with_tool(() => {
    expect run_command("- -o a.svg {options}", input: stage) == CommandResult { stdout: sheet }
    expect read_file("a.svg")?.contains(">{sheet.lines()[2].trim_prefix("One lap: ")}<") == true
  })
}

test "a tempo shortens the bow until the lap is whole beats" with scenarios {
  sheet = """
    Found an endless round of 2 stops.
    The longest gap for a bow is 3.00 s, at 0.40 s, after Saucer.
    One lap: 50 running + 35 spinning + 65 bowing = 150 frames (6.00 s)
    At 120 beats a minute, one lap is 12 beats.

    seconds  frame  plate   spin  bow  run
       0.00      0  Saucer    10   65   25
       4.00    100  Dish      25        25

    plate   visits   lasts  longest wait  margin
    Saucer       1  6.00 s        5.60 s  0.40 s
    Dish         1  6.00 s        5.00 s  1.00 s

    """
  expect_fitted(duo, "--tempo 120", sheet)
}

test "a tempo shortens a bow that --bow has already limited" with scenarios {
  sheet = """
    Found an endless round of 2 stops.
    The longest gap for a bow is 3.00 s, at 0.40 s, after Saucer.
    One lap: 50 running + 35 spinning + 25 bowing = 110 frames (4.40 s)
    At 150 beats a minute, one lap is 11 beats.

    seconds  frame  plate   spin  bow  run
       0.00      0  Saucer    10   25   25
       2.40     60  Dish      25        25

    plate   visits   lasts  longest wait  margin
    Saucer       1  6.00 s        4.00 s  2.00 s
    Dish         1  6.00 s        3.40 s  2.60 s

    """
  expect_fitted(duo, "--tempo 150 --bow 1.2s", sheet)
}

test "a lap that fits already is kept, and may be one beat" with scenarios {
  stage = """
    speed 2
    plate Saucer at 0 0 lasts 1.6 spin 0.4
    """
  sheet = """
    Found an endless round of 1 stop.
    The longest gap for a bow is 1.60 s, at 0.40 s, after Saucer.
    One lap: 0 running + 10 spinning + 40 bowing = 50 frames (2.00 s)
    At 30 beats a minute, one lap is 1 beat.

    seconds  frame  plate   spin  bow  run
       0.00      0  Saucer    10   40    0

    plate   visits   lasts  longest wait  margin
    Saucer       1  1.60 s        1.60 s  0.00 s

    """
  expect_fitted(stage, "--tempo 30", sheet)
}

test "a lap of a whole minute fits even an awkward tempo" with scenarios {
  stage = """
    speed 2
    plate Charger at 0 0 lasts 60 spin 1
    """
  sheet = """
    Found an endless round of 1 stop.
    The longest gap for a bow is 60.00 s, at 1.00 s, after Charger.
    One lap: 0 running + 25 spinning + 1475 bowing = 1,500 frames (60.00 s)
    At 121 beats a minute, one lap is 121 beats.

    seconds  frame  plate    spin   bow  run
       0.00      0  Charger    25  1475    0

    plate    visits    lasts  longest wait  margin
    Charger       1  60.00 s       59.00 s  1.00 s

    """
  expect_fitted(stage, "--tempo 121", sheet)
}

test "the bow may shrink to nothing" with scenarios {
  sheet = """
    Found an endless round of 2 stops.
    The longest gap for a bow is 3.00 s, at 0.40 s, after Saucer.
    One lap: 50 running + 35 spinning + 0 bowing = 85 frames (3.40 s)
    At 300 beats a minute, one lap is 17 beats.

    seconds  frame  plate   spin  bow  run
       0.00      0  Saucer    10        25
       1.40     35  Dish      25        25

    plate   visits   lasts  longest wait  margin
    Saucer       1  6.00 s        3.00 s  3.00 s
    Dish         1  6.00 s        2.40 s  3.60 s

    """
  expect_fitted(duo, "--tempo 300 --bow 0.08s", sheet)
}

test "a tempo never takes the bow past --bow or the gap, though a frame more would fit"
    with scenarios {
  (stage, options) = each((duo, " --bow 2.599s"), (duo.replace("lasts 6", "lasts 5.56"), ""))
  with_tool(() => {
    expect run_command("- -o a.svg --tempo 120{options}", input: stage).stdout.lines()[2..4] == [
      "One lap: 50 running + 35 spinning + 40 bowing = 125 frames (5.00 s)",
      "At 120 beats a minute, one lap is 10 beats.",
    ]
  })
}

test "a lap that no bow fits is printed as it was" with scenarios {
  sheet = """
    Found an endless round of 2 stops.
    The longest gap for a bow is 3.00 s, at 0.40 s, after Saucer.
    One lap: 50 running + 35 spinning + 14 bowing = 99 frames (3.96 s)
    At 120 beats a minute, no bow makes the lap fit.

    seconds  frame  plate   spin  bow  run
       0.00      0  Saucer    10   14   25
       1.96     49  Dish      25        25

    plate   visits   lasts  longest wait  margin
    Saucer       1  6.00 s        3.56 s  2.44 s
    Dish         1  6.00 s        2.96 s  3.04 s

    """
  expect_fitted(duo, "--tempo 120 --bow 0.56s", sheet)
}

// At 120, only a bow that's a frame over --bow would fit. At 121, a lap would have to be a minute.
test "if no bow will do, the sheet says so and nothing else changes" with scenarios {
  (tempo, options) = each((120, " --bow 0.56s"), (121, ""), (121, " --opening"))
  with_tool(() => {
    free = run_command("duo{options}")
    var lines = free.stderr.split('\n').map(line => "{line}")
    lines.insert(3, "At {tempo} beats a minute, no bow makes the lap fit.")
    expect run_command("duo --tempo {tempo}{options}")
      == CommandResult { stdout: free.stdout, stderr: lines.join("\n") }
  })
}

test "an opening leads into the fitted lap" with scenarios {
  stage = """
    speed 2
    plate Saucer at 0 0 lasts 6 spin 0.4 launch 2
    plate Dish at 2 0 lasts 6 spin 1 launch 3
    """
  sheet = """
    Found an endless round of 2 stops.
    The longest gap for a bow is 3.00 s, at 0.40 s, after Saucer.
    One lap: 50 running + 35 spinning + 65 bowing = 150 frames (6.00 s)
    At 90 beats a minute, one lap is 9 beats.

    seconds  frame  plate   spin  bow  run
       0.00      0  Saucer    10   65   25
       4.00    100  Dish      25        25

    plate   visits   lasts  longest wait  margin
    Saucer       1  6.00 s        5.60 s  0.40 s
    Dish         1  6.00 s        5.00 s  1.00 s

    The opening joins the round at its frame 0, at Saucer.
    Opening: 50 running + 125 launching + 0 spinning = 175 frames (7.00 s)

    seconds  frame  plate   launch  spin  run
       0.00      0  Saucer      50         25
       3.00     75  Dish        75         25

    """
  expect_fitted(stage, "--tempo 90 --opening", sheet)
}

test "a tempo that isn't a whole number from 30 to 300 is bad input" with scenarios {
  tempo = each("301", "92.5", "29", "0", "-120", "120.0", "fast", "", "99999999999999999999")
  with_tool(() => {
    result = run_command("- -o a.svg --tempo={tempo}", input: duo)
    expect result.exit_code == 2 and result.stdout == "" and result.stderr.contains("--tempo")
    expect read_file("a.svg") is none
  })
}
