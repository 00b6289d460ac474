// These tests run the real main on a simulated machine.
import server/scenarios { CommandResult, read_file, read_file_bytes, run_command, write_file }
import ./viewer { Screen }

const duo = """
  speed 2
  plate Saucer at 0 0 lasts 4 spin 0.4
  plate Platter at 2 0 lasts 10 spin 1
  """

fn with_tool(scene: fn()) {
  scenarios.run(main, autostart: false, files: [("duo", duo)], scene)
}

fn refusal(message: Str) -> CommandResult {
  CommandResult { exit_code: 2, stderr: "plates: {message}\n" }
}

fn would_overwrite(name: Str) -> CommandResult {
  refusal("--out would overwrite {name}, which isn't a picture")
}

const duo_sheet = """
  Found an endless round of 2 stops.
  The longest gap for a bow is 1.00 s, at 0.40 s, after Saucer.
  One lap: 50 running + 35 spinning + 25 bowing = 110 frames (4.40 s)

  seconds  frame  plate    spin  bow  run
     0.00      0  Saucer     10   25   25
     2.40     60  Platter    25        25

  plate    visits    lasts  longest wait  margin
  Saucer        1   4.00 s        4.00 s  0.00 s
  Platter       1  10.00 s        3.40 s  6.60 s

  """

test "saves the picture and prints the cue sheet" with scenarios {
  with_tool(() => {
    expect run_command("duo -o duo.svg") == CommandResult { stdout: duo_sheet }
    svg = read_file("duo.svg") else panic("no picture")
    expect svg.starts_with("<svg ") and svg.ends_with("</svg>\n")
    expect svg.contains(`dur="4.40s"`)

    // With no file to save, the same picture is printed.
    expect run_command("-", input: duo) == CommandResult { stdout: svg, stderr: duo_sheet }
  })
}

test "never overwrites the stage, and says when the picture can't be saved" with scenarios {
  with_tool(() => {
    expect run_command("duo --out ./duo") == would_overwrite("./duo")
    expect read_file("duo") == duo
    expect run_command("duo -o nowhere/duo.svg").exit_code == 3
  })
}

test "never overwrites a stage that comes in through a pipe" with scenarios {
  with_tool(() => {
    expect run_command("- -o duo", input: duo).exit_code == 2
    expect read_file("duo") == duo
  })
}

// Returns how a file might begin. Only the first two can be an earlier picture, or nothing at all.
fn beginnings() -> List<Text> {
  pictures: List<Text> = ["", "<svg"]
  near_misses: List<Text> = ["<sv", "<SVG", " <svg", "\n", "\u{feff}<svg", "<?xml?><svg", "\u{0}"]
  stages: List<Text> = [duo, "\u{feff}# Last year's\r\nplate Solo at 0 0 lasts 4 spin 1\r\nspeed 1"]
  pictures + near_misses + stages
}

// A stage that comes in through a pipe can't be known by its name.
test "--out replaces an earlier picture or an empty file, and touches no other" (
  rest: List<u8>,
  is_piped: Bool,
) with scenarios {
  set_time_limit(120s)
  solo = "speed 1\nplate Solo at 0 0 lasts 0.04 spin 0.04"
  (source, input) = if is_piped { ("-", solo) } else { ("solo", "") }
  with_tool(() => {
    write_file("solo", solo)
    for beginning in beginnings() {
      before = concat([beginning, rest])
      write_file("kept", before)
      result = run_command("{source} -o kept", input: input)
      if before is [] | ['<', 's', 'v', 'g', ..] {
        expect result.exit_code == 0 and read_file("kept")?.starts_with("<svg xmlns") == true
      } else {
        expect result == would_overwrite("kept") and read_file_bytes("kept") == before
      }
    }
  })
}

test "--out spares a stage that has a mistake, and notes that mention a picture" with scenarios {
  (name, before) = each(
    ("b.stage", saucer_and_dish.replace("lasts 6 spin 0.4", "lasts 6s spin 0.4")),
    ("notes.svg", "Ask the band for 120.\n<svg/>\n"),
  )
  with_tool(() => {
    write_file(name, before)
    expect run_command("- -o {name}", input: saucer_and_dish) == would_overwrite(name)
    expect read_file(name) == before
  })
}

test "--out replaces an earlier picture with the fitted lap's" with scenarios {
  with_tool(() => {
    write_file("a.svg", "<svg xmlns=\"http://www.w3.org/2000/svg\"></svg>\n")
    expect run_command("- -o a.svg --tempo 120", input: saucer_and_dish).exit_code == 0
    expect read_file("a.svg") == run_command("- --tempo 120", input: saucer_and_dish).stdout
  })
}

test "a shorter bow leaves the gap as it was, and shortens the loop" with scenarios {
  with_tool(() => {
    expect run_command("duo -o duo.svg --bow 0.5s").stdout.lines()[1..3] == [
      "The longest gap for a bow is 1.00 s, at 0.40 s, after Saucer.",
      "One lap: 50 running + 35 spinning + 12 bowing = 97 frames (3.88 s)",
    ]
    expect run_command("duo -o duo.svg --bow 1h") == CommandResult { stdout: duo_sheet }
    expect run_command("duo -o duo.svg --bow 0s").stdout.contains("+ 0 bowing = 85 frames")
    expect run_command("duo --bow=-1s").exit_code == 2
  })
}

const square = """
  speed 2
  plate A at 0 0 lasts 20 spin 1
  plate B at 2 0 lasts 20 spin 1
  plate C at 0 2 lasts 9 spin 1
  plate D at 2 2 lasts 20 spin 1
  """

test "the same seed gives the same output, and another may find another route" with scenarios {
  set_time_limit(120s)
  with_tool(() => {
    first = run_command("-", input: square)
    expect first.exit_code == 0 and run_command("- --seed 1", input: square) == first

    second = run_command("- --seed 2", input: square)
    expect second.exit_code == 0 and second.stderr != first.stderr
  })
}

test "says when there's no time to bow" with scenarios {
  with_tool(() => {
    result = run_command("- -o duo.svg", input: duo.replace("lasts 4", "lasts 3"))
    expect result.exit_code == 0 and result.stdout.lines()[1] == "There's no gap for a bow."
  })
}

test "with no route, says so and names the plate that falls" with scenarios {
  with_tool(() => {
    result = run_command("- -o duo.svg", input: duo.replace("lasts 4", "lasts 2.999"))
    expect result.exit_code == 1
    expect result.stdout.lines()[..2] == [
      "No route found: every order of visits drops a plate.",
      "In the best attempt, Saucer falls at 3.36 s, 0.04 s before she gets to it.",
    ]
    expect result.stdout.contains("3.00 s  0.04 s late")
  })
}

test "a steady plate doesn't hide the one that falls at the same spot" with scenarios {
  stage = """
    speed 2
    plate Saucer at 0 0 lasts 3 spin 0.4
    plate Dish at 2 0 lasts 9 spin 0.4
    plate Bowl at 4 1 lasts 9 spin 0.6
    plate Platter at 0 0 lasts 14 spin 0.6
    """
  sheet = """
    No route found: every order of visits drops a plate.
    In the best attempt, Saucer falls at 3.40 s, 1.76 s before she gets to it.
    One lap: 154 running + 60 spinning + 0 bowing = 214 frames (8.56 s)

    seconds  frame  plate    spin  bow  run
       0.00      0  Saucer     10        52
       2.48     62  Bowl       15        52
       5.16    129  Saucer     10         0
       5.56    139  Platter    15        25
       7.16    179  Dish       10        25

    plate    visits    lasts  longest wait  margin
    Saucer        2   3.00 s        4.76 s  1.76 s late
    Dish          1   9.00 s        8.16 s  0.84 s
    Bowl          1   9.00 s        7.96 s  1.04 s
    Platter       1  14.00 s        7.96 s  6.04 s

    """
  with_tool(() => {
    expect run_command("- -o a.svg", input: stage) == CommandResult { exit_code: 1, stdout: sheet }
    screen = Screen(read_file("a.svg") else panic("no picture"))
    names = ["Saucer", "Platter"].map(name => screen.saying(name)[0])
    plates = names.map(name => screen.one("r", "34", inside: screen.parent(name)))
    expect not screen.circle_area(plates[0], 82).overlaps(screen.circle_area(plates[1], 82))
    expect not screen.words_area(names[0], 82).overlaps(screen.words_area(names[1], 82))
  })
}

test "says what's wrong with a stage, and where" with scenarios {
  with_tool(() => {
    write_file("twice", "speed 1\nspeed 2\n")
    write_file("binary", [u8(255)])
    expect run_command("twice") == refusal("twice: line 2: the speed was already given")
    expect run_command("-", input: "speed 1") == refusal("-: there's no `plate` line")
    expect run_command("binary") == refusal("binary: it isn't UTF-8 text")
    expect run_command("missing") == refusal("\"missing\": no such file or folder")
  })
}

test "words in the wrong place don't become a name" with scenarios {
  (words, options) = each(
    ("Dish launch 5 at 2 0", " --opening"),
    ("Dish at 3 0 plate Bowl at 1 0", ""),
    ("Dish spin .5s at 2 0", ""),
  )
  with_tool(() => {
    stage = saucer_and_dish.replace("Dish at 2 0", words)
    expect run_command("- -o a.svg{options}", input: stage) == refusal(
      "-: line 3: a name can't hold `at`, `lasts`, `spin`, `launch` or `speed` followed by a word that begins with a digit, a sign or a point"
    )
    expect read_file("a.svg") is none
  })
}

test "a name may still hold a number, or one of the file's words" with scenarios {
  stage = """
    speed 2
    plate Dinner plate 2 at 0 0 lasts 6 spin 0.4
    plate Launch 2 at dawn at 2 0 lasts 6 spin 1
    """
  sheet = """
    Found an endless round of 2 stops.
    The longest gap for a bow is 3.00 s, at 0.40 s, after Dinner plate 2.
    One lap: 50 running + 35 spinning + 0 bowing = 85 frames (3.40 s)

    seconds  frame  plate             spin  bow  run
       0.00      0  Dinner plate 2      10        25
       1.40     35  Launch 2 at dawn    25        25

    plate             visits   lasts  longest wait  margin
    Dinner plate 2         1  6.00 s        3.00 s  3.00 s
    Launch 2 at dawn       1  6.00 s        2.40 s  3.60 s

    """
  with_tool(() => {
    write_file("a.svg", "")
    expect run_command("- -o a.svg --bow 0s", input: stage) == CommandResult { stdout: sheet }
  })
}

test "launches change nothing unless an opening is asked for" with scenarios {
  with_tool(() => {
    expect run_command("-", input: duo.replace("spin 1", "spin 1 launch 9")) == run_command("duo")
  })
}

test "a launch that's less than the spin is bad input" with scenarios {
  with_tool(() => {
    expect run_command("- -o a.svg", input: duo.replace("spin 0.4", "spin 0.4 launch 0.39"))
      == refusal("-: line 2: a launch can't take less time than the spin")
  })
}

// Checks that --opening adds just these lines to the round's cue sheet.
fn expect_opening(
  stage: Str,
  options: Str,
  round_sheet: Str,
  opening_sheet: Str,
  exit_code: u8 = 0,
) {
  with_tool(() => {
    expect run_command("- -o a.svg{options}", input: stage) == CommandResult { stdout: round_sheet }
    expect run_command("- -o a.svg --opening{options}", input: stage)
      == CommandResult { exit_code, stdout: "{round_sheet}\n{opening_sheet}" }

    // The picture is headed by the opening's sum, or else by the fall.
    expect read_file("a.svg")?.contains(">{opening_sheet.lines()[1]}<") == true
  })
}

test "the opening follows the round's cue sheet, and a tie goes to the first plate" with scenarios {
  set_time_limit(120s)
  stage = """
    speed 2
    plate Saucer at 0 0 lasts 6 spin 0.4 launch 2.01
    plate Dish at 2 0 lasts 6 spin 1 launch 3
    """
  round_sheet = """
    Found an endless round of 2 stops.
    The longest gap for a bow is 3.00 s, at 0.40 s, after Saucer.
    One lap: 50 running + 35 spinning + 25 bowing = 110 frames (4.40 s)

    seconds  frame  plate   spin  bow  run
       0.00      0  Saucer    10   25   25
       2.40     60  Dish      25        25

    plate   visits   lasts  longest wait  margin
    Saucer       1  6.00 s        4.00 s  2.00 s
    Dish         1  6.00 s        3.40 s  2.60 s

    """
  opening_sheet = """
    The opening joins the round at its frame 0, at Saucer.
    Opening: 50 running + 126 launching + 0 spinning = 176 frames (7.04 s)

    seconds  frame  plate   launch  spin  run
       0.00      0  Saucer      51         25
       3.04     76  Dish        75         25

    """
  expect_opening(stage, " --bow 1s", round_sheet, opening_sheet)
}

test "a lone plate is launched, and she joins the round where she stands" with scenarios {
  set_time_limit(120s)
  stage = """
    speed 2
    plate Saucer at 0 0 lasts 4 spin 0.4 launch 6
    """
  round_sheet = """
    Found an endless round of 1 stop.
    The longest gap for a bow is 4.00 s, at 0.40 s, after Saucer.
    One lap: 0 running + 10 spinning + 100 bowing = 110 frames (4.40 s)

    seconds  frame  plate   spin  bow  run
       0.00      0  Saucer    10  100    0

    plate   visits   lasts  longest wait  margin
    Saucer       1  4.00 s        4.00 s  0.00 s

    """
  opening_sheet = """
    The opening joins the round at its frame 0, at Saucer.
    Opening: 0 running + 150 launching + 0 spinning = 150 frames (6.00 s)

    seconds  frame  plate   launch  spin  run
       0.00      0  Saucer     150          0

    """
  expect_opening(stage, "", round_sheet, opening_sheet)
}

test "an opening may spin a plate again, and join partway through the round" with scenarios {
  set_time_limit(120s)
  stage = """
    speed 2
    plate Saucer at 1 0 lasts 7 spin 0.8 launch 4
    plate Dish at 4 1 lasts 9 spin 0.4 launch 5
    plate Bowl at 4 1 lasts 7 spin 0.6
    plate Platter at 0 0 lasts 14 spin 0.6
    """
  round_sheet = """
    Found an endless round of 7 stops.
    The longest gap for a bow is 2.80 s, at 10.00 s, after Bowl.
    One lap: 185 running + 105 spinning + 70 bowing = 360 frames (14.40 s)

    seconds  frame  plate    spin  bow  run
       0.00      0  Saucer     20        40
       2.40     60  Bowl       15         0
       3.00     75  Dish       10        52
       5.48    137  Platter    15        13
       6.60    165  Saucer     20        40
       9.00    225  Dish       10         0
       9.40    235  Bowl       15   70   40

    plate    visits    lasts  longest wait  margin
    Saucer        2   7.00 s        7.00 s  0.00 s
    Dish          2   9.00 s        8.00 s  1.00 s
    Bowl          2   7.00 s        6.80 s  0.20 s
    Platter       1  14.00 s       13.80 s  0.20 s

    """
  opening_sheet = """
    The opening joins the round at its frame 75, at Dish.
    Opening: 105 running + 255 launching + 10 spinning = 370 frames (14.80 s)

    seconds  frame  plate    launch  spin  run
       0.00      0  Dish        125         52
       7.08    177  Platter      15         13
       8.20    205  Saucer      100         40
      13.80    345  Dish               10    0
      14.20    355  Bowl         15          0

    """
  expect_opening(stage, "", round_sheet, opening_sheet)
}

test "an opening may take the plates in another order than the round" with scenarios {
  set_time_limit(120s)
  stage = """
    speed 2
    plate Saucer at 2 2 lasts 4 spin 0.6
    plate Dish at 4 1 lasts 14 spin 0.6 launch 2
    plate Bowl at 3 1 lasts 11 spin 0.8 launch 2
    plate Platter at 4 0 lasts 9 spin 0.8 launch 4
    """
  round_sheet = """
    Found an endless round of 5 stops.
    The longest gap for a bow is 0.32 s, at 0.60 s, after Saucer.
    One lap: 131 running + 85 spinning + 0 bowing = 216 frames (8.64 s)

    seconds  frame  plate    spin  bow  run
       0.00      0  Saucer     15        36
       2.04     51  Platter    20        36
       4.28    107  Saucer     15        18
       5.60    140  Bowl       20        13
       6.92    173  Dish       15        28

    plate    visits    lasts  longest wait  margin
    Saucer        2   4.00 s        3.76 s  0.24 s
    Dish          1  14.00 s        8.04 s  5.96 s
    Bowl          1  11.00 s        7.84 s  3.16 s
    Platter       1   9.00 s        7.84 s  1.16 s

    """
  opening_sheet = """
    The opening joins the round at its frame 173, at Dish.
    Opening: 77 running + 215 launching + 0 spinning = 292 frames (11.68 s)

    seconds  frame  plate    launch  spin  run
       0.00      0  Dish         50         13
       2.52     63  Platter     100         18
       7.24    181  Bowl         50         18
       9.96    249  Saucer       15         28

    """
  expect_opening(stage, " --bow 0s", round_sheet, opening_sheet)
}

test "with no opening, says so and gives the plain attempt" with scenarios {
  set_time_limit(120s)
  stage = """
    speed 2
    plate Saucer at 0 0 lasts 6 spin 0.8 launch 5
    plate Dish at 1 2 lasts 14 spin 0.6 launch 4
    plate Bowl at 1 0 lasts 6 spin 0.6 launch 5
    """
  round_sheet = """
    Found an endless round of 5 stops.
    The longest gap for a bow is 4.16 s, at 1.92 s, after Bowl.
    One lap: 92 running + 85 spinning + 104 bowing = 281 frames (11.24 s)

    seconds  frame  plate   spin  bow  run
       0.00      0  Saucer    20        13
       1.32     33  Bowl      15  104   13
       6.60    165  Saucer    20        13
       7.92    198  Bowl      15        25
       9.52    238  Dish      15        28

    plate   visits    lasts  longest wait  margin
    Saucer       2   6.00 s        5.80 s  0.20 s
    Dish         1  14.00 s       10.64 s  3.36 s
    Bowl         2   6.00 s        6.00 s  0.00 s

    """
  opening_sheet = """
    No opening found.
    In the plain attempt, Saucer falls at 11.00 s, 0.04 s before she gets to it.
    Opening: 92 running + 350 launching + 35 spinning = 477 frames (19.08 s)

    seconds  frame  plate   launch  spin  run
       0.00      0  Saucer     125         13
       5.52    138  Bowl       125         13
      11.04    276  Saucer            20   13
      12.36    309  Bowl              15   25
      13.96    349  Dish       100         28

    """
  expect_opening(stage, "", round_sheet, opening_sheet, exit_code: 1)
}

test "with no round, --opening changes nothing" with scenarios {
  stage = """
    speed 1
    plate Saucer at 0 0 lasts 4 spin 0.4 launch 2
    plate Dish at 2 0 lasts 10 spin 1 launch 3
    """
  sheet = """
    No route found: every order of visits drops a plate.
    In the best attempt, Saucer falls at 4.40 s, 1.00 s before she gets to it.
    One lap: 100 running + 35 spinning + 0 bowing = 135 frames (5.40 s)

    seconds  frame  plate   spin  bow  run
       0.00      0  Saucer    10        50
       2.40     60  Dish      25        50

    plate   visits    lasts  longest wait  margin
    Saucer       1   4.00 s        5.00 s  1.00 s late
    Dish         1  10.00 s        4.40 s  5.60 s

    """
  with_tool(() => {
    result = run_command("- --opening", input: stage)
    expect result.exit_code == 1 and result.stderr == sheet
    expect result == run_command("-", input: stage)
  })
}

const saucer_and_dish = """
  speed 2
  plate Saucer at 0 0 lasts 6 spin 0.4
  plate Dish at 2 0 lasts 6 spin 1
  """

// Checks the whole cue sheet, and that the picture has the same sum for its lap.
fn expect_fitted(stage: Str, options: Str, sheet: Str) {
  with_tool(() => {
    expect run_command("- -o a.svg {options}", input: stage) == CommandResult { stdout: sheet }
    expect read_file("a.svg")?.contains(">{sheet.lines()[2].trim_prefix("One lap: ")}<") == true
  })
}

test "a tempo shortens the bow until the lap is whole beats" with scenarios {
  sheet = """
    Found an endless round of 2 stops.
    The longest gap for a bow is 3.00 s, at 0.40 s, after Saucer.
    One lap: 50 running + 35 spinning + 65 bowing = 150 frames (6.00 s)
    At 120 beats a minute, one lap is 12 beats.

    seconds  frame  plate   spin  bow  run
       0.00      0  Saucer    10   65   25
       4.00    100  Dish      25        25

    plate   visits   lasts  longest wait  margin
    Saucer       1  6.00 s        5.60 s  0.40 s
    Dish         1  6.00 s        5.00 s  1.00 s

    """
  expect_fitted(saucer_and_dish, "--tempo 120", sheet)
}

test "the star gives the bow that she takes, and the chart the whole gap" with scenarios {
  (options, words) =
    each(("--tempo 120", "2.60 s to bow"), ("--bow 1s", "1.00 s to bow"), ("--bow 0s", "no bow"))
  with_tool(() => {
    svg = run_command("- {options}", input: saucer_and_dish).stdout
    expect (svg.count(">{words}<"), svg.count(">longest gap: 3.00 s<")) == (1, 1)
  })
}

test "of two bows that are as near, the shorter is taken" with scenarios {
  sheet = """
    Found an endless round of 2 stops.
    The longest gap for a bow is 3.00 s, at 0.40 s, after Saucer.
    One lap: 50 running + 35 spinning + 25 bowing = 110 frames (4.40 s)
    At 150 beats a minute, one lap is 11 beats.

    seconds  frame  plate   spin  bow  run
       0.00      0  Saucer    10   25   25
       2.40     60  Dish      25        25

    plate   visits   lasts  longest wait  margin
    Saucer       1  6.00 s        4.00 s  2.00 s
    Dish         1  6.00 s        3.40 s  2.60 s

    """
  expect_fitted(saucer_and_dish, "--tempo 150 --bow 1.2s", sheet)
}

test "a lap that fits already is kept, and may be one beat" with scenarios {
  stage = """
    speed 2
    plate Saucer at 0 0 lasts 1.6 spin 0.4
    """
  sheet = """
    Found an endless round of 1 stop.
    The longest gap for a bow is 1.60 s, at 0.40 s, after Saucer.
    One lap: 0 running + 10 spinning + 40 bowing = 50 frames (2.00 s)
    At 30 beats a minute, one lap is 1 beat.

    seconds  frame  plate   spin  bow  run
       0.00      0  Saucer    10   40    0

    plate   visits   lasts  longest wait  margin
    Saucer       1  1.60 s        1.60 s  0.00 s

    """
  expect_fitted(stage, "--tempo 30", sheet)
}

test "the bow may shrink to nothing" with scenarios {
  sheet = """
    Found an endless round of 2 stops.
    The longest gap for a bow is 3.00 s, at 0.40 s, after Saucer.
    One lap: 50 running + 35 spinning + 0 bowing = 85 frames (3.40 s)
    At 300 beats a minute, one lap is 17 beats.

    seconds  frame  plate   spin  bow  run
       0.00      0  Saucer    10        25
       1.40     35  Dish      25        25

    plate   visits   lasts  longest wait  margin
    Saucer       1  6.00 s        3.00 s  3.00 s
    Dish         1  6.00 s        2.40 s  3.60 s

    """
  expect_fitted(saucer_and_dish, "--tempo 300 --bow 0.08s", sheet)
}

test "an opening leads into the fitted lap" with scenarios {
  stage = """
    speed 2
    plate Saucer at 0 0 lasts 6 spin 0.4 launch 2
    plate Dish at 2 0 lasts 6 spin 1 launch 3
    """
  sheet = """
    Found an endless round of 2 stops.
    The longest gap for a bow is 3.00 s, at 0.40 s, after Saucer.
    One lap: 50 running + 35 spinning + 65 bowing = 150 frames (6.00 s)
    At 90 beats a minute, one lap is 9 beats.

    seconds  frame  plate   spin  bow  run
       0.00      0  Saucer    10   65   25
       4.00    100  Dish      25        25

    plate   visits   lasts  longest wait  margin
    Saucer       1  6.00 s        5.60 s  0.40 s
    Dish         1  6.00 s        5.00 s  1.00 s

    The opening joins the round at its frame 0, at Saucer.
    Opening: 50 running + 125 launching + 0 spinning = 175 frames (7.00 s)

    seconds  frame  plate   launch  spin  run
       0.00      0  Saucer      50         25
       3.00     75  Dish        75         25

    """
  expect_fitted(stage, "--tempo 90 --opening", sheet)
}

test "a tempo never takes the bow past --bow or the gap, though a frame more would fit"
    with scenarios {
  (stage, options) =
    each((saucer_and_dish, " --bow 2.599s"), (saucer_and_dish.replace("lasts 6", "lasts 5.56"), ""))
  with_tool(() => {
    expect run_command("- -o a.svg --tempo 120{options}", input: stage).stdout.lines()[2..4] == [
      "One lap: 50 running + 35 spinning + 40 bowing = 125 frames (5.00 s)",
      "At 120 beats a minute, one lap is 10 beats.",
    ]
  })
}

// At 120, only a bow that's a frame over --bow would fit. At 121, a lap would have to be a minute.
test "if no bow will do, the sheet says so and nothing else changes" with scenarios {
  (tempo, options) = each((120, " --bow 0.56s"), (121, ""), (121, " --opening"))
  with_tool(() => {
    free = run_command("duo{options}")
    var lines = free.stderr.split('\n').map(line => "{line}")
    lines.insert(3, "At {tempo} beats a minute, no bow makes the lap fit.")
    expect run_command("duo --tempo {tempo}{options}")
      == CommandResult { stdout: free.stdout, stderr: lines.join("\n") }
  })
}

test "with no route, --tempo changes nothing" with scenarios {
  stage = """
    speed 1
    plate Saucer at 0 0 lasts 4 spin 0.4
    plate Dish at 2 0 lasts 10 spin 1
    """
  sheet = """
    No route found: every order of visits drops a plate.
    In the best attempt, Saucer falls at 4.40 s, 1.00 s before she gets to it.
    One lap: 100 running + 35 spinning + 0 bowing = 135 frames (5.40 s)

    seconds  frame  plate   spin  bow  run
       0.00      0  Saucer    10        50
       2.40     60  Dish      25        50

    plate   visits    lasts  longest wait  margin
    Saucer       1   4.00 s        5.00 s  1.00 s late
    Dish         1  10.00 s        4.40 s  5.60 s

    """
  with_tool(() => {
    result = run_command("- --tempo 120", input: stage)
    expect result.exit_code == 1 and result.stderr == sheet
    expect result == run_command("-", input: stage)
  })
}

test "a tempo that isn't a whole number from 30 to 300 is bad input" with scenarios {
  tempo = each("301", "92.5", "29", "0", "-120", "120.0", "fast", "", "99999999999999999999")
  with_tool(() => {
    result = run_command("- -o a.svg --tempo={tempo}", input: saucer_and_dish)
    expect result.exit_code == 2 and result.stdout == "" and result.stderr.contains("--tempo")
    expect read_file("a.svg") is none
  })
}
