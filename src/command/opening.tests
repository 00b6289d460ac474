// Starting from bare poles, with --opening.
import server/scenarios { CommandResult, read_file, run_command }
import ./tool { duo, with_tool }

// Checks that --opening adds just these lines to the round's cue sheet.
fn expect_opening(
  stage: Str,
  options: Str,
  round_sheet: Str,
  opening_sheet: Str,
  exit_code: u8 = 0,
) {
  with_tool(() => {
    expect run_command("- -o a.svg{options}", input: stage) == CommandResult { stdout: round_sheet }
    expect run_command("- -o a.svg --opening{options}", input: stage)
      == CommandResult { exit_code, stdout: "{round_sheet}\n{opening_sheet}" }

    // The picture is headed by the opening's sum, or else by the fall.
    expect read_file("a.svg")?.contains(">{opening_sheet.lines()[1]}<") == true
  })
}

test "the opening follows the round's cue sheet, and a tie goes to the first plate" with scenarios {
  set_time_limit(120s)
  stage = """
    speed 2
    plate Saucer at 0 0 lasts 6 spin 0.4 launch 2.01
    plate Dish at 2 0 lasts 6 spin 1 launch 3
    """
  round_sheet = """
    Found an endless round of 2 stops.
    The longest gap for a bow is 3.00 s, at 0.40 s, after Saucer.
    One lap: 50 running + 35 spinning + 25 bowing = 110 frames (4.40 s)

    seconds  frame  plate   spin  bow  run
       0.00      0  Saucer    10   25   25
       2.40     60  Dish      25        25

    plate   visits   lasts  longest wait  margin
    Saucer       1  6.00 s        4.00 s  2.00 s
    Dish         1  6.00 s        3.40 s  2.60 s

    """
  opening_sheet = """
    The opening joins the round at its frame 0, at Saucer.
    Opening: 50 running + 126 launching + 0 spinning = 176 frames (7.04 s)

    seconds  frame  plate   launch  spin  run
       0.00      0  Saucer      51         25
       3.04     76  Dish        75         25

    """
  expect_opening(stage, " --bow 1s", round_sheet, opening_sheet)
}

test "a lone plate is launched, and she joins the round where she stands" with scenarios {
  set_time_limit(120s)
  stage = """
    speed 2
    plate Saucer at 0 0 lasts 4 spin 0.4 launch 6
    """
  round_sheet = """
    Found an endless round of 1 stop.
    The longest gap for a bow is 4.00 s, at 0.40 s, after Saucer.
    One lap: 0 running + 10 spinning + 100 bowing = 110 frames (4.40 s)

    seconds  frame  plate   spin  bow  run
       0.00      0  Saucer    10  100    0

    plate   visits   lasts  longest wait  margin
    Saucer       1  4.00 s        4.00 s  0.00 s

    """
  opening_sheet = """
    The opening joins the round at its frame 0, at Saucer.
    Opening: 0 running + 150 launching + 0 spinning = 150 frames (6.00 s)

    seconds  frame  plate   launch  spin  run
       0.00      0  Saucer     150          0

    """
  expect_opening(stage, "", round_sheet, opening_sheet)
}

test "an opening may spin a plate again, and join partway through the round" with scenarios {
  set_time_limit(120s)
  stage = """
    speed 2
    plate Saucer at 1 0 lasts 7 spin 0.8 launch 4
    plate Dish at 4 1 lasts 9 spin 0.4 launch 5
    plate Bowl at 4 1 lasts 7 spin 0.6
    plate Platter at 0 0 lasts 14 spin 0.6
    """
  round_sheet = """
    Found an endless round of 7 stops.
    The longest gap for a bow is 2.80 s, at 10.00 s, after Bowl.
    One lap: 185 running + 105 spinning + 70 bowing = 360 frames (14.40 s)

    seconds  frame  plate    spin  bow  run
       0.00      0  Saucer     20        40
       2.40     60  Bowl       15         0
       3.00     75  Dish       10        52
       5.48    137  Platter    15        13
       6.60    165  Saucer     20        40
       9.00    225  Dish       10         0
       9.40    235  Bowl       15   70   40

    plate    visits    lasts  longest wait  margin
    Saucer        2   7.00 s        7.00 s  0.00 s
    Dish          2   9.00 s        8.00 s  1.00 s
    Bowl          2   7.00 s        6.80 s  0.20 s
    Platter       1  14.00 s       13.80 s  0.20 s

    """
  opening_sheet = """
    The opening joins the round at its frame 75, at Dish.
    Opening: 105 running + 255 launching + 10 spinning = 370 frames (14.80 s)

    seconds  frame  plate    launch  spin  run
       0.00      0  Dish        125         52
       7.08    177  Platter      15         13
       8.20    205  Saucer      100         40
      13.80    345  Dish               10    0
      14.20    355  Bowl         15          0

    """
  expect_opening(stage, "", round_sheet, opening_sheet)
}

test "an opening may take the plates in another order than the round" with scenarios {
  set_time_limit(120s)
  stage = """
    speed 2
    plate Saucer at 2 2 lasts 4 spin 0.6
    plate Dish at 4 1 lasts 14 spin 0.6 launch 2
    plate Bowl at 3 1 lasts 11 spin 0.8 launch 2
    plate Platter at 4 0 lasts 9 spin 0.8 launch 4
    """
  round_sheet = """
    Found an endless round of 5 stops.
    The longest gap for a bow is 0.32 s, at 0.60 s, after Saucer.
    One lap: 131 running + 85 spinning + 0 bowing = 216 frames (8.64 s)

    seconds  frame  plate    spin  bow  run
       0.00      0  Saucer     15        36
       2.04     51  Platter    20        36
       4.28    107  Saucer     15        18
       5.60    140  Bowl       20        13
       6.92    173  Dish       15        28

    plate    visits    lasts  longest wait  margin
    Saucer        2   4.00 s        3.76 s  0.24 s
    Dish          1  14.00 s        8.04 s  5.96 s
    Bowl          1  11.00 s        7.84 s  3.16 s
    Platter       1   9.00 s        7.84 s  1.16 s

    """
  opening_sheet = """
    The opening joins the round at its frame 173, at Dish.
    Opening: 77 running + 215 launching + 0 spinning = 292 frames (11.68 s)

    seconds  frame  plate    launch  spin  run
       0.00      0  Dish         50         13
       2.52     63  Platter     100         18
       7.24    181  Bowl         50         18
       9.96    249  Saucer       15         28

    """
  expect_opening(stage, " --bow 0s", round_sheet, opening_sheet)
}

test "five plates get an opening from the search that may be cut short" with scenarios {
  set_time_limit(120s)
  stage = """
    speed 3
    plate Saucer at 2 0 lasts 6 spin 0.4 launch 2
    plate Dish at 0 0 lasts 14 spin 0.6 launch 3
    plate Bowl at 4 0 lasts 12 spin 0.6 launch 3
    plate Tray at 1 2 lasts 16 spin 0.8 launch 2
    plate Platter at 3 2 lasts 18 spin 1 launch 4
    """
  round_sheet = """
    Found an endless round of 6 stops.
    The longest gap for a bow is 4.04 s, at 4.92 s, after Saucer.
    One lap: 106 running + 95 spinning + 101 bowing = 302 frames (12.08 s)

    seconds  frame  plate    spin  bow  run
       0.00      0  Platter    25        17
       1.68     42  Tray       20        19
       3.24     81  Dish       15        17
       4.52    113  Saucer     10  101   17
       9.64    241  Bowl       15        17
      10.92    273  Saucer     10        19

    plate    visits    lasts  longest wait  margin
    Saucer        2   6.00 s        6.00 s  0.00 s
    Dish          1  14.00 s       11.48 s  2.52 s
    Bowl          1  12.00 s       11.48 s  0.52 s
    Tray          1  16.00 s       11.28 s  4.72 s
    Platter       1  18.00 s       11.08 s  6.92 s

    """
  opening_sheet = """
    The opening joins the round at its frame 273, at Saucer.
    Opening: 87 running + 350 launching + 0 spinning = 437 frames (17.48 s)

    seconds  frame  plate    launch  spin  run
       0.00      0  Platter     100         17
       4.68    117  Tray         50         19
       7.44    186  Dish         75         17
      11.12    278  Saucer       50         17
      13.80    345  Bowl         75         17

    """
  expect_opening(stage, " --seed 2", round_sheet, opening_sheet)
}

test "with no opening, says so and gives the plain attempt" with scenarios {
  set_time_limit(120s)
  stage = """
    speed 2
    plate Saucer at 0 0 lasts 6 spin 0.8 launch 5
    plate Dish at 1 2 lasts 14 spin 0.6 launch 4
    plate Bowl at 1 0 lasts 6 spin 0.6 launch 5
    """
  round_sheet = """
    Found an endless round of 5 stops.
    The longest gap for a bow is 4.16 s, at 1.92 s, after Bowl.
    One lap: 92 running + 85 spinning + 104 bowing = 281 frames (11.24 s)

    seconds  frame  plate   spin  bow  run
       0.00      0  Saucer    20        13
       1.32     33  Bowl      15  104   13
       6.60    165  Saucer    20        13
       7.92    198  Bowl      15        25
       9.52    238  Dish      15        28

    plate   visits    lasts  longest wait  margin
    Saucer       2   6.00 s        5.80 s  0.20 s
    Dish         1  14.00 s       10.64 s  3.36 s
    Bowl         2   6.00 s        6.00 s  0.00 s

    """
  opening_sheet = """
    No opening found.
    In the plain attempt, Saucer falls at 11.00 s, 0.04 s before she gets to it.
    Opening: 92 running + 350 launching + 35 spinning = 477 frames (19.08 s)

    seconds  frame  plate   launch  spin  run
       0.00      0  Saucer     125         13
       5.52    138  Bowl       125         13
      11.04    276  Saucer            20   13
      12.36    309  Bowl              15   25
      13.96    349  Dish       100         28

    """
  expect_opening(stage, "", round_sheet, opening_sheet, exit_code: 1)
}

test "launches change nothing unless an opening is asked for" with scenarios {
  with_tool(() => {
    expect run_command("-", input: duo.replace("spin 1", "spin 1 launch 9")) == run_command("duo")
  })
}
