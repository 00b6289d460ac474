// Stage files: what's read, and what's refused.
import server/scenarios { CommandResult, read_file, run_command, write_file }
import ./tool { duo, refusal, with_tool }

test "reads comments, blank lines and CR LF, and rounds each time against her" with scenarios {
  lines = [
    "# Tonight",
    "plate Old  Blue at -1 0 lasts 6.039 spin 0.401 # chipped",
    "",
    "plate Dish at 1.001 0 lasts 6 spin 1",
    "speed 2",
  ]
  sheet = """
    Found an endless round of 2 stops.
    The longest gap for a bow is 2.92 s, at 0.44 s, after Old Blue.
    One lap: 52 running + 36 spinning + 73 bowing = 161 frames (6.44 s)

    seconds  frame  plate     spin  bow  run
       0.00      0  Old Blue    11   73   26
       4.40    110  Dish        25        26

    plate     visits   lasts  longest wait  margin
    Old Blue       1  6.00 s        6.00 s  0.00 s
    Dish           1  6.00 s        5.44 s  0.56 s

    """
  with_tool(() => {
    expect run_command("- -o a.svg", input: lines.join("\r\n")) == CommandResult { stdout: sheet }
  })
}

test "says what's wrong with a stage, and where" with scenarios {
  with_tool(() => {
    write_file("twice", "speed 1\nspeed 2\n")
    write_file("binary", [u8(255)])
    expect run_command("twice") == refusal("twice: line 2: the speed was already given")
    expect run_command("-", input: "speed 1") == refusal("-: there's no `plate` line")
    expect run_command("binary") == refusal("binary: it isn't UTF-8 text")
    expect run_command("missing") == refusal("\"missing\": no such file or folder")
  })
}

test "a launch that's less than the spin is bad input" with scenarios {
  with_tool(() => {
    expect run_command("- -o a.svg", input: duo.replace("spin 0.4", "spin 0.4 launch 0.39"))
      == refusal("-: line 2: a launch can't take less time than the spin")
  })
}

test "names have to differ by more than their case" with scenarios {
  with_tool(() => {
    expect run_command("- -o a.svg", input: duo + "\nplate SAUCER at 1 1 lasts 6 spin 1\n")
      == refusal("-: line 4: another plate already has this name")
  })
}

test "words in the wrong place don't become a name" with scenarios {
  (words, options) = each(
    ("Dish launch 5 at 2 0", " --opening"),
    ("Dish at 3 0 plate Bowl at 1 0", ""),
    ("Dish spin .5s at 2 0", ""),
  )
  with_tool(() => {
    stage = duo.replace("Dish at 2 0", words)
    expect run_command("- -o a.svg{options}", input: stage) == refusal(
      "-: line 3: a name can't hold `at`, `lasts`, `spin`, `launch` or `speed` followed by a word that begins with a digit, a sign or a point"
    )
    expect read_file("a.svg") is none
  })
}

test "a name may still hold a number, or one of the file's words" with scenarios {
  stage = """
    speed 2
    plate Dinner plate 2 at 0 0 lasts 6 spin 0.4
    plate Launch 2 at dawn at 2 0 lasts 6 spin 1
    """
  sheet = """
    Found an endless round of 2 stops.
    The longest gap for a bow is 3.00 s, at 0.40 s, after Dinner plate 2.
    One lap: 50 running + 35 spinning + 0 bowing = 85 frames (3.40 s)

    seconds  frame  plate             spin  bow  run
       0.00      0  Dinner plate 2      10        25
       1.40     35  Launch 2 at dawn    25        25

    plate             visits   lasts  longest wait  margin
    Dinner plate 2         1  6.00 s        3.00 s  3.00 s
    Launch 2 at dawn       1  6.00 s        2.40 s  3.60 s

    """
  with_tool(() => {
    write_file("a.svg", "")
    expect run_command("- -o a.svg --bow 0s", input: stage) == CommandResult { stdout: sheet }
  })
}
