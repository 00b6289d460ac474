// Stage files: what's read, and what's refused.
import server/scenarios { CommandResult, read_file, run_command, write_file }
import ./tool { duo, refusal, with_tool }

test "says what's wrong with a stage, and where" with scenarios {
  with_tool(() => {
    write_file("twice", "speed 1\nspeed 2\n")
    write_file("binary", [u8(255)])
    expect run_command("twice") == refusal("twice: line 2: the speed was already given")
    expect run_command("-", input: "speed 1") == refusal("-: there's no `plate` line")
    expect run_command("binary") == refusal("binary: it isn't UTF-8 text")
    expect run_command("missing") == refusal("\"missing\": no such file or folder")
  })
}

test "a launch that's less than the spin is bad input" with scenarios {
  with_tool(() => {
    expect run_command("- -o a.svg", input: duo.replace("spin 0.4", "spin 0.4 launch 0.39"))
      == refusal("-: line 2: a launch can't take less time than the spin")
  })
}

test "words in the wrong place don't become a name" with scenarios {
  (words, options) = each(
    ("Dish launch 5 at 2 0", " --opening"),
    ("Dish at 3 0 plate Bowl at 1 0", ""),
    ("Dish spin .5s at 2 0", ""),
  )
  with_tool(() => {
    stage = duo.replace("Dish at 2 0", words)
    expect run_command("- -o a.svg{options}", input: stage) == refusal(
      "-: line 3: a name can't hold `at`, `lasts`, `spin`, `launch` or `speed` followed by a word that begins with a digit, a sign or a point"
    )
    expect read_file("a.svg") is none
  })
}

test "a name may still hold a number, or one of the file's words" with scenarios {
  stage = """
    speed 2
    plate Dinner plate 2 at 0 0 lasts 6 spin 0.4
    plate Launch 2 at dawn at 2 0 lasts 6 spin 1
    """
  sheet = """
    Found an endless round of 2 stops.
    The longest gap for a bow is 3.00 s, at 0.40 s, after Dinner plate 2.
    One lap: 50 running + 35 spinning + 0 bowing = 85 frames (3.40 s)

    seconds  frame  plate             spin  bow  run
       0.00      0  Dinner plate 2      10        25
       1.40     35  Launch 2 at dawn    25        25

    plate             visits   lasts  longest wait  margin
    Dinner plate 2         1  6.00 s        3.00 s  3.00 s
    Launch 2 at dawn       1  6.00 s        2.40 s  3.60 s

    """
  with_tool(() => {
    write_file("a.svg", "")
    expect run_command("- -o a.svg --bow 0s", input: stage) == CommandResult { stdout: sheet }
  })
}
