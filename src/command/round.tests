// Finding the round, bowing in it, and saying so if there's none.
import server/scenarios { CommandResult, read_file, run_command }
import ../parts { Parts }
import ../viewer { Screen }
import ./tool { duo, with_tool }

const duo_sheet = """
  Found an endless round of 2 stops.
  The longest gap for a bow is 3.00 s, at 0.40 s, after Saucer.
  One lap: 50 running + 35 spinning + 75 bowing = 160 frames (6.40 s)

  seconds  frame  plate   spin  bow  run
     0.00      0  Saucer    10   75   25
     4.40    110  Dish      25        25

  plate   visits   lasts  longest wait  margin
  Saucer       1  6.00 s        6.00 s  0.00 s
  Dish         1  6.00 s        5.40 s  0.60 s

  """

test "saves the picture and prints the cue sheet" with scenarios {
  with_tool(() => {
    expect run_command("duo -o duo.svg") == CommandResult { stdout: duo_sheet }
    svg = read_file("duo.svg") else panic("no picture")
    expect svg.starts_with("<svg ") and svg.ends_with("</svg>\n")
    expect svg.contains(`dur="6.40s"`)

    // With no file to save, the same picture is printed.
    expect run_command("-", input: duo) == CommandResult { stdout: svg, stderr: duo_sheet }
  })
}

const readme: Str = embed "../../README.md"
const rehearsal: Str = embed "../../examples/rehearsal.stage"

fn indented(text: Str) -> Text {
  text.lines().map(line => if line == "" { "" } else { "    {line}" }).join("\n")
}

test "the README's example runs as it's shown" with scenarios {
  with_tool(() => {
    result = run_command("- -o rehearsal.svg", input: rehearsal)
    expect result.exit_code == 0 and result.stdout != ""
    expect readme.contains(indented(rehearsal)) and readme.contains(indented(result.stdout))
  })
}

const square = """
  speed 2
  plate A at 0 0 lasts 20 spin 1
  plate B at 2 0 lasts 20 spin 1
  plate C at 0 2 lasts 9 spin 1
  plate D at 2 2 lasts 20 spin 1
  """

test "the same seed gives the same output, and another may find another route" with scenarios {
  set_time_limit(120s)
  with_tool(() => {
    first = run_command("-", input: square)
    expect first.exit_code == 0 and run_command("- --seed 1", input: square) == first

    second = run_command("- --seed 2", input: square)
    expect second.exit_code == 0 and second.stderr != first.stderr
  })
}

test "a shorter bow leaves the gap as it was, and shortens the loop" with scenarios {
  with_tool(() => {
    expect run_command("duo -o duo.svg --bow 0.5s").stdout.lines()[1..3] == [
      "The longest gap for a bow is 3.00 s, at 0.40 s, after Saucer.",
      "One lap: 50 running + 35 spinning + 12 bowing = 97 frames (3.88 s)",
    ]
    expect run_command("duo -o duo.svg --bow 1h") == CommandResult { stdout: duo_sheet }
    expect run_command("duo -o duo.svg --bow 0s").stdout.contains("+ 0 bowing = 85 frames")
    expect run_command("duo --bow=-1s").exit_code == 2
  })
}

test "the star gives the bow that she takes, and the chart the whole gap" with scenarios {
  (options, words) =
    each(("--tempo 120", "2.60 s to bow"), ("--bow 1s", "1.00 s to bow"), ("--bow 0s", "no bow"))
  with_tool(() => {
    svg = run_command("- {options}", input: duo).stdout
    expect (svg.count(">{words}<"), svg.count(">longest gap: 3.00 s<")) == (1, 1)
  })
}

test "says when there's no time to bow" with scenarios {
  stage = duo.replace("lasts 6 spin 0.4", "lasts 3 spin 0.4")
  sheet = """
    Found an endless round of 2 stops.
    There's no gap for a bow.
    One lap: 50 running + 35 spinning + 0 bowing = 85 frames (3.40 s)

    seconds  frame  plate   spin  bow  run
       0.00      0  Saucer    10        25
       1.40     35  Dish      25        25

    plate   visits   lasts  longest wait  margin
    Saucer       1  3.00 s        3.00 s  0.00 s
    Dish         1  6.00 s        2.40 s  3.60 s

    """
  with_tool(() => {
    expect run_command("- -o a.svg", input: stage) == CommandResult { stdout: sheet }
  })
}

test "with no route, says so and names the plate that falls" with scenarios {
  with_tool(() => {
    result =
      run_command("- -o duo.svg", input: duo.replace("lasts 6 spin 0.4", "lasts 2.999 spin 0.4"))
    expect result.exit_code == 1
    expect result.stdout.lines()[..2] == [
      "No route found: every order of visits drops a plate.",
      "In the best attempt, Saucer falls at 3.36 s, 0.04 s before she gets to it.",
    ]
    expect result.stdout.contains("3.00 s  0.04 s late")
  })
}

test "a stage that only just works by the clock has no route in frames" with scenarios {
  stage = """
    speed 2
    plate Saucer at 0 0 lasts 2.5 spin 0.5
    plate Dish at 2 0 lasts 2.5 spin 0.5
    """
  sheet = """
    No route found: every order of visits drops a plate.
    In the best attempt, Saucer falls at 3.00 s, 0.04 s before she gets to it.
    One lap: 50 running + 26 spinning + 0 bowing = 76 frames (3.04 s)

    seconds  frame  plate   spin  bow  run
       0.00      0  Saucer    13        25
       1.52     38  Dish      13        25

    plate   visits   lasts  longest wait  margin
    Saucer       1  2.48 s        2.52 s  0.04 s late
    Dish         1  2.48 s        2.52 s  0.04 s late

    """
  with_tool(() => {
    expect run_command("- -o a.svg", input: stage) == CommandResult { exit_code: 1, stdout: sheet }
  })
}

test "with no route, neither --opening nor --tempo changes anything" with scenarios {
  option = each("--opening", "--tempo 120")
  launches = each(["", ""], [" launch 2", " launch 3"])
  stage = """
    speed 1
    plate Saucer at 0 0 lasts 4 spin 0.4{launches[0]}
    plate Dish at 2 0 lasts 10 spin 1{launches[1]}
    """
  sheet = """
    No route found: every order of visits drops a plate.
    In the best attempt, Saucer falls at 4.40 s, 1.00 s before she gets to it.
    One lap: 100 running + 35 spinning + 0 bowing = 135 frames (5.40 s)

    seconds  frame  plate   spin  bow  run
       0.00      0  Saucer    10        50
       2.40     60  Dish      25        50

    plate   visits    lasts  longest wait  margin
    Saucer       1   4.00 s        5.00 s  1.00 s late
    Dish         1  10.00 s        4.40 s  5.60 s

    """
  with_tool(() => {
    result = run_command("- {option}", input: stage)
    expect result.exit_code == 1 and result.stderr == sheet
    expect result == run_command("-", input: stage)
  })
}

test "a steady plate doesn't hide the one that falls at the same spot" with scenarios {
  stage = """
    speed 2
    plate Saucer at 0 0 lasts 3 spin 0.4
    plate Dish at 2 0 lasts 9 spin 0.4
    plate Bowl at 4 1 lasts 9 spin 0.6
    plate Platter at 0 0 lasts 14 spin 0.6
    """
  sheet = """
    No route found: every order of visits drops a plate.
    In the best attempt, Saucer falls at 3.40 s, 1.76 s before she gets to it.
    One lap: 154 running + 60 spinning + 0 bowing = 214 frames (8.56 s)

    seconds  frame  plate    spin  bow  run
       0.00      0  Saucer     10        52
       2.48     62  Bowl       15        52
       5.16    129  Saucer     10         0
       5.56    139  Platter    15        25
       7.16    179  Dish       10        25

    plate    visits    lasts  longest wait  margin
    Saucer        2   3.00 s        4.76 s  1.76 s late
    Dish          1   9.00 s        8.16 s  0.84 s
    Bowl          1   9.00 s        7.96 s  1.04 s
    Platter       1  14.00 s        7.96 s  6.04 s

    """
  with_tool(() => {
    expect run_command("- -o a.svg", input: stage) == CommandResult { exit_code: 1, stdout: sheet }
    screen = Screen(read_file("a.svg") else panic("no picture"))
    (saucer, platter) = (Parts(screen, "Saucer"), Parts(screen, "Platter"))
    expect not screen.circle_area(saucer.face, 82).overlaps(screen.circle_area(platter.face, 82))
    expect not screen.words_area(saucer.name, 82).overlaps(screen.words_area(platter.name, 82))
  })
}
