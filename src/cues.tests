import ./model { in_seconds }
import ./round
import ./samples { Life, Sample, row, trio }

const trio_sheet = """
  Found an endless round of 4 stops.
  The longest gap for a bow is 1.08 s, at 0.44 s, after P1.
  One lap: 14 running + 11 spinning + 10 bowing = 35 frames (1.40 s)

  seconds  frame  plate  spin  bow  run
     0.00      0  P0        4         5
     0.36      9  P1        2   10    2
     0.92     23  P2        3         2
     1.12     28  P1        2         5

  plate  visits   lasts  longest wait  margin
  P0          1  2.40 s        1.24 s  1.16 s
  P1          2  1.36 s        0.68 s  0.68 s
  P2          1  2.80 s        1.28 s  1.52 s

  """

test "names the gap at its own stop, and gives each plate's longest wait" {
  expect sheet(trio(bow_limit: 10)) == trio_sheet
}

fn rows_of(lines: Str) -> List<Text> {
  lines.lines()[1..].map(line => line.words().list().join(" "))
}

test "a loop's sheet agrees with the model" (sample: Sample, limit: Life?) {
  act = sample.endless(limit)
  (stage, route) = (act.show.stage, sample.route())
  (after, gap) = model.longest_gap(stage, route)
  bow = min(gap, limit else gap)
  held = model.hands(stage, route, after, bow)
  [heading, stops, plates] = sheet(act).split_text("\n\n").list() else panic("three parts")

  var frame = 0, spinning = 0, gap_starts = 0
  expect rows_of(stops).size == route.size
  for i, plate in route {
    spin = stage.plates[plate].spin
    pause = if i == after { bow } else { 0 }
    run = model.frames_between(stage, plate, route[(i + 1) % route.size])
    parts = if pause == 0 { "{spin} {run}" } else { "{spin} {pause} {run}" }
    expect rows_of(stops)[i] == "{in_seconds(frame)} {frame} P{plate} {parts}"
    if i == after { gap_starts = frame + spin }
    spinning += spin
    frame += spin + pause + run
  }

  where_it_is = "{in_seconds(gap)} s, at {in_seconds(gap_starts)} s, after P{route[after]}"
  expect heading.lines()[1]
    == if gap == 0 {
      "There's no gap for a bow."
    } else {
      "The longest gap for a bow is {where_it_is}."
    }

  sum = "{held.size - spinning - bow} running + {spinning} spinning + {bow} bowing"
  expect heading.lines()[2].starts_with("One lap: {sum} = {held.size} frame")

  for i, plate in stage.plates {
    wait = model.longest_wait(held, i)
    times = [plate.lasts, wait, plate.lasts - wait].map(count => "{in_seconds(count)} s").join(" ")
    expect rows_of(plates)[i] == "P{i} {route.count(stop => stop == i)} {times}"
  }
}

test "a failed attempt names the model's first fall, and how late she is for it" (sample: Sample) {
  (stage, route) = (sample.stage(), sample.route())
  held = model.hands(stage, route)
  (plate, frame) = model.first_fall(stage, held) else return
  var late = 0
  while held[(frame + late) % held.size] != plate { late += 1 }

  attempt = show.judge(stage, round.schedule(stage, route))
  expect fall_line(attempt, attempt.fall else panic("no fall"))
    == "In the best attempt, P{plate} falls at {in_seconds(frame)} s, {in_seconds(late)} s before she gets to it."
}

test "a search that was cut short says that there may be a route" {
  act = search.plan(row([(0, 7, 1), (2, 7, 1), (4, 7, 1)]), search.Settings {
    changes: 0,
    budget: 0,
  })

  expect sheet(act).starts_with("No route found. There may be one")
}

test "an opening's sheet agrees with the model, whether or not a plate falls" (
  sample: Sample,
  limit: Life?,
) {
  act = sample.tidy(limit)
  (stage, lap) = (act.show.stage, act.show.round.stops)
  opened = sample.opening(act)
  route = opened.path.route()
  joining = lap[opened.joins]
  [_, _, _, heading, stops] = sheet(act, opened).split_text("\n\n").list() else panic("five parts")

  var frame = 0, launching = 0, spinning = 0
  expect rows_of(stops).size == route.size
  for i, plate in route {
    is_launch = route.find(plate) == i
    hold = if is_launch { stage.plates[plate].launch } else { stage.plates[plate].spin }
    run = model.frames_between(stage, plate, route.get(i + 1) else joining.plate)
    expect rows_of(stops)[i] == "{in_seconds(frame)} {frame} P{plate} {hold} {run}"
    if is_launch { launching += hold } else { spinning += hold }
    frame += hold + run
  }

  sum = "{frame - launching - spinning} running + {launching} launching + {spinning} spinning"
  expect heading.lines().last()?.starts_with("Opening: {sum} = {frame} frame") == true

  held = model.whole_act(stage, route, lap, opened.joins)
  if model.first_fall_after_launch(stage, held) is some((plate, falls)) {
    late = held[falls..].find(plate) else panic("she comes back")
    expect heading.lines()[..2] == [
      "No opening found.",
      "In the plain attempt, P{plate} falls at {in_seconds(falls)} s, {in_seconds(late)} s before she gets to it.",
    ]
  } else {
    expect heading.lines()[0]
      == "The opening joins the round at its frame {joining.start}, at P{joining.plate}."
  }
}
