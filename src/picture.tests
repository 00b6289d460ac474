import html
import ./model { in_seconds }
import ./opening_search
import ./parts { Parts }
import ./samples { Life, Sample, briefly_planned, pair, row }
import ./stage { Spot, Stage }
import ./tempo { Tempo }
import ./viewer { Screen, attribute }
import ./viewing { viewings }

fn animations(svg: Str) -> List<html.Tag> {
  html.tokens(svg).filter_map(token => {
    if token is :start(tag) and tag.name.starts_with("animate") { tag } else { none }
  })
}

fn is_same_pose(tag: html.Tag, first: Str, last: Str) -> Bool {
  if tag.get("type") != "rotate" { return first == last }
  (from, to) = (first.to_float() else panic("an angle"), last.to_float() else panic("an angle"))
  (to - from) % 360.0 == 0.0
}

// Checks that each animation takes exactly this many frames, at 25 a second.
fn expect_length(svg: Str, length: Int) {
  expect not svg.contains("NaN") and not svg.contains("Infinity")
  expect animations(svg).size > 0
  for tag in animations(svg) {
    expect attribute(tag, "dur") == "{in_seconds(length)}s"
    expect attribute(tag, "repeatcount") == "indefinite"
    if tag.get("keytimes") is none { expect attribute(tag, "values").count(";") == length }
  }
}

test "a loop runs for its exact frame count, and ends as it began" (sample: Sample) {
  act = sample.planned()
  if act.show.fall is not none { return }

  svg = draw(act)
  expect_length(svg, act.show.round.frames)

  // The chart's playhead is the one thing that's meant to jump back at the seam.
  for tag in animations(svg.cut_text(`<g id="playhead">`).0) {
    values = attribute(tag, "values").split(';').list()
    if tag.get("keytimes") is none { expect is_same_pose(tag, values[0], values[values.size - 1]) }
  }
}

test "a loop's heading says how its frames add up" {
  expect draw(samples.trio())
    .contains(">14 running + 11 spinning + 27 bowing = 52 frames (2.08 s)<")
}

test "a name is only ever text" {
  var stage = row([(0, 9, 1)])
  stage.plates[0].name = "<script>&"
  svg = draw(briefly_planned(stage))
  expect svg.contains(">&lt;script&gt;&amp;<") and not svg.contains("<script")
}

test "just one copy of the performer shows in each frame" (sample: Sample) {
  act = sample.planned()
  length = Film.of_round(act.show).length()
  var copies = List.filled(length, 0)
  for layer in cast(Film.of_round(act.show), View(act.show.stage)) {
    if not layer.text().contains("<use") { continue }
    tag = animations(layer.text())[0]
    times = attribute(tag, "keytimes").split(';').map(time => time.to_float() else panic("a time"))
    values = attribute(tag, "values").split(';').list()
    for frame in 0..length {
      latest = times.count(time => time * F64(length) < F64(frame) + 0.5) - 1
      if values[latest] == "inline" { copies[frame] += 1 }
    }
  }

  expect copies.all(count => count == 1)
}

test "the bow is marked, unless there's no gap" {
  expect draw(briefly_planned(row([(0, 10, 1), (2, 30, 1)]))).contains(">0.20 s to bow<")
  expect not draw(briefly_planned(row([(0, 5, 1), (2, 30, 1)]))).contains(" to bow<")
}

test "a failed attempt says so, and breaks one plate after it falls" (sample: Sample) {
  act = sample.planned()
  svg = draw(act)
  expect svg.count("CRASH!") == if act.show.fall is none { 0 } else { 1 }
  fall = act.show.fall else return

  expect_length(svg, fall.frame + 75)
  expect svg.contains(">No route found<") and svg.contains("P{fall.plate} falls at")
  rigged = rigging.rig(act.show.stage, View(act.show.stage))
  pole = poles.draw(Film.of_round(act.show), fall.plate, rigged[fall.plate])
  expect pole.text().contains("CRASH!")
}

// Returns a sample's loop, spread out to fill the floor, and with this name on every plate.
fn spread_out(sample: Sample, name: Str) -> Act {
  var stage = sample.endless(none).show.stage
  stage.speed *= 10
  for edit plate in stage.plates {
    plate.spot = Spot { x: plate.spot.x * 10, y: plate.spot.y * 10 }
    plate.name = name
  }

  search.with_bow(stage, sample.route(), none)
}

test "she stays in the picture, from her plume to her hands" (sample: Sample) {
  screen = Screen(draw(spread_out(sample, "P")))
  plume = screen.one("d", "M-5 -54Q")
  hands = screen.all("r", "3.4")
  for frame in 0..screen.frames {
    tips = [screen.at(plume, frame, x: -22.0, y: -69.0), screen.at(plume, frame, x: 10.0, y: -54.0)]
    for tip in tips + hands.map(hand => screen.at(hand, frame, y: 16.0)) {
      expect 0.0 <= tip.x <= 960.0
    }
  }
}

test "no words run off the picture" (sample: Sample) {
  name = each("P", "Great Grandmother's Willow Pattern", "おばあさんの青い柳模様の大きな皿")
  expect Screen(draw(spread_out(sample, name))).cut_words() == []
}

test "an opening and its first lap play once, and lead without a jump into a lap that repeats" (
  sample: Sample,
  limit: Life?,
) {
  for seen in viewings(sample, limit) {
    if seen.opened.fall is not none { continue }

    lap = seen.act.show.round.frames
    lead_in = "{in_seconds(seen.held.size - 2 * lap)}s"
    expect not seen.svg.contains("NaN") and not seen.svg.contains("Infinity")
    for both in animations(seen.svg).chunks(2) {
      [once, repeated] = both else panic("they come in pairs")
      expect attribute(once, "dur") == lead_in and attribute(repeated, "begin") == lead_in
      expect once.get("begin") is none and once.get("repeatcount") is none
      expect attribute(repeated, "dur") == "{in_seconds(lap)}s"
      expect attribute(repeated, "repeatcount") == "indefinite"
    }

    for both in animations(seen.svg.cut_text(`<g id="playhead">`).0).chunks(2) {
      if both[0].get("keytimes") is not none { continue }
      values = attribute(both[1], "values").split(';').list()
      expect attribute(both[0], "values").split(';').last() == values[0]
      expect is_same_pose(both[1], values[0], values[values.size - 1])
    }
  }
}

test "the opening's sum is the heading until she joins, and then the round's is" {
  screen = Screen(draw(pair(14), opening.judge(pair(14).show, [1, 0], 1)))
  [before] = screen.saying("Opening: 6 running + 19 launching + 0 spinning = 25 frames (1.00 s)")
    else panic("one")
  [after] =
    screen.saying("6 running + 3 spinning + 10 bowing = 19 frames (0.76 s)") else panic("one")
  for frame in 0..120 {
    expect screen.is_shown(before, frame) == (frame < 25)
      and screen.is_shown(after, frame) == (frame >= 25)
  }
}

test "a failed opening says so, and ends as any failed attempt does" (
  sample: Sample,
  limit: Life?,
) {
  for seen in viewings(sample, limit) {
    expect seen.svg.count("CRASH!") == if seen.opened.fall is none { 0 } else { 1 }
    fall = seen.opened.fall else continue

    expect_length(seen.svg, fall.frame + 75)
    expect seen.svg.contains(">No opening found<")
      and seen.svg.contains("plain attempt, P{fall.plate} falls at")
    face = Parts(seen.screen, "P{fall.plate}").face
    feet = seen.screen.feet()
    for frame in fall.frame..seen.screen.frames {
      expect seen.screen.is_shown(face, frame) == (frame < fall.frame + 14)
      expect seen.screen.at(feet, frame) == seen.screen.at(feet, fall.frame - 1)
    }
  }
}

test "a lap that the sheet says is so many beats is just that long, with or without an opening" (
  sample: Sample,
  limit: Life?,
  given: Tempo,
) {
  planned = sample.tidy(limit).show
  for tempo in samples.tempos(given) {
    act = search.with_bow(planned.stage, planned.round.route(), limit, tempo)
    lines = cues.sheet(act).lines().map(line => "{line}")
    said = lines[3].strip_prefix("At {tempo} beats a minute, one lap is ") else continue
    beats = said.cut(' ').0.to_int() else panic("a count")
    length = beats * 1500 / tempo
    expect length * tempo == beats * 1500 and lines[2].contains(" = {length} frames")
    expect_length(draw(act), length)

    opened = opening_search.plan(act.show)
    if opened.fall is not none { continue }
    repeated = animations(draw(act, opened)).filter(tag => tag.get("repeatcount") is not none)
    expect repeated.size > 0
    expect repeated.all(tag => attribute(tag, "dur") == "{in_seconds(length)}s")
  }
}
