import html
import ./samples { Sample, row }
import ./stage { Spot, Stage }
import ./viewer { Screen }

fn planned(stage: Stage) -> Act { search.plan(stage, search.Settings { changes: 10 }) }

fn animations(svg: Str) -> List<html.Tag> {
  html.tokens(svg).filter_map(token => {
    if token is :start(tag) and tag.name.starts_with("animate") { tag } else { none }
  })
}

fn attribute(tag: html.Tag, name: Str) -> Str { tag.get(name) else panic("no {name}") }

fn is_same_pose(tag: html.Tag, first: Str, last: Str) -> Bool {
  if tag.get("type") != "rotate" { return first == last }
  (from, to) = (first.to_float() else panic("an angle"), last.to_float() else panic("an angle"))
  (to - from) % 360.0 == 0.0
}

// Checks that each animation takes exactly this many frames, at 25 a second.
fn expect_length(svg: Str, length: Int) {
  expect not svg.contains("NaN") and not svg.contains("Infinity")
  expect animations(svg).size > 0
  for tag in animations(svg) {
    expect attribute(tag, "dur") == "{(F64(length) / 25.0).to_fixed(2)}s"
    expect attribute(tag, "repeatcount") == "indefinite"
    if tag.get("keytimes") is none { expect attribute(tag, "values").count(";") == length }
  }
}

test "a loop runs for its exact frame count, and ends as it began" (sample: Sample) {
  act = planned(sample.stage())
  if act.show.fall is not none { return }

  svg = draw(act)
  expect_length(svg, act.show.round.frames)

  // The chart's playhead is the one thing that's meant to jump back at the seam.
  for tag in animations(svg.cut_text(`<g id="playhead">`).0) {
    values = attribute(tag, "values").split(';').list()
    if tag.get("keytimes") is none { expect is_same_pose(tag, values[0], values[values.size - 1]) }
  }
}

test "a loop's heading says how its frames add up" {
  expect draw(samples.trio())
    .contains(">14 running + 11 spinning + 27 bowing = 52 frames (2.08 s)<")
}

test "a name is only ever text" {
  var stage = row([(0, 9, 1)])
  stage.plates[0].name = "<script>&"
  svg = draw(planned(stage))
  expect svg.contains(">&lt;script&gt;&amp;<") and not svg.contains("<script")
}

test "just one copy of the performer shows in each frame" (sample: Sample) {
  act = planned(sample.stage())
  length = Film(act.show).length()
  var copies = List.filled(length, 0)
  for layer in cast(Film(act.show), View(act.show.stage)) {
    if not layer.text().contains("<use") { continue }
    tag = animations(layer.text())[0]
    times = attribute(tag, "keytimes").split(';').map(time => time.to_float() else panic("a time"))
    values = attribute(tag, "values").split(';').list()
    for frame in 0..length {
      latest = times.count(time => time * F64(length) < F64(frame) + 0.5) - 1
      if values[latest] == "inline" { copies[frame] += 1 }
    }
  }

  expect copies.all(count => count == 1)
}

test "the bow is marked, unless there's no gap" {
  expect draw(planned(row([(0, 10, 1), (2, 30, 1)]))).contains(">0.20 s to bow<")
  expect not draw(planned(row([(0, 5, 1), (2, 30, 1)]))).contains(" to bow<")
}

test "a failed attempt says so, and breaks one plate after it falls" (sample: Sample) {
  act = planned(sample.stage())
  svg = draw(act)
  expect svg.count("CRASH!") == if act.show.fall is none { 0 } else { 1 }
  fall = act.show.fall else return

  expect_length(svg, fall.frame + 75)
  expect svg.contains(">No route found<") and svg.contains("P{fall.plate} falls at")
  pole = poles.draw(Film(act.show), fall.plate, View(act.show.stage).place(Spot { x: 0, y: 0 }))
  expect pole.text().contains("CRASH!")
}

// Returns a sample's loop, spread out to fill the floor, and with this name on every plate.
fn spread_out(sample: Sample, name: Str) -> Act {
  var stage = sample.endless(none).show.stage
  stage.speed *= 10
  for edit plate in stage.plates {
    plate.spot = Spot { x: plate.spot.x * 10, y: plate.spot.y * 10 }
    plate.name = name
  }

  search.with_bow(stage, sample.route(), none)
}

test "she stays in the picture, from her plume to her hands" (sample: Sample) {
  screen = Screen(draw(spread_out(sample, "P")))
  plume = screen.one("d", "M-5 -54Q")
  hands = screen.all("r", "3.4")
  for frame in 0..screen.frames {
    tips = [screen.at(plume, frame, x: -22.0, y: -69.0), screen.at(plume, frame, x: 10.0, y: -54.0)]
    for tip in tips + hands.map(hand => screen.at(hand, frame, y: 16.0)) {
      expect 0.0 <= tip.x <= 960.0
    }
  }
}

test "no words run off the picture" (sample: Sample) {
  name = each("P", "Great Grandmother's Willow Pattern", "おばあさんの青い柳模様の大きな皿")
  expect Screen(draw(spread_out(sample, name))).cut_words() == []
}
