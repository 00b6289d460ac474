import ./model
import ./picture
import ./round { schedule }
import ./samples { Life, Sample, trio }
import ./search
import ./show
import ./viewer { Screen }

// She bows for 5 frames, and gets back to the first plate just in time.
fn duo() -> Film {
  stage = samples.row([(0, 10, 2), (2, 30, 1)])
  Film(show.judge(stage, schedule(stage, [0, 1], Bow { after: 0, frames: 5 })))
}

test "marks the gap, and only the close calls" {
  svg = draw(duo(), Bow { after: 0, frames: 5 }).xml()
  expect svg.contains(`<rect x="246.7" y="44" width="291.7"`)
    and svg.contains("longest gap: 0.20 s")
  expect svg.count("<circle") == 1
  expect svg.contains(">on its last frame<") and svg.contains(">0.76 s to spare<")
}

test "a row rises as she spins its plate, and falls to nothing as it fades" {
  expect outline(duo(), duo().fades(0))
    == "M130 0L130 0L246.7 -22L538.3 -11L655 -6.6L713.3 -4.4L830 0V0Z"
}

expect label("Grandmother's Best") == "Grandmother's …"

fn playhead_at(screen: Screen, frame: Int) -> F64 {
  screen.at(screen.one("stroke", "#fff", inside: screen.one("id", "playhead")), frame).x
}

test "the playhead enters the band as the gap begins, and leaves it as her bow ends" (
  sample: Sample,
  limit: Life?,
) {
  for act in [trio(limit), sample.endless(limit)] {
    (stage, route) = (act.show.stage, act.show.round.stops.map(stop => stop.plate))
    (after, gap) = model.longest_gap(stage, route)
    start = model.lets_go(stage, route, after)
    screen = Screen(picture.draw(act))
    band = screen.one("fill-opacity", "0.16")
    (from, width) = (screen.number(band, "x"), screen.number(band, "width"))
    expect from == playhead_at(screen, start)
    expect (width > 0.0) == (gap > 0)
    expect (from + width - playhead_at(screen, start + min(gap, limit else gap))).abs() < 0.21

    words = if gap == 0 {
      "no gap for a bow"
    } else {
      "longest gap: {(F64(gap) / 25.0).to_fixed(2)} s"
    }

    expect from <= screen.number(screen.saying(words)[0], "x") <= from + width
  }
}

test "a short bow's band stays on the chart" {
  act = search.with_bow(samples.row([(0, 100, 25)]), [0], each(0, 5))
  screen = Screen(picture.draw(act))
  band = screen.one("fill-opacity", "0.16")
  expect screen.number(band, "width") > 0.0
  expect screen.number(band, "x") + screen.number(band, "width") <= 830.11
  expect screen.number(screen.saying("longest gap: 4.00 s")[0], "x") <= 830.11
}
