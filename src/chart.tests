import ./model { in_seconds }
import ./picture
import ./round { Bow, schedule }
import ./samples { Life, Sample, trio }
import ./search
import ./viewer { Screen }
import ./viewing { viewings }

// She bows for 5 frames, and gets back to the first plate just in time.
fn close_call() -> Show {
  stage = samples.row([(0, 10, 2), (2, 30, 1)])
  show.judge(stage, schedule(stage, [0, 1], Bow { after: 0, frames: 5 }))
}

test "marks the gap, and only the close calls" {
  svg = draw(close_call(), Gap { after: 0, frames: 5 }).xml()
  expect svg.contains(`<rect x="246.7" y="44" width="291.7"`)
    and svg.contains("longest gap: 0.20 s")
  expect svg.count("<circle") == 1
  expect svg.contains(">on its last frame<") and svg.contains(">0.76 s to spare<")
}

test "a row rises as she spins its plate, and falls to nothing as it fades" {
  film = Film.of_round(close_call())
  expect outline(film, film.fades(0))
    == "M130 0L130 0L246.7 -22L538.3 -11L655 -6.6L713.3 -4.4L830 0V0Z"
}

expect label("Grandmother's Best") == "Grandmother's …"

fn playhead_at(screen: Screen, frame: Int) -> F64 {
  screen.at(screen.one("stroke", "#fff", inside: screen.one("id", "playhead")), frame).x
}

test "the playhead enters the band as the gap begins, and leaves it as her bow ends" (
  sample: Sample,
  limit: Life?,
) {
  for act in [trio(limit), sample.endless(limit)] {
    (stage, route) = (act.show.stage, act.show.round.route())
    (after, gap) = model.longest_gap(stage, route)
    start = model.lets_go(stage, route, after)
    screen = Screen(picture.draw(act))
    band = screen.one("fill-opacity", "0.16")
    (from, width) = (screen.number(band, "x"), screen.number(band, "width"))
    expect from == playhead_at(screen, start)
    expect (width > 0.0) == (gap > 0)
    expect (from + width - playhead_at(screen, start + min(gap, limit else gap))).abs() < 0.21

    words = if gap == 0 { "no gap for a bow" } else { "longest gap: {in_seconds(gap)} s" }

    expect from <= screen.number(screen.saying(words)[0], "x") <= from + width
  }
}

test "a short bow's band stays on the chart" {
  act = search.with_bow(samples.row([(0, 100, 25)]), [0], each(0, 5))
  screen = Screen(picture.draw(act))
  band = screen.one("fill-opacity", "0.16")
  expect screen.number(band, "width") > 0.0
  expect screen.number(band, "x") + screen.number(band, "width") <= 830.11
  expect screen.number(screen.saying("longest gap: 4.00 s")[0], "x") <= 830.11
}

test "each row has a dot at each near disaster, and gives its closest call" (
  sample: Sample,
  limit: Life?,
) {
  for act in [trio(limit), sample.endless(limit)] {
    (stage, route) = (act.show.stage, act.show.round.route())
    (after, gap) = model.longest_gap(stage, route)
    held = model.hands(stage, route, after, min(gap, limit else gap))
    screen = Screen(picture.draw(act))
    for index, plate in stage.plates {
      waited = model.waited(held, index, 2)[held.size..]
      var close_calls = List<F64>()
      for frame, wait in waited[..held.size] {
        if held[frame] == index and wait > 0 and wait * 100 >= plate.lasts * 85 {
          close_calls.push(playhead_at(screen, frame))
        }
      }

      its_row = screen.parent(screen.saying("P{index}")[1])
      expect screen.all("cx", "", inside: its_row).map(dot => screen.number(dot, "cx"))
        == close_calls

      spare = plate.lasts - model.longest_wait(held, index)
      note = if spare == 0 { "on its last frame" } else { "{in_seconds(spare)} s to spare" }

      expect screen.saying(note).any(text => screen.parent(text) == its_row)
    }
  }
}

test "each row sinks as far as its own plate fades, on an axis that's a lap long" {
  screen = Screen(picture.draw(trio()))
  for plate, used in [48.0 / 60.0, 1.0, 49.0 / 70.0] {
    its_row = screen.parent(screen.saying("P{plate}")[1])
    heights = screen.corners(screen.one("opacity", "0.8", inside: its_row))[1..]
      .map(corner => -corner.y / bar_height)
    expect heights.max() == 1.0 and heights.all(height => height > 1.0 - used - 0.003)
    expect heights.any(height => height < 1.0 - used + 0.003)
  }

  expect screen.frames == 52 and screen.saying("2.08 s").size == 1
}

test "a near disaster begins at 85% of a plate's time" {
  stage = samples.row([(0, 100, 1)])
  expect picture.draw(search.with_bow(stage, [0], 84)).count(`r="4.5"`) == 0
  expect picture.draw(search.with_bow(stage, [0], 85)).count(`r="4.5"`) == 1
}

test "a failed attempt's chart crosses out the plate that falls, as it falls" {
  act = samples.doomed()
  fall = act.show.fall else panic("no fall")
  screen = Screen(picture.draw(act))
  its_row = screen.parent(screen.saying("P1")[1])
  expect screen.parent(screen.one("d", "M{number(playhead_at(screen, fall.frame))} -9m")) == its_row
  expect screen.saying("falls at {in_seconds(fall.frame)} s").map(text => screen.parent(text))
    == [its_row]
  expect screen.all("fill-opacity", "0.16").is_empty()
}

test "the chart stays the round's, and its playhead follows her from the join" (
  sample: Sample,
  limit: Life?,
) {
  for seen in viewings(sample, limit) {
    charts = [seen.svg, picture.draw(seen.act)].map(svg => {
      (svg.cut_text(`<g font-size="13" fill="#cfc4e6">`).1 else "").cut_text(`<g id="playhead">`).0
    })

    expect charts[0] == charts[1] and charts[0] != ""

    (screen, round, joined) = (seen.screen, seen.act.show.round, seen.opened.path.frames)
    lines = screen.all("stroke", "#fff", inside: screen.one("id", "playhead"))
    for frame in 0..(if seen.opened.fall is none { seen.end() } else { screen.frames }) {
      shown = lines.filter(line => screen.is_shown(line, frame))
      expect shown.size == if frame >= joined and seen.end() > joined { 1 } else { 0 }
      line = shown.first() else continue

      // This is its place halfway through the frame, since it jumps as some begin.
      played = min(F64(frame) + 0.5, F64(seen.end())) - F64(joined)
      in_lap = (F64(round.stops[seen.opened.joins].start) + played) % F64(round.frames)
      x = screen.at(line, frame, x: screen.corners(line)[0].x, share: 0.5).x
      expect (x - 130.0 - 700.0 * in_lap / F64(round.frames)).abs() < 0.06
    }
  }
}
