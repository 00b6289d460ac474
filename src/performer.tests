// These tests watch her in the finished picture, and compare what she does with the model.
import ./model { in_seconds }
import ./opening_search
import ./picture
import ./samples { Life, Sample, trio }
import ./search { Act }
import ./tempo { Tempo }
import ./viewer { Pixel, Screen }
import ./viewing { viewings }

// Where she stands to work a pole: to its left, by a distance that shrinks with the pole.
fn beside(screen: Screen, plate: Size) -> Pixel {
  point = screen.at(screen.pole(plate), 0, x: -26.0)
  Pixel { ..point, y: point.y + 1.0 }
}

// The picture rounds a position to 0.1 pixels, and a scale to 0.01.
fn is_near(one: Pixel, other: Pixel) -> Bool { one.distance(other) < 0.3 }

// Returns where she should be as each frame of a lap begins.
fn track(screen: Screen, act: Act) -> List<Pixel> {
  stops = act.show.round.stops
  var points = List<Pixel>()
  for i, stop in stops {
    (from, to) = (beside(screen, stop.plate), beside(screen, stops[(i + 1) % stops.size].plate))
    points.grow_by(stop.hold + stop.bow, from)
    for frame in 0..stop.run {
      share = F64(frame) / F64(stop.run)
      points.push(Pixel {
        x: from.x + (to.x - from.x) * share,
        y: from.y + (to.y - from.y) * share,
      })
    }
  }

  points
}

test "she stands at the pole that she spins, and runs steadily to the next, across the seam too" (
  sample: Sample,
  limit: Life?,
) {
  for act in [trio(), sample.endless(limit)] {
    screen = Screen(picture.draw(act))
    (feet, points) = (screen.feet(), track(screen, act))
    expect screen.frames == points.size
    for frame in 0..=screen.frames {
      expect is_near(screen.at(feet, frame), points[frame % points.size])
    }
  }
}

test "in a failed attempt she follows the route, and stops when the plate falls" (sample: Sample) {
  for act in [samples.doomed(), sample.planned()] {
    fall = act.show.fall else continue
    screen = Screen(picture.draw(act))
    (feet, points) = (screen.feet(), track(screen, act))
    for frame in 0..=screen.frames {
      expect is_near(
        screen.at(feet, frame),
        points[frame.clamp(0, max(fall.frame - 1, 0)) % points.size],
      )
    }
  }
}

test "from bare poles she's at each plate that she holds, runs steadily between, and is cheered on cue" (
  sample: Sample,
  limit: Life?,
) {
  for seen in viewings(sample, limit) {
    (screen, round, joined) = (seen.screen, seen.act.show.round, seen.opened.path.frames)
    (feet, cheers) = (screen.feet(), screen.saying("Brava!"))
    copies = screen.all("href", "#performer")
    stands = List.filled_by(seen.act.show.stage.plates.size, plate => beside(screen, Size(plate)))

    // `left` is the frame at which she last set off, from the pole `from`.
    var from: Size = 0, left = 0
    for frame in 0..seen.end() {
      expect copies.count(one => screen.is_shown(one, frame)) == 1
      in_lap = (round.stops[seen.opened.joins].start + frame - joined).floor_mod(round.frames)
      is_bowing =
        frame >= joined and round.stops.any(stop => stop.lets_go() <= in_lap < stop.sets_off())
      expect cheers.any(cheer => screen.is_shown(cheer, frame)) == is_bowing

      from = seen.held[frame] else from
      if seen.held[frame] is not none or is_bowing { left = frame + 1 }
      arrives = frame + (seen.held[frame..].find_where(hand => hand is not none) else break)
      to = seen.held[arrives] else from
      share = if frame < left { 0.0 } else { F64(frame - left) / F64(arrives - left) }
      x = stands[from].x + (stands[to].x - stands[from].x) * share
      y = stands[from].y + (stands[to].y - stands[from].y) * share
      expect is_near(screen.at(feet, frame), Pixel { x, y })
    }
  }
}

test "the star is at the longest gap, and she's cheered just while she bows" (
  sample: Sample,
  limit: Life?,
) {
  for act in [trio(limit), sample.endless(limit)] {
    (stage, route) = (act.show.stage, act.show.round.route())
    (after, gap) = model.longest_gap(stage, route)
    screen = Screen(picture.draw(act))
    stars = screen.all("d", "M0 -26L")
    expect stars.size == min(gap, 1)
    star = stars.first() else continue
    expect is_near(screen.at(star, 0), beside(screen, route[after]))

    start = model.lets_go(stage, route, after)
    cheers = screen.saying("Brava!")
    for frame in 0..screen.frames {
      is_bowing = start <= frame < start + min(gap, limit else gap)
      expect cheers.any(cheer => screen.is_shown(cheer, frame)) == is_bowing
    }
  }
}

test "the time at the star is how long she's seen to bow in a lap, whatever shortened it" (
  sample: Sample,
  limit: Life?,
  given: Tempo,
) {
  for planned in [trio().show, sample.tidy(none).show] {
    route = planned.round.route()
    tempos: List<Tempo?> = [none, given, 300, 120]
    for tempo in tempos {
      act = search.with_bow(planned.stage, route, limit, tempo)
      for opened in [none, some(opening_search.plan(act.show))] {
        if opened?.fall is not none { continue }
        screen = Screen(picture.draw(act, opened))
        star = screen.all("d", "M0 -26L").first() else continue

        cheers = screen.saying("Brava!")
        var bowed = 0
        for frame in screen.frames - act.show.round.frames..screen.frames {
          if cheers.any(cheer => screen.is_shown(cheer, frame)) { bowed += 1 }
        }

        words = if bowed == 0 { "no bow" } else { "{in_seconds(bowed)} s to bow" }
        expect screen.saying(words).map(text => screen.parent(text)) == [screen.parent(star)]
      }
    }
  }
}

test "she bends low in her bow, and faces the pole to spin and the way that she runs" {
  screen = Screen(picture.draw(trio()))
  trunk = screen.one("d", "M0 -30V-37")
  for frame in 0..screen.frames {
    // She runs left from frame 4, bows from 11 to 38, runs left again, and comes back from 43.
    if screen.value(screen.parent(trunk), frame) > 60.0 { expect 11 <= frame < 38 }
    faces_right = screen.at(screen.feet(), frame, x: 1.0).x > screen.at(screen.feet(), frame).x
    expect faces_right == not (4 <= frame < 9 or 11 <= frame < 40)
  }

  expect screen.value(screen.parent(trunk), 24) > 60.0
}

test "the chalk line follows her route" (sample: Sample) {
  for act in [trio(), sample.endless(none)] {
    screen = Screen(picture.draw(act))
    corners = screen.corners(screen.one("stroke", "#ffe9c4"))
    expect corners.size == act.show.round.stops.size
    for i, stop in act.show.round.stops { expect is_near(corners[i], beside(screen, stop.plate)) }
  }
}

test "she's painted over the poles behind her, and under those in front" (sample: Sample) {
  act = sample.endless(0)
  screen = Screen(picture.draw(act))
  (feet, copies) = (screen.feet(), screen.all("href", "#performer"))
  for plate in 0..act.show.stage.plates.size {
    pole = screen.pole(plate)
    for frame in 0..screen.frames {
      [shown] =
        copies.filter(each_copy => screen.is_shown(each_copy, frame)) else panic("one of her")
      ahead = screen.at(feet, frame).y - screen.at(pole, frame).y
      if ahead.abs() > 0.11 { expect (shown > pole) == (ahead > 0.0) }  // Each is rounded to 0.1.
    }
  }
}

test "she grows steadily as she runs toward the audience, up to the seam" {
  var stage = samples.row([(0, 90, 1), (0, 90, 1)])
  stage.plates[1].spot.y = 20_000
  screen = Screen(picture.draw(search.with_bow(stage, [0, 1], 0)))
  feet = screen.feet()
  sizes = List.filled_by(43, frame => screen.at(feet, frame, y: 1.0).y - screen.at(feet, frame).y)
  expect screen.frames == 42
  for frame in 22..42 { expect 0.0 < sizes[frame + 1] - sizes[frame] < 0.03 }
}

test "her head stays in the picture when she bows at the front left" {
  var stage = samples.row([(0, 90, 1), (8, 90, 1)])
  stage.plates[1].spot.y = 3000
  screen = Screen(picture.draw(search.with_bow(stage, [0, 1], none)))
  head = screen.one("r", "9.5")
  for frame in 0..screen.frames { expect screen.at(head, frame, y: -44.0).x > 0.0 }
}
