// These tests watch the plates in the finished picture, and compare them with the model.
import ./model
import ./parts { Parts, swing_rounding }
import ./picture
import ./samples { Life, Sample, doomed, trio }
import ./search { Act }
import ./viewer { Screen }
import ./viewing { viewings }

// What the audience sees of a plate as a frame begins, beside what the model says of it.
data Sight {
  swing: F64,  // in degrees
  turn: F64,   // in degrees
  glow: F64,
  is_held: Bool,  // during this frame
  used: F64,      // the share of its time that it has waited
}

// Watches a plate through a lap of a loop and back to the seam, or until the first fall.
fn watch(screen: Screen, act: Act, plate: Size) -> List<Sight> {
  (stage, stops) = (act.show.stage, act.show.round.stops)
  after = Size(stops.find_where(stop => stop.bow > 0) else 0)
  held = model.hands(stage, stops.map(stop => stop.plate), after, Size(stops[after].bow))
  waited = model.waited(held, plate, 2)[if act.show.fall is none { held.size } else { 0 }..]

  parts = Parts(screen, "P{plate}")
  List.filled_by((act.show.fall?.frame else held.size) + 1, frame => {
    Sight {
      swing: parts.swing(screen, frame),
      turn: parts.turn(screen, frame),
      glow: parts.glow_opacity(screen, frame),
      is_held: held[frame % held.size] == plate,
      used: F64(waited[frame]) / F64(max(stage.plates[plate].lasts, 1)),
    }
  })
}

fn for_each_plate(acts: [Act], look: fn([Sight])) {
  for act in acts {
    screen = Screen(picture.draw(act))
    for plate in 0..act.show.stage.plates.size { look(watch(screen, act, plate)) }
  }
}

test "a drawn wobble only grows until she spins it, from slight to wild" (
  sample: Sample,
  limit: Life?,
) {
  for_each_plate([trio(), doomed(), sample.endless(limit), sample.planned()], sights => {
    var widest = 0.0
    for sight in sights {
      expect sight.swing >= widest - 2.0 * swing_rounding
      widest = if sight.is_held { 0.0 } else { max(widest, sight.swing) }

      if sight.used >= 0.85 { expect sight.swing > 20.0 }
      if sight.used <= 0.1 and not sight.is_held { expect sight.swing < 2.0 }
    }
  })
}

test "a drawn plate turns in every frame, and only slows until she spins it" (
  sample: Sample,
  limit: Life?,
) {
  for_each_plate([trio(), doomed(), sample.endless(limit), sample.planned()], sights => {
    var slowest = F64.infinity()
    for frame in 0..sights.size - 1 {
      step = sights[frame + 1].turn - sights[frame].turn
      if sights[frame].is_held { slowest = F64.infinity() }
      expect 0.0 < step < slowest + 0.21  // Each angle is rounded to 0.1.
      if not sights[frame].is_held { slowest = min(slowest, step) }
    }
  })
}

test "a pole sways against its plate's tilt, and less" {
  screen = Screen(picture.draw(trio()))
  parts = Parts(screen, "P1")
  for frame in 0..=screen.frames {
    expect (parts.sway(screen, frame) + parts.tilt(screen, frame) / 11.0).abs() < 0.06
  }
}

test "the plates don't give the seam away by lining up there" {
  screen = Screen(picture.draw(trio()))
  turns = [0, 1, 2].map(plate => watch(screen, trio(), Size(plate))[0].turn)
  expect turns[0] != turns[1] and turns[1] != turns[2] and turns[2] != turns[0]
}

test "a plate that's about to fall turns at less than half the rate of a fresh one" {
  sights = watch(Screen(picture.draw(trio())), trio(), 1)
  expect sights[11].used == 0.0 and sights[45].used == 1.0
  expect sights[45].turn - sights[44].turn < (sights[12].turn - sights[11].turn) / 2.0
}

test "a waiting plate glows just when it's past 85% of its time" (sample: Sample, limit: Life?) {
  for_each_plate([trio(), doomed(), sample.endless(limit), sample.planned()], sights => {
    for frame, sight in sights {
      is_being_spun = frame > 0 and sights[frame - 1].is_held
      if not is_being_spun { expect (sight.glow > 0.0) == (sight.used > 0.85) }
    }
  })
}

test "each plate appears during its launch, and then wobbles and glows by its true wait" (
  sample: Sample,
  limit: Life?,
) {
  for seen in viewings(sample, limit) {
    screen = seen.screen
    for index, plate in seen.act.show.stage.plates {
      parts = Parts(screen, plate.name)
      launch = seen.held.find(index) else panic("it's launched")
      for frame, waited in model.waited_since_launch(seen.held, index)[..seen.end()] {
        expect (parts.plate_opacity(screen, frame) > 0.0) == (frame > launch)
        if frame >= launch + plate.launch { expect parts.plate_opacity(screen, frame) == 1.0 }
        if frame <= launch { expect parts.sway(screen, frame) == 0.0 }
        if frame <= launch + plate.launch { expect parts.glow_opacity(screen, frame) == 0.0 }
        wait = waited else continue
        if wait == 0 { continue }

        used = F64(wait) / F64(plate.lasts)
        expect (parts.glow_opacity(screen, frame) > 0.0) == (used > 0.85)
        expect (parts.swing(screen, frame) - 0.8 - 31.0 * used.pow(2.5)).abs() < swing_rounding
      }
    }
  }
}

test "the plate that's named leaves its pole at that frame and breaks, and no other does" (
  sample: Sample,
) {
  for act in [doomed(), sample.planned()] {
    fall = act.show.fall else continue
    screen = Screen(picture.draw(act))
    for plate in 0..act.show.stage.plates.size {
      Parts { face, rod, .. } = Parts(screen, "P{plate}")

      // A plate that leaves a leaning pole may stay as far from its foot, so this goes by two
      // marks.
      marks = [0.0, 100.0]
      distances = marks.map(x => screen.at(rod, 0, x: x).distance(screen.at(face, 0)))
      for frame in 0..screen.frames {
        has_left = any i in 0..marks.size {
          distance = screen.at(rod, frame, x: marks[i]).distance(screen.at(face, frame))
          (distance - distances[i]).abs() > 0.01
        }

        expect has_left == (plate == fall.plate and frame > fall.frame)
        expect screen.is_shown(face, frame) == (plate != fall.plate or frame < fall.frame + 14)
      }
    }

    [crash] = screen.saying("CRASH!") else panic("one crash")
    for frame in 0..screen.frames {
      expect screen.is_shown(crash, frame) == (frame >= fall.frame + 14)
    }
  }
}

test "poles stand as they were laid out, from left to right and from front to back" (
  sample: Sample,
) {
  plates = sample.stage().plates
  screen = Screen(picture.draw(sample.planned()))
  for i, one in plates {
    for j, other in plates {
      (here, there) = (screen.at(screen.pole(i), 0), screen.at(screen.pole(j), 0))
      expect (here.y > there.y) == (one.spot.y < other.spot.y)
      if one.spot.y == other.spot.y { expect (here.x < there.x) == (one.spot.x < other.spot.x) }

      // What's nearer is painted later.
      if one.spot.y < other.spot.y { expect screen.pole(i) > screen.pole(j) }
    }
  }
}
