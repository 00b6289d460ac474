// These tests watch the plates in the finished picture, and compare them with the model.
import random
import ./model
import ./parts { Parts, swing_rounding }
import ./picture
import ./samples { Life, Sample, doomed, trio }
import ./search { Act }
import ./stage { Spot }
import ./viewer { Area, Screen }

// What the audience sees of a plate as a frame begins, beside what the model says of it.
data Sight {
  swing: F64,  // in degrees
  turn: F64,   // in degrees
  glow: F64,
  is_held: Bool,  // during this frame
  used: F64,      // the share of its time that it has waited
}

// Watches a plate through a lap of a loop and back to the seam, or until the first fall.
fn watch(screen: Screen, act: Act, plate: Size) -> List<Sight> {
  (stage, stops) = (act.show.stage, act.show.round.stops)
  after = Size(stops.find_where(stop => stop.bow > 0) else 0)
  held = model.hands(stage, stops.map(stop => stop.plate), after, Size(stops[after].bow))
  waited = model.waited(held, plate, 2)[if act.show.fall is none { held.size } else { 0 }..]

  parts = Parts(screen, "P{plate}")
  List.filled_by((act.show.fall?.frame else held.size) + 1, frame => {
    Sight {
      swing: parts.swing(screen, frame),
      turn: parts.turn(screen, frame),
      glow: parts.glow_opacity(screen, frame),
      is_held: held[frame % held.size] == plate,
      used: F64(waited[frame]) / F64(max(stage.plates[plate].lasts, 1)),
    }
  })
}

fn for_each_plate(acts: [Act], look: fn([Sight])) {
  for act in acts {
    screen = Screen(picture.draw(act))
    for plate in 0..act.show.stage.plates.size { look(watch(screen, act, plate)) }
  }
}

test "a drawn wobble only grows until she spins it, from slight to wild" (
  sample: Sample,
  limit: Life?,
) {
  for_each_plate([trio(), doomed(), sample.endless(limit), sample.planned()], sights => {
    var widest = 0.0
    for sight in sights {
      expect sight.swing >= widest - 2.0 * swing_rounding
      widest = if sight.is_held { 0.0 } else { max(widest, sight.swing) }

      if sight.used >= 0.85 { expect sight.swing > 20.0 }
      if sight.used <= 0.1 and not sight.is_held { expect sight.swing < 2.0 }
    }
  })
}

test "a drawn plate turns in every frame, and only slows until she spins it" (
  sample: Sample,
  limit: Life?,
) {
  for_each_plate([trio(), doomed(), sample.endless(limit), sample.planned()], sights => {
    var slowest = F64.infinity()
    for frame in 0..sights.size - 1 {
      step = sights[frame + 1].turn - sights[frame].turn
      if sights[frame].is_held { slowest = F64.infinity() }
      expect 0.0 < step < slowest + 0.21  // Each angle is rounded to 0.1.
      if not sights[frame].is_held { slowest = min(slowest, step) }
    }
  })
}

test "a pole sways against its plate's tilt, and less" {
  screen = Screen(picture.draw(trio()))
  parts = Parts(screen, "P1")
  for frame in 0..=screen.frames {
    expect (parts.sway(screen, frame) + parts.tilt(screen, frame) / 11.0).abs() < 0.06
  }
}

test "the plates don't give the seam away by lining up there" {
  screen = Screen(picture.draw(trio()))
  turns = [0, 1, 2].map(plate => watch(screen, trio(), Size(plate))[0].turn)
  expect turns[0] != turns[1] and turns[1] != turns[2] and turns[2] != turns[0]
}

test "a plate that's about to fall turns at less than half the rate of a fresh one" {
  sights = watch(Screen(picture.draw(trio())), trio(), 1)
  expect sights[11].used == 0.0 and sights[45].used == 1.0
  expect sights[45].turn - sights[44].turn < (sights[12].turn - sights[11].turn) / 2.0
}

test "a waiting plate glows just when it's past 85% of its time" (sample: Sample, limit: Life?) {
  for_each_plate([trio(), doomed(), sample.endless(limit), sample.planned()], sights => {
    for frame, sight in sights {
      is_being_spun = frame > 0 and sights[frame - 1].is_held
      if not is_being_spun { expect (sight.glow > 0.0) == (sight.used > 0.85) }
    }
  })
}

test "the plate that's named leaves its pole at that frame and breaks, and no other does" (
  sample: Sample,
) {
  for act in [doomed(), sample.planned()] {
    fall = act.show.fall else continue
    screen = Screen(picture.draw(act))
    for plate in 0..act.show.stage.plates.size {
      Parts { face, rod, .. } = Parts(screen, "P{plate}")

      // A plate that leaves a leaning pole may stay as far from its foot, so this goes by two
      // marks.
      marks = [0.0, 100.0]
      distances = marks.map(x => screen.at(rod, 0, x: x).distance(screen.at(face, 0)))
      for frame in 0..screen.frames {
        has_left = any i in 0..marks.size {
          distance = screen.at(rod, frame, x: marks[i]).distance(screen.at(face, frame))
          (distance - distances[i]).abs() > 0.01
        }

        expect has_left == (plate == fall.plate and frame > fall.frame)
        expect screen.is_shown(face, frame) == (plate != fall.plate or frame < fall.frame + 14)
      }
    }

    [crash] = screen.saying("CRASH!") else panic("one crash")
    for frame in 0..screen.frames {
      expect screen.is_shown(crash, frame) == (frame >= fall.frame + 14)
    }
  }
}

test "poles stand as they were laid out, from left to right and from front to back" (
  sample: Sample,
) {
  plates = sample.stage().plates
  screen = Screen(picture.draw(sample.planned()))
  for i, one in plates {
    for j, other in plates {
      (here, there) = (screen.at(screen.pole(i), 0), screen.at(screen.pole(j), 0))
      expect (here.y > there.y) == (one.spot.y < other.spot.y)
      if one.spot.y == other.spot.y { expect (here.x < there.x) == (one.spot.x < other.spot.x) }

      // What's nearer is painted later.
      if one.spot.y < other.spot.y { expect screen.pole(i) > screen.pole(j) }
    }
  }
}

// Returns the areas that mustn't be covered.
fn areas_of(parts: Parts, screen: Screen, frame: Int) -> List<Area> {
  [
    screen.circle_area(parts.face, frame),
    screen.circle_area(parts.underside, frame),
    screen.words_area(parts.name, frame),
    screen.words_area(parts.warning, frame),
  ]
}

fn any_overlap(these: [Area], those: [Area]) -> Bool {
  these.any(one => those.any(other => one.overlaps(other)))
}

// Returns a loop in which every plate nearly falls, and the two to four that share a spot. They may
// be anywhere in the file, and anywhere on the floor.
fn sharing_a_spot(seed: u16) -> (Act, List<Size>) {
  var rng = random.new(seed)
  count = 2 + rng.below(3)
  var stage = samples.row(List.filled(count + rng.below(7), (0, 0, 1)))
  stage.speed = 100_000

  names = ["P", "Saucer ", "Great Grandmother's Willow Pattern ", "おばあさんの青い柳模様の皿"]
  shared = Spot { x: rng.below(3) * 4000, y: rng.below(3) * 2000 }
  var route = List.filled_by(stage.plates.size, plate => Size(plate))
  rng.shuffle(edit route)
  for turn, plate in route {
    apart = Spot { x: rng.below(9) * 1000, y: rng.below(5) * 1000 + 1 }
    stage.plates[plate].spot = if turn < count { shared } else { apart }
    stage.plates[plate].name = "{names[rng.below(names.size)]}{plate}"
  }

  held = model.hands(stage, route, 0, 20)
  for plate in route { stage.plates[plate].lasts = model.longest_wait(held, plate) }
  (search.with_bow(stage, route, none), route[..count])
}

test "at a shared spot nothing covers a plate or a name, and each has its own name and glow" (
  seed: u16,
) {
  (act, sharing) = sharing_a_spot(seed)
  screen = Screen(picture.draw(act))
  all = sharing.map(plate => Parts(screen, act.show.stage.plates[plate].name))
  (plume, cheer) = (screen.one("d", "M-5 -54Q"), screen.saying("Brava!")[0])
  for frame in 0..screen.frames {
    areas = all.map(parts => areas_of(parts, screen, frame))
    for i, parts in all {
      [face, underside, name, _] = areas[i] else panic("four areas")
      for j in 0..i { expect not any_overlap(areas[i], areas[j]) }
      expect not any_overlap([face, underside], [name])

      // They're in the picture, and under its heading.
      for area in areas[i] {
        expect area.left >= 0.0 and area.right <= 960.0 and area.top > 59.0
      }

      // The name is just under its plate, and isn't as close under any other.
      center = screen.at(parts.face, frame)
      expect name.left < center.x + 5.0 and center.x - 5.0 < name.right and center.y < name.top
      for j, other in all {
        there = screen.at(other.face, frame)
        if j != i and name.left < there.x < name.right { expect there.y < center.y }
      }

      // The glow is round its own plate, and fades out well before the middle of any other.
      glow = screen.at(parts.glow, frame)
      reach = screen.at(parts.glow, frame, x: 58.0).distance(glow)
      for j, other in all {
        distance = screen.at(other.face, frame).distance(glow)
        expect if j == i { distance < 0.2 * reach } else { distance > 1.4 * reach }
      }

      // While she's there, neither she nor her cheer is in the way.
      if screen.at(screen.feet(), frame).distance(screen.at(parts.name, frame, x: -26.0)) < 2.0 {
        expect screen.at(plume, frame, x: -22.0, y: -69.0).y > name.bottom
        if screen.is_shown(cheer, frame) {
          expect not any_overlap([screen.words_area(cheer, frame)], areas[i])
        }
      }
    }
  }
}

test "a fan leans away from a plate behind it, and from the next fan" {
  spots: List<(Int, Int)> = each(
    [(1, 0), (1, 0), (1, 1), (0, 0), (2, 0)],
    [(0, 0), (0, 0), (1, 0), (1, 0)],
    [(0, 0), (0, 0), (1, 0), (1, 0), (1, 0), (2, 1)],
    [(0, 0), (2, 0), (0, 0), (2, 0), (0, 0), (2, 0), (0, 0), (2, 0)],
  )
  var stage = samples.row(spots.map(((x, _)) => (x, 20, 1)))
  for plate, (_, y) in spots { stage.plates[plate].spot.y = y * 1000 }
  route = List.filled_by(spots.size, plate => Size(plate))
  stage.speed = 100_000
  screen = Screen(picture.draw(search.with_bow(stage, route, none)))
  all = stage.plates.map(plate => Parts(screen, plate.name))
  for frame in 0..screen.frames {
    areas = all.map(parts => areas_of(parts, screen, frame)[..3].map(area => area))
    for i in 0..all.size {
      for j in 0..i { expect not any_overlap(areas[i], areas[j]) }
    }
  }
}

test "a plate that falls from a fan crashes under its own pole's tip" {
  var stage = samples.row([(0, 30, 2); 4])
  weak: Size = each(0..4)
  stage.plates[weak].lasts = 1
  act = samples.briefly_planned(stage)
  expect act.show.fall?.plate == weak

  screen = Screen(picture.draw(act))
  tip = screen.at(Parts(screen, "P{weak}").glow, 0)
  expect (screen.at(screen.saying("CRASH!")[0], screen.frames).x - tip.x).abs() < 0.2
}
